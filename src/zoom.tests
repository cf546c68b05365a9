import /demo/simulator { Tracker }
import /test/click_model
import ./samples { Eye, Head }
import ./steady
import ./targets { Fixation }

// Each cell is 100 pixels square.
const board = Screen { width: 800, height: 800 }

fn square(side: Int) -> Button { Button { width: side, height: side } }
fn middle(column: Int, row: Int) -> Pixel { Pixel { x: column * 100 + 50, y: row * 100 + 50 } }

fn centered(jitter: Int) -> Scatter { Scatter { reach: jitter, offset: 0, jitter } }

// Each target needs a button that's 31 pixels square.
fn grid(lines: [Int]) -> List<Need> {
  lines.flat_map(row => lines.map(column => Need {
    pixel: middle(column, row),
    across: centered(15),
    down: centered(15),
  }))
}

test "a need is the smallest centered button that loses one position in 40 on each axis" {
  head = Head { x: 0.0, y: 0.0, z: 600.0 }
  var recorded = List<Sample>()
  for i in 1..=80 {
    eye = Eye { x: F32(400 - i), y: F32(400 + 2 * i) }
    recorded.push(Sample { left: eye, right: eye, head })
    recorded.push(Sample { left: Eye.lost(), right: Eye.lost(), head })
  }

  (left, right) = steady.pick(recorded, board)
  fixation = Fixation { samples: recorded, left, right }
  target = Target { pixel: Pixel { x: 400, y: 400 }, fixations: [fixation] }
  expect measure(Correction.identity(), board, target).button()
    == Button { width: 157, height: 313 }
}

// The plain version corrects one sample at a time, and sorts to find each rank.
fn plain_measure(fit: Correction, size: Screen, target: Target) -> Need {
  mapper = Mapper(fit, size)
  pixels = target.fixations.flat_map(fixation => {
    fixation.samples.filter_map(sample => positions.correct_one(mapper, sample)?.pixel)
  })

  plain_need(pixels, size, target)
}

fn plain_need(pixels: [Pixel], size: Screen, target: Target) -> Need {
  across = plain_scatter(pixels.map(pixel => pixel.x - target.pixel.x))
  down = plain_scatter(pixels.map(pixel => pixel.y - target.pixel.y))
  landings = pixels.filter(pixel => {
    (x, y) = ((pixel.x - target.pixel.x).abs(), (pixel.y - target.pixel.y).abs())
    x <= across.reach and y <= down.reach and (x > size.width / 8 or y > size.height / 8)
  })

  Need { pixel: target.pixel, across, down, landings }
}

fn plain_scatter(misses: [Int]) -> Scatter {
  middle = misses.sorted()[misses.size / 2]
  Scatter {
    reach: plain_radius(misses, 0),
    offset: middle.abs(),
    jitter: plain_radius(misses, middle),
  }
}

fn plain_radius(misses: [Int], center: Int) -> Int {
  misses.map(miss => (miss - center).abs()).sorted()[misses.size - 1 - misses.size / 40]
}

test "any correction's needs are what the plain version measures" (fit: Correction, seed: u16) {
  var tracker = Tracker { ..Tracker(seed), jitter: each(0.0, 6.0, 300.0) }
  sessions = [tracker.recorded_session(3, 3, Int(seed) % 70), tracker.session(3, 3)]
  for target in targets.gather(sessions, simulator.screen) {
    expect measure_on_screen(fit, simulator.screen, target)
      == plain_measure(fit, simulator.screen, target)
  }
}

// The tracker reads (x, y) whenever she looks at the pixel.
fn button_for(size: Screen, pixel: Pixel, x: F32, y: F32, fit: Correction) -> Button {
  eye = Eye { x, y }
  recorded = [Sample { left: eye, right: eye, head: Head { x: 0.0, y: 0.0, z: 0.0 } }]
  (left, right) = steady.pick(recorded, size)
  fixation = Fixation { samples: recorded, left, right }
  measure(fit, size, Target { pixel, fixations: [fixation] }).button()
}

test "drift past any edge is measured in full" {
  (x, y, right, down) =
    each((10, 400, -90, 0), (799, 400, 90, 7), (400, 0, 0, -50), (5, 790, 3, 50))
  expect button_for(board, Pixel { x, y }, F32(x + right), F32(y + down), Correction.identity())
    == Button { width: 2 * right.abs() + 1, height: 2 * down.abs() + 1 }
}

test "drift past an edge is measured on the largest screen, where the weights limit the slide" {
  wall = Screen { width: 32_768, height: 32_768 }
  var fit = Correction.identity()
  (fit.left.x[0], fit.right.x[0]) = (100.25, 100.25)
  expect button_for(wall, Pixel { x: 0, y: 0 }, -400.0, -20.0, fit)
    == Button { width: 601, height: 41 }
}

test "a bad corner enlarges the buttons near it, and no others" {
  var needs = grid([0, 2, 4, 5, 7])
  needs[0].across.reach = 45
  map = draw(board, needs)
  expect map.button_at(each(Pixel { x: 0, y: 0 }, middle(1, 1))) == Button { width: 91, height: 31 }
  expect map.button_at(each(middle(4, 4), middle(7, 0), Pixel { x: 799, y: 799 })) == square(31)
}

test "a target's button is needed where its positions land, and nowhere on the way" {
  var needs = grid([0, 2, 4, 5, 7])
  needs[0].across.reach = 500
  needs[0].landings = [middle(5, 0)]
  map = draw(board, needs)
  expect map.button_at(middle(5, 0)) == Button { width: 1001, height: 31 }
  expect map.button_at(each(middle(3, 0), middle(4, 0), middle(6, 0), middle(5, 1))) == square(31)
}

test "a click zooms in if the button is too narrow or too short" {
  map = draw(board, grid([0, 4, 7]))
  pixel = middle(each(0..8), each(0..8))
  expect not map.should_zoom(pixel, square(31))
  expect map.should_zoom(pixel, Button { width: 30, height: 500 })
  expect map.should_zoom(pixel, Button { width: 500, height: 30 })
}

test "a click always zooms in beyond the last target, in a wide gap and off the screen" {
  inner = draw(board, grid([1, 4, 6]))
  expect inner.button_at(middle(1, 6)) == square(31)
  expect inner.should_zoom(
    each(middle(0, 0), middle(7, 3), middle(3, 0), middle(3, 7)),
    square(800),
  )
  expect draw(board, grid([0, 7])).should_zoom(middle(3, 3), square(800))
  expect draw(board, grid([0, 4, 7])).should_zoom(Pixel { x: -1, y: 0 }, square(800))
}

test "a target that was lucky is allowed the others' offset" {
  var needs = grid([0, 2, 4, 5, 7])
  for edit need in needs[1..] { need.across = Scatter { reach: 19, offset: 4, jitter: 15 } }
  expect draw(board, needs).button_at(middle(0, 0)) == Button { width: 55, height: 31 }
}

// Every cell is 51 pixels square.
fn roomy() -> ZoomMap {
  draw(board, grid([0, 4, 7])
    .map(need => Need { ..need, across: centered(25), down: centered(25) }))
}

test "a redrawn map has new sizes where it's measured, and the earlier ones elsewhere" {
  map = redraw(roomy(), grid([0, 1, 2]))
  (column, row) = (each(0..8), each(0..8))
  expect map.button_at(middle(column, row)) == square(if max(column, row) <= 2 { 31 } else { 51 })
}

test "a map that's redrawn from no needs is unchanged" { expect redraw(roomy(), []) == roomy() }

test "a kept size grows just where a target touches it or lands, and on just the axis it needs" {
  var needs = grid([0, 1, 2])
  needs[2].across.reach = 500
  needs[2].landings = [middle(6, 0)]
  map = redraw(roomy(), needs)
  expect map.button_at(each(middle(3, 0), middle(3, 1), middle(6, 0)))
    == Button { width: 1001, height: 51 }
  expect map.button_at(each(middle(3, 2), middle(4, 0), middle(7, 0), middle(6, 1))) == square(51)
}

test "a cell with no size doesn't get one from a target that touches it or lands in it" {
  var needs = grid([0, 1, 2])
  needs[2].across.reach = 500
  needs[2].landings = [middle(6, 0)]
  expect redraw(unmeasured(board), needs) == draw(board, needs)
}

test "each cell that has a pixel is counted once, on a screen of any size" (size: Screen) {
  cells = cell_pixels(size).filter(pixel => size.has(pixel)).map(pixel => {
    (cell_of(pixel.x, size.width), cell_of(pixel.y, size.height))
  })

  expect Set.of(cells).size == cells.size and cells.size == min(size.width, 8) * min(size.height, 8)
}

data Spot { x: u16, y: u16, reach: u8, offset: u8, jitter: u8 }

test "no target gets a smaller button than it needed" (
  size: Screen,
  first: Spot,
  rest: List<Spot>,
) {
  needs = ([first] + rest).map(spot => Need {
    pixel: Pixel { x: Int(spot.x) % size.width, y: Int(spot.y) % size.height },
    across: Scatter { reach: spot.reach, offset: spot.offset, jitter: spot.jitter },
    down: centered(spot.offset),
  })

  map = draw(size, needs)
  for need in needs {
    expect not map.should_zoom(need.pixel, square(3000))
      and map.should_zoom(need.pixel, Button { ..square(3000), width: 2 * need.across.reach })
  }
}

// A look in which the tracker reads each of these in turn.
fn look_reading(readings: [(Int, Int)]) -> List<Sample> {
  readings.map(((x, y)) => {
    eye = Eye { x: F32(x), y: F32(y) }
    Sample { left: eye, right: eye, head: Head { x: 0.0, y: 0.0, z: 0.0 } }
  })
}

// The span is 3 and the radius is 5.
fn button_for_aims(pixel: Pixel, looks: [List<Sample>]) -> Button? {
  fixations = looks.map(recorded => {
    (left, right) = steady.pick(recorded, board)
    Fixation { samples: recorded, left, right }
  })

  target = Target { pixel, fixations }
  measure_aims(Correction.identity(), board, target, Aiming { span: 3, radius: 5 })?.button()
}

test "each look is cut into spans from its own end" {
  look = look_reading([(450, 400), (450, 400), (403, 400), (403, 400), (300, 400)])
  expect button_for_aims(Pixel { x: 400, y: 400 }, [look, look]) == Button { width: 7, height: 1 }
  expect button_for_aims(Pixel { x: 400, y: 400 }, [copy look[..2], copy look[..2]]) is none
}

test "a span with no aim is skipped, and a target with none has no need" {
  (calm, roving) = (look_reading([(402, 401); 3]), look_reading([(500, 0), (600, 0), (700, 0)]))
  expect button_for_aims(Pixel { x: 400, y: 400 }, [roving + calm])
    == Button { width: 5, height: 3 }
  expect button_for_aims(Pixel { x: 400, y: 400 }, [roving]) is none
}

test "an aim's drift past an edge is measured in full, even if only the edge steadies it" {
  spread = each(0, 50)
  past = look_reading([(-90 - spread, 400), (-90, 400), (-90 + spread, 400)])
  roving = look_reading([(-300, 0), (-300, 100), (-300, 200)])
  expect button_for_aims(Pixel { x: 10, y: 400 }, [past + roving])
    == Button { width: 201, height: 1 }
}

test "with a span of 1, any correction's aims need just what its positions do" (
  fit: Correction,
  seed: u16,
  radius: aims.Radius,
) {
  var tracker = Tracker { ..Tracker(seed), jitter: each(6.0, 300.0) }
  for target in targets.gather([tracker.session(3, 3), tracker.session(3, 3)], simulator.screen) {
    expect measure_aims(fit, simulator.screen, target, Aiming { span: 1, radius })
      == measure(fit, simulator.screen, target)
  }
}

// The plain version takes the aim of a look, drops its last span, and goes on until there's none.
fn plain_aims(fit: Correction, size: Screen, target: Target, aiming: Aiming) -> List<Pixel> {
  mapper = Mapper(fit, size)
  target.fixations.flat_map(fixation => {
    var found = fixation.samples.map(sample => positions.correct_one(mapper, sample)?.pixel)
    var all = List<Pixel>()
    while found.size >= aiming.span {
      if click_model.aim(found, aiming.span, aiming.radius) is some(aim) { all.insert(0, aim) }
      found.truncate(found.size - aiming.span)
    }

    all
  })
}

test "away from the edges, aims need what the plain version measures" (seed: u16, radius: u8) {
  var tracker = Tracker { ..Tracker(seed), jitter: each(6.0, 60.0), blinks: 0.3 }
  (fit, size) = (Correction.identity(), simulator.screen)
  aiming = Aiming { span: 1 + Int(seed) % 70, radius }
  sessions = [tracker.recorded_session(3, 3, Int(seed) % 200), tracker.session(3, 3)]
  for target in targets.gather(sessions, size) {
    pixels = plain_aims(fit, size, target, aiming)
    measured = measure_aims(fit, size, target, aiming)
    if pixels.is_empty() {
      expect measured is none
    } else {
      need = plain_need(pixels, size, target)
      expect measured is some(found) and found.button().covers(need.button())
      if not need.reaches_an_edge(size) { expect measured == need }
    }
  }
}

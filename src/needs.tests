import /demo/simulator { Tracker }
import /test/click_model
import ./samples { Eye, Head }
import ./steady
import ./targets { Fixation }

const board = Screen { width: 800, height: 800 }

test "a need is the smallest centered button that loses one position in 40 on each axis" {
  head = Head { x: 0.0, y: 0.0, z: 600.0 }
  var recorded = List<Sample>()
  for i in 1..=80 {
    eye = Eye { x: F32(400 - i), y: F32(400 + 2 * i) }
    recorded.push(Sample { left: eye, right: eye, head })
    recorded.push(Sample { left: Eye.lost(), right: Eye.lost(), head })
  }

  (left, right) = steady.pick(recorded, board)
  fixation = Fixation { samples: recorded, left, right }
  target = Target { pixel: Pixel { x: 400, y: 400 }, fixations: [fixation] }
  expect measure(Correction.identity(), board, target).button()
    == Button { width: 157, height: 313 }
}

// The plain version corrects one sample at a time, and sorts to find each rank.
fn plain_measure(fit: Correction, size: Screen, target: Target) -> Need {
  mapper = Mapper(fit, size)
  pixels = target.fixations.flat_map(fixation => {
    fixation.samples.filter_map(sample => positions.correct_one(mapper, sample)?.pixel)
  })

  plain_need(pixels, size, target)
}

fn plain_need(pixels: [Pixel], size: Screen, target: Target) -> Need {
  across = plain_scatter(pixels.map(pixel => pixel.x - target.pixel.x))
  down = plain_scatter(pixels.map(pixel => pixel.y - target.pixel.y))
  landings = pixels.filter(pixel => {
    (x, y) = ((pixel.x - target.pixel.x).abs(), (pixel.y - target.pixel.y).abs())
    x <= across.reach and y <= down.reach and (x > size.width / 8 or y > size.height / 8)
  })

  Need { pixel: target.pixel, across, down, landings }
}

fn plain_scatter(misses: [Int]) -> Scatter {
  middle = misses.sorted()[misses.size / 2]
  Scatter {
    reach: plain_radius(misses, 0),
    offset: middle.abs(),
    jitter: plain_radius(misses, middle),
  }
}

fn plain_radius(misses: [Int], center: Int) -> Int {
  misses.map(miss => (miss - center).abs()).sorted()[misses.size - 1 - misses.size / 40]
}

test "any correction's needs are what the plain version measures" (fit: Correction, seed: u16) {
  var tracker = Tracker { ..Tracker(seed), jitter: each(0.0, 6.0, 300.0) }
  sessions = [tracker.recorded_session(3, 3, Int(seed) % 70), tracker.session(3, 3)]
  for target in targets.gather(sessions, simulator.screen) {
    expect measure_on_screen(fit, simulator.screen, target)
      == plain_measure(fit, simulator.screen, target)
  }
}

// The tracker reads (x, y) whenever she looks at the pixel.
fn button_for(size: Screen, pixel: Pixel, x: F32, y: F32, fit: Correction) -> Button {
  eye = Eye { x, y }
  recorded = [Sample { left: eye, right: eye, head: Head { x: 0.0, y: 0.0, z: 0.0 } }]
  (left, right) = steady.pick(recorded, size)
  fixation = Fixation { samples: recorded, left, right }
  measure(fit, size, Target { pixel, fixations: [fixation] }).button()
}

test "drift past any edge is measured in full" {
  (x, y, right, down) =
    each((10, 400, -90, 0), (799, 400, 90, 7), (400, 0, 0, -50), (5, 790, 3, 50))
  expect button_for(board, Pixel { x, y }, F32(x + right), F32(y + down), Correction.identity())
    == Button { width: 2 * right.abs() + 1, height: 2 * down.abs() + 1 }
}

test "drift past an edge is measured on the largest screen, where the weights limit the slide" {
  wall = Screen { width: 32_768, height: 32_768 }
  var fit = Correction.identity()
  (fit.left.x[0], fit.right.x[0]) = (100.25, 100.25)
  expect button_for(wall, Pixel { x: 0, y: 0 }, -400.0, -20.0, fit)
    == Button { width: 601, height: 41 }
}

// A look in which the tracker reads each of these in turn.
fn look_reading(readings: [(Int, Int)]) -> List<Sample> {
  readings.map(((x, y)) => {
    eye = Eye { x: F32(x), y: F32(y) }
    Sample { left: eye, right: eye, head: Head { x: 0.0, y: 0.0, z: 0.0 } }
  })
}

// The span is 3 and the radius is 5.
fn button_for_aims(pixel: Pixel, looks: [List<Sample>]) -> Button? {
  fixations = looks.map(recorded => {
    (left, right) = steady.pick(recorded, board)
    Fixation { samples: recorded, left, right }
  })

  target = Target { pixel, fixations }
  measure_aims(Correction.identity(), board, target, Aiming { span: 3, radius: 5 })?.button()
}

test "each look is cut into spans from its own end" {
  look = look_reading([(450, 400), (450, 400), (403, 400), (403, 400), (300, 400)])
  expect button_for_aims(Pixel { x: 400, y: 400 }, [look, look]) == Button { width: 7, height: 1 }
  expect button_for_aims(Pixel { x: 400, y: 400 }, [copy look[..2], copy look[..2]]) is none
}

test "a span with no aim is skipped, and a target with none has no need" {
  (calm, roving) = (look_reading([(402, 401); 3]), look_reading([(500, 0), (600, 0), (700, 0)]))
  expect button_for_aims(Pixel { x: 400, y: 400 }, [roving + calm])
    == Button { width: 5, height: 3 }
  expect button_for_aims(Pixel { x: 400, y: 400 }, [roving]) is none
}

test "an aim's drift past an edge is measured in full, even if only the edge steadies it" {
  spread = each(0, 50)
  past = look_reading([(-90 - spread, 400), (-90, 400), (-90 + spread, 400)])
  roving = look_reading([(-300, 0), (-300, 100), (-300, 200)])
  expect button_for_aims(Pixel { x: 10, y: 400 }, [past + roving])
    == Button { width: 201, height: 1 }
}

test "with a span of 1, any correction's aims need just what its positions do" (
  fit: Correction,
  seed: u16,
  radius: aims.Radius,
) {
  var tracker = Tracker { ..Tracker(seed), jitter: each(6.0, 300.0) }
  for target in targets.gather([tracker.session(3, 3), tracker.session(3, 3)], simulator.screen) {
    expect measure_aims(fit, simulator.screen, target, Aiming { span: 1, radius })
      == measure(fit, simulator.screen, target)
  }
}

// The plain version takes the aim of a look, drops its last span, and goes on until there's none.
fn plain_aims(fit: Correction, size: Screen, target: Target, aiming: Aiming) -> List<Pixel> {
  mapper = Mapper(fit, size)
  target.fixations.flat_map(fixation => {
    var found = fixation.samples.map(sample => positions.correct_one(mapper, sample)?.pixel)
    var all = List<Pixel>()
    while found.size >= aiming.span {
      if click_model.aim(found, aiming.span, aiming.radius) is some(aim) { all.insert(0, aim) }
      found.truncate(found.size - aiming.span)
    }

    all
  })
}

test "away from the edges, aims need what the plain version measures" (seed: u16, radius: u8) {
  var tracker = Tracker { ..Tracker(seed), jitter: each(6.0, 60.0), blinks: 0.3 }
  (fit, size) = (Correction.identity(), simulator.screen)
  aiming = Aiming { span: 1 + Int(seed) % 70, radius }
  sessions = [tracker.recorded_session(3, 3, Int(seed) % 200), tracker.session(3, 3)]
  for target in targets.gather(sessions, size) {
    pixels = plain_aims(fit, size, target, aiming)
    measured = measure_aims(fit, size, target, aiming)
    if pixels.is_empty() {
      expect measured is none
    } else {
      need = plain_need(pixels, size, target)
      expect measured is some(found) and found.button().covers(need.button())
      if not need.reaches_an_edge(size) { expect measured == need }
    }
  }
}

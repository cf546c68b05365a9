// Checking one part of the screen, through the public calls alone.

import gaze { Button, Corrector, Look, Pixel, Sample, Session }
import ./helpers {
  adopting, cell_corners, exact, full, full_xs, full_ys, is_everywhere, looking_at, middle, reading,
  scattered, screen, shifted, size, sized_cells, top_left,
}

fn bottom_right() -> Session { scattered([1416, 1620, 1820], [784, 900, 1020], 5) }

data Sizes { map: Button?, click_map: Button? }

const wide = Sizes { map: size(101, 31), click_map: size(61, 31) }
const narrow = Sizes { map: size(61, 11), click_map: size(21, 11) }
const no_sizes = Sizes { map: none, click_map: none }

fn sizes_at(corrector: Corrector, x: Int, y: Int) -> Sizes {
  Sizes {
    map: corrector.map.button_at(Pixel { x, y }),
    click_map: corrector.click_map.button_at(Pixel { x, y }),
  }
}

fn expect_both_maps(corrector: Corrector, sizes: Sizes) {
  expect is_everywhere(corrector.map, sizes.map)
  expect is_everywhere(corrector.click_map, sizes.click_map)
}

test "checking a corner updates it, and leaves the rest of the screen" {
  expect_both_maps(adopting([full()]), wide)

  corrector = adopting([full()], ties: [top_left()])
  for (x, y) in [(100, 100), (719, 404)] { expect sizes_at(corrector, x, y) == narrow }
  for (x, y) in [(720, 404), (960, 540), (1900, 100)] { expect sizes_at(corrector, x, y) == wide }
}

test "clicks and zooms go by a kept size, just as by a new one" {
  corrector = adopting([full()], ties: [top_left()])
  (x, y, button) = each((1500, 800, size(61, 31)), (100, 100, size(21, 11)))
  samples = List.filled(5, looking_at(x, y))
  expect corrector.answer(samples, button) == :click(Pixel { x, y })
  expect corrector.answer(samples, size(16, 16)) is :zoom(view)
    and view.center == Pixel { x, y }
    and view.factor == 4
}

test "sizes are kept through one check after another" {
  corrector = adopting([full()], ties: [top_left(), bottom_right()])
  for (x, y) in [(100, 100), (1500, 800)] { expect sizes_at(corrector, x, y) == narrow }
  for (x, y) in [(960, 540), (1900, 100)] { expect sizes_at(corrector, x, y) == wide }
}

test "a cell that's measured again can get a larger size" {
  expect_both_maps(adopting([full()], ties: [top_left(), full()]), wide)
}

test "a part that no calibration measured has no size" {
  corrector = adopting([scattered(full_xs[1..], full_ys[1..], 15)], ties: [bottom_right()])
  expect sizes_at(corrector, 1500, 800) == narrow and sizes_at(corrector, 960, 540) == wide
  for (x, y) in [(100, 100), (1900, 100)] { expect sizes_at(corrector, x, y) == no_sizes }
}

test "looks that are shorter than a span update the map, and leave the click map" {
  var hurried = full()
  for edit short in hurried.looks {
    short.samples = [-20, 0, 20][..].map(off => looking_at(short.target.x + off, short.target.y))
  }

  expect_both_maps(adopting([full()], ties: [hurried]), Sizes { ..wide, map: size(41, 1) })
}

test "a check that fails changes neither map" {
  var corrector = adopting([full()], ties: [top_left()]), unfinished = bottom_right()
  before = corrector
  unfinished.looks.truncate(8)
  expect corrector.calibrate([unfinished]) fails :too_few_targets(8)
  expect corrector.map == before.map and corrector.click_map == before.click_map
}

test "with a span of 1, both maps keep the same sizes" {
  corrector = adopting([full()], ties: [top_left()], span: 1)
  expect sizes_at(corrector, 100, 100) == Sizes { map: size(61, 11), click_map: size(61, 11) }
  expect sizes_at(corrector, 960, 540) == Sizes { map: size(101, 31), click_map: size(101, 31) }
}

test "targets from different calibrations don't measure the cells between them" {
  corrector = adopting([top_left()], ties: [scattered([1056, 1260, 1460], [54, 170, 290], 5)])
  for x in [100, 1100] { expect sizes_at(corrector, x, 100) == narrow }
  expect sizes_at(corrector, 800, 100) == no_sizes
}

test "a corner that has drifted doesn't become the correction for the whole screen" {
  var corrector = adopting([full()])
  expect corrector.calibrate([shifted(top_left(), 100.0)]) is :kept(trial)
    and trial.current.left_out > 99.0
    and trial.proposed.left_out < 15.0

  expect corrector.correct_one(looking_at(960, 540))?.pixel == middle
  expect corrector.answer(List.filled(5, looking_at(960, 540)), size(61, 31)) == :click(middle)
  expect sized_cells(corrector.map) == 64
  expect sizes_at(corrector, 100, 100) == Sizes { map: size(661, 11), click_map: size(621, 11) }
}

test "a calibration has to measure three quarters of the cells that have a size" {
  var corrector = adopting([full()])
  without_top_or_left = scattered(full_xs[1..], full_ys[1..], 15)
  expect sized_cells(adopting([without_top_or_left]).map) == 42
  expect corrector.calibrate([shifted(without_top_or_left, 100.0)]) is :kept(_)

  expect corrector.calibrate([shifted(scattered(full_xs, full_ys[..4], 15), 100.0)]) is :adopted(_)
  expect sized_cells(corrector.map) == 48
}

test "sizes from a calibration that was kept also stop a corner from being adopted" {
  var corrector = Corrector(screen, span: 5, radius: 25)
  expect corrector.calibrate([shifted(full(), -40.0)]) is :kept(_)
  expect corrector.calibrate([shifted(top_left(), 100.0)]) is :kept(_)
  expect corrector.fitted_eyes() is none
  expect corrector.correct_one(reading(1000, 540))?.pixel == Pixel { x: 1000, y: 540 }
  expect sized_cells(corrector.map) == 64 and sized_cells(corrector.click_map) == 64
}

test "measuring many cells isn't enough if few of them had a size" {
  var corrector = adopting([top_left()])
  expect sized_cells(corrector.map) == 9
  expect corrector.calibrate([shifted(scattered(full_xs[1..], full_ys[1..], 15), 100.0)])
    is :kept(_)
  expect corrector.correct_one(reading(1000, 540))?.pixel == middle
  expect sized_cells(corrector.map) == 49 and sized_cells(corrector.click_map) == 49
}

test "the three quarters are of the map's sizes, and not the click map's" {
  var corrector = adopting([exact(count: 3)])
  expect sized_cells(corrector.map) == 64 and sized_cells(corrector.click_map) == 0
  expect corrector.calibrate([shifted(top_left(), 100.0)]) is :kept(_)
  expect sized_cells(corrector.map) == 64 and sized_cells(corrector.click_map) == 9
  expect sizes_at(corrector, 100, 100).click_map == size(621, 11)
}

test "a corner can be adopted while no more than that corner has sizes" {
  var corrector = adopting([top_left()])
  expect corrector.calibrate([shifted(top_left(), 100.0)]) is :adopted(_)
}

test "a calibration that's adopted keeps no size from the correction that it replaced" {
  var corrector = adopting([full()], span: each(1, 5))
  expect corrector.calibrate([shifted(scattered(full_xs, full_ys[..4], 5), 50.0)]) is :adopted(_)
  expect sizes_at(corrector, 100, 100).map == narrow.map
  for (x, y) in [(0, 810), (960, 1000), (1900, 1079)] {
    expect sizes_at(corrector, x, y) == no_sizes
  }

  // If the bottom row hadn't drifted, the new correction misses it by 50 px.
  expect corrector.answer(List.filled(5, looking_at(960, 1000)), size(101, 31)) is :zoom(_)
}

test "a corner that got worse enlarges the cells that touch it, until they're measured" {
  corrector = adopting([full(stray: 5)], ties: [top_left(stray: 15)])
  for (x, y) in [(100, 100), (720, 404), (959, 539)] { expect sizes_at(corrector, x, y) == wide }
  for (x, y) in [(960, 404), (720, 540)] { expect sizes_at(corrector, x, y) == narrow }

  recovered = adopting([full(stray: 5)], ties: [top_left(stray: 15), top_left()])
  expect sizes_at(recovered, 100, 100) == narrow and sizes_at(recovered, 720, 404) == wide
  expect_both_maps(adopting([full(stray: 5)], ties: [top_left(stray: 15), full(stray: 5)]), narrow)
}

test "a kept size doesn't let her click where a bad target's positions landed" {
  var corrector = adopting([full()]), check = top_left()
  check.looks[0].samples = List.filled(20, looking_at(1300, 54))
  expect corrector.calibrate([check]) is :kept(_)
  expect sizes_at(corrector, 1300, 54) == Sizes { map: size(2409, 31), click_map: size(2409, 31) }
  expect sizes_at(corrector, 1100, 54) == wide

  // No zoom could show all that she may have been aiming at.
  expect corrector.answer(check.looks[0].samples, size(101, 31)) == :calibrate_again
}

test "measuring a cell again forgets that a target from elsewhere landed in it" {
  var corrector = adopting([full()]), check = top_left()
  expect check.looks[8].target == Pixel { x: 500, y: 290 }
  check.looks[8].samples = List.filled(20, reading(840, 290))
  expect corrector.calibrate([check]) is :kept(_)
  expect sizes_at(corrector, 800, 290).click_map == size(601, 31)

  expect corrector.calibrate([scattered([730, 930, 1130], [54, 170, 290], 5)]) is :kept(_)
  expect sizes_at(corrector, 800, 290).click_map == size(21, 11)
}

// Nine targets that span up to 5 by 5 of the cells, anywhere on the screen. The tracker is off by
// `knock` there, so that a new correction usually wins.
data SmallCheck { x: u16, y: u16, width: u16, height: u16, stray: u8, knock: i8 }
type SmallChecks = List<SmallCheck> where it.size <= 3

fn SmallCheck.session(self) -> Session {
  (across, down) = (1 + Int(@width) % 480, 1 + Int(@height) % 270)
  (left, top) = (Int(@x) % (1920 - 2 * across), Int(@y) % (1080 - 2 * down))
  xs = [left, left + across, left + 2 * across]
  shifted(scattered(xs, [top, top + down, top + 2 * down], Int(@stray) % 16), F32(@knock))
}

test "checking small parts of the screen never changes where she points, or takes a size away" (
  checks: SmallChecks,
) {
  var corrector = adopting([full()], span: each(1, 5))
  for check in checks {
    _ = corrector.calibrate([check.session()])
    for Pixel { x, y } in cell_corners() {
      expect corrector.correct_one(looking_at(x, y))?.pixel == Pixel { x, y }
      expect sizes_at(corrector, x, y) is Sizes { map: some(_), click_map: some(_) }
    }
  }
}

// Neither kind of look has an aim. Its positions are centered on x, y.
type Aimless = short | unsteady

fn Aimless.samples(self, x: Int, y: Int) -> List<Sample> {
  match self {
    :short => List.filled(3, looking_at(x, y))
    :unsteady => List.filled_by(20, i => looking_at(x - 80 + 40 * (i % 5), y))
  }
}

test "a check with no aims still stops her clicking where it was far off" {
  var corrector = adopting([full()]), check = top_left()
  kind = each(Aimless.all)
  for i, edit changed in check.looks {
    changed.samples =
      kind.samples(changed.target.x + if i == 0 { 150 } else { 0 }, changed.target.y)
  }

  expect corrector.calibrate([check]) is :kept(_)
  for x in [96, 246] { expect sizes_at(corrector, x, 54).click_map == size(301, 31) }
  expect sizes_at(corrector, 500, 290).click_map == size(61, 31)
  expect corrector.answer(List.filled(5, looking_at(246, 54)), size(61, 31)) is :zoom(view)
    and view.center == Pixel { x: 246, y: 54 }
    and view.factor == 5
}

test "a target with no aim enlarges the new sizes around it too" {
  var corrector = adopting([full()]), again = full()
  expect again.looks[14].target == Pixel { x: 786, y: 540 }
  again.looks[14].samples = Aimless.unsteady.samples(936, 540)
  expect corrector.calibrate([again]) is :kept(_)
  expect sizes_at(corrector, 936, 540).click_map == size(301, 31)
  expect sizes_at(corrector, 1900, 100).click_map == size(61, 31)
}

test "a target's median is of all its looks, and enlarges just the cells that it bears on" {
  var check = top_left()
  for edit hurried in check.looks {
    hurried.samples = [looking_at(hurried.target.x, hurried.target.y)]
  }

  check.looks[0].samples = [looking_at(1000, 700), looking_at(1500, 900)]
  check.looks.push(Look {
    target: Pixel { x: 96, y: 54 },
    samples: [looking_at(1300, 54), looking_at(1400, 800)],
  })

  var corrector = adopting([full()])
  expect corrector.calibrate([check]) is :kept(_)
  for i in 0..64 {
    (column, row) = (i % 8, i / 8)
    is_grown = max(column, row) <= 1 or (column, row) == (1300 / 240, 700 / 135)
    expect sizes_at(corrector, column * 240, row * 135).click_map
      == if is_grown { size(2409, 1293) } else { size(61, 31) }
  }
}

test "a target with no aim gives no size to a cell that has none" {
  var session = full()
  session.looks[0].samples = Aimless.short.samples(96, 54)
  var corrector = adopting([session])
  session.looks[0].samples = Aimless.short.samples(246, 54)
  expect corrector.calibrate([session]) is :kept(_)
  expect sizes_at(corrector, 96, 54).click_map is none
  expect sizes_at(corrector, 246, 54).click_map == size(301, 31)
}

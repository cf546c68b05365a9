// Checking one part of the screen, through the public calls alone.

import gaze { Button, Corrector, Eye, Head, Look, Pixel, Sample, Screen, Session }

const screen = Screen { width: 1920, height: 1080 }

fn size(width: Int, height: Int) -> Button { Button { width, height } }

// Both eyes read 40 px to the right of the point that she looks at.
fn at(x: Int, y: Int) -> Sample {
  eye = Eye { x: F32(x + 40), y: F32(y) }
  Sample { left: eye, right: eye, head: Head { x: 0.0, y: 0.0, z: 600.0 } }
}

// Four runs of five samples. The first and the last are off by `stray` in y, and twice that in x.
fn look(x: Int, y: Int, stray: Int) -> Look {
  samples = [-stray, 0, 0, stray][..].flat_map(
    off => [-20, -10, 0, 10, 20][..].map(tremor => at(x + 2 * off + tremor, y + off))
  )

  Look { target: Pixel { x, y }, samples }
}

fn grid(xs: [Int], ys: [Int], stray: Int) -> Session {
  Session { looks: ys.flat_map(y => xs.map(x => look(x, y, stray))) }
}

const full_xs = [96, 441, 786, 1131, 1476, 1821]
const full_ys = [54, 297, 540, 783, 1026]

fn full(stray: Int = 15) -> Session { grid(full_xs, full_ys, stray) }
fn top_left(stray: Int = 5) -> Session { grid([96, 300, 500], [54, 170, 290], stray) }
fn bottom_right() -> Session { grid([1416, 1620, 1820], [784, 900, 1020], 5) }

// A new corrector that has adopted the first session, and found that each of the others ties.
fn after(sessions: [Session], span: Int = 5) -> Corrector {
  var corrector = Corrector(screen, span, radius: 25)
  expect corrector.calibrate(sessions[..1]) is :adopted(_)
  for session in sessions[1..] {
    expect corrector.calibrate([session]) is :kept(trial)
      and trial.proposed.left_out == trial.current.left_out
  }

  corrector
}

data Sizes { map: Button?, click_map: Button? }

const wide = Sizes { map: size(101, 31), click_map: size(61, 31) }
const narrow = Sizes { map: size(61, 11), click_map: size(21, 11) }
const no_sizes = Sizes { map: none, click_map: none }

fn sizes_at(corrector: Corrector, x: Int, y: Int) -> Sizes {
  Sizes {
    map: corrector.map.button_at(Pixel { x, y }),
    click_map: corrector.click_map.button_at(Pixel { x, y }),
  }
}

fn is_everywhere(corrector: Corrector, sizes: Sizes) -> Bool {
  every i in 0..64 { sizes_at(corrector, i % 8 * 240, i / 8 * 135) == sizes }
}

fn sized_cells(corrector: Corrector) -> Int {
  List
    .filled_by(64, i => sizes_at(corrector, i % 8 * 240, i / 8 * 135))
    .count(sizes => sizes.map is not none)
}

test "checking a corner updates it, and leaves the rest of the screen" {
  expect is_everywhere(after([full()]), wide)

  corrector = after([full(), top_left()])
  for (x, y) in [(100, 100), (719, 404)] { expect sizes_at(corrector, x, y) == narrow }
  for (x, y) in [(720, 404), (960, 540), (1900, 100)] { expect sizes_at(corrector, x, y) == wide }
}

test "clicks and zooms go by a kept size, just as by a new one" {
  corrector = after([full(), top_left()])
  (x, y, button) = each((1500, 800, size(61, 31)), (100, 100, size(21, 11)))
  samples = List.filled(5, at(x, y))
  expect corrector.answer(samples, button) == :click(Pixel { x, y })
  expect corrector.answer(samples, size(16, 16)) is :zoom(view)
    and view.center == Pixel { x, y }
    and view.factor == 4
}

test "sizes are kept through one check after another" {
  corrector = after([full(), top_left(), bottom_right()])
  for (x, y) in [(100, 100), (1500, 800)] { expect sizes_at(corrector, x, y) == narrow }
  for (x, y) in [(960, 540), (1900, 100)] { expect sizes_at(corrector, x, y) == wide }
}

test "a cell that's measured again can get a larger size" {
  expect is_everywhere(after([full(), top_left(), full()]), wide)
}

test "a part that no calibration measured has no size" {
  corrector = after([grid(full_xs[1..], full_ys[1..], 15), bottom_right()])
  expect sizes_at(corrector, 1500, 800) == narrow and sizes_at(corrector, 960, 540) == wide
  for (x, y) in [(100, 100), (1900, 100)] { expect sizes_at(corrector, x, y) == no_sizes }
}

test "looks that are shorter than a span update the map, and leave the click map" {
  var hurried = full()
  for edit short in hurried.looks {
    short.samples = [-20, 0, 20][..].map(off => at(short.target.x + off, short.target.y))
  }

  expect is_everywhere(after([full(), hurried]), Sizes { ..wide, map: size(41, 1) })
}

test "a check that fails changes neither map" {
  var corrector = after([full(), top_left()]), unfinished = bottom_right()
  before = corrector
  unfinished.looks.truncate(8)
  expect corrector.calibrate([unfinished]) fails :too_few_targets(8)
  expect corrector.map == before.map and corrector.click_map == before.click_map
}

test "with a span of 1, both maps keep the same sizes" {
  corrector = after([full(), top_left()], span: 1)
  expect sizes_at(corrector, 100, 100) == Sizes { map: size(61, 11), click_map: size(61, 11) }
  expect sizes_at(corrector, 960, 540) == Sizes { map: size(101, 31), click_map: size(101, 31) }
}

test "targets from different calibrations don't measure the cells between them" {
  corrector = after([top_left(), grid([1056, 1260, 1460], [54, 170, 290], 5)])
  for x in [100, 1100] { expect sizes_at(corrector, x, 100) == narrow }
  expect sizes_at(corrector, 800, 100) == no_sizes
}

// The tracker reads this much farther right in each of the looks.
fn knocked(take session: Session, by: F32) -> Session {
  for edit moved in session.looks {
    for edit sample in moved.samples {
      sample.left.x += by
      sample.right.x += by
    }
  }

  session
}

test "a corner that has drifted doesn't become the correction for the whole screen" {
  var corrector = after([full()])
  expect corrector.calibrate([knocked(top_left(), 100.0)]) is :kept(trial)
    and trial.current.left_out > 99.0
    and trial.proposed.left_out < 15.0

  middle = Pixel { x: 960, y: 540 }
  expect corrector.correct_one(at(960, 540))?.pixel == middle
  expect corrector.answer(List.filled(5, at(960, 540)), size(61, 31)) == :click(middle)
  expect sized_cells(corrector) == 64
  expect sizes_at(corrector, 100, 100) == Sizes { map: size(661, 11), click_map: size(621, 11) }
}

test "a calibration has to measure three quarters of the cells that have a size" {
  var corrector = after([full()])
  without_top_or_left = grid(full_xs[1..], full_ys[1..], 15)
  expect sized_cells(after([without_top_or_left])) == 42
  expect corrector.calibrate([knocked(without_top_or_left, 100.0)]) is :kept(_)

  expect corrector.calibrate([knocked(grid(full_xs, full_ys[..4], 15), 100.0)]) is :adopted(_)
  expect sized_cells(corrector) == 48
}

test "a corner can be adopted while no more than that corner has sizes" {
  var corrector = after([top_left()])
  expect corrector.calibrate([knocked(top_left(), 100.0)]) is :adopted(_)
}

test "a calibration that's adopted keeps no size from the correction that it replaced" {
  var corrector = after([full()], span: each(1, 5))
  expect corrector.calibrate([knocked(grid(full_xs, full_ys[..4], 5), 50.0)]) is :adopted(_)
  expect sizes_at(corrector, 100, 100).map == narrow.map
  for (x, y) in [(0, 810), (960, 1000), (1900, 1079)] {
    expect sizes_at(corrector, x, y) == no_sizes
  }

  // If the bottom row hadn't drifted, the new correction misses it by 50 px.
  expect corrector.answer(List.filled(5, at(960, 1000)), size(101, 31)) is :zoom(_)
}

test "a corner that got worse enlarges the cells that touch it, until they're measured" {
  corrector = after([full(stray: 5), top_left(stray: 15)])
  for (x, y) in [(100, 100), (720, 404), (959, 539)] { expect sizes_at(corrector, x, y) == wide }
  for (x, y) in [(960, 404), (720, 540)] { expect sizes_at(corrector, x, y) == narrow }

  recovered = after([full(stray: 5), top_left(stray: 15), top_left()])
  expect sizes_at(recovered, 100, 100) == narrow and sizes_at(recovered, 720, 404) == wide
  expect is_everywhere(after([full(stray: 5), top_left(stray: 15), full(stray: 5)]), narrow)
}

test "a kept size doesn't let her click where a bad target's positions landed" {
  var corrector = after([full()]), check = top_left()
  check.looks[0].samples = List.filled(20, at(1300, 54))
  expect corrector.calibrate([check]) is :kept(_)
  expect sizes_at(corrector, 1300, 54) == Sizes { map: size(2409, 31), click_map: size(2409, 31) }
  expect sizes_at(corrector, 1100, 54) == wide

  // No zoom could show all that she may have been aiming at.
  expect corrector.answer(check.looks[0].samples, size(101, 31)) == :calibrate_again
}

// Nine targets that span up to 5 by 5 of the cells, anywhere on the screen. The tracker is off by
// `knock` there, so that a new correction usually wins.
data SmallCheck { x: u16, y: u16, width: u16, height: u16, stray: u8, knock: i8 }
type SmallChecks = List<SmallCheck> where it.size <= 3

fn SmallCheck.session(self) -> Session {
  (across, down) = (1 + Int(@width) % 480, 1 + Int(@height) % 270)
  (left, top) = (Int(@x) % (1920 - 2 * across), Int(@y) % (1080 - 2 * down))
  xs = [left, left + across, left + 2 * across]
  knocked(grid(xs, [top, top + down, top + 2 * down], Int(@stray) % 16), F32(@knock))
}

test "checking small parts of the screen never changes where she points, or takes a size away" (
  checks: SmallChecks,
) {
  var corrector = after([full()], span: each(1, 5))
  for check in checks {
    _ = corrector.calibrate([check.session()])
    for i in 0..64 {
      (x, y) = (i % 8 * 240, i / 8 * 135)
      expect corrector.correct_one(at(x, y))?.pixel == Pixel { x, y }
      expect sizes_at(corrector, x, y) is Sizes { map: some(_), click_map: some(_) }
    }
  }
}

// Neither kind of look has an aim. Its positions are centered on x, y.
type Aimless = short | unsteady

fn Aimless.samples(self, x: Int, y: Int) -> List<Sample> {
  match self {
    :short => List.filled(3, at(x, y))
    :unsteady => List.filled_by(20, i => at(x - 80 + 40 * (i % 5), y))
  }
}

test "a check with no aims still stops her clicking where it was far off" {
  var corrector = after([full()]), check = top_left()
  kind = each(Aimless.all)
  for i, edit changed in check.looks {
    changed.samples =
      kind.samples(changed.target.x + if i == 0 { 150 } else { 0 }, changed.target.y)
  }

  expect corrector.calibrate([check]) is :kept(_)
  for x in [96, 246] { expect sizes_at(corrector, x, 54).click_map == size(301, 31) }
  expect sizes_at(corrector, 500, 290).click_map == size(61, 31)
  expect corrector.answer(List.filled(5, at(246, 54)), size(61, 31)) is :zoom(view)
    and view.center == Pixel { x: 246, y: 54 }
    and view.factor == 5
}

test "a target with no aim enlarges the new sizes around it too" {
  var corrector = after([full()]), again = full()
  expect again.looks[14].target == Pixel { x: 786, y: 540 }
  again.looks[14].samples = Aimless.unsteady.samples(936, 540)
  expect corrector.calibrate([again]) is :kept(_)
  expect sizes_at(corrector, 936, 540).click_map == size(301, 31)
  expect sizes_at(corrector, 1900, 100).click_map == size(61, 31)
}

test "a target's median is of all its looks, and enlarges just the cells that it bears on" {
  var check = top_left()
  for edit hurried in check.looks { hurried.samples = [at(hurried.target.x, hurried.target.y)] }
  check.looks[0].samples = [at(1000, 700), at(1500, 900)]
  check.looks.push(Look { target: Pixel { x: 96, y: 54 }, samples: [at(1300, 54), at(1400, 800)] })

  var corrector = after([full()])
  expect corrector.calibrate([check]) is :kept(_)
  for i in 0..64 {
    (column, row) = (i % 8, i / 8)
    is_grown = max(column, row) <= 1 or (column, row) == (1300 / 240, 700 / 135)
    expect sizes_at(corrector, column * 240, row * 135).click_map
      == if is_grown { size(2409, 1293) } else { size(61, 31) }
  }
}

test "a target with no aim gives no size to a cell that has none" {
  var session = full()
  session.looks[0].samples = Aimless.short.samples(96, 54)
  var corrector = after([session])
  session.looks[0].samples = Aimless.short.samples(246, 54)
  expect corrector.calibrate([session]) is :kept(_)
  expect sizes_at(corrector, 96, 54).click_map is none
  expect sizes_at(corrector, 246, 54).click_map == size(301, 31)
}

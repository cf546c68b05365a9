import ./demo/simulator { Tracker }
import ./test/helpers { adopting, cell_corners, shifted_where }

// The mean over the looks of the mean distance to the target, from the public calls alone.
fn miss(corrector: Corrector, looks: [Look]) -> F64 {
  var total = 0.0
  for look in looks {
    pixels = look.samples.filter_map(sample => corrector.correct_one(sample)?.pixel)
    for Pixel { x, y } in pixels {
      total += F64(x - look.target.x).hypot(F64(y - look.target.y)) / F64(pixels.size)
    }
  }

  total / F64(looks.size)
}

fn left_out_of(session: Session) -> List<Pixel> {
  var corrector = Corrector(simulator.screen)
  match corrector.calibrate([session]) {
    :adopted(trial) | :kept(trial) => trial.left_out
    :no_fit => panic("a simulated session has a fit")
  }
}

test "calibration cuts the error in later use to a third" (seed: u16) {
  var tracker = Tracker(seed)
  corrector = adopting([tracker.session(6, 5)], span: 1)
  later = tracker.browse(30)
  expect miss(corrector, later) < miss(Corrector(simulator.screen), later) / 3.0
}

test "a list, a batch and single samples give the same positions" {
  var tracker = Tracker(12)
  corrector = adopting([tracker.session(5, 5)], span: 1)
  list = tracker.record(Pixel { x: 1800, y: 1000 }, each(0, 1, 5, 6, 16, 20, 22, 1000))
  (of_list, of_batch) = (corrector.correct_all(list), corrector.correct(Samples.of(list)))
  expect of_list.size == list.size and of_batch.size == list.size
  for i, sample in list {
    expect of_list.at(i) == corrector.correct_one(sample) and of_batch.at(i) == of_list.at(i)
  }
}

// These numbers came from the package before it was tuned, when calibration was plain scalar code.
test "a calibration that's shared among threads gives the plain answer to the last bit" {
  set_time_limit(120s)
  var tracker = Tracker { ..Tracker(13), sway: 30.0 }
  sessions = [tracker.recorded_session(4, 4, 1400), tracker.recorded_session(4, 4, 1401)]
  var corrector = Corrector(simulator.screen)
  expect corrector.calibrate(sessions) is :adopted(trial)
    and trial.kind == :corners
    and trial.current == Score { left_out: 32.95212737521874, others: 52.32394433800031 }
    and trial.proposed == Score { left_out: 9.01452028045028, others: 10.151952067994468 }
  expect corrector.map.button_at(Pixel { x: 0, y: 0 }) == Button { width: 63, height: 61 }
}

test "sessions with the head in different places teach it about the head" {
  var tracker = Tracker(1)
  var corrector = Corrector(simulator.screen)
  sessions = [tracker.session(4, 4), tracker.session(5, 4), tracker.session(4, 4)]
  expect corrector.calibrate(sessions) is :adopted(trial) and trial.kind.terms >= Kind.corners.terms
  expect miss(corrector, tracker.browse(30)) < 12.0
}

data Sitting { seed: u8, columns: Count, rows: Count, offset: i8, sway: u8, skew: i8 }
type Count = Int where 3 <= it <= 5
type Sittings = List<Sitting> where it.size <= 3

test "a correction changes only to one that's better at the targets left out" (sittings: Sittings) {
  var corrector = Corrector(simulator.screen)
  for Sitting { seed, columns, rows, offset, sway, skew } in sittings {
    var tracker = Tracker { ..Tracker(seed), offset: F64(offset), sway: F64(sway) }
    session = shifted_where(tracker.session(columns, rows), F32(skew), pixel => pixel.x % 3 == 0)
    before = corrector
    if corrector.calibrate([session]) is :adopted(trial) {
      unseen = session.looks.filter(look => trial.left_out.has(look.target))
      expect miss(corrector, unseen) < miss(before, unseen)
      expect trial.proposed.left_out.is_near(miss(corrector, unseen), 1e-6)
      expect trial.current.left_out.is_near(miss(before, unseen), 1e-6)
    } else {
      expect corrector.mapper.fit == before.mapper.fit
    }
  }
}

test "what's recorded at the targets left out has no effect on the fit" {
  var tracker = Tracker(2)
  session = tracker.session(5, 5)
  left_out = left_out_of(session)
  var changed = shifted_where(session, 15.0, pixel => left_out.has(pixel))
  for edit look in changed.looks {
    if left_out.has(look.target) { look.samples[0].head.z += 200.0 }
  }

  expect adopting([changed], span: 1).mapper.fit == adopting([session], span: 1).mapper.fit
}

test "a fit that's only good where it was fitted is refused" {
  var tracker = Tracker(3)
  var corrector = adopting([tracker.session(5, 5)], span: 1)
  before = corrector.mapper.fit
  session = tracker.session(5, 5)
  left_out = left_out_of(session)
  outcome = corrector.calibrate([shifted_where(session, 80.0, pixel => not left_out.has(pixel))])
  expect outcome is :kept(trial) and trial.proposed.others < trial.current.others
  expect corrector.mapper.fit == before
}

test "a fit that wins at the targets left out but spoils the others is refused" {
  var tracker = Tracker { ..Tracker(4), offset: 0.0, corner_drift: 0.0, sway: 0.0, jitter: 0.0 }
  session = tracker.session(3, 3)
  left_out = left_out_of(session)

  // One bad corner pulls every fit to the left, which happens to suit the targets left out.
  lucky = shifted_where(session, 40.0, pixel => left_out.has(pixel))
  pulled = shifted_where(lucky, 140.0, pixel => pixel == session.looks[0].target)
  var corrector = Corrector(simulator.screen)
  expect corrector.calibrate([pulled]) is :kept(trial)
    and trial.proposed.left_out < trial.current.left_out
}

test "a tie keeps the current correction" {
  var tracker = Tracker(5)
  session = tracker.session(5, 5)
  var corrector = adopting([session], span: 1)
  expect corrector.calibrate([session]) is :kept(trial)
    and trial.proposed.left_out == trial.current.left_out
}

test "a tracker that has slipped is calibrated again" {
  var tracker = Tracker(6)
  var corrector = adopting([tracker.session(5, 5)], span: 1)
  tracker.offset = -40.0
  later = tracker.browse(30)
  slipped = miss(corrector, later)
  expect corrector.calibrate([tracker.session(5, 5)]) is :adopted(_)
  expect miss(corrector, later) < slipped / 4.0
}

test "a user with one eye can calibrate and point" {
  var tracker = Tracker(7)
  var session = tracker.session(5, 5), later = Session { looks: tracker.browse(30) }
  for edit look in session.looks {
    for edit sample in look.samples { sample.left = Eye.lost() }
  }

  for edit look in later.looks {
    for edit sample in look.samples { sample.left = Eye.lost() }
  }

  expect miss(adopting([session], span: 1), later.looks) < 18.0
}

test "a calibration that fails changes nothing" {
  var tracker = Tracker(8)
  var corrector = adopting([tracker.session(4, 4)], span: 1)
  before = corrector
  expect corrector.calibrate([tracker.session(2, 4)]) fails :too_few_targets(8)
  expect corrector == before
}

test "readings that are half a wall of screens away have no fit" {
  eye = Eye { x: 60_000.0, y: 60_000.0 }
  sample = Sample { left: eye, right: eye, head: Head { x: 0.0, y: 0.0, z: 0.0 } }
  looks = List.filled_by(9, i => Look { target: Pixel { x: i, y: i }, samples: [sample] })
  var corrector = Corrector(Screen { width: 32_768, height: 32_768 })
  expect corrector.calibrate([Session { looks }]) is :no_fit
}

// The share of positions that land on the button that the map asks for at their target.
fn hit_rate(corrector: Corrector, looks: [Look]) -> F64 {
  var hits = 0, count = 0
  for Look { target, samples: recorded } in looks {
    button = corrector.map.button_at(target) else panic("the grid covers the screen")
    for Pixel { x, y } in recorded.filter_map(sample => corrector.correct_one(sample)?.pixel) {
      hits += Int(
        2 * (x - target.x).abs() < button.width and 2 * (y - target.y).abs() < button.height
      )
      count += 1
    }
  }

  F64(hits) / F64(count)
}

test "the map's buttons catch 95% at each target, whichever correction is in use" (
  sittings: Sittings,
) {
  var corrector = Corrector(simulator.screen)
  for Sitting { seed, columns, rows, offset, sway, skew } in sittings {
    var tracker = Tracker { ..Tracker(seed), offset: F64(offset), sway: F64(sway) }
    session = shifted_where(tracker.session(columns, rows), F32(skew), pixel => pixel.x % 3 == 0)
    _ = corrector.calibrate([session])
    for look in session.looks { expect hit_rate(corrector, [look]) >= 0.95 }
  }
}

test "the map's buttons catch 95% of later clicks, and are larger in the corners" {
  var tracker = Tracker(each(0..5))
  corrector = adopting([tracker.session(6, 5)], span: 1)
  expect hit_rate(corrector, tracker.browse(200)) >= 0.95

  button = corrector.map.button_at(Pixel { x: 960, y: 540 }) else panic("the middle is measured")
  for (x, y) in [(0, 0), (1919, 0), (0, 1079), (1919, 1079)] {
    expect corrector.map.should_zoom(Pixel { x, y }, button)
  }
}

test "the map allows for eyes that settle somewhere else in each look" {
  var rate = 0.0
  for seed in 0..10 {
    var tracker = Tracker { ..Tracker(seed), wander: 10.0 }
    rate += hit_rate(adopting([tracker.session(6, 5)], span: 1), tracker.browse(100)) / 10.0
  }

  expect rate >= 0.95
}

test "giving the same session again doesn't shrink the buttons" {
  var tracker = Tracker(9)
  session = tracker.session(4, 4)
  var corrector = adopting([session], span: 1)
  before = corrector.map
  _ = corrector.calibrate([session])
  expect corrector.map == before
}

test "a click zooms in before calibration, and in a corner where the eyes were lost" {
  huge = Button { width: 1000, height: 1000 }
  expect Corrector(simulator.screen).map.should_zoom(Pixel { x: 960, y: 540 }, huge)

  var tracker = Tracker(10)
  var session = tracker.session(6, 5)
  for edit sample in session.looks[0].samples {
    (sample.left, sample.right) = (Eye.lost(), Eye.lost())
  }

  map = adopting([session], span: 1).map
  expect map.should_zoom(Pixel { x: 50, y: 50 }, huge)
  expect not map.should_zoom(Pixel { x: 1900, y: 50 }, huge)
}

// Each look has one valid sample, so that most of these get past the count of targets.
data OddLook { x: u16, y: u16, skew: i16, head: (i8, i8, i8), extra: List<Sample> }

test "odd sessions never panic, and leave positions on the screen" (
  size: Screen,
  odd: [OddLook; 12],
) {
  looks = odd[..].map(each => {
    OddLook { x, y, skew, head, extra } = each
    target = Pixel { x: Int(x) % size.width, y: Int(y) % size.height }
    left = Eye { x: F32(target.x + Int(skew) % size.width), y: F32(target.y) }
    place = Head { x: 78.0 * F32(head.0), y: F32(head.1), z: F32(head.2) }
    Look { target, samples: extra + [Sample { left, right: Eye.lost(), head: place }] }
  })

  var corrector = Corrector(size)
  distinct = Set.of(looks.map(look => look.target)).size
  if distinct < 9 {
    expect corrector.calibrate([Session { looks }]) fails :too_few_targets(_)
    return
  }

  _ = corrector.calibrate([Session { looks }])
  for look in looks {
    expect corrector.map.button_at(look.target) is not none
    for sample in look.samples {
      if corrector.correct_one(sample) is some(position) { expect size.has(position.pixel) }
    }
  }
}

test "a perfect tracker is left alone, even with its targets in one line" {
  (across, down) = each((100, 0), (0, 100), (100, 100))
  looks = List.filled_by(10, i => {
    eye = Eye { x: F32(i * across), y: F32(i * down) }
    sample = Sample { left: eye, right: eye, head: Head { x: 10_000.0, y: -10_000.0, z: 0.0 } }
    Look { target: Pixel { x: i * across, y: i * down }, samples: [sample] }
  })

  var corrector = Corrector(simulator.screen)
  expect corrector.calibrate([Session { looks }]) is :kept(_)
  expect corrector.map.button_at(Pixel { x: 0, y: 0 }) == Button { width: 1, height: 1 }
  expect corrector.map.button_at(Pixel { x: 1919, y: 0 }) is none
}

test "a glance at the keyboard stays at the bottom edge" {
  var tracker = Tracker(11)
  corrector = adopting([tracker.session(6, 5)], span: 1)
  x = each(0, 960, 1919)
  for y in 1400..=2160 by 20 {
    eye = Eye { x: F32(x), y: F32(y) }
    sample = Sample { left: eye, right: eye, head: Head { x: 0.0, y: 0.0, z: 600.0 } }
    expect corrector.correct_one(sample)?.pixel.y == 1079
  }
}

// Gives every eye that's shut or lost this reading.
fn with_shut_eyes_at(take session: Session, x: F32, y: F32) -> Session {
  for edit look in session.looks {
    for edit sample in look.samples {
      if sample.left.openness < 0.5 { (sample.left.x, sample.left.y) = (x, y) }
      if sample.right.openness < 0.5 { (sample.right.x, sample.right.y) = (x, y) }
    }
  }

  session
}

test "what a shut eye reads has no effect on a calibration" (seed: u16, x: F32, y: F32) {
  var tracker = Tracker { ..Tracker(seed), dropouts: 0.2 }
  session = tracker.session(4, 3)
  var first = Corrector(simulator.screen), second = Corrector(simulator.screen)
  expect first.calibrate([session]) == second.calibrate([with_shut_eyes_at(session, x, y)])
  expect first == second
}

test "of kinds that predict equally well, the simplest is proposed" {
  var tracker = Tracker { ..Tracker(14), corner_drift: 0.0, sway: 0.0, jitter: 0.0, wander: 0.0 }
  var corrector = Corrector(simulator.screen)
  expect corrector.calibrate([tracker.session(4, 4)]) is :adopted(trial) and trial.kind == :offset
}

test "a fitted target's button also suits the fit that left it out" (seed: u16) {
  var tracker = Tracker(seed)
  sessions = [tracker.session(4, 4)]
  var corrector = Corrector(simulator.screen)

  // So few targets are now and then overfitted, and the fit is refused.
  if corrector.calibrate(sessions) is not :adopted(_) { return }

  fitted = targets.split(targets.gather(sessions, simulator.screen)).fitted
  expect contest.best_fit(fitted, simulator.screen, Correction.identity()) is some(best)
    and every i, target in fitted {
      corrector.map.button_at(target.pixel) is some(button)
        and button.covers(zoom.measure(best.stand_ins[i], simulator.screen, target).button())
    }
}

// Each target that these sessions' challenger is fitted to, and the fit that left it out.
fn stand_ins_for(sessions: [Session], current: Correction) -> List<(Pixel, Correction)> {
  fitted = targets.split(targets.gather(sessions, simulator.screen)).fitted
  best = contest.best_fit(fitted, simulator.screen, current) else panic("they have a fit")
  List.filled_by(fitted.size, i => (fitted[i].pixel, best.stand_ins[i]))
}

test "a correction that's refused has no effect on the map" {
  var tracker = Tracker(3)
  first = tracker.session(5, 5)
  var corrector = adopting([first], span: 1)
  session = tracker.session(5, 5)
  left_out = left_out_of(session)
  sessions = [shifted_where(session, 80.0, pixel => not left_out.has(pixel))]
  expect corrector.calibrate(sessions) is :kept(_)

  stand_ins = stand_ins_for([first], Correction.identity())
  needs = targets.gather(sessions, simulator.screen).map(target => {
    var need = zoom.measure(corrector.mapper.fit, simulator.screen, target)
    for (pixel, stand_in) in stand_ins {
      if pixel == target.pixel {
        need.include(zoom.measure(stand_in, simulator.screen, target))
      }
    }

    need
  })

  expect corrector.map == zoom.draw(simulator.screen, needs)
}

// The tracker has no noise, but reads a fifth too far from the middle of the screen.
fn stretched_look(x: Int, y: Int) -> Look {
  eye = Eye { x: 960.0 + 1.2 * F32(x - 960), y: 540.0 + 1.2 * F32(y - 540) }
  sample = Sample { left: eye, right: eye, head: Head { x: 0.0, y: 0.0, z: 600.0 } }
  Look { target: Pixel { x, y }, samples: [sample] }
}

test "drift that runs off the screen still makes a small button zoom" {
  looks = [0, 540, 1079][..].flat_map(y => [0, 960, 1919][..].map(x => stretched_look(x, y)))
  var corrector = Corrector(simulator.screen)
  _ = corrector.calibrate([Session { looks }])
  expect hit_rate(corrector, [stretched_look(300, 200)]) == 1.0
}

type Margin = Int where 0 <= it <= 100
data EdgeSitting { seed: u8, lines: Count, margin: Margin, offset: i8, drift: i8, sway: u8 }

// How far the corrected eyes point from the target on each axis, on the screen or off it.
fn aims(corrector: Corrector, look: Look) -> List<(F64, F64)> {
  fit = corrector.mapper.fit
  look.samples.filter_map(sample => {
    eyes = try plain.used_eyes(fit.fitted, sample, corrector.screen)
    left = plain.corrected(fit.left, corrector.screen, sample.left, sample.head)
    right = plain.corrected(fit.right, corrector.screen, sample.right, sample.head)
    (
      (plain.average(eyes, left.0, right.0) - F64(look.target.x)).abs(),
      (plain.average(eyes, left.1, right.1) - F64(look.target.y)).abs(),
    )
  })
}

// A position may be a pixel from the plain version's. No button has to be larger than the screen.
fn is_within(away: F64, size: Int, side: Int) -> Bool {
  2.0 * (away - 1.0) < F64(size) or size >= side - 1
}

test "a target's button holds 95% of where the eyes pointed, even past an edge" (
  sitting: EdgeSitting,
) {
  EdgeSitting { seed, lines, margin, offset, drift, sway } = sitting
  var tracker = Tracker {
    ..Tracker(seed),
    offset: F64(offset),
    corner_drift: F64(drift),
    sway: F64(sway),
  }

  Screen { width, height } = simulator.screen
  looks = List.filled_by(lines * lines, i => tracker.look(Pixel {
    x: margin + (width - 1 - 2 * margin) * (i % lines) / (lines - 1),
    y: margin + (height - 1 - 2 * margin) * (i / lines) / (lines - 1),
  }))

  var corrector = Corrector(simulator.screen)
  _ = corrector.calibrate([Session { looks }])
  for look in looks {
    button = corrector.map.button_at(look.target) else panic("a target's cell is measured")
    all = aims(corrector, look)
    held = all.count(((across, down)) => {
      is_within(across, button.width, width) and is_within(down, button.height, height)
    })

    expect 20 * held >= 19 * all.size
  }
}

test "one more look that changes no correction doesn't halve the buttons" {
  var tracker = Tracker(0)
  session = tracker.session(4, 4)
  var corrector = adopting([session], span: 1)
  before = corrector.map
  extra = Session { looks: [tracker.look(session.looks[0].target)] }
  expect corrector.calibrate([session, extra]) is :kept(_)
  for look in session.looks {
    Button { width, height } = before.button_at(look.target) else panic("it was measured")
    expect corrector.map.should_zoom(look.target, Button { width: width / 2, height })
  }
}

// She calibrates with what she's recorded so far, or else afresh, and with some looks more.
data Visit { seed: u8, lines: Count, looks: u8, is_afresh: Bool }
type Visits = List<Visit> where it.size <= 2

test "while a correction is in use, its targets' buttons suit the fits that left them out" (
  seed: u8,
  lines: Count,
  visits: Visits,
) {
  var corrector = Corrector(simulator.screen), sessions = List<Session>()
  var stand_ins = List<(Pixel, Correction)>()
  for visit in [Visit { seed, lines, looks: 0, is_afresh: true }] + visits {
    var tracker = Tracker(visit.seed)
    var session = tracker.session(visit.lines, visit.lines)
    if visit.is_afresh { sessions.clear() } else { session.looks.truncate(Int(visit.looks) % 26) }
    sessions.push(session)

    before = corrector.mapper.fit
    if corrector.calibrate(sessions) is :adopted(_) { stand_ins = stand_ins_for(sessions, before) }

    all = targets.gather(sessions, simulator.screen)
    for (pixel, stand_in) in stand_ins {
      target = all.first_where(target => target.pixel == pixel) else continue
      expect corrector.map.button_at(pixel) is some(button)
        and button.covers(zoom.measure(stand_in, simulator.screen, target).button())
    }
  }
}

// The share of a look's positions that would click, without zooming, outside a button of this size
// at its target. A caller only knows the position, so that's where this asks the map.
fn misclick_rate(corrector: Corrector, look: Look, button: Button) -> F64 {
  pixels = look.samples.filter_map(sample => corrector.correct_one(sample)?.pixel)
  misclicks = pixels.count(pixel => {
    is_on_button = 2 * (pixel.x - look.target.x).abs() < button.width
      and 2 * (pixel.y - look.target.y).abs() < button.height
    not is_on_button and not corrector.map.should_zoom(pixel, button)
  })

  F64(misclicks) / F64(pixels.size)
}

test "a click zooms in where a bad corner's positions land" {
  var tracker = Tracker(0)
  session = tracker.session(6, 5)
  corner = session.looks[0].target
  drifting = shifted_where(session, 700.0, pixel => pixel == corner)
  var corrector = Corrector(simulator.screen)
  _ = corrector.calibrate([drifting])
  expect misclick_rate(corrector, drifting.looks[0], Button { width: 400, height: 400 }) <= 0.05
}

// She looks at nine targets in a part of the screen, with 1 to 15 samples at each. At some of them
// the tracker is off, which can be enough to land several cells away.
data Check { seed: u8, columns: (Line, Line), rows: (Line, Line), samples: u8, skew: i8 }
type Line = Int where 0 <= it <= 7
type Checks = List<Check> where it.size <= 4

fn Check.session(self) -> Session {
  var tracker = Tracker { ..Tracker(@seed), jitter: F64(@seed % 40) }
  looks = List.filled_by(9, i => {
    var look = tracker.look(Pixel { x: spaced(@columns, 240)[i % 3], y: spaced(@rows, 135)[i / 3] })
    look.samples.truncate(1 + Int(@samples) % 15)
    look
  })

  shifted_where(Session { looks }, 6.0 * F32(@skew), pixel => (pixel.x + pixel.y) % 3 == 0)
}

// Three places along one axis, from the start of one of the cells to the end of the other.
fn spaced(cells: (Line, Line), side: Int) -> [Int; 3] {
  (first, last) = (side * min(cells.0, cells.1), side * (max(cells.0, cells.1) + 1) - 1)
  [first, (first + last) / 2, last]
}

fn cell_at(pixel: Pixel) -> (Int, Int) { (pixel.x / 240, pixel.y / 135) }

// The rules for one map, a cell at a time. `fresh` is what the calibration gives by itself.
fn plain_size(pixel: Pixel, fresh: ZoomMap, earlier: Button?, needs: [Need]) -> Button? {
  if fresh.button_at(pixel) is some(measured) { return measured }

  var sizes: List<Button> = [try earlier]
  (column, row) = cell_at(pixel)
  for need in needs {
    (x, y) = cell_at(need.pixel)
    is_touched = column - 1 <= x <= column + 1 and row - 1 <= y <= row + 1
    if is_touched or need.landings.any(landing => cell_at(landing) == (column, row)) {
      sizes.push(need.button())
    }
  }

  Button {
    width: try sizes.map(size => size.width).max(),
    height: try sizes.map(size => size.height).max(),
  }
}

// A cell of the click map, once it's grown for each look that has positions but no aim.
fn plain_grown(pixel: Pixel, drawn: Button?, corrector: Corrector, looks: [Look]) -> Button? {
  var size = try drawn
  (span, (column, row)) = (corrector.aiming.span, cell_at(pixel))
  for Look { target, samples: list } in looks {
    ends = List.filled_by(list.size / span, i => list.size - i * span)
    pixels = list.filter_map(sample => corrector.correct_one(sample)?.pixel)
    if pixels.is_empty() or ends.any(end => corrector.aim(list[..end]) is not none) { continue }

    middle = Pixel {
      x: pixels.map(each => each.x).sorted()[(pixels.size - 1) / 2],
      y: pixels.map(each => each.y).sorted()[(pixels.size - 1) / 2],
    }

    (x, y) = cell_at(target)
    if max((x - column).abs(), (y - row).abs()) <= 1 or cell_at(middle) == (column, row) {
      size.width = max(size.width, 2 * (middle.x - target.x).abs() + 1)
      size.height = max(size.height, 2 * (middle.y - target.y).abs() + 1)
    }
  }

  size
}

test "after any checks, each cell of both maps has the size that the plain rules give" (
  seed: u8,
  lines: Count,
  checks: Checks,
) {
  var tracker = Tracker(seed), corrector = Corrector(simulator.screen, each(1, 7), radius: 40)
  _ = corrector.calibrate([tracker.session(lines, lines)])
  blank = zoom.unmeasured(simulator.screen)
  for check in checks {
    (before, sessions) = (corrector, [check.session()])
    var forgetful = Corrector { ..before, map: blank, click_map: blank }
    expected = forgetful.calibrate(sessions) catch _ {
      expect corrector.calibrate(sessions) fails :too_few_targets(_)
      expect corrector == before
      continue
    }

    outcome = corrector.calibrate(sessions)
    all = targets.gather(sessions, simulator.screen)
    needs = corrector.gauge().needs(all)
    click_needs = corrector.gauge().click_needs(all).filter_map(need => need)
    fresh = zoom.draw(simulator.screen, needs)
    fresh_clicks = zoom.draw(simulator.screen, click_needs)

    // The earlier sizes can stop an adoption, and have no other effect.
    sized = cell_corners().filter(pixel => before.map.button_at(pixel) is not none)
    measured = sized.count(pixel => fresh.button_at(pixel) is not none)
    if expected is :adopted(trial) and F64(measured) < 0.75 * F64(sized.size) {
      expect outcome == :kept(trial)
      expect Corrector { ..corrector, map: before.map, click_map: before.click_map } == before
    } else {
      expect outcome == expected
      expect Corrector { ..corrector, map: forgetful.map, click_map: forgetful.click_map }
        == forgetful
      expect forgetful.map == fresh
      for pixel in cell_corners() {
        expect forgetful.click_map.button_at(pixel)
          == plain_grown(pixel, fresh_clicks.button_at(pixel), corrector, sessions[0].looks)
      }
    }

    (map, click_map) = if outcome is :adopted(_) {
      (blank, blank)
    } else {
      (before.map, before.click_map)
    }

    for pixel in cell_corners() {
      expect corrector.map.button_at(pixel) == plain_size(pixel, fresh, map.button_at(pixel), needs)
      drawn = plain_size(pixel, fresh_clicks, click_map.button_at(pixel), click_needs)
      expect corrector.click_map.button_at(pixel)
        == plain_grown(pixel, drawn, corrector, sessions[0].looks)
    }
  }
}

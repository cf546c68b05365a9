// One calibration after another, through the public calls alone. The tracker here has no noise, so
// each position has one right answer.

import gaze { Button, Corrector, Eye, Eyes, Head, Pixel, Sample, Session, Trial }
import ./helpers { adopting, full_xs, full_ys, grid, middle, position_at, screen, seated }

// In pixels.
data Shift { x: F32 = 0.0, y: F32 = 0.0 }

data Tracker {
  left: Shift = Shift {},
  right: Shift = Shift {},
  // This is added to both eyes' x.
  knock: F32 = 0.0,
  // What each millimeter of the head's x and y adds to both eyes'.
  drag: Shift = Shift {},
  // For each millimeter that she leans back, the picture sinks by this much and shrinks by this
  // share.
  sink: F32 = 0.0,
  stretch: F32 = 0.0,
  // How much the head drags the right eye, against the left.
  right_drag: F32 = 1.0,
}

const squinting = Tracker { left: Shift { x: 40.0 }, right: Shift { y: 120.0 } }

fn Tracker.knocked(self) -> Tracker { Tracker { ..self, knock: @knock + 50.0 } }

// The tracker has lost any eye that isn't in `eyes`.
fn Tracker.sample(self, at: Pixel, eyes: Eyes = :both, head: Head = seated) -> Sample {
  Sample {
    left: if eyes == :right { Eye.lost() } else { @read(at, @left, 1.0, head) },
    right: if eyes == :left { Eye.lost() } else { @read(at, @right, @right_drag, head) },
    head,
  }
}

fn Tracker.read(self, at: Pixel, shift: Shift, share: F32, head: Head) -> Eye {
  back = head.z - seated.z
  x = F32(at.x) + shift.x + @knock + share * @drag.x * head.x
  y = F32(at.y) + shift.y + share * (@drag.y * head.y + @sink * back)
  shrink = 1.0 + @stretch * back
  Eye { x: 960.0 + (x - 960.0) / shrink, y: 540.0 + (y - 540.0) / shrink }
}

// `sample_at` is given each target's number and pixel.
fn session_of(sample_at: fn(Int, Pixel) -> Sample) -> Session {
  grid(full_xs, full_ys, (i, target) => List.filled(20, sample_at(i, target)))
}

fn Tracker.still_session(self, eyes: Eyes = :both, head: Head = seated) -> Session {
  session_of((_, target) => @sample(target, eyes, head))
}

test "no eye is fitted at first, and two are averaged" {
  corrector = Corrector(screen)
  expect corrector.fitted_eyes() is none
  expect corrector.correct_one(squinting.sample(middle)) == position_at(980, 600, :both)
}

test "the eyes that are fitted are the ones that the last adopted session saw" {
  (first, second) = (each(Eyes.all), each(Eyes.all))
  var corrector = adopting([squinting.still_session(first)], span: 1)
  expect corrector.fitted_eyes() == first
  expect corrector.calibrate([squinting.knocked().still_session(second)]) is :adopted(_)
  expect corrector.fitted_eyes() == second
}

test "an eye that was missed is used again once it's fitted" {
  knocked = squinting.knocked()
  corrector = adopting([squinting.still_session(:left), knocked.still_session()], span: 1)
  expect corrector.fitted_eyes() == :both
  expect corrector.correct_one(knocked.sample(middle)) == position_at(960, 540, :both)
}

test "a session that misses an eye but isn't adopted leaves both fitted" {
  var corrector = adopting([squinting.still_session()], span: 1)
  expect corrector.calibrate([squinting.still_session(:left)]) is :kept(trial)
    and trial.proposed == trial.current
  expect corrector.fitted_eyes() == :both
  expect corrector.correct_one(squinting.sample(middle)) == position_at(960, 540, :both)
}

test "an eye that calibration missed doesn't pull the pointer away" {
  corrector = adopting([squinting.still_session(:left)], span: 1)
  expect corrector.fitted_eyes() == :left
  expect corrector.correct_one(squinting.sample(middle)) == position_at(960, 540, :left)
  expect corrector.correct_one(squinting.sample(middle, :right)) == position_at(960, 660, :right)
}

test "an eye whose correction is from before a knock doesn't pull the pointer away" {
  knocked = squinting.knocked()
  corrector = adopting([squinting.still_session(), knocked.still_session(:left)], span: 1)
  expect corrector.fitted_eyes() == :left
  expect corrector.correct_one(knocked.sample(middle)) == position_at(960, 540, :left)
  expect corrector.correct_one(knocked.sample(middle, :right)) == position_at(1010, 540, :right)
}

// The tracker loses `hidden` at the first `lost_at` targets.
data Glare { left: (i8, i8), right: (i8, i8), hidden: Hidden, lost_at: TargetCount }
type Hidden = left | right
type TargetCount = Int where 0 <= it <= 30
type Glares = List<Glare> where it.size <= 3

fn Glare.tracker(self) -> Tracker {
  Tracker {
    left: Shift { x: F32(@left.0), y: F32(@left.1) },
    right: Shift { x: F32(@right.0), y: F32(@right.1) },
  }
}

fn Glare.other_eye(self) -> Eyes {
  if @hidden == :left { :right } else { :left }
}

fn Glare.session(self) -> Session {
  session_of((i, target) => {
    @tracker().sample(target, if i < @lost_at { @other_eye() } else { :both })
  })
}

test "after any adoption, two valid eyes point at what she looks at" (glares: Glares) {
  var corrector = Corrector(screen), fitted: Eyes? = none
  for glare in glares {
    session = glare.session()
    if corrector.calibrate([session]) is :adopted(trial) {
      seen = session.looks[glare.lost_at..].count(look => not trial.left_out.has(look.target))
      eyes = if 2 * seen >= 30 - trial.left_out.size { Eyes.both } else { glare.other_eye() }
      expect corrector.correct_one(glare.tracker().sample(middle)) == position_at(960, 540, eyes)
      fitted = eyes
    }

    expect corrector.fitted_eyes() == fitted
  }
}

test "the scores and the map leave out an eye that isn't fitted, just as positions do" {
  glare = Glare { left: (40, 0), right: (0, 120), hidden: each(Hidden.all), lost_at: each(10..=20) }
  var corrector = Corrector(screen)
  expect corrector.calibrate([glare.session()]) is :adopted(trial)
    and trial.proposed.left_out == 0.0
    and trial.proposed.others == 0.0
  expect corrector.map.button_at(middle) == Button { width: 1, height: 1 }

  // The hidden eye now comes back at every target.
  expect corrector.calibrate([glare.tracker().still_session()]) is :kept(again)
    and again.current.left_out == 0.0
    and again.current.others == 0.0
  expect corrector.map.button_at(middle) == Button { width: 1, height: 1 }
}

const dragging = Tracker { drag: Shift { x: 2.0, y: 2.0 } }

fn head_at(x: F32, y: F32) -> Head { Head { ..seated, x, y } }

// From one target to the next, the head goes round four places across, and three up and down.
fn swayed(i: Int) -> Head { head_at(F32(30 * (i % 4) - 45), F32(30 * (i % 3) - 30)) }

fn Tracker.moving_session(self, eyes: Eyes = :both) -> Session {
  session_of((i, target) => @sample(target, eyes, swayed(i)))
}

test "holding still doesn't make it forget the head" {
  knocked = dragging.knocked()
  corrector =
    adopting([dragging.moving_session(), knocked.still_session(head: head_at(20.0, 0.0))], span: 1)
  head = each(head_at(20.0, 0.0), head_at(50.0, 30.0), head_at(-30.0, 0.0))
  expect corrector.correct_one(knocked.sample(middle, :both, head)) == position_at(960, 540, :both)
}

test "a direction in which the head moved is fitted afresh, and the other is kept" {
  knocked = Tracker { ..dragging.knocked(), drag: Shift { x: 2.0, y: 1.0 } }
  nodding = session_of((i, target) => knocked.sample(target, :both, head_at(20.0, swayed(i).y)))
  corrector = adopting([dragging.moving_session(), nodding], span: 1)
  expect corrector.correct_one(knocked.sample(middle, :both, head_at(50.0, 30.0)))
    == position_at(960, 540, :both)
}

test "a still session alone teaches it nothing about the head" {
  knocked = dragging.knocked()
  corrector = adopting([knocked.still_session(head: head_at(20.0, 0.0))], span: 1)
  expect corrector.correct_one(knocked.sample(middle, :both, head_at(50.0, 30.0)))
    == position_at(1020, 600, :both)
}

// For each direction in which her head moves, a visit has what the tracker now makes of that.
data Visit { seat: (Notch, Notch, Notch), x: Notch?, y: Notch?, z: (Notch, Notch)? }
type Notch = Int where -4 <= it <= 4
type Visits = List<Visit> where it.size <= 3

fn Visit.change(self, edit tracker: Tracker) {
  tracker = tracker.knocked()
  if @x is some(drag) { tracker.drag.x = F32(drag) / 4.0 }
  if @y is some(drag) { tracker.drag.y = F32(drag) / 4.0 }
  if @z is some((sink, stretch)) {
    (tracker.sink, tracker.stretch) = (F32(sink) / 10.0, F32(stretch) / 4000.0)
  }
}

fn Visit.session(self, tracker: Tracker, eyes: Eyes) -> Session {
  session_of((i, target) => {
    head = Head {
      x: F32(20 * @seat.0) + if @x is none { 0.0 } else { swayed(i).x },
      y: F32(20 * @seat.1) + if @y is none { 0.0 } else { swayed(i).y },
      z: F32(600 + 20 * @seat.2 + if @z is none { 0 } else { 15 * (i % 5) - 30 }),
    }

    tracker.sample(target, eyes, head)
  })
}

// The tracker sees `eyes` during the visit. Afterward it sees both, and her head is somewhere else.
fn Visit.check(self, edit corrector: Corrector, edit tracker: Tracker, eyes: Eyes) {
  @change(edit tracker)
  expect corrector.calibrate([@session(tracker, eyes)]) is :adopted(_)
  for (x, y) in [(300, 900), (1700, 200)] {
    for head in [Head { x: 50.0, y: 30.0, z: 540.0 }, Head { x: -30.0, y: -70.0, z: 680.0 }] {
      expect corrector.correct_one(tracker.sample(Pixel { x, y }, :both, head))
        == position_at(x, y, eyes)
    }
  }
}

test "wherever she sits and however she moves, all that was learned of her head is still right" (
  right_share: Notch,
  visits: Visits,
) {
  var corrector = Corrector(screen)
  var tracker = Tracker { right_drag: 1.0 + F32(right_share) / 16.0 }
  for visit in visits { visit.check(edit corrector, edit tracker, :both) }
}

type Sightings = List<(Visit, Eyes)> where it.size <= 4

test "whichever eyes each session sees, all that was learned of her head is still right" (
  sightings: Sightings,
) {
  var corrector = Corrector(screen), tracker = Tracker {}
  for (visit, eyes) in sightings { visit.check(edit corrector, edit tracker, eyes) }
}

test "eyes that the head drags differently still differ when one comes back" {
  var corrector = Corrector(screen), tracker = Tracker { right_drag: 0.5 }
  moving = Visit { seat: (0, 0, 0), x: 4, y: -4, z: (4, 4) }
  still = Visit { seat: (1, 2, -3), x: none, y: none, z: none }
  moving.check(edit corrector, edit tracker, :both)
  for _ in 0..2 {
    each(moving, still).check(edit corrector, edit tracker, each(Eyes.left, Eyes.right))
  }

  still.check(edit corrector, edit tracker, :both)
}

test "a head that only follows her gaze keeps its weights, and isn't corrected twice" {
  knocked = dragging.knocked()
  following = session_of((_, target) => {
    knocked.sample(target, :both, head_at(F32(target.x - 960) / 20.0, F32(target.y - 540) / 20.0))
  })

  corrector = adopting([dragging.moving_session(), following], span: 1)
  expect corrector.correct_one(knocked.sample(middle, :both, head_at(50.0, 30.0)))
    == position_at(960, 540, :both)
}

test "what's kept is centered on her new seat, even one that's beyond the old seat's reach" {
  tracker = Tracker { drag: Shift { x: 0.5 } }
  corrector = adopting(
    [tracker.moving_session(), tracker.knocked().still_session(head: head_at(320.0, 0.0))],
    span: 1,
  )
  sample = tracker.knocked().sample(middle, :both, head_at(each(100.0, 320.0, 500.0), 0.0))
  expect corrector.correct_one(sample) == position_at(960, 540, :both)
}

test "a fit that keeps the head's weights is refused if they've gone wrong" {
  var corrector = adopting([dragging.moving_session()], span: 1)
  before = corrector

  // Her head is still, apart from at the targets left out. There the drag has turned round.
  :kept(Trial { left_out, .. }) =
    corrector.calibrate([dragging.moving_session()]) else panic("it's a tie")
  turned = Tracker { drag: Shift { x: -2.0 } }
  session = session_of((_, target) => {
    if left_out.has(target) {
      turned.sample(target, :both, head_at(20.0, 0.0))
    } else {
      turned.knocked().sample(target)
    }
  })

  expect corrector.calibrate([session]) is :kept(trial)
    and trial.current.left_out == 80.0
    and trial.proposed.left_out > 100.0
    and trial.proposed.others == 0.0
  sample = dragging.sample(middle, :both, head_at(50.0, 30.0))
  expect corrector.correct_one(sample) == before.correct_one(sample)
}

test "an eye that comes back in a still session doesn't undo half of what's known of the head" {
  knocked = dragging.knocked()
  corrector = adopting([dragging.moving_session(:left), knocked.still_session()], span: 1)
  expect corrector.correct_one(knocked.sample(middle, :both, head_at(50.0, 30.0)))
    == position_at(960, 540, :both)
}

test "an eye that comes back in a still session doesn't bring back a drag that has changed" {
  changed = Tracker { ..dragging.knocked(), drag: Shift { x: 2.0, y: 1.0 } }
  knocked = changed.knocked()
  corrector = adopting(
    [dragging.moving_session(), changed.moving_session(:left), knocked.still_session()],
    span: 1,
  )
  expect corrector.correct_one(knocked.sample(middle, :both, head_at(50.0, 30.0)))
    == position_at(960, 540, :both)
}

// A still session with every target this much farther right.
fn Tracker.session_moved_by(self, right: Int) -> Session {
  grid(full_xs[..].map(x => x + right), full_ys, (_, target) => List.filled(20, @sample(target)))
}

test "a correction that was replaced no longer sizes the buttons" {
  (before, after) = (Tracker { knock: 40.0 }, Tracker { knock: -40.0 })
  var corrector = adopting([before.still_session(), after.session_moved_by(10)], span: 1)
  expect corrector.calibrate([after.still_session()]) is :kept(trial)
    and trial.proposed == trial.current
  expect corrector.map.button_at(middle) == Button { width: 1, height: 1 }
}

// There are few grids, so that sessions often share their targets.
type GridShift = Int where 0 <= it <= 2
type GridShifts = List<GridShift> where it.size <= 3

test "an exact correction needs 1 by 1 buttons at any earlier session's targets" (
  shifts: GridShifts,
) {
  var corrector = Corrector(screen), tracker = Tracker {}
  for done, shift in shifts {
    tracker = tracker.knocked()
    expect corrector.calibrate([tracker.session_moved_by(shift)]) is :adopted(_)
    for earlier in shifts[..done] {
      session = tracker.session_moved_by(earlier)
      expect corrector.calibrate([session]) is :kept(_)
      for look in session.looks {
        expect corrector.map.button_at(look.target) == Button { width: 1, height: 1 }
      }
    }
  }
}

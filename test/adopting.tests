// Which corrections are adopted, and how well they do.

import gaze {
  Button, Corrector, Eye, Head, Kind, Look, Pixel, Sample, Score, Screen, Session, correction_of,
}
import /demo/simulator { Tracker }
import ./helpers { Sittings, adopting, left_out_of, screen, shifted_where, sized_cells, top_left }

// The mean over the looks of the mean distance to the target, from the public calls alone.
fn miss(corrector: Corrector, looks: [Look]) -> F64 {
  var total = 0.0
  for look in looks {
    pixels = look.samples.filter_map(sample => corrector.correct_one(sample)?.pixel)
    for Pixel { x, y } in pixels {
      total += F64(x - look.target.x).hypot(F64(y - look.target.y)) / F64(pixels.size)
    }
  }

  total / F64(looks.size)
}

test "calibration cuts the error in later use to a third" (seed: u16) {
  var tracker = Tracker(seed)
  corrector = adopting([tracker.session(6, 5)], span: 1)
  later = tracker.browse(30)
  expect miss(corrector, later) < miss(Corrector(screen), later) / 3.0
}

// These numbers came from the package before it was tuned, when calibration was plain scalar code.
test "a calibration that's shared among threads gives the plain answer to the last bit" {
  set_time_limit(120s)
  var tracker = Tracker { ..Tracker(13), sway: 30.0 }
  sessions = [tracker.recorded_session(4, 4, 1400), tracker.recorded_session(4, 4, 1401)]
  var corrector = Corrector(screen)
  expect corrector.calibrate(sessions) is :adopted(trial)
    and trial.kind == :corners
    and trial.current == Score { left_out: 32.95212737521874, others: 52.32394433800031 }
    and trial.proposed == Score { left_out: 9.01452028045028, others: 10.151952067994468 }
  expect corrector.map.button_at(Pixel { x: 0, y: 0 }) == Button { width: 63, height: 61 }
}

test "sessions with the head in different places teach it about the head" {
  var tracker = Tracker(1)
  var corrector = Corrector(screen)
  sessions = [tracker.session(4, 4), tracker.session(5, 4), tracker.session(4, 4)]
  expect corrector.calibrate(sessions) is :adopted(trial) and trial.kind.terms >= Kind.corners.terms
  expect miss(corrector, tracker.browse(30)) < 12.0
}

test "a correction changes only to one that's better at the targets left out" (sittings: Sittings) {
  var corrector = Corrector(screen)
  for sitting in sittings {
    session = sitting.session()
    before = corrector
    if corrector.calibrate([session]) is :adopted(trial) {
      unseen = session.looks.filter(look => trial.left_out.has(look.target))
      expect miss(corrector, unseen) < miss(before, unseen)
      expect trial.proposed.left_out.is_near(miss(corrector, unseen), 1e-6)
      expect trial.current.left_out.is_near(miss(before, unseen), 1e-6)
    } else {
      expect correction_of(corrector) == correction_of(before)
    }
  }
}

test "what's recorded at the targets left out has no effect on the fit" {
  var tracker = Tracker(2)
  session = tracker.session(5, 5)
  left_out = left_out_of(session)
  var changed = shifted_where(session, 15.0, pixel => left_out.has(pixel))
  for edit look in changed.looks {
    if left_out.has(look.target) { look.samples[0].head.z += 200.0 }
  }

  expect correction_of(adopting([changed], span: 1)) == correction_of(adopting([session], span: 1))
}

test "a fit that's only good where it was fitted is refused" {
  var tracker = Tracker(3)
  var corrector = adopting([tracker.session(5, 5)], span: 1)
  before = correction_of(corrector)
  session = tracker.session(5, 5)
  left_out = left_out_of(session)
  outcome = corrector.calibrate([shifted_where(session, 80.0, pixel => not left_out.has(pixel))])
  expect outcome is :kept(trial) and trial.proposed.others < trial.current.others
  expect correction_of(corrector) == before
}

test "a fit that wins at the targets left out but spoils the others is refused" {
  var tracker = Tracker { ..Tracker(4), offset: 0.0, corner_drift: 0.0, sway: 0.0, jitter: 0.0 }
  session = tracker.session(3, 3)
  left_out = left_out_of(session)

  // One bad corner pulls every fit to the left, which happens to suit the targets left out.
  lucky = shifted_where(session, 40.0, pixel => left_out.has(pixel))
  pulled = shifted_where(lucky, 140.0, pixel => pixel == session.looks[0].target)
  var corrector = Corrector(screen)
  expect corrector.calibrate([pulled]) is :kept(trial)
    and trial.proposed.left_out < trial.current.left_out
}

test "a tie keeps the current correction" {
  var tracker = Tracker(5)
  session = tracker.session(5, 5)
  var corrector = adopting([session], span: 1)
  expect corrector.calibrate([session]) is :kept(trial)
    and trial.proposed.left_out == trial.current.left_out
}

test "of kinds that predict equally well, the simplest is proposed" {
  var tracker = Tracker { ..Tracker(14), corner_drift: 0.0, sway: 0.0, jitter: 0.0, wander: 0.0 }
  var corrector = Corrector(screen)
  expect corrector.calibrate([tracker.session(4, 4)]) is :adopted(trial) and trial.kind == :offset
}

test "a tracker that has slipped is calibrated again" {
  var tracker = Tracker(6)
  var corrector = adopting([tracker.session(5, 5)], span: 1)
  tracker.offset = -40.0
  later = tracker.browse(30)
  slipped = miss(corrector, later)
  expect corrector.calibrate([tracker.session(5, 5)]) is :adopted(_)
  expect miss(corrector, later) < slipped / 4.0
}

test "a user with one eye can calibrate and point" {
  var tracker = Tracker(7)
  var session = tracker.session(5, 5), later = Session { looks: tracker.browse(30) }
  for edit look in session.looks {
    for edit sample in look.samples { sample.left = Eye.lost() }
  }

  for edit look in later.looks {
    for edit sample in look.samples { sample.left = Eye.lost() }
  }

  expect miss(adopting([session], span: 1), later.looks) < 18.0
}

test "a calibration that fails changes nothing" {
  var tracker = Tracker(8)
  var corrector = adopting([tracker.session(4, 4)], span: 1)
  before = corrector
  expect corrector.calibrate([tracker.session(2, 4)]) fails :too_few_targets(8)
  expect corrector == before
}

fn error_from(session: Session) -> Text {
  var corrector = Corrector(screen, span: 5, radius: 25)
  _ = corrector.calibrate([session]) catch e { return "{e}" }
  panic("the calibration didn't fail")
}

test "an error names the first target that's off the screen, or else counts the targets" {
  var session = top_left()
  session.looks.truncate(8)
  expect error_from(session) == "calibration needs valid samples at 9 different targets, and has 8"

  for (x, y) in [(1920, 0), (0, -1)] {
    session.looks.push(Look { target: Pixel { x, y }, samples: [] })
  }

  expect error_from(session) == "the target at 1920, 0 isn't on the screen"
}

test "readings that are half a wall of screens away have no fit" {
  eye = Eye { x: 60_000.0, y: 60_000.0 }
  sample = Sample { left: eye, right: eye, head: Head { x: 0.0, y: 0.0, z: 0.0 } }
  looks = List.filled_by(9, i => Look { target: Pixel { x: i, y: i }, samples: [sample] })
  (span, radius) = each((1, 0), (5, 25))
  var corrector = Corrector(Screen { width: 32_768, height: 32_768 }, span, radius)
  expect corrector.calibrate([Session { looks }]) is :no_fit
  expect corrector.fitted_eyes() is none

  // The maps are still drawn, though a single sample has no aim in a span of 5.
  expect sized_cells(corrector.map, corrector.screen) == 1
  expect sized_cells(corrector.click_map, corrector.screen) == if span == 1 { 1 } else { 0 }
}

test "a perfect tracker is left alone, even with its targets in one line" {
  (across, down) = each((100, 0), (0, 100), (100, 100))
  looks = List.filled_by(10, i => {
    eye = Eye { x: F32(i * across), y: F32(i * down) }
    sample = Sample { left: eye, right: eye, head: Head { x: 10_000.0, y: -10_000.0, z: 0.0 } }
    Look { target: Pixel { x: i * across, y: i * down }, samples: [sample] }
  })

  var corrector = Corrector(screen)
  expect corrector.calibrate([Session { looks }]) is :kept(_)
  expect corrector.map.button_at(Pixel { x: 0, y: 0 }) == Button { width: 1, height: 1 }
  expect corrector.map.button_at(Pixel { x: 1919, y: 0 }) is none
}

// Gives every eye that's shut or lost this reading.
fn with_shut_eyes_at(take session: Session, x: F32, y: F32) -> Session {
  for edit look in session.looks {
    for edit sample in look.samples {
      if sample.left.openness < 0.5 { (sample.left.x, sample.left.y) = (x, y) }
      if sample.right.openness < 0.5 { (sample.right.x, sample.right.y) = (x, y) }
    }
  }

  session
}

test "what a shut eye reads has no effect on a calibration" (seed: u16, x: F32, y: F32) {
  var tracker = Tracker { ..Tracker(seed), dropouts: 0.2 }
  session = tracker.session(4, 3)
  var first = Corrector(screen), second = Corrector(screen)
  expect first.calibrate([session]) == second.calibrate([with_shut_eyes_at(session, x, y)])
  expect first == second
}

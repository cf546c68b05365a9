import /demo/simulator { Tracker }
import ./mapper { Mapper }
import ./positions
import ./samples { Eye }
import ./targets { Look, Session }

fn fit(session: Session, kind: Kind, current: Correction = Correction.identity()) -> Correction {
  equations = Equations.of(targets.gather([session], simulator.screen), simulator.screen)
  equations.solve(kind, current) else panic("the weights are reasonable")
}

// The mean distance from a position to where the user looked.
fn miss(fitted: Correction, looks: [Look]) -> F64 {
  mapper = Mapper(fitted, simulator.screen)
  var total = 0.0, count = 0.0
  for look in looks {
    for sample in look.samples {
      position = positions.correct_one(mapper, sample) else continue
      total += F64(position.pixel.x - look.target.x).hypot(F64(position.pixel.y - look.target.y))
      count += 1.0
    }
  }

  total / count
}

fn noiseless() -> Tracker { Tracker { ..Tracker(1), jitter: 0.0, wander: 0.0 } }

test "each kind removes the fault that it's for, which the kind before it can't" {
  still = Tracker { ..noiseless(), sway: 0.0, corner_drift: 0.0 }
  (simpler, kind, faulty) = each<(Kind?, Kind, Tracker)>(
    (none, :offset, still),
    (:linear, :head, Tracker { ..still, sway: 40.0 }),
    (:head, :corners, Tracker { ..still, corner_drift: 90.0 }),
  )

  var tracker = copy faulty
  session = tracker.session(6, 6)
  later = tracker.browse(30)
  expect miss(fit(session, kind), later) < 2.0
  expect miss(
    if simpler is some(other) { fit(session, other) } else { Correction.identity() },
    later,
  ) > 8.0
}

test "the last two kinds each undo a warp that the kind before can't" {
  (simpler, kind, power) = each((Kind.corners, Kind.quadratic, 1), (Kind.quadratic, Kind.cubic, 2))
  var tracker = Tracker { ..noiseless(), sway: 0.0, corner_drift: 0.0 }
  var session = tracker.session(6, 6)
  for edit look in session.looks {
    (u, v) = (F32(look.target.x) / 960.0 - 1.0, F32(look.target.y) / 540.0 - 1.0)
    for edit sample in look.samples {
      sample.left.x += 80.0 * u * v.powi(power)
      sample.right.x += 80.0 * u * v.powi(power)
    }
  }

  expect miss(fit(session, kind), session.looks) < 2.0
  expect miss(fit(session, simpler), session.looks) > 5.0
}

// A head that moves also shifts where the corner drift shows up, and no term models that product.
test "head movement and corner drift together leave only a few pixels" {
  var tracker = noiseless()
  session = tracker.session(6, 6)
  later = tracker.browse(30)
  expect miss(Correction.identity(), later) > 40.0
  expect miss(fit(session, :cubic), later) < 3.0
}

test "noise on a 3 by 3 grid doesn't teach a cubic to snap to the grid" {
  var noisy = Tracker { ..Tracker(2), sway: 0.0, corner_drift: 0.0, jitter: 15.0 }
  var steady = Tracker { ..noisy, jitter: 0.0, wander: 0.0 }
  expect miss(fit(noisy.session(3, 3), :cubic), steady.browse(30)) < 8.0
}

test "a head that barely moved gets no weights" {
  var tracker = Tracker { ..Tracker(3), sway: 2.0 }
  left = fit(tracker.session(5, 5), :cubic).left
  expect (left.x[3..8] + left.y[3..8]).all(weight => weight == 0.0)
}

test "an eye that was seldom seen keeps its correction" {
  var tracker = Tracker(4)
  current = fit(tracker.session(4, 4), :cubic)
  var session = tracker.session(4, 4)
  for edit look in session.looks[7..] {
    for edit sample in look.samples { sample.right = Eye.lost() }
  }

  refitted = fit(session, :cubic, current)
  expect refitted.right == current.right and refitted.left != current.left
}

test "taking a target back is the same as never adding it" {
  var tracker = Tracker(5)
  session = tracker.session(4, 4)
  all = targets.gather([session], simulator.screen)
  taken_back = Equations.of(all, simulator.screen).without(all[0])
  corner = session.looks[..1]
  expected = miss(fit(Session { looks: session.looks[1..] }, :quadratic), corner)
  fitted = taken_back.solve(:quadratic, Correction.identity()) else panic("it has a solution")
  expect miss(fitted, corner).is_near(expected, 0.1)
}

// The right eye is seen at the first `seen` targets. Taking one back doesn't change the answer.
fn refits_right_eye(count: Size, seen: Size, taken_back: Size?) -> Bool {
  var tracker = Tracker(6)
  var looks = copy tracker.session(4, 4).looks[..count]
  for edit look in looks[seen..] {
    for edit sample in look.samples { sample.right = Eye.lost() }
  }

  all = targets.gather([Session { looks }], simulator.screen)
  var equations = Equations.of(all, simulator.screen)
  if taken_back is some(i) { equations = equations.without(all[i]) }
  current = Correction.identity()
  fitted = equations.solve(:offset, current) else panic("an offset can be fitted")
  expect (fitted.fitted == :both) == (fitted.right != current.right)
  fitted.right != current.right
}

test refits_right_eye {
  16, 8, none => true
  15, 7, none => false
  16, 8, 0    => true
  15, 7, 14   => false
}

// The head is this far left or right at each target, like the squares of a chessboard.
fn corrects_a_sway_of(millimeters: F32) -> Bool {
  var tracker = Tracker { ..noiseless(), sway: 0.0, corner_drift: 0.0 }
  var session = tracker.session(4, 4)
  for i, edit look in session.looks {
    sway = if (i + i / 4) % 2 == 0 { millimeters } else { -millimeters }
    for edit sample in look.samples {
      sample.head.x = sway
      sample.left.x += sway
    }
  }

  fit(session, :head).left.x[3] != 0.0
}

test corrects_a_sway_of {
  4.5 => false
  5.5 => true
}

// Sways by this much on each axis from one target to the next, in patterns that don't follow the
// grid. She also leans back by `lean` with each row.
fn swaying(x: F32, y: F32, z: F32, lean: F32) -> Session {
  var tracker = Tracker { ..noiseless(), sway: 0.0 }
  var session = tracker.session(6, 5)
  for i, edit look in session.looks {
    for edit sample in look.samples {
      sample.head.x += if i % 4 < 2 { x } else { -x }
      sample.head.y += if (i + i / 6) % 2 == 0 { y } else { -y }
      sample.head.z += if i % 10 < 5 { z } else { -z }
      sample.head.z += lean * F32(i / 6)
    }
  }

  session
}

// Which of a, b, c, uc and vc keep their weights, whatever the kind.
fn kept_terms(x: F32, y: F32, z: F32, lean: F32 = 0.0) -> List<Bool> {
  var current = Correction.identity()
  for term in 0..term_count {
    weight = F32(term + 1)
    (current.left.x[term], current.left.y[term]) = (weight, weight + 20.0)
    (current.right.x[term], current.right.y[term]) = (weight + 40.0, weight + 60.0)
  }

  session = swaying(x, y, z, lean)
  answers = Kind.all.flat_map(kind => {
    Correction { left, right, .. } = fit(session, kind, current)
    [
      (left.x, current.left.x),
      (left.y, current.left.y),
      (right.x, current.right.x),
      (right.y, current.right.y),
    ].map(((new, before)) => {
      expect every term in 0..term_count { head_terms.has(term) or new[term] != before[term] }
      head_terms[..].map(term => new[term] == before[term])
    })
  })

  expect answers.all(answer => answer == answers[0])
  answers[0]
}

test kept_terms {
  0.0, 0.0, 0.0    => [true, true, true, true, true]
  4.5, 4.5, 4.5    => [true, true, true, true, true]
  6.0, 0.0, 0.0    => [false, true, true, true, true]
  0.0, 6.0, 0.0    => [true, false, true, true, true]
  0.0, 0.0, 6.0    => [true, true, false, true, true]
  0.0, 0.0, 30.0   => [true, true, false, false, false]
  30.0, 30.0, 30.0 => [false, false, false, false, false]
}

test "a lean doesn't count toward the stretch, and doesn't hide a sway that does" {
  (z, lean) = (each<F32>(0.0, 4.5, 6.0, 10.0, 30.0), each<F32>(-20.0, 6.0, 10.0))
  expect kept_terms(0.0, 0.0, z, lean) == kept_terms(0.0, 0.0, z)
}

test "the stretch is fitted if nearer and farther only follows another direction" {
  var session = swaying(30.0, 0.0, 0.0, lean: 0.0)
  for edit look in session.looks {
    for edit sample in look.samples { sample.head.z += sample.head.x }
  }

  weights = fit(session, :head).left.x
  expect head_terms[..].map(term => weights[term] != 0.0) == [true, false, false, true, true]
}

// In one look the tracker loses an eye, but for a few frames in which it reads anything at all.
data Glimpse { look: u8, is_left: Bool, readings: Readings }
type Readings = List<(i16, i16)> where it.size <= 6

test "what an eye reads in a look that has all but lost it has no effect on any fit" (
  seed: u16,
  glimpses: List<Glimpse>,
  kind: Kind,
) {
  // The other eye has all 60 readings. Some targets have a second look, which is judged by itself.
  var tracker = Tracker { ..Tracker(seed), blinks: 0.0, dropouts: 0.0 }
  whole = tracker.session(4, 4).looks + tracker.session(4, 4).looks[..5]
  var lost = whole, glimpsed = whole
  for Glimpse { look, is_left, readings } in glimpses {
    at = Int(look) % whole.size
    eyes = readings.map(((x, y)) => Eye { x: F32(Int(x) % 1920), y: F32(Int(y) % 1080) })
    lost[at] = with_eye(whole[at], is_left, [])
    glimpsed[at] = with_eye(whole[at], is_left, eyes)
  }

  expect fit(Session { looks: glimpsed }, kind) == fit(Session { looks: lost }, kind)
}

// One eye has these readings in the look's first samples, and is lost in the rest.
fn with_eye(take look: Look, is_left: Bool, readings: [Eye]) -> Look {
  for i, edit sample in look.samples {
    eye = readings.get(i) else Eye.lost()
    if is_left { sample.left = eye } else { sample.right = eye }
  }

  look
}

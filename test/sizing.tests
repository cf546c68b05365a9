// How large the map's buttons are, and how many clicks they catch.

import gaze { Button, Corrector, Eye, Look, Pixel, Sample, Screen, Session, correction_of }
import /demo/simulator { Tracker }
import /src/contest
import /src/correction { Correction }
import /src/maps
import /src/needs
import /src/targets
import /src/specs/plain
import ./helpers { Count, Sittings, adopting, left_out_of, screen, seated, shifted_where }

// The share of positions that land on the button that the map asks for at their target.
fn hit_rate(corrector: Corrector, looks: [Look]) -> F64 {
  var hits = 0, count = 0
  for Look { target, samples: recorded } in looks {
    button = corrector.map.button_at(target) else panic("the grid covers the screen")
    for Pixel { x, y } in recorded.filter_map(sample => corrector.correct_one(sample)?.pixel) {
      hits += Int(
        2 * (x - target.x).abs() < button.width and 2 * (y - target.y).abs() < button.height
      )
      count += 1
    }
  }

  F64(hits) / F64(count)
}

test "the map's buttons catch 95% at each target, whichever correction is in use" (
  sittings: Sittings,
) {
  var corrector = Corrector(screen)
  for sitting in sittings {
    session = sitting.session()
    _ = corrector.calibrate([session])
    for look in session.looks { expect hit_rate(corrector, [look]) >= 0.95 }
  }
}

test "the map's buttons catch 95% of later clicks, and are larger in the corners" {
  var tracker = Tracker(each(0..5))
  corrector = adopting([tracker.session(6, 5)], span: 1)
  expect hit_rate(corrector, tracker.browse(200)) >= 0.95

  button = corrector.map.button_at(Pixel { x: 960, y: 540 }) else panic("the middle is measured")
  for (x, y) in [(0, 0), (1919, 0), (0, 1079), (1919, 1079)] {
    expect corrector.map.should_zoom(Pixel { x, y }, button)
  }
}

test "the map allows for eyes that settle somewhere else in each look" {
  var rate = 0.0
  for seed in 0..10 {
    var tracker = Tracker { ..Tracker(seed), wander: 10.0 }
    rate += hit_rate(adopting([tracker.session(6, 5)], span: 1), tracker.browse(100)) / 10.0
  }

  expect rate >= 0.95
}

test "giving the same session again doesn't shrink the buttons" {
  var tracker = Tracker(9)
  session = tracker.session(4, 4)
  var corrector = adopting([session], span: 1)
  before = corrector.map
  _ = corrector.calibrate([session])
  expect corrector.map == before
}

test "a click zooms in before calibration, and in a corner where the eyes were lost" {
  huge = Button { width: 1000, height: 1000 }
  expect Corrector(screen).map.should_zoom(Pixel { x: 960, y: 540 }, huge)

  var tracker = Tracker(10)
  var session = tracker.session(6, 5)
  for edit sample in session.looks[0].samples {
    (sample.left, sample.right) = (Eye.lost(), Eye.lost())
  }

  map = adopting([session], span: 1).map
  expect map.should_zoom(Pixel { x: 50, y: 50 }, huge)
  expect not map.should_zoom(Pixel { x: 1900, y: 50 }, huge)
}

test "a fitted target's button also suits the fit that left it out" (seed: u16) {
  var tracker = Tracker(seed)
  sessions = [tracker.session(4, 4)]
  var corrector = Corrector(screen)

  // So few targets are now and then overfitted, and the fit is refused.
  if corrector.calibrate(sessions) is not :adopted(_) { return }

  fitted = targets.split(targets.gather(sessions, screen)).fitted
  expect contest.best_fit(fitted, screen, Correction.identity()) is some(best)
    and every i, target in fitted {
      corrector.map.button_at(target.pixel) is some(button)
        and button.covers(needs.measure(best.stand_ins[i], screen, target).button())
    }
}

// Each target that these sessions' challenger is fitted to, and the fit that left it out.
fn stand_ins_for(sessions: [Session], current: Correction) -> List<(Pixel, Correction)> {
  fitted = targets.split(targets.gather(sessions, screen)).fitted
  best = contest.best_fit(fitted, screen, current) else panic("they have a fit")
  List.filled_by(fitted.size, i => (fitted[i].pixel, best.stand_ins[i]))
}

test "a correction that's refused has no effect on the map" {
  var tracker = Tracker(3)
  first = tracker.session(5, 5)
  var corrector = adopting([first], span: 1)
  session = tracker.session(5, 5)
  left_out = left_out_of(session)
  sessions = [shifted_where(session, 80.0, pixel => not left_out.has(pixel))]
  expect corrector.calibrate(sessions) is :kept(_)

  stand_ins = stand_ins_for([first], Correction.identity())
  shown = targets.gather(sessions, screen).map(target => {
    var need = needs.measure(correction_of(corrector), screen, target)
    for (pixel, stand_in) in stand_ins {
      if pixel == target.pixel { need.include(needs.measure(stand_in, screen, target)) }
    }

    need
  })

  expect corrector.map == maps.draw(screen, shown)
}

// The tracker has no noise, but reads a fifth too far from the middle of the screen.
fn stretched_look(x: Int, y: Int) -> Look {
  eye = Eye { x: 960.0 + 1.2 * F32(x - 960), y: 540.0 + 1.2 * F32(y - 540) }
  sample = Sample { left: eye, right: eye, head: seated }
  Look { target: Pixel { x, y }, samples: [sample] }
}

test "drift that runs off the screen still makes a small button zoom" {
  looks = [0, 540, 1079][..].flat_map(y => [0, 960, 1919][..].map(x => stretched_look(x, y)))
  var corrector = Corrector(screen)
  _ = corrector.calibrate([Session { looks }])
  expect hit_rate(corrector, [stretched_look(300, 200)]) == 1.0
}

type Margin = Int where 0 <= it <= 100
data EdgeSitting { seed: u8, lines: Count, margin: Margin, offset: i8, drift: i8, sway: u8 }

// How far the corrected eyes point from the target on each axis, on the screen or off it.
fn misses_on_each_axis(corrector: Corrector, look: Look) -> List<(F64, F64)> {
  fit = correction_of(corrector)
  look.samples.filter_map(sample => {
    eyes = try plain.used_eyes(fit.fitted, sample, corrector.screen)
    left = plain.corrected(fit.left, corrector.screen, sample.left, sample.head)
    right = plain.corrected(fit.right, corrector.screen, sample.right, sample.head)
    (
      (plain.average(eyes, left.0, right.0) - F64(look.target.x)).abs(),
      (plain.average(eyes, left.1, right.1) - F64(look.target.y)).abs(),
    )
  })
}

// A position may be a pixel from the plain version's. No button has to be larger than the screen.
fn is_within(away: F64, size: Int, side: Int) -> Bool {
  2.0 * (away - 1.0) < F64(size) or size >= side - 1
}

test "a target's button holds 95% of where the eyes pointed, even past an edge" (
  sitting: EdgeSitting,
) {
  EdgeSitting { seed, lines, margin, offset, drift, sway } = sitting
  var tracker = Tracker {
    ..Tracker(seed),
    offset: F64(offset),
    corner_drift: F64(drift),
    sway: F64(sway),
  }

  Screen { width, height } = screen
  looks = List.filled_by(lines * lines, i => tracker.look(Pixel {
    x: margin + (width - 1 - 2 * margin) * (i % lines) / (lines - 1),
    y: margin + (height - 1 - 2 * margin) * (i / lines) / (lines - 1),
  }))

  var corrector = Corrector(screen)
  _ = corrector.calibrate([Session { looks }])
  for look in looks {
    button = corrector.map.button_at(look.target) else panic("a target's cell is measured")
    all = misses_on_each_axis(corrector, look)
    held = all.count(((across, down)) => {
      is_within(across, button.width, width) and is_within(down, button.height, height)
    })

    expect 20 * held >= 19 * all.size
  }
}

test "one more look that changes no correction doesn't halve the buttons" {
  var tracker = Tracker(0)
  session = tracker.session(4, 4)
  var corrector = adopting([session], span: 1)
  before = corrector.map
  extra = Session { looks: [tracker.look(session.looks[0].target)] }
  expect corrector.calibrate([session, extra]) is :kept(_)
  for look in session.looks {
    Button { width, height } = before.button_at(look.target) else panic("it was measured")
    expect corrector.map.should_zoom(look.target, Button { width: width / 2, height })
  }
}

// She calibrates with what she's recorded so far, or else afresh, and with some looks more.
data Visit { seed: u8, lines: Count, looks: u8, is_afresh: Bool }
type Visits = List<Visit> where it.size <= 2

test "while a correction is in use, its targets' buttons suit the fits that left them out" (
  seed: u8,
  lines: Count,
  visits: Visits,
) {
  var corrector = Corrector(screen), sessions = List<Session>()
  var stand_ins = List<(Pixel, Correction)>()
  for visit in [Visit { seed, lines, looks: 0, is_afresh: true }] + visits {
    var tracker = Tracker(visit.seed)
    var session = tracker.session(visit.lines, visit.lines)
    if visit.is_afresh { sessions.clear() } else { session.looks.truncate(Int(visit.looks) % 26) }
    sessions.push(session)

    before = correction_of(corrector)
    if corrector.calibrate(sessions) is :adopted(_) { stand_ins = stand_ins_for(sessions, before) }

    all = targets.gather(sessions, screen)
    for (pixel, stand_in) in stand_ins {
      target = all.first_where(target => target.pixel == pixel) else continue
      expect corrector.map.button_at(pixel) is some(button)
        and button.covers(needs.measure(stand_in, screen, target).button())
    }
  }
}

// The share of a look's positions that would click, without zooming, outside a button of this size
// at its target. A caller only knows the position, so that's where this asks the map.
fn misclick_rate(corrector: Corrector, look: Look, button: Button) -> F64 {
  pixels = look.samples.filter_map(sample => corrector.correct_one(sample)?.pixel)
  misclicks = pixels.count(pixel => {
    is_on_button = 2 * (pixel.x - look.target.x).abs() < button.width
      and 2 * (pixel.y - look.target.y).abs() < button.height
    not is_on_button and not corrector.map.should_zoom(pixel, button)
  })

  F64(misclicks) / F64(pixels.size)
}

test "a click zooms in where a bad corner's positions land" {
  var tracker = Tracker(0)
  session = tracker.session(6, 5)
  corner = session.looks[0].target
  drifting = shifted_where(session, 700.0, pixel => pixel == corner)
  var corrector = Corrector(screen)
  _ = corrector.calibrate([drifting])
  expect misclick_rate(corrector, drifting.looks[0], Button { width: 400, height: 400 }) <= 0.05
}

// From the spoken word to the click, through the public calls alone.

import gaze { Button, Corrector, Eye, Head, Look, Pixel, Sample, Screen, Session, ZoomMap }
import /demo/simulator { Tracker }

const screen = Screen { width: 1920, height: 1080 }
const middle = Pixel { x: 960, y: 540 }
const seated = Head { x: 0.0, y: 0.0, z: 600.0 }

fn size(width: Int, height: Int) -> Button { Button { width, height } }

// Both eyes read 40 px to the right of the point that she looks at.
fn at(x: Int, y: Int) -> Sample {
  eye = Eye { x: F32(x + 40), y: F32(y) }
  Sample { left: eye, right: eye, head: seated }
}

// 30 targets. Each look has four runs of five samples, of which the first and the last are off.
fn session() -> Session {
  Session {
    looks: List.filled_by(30, i => {
      (x, y) = (96 + 345 * (i % 6), 54 + 243 * (i / 6))
      samples = [-1, 0, 0, 1][..].flat_map(
        off => [-20, -10, 0, 10, 20][..].map(tremor => at(x + 30 * off + tremor, y + 15 * off))
      )

      Look { target: Pixel { x, y }, samples }
    }),
  }
}

fn adopting(recorded: Session, span: Int = 5) -> Corrector {
  var corrector = Corrector(screen, span, radius: 25)
  expect corrector.calibrate([recorded]) is :adopted(_)
  corrector
}

fn is_everywhere(map: ZoomMap, button: Button?) -> Bool {
  every i in 0..64 {
    map.button_at(Pixel { x: i % 8 * 240, y: i / 8 * 135 }) == button
  }
}

test "aims need smaller buttons than positions do" {
  corrector = adopting(session())
  expect corrector.map.button_at(middle) == size(101, 31)
  expect is_everywhere(corrector.click_map, size(61, 31))
}

test "a remainder at the start of each look is left out of the click map" {
  var longer = session()
  for edit look in longer.looks { look.samples = List.filled(3, at(960, 540)) + look.samples }
  expect is_everywhere(adopting(longer).click_map, size(61, 31))
}

test "with a span of 1, the two maps are the same" {
  corrector = adopting(session(), span: 1)
  expect corrector.click_map.button_at(middle) == size(101, 31)
  expect corrector.click_map == corrector.map
}

test "a span that's longer than the looks measures nothing, and the calibration stands" {
  corrector = adopting(session(), span: 21)
  expect corrector.map == adopting(session()).map
  expect is_everywhere(corrector.click_map, none)
}

test "a target with no aim is ignored" {
  var hurried = session()
  hurried.looks[0].samples.remove_range(0, 8)
  hurried.looks[0].samples.truncate(4)
  corrector = adopting(hurried)
  expect corrector.map.button_at(Pixel { x: 96, y: 54 }) is not none
  expect corrector.click_map.button_at(Pixel { x: 96, y: 54 }) is none
  expect corrector.click_map.button_at(middle) == size(61, 31)
}

test "a calibration replaces the click map, unless it fails" {
  var corrector = adopting(session()), hurried = session()
  for edit look in hurried.looks { look.samples.truncate(4) }
  expect corrector.calibrate([Session { looks: copy hurried.looks[..8] }]) fails :too_few_targets(8)
  expect is_everywhere(corrector.click_map, size(61, 31))

  _ = corrector.calibrate([hurried])
  expect is_everywhere(corrector.click_map, none)

  var steady = session()
  for edit look in steady.looks {
    look.samples = List.filled(5, at(look.target.x, look.target.y))
  }

  var keeping = adopting(session())
  expect keeping.calibrate([steady]) is :kept(_)
  expect is_everywhere(keeping.click_map, size(1, 1))
}

test "positions, adoption and the map don't depend on the span" (
  seed: u16,
  span: gaze.Span,
  radius: gaze.Radius,
) {
  var tracker = Tracker(seed)
  var plain = Corrector(screen), aiming = Corrector(screen, span, radius)
  for _ in 0..2 {
    sessions = [tracker.session(4, 3)]
    expect aiming.calibrate(sessions) == plain.calibrate(sessions)
    expect aiming.map == plain.map
    for sample in tracker.look(middle).samples {
      expect aiming.correct_one(sample) == plain.correct_one(sample)
    }
  }
}

// The aims are then just the positions, so every allowance has to be the same. A look has under 40
// samples, so that neither map drops the farthest.
test "if each sample is repeated for a whole span, the two maps are the same" (
  seed: u16,
  offset: i8,
) {
  var tracker = Tracker { ..Tracker(seed), offset: F64(offset), jitter: each(6.0, 100.0) }
  var corrector = Corrector(screen, span: 3)
  for _ in 0..2 {
    var repeated = tracker.session(4, 3)
    for edit look in repeated.looks {
      look.samples = look.samples[..13].flat_map(sample => List.filled(3, sample))
    }

    _ = corrector.calibrate([repeated])
    expect corrector.click_map == corrector.map
  }
}

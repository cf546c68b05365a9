// Calibrating and clicking while the tracker loses an eye, through the public calls alone.

import gaze {
  Button, Corrector, Eye, Eyes, Head, Look, Pixel, Position, Sample, Screen, Session, View,
}

const screen = Screen { width: 1920, height: 1080 }
const middle = Pixel { x: 960, y: 540 }
const small = Button { width: 16, height: 16 }
const no_area = Button { width: 0, height: 0 }
const seated = Head { x: 0.0, y: 0.0, z: 600.0 }
const blink = Sample { left: Eye.lost(), right: Eye.lost(), head: seated }

// The tracker has lost any eye that isn't in `eyes`.
fn reading(eyes: Eyes, x: Int, y: Int = 540) -> Sample {
  eye = Eye { x: F32(x), y: F32(y) }
  Sample {
    left: if eyes == :right { Eye.lost() } else { eye },
    right: if eyes == :left { Eye.lost() } else { eye },
    head: seated,
  }
}

// 30 targets, with 60 samples at each that read `error` pixels to the right.
fn exact(eyes: Eyes, error: Int = 40) -> Session {
  Session {
    looks: List.filled_by(30, i => {
      (x, y) = (96 + 345 * (i % 6), 54 + 243 * (i / 6))
      Look { target: Pixel { x, y }, samples: List.filled(60, reading(eyes, x + error, y)) }
    }),
  }
}

fn adopting(session: Session, span: Int = 5) -> Corrector {
  var corrector = Corrector(screen, span, radius: 25)
  expect corrector.calibrate([session]) is :adopted(_)
  corrector
}

// Each eye, and then the other.
const pairs: [(Eyes, Eyes); 2] = [(:left, :right), (:right, :left)]

test "an eye that isn't fitted points and aims, but doesn't click" {
  (fitted, other) = each(pairs)
  (corrector, samples) = (adopting(exact(fitted)), List.filled(5, reading(other, 1000)))
  pixel = Pixel { x: 1000, y: 540 }
  expect corrector.correct_one(samples[0]) == Position { pixel, eyes: other }
  expect corrector.aim(samples) == pixel
  expect corrector.answer(samples, small) == :calibrate_again
}

test "a click needs over half of the span's positions from the fitted eye" {
  (fitted, other) = each(pairs)
  corrector = adopting(exact(fitted))
  var samples = List.filled(3, reading(fitted, 1000)) + List.filled(2, reading(other, 970))
  expect corrector.answer(samples, small) == :click(middle)
  expect corrector.answer(List.filled(9, reading(other, 970)) + samples, small) == :click(middle)

  samples[0] = blink
  expect corrector.answer(samples, small) == :calibrate_again
}

test "with no aim she waits, whichever eye the positions came from" {
  samples = List.filled(2, reading(:right, 1000)) + List.filled(3, blink)
  expect adopting(exact(:left)).answer(samples, small) == :wait
}

test "one eye clicks if both are fitted, or if neither is" {
  expect adopting(exact(:both)).answer(List.filled(5, reading(:right, 1000)), small)
    == :click(middle)

  var corrector = Corrector(screen, span: 5, radius: 25)
  expect corrector.calibrate([exact(:both, error: 0)]) is :kept(_)
  expect corrector.answer(List.filled(5, reading(:right, 960)), small) == :click(middle)
}

test "if the calibration that sees the other eye again is kept, a new corrector lets it click" {
  var corrector = adopting(exact(:left))
  samples = List.filled(5, reading(:right, 1000))
  expect corrector.calibrate([exact(:both)]) is :kept(_)
  expect corrector.answer(samples, small) == :calibrate_again
  expect adopting(exact(:both)).answer(samples, small) == :click(middle)
}

// Which eyes the tracker sees in each sample, if any.
type Sightings = List<Eyes?> where it.size <= 12
type ShortSpan = Int where 1 <= it <= 8

test "whichever eyes come and go, she clicks and zooms just where the fitted one points" (
  sightings: Sightings,
  span: ShortSpan,
  error: i8,
) {
  (fitted, other) = each(pairs)
  corrector = adopting(exact(fitted), span)
  samples = sightings.map(eyes => {
    seen = eyes else return blink
    reading(seen, if seen == other { 961 + Int(error) } else { 1000 })
  })

  :zoom(zoomed) = corrector.answer(List.filled(span, reading(fitted, 1000)), no_area)
    else panic("a button with no area is zoomed in on")
  for end in 0..=samples.size {
    recent = sightings[..end].last_items(span).filter_map(eyes => eyes)
    is_outvoted = 2 * recent.count(eyes => eyes == other) >= recent.size
    aim = corrector.aim(samples[..end])
    for (button, view) in [(small, View(screen)), (small, zoomed), (no_area, View(screen))] {
      match corrector.answer(samples[..end], button, view) {
        :click(_) | :zoom(_) => expect aim == middle and not is_outvoted
        :calibrate_again => expect aim is not none and is_outvoted
        :wait => expect aim is none
      }
    }
  }
}

// In these samples of the look, the eye that was lost is open and reads this.
fn glimpse(edit look: Look, lost: Eyes, from: Size, count: Size, eye: Eye) {
  for edit sample in look.samples[from..from + count] {
    if lost == :left { sample.left = eye } else { sample.right = eye }
  }
}

// The eye is lost at the last target, but for `count` readings that are far off.
fn with_strays(lost: Eyes, count: Size) -> Session {
  var session = exact(:both)
  glimpse(edit session.looks[29], lost, 0, 60, Eye.lost())
  glimpse(edit session.looks[29], lost, 3, count, Eye { x: 961.0, y: 526.0 })
  session
}

test "a few stray readings from an eye that's lost in a look aren't fitted to" {
  corrector = adopting(with_strays(each(Eyes.left, Eyes.right), each(1, 6)))
  expect corrector.correct_one(reading(:both, 1000)) == Position { pixel: middle, eyes: :both }
}

test "one stray reading doesn't enlarge the buttons, but six count where they were" {
  (lost, dot) = (each(Eyes.left, Eyes.right), Button { width: 1, height: 1 })
  corrector = adopting(with_strays(lost, 1))
  expect corrector.map.button_at(middle) == dot and corrector.click_map.button_at(middle) == dot

  var six = Corrector(screen, span: 5, radius: 25)
  expect six.calibrate([with_strays(lost, 6)]) is :adopted(trial)
    and trial.proposed.left_out == 0.0
    and trial.proposed.others > 2.0
  for map in [six.map, six.click_map] {
    expect map.button_at(Pixel { x: 1821, y: 1026 }) == Button { width: 901, height: 501 }
  }
}

test "an eye is seen in a look only if it has over a tenth as many readings as the other" {
  ((kept, lost), count) = (each(pairs), each(6, 7))
  var session = exact(:both)
  for edit look in session.looks { glimpse(edit look, lost, count, 60 - count, Eye.lost()) }
  expect adopting(session).fitted_eyes() == if count == 6 { kept } else { Eyes.both }
}

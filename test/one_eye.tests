// Calibrating and clicking while the tracker loses an eye, through the public calls alone.

import gaze { Button, Corrector, Eye, Eyes, Look, Pixel, Position, Session, View }
import ./helpers { adopting, blink, exact, middle, reading, screen, shifted }

const small = Button { width: 16, height: 16 }
const no_area = Button { width: 0, height: 0 }

// Each eye, and then the other.
const pairs: [(Eyes, Eyes); 2] = [(:left, :right), (:right, :left)]

test "an eye that isn't fitted points and aims, but doesn't click" {
  (fitted, other) = each(pairs)
  (corrector, samples) = (adopting([exact(fitted)]), List.filled(5, reading(1000, 540, other)))
  pixel = Pixel { x: 1000, y: 540 }
  expect corrector.correct_one(samples[0]) == Position { pixel, eyes: other }
  expect corrector.aim(samples) == pixel
  expect corrector.answer(samples, small) == :calibrate_again
}

test "a click needs over half of the span's positions from the fitted eye" {
  (fitted, other) = each(pairs)
  corrector = adopting([exact(fitted)])
  var samples =
    List.filled(3, reading(1000, 540, fitted)) + List.filled(2, reading(970, 540, other))
  expect corrector.answer(samples, small) == :click(middle)
  expect corrector.answer(List.filled(9, reading(970, 540, other)) + samples, small)
    == :click(middle)

  samples[0] = blink
  expect corrector.answer(samples, small) == :calibrate_again
}

test "with no aim she waits, whichever eye the positions came from" {
  samples = List.filled(2, reading(1000, 540, :right)) + List.filled(3, blink)
  expect adopting([exact(:left)]).answer(samples, small) == :wait
}

test "one eye clicks if both are fitted, or if neither is" {
  expect adopting([exact(:both)]).answer(List.filled(5, reading(1000, 540, :right)), small)
    == :click(middle)

  var corrector = Corrector(screen, span: 5, radius: 25)
  expect corrector.calibrate([shifted(exact(:both), -40.0)]) is :kept(_)
  expect corrector.answer(List.filled(5, reading(960, 540, :right)), small) == :click(middle)
}

test "if the calibration that sees the other eye again is kept, a new corrector lets it click" {
  var corrector = adopting([exact(:left)])
  samples = List.filled(5, reading(1000, 540, :right))
  expect corrector.calibrate([exact(:both)]) is :kept(_)
  expect corrector.answer(samples, small) == :calibrate_again
  expect adopting([exact(:both)]).answer(samples, small) == :click(middle)
}

// Which eyes the tracker sees in each sample, if any.
type Sightings = List<Eyes?> where it.size <= 12
type ShortSpan = Int where 1 <= it <= 8

test "whichever eyes come and go, she clicks and zooms just where the fitted one points" (
  sightings: Sightings,
  span: ShortSpan,
  error: i8,
) {
  (fitted, other) = each(pairs)
  corrector = adopting([exact(fitted)], span: span)
  samples = sightings.map(eyes => {
    seen = eyes else return blink
    reading(if seen == other { 961 + Int(error) } else { 1000 }, 540, seen)
  })

  :zoom(zoomed) = corrector.answer(List.filled(span, reading(1000, 540, fitted)), no_area)
    else panic("a button with no area is zoomed in on")
  for end in 0..=samples.size {
    recent = sightings[..end].last_items(span).filter_map(eyes => eyes)
    is_outvoted = 2 * recent.count(eyes => eyes == other) >= recent.size
    aim = corrector.aim(samples[..end])
    for (button, view) in [(small, View(screen)), (small, zoomed), (no_area, View(screen))] {
      match corrector.answer(samples[..end], button, view) {
        :click(_) | :zoom(_) => expect aim == middle and not is_outvoted
        :calibrate_again => expect aim is not none and is_outvoted
        :wait => expect aim is none
      }
    }
  }
}

// In these samples of the look, the eye that was lost is open and reads this.
fn glimpse(edit look: Look, lost: Eyes, from: Size, count: Size, eye: Eye) {
  for edit sample in look.samples[from..from + count] {
    if lost == :left { sample.left = eye } else { sample.right = eye }
  }
}

// The eye is lost at the last target, but for `count` readings that are far off.
fn with_strays(lost: Eyes, count: Size) -> Session {
  var session = exact(:both)
  glimpse(edit session.looks[29], lost, 0, 60, Eye.lost())
  glimpse(edit session.looks[29], lost, 3, count, Eye { x: 961.0, y: 526.0 })
  session
}

test "a few stray readings from an eye that's lost in a look aren't fitted to" {
  corrector = adopting([with_strays(each(Eyes.left, Eyes.right), each(1, 6))])
  expect corrector.correct_one(reading(1000, 540, :both)) == Position { pixel: middle, eyes: :both }
}

test "one stray reading doesn't enlarge the buttons, but six count where they were" {
  (lost, dot) = (each(Eyes.left, Eyes.right), Button { width: 1, height: 1 })
  corrector = adopting([with_strays(lost, 1)])
  expect corrector.map.button_at(middle) == dot and corrector.click_map.button_at(middle) == dot

  var six = Corrector(screen, span: 5, radius: 25)
  expect six.calibrate([with_strays(lost, 6)]) is :adopted(trial)
    and trial.proposed.left_out == 0.0
    and trial.proposed.others > 2.0
  for map in [six.map, six.click_map] {
    expect map.button_at(Pixel { x: 1821, y: 1026 }) == Button { width: 901, height: 501 }
  }
}

test "an eye is seen in a look only if it has over a tenth as many readings as the other" {
  ((kept, lost), count) = (each(pairs), each(6, 7))
  var session = exact(:both)
  for edit look in session.looks { glimpse(edit look, lost, count, 60 - count, Eye.lost()) }
  expect adopting([session]).fitted_eyes() == if count == 6 { kept } else { Eyes.both }
}

test "each look at a target is judged by itself for which eyes it saw" {
  (of_left, of_right) = (exact(:left), exact(:right, count: 3))
  apart = adopting([Session { looks: of_left.looks + of_right.looks }])
  expect apart.fitted_eyes() == :both
  expect apart.correct_one(reading(1000, 540, :right))?.pixel == middle

  var joined = of_left
  for i, edit look in joined.looks { look.samples += of_right.looks[i].samples }
  together = adopting([joined])
  expect together.fitted_eyes() == :left
  expect together.correct_one(reading(1000, 540, :right))?.pixel == Pixel { x: 1000, y: 540 }
}

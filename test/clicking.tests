// From the spoken word to the click, through the public calls alone.

import gaze { Answer, Button, Corrector, Pixel, Sample, Session, View }
import /demo/simulator { Tracker }
import ./helpers { adopting, blink, full, is_everywhere, looking_at, middle, screen, size }

test "aims need smaller buttons than positions do" {
  corrector = adopting([full()])
  expect corrector.map.button_at(middle) == size(101, 31)
  expect is_everywhere(corrector.click_map, size(61, 31))
}

test "a remainder at the start of each look is left out of the click map" {
  var longer = full()
  for edit look in longer.looks {
    look.samples = List.filled(3, looking_at(960, 540)) + look.samples
  }

  expect is_everywhere(adopting([longer]).click_map, size(61, 31))
}

test "with a span of 1, the two maps are the same" {
  corrector = adopting([full()], span: 1)
  expect corrector.click_map.button_at(middle) == size(101, 31)
  expect corrector.click_map == corrector.map
}

test "a span that's longer than the looks measures nothing, and the calibration stands" {
  corrector = adopting([full()], span: 21)
  expect corrector.map == adopting([full()]).map
  expect is_everywhere(corrector.click_map, none)
}

test "a target with no aim measures no cell" {
  var hurried = full()
  hurried.looks[0].samples.remove_range(0, 8)
  hurried.looks[0].samples.truncate(4)
  corrector = adopting([hurried])
  expect corrector.map.button_at(Pixel { x: 96, y: 54 }) is not none
  expect corrector.click_map.button_at(Pixel { x: 96, y: 54 }) is none
  expect corrector.click_map.button_at(middle) == size(61, 31)
}

test "an adoption or a full calibration replaces the click map, and a failure doesn't" {
  var corrector = adopting([full()]), hurried = full()
  for edit look in hurried.looks { look.samples.truncate(4) }
  expect corrector.calibrate([Session { looks: copy hurried.looks[..8] }]) fails :too_few_targets(8)
  expect is_everywhere(corrector.click_map, size(61, 31))

  expect corrector.calibrate([hurried]) is :adopted(_)
  expect is_everywhere(corrector.click_map, none)

  var steady = full()
  for edit look in steady.looks {
    look.samples = List.filled(5, looking_at(look.target.x, look.target.y))
  }

  var keeping = adopting([full()])
  expect keeping.calibrate([steady]) is :kept(_)
  expect is_everywhere(keeping.click_map, size(1, 1))
}

test "positions, adoption and the map don't depend on the span" (
  seed: u16,
  span: gaze.Span,
  radius: gaze.Radius,
) {
  var tracker = Tracker(seed)
  var plain = Corrector(screen), aiming = Corrector(screen, span, radius)
  for _ in 0..2 {
    sessions = [tracker.session(4, 3)]
    expect aiming.calibrate(sessions) == plain.calibrate(sessions)
    expect aiming.map == plain.map
    for sample in tracker.look(middle).samples {
      expect aiming.correct_one(sample) == plain.correct_one(sample)
    }
  }
}

// The aims are then just the positions, so every allowance has to be the same. A look has under 40
// samples, so that neither map drops the farthest.
test "if each sample is repeated for a whole span, the two maps are the same" (
  seed: u16,
  offset: i8,
) {
  var tracker = Tracker { ..Tracker(seed), offset: F64(offset), jitter: each(6.0, 100.0) }
  var corrector = Corrector(screen, span: 3)
  for _ in 0..2 {
    var repeated = tracker.session(4, 3)
    for edit look in repeated.looks {
      look.samples = look.samples[..13].flat_map(sample => List.filled(3, sample))
    }

    _ = corrector.calibrate([repeated])
    expect corrector.click_map == corrector.map
  }
}

fn span_at(x: Int, y: Int) -> List<Sample> { List.filled(5, looking_at(x, y)) }
fn along(xs: [Int]) -> List<Sample> { xs.map(x => looking_at(x, 300)) }
fn click(x: Int, y: Int) -> Answer { :click(Pixel { x, y }) }

// Returns the answer's view, which has to have this center and factor.
fn expect_zoom(answer: Answer, x: Int, y: Int, factor: Int) -> View {
  :zoom(view) = answer else panic("{answer} isn't a zoom")
  expect view.center == Pixel { x, y } and view.factor == factor
  view
}

test "where nothing was measured, an aim says to calibrate again" {
  side = each(Int.min_value(), 0, 1, 61, 5000, Int.max_value())
  expect adopting([full()], span: 21)
      .answer(List.filled(21, looking_at(500, 300)), size(side, side))
    == :calibrate_again

  fresh = Corrector(screen, span: 5, radius: 25)
  expect fresh.answer(span_at(500, 300), size(side, side)) == :calibrate_again
  expect fresh.answer(List.filled(5, blink), size(side, side)) == :wait
}

test "a click takes the last span of samples, despite a blink and a glance" {
  (corrector, button) = (adopting([full()]), size(61, 31))
  shaky = along([500, 510]) + [blink] + along([490, 900])
  expect corrector.answer(shaky, button) == click(500, 300)
  expect corrector.answer(along([100; 9]) + shaky, button) == click(500, 300)
  expect corrector.answer(along([500, 510, 490]), button) == click(500, 300)
}

test "a click waits for more than half of a span of positions" {
  (corrector, button) = (adopting([full()]), size(61, 31))
  expect corrector.answer(along([500, 510]), button) == :wait
  expect corrector.answer(along([500; 9]) + List.filled(3, blink), button) == :wait
  expect corrector.answer([], button) == :wait
}

test "a position that's just at the radius counts" {
  (corrector, button) = (adopting([full()]), size(61, 31))
  expect corrector.answer(along([475, 500, 525, 100, 900]), button) == click(500, 300)
  expect corrector.answer(along([474, 500, 525, 100, 900]), button) == :wait
}

test "a small button is zoomed in on just far enough, and then clicked" {
  corrector = adopting([full()])
  _ = expect_zoom(corrector.answer(span_at(500, 300), size(60, 31)), 500, 300, 2)
  view = expect_zoom(corrector.answer(span_at(500, 300), size(16, 16)), 500, 300, 4)
  expect corrector.answer(span_at(1001, 499), size(16, 16), view) == click(510, 289)
}

test "a corner comes to the middle, and a blank point clicks the nearest pixel" {
  corrector = adopting([full()])
  view = expect_zoom(corrector.answer(span_at(5, 5), size(16, 16)), 5, 5, 4)
  expect corrector.answer(span_at(900, 560), size(16, 16), view) == click(0, 10)
}

test "a single pixel takes two zooms, since one would hide what she may have aimed at" {
  corrector = adopting([full()])
  first = expect_zoom(corrector.answer(span_at(500, 300), size(1, 1)), 500, 300, 31)
  second = expect_zoom(corrector.answer(span_at(1022, 540), size(1, 1), first), 502, 300, 62)
  expect corrector.answer(span_at(960, 540), size(1, 1), second) == click(502, 300)
}

fn without_top_or_left() -> Corrector {
  adopting([
    Session { looks: full().looks.filter(look => look.target.x > 96 and look.target.y > 54) },
  ])
}

test "where the aim has no size, the factor doubles until it's 64" {
  (corrector, button) = (without_top_or_left(), size(500, 500))
  expect corrector.click_map.button_at(Pixel { x: 100, y: 100 }) is none
  var view = expect_zoom(corrector.answer(span_at(100, 100), button), 100, 100, 2)
  expect corrector.answer(span_at(980, 560), button, view) == click(110, 110)

  for factor in [4, 8, 16, 32, 64] {
    view = expect_zoom(corrector.answer(span_at(100, 100), button, view), 0, 0, factor)
  }

  expect corrector.answer(span_at(100, 100), button, view) == :calibrate_again
}

test "a factor that can't be doubled isn't raised to 64" {
  (corrector, button) = (without_top_or_left(), size(1, 1))
  first = expect_zoom(corrector.answer(span_at(960, 540), button), 960, 540, 31)
  second = expect_zoom(corrector.answer(span_at(100, 100), button, first), 932, 525, 62)
  expect corrector.answer(span_at(100, 100), button, second) == :calibrate_again
}

test "if the middle has no size, a large button is still clicked, but nothing is zoomed" {
  corrector = adopting([Session { looks: full().looks.filter(look => look.target.x < 960) }])
  expect corrector.answer(span_at(500, 300), size(61, 31)) == click(500, 300)
  expect corrector.answer(span_at(500, 300), size(60, 31)) == :calibrate_again
}

test "the largest button is clicked in any view, and one with no area never is" {
  corrector = adopting([full()])
  view = expect_zoom(
    corrector.answer(span_at(500, 300), size(each(Int.min_value(), 0), 99)),
    500,
    300,
    31,
  )
  expect corrector.answer(span_at(960, 540), size(Int.max_value(), Int.max_value()), view)
    == click(500, 300)
}

data Tally { hits: Int = 0, misses: Int = 0, zooms: Int = 0, waits: Int = 0, given_up: Int = 0 }

// She looks at the middle of the button, wherever the view shows it, and says "click" until it's
// clicked. She gives up if it isn't showing, or after ten tries.
fn Tally.try_button(
  edit self,
  corrector: Corrector,
  edit tracker: Tracker,
  target: Pixel,
  button: Button,
) {
  var view = View(screen)
  for _ in 0..10 {
    point = Pixel {
      x: middle.x + (target.x - view.center.x) * view.factor + view.factor / 2,
      y: middle.y + (target.y - view.center.y) * view.factor + view.factor / 2,
    }

    if not screen.has(point) { break }
    match corrector.answer(tracker.look(point).samples, button, view) {
      :wait => @waits += 1
      :zoom(next) => {
        view = next
        @zooms += 1
      }
      :calibrate_again => break
      :click(Pixel { x, y }) => {
        is_hit =
          2 * (x - target.x).abs() < button.width and 2 * (y - target.y).abs() < button.height
        if is_hit { @hits += 1 } else { @misses += 1 }
        return
      }
    }
  }

  @given_up += 1
}

// Each of the users calibrates with 30 targets, and then tries 100 square buttons.
fn simulate_clicks(users: Int, span: Int, radius: Int, side: Int) -> Tally {
  var tally = Tally {}
  for seed in 0..users {
    var tracker = Tracker(seed)
    var corrector = Corrector(screen, span, radius)
    _ = corrector.calibrate([tracker.session(6, 5)])
    for _ in 0..100 {
      target = Pixel { x: tracker.rng.below(screen.width), y: tracker.rng.below(screen.height) }
      tally.try_button(corrector, edit tracker, target, size(side, side))
    }
  }

  tally
}

// README.md's figures are from 100 users.
test "99% of simulated clicks hit their button, in about one zoom" {
  Tally { hits, zooms, .. } = simulate_clicks(10, span: 15, radius: 25, side: each(16, 32, 56))
  expect hits >= 990 and zooms <= 1050
}

test "a span saves most of the zooms for a toolbar's buttons" {
  single = simulate_clicks(10, span: 1, radius: 0, side: 56)
  steadied = simulate_clicks(10, span: 15, radius: 25, side: 56)
  expect 5 * steadied.zooms < single.zooms and 10 * steadied.waits < single.waits
}

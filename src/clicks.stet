// Decides what to do when the user says "click".

import ./maps { ZoomMap }
import ./screen { Button, Pixel }
import ./views { Factor, View, max_factor }
import ./specs/click_rules

// `click` holds a pixel of the unzoomed screen. After `zoom`, show that view and ask again with it.
pub type Answer = wait | click(Pixel) | zoom(View) | calibrate_again

// `aim` is a point on the physical screen, which is where the map's sizes apply. `button` is
// unzoomed.
pub fn answer(map: ZoomMap, aim: Pixel, button: Button, view: View) -> Answer {
  claim click_rules.is_answer(result, map, aim, button, view)

  at_aim = map.button_at(aim)
  if at_aim is some(needed) and covers(button, view.factor, needed) {
    return :click(view.pixel_under(aim))
  }

  // A zoom brings the button to the middle, so that's where she'll look next.
  at_middle = map.button_at(view.screen.middle()) else return :calibrate_again
  factor = match at_aim {
    some(needed) => best_factor(view, aim, button, needed, at_middle)
    none => Factor.of(2 * view.factor)
  }

  :zoom(view.zoomed(aim, factor else return :calibrate_again))
}

// The least allowed factor that makes the button cover both sizes, or else the greatest. Returns
// none if none is allowed.
fn best_factor(
  view: View,
  aim: Pixel,
  button: Button,
  at_aim: Button,
  at_middle: Button,
) -> Factor? {
  claim click_rules.is_best(result, view, aim, button, at_aim, at_middle)

  var greatest: Factor? = none
  for times in 2..max_factor / view.factor + 1 {
    invariant if greatest is some(done) {
      done < times * view.factor and click_rules.is_allowed(done, view, aim, at_aim)
    }

    invariant every other: Factor {
      if other < times * view.factor and click_rules.is_allowed(other, view, aim, at_aim) {
        greatest is some(done)
          and other <= done
          and not (click_rules.covers(button, other, at_aim)
            and click_rules.covers(button, other, at_middle))
      }
    }

    factor = times * view.factor
    if view.zoomed(aim, factor).hides(view, aim, at_aim) { continue }
    if covers(button, factor, at_aim) and covers(button, factor, at_middle) { return factor }
    greatest = factor
  }

  greatest
}

// Whether the button covers the size once it's magnified. A caller's button can be any size.
fn covers(button: Button, factor: Factor, size: Button) -> Bool {
  i128(button.width) * factor >= size.width and i128(button.height) * factor >= size.height
}

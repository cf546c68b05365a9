// What a view shows, and what the answer to a click should be. Only claims use it. It shares no
// code with what it checks.

import ../clicks { Answer }
import ../maps { ZoomMap }
import ../screen { Button, Pixel, Screen }
import ../views { Factor, View }

// The pixel that a point shows on one axis, which may be past an edge.
pub spec fn along(point: Int, center: Int, factor: Factor, side: Int) -> Int {
  center + (point - side / 2).floor_div(factor)
}

pub spec fn is_under(pixel: Pixel, view: View, point: Pixel) -> Bool {
  Screen { width, height } = view.screen
  pixel.x == max(0, min(along(point.x, view.center.x, view.factor, width), width - 1))
    and pixel.y == max(0, min(along(point.y, view.center.y, view.factor, height), height - 1))
}

// Whether a point from `low` to `high` shows the pixel on one axis. Both have to be on the screen.
pub spec fn is_shown(
  pixel: Int,
  low: Int,
  high: Int,
  center: Int,
  factor: Factor,
  side: Int,
) -> Bool {
  0 <= pixel < side and any point: Int {
    0 <= point < side and low <= point <= high and along(point, center, factor, side) == pixel
  }
}

// Whether the view shows the pixel somewhere in a box that's centered on the aim.
pub spec fn is_in_box(pixel: Pixel, view: View, aim: Pixel, box: Button) -> Bool {
  (across, down) = (box.width / 2, box.height / 2)
  is_shown(pixel.x, aim.x - across, aim.x + across, view.center.x, view.factor, view.screen.width)
    and is_shown(
      pixel.y,
      aim.y - down,
      aim.y + down,
      view.center.y,
      view.factor,
      view.screen.height,
    )
}

// Whether a view with this center and factor shows each pixel that `before` showed in the box.
pub spec fn keeps(center: Pixel, factor: Factor, before: View, aim: Pixel, box: Button) -> Bool {
  Screen { width, height } = before.screen
  every pixel: Pixel {
    if is_in_box(pixel, before, aim, box) {
      is_shown(pixel.x, 0, width - 1, center.x, factor, width)
        and is_shown(pixel.y, 0, height - 1, center.y, factor, height)
    }
  }
}

// Whether there's a size, and the magnified button covers it.
pub spec fn covers(button: Button, factor: Int, size: Button?) -> Bool {
  size is some(Button { width, height })
    and button.width * factor >= width
    and button.height * factor >= height
}

// Whether a zoom may go to this factor. `size` is the map's at the aim.
pub spec fn is_allowed(factor: Factor, view: View, aim: Pixel, size: Button?) -> Bool {
  factor % view.factor == 0
    and 2 * view.factor <= factor <= 64
    and if size is some(box) { keeps(view.pixel_under(aim), factor, view, aim, box) }
}

// Whether it's the least allowed factor that covers both sizes, or else the greatest. With no size
// at the aim, it's double. None says that no factor is allowed.
pub spec fn is_best(
  chosen: Factor?,
  view: View,
  aim: Pixel,
  button: Button,
  at_aim: Button?,
  at_middle: Button,
) -> Bool {
  factor = chosen else return every other: Factor { not is_allowed(other, view, aim, at_aim) }
  if not is_allowed(factor, view, aim, at_aim) { return false }
  if at_aim is none { return factor == 2 * view.factor }

  is_enough = covers(button, factor, at_aim) and covers(button, factor, at_middle)
  every other: Factor {
    if is_allowed(other, view, aim, at_aim) {
      if covers(button, other, at_aim) and covers(button, other, at_middle) {
        is_enough and factor <= other
      } else {
        is_enough or factor >= other
      }
    }
  }
}

// Whether this is the answer, when there's an aim.
pub spec fn is_answer(
  answer: Answer,
  map: ZoomMap,
  aim: Pixel,
  button: Button,
  view: View,
) -> Bool {
  at_aim = map.button_at(aim)
  if covers(button, view.factor, at_aim) {
    return answer is :click(pixel) and is_under(pixel, view, aim)
  }

  at_middle = map.button_at(Pixel { x: view.screen.width / 2, y: view.screen.height / 2 })
    else return answer is :calibrate_again
  match answer {
    :zoom(next) => next.screen == view.screen
      and is_under(next.center, view, aim)
      and is_best(next.factor, view, aim, button, at_aim, at_middle)
    :calibrate_again => is_best(none, view, aim, button, at_aim, at_middle)
    :wait | :click(_) => false
  }
}

// A run of points shows every pixel from its first point's to its last one's, and no others.
pub proof fn shows_a_run(pixel: Int, low: Int, high: Int, center: Int, factor: Factor, side: Int) {
  spec first = max(low, 0)
  spec last = min(high, side - 1)

  claim is_shown(pixel, low, high, center, factor, side)
    == (0 <= pixel < side
      and first <= last
      and along(first, center, factor, side) <= pixel <= along(last, center, factor, side))

  point = max(first, side / 2 + (pixel - center) * factor)
  prove if first <= last
      and along(first, center, factor, side) <= pixel <= along(last, center, factor, side) {
    point <= last and along(point, center, factor, side) == pixel
  }
}

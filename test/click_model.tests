// The rules for a spoken click, written out slowly. It shares no code with the package.

import gaze { Button, Pixel, Screen, ZoomMap }

// `found` has each sample's position, oldest first.
pub fn aim(found: [Pixel?], span: Int, radius: Int) -> Pixel? {
  pixels = found[max(0, found.size - span)..].filter_map(pixel => pixel)
  if pixels.is_empty() { return none }

  x = pixels.map(pixel => pixel.x).sorted()[(pixels.size - 1) / 2]
  y = pixels.map(pixel => pixel.y).sorted()[(pixels.size - 1) / 2]
  near = pixels.count(pixel => max((pixel.x - x).abs(), (pixel.y - y).abs()) <= radius)
  if near > span / 2 { Pixel { x, y } } else { none }
}

pub data View { center: Pixel, factor: Int }
pub type Answer = click(Pixel) | zoom(View) | calibrate_again

pub fn answer(screen: Screen, map: ZoomMap, point: Pixel, button: Button, view: View) -> Answer {
  Pixel { x, y } = shown(screen, view, point)
  under = Pixel { x: x.clamp(0, screen.width - 1), y: y.clamp(0, screen.height - 1) }
  if map.button_at(point) is some(size) and covers(button, view.factor, size) {
    return :click(under)
  }

  at_middle =
    map.button_at(Pixel { x: screen.width / 2, y: screen.height / 2 }) else return :calibrate_again
  multiples = List
    .filled_by(65, factor => View { center: under, factor })
    .filter(next => next.factor % view.factor == 0 and next.factor >= 2 * view.factor)
  doubled = multiples.first() else return :calibrate_again
  at_aim = map.button_at(point) else return :zoom(doubled)

  in_box = showing(screen, view, other => {
    2 * (other.x - point.x).abs() < at_aim.width and 2 * (other.y - point.y).abs() < at_aim.height
  })

  allowed = multiples.filter(next => showing(screen, next, _ => true).has_all(in_box))
  greatest = allowed.last() else return :calibrate_again
  least = allowed.first_where(
    next => covers(button, next.factor, at_aim) and covers(button, next.factor, at_middle)
  )

  :zoom(least else greatest)
}

fn covers(button: Button, factor: Int, size: Button) -> Bool {
  button.width * factor >= size.width and button.height * factor >= size.height
}

fn shown(screen: Screen, view: View, point: Pixel) -> Pixel {
  Pixel {
    x: view.center.x + (point.x - screen.width / 2).floor_div(view.factor),
    y: view.center.y + (point.y - screen.height / 2).floor_div(view.factor),
  }
}

// Goes through every point of the screen, and collects what's shown at those that are picked.
fn showing(screen: Screen, view: View, is_picked: fn(Pixel) -> Bool) -> Set<Pixel> {
  var pixels = Set<Pixel>()
  for y in 0..screen.height {
    for x in 0..screen.width {
      pixel = shown(screen, view, Pixel { x, y })
      is_blank = not (0 <= pixel.x < screen.width and 0 <= pixel.y < screen.height)
      if is_picked(Pixel { x, y }) and not is_blank { pixels.add(pixel) }
    }
  }

  pixels
}

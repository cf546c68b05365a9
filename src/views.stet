// What the screen shows while it's zoomed in. A *point* is a place on the physical screen, and a
// *pixel* is a place in the unzoomed picture.

import ./screen { Button, Pixel, Screen, Side }
import ./specs/click_rules

pub const max_factor = 64

pub type Factor = Int where 1 <= it <= max_factor

// Fills the screen, with its center pixel at the middle. It's never slid to fit, so whatever is
// past an edge is blank.
pub type View {
  pub readonly screen: Screen,
  pub readonly center: Pixel,
  pub readonly factor: Factor,
} where screen.has(center)

// The view of a screen that isn't zoomed in.
pub fn View.new(screen: Screen) -> View {
  claim result.screen == screen and result.factor == 1
  claim result.center.x == screen.width / 2 and result.center.y == screen.height / 2

  View { screen, center: screen.middle(), factor: 1 }
}

// Returns the pixel that a point shows, or the nearest one on the screen if the point is blank.
pub fn View.pixel_under(self, point: Pixel) -> Pixel {
  claim click_rules.is_under(result, self, point) and @screen.has(result)
  claim never panics

  Pixel {
    x: Int(shown(point.x, @center.x, @factor, @screen.width).clamp(0, @screen.width - 1)),
    y: Int(shown(point.y, @center.y, @factor, @screen.height).clamp(0, @screen.height - 1)),
  }
}

// The view that's centered on the pixel under a point.
internal fn View.zoomed(self, point: Pixel, factor: Factor) -> View {
  View { screen: @screen, center: @pixel_under(point), factor }
}

// Whether this view hides a pixel that `before` showed in a box that's centered on a point.
internal fn View.hides(self, before: View, point: Pixel, box: Button) -> Bool {
  require before.screen == @screen

  claim result == not click_rules.keeps(@center, @factor, before, point, box)

  Screen { width, height } = @screen
  across = showing(point.x, box.width / 2, before.center.x, before.factor, width)
  down = showing(point.y, box.height / 2, before.center.y, before.factor, height)

  prove if across is some(columns) and down is some(rows) {
    click_rules.is_in_box(Pixel { x: Int(columns.first), y: Int(rows.first) }, before, point, box)
      and click_rules.is_in_box(
        Pixel { x: Int(columns.last), y: Int(rows.last) },
        before,
        point,
        box,
      )
  }

  // If the box is blank on either axis, it shows nothing at all.
  across is some(columns)
    and down is some(rows)
    and not (columns.fits(@center.x, @factor, width) and rows.fits(@center.y, @factor, height))
}

// Some pixels on one axis, from the first to the last.
data Run { first: i128, last: i128 }

// The pixels that are shown within `reach` of a point on one axis, or none if it's all blank.
fn showing(point: Int, reach: Int, center: Int, factor: Factor, side: Side) -> Run? {
  claim if result is some(run) { 0 <= run.first <= run.last < side }
  claim every pixel: Int {
    (result is some(run) and run.first <= pixel <= run.last)
      == click_rules.is_shown(pixel, point - reach, point + reach, center, factor, side)
  } by {
    click_rules.shows_a_run(pixel, point - reach, point + reach, center, factor, side)
  }

  (low, high) = (max(point - reach, 0), min(point + reach, side - 1))
  first = max(shown(low, center, factor, side), 0)
  last = min(shown(high, center, factor, side), side - 1)
  if low <= high and first <= last { Run { first, last } } else { none }
}

fn Run.fits(self, center: Int, factor: Factor, side: Side) -> Bool {
  claim every pixel: Int {
    if result and 0 <= pixel < side and @first <= pixel <= @last {
      click_rules.is_shown(pixel, 0, side - 1, center, factor, side)
    }
  } by {
    click_rules.shows_a_run(pixel, 0, side - 1, center, factor, side)
  }

  claim result
    or not click_rules.is_shown(@first, 0, side - 1, center, factor, side)
    or not click_rules.is_shown(@last, 0, side - 1, center, factor, side)

  shown(0, center, factor, side) <= @first and @last <= shown(side - 1, center, factor, side)
}

// The pixel that a point shows on one axis, which may be past an edge. A caller's point can be any
// Int.
fn shown(point: Int, center: Int, factor: Factor, side: Side) -> i128 {
  center + (i128(point) - side / 2).floor_div(factor)
}

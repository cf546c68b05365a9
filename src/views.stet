// What the screen shows while it's zoomed in. A *point* is a place on the physical screen, and a
// *pixel* is a place in the unzoomed picture.

import ./screen { Pixel, Screen, Side }

pub const max_factor = 64

pub type Factor = Int where 1 <= it <= max_factor

// Fills the screen, with its center pixel at the middle. It's never slid to fit, so whatever is
// past an edge is blank.
pub type View {
  pub readonly screen: Screen,
  pub readonly center: Pixel,
  pub readonly factor: Factor,
} where screen.has(center)

// The view of a screen that isn't zoomed in.
pub fn View.new(screen: Screen) -> View { View { screen, center: screen.middle(), factor: 1 } }

// Returns the pixel that a point shows, or the nearest one on the screen if the point is blank.
pub fn View.pixel_under(self, point: Pixel) -> Pixel {
  Pixel {
    x: Int(shown(point.x, @center.x, @factor, @screen.width).clamp(0, @screen.width - 1)),
    y: Int(shown(point.y, @center.y, @factor, @screen.height).clamp(0, @screen.height - 1)),
  }
}

// The view that's centered on the pixel under a point.
internal fn View.zoomed(self, point: Pixel, factor: Factor) -> View {
  View { screen: @screen, center: @pixel_under(point), factor }
}

// The pixel that a point shows on one axis, which may be past an edge. A caller's point can be any
// Int.
fn shown(point: Int, center: Int, factor: Factor, side: Side) -> i128 {
  center + (i128(point) - side / 2).floor_div(factor)
}

// The cells that a map cuts the screen into.

import ./screen { Pixel, Screen }
import ./specs/recorded

// The screen is cut into this many columns, and this many rows.
pub const cells_per_side = 8

pub fn cell_of(at: Int, side: Int) -> Int {
  require 0 <= at < side

  at * cells_per_side / side
}

// The first pixel of each cell. If a side has under 8 pixels, so that there are fewer cells, the
// rest are off the screen.
pub fn cell_pixels(screen: Screen) -> List<Pixel> {
  claim identical(result, recorded.cells(screen))

  (width, height) = (max(screen.width, cells_per_side), max(screen.height, cells_per_side))
  List.filled_by(cells_per_side * cells_per_side, i => Pixel {
    x: (i % cells_per_side * width).ceil_div(cells_per_side),
    y: (i / cells_per_side * height).ceil_div(cells_per_side),
  })
}

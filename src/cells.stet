// The cells that a map cuts the screen into, and which of them a calibration measures.

part proofs/cells

import ./screen { Pixel, Screen }
import ./specs/recorded { Corner }

// The screen is cut into this many columns, and this many rows.
pub const cells_per_side = 8

pub fn cell_of(at: Int, side: Int) -> Int {
  require 0 <= at < side

  at * cells_per_side / side
}

// The first pixel of each cell. If a side has under 8 pixels, so that there are fewer cells, the
// rest are off the screen.
pub fn cell_pixels(screen: Screen) -> List<Pixel> {
  claim identical(result, recorded.cells(screen))

  (width, height) = (max(screen.width, cells_per_side), max(screen.height, cells_per_side))
  List.filled_by(cells_per_side * cells_per_side, i => Pixel {
    x: (i % cells_per_side * width).ceil_div(cells_per_side),
    y: (i / cells_per_side * height).ceil_div(cells_per_side),
  })
}

// How many cells away a target can be and still say something. A 3 by 3 grid needs three.
const max_cells_away = 3

// Which cells have a target in them, by row and then by column.
pub data Coverage { screen: Screen, has_target: [[Bool; cells_per_side]; cells_per_side] }

pub fn Coverage.of(targets: [Pixel], screen: Screen) -> Coverage {
  claim result.is_of(targets, screen)
  claim every row in 0..cells_per_side {
    every column in 0..cells_per_side {
      result.has_target[row][column] == any target in targets {
        cell_of(target.y, screen.height) == row and cell_of(target.x, screen.width) == column
      }
    }
  }

  var coverage = Coverage { screen, has_target: [[false; cells_per_side]; cells_per_side] }
  for target in targets {
    coverage.has_target[cell_of(target.y, screen.height)][cell_of(target.x, screen.width)] = true
  }

  prove every pixel: Pixel {
    if screen.has(pixel) {
      every corner: Corner {
        coverage.has_target_toward(
          cell_of(pixel.y, screen.height),
          cell_of(pixel.x, screen.width),
          corner,
        ) == any target in targets { recorded.is_toward(corner, pixel, target, screen) }
      }
    }
  }

  coverage
}

// Whether there are targets on all sides of the pixel's cell. Drift grows toward the edges, so
// nothing is guessed beyond the last target.
pub fn Coverage.measures(self, pixel: Pixel) -> Bool {
  @screen.has(pixel)
    and @surrounded_within(cell_of(pixel.y, @screen.height), cell_of(pixel.x, @screen.width))
      is not none
}

// Looks farther and farther out from a cell, and returns how many cells away it first has targets
// on all sides. Returns none if the cell isn't measured.
pub fn Coverage.surrounded_within(self, row: Int, column: Int) -> Int? {
  require 0 <= row < cells_per_side, 0 <= column < cells_per_side

  claim (result is not none) == @surrounds(row, column)
  claim if result is some(away) {
    1 <= away <= max_cells_away and @has_target_in(row - away, row, column - away, column)
  }

  for away in 1..=max_cells_away {
    (top, bottom, left, right) = (row - away, row + away, column - away, column + away)
    is_surrounded = @any_in(top, row, left, column)
      and @any_in(top, row, column, right)
      and @any_in(row, bottom, left, column)
      and @any_in(row, bottom, column, right)
    if is_surrounded { return away }
  }

  none
}

// The limits are inclusive, and may lie off the screen.
fn Coverage.any_in(self, top: Int, bottom: Int, left: Int, right: Int) -> Bool {
  claim result == @has_target_in(top, bottom, left, right)

  for row in max(top, 0)..min(bottom + 1, cells_per_side) {
    for column in max(left, 0)..min(right + 1, cells_per_side) {
      if @has_target[row][column] { return true }
    }
  }

  false
}

// The terms that only the proofs about cells use.

part of cells

// Whether it's the coverage of these targets.
pub spec fn Coverage.is_of(self, targets: [Pixel], screen: Screen) -> Bool {
  @screen == screen and every pixel: Pixel {
    @measures(pixel)
      == (screen.has(pixel) and every corner: Corner {
        any target in targets { recorded.is_toward(corner, pixel, target, screen) }
      })
  }
}

spec fn Coverage.has_target_in(self, top: Int, bottom: Int, left: Int, right: Int) -> Bool {
  any row in 0..cells_per_side {
    any column in 0..cells_per_side {
      top <= row <= bottom and left <= column <= right and @has_target[row][column]
    }
  }
}

spec fn Coverage.has_target_toward(self, row: Int, column: Int, corner: Corner) -> Bool {
  match corner {
    :above_left => @has_target_in(row - 3, row, column - 3, column)
    :above_right => @has_target_in(row - 3, row, column, column + 3)
    :below_left => @has_target_in(row, row + 3, column - 3, column)
    :below_right => @has_target_in(row, row + 3, column, column + 3)
  }
}

pub spec fn Coverage.surrounds(self, row: Int, column: Int) -> Bool {
  @has_target_toward(row, column, :above_left)
    and @has_target_toward(row, column, :above_right)
    and @has_target_toward(row, column, :below_left)
    and @has_target_toward(row, column, :below_right)
}

// The lemmas and terms that only maps.stet's proofs use.

part of maps

// If the cell is near and had a size, that's raised to `least` on each axis. Otherwise it's
// unchanged.
spec fn covers_if(is_near: Bool, cell: Button?, earlier: Button?, least: Button) -> Bool {
  if is_near and earlier is some(Button { width, height }) {
    cell == Button { width: max(width, least.width), height: max(height, least.height) }
  } else {
    cell == earlier
  }
}

// The same cells have a target in both.
spec fn agree(measured: Cells, coverage: Coverage) -> Bool {
  every row in 0..cells_per_side {
    every column in 0..cells_per_side {
      (measured[row][column] is not none) == coverage.has_target[row][column]
    }
  }
}

// An estimate is at least what was measured in its cell and in those that touch it.
spec fn covers_around(estimated: Button?, measured: Cells, row: Int, column: Int) -> Bool {
  estimated is none or every near_row in 0..cells_per_side {
    every near_column in 0..cells_per_side {
      if -1 <= near_row - row <= 1 and -1 <= near_column - column <= 1 {
        map_rules.keeps(estimated, measured[near_row][near_column])
      }
    }
  }
}

proof fn counts_measured(
  map: ZoomMap,
  coverage: Coverage,
  sized: [Pixel],
  split: Split,
  sessions: [Session],
) {
  spec screen = map.screen

  require split.is_from(sessions, screen), coverage.is_of(split.pixels(), screen)
  require identical(sized, recorded.cells(screen).filter(pixel => map.button_at(pixel) is not none))

  claim recorded.measures_most(sessions, screen, map)
    == (4 * sized.count(pixel => coverage.measures(pixel)) >= 3 * sized.size)

  prove every pixel in split.pixels() { recorded.is_seen(sessions, screen, pixel) }
  prove every pixel: Pixel {
    if recorded.is_seen(sessions, screen, pixel) { split.pixels().has(pixel) }
  }

  prove every pixel: Pixel {
    coverage.measures(pixel) == recorded.is_measured(sessions, screen, pixel)
  }

  cells = recorded.cells(screen)
  prove sized.count(pixel => coverage.measures(pixel))
    == cells.count(pixel => map.button_at(pixel) is not none and coverage.measures(pixel))
}

// A map keeps most of its sizes if it keeps them all, or has those that most were measured for.
pub proof fn keeps_most_sizes(map: ZoomMap, earlier: ZoomMap, sessions: [Session], screen: Screen) {
  require (every pixel: Pixel {
    if earlier.button_at(pixel) is not none { map.button_at(pixel) is not none }
  })
    or (recorded.measures_most(sessions, screen, earlier) and every pixel: Pixel {
      if recorded.is_measured(sessions, screen, pixel) { map.button_at(pixel) is not none }
    })

  claim map_rules.keeps_most(map, earlier, screen)

  cells = recorded.cells(screen)
  kept =
    cells.count(pixel => earlier.button_at(pixel) is not none and map.button_at(pixel) is not none)
  prove if (every pixel: Pixel {
    if earlier.button_at(pixel) is not none { map.button_at(pixel) is not none }
  }) {
    kept == cells.count(pixel => earlier.button_at(pixel) is not none)
  }
}

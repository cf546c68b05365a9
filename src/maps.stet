// Draws the maps, which say how large a button must be in each part of the screen.

part proofs/maps

import ./cells { Coverage, cell_of, cell_pixels, cells_per_side }
import ./needs { Need }
import ./screen { Button, Pixel, Screen }
import ./targets { Session, Split }
import ./specs/map_rules
import ./specs/recorded

// A cell is none if it wasn't measured.
type Cells = [[Button?; cells_per_side]; cells_per_side]

pub type ZoomMap { internal readonly screen: Screen, cells: Cells }

pub spec fn is_of(map: ZoomMap, screen: Screen) -> Bool { map.screen == screen }

pub fn unmeasured(screen: Screen) -> ZoomMap {
  ZoomMap { screen, cells: [[none; cells_per_side]; cells_per_side] }
}

pub fn draw(screen: Screen, needs: [Need]) -> ZoomMap {
  require needs.all(need => screen.has(need.pixel))

  claim is_of(result, screen)
  claim every need in needs {
    map_rules.is_at_least(result.button_at(need.pixel), need.button())
  }

  claim every need in needs { map_rules.allows_for(result, need, screen) }
  claim every pixel: Pixel {
    (result.button_at(pixel) is not none) == map_rules.is_measured_by(needs, pixel, screen)
  }

  if needs.is_empty() { return unmeasured(screen) }

  // The eyes settle somewhere else in each look, so a target's small offset may just be luck. Each
  // is allowed three times the median offset, which for normal errors is two standard deviations.
  wander_across = 3 * upper_median(needs.map(need => need.across.offset))
  wander_down = 3 * upper_median(needs.map(need => need.down.offset))

  var measured = unmeasured(screen).cells
  for at, need in needs {
    invariant every done in needs[..at] {
      map_rules.is_at_least(
        measured[cell_of(done.pixel.y, screen.height)][cell_of(done.pixel.x, screen.width)],
        done.button(),
      )
    }

    // A cell has a size just if a target so far is in it.
    invariant every row in 0..cells_per_side {
      every column in 0..cells_per_side {
        (measured[row][column] is not none) == any done in needs[..at] {
          cell_of(done.pixel.y, screen.height) == row
            and cell_of(done.pixel.x, screen.width) == column
        }
      }
    }

    unlucky = Button {
      width: 2 * (need.across.jitter + wander_across) + 1,
      height: 2 * (need.down.jitter + wander_down) + 1,
    }

    button = larger(need.button(), unlucky)
    edit cell = measured[cell_of(need.pixel.y, screen.height)][cell_of(need.pixel.x, screen.width)]
    cell = larger(cell else button, button)
  }

  coverage = Coverage.of(needs.map(need => need.pixel), screen)
  prove every pixel: Pixel {
    coverage.measures(pixel) == map_rules.is_measured_by(needs, pixel, screen)
  }

  var map = ZoomMap { screen, cells: estimate_all(measured, coverage) }
  map.cover_landings(needs)
  map
}

// Of two middles, it takes the upper.
fn upper_median(numbers: [Int]) -> Int {
  require numbers.size > 0

  numbers.sorted()[numbers.size / 2]
}

fn larger(a: Button, b: Button) -> Button {
  Button { width: max(a.width, b.width), height: max(a.height, b.height) }
}

// Draws the cells that the needs measure. The others keep their earlier sizes, apart from any that
// the needs show to be too small.
pub fn redraw(earlier: ZoomMap, needs: [Need]) -> ZoomMap {
  spec screen = earlier.screen

  claim is_of(result, screen)
  claim draw(screen, needs) returns _
  claim map_rules.is_redrawn(result, draw(screen, needs), earlier, needs)
  claim every pixel: Pixel {
    (result.button_at(pixel) is not none)
      == (map_rules.is_measured_by(needs, pixel, screen) or earlier.button_at(pixel) is not none)
  }

  claim every need in needs { map_rules.allows_for(result, need, screen) }

  fill_gaps(draw(earlier.screen, needs), grow(earlier, needs))
}

// Enlarges each size that's too small for a target in its cell or in one that touches it, or for
// one that landed there. A cell with no size doesn't get one.
pub fn grow(earlier: ZoomMap, needs: [Need]) -> ZoomMap {
  spec screen = earlier.screen

  claim is_of(result, screen)
  claim map_rules.grows_only_for_needs(result, earlier, needs)
  claim if needs.is_empty() { identical(result, earlier) }
  claim every need in needs { map_rules.allows_for(result, need, screen) }

  var map = earlier
  map.cover_landings(needs)
  for need in needs {
    invariant every other in needs {
      every pixel in other.landings { map_rules.has_room_for(map, other, pixel) }
    }

    map.widen_around(need.pixel, need.button())
  }

  map
}

// Whether these targets measure at least three quarters of the cells that have a size.
pub fn is_mostly_measured(map: ZoomMap, split: Split) -> Bool {
  claim every sessions: List<Session> {
    if split.is_from(sessions, map.screen) {
      result == recorded.measures_most(sessions, map.screen, map)
    }
  }

  coverage = Coverage.of(split.pixels(), map.screen)
  sized = cell_pixels(map.screen).filter(pixel => map.button_at(pixel) is not none)
  measured = sized.count(pixel => coverage.measures(pixel))
  prove every sessions: List<Session> {
    if split.is_from(sessions, map.screen) {
      (4 * measured >= 3 * sized.size) == recorded.measures_most(sessions, map.screen, map)
    }
  } by {
    counts_measured(map, coverage, sized, split, sessions)
  }

  4 * measured >= 3 * sized.size
}

// Gives each cell that has no size the one that's kept for it, if there is one.
fn fill_gaps(fresh: ZoomMap, kept: ZoomMap) -> ZoomMap {
  claim result.screen == fresh.screen
  claim every row in 0..cells_per_side {
    every column in 0..cells_per_side {
      result.cells[row][column] == (fresh.cells[row][column] else kept.cells[row][column])
    }
  }

  var map = fresh
  for row in 0..cells_per_side {
    for column in 0..cells_per_side {
      map.cells[row][column] = fresh.cells[row][column] else kept.cells[row][column]
    }
  }

  map
}

// A click asks the map where it lands, so a target's button is needed there too.
fn ZoomMap.cover_landings(edit self, needs: [Need]) {
  claim map_rules.shrinks_nowhere(self, old self)
  claim every need in needs {
    every pixel in need.landings { map_rules.has_room_for(self, need, pixel) }
  }

  claim @screen == old @screen
  claim every pixel: Pixel {
    map_rules.is_earlier_or_needed(
      @button_at(pixel),
      (old self).button_at(pixel),
      pixel,
      needs,
      @screen,
    )
  }

  for need in needs {
    for pixel in need.landings { @widen(pixel, need.button()) }
  }
}

// A cell that wasn't measured always zooms, and stays that way.
fn ZoomMap.widen(edit self, pixel: Pixel, least: Button) {
  claim map_rules.shrinks_nowhere(self, old self)
  claim @button_at(pixel) is none or map_rules.is_at_least(@button_at(pixel), least)

  button = @button_at(pixel) else return
  @cells[cell_of(pixel.y, @screen.height)][cell_of(pixel.x, @screen.width)] = larger(button, least)
}

// The same, for the pixel's cell and those that touch it.
fn ZoomMap.widen_around(edit self, center: Pixel, least: Button) {
  claim @screen == old @screen
  claim every pixel: Pixel {
    covers_if(
      recorded.is_beside(pixel, center, @screen),
      @button_at(pixel),
      (old self).button_at(pixel),
      least,
    )
  }

  (center_row, center_column) =
    (cell_of(center.y, @screen.height), cell_of(center.x, @screen.width))
  for row in max(center_row - 1, 0)..min(center_row + 2, cells_per_side) {
    for column in max(center_column - 1, 0)..min(center_column + 2, cells_per_side) {
      button = @cells[row][column] else continue
      @cells[row][column] = larger(button, least)
    }
  }
}

fn estimate_all(measured: Cells, coverage: Coverage) -> Cells {
  proved require agree(measured, coverage)
  claim every row in 0..cells_per_side {
    every column in 0..cells_per_side { covers_around(result[row][column], measured, row, column) }
  }

  claim every row in 0..cells_per_side {
    every column in 0..cells_per_side {
      (result[row][column] is not none) == coverage.surrounds(row, column)
    }
  }

  claim every row in 0..cells_per_side {
    every column in 0..cells_per_side {
      map_rules.keeps(result[row][column], measured[row][column])
    }
  }

  var cells = measured
  for row in 0..cells_per_side {
    for column in 0..cells_per_side {
      cells[row][column] = estimate(measured, coverage, row, column)
    }
  }

  cells
}

// Returns the largest size among the nearest targets that lie on all sides of the cell.
fn estimate(measured: Cells, coverage: Coverage, row: Int, column: Int) -> Button? {
  require 0 <= row < cells_per_side, 0 <= column < cells_per_side
  proved require agree(measured, coverage)

  claim map_rules.keeps(result, measured[row][column])
  claim covers_around(result, measured, row, column)
  claim (result is not none) == coverage.surrounds(row, column)

  away = try coverage.surrounded_within(row, column)
  largest_in(measured, row - away, row + away, column - away, column + away)
}

// The limits are inclusive, and may lie off the screen.
fn largest_in(measured: Cells, top: Int, bottom: Int, left: Int, right: Int) -> Button? {
  claim (result is not none) == any row in 0..cells_per_side {
    any column in 0..cells_per_side {
      top <= row <= bottom and left <= column <= right and measured[row][column] is not none
    }
  }

  claim every row in 0..cells_per_side {
    every column in 0..cells_per_side {
      if top <= row <= bottom and left <= column <= right {
        map_rules.keeps(result, measured[row][column])
      }
    }
  }

  var largest: Button? = none
  for row in max(top, 0)..min(bottom + 1, cells_per_side) {
    for column in max(left, 0)..min(right + 1, cells_per_side) {
      button = measured[row][column] else continue
      largest = larger(largest else button, button)
    }
  }

  largest
}

// Returns how large a button at this pixel must be. Returns none if that part of the screen wasn't
// measured, or the pixel is off the screen.
pub fn ZoomMap.button_at(self, pixel: Pixel) -> Button? {
  if not @screen.has(pixel) { return none }
  @cells[cell_of(pixel.y, @screen.height)][cell_of(pixel.x, @screen.width)]
}

// Says whether a click at this pixel should first zoom in, if the buttons there have this size.
pub fn ZoomMap.should_zoom(self, pixel: Pixel, button: Button) -> Bool {
  claim result == not (@button_at(pixel) is some(least) and map_rules.is_at_least(button, least))

  needed = @button_at(pixel) else return true
  not button.covers(needed)
}

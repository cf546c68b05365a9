// Compares both maps with a slow model of how a calibration redraws them.

import gaze { Button, Corrector, Look, Pixel, Session, ZoomMap, needs_at, with_maps }
import /demo/simulator { Tracker }
import /src/maps
import /src/needs { Need }
import /src/targets
import ./helpers { Count, cell_corners, screen, shifted_where }

// She looks at nine targets in a part of the screen, with 1 to 15 samples at each. At some of them
// the tracker is off, which can be enough to land several cells away.
data Check { seed: u8, columns: (Line, Line), rows: (Line, Line), samples: u8, skew: i8 }
type Line = Int where 0 <= it <= 7
type Checks = List<Check> where it.size <= 4

fn Check.session(self) -> Session {
  var tracker = Tracker { ..Tracker(@seed), jitter: F64(@seed % 40) }
  looks = List.filled_by(9, i => {
    var look = tracker.look(Pixel { x: spaced(@columns, 240)[i % 3], y: spaced(@rows, 135)[i / 3] })
    look.samples.truncate(1 + Int(@samples) % 15)
    look
  })

  shifted_where(Session { looks }, 6.0 * F32(@skew), pixel => (pixel.x + pixel.y) % 3 == 0)
}

// Three places along one axis, from the start of one of the cells to the end of the other.
fn spaced(cells: (Line, Line), side: Int) -> [Int; 3] {
  (first, last) = (side * min(cells.0, cells.1), side * (max(cells.0, cells.1) + 1) - 1)
  [first, (first + last) / 2, last]
}

fn cell_at(pixel: Pixel) -> (Int, Int) { (pixel.x / 240, pixel.y / 135) }

// The rules for one map, a cell at a time. `fresh` is what the calibration gives by itself.
fn plain_size(pixel: Pixel, fresh: ZoomMap, earlier: Button?, needs: [Need]) -> Button? {
  if fresh.button_at(pixel) is some(measured) { return measured }

  var sizes: List<Button> = [try earlier]
  (column, row) = cell_at(pixel)
  for need in needs {
    (x, y) = cell_at(need.pixel)
    is_touched = column - 1 <= x <= column + 1 and row - 1 <= y <= row + 1
    if is_touched or need.landings.any(landing => cell_at(landing) == (column, row)) {
      sizes.push(need.button())
    }
  }

  Button {
    width: try sizes.map(size => size.width).max(),
    height: try sizes.map(size => size.height).max(),
  }
}

// A cell of the click map, once it's grown for each look that has positions but no aim.
fn plain_grown(
  pixel: Pixel,
  drawn: Button?,
  corrector: Corrector,
  span: Int,
  looks: [Look],
) -> Button? {
  var size = try drawn
  (column, row) = cell_at(pixel)
  for Look { target, samples: list } in looks {
    ends = List.filled_by(list.size / span, i => list.size - i * span)
    pixels = list.filter_map(sample => corrector.correct_one(sample)?.pixel)
    if pixels.is_empty() or ends.any(end => corrector.aim(list[..end]) is not none) { continue }

    middle = Pixel {
      x: pixels.map(each => each.x).sorted()[(pixels.size - 1) / 2],
      y: pixels.map(each => each.y).sorted()[(pixels.size - 1) / 2],
    }

    (x, y) = cell_at(target)
    if max((x - column).abs(), (y - row).abs()) <= 1 or cell_at(middle) == (column, row) {
      size.width = max(size.width, 2 * (middle.x - target.x).abs() + 1)
      size.height = max(size.height, 2 * (middle.y - target.y).abs() + 1)
    }
  }

  size
}

test "after any checks, each cell of both maps has the size that the plain rules give" (
  seed: u8,
  lines: Count,
  checks: Checks,
) {
  span = each(1, 7)
  var tracker = Tracker(seed), corrector = Corrector(screen, span, radius: 40)
  _ = corrector.calibrate([tracker.session(lines, lines)])
  blank = maps.unmeasured(screen)
  for check in checks {
    (before, sessions) = (corrector, [check.session()])
    var forgetful = with_maps(before, blank, blank)
    expected = forgetful.calibrate(sessions) catch _ {
      expect corrector.calibrate(sessions) fails :too_few_targets(_)
      expect corrector == before
      continue
    }

    outcome = corrector.calibrate(sessions)
    (needs, click_needs) = needs_at(corrector, targets.gather(sessions, screen))
    fresh = maps.draw(screen, needs)
    fresh_clicks = maps.draw(screen, click_needs)

    // The earlier sizes can stop an adoption, and have no other effect.
    sized = cell_corners().filter(pixel => before.map.button_at(pixel) is not none)
    measured = sized.count(pixel => fresh.button_at(pixel) is not none)
    if expected is :adopted(trial) and F64(measured) < 0.75 * F64(sized.size) {
      expect outcome == :kept(trial)
      expect with_maps(corrector, before.map, before.click_map) == before
    } else {
      expect outcome == expected
      expect with_maps(corrector, forgetful.map, forgetful.click_map) == forgetful
      expect forgetful.map == fresh
      for pixel in cell_corners() {
        expect forgetful.click_map.button_at(pixel)
          == plain_grown(pixel, fresh_clicks.button_at(pixel), corrector, span, sessions[0].looks)
      }
    }

    (map, click_map) = if outcome is :adopted(_) {
      (blank, blank)
    } else {
      (before.map, before.click_map)
    }

    for pixel in cell_corners() {
      expect corrector.map.button_at(pixel) == plain_size(pixel, fresh, map.button_at(pixel), needs)
      drawn = plain_size(pixel, fresh_clicks, click_map.button_at(pixel), click_needs)
      expect corrector.click_map.button_at(pixel)
        == plain_grown(pixel, drawn, corrector, span, sessions[0].looks)
    }
  }
}

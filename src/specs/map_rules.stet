// What a target's need and a map have to be. Only claims use it. It shares no code with the
// measuring or the drawing.

import ../aims { Aiming }
import ../correction { Correction }
import ../gauge { Basis }
import ../maps { ZoomMap }
import ../needs { Need }
import ../positions { Position }
import ../screen { Button, Pixel, Screen }
import ../targets { Session, Target }
import ./aim_rules
import ./recorded { Corner }
import ./scores

// Whether the need suits the positions that this correction gives at the target.
pub spec fn is_for(need: Need, fit: Correction, screen: Screen, target: Target) -> Bool {
  suits(need, target.pixel, scores.yielded(fit, screen, target.samples()), screen)
}

// Whether the need's button holds 95% of what was found at the target, and a map that allows for
// the need would zoom in on those wherever they landed.
pub spec fn suits(need: Need, target: Pixel, found: [Position?], screen: Screen) -> Bool {
  need.pixel == target
    and (every button: Button {
      if button.width > 2 * need.across.reach and button.height > 2 * need.down.reach {
        scores.holds(button, need.pixel, found)
      }
    })
    and every map: ZoomMap {
      if allows_for(map, need, screen) { seldom_misclicks(map, need.pixel, found) }
    }
}

// Whether there's a need just if the target has an aim, and it suits the aims.
pub spec fn is_for_aims(
  need: Need?,
  fit: Correction,
  screen: Screen,
  target: Target,
  aiming: Aiming,
) -> Bool {
  found = aim_rules.of_looks(fit, screen, target.looks(), aiming)
  (need is not none) == aim_rules.has_aim(found)
    and if need is some(given) { suits(given, target.pixel, found, screen) }
}

// The need reaches from the target just as far as the median, and lands there.
pub spec fn reaches(need: Need, target: Pixel, middle: Pixel, screen: Screen) -> Bool {
  need.pixel == target
    and need.across.reach == apart(middle.x, target.x)
    and need.down.reach == apart(middle.y, target.y)
    and need.landings.size == 1
    and need.landings[0] == middle
    and screen.has(middle)
}

// A click at this pixel zooms in on every button that would miss over 5% of a target's positions.
pub spec fn is_safe(map: ZoomMap, pixel: Pixel, target: Pixel, found: [Position?]) -> Bool {
  every button: Button {
    map.should_zoom(pixel, button) or scores.holds(button, target, found)
  }
}

// Whatever the size of a button at the target, at most 5% of the positions miss it without zooming.
pub spec fn seldom_misclicks(map: ZoomMap, target: Pixel, found: [Position?]) -> Bool {
  every button: Button {
    20 * found.count(position => is_misclick(map, button, target, position))
      <= found.count(position => position is not none)
  }
}

// A caller doesn't know the target, so the map is asked about the position.
pub spec fn is_misclick(map: ZoomMap, button: Button, target: Pixel, position: Position?) -> Bool {
  Position { pixel, .. } = position else return false
  scores.is_off(button, target, position) and not map.should_zoom(pixel, button)
}

// At least three quarters of the cells that had a size still have one.
pub spec fn keeps_most(map: ZoomMap, earlier: ZoomMap, screen: Screen) -> Bool {
  opaque

  cells = recorded.cells(screen)
  had = cells.count(pixel => earlier.button_at(pixel) is not none)
  4 * cells.count(
    pixel => earlier.button_at(pixel) is not none and map.button_at(pixel) is not none
  ) >= 3 * had
}

// The map has each size that the fresh one has. Its others are the earlier ones, grown no more than
// the needs call for.
pub spec fn is_redrawn(map: ZoomMap, fresh: ZoomMap, earlier: ZoomMap, needs: [Need]) -> Bool {
  opaque

  every pixel: Pixel {
    if fresh.button_at(pixel) is not none {
      map.button_at(pixel) == fresh.button_at(pixel)
    } else {
      keeps(map.button_at(pixel), earlier.button_at(pixel))
        and is_earlier_or_needed(
          map.button_at(pixel),
          earlier.button_at(pixel),
          pixel,
          needs,
          map.screen,
        )
    }
  }
}

pub spec fn is_measured_by(needs: [Need], pixel: Pixel, screen: Screen) -> Bool {
  screen.has(pixel) and every corner: Corner {
    any need in needs { recorded.is_toward(corner, pixel, need.pixel, screen) }
  }
}

// On each axis, the size is the earlier one, or that of a need that bears on the pixel's cell.
pub spec fn is_earlier_or_needed(
  cell: Button?,
  earlier: Button?,
  pixel: Pixel,
  needs: [Need],
  screen: Screen,
) -> Bool {
  size = cell else return true
  before = earlier else return false
  (size.width == before.width or any need in needs {
    bears_on(need, pixel, screen) and size.width == 2 * need.across.reach + 1
  })
    and (size.height == before.height or any need in needs {
      bears_on(need, pixel, screen) and size.height == 2 * need.down.reach + 1
    })
}

spec fn bears_on(need: Need, pixel: Pixel, screen: Screen) -> Bool {
  recorded.is_beside(pixel, need.pixel, screen)
    or any landing in need.landings { recorded.is_same_cell(pixel, landing, screen) }
}

// What's promised of a map that was updated from the sessions. `drawn` is that map before it grew
// for any target with no aim.
pub spec fn is_updated(
  map: ZoomMap,
  drawn: ZoomMap,
  earlier: ZoomMap,
  basis: Basis,
  fit: Correction,
  screen: Screen,
  sessions: [Session],
) -> Bool {
  match basis {
    :positions => identical(map, drawn) and is_map(map, earlier, fit, screen, sessions)
    :aims(aiming) => is_click_map(map, earlier, fit, screen, sessions, aiming)
      and holds_medians(map, fit, screen, sessions, aiming)
      and grows_only_for_medians(map, drawn, fit, screen, sessions, aiming)
  }
}

// The map has a size just where targets lie on all sides, or the earlier one had. Its buttons suit
// each target's positions.
pub spec fn is_map(
  map: ZoomMap,
  earlier: ZoomMap,
  fit: Correction,
  screen: Screen,
  sessions: [Session],
) -> Bool {
  (every pixel: Pixel {
    (map.button_at(pixel) is not none)
      == (recorded.is_measured(sessions, screen, pixel) or earlier.button_at(pixel) is not none)
  })
    and every target: Pixel {
      suits_found(map, target, scores.yielded(fit, screen, recorded.at(sessions, target)), screen)
    }
}

// The map has a size just where targets with an aim lie on all sides, or the earlier one had. Its
// buttons do for each target's aims what the other map's do for its positions.
pub spec fn is_click_map(
  map: ZoomMap,
  earlier: ZoomMap,
  fit: Correction,
  screen: Screen,
  sessions: [Session],
  aiming: Aiming,
) -> Bool {
  (every pixel: Pixel {
    (map.button_at(pixel) is not none)
      == (aim_rules.is_measured(fit, screen, sessions, aiming, pixel)
        or earlier.button_at(pixel) is not none)
  })
    and every target: Pixel {
      suits_found(map, target, aim_rules.at(fit, screen, sessions, aiming, target), screen)
    }
}

spec fn suits_found(map: ZoomMap, target: Pixel, found: [Position?], screen: Screen) -> Bool {
  seldom_misclicks(map, target, found) and every pixel: Pixel {
    if recorded.is_beside(pixel, target, screen) { is_safe(map, pixel, target, found) }
  }
}

// Each size is enough for every target with no aim that bears on its cell.
pub spec fn holds_medians(
  map: ZoomMap,
  fit: Correction,
  screen: Screen,
  sessions: [Session],
  aiming: Aiming,
) -> Bool {
  opaque

  every target: Pixel {
    if aim_rules.aimless_median(fit, screen, sessions, aiming, target) is some(middle) {
      every pixel: Pixel {
        if is_by_either(pixel, target, middle, screen) and map.button_at(pixel) is some(button) {
          not scores.is_off(button, target, aim_rules.as_position(middle))
        }
      }
    }
  }
}

// The same cells have a size. On each axis it's the drawn one, or a larger one that just holds the
// median of a target with no aim that bears on the cell.
pub spec fn grows_only_for_medians(
  map: ZoomMap,
  drawn: ZoomMap,
  fit: Correction,
  screen: Screen,
  sessions: [Session],
  aiming: Aiming,
) -> Bool {
  opaque

  shrinks_nowhere(map, drawn) and every pixel: Pixel {
    if map.button_at(pixel) is some(size) and drawn.button_at(pixel) is some(before) {
      (size.width == before.width or any target: Pixel {
        aim_rules.aimless_median(fit, screen, sessions, aiming, target) is some(middle)
          and is_by_either(pixel, target, middle, screen)
          and size.width == 2 * apart(middle.x, target.x) + 1
      })
        and (size.height == before.height or any target: Pixel {
          aim_rules.aimless_median(fit, screen, sessions, aiming, target) is some(middle)
            and is_by_either(pixel, target, middle, screen)
            and size.height == 2 * apart(middle.y, target.y) + 1
        })
    }
  }
}

// Whether the pixel is in or next to the target's cell, or in the median's.
spec fn is_by_either(pixel: Pixel, target: Pixel, middle: Pixel, screen: Screen) -> Bool {
  recorded.is_beside(pixel, target, screen) or recorded.is_same_cell(pixel, middle, screen)
}

pub spec fn apart(a: Int, b: Int) -> Int { max(a - b, b - a) }

// Any size that the map has in or next to the need's cell, or at one of its landings, is enough.
pub spec fn allows_for(map: ZoomMap, need: Need, screen: Screen) -> Bool {
  every pixel: Pixel {
    if recorded.is_beside(pixel, need.pixel, screen) or need.landings.has(pixel) {
      has_room_for(map, need, pixel)
    }
  }
}

pub spec fn has_room_for(map: ZoomMap, need: Need, pixel: Pixel) -> Bool {
  button = map.button_at(pixel) else return true
  button.width > 2 * need.across.reach and button.height > 2 * need.down.reach
}

// The same cells have a size, and none is smaller.
pub spec fn shrinks_nowhere(map: ZoomMap, before: ZoomMap) -> Bool {
  every pixel: Pixel {
    (map.button_at(pixel) is none) == (before.button_at(pixel) is none)
      and keeps(map.button_at(pixel), before.button_at(pixel))
  }
}

// The same cells have a size, which has grown no more than the needs call for.
pub spec fn grows_only_for_needs(map: ZoomMap, earlier: ZoomMap, needs: [Need]) -> Bool {
  shrinks_nowhere(map, earlier) and every pixel: Pixel {
    is_earlier_or_needed(map.button_at(pixel), earlier.button_at(pixel), pixel, needs, map.screen)
  }
}

pub spec fn is_at_least(cell: Button?, least: Button) -> Bool {
  cell is some(button) and button.width >= least.width and button.height >= least.height
}

pub spec fn keeps(estimated: Button?, measured: Button?) -> Bool {
  if measured is some(button) { is_at_least(estimated, button) } else { true }
}

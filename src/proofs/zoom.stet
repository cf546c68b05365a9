// The lemmas and terms that only zoom.stet's proofs use.

part of zoom

spec fn is_past(packed: Packed, at: Int, center: Int, reach: Int) -> Bool {
  blocks.is_found(packed) and (at - center > reach or center - at > reach)
}

proof fn both_axes_hold(found: [Packed], button: Button, target: Pixel, across: Int, down: Int) {
  require button.width > 2 * across, button.height > 2 * down

  claim found
      .map(packed => blocks.unpacked(packed))
      .count(position => scores.is_off(button, target, position))
    <= found.count(packed => is_past(packed, blocks.x_of(packed), target.x, across))
      + found.count(packed => is_past(packed, blocks.y_of(packed), target.y, down))
  claim found.map(packed => blocks.unpacked(packed)).count(position => position is not none)
    == found.count(packed => blocks.is_found(packed))
}

// A position that's within reach is beside its target, or else among the landings.
spec fn is_noted(
  packed: Packed,
  target: Pixel,
  across: Int,
  down: Int,
  landings: [Pixel],
  screen: Screen,
) -> Bool {
  Position { pixel, .. } = blocks.unpacked(packed) else return true
  is_past(packed, pixel.x, target.x, across)
    or is_past(packed, pixel.y, target.y, down)
    or recorded.is_beside(pixel, target, screen)
    or landings.has(pixel)
}

proof fn misclicks_are_past(
  found: [Packed],
  map: ZoomMap,
  button: Button,
  need: Need,
  screen: Screen,
) {
  require every packed in found {
    is_noted(packed, need.pixel, need.across.reach, need.down.reach, need.landings, screen)
  }

  claim if allows_for(map, need, screen) {
    found
        .map(packed => blocks.unpacked(packed))
        .count(position => is_misclick(map, button, need.pixel, position))
      <= found.count(
        packed => is_past(packed, blocks.x_of(packed), need.pixel.x, need.across.reach)
      ) + found.count(packed => is_past(packed, blocks.y_of(packed), need.pixel.y, need.down.reach))
  }

  claim found.map(packed => blocks.unpacked(packed)).count(position => position is not none)
    == found.count(packed => blocks.is_found(packed))
}

spec fn ZoomMap.has_room_for(self, need: Need, pixel: Pixel) -> Bool {
  button = @button_at(pixel) else return true
  button.width > 2 * need.across.reach and button.height > 2 * need.down.reach
}

// The same cells have a size, and none is smaller.
spec fn ZoomMap.is_widened(self, before: ZoomMap) -> Bool {
  every pixel: Pixel {
    (@button_at(pixel) is none) == (before.button_at(pixel) is none)
      and keeps(@button_at(pixel), before.button_at(pixel))
  }
}

spec fn touches(need: Need, row: Int, column: Int, screen: Screen) -> Bool {
  -1 <= need.pixel.y * 8 / screen.height - row <= 1
    and -1 <= need.pixel.x * 8 / screen.width - column <= 1
}

// On each axis, the size is the largest of the button's and of the needs that touch the cell.
spec fn is_just_enough(
  size: Button,
  button: Button,
  row: Int,
  column: Int,
  needs: [Need],
  screen: Screen,
) -> Bool {
  is_at_least(size, button)
    and (every need in needs {
      if touches(need, row, column, screen) {
        size.width > 2 * need.across.reach and size.height > 2 * need.down.reach
      }
    })
    and (size.width == button.width or any need in needs {
      touches(need, row, column, screen) and size.width == 2 * need.across.reach + 1
    })
    and (size.height == button.height or any need in needs {
      touches(need, row, column, screen) and size.height == 2 * need.down.reach + 1
    })
}

spec fn is_filled(
  map: ZoomMap,
  fresh: ZoomMap,
  kept: ZoomMap,
  row: Int,
  column: Int,
  needs: [Need],
) -> Bool {
  if not (0 <= row < cells_per_side and 0 <= column < cells_per_side) { return true }

  cell = map.cells[row][column]
  if fresh.cells[row][column] is none and kept.cells[row][column] is some(button) {
    cell is some(size) and is_just_enough(size, button, row, column, needs, fresh.screen)
  } else {
    cell == fresh.cells[row][column]
  }
}

spec fn has_target_in(measured: Cells, top: Int, bottom: Int, left: Int, right: Int) -> Bool {
  any row in 0..cells_per_side {
    any column in 0..cells_per_side {
      top <= row <= bottom and left <= column <= right and measured[row][column] is not none
    }
  }
}

spec fn has_target_toward(measured: Cells, row: Int, column: Int, corner: Corner) -> Bool {
  match corner {
    :above_left => has_target_in(measured, row - 3, row, column - 3, column)
    :above_right => has_target_in(measured, row - 3, row, column, column + 3)
    :below_left => has_target_in(measured, row, row + 3, column - 3, column)
    :below_right => has_target_in(measured, row, row + 3, column, column + 3)
  }
}

spec fn is_surrounded(measured: Cells, row: Int, column: Int) -> Bool {
  has_target_toward(measured, row, column, :above_left)
    and has_target_toward(measured, row, column, :above_right)
    and has_target_toward(measured, row, column, :below_left)
    and has_target_toward(measured, row, column, :below_right)
}

// An estimate is at least what was measured in its cell and in those that touch it.
spec fn covers_around(estimated: Button?, measured: Cells, row: Int, column: Int) -> Bool {
  estimated is none or every near_row in 0..cells_per_side {
    every near_column in 0..cells_per_side {
      if -1 <= near_row - row <= 1 and -1 <= near_column - column <= 1 {
        keeps(estimated, measured[near_row][near_column])
      }
    }
  }
}

// What a map that `redraw` made from each target's need says about the sessions.
pub proof fn is_drawn_from(
  map: ZoomMap,
  earlier: ZoomMap,
  needs: [Need],
  fit: Correction,
  split: Split,
  sessions: [Session],
  screen: Screen,
) {
  require split.is_from(sessions, screen),
    are_for(needs, fit, screen, split.fitted + split.left_out)
  require every need in needs { allows_for(map, need, screen) }
  require every pixel: Pixel {
    (map.button_at(pixel) is not none)
      == (is_measured_by(needs, pixel, screen) or earlier.button_at(pixel) is not none)
  }

  claim every pixel: Pixel {
    (map.button_at(pixel) is not none)
      == (recorded.is_measured(sessions, screen, pixel) or earlier.button_at(pixel) is not none)
  }

  claim every target: Pixel {
    every pixel: Pixel {
      if recorded.is_beside(pixel, target, screen) {
        is_safe(map, pixel, target, scores.yielded(fit, screen, recorded.at(sessions, target)))
      }
    }
  }

  claim every target: Pixel {
    seldom_misclicks(map, target, scores.yielded(fit, screen, recorded.at(sessions, target)))
  }

  all = split.fitted + split.left_out
  prove every target in all { target.is_from(sessions, screen) }
  prove every pixel: Pixel {
    if recorded.is_seen(sessions, screen, pixel) { targets.has_pixel(all, pixel) }
  }

  prove every pixel: Pixel {
    if recorded.is_seen(sessions, screen, pixel) {
      any need in needs { need.pixel == pixel }
    }
  }

  prove every pixel: Pixel {
    if not recorded.is_seen(sessions, screen, pixel) {
      every position in scores.yielded(fit, screen, recorded.at(sessions, pixel)) {
        position is none
      }
    }
  }
}

// The same for a click map, which is drawn from the needs that aren't none.
pub proof fn is_drawn_from_aims(
  map: ZoomMap,
  earlier: ZoomMap,
  measured: [Need?],
  fit: Correction,
  split: Split,
  sessions: [Session],
  screen: Screen,
  aiming: Aiming,
) {
  spec all = split.fitted + split.left_out
  spec needs = measured.filter_map(need => need)

  require split.is_from(sessions, screen), measured.size == all.size
  require every i, target in all { is_for_aims(measured[i], fit, screen, target, aiming) }
  require every need in needs { allows_for(map, need, screen) }
  require every pixel: Pixel {
    (map.button_at(pixel) is not none)
      == (is_measured_by(needs, pixel, screen) or earlier.button_at(pixel) is not none)
  }

  claim is_click_map(map, earlier, fit, screen, sessions, aiming)
  claim every pixel: Pixel {
    aim_rules.has_aim(aim_rules.at(fit, screen, sessions, aiming, pixel)) == has_need(needs, pixel)
  }

  prove every need in needs {
    aim_rules.has_aim(aim_rules.at(fit, screen, sessions, aiming, need.pixel))
      and need.suits(need.pixel, aim_rules.at(fit, screen, sessions, aiming, need.pixel), screen)
  }

  prove every pixel: Pixel {
    if aim_rules.has_aim(aim_rules.at(fit, screen, sessions, aiming, pixel)) {
      targets.has_pixel(all, pixel)
    }
  } by {
    aim_rules.needs_a_sample(fit, screen, recorded.looks(sessions), aiming, pixel)
  }

  prove every pixel: Pixel {
    if aim_rules.has_aim(aim_rules.at(fit, screen, sessions, aiming, pixel)) {
      any need in needs { need.pixel == pixel }
    }
  }

  prove every pixel: Pixel {
    is_measured_by(needs, pixel, screen)
      == aim_rules.is_measured(fit, screen, sessions, aiming, pixel)
  }
}

spec fn has_need(needs: [Need], pixel: Pixel) -> Bool {
  any need in needs { need.pixel == pixel }
}

// The need reaches from the target just as far as the median, and lands there.
spec fn Need.reaches(self, target: Pixel, middle: Pixel, screen: Screen) -> Bool {
  @pixel == target
    and @across.reach == apart(middle.x, target.x)
    and @down.reach == apart(middle.y, target.y)
    and @landings.size == 1
    and @landings[0] == middle
    and screen.has(middle)
}

// There's one of `medians` for just the targets that have a position, but none of `needs`.
pub spec fn are_for_medians(
  medians: [Need],
  needs: [Need],
  fit: Correction,
  screen: Screen,
  among: [Target],
) -> Bool {
  (every need in medians {
    any target in among {
      not has_need(needs, target.pixel)
        and aim_rules.middle_of(scores.yielded(fit, screen, target.samples())) is some(middle)
        and need.reaches(target.pixel, middle, screen)
    }
  })
    and every target in among {
      if not has_need(needs, target.pixel)
          and aim_rules.middle_of(scores.yielded(fit, screen, target.samples())) is some(middle) {
        any need in medians { need.reaches(target.pixel, middle, screen) }
      }
    }
}

// What a map that `grow` made from those medians says about the sessions.
pub proof fn is_grown_for_medians(
  map: ZoomMap,
  drawn: ZoomMap,
  needs: [Need],
  medians: [Need],
  fit: Correction,
  split: Split,
  sessions: [Session],
  screen: Screen,
  aiming: Aiming,
) {
  spec all = split.fitted + split.left_out

  require split.is_from(sessions, screen), are_for_medians(medians, needs, fit, screen, all)
  require every pixel: Pixel {
    aim_rules.has_aim(aim_rules.at(fit, screen, sessions, aiming, pixel)) == has_need(needs, pixel)
  }

  require is_of(map, screen), is_enlarged(map, drawn, medians)
  require every need in medians { allows_for(map, need, screen) }

  claim holds_medians(map, fit, screen, sessions, aiming)
  claim is_grown(map, drawn, fit, screen, sessions, aiming)

  prove every need in medians {
    aim_rules.aimless_median(fit, screen, sessions, aiming, need.pixel) is some(middle)
      and need.reaches(need.pixel, middle, screen)
  }

  prove every pixel: Pixel {
    if aim_rules.aimless_median(fit, screen, sessions, aiming, pixel) is some(middle) {
      any need in medians { need.reaches(pixel, middle, screen) }
    }
  }
}

// The same cells have a size, which has grown no more than the needs call for.
spec fn is_enlarged(map: ZoomMap, earlier: ZoomMap, needs: [Need]) -> Bool {
  map.is_widened(earlier) and every pixel: Pixel {
    is_no_larger(map.button_at(pixel), earlier.button_at(pixel), pixel, needs, map.screen)
  }
}

proof fn counts_measured(
  map: ZoomMap,
  fresh: ZoomMap,
  needs: [Need],
  cells: [Pixel],
  split: Split,
  sessions: [Session],
) {
  spec screen = map.screen
  spec all = split.fitted + split.left_out

  require split.is_from(sessions, screen), identical(cells, recorded.cells(screen))
  require needs.size == all.size, every i, target in all { needs[i].pixel == target.pixel }
  require every pixel: Pixel {
    (fresh.button_at(pixel) is not none) == is_measured_by(needs, pixel, screen)
  }

  claim recorded.measures_most(sessions, screen, map)
    == (4 * cells.count(
      pixel => map.button_at(pixel) is not none and fresh.button_at(pixel) is not none
    ) >= 3 * cells.count(pixel => map.button_at(pixel) is not none))

  prove every need in needs { recorded.is_seen(sessions, screen, need.pixel) }
  prove every pixel: Pixel {
    if recorded.is_seen(sessions, screen, pixel) { targets.has_pixel(all, pixel) }
  }

  prove every pixel: Pixel {
    if recorded.is_seen(sessions, screen, pixel) { has_need(needs, pixel) }
  }

  prove every pixel: Pixel {
    (fresh.button_at(pixel) is not none) == recorded.is_measured(sessions, screen, pixel)
  }
}

// A map keeps most of its sizes if it keeps them all, or has those that most were measured for.
pub proof fn keeps_most_sizes(map: ZoomMap, earlier: ZoomMap, sessions: [Session], screen: Screen) {
  require (every pixel: Pixel {
    if earlier.button_at(pixel) is not none { map.button_at(pixel) is not none }
  })
    or (recorded.measures_most(sessions, screen, earlier) and every pixel: Pixel {
      if recorded.is_measured(sessions, screen, pixel) { map.button_at(pixel) is not none }
    })

  claim keeps_most(map, earlier, screen)

  cells = recorded.cells(screen)
  kept =
    cells.count(pixel => earlier.button_at(pixel) is not none and map.button_at(pixel) is not none)
  prove if (every pixel: Pixel {
    if earlier.button_at(pixel) is not none { map.button_at(pixel) is not none }
  }) {
    kept == cells.count(pixel => earlier.button_at(pixel) is not none)
  }
}

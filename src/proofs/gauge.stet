// The lemmas and terms that only gauge.stet's proofs use.

part of gauge

// What a map that `redraw` made from each target's need says about the sessions.
pub proof fn is_drawn_from(
  map: ZoomMap,
  earlier: ZoomMap,
  needs: [Need],
  fit: Correction,
  split: Split,
  sessions: [Session],
  screen: Screen,
) {
  require split.is_from(sessions, screen),
    map_rules.are_for(needs, fit, screen, split.fitted + split.left_out)
  require every need in needs { map_rules.allows_for(map, need, screen) }
  require every pixel: Pixel {
    (map.button_at(pixel) is not none)
      == (map_rules.is_measured_by(needs, pixel, screen) or earlier.button_at(pixel) is not none)
  }

  claim every pixel: Pixel {
    (map.button_at(pixel) is not none)
      == (recorded.is_measured(sessions, screen, pixel) or earlier.button_at(pixel) is not none)
  }

  claim every target: Pixel {
    every pixel: Pixel {
      if recorded.is_beside(pixel, target, screen) {
        map_rules.is_safe(
          map,
          pixel,
          target,
          scores.yielded(fit, screen, recorded.at(sessions, target)),
        )
      }
    }
  }

  claim every target: Pixel {
    map_rules.seldom_misclicks(
      map,
      target,
      scores.yielded(fit, screen, recorded.at(sessions, target)),
    )
  }

  all = split.fitted + split.left_out
  prove every target in all { target.is_from(sessions, screen) }
  prove every pixel: Pixel {
    if recorded.is_seen(sessions, screen, pixel) { targets.has_pixel(all, pixel) }
  }

  prove every pixel: Pixel {
    if recorded.is_seen(sessions, screen, pixel) {
      any need in needs { need.pixel == pixel }
    }
  }

  prove every pixel: Pixel {
    if not recorded.is_seen(sessions, screen, pixel) {
      every position in scores.yielded(fit, screen, recorded.at(sessions, pixel)) {
        position is none
      }
    }
  }
}

// The same for a click map, which is drawn from the needs that aren't none.
pub proof fn is_drawn_from_aims(
  map: ZoomMap,
  earlier: ZoomMap,
  measured: [Need?],
  fit: Correction,
  split: Split,
  sessions: [Session],
  screen: Screen,
  aiming: Aiming,
) {
  spec all = split.fitted + split.left_out
  spec needs = measured.filter_map(need => need)

  require split.is_from(sessions, screen), measured.size == all.size
  require every i, target in all {
    map_rules.is_for_aims(measured[i], fit, screen, target, aiming)
  }

  require every need in needs { map_rules.allows_for(map, need, screen) }
  require every pixel: Pixel {
    (map.button_at(pixel) is not none)
      == (map_rules.is_measured_by(needs, pixel, screen) or earlier.button_at(pixel) is not none)
  }

  claim map_rules.is_click_map(map, earlier, fit, screen, sessions, aiming)
  claim every pixel: Pixel {
    aim_rules.has_aim(aim_rules.at(fit, screen, sessions, aiming, pixel)) == has_need(needs, pixel)
  }

  prove every need in needs {
    aim_rules.has_aim(aim_rules.at(fit, screen, sessions, aiming, need.pixel))
      and map_rules.suits(
        need,
        need.pixel,
        aim_rules.at(fit, screen, sessions, aiming, need.pixel),
        screen,
      )
  }

  prove every pixel: Pixel {
    if aim_rules.has_aim(aim_rules.at(fit, screen, sessions, aiming, pixel)) {
      targets.has_pixel(all, pixel)
    }
  } by {
    aim_rules.needs_a_sample(fit, screen, recorded.looks(sessions), aiming, pixel)
  }

  prove every pixel: Pixel {
    if aim_rules.has_aim(aim_rules.at(fit, screen, sessions, aiming, pixel)) {
      any need in needs { need.pixel == pixel }
    }
  }

  prove every pixel: Pixel {
    map_rules.is_measured_by(needs, pixel, screen)
      == aim_rules.is_measured(fit, screen, sessions, aiming, pixel)
  }
}

spec fn has_need(needs: [Need], pixel: Pixel) -> Bool {
  any need in needs { need.pixel == pixel }
}

// There's one of `medians` for just the targets that have a position, but none of `needs`.
pub spec fn are_for_medians(
  medians: [Need],
  needs: [Need],
  fit: Correction,
  screen: Screen,
  among: [Target],
) -> Bool {
  (every need in medians {
    any target in among {
      not has_need(needs, target.pixel)
        and aim_rules.middle_of(scores.yielded(fit, screen, target.samples())) is some(middle)
        and map_rules.reaches(need, target.pixel, middle, screen)
    }
  })
    and every target in among {
      if not has_need(needs, target.pixel)
          and aim_rules.middle_of(scores.yielded(fit, screen, target.samples())) is some(middle) {
        any need in medians { map_rules.reaches(need, target.pixel, middle, screen) }
      }
    }
}

// What a map that `grow` made from those medians says about the sessions.
pub proof fn is_grown_for_medians(
  map: ZoomMap,
  drawn: ZoomMap,
  needs: [Need],
  medians: [Need],
  fit: Correction,
  split: Split,
  sessions: [Session],
  screen: Screen,
  aiming: Aiming,
) {
  spec all = split.fitted + split.left_out

  require split.is_from(sessions, screen), are_for_medians(medians, needs, fit, screen, all)
  require every pixel: Pixel {
    aim_rules.has_aim(aim_rules.at(fit, screen, sessions, aiming, pixel)) == has_need(needs, pixel)
  }

  require maps.is_of(map, screen), map_rules.grows_only_for_needs(map, drawn, medians)
  require every need in medians { map_rules.allows_for(map, need, screen) }

  claim map_rules.holds_medians(map, fit, screen, sessions, aiming)
  claim map_rules.grows_only_for_medians(map, drawn, fit, screen, sessions, aiming)

  prove every need in medians {
    aim_rules.aimless_median(fit, screen, sessions, aiming, need.pixel) is some(middle)
      and map_rules.reaches(need, need.pixel, middle, screen)
  }

  prove every pixel: Pixel {
    if aim_rules.aimless_median(fit, screen, sessions, aiming, pixel) is some(middle) {
      any need in medians { map_rules.reaches(need, pixel, middle, screen) }
    }
  }
}

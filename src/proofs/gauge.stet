// The lemmas and terms that only gauge.stet's proofs use.

part of gauge

// Whether the target has what this basis measures. Every target has a position.
spec fn Gauge.can_measure(self, target: Target, basis: Basis) -> Bool {
  :aims(aiming) = basis else return true
  aim_rules.has_aim(aim_rules.of_looks(@fit, @screen, target.looks(), aiming))
}

spec fn Gauge.is_need(self, need: Need, target: Target, basis: Basis) -> Bool {
  match basis {
    :positions => map_rules.is_for(need, @fit, @screen, target)
    :aims(aiming) => map_rules.is_for_aims(need, @fit, @screen, target, aiming)
  }
}

// The median of the target's positions, if it has no aim.
spec fn Gauge.aimless_median(self, target: Target, basis: Basis) -> Pixel? {
  if @can_measure(target, basis) { return none }
  aim_rules.middle_of(scores.yielded(@fit, @screen, target.samples()))
}

spec fn Gauge.is_median(self, need: Need, target: Target, basis: Basis) -> Bool {
  @aimless_median(target, basis) is some(middle)
    and map_rules.reaches(need, target.pixel, middle, @screen)
}

spec fn Finding.is_of(self, gauge: Gauge, target: Target, basis: Basis) -> Bool {
  (@need is not none) == gauge.can_measure(target, basis)
    and (@median is not none) == (gauge.aimless_median(target, basis) is not none)
    and (if @need is some(need) { gauge.is_need(need, target, basis) })
    and if @median is some(need) { gauge.is_median(need, target, basis) }
}

// It has each target's need, or else its median, and nothing more.
pub spec fn Survey.is_of(self, gauge: Gauge, among: [Target], basis: Basis) -> Bool {
  (every need in @needs {
    any target in among { gauge.is_need(need, target, basis) }
  })
    and (every need in @medians {
      any target in among { gauge.is_median(need, target, basis) }
    })
    and (every target in among {
      if gauge.can_measure(target, basis) {
        any need in @needs { gauge.is_need(need, target, basis) }
      }
    })
    and every target in among {
      if gauge.aimless_median(target, basis) is not none {
        any need in @medians { gauge.is_median(need, target, basis) }
      }
    }
}

// The map has a size just where the needs measure it or the earlier one had, and allows for them.
spec fn is_drawn_from(map: ZoomMap, earlier: ZoomMap, shown: [Need], screen: Screen) -> Bool {
  (every need in shown { map_rules.allows_for(map, need, screen) }) and every pixel: Pixel {
    (map.button_at(pixel) is not none)
      == (map_rules.is_measured_by(shown, pixel, screen) or earlier.button_at(pixel) is not none)
  }
}

// What a map that was redrawn and grown from a survey says about the sessions.
proof fn suits_the_sessions(
  map: ZoomMap,
  drawn: ZoomMap,
  earlier: ZoomMap,
  gauge: Gauge,
  among: [Target],
  basis: Basis,
  survey: Survey,
  sessions: [Session],
) {
  require targets.are_from(among, sessions, gauge.screen), survey.is_of(gauge, among, basis)
  require is_drawn_from(drawn, earlier, survey.needs, gauge.screen), maps.is_of(map, gauge.screen)
  require map_rules.grows_only_for_needs(map, drawn, survey.medians)
  require every need in survey.medians { map_rules.allows_for(map, need, gauge.screen) }
  require if survey.medians.is_empty() { identical(map, drawn) }

  claim map_rules.is_updated(map, drawn, earlier, basis, gauge.fit, gauge.screen, sessions)

  if basis is :aims(aiming) {
    suits_the_aims(map, earlier, gauge, among, aiming, survey, sessions)
    suits_the_medians(map, drawn, gauge, among, aiming, survey, sessions)
  } else {
    suits_the_positions(map, earlier, gauge, among, survey, sessions)
  }
}

proof fn suits_the_positions(
  map: ZoomMap,
  earlier: ZoomMap,
  gauge: Gauge,
  among: [Target],
  survey: Survey,
  sessions: [Session],
) {
  spec fit = gauge.fit
  spec screen = gauge.screen

  require targets.are_from(among, sessions, screen), survey.is_of(gauge, among, :positions)
  require is_drawn_from(map, earlier, survey.needs, screen)

  claim map_rules.is_map(map, earlier, fit, screen, sessions)

  prove every need in survey.needs {
    recorded.is_seen(sessions, screen, need.pixel)
      and map_rules.suits(
        need,
        need.pixel,
        scores.yielded(fit, screen, recorded.at(sessions, need.pixel)),
        screen,
      )
  }

  prove every pixel: Pixel {
    if recorded.is_seen(sessions, screen, pixel) {
      any need in survey.needs { need.pixel == pixel }
    }
  }

  prove every pixel: Pixel {
    if not recorded.is_seen(sessions, screen, pixel) {
      every position in scores.yielded(fit, screen, recorded.at(sessions, pixel)) {
        position is none
      }
    }
  }

  prove every pixel: Pixel {
    map_rules.is_measured_by(survey.needs, pixel, screen)
      == recorded.is_measured(sessions, screen, pixel)
  }
}

proof fn suits_the_aims(
  map: ZoomMap,
  earlier: ZoomMap,
  gauge: Gauge,
  among: [Target],
  aiming: Aiming,
  survey: Survey,
  sessions: [Session],
) {
  spec fit = gauge.fit
  spec screen = gauge.screen

  require targets.are_from(among, sessions, screen), survey.is_of(gauge, among, :aims(aiming))
  require is_drawn_from(map, earlier, survey.needs, screen)

  claim map_rules.is_click_map(map, earlier, fit, screen, sessions, aiming)

  prove every need in survey.needs {
    aim_rules.has_aim(aim_rules.at(fit, screen, sessions, aiming, need.pixel))
      and map_rules.suits(
        need,
        need.pixel,
        aim_rules.at(fit, screen, sessions, aiming, need.pixel),
        screen,
      )
  }

  prove every pixel: Pixel {
    if aim_rules.has_aim(aim_rules.at(fit, screen, sessions, aiming, pixel)) {
      targets.has_pixel(among, pixel)
    }
  } by {
    aim_rules.needs_a_sample(fit, screen, recorded.looks(sessions), aiming, pixel)
  }

  prove every pixel: Pixel {
    if aim_rules.has_aim(aim_rules.at(fit, screen, sessions, aiming, pixel)) {
      any need in survey.needs { need.pixel == pixel }
    }
  }

  prove every pixel: Pixel {
    map_rules.is_measured_by(survey.needs, pixel, screen)
      == aim_rules.is_measured(fit, screen, sessions, aiming, pixel)
  }
}

proof fn suits_the_medians(
  map: ZoomMap,
  drawn: ZoomMap,
  gauge: Gauge,
  among: [Target],
  aiming: Aiming,
  survey: Survey,
  sessions: [Session],
) {
  spec fit = gauge.fit
  spec screen = gauge.screen

  require targets.are_from(among, sessions, screen), survey.is_of(gauge, among, :aims(aiming))
  require maps.is_of(map, screen), map_rules.grows_only_for_needs(map, drawn, survey.medians)
  require every need in survey.medians { map_rules.allows_for(map, need, screen) }

  claim map_rules.holds_medians(map, fit, screen, sessions, aiming)
  claim map_rules.grows_only_for_medians(map, drawn, fit, screen, sessions, aiming)

  prove every target in among {
    gauge.aimless_median(target, :aims(aiming))
      == aim_rules.aimless_median(fit, screen, sessions, aiming, target.pixel)
  }

  prove every need in survey.medians {
    aim_rules.aimless_median(fit, screen, sessions, aiming, need.pixel) is some(middle)
      and map_rules.reaches(need, need.pixel, middle, screen)
  }

  prove every pixel: Pixel {
    if aim_rules.aimless_median(fit, screen, sessions, aiming, pixel) is some(middle) {
      any need in survey.medians { map_rules.reaches(need, pixel, middle, screen) }
    }
  }
}

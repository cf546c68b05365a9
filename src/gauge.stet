// Measures a calibration's targets with the correction in use, and updates a map from them.

part proofs/gauge

import ./aims { Aiming }
import ./correction { Correction }
import ./maps { ZoomMap }
import ./needs { Need }
import ./screen { Pixel, Screen }
import ./targets { Session, Split, Target }
import ./specs/aim_rules
import ./specs/map_rules
import ./specs/recorded
import ./specs/scores

// All that measuring a target may depend on. The sizes from earlier calibrations aren't part of it.
pub data Gauge {
  fit: Correction,
  screen: Screen,
  aiming: Aiming,
  stand_ins: read Map<Pixel, Correction>,
}

pub fn Gauge.all_needs(self, split: Split) -> List<Need> {
  @needs(split.fitted) + @needs(split.left_out)
}

pub fn Gauge.all_click_needs(self, split: Split) -> List<Need> {
  claim if (every target in split.fitted + split.left_out { @screen.has(target.pixel) }) {
    result.all(need => @screen.has(need.pixel))
  }

  (@click_needs(split.fitted) + @click_needs(split.left_out)).filter_map(need => need)
}

// Measures the button that each target needs under the current correction.
pub fn Gauge.needs(self, among: [Target]) -> List<Need> {
  claim map_rules.are_for(result, @fit, @screen, among)

  targets.map(among, target => @need(target))
}

// A correction flatters itself at the targets that it was fitted to, in whichever calibration that
// was. So each of those also has to suit the fit that left it out.
fn Gauge.need(self, target: Target) -> Need {
  claim map_rules.is_for(result, @fit, @screen, target)

  var need = needs.measure(@fit, @screen, target)
  if @stand_ins.get(target.pixel) is some(stand_in) {
    need.include(needs.measure(stand_in, @screen, target))
  }

  need
}

pub fn Gauge.draw_click_map(self, earlier: ZoomMap, split: Split) -> ZoomMap {
  spec shown = @all_click_needs(split)
  spec drawn = maps.redraw(earlier, shown)

  claim maps.is_of(result, @screen)
  claim @all_click_needs(split) returns _
    and maps.draw(@screen, shown) returns _
    and maps.redraw(earlier, shown) returns _
  claim map_rules.is_redrawn(drawn, maps.draw(@screen, shown), earlier, shown)
  claim every sessions: List<Session> {
    if split.is_from(sessions, @screen) {
      map_rules.is_click_map(result, earlier, @fit, @screen, sessions, @aiming)
        and map_rules.holds_medians(result, @fit, @screen, sessions, @aiming)
        and map_rules.grows_only_for_medians(result, drawn, @fit, @screen, sessions, @aiming)
    }
  }

  spec measured = @click_needs(split.fitted) + @click_needs(split.left_out)
  needs = @all_click_needs(split)
  medians = @median_needs(split, needs)
  of_aims = maps.redraw(earlier, needs)
  map = maps.grow(of_aims, medians)
  prove every need in needs { map_rules.allows_for(map, need, @screen) }
  prove every sessions: List<Session> {
    if split.is_from(sessions, @screen) {
      map_rules.is_click_map(map, earlier, @fit, @screen, sessions, @aiming)
        and map_rules.holds_medians(map, @fit, @screen, sessions, @aiming)
        and map_rules.grows_only_for_medians(map, of_aims, @fit, @screen, sessions, @aiming)
    }
  } by {
    is_drawn_from_aims(map, earlier, measured, @fit, split, sessions, @screen, @aiming)
    is_grown_for_medians(map, of_aims, needs, medians, @fit, split, sessions, @screen, @aiming)
  }

  map
}

// A target that has none of `click_needs` had no aim. It measures no cell, but still shows how far
// off she may be.
fn Gauge.median_needs(self, split: Split, click_needs: [Need]) -> List<Need> {
  claim are_for_medians(result, click_needs, @fit, @screen, split.fitted + split.left_out)

  with_aims = Set.of(click_needs.map(need => need.pixel))
  needs = targets.map(split.fitted + split.left_out, target => {
    if with_aims.has(target.pixel) { none } else { needs.measure_median(@fit, @screen, target) }
  })

  needs.filter_map(need => need)
}

// Like `needs`, for aims. A target with no aim has none.
pub fn Gauge.click_needs(self, among: [Target]) -> List<Need?> {
  claim result.size == among.size
  claim every i, target in among {
    map_rules.is_for_aims(result[i], @fit, @screen, target, @aiming)
  }

  targets.map(among, target => @click_need(target))
}

fn Gauge.click_need(self, target: Target) -> Need? {
  claim map_rules.is_for_aims(result, @fit, @screen, target, @aiming)

  var need = try needs.measure_aims(@fit, @screen, target, @aiming)
  if @stand_ins.get(target.pixel) is some(stand_in)
      and needs.measure_aims(stand_in, @screen, target, @aiming) is some(other) {
    need.include(other)
  }

  need
}

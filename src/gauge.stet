// Measures a calibration's targets with the correction in use, and updates a map from them.

part proofs/gauge

import ./aims { Aiming }
import ./correction { Correction }
import ./maps { ZoomMap }
import ./needs { Need }
import ./screen { Pixel, Screen }
import ./targets { Session, Target }
import ./specs/aim_rules
import ./specs/map_rules
import ./specs/recorded
import ./specs/scores

// The map is measured from positions, and the click map from aims.
pub type Basis = positions | aims(Aiming)

// Returns none if it goes by aims, and the target has none.
fn Basis.measure(self, fit: Correction, screen: Screen, target: Target) -> Need? {
  match self {
    :positions => needs.measure(fit, screen, target)
    :aims(aiming) => needs.measure_aims(fit, screen, target, aiming)
  }
}

// All that measuring a target may depend on. The sizes from earlier calibrations aren't part of it.
pub data Gauge { fit: Correction, screen: Screen, stand_ins: read Map<Pixel, Correction> }

// Redraws a map wherever the targets measure it, and then grows it for any that had no aim.
pub fn Gauge.update(self, earlier: ZoomMap, among: [Target], basis: Basis) -> ZoomMap {
  proved require maps.is_of(earlier, @screen)

  spec shown = @survey(among, basis).needs
  spec drawn = maps.redraw(earlier, shown)

  claim maps.is_of(result, @screen)
  claim @survey(among, basis) returns _
    and maps.draw(@screen, shown) returns _
    and maps.redraw(earlier, shown) returns _
  claim map_rules.is_redrawn(drawn, maps.draw(@screen, shown), earlier, shown)
  claim every sessions: List<Session> {
    if targets.are_from(among, sessions, @screen) {
      map_rules.is_updated(result, drawn, earlier, basis, @fit, @screen, sessions)
    }
  } by {
    suits_the_sessions(result, drawn, earlier, self, among, basis, @survey(among, basis), sessions)
  }

  survey = @survey(among, basis)
  maps.grow(maps.redraw(earlier, survey.needs), survey.medians)
}

// What a calibration's targets showed. A target with no aim measures no cell, but the median of its
// positions still shows how far off she may be.
pub data Survey { needs: List<Need>, medians: List<Need> }

pub fn Gauge.survey(self, among: [Target], basis: Basis) -> Survey {
  claim result.is_of(self, among, basis)

  var survey = Survey { needs: [], medians: [] }
  for at, finding in take targets.map(among, target => @finding(target, basis)) {
    invariant survey.is_of(self, among[..at], basis)

    Finding { need, median } = take finding
    if take need is some(measured) { survey.needs.push(measured) }
    if take median is some(middle) { survey.medians.push(middle) }
  }

  survey
}

// What one target showed. It only has a median if it has no need.
data Finding { need: Need? = none, median: Need? = none }

fn Gauge.finding(self, target: Target, basis: Basis) -> Finding {
  claim result.is_of(self, target, basis)

  var need = basis.measure(@fit, @screen, target)
    else return Finding { median: needs.measure_median(@fit, @screen, target) }

  // A correction flatters itself at the targets that it was fitted to, in whichever calibration
  // that was. So each of those also has to suit the fit that left it out.
  if @stand_ins.get(target.pixel) is some(stand_in)
      and basis.measure(stand_in, @screen, target) is some(other) {
    need.include(other)
  }

  Finding { need }
}

// When a correction is adopted, and what that replaces. Only claims use it.

import ../contest { Outcome }
import ../correction { Correction }
import ../maps { ZoomMap }
import ../screen { Pixel, Screen }
import ../targets { Session, Split, Target }

// The challenger is shown nothing that was recorded at the targets left out, and it's adopted just
// if it wins, and the sessions measure most of what had a size.
pub spec fn is_fair(
  outcome: Outcome,
  new: Correction,
  current: Correction,
  split: Split,
  sessions: [Session],
  screen: Screen,
  measures_most: Bool,
) -> Bool {
  if not split.is_from(sessions, screen) { return false }

  best = contest.best_fit(split.fitted, screen, current) else return outcome is :no_fit
  wins = measures_most and contest.wins(best, current, split, screen)
  match outcome {
    :adopted(trial) => wins
      and contest.reports(trial, best, current, split, screen)
      and identical(new, best.correction)
    :kept(trial) => not wins and contest.reports(trial, best, current, split, screen)
    :no_fit => false
  }
}

// Each is from the contest that the challenger won, and so none is left from an earlier one.
pub spec fn are_stand_ins(
  stand_ins: Map<Pixel, Correction>,
  current: Correction,
  fitted: [Target],
  screen: Screen,
) -> Bool {
  best = contest.best_fit(fitted, screen, current) else return false
  best.is_indexed_by(stand_ins, fitted)
}

// What's left of a map for a calibration to add to.
pub spec fn carried(map: ZoomMap, outcome: Outcome, screen: Screen) -> ZoomMap {
  if outcome is :adopted(_) { maps.unmeasured(screen) } else { map }
}

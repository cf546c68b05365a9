// Chooses the best kind of correction, and decides whether it replaces the current one.

import ./correction { Correction }
import ./fitting { Equations, Kind }
import ./mapper { Mapper }
import ./positions
import ./screen { Pixel, Screen }
import ./targets { Split, Target }

// Mean distances in pixels from a position to its target.
pub data Score {
  // At the targets that were left out of fitting, and of choosing the kind.
  left_out: F64,
  // At all the others, which include the corners. For the proposed correction, each is measured
  // with a fit that left out that one target.
  others: F64,
}

// How the best new correction did against the current one.
pub data Trial { kind: Kind, left_out: List<Pixel>, current: Score, proposed: Score }

// `no_fit` means that the readings were so wild that no kind of correction could be fitted.
pub type Outcome = adopted(Trial) | kept(Trial) | no_fit

// `stand_ins` has, for each fitted target, the same kind of correction fitted without that target.
pub data Challenger { kind: Kind, correction: Correction, stand_ins: List<Correction>, miss: F64 }

// Fits every kind, and returns the one that best predicts each target from the others. The simpler
// kind wins a tie. It's never shown the targets that are left out.
pub fn best_fit(fitted: [Target], screen: Screen, current: Correction) -> Challenger? {
  equations = Equations.of(fitted, screen)
  var candidates = Kind.all.filter_map(kind => Challenger {
    kind,
    correction: try equations.solve(kind, current),
    stand_ins: [],
    miss: 0.0,
  })

  for target in fitted {
    others = equations.without(target)
    for edit candidate in candidates {
      stand_in = others.solve(candidate.kind, current) else continue
      candidate.miss += miss_at(stand_in, screen, target) / F64(fitted.size)
      candidate.stand_ins.push(stand_in)
    }
  }

  // A kind that can't be fitted without some target depends too much on that target.
  candidates.retain(candidate => candidate.stand_ins.size == fitted.size)
  candidates.min_by(candidate => candidate.miss)
}

// The challenger has to win outright at the targets that were left out. Those never include the
// corners, so it also has to be no worse at the other targets.
pub fn judge(challenger: Challenger, current: Correction, split: Split, screen: Screen) -> Outcome {
  claim if result is :adopted(_) {
    mean_miss(challenger.correction, screen, split.left_out)
      < mean_miss(current, screen, split.left_out)
  }

  trial = Trial {
    kind: challenger.kind,
    left_out: split.left_out.map(target => target.pixel),
    current: Score {
      left_out: mean_miss(current, screen, split.left_out),
      others: mean_miss(current, screen, split.fitted),
    },
    proposed: Score {
      left_out: mean_miss(challenger.correction, screen, split.left_out),
      others: challenger.miss,
    },
  }

  is_better = trial.proposed.left_out < trial.current.left_out
    and trial.proposed.others <= trial.current.others
  if is_better { :adopted(trial) } else { :kept(trial) }
}

// Every target counts the same, however long it was looked at.
pub fn mean_miss(fit: Correction, screen: Screen, among: [Target]) -> F64 {
  var mean = 0.0
  for target in among { mean += miss_at(fit, screen, target) / F64(among.size) }
  mean
}

// This measures the very positions that a caller would get, through the same vector loops.
fn miss_at(fit: Correction, screen: Screen, target: Target) -> F64 {
  mapper = Mapper(fit, screen)
  var total = 0.0, count = 0.0
  for fixation in target.fixations {
    found = positions.correct(mapper, fixation.samples)
    for i in 0..found.size {
      Pixel { x, y } = found.at(i)?.pixel else continue
      (across, down) = (F64(x - target.pixel.x), F64(y - target.pixel.y))
      total += (across * across + down * down).sqrt()
      count += 1.0
    }
  }

  total / count
}

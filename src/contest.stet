// Chooses the best kind of correction, and decides whether it replaces the current one.

import cpu/simd512
import ./blocks { Packed }
import ./correction { Correction }
import ./fitting { Equations, Kind }
import ./mapper { Mapper }
import ./samples { Block, lanes }
import ./screen { Pixel, Screen }
import ./targets { Split, Target }

// Mean distances in pixels from a position to its target.
pub data Score {
  // At the targets that were left out of fitting, and of choosing the kind.
  left_out: F64,
  // At all the others, which include the corners. For the proposed correction, each is measured
  // with a fit that left out that one target.
  others: F64,
}

// How the best new correction did against the current one.
pub data Trial { kind: Kind, left_out: List<Pixel>, current: Score, proposed: Score }

// `no_fit` means that the readings were so wild that no kind of correction could be fitted.
pub type Outcome = adopted(Trial) | kept(Trial) | no_fit

// `stand_ins` has, for each fitted target, the same kind of correction fitted without that target.
pub data Challenger { kind: Kind, correction: Correction, stand_ins: List<Correction>, miss: F64 }

// Fits every kind, and returns the one that best predicts each target from the others. The simpler
// kind wins a tie. It's never shown the targets that are left out.
pub fn best_fit(fitted: [Target], screen: Screen, current: Correction) -> Challenger? {
  equations = Equations.of(fitted, screen)
  var candidates = Kind.all.filter_map(kind => Challenger {
    kind,
    correction: try equations.solve(kind, current),
    stand_ins: [],
    miss: 0.0,
  })

  kinds = candidates.map(candidate => candidate.kind)
  for predictions in targets.map(
    fitted,
    target => predict(target, equations, kinds, current, screen),
  ) {
    for Prediction { candidate, stand_in, miss } in predictions {
      candidates[candidate].miss += miss / F64(fitted.size)
      candidates[candidate].stand_ins.push(stand_in)
    }
  }

  // A kind that can't be fitted without some target depends too much on that target.
  candidates.retain(candidate => candidate.stand_ins.size == fitted.size)
  candidates.min_by(candidate => candidate.miss)
}

// How one candidate did at one target, when it was fitted without that target.
data Prediction { candidate: Size, stand_in: Correction, miss: F64 }

// Leaves out any kind that can't be fitted without this target.
fn predict(
  target: Target,
  equations: Equations,
  kinds: [Kind],
  current: Correction,
  screen: Screen,
) -> List<Prediction> {
  others = equations.without(target)
  var predictions = List<Prediction>()
  for candidate, kind in kinds {
    stand_in = others.solve(kind, current) else continue
    predictions.push(Prediction { candidate, stand_in, miss: 0.0 })
  }

  misses = misses_at(predictions.map(prediction => Mapper(prediction.stand_in, screen)), target)
  for i, edit prediction in predictions { prediction.miss = misses[i] }
  predictions
}

// The challenger has to win outright at the targets that were left out. Those never include the
// corners, so it also has to be no worse at the other targets.
pub fn judge(challenger: Challenger, current: Correction, split: Split, screen: Screen) -> Outcome {
  claim if result is :adopted(_) {
    mean_miss(challenger.correction, screen, split.left_out)
      < mean_miss(current, screen, split.left_out)
  }

  trial = Trial {
    kind: challenger.kind,
    left_out: split.left_out.map(target => target.pixel),
    current: Score {
      left_out: mean_miss(current, screen, split.left_out),
      others: mean_miss(current, screen, split.fitted),
    },
    proposed: Score {
      left_out: mean_miss(challenger.correction, screen, split.left_out),
      others: challenger.miss,
    },
  }

  is_better = trial.proposed.left_out < trial.current.left_out
    and trial.proposed.others <= trial.current.others
  if is_better { :adopted(trial) } else { :kept(trial) }
}

// Every target counts the same, however long it was looked at.
pub fn mean_miss(fit: Correction, screen: Screen, among: [Target]) -> F64 {
  mapper = Mapper(fit, screen)
  var mean = 0.0
  for miss in targets.map(among, target => misses_at([mapper], target)[0]) {
    mean += miss / F64(among.size)
  }

  mean
}

data Tally { total: F64 = 0.0, count: Int = 0 }

// Returns each mapper's mean distance from the target. This measures the very positions that a
// caller would get, through the same vector code. contest.tests has the plain version.
simd fn misses_at(mappers: [Mapper], target: Target) -> List<F64> {
  claim result.size == mappers.size

  simd512.enable()
  var tallies = List.filled(mappers.size, Tally {})
  for fixation in target.fixations {
    list = fixation.samples
    for start in 0..list.size by lanes {
      samples.prefetch_after(list, start)
      block = Block.of(list[start..])
      real = u32(min(list.size - start, lanes))
      for i, edit tally in tallies {
        tally.add(blocks.find_in(mappers[i], block), real, target.pixel)
      }
    }
  }

  tallies.map(tally => tally.total / F64(tally.count))
}

// Adds the positions in the first `real` lanes. They're added in order, as a plain loop would.
inline fn Tally.add(edit self, row: [Packed; lanes], real: u32, target: Pixel) {
  var distances = [0.0; lanes], found: u16 = 0
  for k in 0..lanes {
    across = F64(i32(blocks.x_of(row[k]))) - F64(target.x)
    down = F64(i32(blocks.y_of(row[k]))) - F64(target.y)
    distance = (across * across + down * down).sqrt()
    distances[k] = if blocks.is_found(row[k]) & (u32(k) < real) { distance } else { 0.0 }
  }

  for k in 0..lanes {
    found |= if blocks.is_found(row[k]) & (u32(k) < real) { u16(1) << k } else { 0 }
  }

  var total = @total
  for distance in distances { total += distance }
  (@total, @count) = (total, @count + found.count_ones())
}

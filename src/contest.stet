// Chooses the best kind of correction, and decides whether it replaces the current one.

part proofs/contest

import cpu/simd512
import ./blocks { Packed }
import ./correction { Correction }
import ./fitting { Equations, Kind }
import ./mapper { Mapper }
import ./positions { Position }
import ./samples { Block, Sample, lanes }
import ./screen { Pixel, Screen }
import ./targets { Split, Target }
import ./specs/scores

// Mean distances in pixels from a position to its target.
pub data Score {
  // At the targets that were left out of fitting, and of choosing the kind.
  left_out: F64,
  // At all the others, which include the corners. For the proposed correction, each is measured
  // with a fit that left out that one target.
  others: F64,
}

// How the best new correction did against the current one.
pub data Trial { kind: Kind, left_out: List<Pixel>, current: Score, proposed: Score }

// `no_fit` means that the readings were so wild that no kind of correction could be fitted.
pub type Outcome = adopted(Trial) | kept(Trial) | no_fit

// `stand_ins` has, for each fitted target, the same kind of correction fitted without that target.
pub data Challenger { kind: Kind, correction: Correction, stand_ins: List<Correction>, miss: F64 }

pub fn Challenger.stand_ins_by_pixel(self, fitted: [Target]) -> Map<Pixel, Correction> {
  require fitted.size == @stand_ins.size

  claim @is_indexed_by(result, fitted)

  var by_pixel = Map<Pixel, Correction>()
  for i, target in fitted { by_pixel[target.pixel] = @stand_ins[i] }

  by_pixel
}

// The map has the stand-in for each of these targets, and nothing else.
pub spec fn Challenger.is_indexed_by(
  self,
  by_pixel: Map<Pixel, Correction>,
  fitted: [Target],
) -> Bool {
  fitted.size <= @stand_ins.size
    and (every target in fitted { by_pixel.has(target.pixel) })
    and every pixel, stand_in in by_pixel {
      any i, target in fitted { target.pixel == pixel and identical(stand_in, @stand_ins[i]) }
    }
}

// Fits every kind, and returns the one that best predicts each target from the others. The simpler
// kind wins a tie. It's never shown the targets that are left out.
pub fn best_fit(fitted: [Target], screen: Screen, current: Correction) -> Challenger? {
  claim if result is some(best) {
    best.is_entered(fitted, Equations.of(fitted, screen), screen, current)
  }

  claim every other: Challenger {
    if other.is_entered(fitted, Equations.of(fitted, screen), screen, current) {
      result is some(best) and not (other.miss < best.miss)
    }
  }

  equations = Equations.of(fitted, screen)
  var candidates = fit_each_kind(equations, current)
  kinds = candidates.map(candidate => candidate.kind)
  spec first = candidates
  all = targets.map(fitted, target => predict(target, equations, kinds, current, screen))
  for at, predictions in all {
    invariant every i, kind in kinds {
      candidates[i].kind == kind
        and identical(candidates[i].correction, first[i].correction)
        and candidates[i].has_tried(fitted[..at], fitted.size, equations, screen, current)
    }

    spec before = candidates
    record(edit candidates, predictions, fitted.size)
    prove every i in 0..kinds.size {
      candidates[i].has_tried(fitted[..at + 1], fitted.size, equations, screen, current)
    } by {
      tries_one_more(
        before[i],
        candidates[i],
        predictions[i],
        fitted,
        at,
        equations,
        screen,
        current,
      )
    }
  }

  prove every candidate in candidates {
    identical(equations.solve(candidate.kind, current), candidate.correction)
      and candidate.has_tried(fitted, fitted.size, equations, screen, current)
  }

  prove every other: Challenger {
    if other.is_entered(fitted, equations, screen, current) {
      any candidate in candidates {
        candidate.stand_ins.size == fitted.size and identical(candidate.miss, other.miss)
      }
    }
  } by {
    if kinds.find(other.kind) is some(i) {
      same_kind_same_miss(other, candidates[i], fitted, equations, screen, current)
    }
  }

  // A kind that can't be fitted without some target depends too much on that target.
  candidates.retain(candidate => candidate.stand_ins.size == fitted.size)
  prove every candidate in candidates { candidate.is_entered(fitted, equations, screen, current) }
  candidates.min_by(candidate => candidate.miss)
}

fn fit_each_kind(equations: Equations, current: Correction) -> List<Challenger> {
  claim every candidate in result { candidate.is_fresh(equations, current) }
  claim every kind: Kind {
    if equations.solve(kind, current) is not none {
      any candidate in result { candidate.kind == kind }
    }
  }

  var candidates = List<Challenger>()
  for at, kind in Kind.all {
    invariant every done: Kind {
      if Int(done) < at and equations.solve(done, current) is not none {
        any candidate in candidates { candidate.kind == done }
      }
    }

    correction = equations.solve(kind, current) else continue
    candidates.push(Challenger { kind, correction, stand_ins: [], miss: 0.0 })
  }

  candidates
}

// The challenger is its kind's fit to all the targets, and was scored at each by a fit without it.
spec fn Challenger.is_entered(
  self,
  fitted: [Target],
  equations: Equations,
  screen: Screen,
  current: Correction,
) -> Bool {
  identical(equations.solve(@kind, current), @correction)
    and @stand_ins.size == fitted.size
    and @has_tried(fitted, fitted.size, equations, screen, current)
}

// Adds one of `count` targets to each candidate that has a prediction there.
fn record(edit candidates: [Challenger], predictions: [Prediction?], count: Size) {
  require predictions.size == candidates.size

  claim every i, prediction in predictions {
    candidates[i].follows((old candidates)[i], prediction, count)
  }

  for i, prediction in predictions {
    Prediction { stand_in, miss } = prediction else continue
    candidates[i].miss += miss / F64(count)
    candidates[i].stand_ins.push(stand_in)
  }
}

// How one candidate did at one target, when it was fitted without that target.
data Prediction { stand_in: Correction, miss: F64 }

// Returns a prediction for each kind, or none for one that can't be fitted without this target.
fn predict(
  target: Target,
  equations: Equations,
  kinds: [Kind],
  current: Correction,
  screen: Screen,
) -> List<Prediction?> {
  claim result.size == kinds.size
  claim every i, kind in kinds {
    is_prediction(result[i], target, equations, kind, current, screen)
  }

  others = equations.without(target)
  stand_ins = kinds.map(kind => others.solve(kind, current))
  misses = misses_at(stand_ins.map(fit => Mapper(fit else current, screen)), target)
  List.filled_by(kinds.size, i => stand_ins[i].map(stand_in => Prediction {
    stand_in,
    miss: misses[i],
  }))
}

// The challenger has to win outright at the targets that were left out. Those never include the
// corners, so it also has to be no worse at the other targets. Unless it `may_replace` the current
// correction, it's only scored.
pub fn judge(
  challenger: Challenger,
  current: Correction,
  split: Split,
  screen: Screen,
  may_replace: Bool,
) -> Outcome {
  claim result is :adopted(trial) | :kept(trial)
    and reports(trial, challenger, current, split, screen)
  claim (result is :adopted(_)) == (may_replace and wins(challenger, current, split, screen))

  trial = Trial {
    kind: challenger.kind,
    left_out: split.left_out.map(target => target.pixel),
    current: Score {
      left_out: mean_miss(current, screen, split.left_out),
      others: mean_miss(current, screen, split.fitted),
    },
    proposed: Score {
      left_out: mean_miss(challenger.correction, screen, split.left_out),
      others: challenger.miss,
    },
  }

  is_better = trial.proposed.left_out < trial.current.left_out
    and trial.proposed.others <= trial.current.others
  if may_replace and is_better { :adopted(trial) } else { :kept(trial) }
}

pub spec fn wins(
  challenger: Challenger,
  current: Correction,
  split: Split,
  screen: Screen,
) -> Bool {
  scores.mean_among(challenger.correction, screen, split.left_out)
      < scores.mean_among(current, screen, split.left_out)
    and challenger.miss <= scores.mean_among(current, screen, split.fitted)
}

// Whether the trial says what happened.
pub spec fn reports(
  trial: Trial,
  challenger: Challenger,
  current: Correction,
  split: Split,
  screen: Screen,
) -> Bool {
  trial.kind == challenger.kind
    and trial.left_out == split.left_out.map(target => target.pixel)
    and identical(trial.current.left_out, scores.mean_among(current, screen, split.left_out))
    and identical(trial.current.others, scores.mean_among(current, screen, split.fitted))
    and identical(
      trial.proposed.left_out,
      scores.mean_among(challenger.correction, screen, split.left_out),
    )
    and identical(trial.proposed.others, challenger.miss)
}

// Every target counts the same, however long it was looked at.
pub fn mean_miss(fit: Correction, screen: Screen, among: [Target]) -> F64 {
  claim identical(result, scores.mean_among(fit, screen, among))

  mapper = Mapper(fit, screen)
  var mean = 0.0
  for miss in targets.map(among, target => misses_at([mapper], target)[0]) {
    mean += miss / F64(among.size)
  }

  mean
}

data Tally { total: F64 = 0.0, count: Int = 0 }

// Returns each mapper's mean distance from the target. This measures the very positions that a
// caller would get, through the same vector code. contest.tests has the plain version.
simd fn misses_at(mappers: [Mapper], target: Target) -> List<F64> {
  claim result.size == mappers.size
  claim every i, mapper in mappers {
    identical(result[i], scores.miss(mapper.fit, mapper.screen, target.pixel, target.samples()))
  }

  simd512.enable()
  var tallies = List.filled(mappers.size, Tally {})
  spec var done: List<Sample> = []
  for at, fixation in target.fixations {
    invariant identical(done, target.fixations[..at].flat_map(each => each.samples))
    invariant every i, mapper in mappers { tallies[i].is_of(mapper, done, target.pixel) }

    list = fixation.samples
    spec earlier = done
    for start in 0..list.size by lanes {
      invariant identical(done, earlier + list[..min(start, list.size)])

      samples.prefetch_after(list, start)
      block = Block.of(list[start..])
      real = u32(min(list.size - start, lanes))
      spec part = list[start..start + real]
      for i, edit tally in tallies {
        invariant every j in 0..i { tallies[j].is_of(mappers[j], done + part, target.pixel) }

        spec before = tally
        row = blocks.find_in(mappers[i], block)
        tally.add(row, real, target.pixel)
        proof tally_grows(before, tally, row, mappers[i], done, part, target.pixel)
      }

      spec done = done + part
    }
  }

  tallies.map(tally => tally.total / F64(tally.count))
}

// Adds the positions in the first `real` lanes. They're added in order, as a plain loop would.
inline fn Tally.add(edit self, row: [Packed; lanes], real: u32, target: Pixel) {
  proved require real <= lanes

  claim @follows(old self, row[..real], target)

  spec yielded = row[..real].map(packed => blocks.unpacked(packed))
  var distances = [0.0; lanes], found: u16 = 0
  for k in 0..lanes {
    across = F64(i32(blocks.x_of(row[k]))) - F64(target.x)
    down = F64(i32(blocks.y_of(row[k]))) - F64(target.y)
    distance = (across * across + down * down).sqrt()
    distances[k] = if blocks.is_found(row[k]) & (u32(k) < real) { distance } else { 0.0 }
  }

  for k in 0..lanes {
    invariant u32(found) >> k == 0
    invariant found.count_ones() == yielded[..min(k, real)].count(position => position is not none)

    found |= if blocks.is_found(row[k]) & (u32(k) < real) { u16(1) << k } else { 0 }
  }

  var total = @total
  for k, distance in distances {
    invariant if is_a_total(@total) {
      is_a_total(total) and identical(total, scores.total(@total, yielded[..min(k, real)], target))
    }

    total += distance
  }

  (@total, @count) = (total, @count + found.count_ones())
}

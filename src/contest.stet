// Chooses the best kind of correction, and decides whether it replaces the current one.

import cpu/simd512
import ./blocks { Packed }
import ./correction { Correction }
import ./fitting { Equations, Kind }
import ./mapper { Mapper }
import ./positions { Position }
import ./samples { Block, Sample, lanes }
import ./scores
import ./screen { Pixel, Screen }
import ./targets { Split, Target }

// Mean distances in pixels from a position to its target.
pub data Score {
  // At the targets that were left out of fitting, and of choosing the kind.
  left_out: F64,
  // At all the others, which include the corners. For the proposed correction, each is measured
  // with a fit that left out that one target.
  others: F64,
}

// How the best new correction did against the current one.
pub data Trial { kind: Kind, left_out: List<Pixel>, current: Score, proposed: Score }

// `no_fit` means that the readings were so wild that no kind of correction could be fitted.
pub type Outcome = adopted(Trial) | kept(Trial) | no_fit

// `stand_ins` has, for each fitted target, the same kind of correction fitted without that target.
pub data Challenger { kind: Kind, correction: Correction, stand_ins: List<Correction>, miss: F64 }

// Fits every kind, and returns the one that best predicts each target from the others. The simpler
// kind wins a tie. It's never shown the targets that are left out.
pub fn best_fit(fitted: [Target], screen: Screen, current: Correction) -> Challenger? {
  equations = Equations.of(fitted, screen)
  var candidates = Kind.all.filter_map(kind => Challenger {
    kind,
    correction: try equations.solve(kind, current),
    stand_ins: [],
    miss: 0.0,
  })

  kinds = candidates.map(candidate => candidate.kind)
  for predictions in targets.map(
    fitted,
    target => predict(target, equations, kinds, current, screen),
  ) {
    for Prediction { candidate, stand_in, miss } in predictions {
      candidates[candidate].miss += miss / F64(fitted.size)
      candidates[candidate].stand_ins.push(stand_in)
    }
  }

  // A kind that can't be fitted without some target depends too much on that target.
  candidates.retain(candidate => candidate.stand_ins.size == fitted.size)
  candidates.min_by(candidate => candidate.miss)
}

// How one candidate did at one target, when it was fitted without that target.
data Prediction { candidate: Size, stand_in: Correction, miss: F64 }

// Leaves out any kind that can't be fitted without this target.
fn predict(
  target: Target,
  equations: Equations,
  kinds: [Kind],
  current: Correction,
  screen: Screen,
) -> List<Prediction> {
  others = equations.without(target)
  var predictions = List<Prediction>()
  for candidate, kind in kinds {
    stand_in = others.solve(kind, current) else continue
    predictions.push(Prediction { candidate, stand_in, miss: 0.0 })
  }

  misses = misses_at(predictions.map(prediction => Mapper(prediction.stand_in, screen)), target)
  for i, edit prediction in predictions { prediction.miss = misses[i] }
  predictions
}

// The challenger has to win outright at the targets that were left out. Those never include the
// corners, so it also has to be no worse at the other targets.
pub fn judge(challenger: Challenger, current: Correction, split: Split, screen: Screen) -> Outcome {
  claim result is :adopted(trial) | :kept(trial)
    and reports(trial, challenger, current, split, screen)
  claim (result is :adopted(_)) == wins(challenger, current, split, screen)

  trial = Trial {
    kind: challenger.kind,
    left_out: split.left_out.map(target => target.pixel),
    current: Score {
      left_out: mean_miss(current, screen, split.left_out),
      others: mean_miss(current, screen, split.fitted),
    },
    proposed: Score {
      left_out: mean_miss(challenger.correction, screen, split.left_out),
      others: challenger.miss,
    },
  }

  is_better = trial.proposed.left_out < trial.current.left_out
    and trial.proposed.others <= trial.current.others
  if is_better { :adopted(trial) } else { :kept(trial) }
}

pub spec fn wins(
  challenger: Challenger,
  current: Correction,
  split: Split,
  screen: Screen,
) -> Bool {
  scores.mean_among(challenger.correction, screen, split.left_out)
      < scores.mean_among(current, screen, split.left_out)
    and challenger.miss <= scores.mean_among(current, screen, split.fitted)
}

// Whether the trial says what happened.
pub spec fn reports(
  trial: Trial,
  challenger: Challenger,
  current: Correction,
  split: Split,
  screen: Screen,
) -> Bool {
  trial.kind == challenger.kind
    and trial.left_out == split.left_out.map(target => target.pixel)
    and identical(trial.current.left_out, scores.mean_among(current, screen, split.left_out))
    and identical(trial.current.others, scores.mean_among(current, screen, split.fitted))
    and identical(
      trial.proposed.left_out,
      scores.mean_among(challenger.correction, screen, split.left_out),
    )
    and identical(trial.proposed.others, challenger.miss)
}

// Every target counts the same, however long it was looked at.
pub fn mean_miss(fit: Correction, screen: Screen, among: [Target]) -> F64 {
  claim identical(result, scores.mean_among(fit, screen, among))

  mapper = Mapper(fit, screen)
  var mean = 0.0
  misses = targets.map(among, target => misses_at([mapper], target)[0])
  prove identical(
    misses,
    among.map(target => scores.miss(fit, screen, target.pixel, target.samples())),
  )
  for at, miss in misses {
    invariant identical(mean, scores.shares(misses[..at], among.size))

    mean += miss / F64(among.size)
  }

  mean
}

data Tally { total: F64 = 0.0, count: Int = 0 }

// Whether these are the total distance and the number of the positions that `done` yields.
spec fn Tally.is_of(self, mapper: Mapper, done: [Sample], target: Pixel) -> Bool {
  opaque
  found = scores.yielded(mapper.fit, mapper.screen, done)
  identical(@total, scores.total(0.0, found, target))
    and is_a_total(@total)
    and @count == found.count(position => position is not none)
}

// Adding zero doesn't change it, as it would -0.
spec fn is_a_total(number: F64) -> Bool { identical(number + 0.0, number) }

// Returns each mapper's mean distance from the target. This measures the very positions that a
// caller would get, through the same vector code. contest.tests has the plain version.
simd fn misses_at(mappers: [Mapper], target: Target) -> List<F64> {
  claim result.size == mappers.size
  claim every i, mapper in mappers {
    identical(result[i], scores.miss(mapper.fit, mapper.screen, target.pixel, target.samples()))
  }

  simd512.enable()
  var tallies = List.filled(mappers.size, Tally {})
  spec var done: List<Sample> = []
  for at, fixation in target.fixations {
    invariant identical(done, target.fixations[..at].flat_map(each => each.samples))
    invariant tallies.size == mappers.size
    invariant every i, mapper in mappers { tallies[i].is_of(mapper, done, target.pixel) }

    list = fixation.samples
    spec earlier = done
    for start in 0..list.size by lanes {
      invariant identical(done, earlier + list[..min(start, list.size)])
      invariant tallies.size == mappers.size
      invariant every i, mapper in mappers { tallies[i].is_of(mapper, done, target.pixel) }

      samples.prefetch_after(list, start)
      block = Block.of(list[start..])
      real = u32(min(list.size - start, lanes))
      spec part = list[start..start + real]
      prove every k, sample in part { identical(block.at(k), sample) }
      for i, edit tally in tallies {
        invariant tallies.size == mappers.size
        invariant every j in 0..i { tallies[j].is_of(mappers[j], done + part, target.pixel) }
        invariant every j in i..mappers.size { tallies[j].is_of(mappers[j], done, target.pixel) }

        spec before = tally
        row = blocks.find_in(mappers[i], block)
        tally.add(row, real, target.pixel)
        proof tally_grows(before, tally, row, mappers[i], done, part, target.pixel)
      }

      spec done = done + part
    }
  }

  tallies.map(tally => tally.total / F64(tally.count))
}

spec fn Tally.follows(self, before: Tally, row: [Packed], target: Pixel) -> Bool {
  found = row.map(packed => blocks.unpacked(packed))
  @count == before.count + found.count(position => position is not none)
    and if is_a_total(before.total) {
      is_a_total(@total) and identical(@total, scores.total(before.total, found, target))
    }
}

proof fn tally_grows(
  before: Tally,
  after: Tally,
  row: [Packed; lanes],
  mapper: Mapper,
  done: [Sample],
  part: [Sample],
  target: Pixel,
) {
  require part.size <= lanes, every k, sample in part { blocks.is_for(row[k], mapper, sample) }
  require before.is_of(mapper, done, target), after.follows(before, row[..part.size], target)

  claim after.is_of(mapper, done + part, target)

  first = scores.yielded(mapper.fit, mapper.screen, done)
  second = scores.yielded(mapper.fit, mapper.screen, part)
  prove identical(row[..part.size].map(packed => blocks.unpacked(packed)), second)
  prove identical(scores.yielded(mapper.fit, mapper.screen, done + part), first + second)
  scores.total_joins(first, second, target)
}

proof fn stays_a_total(total: F64, distance: F64) {
  claim if is_a_total(total) { is_a_total(total + distance) }
}

// Adds the positions in the first `real` lanes. They're added in order, as a plain loop would.
inline fn Tally.add(edit self, row: [Packed; lanes], real: u32, target: Pixel) {
  proved require real <= lanes

  claim @follows(old self, row[..real], target)

  spec yielded = row[..real].map(packed => blocks.unpacked(packed))
  var distances = [0.0; lanes], found: u16 = 0
  for k in 0..lanes {
    across = F64(i32(blocks.x_of(row[k]))) - F64(target.x)
    down = F64(i32(blocks.y_of(row[k]))) - F64(target.y)
    distance = (across * across + down * down).sqrt()
    distances[k] = if blocks.is_found(row[k]) & (u32(k) < real) { distance } else { 0.0 }
  }

  prove every k in 0..lanes {
    identical(
      distances[k],
      if k < real and yielded[k] is some(position) {
        scores.distance(position.pixel, target)
      } else {
        0.0
      },
    )
  }

  for k in 0..lanes {
    invariant u32(found) >> k == 0
    invariant found.count_ones() == yielded[..min(k, real)].count(position => position is not none)

    found |= if blocks.is_found(row[k]) & (u32(k) < real) { u16(1) << k } else { 0 }
  }

  var total = @total
  for k, distance in distances {
    invariant if is_a_total(@total) {
      is_a_total(total) and identical(total, scores.total(@total, yielded[..min(k, real)], target))
    }

    proof stays_a_total(total, distance)
    total += distance
  }

  (@total, @count) = (total, @count + found.count_ones())
}

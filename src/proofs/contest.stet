// The lemmas and terms that only contest.stet's proofs use.

part of contest

spec fn Challenger.is_fresh(self, equations: Equations, current: Correction) -> Bool {
  identical(equations.solve(@kind, current), @correction)
    and @stand_ins.is_empty()
    and identical(@miss, 0.0)
}

// It has a stand-in for each of these targets and their share of its miss, unless one had no fit.
spec fn Challenger.has_tried(
  self,
  done: [Target],
  count: Int,
  equations: Equations,
  screen: Screen,
  current: Correction,
) -> Bool {
  if @stand_ins.size != done.size {
    return @stand_ins.size < done.size
      and any target in done { stand_in_at(target, equations, @kind, current) is none }
  }

  (every i, target in done {
    identical(stand_in_at(target, equations, @kind, current), @stand_ins[i])
  }) and identical(@miss, scores.shares(misses_of(@stand_ins, screen, done), count))
}

fn stand_in_at(
  target: Target,
  equations: Equations,
  kind: Kind,
  current: Correction,
) -> Correction? {
  equations.without(target).solve(kind, current)
}

spec fn misses_of(fits: [Correction], screen: Screen, among: [Target]) -> [F64] {
  range_list(0, min(fits.size, among.size))
    .map(i => scores.miss(fits[i], screen, among[i].pixel, among[i].samples()))
}

proof fn tries_one_more(
  before: Challenger,
  after: Challenger,
  prediction: Prediction?,
  fitted: [Target],
  at: Int,
  equations: Equations,
  screen: Screen,
  current: Correction,
) {
  require 0 <= at < fitted.size <= 1 << 48
  require before.has_tried(fitted[..at], fitted.size, equations, screen, current)
  require is_prediction(prediction, fitted[at], equations, before.kind, current, screen)
  require after.follows(before, prediction, fitted.size)

  claim after.has_tried(fitted[..at + 1], fitted.size, equations, screen, current)

  if before.stand_ins.size == at and prediction is some(made) {
    prove identical(
      misses_of(after.stand_ins, screen, fitted[..at + 1]),
      misses_of(before.stand_ins, screen, fitted[..at]) + [made.miss],
    )
  }
}

proof fn same_kind_same_miss(
  entered: Challenger,
  other: Challenger,
  fitted: [Target],
  equations: Equations,
  screen: Screen,
  current: Correction,
) {
  require entered.kind == other.kind, entered.is_entered(fitted, equations, screen, current)
  require other.has_tried(fitted, fitted.size, equations, screen, current)

  claim other.stand_ins.size == fitted.size and identical(other.miss, entered.miss)
}

spec fn Challenger.follows(self, before: Challenger, prediction: Prediction?, count: Size) -> Bool {
  Prediction { stand_in, miss } = prediction else return identical(self, before)
  @kind == before.kind
    and identical(@correction, before.correction)
    and identical(@stand_ins, before.stand_ins + [stand_in])
    and identical(@miss, before.miss + miss / F64(count))
}

spec fn is_prediction(
  prediction: Prediction?,
  target: Target,
  equations: Equations,
  kind: Kind,
  current: Correction,
  screen: Screen,
) -> Bool {
  fit = stand_in_at(target, equations, kind, current) else return prediction is none
  prediction is some(made)
    and identical(made.stand_in, fit)
    and identical(made.miss, scores.miss(fit, screen, target.pixel, target.samples()))
}

// Whether these are the total distance and the number of the positions that `done` yields.
spec fn Tally.is_of(self, mapper: Mapper, done: [Sample], target: Pixel) -> Bool {
  opaque
  found = scores.yielded(mapper.fit, mapper.screen, done)
  identical(@total, scores.total(0.0, found, target))
    and is_a_total(@total)
    and @count == found.count(position => position is not none)
}

// Adding zero doesn't change it, as it would -0.
spec fn is_a_total(number: F64) -> Bool { identical(number + 0.0, number) }

spec fn Tally.follows(self, before: Tally, row: [Packed], target: Pixel) -> Bool {
  found = row.map(packed => blocks.unpacked(packed))
  @count == before.count + found.count(position => position is not none)
    and if is_a_total(before.total) {
      is_a_total(@total) and identical(@total, scores.total(before.total, found, target))
    }
}

proof fn tally_grows(
  before: Tally,
  after: Tally,
  row: [Packed; lanes],
  mapper: Mapper,
  done: [Sample],
  part: [Sample],
  target: Pixel,
) {
  require part.size <= lanes, every k, sample in part { blocks.is_for(row[k], mapper, sample) }
  require before.is_of(mapper, done, target), after.follows(before, row[..part.size], target)

  claim after.is_of(mapper, done + part, target)

  first = scores.yielded(mapper.fit, mapper.screen, done)
  second = scores.yielded(mapper.fit, mapper.screen, part)
  prove identical(row[..part.size].map(packed => blocks.unpacked(packed)), second)
  scores.total_joins(first, second, target)
}

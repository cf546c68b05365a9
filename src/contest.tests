import /demo/simulator { Tracker }
import ./positions

// The plain version takes one correction and one sample at a time.
fn plain_miss_at(mapper: Mapper, target: Target) -> F64 {
  var total = 0.0, count = 0.0
  for fixation in target.fixations {
    for sample in fixation.samples {
      Pixel { x, y } = positions.correct_one(mapper, sample)?.pixel else continue
      (across, down) = (F64(x - target.pixel.x), F64(y - target.pixel.y))
      total += (across * across + down * down).sqrt()
      count += 1.0
    }
  }

  total / count
}

test "any corrections' misses are the plain ones to the last bit" (fit: Correction, seed: u16) {
  var tracker = Tracker(seed)
  sessions = [tracker.recorded_session(3, 3, Int(seed) % 70), tracker.session(3, 3)]
  mappers = [Mapper(fit, simulator.screen), Mapper(Correction.identity(), simulator.screen)]
  for target in targets.gather(sessions, simulator.screen) {
    expect misses_at(mappers, target) == mappers.map(mapper => plain_miss_at(mapper, target))
  }
}

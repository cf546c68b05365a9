import random
import /test/helpers { position_at, seated }
import ./correction { Correction, EyeCorrection }
import ./samples { Eye, Head }

const full_hd = Screen { width: 1920, height: 1080 }

fn check_against_plain(fit: Correction, size: Screen, list: [Sample]) {
  mapper = Mapper(fit, size)
  positions = correct(mapper, list)
  expect positions.size == list.size
  for i, sample in list {
    expect plain.agrees(positions.at(i), plain.position(fit, size, sample))
    expect positions.at(i) == exact.position(fit, size, sample)
    expect positions.at(i) == correct_one(mapper, sample)
    if positions.at(i) is some(position) { expect size.has(position.pixel) }
  }
}

test "any floats at all give the plain answer" (fit: Correction, size: Screen, list: List<Sample>) {
  check_against_plain(fit, size, list)
}

fn between(edit rng: random.Rng, low: F64, high: F64) -> F32 {
  F32(low + (high - low) * rng.float())
}

fn any_head(edit rng: random.Rng) -> Head {
  Head {
    x: between(edit rng, -200.0, 200.0),
    y: between(edit rng, -200.0, 200.0),
    z: between(edit rng, 400.0, 800.0),
  }
}

fn any_eye(edit rng: random.Rng, size: Screen) -> Eye {
  Eye {
    x: if rng.chance(0.05) { F32.nan() } else { between(edit rng, -0.4, 1.4) * F32(size.width) },
    y: if rng.chance(0.05) { -1e9 } else { between(edit rng, -0.4, 1.4) * F32(size.height) },
    openness: between(edit rng, 0.4, 1.0),
  }
}

fn any_fit(edit rng: random.Rng, largest: F64) -> EyeCorrection {
  var fit = EyeCorrection { ..Correction.identity().left, rest: any_head(edit rng) }
  for i in 0..correction.term_count {
    fit.x[i] = between(edit rng, -largest, largest)
    fit.y[i] = between(edit rng, -largest, largest)
  }

  fit
}

// Generated floats seldom land on the screen, so this one aims at it. The largest weights on the
// largest screen are where rounding is worst.
test "samples near the screen give the plain answer" (seed: u32, count: u8, fitted: Eyes?) {
  (size, largest) = each((full_hd, 100.0), (Screen { width: 32_768, height: 32_767 }, 16_384.0))
  var rng = random.new(seed), list = List<Sample>()
  fit = Correction { left: any_fit(edit rng, largest), right: any_fit(edit rng, largest), fitted }
  for _ in 0..count {
    (left, right) = (any_eye(edit rng, size), any_eye(edit rng, size))
    list.push(Sample { left, right, head: any_head(edit rng) })
  }

  check_against_plain(fit, size, list)
}

// The quick path is for eyes with one place of rest, a head within 30 cm of it, and a look that's
// within a quarter of a screen of the edge. `odd` of the numbers are put just to either side of
// one of those limits, or of a limit on what's valid.
test "samples at the edges of the quick path give the plain answer" (
  seed: u32,
  count: u8,
  fitted: Eyes?,
) {
  rest_x: F32 = each(0.0, 9400.0, -9800.0)
  odd = each(0.0, 0.01, 0.2)
  var rng = random.new(seed)
  rest = Head { ..any_head(edit rng), x: rest_x }
  left = EyeCorrection { ..any_fit(edit rng, 100.0), rest }
  right = EyeCorrection { ..any_fit(edit rng, 100.0), rest }
  list = List.filled_by(count, _ => Sample {
    left: edgy_eye(edit rng, odd),
    right: edgy_eye(edit rng, odd),
    head: Head {
      x: edgy(edit rng, odd, rest.x, 50.0, [300.0, 10_000.0 - rest.x.abs()]),
      y: edgy(edit rng, odd, rest.y, 50.0, [300.0, F32.nan()]),
      z: edgy(edit rng, odd, rest.z, 50.0, [300.0, 10_000.0 - rest.z]),
    },
  })

  check_against_plain(Correction { left, right, fitted }, full_hd, list)
}

fn edgy_eye(edit rng: random.Rng, odd: F64) -> Eye {
  Eye {
    x: edgy(edit rng, odd, 960.0, 1000.0, [1440.0, 2880.0, F32.nan()]),
    y: edgy(edit rng, odd, 540.0, 600.0, [810.0, 1620.0, F32.infinity()]),
    openness: edgy(edit rng, odd, 0.9, 0.5, [0.4, F32.nan()]),
  }
}

fn edgy(edit rng: random.Rng, odd: F64, center: F32, usual: F64, limits: [F32]) -> F32 {
  if not rng.chance(odd) { return center + between(edit rng, -usual, usual) }

  factors: [F32; 4] = [0.999_999, 1.0, 1.000_001, 1.1]
  away = limits[rng.below(limits.size)] * factors[rng.below(4)]
  if rng.chance(0.5) { center + away } else { center - away }
}

test "a list that's shared among threads comes back in order" {
  list = List.filled_by(threads.min_samples + 21, i => {
    Sample { left: Eye { x: F32(i % 1900), y: F32(i / 1900) }, right: Eye.lost(), head: seated }
  })

  found = correct_batch(Mapper(Correction.identity(), full_hd), Samples.of(list))
  expect found.size == list.size
  for i in 0..list.size { expect found.at(i) == position_at(i % 1900, i / 1900, :left) }
}

fn uncorrected(left: Eye, right: Eye, head: Head = seated) -> Position? {
  correct_one(Mapper(Correction.identity(), full_hd), Sample { left, right, head })
}

test "two eyes are averaged, and rounded to the nearest pixel" {
  expect uncorrected(Eye { x: 100.0, y: 200.0 }, Eye { x: 111.4, y: 220.6 })
    == position_at(106, 210, :both)
}

test "a blinking or lost eye is masked" {
  good = Eye { x: 100.0, y: 200.0 }
  bad = each(Eye.lost(), Eye { x: 500.0, y: 900.0, openness: 0.3 }, Eye { x: F32.nan(), y: 1.0 })
  expect uncorrected(good, bad) == position_at(100, 200, :left)
  expect uncorrected(bad, good) == position_at(100, 200, :right)
  expect uncorrected(bad, bad) is none
}

test "a lost head yields no position" {
  good = Eye { x: 100.0, y: 200.0 }
  expect uncorrected(good, good, Head { ..seated, z: F32.nan() }) is none
}

test "a look past an edge gives that edge" {
  expect uncorrected(Eye { x: -40.0, y: 1079.6 }, Eye.lost()) == position_at(0, 1079, :left)
  expect uncorrected(Eye { x: 1920.0, y: -0.6 }, Eye.lost()) == position_at(1919, 0, :left)
}

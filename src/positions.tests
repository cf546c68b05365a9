import random
import ./samples { Eye, Head }

const full_hd = Screen { width: 1920, height: 1080 }
const seated = Head { x: 0.0, y: 0.0, z: 600.0 }

// The plain version takes one sample at a time, in F64. It calls nothing of the package's, and
// writes out its own limits.
fn plain_position(fit: Correction, size: Screen, sample: Sample) -> Position? {
  if not [sample.head.x, sample.head.y, sample.head.z].all(n => -1e4 <= n <= 1e4) { return none }

  left = plain_eye(fit.left, size, sample.left, sample.head)
  right = plain_eye(fit.right, size, sample.right, sample.head)
  (x, y, eyes) = match (left, right) {
    (some(l), some(r)) => ((l.0 + r.0) / 2.0, (l.1 + r.1) / 2.0, Eyes.both)
    (some(l), none) => (l.0, l.1, Eyes.left)
    (none, some(r)) => (r.0, r.1, Eyes.right)
    (none, none) => return none
  }

  Position { pixel: Pixel { x: plain_pixel(x, size.width), y: plain_pixel(y, size.height) }, eyes }
}

fn plain_pixel(at: F64, side: Int) -> Int {
  (at.round().to_int() else panic("a valid eye gives a finite position")).clamp(0, side - 1)
}

fn plain_eye(fit: EyeCorrection, size: Screen, eye: Eye, head: Head) -> (F64, F64)? {
  (width, height) = (F64(size.width), F64(size.height))
  var x = F64(eye.x), y = F64(eye.y)
  if not (eye.openness >= 0.5 and -width <= x <= 2.0 * width and -height <= y <= 2.0 * height) {
    return none
  }

  u = (2.0 * x / width - 1.0).clamp(-1.5, 1.5)
  v = (2.0 * y / height - 1.0).clamp(-1.5, 1.5)
  a = ((F64(head.x) - F64(fit.rest.x)) / 100.0).clamp(-3.0, 3.0)
  b = ((F64(head.y) - F64(fit.rest.y)) / 100.0).clamp(-3.0, 3.0)
  c = ((F64(head.z) - F64(fit.rest.z)) / 100.0).clamp(-3.0, 3.0)
  r = u * u + v * v
  terms = [
    1.0,
    u,
    v,
    a,
    b,
    c,
    u * c,
    v * c,
    u * r,
    v * r,
    u * u,
    u * v,
    v * v,
    u * u * v,
    u * v * v,
  ]
  for i, term in terms {
    x += F64(fit.x[i]) * term
    y += F64(fit.y[i]) * term
  }

  (x, y)
}

fn agrees(fast: Position?, plain: Position?) -> Bool {
  match (fast, plain) {
    (some(f), some(p)) =>
      f.eyes == p.eyes and (f.pixel.x - p.pixel.x).abs() <= 1 and (f.pixel.y - p.pixel.y).abs() <= 1
    else => fast == plain
  }
}

fn check_against_plain(fit: Correction, size: Screen, list: [Sample]) {
  positions = correct(fit, size, Samples.of(list))
  expect positions.size == list.size
  for i, sample in list {
    expect agrees(positions.at(i), plain_position(fit, size, sample))
    expect positions.at(i) == correct_one(fit, size, sample)
    if positions.at(i) is some(position) { expect size.has(position.pixel) }
  }
}

test "any floats at all give the plain answer" (fit: Correction, size: Screen, list: List<Sample>) {
  check_against_plain(fit, size, list)
}

fn between(edit rng: random.Rng, low: F64, high: F64) -> F32 {
  F32(low + (high - low) * rng.float())
}

fn any_head(edit rng: random.Rng) -> Head {
  Head {
    x: between(edit rng, -200.0, 200.0),
    y: between(edit rng, -200.0, 200.0),
    z: between(edit rng, 400.0, 800.0),
  }
}

fn any_eye(edit rng: random.Rng, size: Screen) -> Eye {
  Eye {
    x: if rng.chance(0.05) { F32.nan() } else { between(edit rng, -0.4, 1.4) * F32(size.width) },
    y: if rng.chance(0.05) { -1e9 } else { between(edit rng, -0.4, 1.4) * F32(size.height) },
    openness: between(edit rng, 0.4, 1.0),
  }
}

fn any_fit(edit rng: random.Rng, largest: F64) -> EyeCorrection {
  var fit = EyeCorrection { ..Correction.identity().left, rest: any_head(edit rng) }
  for i in 0..correction.term_count {
    fit.x[i] = between(edit rng, -largest, largest)
    fit.y[i] = between(edit rng, -largest, largest)
  }

  fit
}

// Generated floats seldom land on the screen, so this one aims at it. The largest weights on the
// largest screen are where rounding is worst.
test "samples near the screen give the plain answer" (seed: u32, count: u8) {
  (size, largest) = each((full_hd, 100.0), (Screen { width: 32_768, height: 32_767 }, 16_384.0))
  var rng = random.new(seed), list = List<Sample>()
  fit = Correction { left: any_fit(edit rng, largest), right: any_fit(edit rng, largest) }
  for _ in 0..count {
    (left, right) = (any_eye(edit rng, size), any_eye(edit rng, size))
    list.push(Sample { left, right, head: any_head(edit rng) })
  }

  check_against_plain(fit, size, list)
}

fn uncorrected(left: Eye, right: Eye, head: Head = seated) -> Position? {
  correct_one(Correction.identity(), full_hd, Sample { left, right, head })
}

fn at(x: Int, y: Int, eyes: Eyes) -> Position { Position { pixel: Pixel { x, y }, eyes } }

test "two eyes are averaged, and rounded to the nearest pixel" {
  expect uncorrected(Eye { x: 100.0, y: 200.0 }, Eye { x: 111.4, y: 220.6 }) == at(106, 210, :both)
}

test "a blinking or lost eye is masked" {
  good = Eye { x: 100.0, y: 200.0 }
  bad = each(Eye.lost(), Eye { x: 500.0, y: 900.0, openness: 0.3 }, Eye { x: F32.nan(), y: 1.0 })
  expect uncorrected(good, bad) == at(100, 200, :left)
  expect uncorrected(bad, good) == at(100, 200, :right)
  expect uncorrected(bad, bad) is none
}

test "a lost head yields no position" {
  good = Eye { x: 100.0, y: 200.0 }
  expect uncorrected(good, good, Head { ..seated, z: F32.nan() }) is none
}

test "a look past an edge gives that edge" {
  expect uncorrected(Eye { x: -40.0, y: 1079.6 }, Eye.lost()) == at(0, 1079, :left)
  expect uncorrected(Eye { x: 1920.0, y: -0.6 }, Eye.lost()) == at(1919, 0, :left)
}

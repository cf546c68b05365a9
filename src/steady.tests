import random
import ./samples { Eye, Head }

const full_hd = Screen { width: 1920, height: 1080 }

// The plain version sorts to find each median. It returns the indexes that are picked.
fn plain_pick(
  list: [Sample],
  size: Screen,
  eye_of: fn(Sample) -> Eye,
  other_of: fn(Sample) -> Eye,
) -> List<Int> {
  valid = List
    .filled_by(list.size, i => i)
    .filter(i => eye_of(list[i]).is_valid(size) and list[i].head.is_valid())
  others = list.count(sample => other_of(sample).is_valid(size) and sample.head.is_valid())
  if valid.size <= others / 10 { return [] }

  x = plain_median(valid.map(i => eye_of(list[i]).x))
  y = plain_median(valid.map(i => eye_of(list[i]).y))
  distances = list.map(sample => (eye_of(sample).x - x).hypot(eye_of(sample).y - y))
  limit = 4.0 * plain_median(valid.map(i => distances[i]))
  valid.filter(i => distances[i] <= limit)
}

fn plain_median(numbers: [F32]) -> F32 { numbers.sorted_by(n => n)[numbers.size / 2] }

fn indexes(picks: Picks) -> List<Int> {
  found = List
    .filled_by(picks.masks.size * 16, i => i)
    .filter(i => (picks.masks[i / 16] >> (i % 16)) & 1 == 1)
  expect picks.count == found.size
  found
}

fn check_against_plain(list: [Sample], size: Screen) {
  (left, right) = pick(list, size)
  expect indexes(left) == plain_pick(list, size, sample => sample.left, sample => sample.right)
  expect indexes(right) == plain_pick(list, size, sample => sample.right, sample => sample.left)
}

test "any floats at all give the plain picks" (list: List<Sample>, size: Screen) {
  check_against_plain(list, size)
}

// Readings are rounded to `step`, so that there are ties, and lie on both sides of zero.
fn scattered(edit rng: random.Rng, step: F64) -> Eye {
  spread = if rng.chance(0.1) { 60.0 } else { 6.0 }
  Eye {
    x: if rng.chance(0.05) {
      F32.nan()
    } else {
      F32((spread * rng.normal() / step).round() * step)
    },
    y: F32(500.0 + (spread * rng.normal() / step).round() * step),
    openness: F32(0.4 + rng.float()),
  }
}

test "looks with strays, ties and gaps give the plain picks" (seed: u32, count: u8) {
  step = each(0.001, 1.0, 30.0)
  var rng = random.new(seed)
  list = List.filled_by(count, _ => Sample {
    left: scattered(edit rng, step),
    right: scattered(edit rng, step),
    head: Head { x: 0.0, y: 0.0, z: if rng.chance(0.05) { 1e8 } else { 600.0 } },
  })

  check_against_plain(list, full_hd)
}

test "looks in which one eye is seldom valid give the plain picks" (seed: u32, count: u8) {
  (left_share, right_share) = each((0.1, 1.0), (1.0, 0.1))
  var rng = random.new(seed)
  list = List.filled_by(count, _ => Sample {
    left: if rng.chance(left_share) { scattered(edit rng, 1.0) } else { Eye.lost() },
    right: if rng.chance(right_share) { scattered(edit rng, 1.0) } else { Eye.lost() },
    head: Head { x: 0.0, y: 0.0, z: if rng.chance(0.3) { 1e8 } else { 600.0 } },
  })

  check_against_plain(list, full_hd)
}

// Picks the readings of a look that are fit to calibrate with. steady.tests has the plain version.

part proofs/steady

import masks
import cpu/simd512
import ./ranks { absent }
import ./samples { Block, Eye, EyeRows, Head, HeadRows, Sample, lanes }
import ./screen { Screen }
import ./targets { EyeSide }
import ./specs/plain
import ./specs/recorded

// A set of one look's samples. Bit k of `masks[i]` stands for the sample at `16 * i + k`.
pub data Picks { masks: List<u16>, count: Size }

const no_picks = Picks { masks: [], count: 0 }

// Returns the left eye's steady readings and the right eye's.
pub simd fn pick(list: [Sample], screen: Screen) -> (Picks, Picks) {
  // An eye has a steady reading just if the look saw it, and a look with a valid sample saw one.
  claim (result.0.count > 0) == recorded.sees(list, :left, screen)
  claim (result.1.count > 0) == recorded.sees(list, :right, screen)
  claim (result.0.count > 0 or result.1.count > 0) == recorded.has_valid(list, screen)

  simd512.enable()
  var left = Readings.blank(list.size), right = Readings.blank(list.size)
  for start in 0..list.size by lanes {
    invariant every i in 0..min(start, list.size) {
      are_keys(left.x[i], left.y[i], list[i].left, list[i].head, screen)
        and are_keys(right.x[i], right.y[i], list[i].right, list[i].head, screen)
    }

    samples.prefetch_after(list, start)
    block = Block.of(list[start..])
    left.put(start, block.left, block.head, screen)
    right.put(start, block.right, block.head, screen)

    prove every i in 0..min(start + lanes, list.size) {
      are_keys(left.x[i], left.y[i], list[i].left, list[i].head, screen)
        and are_keys(right.x[i], right.y[i], list[i].right, list[i].head, screen)
    }
  }

  size = list.size
  (lefts, rights) = (left.count_valid(size), right.count_valid(size))
  proof counts_readings(left.x[..size], list, :left, screen)
  proof counts_readings(right.x[..size], list, :right, screen)
  of_left = if is_seen(lefts, rights) { left.steady(size, lefts) } else { no_picks }
  of_right = if is_seen(rights, lefts) { right.steady(size, rights) } else { no_picks }
  (of_left, of_right)
}

// Whether an eye with this many valid readings counts in a look. If the tracker has all but lost
// it, its few readings may all be strays, and there are no others to tell them by.
fn is_seen(valid: Size, other_eye: Size) -> Bool { 10 * valid > other_eye }

// One eye's readings in whole blocks, as keys that sort like the numbers. Invalid ones are absent.
type Readings { x: List<u32>, y: List<u32> } where x.size == y.size

fn Readings.blank(size: Size) -> Readings {
  Readings { x: List.filled(size.round_up(lanes), 0), y: List.filled(size.round_up(lanes), 0) }
}

inline fn Readings.put(edit self, start: Size, eye: EyeRows, head: HeadRows, screen: Screen) {
  require start + lanes <= @x.size

  claim @x.size == old @x.size
  claim every i in 0..start { @x[i] == (old @x)[i] and @y[i] == (old @y)[i] }
  claim every i in start..start + lanes {
    are_keys(@x[i], @y[i], eye.at(i - start), head.at(i - start), screen)
  }

  var x = [absent; lanes], y = [absent; lanes]
  for k in 0..lanes {
    invariant every j in 0..k { are_keys(x[j], y[j], eye.at(j), head.at(j), screen) }

    is_valid = eye.at(k).is_valid(screen) & head.at(k).is_valid()
    x[k] = if is_valid { eye.x[k].ordered_bits() } else { absent }
    y[k] = if is_valid { eye.y[k].ordered_bits() } else { absent }
    proof key_is_in_reach(eye.x[k])
    proof key_is_in_reach(eye.y[k])
  }

  for k in 0..lanes { @x[start + k] = x[k] }
  for k in 0..lanes { @y[start + k] = y[k] }
}

// Only the first `size` readings are real.
inline fn Readings.count_valid(self, size: Size) -> Size { @x[..size].count(key => key != absent) }

// For normal noise, four times the median distance is nearly five standard deviations.
const stray_factor: F32 = 4.0

// Drops the readings that are far from the rest of their look, as when the eye glanced away or
// hadn't yet arrived. At least half are kept. Only the first `size` readings are real, and
// `valid` of those aren't absent.
simd fn Readings.steady(take self, size: Size, valid: Size) -> Picks {
  require 0 < valid <= size <= @x.size
  proved require valid == @x[..size].count(key => key != absent)
  proved require @x.size % lanes == 0, every i in 0..size { are_in_reach(@x[i], @y[i]) }

  claim result.count > 0

  simd512.enable()
  Readings { x, y } = take self
  var keys = x
  keys[size..].fill(absent)
  spec before = keys
  proof same_present(keys, y[..size])
  (middle_x, middle_y) = (upper_median(keys, valid), upper_median(y[..size], valid))

  // Each median is one of the readings, so no distance from it overflows.
  prove middle_x.abs() <= 1e5 and middle_y.abs() <= 1e5
  for i, edit key in keys {
    invariant every j in 0..i {
      if before[j] == absent { keys[j] == absent } else { is_distance(keys[j]) }
    }

    distance = (F32.from_ordered_bits(key) - middle_x).hypot(F32.from_ordered_bits(y[i]) - middle_y)
    proof distance_is_a_key(key, y[i], middle_x, middle_y)
    key = if key == absent { absent } else { distance.ordered_bits() }
  }

  proof same_present(before, keys)
  proof limit_is_no_less(ranks.nth(keys, valid / 2))
  picks_up_to(keys, (stray_factor * upper_median(keys, valid)).ordered_bits())
}

// The median of the `valid` keys that aren't absent, or the upper of two middles.
fn upper_median(keys: [u32], valid: Size) -> F32 {
  require 0 < valid <= keys.size
  proved require valid == keys.count(key => key != absent)

  claim ranks.nth(keys, valid / 2) != absent and keys.has(ranks.nth(keys, valid / 2))
  claim identical(result, F32.from_ordered_bits(ranks.nth(keys, valid / 2)))

  F32.from_ordered_bits(ranks.nth(keys, valid / 2))
}

inline fn picks_up_to(keys: [u32], limit: u32) -> Picks {
  claim if keys.size % lanes == 0 and (any key in keys { key <= limit }) { result.count > 0 }

  var picks = Picks { masks: List.filled(keys.size / lanes, 0), count: 0 }
  for i, edit mask in picks.masks {
    row = keys.chunk(i, lanes)
    mask = masks.bitmask_x16(k => row[k] <= limit)
    picks.count += mask.count_ones()
  }

  picks
}

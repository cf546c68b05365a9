// Picks the readings of a look that are fit to calibrate with. steady.tests has the plain version.

import masks
import cpu/simd512
import ./ranks { absent }
import ./samples { Block, EyeRows, HeadRows, Sample, lanes }
import ./screen { Screen }

// A set of one look's samples. Bit k of `masks[i]` stands for the sample at `16 * i + k`.
pub data Picks { masks: List<u16>, count: Size }

// Returns the left eye's steady readings and the right eye's.
pub simd fn pick(list: [Sample], screen: Screen) -> (Picks, Picks) {
  simd512.enable()
  var left = Readings.blank(list.size), right = Readings.blank(list.size)
  for start in 0..list.size by lanes {
    samples.prefetch_after(list, start)
    block = Block.of(list[start..])
    left.put(start, block.left, block.head, screen)
    right.put(start, block.right, block.head, screen)
  }

  (left.steady(list.size), right.steady(list.size))
}

// One eye's readings in whole blocks, as keys that sort like the numbers. Invalid ones are absent.
type Readings { x: List<u32>, y: List<u32> } where x.size == y.size

fn Readings.blank(size: Size) -> Readings {
  Readings { x: List.filled(size.round_up(lanes), 0), y: List.filled(size.round_up(lanes), 0) }
}

inline fn Readings.put(edit self, start: Size, eye: EyeRows, head: HeadRows, screen: Screen) {
  require start + lanes <= @x.size

  var x = [absent; lanes], y = [absent; lanes]
  for k in 0..lanes {
    is_valid = eye.at(k).is_valid(screen) & head.at(k).is_valid()
    x[k] = if is_valid { eye.x[k].ordered_bits() } else { absent }
    y[k] = if is_valid { eye.y[k].ordered_bits() } else { absent }
  }

  for k in 0..lanes { @x[start + k] = x[k] }
  for k in 0..lanes { @y[start + k] = y[k] }
}

// For normal noise, four times the median distance is nearly five standard deviations.
const stray_factor: F32 = 4.0

// Drops the readings that are far from the rest of their look, as when the eye glanced away or
// hadn't yet arrived. At least half are kept. Only the first `size` readings are real.
simd fn Readings.steady(take self, size: Size) -> Picks {
  require size <= @x.size

  simd512.enable()
  Readings { x, y } = take self
  var keys = x
  keys[size..].fill(absent)
  valid = keys.count(key => key != absent)
  if valid == 0 {
    return Picks { masks: List.filled(keys.size / lanes, 0), count: 0 }
  }

  (middle_x, middle_y) = (median(keys, valid), median(y[..size], valid))
  for i, edit key in keys {
    distance = (F32.from_ordered_bits(key) - middle_x).hypot(F32.from_ordered_bits(y[i]) - middle_y)
    key = if key == absent { absent } else { distance.ordered_bits() }
  }

  picks_up_to(keys, (stray_factor * median(keys, valid)).ordered_bits())
}

fn median(keys: [u32], valid: Size) -> F32 {
  require 0 < valid <= keys.size

  F32.from_ordered_bits(ranks.nth(keys, valid / 2))
}

inline fn picks_up_to(keys: [u32], limit: u32) -> Picks {
  var picks = Picks { masks: List.filled(keys.size / lanes, 0), count: 0 }
  for i, edit mask in picks.masks {
    row = keys.chunk(i, lanes)
    mask = masks.bitmask_x16(k => row[k] <= limit)
    picks.count += mask.count_ones()
  }

  picks
}

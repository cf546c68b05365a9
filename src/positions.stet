// Applies a correction to samples, 16 at a time. positions.tests has the plain version.

import cpu/simd512
import ./correction { Correction, EyeCorrection, Weights }
import ./mapper { Mapper }
import ./samples { Block, EyeRows, HeadRows, Row, Sample, Samples, lanes }
import ./screen { Pixel, Screen }
import ./single { Found, Used }

// Which eyes a position came from. One eye is less steady than two.
pub type Eyes = left | right | both
pub data Position { pixel: Pixel, eyes: Eyes }

// The result for one block. `left` and `right` are 1 where that eye was used, and 0 elsewhere.
data PositionRows { x: [u16; lanes], y: [u16; lanes], left: [u8; lanes], right: [u8; lanes] }

// One answer for each sample, in the samples' order.
pub type Positions { blocks: List<PositionRows>, pub readonly size: Size }
  where blocks.size == (size + lanes - 1) / lanes

// Returns none if that sample yielded no position.
pub fn Positions.at(self, index: Int) -> Position? {
  require 0 <= index < @size

  @blocks[index / lanes].at(index % lanes)
}

fn PositionRows.at(self, lane: Int) -> Position? {
  require 0 <= lane < lanes

  eyes: Eyes = match (@left[lane] != 0, @right[lane] != 0) {
    (true, true) => :both
    (true, false) => :left
    (false, true) => :right
    (false, false) => return none
  }

  Position { pixel: Pixel { x: @x[lane], y: @y[lane] }, eyes }
}

// What a caller is promised. There's a position exactly when the head and at least one eye are
// valid, it names just the valid eyes, and it's on the screen.
pub spec fn is_answer(answer: Position?, sample: Sample, screen: Screen) -> Bool {
  has_left = sample.head.is_valid() and sample.left.is_valid(screen)
  has_right = sample.head.is_valid() and sample.right.is_valid(screen)
  Position { pixel, eyes } = answer else return not has_left and not has_right
  0 <= pixel.x < screen.width
    and 0 <= pixel.y < screen.height
    and has_left == (eyes != :right)
    and has_right == (eyes != :left)
}

pub simd fn correct(correction: Correction, screen: Screen, batch: Samples) -> Positions {
  claim result.size == batch.size
  claim every i in 0..batch.size { is_answer(result.at(i), batch.at(i), screen) }

  simd512.enable()
  var blocks = List<PositionRows>()
  blocks.reserve(batch.blocks.size)
  for block in batch.blocks { blocks.push(correct_block(correction, screen, block)) }
  Positions { blocks, size: batch.size }
}

// Gives the same answer as `correct`, without using the heap.
pub inline fn correct_one(mapper: Mapper, sample: Sample) -> Position? {
  tested claim is_answer(result, sample, mapper.screen)
  claim never allocates

  Found { pixel, used } = single.find(mapper, sample)
  position_of(pixel[0], pixel[1], used)
}

inline fn position_of(x: Int, y: Int, used: Used) -> Position? {
  if used == 0 { none } else { Position { pixel: Pixel { x, y }, eyes: Eyes.all[used - 1] } }
}

// Each loop here and below is a few vector instructions. Both eyes are always worked out, even from
// NaNs, and the masks then choose between them.
inline fn correct_block(correction: Correction, screen: Screen, block: Block) -> PositionRows {
  claim every k in 0..lanes { is_answer(result.at(k), block.at(k), screen) }

  use_left = usable(block.left, block.head, screen)
  use_right = usable(block.right, block.head, screen)
  (left_x, left_y) = correct_eye(correction.left, screen, block.left, block.head)
  (right_x, right_y) = correct_eye(correction.right, screen, block.right, block.head)

  PositionRows {
    x: to_pixels(blend(left_x, use_left, right_x, use_right), screen.width),
    y: to_pixels(blend(left_y, use_left, right_y, use_right), screen.height),
    left: to_bytes(use_left),
    right: to_bytes(use_right),
  }
}

type Mask = [u32; lanes]

inline fn usable(eye: EyeRows, head: HeadRows, screen: Screen) -> Mask {
  claim every k in 0..lanes {
    result[k] == Int(eye.at(k).is_valid(screen) and head.at(k).is_valid())
  }

  var mask = [u32(0); lanes]
  for k in 0..lanes {
    mask[k] = if eye.at(k).is_valid(screen) & head.at(k).is_valid() { 1 } else { 0 }
  }

  mask
}

inline fn to_bytes(mask: Mask) -> [u8; lanes] {
  var bytes = [u8(0); lanes]
  for k in 0..lanes { bytes[k] = u8.wrap(mask[k]) }
  bytes
}

// The variables of correction.stet's terms.
data Variables { u: Row, v: Row, r: Row, a: Row, b: Row, c: Row }

inline fn correct_eye(
  fit: EyeCorrection,
  screen: Screen,
  eye: EyeRows,
  head: HeadRows,
) -> (Row, Row) {
  half_width = F32(screen.width) / 2.0
  half_height = F32(screen.height) / 2.0
  u = scaled(eye.x, half_width, half_width, correction.reading_limit)
  v = scaled(eye.y, half_height, half_height, correction.reading_limit)
  var r = u
  for k in 0..lanes { r[k] = u[k].mul_add(u[k], v[k] * v[k]) }
  variables = Variables {
    u,
    v,
    r,
    a: scaled(head.x, fit.rest.x, correction.head_unit_millimeters, correction.head_limit),
    b: scaled(head.y, fit.rest.y, correction.head_unit_millimeters, correction.head_limit),
    c: scaled(head.z, fit.rest.z, correction.head_unit_millimeters, correction.head_limit),
  }

  (moved(eye.x, fit.x, variables), moved(eye.y, fit.y, variables))
}

inline fn scaled(row: Row, center: F32, unit: F32, limit: F32) -> Row {
  scale = 1.0 / unit
  var out = row
  for k in 0..lanes {
    value = (row[k] - center) * scale
    capped = if value < limit { value } else { limit }
    out[k] = if capped > -limit { capped } else { -limit }
  }

  out
}

// Adds the weighted terms to each reading, by Horner's rule.
inline fn moved(readings: Row, w: Weights, variables: Variables) -> Row {
  Variables { u, v, r, a, b, c } = variables
  var by_u = readings, by_v = readings, out = readings
  for k in 0..lanes {
    by_uu = w[13].mul_add(v[k], w[10])
    by_u[k] = by_uu.mul_add(u[k], w[11].mul_add(v[k], w[8].mul_add(r[k], w[6].mul_add(c[k], w[1]))))
  }

  for k in 0..lanes {
    by_vv = w[14].mul_add(u[k], w[12])
    by_v[k] = by_vv.mul_add(v[k], w[9].mul_add(r[k], w[7].mul_add(c[k], w[2])))
  }

  for k in 0..lanes {
    by_head = w[5].mul_add(c[k], w[4].mul_add(b[k], w[3].mul_add(a[k], readings[k] + w[0])))
    out[k] = by_u[k].mul_add(u[k], by_v[k].mul_add(v[k], by_head))
  }

  out
}

// Averages the eyes. A valid eye stands in for one that isn't.
inline fn blend(left: Row, use_left: Mask, right: Row, use_right: Mask) -> Row {
  var out = left
  for k in 0..lanes {
    first = if use_left[k] != 0 { left[k] } else { right[k] }
    second = if use_right[k] != 0 { right[k] } else { left[k] }
    out[k] = (first + second) * 0.5
  }

  out
}

// Rounds to the nearest pixel that's on the screen, so that a look just past an edge reaches it.
inline fn to_pixels(row: Row, side: screen.Side) -> [u16; lanes] {
  claim every k in 0..lanes { result[k] < side }

  last = i32(side - 1)
  var pixels = [u16(0); lanes]
  for k in 0..lanes {
    // AVX2 only converts a whole row at once if the limits are constants.
    pixels[k] = u16(min(i32((row[k] + 0.5).to_int_clamped(0, screen.max_side)), last))
  }

  pixels
}

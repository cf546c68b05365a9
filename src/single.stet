// Corrects one sample, with both eyes' x and y side by side in one vector.

import ./correction { head_limit, reading_limit }
import ./mapper { Lanes, Mapper, Quad, Variables, limited, moved, per_head_unit, to_pixel }
import ./samples { Sample, min_openness }

// 1 if the left eye was used, plus 2 if the right was.
pub type Used = Int where 0 <= it <= 3

// The pixel is in the first two lanes. Returning a whole vector is faster than taking it apart.
pub data Found { pixel: [i32; 4], used: Used }

pub inline fn find(mapper: Mapper, sample: Sample) -> Found {
  find_near(mapper, sample) else find_far(mapper, sample)
}

// Returns none if the sample isn't near.
simd fn find_near(mapper: Mapper, sample: Sample) -> Found? {
  Sample { left, right, head } = sample
  Lanes { centers, scales, rest, near_head, .. } = mapper.lanes

  // Blending pairs like this takes fewer shuffles than writing each vector out.
  xs: Quad = [left.x, left.x, right.x, right.x]
  ys: Quad = [left.y, left.y, right.y, right.y]
  head_xz = [head.x, head.x, head.z, head.z]
  var readings = [F32(0); 4], uv = [F32(0); 4], abc = [F32(0); 4], near_lanes: u32 = 0
  for k in 0..4 {
    readings[k] = if k & 1 == 0 { xs[k] } else { ys[k] }
  }

  for k in 0..4 { uv[k] = (readings[k] - centers[k]) * scales[k] }
  for k in 0..4 {
    abc[k] = ((if k == 1 { head.y } else { head_xz[k] }) - rest[k]) * per_head_unit
  }

  for k in 0..4 {
    is_near = (uv[k].abs() <= reading_limit) & (abc[k].abs() <= near_head[k])
    near_lanes |= if is_near { u32(1) << k } else { 0 }
  }

  if near_lanes != 0xf { return none }

  openness: Quad = [left.openness, left.openness, right.openness, right.openness]
  var out = [F32(0); 4]
  for k in 0..4 {
    variables = Variables { u: uv[k & 2], v: uv[k | 1], a: abc[0], b: abc[1], c: abc[2] }
    out[k] = moved(readings[k], variables, term => mapper.lanes.weights[term][k])
  }

  blend(mapper, out, openness)
}

// This works for any sample at all.
simd fn find_far(mapper: Mapper, sample: Sample) -> Found {
  Sample { left, right, head } = sample
  if not head.is_valid() { return Found { pixel: [0; 4], used: 0 } }

  left_openness: F32 = if left.is_valid(mapper.screen) { 1.0 } else { 0.0 }
  right_openness: F32 = if right.is_valid(mapper.screen) { 1.0 } else { 0.0 }
  var uv = [F32(0); 4], out = [F32(0); 4]
  Lanes { centers, scales, .. } = mapper.lanes
  readings: Quad = [left.x, left.y, right.x, right.y]
  for k in 0..4 {
    uv[k] = limited((readings[k] - centers[k]) * scales[k], reading_limit)
  }

  for k in 0..4 {
    rest = if k < 2 { mapper.fit.left.rest } else { mapper.fit.right.rest }
    variables = Variables {
      u: uv[k & 2],
      v: uv[k | 1],
      a: limited((head.x - rest.x) * per_head_unit, head_limit),
      b: limited((head.y - rest.y) * per_head_unit, head_limit),
      c: limited((head.z - rest.z) * per_head_unit, head_limit),
    }

    out[k] = moved(readings[k], variables, term => mapper.lanes.weights[term][k])
  }

  blend(mapper, out, [left_openness, left_openness, right_openness, right_openness])
}

// Each eye's share of the position, by `Used`.
const shares: [Quad; 4] = [[1.0; 4], [1.0; 4], [1.0; 4], [0.5; 4]]

// Averages the open eyes. Which ones those are is hard to predict, so this has no branch.
inline fn blend(mapper: Mapper, out: Quad, openness: Quad) -> Found {
  var open_lanes: u32 = 0, kept = [F32(0); 4], pixel = [i32(0); 4]
  for k in 0..4 {
    open_lanes |= if openness[k] >= min_openness { u32(1) << k } else { 0 }
  }

  used = Int((open_lanes >> 1) & 3)
  for k in 0..4 {
    kept[k] = if openness[k] >= min_openness { out[k] } else { 0.0 }
  }

  for k in 0..4 {
    pixel[k] = to_pixel(kept[k] + kept[k ^ 2], shares[used][k], mapper.lanes.last[k])
  }

  Found { pixel, used }
}

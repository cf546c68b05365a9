// Corrects one sample, with both eyes' x and y side by side in one vector.

import ./correction { head_limit, reading_limit }
import ./eye_bits { EyeBits }
import ./mapper {
  Lanes, Mapper, Quad, Variables, limited, moved, near_reading, near_rest, per_head_unit, to_pixel,
}
import ./positions { Eyes, Position }
import ./samples { Sample, min_openness }
import ./specs/exact

// The pixel is in the first two lanes. Returning a whole vector is faster than taking it apart.
pub data Found { pixel: [i32; 4], used: EyeBits }

// Whether these numbers stand for this position, or for none.
pub spec fn stands_for(x: Int, y: Int, used: EyeBits, position: Position?) -> Bool {
  Position { pixel, eyes } = position else return used == eye_bits.neither
  x == pixel.x and y == pixel.y and eye_bits.meaning(used) == eyes
}

pub spec fn Found.is_for(self, mapper: Mapper, sample: Sample) -> Bool {
  0 <= @pixel[0] < 32_768
    and 0 <= @pixel[1] < 32_768
    and stands_for(@pixel[0], @pixel[1], @used, exact.position(mapper.fit, mapper.screen, sample))
}

// Whether `out` has each eye's corrected x and y.
spec fn are_corrected(out: Quad, mapper: Mapper, sample: Sample) -> Bool {
  left = exact.corrected(mapper.fit.left, mapper.screen, sample.left, sample.head)
  right = exact.corrected(mapper.fit.right, mapper.screen, sample.right, sample.head)
  identical(out[0], left.0)
    and identical(out[1], left.1)
    and identical(out[2], right.0)
    and identical(out[3], right.1)
}

pub inline fn find(mapper: Mapper, sample: Sample) -> Found {
  claim result.is_for(mapper, sample)

  find_near(mapper, sample) else find_far(mapper, sample)
}

// Returns none if the sample isn't near.
simd fn find_near(mapper: Mapper, sample: Sample) -> Found? {
  claim if result is some(found) { found.is_for(mapper, sample) }

  Sample { left, right, head } = sample
  Lanes { centers, scales, rest, near_head, .. } = mapper.lanes

  // Blending pairs like this takes fewer shuffles than writing each vector out.
  xs: Quad = [left.x, left.x, right.x, right.x]
  ys: Quad = [left.y, left.y, right.y, right.y]
  head_xz = [head.x, head.x, head.z, head.z]
  var readings = [F32(0); 4], uv = [F32(0); 4], abc = [F32(0); 4], near_lanes: u32 = 0
  for k in 0..4 {
    readings[k] = if k & 1 == 0 { xs[k] } else { ys[k] }
  }

  for k in 0..4 { uv[k] = (readings[k] - centers[k]) * scales[k] }
  for k in 0..4 {
    abc[k] = ((if k == 1 { head.y } else { head_xz[k] }) - rest[k]) * per_head_unit
  }

  for k in 0..4 {
    is_near = (uv[k].abs() <= reading_limit) & (abc[k].abs() <= near_head[k])
    near_lanes |= if is_near { u32(1) << k } else { 0 }
  }

  if near_lanes != 0xf { return none }

  prove every k in 0..4 {
    uv[k].abs() <= reading_limit and abc[k].abs() <= near_head[k]
  }

  proof near_reading(left.x, mapper.screen.width, uv[0])
  proof near_reading(left.y, mapper.screen.height, uv[1])
  proof near_reading(right.x, mapper.screen.width, uv[2])
  proof near_reading(right.y, mapper.screen.height, uv[3])
  proof near_rest(head.x, rest[0], abc[0])
  proof near_rest(head.y, rest[1], abc[1])
  proof near_rest(head.z, rest[2], abc[2])

  openness: Quad = [left.openness, left.openness, right.openness, right.openness]
  var out = [F32(0); 4]
  for k in 0..4 {
    variables = Variables { u: uv[k & 2], v: uv[k | 1], a: abc[0], b: abc[1], c: abc[2] }
    out[k] = moved(readings[k], variables, term => mapper.lanes.weights[term][k])
  }

  blend(mapper, out, without_unfitted(mapper, openness))
}

// This works for any sample at all.
simd fn find_far(mapper: Mapper, sample: Sample) -> Found {
  claim result.is_for(mapper, sample)

  Sample { left, right, head } = sample
  if not head.is_valid() { return Found { pixel: [0; 4], used: eye_bits.neither } }

  left_openness: F32 = if left.is_valid(mapper.screen) { 1.0 } else { 0.0 }
  right_openness: F32 = if right.is_valid(mapper.screen) { 1.0 } else { 0.0 }
  var uv = [F32(0); 4], out = [F32(0); 4]
  Lanes { centers, scales, .. } = mapper.lanes
  readings: Quad = [left.x, left.y, right.x, right.y]
  for k in 0..4 {
    uv[k] = limited((readings[k] - centers[k]) * scales[k], reading_limit)
  }

  for k in 0..4 {
    rest = if k < 2 { mapper.fit.left.rest } else { mapper.fit.right.rest }
    variables = Variables {
      u: uv[k & 2],
      v: uv[k | 1],
      a: limited((head.x - rest.x) * per_head_unit, head_limit),
      b: limited((head.y - rest.y) * per_head_unit, head_limit),
      c: limited((head.z - rest.z) * per_head_unit, head_limit),
    }

    out[k] = moved(readings[k], variables, term => mapper.lanes.weights[term][k])
  }

  prove are_corrected(out, mapper, sample)
  openness = [left_openness, left_openness, right_openness, right_openness]
  blend(mapper, out, without_unfitted(mapper, openness))
}

// An eye that isn't fitted counts as shut while the fitted one is open. The branch goes the same
// way for every sample, and costs less than masking them all.
inline fn without_unfitted(mapper: Mapper, openness: Quad) -> Quad {
  of_both = mapper.lanes.of_both
  if of_both == eye_bits.both { return openness }

  var shown = openness
  for k in 0..4 {
    is_unfitted = i32(of_both) == if k < 2 { eye_bits.right } else { eye_bits.left }
    shown[k] = if is_unfitted & (openness[k ^ 2] >= min_openness) { 0.0 } else { openness[k] }
  }

  shown
}

// Each eye's share of the position, by its `EyeBits`. It's only a half if both are used.
const shares: [Quad; 4] = [[1.0; 4], [1.0; 4], [1.0; 4], [0.5; 4]]

// Averages the open eyes. Which ones those are is hard to predict, so this has no branch.
inline fn blend(mapper: Mapper, out: Quad, openness: Quad) -> Found {
  proved require identical(openness[0], openness[1]) and identical(openness[2], openness[3])
  claim 0 <= result.pixel[0] < 32_768 and 0 <= result.pixel[1] < 32_768
  claim eye_bits.are_for(result.used, openness[0] >= 0.5, openness[2] >= 0.5)
  claim every eyes: Eyes {
    if eye_bits.meaning(result.used) == eyes {
      result.pixel[0] == exact.pixel(eyes, out[0], out[2], mapper.screen.width)
        and result.pixel[1] == exact.pixel(eyes, out[1], out[3], mapper.screen.height)
    }
  }

  var open_lanes: u32 = 0, kept = [F32(0); 4], pixel = [i32(0); 4]
  for k in 0..4 {
    open_lanes |= if openness[k] >= min_openness { u32(1) << k } else { 0 }
  }

  // The middle lanes are the left eye's and the right's, in the order of their bits.
  used = Int((open_lanes >> 1) & eye_bits.both)
  for k in 0..4 {
    kept[k] = if openness[k] >= min_openness { out[k] } else { 0.0 }
  }

  for k in 0..4 {
    pixel[k] = to_pixel(kept[k] + kept[k ^ 2], shares[used][k], mapper.lanes.last[k])
  }

  Found { pixel, used }
}

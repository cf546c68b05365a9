// A correction moves each eye's reading by a weighted sum of 15 terms:
//
//     1 | u v | a b c uc vc | ur vr | uu uv vv | uuv uvv
//
// u and v are the reading, from -1 to 1 across the screen. a, b and c are how far the head is from
// its rest, in units of 10 cm. uc and vc are there because leaning back stretches the whole
// picture. r is uu + vv, so ur and vr catch a drift toward the corners with only two weights.

import ./positions { Eyes }
import ./samples { Head }

pub const term_count = 15

// a, b, c, uc and vc.
pub const head_terms: [Size; 5] = [3, 4, 5, 6, 7]
pub const head_unit_millimeters: F32 = 100.0

// c, and then uc with u, and vc with v.
pub const depth_term = 5
pub const stretch_terms: [(Size, Size); 2] = [(6, 1), (7, 2)]

// A polynomial runs wild outside the range that it was fitted on, and could fold a glance at the
// keyboard back onto the screen. So the terms stop changing at these limits.
pub const reading_limit: F32 = 1.5
pub const head_limit: F32 = 3.0

// With the limits above, this keeps F32's rounding errors under a pixel in all.
pub const max_weight: F32 = 16_384.0

// In pixels.
pub type Weight = F32 where it.abs() <= max_weight
pub type Weights = [Weight; term_count]

pub data EyeCorrection { rest: Head, x: Weights, y: Weights } where rest.is_valid()

pub data Correction {
  left: EyeCorrection,
  right: EyeCorrection,
  // The eyes that its calibration saw enough of. Any other has an earlier correction.
  fitted: Eyes?,
  // The right eye's weights for the head less the left's, as of when both were last fitted.
  head_gap: HeadWeights = [(0.0, 0.0); 5],
}

// An x and a y weight for each of `head_terms`.
pub type HeadWeights = [(F64, F64); 5]

// Leaves every reading where it is.
pub fn Correction.identity() -> Correction {
  zeros: Weights = [0.0; term_count]
  eye = EyeCorrection { rest: Head { x: 0.0, y: 0.0, z: 0.0 }, x: zeros, y: zeros }
  Correction { left: eye, right: eye, fitted: none }
}

// What's known of how the head drags the left eye, and the right. An eye that isn't fitted may have
// missed what was learned since, so it goes by the one that is.
pub fn Correction.known_head(self) -> (HeadWeights, HeadWeights) {
  (left, right) = (@left.head_weights(), @right.head_weights())
  match @fitted else :both {
    :left => (left, plus(left, 1.0, @head_gap))
    :right => (plus(right, -1.0, @head_gap), right)
    :both => (left, right)
  }
}

pub fn head_gap(left: EyeCorrection, right: EyeCorrection) -> HeadWeights {
  plus(right.head_weights(), -1.0, left.head_weights())
}

fn EyeCorrection.head_weights(self) -> HeadWeights {
  var weights: HeadWeights = [(0.0, 0.0); 5]
  for i, term in head_terms { weights[i] = (F64(@x[term]), F64(@y[term])) }
  weights
}

fn plus(start: HeadWeights, times: F64, other: HeadWeights) -> HeadWeights {
  var sum = start
  for i, (x, y) in other { sum[i] = (sum[i].0 + times * x, sum[i].1 + times * y) }
  sum
}

// Moves every position by (x, y), or as far as the limit on weights allows, and returns how far.
pub fn Correction.slide(edit self, x: Int, y: Int) -> (Int, Int) {
  (slide_axis(edit @left.x, edit @right.x, x), slide_axis(edit @left.y, edit @right.y, y))
}

fn slide_axis(edit left: Weights, edit right: Weights, wanted: Int) -> Int {
  room = (max_weight - max(left[0].abs(), right[0].abs()).ceil()).to_int()
    else panic("weights are finite")
  step = wanted.clamp(-room, room)
  left[0] += F32(step)
  right[0] += F32(step)
  step
}

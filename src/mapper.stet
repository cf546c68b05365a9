// A correction and a screen, laid out once for the vector code that applies them.

import ./correction { Correction, head_limit, head_unit_millimeters, term_count }
import ./eye_bits { EyeBits }
import ./samples { Eye, Head }
import ./screen { Screen, Side }
import ./specs/exact
import ./specs/plain

// One number for each of the left eye's x and y, and the right eye's x and y.
pub type Quad = [F32; 4]

pub const per_head_unit = 1.0 / head_unit_millimeters

pub type Mapper {
  pub readonly lanes: Lanes,
  pub readonly fit: Correction,
  pub readonly screen: Screen,
}
  claim identical(@lanes, lay_out(@fit, @screen))
  claim is_laid_out(@lanes, @fit, @screen)

pub fn Mapper.new(fit: Correction, screen: Screen) -> Mapper {
  claim identical(result.fit, fit) and result.screen == screen

  Mapper { fit, screen, lanes: lay_out(fit, screen) }
}

pub data Lanes {
  weights: [Quad; term_count],
  // correction.stet's u and v are `(reading - center) * scale`, until they meet their limit.
  centers: Quad,
  scales: Quad,
  // The last pixel on each axis.
  last: [i32; 4],
  // The left eye's place of rest, as x, y, z and z again.
  rest: [F32; 4],
  // A sample is *near* if u and v are within their limit, and a, b and c are within this. It then
  // needs no limiting, its head is valid and so is each open eye. That's true of almost every one.
  near_head: [F32; 4],
  // The eyes to use when both are valid.
  of_both: EyeBits,
}

// What the vector code's proofs rely on.
pub spec fn is_laid_out(lanes: Lanes, fit: Correction, screen: Screen) -> Bool {
  Correction { left, right, .. } = fit
  (x, y) = (F32(screen.width) / 2.0, F32(screen.height) / 2.0)
  (every i in 0..term_count {
    identical(lanes.weights[i][0], left.x[i])
      and identical(lanes.weights[i][1], left.y[i])
      and identical(lanes.weights[i][2], right.x[i])
      and identical(lanes.weights[i][3], right.y[i])
  })
    and (every k in 0..4 {
      identical(lanes.centers[k], if k % 2 == 0 { x } else { y })
        and identical(lanes.scales[k], if k % 2 == 0 { 1.0 / x } else { 1.0 / y })
        and lanes.last[k] == (if k % 2 == 0 { screen.width } else { screen.height }) - 1
        and (lanes.near_head[k] < 0.0 or (lanes.near_head[k] <= 3.0 and is_plain_rest(fit)))
    })
    and eye_bits.meaning(lanes.of_both) == (fit.fitted else :both)
    and identical(lanes.rest[0], left.rest.x)
    and identical(lanes.rest[1], left.rest.y)
    and identical(lanes.rest[2], left.rest.z)
}

pub spec fn is_plain_rest(fit: Correction) -> Bool {
  Head { x, y, z } = fit.left.rest
  identical(fit.left.rest, fit.right.rest)
    and x.abs() <= 9400.0
    and y.abs() <= 9400.0
    and z.abs() <= 9400.0
}

fn lay_out(fit: Correction, screen: Screen) -> Lanes {
  claim is_laid_out(result, fit, screen)

  Correction { left, right, .. } = fit
  var weights = [[F32(0); 4]; term_count]
  for i in 0..term_count { weights[i] = [left.x[i], left.y[i], right.x[i], right.y[i]] }

  (x, y) = (F32(screen.width) / 2.0, F32(screen.height) / 2.0)
  (last_x, last_y) = (i32(screen.width - 1), i32(screen.height - 1))
  Lanes {
    weights,
    centers: [x, y, x, y],
    scales: [1.0 / x, 1.0 / y, 1.0 / x, 1.0 / y],
    last: [last_x, last_y, last_x, last_y],
    rest: [left.rest.x, left.rest.y, left.rest.z, left.rest.z],
    near_head: [if has_plain_rest(fit) { head_limit } else { -1.0 }; 4],
    of_both: eye_bits.of(fit.fitted else :both),
  }
}

// A near reading is within reach, and needs no limiting.
pub proof fn near_reading(at: F32, side: Side, scaled: F32) {
  require identical(scaled, (at - F32(side) / 2.0) * (1.0 / (F32(side) / 2.0))), scaled.abs() <= 1.5

  claim -F32(side) <= at <= 2.0 * F32(side)
  claim identical(scaled, exact.across(at, side))
}

// A near head is valid on this axis, and needs no limiting.
pub proof fn near_rest(at: F32, rest: F32, scaled: F32) {
  require identical(scaled, (at - rest) * 0.01), scaled.abs() <= 3.0, rest.abs() <= 9400.0

  claim -1e4 <= at <= 1e4
  claim identical(scaled, exact.from_rest(at, rest))
}

// Whether the eyes have the same place of rest, and every head that's near it is valid. If not, no
// sample counts as near.
fn has_plain_rest(fit: Correction) -> Bool {
  claim if result { is_plain_rest(fit) }

  (rest, other) = (fit.left.rest, fit.right.rest)
  farthest = samples.max_head_millimeters - 2.0 * head_limit * head_unit_millimeters
  [(rest.x, other.x), (rest.y, other.y), (rest.z, other.z)].all(
    ((at, same)) => at.bits() == same.bits() and at.abs() <= farthest
  )
}

pub inline fn limited(value: F32, limit: F32) -> F32 {
  claim if limit > 0.0 { identical(result, exact.within(value, limit)) }

  capped = if value < limit { value } else { limit }
  if capped > -limit { capped } else { -limit }
}

// The variables of correction.stet's terms.
pub data Variables { u: F32, v: F32, a: F32, b: F32, c: F32 }

pub type Term = Int where 0 <= it < term_count

// Adds the weighted terms to a reading, by Horner's rule. Every path goes through this, so
// that they all round alike.
pub inline fn moved(reading: F32, variables: Variables, w: fn(Term) -> F32) -> F32 {
  Variables { u, v, a, b, c } = variables
  r = u.mul_add(u, v * v)
  var by_u = w(6).mul_add(c, w(1))
  by_u = w(8).mul_add(r, by_u)
  by_u = w(11).mul_add(v, by_u)
  by_u = w(13).mul_add(v, w(10)).mul_add(u, by_u)

  var by_v = w(7).mul_add(c, w(2))
  by_v = w(9).mul_add(r, by_v)
  by_v = w(14).mul_add(u, w(12)).mul_add(v, by_v)

  var by_head = w(3).mul_add(a, reading + w(0))
  by_head = w(4).mul_add(b, by_head)
  by_head = w(5).mul_add(c, by_head)
  by_u.mul_add(u, by_v.mul_add(v, by_head))
}

// Rounds a sum of the eyes to the nearest pixel that's on the screen, so that a look just past an
// edge reaches it. `share` is a half for two eyes, and 1 for one.
pub inline fn to_pixel(sum: F32, share: F32, last: i32) -> i32 {
  // AVX2 only converts a whole vector at once if the limits are constants.
  min(i32(sum.mul_add(share, 0.5).to_int_clamped(0, screen.max_side - 1)), last)
}

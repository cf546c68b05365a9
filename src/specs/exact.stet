// The plain version in F32, with the vector code's order of rounding, so that the two match
// exactly. Only claims and tests use it. It shares no code with what it checks.

import ../correction { Correction, EyeCorrection, Weights }
import ../positions { Eyes, Position }
import ../samples { Eye, Head, Sample }
import ../screen { Pixel, Screen, Side }
import ./plain

pub fn position(fit: Correction, screen: Screen, sample: Sample) -> Position? {
  claim never panics

  eyes = try plain.used_eyes(fit.fitted, sample, screen)
  left = corrected(fit.left, screen, sample.left, sample.head)
  right = corrected(fit.right, screen, sample.right, sample.head)
  x = pixel(eyes, left.0, right.0, screen.width)
  y = pixel(eyes, left.1, right.1, screen.height)
  Position { pixel: Pixel { x, y }, eyes }
}

pub fn pixel(eyes: Eyes, left: F32, right: F32, side: Side) -> Int {
  plus_half = match eyes {
    :left => (left + 0.0).mul_add(1.0, 0.5)
    :right => (0.0 + right).mul_add(1.0, 0.5)
    :both => (left + right).mul_add(0.5, 0.5)
  }

  plus_half.to_int_clamped(0, side - 1)
}

// Where one eye points once it's corrected, as x and y.
pub fn corrected(fit: EyeCorrection, screen: Screen, eye: Eye, head: Head) -> (F32, F32) {
  (u, v) = (across(eye.x, screen.width), across(eye.y, screen.height))
  a = from_rest(head.x, fit.rest.x)
  b = from_rest(head.y, fit.rest.y)
  c = from_rest(head.z, fit.rest.z)
  (moved(eye.x, fit.x, u, v, a, b, c), moved(eye.y, fit.y, u, v, a, b, c))
}

pub fn across(at: F32, side: Side) -> F32 {
  half = F32(side) / 2.0
  within((at - half) * (1.0 / half), 1.5)
}

pub fn from_rest(at: F32, rest: F32) -> F32 { within((at - rest) * 0.01, 3.0) }

// A NaN gives the upper limit.
pub fn within(value: F32, limit: F32) -> F32 {
  if value <= -limit { -limit } else if value < limit { value } else { limit }
}

pub fn moved(reading: F32, w: Weights, u: F32, v: F32, a: F32, b: F32, c: F32) -> F32 {
  r = u.mul_add(u, v * v)
  by_uu = w[13].mul_add(v, w[10])
  by_u = by_uu.mul_add(u, w[11].mul_add(v, w[8].mul_add(r, w[6].mul_add(c, w[1]))))
  by_v = w[14].mul_add(u, w[12]).mul_add(v, w[9].mul_add(r, w[7].mul_add(c, w[2])))
  by_head = w[5].mul_add(c, w[4].mul_add(b, w[3].mul_add(a, reading + w[0])))
  by_u.mul_add(u, by_v.mul_add(v, by_head))
}

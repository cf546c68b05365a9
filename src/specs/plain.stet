// The plain version, which takes one sample at a time in F64. Only claims and tests use it. It
// calls none of the package's code, and writes out its own limits.

import ../correction { Correction, EyeCorrection, Weights, term_count }
import ../positions { Eyes, Position }
import ../samples { Eye, Head, Sample }
import ../screen { Pixel, Screen, Side }

pub fn is_on(screen: Screen, pixel: Pixel) -> Bool {
  pixel.x >= 0 and pixel.y >= 0 and pixel.x < screen.width and pixel.y < screen.height
}

// A head is lost if it's more than 10 m from the origin on any axis, or has a NaN.
pub fn is_head_valid(head: Head) -> Bool {
  -1e4 <= head.x <= 1e4 and -1e4 <= head.y <= 1e4 and -1e4 <= head.z <= 1e4
}

// An eye is at least half open, and at most a screen's width and height beyond the screen.
pub fn is_eye_valid(eye: Eye, screen: Screen) -> Bool {
  (width, height) = (F32(screen.width), F32(screen.height))
  eye.openness >= 0.5 and -width <= eye.x <= 2.0 * width and -height <= eye.y <= 2.0 * height
}

// Returns none if the sample has no position.
pub fn valid_eyes(sample: Sample, screen: Screen) -> Eyes? {
  if not is_head_valid(sample.head) { return none }

  match (is_eye_valid(sample.left, screen), is_eye_valid(sample.right, screen)) {
    (true, true) => Eyes.both
    (true, false) => Eyes.left
    (false, true) => Eyes.right
    (false, false) => none
  }
}

// The eyes that a sample's position comes from. If both are valid and just one is fitted, it's that
// one.
pub fn used_eyes(fitted: Eyes?, sample: Sample, screen: Screen) -> Eyes? {
  valid = try valid_eyes(sample, screen)
  if valid == :both and fitted is some(eyes) { eyes } else { valid }
}

pub fn position(fit: Correction, screen: Screen, sample: Sample) -> Position? {
  claim never panics

  eyes = try used_eyes(fit.fitted, sample, screen)
  left = corrected(fit.left, screen, sample.left, sample.head)
  right = corrected(fit.right, screen, sample.right, sample.head)
  x = nearest_pixel(average(eyes, left.0, right.0), screen.width)
  y = nearest_pixel(average(eyes, left.1, right.1), screen.height)
  Position { pixel: Pixel { x, y }, eyes }
}

pub fn average(eyes: Eyes, left: F64, right: F64) -> F64 {
  match eyes {
    :left => left
    :right => right
    :both => (left + right) / 2.0
  }
}

pub fn nearest_pixel(at: F64, side: Side) -> Int { at.round().to_int_clamped(0, side - 1) }

// Where one eye points once it's corrected, as x and y.
pub fn corrected(fit: EyeCorrection, screen: Screen, eye: Eye, head: Head) -> (F64, F64) {
  (u, v) = (across(eye.x, screen.width), across(eye.y, screen.height))
  a = from_rest(head.x, fit.rest.x)
  b = from_rest(head.y, fit.rest.y)
  c = from_rest(head.z, fit.rest.z)
  (moved(eye.x, fit.x, terms(u, v, a, b, c)), moved(eye.y, fit.y, terms(u, v, a, b, c)))
}

// An F32 holds half of any side exactly. The prover doesn't know that, so a test checks it.
pub fn across(at: F32, side: Side) -> F64 {
  (F64(at) / F64(F32(side) / 2.0) - 1.0).clamp(-1.5, 1.5)
}

pub fn from_rest(at: F32, rest: F32) -> F64 { ((F64(at) - F64(rest)) / 100.0).clamp(-3.0, 3.0) }

pub type Terms = [F64; term_count]

pub fn terms(u: F64, v: F64, a: F64, b: F64, c: F64) -> Terms {
  (uu, vv) = (u * u, v * v)
  r = uu + vv
  [1.0, u, v, a, b, c, u * c, v * c, u * r, v * r, uu, u * v, vv, uu * v, u * vv]
}

pub fn moved(reading: F32, weights: Weights, of: Terms) -> F64 {
  total(reading, weighted(weights, of))
}

pub fn weighted(weights: Weights, of: Terms) -> Terms {
  claim every i in 0..term_count { identical(result[i], F64(weights[i]) * of[i]) }

  var parts = of
  for i in 0..term_count { parts[i] = F64(weights[i]) * of[i] }
  parts
}

// This is written out because the prover doesn't follow rounding through a loop.
pub fn total(reading: F32, p: Terms) -> F64 {
  first = F64(reading) + p[0] + p[1] + p[2] + p[3] + p[4] + p[5] + p[6] + p[7]
  first + p[8] + p[9] + p[10] + p[11] + p[12] + p[13] + p[14]
}

// Both are none, or they name the same eyes and are at most one pixel apart on each axis.
pub fn agrees(fast: Position?, slow: Position?) -> Bool {
  match (fast, slow) {
    (some(f), some(s)) => f.eyes == s.eyes
      and s.pixel.x - 1 <= f.pixel.x <= s.pixel.x + 1
      and s.pixel.y - 1 <= f.pixel.y <= s.pixel.y + 1
    else => fast is none and slow is none
  }
}

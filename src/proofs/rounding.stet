// Proves that F32's rounding keeps exact.stet, and so the vector code, within a pixel of
// plain.stet. The errors are worst with the largest weights on the largest screen, where in pixels
// they're:
//
//     0.26  from rounding as the weighted terms are added up
//     0.35  from the errors in u, v, a, b and c
//     0.14  from averaging the eyes, and adding a half

import ../correction { Correction, EyeCorrection, Weight, Weights }
import ../positions { Eyes }
import ../samples { Eye, Head, Sample }
import ../screen { Screen, Side }
import ../specs/exact
import ../specs/plain { Terms }

pub proof fn is_within_a_pixel(fit: Correction, screen: Screen, sample: Sample) {
  claim plain.agrees(exact.position(fit, screen, sample), plain.position(fit, screen, sample))

  Sample { left, right, head } = sample
  if plain.used_eyes(fit.fitted, sample, screen) is some(eyes) {
    if eyes != :right { eye_is_close(fit.left, screen, left, head) }
    if eyes != :left { eye_is_close(fit.right, screen, right, head) }
    fast_left = exact.corrected(fit.left, screen, left, head)
    fast_right = exact.corrected(fit.right, screen, right, head)
    slow_left = plain.corrected(fit.left, screen, left, head)
    slow_right = plain.corrected(fit.right, screen, right, head)
    pixel_is_close(eyes, fast_left.0, fast_right.0, slow_left.0, slow_right.0, screen.width)
    pixel_is_close(eyes, fast_left.1, fast_right.1, slow_left.1, slow_right.1, screen.height)
  }
}

// A corrected coordinate is finite, and off by less than a pixel.
spec fn is_close(fast: F32, slow: F64) -> Bool {
  fast.abs() <= 910_000.0 and slow.abs() <= 910_001.0 and (F64(fast) - slow).abs() <= 0.65
}

proof fn pixel_is_close(
  eyes: Eyes,
  left: F32,
  right: F32,
  slow_left: F64,
  slow_right: F64,
  side: Side,
) {
  require eyes == :right or is_close(left, slow_left), eyes == :left or is_close(right, slow_right)

  claim (
    exact.pixel(eyes, left, right, side)
      - plain.nearest_pixel(plain.average(eyes, slow_left, slow_right), side)
  ).abs() <= 1

  match eyes {
    :left => rounds_closely((left + 0.0).mul_add(1.0, 0.5), slow_left, side)
    :right => rounds_closely((0.0 + right).mul_add(1.0, 0.5), slow_right, side)
    :both => rounds_closely((left + right).mul_add(0.5, 0.5), (slow_left + slow_right) / 2.0, side)
  }
}

proof fn rounds_closely(plus_half: F32, slow: F64, side: Side) {
  require plus_half.abs() <= 1e6, slow.abs() <= 1e6, (F64(plus_half) - slow - 0.5).abs() <= 0.9

  claim (plus_half.to_int_clamped(0, side - 1) - plain.nearest_pixel(slow, side)).abs() <= 1
}

proof fn eye_is_close(fit: EyeCorrection, screen: Screen, eye: Eye, head: Head) {
  require plain.is_eye_valid(eye, screen), plain.is_head_valid(head)

  claim is_close(
    exact.corrected(fit, screen, eye, head).0,
    plain.corrected(fit, screen, eye, head).0,
  )
  claim is_close(
    exact.corrected(fit, screen, eye, head).1,
    plain.corrected(fit, screen, eye, head).1,
  )

  across_is_close(eye.x, screen.width)
  across_is_close(eye.y, screen.height)
  from_rest_is_close(head.x, fit.rest.x)
  from_rest_is_close(head.y, fit.rest.y)
  from_rest_is_close(head.z, fit.rest.z)
  (u, v) = (exact.across(eye.x, screen.width), exact.across(eye.y, screen.height))
  a = exact.from_rest(head.x, fit.rest.x)
  b = exact.from_rest(head.y, fit.rest.y)
  c = exact.from_rest(head.z, fit.rest.z)
  (u2, v2) = (plain.across(eye.x, screen.width), plain.across(eye.y, screen.height))
  a2 = plain.from_rest(head.x, fit.rest.x)
  b2 = plain.from_rest(head.y, fit.rest.y)
  c2 = plain.from_rest(head.z, fit.rest.z)
  terms_are_close(u, v, a, b, c, u2, v2, a2, b2, c2)
  moved_is_close(eye.x, fit.x, u, v, a, b, c, plain.terms(u2, v2, a2, b2, c2))
  moved_is_close(eye.y, fit.y, u, v, a, b, c, plain.terms(u2, v2, a2, b2, c2))
}

proof fn moved_is_close(
  reading: F32,
  w: Weights,
  u: F32,
  v: F32,
  a: F32,
  b: F32,
  c: F32,
  terms: Terms,
) {
  require reading.abs() <= 65_537.0, u.abs() <= 1.5, v.abs() <= 1.5
  require a.abs() <= 3.0, b.abs() <= 3.0, c.abs() <= 3.0
  require are_terms_close(plain.terms(u, v, a, b, c), terms)

  claim is_close(exact.moved(reading, w, u, v, a, b, c), plain.moved(reading, w, terms))

  horner_is_close(reading, w, u, v, a, b, c)
  sums_are_close(reading, w, plain.terms(u, v, a, b, c), terms)
  errors_add_up(
    exact.moved(reading, w, u, v, a, b, c),
    plain.moved(reading, w, plain.terms(u, v, a, b, c)),
    plain.moved(reading, w, terms),
  )
}

proof fn errors_add_up(fast: F32, between: F64, slow: F64) {
  require fast.abs() <= 910_000.0,
    (F64(fast) - between).abs() <= 0.26,
    are_within(between, slow, 2e6, 0.35)

  claim is_close(fast, slow)
}

// Both are at most `limit` in size, and at most `error` apart.
spec fn are_within(one: F64, other: F64, limit: F64, error: F64) -> Bool {
  one.abs() <= limit and other.abs() <= limit and (one - other).abs() <= error
}

proof fn across_is_close(at: F32, side: Side) {
  require -F32(side) <= at <= 2.0 * F32(side)

  claim are_within(exact.across(at, side), plain.across(at, side), 1.5, 2.8e-7)

  scaled_is_close(at, F32(side) / 2.0)
}

proof fn scaled_is_close(at: F32, half: F32) {
  require 0.49 <= half <= 16_385.0, at.abs() <= 65_537.0

  claim (
    F64(exact.within((at - half) * (1.0 / half), 1.5))
      - (F64(at) / F64(half) - 1.0).clamp(-1.5, 1.5)
  ).abs() <= 2.8e-7 by {
    cases at - half >= 0.0
  }
}

proof fn from_rest_is_close(at: F32, rest: F32) {
  require at.abs() <= 1e4, rest.abs() <= 1e4

  claim are_within(exact.from_rest(at, rest), plain.from_rest(at, rest), 3.0, 6e-7) by {
    cases at - rest >= 0.0
  }
}

// The most that each of correction.stet's terms can be off by.
const term_errors: Terms = [
  0.0, 2.8e-7, 2.8e-7, 6e-7, 6e-7, 6e-7, 1.75e-6, 1.75e-6, 3.8e-6, 3.8e-6, 8.5e-7, 8.5e-7, 8.5e-7,
  1.9e-6, 1.9e-6,
]

spec fn are_terms_close(one: Terms, other: Terms) -> Bool {
  every i in 0..15 { are_within(one[i], other[i], 6.8, term_errors[i]) }
}

proof fn terms_are_close(
  u: F64,
  v: F64,
  a: F64,
  b: F64,
  c: F64,
  u2: F64,
  v2: F64,
  a2: F64,
  b2: F64,
  c2: F64,
) {
  require are_within(u, u2, 1.5, 2.8e-7), are_within(v, v2, 1.5, 2.8e-7)
  require are_within(a, a2, 3.0, 6e-7), are_within(b, b2, 3.0, 6e-7), are_within(c, c2, 3.0, 6e-7)

  claim are_terms_close(plain.terms(u, v, a, b, c), plain.terms(u2, v2, a2, b2, c2))

  prove are_within(u * u, u2 * u2, 2.251, 8.41e-7)
  prove are_within(v * v, v2 * v2, 2.251, 8.41e-7)
  prove are_within(u * u + v * v, u2 * u2 + v2 * v2, 4.503, 1.683e-6)
}

proof fn sums_are_close(reading: F32, w: Weights, one: Terms, other: Terms) {
  require reading.abs() <= 65_537.0, are_terms_close(one, other)

  claim are_within(plain.moved(reading, w, one), plain.moved(reading, w, other), 2e6, 0.35)

  (parts, others) = (plain.weighted(w, one), plain.weighted(w, other))
  prove every i in 0..15 {
    are_within(parts[i], others[i], 112_000.0, 16_385.0 * term_errors[i] + 1e-6)
  } by {
    product_is_close(w[i], one[i], other[i], term_errors[i])
  }

  totals_are_close(reading, parts, others)
}

proof fn product_is_close(weight: Weight, one: F64, other: F64, error: F64) {
  require are_within(one, other, 6.8, error), 0.0 <= error <= 1e-5

  claim are_within(F64(weight) * one, F64(weight) * other, 112_000.0, 16_385.0 * error + 1e-6) by {
    cases one - other >= 0.0
  }
}

proof fn totals_are_close(reading: F32, one: Terms, other: Terms) {
  require reading.abs() <= 65_537.0
  require every i in 0..15 {
    are_within(one[i], other[i], 112_000.0, 16_385.0 * term_errors[i] + 1e-6)
  }

  claim (plain.total(reading, one) - plain.total(reading, other)).abs() <= 0.35
}

proof fn horner_is_close(reading: F32, w: Weights, u: F32, v: F32, a: F32, b: F32, c: F32) {
  require reading.abs() <= 65_537.0, u.abs() <= 1.5, v.abs() <= 1.5
  require a.abs() <= 3.0, b.abs() <= 3.0, c.abs() <= 3.0

  claim exact.moved(reading, w, u, v, a, b, c).abs() <= 910_000.0
  claim (
    F64(exact.moved(reading, w, u, v, a, b, c))
      - plain.moved(reading, w, plain.terms(u, v, a, b, c))
  ).abs() <= 0.26
}

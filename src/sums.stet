// Adds a target's readings into the equations that fitting.stet solves. This is most of the work of
// a calibration. sums.tests has the plain version.
//
// Each sum takes its readings one by one, in order, and rounds each product first. That keeps the
// weights the same to the last bit on any processor, and on any number of cores.

import cpu/simd512
import ./correction { head_limit, head_unit_millimeters, reading_limit, term_count }
import ./samples { Block, Head, Lane, Sample, lanes }
import ./screen { Pixel, Screen }
import ./targets { EyeSide, Target }

// One equation for each term: the factors of the 15 weights, and then the x and the y side.
pub const x_side = term_count
pub const y_side = term_count + 1
pub const columns = term_count + 2

// Eight equations, stored by column, which just fits in AVX-512's registers.
pub const band_rows = 8
pub type Band = [Column; columns]

type Column = [F64; band_rows]

// The equations of the first eight terms, and then those of the other seven.
pub type Bands = [Band; 2]

// What the terms are measured against.
pub data Frame { screen: Screen, rest: Head }

// Adds the target to `bands`, which start at band number `first`. `times` is 1, or -1 to take it
// back. Every target counts the same, however long it was looked at.
pub simd fn add(
  edit bands: [Band],
  first: Size,
  target: Target,
  side: EyeSide,
  frame: Frame,
  times: Int,
) {
  require first + bands.size <= 2

  simd512.enable()
  share = F64(times) / F64(target.steady_count(side))
  of_target = TargetTerms.of(target.pixel, frame.screen)
  var rows: TermRows = [[0.0; lanes]; columns]
  for fixation in target.fixations {
    for i, mask in fixation.steady(side).masks {
      if mask == 0 { continue }

      samples.prefetch_after(fixation.samples, i * lanes)
      find_terms(edit rows, fixation.samples[i * lanes..], side, target.pixel, frame)
      for number, edit band in bands {
        if first + number == 0 {
          add_first_band(edit band, rows, mask, of_target, share)
        } else {
          add_second_band(edit band, rows, mask, of_target, share)
        }
      }
    }
  }
}

// Each column's term for 16 readings. The first is always 1, so it's never filled in.
type TermRows = [[F64; lanes]; columns]

simd fn find_terms(
  edit rows: TermRows,
  list: [Sample],
  side: EyeSide,
  target: Pixel,
  frame: Frame,
) {
  require list.size > 0

  simd512.enable()
  head = Block.of(list).head
  (xs, ys) = if side is :left {
    eye = Block.of(list).left
    (eye.x, eye.y)
  } else {
    eye = Block.of(list).right
    (eye.x, eye.y)
  }

  Frame { screen, rest } = frame
  for k in 0..lanes {
    (x, y) = (F64(xs[k]), F64(ys[k]))
    (u, v) = (across(x, screen.width), across(y, screen.height))
    c = from_rest(head.z[k], rest.z)
    (uu, vv) = (u * u, v * v)
    r = uu + vv
    (rows[1][k], rows[2][k]) = (u, v)
    (rows[3][k], rows[4][k]) = (from_rest(head.x[k], rest.x), from_rest(head.y[k], rest.y))
    (rows[5][k], rows[6][k], rows[7][k]) = (c, u * c, v * c)
    (rows[8][k], rows[9][k]) = (u * r, v * r)
    (rows[10][k], rows[11][k], rows[12][k]) = (uu, u * v, vv)
    (rows[13][k], rows[14][k]) = (uu * v, u * vv)
    (rows[x_side][k], rows[y_side][k]) = (F64(target.x) - x, F64(target.y) - y)
  }
}

inline fn across(at: F64, side: Int) -> F64 {
  limited(quotient(2.0 * at, F64(side)) - 1.0, F64(reading_limit))
}

inline fn from_rest(at: F32, rest: F32) -> F64 {
  limited(quotient(F64(at) - F64(rest), F64(head_unit_millimeters)), F64(head_limit))
}

inline fn limited(value: F64, limit: F64) -> F64 {
  capped = if value < limit { value } else { limit }
  if capped > -limit { capped } else { -limit }
}

// Gives exactly `number / whole`, without a slow division in each lane. `whole` has at most 16
// bits, so the remainder is exact, and a true quotient is never close enough to a tie to round
// wrongly.
inline fn quotient(number: F64, whole: F64) -> F64 {
  inverse = 1.0 / whole
  guess = number * inverse
  guess.mul_add(-whole, number).mul_add(inverse, guess)
}

// The terms of the target. Those in the first band are `fixed + by_a * a + by_b * b + by_c * c`,
// where only one part is ever nonzero. Those in the second don't depend on the head.
data TargetTerms { fixed: Column, by_c: Column, second: Column }

const by_a: Column = [0.0, 0.0, 0.0, 1.0, 0.0, 0.0, 0.0, 0.0]
const by_b: Column = [0.0, 0.0, 0.0, 0.0, 1.0, 0.0, 0.0, 0.0]

inline fn TargetTerms.of(target: Pixel, screen: Screen) -> TargetTerms {
  (u, v) = (across(F64(target.x), screen.width), across(F64(target.y), screen.height))
  (uu, vv) = (u * u, v * v)
  r = uu + vv
  TargetTerms {
    fixed: [1.0, u, v, 0.0, 0.0, 0.0, 0.0, 0.0],
    by_c: [0.0, 0.0, 0.0, 0.0, 0.0, 1.0, u, v],
    second: [u * r, v * r, uu, u * v, vv, uu * v, u * vv, 0.0],
  }
}

simd fn add_first_band(edit band: Band, rows: TermRows, mask: u16, terms: TargetTerms, share: F64) {
  simd512.enable()
  add_readings(edit band, rows, mask, (k, row) => {
    with_a = by_a[row].mul_add(rows[3][k], terms.fixed[row])
    terms.by_c[row].mul_add(rows[5][k], by_b[row].mul_add(rows[4][k], with_a)) * share
  })
}

simd fn add_second_band(
  edit band: Band,
  rows: TermRows,
  mask: u16,
  terms: TargetTerms,
  share: F64,
) {
  simd512.enable()
  add_readings(edit band, rows, mask, (_, row) => terms.second[row] * share)
}

type BandRow = Int where 0 <= it < band_rows

inline fn add_readings(
  edit band: Band,
  rows: TermRows,
  mask: u16,
  factor_of: fn(Lane, BandRow) -> F64,
) {
  // Copying it number by number keeps it in registers. `var sums = band` stores every partial sum.
  var sums: Band = [[0.0; band_rows]; columns], rest = mask
  for column in 0..columns {
    for row in 0..band_rows { sums[column][row] = band[column][row] }
  }

  while rest != 0 {
    k = rest.trailing_zeros()
    rest &= rest - 1
    var factors: Column = [0.0; band_rows]
    for row in 0..band_rows { factors[row] = factor_of(k, row) }
    for row in 0..band_rows { sums[0][row] += factors[row] }
    for column in 1..columns {
      for row in 0..band_rows { sums[column][row] += factors[row] * rows[column][k] }
    }
  }

  for column in 0..columns {
    for row in 0..band_rows { band[column][row] = sums[column][row] }
  }
}

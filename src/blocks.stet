// Corrects 16 samples at once, one in each lane.

import cpu/simd512
import ./correction { EyeCorrection, head_limit, reading_limit }
import ./eye_bits { EyeBits }
import ./mapper {
  Lanes, Mapper, Variables, limited, moved, near_reading, near_rest, per_head_unit, to_pixel,
}
import ./positions { Eyes, Position }
import ./samples { Block, Eye, EyeRows, Head, HeadRows, Lane, Row, Sample, lanes }
import ./screen { Pixel, Screen }
import ./single { stands_for }
import ./specs/exact
import ./specs/plain

// A position in 32 bits. From the lowest, 15 are its x, 15 are its y and 2 are the eyes it used.
pub type Packed = u32

pub inline fn pack(x: i32, y: i32, used: u32) -> Packed {
  claim if 0 <= x < 32_768 and 0 <= y < 32_768 and used <= eye_bits.both {
    x_of(result) == x and y_of(result) == y and used_of(result) == used
  }

  u32.wrap(x) | (u32.wrap(y) <<% 15) | (used <<% 30)
}

pub inline fn x_of(packed: Packed) -> u16 { u16(packed & 0x7fff) }
pub inline fn y_of(packed: Packed) -> u16 { u16((packed >> 15) & 0x7fff) }
pub inline fn is_found(packed: Packed) -> Bool { packed >> 30 != eye_bits.neither }
pub inline fn used_of(packed: Packed) -> EyeBits { Int(packed >> 30) }
pub inline fn is_from(packed: Packed, eyes: Eyes) -> Bool { used_of(packed) == eye_bits.of(eyes) }

// Whether this holds the sample's position, or says that it has none.
pub spec fn is_for(packed: Packed, mapper: Mapper, sample: Sample) -> Bool {
  stands_for(
    x_of(packed),
    y_of(packed),
    used_of(packed),
    exact.position(mapper.fit, mapper.screen, sample),
  )
}

pub spec fn unpacked(packed: Packed) -> Position? {
  Position {
    pixel: Pixel { x: x_of(packed), y: y_of(packed) },
    eyes: try eye_bits.meaning(used_of(packed)),
  }
}

// Corrects the first 16 samples. If there are fewer, the last one fills the other lanes.
pub simd fn find_first(mapper: Mapper, list: [Sample]) -> [Packed; lanes] {
  require list.size > 0

  claim every k in 0..min(list.size, lanes) { is_for(result[k], mapper, list[k]) }

  simd512.enable()
  find(mapper, Block.of(list))
}

// Corrects a block that's already been gathered, for a caller who has several mappers to try.
pub simd fn find_in(mapper: Mapper, block: Block) -> [Packed; lanes] {
  claim every k in 0..lanes { is_for(result[k], mapper, block.at(k)) }

  simd512.enable()
  find(mapper, block)
}

// One eye's variables, as in correction.stet.
data VariableRows { u: Row, v: Row, a: Row, b: Row, c: Row }

spec fn VariableRows.are_for(
  self,
  k: Lane,
  eye: Eye,
  head: Head,
  rest: Head,
  screen: Screen,
) -> Bool {
  identical(@u[k], exact.across(eye.x, screen.width))
    and identical(@v[k], exact.across(eye.y, screen.height))
    and identical(@a[k], exact.from_rest(head.x, rest.x))
    and identical(@b[k], exact.from_rest(head.y, rest.y))
    and identical(@c[k], exact.from_rest(head.z, rest.z))
}

// Each loop here and below is vector code. Both eyes are always worked out, even from NaNs, and the
// masks then choose between them.
inline fn find(mapper: Mapper, block: Block) -> [Packed; lanes] {
  claim every k in 0..lanes { is_for(result[k], mapper, block.at(k)) }

  Block { left, right, head } = block
  rest = mapper.fit.left.rest
  of_left = variables(mapper, left, head, rest)
  of_right = variables(mapper, right, head, rest)
  var near_lanes: u32 = 0
  for k in 0..lanes {
    is_near = of_left.is_eye_near(k) & of_right.is_eye_near(k) & of_left.is_head_near(k, mapper)
    near_lanes |= if is_near { u32(1) << k } else { 0 }
  }

  if near_lanes != 0xffff { return find_far(mapper, block) }

  prove every k in 0..lanes {
    of_left.is_eye_near(k) and of_right.is_eye_near(k) and of_left.is_head_near(k, mapper)
  }

  prove every k in 0..lanes {
    of_left.are_for(k, left.at(k), head.at(k), rest, mapper.screen)
      and of_right.are_for(k, right.at(k), head.at(k), rest, mapper.screen)
      and plain.is_head_valid(head.at(k))
      and plain.is_eye_valid(left.at(k), mapper.screen) == left.at(k).is_open()
      and plain.is_eye_valid(right.at(k), mapper.screen) == right.at(k).is_open()
  } by {
    near_reading(left.x[k], mapper.screen.width, of_left.u[k])
    near_reading(left.y[k], mapper.screen.height, of_left.v[k])
    near_reading(right.x[k], mapper.screen.width, of_right.u[k])
    near_reading(right.y[k], mapper.screen.height, of_right.v[k])
    near_rest(head.x[k], rest.x, of_left.a[k])
    near_rest(head.y[k], rest.y, of_left.b[k])
    near_rest(head.z[k], rest.z, of_left.c[k])
  }

  from_left = move_eye(mapper.fit.left, left, of_left)
  from_right = move_eye(mapper.fit.right, right, of_right)
  blend(mapper, from_left, from_right, k => (left.at(k).is_open(), right.at(k).is_open()))
}

// This works for any samples at all.
inline fn find_far(mapper: Mapper, block: Block) -> [Packed; lanes] {
  claim every k in 0..lanes { is_for(result[k], mapper, block.at(k)) }

  Block { left, right, head } = block
  fit = mapper.fit
  from_left = move_eye(fit.left, left, variables(mapper, left, head, fit.left.rest).limited())
  from_right = move_eye(fit.right, right, variables(mapper, right, head, fit.right.rest).limited())
  blend(mapper, from_left, from_right, k => {
    has_head = head.at(k).is_valid()
    (has_head & left.at(k).is_valid(mapper.screen), has_head & right.at(k).is_valid(mapper.screen))
  })
}

inline fn variables(mapper: Mapper, eye: EyeRows, head: HeadRows, rest: Head) -> VariableRows {
  Lanes { centers, scales, .. } = mapper.lanes
  VariableRows {
    u: scaled(eye.x, centers[0], scales[0]),
    v: scaled(eye.y, centers[1], scales[1]),
    a: scaled(head.x, rest.x, per_head_unit),
    b: scaled(head.y, rest.y, per_head_unit),
    c: scaled(head.z, rest.z, per_head_unit),
  }
}

inline fn scaled(row: Row, center: F32, scale: F32) -> Row {
  claim every k in 0..lanes { identical(result[k], (row[k] - center) * scale) }

  var out = [F32(0); lanes]
  for k in 0..lanes { out[k] = (row[k] - center) * scale }
  out
}

inline fn VariableRows.is_eye_near(self, lane: Lane) -> Bool {
  (@u[lane].abs() <= reading_limit) & (@v[lane].abs() <= reading_limit)
}

inline fn VariableRows.is_head_near(self, lane: Lane, mapper: Mapper) -> Bool {
  near = mapper.lanes.near_head[0]
  (@a[lane].abs() <= near) & (@b[lane].abs() <= near) & (@c[lane].abs() <= near)
}

inline fn VariableRows.limited(self) -> VariableRows {
  claim every k in 0..lanes {
    identical(result.u[k], exact.within(@u[k], 1.5))
      and identical(result.v[k], exact.within(@v[k], 1.5))
      and identical(result.a[k], exact.within(@a[k], 3.0))
      and identical(result.b[k], exact.within(@b[k], 3.0))
      and identical(result.c[k], exact.within(@c[k], 3.0))
  }

  var out = self
  for k in 0..lanes {
    (out.u[k], out.v[k]) = (limited(@u[k], reading_limit), limited(@v[k], reading_limit))
    out.a[k] = limited(@a[k], head_limit)
    out.b[k] = limited(@b[k], head_limit)
    out.c[k] = limited(@c[k], head_limit)
  }

  out
}

data Points { x: Row, y: Row }

inline fn move_eye(fit: EyeCorrection, eye: EyeRows, rows: VariableRows) -> Points {
  claim every k in 0..lanes {
    identical(
      result.x[k],
      exact.moved(eye.x[k], fit.x, rows.u[k], rows.v[k], rows.a[k], rows.b[k], rows.c[k]),
    )
      and identical(
        result.y[k],
        exact.moved(eye.y[k], fit.y, rows.u[k], rows.v[k], rows.a[k], rows.b[k], rows.c[k]),
      )
  }

  var x = [F32(0); lanes], y = [F32(0); lanes]
  for k in 0..lanes {
    each = Variables { u: rows.u[k], v: rows.v[k], a: rows.a[k], b: rows.b[k], c: rows.c[k] }
    x[k] = moved(eye.x[k], each, term => fit.x[term])
    y[k] = moved(eye.y[k], each, term => fit.y[term])
  }

  Points { x, y }
}

// Averages the eyes that are used in each lane, given which are valid.
inline fn blend(
  mapper: Mapper,
  left: Points,
  right: Points,
  are_valid: fn(Lane) -> (Bool, Bool),
) -> [Packed; lanes] {
  claim every k in 0..lanes {
    is_blend(result[k], left, right, k, eyes_to_use(mapper, are_valid(k)), mapper.screen)
  }

  var out = [u32(0); lanes]
  for k in 0..lanes {
    // The lanes so far are finished.
    invariant every j in 0..k {
      is_blend(out[j], left, right, j, eyes_to_use(mapper, are_valid(j)), mapper.screen)
    }

    (has_left, has_right) = eyes_to_use(mapper, are_valid(k))
    share: F32 = if has_left & has_right { 0.5 } else { 1.0 }
    x = to_pixel(
      kept(left.x[k], has_left) + kept(right.x[k], has_right),
      share,
      mapper.lanes.last[0],
    )
    y = to_pixel(
      kept(left.y[k], has_left) + kept(right.y[k], has_right),
      share,
      mapper.lanes.last[1],
    )
    left_bit = if has_left { pack(0, 0, eye_bits.left) } else { 0 }
    right_bit = if has_right { pack(0, 0, eye_bits.right) } else { 0 }
    out[k] = pack(x, y, eye_bits.neither) | left_bit | right_bit
    prove x_of(out[k]) == x
      and y_of(out[k]) == y
      and eye_bits.are_for(used_of(out[k]), has_left, has_right)
  }

  out
}

// Each valid eye is used, unless the other is valid too and is the only one that's fitted. Asking
// `fit.fitted` would put a branch in the loop, since it's optional.
inline fn eyes_to_use(mapper: Mapper, valid: (Bool, Bool)) -> (Bool, Bool) {
  (left, right) = valid
  only_left_is_fitted = mapper.lanes.of_both == eye_bits.left
  only_right_is_fitted = mapper.lanes.of_both == eye_bits.right
  (left & (not (right & only_right_is_fitted)), right & (not (left & only_left_is_fitted)))
}

inline fn kept(at: F32, is_valid: Bool) -> F32 {
  if is_valid { at } else { 0.0 }
}

spec fn is_blend(
  packed: Packed,
  left: Points,
  right: Points,
  k: Lane,
  used: (Bool, Bool),
  screen: Screen,
) -> Bool {
  eyes = if not used.0 { Eyes.right } else if not used.1 { Eyes.left } else { Eyes.both }
  eye_bits.are_for(used_of(packed), used.0, used.1)
    and if used.0 or used.1 {
      x_of(packed) == exact.pixel(eyes, left.x[k], right.x[k], screen.width)
        and y_of(packed) == exact.pixel(eyes, left.y[k], right.y[k], screen.height)
    }
}

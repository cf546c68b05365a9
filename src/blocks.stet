// Corrects 16 samples at once, one in each lane.

import cpu/simd512
import ./correction { EyeCorrection, head_limit, reading_limit }
import ./mapper { Lanes, Mapper, Variables, limited, moved, per_head_unit, to_pixel }
import ./samples { Block, EyeRows, Head, HeadRows, Lane, Row, Sample, lanes }
import ./single { Used }

// A position in 32 bits. From the lowest, 15 are its x, 15 are its y and 2 are the eyes it used.
pub type Packed = u32

pub inline fn pack(x: i32, y: i32, used: u32) -> Packed {
  u32.wrap(x) | (u32.wrap(y) <<% 15) | (used <<% 30)
}

pub inline fn x_of(packed: Packed) -> u16 { u16(packed & 0x7fff) }
pub inline fn y_of(packed: Packed) -> u16 { u16((packed >> 15) & 0x7fff) }
pub inline fn is_found(packed: Packed) -> Bool { packed >> 30 != 0 }
pub inline fn used_of(packed: Packed) -> Used { Int(packed >> 30) }

// Corrects the first 16 samples. If there are fewer, the last one fills the other lanes.
pub simd fn find_first(mapper: Mapper, list: [Sample]) -> [Packed; lanes] {
  require list.size > 0

  simd512.enable()
  find(mapper, Block.of(list))
}

// Corrects a block that's already been gathered, for a caller who has several mappers to try.
pub simd fn find_in(mapper: Mapper, block: Block) -> [Packed; lanes] {
  simd512.enable()
  find(mapper, block)
}

// One eye's variables, as in correction.stet.
data VariableRows { u: Row, v: Row, a: Row, b: Row, c: Row }

// Each loop here and below is vector code. Both eyes are always worked out, even from NaNs, and the
// masks then choose between them.
inline fn find(mapper: Mapper, block: Block) -> [Packed; lanes] {
  Block { left, right, head } = block
  rest = mapper.fit.left.rest
  of_left = variables(mapper, left, head, rest)
  of_right = variables(mapper, right, head, rest)
  var near_lanes: u32 = 0
  for k in 0..lanes {
    is_near = of_left.is_eye_near(k) & of_right.is_eye_near(k) & of_left.is_head_near(k, mapper)
    near_lanes |= if is_near { u32(1) << k } else { 0 }
  }

  if near_lanes != 0xffff { return find_far(mapper, block) }

  from_left = move_eye(mapper.fit.left, left, of_left)
  from_right = move_eye(mapper.fit.right, right, of_right)
  blend(mapper, from_left, from_right, k => (left.at(k).is_open(), right.at(k).is_open()))
}

// This works for any samples at all.
inline fn find_far(mapper: Mapper, block: Block) -> [Packed; lanes] {
  Block { left, right, head } = block
  fit = mapper.fit
  from_left = move_eye(fit.left, left, variables(mapper, left, head, fit.left.rest).limited())
  from_right = move_eye(fit.right, right, variables(mapper, right, head, fit.right.rest).limited())
  blend(mapper, from_left, from_right, k => {
    has_head = head.at(k).is_valid()
    (has_head & left.at(k).is_valid(mapper.screen), has_head & right.at(k).is_valid(mapper.screen))
  })
}

inline fn variables(mapper: Mapper, eye: EyeRows, head: HeadRows, rest: Head) -> VariableRows {
  Lanes { centers, scales, .. } = mapper.lanes
  VariableRows {
    u: scaled(eye.x, centers[0], scales[0]),
    v: scaled(eye.y, centers[1], scales[1]),
    a: scaled(head.x, rest.x, per_head_unit),
    b: scaled(head.y, rest.y, per_head_unit),
    c: scaled(head.z, rest.z, per_head_unit),
  }
}

inline fn scaled(row: Row, center: F32, scale: F32) -> Row {
  var out = [F32(0); lanes]
  for k in 0..lanes { out[k] = (row[k] - center) * scale }
  out
}

inline fn VariableRows.is_eye_near(self, lane: Lane) -> Bool {
  (@u[lane].abs() <= reading_limit) & (@v[lane].abs() <= reading_limit)
}

inline fn VariableRows.is_head_near(self, lane: Lane, mapper: Mapper) -> Bool {
  near = mapper.lanes.near_head[0]
  (@a[lane].abs() <= near) & (@b[lane].abs() <= near) & (@c[lane].abs() <= near)
}

inline fn VariableRows.limited(self) -> VariableRows {
  var out = self
  for k in 0..lanes {
    (out.u[k], out.v[k]) = (limited(@u[k], reading_limit), limited(@v[k], reading_limit))
    out.a[k] = limited(@a[k], head_limit)
    out.b[k] = limited(@b[k], head_limit)
    out.c[k] = limited(@c[k], head_limit)
  }

  out
}

data Points { x: Row, y: Row }

inline fn move_eye(fit: EyeCorrection, eye: EyeRows, rows: VariableRows) -> Points {
  var x = [F32(0); lanes], y = [F32(0); lanes]
  for k in 0..lanes {
    each = Variables { u: rows.u[k], v: rows.v[k], a: rows.a[k], b: rows.b[k], c: rows.c[k] }
    x[k] = moved(eye.x[k], each, term => fit.x[term])
    y[k] = moved(eye.y[k], each, term => fit.y[term])
  }

  Points { x, y }
}

// Averages the eyes that `are_valid` picks in each lane.
inline fn blend(
  mapper: Mapper,
  left: Points,
  right: Points,
  are_valid: fn(Lane) -> (Bool, Bool),
) -> [Packed; lanes] {
  var out = [u32(0); lanes]
  for k in 0..lanes {
    (has_left, has_right) = are_valid(k)
    x = to_pixel(sum(left.x[k], has_left, right.x[k], has_right), 0.5, mapper.lanes.last[0])
    y = to_pixel(sum(left.y[k], has_left, right.y[k], has_right), 0.5, mapper.lanes.last[1])
    left_bit = if has_left { pack(0, 0, 1) } else { 0 }
    right_bit = if has_right { pack(0, 0, 2) } else { 0 }
    out[k] = pack(x, y, 0) | left_bit | right_bit
  }

  out
}

// A valid eye stands in for one that isn't.
inline fn sum(left: F32, has_left: Bool, right: F32, has_right: Bool) -> F32 {
  (if has_left { left } else { right }) + (if has_right { right } else { left })
}

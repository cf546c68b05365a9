// What the tracker reports, and which of it can be believed.

import parallel
import cpu/simd
import ./screen { Screen }
import ./threads
import ./specs/plain

// Where one eye seems to point, in pixels. `openness` runs from 0 for shut to 1 for wide open.
pub data Eye { x: F32, y: F32, openness: F32 = 1.0 }

// Millimeters from any fixed origin. z is the distance from the screen.
pub data Head { x: F32, y: F32, z: F32 }

pub data Sample { left: Eye, right: Eye, head: Head }

// A lid that's half shut covers part of the pupil, which drags the reading away.
pub const min_openness: F32 = 0.5

// No tracker sees a head ten meters away, so a larger number is its code for "lost".
pub const max_head_millimeters: F32 = 10_000.0

// The reading to give for an eye that the tracker can't see.
pub fn Eye.lost() -> Eye { Eye { x: 0.0, y: 0.0, openness: 0.0 } }

pub inline fn Eye.is_open(self) -> Bool { @openness >= min_openness }

// An eye is valid if it's open, and points within a screen's width and height of the screen. Any
// NaN makes it invalid. This uses `&` so that it has no branch in a vector loop.
pub inline fn Eye.is_valid(self, screen: Screen) -> Bool {
  claim result == plain.is_eye_valid(self, screen)
  claim if result { @openness >= 0.5 and @x.is_finite() and @y.is_finite() }
  claim if @openness >= 0.5 and 0.0 <= @x <= F32(screen.width) and 0.0 <= @y <= F32(screen.height) {
    result
  }

  @is_open() & is_in_reach(@x, F32(screen.width)) & is_in_reach(@y, F32(screen.height))
}

inline fn is_in_reach(reading: F32, side: F32) -> Bool {
  (reading >= -side) & (reading <= 2.0 * side)
}

pub inline fn Head.is_valid(self) -> Bool {
  claim result == plain.is_head_valid(self)
  claim if result { @x.is_finite() and @y.is_finite() and @z.is_finite() }

  (@x.abs() <= max_head_millimeters)
    & (@y.abs() <= max_head_millimeters)
    & (@z.abs() <= max_head_millimeters)
}

pub const lanes = 16

pub type Lane = Int where 0 <= it < lanes

// One number from each of 16 samples, which is one or two vectors.
pub type Row = [F32; lanes]

pub data EyeRows { x: Row, y: Row, openness: Row }
pub data HeadRows { x: Row, y: Row, z: Row }
pub data Block { left: EyeRows, right: EyeRows, head: HeadRows }

pub inline fn EyeRows.at(self, lane: Lane) -> Eye {
  Eye { x: @x[lane], y: @y[lane], openness: @openness[lane] }
}

pub inline fn HeadRows.at(self, lane: Lane) -> Head {
  Head { x: @x[lane], y: @y[lane], z: @z[lane] }
}

pub spec fn Block.at(self, lane: Lane) -> Sample {
  Sample { left: @left.at(lane), right: @right.at(lane), head: @head.at(lane) }
}

// Turns the first 16 samples into rows. If there are fewer, the last one fills the other lanes.
// The compiler won't shuffle records that are nested, so each row is a gather.
pub inline fn Block.of(list: [Sample]) -> Block {
  require list.size > 0

  claim every k in 0..lanes { identical(result.at(k), list[min(k, list.size - 1)]) }

  simd.enable_gathers()
  part = list.first_items(lanes)
  last = u32(part.size - 1)
  var at = [u32(0); lanes]
  for k in 0..lanes { at[k] = min(u32(k), last) }
  var rows = [[F32(0); lanes]; 9]
  for k in 0..lanes { rows[0][k] = part[Int(at[k])].left.x }
  for k in 0..lanes { rows[1][k] = part[Int(at[k])].left.y }
  for k in 0..lanes { rows[2][k] = part[Int(at[k])].left.openness }
  for k in 0..lanes { rows[3][k] = part[Int(at[k])].right.x }
  for k in 0..lanes { rows[4][k] = part[Int(at[k])].right.y }
  for k in 0..lanes { rows[5][k] = part[Int(at[k])].right.openness }
  for k in 0..lanes { rows[6][k] = part[Int(at[k])].head.x }
  for k in 0..lanes { rows[7][k] = part[Int(at[k])].head.y }
  for k in 0..lanes { rows[8][k] = part[Int(at[k])].head.z }
  Block {
    left: EyeRows { x: rows[0], y: rows[1], openness: rows[2] },
    right: EyeRows { x: rows[3], y: rows[4], openness: rows[5] },
    head: HeadRows { x: rows[6], y: rows[7], z: rows[8] },
  }
}

// Asks for a later block than the one at `start`, since gathers would otherwise wait for memory.
pub inline fn prefetch_after(list: [Sample], start: Size) {
  for k in 0..lanes by 2 { list.prefetch(start + 4 * lanes + k) }
}

// A batch of samples that owns them.
pub type Samples { internal list: List<Sample>, pub readonly size: Size } where list.size == size

pub fn Samples.new() -> Samples { Samples { list: [], size: 0 } }

pub fn Samples.of(list: [Sample]) -> Samples {
  claim result.size == list.size
  claim every i, sample in list { identical(result.at(i), sample) }

  if list.size >= threads.min_samples {
    return Samples { list: copy_on_threads(list), size: list.size }
  }

  Samples { list: copy list, size: list.size }
}

fn copy_on_threads(list: [Sample]) -> List<Sample> {
  claim result.size == list.size
  claim every i, sample in list { identical(result[i], sample) }

  parallel.map(list, sample => sample)
}

pub fn Samples.push(edit self, sample: Sample) {
  claim @size == old @size + 1 and identical(@at(old @size), sample)
  claim every i in 0..old @size { identical(@at(i), (old self).at(i)) }

  @list.push(sample)
  @size += 1
}

pub fn Samples.at(self, index: Int) -> Sample {
  require 0 <= index < @size

  @list[index]
}

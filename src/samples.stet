// What the tracker reports, and which of it can be believed.

import ./screen { Screen }

// Where one eye seems to point, in pixels. `openness` runs from 0 for shut to 1 for wide open.
pub data Eye { x: F32, y: F32, openness: F32 = 1.0 }

// Millimeters from any fixed origin. z is the distance from the screen.
pub data Head { x: F32, y: F32, z: F32 }

pub data Sample { left: Eye, right: Eye, head: Head }

// A lid that's half shut covers part of the pupil, which drags the reading away.
pub const min_openness: F32 = 0.5

// No tracker sees a head ten meters away, so a larger number is its code for "lost".
pub const max_head_millimeters: F32 = 10_000.0

// The reading to give for an eye that the tracker can't see.
pub fn Eye.lost() -> Eye { Eye { x: 0.0, y: 0.0, openness: 0.0 } }

// An eye is valid if it's open, and points within a screen's width and height of the screen. Any
// NaN makes it invalid. This uses `&` so that it has no branch in a vector loop.
pub inline fn Eye.is_valid(self, screen: Screen) -> Bool {
  claim if result { @openness >= 0.5 and @x.is_finite() and @y.is_finite() }
  claim if @openness >= 0.5 and 0.0 <= @x <= F32(screen.width) and 0.0 <= @y <= F32(screen.height) {
    result
  }

  (@openness >= min_openness)
    & is_in_reach(@x, F32(screen.width))
    & is_in_reach(@y, F32(screen.height))
}

inline fn is_in_reach(reading: F32, side: F32) -> Bool {
  (reading >= -side) & (reading <= 2.0 * side)
}

pub inline fn Head.is_valid(self) -> Bool {
  (@x.abs() <= max_head_millimeters)
    & (@y.abs() <= max_head_millimeters)
    & (@z.abs() <= max_head_millimeters)
}

pub const lanes = 16

// One number from each of 16 samples, which is one or two vectors.
pub type Row = [F32; lanes]

pub data EyeRows { x: Row, y: Row, openness: Row }
pub data HeadRows { x: Row, y: Row, z: Row }
pub data Block { left: EyeRows, right: EyeRows, head: HeadRows }

pub inline fn EyeRows.at(self, lane: Int) -> Eye {
  require 0 <= lane < lanes

  Eye { x: @x[lane], y: @y[lane], openness: @openness[lane] }
}

pub inline fn HeadRows.at(self, lane: Int) -> Head {
  require 0 <= lane < lanes

  Head { x: @x[lane], y: @y[lane], z: @z[lane] }
}

pub fn Block.at(self, lane: Int) -> Sample {
  require 0 <= lane < lanes

  Sample { left: @left.at(lane), right: @right.at(lane), head: @head.at(lane) }
}

pub fn Block.put(edit self, lane: Int, sample: Sample) {
  require 0 <= lane < lanes

  Sample { left, right, head } = sample
  (@left.x[lane], @left.y[lane], @left.openness[lane]) = (left.x, left.y, left.openness)
  (@right.x[lane], @right.y[lane], @right.openness[lane]) = (right.x, right.y, right.openness)
  (@head.x[lane], @head.y[lane], @head.z[lane]) = (head.x, head.y, head.z)
}

// A block in which every eye is shut.
pub fn Block.blank() -> Block {
  zeros = [F32(0); lanes]
  shut = EyeRows { x: zeros, y: zeros, openness: zeros }
  Block { left: shut, right: shut, head: HeadRows { x: zeros, y: zeros, z: zeros } }
}

// A list of samples, stored in whole blocks so that vector loops need no shuffles and no tail.
pub type Samples { internal blocks: List<Block>, pub readonly size: Size }
  where blocks.size == (size + lanes - 1) / lanes

pub fn Samples.new() -> Samples { Samples { blocks: [], size: 0 } }

pub fn Samples.of(list: [Sample]) -> Samples {
  claim result.size == list.size
  claim every i, sample in list { identical(result.at(i), sample) }

  var samples = Samples()
  samples.blocks.reserve(list.size.ceil_div(lanes))
  for sample in list { samples.push(sample) }
  samples
}

pub fn Samples.push(edit self, sample: Sample) {
  claim @size == old @size + 1 and identical(@at(old @size), sample)
  claim every i in 0..old @size { identical(@at(i), (old self).at(i)) }

  if @size % lanes == 0 { @blocks.push(Block.blank()) }
  @blocks[@size / lanes].put(@size % lanes, sample)
  @size += 1
}

pub fn Samples.at(self, index: Int) -> Sample {
  require 0 <= index < @size

  @blocks[index / lanes].at(index % lanes)
}

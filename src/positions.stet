// Applies a correction to a list of samples, or to one. specs/plain.stet has the plain version.

import ./blocks { Packed }
import ./eye_bits { EyeBits }
import ./mapper { Mapper }
import ./samples { Sample, Samples, lanes }
import ./screen { Pixel, Screen }
import ./single { Found }
import ./threads
import ./specs/exact
import ./specs/plain

// Which eyes a position came from. One eye is less steady than two. eye_bits.stet relies on
// the order of these cases.
pub type Eyes = left | right | both
pub data Position { pixel: Pixel, eyes: Eyes }

// One answer for each sample, in the samples' order.
pub type Positions { packed: List<Packed>, pub readonly size: Size } where packed.size == size

// Returns none if that sample yielded no position.
pub inline fn Positions.at(self, index: Int) -> Position? {
  require 0 <= index < @size

  // Positions are usually read in order, and a long list of them isn't in the cache.
  if @size > 4096 { @packed.prefetch(index + 512) }
  packed = @packed[index]
  position_of(blocks.x_of(packed), blocks.y_of(packed), blocks.used_of(packed))
}

// What a caller is promised. There's a position exactly when the head and at least one eye are
// valid, and it's on the screen. It names each valid eye, unless the other is valid too and is the
// only one that's fitted.
pub spec fn is_answer(answer: Position?, sample: Sample, screen: Screen, fitted: Eyes?) -> Bool {
  has_left = plain.is_head_valid(sample.head) and plain.is_eye_valid(sample.left, screen)
  has_right = plain.is_head_valid(sample.head) and plain.is_eye_valid(sample.right, screen)
  Position { pixel, eyes } = answer else return not has_left and not has_right
  0 <= pixel.x < screen.width
    and 0 <= pixel.y < screen.height
    and (eyes != :right) == (has_left and not (has_right and fitted == :right))
    and (eyes != :left) == (has_right and not (has_left and fitted == :left))
}

pub fn correct(mapper: Mapper, list: [Sample]) -> Positions {
  claim result.size == list.size
  claim every i, sample in list {
    result.at(i) == exact.position(mapper.fit, mapper.screen, sample)
  }

  claim every i, sample in list {
    is_answer(result.at(i), sample, mapper.screen, mapper.fit.fitted)
  }

  var packed = List<Packed>.filled(list.size, 0)
  if list.size < threads.min_samples {
    correct_into(edit packed, mapper, list)
  } else {
    correct_on_threads(edit packed, mapper, list)
  }

  Positions { packed, size: list.size }
}

pub inline fn correct_batch(mapper: Mapper, batch: Samples) -> Positions {
  correct(mapper, batch.list)
}

// Each thread takes this many samples at a time.
const share = 1 << 13

fn correct_on_threads(edit out: [Packed], mapper: Mapper, list: [Sample]) {
  require out.size == list.size

  claim every i, sample in list { blocks.is_for(out[i], mapper, sample) }

  out.parallel_chunks(share, (start, edit part) => {
    correct_into(edit part, mapper, list[start..start + part.size])
  })
}

// A block costs about as much as this many samples that are corrected singly.
const few = 5

// This isn't a `simd fn`, so that its calls aren't inlined. Inlined in the loop, a block would
// first copy every weight into a row, which a frame's few samples can't repay.
pub fn correct_into(edit out: [Packed], mapper: Mapper, list: [Sample]) {
  require out.size == list.size

  claim every i, sample in list { blocks.is_for(out[i], mapper, sample) }

  var start: Size = 0
  while list.size - start >= lanes {
    samples.prefetch_after(list, start)
    row = blocks.find_first(mapper, list[start..])
    for k in 0..lanes { out[start + k] = row[k] }
    start += lanes
  }

  if list.size - start > few {
    out[start..].copy_from(blocks.find_first(mapper, list[start..])[..list.size - start])
    return
  }

  for i in start..list.size {
    Found { pixel, used } = single.find(mapper, list[i])
    out[i] = blocks.pack(pixel[0], pixel[1], u32(used))
  }
}

// Gives the same answer as `correct`, without using the heap.
pub inline fn correct_one(mapper: Mapper, sample: Sample) -> Position? {
  claim result == exact.position(mapper.fit, mapper.screen, sample)
  claim is_answer(result, sample, mapper.screen, mapper.fit.fitted)
  claim if result is some(position) { mapper.screen.has(position.pixel) }
  claim if sample.left.openness < 0.5 and sample.right.openness < 0.5 { result is none }
  claim never allocates

  Found { pixel, used } = single.find(mapper, sample)
  position_of(pixel[0], pixel[1], used)
}

inline fn position_of(x: Int, y: Int, used: EyeBits) -> Position? {
  Position { pixel: Pixel { x, y }, eyes: try eye_bits.to_eyes(used) }
}

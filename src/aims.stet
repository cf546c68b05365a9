// Steadies a click by taking the median of the last few positions.

part proofs/aims

import ./blocks { Packed }
import ./eye_bits
import ./mapper { Mapper }
import ./positions { Eyes }
import ./ranks { absent }
import ./samples { Sample }
import ./screen { Pixel }
import ./targets { Target }
import ./specs/aim_rules
import ./specs/scores

pub const max_span = 4096

// Every position is within this radius of every other.
pub const max_radius = screen.max_side

// In samples.
pub type Span = Int where 1 <= it <= max_span

// In pixels.
pub type Radius = Int where 0 <= it <= max_radius

// An aim takes `span` samples, and more than half of them have to be within `radius` of it.
pub data Aiming { span: Span, radius: Radius }

// Corrects the last span of the samples, or all of them if there are fewer.
pub fn Aiming.last_positions(self, mapper: Mapper, list: [Sample]) -> List<Packed> {
  claim identical(
    result.map(packed => blocks.unpacked(packed)),
    scores.yielded(mapper.fit, mapper.screen, list).last_items(@span),
  )

  recent = list.last_items(@span)
  var found = List<Packed>.filled(recent.size, 0)
  positions.correct_into(edit found, mapper, recent)
  found
}

// Returns the aim of one span's positions, if they have one.
pub fn Aiming.aim(self, found: [Packed]) -> Pixel? {
  claim result == aim_rules.of_span(found.map(packed => blocks.unpacked(packed)), @span, @radius)

  var keys = List.filled(found.size, absent)
  @of_span(edit keys, found)
}

// Whether just one eye is fitted, and half or more of the positions are the other's.
pub fn rests_on_unfitted_eye(found: [Packed], fitted: Eyes?) -> Bool {
  claim result
    == aim_rules.rests_on_unfitted_eye(found.map(packed => blocks.unpacked(packed)), fitted)

  unfitted = match fitted else :both {
    :left => Eyes.right
    :right => Eyes.left
    :both => return false
  }

  proof eye_counts_agree(found, unfitted)
  2 * found.count(packed => blocks.is_from(packed, unfitted))
    >= found.count(packed => blocks.is_found(packed))
}

// Returns the aim of each span of each look at the target, in order.
pub fn Aiming.of_target(self, mapper: Mapper, target: Target) -> List<Packed> {
  claim identical(
    result.map(packed => blocks.unpacked(packed)),
    aim_rules.of_looks(mapper.fit, mapper.screen, target.looks(), self),
  )

  var all = List<Packed>()
  for fixation in target.fixations { all.append(@of_look(mapper, fixation.samples)) }

  all
}

// Cuts a look into spans from its end, and drops a shorter remainder at its start.
fn Aiming.of_look(self, mapper: Mapper, list: [Sample]) -> List<Packed> {
  spec yielded = scores.yielded(mapper.fit, mapper.screen, list)

  claim identical(result.map(packed => blocks.unpacked(packed)), aim_rules.of_look(yielded, self))

  var found = List<Packed>.filled(list.size, 0), keys = List.filled(@span, absent)
  positions.correct_into(edit found, mapper, list)
  prove identical(found.map(packed => blocks.unpacked(packed)), yielded)
  var all = List<Packed>(), start = list.size % @span
  for done in 0..list.size / @span {
    invariant start == list.size % @span + done * @span and start <= list.size
    invariant identical(
      all.map(packed => blocks.unpacked(packed)),
      aim_rules.of_look(yielded[..start], self),
    )

    all.push(packed_aim(@of_span(edit keys, found[start..start + @span])))
    start += @span
  }

  all
}

// An aim is packed as a position of both eyes, so that a map can be drawn from either.
fn packed_aim(aim: Pixel?) -> Packed {
  require aim is not some(Pixel { x, y }) or (0 <= x < screen.max_side and 0 <= y < screen.max_side)

  claim blocks.unpacked(result) == aim_rules.as_position(aim)

  Pixel { x, y } = aim else return 0
  blocks.pack(i32(x), i32(y), eye_bits.both)
}

// If there's less than a span of positions, the rest count as blinks. `keys` is scratch space.
fn Aiming.of_span(self, edit keys: [u32], found: [Packed]) -> Pixel? {
  require keys.size == found.size

  spec unpacked = found.map(packed => blocks.unpacked(packed))

  claim result == aim_rules.of_span(unpacked, @span, @radius)

  Pixel { x, y } = try middle_of(edit keys, found)
  near = found.count(packed => {
    blocks.is_found(packed)
      and (Int(blocks.x_of(packed)) - x).abs() <= @radius
      and (Int(blocks.y_of(packed)) - y).abs() <= @radius
  })

  prove near == unpacked.count(position => aim_rules.is_near(position, Pixel { x, y }, @radius))
  if 2 * near > @span { Pixel { x, y } } else { none }
}

// The median x and the median y, or none if there's no position. `keys` is scratch space.
pub inline fn middle_of(edit keys: [u32], found: [Packed]) -> Pixel? {
  require keys.size == found.size

  claim result == aim_rules.middle_of(found.map(packed => blocks.unpacked(packed)))

  count = found.count(packed => blocks.is_found(packed))
  if count == 0 { return none }

  x = lower_median(edit keys, found, count, packed => blocks.x_of(packed))
  y = lower_median(edit keys, found, count, packed => blocks.y_of(packed))
  proof are_the_medians(found, x, y)
  Pixel { x, y }
}

// The median of the `count` positions on one axis, or the lower of two middles.
inline fn lower_median(
  edit keys: [u32],
  found: [Packed],
  count: Int,
  axis: fn(Packed) -> u16,
) -> Int {
  require keys.size == found.size
  proved require count > 0 and count == found.count(packed => blocks.is_found(packed))

  claim is_middle(found, result, packed => axis(packed))

  for i, packed in found {
    keys[i] = if blocks.is_found(packed) { u32(axis(packed)) } else { absent }
  }

  prove ranks.up_to(keys, absent - 1) == count
  ranks.nth(keys, (count - 1) / 2)
}

// Measures how large a button one target needs, from its positions or from its aims.

part proofs/needs

import cpu/simd512
import ./aims { Aiming }
import ./blocks { Packed }
import ./cells { cells_per_side }
import ./correction { Correction }
import ./mapper { Mapper }
import ./maps { ZoomMap }
import ./positions { Position }
import ./ranks { absent }
import ./samples { Sample }
import ./screen { Button, Pixel, Screen }
import ./targets { Target }
import ./specs/aim_rules
import ./specs/map_rules
import ./specs/recorded
import ./specs/scores

// How far one target's positions fell from it along one axis, in pixels.
pub data Scatter {
  // All but one position in 40 are this close to the target.
  reach: Int,
  // How far the middle position is from the target.
  offset: Int,
  // All but one position in 40 are this close to the middle one.
  jitter: Int,
}

// `landings` are positions within its reach. They include all that are more than a cell's width or
// height from the target, and there are usually none.
pub data Need { pixel: Pixel, across: Scatter, down: Scatter, landings: List<Pixel> = [] }

// Each axis loses at most one position in 40, so this holds at least 95% of them.
pub fn Need.button(self) -> Button {
  Button { width: 2 * @across.reach + 1, height: 2 * @down.reach + 1 }
}

// Widens its button to cover another measurement of the same target.
pub fn Need.include(edit self, other: Need) {
  claim @pixel == old @pixel
    and @across.reach >= old @across.reach
    and @down.reach >= old @down.reach
    and @landings == old @landings

  @across = wider(@across, other.across)
  @down = wider(@down, other.down)
}

fn wider(a: Scatter, b: Scatter) -> Scatter {
  Scatter {
    reach: max(a.reach, b.reach),
    offset: max(a.offset, b.offset),
    jitter: max(a.jitter, b.jitter),
  }
}

// Positions stop at the screen's edges, which hides any drift beyond them, though a button a little
// farther in would feel all of it. So if they get that far, they're also measured with the whole
// picture slid to the middle of the screen.
pub fn measure(fit: Correction, screen: Screen, target: Target) -> Need {
  claim map_rules.is_for(result, fit, screen, target)

  var need = measure_on_screen(fit, screen, target)
  if need.reaches_an_edge(screen) {
    (slid, middle) = slid_to_middle(fit, screen, target.pixel)
    need.include(measure_on_screen(slid, screen, Target { ..target, pixel: middle }))
  }

  need
}

// The same, with aims in place of positions. Returns none if the target has no aim.
pub fn measure_aims(fit: Correction, screen: Screen, target: Target, aiming: Aiming) -> Need? {
  claim map_rules.is_for_aims(result, fit, screen, target, aiming)

  found = aiming.of_target(Mapper(fit, screen), target)
  if not found.any(packed => blocks.is_found(packed)) { return none }

  var need = need_of(found, target.pixel, screen)
  if need.reaches_an_edge(screen) {
    (slid, middle) = slid_to_middle(fit, screen, target.pixel)

    // A span that's only steady because it stops at an edge still clicks. So the spans that count
    // are the same ones, however far their positions spread once they're slid.
    var drifted =
      Aiming { ..aiming, radius: aims.max_radius }.of_target(Mapper(slid, screen), target)
    for i, packed in found {
      if not blocks.is_found(packed) { drifted[i] = packed }
    }

    need.include(need_of(drifted, middle, screen))
  }

  need
}

// For a target that has no aim. Its button just holds the median of all its positions.
pub fn measure_median(fit: Correction, screen: Screen, target: Target) -> Need? {
  spec expected = aim_rules.middle_of(scores.yielded(fit, screen, target.samples()))

  claim (result is none) == (expected is none)
  claim if result is some(need) and expected is some(pixel) {
    map_rules.reaches(need, target.pixel, pixel, screen)
  }

  found = positions_at(fit, screen, target)
  var keys = List.filled(found.size, absent)
  middle = try aims.middle_of(edit keys, found)
  Need {
    pixel: target.pixel,
    across: lone(middle.x - target.pixel.x),
    down: lone(middle.y - target.pixel.y),
    landings: [middle],
  }
}

// The scatter of one position that's this far from its target.
fn lone(away: Int) -> Scatter { Scatter { reach: away.abs(), offset: away.abs(), jitter: 0 } }

// Returns a correction that moves the pixel to the middle, or as near as it can, and where that is.
fn slid_to_middle(fit: Correction, screen: Screen, pixel: Pixel) -> (Correction, Pixel) {
  var slid = fit
  (right, down) = slid.slide(screen.width / 2 - pixel.x, screen.height / 2 - pixel.y)
  (slid, Pixel { x: pixel.x + right, y: pixel.y + down })
}

fn Need.reaches_an_edge(self, screen: Screen) -> Bool {
  @across.reach >= min(@pixel.x, screen.width - 1 - @pixel.x)
    or @down.reach >= min(@pixel.y, screen.height - 1 - @pixel.y)
}

// needs.tests has the plain version.
simd fn measure_on_screen(fit: Correction, screen: Screen, target: Target) -> Need {
  claim map_rules.is_for(result, fit, screen, target)

  simd512.enable()
  need_of(positions_at(fit, screen, target), target.pixel, screen)
}

// The position of each sample of each look at the target, in order.
fn positions_at(fit: Correction, screen: Screen, target: Target) -> List<Packed> {
  claim identical(
    result.map(packed => blocks.unpacked(packed)),
    scores.yielded(fit, screen, target.samples()),
  )

  mapper = Mapper(fit, screen)
  var found = List<Packed>.filled(target.size(), 0), start: Size = 0
  spec var done: List<Sample> = []
  for at, fixation in target.fixations {
    invariant identical(done, target.fixations[..at].flat_map(each => each.samples))
    invariant start == done.size and start == target.fixations[..at].sum(each => each.samples.size)
    invariant found.size == target.size() and start <= found.size
    invariant every i, sample in done { blocks.is_for(found[i], mapper, sample) }

    end = start + fixation.samples.size
    positions.correct_into(edit found[start..end], mapper, fixation.samples)
    spec done = done + fixation.samples
    start = end
  }

  found
}

// `found` has a target's positions or its aims, and at least one.
simd fn need_of(found: [Packed], target: Pixel, screen: Screen) -> Need {
  claim map_rules.suits(result, target, found.map(packed => blocks.unpacked(packed)), screen)

  simd512.enable()
  across = scatter(found, target.x, packed => blocks.x_of(packed))
  down = scatter(found, target.y, packed => blocks.y_of(packed))
  spec yielded = found.map(packed => blocks.unpacked(packed))
  prove every button: Button {
    if button.width > 2 * across.reach and button.height > 2 * down.reach {
      scores.holds(button, target, yielded)
    }
  } by {
    both_axes_hold(found, button, target, across.reach, down.reach)
  }

  landings = far_landings(found, target, across.reach, down.reach, screen)
  need = Need { pixel: target, across, down, landings }
  prove every map: ZoomMap {
    every button: Button {
      if map_rules.allows_for(map, need, screen) {
        20 * yielded.count(position => map_rules.is_misclick(map, button, target, position))
          <= yielded.count(position => position is not none)
      }
    }
  } by {
    misclicks_are_past(found, map, button, need, screen)
  }

  need
}

fn far_landings(
  found: [Packed],
  target: Pixel,
  across: Int,
  down: Int,
  screen: Screen,
) -> List<Pixel> {
  require screen.has(target)

  claim every packed in found { is_noted(packed, target, across, down, result, screen) }

  if not is_far(across, down, screen) { return [] }

  var landings = List<Pixel>()
  for packed in found {
    pixel = Pixel { x: blocks.x_of(packed), y: blocks.y_of(packed) }
    (x, y) = ((pixel.x - target.x).abs(), (pixel.y - target.y).abs())
    is_in_reach = blocks.is_found(packed) and x <= across and y <= down
    if is_in_reach and is_far(x, y, screen) { landings.push(pixel) }
  }

  landings
}

// A miss that's no larger than a cell ends in the target's cell, or in one that touches it.
fn is_far(across: Int, down: Int, screen: Screen) -> Bool {
  across > screen.width / cells_per_side or down > screen.height / cells_per_side
}

inline fn scatter(found: [Packed], target: Int, axis: fn(Packed) -> u16) -> Scatter {
  claim 40 * found.count(packed => is_past(packed, axis(packed), target, result.reach))
    <= found.count(packed => blocks.is_found(packed))

  count = found.count(packed => blocks.is_found(packed))
  var keys = List.filled(found.size, absent)
  middle = Int(nth_distance(edit keys, found, 0, count / 2, axis))
  rank = count - 1 - count / 40
  Scatter {
    reach: nth_distance(edit keys, found, u16(target), rank, axis),
    offset: (middle - target).abs(),
    jitter: nth_distance(edit keys, found, u16(middle), rank, axis),
  }
}

// Ranks the positions by their distance from `center` on one axis. `keys` is scratch space.
inline fn nth_distance(
  edit keys: [u32],
  found: [Packed],
  center: u16,
  rank: Size,
  axis: fn(Packed) -> u16,
) -> Int {
  require keys.size == found.size

  // More than `rank` positions are within the answer, if there are that many.
  spec count = found.count(packed => blocks.is_found(packed))

  claim if rank < count {
    count - found.count(packed => is_past(packed, axis(packed), center, result)) > rank
  }

  for i, packed in found {
    distance = u32((i32(axis(packed)) - i32(center)).abs())
    keys[i] = if blocks.is_found(packed) { distance } else { absent }
  }

  nth = ranks.nth(keys, rank)
  prove every i, packed in found {
    Int(keys[i] <= nth and keys[i] != absent) + Int(is_past(packed, axis(packed), center, nth))
      == Int(blocks.is_found(packed))
  }

  prove ranks.up_to(keys, absent - 1) == count
  nth
}

// What the aim of some positions is, by counting them. Only claims use it. It shares no code with
// what it checks.

import ../aims { Aiming }
import ../correction { Correction }
import ../positions { Eyes, Position }
import ../samples { Sample }
import ../screen { Pixel, Screen }
import ../targets { Look, Session }
import ./plain
import ./recorded { Corner }
import ./scores

// The aim of the last span of the positions.
pub spec fn last(found: [Position?], span: Int, radius: Int) -> Pixel? {
  of_span(found[max(0, found.size - max(span, 0))..], span, radius)
}

pub spec fn of_span(found: [Position?], span: Int, radius: Int) -> Pixel? {
  middle = try middle_of(found)
  near = found.count(position => is_near(position, middle, radius))
  if 2 * near > span { middle } else { none }
}

pub spec fn middle_of(found: [Position?]) -> Pixel? {
  Pixel { x: try median(found, :across), y: try median(found, :down) }
}

pub spec fn is_near(position: Position?, aim: Pixel, radius: Int) -> Bool {
  Position { pixel, .. } = position else return false
  -radius <= pixel.x - aim.x <= radius and -radius <= pixel.y - aim.y <= radius
}

// Whether just one eye is fitted, and half or more of the positions came from the other.
pub spec fn rests_on_unfitted_eye(found: [Position?], fitted: Eyes?) -> Bool {
  all = found.count(position => position is not none)
  (fitted == :left and 2 * found.count(position => position?.eyes == :right) >= all)
    or (fitted == :right and 2 * found.count(position => position?.eyes == :left) >= all)
}

pub type Axis = across | down

pub spec fn on(axis: Axis, position: Position?) -> Int? {
  Position { pixel, .. } = try position
  if axis is :across { pixel.x } else { pixel.y }
}

pub spec fn median(found: [Position?], axis: Axis) -> Int? {
  at = try found.find_where(position => on(axis, position) is some(n) and is_median(found, axis, n))
  on(axis, found[at])
}

// Under half of the positions are below it, and at least half are no higher. Of two middles, that's
// true of just the lower.
pub spec fn is_median(found: [Position?], axis: Axis, middle: Int) -> Bool {
  2 * up_to(found, axis, middle - 1)
    < found.count(position => position is not none)
    <= 2 * up_to(found, axis, middle)
}

pub spec fn up_to(found: [Position?], axis: Axis, limit: Int) -> Int {
  found.count(position => on(axis, position) is some(n) and n <= limit)
}

// The aim of each span, cut from the look's end. Each is given as a position of both eyes, so that
// what's said of a target's positions can be said of its aims.
pub spec fn of_look(found: [Position?], aiming: Aiming) -> [Position?] {
  start = found.size - aiming.span
  if start < 0 { return [] }

  of_look(found[..start], aiming)
    + [as_position(of_span(found[start..], aiming.span, aiming.radius))]
}

pub spec fn as_position(aim: Pixel?) -> Position? { Position { pixel: try aim, eyes: :both } }

pub spec fn of_looks(
  fit: Correction,
  screen: Screen,
  looks: [[Sample]],
  aiming: Aiming,
) -> [Position?] {
  looks.flat_map(list => of_look(scores.yielded(fit, screen, list), aiming))
}

// The aims of all the looks at this pixel.
pub spec fn at(
  fit: Correction,
  screen: Screen,
  sessions: [Session],
  aiming: Aiming,
  pixel: Pixel,
) -> [Position?] {
  of_looks(fit, screen, recorded.looks_at(recorded.looks(sessions), pixel), aiming)
}

pub spec fn has_aim(found: [Position?]) -> Bool {
  any aim in found { aim is not none }
}

// The median of all the positions at this target, if it has positions but no aim.
pub spec fn aimless_median(
  fit: Correction,
  screen: Screen,
  sessions: [Session],
  aiming: Aiming,
  target: Pixel,
) -> Pixel? {
  if has_aim(at(fit, screen, sessions, aiming, target)) { return none }
  middle_of(scores.yielded(fit, screen, recorded.at(sessions, target)))
}

// Whether the pixel is on the screen, and has targets with an aim on all sides of it.
pub spec fn is_measured(
  fit: Correction,
  screen: Screen,
  sessions: [Session],
  aiming: Aiming,
  pixel: Pixel,
) -> Bool {
  plain.is_on(screen, pixel) and every corner: Corner {
    any target: Pixel {
      has_aim(at(fit, screen, sessions, aiming, target))
        and recorded.is_toward(corner, pixel, target, screen)
    }
  }
}

// Only a look with a position has an aim.
pub proof fn needs_a_position(found: [Position?], aiming: Aiming) {
  claim if has_aim(of_look(found, aiming)) { has_aim(found) }

  if found.size >= aiming.span { needs_a_position(found[..found.size - aiming.span], aiming) }
}

// Only a target with a valid sample has an aim.
pub proof fn needs_a_sample(
  fit: Correction,
  screen: Screen,
  looks: [Look],
  aiming: Aiming,
  pixel: Pixel,
) {
  claim if has_aim(of_looks(fit, screen, recorded.looks_at(looks, pixel), aiming)) {
    recorded.has_valid(recorded.among(looks, pixel), screen)
  }

  if looks.last() is some(look) {
    needs_a_sample(fit, screen, looks[..looks.size - 1], aiming, pixel)
    needs_a_position(scores.yielded(fit, screen, look.samples), aiming)
  }
}

// There's only one median.
pub proof fn is_the_median(found: [Position?], axis: Axis, middle: Int) {
  require is_median(found, axis, middle), any position in found { on(axis, position) == middle }

  claim median(found, axis) == middle
}

// Whether the pixel is in the rectangle that has these two corners.
pub spec fn is_between(pixel: Pixel?, first: Pixel, last: Pixel) -> Bool {
  pixel is some(Pixel { x, y }) and first.x <= x <= last.x and first.y <= y <= last.y
}

// Whether the rectangle holds each of the positions that came from these eyes.
pub spec fn are_between(found: [Position?], eyes: Eyes, first: Pixel, last: Pixel) -> Bool {
  every position in found {
    if position?.eyes == eyes { is_between(position?.pixel, first, last) }
  }
}

// If one eye is fitted and the aim doesn't rest on the other, it's among the fitted eye's
// positions.
pub proof fn follows_the_fitted_eye(
  found: [Position?],
  fitted: Eyes,
  span: Int,
  radius: Int,
  first: Pixel,
  last: Pixel,
) {
  require fitted != :both, every position in found { position?.eyes != :both }
  require not rests_on_unfitted_eye(found, fitted), are_between(found, fitted, first, last)

  claim if of_span(found, span, radius) is some(aim) { is_between(aim, first, last) }

  prove found.count(position => position?.eyes == :left)
      + found.count(position => position?.eyes == :right)
    == found.count(position => position is not none)

  stays_between(found, span, radius, first, last)
}

// If over half of the positions are in a rectangle, any aim is too.
pub proof fn stays_between(found: [Position?], span: Int, radius: Int, first: Pixel, last: Pixel) {
  spec inside = found.count(position => is_between(position?.pixel, first, last))

  claim if 2 * inside > found.count(position => position is not none)
      and of_span(found, span, radius) is some(aim) {
    is_between(aim, first, last)
  }

  if of_span(found, span, radius) is some(Pixel { x, y }) {
    prove if x < first.x {
      up_to(found, :across, x) + inside <= found.count(position => position is not none)
    }

    prove if y < first.y {
      up_to(found, :down, y) + inside <= found.count(position => position is not none)
    }

    prove if x > last.x { inside <= up_to(found, :across, x - 1) }
    prove if y > last.y { inside <= up_to(found, :down, y - 1) }
  }
}

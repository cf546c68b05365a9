// The lemmas and terms that only needs.stet's proofs use.

part of needs

spec fn is_past(packed: Packed, at: Int, center: Int, reach: Int) -> Bool {
  blocks.is_found(packed) and (at - center > reach or center - at > reach)
}

proof fn both_axes_hold(found: [Packed], button: Button, target: Pixel, across: Int, down: Int) {
  require button.width > 2 * across, button.height > 2 * down

  claim found
      .map(packed => blocks.unpacked(packed))
      .count(position => scores.is_off(button, target, position))
    <= found.count(packed => is_past(packed, blocks.x_of(packed), target.x, across))
      + found.count(packed => is_past(packed, blocks.y_of(packed), target.y, down))
  claim found.map(packed => blocks.unpacked(packed)).count(position => position is not none)
    == found.count(packed => blocks.is_found(packed))
}

// A position that's within reach is beside its target, or else among the landings.
spec fn is_noted(
  packed: Packed,
  target: Pixel,
  across: Int,
  down: Int,
  landings: [Pixel],
  screen: Screen,
) -> Bool {
  Position { pixel, .. } = blocks.unpacked(packed) else return true
  is_past(packed, pixel.x, target.x, across)
    or is_past(packed, pixel.y, target.y, down)
    or recorded.is_beside(pixel, target, screen)
    or landings.has(pixel)
}

proof fn misclicks_are_past(
  found: [Packed],
  map: ZoomMap,
  button: Button,
  need: Need,
  screen: Screen,
) {
  require every packed in found {
    is_noted(packed, need.pixel, need.across.reach, need.down.reach, need.landings, screen)
  }

  claim if map_rules.allows_for(map, need, screen) {
    found
        .map(packed => blocks.unpacked(packed))
        .count(position => map_rules.is_misclick(map, button, need.pixel, position))
      <= found.count(
        packed => is_past(packed, blocks.x_of(packed), need.pixel.x, need.across.reach)
      ) + found.count(packed => is_past(packed, blocks.y_of(packed), need.pixel.y, need.down.reach))
  }

  claim found.map(packed => blocks.unpacked(packed)).count(position => position is not none)
    == found.count(packed => blocks.is_found(packed))
}

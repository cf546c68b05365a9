// The lemmas and terms that only aims.stet's proofs use.

part of aims

// The same as `aim_rules.is_median`, of positions that are packed. It's also one of them.
spec fn is_middle(found: [Packed], middle: Int, axis: fn(Packed) -> u16) -> Bool {
  2 * found.count(packed => blocks.is_found(packed) and axis(packed) < middle)
      < found.count(packed => blocks.is_found(packed))
      <= 2 * found.count(packed => blocks.is_found(packed) and axis(packed) <= middle)
    and any packed in found { blocks.is_found(packed) and axis(packed) == middle }
}

proof fn are_the_medians(found: [Packed], x: Int, y: Int) {
  require is_middle(found, x, packed => blocks.x_of(packed))
  require is_middle(found, y, packed => blocks.y_of(packed))

  spec unpacked = found.map(packed => blocks.unpacked(packed))

  claim aim_rules.median(unpacked, :across) == x and aim_rules.median(unpacked, :down) == y

  counts_agree(found, x - 1)
  counts_agree(found, x)
  counts_agree(found, y - 1)
  counts_agree(found, y)
  aim_rules.is_the_median(unpacked, :across, x)
  aim_rules.is_the_median(unpacked, :down, y)
}

proof fn counts_agree(found: [Packed], limit: Int) {
  spec unpacked = found.map(packed => blocks.unpacked(packed))

  claim unpacked.count(position => position is not none)
    == found.count(packed => blocks.is_found(packed))
  claim aim_rules.up_to(unpacked, :across, limit)
    == found.count(packed => blocks.is_found(packed) and blocks.x_of(packed) <= limit)
  claim aim_rules.up_to(unpacked, :down, limit)
    == found.count(packed => blocks.is_found(packed) and blocks.y_of(packed) <= limit)
}

proof fn eye_counts_agree(found: [Packed], eyes: Eyes) {
  spec unpacked = found.map(packed => blocks.unpacked(packed))

  claim unpacked.count(position => position is not none)
    == found.count(packed => blocks.is_found(packed))
  claim unpacked.count(position => position?.eyes == eyes)
    == found.count(packed => blocks.is_from(packed, eyes))
}

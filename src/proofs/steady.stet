// The lemmas and terms that only steady.stet's proofs use.

part of steady

spec fn is_usable(eye: Eye, head: Head, screen: Screen) -> Bool {
  plain.is_head_valid(head) and plain.is_eye_valid(eye, screen)
}

spec fn are_keys(x: u32, y: u32, eye: Eye, head: Head, screen: Screen) -> Bool {
  (x != absent) == is_usable(eye, head, screen) and are_in_reach(x, y)
}

spec fn are_in_reach(x: u32, y: u32) -> Bool {
  if x == absent { y == absent } else { is_in_reach(x) and is_in_reach(y) }
}

spec fn is_in_reach(key: u32) -> Bool { key != absent and F32.from_ordered_bits(key).abs() <= 1e5 }

spec fn is_distance(key: u32) -> Bool { key != absent and 0.0 <= F32.from_ordered_bits(key) <= 1e7 }

// Two lists have as many keys if they're absent in the same places, and past the shorter one's end.
proof fn same_present(long: [u32], short: [u32]) {
  require short.size <= long.size
  require every i, key in long { (key == absent) == (i >= short.size or short[i] == absent) }

  claim long.count(key => key != absent) == short.count(key => key != absent)
}

proof fn counts_readings(keys: [u32], list: [Sample], side: EyeSide, screen: Screen) {
  require keys.size == list.size
  require every i, sample in list {
    (keys[i] != absent) == recorded.has_reading(sample, side, screen)
  }

  claim keys.count(key => key != absent)
    == list.count(sample => recorded.has_reading(sample, side, screen))
}

proof fn limit_is_no_less(key: u32) {
  require is_distance(key)

  claim key <= (stray_factor * F32.from_ordered_bits(key)).ordered_bits()

  middle = F32.from_ordered_bits(key)
  prove middle <= stray_factor * middle
}

proof fn key_is_in_reach(reading: F32) {
  claim if reading.abs() <= 1e5 { is_in_reach(reading.ordered_bits()) }
}

proof fn distance_is_a_key(x: u32, y: u32, middle_x: F32, middle_y: F32) {
  spec distance = (F32.from_ordered_bits(x) - middle_x).hypot(F32.from_ordered_bits(y) - middle_y)

  claim if is_in_reach(x) and is_in_reach(y) and middle_x.abs() <= 1e5 and middle_y.abs() <= 1e5 {
    is_distance(distance.ordered_bits())
  }

  prove identical(F32.from_ordered_bits(distance.ordered_bits()), distance)
}

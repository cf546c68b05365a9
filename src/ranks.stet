// Finds medians and other ranks without sorting, by counting in vector loops.

import cpu/simd512

// Stands in for a number that's missing, so that a list of keys needn't be packed.
pub const absent = u32.max_value()

// Returns the key that would be at index `rank` if the keys were sorted. Each pass halves the range
// that it can be in, so there are at most 32, and usually about a dozen.
pub simd fn nth(keys: [u32], rank: Size) -> u32 {
  require rank < keys.size

  tested claim result == keys.sorted()[rank]

  simd512.enable()
  var low = smallest_from(keys, 0), high = largest_up_to(keys, absent - 1)
  if count_up_to(keys, high) <= rank { return absent }

  while low < high {
    middle = low + (high - low) / 2
    count = count_up_to(keys, middle)
    if count == rank { return smallest_from(keys, middle + 1) }
    if count == rank + 1 { return largest_up_to(keys, middle) }
    if count > rank { high = middle } else { low = middle + 1 }
  }

  low
}

inline fn count_up_to(keys: [u32], limit: u32) -> Int {
  var count = 0
  for key in keys { count += Int(key <= limit) }
  count
}

inline fn smallest_from(keys: [u32], limit: u32) -> u32 {
  var smallest = absent
  for key in keys {
    smallest = min(smallest, if key >= limit { key } else { absent })
  }

  smallest
}

inline fn largest_up_to(keys: [u32], limit: u32) -> u32 {
  var largest: u32 = 0
  for key in keys {
    largest = max(largest, if key <= limit { key } else { 0 })
  }

  largest
}

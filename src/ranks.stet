// Finds medians and other ranks without sorting, by counting in vector loops.

part proofs/ranks

import cpu/simd512

// Stands in for a number that's missing, so that a list of keys needn't be packed.
pub const absent = u32.max_value()

// How many keys are at most `limit`.
pub spec fn up_to(keys: [u32], limit: Int) -> Int { keys.count(key => key <= limit) }

// At most `rank` keys are smaller than this one, and more than that are no larger.
pub spec fn is_at_rank(keys: [u32], key: u32, rank: Int) -> Bool {
  up_to(keys, key - 1) <= rank < up_to(keys, key)
}

// Returns the key that would be at index `rank` if the keys were sorted. Each pass halves the range
// that it can be in, so there are at most 32, and usually about a dozen.
pub simd fn nth(keys: [u32], rank: Size) -> u32 {
  require rank < keys.size

  claim is_at_rank(keys, result, rank)
  claim keys.has(result) by { counts_between(keys, result - 1, result) }
  claim result == keys.sorted()[rank] by { sorted_at_rank(keys, result, rank) }

  simd512.enable()
  var low = smallest_from(keys, 0), high = largest_up_to(keys, absent - 1)
  if count_up_to(keys, high) <= rank { return absent }

  while low < high {
    invariant up_to(keys, low - 1) <= rank < up_to(keys, high)

    middle = low + (high - low) / 2
    count = count_up_to(keys, middle)
    if count == rank { return smallest_from(keys, middle + 1) }

    if count == rank + 1 { return largest_up_to(keys, middle) }
    if count > rank { high = middle } else { low = middle + 1 }
  }

  low
}

inline fn count_up_to(keys: [u32], limit: u32) -> Int {
  claim result == up_to(keys, limit)

  var count = 0
  for key in keys { count += Int(key <= limit) }
  count
}

inline fn smallest_from(keys: [u32], limit: u32) -> u32 {
  claim every key in keys { key < limit or key >= result }
  claim result == absent or (result >= limit and keys.has(result))

  var smallest = absent
  for key in keys {
    smallest = min(smallest, if key >= limit { key } else { absent })
  }

  smallest
}

inline fn largest_up_to(keys: [u32], limit: u32) -> u32 {
  claim every key in keys { key > limit or key <= result }
  claim result == 0 or (result <= limit and keys.has(result))

  var largest: u32 = 0
  for key in keys {
    largest = max(largest, if key <= limit { key } else { 0 })
  }

  largest
}

// The lemmas and terms that only ranks.stet's proofs use.

part of ranks

// Raising the limit raises the count just if it passes a key.
proof fn counts_between(keys: [u32], low: Int, high: Int) {
  claim if low <= high { up_to(keys, low) <= up_to(keys, high) }
  claim if low <= high {
    (up_to(keys, low) == up_to(keys, high)) == every key in keys { key <= low or key > high }
  }
}

proof fn sorted_at_rank(keys: [u32], key: u32, rank: Int) {
  require 0 <= rank < keys.size, is_at_rank(keys, key, rank)

  claim key == keys.sorted()[rank]

  sorted = keys.sorted()
  sorted_count(sorted, key, rank)
  sorted_count(sorted, key - 1, rank)
}

proof fn sorted_count(sorted: [u32], limit: Int, rank: Int) {
  require 0 <= rank < sorted.size
  require every j in 0..sorted.size {
    every i in 0..j { sorted[i] <= sorted[j] }
  }

  claim (sorted[rank] <= limit) == (rank < up_to(sorted, limit))
}

// Spreads large jobs over the cores. Small ones stay on the caller's thread, and start no other.

import parallel

// With fewer samples than this, waking the other cores costs about as much as it saves.
pub const min_samples = 1 << 15

// Maps the items, which between them stand for `samples` samples' worth of work.
pub inline fn map<T: Any, U>(items: [T], samples: Int, f: pure fn(T) -> U) -> List<U> {
  claim result.size == items.size
  claim every i, item in items { identical(result[i], f(item)) }

  if samples < min_samples {
    items.map(item => f(item))
  } else {
    parallel.map(items, item => f(item))
  }
}

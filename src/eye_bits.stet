// Which eyes a position came from, as the two bits that the vector code works with. This is the
// only place that turns them to and from `Eyes`.

import ./positions { Eyes }

pub type EyeBits = Int where neither <= it <= both

pub const neither = 0
pub const left = 1
pub const right = 2
pub const both = left | right

pub inline fn of(eyes: Eyes) -> EyeBits {
  match eyes {
    :left => left
    :right => right
    :both => both
  }
}

// This relies on `Eyes` being in the order of its bits, and the claim fails if it isn't. A match
// would add about four instructions to each position that a caller reads.
pub inline fn to_eyes(bits: EyeBits) -> Eyes? {
  claim result == meaning(bits)

  if bits == neither { none } else { Eyes.all[bits - left] }
}

// The eyes that the bits stand for, in the terms that claims use.
pub spec fn meaning(bits: EyeBits) -> Eyes? {
  if bits == neither { return none }
  if bits == left { Eyes.left } else if bits == right { Eyes.right } else { Eyes.both }
}

// Whether the bits are set for just the eyes that are used.
pub spec fn are_for(bits: EyeBits, has_left: Bool, has_right: Bool) -> Bool {
  bits == left * Int(has_left) + right * Int(has_right)
}

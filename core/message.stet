// What tasks send to each other, and how a receiver says what it wants.

must only panic explicitly

import ./bits { bit, highest_bit }

// A message's type, whose meaning is up to the program. A set of kinds fits in a 32-bit mask.
pub type Kind = u8 where it < 32

// A higher number is more urgent. A set of priorities fits in a 32-bit bitmap.
pub type Priority = u8 where it < 32

// Messages of this priority and above are cues, and the rest are routine traffic.
pub const lowest_cue: Priority = 16

// A key, such as a fader's number, marks a message as replaceable. Messages with the same kind and
// key are versions of one value, and a newer one replaces those that are no more urgent than it is.
pub data Message<Payload: Plain> {
  kind: Kind,
  priority: Priority,
  payload: Payload,
  key: u32? = none,
}

// A set of kinds, with a bit for each.
pub data Mask { bits: u32 }

pub fn Mask.all() -> Mask {
  claim every kind: Kind { result.has(kind) }

  Mask { bits: 0xffff_ffff }
}

pub fn Mask.of(kinds: [Kind]) -> Mask {
  claim every kind: Kind { result.has(kind) == kinds.has(kind) }

  var bits: u32 = 0
  for kind in kinds { bits |= bit(kind) }

  Mask { bits }
}

pub fn Mask.has(self, kind: Kind) -> Bool {
  claim result == has_bit32(@bits, kind)

  (@bits & bit(kind)) != 0
}

internal spec fn is_subset(part: u32, whole: u32) -> Bool {
  every kind in 0..32 {
    if has_bit32(part, kind) { has_bit32(whole, kind) }
  }
}

internal inline fn Mask.union(self, other: Mask) -> Mask {
  claim every kind in 0..32 {
    has_bit32(result.bits, kind) == (has_bit32(@bits, kind) or has_bit32(other.bits, kind))
  }

  Mask { bits: @bits | other.bits }
}

// Returns the most urgent of the priorities whose bits are set.
internal fn most_urgent(bitmap: u32) -> Priority {
  require bitmap != 0
  claim (bitmap >> result) == 1
  claim has_bit32(bitmap, result),
    every n in 0..32 {
      if has_bit32(bitmap, n) { n <= result }
    }

  Priority(highest_bit(bitmap))
}

// What a caller says about the room in a mailbox, and the answers and counts that it gets back.

part of room

// A mailbox queues up to `capacity` messages, and `cue_reserve` of those places are only for cues.
pub data Limits { capacity: Size, cue_reserve: Size = 0 } where cue_reserve <= capacity

// One kind's share of a mailbox: places that are kept for it, and the most that it may fill. Both
// count only its routine messages that are queued.
pub data Share { kind: Kind, kept: Size = 0, ceiling: Size? = none }
  where kept <= (ceiling else kept)

// The answer to a change of several shares. A refusal is the first of these reasons that applies.
pub type Changed =
  | made
  | too_many_kept  // More would be kept than the capacity less the reserve, whatever is received.
  | over_ceiling   // A kind has more routine messages queued than its new ceiling.
  | crowded        // The queued routine messages and the places that would be owed don't all fit.

pub inline spec fn have_distinct_kinds(shares: [Share]) -> Bool {
  every at in 0..shares.size, earlier in 0..at { shares[earlier].kind != shares[at].kind }
}

// Whether no kind has two shares, and the places that they keep all fit beside the reserve.
pub spec fn Limits.suits(self, shares: [Share]) -> Bool {
  shares.sum(share => share.kept) <= @capacity - @cue_reserve and have_distinct_kinds(shares)
}

// Whether a mailbox with these limits may have these shares.
pub fn Limits.allows(self, shares: [Share]) -> Bool {
  claim result == @suits(shares)

  var has_share = [false; 32], left = @capacity - @cue_reserve
  for share in shares {
    if has_share[share.kind] or share.kept > left { return false }
    has_share[share.kind] = true
    left -= share.kept
  }

  true
}

// A busy mailbox could pass the limit of a Size in a few years.
pub type Total = Int where it >= 0

// `routine` is how many of those queued aren't cues.
pub data Counts {
  accepted: Total = 0,
  received: Total = 0,
  replaced: Total = 0,
  queued: Size = 0,
  routine: Size = 0,
}

// How many routine messages of one kind are queued, and the most that ever were after a call.
pub data KindCounts { queued: Size = 0, peak: Size = 0 }

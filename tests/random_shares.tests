import random
import ../mailboxes { Kind, Limits, Share }

// Draws what an operator might type, which a mailbox may have to refuse.
pub fn draw_change(edit rng: random.Rng, kinds: [Kind]) -> Share {
  kept = if rng.below(2) == 0 { 0 } else { rng.below(6) }
  ceiling: Size? = if rng.below(2) == 0 { none } else { kept + rng.below(4) }
  Share { kind: kinds[rng.below(kinds.size)], kept, ceiling }
}

// The same for any number of these kinds, in any order.
pub fn draw_changes(edit rng: random.Rng, kinds: [Kind]) -> List<Share> {
  var named = Set.of(kinds).keys()
  rng.shuffle(edit named)
  named.truncate(rng.below(named.size + 1))
  named.map(kind => draw_change(edit rng, [kind]))
}

// Gives good shares to most of these kinds. Their ceilings are low, so that they're often reached.
pub fn draw_shares(edit rng: random.Rng, limits: Limits, kinds: [Kind]) -> List<Share> {
  var shares = List<Share>(), left = limits.capacity - limits.cue_reserve
  for kind in Set.of(kinds) {
    if rng.below(4) == 0 { continue }
    kept = rng.below(min(left, 3) + 1)
    left -= kept
    ceiling: Size? = if rng.below(2) == 0 { none } else { kept + rng.below(3) }
    shares.push(Share { kind, kept, ceiling })
  }

  shares
}

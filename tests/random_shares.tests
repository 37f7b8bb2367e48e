import random
import ../mailboxes { Kind, Limits, Share }

// Gives good shares to most of these kinds. Their ceilings are low, so that they're often reached.
pub fn draw_shares(edit rng: random.Rng, limits: Limits, kinds: [Kind]) -> List<Share> {
  var shares = List<Share>(), left = limits.capacity - limits.cue_reserve
  for kind in Set.of(kinds) {
    if rng.below(4) == 0 { continue }
    kept = rng.below(min(left, 3) + 1)
    left -= kept
    ceiling: Size? = if rng.below(2) == 0 { none } else { kept + rng.below(3) }
    shares.push(Share { kind, kept, ceiling })
  }

  shares
}

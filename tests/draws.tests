// Draws shares and actions for the random tests.

import random
import ../mailboxes { Kind, Limits, Mailbox, Mask, Message, Priority, Share, Ticks }
import ../script { Action, Patience }

pub fn pick<T: Plain>(edit rng: random.Rng, choices: [T]) -> T { choices[rng.below(choices.size)] }

// Draws what an operator might type, which a mailbox may have to refuse.
pub fn draw_one_share(edit rng: random.Rng, kinds: [Kind]) -> Share {
  kept = if rng.below(2) == 0 { 0 } else { rng.below(6) }
  ceiling: Size? = if rng.below(2) == 0 { none } else { kept + rng.below(4) }
  Share { kind: pick(edit rng, kinds), kept, ceiling }
}

// The same for any number of these kinds, in any order.
pub fn draw_several_shares(edit rng: random.Rng, kinds: [Kind]) -> List<Share> {
  var named = Set.of(kinds).keys()
  rng.shuffle(edit named)
  named.truncate(rng.below(named.size + 1))
  named.map(kind => draw_one_share(edit rng, [kind]))
}

// Draws shares that these limits allow, for most of these kinds. Their ceilings are low, so that
// they're often reached.
pub fn draw_allowed_shares(edit rng: random.Rng, limits: Limits, kinds: [Kind]) -> List<Share> {
  var shares = List<Share>(), left = limits.capacity - limits.cue_reserve
  for kind in Set.of(kinds) {
    if rng.below(4) == 0 { continue }
    kept = rng.below(min(left, 3) + 1)
    left -= kept
    ceiling: Size? = if rng.below(2) == 0 { none } else { kept + rng.below(3) }
    shares.push(Share { kind, kept, ceiling })
  }

  shares
}

// What a script's actions are drawn from.
pub data Mix {
  kind_count: Int,
  key_count: Int,
  priorities: List<Priority>,
  sends_in_8: Int,      // Another 3 in 8 are receives, and the rest are pauses.
  no_waits_in_16: Int,  // Another 1 in 16 wait forever, and the rest have timeouts.
  timeouts: List<Ticks>,
  pauses: List<Ticks>,
}

pub fn draw_action(edit rng: random.Rng, mix: Mix, mailbox: Mailbox, payload: Int) -> Action<Int> {
  patience: Patience = match rng.below(16) {
    0 => :forever
    n if n <= mix.no_waits_in_16 => :no_wait
    else => :up_to(pick(edit rng, mix.timeouts))
  }

  key: u32? = if rng.below(3) == 0 { none } else { u32(rng.below(mix.key_count)) }
  kind = Kind(rng.below(mix.kind_count))
  message = Message { kind, priority: pick(edit rng, mix.priorities), payload, key }
  mask = Mask { bits: u32(1 + rng.below((1 << mix.kind_count) - 1)) }
  match rng.below(8) {
    n if n < mix.sends_in_8 => :send(mailbox, message, patience)
    n if n < mix.sends_in_8 + 3 => :receive(mailbox, mask, patience)
    else => :pause(pick(edit rng, mix.pauses))
  }
}

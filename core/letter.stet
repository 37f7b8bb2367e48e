// The words in which claims speak of the messages that a kernel holds.

import ./message { Kind, Mask, Message }

pub const no_mailbox = -1

// What's in one slot. A slot that's free has no mailbox. Serials go up with each message that's
// given a slot, and a message has a sender while that task is blocked with it.
pub spec data Letter<Payload: Plain> {
  mailbox: Int,
  message: Message<Payload>,
  serial: Int,
  sender: u32? = none,
}

pub inline spec fn Letter.is_held(self) -> Bool { @mailbox != no_mailbox }

pub inline spec fn Letter.is_elsewhere(self, mailbox: u32) -> Bool {
  @is_held() and @mailbox != mailbox
}

pub inline spec fn Letter.is_queued_in(self, mailbox: u32) -> Bool {
  @mailbox == mailbox and @sender is none
}

pub inline spec fn Letter.is_blocked_in(self, mailbox: u32) -> Bool {
  @mailbox == mailbox and @sender is not none
}

// The slot, once this letter has left it.
pub inline spec fn Letter.gone(self) -> Letter<Payload> {
  Letter { ..self, mailbox: no_mailbox, sender: none }
}

pub inline spec fn Letter.matches(self, mailbox: u32, mask: Mask) -> Bool {
  @mailbox == mailbox and has_bit32(mask.bits, @message.kind)
}

// Whether it's marked replaceable, and is a value for the same thing as a message to this mailbox.
pub inline spec fn Letter.is_version_of(self, mailbox: Int, message: Message<Payload>) -> Bool {
  @mailbox == mailbox
    and @message.key is not none
    and @message.key == message.key
    and @message.kind == message.kind
}

pub inline spec fn Letter.is_outdated_by(self, mailbox: Int, newer: Message<Payload>) -> Bool {
  @is_version_of(mailbox, newer) and @message.priority <= newer.priority
}

pub inline spec fn Letter.is_twin_of(self, mailbox: Int, newer: Message<Payload>) -> Bool {
  @is_version_of(mailbox, newer) and @message.priority == newer.priority
}

// Whether it's the more urgent, or the older of two equals.
pub inline spec fn Letter.goes_before(self, other: Letter<Payload>) -> Bool {
  @message.priority > other.message.priority
    or (@message.priority == other.message.priority and @serial < other.serial)
}

// Whether this slot has the most urgent letter that matches, and the oldest among equals.
pub spec fn is_best_match<Payload: Plain>(
  letters: [Letter<Payload>],
  slot: Int,
  mailbox: u32,
  mask: Mask,
) -> Bool {
  0 <= slot < letters.size
    and letters[slot].matches(mailbox, mask)
    and every other in 0..letters.size {
      if other != slot and letters[other].matches(mailbox, mask) {
        letters[slot].goes_before(letters[other])
      }
    }
}

// A mailbox's books: how much room it has for each class of message, and what became of those that
// it accepted.

import ./message { Priority, lowest_cue }

// A mailbox queues up to `capacity` messages, and `cue_reserve` of those places are only for cues.
pub data Limits { capacity: Size, cue_reserve: Size = 0 } where cue_reserve <= capacity

// `routine` is how many of those queued aren't cues.
pub data Counts {
  accepted: Size = 0,
  received: Size = 0,
  replaced: Size = 0,
  queued: Size = 0,
  routine: Size = 0,
}

pub type Room { pub readonly limits: Limits, pub readonly counts: Counts }
  claim @counts.accepted == @counts.received + @counts.replaced + @counts.queued
  claim @counts.routine <= @counts.queued <= @limits.capacity
  claim @counts.routine <= @limits.capacity - @limits.cue_reserve

pub fn Room.new(limits: Limits) -> Room { Room { limits, counts: Counts {} } }

pub fn Room.fits(self, priority: Priority) -> Bool {
  spec cues = @counts.queued - @counts.routine

  // A cue may use any free place, and routine traffic any that cues don't still have a right to.
  claim if priority >= lowest_cue {
    result == (@counts.queued < @limits.capacity)
  } else {
    result == (@limits.capacity - @counts.queued > max(@limits.cue_reserve - cues, 0))
  }

  // However much routine traffic there is, it's never what keeps a cue out of the reserve.
  claim if priority >= lowest_cue and cues < @limits.cue_reserve { result }

  @counts.queued < @limits.capacity
    and (priority >= lowest_cue or @counts.routine < @limits.capacity - @limits.cue_reserve)
}

// Counts a message that joins the queue.
pub fn Room.accept(edit self, priority: Priority) {
  require @fits(priority)

  @counts.accepted += 1
  @counts.queued += 1
  @counts.routine += Int(priority < lowest_cue)
}

// Counts a queued message that a receiver takes.
pub fn Room.deliver(edit self, priority: Priority) {
  require @has_queued(priority)

  @counts.received += 1
  @counts.queued -= 1
  @counts.routine -= Int(priority < lowest_cue)
}

// Counts a message that goes straight from its sender to a receiver, and so needs no room.
pub fn Room.hand_over(edit self) {
  @counts.accepted += 1
  @counts.received += 1
}

// Counts a queued message that's dropped for a newer version.
pub fn Room.replace(edit self, priority: Priority) {
  require @has_queued(priority)

  @counts.replaced += 1
  @counts.queued -= 1
  @counts.routine -= Int(priority < lowest_cue)
}

// Counts a message that takes the place of a queued one of its own priority.
pub fn Room.overwrite(edit self) {
  @counts.accepted += 1
  @counts.replaced += 1
}

// Whether anything is queued in the class that this priority belongs to.
pub fn Room.has_queued(self, priority: Priority) -> Bool {
  if priority < lowest_cue { @counts.routine > 0 } else { @counts.queued > @counts.routine }
}

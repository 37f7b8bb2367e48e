// A mailbox's books: how much room it has for each class of message, and what became of those that
// it accepted.

import ./message { Priority, lowest_cue }

// A mailbox queues up to `capacity` messages, and `cue_reserve` of those places are only for cues.
pub data Limits { capacity: Size, cue_reserve: Size = 0 } where cue_reserve <= capacity

// `routine` is how many of those queued aren't cues.
pub data Counts {
  accepted: Size = 0,
  received: Size = 0,
  replaced: Size = 0,
  queued: Size = 0,
  routine: Size = 0,
}

// Each array has a number for routine traffic and then one for cues, so that choosing between them
// takes no branch.
pub type Room { held: [u32; 2] = [0; 2], allowed: [u32; 2], received: u64 = 0, replaced: u64 = 0 }
  claim @held[0] <= @allowed[0] <= @allowed[1]
  claim Int(@held[0]) + Int(@held[1]) <= @allowed[1]

fn class_of(priority: Priority) -> Int { Int(priority / lowest_cue) }

pub fn Room.new(limits: Limits) -> Room {
  require limits.capacity <= u32.max_value()
  claim result.limits() == limits and result.counts() == Counts {}

  Room { allowed: [u32(limits.capacity - limits.cue_reserve), u32(limits.capacity)] }
}

pub fn Room.limits(self) -> Limits {
  Limits { capacity: @allowed[1], cue_reserve: @allowed[1] - @allowed[0] }
}

// Each method that counts something claims what it does to this, since `counts` only computes it.
spec fn Room.accepted(self) -> i128 { i128(@received) + i128(@replaced) + @held[0] + @held[1] }

pub fn Room.counts(self) -> Counts {
  claim result.accepted == @accepted()

  queued = Int(@held[0]) + Int(@held[1])
  received = Int(@received)
  replaced = Int(@replaced)
  Counts { accepted: received + replaced + queued, received, replaced, queued, routine: @held[0] }
}

pub inline fn Room.fits(self, priority: Priority) -> Bool {
  spec limits = @limits()
  spec queued = Int(@held[0]) + Int(@held[1])
  spec cues = Int(@held[1])

  // A cue may use any free place, and routine traffic any that cues don't still have a right to.
  claim if priority >= lowest_cue {
    result == (queued < limits.capacity)
  } else {
    result == (limits.capacity - queued > max(limits.cue_reserve - cues, 0))
  }

  // However much routine traffic there is, it's never what keeps a cue out of the reserve.
  claim if priority >= lowest_cue and cues < limits.cue_reserve { result }

  class = class_of(priority)
  @held[class] < @allowed[class] and Int(@held[0]) + Int(@held[1]) < @allowed[1]
}

// Counts a message that joins the queue.
pub inline fn Room.accept(edit self, priority: Priority) {
  require @fits(priority)
  claim @accepted() == (old self).accepted() + 1

  @held[class_of(priority)] += 1
}

// Counts a queued message that a receiver takes.
pub inline fn Room.deliver(edit self, priority: Priority) {
  claim @accepted() == (old self).accepted()

  @held[class_of(priority)] -= 1
  @received += 1
}

// Counts a message that goes straight from its sender to a receiver, and so needs no room.
pub inline fn Room.hand_over(edit self) {
  claim @accepted() == (old self).accepted() + 1

  @received += 1
}

// Counts a queued message that's dropped for a newer version.
pub inline fn Room.replace(edit self, priority: Priority) {
  claim @accepted() == (old self).accepted()

  @held[class_of(priority)] -= 1
  @replaced += 1
}

// Counts a message that takes the place of a queued one of its own priority.
pub inline fn Room.overwrite(edit self) {
  claim @accepted() == (old self).accepted() + 1

  @replaced += 1
}

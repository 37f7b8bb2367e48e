// A mailbox's books: how much room it has for each class of message, and what became of those that
// it accepted.

must only panic explicitly

import ./message { Priority, lowest_cue }

// A mailbox queues up to `capacity` messages, and `cue_reserve` of those places are only for cues.
pub data Limits { capacity: Size, cue_reserve: Size = 0 } where cue_reserve <= capacity

// A busy mailbox could pass the limit of a Size in a few years.
pub type Total = Int where it >= 0

// `routine` is how many of those queued aren't cues.
pub data Counts {
  accepted: Total = 0,
  received: Total = 0,
  replaced: Total = 0,
  queued: Size = 0,
  routine: Size = 0,
}

// A room's numbers, as claims see them. `routine` and `cues` count the messages that are queued.
pub spec data Books {
  limits: Limits,
  routine: Int = 0,
  cues: Int = 0,
  received: Int = 0,
  replaced: Int = 0,
}

pub inline spec fn Books.queued(self) -> Int { @routine + @cues }

pub inline spec fn Books.accepted(self) -> Int { @received + @replaced + @queued() }

pub inline spec fn Books.vacancies(self) -> Int { @limits.capacity - @queued() }

// However much routine traffic is queued, it leaves the reserve alone.
pub inline spec fn Books.is_within_limits(self) -> Bool {
  0 <= @routine <= @limits.capacity - @limits.cue_reserve and @cues >= 0 and @vacancies() >= 0
}

// A cue may use any free place, and routine traffic any that cues don't still have a right to.
pub inline spec fn Books.has_room_for(self, priority: Priority) -> Bool {
  @vacancies() > if priority >= lowest_cue { 0 } else { max(@limits.cue_reserve - @cues, 0) }
}

// The books with more or fewer messages of a priority queued.
pub inline spec fn Books.with_queued(self, priority: Priority, more: Int) -> Books {
  Books {
    ..self,
    routine: @routine + if priority < lowest_cue { more } else { 0 },
    cues: @cues + if priority < lowest_cue { 0 } else { more },
  }
}

// Each array has a number for routine traffic and then one for cues, so that choosing between them
// takes no branch.
pub type Room { held: [u32; 2] = [0; 2], allowed: [u32; 2], received: u64 = 0, replaced: u64 = 0 }
  claim @held[0] <= @allowed[0] <= @allowed[1]
  claim Int(@held[0]) + Int(@held[1]) <= @allowed[1]

fn class_of(priority: Priority) -> Int { Int(priority / lowest_cue) }

pub spec fn Room.books(self) -> Books {
  claim result.is_within_limits()

  limits = Limits { capacity: @allowed[1], cue_reserve: @allowed[1] - @allowed[0] }
  Books { limits, routine: @held[0], cues: @held[1], received: @received, replaced: @replaced }
}

pub fn Room.new(limits: Limits) -> Room {
  proved require limits.capacity <= 0xffff_ffff
  claim result.books() == Books { limits }

  Room { allowed: [u32(limits.capacity - limits.cue_reserve), u32(limits.capacity)] }
}

pub fn Room.counts(self) -> Counts {
  spec books = @books()
  claim result.accepted == books.accepted(), result.received == books.received
  claim result.replaced == books.replaced,
    result.queued == books.queued(),
    result.routine == books.routine

  queued = Int(@held[0]) + Int(@held[1])
  accepted = Total.of(i128(@received) + i128(@replaced) + queued) else out_of_counts()
  Counts { accepted, received: Int(@received), replaced: Int(@replaced), queued, routine: @held[0] }
}

fn out_of_counts() -> never { panic("a mailbox can only count 2^63 messages in its life") }

pub inline fn Room.vacancies(self) -> Int {
  claim result == @books().vacancies()

  Int(@allowed[1]) - Int(@held[0]) - Int(@held[1])
}

pub inline fn Room.fits(self, priority: Priority) -> Bool {
  claim result == @books().has_room_for(priority)

  // However much routine traffic there is, it's never what keeps a cue out of the reserve.
  claim if priority >= lowest_cue and @books().cues < @books().limits.cue_reserve { result }

  class = class_of(priority)
  @held[class] < @allowed[class] and Int(@held[0]) + Int(@held[1]) < @allowed[1]
}

// Counts a message that joins the queue.
pub inline fn Room.accept(edit self, priority: Priority) {
  proved require @books().has_room_for(priority)
  claim @books() == (old self).books().with_queued(priority, 1)

  @held[class_of(priority)] += 1
}

// Counts a queued message that a receiver takes.
pub inline fn Room.deliver(edit self, priority: Priority) {
  spec before = (old self).books()
  proved require before.with_queued(priority, -1).is_within_limits()
  claim @books() == Books { ..before.with_queued(priority, -1), received: before.received + 1 }

  @held[class_of(priority)] -= 1
  @received = @received.checked_add(1) else out_of_counts()
}

// Counts a message that goes straight from its sender to a receiver, and so needs no room.
pub inline fn Room.hand_over(edit self) {
  spec before = (old self).books()
  claim @books() == Books { ..before, received: before.received + 1 }

  @received = @received.checked_add(1) else out_of_counts()
}

// Counts a queued message that's dropped for a newer version.
pub inline fn Room.replace(edit self, priority: Priority) {
  spec before = (old self).books()
  proved require before.with_queued(priority, -1).is_within_limits()
  claim @books() == Books { ..before.with_queued(priority, -1), replaced: before.replaced + 1 }

  @held[class_of(priority)] -= 1
  @replaced = @replaced.checked_add(1) else out_of_counts()
}

// Counts a message that takes the place of a queued one of its own priority.
pub inline fn Room.overwrite(edit self) {
  spec before = (old self).books()
  claim @books() == Books { ..before, replaced: before.replaced + 1 }

  @replaced = @replaced.checked_add(1) else out_of_counts()
}

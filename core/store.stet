// Holds the messages of all the mailboxes in one pool of slots, and finds the one that a receiver
// should get without looking at the rest.
//
// Each mailbox has a lane for each kind, in the order that its messages would be received. A bitmap
// of the lane's priorities, and the last message of each, say where a new one goes. A hash table
// finds replaceable messages.
//
// A blocked sender's message is in its lane too, so it's selected and replaced like any other, and
// it doesn't move when it's given room.
//
// Traffic is too mixed for a processor to guess, so most `if`s here choose between two values that
// are already computed. Those need no branch.

import ./message { Kind, Mask, Message, Priority, bit, most_urgent }
import ./ring { Links, Ring, nothing }

// Of two messages, the one with the higher rank is received first. A rank has the priority in its
// top five bits, and below them a number that counts down with each message. No rank is 0.
type Rank = u64
const priority_shift = 59

// A queued message remembers its bucket, and one that's waiting for room has its sender instead.
pub type Status = queued(u32) | blocked(u32)

// It has a message's fields and not a Message, whose padding would make it 8 bytes larger.
pub data Entry<Payload: Plain> {
  payload: Payload,
  kind: Kind = 0,
  priority: Priority = 0,
  key: u32? = none,
  rank: Rank = 0,
  behind: u32 = nothing,   // The next slot in its lane, or the next free one.
  ahead: u32 = nothing,    // The slot before it in its lane. It's out of date in the lane's first.
  chained: u32 = nothing,  // The next slot in its bucket's chain.
  status: Status = :queued(0),
}

pub inline fn Entry.message(self) -> Message<Payload> {
  Message { kind: @kind, priority: @priority, payload: @payload, key: @key }
}

pub fn Entry.is_queued(self) -> Bool { @status is :queued(_) }

spec fn Entry.is_replaceable_by(self, newer: Message<Payload>) -> Bool {
  @key is not none and @key == newer.key and @kind == newer.kind and @priority <= newer.priority
}

// Whether this is a queued version of the same value, with the same priority.
pub inline fn Entry.is_overwritten_by(self, newer: Message<Payload>) -> Bool {
  claim if result { @is_replaceable_by(newer) }

  @key is some(key)
    and newer.key == key
    and @kind == newer.kind
    and @priority == newer.priority
    and @is_queued()
}

// One mailbox's part of the store.
pub type Lanes {
  salt: u64,  // The mailbox's number, in the bits of a hash that choose a bucket.
  busy_kinds: u32 = 0,
  blocked_priorities: u32 = 0,
  // These are for each kind. `best_ranks` has the rank of its front, and then a 0 for no kind.
  fronts: [u32; 32] = [nothing; 32],
  best_ranks: [Rank; 33] = [0; 33],
  busy_priorities: [u32; 32] = [0; 32],
  // By priority, and then by kind. Those that `busy_priorities` doesn't list are out of date.
  lasts: [[u32; 32]; 32] = [[nothing; 32]; 32],
  blocked: [Ring; 32] = [Ring(); 32],  // The senders that are waiting for room, by priority.
}

// The first message of a lane.
pub data Front { slot: u32, kind: Kind, priority: Priority }

type Shift = u8 where 32 <= it < 64

pub type Store<Payload: Plain> {
  pub readonly entries: List<Entry<Payload>>,
  // Each bucket starts a chain of replaceable messages, with the newest first.
  buckets: List<u32>,
  hash_shift: Shift,
  // The free slots are a stack, so that a message gets the one that's likeliest to be in the cache.
  first_free: u32 = 0,
  countdown: u64 = (1 << priority_shift) - 1,
  // These are for each task, while it's a blocked sender.
  blocked_links: Links,
  blocked_slots: List<u32>,
}

// `blank` fills the slots that aren't in use.
pub fn Store.new(
  mailbox_count: Size,
  slot_count: Size,
  task_count: Size,
  blank: Payload,
) -> Store<Payload> {
  require mailbox_count <= nothing, slot_count <= nothing

  // There's a bucket for each slot, and for each mailbox.
  bucket_bits = max(max(slot_count, mailbox_count), 1).bit_width()
  Store {
    entries: List.filled_by(slot_count, slot => Entry { payload: blank, behind: u32(slot + 1) }),
    buckets: List.filled(1 << bucket_bits, nothing),
    hash_shift: Shift(64 - bucket_bits),
    blocked_links: Links(task_count),
    blocked_slots: List.filled(task_count, nothing),
  }
}

pub fn Store.new_lanes(self, mailbox: u32) -> Lanes { Lanes { salt: u64(mailbox) << @hash_shift } }

// Multiplying by 2^64 over the golden ratio spreads runs of keys, such as fader numbers, evenly.
// The salt puts one key in a different bucket for each mailbox, so an entry needn't name its own.
pub inline fn Store.bucket_of(self, lanes: Lanes, message: Message<Payload>) -> u32 {
  key = message.key else return 0  // It joins no chain, so any bucket will do.
  packed = (u64(message.kind) << 32) | u64(key)
  u32((packed *% 0x9e37_79b9_7f4a_7c15 +% lanes.salt) >> @hash_shift)
}

// Returns the first slot in a bucket's chain, or `nothing`.
pub inline fn Store.newest_in(self, bucket: u32) -> u32 { @buckets[bucket] }

// Puts a message behind its equals, and returns its slot. There has to be a free one.
pub inline fn Store.add(
  edit self,
  edit lanes: Lanes,
  message: Message<Payload>,
  bucket: u32,
) -> u32 {
  Message { kind, priority, payload, key } = message
  rank = (u64(priority) << priority_shift) | @countdown
  @countdown -= 1

  slot = @first_free
  @first_free = @entries[slot].behind

  // It follows the last of the messages that are at least as urgent, if there are any.
  as_urgent = lanes.busy_priorities[kind] & (u32.max_value() <<% priority)
  last = lanes.lasts[(as_urgent | bit(31)).trailing_zeros()][kind]
  front = lanes.fronts[kind]
  lanes.lasts[priority][kind] = slot
  lanes.fronts[kind] = if as_urgent == 0 { slot } else { front }

  // Where it has no neighbor, the slot stands in for one, and the new entry then undoes that.
  ahead = if as_urgent == 0 { slot } else { last }
  was_behind = replace(edit @entries[ahead].behind, slot)
  behind = if as_urgent == 0 { front } else { was_behind }
  @entries[if behind == nothing { slot } else { behind }].ahead = slot
  chained = @buckets[bucket]
  status = Status.queued(bucket)
  @entries[slot] = Entry { payload, kind, priority, key, rank, behind, ahead, chained, status }
  @buckets[bucket] = if key is none { chained } else { slot }

  lanes.best_ranks[kind] = max(lanes.best_ranks[kind], rank)
  lanes.busy_priorities[kind] |= bit(priority)
  lanes.busy_kinds |= bit(kind)
  slot
}

// Frees the first slot of a lane. Its message mustn't be waiting for room.
pub inline fn Store.remove_front(edit self, edit lanes: Lanes, front: Front) {
  Front { slot, kind, priority } = front
  behind = @entries[slot].behind
  lanes.fronts[kind] = behind
  lanes.busy_kinds ^= u32(Int(behind == nothing)) << kind
  was_last = lanes.lasts[priority][kind] == slot
  lanes.busy_priorities[kind] ^= u32(Int(was_last)) << priority

  // If that was the last of its kind, the slot itself supplies the rank of 0.
  @entries[slot].rank = 0
  lanes.best_ranks[kind] = @entries[if behind == nothing { slot } else { behind }].rank
  @release(slot)
}

// Frees any slot that's in use, and isn't waiting for room.
pub fn Store.remove(edit self, edit lanes: Lanes, slot: u32) {
  Entry { kind, priority, behind, ahead, .. } = @entries[slot]
  if lanes.fronts[kind] == slot {
    @remove_front(edit lanes, Front { slot, kind, priority })
    return
  }

  @entries[ahead].behind = behind
  if behind != nothing { @entries[behind].ahead = ahead }
  if lanes.lasts[priority][kind] == slot {
    lanes.lasts[priority][kind] = ahead
    if @entries[ahead].priority != priority { lanes.busy_priorities[kind] ^= bit(priority) }
  }

  @release(slot)
}

// Takes a slot that has left its lane out of its bucket's chain, and frees it.
inline fn Store.release(edit self, slot: u32) {
  Entry { key, chained, status, .. } = @entries[slot]
  :queued(bucket) = status else panic("a message is unblocked before it's removed")
  @entries[slot].behind = replace(edit @first_free, slot)

  // With no key, this leaves the bucket as it was.
  var before = @buckets[bucket]
  if (if key is none { slot } else { before }) == slot {
    @buckets[bucket] = if key is none { before } else { chained }
    return
  }

  while @entries[before].chained != slot { before = @entries[before].chained }
  @entries[before].chained = chained
}

// Gives a replaceable message a new payload, and leaves it where it is in its lane.
pub inline fn Store.overwrite(edit self, slot: u32, payload: Payload) {
  @entries[slot].payload = payload
}

// Marks a message as waiting for room. If it was already, it keeps its turn under the new sender.
pub fn Store.block(edit self, edit lanes: Lanes, slot: u32, sender: u32) {
  edit entry = @entries[slot]
  edit line = lanes.blocked[entry.priority]
  match entry.status {
    :queued(_) => line.push(edit @blocked_links, sender, proof_only(entry.priority))
    :blocked(earlier) => line.substitute(edit @blocked_links, earlier, sender)
  }

  lanes.blocked_priorities |= bit(entry.priority)
  entry.status = :blocked(sender)
  @blocked_slots[sender] = slot
}

// Marks a blocked sender's message as queued, and returns its slot.
pub fn Store.unblock(edit self, edit lanes: Lanes, sender: u32) -> u32 {
  slot = @blocked_slots[sender]
  message = @entries[slot].message()
  edit line = lanes.blocked[message.priority]
  line.remove(edit @blocked_links, sender)
  lanes.blocked_priorities ^= u32(Int(line.is_empty())) << message.priority
  @entries[slot].status = :queued(@bucket_of(lanes, message))
  slot
}

// Returns the priority and the sender of the most urgent message that's waiting for room, and of
// the oldest among equals.
pub inline fn Lanes.first_blocked(self) -> (Priority, u32)? {
  if @blocked_priorities == 0 { return none }
  priority = most_urgent(@blocked_priorities)
  (priority, @blocked[priority].first)
}

// Returns the most urgent message that matches, and the oldest among equals. It looks at one rank
// for each kind at most, however many messages are queued.
pub inline fn Lanes.select(self, mask: Mask) -> Front? {
  var rest = @busy_kinds & mask.bits
  if rest == 0 { return none }

  // Taking several kinds on each pass lets most searches end after the first.
  var best_kind = rest.trailing_zeros()
  var best_rank = @best_ranks[best_kind]
  rest &= rest - 1
  loop {
    for _ in 0..4 {
      kind = rest.trailing_zeros()
      rank = @best_ranks[kind]
      best_kind = if rank > best_rank { kind } else { best_kind }
      best_rank = max(rank, best_rank)
      rest &= rest -% 1
    }

    if rest == 0 { break }
  }

  priority = Priority(best_rank >> priority_shift)
  Front { slot: @fronts[best_kind], kind: Kind(best_kind), priority }
}

// Returns the slot of the newest message in a bucket that `newer` may replace, among those that
// pass a test.
pub fn Store.find_replaceable(
  self,
  bucket: u32,
  newer: Message<Payload>,
  passes: fn(Entry<Payload>) -> Bool,
) -> u32? {
  claim if result is some(slot) {
    @entries.get(slot) is some(entry) and entry.is_replaceable_by(newer)
  }

  key = try newer.key
  var slot = @buckets[bucket]
  while slot != nothing {
    entry = @entries[slot]
    is_version = entry.key == key and entry.kind == newer.kind
    if is_version and entry.priority <= newer.priority and passes(entry) { return slot }
    slot = entry.chained
  }

  none
}

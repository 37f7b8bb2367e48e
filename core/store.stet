// Holds the messages of all the mailboxes in one pool of slots, and finds the one that a receiver
// should get without looking at the rest.
//
// Each mailbox has a lane for each kind, in the order that its messages would be received. A bitmap
// of the lane's priorities, and the last message of each, say where a new one goes. A hash table
// finds replaceable messages.
//
// A blocked sender's message is in its lane too, so it's selected and replaced like any other, and
// it doesn't move when it's given room. Its sender is also in a line for its kind and priority, so
// a kind that has no room is passed over in one step.
//
// Traffic is too mixed for a processor to guess, so most `if`s here choose between two values that
// are already computed. Those need no branch.

must only panic explicitly

part proofs/store

import ./bits { bit, bits_from, flipped_if, lowest_bit, shifted_right, with_bit }
import ./letter { Letter, is_best_match, no_mailbox }
import ./message { Kind, Mask, Message, Priority, most_urgent }
import ./ring { Links, Place, Ring, no_ring, nothing }
import ./storage { touched_list }

// Of two messages, the one with the higher rank is received first. A rank has the priority in its
// top five bits, and below them a number that counts down with each message. No rank is 0.
type Rank = u64
const priority_shift = 59
const serial_count = 1 << priority_shift

// A queued message remembers its bucket, and one that's waiting for room has its sender instead.
pub type Status = queued(u32) | blocked(u32)

// It has a message's fields and not a Message, whose padding would make it 8 bytes larger.
pub data Entry<Payload: Plain> {
  payload: Payload,
  kind: Kind = 0,
  priority: Priority = 0,
  key: u32? = none,
  rank: Rank = 0,
  behind: u32 = nothing,   // The next slot in its lane, or the next free one.
  ahead: u32 = nothing,    // The slot before it in its lane. It's out of date in the lane's first.
  chained: u32 = nothing,  // The next slot in its bucket's chain.
  status: Status = :queued(0),
}

pub inline fn Entry.message(self) -> Message<Payload> {
  Message { kind: @kind, priority: @priority, payload: @payload, key: @key }
}

pub fn Entry.is_queued(self) -> Bool { @status is :queued(_) }

// One mailbox's part of the store.
pub type Lanes {
  pub readonly mailbox: ProofOnly<u32>,
  salt: u64,  // The mailbox's number, in the bits of a hash that choose a bucket.
  busy_kinds: u32 = 0,
  // These are for each kind. `best_ranks` has the rank of its front, and then a 0 for no kind.
  fronts: [u32; 32] = [nothing; 32],
  best_ranks: [Rank; 33] = [0; 33],
  busy_priorities: [u32; 32] = [0; 32],
  // By priority, and then by kind. Those that `busy_priorities` doesn't list are out of date.
  lasts: [[u32; 32]; 32] = [[nothing; 32]; 32],
  // The same again for just the messages that are waiting for room, with a line of their senders.
  blocked_kinds: u32 = 0,
  blocked_ranks: [Rank; 33] = [0; 33],
  blocked_priorities: [u32; 32] = [0; 32],
  blocked: [[Ring; 32]; 32] = [[Ring(); 32]; 32],
}

// The first message of a lane.
pub data Front { slot: u32, kind: Kind, priority: Priority }

// A message that's waiting for room.
pub data Blocked { sender: u32, kind: Kind, priority: Priority }

type Shift = u8 where 32 <= it < 64

pub type Store<Payload: Plain> {
  pub readonly entries: List<Entry<Payload>>,
  // Each bucket starts a chain of replaceable messages, with the newest first.
  buckets: List<u32>,
  hash_shift: Shift,
  // The free slots are a stack, so that a message gets the one that's likeliest to be in the cache.
  first_free: u32 = 0,
  countdown: u64 = serial_count - 1,
  // These are for each task, while it's a blocked sender.
  blocked_links: Links,
  pub readonly blocked_slots: List<u32>,
  pub readonly letters: ProofOnly<List<Letter<Payload>>>,
  pub readonly free: ProofOnly<List<u32>>,
}

pub spec fn Store.is_valid(self) -> Bool {
  opaque

  @entries.size == @letters.size
    and @letters.size <= nothing
    and has_serials(@letters, @countdown)
    and @has_entries()
    and @has_free_slots()
    and @has_buckets()
    and @has_chains()
    and are_in_lanes(@entries, @letters)
    and are_in_lines(@letters, @blocked_slots, @blocked_links.places)
}

// Whether these lanes lead to just the letters of their mailbox.
pub spec fn Store.agrees_with(self, lanes: Lanes) -> Bool {
  opaque

  lanes.mailbox < @buckets.size
    and @has_salt(lanes)
    and lanes.has_fronts(@letters)
    and lanes.has_lasts(@letters)
    and lanes.has_lines(@blocked_links.places)
    and lanes.has_blocked_ranks(@letters, @blocked_slots)
}

// Whether a change has left alone the lanes of every mailbox but one.
pub spec fn Store.keeps_lanes(self, before: Store<Payload>, except: Int) -> Bool {
  every other: Lanes {
    if other.mailbox != except and before.agrees_with(other) { @agrees_with(other) }
  }
}

// Whether only this slot's letter has changed.
pub inline spec fn Store.has_changed(
  self,
  before: Store<Payload>,
  slot: u32,
  to: Letter<Payload>,
) -> Bool {
  slot < before.letters.size and identical(@letters, before.letters.with_item_at(slot, to))
}

// How many mailboxes the hash can tell apart.
pub spec fn Store.max_mailboxes(self) -> Int { @buckets.size }

// The bucket that has the versions of a message, if it has a key.
pub spec fn Store.bucket_for(self, mailbox: u32, message: Message<Payload>) -> Int {
  if message.key is some(key) { hash_of(@hash_shift, mailbox, message.kind, key) } else { 0 }
}

// The serial that the next letter will have.
pub spec fn Store.next_serial(self) -> Int { serial_count - 1 - @countdown }

// `blank` fills the slots that aren't in use.
pub fn Store.new(
  mailbox_count: Size,
  slot_count: Size,
  task_count: Size,
  blank: Payload,
) -> Store<Payload> {
  require mailbox_count <= nothing, slot_count <= nothing, task_count <= nothing
  claim result.is_valid(), result.letters.size == slot_count, result.free.size == slot_count
  claim result.blocked_slots.size == task_count, mailbox_count <= result.max_mailboxes()
  claim every slot in 0..slot_count {
    not result.letters[slot].is_held() and result.letters[slot].sender is none
  }

  spec unused = Letter {
    mailbox: no_mailbox,
    message: Message { kind: 0, priority: 0, payload: blank },
    serial: 0,
  }

  var entries = touched_list(slot_count, Entry { payload: blank })
  for slot in 0..slot_count { entries[slot].behind = u32(slot + 1) }

  // There's a bucket for each slot, and for each mailbox.
  bucket_bits = max(max(slot_count, mailbox_count), 1).bit_width()
  Store {
    entries,
    buckets: touched_list(1 << bucket_bits, nothing),
    hash_shift: Shift(64 - bucket_bits),
    blocked_links: Links(task_count),
    blocked_slots: touched_list(task_count, nothing),
    letters: proof_only(range_list(0, slot_count).map(_ => unused)),
    free: proof_only(range_list(0, slot_count).map(slot => u32(slot))),
  }
}

pub fn Store.new_lanes(self, mailbox: u32) -> Lanes {
  proved require @is_valid(), every slot in 0..@letters.size { not @letters[slot].is_held() }
  proved require mailbox < @max_mailboxes()
  claim result.mailbox == mailbox, @agrees_with(result)

  proof zero_has_no_bits()
  Lanes { mailbox: proof_only(mailbox), salt: u64(mailbox) <<% @hash_shift }
}

// Multiplying by 2^64 over the golden ratio spreads runs of keys, such as fader numbers, evenly.
const golden_ratio: u64 = 0x9e37_79b9_7f4a_7c15

// The salt puts one key in a different bucket for each mailbox, so an entry needn't name its own.
pub inline fn Store.bucket_of(self, lanes: Lanes, message: Message<Payload>) -> u32 {
  proved require @has_salt(lanes)
  claim result == @bucket_for(lanes.mailbox, message)

  key = message.key else return 0  // It joins no chain, so any bucket will do.
  packed = (u64(message.kind) << 32) | u64(key)
  u32(shifted_right(packed *% golden_ratio +% lanes.salt, @hash_shift))
}

// Puts a message behind its equals, and returns its slot.
pub inline fn Store.add(
  edit self,
  edit lanes: Lanes,
  message: Message<Payload>,
  bucket: u32,
) -> u32 {
  spec letter = Letter { mailbox: old lanes.mailbox, message, serial: (old self).next_serial() }
  proved require @is_valid(), @agrees_with(lanes), @free.size > 0
  proved require bucket == @bucket_for(lanes.mailbox, message)
  claim @is_valid(), @agrees_with(lanes), @keeps_lanes(old self, lanes.mailbox)
  claim @has_changed(old self, result, letter), not (old @letters)[result].is_held()
  claim every slot in 0..@letters.size {
    if (old @letters)[slot].is_held() { (old @letters)[slot].serial < letter.serial }
  }

  claim @free.size == old @free.size - 1

  if @countdown == 0 { out_of_serials() }
  Message { kind, priority, payload, key } = message
  rank = (u64(priority) << priority_shift) | @countdown
  @countdown -= 1

  slot = @first_free
  @first_free = @entries[slot].behind

  // It follows the last of the messages that are at least as urgent, if there are any.
  proof lowest_bit_from(lanes.busy_priorities[kind], priority)
  as_urgent = lanes.busy_priorities[kind] & bits_from(priority)
  last = lanes.lasts[lowest_bit(as_urgent | bit(31))][kind]
  front = lanes.fronts[kind]
  prove as_urgent == 0 or (last < @letters.size and @letters[last].is_held())
  lanes.lasts[priority][kind] = slot
  lanes.fronts[kind] = if as_urgent == 0 { slot } else { front }

  // Where it has no neighbor, the slot stands in for one, and the new entry then undoes that.
  ahead = if as_urgent == 0 { slot } else { last }
  was_behind = replace(edit @entries[ahead].behind, slot)
  behind = if as_urgent == 0 { front } else { was_behind }
  prove behind == nothing or behind < @entries.size
  @entries[if behind == nothing { slot } else { behind }].ahead = slot
  chained = @buckets[bucket]
  status = Status.queued(bucket)
  @entries[slot] = Entry { payload, kind, priority, key, rank, behind, ahead, chained, status }
  @buckets[bucket] = if key is none { chained } else { slot }

  lanes.best_ranks[kind] = max(lanes.best_ranks[kind], rank)
  lanes.busy_priorities[kind] = with_bit(lanes.busy_priorities[kind], priority)
  lanes.busy_kinds = with_bit(lanes.busy_kinds, kind)

  @letters = proof_only(@letters.with_item_at(slot, letter))
  @free = proof_only(@free[1..])
  prove rank == rank_of(letter)
  prove has_serials(@letters, @countdown)
  prove @has_entries()
  prove @has_free_slots()
  prove @has_buckets()
  prove @has_chains()

  // Finding the neighbors and linking to them are proved apart, which keeps the search short.
  prove is_next_ahead(old @letters, letter, if as_urgent == 0 { nothing } else { ahead })
  prove is_next_behind(old @letters, letter, behind)
  proof links_between(
    @entries,
    old @entries,
    old @letters,
    slot,
    letter,
    if as_urgent == 0 { nothing } else { ahead },
  )
  prove are_in_lines(@letters, @blocked_slots, @blocked_links.places)
  prove lanes.has_fronts(@letters)
  prove lanes.has_lasts(@letters)
  proof other_lanes_are_kept(old self, self, slot, lanes.mailbox)
  slot
}

fn out_of_serials() -> never { panic("a kernel can only queue 2^59 messages in its life") }

// Frees the first slot of a lane.
pub inline fn Store.remove_front(edit self, edit lanes: Lanes, front: Front) {
  proved require @is_valid(), @agrees_with(lanes), @is_front(lanes, front)
  proved require front.slot < @letters.size, @letters[front.slot].sender is none
  claim @is_valid(), @agrees_with(lanes), @keeps_lanes(old self, lanes.mailbox)
  claim @has_changed(old self, front.slot, (old @letters)[front.slot].gone())
  claim @free.size == old @free.size + 1

  Front { slot, kind, priority } = front
  behind = @entries[slot].behind
  lanes.fronts[kind] = behind
  lanes.busy_kinds = flipped_if(lanes.busy_kinds, kind, behind == nothing)
  was_last = lanes.lasts[priority][kind] == slot
  lanes.busy_priorities[kind] = flipped_if(lanes.busy_priorities[kind], priority, was_last)

  // If that was the last of its kind, the slot itself supplies the rank of 0.
  @entries[slot].rank = 0
  lanes.best_ranks[kind] = @entries[if behind == nothing { slot } else { behind }].rank
  @release(slot)
  prove has_serials(@letters, @countdown)
  prove @has_entries()
  prove @has_buckets()
  prove are_in_lanes(@entries, @letters)
  prove are_in_lines(@letters, @blocked_slots, @blocked_links.places)
  prove lanes.has_fronts(@letters)
  prove lanes.has_lasts(@letters)
  proof other_lanes_are_kept(old self, self, slot, lanes.mailbox)
}

// Frees any slot that's in use, and isn't waiting for room.
pub fn Store.remove(edit self, edit lanes: Lanes, slot: u32) {
  proved require @is_valid(), @agrees_with(lanes), slot < @letters.size
  proved require @letters[slot].mailbox == lanes.mailbox, @letters[slot].sender is none
  claim @is_valid(), @agrees_with(lanes), @keeps_lanes(old self, lanes.mailbox)
  claim @has_changed(old self, slot, (old @letters)[slot].gone())
  claim @free.size == old @free.size + 1

  Entry { kind, priority, behind, ahead, .. } = @entries[slot]
  if lanes.fronts[kind] == slot {
    @remove_front(edit lanes, Front { slot, kind, priority })
    return
  }

  prove lanes.fronts[kind] < @letters.size,
    rank_of(@letters[slot]) < rank_of(@letters[lanes.fronts[kind]])
  prove ahead < @letters.size,
    share_a_lane(@letters[ahead], @letters[slot]),
    @entries[ahead].behind == slot
  prove rank_of(@letters[slot]) < rank_of(@letters[ahead])
  prove every other in 0..@letters.size {
    if share_a_lane(@letters[other], @letters[slot])
        and rank_of(@letters[slot]) < rank_of(@letters[other]) {
      rank_of(@letters[ahead]) <= rank_of(@letters[other])
    }
  }

  prove @entries[ahead].priority == @letters[ahead].message.priority
  prove priority == @letters[slot].message.priority, kind == @letters[slot].message.kind

  @entries[ahead].behind = behind
  if behind != nothing { @entries[behind].ahead = ahead }
  if lanes.lasts[priority][kind] == slot {
    lanes.lasts[priority][kind] = ahead
    was_alone = @entries[ahead].priority != priority
    lanes.busy_priorities[kind] = flipped_if(lanes.busy_priorities[kind], priority, was_alone)
  }

  prove lanes.has_lasts(@letters.with_item_at(slot, @letters[slot].gone()))
  @release(slot)
  prove has_serials(@letters, @countdown)
  prove @has_entries()
  prove @has_buckets()
  prove are_in_lanes(@entries, @letters)
  prove are_in_lines(@letters, @blocked_slots, @blocked_links.places)
  prove lanes.has_fronts(@letters)
  proof other_lanes_are_kept(old self, self, slot, lanes.mailbox)
}

// Takes a slot that has left its lane out of its bucket's chain, and frees it.
inline fn Store.release(edit self, slot: u32) {
  spec letter = (old @letters)[slot]
  proved require @has_free_slots(), @has_chains(), has_serials(@letters, @countdown)
  proved require @letters.size <= nothing,
    slot < @letters.size,
    letter.is_held(),
    @entries[slot].key == letter.message.key
  proved require @entries[slot].status is :queued(bucket)
    and bucket == bucket_of_letter(@hash_shift, letter)
    and bucket < @buckets.size
  claim @has_chains(), @has_free_slots(), @free.size == old @free.size + 1
  claim @has_changed(old self, slot, (old @letters)[slot].gone())
  claim differ_only_in_chains(@entries, old @entries, slot)

  Entry { key, chained, status, .. } = @entries[slot]
  @letters = proof_only(@letters.with_item_at(slot, @letters[slot].gone()))
  @free = proof_only([slot] + @free)
  :queued(bucket) = status else never
  @entries[slot].behind = replace(edit @first_free, slot)

  // With no key, this leaves the bucket as it was.
  var before = @buckets[bucket]
  if (if key is none { slot } else { before }) == slot {
    @buckets[bucket] = if key is none { before } else { chained }
    return
  }

  for passed in 0..@entries.size {
    invariant before < @letters.size, is_in_chain(@hash_shift, (old @letters)[before], bucket)
    invariant (old @letters)[before].serial > letter.serial
    invariant passed + count_as_old(old @letters, before) <= @entries.size

    if @entries[before].chained == slot { break }
    proof fewer_are_as_old(old @letters, before, @entries[before].chained)
    before = @entries[before].chained
  }

  @entries[before].chained = chained
}

// Puts a new version in the place of an old one of the same priority, so only the payload differs.
pub inline fn Store.overwrite(edit self, slot: u32, newer: Message<Payload>) {
  spec older = (old @letters)[slot]
  proved require @is_valid(), slot < @letters.size, older.is_held()
  proved require older.is_version_of(older.mailbox, newer), older.message.priority == newer.priority
  claim @is_valid(), @keeps_lanes(old self, no_mailbox)
  claim @has_changed(old self, slot, Letter { ..older, message: newer })

  @entries[slot].payload = newer.payload
  @letters = proof_only(@letters.with_item_at(slot, Letter { ..older, message: newer }))
}

// Marks a message as waiting for room. If it was already, it keeps its turn under the new sender.
pub fn Store.block(edit self, edit lanes: Lanes, slot: u32, sender: u32) {
  proved require @is_valid(), @agrees_with(lanes), sender < @blocked_slots.size
  proved require slot < @letters.size, @letters[slot].mailbox == lanes.mailbox
  proved require every other in 0..@letters.size { @letters[other].sender != sender }
  proved require @letters[slot].sender is not none or every other in 0..@letters.size {
    if @letters[other].sender is not none { @letters[other].serial < @letters[slot].serial }
  }

  claim @is_valid(), @agrees_with(lanes), @keeps_lanes(old self, lanes.mailbox)
  claim @has_changed(old self, slot, Letter { ..(old @letters)[slot], sender })
  claim @blocked_slots == (old @blocked_slots).with_item_at(sender, slot)

  edit entry = @entries[slot]
  Entry { kind, priority, rank, .. } = entry
  edit line = lanes.blocked[priority][kind]
  match entry.status {
    :queued(_) =>
      line.push(edit @blocked_links, sender, proof_only(line_of(lanes.mailbox, kind, priority)))
    :blocked(earlier) => line.substitute(edit @blocked_links, earlier, sender)
  }

  lanes.blocked_priorities[kind] = with_bit(lanes.blocked_priorities[kind], priority)
  lanes.blocked_ranks[kind] = max(lanes.blocked_ranks[kind], rank)
  lanes.blocked_kinds = with_bit(lanes.blocked_kinds, kind)
  entry.status = :blocked(sender)
  @blocked_slots[sender] = slot
  @letters = proof_only(@letters.with_item_at(slot, Letter { ..@letters[slot], sender }))
  prove @is_valid()
  prove has_bit32(lanes.blocked_priorities[kind], priority)
  prove lanes.has_lines(@blocked_links.places)
  prove rank == rank_of(@letters[slot]), rank / serial_count == priority
  prove (old lanes).has_blocked_rank(kind, old @letters, old @blocked_slots)
  spec best = old lanes.blocked_ranks[kind]
  prove if has_bit32(old lanes.blocked_kinds, kind) and best / serial_count == priority {
    rank <= best
  } by {
    line_has_its_letter(old self, old lanes, kind, priority)
  }

  prove if rank > best { lanes.blocked[priority][kind].first == sender }
  prove lanes.has_blocked_rank(kind, @letters, @blocked_slots)
  proof other_kinds_are_kept(old self, self, old lanes, lanes, slot, kind)
  proof other_lines_are_kept(old self, self, slot, lanes.mailbox)
}

// Whether a task is blocked with a letter in this mailbox.
pub inline spec fn Store.has_sender(self, mailbox: u32, sender: u32) -> Bool {
  sender < @blocked_slots.size
    and @blocked_slots[sender] < @letters.size
    and @letters[@blocked_slots[sender]].mailbox == mailbox
    and @letters[@blocked_slots[sender]].sender == sender
}

// Whether a task is blocked with a letter of this kind and priority in this mailbox.
pub inline spec fn Store.is_blocked(self, mailbox: u32, blocked: Blocked) -> Bool {
  @has_sender(mailbox, blocked.sender)
    and @letters[@blocked_slots[blocked.sender]].message.kind == blocked.kind
    and @letters[@blocked_slots[blocked.sender]].message.priority == blocked.priority
}

// Marks a blocked sender's message as queued, and returns its slot.
pub fn Store.unblock(edit self, edit lanes: Lanes, sender: u32) -> u32 {
  proved require @is_valid(), @agrees_with(lanes), @has_sender(lanes.mailbox, sender)
  claim @is_valid(), @agrees_with(lanes), @keeps_lanes(old self, lanes.mailbox)
  claim result == @blocked_slots[sender]
  claim @has_changed(old self, result, Letter { ..(old @letters)[result], sender: none })

  slot = @blocked_slots[sender]
  message = @entries[slot].message()
  Message { kind, priority, .. } = message
  edit line = lanes.blocked[priority][kind]
  line.remove(edit @blocked_links, sender)
  priorities = flipped_if(lanes.blocked_priorities[kind], priority, line.is_empty())
  lanes.blocked_priorities[kind] = priorities
  lanes.blocked_kinds = flipped_if(lanes.blocked_kinds, kind, priorities == 0)
  @entries[slot].status = :queued(@bucket_of(lanes, message))
  @letters = proof_only(@letters.with_item_at(slot, Letter { ..@letters[slot], sender: none }))
  prove @is_valid()
  prove has_bit32(old lanes.blocked_priorities[kind], priority)
  prove has_bit32(old lanes.blocked_kinds, kind)
  prove lanes.has_lines(@blocked_links.places)

  if priorities == 0 {
    lanes.blocked_ranks[kind] = 0
  } else {
    highest = most_urgent(priorities)
    proof line_has_its_letter(self, lanes, kind, highest)
    lanes.blocked_ranks[kind] = @entries[@blocked_slots[lanes.blocked[highest][kind].first]].rank
  }

  prove lanes.has_blocked_rank(kind, @letters, @blocked_slots)
  proof other_kinds_are_kept(old self, self, old lanes, lanes, slot, kind)
  proof other_lines_are_kept(old self, self, slot, lanes.mailbox)
  slot
}

// Whether any sender is waiting for room.
pub inline fn Store.has_blocked(self, lanes: Lanes) -> Bool {
  proved require @is_valid(), @agrees_with(lanes)
  claim result or every slot in 0..@letters.size { not @letters[slot].is_blocked_in(lanes.mailbox) }

  prove every slot in 0..@letters.size {
    if @letters[slot].is_blocked_in(lanes.mailbox) {
      has_bit32(lanes.blocked_kinds, @letters[slot].message.kind)
    }
  } by {
    is_ranked(self, lanes, slot)
  }

  lanes.blocked_kinds != 0
}

// Returns the most urgent message of these kinds that's waiting for room, and the oldest among
// equals.
pub inline fn Store.first_blocked(self, lanes: Lanes, mask: Mask) -> Blocked? {
  proved require @is_valid(), @agrees_with(lanes)
  claim if result is some(first) {
    @is_blocked(lanes.mailbox, first) and has_bit32(mask.bits, first.kind)
  }

  claim every slot in 0..@letters.size {
    if @letters[slot].matches(lanes.mailbox, mask) and @letters[slot].sender is not none {
      result is some(first)
        and (slot == @blocked_slots[first.sender]
          or @letters[@blocked_slots[first.sender]].goes_before(@letters[slot]))
    }
  }

  prove every slot in 0..@letters.size {
    if @letters[slot].is_blocked_in(lanes.mailbox) {
      has_bit32(lanes.blocked_kinds, @letters[slot].message.kind)
        and rank_of(@letters[slot]) <= lanes.blocked_ranks[@letters[slot].message.kind]
    }
  } by {
    is_ranked(self, lanes, slot)
  }

  (kind, priority) = try best_of(lanes.blocked_ranks, lanes.blocked_kinds, mask)
  proof line_has_its_letter(self, lanes, kind, priority)
  Blocked { sender: lanes.blocked[priority][kind].first, kind, priority }
}

// Returns a slot's message, and its sender if that's blocked.
pub inline fn Store.entry_at(self, slot: u32) -> Entry<Payload> {
  proved require @is_valid(), slot < @letters.size, @letters[slot].is_held()
  claim identical(result.message(), @letters[slot].message)
  claim match result.status {
    :queued(_) => @letters[slot].sender is none
    :blocked(sender) => @letters[slot].sender == sender
  }

  @entries[slot]
}

// Whether this is the first letter of one of these lanes.
pub spec fn Store.is_front(self, lanes: Lanes, front: Front) -> Bool {
  front.slot < @letters.size
    and lanes.fronts[front.kind] == front.slot
    and @letters[front.slot].message.priority == front.priority
}

// Returns the most urgent message that matches, and the oldest among equals.
pub inline fn Store.select(self, lanes: Lanes, mask: Mask) -> Front? {
  proved require @is_valid(), @agrees_with(lanes)
  claim if result is some(front) {
    is_best_match(@letters, front.slot, lanes.mailbox, mask) and @is_front(lanes, front)
  } else {
    every slot in 0..@letters.size { not @letters[slot].matches(lanes.mailbox, mask) }
  }

  (kind, priority) = try best_of(lanes.best_ranks, lanes.busy_kinds, mask)
  Front { slot: lanes.fronts[kind], kind, priority }
}

// Returns the kind that has the highest rank, of those that are present and match, and the priority
// in that rank. It looks at one rank for each kind at most, however many messages are queued.
inline fn best_of(ranks: [Rank; 33], present: u32, mask: Mask) -> (Kind, Priority)? {
  proved require ranks[32] == 0
  claim if result is some((kind, priority)) {
    has_bit32(mask.bits, kind)
      and has_bit32(present, kind)
      and priority == ranks[kind] / serial_count
  }

  claim every kind in 0..32 {
    if has_bit32(mask.bits, kind) and has_bit32(present, kind) {
      result is some((best, _)) and ranks[kind] <= ranks[best]
    }
  }

  var rest = present & mask.bits
  spec matching = rest
  prove every kind in 0..32 {
    has_bit32(matching, kind) == (has_bit32(mask.bits, kind) and has_bit32(present, kind))
  }

  if rest == 0 { return none }

  // Taking several kinds on each pass lets most searches end after the first.
  proof clears_lowest_bit(rest)
  var best_kind = lowest_bit(rest)
  var best_rank = ranks[best_kind]
  rest &= rest - 1
  for pass in 0..8 {
    invariant is_best_so_far(ranks, matching, rest, best_kind), best_rank == ranks[best_kind]

    for taken in 0..4 {
      invariant is_best_so_far(ranks, matching, rest, best_kind), best_rank == ranks[best_kind]
      invariant every each in 0..32 {
        if has_bit32(rest, each) { each > 4 * pass + taken }
      }

      proof clears_lowest_bit(rest)
      kind = lowest_bit(rest)
      rank = ranks[kind]
      best_kind = if rank > best_rank { kind } else { best_kind }
      best_rank = max(rank, best_rank)
      rest &= rest -% 1
    }

    if rest == 0 { break }
  }

  (Kind(best_kind), Priority(best_rank >> priority_shift))
}

// Whether a slot has the newest letter that a message outdates.
pub spec fn Store.is_newest_outdated(
  self,
  slot: u32,
  mailbox: u32,
  newer: Message<Payload>,
) -> Bool {
  slot < @letters.size
    and @letters[slot].is_outdated_by(mailbox, newer)
    and every other in 0..@letters.size {
      if other != slot and @letters[other].is_outdated_by(mailbox, newer) {
        @letters[other].serial < @letters[slot].serial
      }
    }
}

// Says, without a search, whether a mailbox might have a version of a message.
pub inline fn Store.may_have_version(
  self,
  lanes: Lanes,
  bucket: u32,
  message: Message<Payload>,
) -> Bool {
  proved require @is_valid(), @agrees_with(lanes), bucket == @bucket_for(lanes.mailbox, message)
  claim result
    or every slot in 0..@letters.size { not @letters[slot].is_version_of(lanes.mailbox, message) }

  newest = @buckets[bucket]
  message.key is not none and newest != nothing
}

// Returns the first slot in a bucket's chain, if that has a queued version of a message with the
// same priority.
pub inline fn Store.find_twin(self, lanes: Lanes, bucket: u32, newer: Message<Payload>) -> u32? {
  proved require @is_valid(), @agrees_with(lanes), bucket == @bucket_for(lanes.mailbox, newer)
  claim if result is some(slot) {
    @is_newest_outdated(slot, lanes.mailbox, newer)
      and @letters[slot].message.priority == newer.priority
      and @letters[slot].sender is none
  }

  key = try newer.key
  slot = @buckets[bucket]
  if slot == nothing { return none }
  proof salt_parts_mailboxes(@hash_shift, @letters[slot].mailbox, lanes.mailbox, newer.kind, key)
  entry = @entries[slot]
  is_twin = entry.key == key
    and entry.kind == newer.kind
    and entry.priority == newer.priority
    and entry.is_queued()
  if is_twin { slot } else { none }
}

// Returns the slot of the newest message that `newer` may replace.
pub fn Store.find_replaceable(
  self,
  lanes: Lanes,
  bucket: u32,
  newer: Message<Payload>,
  only_queued: Bool,
) -> u32? {
  proved require @is_valid(), @agrees_with(lanes), bucket == @bucket_for(lanes.mailbox, newer)
  claim if result is some(slot) {
    slot < @letters.size
      and @letters[slot].is_outdated_by(lanes.mailbox, newer)
      and if only_queued { @letters[slot].sender is none }
  }

  claim every other in 0..@letters.size {
    if @letters[other].is_outdated_by(lanes.mailbox, newer)
        and (@letters[other].sender is none or not only_queued) {
      result is some(slot) and (other == slot or @letters[other].serial < @letters[slot].serial)
    }
  }

  key = try newer.key
  var slot = @buckets[bucket]
  for passed in 0..@entries.size {
    invariant passed + count_as_old(@letters, slot) <= @entries.size
    invariant slot == nothing
      or (slot < @letters.size and is_in_chain(@hash_shift, @letters[slot], bucket))
    invariant every other in 0..@letters.size {
      if @letters[other].is_outdated_by(lanes.mailbox, newer)
          and (@letters[other].sender is none or not only_queued) {
        slot != nothing and @letters[other].serial <= @letters[slot].serial
      }
    }

    if slot == nothing { break }
    proof salt_parts_mailboxes(@hash_shift, @letters[slot].mailbox, lanes.mailbox, newer.kind, key)
    entry = @entries[slot]
    is_version = entry.key == key and entry.kind == newer.kind
    if is_version and entry.priority <= newer.priority and (entry.is_queued() or not only_queued) {
      return slot
    }

    proof fewer_are_as_old(@letters, slot, entry.chained)
    slot = entry.chained
  }

  none
}

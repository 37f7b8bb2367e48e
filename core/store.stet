// Holds the messages of all the mailboxes in one pool of slots, and finds the one that a receiver
// should get without looking at the rest.
//
// Each mailbox has a lane for every pair of a priority and a kind, with the oldest message first.
// Bitmaps say which lanes have anything in them, and a hash table finds replaceable messages.
//
// A blocked sender's message is in its lane too, so it's selected and replaced like any other, and
// it doesn't move when it's given room.

import ./message { Kind, Mask, Message, Priority, bit, most_urgent }
import ./ring { Link, Ring, nothing }

// `place` counts the messages that came before this one, so it tells apart those of one tick.
pub data Entry<Payload: Plain> {
  message: Message<Payload>,
  mailbox: u32,
  blocked_sender: u32 = nothing,
  place: Int,
}

pub fn Entry.is_queued(self) -> Bool { @blocked_sender == nothing }

type Lanes {
  busy_priorities: u32 = 0,
  busy_kinds: [u32; 32] = [0; 32],               // For each priority.
  priorities_of_kind: [u32; 32] = [0; 32],       // The same bits, for each kind.
  rings: [[Ring; 32]; 32] = [[Ring(); 32]; 32],  // By priority, and then by kind.
  blocked_priorities: u32 = 0,
  blocked: [Ring; 32] = [Ring(); 32],  // The messages that are waiting for room, by priority.
}

pub type Store<Payload: Plain> {
  pub readonly entries: List<Entry<Payload>>,
  lanes: List<Lanes>,
  links: List<Link>,
  blocked_links: List<Link>,
  // Each bucket starts a chain of replaceable messages, with the newest first.
  buckets: List<u32>,
  chain_links: List<u32>,
  hash_shift: Int,
  // A stack, so that the next message gets the slot that's likeliest to be in the cache.
  free_slots: List<u32>,
  free_count: Size,
  next_place: Int = 0,
}

// `blank` fills the slots that aren't in use.
pub fn Store.new(mailbox_count: Size, slot_count: Size, blank: Payload) -> Store<Payload> {
  require slot_count <= nothing

  unused = Entry { message: Message { kind: 0, priority: 0, payload: blank }, mailbox: 0, place: 0 }
  bucket_bits = slot_count.bit_width() + 1  // At least half of the buckets are always empty.
  Store {
    entries: List.filled(slot_count, unused),
    lanes: List.filled(mailbox_count, Lanes {}),
    links: ring.new_links(slot_count),
    blocked_links: ring.new_links(slot_count),
    buckets: List.filled(1 << bucket_bits, nothing),
    chain_links: List.filled(slot_count, nothing),
    hash_shift: 64 - bucket_bits,
    free_slots: List.filled_by(slot_count, slot => u32(slot)),
    free_count: slot_count,
  }
}

// Puts a message behind its equals, and returns its slot. There has to be a free one.
pub fn Store.add(edit self, mailbox: u32, message: Message<Payload>) -> u32 {
  @free_count -= 1
  slot = @free_slots[@free_count]
  @entries[slot] = Entry { message, mailbox, place: @next_place }
  @next_place += 1

  edit lanes = @lanes[mailbox]
  lanes.rings[message.priority][message.kind].push(edit @links, slot)
  lanes.busy_kinds[message.priority] |= bit(message.kind)
  lanes.priorities_of_kind[message.kind] |= bit(message.priority)
  lanes.busy_priorities |= bit(message.priority)

  if message.key is some(key) {
    bucket = @bucket_of(mailbox, message.kind, key)
    @chain_links[slot] = @buckets[bucket]
    @buckets[bucket] = slot
  }

  slot
}

// Frees a slot that's in use.
pub fn Store.remove(edit self, slot: u32) {
  if not @entries[slot].is_queued() { @unblock(slot) }
  Entry { message, mailbox, .. } = @entries[slot]
  edit lanes = @lanes[mailbox]
  edit lane = lanes.rings[message.priority][message.kind]
  lane.remove(edit @links, slot)
  if lane.is_empty() {
    lanes.busy_kinds[message.priority] &= ~bit(message.kind)
    lanes.priorities_of_kind[message.kind] &= ~bit(message.priority)
    if lanes.busy_kinds[message.priority] == 0 { lanes.busy_priorities &= ~bit(message.priority) }
  }

  if message.key is some(key) { @unchain(@bucket_of(mailbox, message.kind, key), slot) }
  @free_slots[@free_count] = slot
  @free_count += 1
}

// Gives a replaceable message a new payload, and leaves it where it is in its lane.
pub fn Store.overwrite(edit self, slot: u32, payload: Payload) {
  @entries[slot].message.payload = payload
}

// Marks a message as waiting for room. If it was already, it keeps its turn under the new sender.
pub fn Store.block(edit self, slot: u32, sender: u32) {
  edit entry = @entries[slot]
  if entry.is_queued() {
    edit lanes = @lanes[entry.mailbox]
    lanes.blocked[entry.message.priority].push(edit @blocked_links, slot)
    lanes.blocked_priorities |= bit(entry.message.priority)
  }

  entry.blocked_sender = sender
}

// Marks a message that was waiting for room as queued.
pub fn Store.unblock(edit self, slot: u32) {
  edit entry = @entries[slot]
  edit lanes = @lanes[entry.mailbox]
  edit line = lanes.blocked[entry.message.priority]
  line.remove(edit @blocked_links, slot)
  if line.is_empty() { lanes.blocked_priorities &= ~bit(entry.message.priority) }
  entry.blocked_sender = nothing
}

// Returns the slot of the most urgent message that's waiting for room, and the oldest among equals.
pub fn Store.first_blocked(self, mailbox: u32) -> u32? {
  lanes = @lanes[mailbox]
  if lanes.blocked_priorities == 0 { return none }
  lanes.blocked[most_urgent(lanes.blocked_priorities)].first
}

// Returns the slot of the most urgent message that matches, and of the oldest among equals. It
// looks at one bitmap and one message for each kind at most, however many are queued.
pub fn Store.select(self, mailbox: u32, mask: Mask) -> u32? {
  lanes = @lanes[mailbox]
  priority = try lanes.top_priority(mask)
  @oldest_first(lanes.rings[priority], lanes.busy_kinds[priority] & mask.bits)
}

// Returns the priority of the most urgent message that matches.
fn Lanes.top_priority(self, mask: Mask) -> Priority? {
  if @busy_priorities == 0 { return none }

  // A wide mask usually matches at the very top, and a narrow one has few kinds to go through.
  top = most_urgent(@busy_priorities)
  if (@busy_kinds[top] & mask.bits) != 0 { return top }

  var priorities: u32 = 0, rest = mask.bits
  while rest != 0 {
    priorities |= @priorities_of_kind[rest.trailing_zeros()]
    rest &= rest - 1
  }

  if priorities == 0 { none } else { most_urgent(priorities) }
}

// Returns the oldest of the messages at the front of some lanes, none of which is empty.
fn Store.oldest_first(self, lanes: [Ring; 32], kinds: u32) -> u32 {
  var oldest = nothing, oldest_place = Int.max_value(), rest = kinds
  while rest != 0 {
    slot = lanes[rest.trailing_zeros()].first
    place = @entries[slot].place
    oldest = if place < oldest_place { slot } else { oldest }
    oldest_place = min(place, oldest_place)
    rest &= rest - 1
  }

  oldest
}

// Returns the slot of the newest message that `newer` may replace, among those that pass a test.
pub fn Store.find_replaceable(
  self,
  mailbox: u32,
  newer: Message<Payload>,
  passes: fn(Entry<Payload>) -> Bool,
) -> u32? {
  claim if result is some(slot) {
    @entries.get(slot) is some(entry)
      and entry.mailbox == mailbox
      and entry.message.key is not none
      and entry.message.key == newer.key
      and entry.message.kind == newer.kind
      and entry.message.priority <= newer.priority
  }

  key = try newer.key
  var slot = @buckets[@bucket_of(mailbox, newer.kind, key)]
  while slot != nothing {
    entry = @entries[slot]
    older = entry.message
    is_version = older.key == key and older.kind == newer.kind and entry.mailbox == mailbox
    if is_version and older.priority <= newer.priority and passes(entry) { return slot }
    slot = @chain_links[slot]
  }

  none
}

// Multiplying by 2^64 over the golden ratio spreads runs of keys, such as fader numbers, evenly.
fn Store.bucket_of(self, mailbox: u32, kind: Kind, key: u32) -> Int {
  packed = (u64(mailbox) <<% 37) | (u64(kind) << 32) | u64(key)
  Int((packed *% 0x9e37_79b9_7f4a_7c15) >> @hash_shift)
}

fn Store.unchain(edit self, bucket: Int, slot: u32) {
  if @buckets[bucket] == slot {
    @buckets[bucket] = @chain_links[slot]
    return
  }

  var before = @buckets[bucket]
  while @chain_links[before] != slot { before = @chain_links[before] }
  @chain_links[before] = @chain_links[slot]
}

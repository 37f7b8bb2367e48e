// Message queues for a kernel, with priorities, receiving by kind and replaceable updates, in
// fixed storage.

pub module

import ./core/message
import ./core/ring { nothing }
import ./core/room { Room }
import ./core/store { Store }

pub type Kind = message.Kind
pub type Priority = message.Priority
pub type Message<Payload: Plain> = message.Message<Payload>
pub type Mask = message.Mask
pub type Limits = room.Limits
pub type Counts = room.Counts

// Messages of this priority and above are cues, which may use a mailbox's reserve.
pub const lowest_cue: Priority = message.lowest_cue

// A mailbox's position in the list that its kernel was made from.
pub type Mailbox = u32

pub type Sent =
  | queued
  | replaced  // It's queued, in place of an older version.
  | full

pub type Received<Payload: Plain> = message(Message<Payload>) | empty

// Slots are numbered by a u32.
pub data TooLarge {}

TooLarge is Shown {
  fn text(self) -> Text { "a kernel can't have more than {nothing} mailboxes or slots" }
}

pub type Kernel<Payload: Plain> { rooms: List<Room>, store: Store<Payload> }

// Allocates all the memory that the kernel will ever use. `blank` is any payload. It fills the
// unused slots, and is never delivered.
pub fn Kernel.new(mailboxes: [Limits], blank: Payload) -> Kernel<Payload> fails TooLarge {
  var slot_count = 0
  for limits in mailboxes {
    slot_count += limits.capacity
    if slot_count > nothing { fail TooLarge {} }
  }

  if mailboxes.size > nothing { fail TooLarge {} }
  Kernel { rooms: mailboxes.map(Room.new), store: Store.new(mailboxes.size, slot_count, blank) }
}

pub fn Kernel.counts(self, mailbox: Mailbox) -> Counts {
  require mailbox < @mailbox_count()
  claim result.accepted == result.received + result.replaced + result.queued

  @rooms[mailbox].counts
}

pub fn Kernel.mailbox_count(self) -> Size { @rooms.size }

pub fn Kernel.send(edit self, mailbox: Mailbox, message: Message<Payload>) -> Sent {
  claim never allocates

  @send_reporting(mailbox, message, _ => {})
}

// Like `send`, and passes on each message that's replaced, for a caller who has to log it or free
// a buffer that it names.
pub fn Kernel.send_reporting(
  edit self,
  mailbox: Mailbox,
  message: Message<Payload>,
  on_replaced: fn(Message<Payload>),
) -> Sent {
  require mailbox < @mailbox_count()

  // Versions are found from the least urgent up, so one of the same priority is the last.
  var has_replaced = false
  while @store.find_replaceable(mailbox, message, _ => true) is some(slot) {
    older = @store.entries[slot].message
    @rooms[mailbox].replace(older.priority)
    on_replaced(older)
    has_replaced = true
    if older.priority == message.priority {
      @rooms[mailbox].accept(message.priority)
      @store.overwrite(slot, message.payload)
      return :replaced
    }

    @store.remove(slot)
  }

  // A message always fits in the room that a less urgent one has left.
  if not @rooms[mailbox].fits(message.priority) { return :full }
  @rooms[mailbox].accept(message.priority)
  _ = @store.add(mailbox, message)
  if has_replaced { :replaced } else { :queued }
}

// Takes the most urgent message whose kind is in the mask, and the oldest among equals.
pub fn Kernel.receive(edit self, mailbox: Mailbox, mask: Mask) -> Received<Payload> {
  require mailbox < @mailbox_count()
  claim never allocates

  slot = @store.select(mailbox, mask) else return :empty
  message = @store.entries[slot].message
  @store.remove(slot)
  @rooms[mailbox].deliver(message.priority)
  :message(message)
}

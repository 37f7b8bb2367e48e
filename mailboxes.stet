// Message queues for a kernel, with priorities, receiving by kind, replaceable updates and direct
// handoff to sleeping tasks, in fixed storage.
//
// No call here waits or switches tasks. One that returns `:blocked` tells your scheduler to suspend
// the task, and `next_woken` tells it when to resume the task, and with what.

pub module

import ./core/message
import ./core/ring { nothing }
import ./core/room { Room }
import ./core/store { Store }
import ./core/waiters { Waiters }

pub type Kind = message.Kind
pub type Priority = message.Priority
pub type Message<Payload: Plain> = message.Message<Payload>
pub type Mask = message.Mask
pub type Limits = room.Limits
pub type Counts = room.Counts
pub type Task = waiters.Task
pub type Outcome<Payload: Plain> = waiters.Outcome<Payload>
pub type Wakeup<Payload: Plain> = waiters.Wakeup<Payload>

// Messages of this priority and above are cues, which may use a mailbox's reserve.
pub const lowest_cue: Priority = message.lowest_cue

// A mailbox's position in the list that its kernel was made from.
pub type Mailbox = u32

// What to do when a call can't finish at once. An interrupt handler has no task, and can't wait.
pub type Wait = no_wait | forever(Task)

pub type Sent =
  | queued
  | replaced         // It's queued, in place of an older version.
  | handed_to(Task)  // A sleeping receiver has it, and has been woken.
  | full

pub type Received<Payload: Plain> = message(Message<Payload>) | empty | blocked

// Mailboxes, tasks and slots are numbered by a u32.
pub data TooLarge {}

TooLarge is Shown {
  fn text(self) -> Text {
    "a kernel can't have more than {nothing} mailboxes, tasks or slots"
  }
}

pub type Kernel<Payload: Plain> {
  rooms: List<Room>,
  store: Store<Payload>,
  waiters: Waiters<Payload>,
}

// Allocates all the memory that the kernel will ever use. `blank` is any payload. It fills the
// unused slots, and is never delivered.
pub fn Kernel.new(mailboxes: [Limits], task_count: Size, blank: Payload) -> Kernel<Payload>
    fails TooLarge {
  var slot_count = 0
  for limits in mailboxes {
    slot_count += limits.capacity
    if slot_count > nothing { fail TooLarge {} }
  }

  if mailboxes.size > nothing or task_count > nothing { fail TooLarge {} }
  Kernel {
    rooms: mailboxes.map(Room.new),
    store: Store.new(mailboxes.size, slot_count, blank),
    waiters: Waiters.new(mailboxes.size, task_count),
  }
}

pub fn Kernel.counts(self, mailbox: Mailbox) -> Counts {
  require mailbox < @mailbox_count()
  claim result.accepted == result.received + result.replaced + result.queued

  @rooms[mailbox].counts
}

pub fn Kernel.mailbox_count(self) -> Size { @rooms.size }

pub fn Kernel.task_count(self) -> Size { @waiters.states.size }

// Whether this is a task that may begin a wait. It isn't from when a call returns `:blocked` until
// `next_woken` reports it.
pub fn Kernel.is_running(self, task: Task) -> Bool { @waiters.states.get(task) is some(:running) }

pub fn Kernel.send(edit self, mailbox: Mailbox, message: Message<Payload>) -> Sent {
  claim never allocates

  @send_reporting(mailbox, message, _ => {})
}

// Like `send`, and passes on each message that's replaced, for a caller who has to log it or free
// a buffer that it names.
pub fn Kernel.send_reporting(
  edit self,
  mailbox: Mailbox,
  message: Message<Payload>,
  on_replaced: fn(Message<Payload>),
) -> Sent {
  require mailbox < @mailbox_count()

  // A receiver only sleeps while nothing matches, so there's no message to overtake or to replace.
  if @waiters.find_sleeper(mailbox, message.kind) is some(task) {
    @rooms[mailbox].hand_over()
    @waiters.wake(task, :received(message))
    return :handed_to(task)
  }

  // Versions are found from the least urgent up, so one of the same priority is the last.
  var has_replaced = false
  while @store.find_replaceable(mailbox, message, _ => true) is some(slot) {
    older = @store.entries[slot].message
    @rooms[mailbox].replace(older.priority)
    on_replaced(older)
    has_replaced = true
    if older.priority == message.priority {
      @rooms[mailbox].accept(message.priority)
      @store.overwrite(slot, message.payload)
      return :replaced
    }

    @store.remove(slot)
  }

  // A message always fits in the room that a less urgent one has left.
  if not @rooms[mailbox].fits(message.priority) { return :full }
  @rooms[mailbox].accept(message.priority)
  _ = @store.add(mailbox, message)
  if has_replaced { :replaced } else { :queued }
}

// Takes the most urgent message whose kind is in the mask, and the oldest among equals.
pub fn Kernel.receive(
  edit self,
  mailbox: Mailbox,
  mask: Mask,
  wait: Wait = :no_wait,
) -> Received<Payload> {
  require mailbox < @mailbox_count(), @allows(wait)
  claim never allocates

  slot = @store.select(mailbox, mask) else {
    task = wait.task() else return :empty
    @waiters.sleep(task, mailbox, mask)
    return :blocked
  }

  message = @store.entries[slot].message
  @store.remove(slot)
  @rooms[mailbox].deliver(message.priority)
  :message(message)
}

// Reports the task that was woken first, which is then running again. Call it until it returns none
// after each call that edits the kernel.
pub fn Kernel.next_woken(edit self) -> Wakeup<Payload>? {
  claim never allocates

  @waiters.next_woken()
}

// Whether the task that would wait, if any, is running.
pub fn Kernel.allows(self, wait: Wait) -> Bool {
  if wait.task() is some(task) { @is_running(task) } else { true }
}

fn Wait.task(self) -> Task? {
  match self {
    :no_wait => none
    :forever(task) => task
  }
}

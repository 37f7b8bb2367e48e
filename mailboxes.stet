// Message queues for a kernel, with priorities, receiving by kind, replaceable updates and direct
// handoff to sleeping tasks, in fixed storage.
//
// No call here waits or switches tasks. One that returns `:blocked` tells your scheduler to suspend
// the task, and `next_woken` tells it when to resume the task, and with what.

pub module

import ./core/message
import ./core/ring { nothing }
import ./core/room { Room }
import ./core/store { Entry, Store }
import ./core/timer_heap
import ./core/waiters { Waiters }

pub type Kind = message.Kind
pub type Priority = message.Priority
pub type Message<Payload: Plain> = message.Message<Payload>
pub type Mask = message.Mask
pub type Limits = room.Limits
pub type Counts = room.Counts
pub type Ticks = timer_heap.Ticks
pub type Task = waiters.Task
pub type Outcome<Payload: Plain> = waiters.Outcome<Payload>
pub type Wakeup<Payload: Plain> = waiters.Wakeup<Payload>

// Messages of this priority and above are cues, which may use a mailbox's reserve.
pub const lowest_cue: Priority = message.lowest_cue

// A mailbox's position in the list that its kernel was made from.
pub type Mailbox = u32

// What to do when a call can't finish at once. An interrupt handler has no task, and can't wait.
// Waiting for up to 0 ticks is the same as not waiting.
pub type Wait = no_wait | up_to(Task, Ticks) | forever(Task)

pub type Sent =
  | queued
  | replaced         // It's queued, in place of an older version.
  | handed_to(Task)  // A sleeping receiver has it, and has been woken.
  | blocked          // There's no room yet, so the task has to wait.
  | full

pub type Received<Payload: Plain> = message(Message<Payload>) | empty | blocked

// Mailboxes, tasks and slots are numbered by a u32.
pub data TooLarge {}

TooLarge is Shown {
  fn text(self) -> Text {
    "a kernel can't have more than {nothing} mailboxes, tasks or slots"
  }
}

pub type Kernel<Payload: Plain> {
  rooms: List<Room>,
  store: Store<Payload>,
  waiters: Waiters<Payload>,
}

// Allocates all the memory that the kernel will ever use. `blank` is any payload. It fills the
// unused slots, and is never delivered.
pub fn Kernel.new(mailboxes: [Limits], task_count: Size, blank: Payload) -> Kernel<Payload>
    fails TooLarge {
  var slot_count: Int = task_count  // Each task may be blocked with a message.
  for limits in mailboxes {
    slot_count = slot_count.checked_add(limits.capacity) else fail TooLarge {}
  }

  if mailboxes.size > nothing or slot_count > nothing { fail TooLarge {} }
  Kernel {
    rooms: mailboxes.map(Room.new),
    store: Store.new(mailboxes.size, slot_count, blank),
    waiters: Waiters.new(mailboxes.size, task_count),
  }
}

pub fn Kernel.counts(self, mailbox: Mailbox) -> Counts {
  require mailbox < @mailbox_count()
  claim result == @rooms[mailbox].counts
  claim result.accepted == result.received + result.replaced + result.queued

  @rooms[mailbox].counts
}

pub fn Kernel.mailbox_count(self) -> Size { @rooms.size }

pub fn Kernel.task_count(self) -> Size { @waiters.states.size }

// Whether this is a task that may begin a wait. It isn't from when a call returns `:blocked` until
// `next_woken` reports it.
pub fn Kernel.is_running(self, task: Task) -> Bool { @waiters.states.get(task) is some(:running) }

// Hands a message to a sleeping receiver if one matches, and otherwise queues it.
pub fn Kernel.send(
  edit self,
  mailbox: Mailbox,
  message: Message<Payload>,
  wait: Wait = :no_wait,
) -> Sent {
  require mailbox < @mailbox_count(), @allows(wait)
  claim never allocates

  @send_reporting(mailbox, message, wait, _ => {})
}

// Like `send`, and passes on each queued message that's replaced, for a caller who has to log it or
// free a buffer that it names.
pub fn Kernel.send_reporting(
  edit self,
  mailbox: Mailbox,
  message: Message<Payload>,
  wait: Wait,
  on_replaced: fn(Message<Payload>),
) -> Sent {
  require mailbox < @mailbox_count(), @allows(wait)

  // A receiver only sleeps while nothing matches, so there's no message to overtake or to replace.
  if @waiters.find_sleeper(mailbox, message.kind) is some(task) {
    @rooms[mailbox].hand_over()
    @waiters.wake(task, :received(message))
    return :handed_to(task)
  }

  if wait.task() is none and not @can_accept(mailbox, message) { return :full }

  // Versions are found from the least urgent up, so one of the same priority is the last.
  var same_place: u32? = none, has_replaced = false
  while same_place is none and @store.find_replaceable(mailbox, message, _ => true) is some(slot) {
    older = @store.entries[slot]
    if older.is_queued() {
      @rooms[mailbox].replace(older.message.priority)
      on_replaced(older.message)
      has_replaced = true
    } else {
      @waiters.wake(older.blocked_sender, :superseded)
    }

    if older.message.priority == message.priority {
      @store.overwrite(slot, message.payload)
      same_place = slot
    } else {
      @store.remove(slot)
    }
  }

  slot = same_place else @store.add(mailbox, message)
  if not @rooms[mailbox].fits(message.priority) {
    task = wait.task() else panic("a sender that can't wait was refused above")
    @store.block(slot, task)
    @waiters.block(task, slot, wait.timeout())
    return :blocked
  }

  @rooms[mailbox].accept(message.priority)
  if not has_replaced { return :queued }
  @admit_senders(mailbox)
  :replaced
}

// A message always fits in the room of one that it replaces, since that one is no more urgent.
fn Kernel.can_accept(self, mailbox: Mailbox, message: Message<Payload>) -> Bool {
  @rooms[mailbox].fits(message.priority)
    or @store.find_replaceable(mailbox, message, older => older.is_queued()) is not none
}

// Gives free room to blocked senders. If the most urgent one doesn't fit, then none does.
fn Kernel.admit_senders(edit self, mailbox: Mailbox) {
  while @store.first_blocked(mailbox) is some(slot) {
    Entry { message, blocked_sender, .. } = @store.entries[slot]
    if not @rooms[mailbox].fits(message.priority) { return }
    @rooms[mailbox].accept(message.priority)
    @store.unblock(slot)
    @waiters.wake(blocked_sender, :sent)
  }
}

// Takes the most urgent message whose kind is in the mask, and the oldest among equals. That may be
// one whose sender is still blocked.
pub fn Kernel.receive(
  edit self,
  mailbox: Mailbox,
  mask: Mask,
  wait: Wait = :no_wait,
) -> Received<Payload> {
  require mailbox < @mailbox_count(), @allows(wait)
  claim never allocates

  slot = @store.select(mailbox, mask) else {
    task = wait.task() else return :empty
    @waiters.sleep(task, mailbox, mask, wait.timeout())
    return :blocked
  }

  entry = @store.entries[slot]
  @store.remove(slot)
  if entry.is_queued() {
    @rooms[mailbox].deliver(entry.message.priority)
    @admit_senders(mailbox)
  } else {
    @rooms[mailbox].hand_over()
    @waiters.wake(entry.blocked_sender, :sent)
  }

  :message(entry.message)
}

pub fn Kernel.now(self) -> Ticks { @waiters.timers.now }

// When the next wait will time out, so that an idle kernel can set one alarm and stop ticking.
pub fn Kernel.next_deadline(self) -> Ticks? { @waiters.timers.first()?.deadline }

// Moves the clock forward, and times out the waits whose deadlines it reaches, earliest first.
pub fn Kernel.advance_to(edit self, now: Ticks) {
  require now >= @now()
  claim never allocates
  tested claim @now() == now
  tested claim if @next_deadline() is some(deadline) { deadline > now }

  while @waiters.timers.first() is some(timer) and timer.deadline <= now {
    @waiters.set_clock(timer.deadline)
    @abandon_wait(timer.task, :timed_out)
  }

  @waiters.set_clock(now)
}

// Ends a task's wait early, as before killing the task, and returns whether it was waiting. One
// that has been woken already keeps its outcome, so a message that it was handed isn't lost.
pub fn Kernel.cancel(edit self, task: Task) -> Bool {
  require task < @task_count()
  claim never allocates

  if @waiters.states[task] is :running | :woken(_, _) { return false }
  @abandon_wait(task, :canceled)
  true
}

// A blocked sender's message took up no room, so taking it back lets no other sender in.
fn Kernel.abandon_wait(edit self, task: Task, outcome: Outcome<Payload>) {
  if @waiters.states[task] is :sending(slot) { @store.remove(slot) }
  @waiters.wake(task, outcome)
}

// Reports the task that was woken first, which is then running again. Call it until it returns none
// after each call that edits the kernel.
pub fn Kernel.next_woken(edit self) -> Wakeup<Payload>? {
  claim never allocates

  @waiters.next_woken()
}

// Whether the task that would wait, if any, is running.
pub fn Kernel.allows(self, wait: Wait) -> Bool {
  if wait.task() is some(task) { @is_running(task) } else { true }
}

fn Wait.task(self) -> Task? {
  match self {
    :no_wait | :up_to(_, 0) => none
    :up_to(task, _) | :forever(task) => task
  }
}

fn Wait.timeout(self) -> Ticks? {
  if self is :up_to(_, ticks) { ticks } else { none }
}

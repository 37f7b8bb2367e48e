// Message queues for a kernel, with priorities, receiving by kind, replaceable updates and direct
// handoff to sleeping tasks, in fixed storage.
//
// No call here waits or switches tasks. One that returns `:blocked` tells your scheduler to suspend
// the task, and `next_woken` tells it when to resume the task, and with what.

pub module

import ./core/message
import ./core/ring { nothing }
import ./core/room { Room }
import ./core/store { Entry, Lanes, Store }
import ./core/timer_heap
import ./core/waiters { Sleepers, Waiters }

pub type Kind = message.Kind
pub type Priority = message.Priority
pub type Message<Payload: Plain> = message.Message<Payload>
pub type Mask = message.Mask
pub type Limits = room.Limits
pub type Counts = room.Counts
pub type Ticks = timer_heap.Ticks
pub type Task = waiters.Task
pub type Outcome<Payload: Plain> = waiters.Outcome<Payload>
pub type Wakeup<Payload: Plain> = waiters.Wakeup<Payload>

// Messages of this priority and above are cues, which may use a mailbox's reserve.
pub const lowest_cue: Priority = message.lowest_cue

// A mailbox's position in the list that its kernel was made from.
pub type Mailbox = u32

// What to do when a call can't finish at once. An interrupt handler has no task, and can't wait.
// Waiting for up to 0 ticks is the same as not waiting.
pub type Wait = no_wait | up_to(Task, Ticks) | forever(Task)

pub type Sent =
  | queued
  | replaced         // It's queued, in place of an older version.
  | handed_to(Task)  // A sleeping receiver has it, and has been woken.
  | blocked          // There's no room yet, so the task has to wait.
  | full

pub type Received<Payload: Plain> = message(Message<Payload>) | empty | blocked

// Mailboxes, tasks and slots are numbered by a u32.
pub data TooLarge {}

TooLarge is Shown {
  fn text(self) -> Text {
    "a kernel can't have more than {nothing} mailboxes, tasks or slots"
  }
}

// What the kernel keeps for each mailbox.
type Inbox { room: Room, sleepers: Sleepers, lanes: Lanes }

pub type Kernel<Payload: Plain> {
  inboxes: List<Inbox>,
  store: Store<Payload>,
  waiters: Waiters<Payload>,
}

// Allocates all the memory that the kernel will ever use. `blank` is any payload. It fills the
// unused slots, and is never delivered.
pub fn Kernel.new(mailboxes: [Limits], task_count: Size, blank: Payload) -> Kernel<Payload>
    fails TooLarge {
  var slot_count: Int = task_count  // Each task may be blocked with a message.
  for limits in mailboxes {
    slot_count = slot_count.checked_add(limits.capacity) else fail TooLarge {}
  }

  if mailboxes.size > nothing or slot_count > nothing { fail TooLarge {} }
  store = Store.new(mailboxes.size, slot_count, task_count, blank)
  waiters = Waiters<Payload>.new(task_count)
  inboxes = List.filled_by(mailboxes.size, mailbox => {
    Inbox {
      room: Room(mailboxes[mailbox]),
      sleepers: waiters.new_sleepers(Mailbox(mailbox)),
      lanes: store.new_lanes(Mailbox(mailbox)),
    }
  })

  Kernel { inboxes, store, waiters }
}

pub fn Kernel.counts(self, mailbox: Mailbox) -> Counts {
  require mailbox < @mailbox_count()
  claim result == @inboxes[mailbox].room.counts()
  claim result.accepted == result.received + result.replaced + result.queued

  @inboxes[mailbox].room.counts()
}

pub fn Kernel.mailbox_count(self) -> Size { @inboxes.size }

pub fn Kernel.task_count(self) -> Size { @waiters.task_count() }

// Whether this is a task that may begin a wait. It isn't from when a call returns `:blocked` until
// `next_woken` reports it.
pub fn Kernel.is_running(self, task: Task) -> Bool {
  task < @task_count() and @waiters.state_of(task) is :running
}

// Hands a message to a sleeping receiver if one matches, and otherwise queues it.
pub inline fn Kernel.send(
  edit self,
  mailbox: Mailbox,
  message: Message<Payload>,
  wait: Wait = :no_wait,
) -> Sent {
  require mailbox < @mailbox_count(), @allows(wait)
  claim never allocates

  @send_reporting(mailbox, message, wait, _ => {})
}

// Like `send`, and passes on each queued message that's replaced, for a caller who has to log it or
// free a buffer that it names.
pub inline fn Kernel.send_reporting(
  edit self,
  mailbox: Mailbox,
  message: Message<Payload>,
  wait: Wait,
  on_replaced: fn(Message<Payload>),
) -> Sent {
  require mailbox < @mailbox_count(), @allows(wait)
  claim never allocates

  // A receiver only sleeps while nothing matches, so there's no message to overtake or to replace.
  edit inbox = @inboxes[mailbox]
  if @waiters.find_sleeper(edit inbox.sleepers, message.kind) is some(task) {
    inbox.room.hand_over()
    @waiters.wake_sleeper(edit inbox.sleepers, task, :received(message))
    return :handed_to(task)
  }

  // Most messages are either the only version of their value, or follow one that's just like them.
  bucket = @store.bucket_of(inbox.lanes, message)
  if not @store.may_have_version(inbox.lanes, bucket, message) {
    if inbox.room.fits(message.priority) {
      inbox.room.accept(message.priority)
      _ = @store.add(edit inbox.lanes, message, bucket)
      return :queued
    }

    task = wait.task() else return :full
    slot = @store.add(edit inbox.lanes, message, bucket)
    return @block_sender(mailbox, slot, task, wait.timeout())
  } else if @store.find_twin(inbox.lanes, bucket, message) is some(newest) {
    inbox.room.overwrite()
    on_replaced(@store.entries[newest].message())
    @store.overwrite(newest, message)
    return :replaced
  }

  // Passing `message` itself would make the paths above write it to the stack too.
  Message { kind, priority, payload, key } = message
  @replace_or_block(mailbox, Message { kind, priority, payload, key }, bucket, wait, on_replaced)
}

// Sends a message that no sleeper wants, whatever versions of it there are, and with room or
// without.
fn Kernel.replace_or_block(
  edit self,
  mailbox: Mailbox,
  message: Message<Payload>,
  bucket: u32,
  wait: Wait,
  on_replaced: fn(Message<Payload>),
) -> Sent {
  if wait.task() is none and not @can_accept(mailbox, message, bucket) { return :full }

  // Versions are found from the least urgent up, so one of the same priority is the last.
  var same_place: u32? = none, has_replaced = false
  while same_place is none
      and @store.find_replaceable(@inboxes[mailbox].lanes, bucket, message, only_queued: false)
        is some(slot) {
    older = @store.entries[slot]
    if older.status is :blocked(sender) {
      @waiters.wake_sender(sender, :superseded)
    } else {
      @inboxes[mailbox].room.replace(older.priority)
      on_replaced(older.message())
      has_replaced = true
    }

    if older.priority == message.priority {
      @store.overwrite(slot, message)
      same_place = slot
    } else if older.status is :blocked(sender) {
      @withdraw(mailbox, sender)
    } else {
      @store.remove(edit @inboxes[mailbox].lanes, slot)
    }
  }

  slot = same_place else @store.add(edit @inboxes[mailbox].lanes, message, bucket)
  if not @inboxes[mailbox].room.fits(message.priority) {
    task = wait.task() else panic("a sender that can't wait was refused above")
    return @block_sender(mailbox, slot, task, wait.timeout())
  }

  @inboxes[mailbox].room.accept(message.priority)
  if not has_replaced { return :queued }
  @admit_senders(mailbox)
  :replaced
}

fn Kernel.block_sender(
  edit self,
  mailbox: Mailbox,
  slot: u32,
  task: Task,
  timeout: Ticks?,
) -> Sent {
  @store.block(edit @inboxes[mailbox].lanes, slot, task)
  @waiters.block(task, mailbox, timeout)
  :blocked
}

// A message always fits in the room of one that it replaces, since that one is no more urgent.
fn Kernel.can_accept(self, mailbox: Mailbox, message: Message<Payload>, bucket: u32) -> Bool {
  @inboxes[mailbox].room.fits(message.priority)
    or @store.find_replaceable(@inboxes[mailbox].lanes, bucket, message, only_queued: true)
      is not none
}

// Gives free room to blocked senders. If the most urgent one doesn't fit, then none does.
fn Kernel.admit_senders(edit self, mailbox: Mailbox) {
  edit inbox = @inboxes[mailbox]
  while @store.first_blocked(inbox.lanes) is some((priority, sender))
      and inbox.room.fits(priority) {
    inbox.room.accept(priority)
    _ = @store.unblock(edit inbox.lanes, sender)
    @waiters.wake_sender(sender, :sent)
  }
}

// Takes the most urgent message whose kind is in the mask, and the oldest among equals. That may be
// one whose sender is still blocked.
pub inline fn Kernel.receive(
  edit self,
  mailbox: Mailbox,
  mask: Mask,
  wait: Wait = :no_wait,
) -> Received<Payload> {
  require mailbox < @mailbox_count(), @allows(wait)
  claim never allocates

  edit inbox = @inboxes[mailbox]
  front = @store.select(inbox.lanes, mask) else {
    task = wait.task() else return :empty
    @waiters.sleep(edit inbox.sleepers, task, mailbox, mask, wait.timeout())
    return :blocked
  }

  entry = @store.entries[front.slot]
  if entry.status is :blocked(sender) {
    @withdraw(mailbox, sender)
    @inboxes[mailbox].room.hand_over()
    @waiters.wake_sender(sender, :sent)
  } else {
    @store.remove_front(edit inbox.lanes, front)
    inbox.room.deliver(front.priority)
    if @store.first_blocked(inbox.lanes) is not none { @admit_senders(mailbox) }
  }

  :message(entry.message())
}

pub fn Kernel.now(self) -> Ticks { @waiters.now() }

// When the next wait will time out, so that an idle kernel can set one alarm and stop ticking.
pub fn Kernel.next_deadline(self) -> Ticks? { @waiters.first_due()?.deadline }

// Moves the clock forward, and times out the waits whose deadlines it reaches, earliest first.
pub fn Kernel.advance_to(edit self, now: Ticks) {
  require now >= @now()
  claim never allocates
  claim @now() == now
  tested claim if @next_deadline() is some(deadline) { deadline > now }

  while @waiters.first_due() is some(timer) and timer.deadline <= now {
    @waiters.set_clock(timer.deadline)
    @abandon_wait(timer.task, :timed_out)
  }

  @waiters.set_clock(now)
}

// Ends a task's wait early, as before killing the task, and returns whether it was waiting. One
// that has been woken already keeps its outcome, so a message that it was handed isn't lost.
pub fn Kernel.cancel(edit self, task: Task) -> Bool {
  require task < @task_count()
  claim never allocates

  if @waiters.state_of(task) is :running | :woken { return false }
  @abandon_wait(task, :canceled)
  true
}

// A blocked sender's message took up no room, so taking it back lets no other sender in.
fn Kernel.abandon_wait(edit self, task: Task, outcome: Outcome<Payload>) {
  match @waiters.state_of(task) {
    :receiving(mailbox, _) => @waiters.wake_sleeper(edit @inboxes[mailbox].sleepers, task, outcome)
    :sending(mailbox) => {
      @withdraw(mailbox, task)
      @waiters.wake_sender(task, outcome)
    }
    :running | :woken => panic("only a waiting task gives up")
  }
}

// Frees the slot of a blocked sender's message.
fn Kernel.withdraw(edit self, mailbox: Mailbox, sender: Task) {
  edit lanes = @inboxes[mailbox].lanes
  slot = @store.unblock(edit lanes, sender)
  @store.remove(edit lanes, slot)
}

// Reports the task that was woken first, which is then running again. Call it until it returns none
// after each call that edits the kernel.
pub inline fn Kernel.next_woken(edit self) -> Wakeup<Payload>? {
  claim never allocates

  @waiters.next_woken()
}

// Whether the task that would wait, if any, is running.
pub inline fn Kernel.allows(self, wait: Wait) -> Bool {
  // Whether the task is running comes first, since it's the easier to guess.
  match wait {
    :no_wait => true
    :up_to(task, ticks) => @is_running(task) or ticks == 0
    :forever(task) => @is_running(task)
  }
}

fn Wait.task(self) -> Task? {
  match self {
    :no_wait | :up_to(_, 0) => none
    :up_to(task, _) | :forever(task) => task
  }
}

fn Wait.timeout(self) -> Ticks? {
  if self is :up_to(_, ticks) { ticks } else { none }
}

// What a call does to one mailbox, and to the slots and tasks that all the mailboxes share.

part of mailboxes

// What the kernel keeps for each mailbox.
type Inbox { room: Room, sleepers: Sleepers, lanes: Lanes }

type Pool<Payload: Plain> { store: Store<Payload>, waiters: Waiters<Payload> }

fn Pool.new_inbox(self, mailbox: Mailbox, limits: Limits) -> Inbox {
  Inbox {
    room: Room(limits),
    sleepers: @waiters.new_sleepers(mailbox),
    lanes: @store.new_lanes(mailbox),
  }
}

inline fn Pool.send(
  edit self,
  edit inbox: Inbox,
  mailbox: Mailbox,
  message: Message<Payload>,
  wait: Wait,
  on_replaced: fn(Message<Payload>),
) -> Sent {
  // A receiver only sleeps while nothing matches, so there's no message to overtake or to replace.
  if @waiters.find_sleeper(edit inbox.sleepers, message.kind) is some(task) {
    @hand_over(edit inbox, task, message)
    return :handed_to(task)
  }

  // Most messages are either the only version of their value, or follow one that's just like them.
  bucket = @store.bucket_of(inbox.lanes, message)
  if not @store.may_have_version(inbox.lanes, bucket, message) {
    if inbox.room.fits(message.priority) {
      @enqueue(edit inbox, message, bucket)
      return :queued
    }

    task = wait.task() else return :full
    @add_blocked(edit inbox, mailbox, message, bucket, task, wait.timeout())
    return :blocked
  } else if @store.find_twin(inbox.lanes, bucket, message) is some(slot) {
    on_replaced(@store.entry_at(slot).message())
    @overwrite(edit inbox, slot, message)
    return :replaced
  }

  // Passing `message` itself would make the paths above write it to the stack too.
  Message { kind, priority, payload, key } = message
  @replace_or_block(
    edit inbox,
    mailbox,
    Message { kind, priority, payload, key },
    bucket,
    wait,
    on_replaced,
  )
}

// Sends a message that no sleeper wants, whatever versions of it there are, and with room or
// without.
fn Pool.replace_or_block(
  edit self,
  edit inbox: Inbox,
  mailbox: Mailbox,
  message: Message<Payload>,
  bucket: u32,
  wait: Wait,
  on_replaced: fn(Message<Payload>),
) -> Sent {
  if wait.task() is none and not @can_accept(inbox, message, bucket) { return :full }

  (twin, has_replaced) = @drop_less_urgent(edit inbox, message, bucket, on_replaced)
  if twin is some(slot) {
    older = @store.entry_at(slot)
    if older.status is :blocked(sender) {
      task = wait.task() else never
      @take_over(edit inbox, mailbox, slot, sender, message, task, wait.timeout())
      return :blocked
    }

    on_replaced(older.message())
    @overwrite(edit inbox, slot, message)
  } else if inbox.room.fits(message.priority) {
    @enqueue(edit inbox, message, bucket)
    if not has_replaced { return :queued }
  } else {
    task = wait.task() else never
    @add_blocked(edit inbox, mailbox, message, bucket, task, wait.timeout())
    return :blocked
  }

  @admit_senders(edit inbox)
  :replaced
}

// A message always fits in the room of one that it replaces, since that one is no more urgent.
fn Pool.can_accept(self, inbox: Inbox, message: Message<Payload>, bucket: u32) -> Bool {
  inbox.room.fits(message.priority)
    or @store.find_replaceable(inbox.lanes, bucket, message, only_queued: true) is not none
}

// Drops the versions of a message that are less urgent than it is. Returns the slot of the one with
// its own priority, if there is one, and whether any that it dropped was queued.
inline fn Pool.drop_less_urgent(
  edit self,
  edit inbox: Inbox,
  message: Message<Payload>,
  bucket: u32,
  on_replaced: fn(Message<Payload>),
) -> (u32?, Bool) {
  // Versions are found from the least urgent up, so one of the same priority is the last.
  var has_replaced = false
  while @store.find_replaceable(inbox.lanes, bucket, message, only_queued: false) is some(slot) {
    older = @store.entry_at(slot)
    if older.priority == message.priority { return (slot, has_replaced) }
    if older.status is :blocked(sender) {
      @withdraw(edit inbox, sender, :superseded)
    } else {
      on_replaced(older.message())
      @drop_queued(edit inbox, slot, older.priority)
      has_replaced = true
    }
  }

  (none, has_replaced)
}

inline fn Pool.receive(
  edit self,
  edit inbox: Inbox,
  mailbox: Mailbox,
  mask: Mask,
  wait: Wait,
) -> Received<Payload> {
  front = @store.select(inbox.lanes, mask) else {
    task = wait.task() else return :empty
    @sleep(edit inbox, mailbox, mask, task, wait.timeout())
    return :blocked
  }

  entry = @store.entry_at(front.slot)
  if entry.status is :blocked(sender) {
    @withdraw(edit inbox, sender, :sent)
    inbox.room.hand_over()
  } else {
    @take_front(edit inbox, front)
    if @store.first_blocked(inbox.lanes) is not none { @admit_senders(edit inbox) }
  }

  :message(entry.message())
}

// Gives free room to blocked senders. If the most urgent one doesn't fit, then none does.
fn Pool.admit_senders(edit self, edit inbox: Inbox) {
  while @store.first_blocked(inbox.lanes) is some((priority, sender))
      and inbox.room.fits(priority) {
    @admit(edit inbox, sender, priority)
  }
}

// Each of the steps below changes at most one slot, and keeps the books and the tasks in line with
// it.

inline fn Pool.hand_over(edit self, edit inbox: Inbox, task: Task, message: Message<Payload>) {
  inbox.room.hand_over()
  @waiters.wake_sleeper(edit inbox.sleepers, task, :received(message))
}

inline fn Pool.sleep(
  edit self,
  edit inbox: Inbox,
  mailbox: Mailbox,
  mask: Mask,
  task: Task,
  timeout: Ticks?,
) {
  @waiters.sleep(edit inbox.sleepers, task, mailbox, mask, timeout)
}

inline fn Pool.enqueue(edit self, edit inbox: Inbox, message: Message<Payload>, bucket: u32) {
  inbox.room.accept(message.priority)
  _ = @store.add(edit inbox.lanes, message, bucket)
}

inline fn Pool.add_blocked(
  edit self,
  edit inbox: Inbox,
  mailbox: Mailbox,
  message: Message<Payload>,
  bucket: u32,
  task: Task,
  timeout: Ticks?,
) {
  slot = @store.add(edit inbox.lanes, message, bucket)
  @store.block(edit inbox.lanes, slot, task)
  @waiters.block(task, mailbox, timeout)
}

// Replaces a queued version of the same priority.
inline fn Pool.overwrite(edit self, edit inbox: Inbox, slot: u32, message: Message<Payload>) {
  inbox.room.overwrite()
  @store.overwrite(slot, message)
}

// Replaces a blocked version of the same priority, and blocks a task in its sender's place.
fn Pool.take_over(
  edit self,
  edit inbox: Inbox,
  mailbox: Mailbox,
  slot: u32,
  sender: Task,
  message: Message<Payload>,
  task: Task,
  timeout: Ticks?,
) {
  @waiters.wake_sender(sender, :superseded)
  @store.overwrite(slot, message)
  @store.block(edit inbox.lanes, slot, task)
  @waiters.block(task, mailbox, timeout)
}

inline fn Pool.drop_queued(edit self, edit inbox: Inbox, slot: u32, priority: Priority) {
  inbox.room.replace(priority)
  @store.remove(edit inbox.lanes, slot)
}

inline fn Pool.take_front(edit self, edit inbox: Inbox, front: Front) {
  @store.remove_front(edit inbox.lanes, front)
  inbox.room.deliver(front.priority)
}

inline fn Pool.admit(edit self, edit inbox: Inbox, sender: Task, priority: Priority) {
  inbox.room.accept(priority)
  _ = @store.unblock(edit inbox.lanes, sender)
  @waiters.wake_sender(sender, :sent)
}

// Frees the slot of a blocked sender's message, and wakes the sender. The message took up no room,
// so this lets no other sender in.
fn Pool.withdraw(edit self, edit inbox: Inbox, sender: Task, outcome: Outcome<Payload>) {
  slot = @store.unblock(edit inbox.lanes, sender)
  @store.remove(edit inbox.lanes, slot)
  @waiters.wake_sender(sender, outcome)
}

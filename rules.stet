// The kernel's rules, in the words that its claims use. Nothing here runs, or knows how the kernel
// finds a message or a task.
//
// These call only spec functions. An importer's release uses the claims to show that the kernel's
// guards hold, and it can't use one that calls ordinary code, which might not return.

part of mailboxes

// What there is to know about one mailbox at one time. The letters and tasks are the whole
// kernel's.
spec data Snapshot<Payload: Plain> {
  mailbox: Mailbox,
  books: Books,
  letters: List<Letter<Payload>>,
  tasks: List<TaskView<Payload>>,
  now: Int,
}

inline spec fn Kernel.snapshot(self, mailbox: Int) -> Snapshot<Payload> {
  require 0 <= mailbox < @inboxes.size

  @pool.snapshot(@inboxes[mailbox])
}

inline spec fn Kernel.time(self) -> Int { @pool.waiters.time() }

inline spec fn Kernel.letters(self) -> [Letter<Payload>] { @pool.store.letters }

inline spec fn Kernel.tasks(self) -> [TaskView<Payload>] { @pool.waiters.view }

// The shares that a mailbox was given.
spec fn shares_for(shares: [List<Share>], mailbox: Int) -> [Share] {
  if 0 <= mailbox < shares.size { shares[mailbox] } else { [] }
}

// The task that's willing to wait, if any is.
spec fn waiting_task(wait: Wait) -> Task? {
  match wait {
    :no_wait => none
    :up_to(task, ticks) => if ticks > 0 { task } else { none }
    :forever(task) => task
  }
}

spec fn timeout_of(wait: Wait) -> Ticks? {
  if wait is :up_to(_, ticks) { ticks } else { none }
}

// A task that begins to wait now.
inline spec fn Snapshot.waiting(self, state: State, timeout: Ticks?) -> TaskView<Payload> {
  TaskView { state, since: @now, deadline: deadline_after(@now, timeout) }
}

// A task whose wait ends now.
inline spec fn Snapshot.woken(self, task: Task, outcome: Outcome<Payload>) -> TaskView<Payload> {
  require task < @tasks.size

  @tasks[task].woken(outcome, @now)
}

inline spec fn Snapshot.is_running(self, task: Task) -> Bool {
  task < @tasks.size and @tasks[task].state is :running
}

spec fn Snapshot.has_sleeper_for(self, kind: Kind) -> Bool {
  any task in 0..@tasks.size { @tasks[task].wants(@mailbox, kind) }
}

spec fn Snapshot.has_match(self, mask: Mask) -> Bool {
  any slot in 0..@letters.size { @letters[slot].matches(@mailbox, mask) }
}

spec fn Snapshot.has_outdated(self, message: Message<Payload>) -> Bool {
  any slot in 0..@letters.size { @letters[slot].is_outdated_by(@mailbox, message) }
}

// Whether a message would replace one that's queued.
spec fn Snapshot.has_queued_version(self, message: Message<Payload>) -> Bool {
  any slot in 0..@letters.size {
    @letters[slot].is_outdated_by(@mailbox, message) and @letters[slot].sender is none
  }
}

spec fn Snapshot.has_blocked_version(self, message: Message<Payload>) -> Bool {
  any slot in 0..@letters.size {
    @letters[slot].is_version_of(@mailbox, message) and @letters[slot].sender is not none
  }
}

spec fn routine_count<Payload: Plain>(letters: [Letter<Payload>], mailbox: Mailbox) -> Int {
  letters.count(letter => letter.is_queued_in(mailbox) and letter.message.priority < lowest_cue)
}

// How many routine messages of one kind are queued.
spec fn kind_count<Payload: Plain>(letters: [Letter<Payload>], mailbox: Mailbox, kind: Int) -> Int {
  letters.count(letter => {
    letter.is_queued_in(mailbox)
      and letter.message.priority < lowest_cue
      and letter.message.kind == kind
  })
}

spec fn cue_count<Payload: Plain>(letters: [Letter<Payload>], mailbox: Mailbox) -> Int {
  letters.count(letter => letter.is_queued_in(mailbox) and letter.message.priority >= lowest_cue)
}

// The books count the messages that are really queued.
spec fn Snapshot.has_true_books(self) -> Bool {
  @books.routine == routine_count(@letters, @mailbox)
    and @books.cues == cue_count(@letters, @mailbox)
    and every kind in 0..32 {
      @books.accounts[kind].queued == kind_count(@letters, @mailbox, kind)
    }
}

// An older version of a value is always the more urgent, so it's received first. While it waits for
// room, so do the newer ones.
spec fn Snapshot.has_versions_in_order(self) -> Bool {
  opaque

  every slot in 0..@letters.size, other in 0..@letters.size {
    older = @letters[slot]
    newer = @letters[other]
    if slot != other
        and newer.mailbox == @mailbox
        and older.is_version_of(@mailbox, newer.message)
        and older.serial <= newer.serial {
      older.message.priority > newer.message.priority
        and (older.sender is none or newer.sender is not none)
    }
  }
}

// No task sleeps while there's a message for it.
spec fn Snapshot.has_nothing_for_sleepers(self) -> Bool {
  opaque

  every slot in 0..@letters.size, task in 0..@tasks.size {
    if @letters[slot].mailbox == @mailbox {
      not @tasks[task].wants(@mailbox, @letters[slot].message.kind)
    }
  }
}

// No sender is blocked while there's room for its message.
spec fn Snapshot.has_no_room_for_senders(self) -> Bool {
  opaque

  every slot in 0..@letters.size {
    if @letters[slot].mailbox == @mailbox and @letters[slot].sender is not none {
      not @books.has_room_for(@letters[slot].message.kind, @letters[slot].message.priority)
    }
  }
}

// Each task that's blocked on the mailbox has its message there.
spec fn Snapshot.has_each_senders_letter(self) -> Bool {
  every task in 0..@tasks.size {
    if @tasks[task].is_sending_to(@mailbox) {
      any slot in 0..@letters.size {
        @letters[slot].mailbox == @mailbox
          and @letters[slot].sender is some(sender)
          and sender == task
      }
    }
  }
}

// What's true of every mailbox between calls.
spec fn Snapshot.keeps_the_rules(self) -> Bool {
  @has_true_books()
    and @books.add_up()
    and @books.is_within_limits()
    and @has_each_senders_letter()
    and @has_versions_in_order()
    and @has_nothing_for_sleepers()
    and @has_no_room_for_senders()
}

// All that a send does. It only takes away the versions that its message outdates.
spec fn Snapshot.is_after_send(
  self,
  before: Snapshot<Payload>,
  message: Message<Payload>,
  wait: Wait,
  sent: Sent,
) -> Bool {
  before.is_answer_to(message, wait, sent)
    and @has_counted(
      before,
      received: Int(sent is :handed_to(_)),
      replaced: before.replaceable_count(message),
      accepted: Int(sent is not :blocked | :full),
    )
    and match sent {
      :handed_to(task) => identical(@letters, before.letters)
        and @has_changed_task(before, task, before.woken(task, :received(message)))
      :queued | :replaced => any slot in 0..@letters.size {
        @has_placed(before, slot, message, none)
      }
      :blocked => waiting_task(wait) is some(task)
        and task < @tasks.size
        and identical(@tasks[task], before.waiting(:sending(@mailbox), timeout_of(wait)))
        and any slot in 0..@letters.size { @has_placed(before, slot, message, task) }
      :full => identical(self, before)
    }
}

// Whether a task wants this kind, and none that does has slept longer.
spec fn Snapshot.is_longest_sleeper_for(self, task: Task, kind: Kind) -> Bool {
  task < @tasks.size and @tasks[task].wants(@mailbox, kind) and every other in 0..@tasks.size {
    if @tasks[other].wants(@mailbox, kind) { @tasks[task].since <= @tasks[other].since }
  }
}

// A message goes to a sleeper if it can, or else into the queue, or else it waits if it may.
spec fn Snapshot.is_answer_to(self, message: Message<Payload>, wait: Wait, sent: Sent) -> Bool {
  if @has_sleeper_for(message.kind) {
    sent is :handed_to(task) and @is_longest_sleeper_for(task, message.kind)
  } else if @has_queued_version(message) {
    sent is :replaced
  } else if @books.has_room_for(message.kind, message.priority) {
    sent is :queued
  } else if waiting_task(wait) is not none {
    sent is :blocked
  } else {
    sent is :full
  }
}

// Whether a message is queued, and a newer one outdates it.
spec fn Snapshot.would_replace(self, older: Message<Payload>, newer: Message<Payload>) -> Bool {
  any slot in 0..@letters.size {
    @letters[slot].is_outdated_by(@mailbox, newer)
      and @letters[slot].sender is none
      and identical(@letters[slot].message, older)
  }
}

inline spec fn Snapshot.replaceable_count(self, message: Message<Payload>) -> Int {
  @letters.count(letter => letter.is_outdated_by(@mailbox, message) and letter.sender is none)
}

// Whether a slot now has the message, the letters that it outdates have gone, their senders know if
// they were blocked, and every other letter is kept.
spec fn Snapshot.has_placed(
  self,
  before: Snapshot<Payload>,
  slot: Int,
  message: Message<Payload>,
  sender: Task?,
) -> Bool {
  0 <= slot < @letters.size
    and @keeps_bystanders(before, sender)
    and identical(@letters[slot], Letter {
      mailbox: @mailbox,
      message,
      serial: @letters[slot].serial,
      sender,
    })
    and @has_its_turn(before, slot)
    and every other in 0..@letters.size {
      older = before.letters[other]
      if older.is_outdated_by(@mailbox, message) {
        (other == slot or not @letters[other].is_held())
          and @has_told(before, older.sender, :superseded)
      } else if other == slot {
        not older.is_held()
      } else {
        @keeps_letter(before, other)
      }
    }
}

// A new letter is as old as a version of its own priority that it replaces, or else is the newest.
inline spec fn Snapshot.has_its_turn(self, before: Snapshot<Payload>, slot: Int) -> Bool {
  require 0 <= slot < @letters.size, before.letters.size == @letters.size

  letter = @letters[slot]
  if before.letters[slot].is_twin_of(@mailbox, letter.message) {
    letter.serial == before.letters[slot].serial
  } else {
    every other in 0..@letters.size {
      not before.letters[other].is_twin_of(@mailbox, letter.message)
        and if other != slot and @letters[other].is_held() {
          @letters[other].serial < letter.serial
        }
    }
  }
}

// All that a receive does. If anything matches, it takes the most urgent match and the oldest among
// equals, and loses nothing else.
spec fn Snapshot.is_after_receive(
  self,
  before: Snapshot<Payload>,
  mask: Mask,
  wait: Wait,
  received: Received<Payload>,
) -> Bool {
  @has_counted(before, received: Int(received is :message(_)), replaced: 0, accepted: 0)
    and match received {
      :message(message) => any slot in 0..before.letters.size {
        is_best_match(before.letters, slot, @mailbox, mask)
          and identical(message, before.letters[slot].message)
          and @has_delivered(before, slot)
      }
      :empty =>
        not before.has_match(mask) and waiting_task(wait) is none and identical(self, before)
      :blocked => not before.has_match(mask)
        and identical(@letters, before.letters)
        and waiting_task(wait) is some(task)
        and @has_changed_task(
          before,
          task,
          before.waiting(:receiving(@mailbox, mask), timeout_of(wait)),
        )
    }
}

// Whether one letter has gone, its sender knows if it was blocked, and every other is kept.
spec fn Snapshot.has_delivered(self, before: Snapshot<Payload>, slot: Int) -> Bool {
  0 <= slot < before.letters.size
    and @keeps_bystanders(before, none)
    and not @letters[slot].is_held()
    and @has_told(before, before.letters[slot].sender, :sent)
    and every other in 0..@letters.size { other == slot or @keeps_letter(before, other) }
}

// All that a change of shares does, if it's made. They're all in place before blocked senders are
// given what room there is.
spec fn Snapshot.is_after_change(self, before: Snapshot<Payload>, shares: [Share]) -> Bool {
  @has_only_admitted(Snapshot { ..before, books: before.books.with_shares(shares) })
}

// Whether no message has been lost or changed, or has moved in line, in any mailbox.
inline spec fn Snapshot.keeps_every_message(self, before: Snapshot<Payload>) -> Bool {
  @letters.size == before.letters.size and every slot in 0..@letters.size {
    identical(@letters[slot], Letter { ..before.letters[slot], sender: @letters[slot].sender })
  }
}

// Whether each kind that none of these shares names has the share that it had.
inline spec fn Snapshot.keeps_other_shares(
  self,
  before: Snapshot<Payload>,
  shares: [Share],
) -> Bool {
  every kind in 0..32 {
    account = @books.accounts[kind]
    was = before.books.accounts[kind]
    (any share in shares { share.kind == kind })
      or (account.kept == was.kept and account.ceiling == was.ceiling)
  }
}

// Whether the only changes are that some blocked senders have been given room.
spec fn Snapshot.has_only_admitted(self, before: Snapshot<Payload>) -> Bool {
  @now == before.now
    and @keeps_bystanders(before, none)
    and @has_counted(before, received: 0, replaced: 0, accepted: 0)
    and (every kind in 0..32 {
      @books.accounts[kind].queued >= before.books.accounts[kind].queued
    })
    and every slot in 0..@letters.size { @keeps_letter(before, slot) }
}

// Whether a slot and its sender are as they were, or the sender has been given room in its turn and
// told so.
inline spec fn Snapshot.keeps_letter(self, before: Snapshot<Payload>, slot: Int) -> Bool {
  require 0 <= slot < @letters.size, slot < before.letters.size

  letter = before.letters[slot]
  if letter.sender is some(sender) and @letters[slot].sender is none {
    identical(@letters[slot], Letter { ..letter, sender: none })
      and letter.mailbox == @mailbox
      and @has_admitted_in_turn(letter)
      and @has_told(before, sender, :sent)
  } else {
    identical(@letters[slot], letter)
      and if letter.sender is some(sender) { @keeps_task(before, sender) }
  }
}

// Whether a letter that's been let in had room, and every sender that's still blocked either has a
// less urgent message, or an equal that's younger, or would have no room even without that letter.
inline spec fn Snapshot.has_admitted_in_turn(self, letter: Letter<Payload>) -> Bool {
  without = @books.with_queued(letter.message.kind, letter.message.priority, -1)
  without.has_room_for(letter.message.kind, letter.message.priority)
    and every slot in 0..@letters.size {
      other = @letters[slot]
      if other.is_blocked_in(@mailbox) and not letter.goes_before(other) {
        not without.has_room_for(other.message.kind, other.message.priority)
      }
    }
}

// Whether nothing has happened to any task, apart from the caller and the mailbox's blocked
// senders.
inline spec fn Snapshot.keeps_bystanders(self, before: Snapshot<Payload>, caller: Task?) -> Bool {
  @letters.size == before.letters.size
    and @tasks.size == before.tasks.size
    and every task in 0..@tasks.size {
      (caller is some(own) and own == task)
        or before.tasks[task].is_sending_to(@mailbox)
        or @keeps_task(before, task)
    }
}

inline spec fn Snapshot.keeps_task(self, before: Snapshot<Payload>, task: Int) -> Bool {
  0 <= task < @tasks.size
    and task < before.tasks.size
    and identical(@tasks[task], before.tasks[task])
}

// Whether a sender, if there is one, has been woken with this outcome.
inline spec fn Snapshot.has_told(
  self,
  before: Snapshot<Payload>,
  sender: Task?,
  outcome: Outcome<Payload>,
) -> Bool {
  if sender is some(task) {
    task < @tasks.size
      and task < before.tasks.size
      and identical(@tasks[task], before.woken(task, outcome))
  }
}

// Whether one task has become this, and the rest are as they were.
inline spec fn Snapshot.has_changed_task(
  self,
  before: Snapshot<Payload>,
  task: Task,
  to: TaskView<Payload>,
) -> Bool {
  task < before.tasks.size and identical(@tasks, before.tasks.with_item_at(task, to))
}

// Whether the totals have risen by these amounts, and the peaks have kept up. `accepted` is for the
// call's own message, and the total also rises by one for each blocked sender that the call wakes
// with `:sent`.
inline spec fn Snapshot.has_counted(
  self,
  before: Snapshot<Payload>,
  received: Int,
  replaced: Int,
  accepted: Int,
) -> Bool {
  @books.limits == before.books.limits
    and @books.has_carried_on(before.books)
    and @books.received == before.books.received + received
    and @books.replaced == before.books.replaced + replaced
    and @books.accepted()
      == before.books.accepted() + accepted + @sent_count() - before.sent_count()
}

inline spec fn Snapshot.sent_count(self) -> Int {
  @tasks.count(task => task.state is :woken and task.outcome is some(:sent))
}

// Whether every other mailbox has the same letters.
spec fn are_same_elsewhere<Payload: Plain>(
  mailbox: Mailbox,
  after: [Letter<Payload>],
  before: [Letter<Payload>],
) -> Bool {
  after.size == before.size and every slot in 0..after.size {
    if after[slot].is_elsewhere(mailbox) or before[slot].is_elsewhere(mailbox) {
      identical(after[slot], before[slot])
    }
  }
}

// Whether every other mailbox has the same tasks waiting on it, until the same deadlines.
spec fn wait_alike_elsewhere<Payload: Plain>(
  mailbox: Mailbox,
  after: [TaskView<Payload>],
  before: [TaskView<Payload>],
) -> Bool {
  after.size == before.size and every task in 0..after.size {
    if after[task].waits_elsewhere(mailbox) or before[task].waits_elsewhere(mailbox) {
      identical(after[task], before[task])
    }
  }
}

// Whether the clock and every other mailbox are as they were.
spec fn Kernel.has_touched_only(self, mailbox: Mailbox, before: Kernel<Payload>) -> Bool {
  @time() == before.time()
    and are_same_elsewhere(mailbox, @letters(), before.letters())
    and wait_alike_elsewhere(mailbox, @tasks(), before.tasks())
    and @inboxes.size == before.inboxes.size
    and every other in 0..@inboxes.size {
      other == mailbox or @inboxes[other].room.books() == before.inboxes[other].room.books()
    }
}

// Whether no count has changed, and no letter has, except that woken senders have taken theirs
// back.
spec fn Kernel.has_only_withdrawn(self, before: Kernel<Payload>) -> Bool {
  @inboxes.size == before.inboxes.size
    and (every mailbox in 0..@inboxes.size {
      @inboxes[mailbox].room.books() == before.inboxes[mailbox].room.books()
    })
    and @letters().size == before.letters().size
    and every slot in 0..@letters().size {
      letter = before.letters()[slot]
      is_withdrawn =
        letter.sender is some(task) and task < @tasks().size and @tasks()[task].state is :woken
      identical(@letters()[slot], if is_withdrawn { letter.gone() } else { letter })
    }
}

// The kernel's rules, in the words that its claims use. Nothing here runs, or knows how the kernel
// finds a message or a task.

part of mailboxes

// What there is to know about one mailbox at one time. The letters and tasks are the whole
// kernel's.
spec data Snapshot<Payload: Plain> {
  mailbox: Mailbox,
  books: Books,
  letters: List<Letter<Payload>>,
  tasks: List<TaskView<Payload>>,
  now: Int,
}

inline spec fn woken<Payload: Plain>(outcome: Outcome<Payload>) -> TaskView<Payload> {
  TaskView { state: :woken, outcome }
}

// The task that's willing to wait, if any is.
spec fn waiting_task(wait: Wait) -> Task? {
  match wait {
    :no_wait => none
    :up_to(task, ticks) => if ticks > 0 { task } else { none }
    :forever(task) => task
  }
}

// A task that begins to wait now.
inline spec fn Snapshot.waiting(self, state: State, timeout: Ticks?) -> TaskView<Payload> {
  TaskView { state, deadline: deadline_after(@now, timeout) }
}

inline spec fn Snapshot.is_running(self, task: Task) -> Bool {
  task < @tasks.size and @tasks[task].state is :running
}

spec fn Snapshot.has_sleeper_for(self, kind: Kind) -> Bool {
  any task in 0..@tasks.size { @tasks[task].wants(@mailbox, kind) }
}

spec fn Snapshot.has_match(self, mask: Mask) -> Bool {
  any slot in 0..@letters.size { @letters[slot].matches(@mailbox, mask) }
}

spec fn Snapshot.has_outdated(self, message: Message<Payload>) -> Bool {
  any slot in 0..@letters.size { @letters[slot].is_outdated_by(@mailbox, message) }
}

// Whether a message would replace one that's queued.
spec fn Snapshot.has_queued_version(self, message: Message<Payload>) -> Bool {
  any slot in 0..@letters.size {
    @letters[slot].is_outdated_by(@mailbox, message) and @letters[slot].sender is none
  }
}

spec fn Snapshot.has_blocked_version(self, message: Message<Payload>) -> Bool {
  any slot in 0..@letters.size {
    @letters[slot].is_version_of(@mailbox, message) and @letters[slot].sender is not none
  }
}

spec fn routine_count<Payload: Plain>(letters: [Letter<Payload>], mailbox: Mailbox) -> Int {
  letters.count(letter => letter.is_queued_in(mailbox) and letter.message.priority < lowest_cue)
}

spec fn cue_count<Payload: Plain>(letters: [Letter<Payload>], mailbox: Mailbox) -> Int {
  letters.count(letter => letter.is_queued_in(mailbox) and letter.message.priority >= lowest_cue)
}

// The books count the messages that are really queued.
spec fn Snapshot.has_true_books(self) -> Bool {
  @books.routine == routine_count(@letters, @mailbox)
    and @books.cues == cue_count(@letters, @mailbox)
}

// An older version of a value is always the more urgent, so it's received first. While it waits for
// room, so do the newer ones.
spec fn Snapshot.has_versions_in_order(self) -> Bool {
  opaque

  every slot in 0..@letters.size, other in 0..@letters.size {
    older = @letters[slot]
    newer = @letters[other]
    if slot != other
        and newer.mailbox == @mailbox
        and older.is_version_of(@mailbox, newer.message)
        and older.serial <= newer.serial {
      older.message.priority > newer.message.priority
        and (older.sender is none or newer.sender is not none)
    }
  }
}

// No task sleeps while there's a message for it.
spec fn Snapshot.has_nothing_for_sleepers(self) -> Bool {
  opaque

  every slot in 0..@letters.size, task in 0..@tasks.size {
    if @letters[slot].mailbox == @mailbox {
      not @tasks[task].wants(@mailbox, @letters[slot].message.kind)
    }
  }
}

// No sender is blocked while there's room for its message.
spec fn Snapshot.has_no_room_for_senders(self) -> Bool {
  opaque

  every slot in 0..@letters.size {
    if @letters[slot].mailbox == @mailbox and @letters[slot].sender is not none {
      not @books.has_room_for(@letters[slot].message.priority)
    }
  }
}

// What's true of every mailbox between calls.
spec fn Snapshot.keeps_the_rules(self) -> Bool {
  @has_true_books()
    and @books.is_within_limits()
    and @has_versions_in_order()
    and @has_nothing_for_sleepers()
    and @has_no_room_for_senders()
}

// Whether every other mailbox has the same letters.
spec fn are_same_elsewhere<Payload: Plain>(
  mailbox: Mailbox,
  after: [Letter<Payload>],
  before: [Letter<Payload>],
) -> Bool {
  after.size == before.size and every slot in 0..after.size {
    if after[slot].is_elsewhere(mailbox) or before[slot].is_elsewhere(mailbox) {
      identical(after[slot], before[slot])
    }
  }
}

// Whether every other mailbox has the same tasks waiting on it, until the same deadlines.
spec fn wait_alike_elsewhere<Payload: Plain>(
  mailbox: Mailbox,
  after: [TaskView<Payload>],
  before: [TaskView<Payload>],
) -> Bool {
  after.size == before.size and every task in 0..after.size {
    if after[task].waits_elsewhere(mailbox) or before[task].waits_elsewhere(mailbox) {
      identical(after[task], before[task])
    }
  }
}

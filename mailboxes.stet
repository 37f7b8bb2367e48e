// Message queues for a kernel, with priorities, receiving by kind, replaceable updates and direct
// handoff to sleeping tasks, in fixed storage.
//
// No call here waits or switches tasks. One that returns `:blocked` tells your scheduler to suspend
// the task, and `next_woken` tells it when to resume the task, and with what.
//
// An interrupt handler may make any call but `new`, so none may use AVX. Nothing that they reach
// can be `simd`, be vectorized, or use the instructions that core/bits.stet stands in for. The
// scripts test/no_avx_*.sh check that.
//
// The words that the claims use are defined in rules.stet.

pub module

must only panic explicitly
must terminate

part rules, core/pool, core/proofs/pool

import ./core/letter { Letter, is_best_match, no_mailbox }
import ./core/message
import ./core/ring { nothing }
import ./core/room { Books, Room }
import ./core/store { Blocked, Front, Lanes, Store }
import ./core/timer_heap
import ./core/waiters { Sleepers, State, TaskView, Waiters, deadline_after }

pub type Kind = message.Kind
pub type Priority = message.Priority
pub type Message<Payload: Plain> = message.Message<Payload>
pub type Mask = message.Mask
pub type Limits = room.Limits
pub type Share = room.Share
pub type Changed = room.Changed
pub type Counts = room.Counts
pub type KindCounts = room.KindCounts
pub type Total = room.Total
pub type Ticks = timer_heap.Ticks
pub type Task = waiters.Task
pub type Outcome<Payload: Plain> = waiters.Outcome<Payload>
pub type Wakeup<Payload: Plain> = waiters.Wakeup<Payload>

// Messages of this priority and above are cues, which may use a mailbox's reserve.
pub const lowest_cue: Priority = message.lowest_cue

// A mailbox's position in the list that its kernel was made from.
pub type Mailbox = u32

// What to do when a call can't finish at once. An interrupt handler has no task, and can't wait.
// Waiting for up to 0 ticks is the same as not waiting.
pub type Wait = no_wait | up_to(Task, Ticks) | forever(Task)

pub type Sent =
  | queued
  | replaced         // It's queued, in place of an older version.
  | handed_to(Task)  // A sleeping receiver has it, and has been woken.
  | blocked          // There's no room yet, so the task has to wait.
  | full

pub type Received<Payload: Plain> = message(Message<Payload>) | empty | blocked

// Mailboxes, tasks and slots are numbered by a u32.
pub data TooLarge {}

TooLarge is Shown {
  fn text(self) -> Text {
    "a kernel can't have more than {nothing} mailboxes, tasks or slots"
  }
}

pub type Kernel<Payload: Plain> { inboxes: List<Inbox>, pool: Pool<Payload> }
  claim @pool.serves(@inboxes)

// Whatever calls have been made, every mailbox keeps the rules.
pub proof fn always_keeps_the_rules<Payload: Plain>(kernel: Kernel<Payload>, mailbox: Mailbox) {
  require mailbox < kernel.inboxes.size
  claim kernel.snapshot(mailbox).keeps_the_rules()

  // A kind never has more routine messages queued than its ceiling.
  claim every kind in 0..32 {
    if kernel.snapshot(mailbox).books.accounts[kind].ceiling is some(ceiling) {
      kind_count(kernel.letters(), mailbox, kind) <= ceiling
    }
  }
}

// Allocates all the memory that the kernel will ever use, and touches every page of it. `blank` is
// any payload. It fills the unused slots, and is never delivered. `shares` has a list for each
// mailbox in turn, and those past its end have none.
pub fn Kernel.new(
  mailboxes: [Limits],
  task_count: Size,
  blank: Payload,
  shares: [List<Share>] = [],
) -> Kernel<Payload> fails TooLarge {
  require shares.size <= mailboxes.size
  require every at in 0..shares.size { mailboxes[at].allows(shares[at]) }
  claim fails
    == (mailboxes.size > nothing or task_count + mailboxes.sum(each => each.capacity) > nothing)
  claim if succeeds {
    result.time() == 0
      and result.tasks().size == task_count
      and result.pool.is_unused()
      and result.inboxes.size == mailboxes.size
      and every at in 0..mailboxes.size {
        result.snapshot(at).books.are_new(mailboxes[at], shares_for(shares, at))
      }
  }

  var slot_count: Int = task_count  // Each task may be blocked with a message.
  for at, limits in mailboxes {
    invariant slot_count == task_count + mailboxes[..at].sum(each => each.capacity)

    slot_count = slot_count.checked_add(limits.capacity) else fail TooLarge {}
  }

  if mailboxes.size > nothing or slot_count > nothing { fail TooLarge {} }

  pool = Pool {
    store: Store.new(mailboxes.size, slot_count, task_count, blank),
    waiters: Waiters<Payload>.new(task_count),
    mailbox_count: proof_only(mailboxes.size),
  }

  // The pool's lists come from core/storage.stet. This one is touched as each inbox is pushed.
  var inboxes = List<Inbox>()
  inboxes.reserve_exact(mailboxes.size)
  for at, limits in mailboxes {
    invariant inboxes.size == at
    invariant inboxes.sum(inbox => inbox.room.books().vacancies())
      == mailboxes[..at].sum(each => each.capacity)
    invariant every each in 0..at {
      inboxes[each].mailbox() == each
        and inboxes[each].room.books().are_new(mailboxes[each], shares_for(shares, each))
        and pool.agrees_with(inboxes[each])
        and pool.snapshot(inboxes[each]).has_no_room_for_senders()
    }

    given: [Share] = if at < shares.size { shares[at] } else { [] }
    inboxes.push(pool.new_inbox(Mailbox(at), limits, given))
  }

  Kernel { inboxes, pool }
}

pub fn Kernel.counts(self, mailbox: Mailbox) -> Counts {
  require mailbox < @mailbox_count()
  spec state = @snapshot(mailbox)
  claim result.queued == state.letters.count(letter => letter.is_queued_in(mailbox))
  claim result.routine == routine_count(state.letters, mailbox)
  claim result.received == state.books.received, result.replaced == state.books.replaced
  claim result.accepted == result.received + result.replaced + result.queued

  @inboxes[mailbox].room.counts()
}

// Counts one kind's routine messages. Cues aren't counted, and nor are messages that were handed
// over or whose senders are blocked.
pub fn Kernel.kind_counts(self, mailbox: Mailbox, kind: Kind) -> KindCounts {
  require mailbox < @mailbox_count()
  claim result.queued == kind_count(@letters(), mailbox, kind)
  claim result.peak == @snapshot(mailbox).books.accounts[kind].peak

  @inboxes[mailbox].room.kind_counts(kind)
}

pub fn Kernel.mailbox_count(self) -> Size { @inboxes.size }

pub fn Kernel.task_count(self) -> Size {
  claim result == @tasks().size

  @pool.waiters.task_count()
}

// Whether this is a task that may begin a wait. It isn't from when a call returns `:blocked` until
// `next_woken` reports it.
pub fn Kernel.is_running(self, task: Task) -> Bool {
  claim result == (task < @tasks().size and @tasks()[task].state is :running)

  task < @task_count() and @pool.waiters.state_of(task) is :running
}

// Hands a message to a sleeping receiver if one matches, and otherwise queues it.
pub inline fn Kernel.send(
  edit self,
  mailbox: Mailbox,
  message: Message<Payload>,
  wait: Wait = :no_wait,
) -> Sent {
  require mailbox < @mailbox_count(), @allows(wait)
  claim never allocates
  claim @snapshot(mailbox).is_after_send((old self).snapshot(mailbox), message, wait, result)
  claim @has_touched_only(mailbox, old self)

  // Nothing without a key is lost or changed, in any mailbox.
  claim @letters().size == (old self).letters().size and every slot in 0..@letters().size {
    letter = (old self).letters()[slot]
    if letter.is_held() and letter.message.key is none {
      @letters()[slot].mailbox == letter.mailbox
        and identical(@letters()[slot].message, letter.message)
    }
  }

  // No older value for the same thing is left to arrive after this one.
  claim result is :full or every slot in 0..@letters().size {
    if @letters()[slot].is_version_of(mailbox, message) {
      result is not :handed_to(_)
        and (identical(@letters()[slot].message, message)
          or @letters()[slot].message.priority > message.priority)
    }
  }

  // A cue never waits while any of the reserve is unused, whatever else is queued.
  claim if message.priority >= lowest_cue
      and cue_count((old self).letters(), mailbox) < @snapshot(mailbox).books.limits.cue_reserve {
    result is not :blocked | :full
  }

  // Nor does a routine message while its kind has a kept place unused and cues are within their
  // reserve, whatever other kinds have sent.
  spec books = (old self).snapshot(mailbox).books
  claim if message.priority < lowest_cue
      and kind_count((old self).letters(), mailbox, message.kind)
        < books.accounts[message.kind].kept
      and cue_count((old self).letters(), mailbox) <= books.limits.cue_reserve {
    result is not :blocked | :full
  }

  @send_reporting(mailbox, message, wait, _ => {})
}

// Like `send`, and passes on each queued message that's replaced, for a caller who has to log it or
// free a buffer that it names.
pub inline fn Kernel.send_reporting(
  edit self,
  mailbox: Mailbox,
  message: Message<Payload>,
  wait: Wait,
  on_replaced: fn(Message<Payload>),
) -> Sent {
  require mailbox < @mailbox_count(), @allows(wait)
  claim never allocates
  claim @snapshot(mailbox).is_after_send((old self).snapshot(mailbox), message, wait, result)
  claim @has_touched_only(mailbox, old self)

  // Only messages that it replaces are passed on, and as many as it replaces.
  claim before pass_on<Payload>(older, _) {
    (old self).snapshot(mailbox).would_replace(older, message)
  } except [on_replaced]

  claim if succeeds {
    pass_on.calls.size == (old self).snapshot(mailbox).replaceable_count(message)
  } except [on_replaced]

  sent = @pool.send(edit @inboxes[mailbox], mailbox, message, wait, on_replaced)
  proof still_serves(@pool, @inboxes, old @pool, old @inboxes, mailbox)
  sent
}

// Takes the most urgent message whose kind is in the mask, and the oldest among equals. That may be
// one whose sender is still blocked.
pub inline fn Kernel.receive(
  edit self,
  mailbox: Mailbox,
  mask: Mask,
  wait: Wait = :no_wait,
) -> Received<Payload> {
  require mailbox < @mailbox_count(), @allows(wait)
  claim never allocates
  claim @snapshot(mailbox).is_after_receive((old self).snapshot(mailbox), mask, wait, result)
  claim @has_touched_only(mailbox, old self)

  received = @pool.receive(edit @inboxes[mailbox], mailbox, mask, wait)
  proof still_serves(@pool, @inboxes, old @pool, old @inboxes, mailbox)
  received
}

// Gives any number of kinds new shares, which are judged together and are all made or none. Only
// then does it let in the blocked senders whose messages have room. Each share stands in for its
// kind's old one, so one with neither number takes that away.
// allow(slow-guard): there are 32 kinds, so the search for a repeated one ends by the 33rd share.
pub fn Kernel.set_shares(edit self, mailbox: Mailbox, shares: [Share]) -> Changed {
  require mailbox < @mailbox_count()
  require every at in 0..shares.size, earlier in 0..at { shares[earlier].kind != shares[at].kind }
  spec before = (old self).snapshot(mailbox)
  claim never allocates
  claim result == before.books.answer_to(shares)
  claim if result is :made {
    @snapshot(mailbox).is_after_change(before, shares) and @has_touched_only(mailbox, old self)
  } else {
    identical(self, old self)
  }

  claim @snapshot(mailbox).keeps_every_message(before)
  claim @snapshot(mailbox).keeps_other_shares(before, shares)

  // Each share that's given is then its kind's, wherever it is in the list.
  claim if result is :made {
    every share in shares {
      account = @snapshot(mailbox).books.accounts[share.kind]
      account.kept == share.kept and account.ceiling == share.ceiling
    }
  }

  claim if shares.size == 0 { result is :made }

  // Any other refusal than `:too_many_kept` leaves a routine message to receive, so it can't last.
  claim if result is :over_ceiling | :crowded { routine_count(before.letters, mailbox) > 0 }

  proof room.naming_no_kind_is_made(before.books, shares)
  proof room.receiving_can_help(before.books, shares)
  changed = @inboxes[mailbox].room.set_shares(shares)
  if changed is not :made { return changed }
  @pool.admit_senders(edit @inboxes[mailbox])
  proof still_serves(@pool, @inboxes, old @pool, old @inboxes, mailbox)
  :made
}

// `set_shares` with a single share, which only returns whether the change was made. It's a call of
// its own because it's about five times as fast.
pub fn Kernel.set_share(edit self, mailbox: Mailbox, share: Share) -> Bool {
  require mailbox < @mailbox_count()
  spec before = (old self).snapshot(mailbox)
  claim never allocates
  claim result == (before.books.answer_to([share]) is :made)
  claim if result {
    @snapshot(mailbox).is_after_change(before, [share]) and @has_touched_only(mailbox, old self)
  } else {
    identical(self, old self)
  }

  claim @snapshot(mailbox).keeps_every_message(before)
  claim @snapshot(mailbox).keeps_other_shares(before, [share])

  // It never keeps more places in all than the capacity less the reserve.
  claim @snapshot(mailbox).books.accounts.sum(account => account.kept)
    <= before.books.limits.capacity - before.books.limits.cue_reserve

  if not @inboxes[mailbox].room.set_share(share) { return false }
  @pool.admit_senders(edit @inboxes[mailbox])
  proof still_serves(@pool, @inboxes, old @pool, old @inboxes, mailbox)
  true
}

pub fn Kernel.now(self) -> Ticks {
  claim result == @time()

  @pool.waiters.now()
}

// When the next wait will time out, so that an idle kernel can set one alarm and stop ticking.
pub fn Kernel.next_deadline(self) -> Ticks? {
  claim if result is not none {
    any task in 0..@tasks().size { @tasks()[task].deadline == result }
  }

  claim every task in 0..@tasks().size {
    if @tasks()[task].deadline is some(deadline) { result is some(first) and first <= deadline }
  }

  @pool.waiters.first_due()?.deadline
}

// Moves the clock forward, and times out the waits whose deadlines it reaches, earliest first.
pub fn Kernel.advance_to(edit self, now: Ticks) {
  require now >= @now()
  claim never allocates
  claim @now() == now
  claim if @next_deadline() is some(deadline) { deadline > now }

  // Just the waits that are due time out, and each at its deadline.
  claim @tasks().size == (old self).tasks().size and every task in 0..@tasks().size {
    before = (old self).tasks()[task]
    if before.deadline is some(deadline) and deadline <= now {
      identical(@tasks()[task], before.woken(:timed_out, deadline))
    } else {
      identical(@tasks()[task], before)
    }
  }

  claim @has_only_withdrawn(old self)

  // Each task times out once at most.
  for timed_out in 0..@task_count() {
    invariant @pool.serves(@inboxes), @time() <= now, @has_only_withdrawn(old self)
    invariant @tasks().size == (old self).tasks().size and every task in 0..@tasks().size {
      before = (old self).tasks()[task]
      identical(@tasks()[task], before)
        or (before.deadline is some(deadline)
          and deadline <= now
          and identical(@tasks()[task], before.woken(:timed_out, deadline)))
    }

    invariant timed_out + @tasks().count(task => task.deadline is not none)
      <= (old self).tasks().size

    timer = @pool.waiters.first_due() else break
    if timer.deadline > now { break }
    @set_clock(timer.deadline)
    @abandon_wait(timer.task, :timed_out)
  }

  @set_clock(now)
}

// Ends a task's wait early, as before killing the task, and returns whether it was waiting. One
// that has been woken already keeps its outcome, so a message that it was handed isn't lost.
pub fn Kernel.cancel(edit self, task: Task) -> Bool {
  require task < @task_count()
  claim never allocates
  claim result == ((old self).tasks()[task].state is :receiving(_, _) | :sending(_))
  claim if result {
    @pool.waiters.has_woken(old @pool.waiters, task, :canceled) and @has_only_withdrawn(old self)
  } else {
    identical(self, old self)
  }

  if @pool.waiters.state_of(task) is :running | :woken { return false }
  @abandon_wait(task, :canceled)
  true
}

fn Kernel.set_clock(edit self, now: Ticks) {
  proved require now >= @time()
  proved require every task in 0..@tasks().size {
    if @tasks()[task].deadline is some(deadline) { deadline >= now }
  }

  claim @time() == now, identical(@tasks(), (old self).tasks())

  @pool.waiters.set_clock(now)
  proof serves_idle_change(@pool, old @pool, @inboxes)
}

// Ends a task's wait, with nothing sent or received.
fn Kernel.abandon_wait(edit self, task: Task, outcome: Outcome<Payload>) {
  proved require task < @tasks().size, @tasks()[task].state is :receiving(_, _) | :sending(_)
  claim @pool.waiters.has_woken(old @pool.waiters, task, outcome)
  claim @has_only_withdrawn(old self)

  :receiving(mailbox, _) | :sending(mailbox) = @pool.waiters.state_of(task) else never
  @pool.abandon_wait(edit @inboxes[mailbox], task, outcome)
  proof still_serves(@pool, @inboxes, old @pool, old @inboxes, mailbox)
}

// Reports the task that was woken first, which is then running again. Call it until it returns none
// after each call that edits the kernel.
pub inline fn Kernel.next_woken(edit self) -> Wakeup<Payload>? {
  claim never allocates
  claim identical(@inboxes, old @inboxes), identical(@letters(), (old self).letters())

  // A woken task is reported with the outcome that it was given and how long it waited, and only
  // once.
  claim if result is some(wakeup) {
    @pool.waiters.has_reported(old @pool.waiters, wakeup)
  } else {
    identical(self, old self)
      and every task in 0..@tasks().size { @tasks()[task].state is not :woken }
  }

  wakeup = @pool.waiters.next_woken()
  proof serves_idle_change(@pool, old @pool, @inboxes)
  wakeup
}

// Whether the task that would wait, if any, is running.
pub inline fn Kernel.allows(self, wait: Wait) -> Bool {
  claim result == @pool.allows(wait)

  // Whether the task is running comes first, since it's the easier to guess.
  match wait {
    :no_wait => true
    :up_to(task, ticks) => @is_running(task) or ticks == 0
    :forever(task) => @is_running(task)
  }
}

fn Wait.task(self) -> Task? {
  match self {
    :no_wait | :up_to(_, 0) => none
    :up_to(task, _) | :forever(task) => task
  }
}

// The task of a call that's known to be willing to wait.
fn Wait.known_task(self) -> Task {
  proved require waiting_task(self) is not none
  claim result == waiting_task(self)

  @task() else never
}

fn Wait.timeout(self) -> Ticks? {
  if self is :up_to(_, ticks) { ticks } else { none }
}

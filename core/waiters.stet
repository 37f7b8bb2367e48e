// Keeps track of what each task is waiting for, and of those that are ready to run again.

must only panic explicitly

import ./letter { no_mailbox }
import ./message { Kind, Mask, Message, is_subset }
import ./ring { Links, Ring, count_from, no_ring, nothing }
import ./seats { Seat, Seats, seat_count }
import ./storage { touched_list }
import ./timer_heap { Ticks }
import ./timers { Due, Timers }

// Tasks are numbered from 0.
pub type Task = u32

// How a wait ended.
pub type Outcome<Payload: Plain> =
  | received(Message<Payload>)
  | sent        // The message was accepted.
  | superseded  // The message wasn't accepted, because a newer version was sent while it waited.
  | timed_out   // Nothing was sent or received.
  | canceled    // Nothing was sent or received.

// `waited` runs to when the task was woken, however much later that's reported.
pub data Wakeup<Payload: Plain> { task: Task, outcome: Outcome<Payload>, waited: Ticks }

// A task that's waiting has the mailbox that it waits on.
pub type State = running | receiving(u32, Mask) | sending(u32) | woken

// All that claims need to know about a task. `since` and `deadline` are for one that's waiting, and
// `outcome` and `waited` for one that's woken.
pub spec data TaskView<Payload: Plain> {
  state: State,
  since: Int = 0,
  deadline: Ticks? = none,
  outcome: Outcome<Payload>? = none,
  waited: Int = 0,
}

// A waiting task, once its wait has ended at this time.
pub inline spec fn TaskView.woken(self, outcome: Outcome<Payload>, now: Int) -> TaskView<Payload> {
  TaskView { state: :woken, outcome, waited: now - @since }
}

// A receiver has no seat while it's standing in line for one.
type Waiter {
  state: State = :running,
  seat: Seat? = none,
  since: Ticks = 0,
  wakeup_at: ProofOnly<Int> = proof_only(0),
}

// The receivers that sleep on one mailbox. Those that came first have seats, and any more stand in
// line. `wanted` has every kind that's wanted in that line. It may have more, until a search for
// one of those finds nobody.
pub type Sleepers {
  pub readonly mailbox: ProofOnly<u32>,
  seats: Seats = Seats(),
  seated: [Task; seat_count] = [nothing; seat_count],
  standing: Ring = Ring(),
  wanted: Mask = Mask { bits: 0 },
}

pub type Waiters<Payload: Plain> {
  pub readonly view: ProofOnly<List<TaskView<Payload>>>,
  tasks: List<Waiter>,
  timers: Timers,
  links: Links,
  // The wakeups that haven't been reported, in a circular buffer that always has a place to spare.
  wakeups: List<Wakeup<Payload>>,
  read_at: Int = 0,
  write_at: Int = 0,
}

// Whether the tasks, their timers and their wakeups all agree with the view.
pub spec fn Waiters.is_valid(self) -> Bool {
  opaque

  @has_tasks() and @has_wakeups() and @has_lines()
}

spec fn Waiters.has_tasks(self) -> Bool {
  @tasks.size == @view.size == @timers.deadlines.size == @links.places.size
    and every task in 0..@tasks.size {
      @tasks[task].state == @view[task].state
        and @tasks[task].since <= @timers.now
        and @timers.deadlines[task] == @view[task].deadline
        and if @view[task].state is :receiving(_, _) | :sending(_) {
          @tasks[task].since == @view[task].since
        } else {
          @view[task].deadline is none
        }
    }
}

spec fn Waiters.has_lines(self) -> Bool {
  @tasks.size == @links.places.size
    and every task in 0..@tasks.size { @links.places[task].ring == line_of(@tasks[task]) }
}

inline spec fn line_of(waiter: Waiter) -> Int {
  if waiter.state is :receiving(mailbox, _) and waiter.seat is none {
    Int(mailbox)
  } else {
    no_ring
  }
}

spec fn Waiters.has_wakeups(self) -> Bool {
  @wakeups.size == @tasks.size + 1
    and @view.size == @tasks.size
    and 0 <= @read_at < @wakeups.size
    and 0 <= @write_at < @wakeups.size
    and @view.count(task => task.state is :woken)
      == @write_at - @read_at + (if @write_at < @read_at { @wakeups.size } else { 0 })
    and (every at in 0..@wakeups.size {
      if @is_unreported(at) {
        @wakeups[at].task < @tasks.size
          and @view[@wakeups[at].task].state is :woken
          and @tasks[@wakeups[at].task].wakeup_at == at
          and identical(@view[@wakeups[at].task].outcome, some(@wakeups[at].outcome))
          and @view[@wakeups[at].task].waited == @wakeups[at].waited
      }
    })
}

inline spec fn Waiters.is_unreported(self, at: Int) -> Bool {
  if @read_at <= @write_at { @read_at <= at < @write_at } else { at >= @read_at or at < @write_at }
}

// Whether these sleepers are just the tasks that are receiving from their mailbox, in the order
// that they came, and nobody stands while a seat is free.
pub spec fn Waiters.agrees_with(self, sleepers: Sleepers) -> Bool {
  opaque

  @has_sleepers(sleepers)
    and @has_in_order(sleepers)
    and (sleepers.standing.first == nothing or not sleepers.seats.has_free_seat())
}

// Those with seats came before those that stand, and the seats and the line are each in order.
spec fn Waiters.has_in_order(self, sleepers: Sleepers) -> Bool {
  @tasks.size == @links.places.size and every task in 0..@tasks.size, other in 0..@tasks.size {
    if @tasks[task].state is :receiving(mailbox, _)
        and mailbox == sleepers.mailbox
        and @tasks[other].state is :receiving(others, _)
        and others == sleepers.mailbox {
      is_ahead = if @tasks[other].seat is some(later) {
        @tasks[task].seat is some(seat) and sleepers.seats.came_first(seat, later)
      } else {
        @tasks[task].seat is not none or @links.places[task].turn <= @links.places[other].turn
      }

      if is_ahead { @tasks[task].since <= @tasks[other].since }
    }
  }
}

spec fn Waiters.has_sleepers(self, sleepers: Sleepers) -> Bool {
  sleepers.standing.is_named(sleepers.mailbox, @links.places)
    and (every seat in 0..seat_count {
      if sleepers.seats.is_taken(seat) {
        sleepers.seated[seat] < @tasks.size
          and @tasks[sleepers.seated[seat]].seat is some(own)
          and own == seat
          and @tasks[sleepers.seated[seat]].state is :receiving(mailbox, mask)
          and mailbox == sleepers.mailbox
          and sleepers.seats.mask_at(seat) == mask.bits
      }
    })
    and every task in 0..@tasks.size {
      if @tasks[task].state is :receiving(mailbox, mask) and mailbox == sleepers.mailbox {
        if @tasks[task].seat is some(seat) {
          sleepers.seats.is_taken(seat) and sleepers.seated[seat] == task
        } else {
          is_subset(mask.bits, sleepers.wanted.bits)
        }
      }
    }
}

// Whether a change has left alone the sleepers of every mailbox but one.
pub spec fn Waiters.keeps_sleepers(self, before: Waiters<Payload>, except: Int) -> Bool {
  every other: Sleepers {
    if other.mailbox != except and before.agrees_with(other) { @agrees_with(other) }
  }
}

// Whether only this task's view has changed, and the clock hasn't.
pub inline spec fn Waiters.has_changed(
  self,
  before: Waiters<Payload>,
  task: Task,
  to: TaskView<Payload>,
) -> Bool {
  task < before.view.size
    and identical(@view, before.view.with_item_at(task, to))
    and @time() == before.time()
}

// Whether the only change is that this task's wait has ended now.
pub inline spec fn Waiters.has_woken(
  self,
  before: Waiters<Payload>,
  task: Task,
  outcome: Outcome<Payload>,
) -> Bool {
  task < before.view.size and @has_changed(before, task, before.view[task].woken(outcome, @time()))
}

pub inline spec fn Waiters.time(self) -> Int { @timers.now }

// A deadline that's past the clock's last tick never comes.
pub spec fn deadline_after(now: Int, timeout: Ticks?) -> Ticks? {
  if timeout is some(ticks) { Ticks.of(now + ticks) } else { none }
}

pub fn Waiters.new(task_count: Size) -> Waiters<Payload> {
  require task_count <= nothing
  claim result.is_valid(), result.time() == 0, result.view.size == task_count
  claim every task in 0..task_count {
    identical(result.view[task], TaskView<Payload> { state: :running })
  }

  unused = Wakeup<Payload> { task: nothing, outcome: :canceled, waited: 0 }
  Waiters {
    view: proof_only(range_list(0, task_count).map(_ => TaskView<Payload> { state: :running })),
    tasks: touched_list(task_count, Waiter {}),
    timers: Timers(task_count),
    links: Links(task_count),
    wakeups: touched_list(task_count + 1, unused),
  }
}

pub fn Waiters.new_sleepers(self, mailbox: u32) -> Sleepers {
  claim result.mailbox == mailbox
  claim if @is_valid() and every task in 0..@view.size { @view[task].state is :running } {
    @agrees_with(result)
  }

  Sleepers { mailbox: proof_only(mailbox) }
}

pub inline fn Waiters.task_count(self) -> Size {
  claim if @is_valid() { result == @view.size }

  @tasks.size
}

pub inline fn Waiters.state_of(self, task: Task) -> State {
  proved require @is_valid(), task < @view.size
  claim result == @view[task].state

  @tasks[task].state
}

pub inline fn Waiters.now(self) -> Ticks {
  claim result == @time()

  @timers.now
}

// Returns the wait that times out first.
pub inline fn Waiters.first_due(self) -> Due? {
  proved require @is_valid()
  claim if result is some(due) {
    due.task < @view.size
      and @view[due.task].deadline == due.deadline
      and due.deadline >= @time()
      and @view[due.task].state is :receiving(_, _) | :sending(_)
  }

  claim every task in 0..@view.size {
    if @view[task].deadline is some(deadline) { result is some(due) and due.deadline <= deadline }
  }

  @timers.first()
}

pub fn Waiters.set_clock(edit self, now: Ticks) {
  proved require @is_valid(), now >= @time()
  proved require every task in 0..@view.size {
    if @view[task].deadline is some(deadline) { deadline >= now }
  }

  claim @is_valid(),
    @keeps_sleepers(old self, no_mailbox),
    identical(@view, old @view),
    @time() == now

  @timers.set_clock(now)
}

// Puts a running task to sleep until a message comes.
pub inline fn Waiters.sleep(
  edit self,
  edit sleepers: Sleepers,
  task: Task,
  mailbox: u32,
  mask: Mask,
  timeout: Ticks?,
) {
  proved require @is_valid(), @agrees_with(sleepers), sleepers.mailbox == mailbox
  proved require task < @view.size, @view[task].state is :running
  claim @is_valid(), @agrees_with(sleepers), sleepers.mailbox == mailbox
  claim @keeps_sleepers(old self, mailbox)
  claim @has_changed(old self, task, TaskView {
    state: :receiving(mailbox, mask),
    since: @time(),
    deadline: deadline_after(@time(), timeout),
  })

  @suspend(task, :receiving(mailbox, mask), timeout)
  if sleepers.seats.are_full() {
    sleepers.standing.push(edit @links, task, proof_only(mailbox))
    sleepers.wanted = sleepers.wanted.union(mask)
  } else {
    @give_seat(edit sleepers, task, mask)
  }
}

inline fn Waiters.give_seat(edit self, edit sleepers: Sleepers, task: Task, mask: Mask) {
  proved require task < @tasks.size, sleepers.seats.has_free_seat()

  seat = sleepers.seats.sit(mask)
  sleepers.seated[seat] = task
  @tasks[task].seat = seat
}

inline fn Waiters.mask_of(self, task: Task) -> Mask {
  proved require task < @tasks.size, @tasks[task].state is :receiving(_, _)

  :receiving(_, mask) = @tasks[task].state else never
  mask
}

// Suspends a running task until there's room for its message.
pub fn Waiters.block(edit self, task: Task, mailbox: u32, timeout: Ticks?) {
  proved require @is_valid(), task < @view.size, @view[task].state is :running
  claim @is_valid(), @keeps_sleepers(old self, no_mailbox)
  claim @has_changed(old self, task, TaskView {
    state: :sending(mailbox),
    since: @time(),
    deadline: deadline_after(@time(), timeout),
  })

  @suspend(task, :sending(mailbox), timeout)
}

inline fn Waiters.suspend(edit self, task: Task, state: State, timeout: Ticks?) {
  spec waiting = TaskView<Payload> {
    state,
    since: (old self).time(),
    deadline: deadline_after((old self).time(), timeout),
  }

  proved require @has_tasks(), @has_wakeups(), task < @view.size, @view[task].state is :running
  proved require state is :receiving(_, _) | :sending(_)
  claim @has_tasks(), @has_wakeups()
  claim @has_changed(old self, task, waiting)
  claim @tasks == (old @tasks).with_item_at(task, Waiter { state, since: @timers.now })

  @tasks[task] = Waiter { state, since: @timers.now }
  if timeout is some(ticks) { @timers.start(task, ticks) }
  @view = proof_only(@view.with_item_at(task, waiting))
}

// Whether a task is asleep on a mailbox, and would take a message of this kind.
pub spec fn TaskView.wants(self, mailbox: u32, kind: Kind) -> Bool {
  @state is :receiving(from, mask) and from == mailbox and has_bit32(mask.bits, kind)
}

pub inline spec fn TaskView.is_sending_to(self, mailbox: u32) -> Bool {
  @state is :sending(to) and to == mailbox
}

pub spec fn TaskView.waits_elsewhere(self, mailbox: u32) -> Bool {
  @state is :receiving(other, _) | :sending(other) and other != mailbox
}

// Returns the task that has slept the longest of those that want this kind from this mailbox.
pub inline fn Waiters.find_sleeper(self, edit sleepers: Sleepers, kind: Kind) -> Task? {
  proved require @is_valid(), @agrees_with(sleepers)
  claim @agrees_with(sleepers), sleepers.mailbox == old sleepers.mailbox
  claim if result is some(task) {
    task < @view.size and @view[task].wants(sleepers.mailbox, kind)
  }

  claim every other in 0..@view.size {
    if @view[other].wants(sleepers.mailbox, kind) {
      result is some(task) and @view[task].since <= @view[other].since
    }
  }

  if sleepers.seats.first_wanting(kind) is some(seat) { return sleepers.seated[seat] }
  if not sleepers.wanted.has(kind) { return none }
  @find_standing(edit sleepers, kind)
}

fn Waiters.find_standing(self, edit sleepers: Sleepers, kind: Kind) -> Task? {
  proved require @is_valid(), @agrees_with(sleepers)
  claim @agrees_with(sleepers), sleepers.mailbox == old sleepers.mailbox
  claim if result is some(task) {
    task < @view.size and @view[task].wants(sleepers.mailbox, kind)
  }

  claim every other in 0..@view.size {
    if @view[other].wants(sleepers.mailbox, kind) and @tasks[other].seat is none {
      result is some(task) and @view[task].since <= @view[other].since
    }
  }

  spec places = @links.places
  var task = sleepers.standing.first, still_wanted = Mask { bits: 0 }
  for passed in 0..@tasks.size {
    invariant passed + count_from(places, task) <= @tasks.size
    invariant task == nothing or (task < places.size and places[task].ring == sleepers.mailbox)
    invariant not has_bit32(still_wanted.bits, kind)
    invariant every other in 0..@tasks.size {
      if places[other].ring == sleepers.mailbox
          and (task == nothing or places[other].turn < places[task].turn) {
        @tasks[other].state is :receiving(_, mask) and is_subset(mask.bits, still_wanted.bits)
      }
    }

    if task == nothing { break }
    mask = @mask_of(task)
    if mask.has(kind) { return task }
    still_wanted = still_wanted.union(mask)
    task = sleepers.standing.after(@links, task)
  }

  sleepers.wanted = still_wanted
  none
}

// Ends the wait of a task that's one of these sleepers.
pub inline fn Waiters.wake_sleeper(
  edit self,
  edit sleepers: Sleepers,
  task: Task,
  outcome: Outcome<Payload>,
) {
  proved require @is_valid(), @agrees_with(sleepers), task < @view.size
  proved require @view[task].state is :receiving(mailbox, _) and mailbox == sleepers.mailbox
  claim @is_valid(), @agrees_with(sleepers), sleepers.mailbox == old sleepers.mailbox
  claim @keeps_sleepers(old self, sleepers.mailbox)
  claim @has_woken(old self, task, outcome)

  if @tasks[task].seat is some(seat) {
    sleepers.seats.leave(seat)
  } else {
    sleepers.standing.remove(edit @links, task)
  }

  @wake(task, outcome)
  prove @is_valid(),
    @has_sleepers(sleepers),
    @has_in_order(sleepers),
    @keeps_sleepers(old self, sleepers.mailbox)
  if not sleepers.standing.is_empty() and not sleepers.seats.are_full() {
    @seat_first_standing(edit sleepers)
  }
}

// Fills the one free seat.
fn Waiters.seat_first_standing(edit self, edit sleepers: Sleepers) {
  proved require @is_valid(), @has_sleepers(sleepers), @has_in_order(sleepers)
  proved require sleepers.standing.first != nothing, sleepers.seats.has_free_seat()
  proved require every a in 0..seat_count, b in 0..seat_count {
    a == b or sleepers.seats.is_taken(a) or sleepers.seats.is_taken(b)
  }

  claim @is_valid(), @agrees_with(sleepers), sleepers.mailbox == old sleepers.mailbox
  claim @keeps_sleepers(old self, sleepers.mailbox),
    identical(@view, old @view),
    @time() == (old self).time()

  task = sleepers.standing.first
  sleepers.standing.remove(edit @links, task)
  @give_seat(edit sleepers, task, @mask_of(task))
}

// Ends the wait of a blocked sender.
pub inline fn Waiters.wake_sender(edit self, task: Task, outcome: Outcome<Payload>) {
  proved require @is_valid(), task < @view.size, @view[task].state is :sending(_)
  claim @is_valid(), @keeps_sleepers(old self, no_mailbox)
  claim @has_woken(old self, task, outcome)

  @wake(task, outcome)
}

// Keeps the outcome until `next_woken` reports it.
inline fn Waiters.wake(edit self, task: Task, outcome: Outcome<Payload>) {
  proved require @has_tasks(), @has_wakeups(), task < @view.size
  proved require @view[task].state is :receiving(_, _) | :sending(_)
  claim @has_tasks(), @has_wakeups()
  claim @has_woken(old self, task, outcome)
  claim @tasks == (old @tasks).with_item_at(task, Waiter {
    ..(old @tasks)[task],
    state: :woken,
    wakeup_at: proof_only(old @write_at),
  })

  edit waiter = @tasks[task]
  waiter.state = :woken
  waiter.wakeup_at = proof_only(@write_at)
  @wakeups[@write_at] = Wakeup { task, outcome, waited: @timers.now - waiter.since }
  @write_at = @place_after(@write_at)
  @timers.stop(task)
  @view = proof_only(@view.with_item_at(task, @view[task].woken(outcome, @timers.now)))
}

pub inline fn Waiters.next_woken(edit self) -> Wakeup<Payload>? {
  proved require @is_valid()
  claim @is_valid(), @keeps_sleepers(old self, no_mailbox)
  claim if result is some(wakeup) {
    @has_reported(old self, wakeup)
  } else {
    identical(self, old self) and every task in 0..@view.size { @view[task].state is not :woken }
  }

  if @read_at == @write_at { return none }
  @take_wakeup()
}

pub inline spec fn Waiters.has_reported(
  self,
  before: Waiters<Payload>,
  wakeup: Wakeup<Payload>,
) -> Bool {
  @has_changed(before, wakeup.task, TaskView { state: :running })
    and before.view[wakeup.task].state is :woken
    and identical(before.view[wakeup.task].outcome, some(wakeup.outcome))
    and before.view[wakeup.task].waited == wakeup.waited
}

fn Waiters.take_wakeup(edit self) -> Wakeup<Payload> {
  proved require @is_valid(), @read_at != @write_at
  claim @is_valid(), @keeps_sleepers(old self, no_mailbox), @has_reported(old self, result)

  wakeup = @wakeups[@read_at]
  @read_at = @place_after(@read_at)
  @tasks[wakeup.task].state = :running
  @view = proof_only(@view.with_item_at(wakeup.task, TaskView { state: :running }))
  wakeup
}

inline fn Waiters.place_after(self, at: Int) -> Int {
  next = at + 1
  if next == @wakeups.size { 0 } else { next }
}

// Keeps track of what each task is waiting for, and of those that are ready to run again.

import ./message { Kind, Mask, Message }
import ./ring { Links, Ring, nothing }
import ./seats { Seat, Seats, seat_count }
import ./timer_heap { Ticks }
import ./timers { Timers }

// Tasks are numbered from 0.
pub type Task = u32

// How a wait ended.
pub type Outcome<Payload: Plain> =
  | received(Message<Payload>)
  | sent        // The message was accepted.
  | superseded  // The message wasn't accepted, because a newer version was sent while it waited.
  | timed_out   // Nothing was sent or received.
  | canceled    // Nothing was sent or received.

// `waited` runs to when the task was woken, however much later that's reported.
pub data Wakeup<Payload: Plain> { task: Task, outcome: Outcome<Payload>, waited: Ticks }

// A task that's waiting has the mailbox that it waits on.
pub type State = running | receiving(u32, Mask) | sending(u32) | woken

// A receiver has no seat while it's standing in line for one.
pub data Waiter { state: State = :running, seat: Seat? = none, since: Ticks = 0 }

// The receivers that sleep on one mailbox. Those that came first have seats, and any more stand in
// line. `wanted` has every kind that's wanted in that line. It may have more, until a search for
// one of those finds nobody.
pub type Sleepers {
  seats: Seats = Seats(),
  seated: [Task; seat_count] = [nothing; seat_count],
  standing: Ring = Ring(),
  wanted: Mask = Mask { bits: 0 },
}

pub fn Sleepers.new() -> Sleepers { Sleepers {} }

pub type Waiters<Payload: Plain> {
  pub readonly tasks: List<Waiter>,
  pub readonly timers: Timers,
  links: Links,
  // The wakeups that haven't been reported, in a circular buffer that always has a place to spare.
  wakeups: List<Wakeup<Payload>>,
  read_at: Int = 0,
  write_at: Int = 0,
}

pub fn Waiters.new(task_count: Size) -> Waiters<Payload> {
  require task_count <= nothing

  unused = Wakeup<Payload> { task: 0, outcome: :canceled, waited: 0 }
  Waiters {
    tasks: List.filled(task_count, Waiter {}),
    timers: Timers(task_count),
    links: Links(task_count),
    wakeups: List.filled(task_count + 1, unused),
  }
}

// Puts a running task to sleep until a message comes.
pub inline fn Waiters.sleep(
  edit self,
  edit sleepers: Sleepers,
  task: Task,
  mailbox: u32,
  mask: Mask,
  timeout: Ticks?,
) {
  @suspend(task, :receiving(mailbox, mask), timeout)
  if sleepers.seats.are_full() {
    sleepers.standing.push(edit @links, task, proof_only(mailbox))
    sleepers.wanted.bits |= mask.bits
  } else {
    @give_seat(edit sleepers, task, mask)
  }
}

inline fn Waiters.give_seat(edit self, edit sleepers: Sleepers, task: Task, mask: Mask) {
  seat = sleepers.seats.sit(mask)
  sleepers.seated[seat] = task
  @tasks[task].seat = seat
}

inline fn Waiters.mask_of(self, task: Task) -> Mask {
  :receiving(_, mask) = @tasks[task].state else panic("every sleeper is receiving")
  mask
}

// Suspends a running task until there's room for its message.
pub fn Waiters.block(edit self, task: Task, mailbox: u32, timeout: Ticks?) {
  @suspend(task, :sending(mailbox), timeout)
}

inline fn Waiters.suspend(edit self, task: Task, state: State, timeout: Ticks?) {
  @tasks[task] = Waiter { state, since: @timers.now }
  if timeout is some(ticks) { @timers.start(task, ticks) }
}

pub fn Waiters.set_clock(edit self, now: Ticks) {
  require now >= @timers.now

  @timers.set_clock(now)
}

// Returns the task that has slept the longest of those that want this kind from this mailbox.
pub inline fn Waiters.find_sleeper(self, edit sleepers: Sleepers, kind: Kind) -> Task? {
  claim if result is some(task) {
    @tasks.get(task)?.state is some(:receiving(_, mask)) and mask.has(kind)
  }

  if sleepers.seats.first_wanting(kind) is some(seat) {
    task = sleepers.seated[seat]
    if not @mask_of(task).has(kind) { panic("a seat wants what its task does") }
    return task
  }

  if not sleepers.wanted.has(kind) { return none }
  @find_standing(edit sleepers, kind)
}

fn Waiters.find_standing(self, edit sleepers: Sleepers, kind: Kind) -> Task? {
  claim if result is some(task) {
    @tasks.get(task)?.state is some(:receiving(_, mask)) and mask.has(kind)
  }

  var task = sleepers.standing.first, still_wanted: u32 = 0
  while task != nothing {
    mask = @mask_of(task)
    if mask.has(kind) { return task }
    still_wanted |= mask.bits
    task = sleepers.standing.after(@links, task)
  }

  sleepers.wanted = Mask { bits: still_wanted }
  none
}

// Takes a task out of a mailbox's sleepers, before it's woken.
pub inline fn Waiters.dismiss(edit self, edit sleepers: Sleepers, task: Task) {
  if @tasks[task].seat is some(seat) {
    sleepers.seats.leave(seat)
    if not sleepers.standing.is_empty() { @seat_first_standing(edit sleepers) }
  } else {
    sleepers.standing.remove(edit @links, task)
  }
}

fn Waiters.seat_first_standing(edit self, edit sleepers: Sleepers) {
  task = sleepers.standing.first
  sleepers.standing.remove(edit @links, task)
  @give_seat(edit sleepers, task, @mask_of(task))
}

// Ends a task's wait, and keeps the outcome until `next_woken` reports it.
pub inline fn Waiters.wake(edit self, task: Task, outcome: Outcome<Payload>) {
  edit waiter = @tasks[task]
  if waiter.state is :running | :woken { panic("only a waiting task is woken") }
  waiter.state = :woken
  @wakeups[@write_at] = Wakeup { task, outcome, waited: @timers.now - waiter.since }
  @write_at = @place_after(@write_at)
  @timers.stop(task)
}

pub inline fn Waiters.next_woken(edit self) -> Wakeup<Payload>? {
  if @read_at == @write_at { return none }
  @take_wakeup()
}

// Inlining this makes a scheduler's loop save and load registers even when nobody has woken. It's
// `simd` only because such a function is never inlined into ordinary code.
simd fn Waiters.take_wakeup(edit self) -> Wakeup<Payload> {
  wakeup = @wakeups[@read_at]
  @read_at = @place_after(@read_at)
  @tasks[wakeup.task].state = :running
  wakeup
}

inline fn Waiters.place_after(self, at: Int) -> Int {
  next = at + 1
  if next == @wakeups.size { 0 } else { next }
}

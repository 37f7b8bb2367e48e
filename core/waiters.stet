// Keeps track of what each task is waiting for, and of those that are ready to run again.

import ./message { Kind, Mask, Message }
import ./ring { Link, Ring, nothing }
import ./timer_heap { Ticks }
import ./timers { Timers }

// Tasks are numbered from 0.
pub type Task = u32

// How a wait ended.
pub type Outcome<Payload: Plain> =
  | received(Message<Payload>)
  | sent        // The message was accepted.
  | superseded  // The message wasn't accepted, because a newer version was sent while it waited.
  | timed_out   // Nothing was sent or received.
  | canceled    // Nothing was sent or received.

// `waited` runs to when the task was woken, however much later that's reported.
pub data Wakeup<Payload: Plain> { task: Task, outcome: Outcome<Payload>, waited: Ticks }

// `receiving` has the mailbox that the task sleeps on, and `sending` has that and a slot.
pub type State<Payload: Plain> =
  | running
  | receiving(u32, Mask)
  | sending(u32, u32)
  | woken(Outcome<Payload>, Ticks)

// The receivers that sleep on one mailbox, in the order they came. `wanted` has every kind that one
// of them wants. It may have more, until a search for one of those finds nobody.
type Sleepers { ring: Ring = Ring(), wanted: Mask = Mask { bits: 0 } }

pub type Waiters<Payload: Plain> {
  pub readonly states: List<State<Payload>>,
  pub readonly timers: Timers,
  waiting_since: List<Ticks>,
  sleepers: List<Sleepers>,
  woken: Ring = Ring(),
  links: List<Link>,  // For `sleepers` and `woken`, since no task is in both.
}

pub fn Waiters.new(mailbox_count: Size, task_count: Size) -> Waiters<Payload> {
  require task_count <= nothing

  Waiters {
    states: List.filled(task_count, State<Payload>.running),
    timers: Timers(task_count),
    waiting_since: List.filled(task_count, Ticks(0)),
    sleepers: List.filled(mailbox_count, Sleepers {}),
    links: ring.new_links(task_count),
  }
}

// Puts a running task to sleep until a message comes.
pub fn Waiters.sleep(edit self, task: Task, mailbox: u32, mask: Mask, timeout: Ticks?) {
  @states[task] = :receiving(mailbox, mask)
  @start_timing(task, timeout)
  edit sleepers = @sleepers[mailbox]
  sleepers.ring.push(edit @links, task)
  sleepers.wanted.bits |= mask.bits
}

// Suspends a running task until there's room for its message.
pub fn Waiters.block(edit self, task: Task, mailbox: u32, slot: u32, timeout: Ticks?) {
  @states[task] = :sending(mailbox, slot)
  @start_timing(task, timeout)
}

fn Waiters.start_timing(edit self, task: Task, timeout: Ticks?) {
  @waiting_since[task] = @timers.now
  if timeout is some(ticks) { @timers.start(task, ticks) }
}

pub fn Waiters.set_clock(edit self, now: Ticks) {
  require now >= @timers.now

  @timers.set_clock(now)
}

// Returns the task that has slept the longest of those that want this kind from this mailbox.
pub inline fn Waiters.find_sleeper(edit self, mailbox: u32, kind: Kind) -> Task? {
  claim if result is some(task) {
    @states.get(task) is some(:receiving(_, mask)) and mask.has(kind)
  }

  edit sleepers = @sleepers[mailbox]
  if not sleepers.wanted.has(kind) { return none }

  var task = sleepers.ring.first, still_wanted: u32 = 0
  while task != nothing {
    :receiving(_, mask) = @states[task] else panic("every sleeper is receiving")
    if mask.has(kind) { return task }
    still_wanted |= mask.bits
    task = sleepers.ring.after(@links, task)
  }

  sleepers.wanted = Mask { bits: still_wanted }
  none
}

// Ends a task's wait, and keeps the outcome until `next_woken` reports it.
pub fn Waiters.wake(edit self, task: Task, outcome: Outcome<Payload>) {
  match @states[task] {
    :receiving(mailbox, _) => @sleepers[mailbox].ring.remove(edit @links, task)
    :sending(_, _) => {}
    :running | :woken(_, _) => panic("only a waiting task is woken")
  }

  @timers.stop(task)
  @states[task] = :woken(outcome, @timers.now - @waiting_since[task])
  @woken.push(edit @links, task)
}

pub fn Waiters.next_woken(edit self) -> Wakeup<Payload>? {
  if @woken.is_empty() { return none }
  task = @woken.first
  :woken(outcome, waited) = @states[task] else panic("every task in that ring was woken")
  @woken.remove(edit @links, task)
  @states[task] = :running
  Wakeup { task, outcome, waited }
}

// The clock, and at most one deadline for each task.
//
// Most timeouts are short, and those go on a wheel, which has a line for each of the next 1,024
// ticks and takes constant time. The rest go in a heap.

import ./ring { Links, Ring }
import ./timer_heap { Ticks, TimerHeap }

const spoke_count = 1024
const word_count = spoke_count / 64

// Where a task's timer is: on one of the wheel's spokes, in the heap, or nowhere.
type Position = u16 where it <= nowhere
const in_heap = spoke_count
const nowhere = spoke_count + 1

pub data Due { deadline: Ticks, task: u32 }

pub type Timers {
  pub readonly now: Ticks = 0,
  busy_spokes: [u64; word_count] = [0; word_count],
  spokes: [Ring; spoke_count] = [Ring(); spoke_count],
  links: Links,
  positions: List<Position>,
  heap: TimerHeap,
}

pub fn Timers.new(task_count: Size) -> Timers {
  Timers {
    links: Links(task_count),
    positions: List.filled(task_count, Position(nowhere)),
    heap: TimerHeap(task_count),
  }
}

// The clock mustn't pass a deadline, since the wheel would take it for a later one.
pub inline fn Timers.set_clock(edit self, now: Ticks) {
  require now >= @now

  @now = now
}

// Returns the timer that's due first, and the first that was started among equals.
pub inline fn Timers.first(self) -> Due? {
  far = @heap.first().map(timer => Due { deadline: timer.deadline, task: timer.task })
  deadline = @now + (@ticks_to_busy_spoke() else return far)

  // In a tie, the one in the heap is the longer, so it was started earlier.
  if far is some(due) and due.deadline <= deadline { return due }
  Due { deadline, task: @spokes[deadline % spoke_count].first }
}

inline fn Timers.ticks_to_busy_spoke(self) -> Int? {
  from = @now % spoke_count
  nearby = @busy_spokes[from / 64] >> (from % 64)
  if nearby != 0 { return nearby.trailing_zeros() }

  // The last pass comes back to the first word, for the spokes that are just behind the clock.
  for ahead in 1..=word_count {
    word = @busy_spokes[(from / 64 + ahead) % word_count]
    if word != 0 { return 64 * ahead - from % 64 + word.trailing_zeros() }
  }

  none
}

// Starts a timer for a task that has none.
pub inline fn Timers.start(edit self, task: u32, ticks: Ticks) {
  // A deadline that's past the clock's last tick never comes, so it needs no timer.
  deadline = @now.checked_add(ticks) else return
  if ticks >= spoke_count {
    @positions[task] = in_heap
    @heap.start(task, deadline)
    return
  }

  spoke = deadline % spoke_count
  @positions[task] = Position(spoke)
  @spokes[spoke].push(edit @links, task, proof_only(spoke))
  @busy_spokes[spoke / 64] |= u64(1) << (spoke % 64)
}

// Removes a task's timer, if it has one.
pub inline fn Timers.stop(edit self, task: u32) {
  position = replace(edit @positions[task], nowhere)
  if position < spoke_count {
    @spokes[position].remove(edit @links, task)
    @busy_spokes[position / 64] ^= u64(Int(@spokes[position].is_empty())) << (position % 64)
  } else if position == in_heap {
    @heap.stop(task)
  }
}

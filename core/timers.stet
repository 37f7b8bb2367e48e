// The clock, and at most one deadline for each task.
//
// Most timeouts are short, and those go on a wheel, which has a line for each of the next 64 ticks
// and takes constant time. The rest go in a heap.

import ./ring { Link, Ring }
import ./timer_heap { Ticks, TimerHeap }

const spoke_count = 64

// Where a task's timer is: on one of the wheel's spokes, in the heap, or nowhere.
type Position = u8 where it <= nowhere
const in_heap = 64
const nowhere = 65

pub data Due { deadline: Ticks, task: u32 }

pub type Timers {
  pub readonly now: Ticks = 0,
  busy_spokes: u64 = 0,
  spokes: [Ring; spoke_count] = [Ring(); spoke_count],
  links: List<Link>,
  positions: List<Position>,
  heap: TimerHeap,
}

pub fn Timers.new(task_count: Size) -> Timers {
  Timers {
    links: ring.new_links(task_count),
    positions: List.filled(task_count, Position(nowhere)),
    heap: TimerHeap(task_count),
  }
}

// The clock mustn't pass a deadline, since the wheel would take it for a later one.
pub inline fn Timers.set_clock(edit self, now: Ticks) {
  require now >= @now

  @now = now
}

// Returns the timer that's due first, and the first that was started among equals.
pub inline fn Timers.first(self) -> Due? {
  far = @heap.first().map(timer => Due { deadline: timer.deadline, task: timer.task })
  if @busy_spokes == 0 { return far }
  deadline = @now + @busy_spokes.rotate_right(@now % spoke_count).trailing_zeros()

  // In a tie, the one in the heap is the longer, so it was started earlier.
  if far is some(due) and due.deadline <= deadline { return due }
  Due { deadline, task: @spokes[deadline % spoke_count].first }
}

// Starts a timer for a task that has none.
pub inline fn Timers.start(edit self, task: u32, ticks: Ticks) {
  // A deadline that's past the clock's last tick never comes, so it needs no timer.
  deadline = @now.checked_add(ticks) else return
  if ticks >= spoke_count {
    @positions[task] = in_heap
    @heap.start(task, deadline)
    return
  }

  spoke = deadline % spoke_count
  @positions[task] = Position(spoke)
  @spokes[spoke].push(edit @links, task)
  @busy_spokes |= u64(1) << spoke
}

// Removes a task's timer, if it has one.
pub inline fn Timers.stop(edit self, task: u32) {
  position = replace(edit @positions[task], nowhere)
  if position < spoke_count {
    @spokes[position].remove(edit @links, task)
    @busy_spokes ^= u64(Int(@spokes[position].is_empty())) << position
  } else if position == in_heap {
    @heap.stop(task)
  }
}

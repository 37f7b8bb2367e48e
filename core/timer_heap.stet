// At most one deadline for each task, in a binary heap from which any of them can be removed. It
// has the timers that are too long for the wheel in timers.stet.

import ./ring { nothing }

// A time on the kernel's clock, or a length of time. How long a tick is, is up to the program.
pub type Ticks = Int where it >= 0

// `order` counts the timers that were started before this one, and breaks ties.
pub data Timer { deadline: Ticks, order: Int, task: u32 }

pub type TimerHeap {
  heap: List<Timer>,
  count: Size = 0,
  positions: List<u32>,  // Where each task's timer is in the heap, or `nothing`.
  next_order: Int = 0,
}

pub fn TimerHeap.new(task_count: Size) -> TimerHeap {
  require task_count <= nothing

  TimerHeap {
    heap: List.filled(task_count, Timer { deadline: 0, order: 0, task: 0 }),
    positions: List.filled(task_count, nothing),
  }
}

// Returns the timer that's due first.
pub fn TimerHeap.first(self) -> Timer? {
  if @count == 0 { none } else { @heap[0] }
}

pub fn TimerHeap.start(edit self, task: u32, deadline: Ticks) {
  require @positions.get(task) == nothing

  timer = Timer { deadline, order: @next_order, task }
  @next_order += 1
  @count += 1
  @sift_up(@count - 1, timer)
}

// Removes a task's timer, if it has one.
pub fn TimerHeap.stop(edit self, task: u32) {
  position = replace(edit @positions[task], nothing)
  if position == nothing { return }
  @count -= 1
  if position == @count { return }

  // The gap sinks to a leaf, since the last timer, which fills it, usually belongs near there.
  var gap = Int(position)
  while 2 * gap + 1 < @count {
    var child = 2 * gap + 1
    if child + 1 < @count { child += Int(is_earlier(@heap[child + 1], @heap[child])) }
    @put(gap, @heap[child])
    gap = child
  }

  @sift_up(gap, @heap[@count])
}

// Puts a timer in a gap, or as far above it as it belongs.
fn TimerHeap.sift_up(edit self, from: Size, timer: Timer) {
  var gap = from
  while gap > 0 and is_earlier(timer, @heap[(gap - 1) / 2]) {
    parent = (gap - 1) / 2
    @put(gap, @heap[parent])
    gap = parent
  }

  @put(gap, timer)
}

fn TimerHeap.put(edit self, position: Size, timer: Timer) {
  @heap[position] = timer
  @positions[timer.task] = u32(position)
}

fn is_earlier(a: Timer, b: Timer) -> Bool { (a.deadline, a.order) < (b.deadline, b.order) }

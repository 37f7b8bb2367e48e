// The clock, and at most one deadline for each task.
//
// Most timeouts are short, and those go on a wheel, which has a line for each of the next 1,024
// ticks and takes constant time. The rest go in a heap.

must only panic explicitly

import ./bits { flip_wide_bit_if, has_wide_bit, lowest_bit64, set_wide_bit, shifted_right }
import ./ring { Links, Ring, no_ring, nothing }
import ./storage { touched_list }
import ./timer_heap { Ticks, TimerHeap }

const spoke_count = 1024
const word_count = spoke_count / 64

// Where a task's timer is: on one of the wheel's spokes, in the heap, or nowhere.
type Position = u16 where it <= nowhere
const in_heap = spoke_count
const nowhere = spoke_count + 1

pub data Due { deadline: Ticks, task: u32 }

pub type Timers {
  pub readonly now: Ticks = 0,
  busy_spokes: [u64; word_count] = [0; word_count],
  spokes: [Ring; spoke_count] = [Ring(); spoke_count],
  links: Links,
  positions: List<Position>,
  heap: TimerHeap,
  pub readonly deadlines: ProofOnly<List<Ticks?>>,  // For each task.
}
  claim @positions.size == @deadlines.size == @links.places.size == @heap.deadlines.size
  claim @heap.is_valid()
  // The clock never passes a deadline.
  claim every task in 0..@deadlines.size {
    if @deadlines[task] is some(deadline) { deadline >= @now }
  }
  // Each timer is in just one place, which its position names.
  claim every task in 0..@deadlines.size {
    (@deadlines[task] is none) == (@positions[task] == nowhere)
      and @heap.deadlines[task]
        == (if @positions[task] == in_heap { @deadlines[task] } else { none })
      and @links.places[task].ring
        == (if @positions[task] < spoke_count { Int(@positions[task]) } else { no_ring })
  }
  claim every task in 0..@deadlines.size {
    if @positions[task] < spoke_count {
      @deadlines[task] == @now + ticks_between(@now, @positions[task])
    }
  }
  claim every spoke in 0..spoke_count {
    @spokes[spoke].is_named(spoke, @links.places)
      and has_wide_bit(@busy_spokes, spoke) == (@spokes[spoke].first != nothing)
  }

// How long it is until the clock next points at a spoke.
inline spec fn ticks_between(now: Int, spoke: Int) -> Int {
  if spoke >= now % spoke_count {
    spoke - now % spoke_count
  } else {
    spoke + spoke_count - now % spoke_count
  }
}

pub fn Timers.new(task_count: Size) -> Timers {
  require task_count <= nothing
  claim result.now == 0, result.deadlines.size == task_count
  claim every task in 0..task_count { result.deadlines[task] is none }

  Timers {
    links: Links(task_count),
    positions: touched_list(task_count, Position(nowhere)),
    heap: TimerHeap(task_count),
    deadlines: proof_only(List<Ticks?>.filled(task_count, none)),
  }
}

// Whether this is a task that has no timer.
pub inline fn Timers.can_start(self, task: u32) -> Bool {
  claim result == (task < @deadlines.size and @deadlines[task] is none)

  @positions.get(task) == nowhere
}

// The clock mustn't pass a deadline, since the wheel would take it for a later one.
pub inline fn Timers.set_clock(edit self, now: Ticks) {
  proved require now >= @now
  proved require every task in 0..@deadlines.size {
    if @deadlines[task] is some(deadline) { deadline >= now }
  }

  claim @now == now, @deadlines == old @deadlines

  @now = now
}

// Returns the timer that's due first, and the first that was started among equals.
pub inline fn Timers.first(self) -> Due? {
  claim if result is some(due) {
    due.task < @deadlines.size and @deadlines[due.task] == due.deadline
  }

  claim every task in 0..@deadlines.size {
    if @deadlines[task] is some(deadline) { result is some(due) and due.deadline <= deadline }
  }

  prove every task in 0..@deadlines.size {
    if @positions[task] < spoke_count { has_wide_bit(@busy_spokes, @positions[task]) }
  }

  far = @heap.first().map(timer => Due { deadline: timer.deadline, task: timer.task })
  deadline = @now + (@ticks_to_busy_spoke() else return far)

  // In a tie, the one in the heap is the longer, so it was started earlier.
  if far is some(due) and due.deadline <= deadline { return due }
  Due { deadline, task: @spokes[deadline % spoke_count].first }
}

inline fn Timers.ticks_to_busy_spoke(self) -> Int? {
  claim if result is some(ticks) {
    0 <= ticks < spoke_count and has_wide_bit(@busy_spokes, (@now + ticks) % spoke_count)
  }

  claim every spoke in 0..spoke_count {
    if has_wide_bit(@busy_spokes, spoke) {
      result is some(ticks) and ticks <= ticks_between(@now, spoke)
    }
  }

  from = @now % spoke_count
  nearby = shifted_right(@busy_spokes[from / 64], from % 64)
  proof lowest_bit_from(@busy_spokes[from / 64], from % 64)
  if nearby != 0 { return lowest_bit64(nearby) }

  // The last pass comes back to the first word, for the spokes that are just behind the clock.
  for ahead in 1..=word_count {
    invariant every spoke in 0..spoke_count {
      if has_wide_bit(@busy_spokes, spoke) { ticks_between(@now, spoke) >= 64 * ahead - from % 64 }
    }

    word = @busy_spokes[(from / 64 + ahead) % word_count]
    proof lowest_bit_from(word, 0)
    if word != 0 { return 64 * ahead - from % 64 + lowest_bit64(word) }
  }

  none
}

// Starts a timer for a task that has none.
pub inline fn Timers.start(edit self, task: u32, ticks: Ticks) {
  proved require task < @deadlines.size, @deadlines[task] is none
  claim @now == old @now
  claim @deadlines == (old @deadlines).with_item_at(task, Ticks.of(@now + ticks))

  // A deadline that's past the clock's last tick never comes, so it needs no timer.
  deadline = @now.checked_add(ticks) else return
  if ticks >= spoke_count {
    @positions[task] = in_heap
    @heap.start(task, deadline)
    @deadlines = proof_only(@deadlines.with_item_at(task, deadline))
    return
  }

  spoke = deadline % spoke_count
  @positions[task] = Position(spoke)
  @spokes[spoke].push(edit @links, task, proof_only(spoke))
  set_wide_bit(edit @busy_spokes, spoke)
  @deadlines = proof_only(@deadlines.with_item_at(task, deadline))
}

// Removes a task's timer, if it has one.
pub inline fn Timers.stop(edit self, task: u32) {
  proved require task < @deadlines.size
  claim @now == old @now, @deadlines == (old @deadlines).with_item_at(task, none)

  position = replace(edit @positions[task], nowhere)
  if position < spoke_count {
    @spokes[position].remove(edit @links, task)
    flip_wide_bit_if(edit @busy_spokes, position, @spokes[position].is_empty())
  } else if position == in_heap {
    @heap.stop(task)
  }

  @deadlines = proof_only(@deadlines.with_item_at(task, none))
}

proof fn lowest_bit_from(word: u64, from: Int) {
  require 0 <= from < 64

  spec rest = word >> from
  claim if rest != 0 {
    from + rest.trailing_zeros() < 64 and has_bit(word, from + rest.trailing_zeros())
  }

  claim every n in 0..64 {
    if n >= from and has_bit(word, n) { rest != 0 and from + rest.trailing_zeros() <= n }
  }
}

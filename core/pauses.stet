// The tasks of a script that are pausing. Those that are due on one tick go on from the lowest
// number up.

import ./timer_heap { Ticks }
import ./timers { Timers }

// Tasks that are due are put in order by a bit for each, so only the words of bits need sorting.
pub type Pauses { timers: Timers, due_bits: List<u64>, due_words: List<u32> = [] }

pub fn Pauses.new(task_count: Size) -> Pauses {
  Pauses { timers: Timers(task_count), due_bits: List.filled(task_count.ceil_div(64), u64(0)) }
}

pub fn Pauses.start(edit self, task: u32, ticks: Ticks) {
  require @timers.can_start(task)

  @timers.start(task, ticks)
}

pub fn Pauses.next_end(self) -> Ticks? { @timers.first()?.deadline }

// Moves the clock, no further than `next_end`, and passes on each task whose pause ends then.
pub fn Pauses.advance_to(edit self, now: Ticks, on_end: fn(u32)) {
  require @timers.now <= now <= (@next_end() else now)

  @timers.set_clock(now)
  while @timers.first() is some(due) and due.deadline == now {
    @timers.stop(due.task)
    word = due.task / 64
    if @due_bits[word] == 0 { @due_words.push(word) }
    @due_bits[word] |= u64(1) << (due.task % 64)
  }

  @due_words.sort()
  for word in @due_words {
    var bits = replace(edit @due_bits[word], 0)
    while bits != 0 {
      on_end(64 * word + u32(bits.trailing_zeros()))
      bits &= bits - 1
    }
  }

  @due_words.clear()
}

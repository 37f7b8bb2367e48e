import random

test "timers are due by deadline and then by age, on the wheel or off it" (seed: u64) {
  var rng = random.new(seed), timers = Timers(40), started = List<Due>()
  for _ in 0..400 {
    var task = u32(rng.below(40))
    if rng.below(4) == 0 and timers.first() is some(first) {
      timers.set_clock(min(first.deadline, timers.now + rng.below(1500)))
      if timers.now == first.deadline { task = first.task }
    }

    timers.stop(task)
    started.retain(due => due.task != task)
    if rng.below(4) > 0 {
      ticks = match rng.below(4) {
        0 => 1 + rng.below(130)
        1 => 1 + rng.below(2 * spoke_count)
        else => spoke_count - 4 + rng.below(8)
      }

      timers.start(task, ticks)
      started.push(Due { deadline: timers.now + ticks, task })
    }

    expect timers.first() == started.sorted_by(due => due.deadline).first()
  }
}

test "a lone timer is found from anywhere on the wheel" {
  var timers = Timers(1)
  timers.set_clock(each(0, 1, 63, 64, 1000, 1023, 1024, Int.max_value() - 1100))
  for ticks in 0..=1100 {
    timers.start(0, ticks)
    expect timers.first() == Due { deadline: timers.now + ticks, task: 0 }
    timers.stop(0)
    expect timers.first() is none
  }
}

test "a timer in the heap goes before a later one on the wheel with the same deadline" {
  var timers = Timers(2)
  timers.start(1, spoke_count)
  timers.set_clock(1)
  timers.start(0, spoke_count - 1)
  expect timers.first() == Due { deadline: spoke_count, task: 1 }
}

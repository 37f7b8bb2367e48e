import random

test "timers are due by deadline and then by age, on the wheel or off it" (seed: u64) {
  var rng = random.new(seed), timers = Timers(40), started = List<Due>()
  for _ in 0..400 {
    var task = u32(rng.below(40))
    if rng.below(4) == 0 and timers.first() is some(first) {
      timers.set_clock(min(first.deadline, timers.now + rng.below(100)))
      if timers.now == first.deadline { task = first.task }
    }

    timers.stop(task)
    started.retain(due => due.task != task)
    if rng.below(4) > 0 {
      ticks = if rng.below(2) == 0 { 60 + rng.below(8) } else { 1 + rng.below(130) }
      timers.start(task, ticks)
      started.push(Due { deadline: timers.now + ticks, task })
    }

    expect timers.first() == started.sorted_by(due => due.deadline).first()
  }
}

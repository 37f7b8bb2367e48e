import random

test "the first timer is the earliest, and the first started among equals" (seed: u64) {
  var rng = random.new(seed), timers = TimerHeap(40), started = List<(u32, Ticks)>()
  for _ in 0..400 {
    // Sometimes it's the first timer that stops, as when it's due.
    var task = u32(rng.below(40))
    if rng.below(4) == 0 and timers.first() is some(first) { task = first.task }

    timers.stop(task)
    started.retain(((other, _)) => other != task)
    if rng.below(4) > 0 {
      deadline = Ticks(rng.below(20))
      timers.start(task, deadline)
      started.push((task, deadline))
    }

    by_deadline = started.sorted_by(((_, deadline)) => deadline)
    expect timers.first().map(timer => (timer.task, timer.deadline)) == by_deadline.first()
  }
}

import random

test "pauses end by time and then by task, however long and however many" (seed: u64) {
  var rng = random.new(seed), pauses = Pauses(200), idle = List.filled_by(200, task => u32(task))
  var expected = List<(Ticks, u32)>(), now: Ticks = 0
  for _ in 0..20 {
    for _ in 0..min(1 + rng.below(40), idle.size) {
      task = idle.swap_remove(rng.below(idle.size))
      ticks = rng.below(3) + [0, 63, 1023][rng.below(3)]
      pauses.start(task, ticks)
      expected.push((now + ticks, task))
    }

    expected.sort()
    expect pauses.next_end() == expected[0].0
    now = min(expected[0].0, now + rng.below(1300))
    var ended = List<(Ticks, u32)>()
    pauses.advance_to(now, task => ended.push((now, task)))
    expect ended == expected.filter(each => each.0 == now)
    expected.remove_range(0, ended.size)
    for (_, task) in ended { idle.push(task) }
  }
}

// Shares and changes to them, case by case.

import sim
import tasks
import ../mailboxes {
  Changed, Kernel, Kind, KindCounts, Limits, Mask, Message, Priority, Share, Task, Wakeup,
}
import ./helpers {
  cue, fader, go, kernel_with, level, queue, report, status, totals, wakeups, wing,
}

test "reports can't take the places that are kept for faders" {
  var kernel = kernel_with(capacity: 8, cue_reserve: 2, [Share { kind: fader, kept: 3 }])
  queue(edit kernel, [report(1), report(2), report(3)])
  expect kernel.send(0, report(4)) == :full
  queue(edit kernel, [level(1), level(2), level(3)])
  expect kernel.send(0, level(4)) == :full
  queue(edit kernel, [cue(1), cue(2)])
  expect kernel.send(0, cue(3)) == :full
  expect kernel.kind_counts(0, each(fader, status)) == KindCounts { queued: 3, peak: 3 }
  expect kernel.kind_counts(0, go) == KindCounts { queued: 0, peak: 0 }
}

test "a sender at its ceiling holds up nobody else, and its message can still be received" {
  var kernel = kernel_with(capacity: 3, cue_reserve: 0, [Share { kind: status, ceiling: 1 }])
  queue(edit kernel, [report(1)])
  expect kernel.send(0, report(2, priority: 9), :forever(0)) == :blocked
  queue(edit kernel, [level(1), level(2)])
  expect kernel.send(0, level(3), :forever(1)) == :blocked
  expect kernel.receive(0, Mask.of([fader])) == :message(level(1))
  expect wakeups(edit kernel) == [(1, :sent)]
  expect kernel.receive(0, Mask.all()) == :message(report(2, priority: 9))
  expect wakeups(edit kernel) == [(0, :sent)]
  expect totals(kernel) == (5, 2, 0, 3)
  expect kernel.kind_counts(0, status) == KindCounts { queued: 1, peak: 1 }
}

test "a ceiling holds back neither an update nor a cue" {
  var kernel = kernel_with(capacity: 4, cue_reserve: 0, [Share { kind: fader, ceiling: 1 }])
  queue(edit kernel, [level(7, 10)])
  expect kernel.send(0, level(7, 11)) == :replaced
  expect kernel.send(0, level(8), :forever(0)) == :blocked
  var replaced = List<Int>()
  sent = kernel.send_reporting(0, level(7, 0, 20), :no_wait, older => replaced.push(older.payload))
  expect sent == :replaced and replaced == [11]
  expect wakeups(edit kernel) == [(0, :sent)]
  queue(edit kernel, [Message { ..cue(1), kind: fader }])
  expect totals(kernel) == (5, 0, 2, 3)
  expect kernel.kind_counts(0, fader) == KindCounts { queued: 1, peak: 1 }
}

test "kept places that cues have taken go back to their kind, and an update needs none" {
  var kernel = kernel_with(capacity: 4, cue_reserve: 1, [Share { kind: fader, kept: 2 }])
  queue(edit kernel, [report(1, key: 5), cue(1), cue(2), cue(3)])
  expect kernel.send(0, report(2, priority: 3, key: 5)) == :replaced
  expect kernel.send(0, report(3, priority: 9), :forever(0)) == :blocked
  expect kernel.send(0, level(1), :forever(1)) == :blocked
  expect kernel.receive(0, Mask.of([go])) == :message(cue(1))
  expect wakeups(edit kernel) == [(1, :sent)]
  for payload in [2, 3] {
    expect kernel.receive(0, Mask.of([go])) == :message(cue(payload))
  }

  expect wakeups(edit kernel) == [] and kernel.counts(0).queued == 2
  queue(edit kernel, [level(2)])
  expect totals(kernel) == (7, 3, 1, 3)
}

test "a kind with a ceiling of 0 can still pass straight from sender to receiver" {
  var kernel = kernel_with(capacity: 4, cue_reserve: 0, [Share { kind: status, ceiling: 0 }])
  expect kernel.send(0, report(1)) == :full
  expect kernel.receive(0, Mask.of([status]), :forever(1)) == :blocked
  expect kernel.send(0, report(2)) == :handed_to(1)
  expect kernel.send(0, report(3), :forever(0)) == :blocked
  expect kernel.receive(0, Mask.all()) == :message(report(3))
  expect wakeups(edit kernel) == [(1, :received(report(2))), (0, :sent)]
  expect totals(kernel) == (2, 2, 0, 0)
  expect kernel.kind_counts(0, status) == KindCounts { queued: 0, peak: 0 }
}

test "all the routine places may be kept, which leaves none for another kind" {
  shares: List<Share> = [Share { kind: fader, kept: 4 }, Share { kind: status, kept: 2 }]
  var kernel = kernel_with(capacity: 8, cue_reserve: 2, shares)
  expect kernel.send(0, Message { kind: 3, priority: 0, payload: 0 }) == :full
}

test "a ceiling may be above the capacity, however far" {
  ceiling = each(100, 1 << 32, 1 << 56)
  var kernel = kernel_with(capacity: 8, cue_reserve: 2, [Share { kind: status, ceiling }])
  queue(edit kernel, List.filled(6, report(1)))
  expect kernel.send(0, report(1)) == :full
}

test "no kernel is made from bad shares" {
  sim.allow_panics(1)
  kept = each(3, 1 << 56)
  mistake = each(0..4)
  expect tasks.isolated(() => {
    shares: List<List<Share>> = match mistake {
      0 => [[Share { kind: fader, kept: 4 }, Share { kind: status, kept }]]
      1 => [[Share { kind: fader, kept, ceiling: 2 }]]
      2 => [[Share { kind: fader }, Share { kind: status }, Share { kind: fader }]]
      else => [[], [Share { kind: fader }]]  // There's no second mailbox.
    }

    _ = Kernel<Int>.new([Limits { capacity: 8, cue_reserve: 2 }], task_count: 3, blank: 0, shares)
  }) fails tasks.StopReport { reason: :panic, .. }
}

test "an update that replaces several versions lets in each sender that then has room" {
  shares: List<Share> = [Share { kind: status, ceiling: 0 }]
  var kernel = kernel_with(capacity: 3, cue_reserve: 0, shares, task_count: 3)
  queue(edit kernel, [level(7, 10, 9), level(7, 11, 8), level(7, 12, 7)])
  for task, message in [level(1, 0, 2), report(1, priority: 15), level(2, 0, 3)] {
    expect kernel.send(0, message, :forever(Task(task))) == :blocked
  }

  expect kernel.send(0, level(7, 13, 9)) == :replaced
  expect wakeups(edit kernel) == [(2, :sent), (0, :sent)]
  expect kernel.kind_counts(0, fader) == KindCounts { queued: 3, peak: 3 }
}

test "each mailbox has its own shares, and those past the end of the list have none" {
  shares: List<List<Share>> = [[], [Share { kind: status, ceiling: 0 }]]
  var kernel = Kernel<Int>.new([Limits { capacity: 1 }; 3], task_count: 0, blank: 0, shares)
  expect kernel.send(0, report(1)) == :queued and kernel.send(2, report(1)) == :queued
  expect kernel.send(1, report(1)) == :full
}

test "a running kernel can be given a ceiling, and have it taken away" {
  var kernel = kernel_with(capacity: 8, cue_reserve: 2)
  expect kernel.set_share(0, Share { kind: status, ceiling: 2 })
  queue(edit kernel, [report(1), report(2)])
  expect kernel.send(0, report(3)) == :full
  expect kernel.set_share(0, Share { kind: status })
  queue(edit kernel, [report(4)])
  expect kernel.kind_counts(0, status) == KindCounts { queued: 3, peak: 3 }
}

test "a ceiling can be lowered below the peak, which carries on" {
  var kernel = kernel_with(capacity: 8, cue_reserve: 0, [Share { kind: status, ceiling: 4 }])
  queue(edit kernel, [report(1), report(2), report(3)])
  for payload in [1, 2] {
    expect kernel.receive(0, Mask.all()) == :message(report(payload))
  }

  expect kernel.set_share(0, Share { kind: status, ceiling: 2 })
  queue(edit kernel, [report(4)])
  expect kernel.send(0, report(5)) == :full
  expect totals(kernel) == (4, 2, 0, 2)
  expect kernel.kind_counts(0, status) == KindCounts { queued: 2, peak: 3 }
}

test "raising a ceiling lets blocked senders in, in the usual order" {
  shares: List<Share> = [Share { kind: status, ceiling: 1 }]
  var kernel = kernel_with(capacity: 4, cue_reserve: 0, shares, task_count: 3)
  (a, b, c, d) = (report(1), report(2), report(3, priority: 3), report(4))
  queue(edit kernel, [a])
  for task, message in [b, c, d] {
    expect kernel.send(0, message, :forever(Task(task))) == :blocked
  }

  expect kernel.set_share(0, Share { kind: status, ceiling: 3 })
  expect wakeups(edit kernel) == [(1, :sent), (0, :sent)] and not kernel.is_running(2)
  expect totals(kernel) == (3, 0, 0, 3)
  for message in [c, a, b, d] { expect kernel.receive(0, Mask.all()) == :message(message) }
}

test "places can be kept in a mailbox that's in use" {
  var kernel = kernel_with(capacity: 8, cue_reserve: 2)
  queue(edit kernel, [report(1), report(2)])
  expect kernel.set_share(0, Share { kind: fader, kept: 3 })
  queue(edit kernel, [report(3)])
  expect kernel.send(0, report(4)) == :full
  queue(edit kernel, [level(1), level(2), level(3)])
  expect kernel.send(0, level(4)) == :full
  expect totals(kernel) == (6, 0, 0, 6)
}

test "keeping fewer places lets another kind's blocked sender in" {
  var kernel = kernel_with(capacity: 4, cue_reserve: 0, [Share { kind: fader, kept: 3 }])
  queue(edit kernel, [report(1)])
  expect kernel.send(0, report(2), :forever(0)) == :blocked
  expect kernel.set_share(0, Share { kind: fader, kept: 2 })
  expect wakeups(edit kernel) == [(0, :sent)]
  expect kernel.send(0, report(3)) == :full
  queue(edit kernel, [level(1), level(2)])
  expect totals(kernel) == (4, 0, 0, 4)
}

test "keeping too many places in all is refused, and a kind's old ones don't count" {
  var kernel = kernel_with(capacity: 8, cue_reserve: 2, [Share { kind: fader, kept: 4 }])
  expect not kernel.set_share(0, Share { kind: status, kept: each(3, 1 << 32, 1 << 56) })
  other = Message { kind: 3, priority: 0, payload: 0 }
  queue(edit kernel, [other])
  expect kernel.receive(0, Mask.all()) == :message(other)
  expect kernel.set_share(0, Share { kind: fader, kept: 6 })
  expect kernel.send(0, report(1)) == :full
}

test "a ceiling below what's queued is refused, until enough has been received" {
  var kernel = kernel_with(capacity: 8, cue_reserve: 0, [Share { kind: status, ceiling: 4 }])
  queue(edit kernel, [report(1), report(2), report(3)])
  expect not kernel.set_share(0, Share { kind: status, ceiling: 2 })
  queue(edit kernel, [report(4)])
  expect kernel.send(0, report(5)) == :full
  for payload in [1, 2] {
    expect kernel.receive(0, Mask.all()) == :message(report(payload))
  }

  expect kernel.set_share(0, Share { kind: status, ceiling: 2 })
  expect kernel.send(0, report(6)) == :full
}

test "places that another kind is filling can't be kept, until enough has been received" {
  var kernel = kernel_with(capacity: 8, cue_reserve: 2)
  queue(edit kernel, [report(1), report(2), report(3), report(4), level(1)])
  expect not kernel.set_share(0, Share { kind: fader, kept: 3 })
  expect kernel.receive(0, Mask.of([status])) == :message(report(1))
  expect kernel.set_share(0, Share { kind: fader, kept: 3 })
  expect kernel.send(0, report(5)) == :full
  queue(edit kernel, [level(2), level(3)])
}

test "cues and blocked senders don't get a change refused" {
  var kernel = kernel_with(capacity: 3, cue_reserve: 1)
  queue(edit kernel, [cue(1), cue(2), Message { ..cue(3), kind: status }])
  expect kernel.send(0, report(1, priority: 9), :forever(0)) == :blocked
  expect kernel.send(0, level(1), :forever(1)) == :blocked
  expect kernel.set_share(0, Share { kind: status, ceiling: 0 })
  expect kernel.set_share(0, Share { kind: fader, kept: 2 })
  expect wakeups(edit kernel) == []
  expect kernel.receive(0, Mask.all()) == :message(cue(1))
  expect wakeups(edit kernel) == [(1, :sent)]
}

test "an unknown mailbox, or a change that keeps more than its ceiling, is a mistake" {
  sim.allow_panics(1)
  (mailbox, kept) = each((u32(1), 2), (u32(0), 3))
  expect tasks.isolated(() => {
    var kernel = kernel_with(capacity: 8, cue_reserve: 2)
    _ = kernel.set_share(mailbox, Share { kind: fader, kept, ceiling: 2 })
  }) fails tasks.StopReport { reason: :panic, .. }
}

// Four places are kept for faders, and reports have filled the rest and blocked four tasks.
fn kernel_with_blocked_reports() -> Kernel<Int> {
  var kernel = kernel_with(capacity: 8, cue_reserve: 2, [Share { kind: fader, kept: 4 }])
  queue(edit kernel, [report(1), report(2)])
  for task in 0..4 {
    expect kernel.send(0, report(3 + task), :forever(Task(task))) == :blocked
  }

  kernel
}

test "kept places can be moved to another kind, and no blocked sender gets them" {
  var kernel = kernel_with_blocked_reports()
  shares: List<Share> = [Share { kind: fader }, Share { kind: wing, kept: 4 }]
  expect kernel.set_shares(0, each(shares, shares.reversed())) == :made
  expect wakeups(edit kernel) == []
  expect kernel.send(0, level(1)) == :full
  queue(edit kernel, List.filled(4, Message { kind: wing, priority: 0, payload: 0 }))
  expect totals(kernel) == (6, 0, 0, 6)
}

test "a blocked sender gets just the place that no kind keeps after a change" {
  var kernel = kernel_with_blocked_reports()
  expect kernel.set_shares(0, [Share { kind: fader, kept: 1 }, Share { kind: wing, kept: 2 }])
    == :made
  expect wakeups(edit kernel) == [(0, :sent)] and not kernel.is_running(each(1, 2, 3))
  expect totals(kernel) == (3, 0, 0, 3)
}

test "a move that's refused leaves the old places kept" {
  var kernel = kernel_with_blocked_reports()
  expect kernel.set_shares(0, [Share { kind: fader }, Share { kind: wing, kept: 5 }]) == :crowded
  expect wakeups(edit kernel) == []
  queue(edit kernel, [level(1), level(2), level(3), level(4)])
  expect totals(kernel) == (6, 0, 0, 6)
}

test "a refusal gives the first reason that applies" {
  var kernel = kernel_with(capacity: 128, cue_reserve: 8)
  queue(edit kernel, List.filled_by(10, n => report(n)))
  low = Share { kind: status, ceiling: 4 }
  expect kernel.set_shares(0, [Share { kind: fader, kept: 121 }, low]) == :too_many_kept
  expect kernel.set_shares(0, [Share { kind: fader, kept: 111 }, low]) == :over_ceiling
  expect kernel.set_shares(0, [Share { kind: fader, kept: 111 }]) == :crowded
  expect kernel.set_shares(0, []) == :made
  enough = Share { kind: status, ceiling: 10 }
  expect kernel.set_shares(0, [Share { kind: fader, kept: 110 }, enough]) == :made
  expect totals(kernel) == (10, 0, 0, 10)
}

test "one share gets the same answer from either call" {
  is_single = each(true, false)
  var kernel = kernel_with(capacity: 8, cue_reserve: 2, task_count: 8)
  queue(edit kernel, [report(1), report(2), report(3)])
  for (share, answer) in [
    (Share { kind: fader, kept: 7 }, Changed.too_many_kept),
    (Share { kind: status, ceiling: 2 }, Changed.over_ceiling),
    (Share { kind: fader, kept: 4 }, Changed.crowded),
    (Share { kind: fader, kept: 3 }, Changed.made),
  ] {
    if is_single {
      expect kernel.set_share(0, share) == (answer is :made)
    } else {
      expect kernel.set_shares(0, [share]) == answer
    }
  }

  expect kernel.send(0, report(4)) == :full
  expect totals(kernel) == (3, 0, 0, 3)
}

test "taking two ceilings away lets senders in by urgency and age, and stops their timers" {
  shares: List<Share> = [Share { kind: status, ceiling: 0 }, Share { kind: wing, ceiling: 0 }]
  var kernel = kernel_with(capacity: 3, cue_reserve: 0, shares, task_count: 8)
  for task, (kind, priority) in [(status, 0), (wing, 5), (status, 5), (wing, 0)] {
    message = Message { kind, priority: Priority(priority), payload: 0 }
    expect kernel.send(0, message, :up_to(Task(task), 10)) == :blocked
  }

  kernel.advance_to(4)
  expect kernel.set_shares(0, [Share { kind: status }, Share { kind: wing }]) == :made
  for task in [Task(1), 2, 0] {
    expect kernel.next_woken() == Wakeup<Int> { task, outcome: :sent, waited: 4 }
  }

  expect kernel.next_woken() is none
  kernel.advance_to(20)
  expect kernel.next_woken() == Wakeup<Int> { task: 3, outcome: :timed_out, waited: 10 }
  expect kernel.next_woken() is none
  expect totals(kernel) == (3, 0, 0, 3)
}

test "every kind can be named at once, with any numbers" {
  var kernel = kernel_with(capacity: 32)
  huge = List.filled_by(32, kind => Share { kind: Kind(kind), kept: 1 << 56 })
  expect kernel.set_shares(0, huge) == :too_many_kept
  expect kernel.set_shares(0, huge.map(share => Share { ..share, kept: 1, ceiling: 1 << 56 }))
    == :made
  for kind in 0..32 {
    message = Message { kind: Kind(kind), priority: 0, payload: 0 }
    expect kernel.send(0, message) == :queued and kernel.send(0, message) == :full
  }
}

test "an unknown mailbox, or two shares for one kind, is a mistake even in a hopeless change" {
  sim.allow_panics(1)
  (mailbox, last) = each((u32(1), wing), (u32(0), fader))
  kept = each(0, 99)
  expect tasks.isolated(() => {
    var kernel = kernel_with(capacity: 8, cue_reserve: 2)
    shares = [Share { kind: fader, kept }, Share { kind: status }, Share { kind: last }]
    _ = kernel.set_shares(mailbox, shares)
  }) fails tasks.StopReport { reason: :panic, .. }
}

import ./tests/helpers {
  cue, fader, go, kernel_with, level, receive_all, report, status, totals, wakeups,
}

const desk: Mailbox = 0

fn drain(edit kernel: Kernel<Int>, mask: Mask = Mask.all()) -> List<Int> {
  receive_all(edit kernel, mask).map(message => message.payload)
}

test "a cue overtakes reports, unless the receiver asks only for reports" {
  var kernel = kernel_with(capacity: 4)
  for message in [report(1), cue(2), report(3), cue(4)] { _ = kernel.send(desk, message) }
  expect kernel.receive(desk, Mask.of([fader])) == :empty
  expect kernel.receive(desk, Mask.of([status])) == :message(report(1))
  expect drain(edit kernel) == [2, 4, 3]
}

test "routine traffic stops at the reserve, and cues fill it" {
  var kernel = kernel_with(capacity: 3, cue_reserve: 2)
  expect kernel.send(desk, report(1)) == :queued
  expect kernel.send(desk, Message { ..report(2), priority: lowest_cue - 1 }) == :full
  expect kernel.send(desk, cue(3)) == :queued and kernel.send(desk, cue(4)) == :queued
  expect kernel.send(desk, cue(5)) == :full
  expect kernel.counts(desk) == Counts { accepted: 3, queued: 3, routine: 1 }
}

test "cues use the reserve first, and then any other room" {
  var kernel = kernel_with(capacity: 3, cue_reserve: 1)
  expect kernel.send(desk, cue(1)) == :queued and kernel.send(desk, cue(2)) == :queued
  expect kernel.send(desk, report(3)) == :queued and kernel.send(desk, report(4)) == :full
}

test "a kernel with more slots than can be numbered is refused" {
  half = Limits { capacity: 1 << 31 }
  expect Kernel<Int>.new([half, half], task_count: 0, blank: 0) fails TooLarge {}
}

test "a new fader value takes the old one's place, even in a full mailbox" {
  var kernel = kernel_with(capacity: 2)
  expect kernel.send(desk, level(1, 10)) == :queued and kernel.send(desk, level(2, 20)) == :queued
  expect kernel.send(desk, level(1, 11)) == :replaced and kernel.send(desk, level(3, 30)) == :full
  expect drain(edit kernel) == [11, 20]
  expect kernel.counts(desk) == Counts { accepted: 3, received: 2, replaced: 1 }
}

test "a message with no key, or of another kind, is never overwritten" {
  var kernel = kernel_with(capacity: 4)
  unmarked = Message { ..level(0, 1), key: none }
  for message in [unmarked, level(0, 2), Message { ..level(0, 3), kind: status }, unmarked] {
    expect kernel.send(desk, message) == :queued
  }

  expect drain(edit kernel) == [1, 2, 3, 1]
}

test "a routine update leaves an urgent version alone, and can't have its room" {
  var kernel = kernel_with(capacity: 2, cue_reserve: 1)
  _ = kernel.send(desk, level(1, 10, lowest_cue))
  _ = kernel.send(desk, report(5))
  expect kernel.send(desk, level(1, 11)) == :full
  expect drain(edit kernel, Mask.of([status])) == [5]
  expect kernel.send(desk, level(1, 11)) == :queued
  expect drain(edit kernel) == [10, 11]
}

test "an urgent update replaces every less urgent version, and says which" {
  var kernel = kernel_with(capacity: 3), replaced = List<Int>()
  for message in [level(1, 10, 8), level(1, 11, 4), cue(1)] { _ = kernel.send(desk, message) }
  sent = kernel.send_reporting(
    desk,
    level(1, 12, lowest_cue),
    :no_wait,
    older => replaced.push(older.payload),
  )
  expect sent == :replaced and replaced == [11, 10]
  expect drain(edit kernel) == [1, 12]
}

test "the longest sleeper that matches gets a message directly, though the mailbox is full" {
  var kernel = kernel_with(capacity: 1)
  _ = kernel.send(desk, report(1))
  expect kernel.receive(desk, Mask.of([fader]), :forever(0)) == :blocked
  expect kernel.receive(desk, Mask.of([go]), :forever(2)) == :blocked
  expect kernel.receive(desk, Mask.of([go, fader]), :forever(1)) == :blocked
  expect kernel.send(desk, cue(2)) == :handed_to(2) and kernel.send(desk, cue(3)) == :handed_to(1)
  expect kernel.send(desk, cue(4)) == :full
  expect not kernel.is_running(2)
  expect wakeups(edit kernel) == [(2, :received(cue(2))), (1, :received(cue(3)))]
  expect kernel.is_running(2) and not kernel.is_running(0)
  expect kernel.counts(desk) == Counts { accepted: 3, received: 2, queued: 1, routine: 1 }
}

test "sleepers keep their order when there are more of them than seats" {
  var kernel = kernel_with(capacity: 0, task_count: 20)
  for task in 0..19 {
    _ = kernel.receive(
      desk,
      Mask.of([if task % 6 == 5 { go } else { status }]),
      :forever(Task(task)),
    )
  }

  expect kernel.cancel(2) and kernel.cancel(12)
  _ = kernel.receive(desk, Mask.all(), :forever(19))
  for task in [Task(5), 11, 17, 19] { expect kernel.send(desk, cue(1)) == :handed_to(task) }
  expect kernel.send(desk, cue(1)) == :full
  for task in [Task(0), 1, 3, 4, 6, 7, 8, 9, 10, 13, 14, 15, 16, 18] {
    expect kernel.send(desk, report(1)) == :handed_to(task)
  }

  expect kernel.send(desk, report(1)) == :full
}

test "a sleeper is found for the first and last kind of each group of eight" {
  var kernel = kernel_with(capacity: 1, task_count: 8)
  kinds: List<Kind> = [0, 7, 8, 15, 16, 23, 24, 31]
  for task, kind in kinds {
    expect kernel.receive(desk, Mask.of([kind]), :forever(Task(task))) == :blocked
  }

  expect kernel.send(desk, Message { ..report(0), kind: 9 }) == :queued
  for task, kind in reverse kinds {
    expect kernel.send(desk, Message { ..report(0), kind }) == :handed_to(Task(task))
  }

  expect totals(kernel) == (9, 8, 0, 1)
}

test "a value that's been handed over isn't replaced, even before its task runs" {
  var kernel = kernel_with(capacity: 1)
  _ = kernel.receive(desk, Mask.all(), :forever(0))
  expect kernel.send(desk, level(1, 10)) == :handed_to(0)
  expect kernel.send(desk, level(1, 11)) == :queued
  expect wakeups(edit kernel) == [(0, :received(level(1, 10)))] and drain(edit kernel) == [11]
}

test "a payload that's too large for an interrupt handler is still handed over whole" {
  var kernel = Kernel.new([Limits { capacity: 8 }], task_count: 3, blank: [u8(0); 512])
  var message = Message { kind: go, priority: 0, payload: [u8(0); 512] }
  for at, edit byte in message.payload { byte = u8(at % 256) }

  expect kernel.receive(desk, Mask.all(), :up_to(1, 50)) is :blocked
  kernel.advance_to(3)
  expect kernel.send(desk, message) == :handed_to(1)
  expect kernel.next_woken() == Wakeup { task: 1, outcome: :received(message), waited: 3 }
  expect kernel.next_woken() is none
}

test "freed room goes to the most urgent blocked sender that may use it" {
  var kernel = kernel_with(capacity: 2, cue_reserve: 1)
  for message in [report(1), cue(2)] { _ = kernel.send(desk, message) }
  expect kernel.send(desk, report(3), :forever(0)) == :blocked
  expect kernel.send(desk, cue(4), :forever(1)) == :blocked
  expect kernel.receive(desk, Mask.all()) == :message(cue(2))
  expect wakeups(edit kernel) == [(1, :sent)]
  expect kernel.receive(desk, Mask.all()) == :message(cue(4))
  expect wakeups(edit kernel) == []  // Only the reserve is free.
  expect kernel.receive(desk, Mask.all()) == :message(report(1))
  expect wakeups(edit kernel) == [(0, :sent)] and drain(edit kernel) == [3]
}

test "a blocked sender's cue is received before the reports that fill the mailbox" {
  var kernel = kernel_with(capacity: 1)
  _ = kernel.send(desk, report(1))
  expect kernel.send(desk, cue(2), :forever(0)) == :blocked
  expect kernel.receive(desk, Mask.all()) == :message(cue(2))
  expect wakeups(edit kernel) == [(0, :sent)] and drain(edit kernel) == [1]
}

test "a mailbox with no capacity is a meeting point, even with every task blocked on it" {
  var kernel = kernel_with(capacity: 0)
  for task in 0..4 {
    expect kernel.send(desk, cue(task), :forever(Task(task))) == :blocked
  }

  expect kernel.counts(desk) == Counts {}
  expect drain(edit kernel) == [0, 1, 2, 3]
  expect kernel.counts(desk) == Counts { accepted: 4, received: 4 }
}

test "a blocked fader value gives its turn to a newer one, but not to one that's refused" {
  var kernel = kernel_with(capacity: 0)
  _ = kernel.send(desk, level(1, 10), :forever(0))
  _ = kernel.send(desk, level(2, 20), :forever(1))
  expect kernel.send(desk, level(1, 11)) == :full and wakeups(edit kernel) == []
  expect kernel.send(desk, level(1, 12), :forever(2)) == :blocked
  expect wakeups(edit kernel) == [(0, :superseded)]
  expect drain(edit kernel) == [12, 20] and wakeups(edit kernel) == [(2, :sent), (1, :sent)]
}

test "an urgent value that has to wait supersedes each blocked version, from the least urgent up" {
  var kernel = kernel_with(capacity: 0, task_count: 8)
  expect kernel.send(desk, level(7, 10, priority: 8), :forever(0)) == :blocked
  expect kernel.send(desk, level(7, 11, priority: 4), :forever(1)) == :blocked
  expect wakeups(edit kernel) == []
  expect kernel.send(desk, level(7, 12, priority: 9), :forever(2)) == :blocked
  expect wakeups(edit kernel) == [(1, :superseded), (0, :superseded)]
  expect kernel.receive(desk, Mask.all()) == :message(level(7, 12, priority: 9))
  expect wakeups(edit kernel) == [(2, :sent)]
  expect kernel.receive(desk, Mask.all()) == :empty
  expect totals(kernel) == (1, 1, 0, 0)
}

test "an update reports the queued version that it replaces, and not a blocked one" {
  var kernel = kernel_with(capacity: 1, task_count: 8), replaced = List<Message<Int>>()
  expect kernel.send(desk, level(7, 10)) == :queued
  expect kernel.send(desk, level(7, 11, priority: 4), :forever(0)) == :blocked
  sent = kernel.send_reporting(desk, level(7, 12), :no_wait, older => replaced.push(older))
  expect sent == :replaced and replaced == [level(7, 10)]
  expect wakeups(edit kernel) == [(0, :superseded)]
  expect drain(edit kernel) == [12]
  expect totals(kernel) == (2, 1, 1, 0)
}

test "if the value that took over from a blocked one times out, neither arrives" {
  var kernel = kernel_with(capacity: 1)
  _ = kernel.send(desk, report(1))
  expect kernel.send(desk, level(1, 10), :forever(0)) == :blocked
  expect kernel.send(desk, level(1, 11), :up_to(1, 1)) == :blocked
  kernel.advance_to(1)
  expect wakeups(edit kernel) == [(0, :superseded), (1, :timed_out)]
  expect drain(edit kernel) == [1]
}

test "the sender of the newest value sends it again after a timeout, and it then arrives" {
  var kernel = kernel_with(capacity: 1, task_count: 3)
  _ = kernel.send(desk, report(1))
  expect kernel.send(desk, level(7, 10), :forever(0)) == :blocked
  expect kernel.send(desk, level(7, 11), :up_to(1, 1)) == :blocked
  kernel.advance_to(1)
  expect kernel.next_woken() == Wakeup<Int> { task: 0, outcome: :superseded, waited: 0 }
  expect kernel.next_woken() == Wakeup<Int> { task: 1, outcome: :timed_out, waited: 1 }

  expect kernel.send(desk, level(7, 11), :forever(1)) == :blocked
  expect kernel.receive(desk, Mask.all()) == :message(level(7, 11))
  expect wakeups(edit kernel) == [(1, :sent)]
  expect kernel.counts(desk) == Counts { accepted: 2, received: 1, queued: 1, routine: 1 }
}

test "an update that becomes a cue leaves its routine room to a blocked sender" {
  var kernel = kernel_with(capacity: 2, cue_reserve: 1)
  _ = kernel.send(desk, level(1, 10))
  expect kernel.send(desk, report(5), :forever(0)) == :blocked
  expect kernel.send(desk, level(1, 11, lowest_cue)) == :replaced
  expect wakeups(edit kernel) == [(0, :sent)] and drain(edit kernel) == [11, 5]
}

test "a sender that times out takes its message back" {
  var kernel = kernel_with(capacity: 1)
  _ = kernel.send(desk, report(1))
  expect kernel.send(desk, cue(2), :up_to(0, 0)) == :full
  expect kernel.send(desk, cue(2), :up_to(0, 5)) == :blocked and kernel.next_deadline() == 5
  kernel.advance_to(4)
  expect kernel.next_woken() is none
  kernel.advance_to(5)
  expect kernel.next_woken() == Wakeup<Int> { task: 0, outcome: :timed_out, waited: 5 }
  expect drain(edit kernel) == [1] and kernel.counts(desk).accepted == 1
}

test "a wait that ends early says how long it took, and doesn't time out later" {
  var kernel = kernel_with(capacity: 1)
  kernel.advance_to(100)
  _ = kernel.receive(desk, Mask.all(), :up_to(0, 10))
  kernel.advance_to(103)
  _ = kernel.send(desk, cue(1))
  kernel.advance_to(200)
  expect kernel.next_woken() == Wakeup { task: 0, outcome: :received(cue(1)), waited: 3 }
  expect kernel.next_woken() is none and kernel.next_deadline() is none
}

test "one jump of the clock times waits out by deadline, and then by age" {
  var kernel = kernel_with(capacity: 0)
  for wait in [Wait.up_to(0, 9), :up_to(3, 4), :up_to(1, 4), :forever(2)] {
    _ = kernel.receive(desk, Mask.all(), wait)
  }

  kernel.advance_to(1000)
  expect wakeups(edit kernel) == [(3, :timed_out), (1, :timed_out), (0, :timed_out)]
}

test "long and short waits time out in order, as the clock passes the end of the wheel" {
  var kernel = kernel_with(capacity: 1, task_count: 8)
  for task, (now, ticks) in [(1000, 1024), (1001, 1023), (1001, 23)] {
    kernel.advance_to(now)
    expect kernel.receive(desk, Mask.all(), :up_to(Task(task), ticks)) == :blocked
  }

  expect kernel.next_deadline() == 1024
  kernel.advance_to(3000)
  for (task, waited) in [(Task(2), 23), (0, 1024), (1, 1023)] {
    expect kernel.next_woken() == Wakeup<Int> { task, outcome: :timed_out, waited }
  }

  expect kernel.next_woken() is none and kernel.next_deadline() is none
}

test "a deadline on the clock's last tick comes, and one past it doesn't" {
  var kernel = kernel_with(capacity: 0)
  kernel.advance_to(1)
  _ = kernel.receive(desk, Mask.all(), :up_to(0, Int.max_value()))
  _ = kernel.receive(desk, Mask.all(), :up_to(1, Int.max_value() - 1))
  kernel.advance_to(Int.max_value())
  expect wakeups(edit kernel) == [(1, :timed_out)]
}

test "canceling ends a wait, but doesn't take back a message that was handed over" {
  var kernel = kernel_with(capacity: 0)
  _ = kernel.send(desk, report(1), :up_to(0, 5))
  _ = kernel.receive(desk, Mask.of([go]), :forever(1))
  _ = kernel.send(desk, cue(2))
  expect kernel.cancel(0) and not kernel.cancel(1) and not kernel.cancel(2)
  expect wakeups(edit kernel) == [(1, :received(cue(2))), (0, :canceled)]
  expect drain(edit kernel) == [] and kernel.next_deadline() is none
}

test "a kind's counts leave out cues, and messages that are handed over or blocked" {
  var kernel = kernel_with(capacity: 3)
  _ = kernel.receive(desk, Mask.all(), :forever(0))
  expect kernel.send(desk, level(1, 10)) == :handed_to(0)
  for message in [level(2, 20), level(3, 30, lowest_cue), report(1)] {
    expect kernel.send(desk, message) == :queued
  }

  expect kernel.send(desk, level(4, 40), :forever(1)) == :blocked
  expect kernel.kind_counts(desk, fader) == KindCounts { queued: 1, peak: 1 }
  expect drain(edit kernel, Mask.of([status])) == [1]
  expect kernel.kind_counts(desk, fader) == KindCounts { queued: 2, peak: 2 }
  expect kernel.kind_counts(desk, status) == KindCounts { queued: 0, peak: 1 }
  expect kernel.kind_counts(desk, 31) == KindCounts {}
}

test "an update doesn't raise its kind's peak" {
  var kernel = kernel_with(capacity: 3)
  for priority in [Priority(4), 4, 8] { _ = kernel.send(desk, level(1, 10, priority)) }
  expect kernel.kind_counts(desk, fader) == KindCounts { queued: 1, peak: 1 }
}

test "blocked senders of different kinds get room by urgency, and then by age" {
  var kernel = kernel_with(capacity: 4)
  for payload in 0..4 { _ = kernel.send(desk, cue(payload)) }
  for task, (kind, priority) in [(31, 3), (1, 3), (31, 5), (7, 3)] {
    message = Message { kind: Kind(kind), priority: Priority(priority), payload: 0 }
    expect kernel.send(desk, message, :forever(Task(task))) == :blocked
  }

  expect drain(edit kernel, Mask.of([go])) == [0, 1, 2, 3]
  expect wakeups(edit kernel) == [(2, :sent), (0, :sent), (1, :sent), (3, :sent)]
}

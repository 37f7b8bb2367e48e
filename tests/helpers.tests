// Kernels and messages for the tests that go case by case. Each kernel has just mailbox 0.

import ../mailboxes {
  Counts, Kernel, Kind, Limits, Mask, Message, Outcome, Priority, Share, Task, lowest_cue,
}

pub const go: Kind = 0
pub const fader: Kind = 1
pub const status: Kind = 2
pub const wing: Kind = 3

pub fn kernel_with(
  capacity: Size,
  cue_reserve: Size = 0,
  shares: List<Share> = [],
  task_count: Size = 4,
) -> Kernel<Int> {
  Kernel.new([Limits { capacity, cue_reserve }], task_count, blank: 0, shares: [shares])
}

pub fn cue(payload: Int, priority: Priority = lowest_cue) -> Message<Int> {
  Message { kind: go, priority, payload }
}

// A value for the fader with this number.
pub fn level(number: u32, payload: Int = 0, priority: Priority = 8) -> Message<Int> {
  Message { kind: fader, priority, payload, key: number }
}

pub fn report(payload: Int, priority: Priority = 0, key: u32? = none) -> Message<Int> {
  Message { kind: status, priority, payload, key }
}

pub fn queue(edit kernel: Kernel<Int>, messages: [Message<Int>]) {
  for message in messages { expect kernel.send(0, message) == :queued }
}

pub fn receive_all(edit kernel: Kernel<Int>, mask: Mask = Mask.all()) -> List<Message<Int>> {
  var messages = List<Message<Int>>()
  while kernel.receive(0, mask) is :message(message) { messages.push(message) }
  messages
}

// Returns all that a receiver would get, in order. It works on a copy of the kernel.
pub fn contents(take kernel: Kernel<Int>) -> List<Message<Int>> { receive_all(edit kernel) }

pub fn wakeups(edit kernel: Kernel<Int>) -> List<(Task, Outcome<Int>)> {
  var woken = List<(Task, Outcome<Int>)>()
  while kernel.next_woken() is some(wakeup) { woken.push((wakeup.task, wakeup.outcome)) }
  woken
}

pub fn totals(kernel: Kernel<Int>) -> (Int, Int, Int, Int) {
  Counts { accepted, received, replaced, queued, .. } = kernel.counts(0)
  (accepted, received, replaced, queued)
}

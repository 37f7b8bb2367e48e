const desk: Mailbox = 0

const go: Kind = 0
const fader: Kind = 1
const status: Kind = 2

fn kernel_with(capacity: Size, cue_reserve: Size = 0) -> Kernel<Int> {
  Kernel.new([Limits { capacity, cue_reserve }], blank: 0)
}

fn cue(payload: Int) -> Message<Int> { Message { kind: go, priority: lowest_cue, payload } }
fn report(payload: Int) -> Message<Int> { Message { kind: status, priority: 0, payload } }

fn drain(edit kernel: Kernel<Int>, mask: Mask = Mask.all()) -> List<Int> {
  var payloads = List<Int>()
  while kernel.receive(desk, mask) is :message(message) { payloads.push(message.payload) }
  payloads
}

test "a cue overtakes reports, unless the receiver asks only for reports" {
  var kernel = kernel_with(capacity: 4)
  for message in [report(1), cue(2), report(3), cue(4)] { _ = kernel.send(desk, message) }
  expect kernel.receive(desk, Mask.of([fader])) == :empty
  expect kernel.receive(desk, Mask.of([status])) == :message(report(1))
  expect drain(edit kernel) == [2, 4, 3]
}

test "routine traffic stops at the reserve, and cues fill it" {
  var kernel = kernel_with(capacity: 3, cue_reserve: 2)
  expect kernel.send(desk, report(1)) == :queued
  expect kernel.send(desk, Message { ..report(2), priority: lowest_cue - 1 }) == :full
  expect kernel.send(desk, cue(3)) == :queued and kernel.send(desk, cue(4)) == :queued
  expect kernel.send(desk, cue(5)) == :full
  expect kernel.counts(desk) == Counts { accepted: 3, queued: 3, routine: 1 }
}

test "cues use the reserve first, and then any other room" {
  var kernel = kernel_with(capacity: 3, cue_reserve: 1)
  expect kernel.send(desk, cue(1)) == :queued and kernel.send(desk, cue(2)) == :queued
  expect kernel.send(desk, report(3)) == :queued and kernel.send(desk, report(4)) == :full
}

test "a kernel with more slots than can be numbered is refused" {
  half = Limits { capacity: 1 << 31 }
  expect Kernel<Int>.new([half, half], blank: 0) fails TooLarge {}
}

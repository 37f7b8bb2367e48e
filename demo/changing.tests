// Tries README.md's way to change shares during a show.

fn report(payload: Int) -> Message<Int> { Message { kind: status, priority: 0, payload } }

fn kernel_with(limits: Limits, messages: [Message<Int>]) -> Kernel<Int> {
  var kernel = Kernel<Int>.new([limits], task_count: 4, blank: 0)
  for message in messages { expect kernel.send(0, message) == :queued }
  kernel
}

// Returns all that a receiver would get from a copy of a kernel, in order.
fn drained(take kernel: Kernel<Int>) -> List<Message<Int>> {
  var messages = List<Message<Int>>()
  while kernel.receive(0, Mask.all()) is :message(message) { messages.push(message) }
  messages
}

test "lowering a ceiling passes on a cue and then the oldest reports" {
  reports = List.filled_by(6, n => report(n))
  cue = Message { kind: status, priority: 20, payload: 6 }
  var kernel = kernel_with(Limits { capacity: 8, cue_reserve: 2 }, reports + [cue])
  var handled = List<Message<Int>>()
  change_share(edit kernel, Share { kind: status, ceiling: 4 }, message => handled.push(message))
  expect handled == [cue, report(0), report(1)]
  expect drained(kernel) == reports[2..]
  expect kernel.send(0, report(7)) == :full
}

// Tries README.md's way to change shares during a show.

import mailboxes { Counts, Priority, Task, Wait }
import random

fn report(payload: Int) -> Message<Int> { Message { kind: status, priority: 0, payload } }

fn kernel_with(limits: Limits, messages: [Message<Int>]) -> Kernel<Int> {
  var kernel = Kernel<Int>.new([limits], task_count: 4, blank: 0)
  for message in messages { expect kernel.send(0, message) == :queued }
  kernel
}

// Returns all that a receiver would get from a copy of a kernel, in order.
fn drained(take kernel: Kernel<Int>) -> List<Message<Int>> {
  var messages = List<Message<Int>>()
  while kernel.receive(0, Mask.all()) is :message(message) { messages.push(message) }
  messages
}

test "lowering a ceiling passes on a cue and then the oldest reports" {
  reports = List.filled_by(6, n => report(n))
  cue = Message { kind: status, priority: 20, payload: 6 }
  var kernel = kernel_with(Limits { capacity: 8, cue_reserve: 2 }, reports + [cue])
  var handled = List<Message<Int>>()
  change_share(edit kernel, Share { kind: status, ceiling: 4 }, message => handled.push(message))
  expect handled == [cue, report(0), report(1)]
  expect drained(kernel) == reports[2..]
  expect kernel.send(0, report(7)) == :full
}

const small = Limits { capacity: 8, cue_reserve: 2 }

// Queues cues and routine messages of three kinds, until some senders may be blocked.
fn draw_kernel(edit rng: random.Rng) -> Kernel<Int> {
  var kernel = kernel_with(small, [])
  for payload in 0..rng.below(16) {
    task = Task(rng.below(4))
    wait: Wait = if kernel.is_running(task) { :forever(task) } else { :no_wait }
    message = Message { kind: Kind(rng.below(3)), priority: Priority(rng.below(20)), payload }
    _ = kernel.send(0, message, wait)
  }

  kernel
}

fn payloads_of(messages: [Message<Int>]) -> List<Int> {
  messages.map(each => each.payload).sorted()
}

test "every message is either handled once or left in the mailbox" (seed: u64) {
  var rng = random.new(seed)
  var kernel = draw_kernel(edit rng), handled = List<Message<Int>>()
  before = drained(kernel)
  share = Share { kind: status, ceiling: rng.below(4) }
  change_share(edit kernel, share, message => handled.push(message))
  expect payloads_of(handled + drained(kernel)) == payloads_of(before)
}

test "keeping too many places stops at once" {
  var kernel =
    kernel_with(Limits { capacity: 128, cue_reserve: 8 }, List.filled_by(10, n => report(n)))
  change_share(edit kernel, Share { kind: fader, kept: 121 }, _ => panic("it took a message"))
  expect kernel.counts(0) == Counts { accepted: 10, queued: 10, routine: 10 }
}

test "any change ends, and takes messages only if an empty mailbox would allow it" (seed: u64) {
  var rng = random.new(seed)
  var kernel = draw_kernel(edit rng)
  share = Share { kind: Kind(rng.below(3)), kept: rng.below(9) }
  is_possible = small.allows([share])
  change_share(edit kernel, share, _ => { expect is_possible })
  expect kernel.set_share(0, share) == is_possible
}

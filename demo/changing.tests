// Tries README.md's way to change shares during a show.

import mailboxes { Counts, Priority, Task, Wait }
import random
import /tests/helpers { contents, cue, kernel_with, level, queue, report, totals, wing }
import /tests/draws { draw_allowed_shares, draw_several_shares }

test "lowering a ceiling passes on a cue and then the oldest reports" {
  reports = List.filled_by(6, n => report(n))
  urgent = report(6, priority: 20)
  var kernel = kernel_with(capacity: 8, cue_reserve: 2)
  queue(edit kernel, reports + [urgent])
  var handled = List<Message<Int>>()
  shares = [Share { kind: status, ceiling: 4 }]
  expect change_shares(edit kernel, shares, message => handled.push(message)) == :made
  expect handled == [urgent, report(0), report(1)]
  expect contents(kernel) == reports[2..]
  expect kernel.send(0, report(7)) == :full
}

test "keeping places in a crowded mailbox passes on messages of every kind, by urgency" {
  var kernel = kernel_with(capacity: 8, cue_reserve: 2, task_count: 8)
  queue(edit kernel, [report(1), report(2), report(3), report(4), level(7), cue(5, priority: 20)])
  var handled = List<Message<Int>>()
  shares = [Share { kind: wing, kept: 4 }]
  expect change_shares(edit kernel, shares, message => handled.push(message)) == :made
  expect handled == [cue(5, priority: 20), level(7), report(1), report(2)]
  expect totals(kernel) == (6, 4, 0, 2)
}

const small = Limits { capacity: 8, cue_reserve: 2 }

// Queues cues and routine messages of three kinds, until some senders may be blocked.
fn draw_kernel(edit rng: random.Rng) -> Kernel<Int> {
  var kernel = kernel_with(small.capacity, small.cue_reserve)
  for payload in 0..rng.below(16) {
    task = Task(rng.below(4))
    wait: Wait = if kernel.is_running(task) { :forever(task) } else { :no_wait }
    message = Message { kind: Kind(rng.below(3)), priority: Priority(rng.below(20)), payload }
    _ = kernel.send(0, message, wait)
  }

  kernel
}

fn payloads_of(messages: [Message<Int>]) -> List<Int> {
  messages.map(each => each.payload).sorted()
}

test "every message is either handled once or left in the mailbox" (seed: u64) {
  var rng = random.new(seed)
  var kernel = draw_kernel(edit rng), handled = List<Message<Int>>()
  before = contents(kernel)
  shares = draw_allowed_shares(edit rng, small, kinds: [0, 1, 2])
  expect change_shares(edit kernel, shares, message => handled.push(message)) == :made
  expect payloads_of(handled + contents(kernel)) == payloads_of(before)
}

test "keeping too many places stops at once" {
  var kernel = kernel_with(capacity: 128, cue_reserve: 8)
  queue(edit kernel, List.filled_by(10, n => report(n)))
  shares = [Share { kind: fader, kept: 121 }]
  expect change_shares(edit kernel, shares, _ => panic("it took a message")) == :too_many_kept
  expect kernel.counts(0) == Counts { accepted: 10, queued: 10, routine: 10 }
}

test "any change ends, and takes messages only if an empty mailbox would allow it" (seed: u64) {
  var rng = random.new(seed)
  var kernel = draw_kernel(edit rng)
  alone: List<Share> = [Share { kind: Kind(rng.below(3)), kept: rng.below(9) }]
  shares = each(alone, draw_several_shares(edit rng, kinds: [0, 1, 2]))
  is_possible = small.allows(shares)
  changed = change_shares(edit kernel, shares, _ => { expect is_possible })
  expect changed == if is_possible { :made } else { :too_many_kept }
  expect kernel.set_shares(0, shares) == changed
}

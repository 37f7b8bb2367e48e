// Makes a console's calls through handlers.stet, and panics at a wrong answer.

import mailboxes { Kernel, Limits, Mask, Message, Wakeup }
import ./handlers { Answer, Call }

// Makes each call in turn on a new kernel.
fn check<P: Plain + Equal>(name: Str, capacity: Size, blank: P, steps: [(Call<P>, Answer<P>)]) {
  var kernel = Kernel.new([Limits { capacity }], task_count: 3, blank)
  for at, (call, answer) in steps {
    if handlers.make(edit kernel, call) != answer { panic("{name}: step {at} is answered wrongly") }
  }

  if handlers.make(edit kernel, :next_woken) != :woken(none) { panic("{name}: another task woke") }
}

fn hand_over<P: Plain + Equal>(blank: P, payload: P) {
  message = Message { kind: 0, priority: 0, payload }
  check("a handoff", capacity: 8, blank, [
    (:receive(0, Mask.all(), :up_to(1, 50)), :received(:blocked)),
    (:advance_to(3), :done),
    (:send(0, message, :no_wait), :sent(:handed_to(1))),
    (:next_woken, :woken(Wakeup { task: 1, outcome: :received(message), waited: 3 })),
  ])
}

fn with_bytes<n>(blank: [u8; n]) {
  var counting = blank
  for at, edit byte in counting { byte = u8(at) }

  hand_over(blank, counting)
}

fn main() { with_bytes([u8(0); 64]) }

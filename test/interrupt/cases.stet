// Makes a console's calls through handlers.stet, and panics at a wrong answer.

import mailboxes { Counts, Kernel, KindCounts, Limits, Mask, Message, Share, Wakeup }
import ./handlers { Answer, Call, Readings }

// Makes each call in turn on a new kernel.
fn check<P: Plain + Equal>(
  name: Str,
  capacity: Size,
  blank: P,
  steps: [(Call<P>, Answer<P>)],
  shares: [List<Share>] = [],
) {
  var kernel = Kernel.new([Limits { capacity }], task_count: 3, blank, shares)
  for at, (call, answer) in steps {
    if handlers.make(edit kernel, call) != answer { panic("{name}: step {at} is answered wrongly") }
  }

  if handlers.make(edit kernel, :next_woken) != :woken(none) { panic("{name}: another task woke") }
}

fn hand_over<P: Plain + Equal>(blank: P, payload: P) {
  message = Message { kind: 0, priority: 0, payload }
  check("a handoff", capacity: 8, blank, [
    (:receive(0, Mask.all(), :up_to(1, 50)), :received(:blocked)),
    (:advance_to(3), :done),
    (:send(0, message, :no_wait), :sent(:handed_to(1))),
    (:next_woken, :woken(Wakeup { task: 1, outcome: :received(message), waited: 3 })),
  ])
}

fn time_out<P: Plain + Equal>(blank: P) {
  readings = Readings {
    mailbox_count: 1,
    task_count: 3,
    now: 0,
    next_deadline: 5,
    counts: Counts {},
    kind_counts: KindCounts {},
    is_running: false,
    allows: true,
  }

  check("a timeout", capacity: 8, blank, [
    (:receive(0, Mask.all(), :up_to(2, 5)), :received(:blocked)),
    (:look(0, 1, 2, :forever(0)), :seen(readings)),
    (:advance_to(9), :done),
    (:next_woken, :woken(Wakeup<P> { task: 2, outcome: :timed_out, waited: 5 })),
  ])
}

fn replace_and_cancel<P: Plain + Equal>(blank: P, first: P, second: P) {
  older = Message { kind: 1, priority: 8, payload: first, key: 7 }
  newer = Message { ..older, payload: second }
  check("a replacement", capacity: 1, blank, [
    (:send(0, older, :no_wait), :sent(:queued)),
    (:send_reporting(0, newer, :no_wait), :reported(:replaced, older)),
    (:send(0, Message { kind: 2, priority: 0, payload: blank }, :forever(0)), :sent(:blocked)),
    (:cancel(0), :canceled(true)),
    (:next_woken, :woken(Wakeup<P> { task: 0, outcome: :canceled, waited: 0 })),
    (:receive(0, Mask.all(), :no_wait), :received(:message(newer))),
  ])
}

fn pass_a_held_sender<P: Plain + Equal>(blank: P) {
  report = Message { kind: 2, priority: 9, payload: blank }
  level = Message { kind: 1, priority: 8, payload: blank }
  shares: List<List<Share>> = [[Share { kind: 1, kept: 1 }, Share { kind: 2, ceiling: 0 }]]
  check(
    "a share",
    capacity: 1,
    blank,
    [
      (:send(0, report, :forever(0)), :sent(:blocked)),
      (:send(0, level, :no_wait), :sent(:queued)),
      (:send(0, level, :forever(1)), :sent(:blocked)),
      (:receive(0, Mask { bits: 0b10 }, :no_wait), :received(:message(level))),
      (:next_woken, :woken(Wakeup<P> { task: 1, outcome: :sent, waited: 0 })),
    ],
    shares,
  )
}

fn change_a_share<P: Plain + Equal>(blank: P) {
  report = Message { kind: 2, priority: 0, payload: blank }
  check("a change of share", capacity: 1, blank, [
    (:set_share(0, Share { kind: 1, kept: 2 }), :changed(false)),
    (:set_share(0, Share { kind: 2, ceiling: 0 }), :changed(true)),
    (:send(0, report, :forever(0)), :sent(:blocked)),
    (:set_share(0, Share { kind: 2 }), :changed(true)),
    (:next_woken, :woken(Wakeup<P> { task: 0, outcome: :sent, waited: 0 })),
  ])
}

fn change_two_shares<P: Plain + Equal>(blank: P) {
  report = Message { kind: 2, priority: 0, payload: blank }
  kept = Share { kind: 1, kept: 1 }
  check("a change of two shares", capacity: 1, blank, [
    (:set_shares(0, [kept, Share { kind: 2, kept: 1 }]), :changed_all(:too_many_kept)),
    (:set_shares(0, [kept]), :changed_all(:made)),
    (:send(0, report, :forever(0)), :sent(:blocked)),
    (:set_shares(0, [Share { kind: 1 }, Share { kind: 2, kept: 1 }]), :changed_all(:made)),
    (:next_woken, :woken(Wakeup<P> { task: 0, outcome: :sent, waited: 0 })),
  ])
}

pub fn with_payloads<P: Plain + Equal>(blank: P, first: P, second: P) {
  hand_over(blank, first)
  time_out(blank)
  replace_and_cancel(blank, first, second)
  pass_a_held_sender(blank)
  change_a_share(blank)
  change_two_shares(blank)
}

pub fn with_bytes<n>(blank: [u8; n]) {
  var counting = blank
  for at, edit byte in counting { byte = u8(at) }

  hand_over(blank, counting)
  with_payloads(blank, [u8(10); n], [u8(11); n])
}

fn main() {
  with_bytes([u8(0); 16])
  with_bytes([u8(0); 32])
  with_bytes([u8(0); 48])
  with_bytes([u8(0); 64])
}

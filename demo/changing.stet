import mailboxes { Changed, Kernel, Kind, Limits, Mask, Message, Share }

const fader: Kind = 1
const status: Kind = 2

// Makes a change in mailbox 0, and passes on each message that it receives to make way for that.
// It returns `:made`, or else `:too_many_kept` with nothing received.
fn change_shares(edit kernel: Kernel<Int>, shares: [Share], handle: fn(Message<Int>)) -> Changed {
  loop {
    changed = kernel.set_shares(0, shares)
    if changed is :made | :too_many_kept { return changed }

    // A kind that's over its ceiling has to be read. If it's just crowded, any may be in the way.
    over = shares.first_where(share => {
      share.ceiling is some(most) and kernel.kind_counts(0, share.kind).queued > most
    })

    mask = if over is some(share) { Mask.of([share.kind]) } else { Mask.all() }
    :message(message) = kernel.receive(0, mask) else panic("a queued message is in the way")
    handle(message)
  }
}

fn main() {
  var kernel = Kernel<Int>.new([Limits { capacity: 128, cue_reserve: 8 }], task_count: 4, blank: 0)
  for n in 0..6 {
    _ = kernel.send(0, Message { kind: status, priority: 0, payload: n })
  }

  // The show begins, with reports from the rig check still unread. The operator slips at first.
  for kept in [800, 80] {
    shares = [Share { kind: fader, kept }, Share { kind: status, ceiling: 4 }]
    changed =
      change_shares(edit kernel, shares, message => Console.print("report {message.payload}"))
    Console.print("{changed}, with {kernel.kind_counts(0, status).queued} reports left")
  }
}

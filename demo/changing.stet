import mailboxes { Kernel, Kind, Limits, Mask, Message, Share }

const fader: Kind = 1
const status: Kind = 2

// Makes a change in mailbox 0, and passes on each message that has to be received first.
fn change_share(edit kernel: Kernel<Int>, share: Share, handle: fn(Message<Int>)) {
  while not kernel.set_share(0, share) {
    if kernel.receive(0, Mask.of([status])) is :message(message) { handle(message) }
  }
}

fn main() {
  var kernel = Kernel<Int>.new([Limits { capacity: 128, cue_reserve: 8 }], task_count: 4, blank: 0)
  for n in 0..6 {
    _ = kernel.send(0, Message { kind: status, priority: 0, payload: n })
  }

  // A second wing of faders is plugged in.
  if kernel.set_share(0, Share { kind: fader, kept: 80 }) { Console.print("80 places are kept") }

  // The show begins, with reports from the rig check still unread.
  change_share(edit kernel, Share { kind: status, ceiling: 4 }, message => {
    Console.print("handling {message.payload}")
  })

  Console.print("{kernel.kind_counts(0, status).queued} reports are left")
}

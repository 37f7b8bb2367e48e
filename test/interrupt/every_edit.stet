// A handler for each call that edits a kernel, which makes it in a loop, for
// every_edit_host.c to profile.

must terminate

import mailboxes { Kernel, Kind, Limits, Mask, Message, Priority, Share, Wait }

type Payload = [u8; 64]

pub type Desk { kernel: Kernel<Payload>, sum: u64 = 0 }

export fn Desk.new() -> Desk {
  limits = Limits { capacity: 8, cue_reserve: 2 }
  Desk { kernel: Kernel.new([limits], 16, [u8(0); 64]) catch _ { panic("too large") } }
}

// Each argument of a call comes from some bits of a number.
fn message_of(n: u32) -> Message<Payload> {
  Message {
    kind: Kind(n % 4),
    priority: Priority((n >> 2) % 32),
    payload: [u8.wrap(n); 64],
    key: if (n >> 7) % 4 == 0 { none } else { (n >> 8) % 4 },
  }
}

fn share_of(kind: Kind, n: u32) -> Share {
  kept = Int((n >> 2) % 4)
  Share { kind, kept, ceiling: if (n >> 4) % 4 == 0 { none } else { kept + Int((n >> 5) % 4) } }
}

fn Desk.wait_of(self, n: u32) -> Wait {
  task = (n >> 10) % 16
  if not @kernel.is_running(task) { return :no_wait }
  match (n >> 14) % 4 {
    0 => :up_to(task, 1)
    1 => :up_to(task, 1024)
    2 => :forever(task)
    else => :no_wait
  }
}

export fn Desk.on_send(edit self, numbers: [u32]) {
  for n in numbers { _ = @kernel.send(0, message_of(n), @wait_of(n)) }
}

export fn Desk.on_send_reporting(edit self, numbers: [u32]) {
  var sum = @sum
  for n in numbers {
    _ = @kernel.send_reporting(0, message_of(n), @wait_of(n), older => {
      sum +%= older.payload[63]
    })
  }

  @sum = sum
}

export fn Desk.on_receive(edit self, numbers: [u32]) {
  for n in numbers {
    if @kernel.receive(0, Mask { bits: ~n }, @wait_of(n)) is :message(m) { @sum +%= m.payload[63] }
  }
}

export fn Desk.on_set_share(edit self, numbers: [u32]) {
  for n in numbers { _ = @kernel.set_share(0, share_of(Kind(n % 4), n)) }
}

export fn Desk.on_advance_to(edit self, numbers: [u32]) {
  for n in numbers { @kernel.advance_to(@kernel.now() + 1 + Int(n % 64)) }
}

export fn Desk.on_next_deadline(edit self, numbers: [u32]) {
  for _ in numbers {
    @kernel.advance_to(@kernel.next_deadline() else @kernel.now())
  }
}

export fn Desk.on_cancel(edit self, numbers: [u32]) {
  for n in numbers { _ = @kernel.cancel(n % 16) }
}

export fn Desk.on_next_woken(edit self, numbers: [u32]) {
  for _ in numbers {
    if @kernel.next_woken() is some(wakeup) { @sum +%= wakeup.task }
  }
}

export fn Desk.on_set_shares(edit self, numbers: [u32]) {
  for n in numbers {
    shares = [share_of(0, n), share_of(1, n >> 7), share_of(2, n >> 14)]
    _ = @kernel.set_shares(0, shares[..n % 4])
  }
}

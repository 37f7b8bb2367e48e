// A timer handler that only moves the clock and collects wakeups, for timer_host.c to call.

must terminate

import mailboxes { Kernel, Limits, Mask }

pub type Desk { kernel: Kernel<Int> }

export fn Desk.new() -> Desk {
  Desk { kernel: Kernel.new([Limits { capacity: 8 }], 16, 0) catch _ { panic("too large") } }
}

export fn Desk.sleep(edit self, task: u32) { _ = @kernel.receive(0, Mask.all(), :up_to(task, 1)) }

export fn Desk.on_timer(edit self) {
  @kernel.advance_to(@kernel.now() + 1)
  for _ in 0..=@kernel.task_count() {
    if @kernel.next_woken() is none { break }
  }
}

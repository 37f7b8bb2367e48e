// Times the kernel's calls, in a mailbox of a console's size and in one far larger.

import mailboxes { Kernel, Kind, Limits, Mask, Message, Priority, Share, Task }

// Scatters consecutive numbers, so that the processor can't guess what comes next.
fn scatter(n: Int, limit: Int) -> Int {
  mixed = u64(n) *% 0x9e37_79b9_7f4a_7c15
  high_bits = ((mixed ^ (mixed >> 29)) *% 0xbf58_476d_1ce4_e5b9) >> 32
  Int((high_bits * u64(limit)) >> 32)
}

fn message_of(n: Int, kinds: Int, priorities: Int) -> Message<Int> {
  Message {
    kind: Kind(scatter(n, kinds)),
    priority: Priority(scatter(3 * n, priorities)),
    payload: n,
  }
}

fn level_of(fader: Int, payload: Int) -> Message<Int> {
  Message { kind: 1, priority: 8, payload, key: u32(fader) }
}

// Runs one round after another. Each says whether the kernel did what it's meant to time.
fn time(name: Str, round: fn(Int) -> Bool, rounds: Int = 5_000_000) {
  start = Clock.monotonic()
  for n in 0..rounds {
    if not round(n) { panic("a round didn't do what it's meant to time") }
  }

  nanoseconds = (Clock.monotonic() - start).float_seconds() * 1e9 / F64(rounds)
  Console.print("  {name.pad_end(48)}{nanoseconds.to_fixed(0).pad_start(5)} ns")
}

fn time_queueing(name: Str, size: Size, kinds: Int, priorities: Int, shares: [List<Share>] = []) {
  var kernel = Kernel<Int>.new([Limits { capacity: size }], task_count: 0, blank: 0, shares)
  for n in 1..size { _ = kernel.send(0, message_of(n, kinds, priorities)) }
  time(name, n => {
    kernel.send(0, message_of(n, kinds, priorities)) is :queued
      and kernel.receive(0, Mask.all()) is :message(_)
  })
}

fn time_selecting(size: Size) {
  var kernel = Kernel<Int>.new([Limits { capacity: size }], task_count: 0, blank: 0)
  for n in 1..size { _ = kernel.send(0, message_of(n, kinds: 31, priorities: 32)) }
  mask = Mask.of([31])
  time("send and receive, behind all 32 priorities", n => {
    kernel.send(0, Message { kind: 31, priority: 0, payload: n }) is :queued
      and kernel.receive(0, mask) is :message(_)
  })
}

fn time_replacing(size: Size) {
  var kernel = Kernel<Int>.new([Limits { capacity: size }], task_count: 0, blank: 0)
  for fader in 0..size { _ = kernel.send(0, level_of(fader, 0)) }
  time("replace a fader value", n => kernel.send(0, level_of(scatter(n, size), n)) is :replaced)
}

fn time_handoff(name: Str, task_count: Size, longest: Int) {
  var kernel = Kernel<Int>.new([Limits { capacity: 0 }], task_count, blank: 0)
  for task in 0..task_count {
    _ = kernel.receive(0, Mask.all(), :up_to(Task(task), longest))
  }

  time(name, n => {
    _ = kernel.send(0, level_of(0, n))
    wakeup = kernel.next_woken() else return false
    kernel.receive(0, Mask.all(), :up_to(wakeup.task, 1 + scatter(n, longest))) is :blocked
  })
}

fn time_blocking(size: Size, task_count: Size) {
  var kernel = Kernel<Int>.new([Limits { capacity: size }], task_count, blank: 0)
  for n in 0..size { _ = kernel.send(0, message_of(n, 3, 1)) }
  for task in 0..task_count {
    _ = kernel.send(0, message_of(task, 3, 1), :forever(Task(task)))
  }

  time("receive, admit a sender and block it again", n => {
    _ = kernel.receive(0, Mask.all())
    wakeup = kernel.next_woken() else return false
    kernel.send(0, message_of(n, 3, 1), :forever(wakeup.task)) is :blocked
  })
}

// Every task but one is blocked at a ceiling, with a message that's more urgent than that one's.
fn time_passing(size: Size, task_count: Size) {
  shares = List.filled_by(31, n => Share { kind: Kind(n + 1), ceiling: 0 })
  var kernel = Kernel<Int>.new([Limits { capacity: size }], task_count, blank: 0, [shares])
  for task in 1..task_count {
    held = Message { kind: Kind(1 + task % 31), priority: Priority(1 + task % 15), payload: 0 }
    _ = kernel.send(0, held, :forever(Task(task)))
  }

  message = Message { kind: 0, priority: 0, payload: 0 }
  for _ in 0..=size { _ = kernel.send(0, message, :forever(0)) }
  time("the same, past senders at their ceilings", _ => {
    _ = kernel.receive(0, Mask { bits: 1 })
    kernel.next_woken() is not none and kernel.send(0, message, :forever(0)) is :blocked
  })
}

// The mailbox is nearly full, and every task is blocked at a ceiling that no change raises.
fn time_changing(size: Size, task_count: Size) {
  shares: List<List<Share>> = [[Share { kind: 3, ceiling: 0 }]]
  var kernel = Kernel<Int>.new([Limits { capacity: size }], task_count, blank: 0, shares)
  for n in 8..size { _ = kernel.send(0, message_of(n, 3, 1)) }
  for task in 0..task_count {
    _ = kernel.send(0, Message { kind: 3, priority: 0, payload: 0 }, :forever(Task(task)))
  }

  time("change a share", n => kernel.set_share(0, Share { kind: 4, kept: scatter(n, 8) }))
  time("change two shares together", n => {
    kept = scatter(n, 8)
    kernel.set_shares(0, [Share { kind: 4, kept }, Share { kind: 5, kept: 8 - kept }]) is :made
  })
}

// Only the last sleeper wants the message, so each send passes over all the others.
fn time_searching(task_count: Size) {
  var kernel = Kernel<Int>.new([Limits { capacity: 0 }], task_count, blank: 0)
  for task in 1..task_count {
    _ = kernel.receive(0, Mask { bits: 1 }, :forever(Task(task)))
  }

  time("hand off to the last of {task_count} sleepers", n => {
    _ = kernel.receive(0, Mask.all(), :forever(0))
    kernel.send(0, level_of(0, n)) is :handed_to(_) and kernel.next_woken() is not none
  }, rounds: 100_000_000 / task_count)
}

fn time_hashing(key_step: Int) {
  var kernel = Kernel<Int>.new([Limits { capacity: 256 }], task_count: 0, blank: 0)
  for fader in 0..256 { _ = kernel.send(0, level_of(fader * key_step, 0)) }
  time("replace one of 256, with keys {key_step} apart", n => {
    kernel.send(0, level_of(scatter(n, 256) * key_step, n)) is :replaced
  })
}

// Each round has a kernel of its own, in which every task is blocked at a ceiling.
fn time_admitting(task_count: Size) {
  shares: List<List<Share>> = [[Share { kind: 0, ceiling: 0 }]]
  var kernel = Kernel<Int>.new([Limits { capacity: task_count }], task_count, blank: 0, shares)
  for task in 0..task_count {
    _ = kernel.send(0, message_of(task, 1, 1), :forever(Task(task)))
  }

  var kernels = List.filled(100, kernel)
  time("change a share, and let in {task_count} senders", n => {
    kernels[n].set_share(0, Share { kind: 0 }) and kernels[n].counts(0).queued == task_count
  }, rounds: kernels.size)
}

fn main() {
  shares: List<List<Share>> = [List.filled_by(3, n => Share { kind: Kind(n), ceiling: 1_000_000 })]
  for (size, task_count) in [(256, 16), (1_000_000, 10_000)] {
    Console.print("{size} messages, {task_count} tasks")
    time_queueing("send and receive, 3 kinds and 3 priorities", size, kinds: 3, priorities: 3)
    time_queueing("the same, with shares", size, kinds: 3, priorities: 3, shares)
    time_queueing("send and receive, 32 kinds and 1 priority", size, kinds: 32, priorities: 1)
    time_selecting(size)
    time_replacing(size)
    time_handoff("hand off, wake and sleep with a timeout", task_count, longest: 1000)
    time_handoff("the same, with a very long timeout", task_count, longest: 1_000_000)
    time_blocking(size, task_count)
    time_passing(size, task_count)
    time_changing(size, task_count)
  }

  Console.print("What takes longer as a kernel grows")
  for task_count in [63, 10_000] { time_searching(task_count) }
  for key_step in [1, 512, 1000, 65_536, 832_040] { time_hashing(key_step) }
  time_admitting(10_000)
}

// Takes a number of tasks, and prints how many page faults it takes for them all to time out.

import mailboxes { Kernel, Limits, Mask, Message, Task, Ticks }
import ./count { faults_during }

fn time_out_all(edit kernel: Kernel<Int>, shortest: Ticks) {
  for task in 0..kernel.task_count() {
    if kernel.receive(0, Mask.all(), :up_to(Task(task), shortest + task % 1000)) is not :blocked {
      panic("a task didn't sleep")
    }
  }

  kernel.advance_to(kernel.now() + shortest + 1000)
  for _ in 0..kernel.task_count() {
    if kernel.next_woken()?.outcome is not some(:timed_out) { panic("a task didn't time out") }
  }
}

fn work(edit kernel: Kernel<Int>) {
  for shortest in [1, 5000] { time_out_all(edit kernel, shortest) }

  for number in 0..256 {
    fader = Message { kind: 1, priority: 8, payload: 0, key: u32(number) }
    if kernel.send(0, fader) is not :queued { panic("a fader wasn't queued") }
  }
}

fn main() {
  task_count = Env.args().first()?.to_int() else panic("say how many tasks there are")

  // A small kernel goes first, to bring in the code and the stack.
  var kernels = [16, task_count].map(count => Kernel.new([Limits { capacity: 256 }], count, 0))
  var faults = 0
  for edit kernel in kernels { faults = faults_during(() => work(edit kernel)) }

  Console.print("{faults}")
}

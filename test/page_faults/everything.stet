// Takes numbers of mailboxes, places in each and tasks, and prints how many page faults it takes to
// use all of such a kernel's storage. page_faults.sh tries other payloads in place of this one.

import mailboxes { Kernel, Kind, Limits, Mailbox, Mask, Message, Priority, Share, Task, Wait }
import ./count { faults_during }

type Payload = Int

const filling: Payload = -1

fn message_of(n: Int) -> Message<Payload> {
  Message { kind: Kind(n % 32), priority: Priority(n / 32 % 32), payload: filling, key: u32(n) }
}

fn collect(edit kernel: Kernel<Payload>) {
  for _ in 0..kernel.task_count() { _ = kernel.next_woken() else panic("a task didn't wake") }
}

fn wait_of(task: Int, timeout: Int) -> Wait { :up_to(Task(task), timeout + task % 1000) }

// Fills every slot, timer and wakeup, and then empties them.
fn use_all(edit kernel: Kernel<Payload>, capacity: Size, timeout: Int) {
  mailbox_count = kernel.mailbox_count()
  for task in 0..kernel.task_count() {
    _ = kernel.receive(Mailbox(task % mailbox_count), Mask.all(), wait_of(task, timeout))
  }

  for task in 0..kernel.task_count() {
    _ = kernel.send(Mailbox(task % mailbox_count), message_of(task))
  }

  collect(edit kernel)
  for at in 0..mailbox_count {
    _ = kernel.set_shares(Mailbox(at), [Share { kind: 0 }, Share { kind: 31 }])

    for n in 0..capacity { _ = kernel.send(Mailbox(at), message_of(n)) }
  }

  for task in 0..kernel.task_count() {
    _ = kernel.send(
      Mailbox(task % mailbox_count),
      message_of(capacity + task),
      wait_of(task, timeout),
    )
  }

  for at in 0..mailbox_count {
    while kernel.receive(Mailbox(at), Mask.all()) is :message(_) {}
  }

  collect(edit kernel)
}

fn main() {
  [mailbox_count, capacity, task_count] = Env.args().filter_map(arg => arg.to_int())
    else panic("say how many mailboxes, places in each and tasks there are")

  // A small kernel goes first, to bring in the code and the stack.
  var runs = [(1, 32, 32), (mailbox_count, capacity, task_count)].map(((count, places, tasks)) => {
    // The blank is written out, which lets the compiler store no more of it than it has to.
    (Kernel<Payload>.new(List.filled(count, Limits { capacity: places }), tasks, blank: 0), places)
  })

  var faults = 0
  for edit run in runs {
    faults = faults_during(() => {
      for timeout in [1, 5000] { use_all(edit run.0, run.1, timeout) }
    })
  }

  Console.print("{faults}")
}

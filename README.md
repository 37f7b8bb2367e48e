# mailboxes
Kernel message queues with priorities, receiving by type, replaceable updates and direct handoff to
sleeping tasks, all in fixed storage. On a lighting console, cues, fader values and status reports
can share one mailbox: cues go first and have room of their own, and a fader's new value overwrites
its unread one.

Add it with `stet add PATH/TO/THIS/FOLDER desk/mailboxes`.

```stet
import desk/mailboxes { Kernel, Kind, Limits, Mask, Message, lowest_cue }

const go: Kind = 0
const fader: Kind = 1

fn main() {
  // Mailbox 0 has 8 places, and 2 are only for cues. The tasks are 0 to 3, and payloads are Ints.
  var kernel = Kernel<Int>.new([Limits { capacity: 8, cue_reserve: 2 }], task_count: 4, blank: 0)

  // Task 1 sleeps for up to 50 ticks, and only a cue will do.
  if kernel.receive(0, Mask.of([go]), :up_to(1, 50)) is :blocked { Console.print("task 1 sleeps") }

  // Fader 7 moves twice. The key is what makes a message replaceable.
  for level in [40, 60] {
    sent = kernel.send(0, Message { kind: fader, priority: 8, payload: level, key: 7 })
    if sent is :full { Console.print("no room for {level}") }
  }

  kernel.advance_to(3)
  sent = kernel.send(0, Message { kind: go, priority: lowest_cue, payload: 12 })
  if sent is :full { Console.print("no room for the cue") }

  while kernel.next_woken() is some(wakeup) {
    if wakeup.outcome is :received(cue) {
      Console.print("task {wakeup.task} gets cue {cue.payload} after {wakeup.waited} ticks")
    }
  }

  if kernel.receive(0, Mask.all()) is :message(update) { Console.print("level {update.payload}") }
}
```
```text
task 1 sleeps
task 1 gets cue 12 after 3 ticks
level 60
```

## Using it from a scheduler
A `Kernel` is a plain value, with no lock, threads or clock of its own, so call it from inside your
critical section. When a call returns `:blocked`, suspend that task. After each call that edits the
kernel, resume the tasks that `next_woken` reports.

| Call | What it does |
|-|-|
| `send(mailbox, message, wait)` | Returns `:handed_to(task)`, `:queued`, `:replaced`, `:blocked` or `:full`. |
| `send_reporting(…, on_replaced)` | The same, and passes on each queued message that it replaces. |
| `receive(mailbox, mask, wait)` | Returns `:message(m)`, `:blocked` or `:empty`. |
| `next_woken()` | Returns a task, how long it waited, and `:received(m)`, `:sent`, `:superseded`, `:timed_out` or `:canceled`. |
| `advance_to(now)` | Moves the clock, and times out waits. `next_deadline()` says when that's next needed. |
| `cancel(task)` | Ends a task's wait early. |
| `counts(mailbox)` | How many messages were accepted, received and replaced, and how many are queued. |

- `wait` is `:no_wait` (the default, for interrupt handlers too), `:up_to(task, ticks)` or
  `:forever(task)`.
- A message's type is its `kind`. Kinds and priorities run from 0 to 31, a higher priority is more
  urgent, and 16 and above are cues. A payload is any plain value, such as a record or a variant.
- A message with a `key` replaces unread ones with the same kind and key that are no more urgent
  than it is. It needs no more room, and at the same priority it keeps the old one's place in line.
- An unknown mailbox or task, a wait by a task that isn't running, and a clock that goes back are
  the caller's mistakes, and panic.

## Scripted runs
`script.run` takes a list of actions for each task and runs them on a simulated clock. Its report has
the deliveries, replacements and waiting times, and the steps that were refused or are stuck.

```stet
import desk/mailboxes { Limits, Mask, Message }
import desk/mailboxes/script { Action }

fn main() {
  tasks: List<List<Action<Int>>> = [
    [:send(0, Message { kind: 2, priority: 0, payload: 41 }, :forever)],
    [:pause(5), :receive(0, Mask.all(), :no_wait)],
  ]

  for each in script.run([Limits { capacity: 1 }], tasks).deliveries {
    Console.print("{each.message.payload} waited {each.waited} ticks")  // 41 waited 5 ticks
  }
}
```
demo/main.stet is a longer one. Build it with `stet build demo/main.stet -o tmp/demo`.

## Speed
These are from one x86-64 core. bench/console.stet runs a large console's traffic, with 64 tasks, 16
mailboxes of 256 places and 16-byte payloads, in a kernel of about 320 KB.

| Load | Time |
|-|-:|
| 100 million sends and 57 million receives, with the scheduler that makes them | 2.6 s |
| 20 runs of a script of a million actions | 0.6 s |

bench/main.stet times one kind of call at a time.

| One round | 256 messages, 16 tasks | 1,000,000 messages, 10,000 tasks |
|-|-:|-:|
| Send and receive, among 3 kinds | 15 ns | 60 ns |
| Send and receive, among 32 kinds of one priority | 30 ns | 55 ns |
| Replace a fader value | 3 ns | 45 ns |
| Hand off, wake, and sleep again with a timeout | 20 ns | 20 ns |
| The same, with a timeout of up to a million ticks | 40 ns | 45 ns |

Choosing a message compares one number for each kind, however many are queued. A timeout of under
1,024 ticks takes constant time, and a longer one takes time in the logarithm of the number of
tasks. A handoff to one of a mailbox's first eight sleepers needs no search, and one to a later
sleeper passes over those ahead of it that want other kinds. Keys go through a fixed hash, so keys
that are chosen to collide make a search as long as the queue.

A kernel takes about 5 KB, and as much again for each mailbox. Each place and each task takes a
payload and about 40 bytes, and a task another payload and 100 bytes. `send` and `receive` are
inlined, so if your code has to be small, call each from one function of your own.

## What's proved and what's tested
**Proved**
- A mailbox's counts add up: accepted equals received plus replaced plus queued. It's computed that
  way, and what's proved is that counting an arrival adds one to it, and that counting a queued
  message as received or replaced leaves it alone.
- By those counts, there's room for a cue whenever a place is free, and always while fewer cues are
  queued than the reserve. There's room for routine traffic exactly when a free place is left over
  after the unused part of the reserve.
- The searches for a message to replace only find one that has a key, with the new message's kind
  and key, and that's no more urgent. That it's in the same mailbox is only tested.

The proofs of generic code are for the payloads that this package uses, such as Int. The compiler
also checks that `send`, `receive`, `advance_to`, `cancel` and `next_woken` never allocate.

**Checked on every call.** A message is only counted as queued if there's room for its class, and
it's only handed to a task that's receiving and whose mask has its kind. Indexes and counters keep
their run-time checks.

**Only tested.** That the counts match the messages really held, building and reading a mask, that a
receiver gets the most urgent and oldest match, that the searches miss nothing and nothing else is
overwritten, the order and timing of wakeups, that `advance_to` leaves no wait past its deadline,
and scripted runs. Random steps and random scripts are compared with plain versions that search
lists (tests/model.tests and tests/plain_run.tests), and random scripts are searched for lost
messages, stale fader values, late wakeups and cues that were crowded out (tests/harm.tests).
test/console.sh checks the answers to the console's whole load.

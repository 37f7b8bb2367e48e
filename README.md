# mailboxes
This Stet package gives a kernel message queues for its tasks, all in fixed storage. A receiver asks
for certain kinds of message, and gets the most urgent. A new value can replace an unread one, and a
sleeping receiver is handed its message directly.

It was made for a lighting console, where urgent cues, fader values and slow status reports share
one mailbox. Cues go first and have room of their own, only a fader's latest value arrives, and
reports can be kept from shutting out the rest.

## Getting started
Make a project, and add this package to it.

```sh
stet new desk tool empty
cd desk
stet add PATH/TO/THIS/FOLDER desk/mailboxes
```

Put this in src/main.stet, and run it with `stet run`. The other examples run in the same way.

```stet
import desk/mailboxes { Kernel, Kind, Limits, Mask, Message, lowest_cue }

const go: Kind = 0
const fader: Kind = 1

fn main() {
  // Mailbox 0 has 8 places, and 2 are only for cues. The tasks are 0 to 3, and payloads are Ints.
  var kernel = Kernel<Int>.new([Limits { capacity: 8, cue_reserve: 2 }], task_count: 4, blank: 0)

  // Task 1 sleeps for up to 50 ticks, and only a cue will do.
  if kernel.receive(0, Mask.of([go]), :up_to(1, 50)) is :blocked { Console.print("task 1 sleeps") }

  // Fader 7 moves twice. The key is what makes a message replaceable.
  for level in [40, 60] {
    sent = kernel.send(0, Message { kind: fader, priority: 8, payload: level, key: 7 })
    if sent is :full { Console.print("no room for {level}") }
  }

  kernel.advance_to(3)
  sent = kernel.send(0, Message { kind: go, priority: lowest_cue, payload: 12 })
  if sent is :full { Console.print("no room for the cue") }

  while kernel.next_woken() is some(wakeup) {
    if wakeup.outcome is :received(cue) {
      Console.print("task {wakeup.task} gets cue {cue.payload} after {wakeup.waited} ticks")
    }
  }

  if kernel.receive(0, Mask.all()) is :message(update) { Console.print("level {update.payload}") }
}
```
```text
task 1 sleeps
task 1 gets cue 12 after 3 ticks
level 60
```

## Calling it from a scheduler
A `Kernel` is a plain value, with no lock, threads or clock of its own, so call it from inside your
critical section. When a call returns `:blocked`, suspend that task. After each call that edits the
kernel, resume the tasks that `next_woken` reports.

| Call | What it does |
|-|-|
| `send(mailbox, message, wait)` | Returns `:handed_to(task)`, `:queued`, `:replaced`, `:blocked` or `:full`. |
| `send_reporting(…, on_replaced)` | Does the same, and passes on each queued message that it replaces. |
| `receive(mailbox, mask, wait)` | Returns `:message(m)`, `:blocked` or `:empty`. |
| `next_woken()` | Returns a task, how long it waited, and `:received(m)`, `:sent`, `:superseded`, `:timed_out` or `:canceled`. |
| `advance_to(now)` | Moves the clock, and times out waits. `next_deadline()` says when that's next needed. |
| `cancel(task)` | Ends a task's wait early. |
| `set_shares(mailbox, shares)` | Gives some kinds new shares together. Returns `:made`, or why it can't. |
| `set_share(mailbox, share)` | Does the same for one share, faster, and only returns whether it was made. |
| `counts(mailbox)` | Says how many messages were accepted, received and replaced, and how many are queued. |
| `kind_counts(mailbox, kind)` | Says how many of a kind's routine messages are `queued`, and the `peak` after any call. |

- `wait` is `:no_wait`, `:up_to(task, ticks)` or `:forever(task)`. The first is the default, and is
  the one for interrupt handlers.
- Kinds and priorities run from 0 to 31, and a higher priority is more urgent. Messages of priority
  16 and above are *cues*, and the rest are *routine*. A payload is any plain value.
- A message with a `key` replaces unread ones with the same kind and key that are no more urgent
  than it is. It needs no more room, and at the same priority it keeps the old one's place in line.
- A blocked sender's message can be received like any other, and a newer value displaces it even if
  that has to wait too. Its sender then wakes with `:superseded`.
- **`:superseded` doesn't promise that the newer value will arrive.** If that one times out or is
  canceled, neither arrives, and its sender has to send again. The superseded sender shouldn't,
  since its value is stale.

## Shares
If nobody reads status reports, they fill the routine room, and fader moves are refused. To prevent
that, give a kind a `Share`: places that are `kept` for it, a `ceiling`, or both. Each counts only
the kind's routine messages that are queued.

```stet
import desk/mailboxes { Kernel, Kind, Limits, Message, Share }

const fader: Kind = 1
const status: Kind = 2

fn main() {
  // There's a list for each mailbox in turn, and any mailboxes after those have no shares.
  shares: List<List<Share>> = [
    [Share { kind: fader, kept: 40 }, Share { kind: status, ceiling: 32 }],
  ]

  limits = Limits { capacity: 128, cue_reserve: 8 }
  var kernel = Kernel<Int>.new([limits], task_count: 4, blank: 0, shares)

  for n in 0..1000 { _ = kernel.send(0, Message { kind: status, priority: 0, payload: n }) }
  sent = kernel.send(0, Message { kind: fader, priority: 8, payload: 60, key: 7 })
  Console.print("{sent}, beside {kernel.kind_counts(0, status).queued} reports")
}
```
```text
queued, beside 32 reports
```

To choose the numbers, run a show or a script and read each kind's `peak`. Every kind has one, with
a share or without. It leaves out cues, and messages that were handed over or are blocked.

Cues are *owed* the part of their reserve that they aren't using, and each kind is owed those of its
kept places that it isn't using. That decides which messages have room.

| A message that is | Has room |
|-|-|
| A cue, of any kind | When any place is free, even a kept one |
| Routine, with its kind at its ceiling | Never |
| Routine, with its kind owed a place | When more places are free than cues are owed |
| Any other | When more places are free than are owed to cues and all kinds together |

- **A kept place is certain only while cues are within their reserve.**
- A send with no room waits or returns `:full`. Nothing queued is dropped to make room, and shares
  don't change the order of receiving.
- A handoff, receiving a blocked sender's message and replacing a queued version need no room. So a
  kind with a ceiling of 0 can still pass straight from sender to receiver.
- Freed room goes to the most urgent blocked sender whose message has room, and the oldest among
  equals. A sender that's held back by a share holds up nobody else.

### Changing shares during a show
`set_shares` gives any number of kinds new shares in one mailbox of a running kernel, and never
waits. Each stands in for its kind's old share, so one with neither number takes that away. They're
judged together, in any order. The call makes them all and returns `:made`, or else changes nothing
and gives the first of these reasons that applies.

| Reason | A change is refused if | It can be made once |
|-|-|-|
| `:too_many_kept` | More places would be kept in all than the capacity less the reserve. The named kinds' old ones don't count. | Fewer are kept. No receiving can help. |
| `:over_ceiling` | A kind has more routine messages queued than its new ceiling. | Enough of them are received. |
| `:crowded` | The queued routine messages and the places that all kinds would be owed come to more than the capacity less the reserve. | Enough messages that aren't in kept places are received. |

A refused change isn't remembered, so senders may refill each place that's freed. To be sure of a
change, receive and try again within one critical section, as below. The loop always ends, since
each pass takes a message and nothing can send meanwhile.

```stet
import desk/mailboxes { Changed, Kernel, Kind, Limits, Mask, Message, Share }

const fader: Kind = 1
const status: Kind = 2

// Makes a change in mailbox 0, and passes on each message that it receives to make way for that.
// It returns `:made`, or else `:too_many_kept` with nothing received.
fn change_shares(edit kernel: Kernel<Int>, shares: [Share], handle: fn(Message<Int>)) -> Changed {
  loop {
    changed = kernel.set_shares(0, shares)
    if changed is :made | :too_many_kept { return changed }

    // A kind that's over its ceiling has to be read. If it's just crowded, any may be in the way.
    over = shares.first_where(share => {
      share.ceiling is some(most) and kernel.kind_counts(0, share.kind).queued > most
    })

    mask = if over is some(share) { Mask.of([share.kind]) } else { Mask.all() }
    :message(message) = kernel.receive(0, mask) else panic("a queued message is in the way")
    handle(message)
  }
}

fn main() {
  var kernel = Kernel<Int>.new([Limits { capacity: 128, cue_reserve: 8 }], task_count: 4, blank: 0)
  for n in 0..6 {
    _ = kernel.send(0, Message { kind: status, priority: 0, payload: n })
  }

  // The show begins, with reports from the rig check still unread. The operator slips at first.
  for kept in [800, 80] {
    shares = [Share { kind: fader, kept }, Share { kind: status, ceiling: 4 }]
    changed =
      change_shares(edit kernel, shares, message => Console.print("report {message.payload}"))
    Console.print("{changed}, with {kernel.kind_counts(0, status).queued} reports left")
  }
}
```
```text
too_many_kept, with 6 reports left
report 0
report 1
made, with 4 reports left
```

- **Cues come out first,** though taking one makes no room for a change, and in a crowded mailbox so
  may faders from their kept places. So `handle` has to treat each message as your program would at
  any other time.
- **To move kept places from one kind to another, name both in one change.** Between two calls,
  blocked senders would take them.
- A change takes effect at once, and lets in the blocked senders who then have room. So call
  `next_woken` after it, and after the loop.
- Cues and blocked senders never get a change refused, and a change that names no kind is made.
- Counts and peaks carry on, so a peak may be above a new ceiling.

## Scripted runs
`script.run` takes a list of actions for each task, and runs them on a simulated clock. Its report
has the deliveries, replacements and waiting times, and the steps that were refused or are stuck.
Shares are an optional third argument, and `report.kind_counts[mailbox][kind]` has the final peaks.

```stet
import desk/mailboxes { Limits, Mask, Message }
import desk/mailboxes/script { Action }

fn main() {
  tasks: List<List<Action<Int>>> = [
    [:send(0, Message { kind: 2, priority: 0, payload: 41 }, :forever)],
    [:pause(5), :receive(0, Mask.all(), :no_wait)],
  ]

  for each in script.run([Limits { capacity: 1 }], tasks).deliveries {
    Console.print("{each.message.payload} waited {each.waited} ticks")
  }
}
```
```text
41 waited 5 ticks
```

For a longer one, run `stet run demo/main.stet` in this folder. It includes a minute of a show in
which nobody reads reports. Without shares, 17,120 of its 24,000 fader moves are refused, and with
them none is.

## What's proved and what's tested
**These are proved,** for any series of calls on a `Kernel`. The claims are in mailboxes.stet, and
rules.stet and core/room/books.stet define their terms.
- `receive` takes the most urgent message of the kinds in its mask, and the oldest among equals. It
  takes no other, and only comes back with nothing if nothing matches. A message is as old as its
  `send`, unless it took the place of one that it replaced. `Mask.of` has just the kinds it's given.
- `send` hands its message to the sleeper that has slept the most ticks, of those that want it. If
  there's none, it queues the message if that replaces a queued one or has room by the table above.
  Only otherwise does it block, or return `:full` and change nothing.
- A message without a key is never overwritten. One with a key is overwritten only by a send to its
  mailbox with the same kind and key, and at least its priority. Unless that send returns `:full`,
  no older value is left in the mailbox to arrive after the new one. That doesn't cover a value that
  was already handed to a sleeper, whose task may be resumed later.
- `send_reporting` keeps the same rules as `send`. It reports only queued messages that it replaces,
  and as many as it replaces.
- Routine messages never fill more than the capacity less the reserve, and a cue never waits while
  fewer cues are queued than the reserve.
- A kind never has more routine messages queued than its ceiling. While it has fewer than its kept
  places, and cues are within their reserve, its routine messages never wait and are never refused.
- A mailbox has the shares that it was made with, until `set_shares` or `set_share` changes them.
  Each call is refused just as the table of reasons says, and then changes nothing. Otherwise each
  named kind gets its new share, and only then are blocked senders let in. No message is lost or
  moves in line, and other kinds' shares and other mailboxes are as they were.
- `:too_many_kept` depends only on the shares and the limits, and any other refusal leaves a routine
  message that can be received. `Limits.allows` is true just when no kind has two shares and the
  kept places fit beside the reserve.
- `counts` and `kind_counts` give the numbers of messages that are really queued, and each kind's
  true peak. `received` counts each message that's returned or handed over, `replaced` each queued
  one that's overwritten, and `accepted` each send that succeeds, at once or by waking with `:sent`.
  Accepted equals received plus replaced plus queued.
- No task sleeps while there's a message for it, and no sender is blocked while its own message has
  room. A blocked sender's message is never dropped without its sender being told why.
- A blocked sender is only let in if its message has room. It never takes a place that could have
  gone to a blocked message that's more urgent, or as urgent and older.
- `advance_to` times out just the waits that are due, and leaves no deadline at or before the new
  time. `next_deadline` is the earliest, and `cancel` ends just its task's wait.
- `next_woken` reports each woken task once, with the outcome that it was given, and only returns
  none when no task is woken. `waited` runs from the call that blocked until the wait ended, which
  for a timeout is its deadline, however far the clock jumps.
- No index, sum or conversion in the kernel can fail, it always has a slot for a message, and each
  of its loops ends. No call that edits it allocates, unless your own `on_replaced` does.

The proofs cover the payloads and closures that this package itself uses, such as an Int payload.
For your own, your build only proves again that the kernel's checks on indexes, sums and the like
can't fail, and most of those checks still run. So `stet check` says that it leaves some guards to
`stet prove`, and a first `stet add` or release can take a minute or two.

**These are only tested.**
- The order of wakeups is tested, and so is which sleeper gets a message, of those that fell asleep
  on the same tick.
- The `change_shares` loop above ends, passes on every message that it takes, and takes none for a
  change that can never be made.
- Your `on_replaced` is called just once for each replaced message, and for nothing else. The proof
  stops at a one-line helper that calls it, and would allow one message to be reported twice in
  place of another.
- No call uses AVX. That depends on the compiler, and is tested on x86-64 Linux, with payloads of
  16, 32, 48 and 64 bytes and with profiles. Other sizes and builds are tested by hand.
- `Kernel.new` touches all of its storage. That depends on the compiler too, and is tested on Linux
  with up to 200,000 tasks.
- A call takes no longer with more messages queued, which is only measured by hand.
- Scripted runs are tested. The runner allocates, and has the 22 guards and 4 loops that `stet add`
  counts as unproved, and 2 calls of `panic`. A program that doesn't import `script` has none.

The tests also compare random calls and scripts with plain versions that search lists, and look in
them for lost messages, stale fader values, late wakeups, and cues or faders that were crowded out.
`stet prove` checks the proofs, `stet test --scripts` runs the tests, and test/README.md lists them.

## Warnings and limits
### What panics
These are checked on every call, and are the caller's mistakes.
- A mailbox or a task is unknown, a task waits when it isn't running, or the clock goes back.
  `is_running` and a wait of 0 ticks accept any task.
- A `Share` keeps more than its own ceiling, so compare an operator's two numbers before you make
  one. A ceiling may be above the capacity.
- One list has two shares for a kind, or a new kernel's list keeps more than the capacity less the
  reserve. `limits.allows(shares)` tests a list for both.
- A new kernel is given more lists of shares than it has mailboxes.

A kernel also panics once it has queued 2^59 messages or started 2^63 timeouts of 1,024 ticks or
more, and when a mailbox's totals outgrow an Int. It has no other panics, but `Kernel.new` stops the
program if there isn't the memory for it.

If your shares are only known at run time, `stet check` gives a **`slow-guard` warning** where you
call `Kernel.new` or `set_shares`, since checking them takes a loop. That loop is short, as a list
can only have 32 shares. To quiet it, write `// allow(slow-guard): why` above the call.

### Memory
A kernel takes about 5 KB, and 10 KB for each mailbox, half of which is for shares whether it has
any or not. Each place and each task takes a payload and about 40 bytes, and a task takes another
payload and 100 bytes. `send` and `receive` are inlined, so if your code has to be small, call each
from one function of your own.

`Kernel.new` allocates all of that, so it needs a heap, which rules out a `--freestanding` build. It
also touches every page, so that no later call takes a page fault. **The host has to keep that
storage resident,** along with the `Kernel` value itself, the program's code and constants, and the
handler's stack. On Linux, call `mlockall`. Also turn transparent huge pages off, and don't fork
afterward, since each can make a resident page fault.

### Interrupt handlers
With a payload of **up to 64 bytes**, a handler on x86-64 can make any call on a kernel that's
already made. It has to save **the general registers, the flags and the SSE registers** (xmm0 to
xmm15), and no others, since no such call uses an AVX register or instruction unless it panics.

- A kernel has no lock, so a handler mustn't interrupt another call on the same kernel.
- **With a larger payload, any call may use AVX,** so the handler has to save the AVX state too.
  `Kernel.new` and scripted runs may use AVX with any payload, and aren't for handlers.
- **The handler itself mustn't be built for AVX,** since calls are inlined into it. Calling a kernel
  doesn't cause that, even in a loop, but other code in the handler or its `on_replaced` can:
  `simd`, or a loop that has vector work, a bit scan, a shift by a variable or a `mul_high`.
  `Mask.of` has such a loop unless its kinds are written out, so make any other mask beforehand.
- The promise is for `stet build` and `stet release`, with a profile (a .counts file) or without.
  **It leaves out `--dev` and `--debug` builds,** and the build with counters that `--profile` runs
  your command on. Don't run those under real interrupts, unless their handlers save the AVX state.

**Check each build that you ship,** and again whenever its profile or Stet changes, since the
promise also leaves out any build that fails this check. A package can't forbid AVX, so this one
avoids all that's known to bring it in, but another profile or version of Stet may differ. This
lists the functions that are built for AVX in the program that `stet release` writes. For a library,
give it the .a file.

```sh
nm out/main | grep _v3
```

It mustn't list your handler, a function that it calls or is inlined into, or any of this package's
but a `new` or the script runner's. If it does, delete the .counts file and build again, or have
that handler save the AVX state. `stet asm HANDLER PROGRAM` finds a handler wherever it was inlined,
and says "AVX2 copy" if it's built that way.

## Speed
These times are all from one core of an Intel Xeon, and each is the middle of five runs. To get your
own, run `stet build bench/main.stet -o tmp/bench` in this folder, and then `tmp/bench`.

| One round | 256 messages, 16 tasks | 1,000,000 messages, 10,000 tasks |
|-|-:|-:|
| Send and receive, among 3 kinds | 35 ns | 75 ns |
| The same, in a mailbox that has shares | 45 ns | 85 ns |
| Send and receive, among 32 kinds of one priority | 65 ns | 105 ns |
| Replace a fader value | 7 ns | 90 ns |
| Hand off, wake, and sleep again with a timeout | 35 ns | 40 ns |
| The same, with a timeout of up to a million ticks | 65 ns | 75 ns |
| Receive, admit a sender and block it again | 65 ns | 65 ns |
| The same, with every other task blocked at a ceiling | 95 ns | 115 ns |
| Change a share by `set_share`, letting nobody in | 18 ns | 17 ns |
| Change two shares by `set_shares`, letting nobody in | 120 ns | 115 ns |

bench/console.stet runs a large console's traffic, with 64 tasks and 16 mailboxes of 256 places. Its
100 million sends and 57 million receives take 5.4 s, with the scheduler that makes them, and 20
runs of a script of a million actions take 1.3 s.

Choosing a message or a blocked sender compares at most two numbers for each kind, however many are
queued, so the larger kernel is slower because less of it is in the cache. A mailbox that has ever
had a share runs at the speed of one that has shares. These things do take longer as a kernel grows.
- **A mailbox is meant for tens of sleepers, and not thousands.** A handoff to one after the first
  eight passes over those ahead of it that want other kinds, and so does the next send of a kind
  once the last such sleeper for it has woken. A round takes 120 ns with 63, and 18 µs with 10,000.
- **Keys should be ones that your own program chooses.** They go through a fixed hash, in one table
  for all the mailboxes, and those that collide are searched. Replacing one of 256 takes 650 ns if
  they're multiples of 832,040, and under 15 ns if they're multiples of 1, 512, 1,000 or 65,536.
- A change of shares takes longer for each sender that it lets in, which is 0.35 ms for 10,000.
- A timeout of 1,024 ticks or more takes time in the logarithm of the number of tasks.

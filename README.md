# mailboxes
Kernel message queues with priorities, receiving by type, replaceable updates and direct handoff to
sleeping tasks, all in fixed storage. On a lighting console, cues, fader values and status reports
can share one mailbox: cues go first and have room of their own, and a fader's new value overwrites
its unread one. Shares keep one slow kind from shutting out the rest.

Add it with `stet add PATH/TO/THIS/FOLDER desk/mailboxes`.

```stet
import desk/mailboxes { Kernel, Kind, Limits, Mask, Message, lowest_cue }

const go: Kind = 0
const fader: Kind = 1

fn main() {
  // Mailbox 0 has 8 places, and 2 are only for cues. The tasks are 0 to 3, and payloads are Ints.
  var kernel = Kernel<Int>.new([Limits { capacity: 8, cue_reserve: 2 }], task_count: 4, blank: 0)

  // Task 1 sleeps for up to 50 ticks, and only a cue will do.
  if kernel.receive(0, Mask.of([go]), :up_to(1, 50)) is :blocked { Console.print("task 1 sleeps") }

  // Fader 7 moves twice. The key is what makes a message replaceable.
  for level in [40, 60] {
    sent = kernel.send(0, Message { kind: fader, priority: 8, payload: level, key: 7 })
    if sent is :full { Console.print("no room for {level}") }
  }

  kernel.advance_to(3)
  sent = kernel.send(0, Message { kind: go, priority: lowest_cue, payload: 12 })
  if sent is :full { Console.print("no room for the cue") }

  while kernel.next_woken() is some(wakeup) {
    if wakeup.outcome is :received(cue) {
      Console.print("task {wakeup.task} gets cue {cue.payload} after {wakeup.waited} ticks")
    }
  }

  if kernel.receive(0, Mask.all()) is :message(update) { Console.print("level {update.payload}") }
}
```
```text
task 1 sleeps
task 1 gets cue 12 after 3 ticks
level 60
```

## Using it from a scheduler
A `Kernel` is a plain value, with no lock, threads or clock of its own, so call it from inside your
critical section. When a call returns `:blocked`, suspend that task. After each call that edits the
kernel, resume the tasks that `next_woken` reports.

| Call | What it does |
|-|-|
| `send(mailbox, message, wait)` | Returns `:handed_to(task)`, `:queued`, `:replaced`, `:blocked` or `:full`. |
| `send_reporting(…, on_replaced)` | The same, and passes on each queued message that it replaces. |
| `receive(mailbox, mask, wait)` | Returns `:message(m)`, `:blocked` or `:empty`. |
| `next_woken()` | Returns a task, how long it waited, and `:received(m)`, `:sent`, `:superseded`, `:timed_out` or `:canceled`. |
| `advance_to(now)` | Moves the clock, and times out waits. `next_deadline()` says when that's next needed. |
| `cancel(task)` | Ends a task's wait early. |
| `set_share(mailbox, share)` | Gives one kind a new share, and returns whether the change was made. |
| `set_shares(mailbox, shares)` | Gives several kinds new shares together. Returns `:made`, `:too_many_kept`, `:over_ceiling` or `:crowded`. |
| `counts(mailbox)` | How many messages were accepted, received and replaced, and how many are queued. |
| `kind_counts(mailbox, kind)` | How many routine messages of a kind are `queued`, and its `peak`: the most that were after any call. |

- `wait` is `:no_wait` (the default, for interrupt handlers too), `:up_to(task, ticks)` or
  `:forever(task)`.
- A message's type is its `kind`. Kinds and priorities run from 0 to 31, a higher priority is more
  urgent, and 16 and above are cues. A payload is any plain value, such as a record or a variant.
- A message with a `key` replaces unread ones with the same kind and key that are no more urgent
  than it is. It needs no more room, and at the same priority it keeps the old one's place in line.
- A newer value also displaces one whose sender is still blocked, even if the newer one has to wait
  too. **`:superseded` doesn't promise that the newer value will arrive.** If that one times out or
  is canceled, neither arrives, and it's the newer value's sender who has to send again. The one
  that was superseded shouldn't, since its value is stale.
- Fixed storage means that `Kernel.new` allocates once, and no call allocates after that. That needs
  a heap, which rules out a `--freestanding` build.
- `Kernel.new` also touches every page of that storage, so no call takes a page fault on it. **The
  host has to keep it resident,** along with the `Kernel` value itself, the program's code and
  constants, and the handler's stack. On Linux, call `mlockall`. Also turn transparent huge pages
  off, and don't fork afterward, since each can make a resident page fault.
- An unknown mailbox or task, a wait by a task that isn't running, and a clock that goes back are
  the caller's mistakes, and panic. `is_running` and a wait of 0 ticks accept any task.

## Shares
If nobody reads status reports, they fill the routine room, and fader moves are refused. To prevent
that, give a kind a `Share`: places that are `kept` for it, a `ceiling`, or both. Each counts only
the kind's routine messages that are queued.

```stet
import desk/mailboxes { Kernel, Kind, Limits, Message, Share }

const fader: Kind = 1
const status: Kind = 2

fn main() {
  // There's a list for each mailbox in turn, and any mailboxes after those have no shares.
  shares: List<List<Share>> = [
    [Share { kind: fader, kept: 40 }, Share { kind: status, ceiling: 32 }],
  ]

  limits = Limits { capacity: 128, cue_reserve: 8 }
  var kernel = Kernel<Int>.new([limits], task_count: 4, blank: 0, shares)

  for n in 0..1000 { _ = kernel.send(0, Message { kind: status, priority: 0, payload: n }) }
  sent = kernel.send(0, Message { kind: fader, priority: 8, payload: 60, key: 7 })
  Console.print("{sent}, beside {kernel.kind_counts(0, status).queued} reports")
}
```
```text
queued, beside 32 reports
```

Cues are *owed* the part of their reserve that they aren't using, and each kind is owed those of its
kept places that it isn't using.

| A message that is | Has room |
|-|-|
| A cue, of any kind | When any place is free, even a kept one |
| Routine, with its kind at its ceiling | Never |
| Routine, with its kind owed a place | When more places are free than cues are owed |
| Any other | When more places are free than are owed to cues and all kinds together |

- So a kept place is certain only while cues are within their reserve.
- A send with no room waits or returns `:full`. Nothing queued is dropped to make room, and shares
  don't change the order of receiving.
- A handoff, receiving a blocked sender's message and replacing a queued version need no room. So a
  kind with a ceiling of 0 can still pass straight from sender to receiver.
- Freed room goes to the most urgent blocked sender whose message has room, and the oldest among
  equals, until none has room. A sender that's held back by a share holds up nobody else.
- To choose the numbers, run a show or a script and read each kind's `peak`. Every kind has one,
  with a share or without. It leaves out cues, and messages that were handed over or are blocked.
- **Bad shares for a new kernel are the caller's mistake, and panic:** more kept than the kind's
  ceiling, more kept in all than the capacity less the reserve, two shares for one kind, or more
  lists than mailboxes. A ceiling may be above the capacity. `Share` itself refuses the first, and
  `limits.allows(shares)` tests one mailbox's list for the next two.

### Changing shares during a show
`set_shares` gives any number of kinds new shares in one mailbox of a running kernel. Each stands in
for its kind's old share, so one with neither number takes that away. They're judged together, in
any order, and all are made or none. The call never waits.

It returns `:made`, or else changes nothing and gives the first of these reasons that applies:

| Reason | A change is refused if | It can be made once |
|-|-|-|
| `:too_many_kept` | More places would be kept in all than the capacity less the reserve. The named kinds' old ones don't count. | Fewer are kept. No receiving can help. |
| `:over_ceiling` | A kind has more routine messages queued than its new ceiling | Enough of them are received |
| `:crowded` | The routine messages that are queued, and the places that all kinds would be owed, come to more than the capacity less the reserve | Enough messages that aren't in kept places are received |

A refused change isn't remembered, so senders may refill each place that's freed. To be sure of a
change, receive and try again within one critical section, like this:

```stet
import desk/mailboxes { Changed, Kernel, Kind, Limits, Mask, Message, Share }

const fader: Kind = 1
const status: Kind = 2

// Makes a change in mailbox 0, and passes on each message that it receives to make way for that.
// It returns `:made`, or else `:too_many_kept` with nothing received.
fn change_shares(edit kernel: Kernel<Int>, shares: [Share], handle: fn(Message<Int>)) -> Changed {
  loop {
    changed = kernel.set_shares(0, shares)
    if changed is :made | :too_many_kept { return changed }

    // A kind that's over its ceiling has to be read. If it's just crowded, any may be in the way.
    over = shares.first_where(share => {
      share.ceiling is some(most) and kernel.kind_counts(0, share.kind).queued > most
    })

    mask = if over is some(share) { Mask.of([share.kind]) } else { Mask.all() }
    :message(message) = kernel.receive(0, mask) else panic("a queued message is in the way")
    handle(message)
  }
}

fn main() {
  var kernel = Kernel<Int>.new([Limits { capacity: 128, cue_reserve: 8 }], task_count: 4, blank: 0)
  for n in 0..6 {
    _ = kernel.send(0, Message { kind: status, priority: 0, payload: n })
  }

  // The show begins, with reports from the rig check still unread. The operator slips at first.
  for kept in [800, 80] {
    shares = [Share { kind: fader, kept }, Share { kind: status, ceiling: 4 }]
    changed =
      change_shares(edit kernel, shares, message => Console.print("report {message.payload}"))
    Console.print("{changed}, with {kernel.kind_counts(0, status).queued} reports left")
  }
}
```
```text
too_many_kept, with 6 reports left
report 0
report 1
made, with 4 reports left
```

- **Cues come out first,** since receiving is always by urgency, though taking one makes no room for
  a change. In a crowded mailbox, so may faders from their kept places. So `handle` has to treat
  each message as your program would at any other time.
- The loop always ends, since each pass takes one of the messages that were queued or blocked, and
  nothing can send meanwhile. Call `next_woken` after it.

A change takes effect at once. Once all its shares are in place, blocked senders whose messages have
room are let in, in the usual order, so call `next_woken` afterward. No message is lost or moves in
line, and counts and peaks carry on, so a peak may be above a new ceiling.

- `set_share` changes one kind's share in the same way, and just returns whether the change was
  made.
- **To move kept places from one kind to another, name both in one change.** Between two calls,
  blocked senders would take them.
- Cues and blocked senders never get a change refused. A change that names no kind is made.
- An unknown mailbox, two shares for one kind, and a `Share` that keeps more than its own ceiling
  are the caller's mistakes, and panic. So compare an operator's two numbers before you make a
  `Share` of them.

## Using it from an interrupt handler
With a payload of **up to 64 bytes**, a handler on x86-64 can make any call on a kernel that's
already made. It has to save **the general registers, the flags and the SSE registers** (xmm0 to
xmm15), and no others, since no such call uses an AVX register or instruction unless it panics.

- **With a larger payload, any call may use AVX,** and so the handler has to save the AVX state too.
  At 512 bytes, for one, `send` calls the runtime's copying routine, which has AVX code.
- `Kernel.new` and scripted runs may use AVX with any payload, and aren't for handlers.
- **The handler itself mustn't be built for AVX,** since calls are inlined into it and would then
  use AVX too. Calling a kernel doesn't cause that, even in a loop, but other code in the handler or
  its `on_replaced` can: `simd`, or a loop that has vector work, a bit scan, a shift by a variable
  or a `mul_high`. `Mask.of` has a loop that may be vectorized, unless its kinds are written out, so
  make any other mask beforehand.
- A kernel has no lock, so a handler mustn't interrupt another call on the same kernel.

### Which builds are safe
The promise is for `stet build` and `stet release`, with a profile (a .counts file) or without. **It
leaves out:**
- `--dev` and `--debug` builds.
- The build with counters that `stet build --profile` runs your command on. So don't run that one
  under real interrupts, or have its handlers save the AVX state.
- Any build that fails the check below. A package can't forbid AVX, so this one avoids all that's
  known to make the compiler choose it. No profile that was tried fails, but not every profile can
  be tried, and another version of Stet may choose differently.

**Check each build that you ship,** and again whenever its profile or Stet changes. This lists the
functions of a program or a library that are built for AVX:

```sh
nm out/libdesk.a | grep _v3
```

It mustn't list your handler, a function that it calls or is inlined into, or any of this package's
but a `new` or the script runner's. If it does, delete the .counts file and build again, or have
that handler save the AVX state. `stet asm HANDLER PROGRAM` finds a handler wherever it was inlined,
and says "AVX2 copy" if it's built that way.

## Scripted runs
`script.run` takes a list of actions for each task and runs them on a simulated clock. Its report
has the deliveries, replacements and waiting times, and the steps that were refused or are stuck.
Shares are an optional third argument, and `report.kind_counts[mailbox][kind]` is as it stood at the
end.

```stet
import desk/mailboxes { Limits, Mask, Message }
import desk/mailboxes/script { Action }

fn main() {
  tasks: List<List<Action<Int>>> = [
    [:send(0, Message { kind: 2, priority: 0, payload: 41 }, :forever)],
    [:pause(5), :receive(0, Mask.all(), :no_wait)],
  ]

  for each in script.run([Limits { capacity: 1 }], tasks).deliveries {
    Console.print("{each.message.payload} waited {each.waited} ticks")  // 41 waited 5 ticks
  }
}
```
demo/main.stet is a longer one. It also runs a minute of a show in which nobody reads reports, where
17,120 of 24,000 fader moves are refused without shares, and none with them. Build it with
`stet build demo/main.stet -o tmp/demo`.

## Speed
These are from one x86-64 core. bench/console.stet runs a large console's traffic, with 64 tasks, 16
mailboxes of 256 places and 16-byte payloads, in a kernel of about 400 KB. Both tables were timed
before there were shares, and what those add is below.

| Load | Time |
|-|-:|
| 100 million sends and 57 million receives, with the scheduler that makes them | 2.8 s |
| 20 runs of a script of a million actions | 0.6 s |

bench/main.stet times one kind of call at a time.

| One round | 256 messages, 16 tasks | 1,000,000 messages, 10,000 tasks |
|-|-:|-:|
| Send and receive, among 3 kinds | 15 ns | 60 ns |
| Send and receive, among 32 kinds of one priority | 30 ns | 70 ns |
| Replace a fader value | 3 ns | 45 ns |
| Hand off, wake, and sleep again with a timeout | 20 ns | 20 ns |
| The same, with a timeout of up to a million ticks | 40 ns | 45 ns |

Choosing a message compares one number for each kind, however many are queued. A timeout of under
1,024 ticks takes constant time, and a longer one takes time in the logarithm of the number of
tasks.

Two things take longer as a kernel grows. It's meant for tens of sleepers on a mailbox and not
thousands, and for keys that your own program chooses.
- A handoff to one of a mailbox's first eight sleepers needs no search, and one to a later sleeper
  passes over those ahead of it that want other kinds. So does the first send of a kind after the
  last such sleeper for it has woken. That's 80 ns with 63 sleepers, and 14 µs with 10,000.
- Keys go through a fixed hash, in one table for all the mailboxes. Keys that collide make a search
  as long as there are such messages, in any mailbox. Replacing one of 256 takes 450 ns if their
  keys are multiples of 832,040, and under 10 ns if they're multiples of 1, 512, 1,000 or 65,536.

A kernel takes about 5 KB, and 10 KB for each mailbox. Each place and each task takes a
payload and about 40 bytes, and a task another payload and 100 bytes. `send` and `receive` are
inlined, so if your code has to be small, call each from one function of your own.

### What shares cost
**Memory.** They account for 5 of each mailbox's 10 KB, whether it has any or not: 4 KB to line
blocked senders up by kind, and 1 KB for the shares and counts. They add nothing to a place or a
task.

**Time.** With no shares, counting each kind makes the console's load take about 1.06 times as long
as in the table. The times here are from a slower machine than those above.

| One round | 256 messages, 16 tasks | 1,000,000 messages, 10,000 tasks |
|-|-:|-:|
| Send and receive, with no shares | 30 ns | 60 ns |
| The same, in a mailbox that has shares | 40 ns | 70 ns |
| Receive, admit a sender and block it again, with no shares (45 ns before there were any) | 60 ns | 60 ns |
| The same, with every other task blocked at a ceiling, among 31 kinds | 90 ns | 105 ns |
| Change a share, letting nobody in | 20 ns | 20 ns |

Deciding whether a message has room takes constant time. Choosing a blocked sender compares at most
two numbers for each kind, however many messages are queued or senders are held back. The larger
kernel is slower because less of it is in the cache.

`set_shares` looks at all 32 kinds, so with two shares it takes about seven times as long as
`set_share`. A change takes longer for each sender that it lets in: 0.35 ms for 10,000 of them. Once
a kind has been given a share, a mailbox runs at the speed of one that has shares, even if they're
all taken away.

## What's proved and what's tested
**Proved,** for any series of calls on a `Kernel`. The claims are in mailboxes.stet, and rules.stet
defines their terms.
- `receive` returns the most urgent message of the kinds in its mask, and the oldest among equals.
  It takes that one away and no other, and it only comes back with nothing if nothing matches.
  A message is as old as its `send`, unless it replaced one of the same priority and took its place.
  `Mask.of` has just the kinds that it's given.
- `send` hands its message to the sleeper that has slept the most ticks, of those that want it. If
  there's none, it queues the message if that replaces a queued one or has room. Only otherwise does
  it block, or return `:full` and change nothing. Room is as in the table under Shares, by the
  shares that the kernel was made with, which only `set_share` and `set_shares` change.
- A message without a key is never overwritten. One with a key is overwritten only by a send to its
  mailbox with the same kind and key, and at least its priority. Unless that send returns `:full`,
  no older value is left in the mailbox to arrive after the new one. That doesn't cover a value that
  was already handed to a sleeper, whose task may be resumed later.
- `send_reporting` keeps the same rules as `send`. It reports only queued messages that it replaces,
  and as many as it replaces.
- Routine messages never fill more than the capacity less the reserve, and a cue never waits while
  fewer cues are queued than the reserve.
- A kind never has more routine messages queued than its ceiling. While it has fewer than its kept
  places, and cues are within their reserve, its routine messages never wait and are never refused.
- `set_share` is refused in just the three cases under "Changing shares during a show", and then
  changes nothing. Otherwise it gives the kind its new share, and lets in the blocked senders who
  then have room. No message is lost or moves in line, and other kinds' shares and other mailboxes
  are as they were. Every other rule here holds after it.
- `set_shares` does the same for each kind that it names, wherever that is in the list, or else for
  none. Its answer is as in that table. Blocked senders are let in by the new shares alone, so none
  takes a place that they keep. `:too_many_kept` depends only on the shares and the limits, and any
  other refusal leaves a routine message that can be received.
- `kind_counts` gives the number of a kind's routine messages that are really queued, and the most
  that have been after any call.
- `Limits.allows` is true just when no kind has two shares and the kept places fit beside the
  reserve.
- In `counts`, `queued` is the number of messages really queued. `received` goes up by one for each
  message that's returned or handed over, `replaced` for each queued one that's overwritten, and
  `accepted` for each send that succeeds, at once or by waking with `:sent`. Accepted equals
  received plus replaced plus queued.
- No task sleeps while there's a message for it, and no sender is blocked while its own message has
  room. A blocked sender's message is never dropped without its sender being told why.
- A blocked sender is only let in if its message has room. It never takes a place that could have
  gone to a blocked message that's more urgent, or as urgent and older.
- `advance_to` times out just the waits that are due, and leaves no deadline at or before the new
  time. `next_deadline` is the earliest, and `cancel` ends just its task's wait.
- `next_woken` reports each woken task once, with the outcome that it was given, and only returns
  none when no task is woken. `waited` runs from the call that blocked until the wait ended, which
  for a timeout is its deadline, however far the clock jumps.
- No index, sum or conversion in the kernel can fail, and it always has a slot for a message. Each
  of its loops ends, with its work done.

The compiler also checks that `send`, `send_reporting`, `receive`, `set_share`, `set_shares`,
`advance_to`, `cancel` and `next_woken` never allocate. That leaves out whatever your own
`on_replaced` does.

**Where the proofs stop.** The rules above are proved for the payloads and closures that this
package itself uses, such as an Int payload. For your own, your program's build proves again just
that the kernel's guards can't fail, which are its checks on indexes, sums and the like. So `stet
check` says that it leaves some guards to `stet prove`, and a first `stet add` or release can take a
minute.

**Checked on every call.** The caller's mistakes that are listed above panic. So does a kernel that
has queued 2^59 messages or started 2^63 long timeouts, and a mailbox whose totals outgrow an Int.
The kernel has no other panics, but `Kernel.new` stops the program if there isn't the memory for it.
Most of the kernel's indexes keep their run-time checks, though they're proved.

**Only tested.**
- Which sleeper gets a message, of those that fell asleep on the same tick.
- The order of wakeups.
- The `change_shares` loop above, in demo/changing.tests: that it ends, passes on every message that
  it takes, and takes none for a change that can never be made.
- That a call takes no longer with more messages queued, which bench/main.stet measures by hand.
- That your `on_replaced` is called just once for each replaced message, and for nothing else. The
  proof stops at a one-line helper that calls it, and would allow one replaced message to be
  reported twice in place of another.
- That a call uses no AVX, which depends on the compiler. For x86-64 Linux, test/no_avx_in_calls.sh
  follows every path that doesn't panic through each call's machine code, with payloads of 16, 32,
  48 and 64 bytes. It refuses AVX, `simd`, and the scans and shifts that a profile could turn into
  AVX. test/no_avx_in_loops.sh makes each call in a loop, test/no_avx_with_profiles.sh does that with
  drawn profiles, and test/timer_register.sh watches a register across a profiled timer handler.
  The scripts in slow/, which are run by hand, try each size from 1 to 64, other shapes, `--min`,
  every call inlined, and a release with a profile.
- That `Kernel.new` touches all of its storage, which depends on the compiler too. On Linux,
  test/page_faults.sh uses every slot, timer and wakeup of kernels of up to 200,000 tasks, and
  counts no page faults.
- Scripted runs. The runner allocates, and has 22 guards, 2 calls of `panic` and 4 loops that aren't
  proved safe or finite. Those are the guards and loops that `stet add` counts, and a program that
  doesn't import `script` has none of them.

With shares and without, random steps and random scripts are compared with plain versions that
search lists (tests/model.tests and tests/plain_run.tests), and random scripts are searched for lost
messages, stale fader values, late wakeups, and cues or faders that were crowded out
(tests/harm.tests). Random changes of one share and of several are compared and searched in the same
ways. test/console.sh checks the answers to the console's whole load, and test/importer.sh that the
first example above can be released as a project of its own. slow/importer.sh, which is run by hand,
does that for a program with its own payload, closure and shares, changes of share, and a script.

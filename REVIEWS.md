# Reviews

## 2027-01-09, at 9c49e77
**No bug found.**

### What was tried
- 900,000 random steps on 1,500 kernels, 116,000 of them changes of share, against a separate model
  of the documented rules. They had up to 39 tasks, mailboxes of no places, wakeups left unread and
  timeouts on both sides of 1,024 ticks. Every answer, count, peak and order of wakeups agreed.
- 3,000 random scripts with shares and up to 149 tasks, against that model. Every report agreed.
- Edges: shares of 2^32 and 2^56 places, waits that end on the last tick and after it, an empty
  script, and one send that replaces 32 versions.
- Size: a million blocked senders let in by one change, 10,000 mailboxes with the same keys, and a
  script of a million tasks. None took much over a second.
- 22 handlers with payloads of 8 and 64 bytes, most of them loops and one of them README.md's retry
  loop. None was built for AVX, and two that should have been were.
- README.md's four examples, and the release of an importer with an empty payload and one that holds
  a NaN. An `on_replaced` that can fail doesn't compile, so it can't leave a send half done.

### For the owner to decide
README.md or NOTES.md allows each of these, but they could hurt in a show. The worst is first.

1. **A change of share is refused while reports are flooding the mailbox,** which is when it's most
   wanted (the open question in NOTES.md). With 8 places, a reserve of 2 and 6 reports queued, a
   ceiling of 2 for reports is refused, so is keeping 1 place for faders, and a fader gets `:full`.
   With one task that keeps sending reports and waits for room, each freed place is refilled, and
   both changes were still refused after each of 1,000 receives. The ticket names only the refusal
   for keeping too many places in all, and `false` doesn't say which refusal it was.
2. **README.md's way around that throws messages away, cues first.** Its loop receives and discards
   messages of the reports' kind until the change is made. With 6 reports and a cue of that kind
   queued, it discarded the cue and then the 2 oldest reports.
3. **A fader's value can be lost though its sender would wait forever.** In a full mailbox, task 0
   blocks forever with level 40, and task 1 sends level 60 for that fader, waiting up to 5 ticks.
   Task 0 wakes as superseded, task 1 times out, and neither level arrives unless task 1 sends again.
4. **Two receivers can apply a fader's values out of order.** Level 40 is handed to sleeping task 0.
   Before that task is resumed, level 60 is sent and another task receives it. Then `next_woken`
   gives task 0 level 40.
5. **Kept places give way to a burst of cues.** With 4 places, a reserve of 1 and 4 cues queued,
   keeping 3 places for faders returns true, and the next fader gets `:full`.

## 2027-01-09, at e6866c5
**One bug found.** This review looked where the one above didn't.

### Bug: after a profile-guided build, a timer handler harms the task that it interrupted
**Input.** On x86-64 with AVX2, add the package to a project whose src/desk.stet is:

```stet
import desk/mailboxes { Kernel, Limits, Mask }

pub type Desk { kernel: Kernel<Int> }

export fn Desk.new() -> Desk {
  Desk { kernel: Kernel.new([Limits { capacity: 8 }], 16, 0) catch _ { panic("too large") } }
}

export fn Desk.sleep(edit self, task: u32) { _ = @kernel.receive(0, Mask.all(), :up_to(task, 1)) }

export fn Desk.on_timer(edit self) {
  @kernel.advance_to(@kernel.now() + 1)
  while @kernel.next_woken() is some(_) {}
}
```
host.c stands in for a task that's using ymm9, and a handler that restores just xmm9:
```c
#include "desk.h"
#include <stdio.h>

int main(void) {
  static desk_Desk desk;
  long in[4] = {1, 2, 3, 4}, out[4];
  desk_Desk_new(&desk);
  for (int round = 0; round < 100000; round++) {
    for (int task = 0; task < 9; task++) desk_Desk_sleep(&desk, task);
    asm volatile("vmovdqu %0, %%ymm9" :: "m"(in) : "memory");
    desk_Desk_on_timer(&desk);
    asm volatile("movups %1, %%xmm9; vmovdqu %%ymm9, %0" : "=m"(out) : "m"(in) : "memory");
  }
  printf("%ld %ld %ld %ld\n", out[0], out[1], out[2], out[3]);
}
```
```sh
run='cc -O2 -mgeneral-regs-only -iquote out host.c out/desk_rt.c out/libdesk.a -pthread -o host && ./host'
stet build src/desk.stet --lib c -o out --profile -- sh -c "$run"  # This writes src/desk.counts.
rm -r out && stet release src/desk.stet --lib c -o out && sh -c "$run"
```

**The right answer** is `1 2 3 4`, by rule 8 in NOTES.md. The payload is 8 bytes, and the handler
only calls the kernel. README.md makes that promise for `stet build` and `stet release`, and the only
build that it leaves out is `--dev`. Stet calls `--profile` experimental, but both commands use the
counts whenever the file is there.

**What it did.** It printed `1 2 0 0`, so the task's numbers changed with no warning, and the
release passed. The handler is built for AVX, and runs `vzeroupper`. `stet build` does the same.
With no counts, or with 8 sleepers in place of 9, it printed `1 2 3 4`. In six profiled programs
that were all in Stet, with payloads of 16 and 64 bytes, `Kernel.advance_to` itself had a copy with
AVX instructions.

### What else was tried
- A C host that made 20,000 random calls an instruction at a time, in a plain build and a release
  with no counts. None ran an AVX instruction, or took 2 KB of stack. 60 more handlers, most of them
  loops, weren't built for AVX, and two that should have been were.
- A copy of a busy kernel. It gave the original's answers for a million calls, and the heap didn't
  grow.
- 18 mistakes by a caller, which all panicked, and three kernels that are too large, which all failed.
- Payloads of 65 bytes to 64 KB, through a handoff, a replacement, a blocked send and a script.
- The demo as JavaScript and as Wasm, and the console's load with `--min`. The answers were the same.
- The console's load before and after `set_share` was added. Any difference was within the noise.
- The hash's formula, on keys in steps of powers of 2 and 10. No bucket had more than 5.

### For the owner to decide
These add to the five above. The worst is first.

6. **Moving kept places from one kind to another can lose them for both,** even within one critical
   section. There are 8 places, a reserve of 2 and 4 kept for kind 1, with 2 reports queued and 4
   blocked. Keeping 4 for kind 3 is refused, and README.md says that it can be made once another
   kind keeps fewer. But taking kind 1's share away lets the 4 reports in. Then the change for kind 3
   is still refused, so is giving kind 1 its places back, and both kinds get `:full`. It works if
   reports are given a ceiling of 2 first, which README.md doesn't mention.
7. **README.md's advice to receive and try again never ends if an operator keeps too many places.**
   With 128 places, a reserve of 8 and 121 to be kept for faders, a loop like the example's discarded all
   10 reports and was still going after a million tries. No call reads a mailbox's shares or limits,
   so a caller has to keep its own copy to know which refusal it got.
8. **A large kernel doesn't touch all its memory in `Kernel.new`.** No call allocates, but once every
   task had slept and timed out, a kernel of 10,000 tasks had 0.4 MB more resident, and one of
   100,000 had 4 MB more. So a call in a handler can take a page fault, unless the host locks its
   memory. With 64 tasks there was no growth.

# Reviews

## 2027-01-09, at 9c49e77
**No bug found.**

### What was tried
- 900,000 random steps on 1,500 kernels, 116,000 of them changes of share, against a separate model
  of the documented rules. They had up to 39 tasks, mailboxes of no places, wakeups left unread and
  timeouts on both sides of 1,024 ticks. Every answer, count, peak and order of wakeups agreed.
- 3,000 random scripts with shares and up to 149 tasks, against that model. Every report agreed.
- Edges: shares of 2^32 and 2^56 places, waits that end on the last tick and after it, an empty
  script, and one send that replaces 32 versions.
- Size: a million blocked senders let in by one change, 10,000 mailboxes with the same keys, and a
  script of a million tasks. None took much over a second.
- 22 handlers with payloads of 8 and 64 bytes, most of them loops and one of them README.md's retry
  loop. None was built for AVX, and two that should have been were.
- README.md's four examples, and the release of an importer with an empty payload and one that holds
  a NaN. An `on_replaced` that can fail doesn't compile, so it can't leave a send half done.

### For the owner to decide
README.md or NOTES.md allows each of these, but they could hurt in a show. The worst is first.

1. **A change of share is refused while reports are flooding the mailbox,** which is when it's most
   wanted (the open question in NOTES.md). With 8 places, a reserve of 2 and 6 reports queued, a
   ceiling of 2 for reports is refused, so is keeping 1 place for faders, and a fader gets `:full`.
   With one task that keeps sending reports and waits for room, each freed place is refilled, and
   both changes were still refused after each of 1,000 receives. The ticket names only the refusal
   for keeping too many places in all, and `false` doesn't say which refusal it was.
2. **README.md's way around that throws messages away, cues first.** Its loop receives and discards
   messages of the reports' kind until the change is made. With 6 reports and a cue of that kind
   queued, it discarded the cue and then the 2 oldest reports.
3. **A fader's value can be lost though its sender would wait forever.** In a full mailbox, task 0
   blocks forever with level 40, and task 1 sends level 60 for that fader, waiting up to 5 ticks.
   Task 0 wakes as superseded, task 1 times out, and neither level arrives unless task 1 sends again.
4. **Two receivers can apply a fader's values out of order.** Level 40 is handed to sleeping task 0.
   Before that task is resumed, level 60 is sent and another task receives it. Then `next_woken`
   gives task 0 level 40.
5. **Kept places give way to a burst of cues.** With 4 places, a reserve of 1 and 4 cues queued,
   keeping 3 places for faders returns true, and the next fader gets `:full`.

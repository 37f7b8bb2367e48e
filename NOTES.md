# Notes

## Open questions
None.

## Rules that must always hold
1. A receiver gets the most urgent message of the types that it asked for, and the oldest among
   equals.
2. Only a message that's marked replaceable is ever overwritten, and an old value for a fader never
   arrives after a newer one.
3. Routine traffic never uses the room that's reserved for cues.
4. No message is lost or received twice: those accepted equal those received, replaced or still
   queued.
5. No task sleeps while there's a message for it, or after its timeout, and no sender stays blocked
   while its own message has room.
6. Once a kernel is made, it needs no more memory. Allocating once, in `Kernel.new`, is fixed
   storage. That touches all of it, so no later call takes a page fault on it while the host keeps
   it resident.
7. Every call on a kernel ends, and only panics for a caller's mistake or at a limit of its life.
8. With a payload of up to 64 bytes, an interrupt handler that saves the general and SSE registers
   can make any call on a kernel without harming the task that it interrupted. So no such call uses
   an AVX register or instruction, unless it panics. `Kernel.new` and scripted runs are exempt.
   Nor does a call get its handler built for AVX, though the handler's own code can. That holds with
   a profile as without, in the builds that README.md names.
9. A kind never has more routine messages queued than its ceiling. While it has fewer than its kept
   places, and cues are within their reserve, a routine message of that kind never waits and is
   never refused, whatever other kinds have sent.
10. With shares, a call takes no longer for there being more messages queued.
11. A refused change of shares changes nothing, and no change touches another mailbox or the share
    of a kind that it doesn't name. A change that what's queued doesn't fit is refused.
12. A change of shares loses no message, and leaves the order of receiving as it was.
13. A change of several shares is made whole or not at all, and no blocked sender takes a place
    that's kept after it.
14. Its refusal gives the first reason that applies, and is "too many kept" just when no receiving
    could help.
15. README.md's way to make a change always ends, passes on every message that it takes, and takes
    none for a change that can never be made.

## Other rules
- An update replaces only versions that are no more urgent than itself. A more urgent one is left,
  and is received first.
- A replacement keeps the place in line of the one of its priority that it overwrites, so it's
  received before equals that were sent between the two.
- A value that isn't accepted yet displaces a blocked one, whose sender wakes with `:superseded`.
  Only the newest value is wanted, so if that times out or is canceled, its sender has to try again.
- A blocked sender's message can be received, like any other that matches.
- A mailbox has tens of sleepers and not thousands, and the console chooses its own keys. So
  sleepers may be searched, and keys go through a fixed hash.
- Of the sleepers that match a message, the one that has slept the longest gets it. Tasks have no
  priorities of their own.
- A message is as old as its `send`, however long it was blocked, and counts as accepted once it's
  queued or received.
- A message counts as received as soon as it's handed to a sleeper. It can't be replaced or
  canceled after that.
- A blocked sender's message that's superseded is counted as neither accepted nor replaced.
- A send that returns `:full` changes nothing, and so replaces nothing.
- Only queued routine messages can get a change of share refused. Cues that have spilled past their
  reserve don't, and nor do blocked senders, who stay blocked if they still have no room.
- A wait of n ticks times out when the clock reaches its start plus n. Waits time out by deadline,
  and then by age. A wait of 0 ticks doesn't block.
- In a script, a task goes on to its next action however the last one ended, and only waits and
  pauses take time. A run fails if it reaches an unknown mailbox, or a pause past the last tick.
- A kernel's capacities and tasks add up to less than 2^32. In its life it can queue 2^59 messages,
  which would take over a century, and then it panics. It also panics after 2^63 timeouts of 1,024
  ticks or more, and when a mailbox's totals outgrow an Int.

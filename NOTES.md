# Notes

## Rules that must always hold
1. A receiver gets the most urgent message of the kinds that it asked for, and the oldest among
   equals.
2. Only a message that's marked replaceable is ever overwritten, and an old value for a fader never
   arrives after a newer one.
3. Routine traffic never uses the room that's reserved for cues, and a kind never has more routine
   messages queued than its ceiling. While a kind has fewer than its kept places, and cues are
   within their reserve, its routine messages never wait and are never refused.
4. No message is lost or received twice: those accepted equal those received, replaced or still
   queued.
5. No task sleeps while there's a message for it, or after its timeout, and no sender stays blocked
   while its own message has room.
6. A change of shares is made whole or not at all, and is refused if what's queued doesn't fit it.
   A refusal changes nothing and gives the first reason that applies, which is "too many kept" just
   when no receiving could help. A change that's made touches no other mailbox or kind's share,
   moves no message in line, and lets no blocked sender take a place that it keeps.
7. README.md's way to make a change always ends, passes on every message that it takes, and takes
   none for a change that can never be made.
8. Every call on a kernel ends, and only panics for a caller's mistake or at a limit of its life.
   With shares, a call takes no longer for there being more messages queued.
9. `Kernel.new` allocates all of a kernel's storage and touches it. No later call needs more memory,
   or takes a page fault on that storage while the host keeps it resident.
10. With a payload of up to 64 bytes, an interrupt handler that saves the general and SSE registers
    can make any call on a kernel without harming the task that it interrupted. So no such call uses
    an AVX register or instruction unless it panics, or gets its handler built for AVX. That holds
    with a profile as without, in the builds that README.md names. `Kernel.new` and scripted runs
    are exempt.

## Other rules
- A message that has been handed to a sleeper can't be replaced or canceled.
- Tasks have no priorities of their own.
- A wait of n ticks times out when the clock reaches its start plus n, and one of 0 ticks doesn't
  block. Waits time out by deadline, and then by age.
- In a script, a task goes on to its next action however the last one ended, and only waits and
  pauses take time. A run fails if it reaches an unknown mailbox, or a pause past the last tick.
- A kernel's capacities and tasks add up to less than 2^32, or else `Kernel.new` fails.

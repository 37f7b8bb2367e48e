# Notes

## Open questions
- **How old is a replacement?** The spec says "oldest first among equals" and "overwritten". Here a
  new value takes the place in line of the one that it overwrites. If it went to the back, a fader
  that kept moving might never be read.
- **May an update replace one of another priority?** Here it replaces those that are no more urgent
  than itself. A more urgent one is left, and is received first, so values stay in the order they
  were sent and a routine update never takes over a cue's room.
- **Does a blocked sender's message count as a match?** Here it does. Otherwise a mailbox that's full
  of status reports would keep a cue from the task that's asking for it.

## Rules that must always hold
1. A receiver gets the most urgent message of the types that it asked for, and the oldest among
   equals.
2. Only a message that's marked replaceable is ever overwritten, and an old value for a fader never
   arrives after a newer one.
3. Routine traffic never uses the room that's reserved for cues.
4. No message is lost or received twice: those accepted equal those received, replaced or still
   queued.
5. No task sleeps while there's a message or room for it, or after its timeout.
6. Once a kernel is made, it needs no more memory.

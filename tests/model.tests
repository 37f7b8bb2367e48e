// The plain version of a kernel. It keeps lists and searches them from the start, and it shares
// only the types of the package.

import ../mailboxes {
  Counts, Limits, Mailbox, Mask, Message, Outcome, Received, Sent, Task, Wait, Wakeup,
}

type Letter { mailbox: Mailbox, message: Message<Int> }
type Sleeper { task: Task, mailbox: Mailbox, mask: Mask }

pub type Model {
  limits: List<Limits>,
  letters: List<Letter> = [],    // Oldest first.
  sleepers: List<Sleeper> = [],  // Oldest first.
  woken: List<Wakeup<Int>> = [],
  totals: List<Counts>,
  pub replaced: List<Message<Int>> = [],
}

pub fn Model.new(limits: [Limits]) -> Model { Model { limits, totals: limits.map(_ => Counts {}) } }

fn is_cue(message: Message<Int>) -> Bool { message.priority >= 16 }

fn matches(mask: Mask, message: Message<Int>) -> Bool { (mask.bits >> message.kind) % 2 == 1 }

fn is_outdated_by(letter: Letter, mailbox: Mailbox, newer: Message<Int>) -> Bool {
  older = letter.message
  letter.mailbox == mailbox
    and older.key is not none
    and (older.kind, older.key) == (newer.kind, newer.key)
    and older.priority <= newer.priority
}

pub fn Model.counts(self, mailbox: Mailbox) -> Counts {
  queued = @letters.filter(letter => letter.mailbox == mailbox)
  routine = queued.count(letter => not is_cue(letter.message))
  Counts { ..@totals[mailbox], queued: queued.size, routine }
}

fn Model.has_room(self, mailbox: Mailbox, message: Message<Int>) -> Bool {
  Counts { queued, routine, .. } = @counts(mailbox)
  free = @limits[mailbox].capacity - queued
  kept_for_cues = max(@limits[mailbox].cue_reserve - (queued - routine), 0)
  if is_cue(message) { free > 0 } else { free > kept_for_cues }
}

// Returns the position of the most urgent letter that passes a test, and the first among equals.
fn Model.best(self, passes: fn(Letter) -> Bool) -> Size? {
  for priority in reverse 0..32 {
    at = @letters.find_where(letter => letter.message.priority == priority and passes(letter))
    if at is not none { return at }
  }

  none
}

pub fn Model.send(edit self, mailbox: Mailbox, message: Message<Int>) -> Sent {
  wanting = @sleepers.first_where(each => each.mailbox == mailbox and matches(each.mask, message))
  if wanting?.task is some(task) {
    @totals[mailbox].accepted += 1
    @totals[mailbox].received += 1
    @wake(task, :received(message))
    return :handed_to(task)
  }

  is_replacement = @letters.any(letter => is_outdated_by(letter, mailbox, message))
  if not is_replacement and not @has_room(mailbox, message) { return :full }

  var position: Size? = none
  for at in reverse 0..@letters.size {
    if not is_outdated_by(@letters[at], mailbox, message) { continue }
    older = @letters.remove(at)
    @replaced.push(older.message)
    @totals[mailbox].replaced += 1
    if older.message.priority == message.priority { position = at }
  }

  @letters.insert(position else @letters.size, Letter { mailbox, message })
  @totals[mailbox].accepted += 1
  if is_replacement { :replaced } else { :queued }
}

pub fn Model.receive(edit self, mailbox: Mailbox, mask: Mask, wait: Wait) -> Received<Int> {
  at = @best(letter => letter.mailbox == mailbox and matches(mask, letter.message)) else {
    :forever(task) = wait else return :empty
    @sleepers.push(Sleeper { task, mailbox, mask })
    return :blocked
  }

  @totals[mailbox].received += 1
  :message(@letters.remove(at).message)
}

fn Model.wake(edit self, task: Task, outcome: Outcome<Int>) {
  @sleepers.retain(sleeper => sleeper.task != task)
  @woken.push(Wakeup { task, outcome })
}

pub fn Model.next_woken(edit self) -> Wakeup<Int>? {
  if @woken.is_empty() { none } else { @woken.remove(0) }
}

pub fn Model.is_running(self, task: Task) -> Bool {
  not @sleepers.any(sleeper => sleeper.task == task) and not @woken.any(each => each.task == task)
}

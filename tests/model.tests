// The plain version of a kernel. It keeps lists and searches them from the start, and it shares
// only the types of the package.

import ../mailboxes {
  Changed, Counts, Kind, KindCounts, Limits, Mailbox, Mask, Message, Outcome, Received, Sent, Share,
  Task, Ticks, Wait, Wakeup,
}

// A letter is queued, unless its sender is still blocked.
type Letter { mailbox: Mailbox, message: Message<Int>, sender: Task? }
type Sleeper { task: Task, mailbox: Mailbox, mask: Mask }
type Waiting { task: Task, since: Ticks, deadline: Ticks? }

pub type Model {
  limits: List<Limits>,
  shares: List<List<Share>>,
  letters: List<Letter> = [],    // Oldest first.
  sleepers: List<Sleeper> = [],  // Oldest first.
  waiting: List<Waiting> = [],   // Senders and receivers, oldest first.
  pub now: Ticks = 0,
  woken: List<Wakeup<Int>> = [],
  totals: List<Counts>,
  peaks: Map<(Mailbox, Kind), Size> = Map(),
  pub replaced: List<Message<Int>> = [],
}

pub fn Model.new(limits: [Limits], shares: [List<Share>] = []) -> Model {
  Model { limits, shares, totals: limits.map(_ => Counts {}) }
}

fn is_cue(message: Message<Int>) -> Bool { message.priority >= 16 }

fn matches(mask: Mask, message: Message<Int>) -> Bool { (mask.bits >> message.kind) % 2 == 1 }

fn is_outdated_by(letter: Letter, mailbox: Mailbox, newer: Message<Int>) -> Bool {
  older = letter.message
  letter.mailbox == mailbox
    and older.key is not none
    and (older.kind, older.key) == (newer.kind, newer.key)
    and older.priority <= newer.priority
}

fn task_of(wait: Wait) -> Task? {
  match wait {
    :no_wait => none
    :up_to(task, ticks) => if ticks > 0 { task } else { none }
    :forever(task) => task
  }
}

pub fn Model.counts(self, mailbox: Mailbox) -> Counts {
  queued = @letters.filter(letter => letter.mailbox == mailbox and letter.sender is none)
  routine = queued.count(letter => not is_cue(letter.message))
  Counts { ..@totals[mailbox], queued: queued.size, routine }
}

fn Model.routine_count(self, mailbox: Mailbox, kind: Kind) -> Size {
  @letters.count(each => {
    each.mailbox == mailbox
      and each.sender is none
      and each.message.kind == kind
      and not is_cue(each.message)
  })
}

pub fn Model.kind_counts(self, mailbox: Mailbox, kind: Kind) -> KindCounts {
  KindCounts { queued: @routine_count(mailbox, kind), peak: @peaks.get((mailbox, kind)) else 0 }
}

// This comes last in each call that can queue a message.
fn Model.note_peaks(edit self, mailbox: Mailbox) {
  for kind in Set.of(@letters.map(letter => letter.message.kind)) {
    KindCounts { queued, peak } = @kind_counts(mailbox, kind)
    @peaks[(mailbox, kind)] = max(peak, queued)
  }
}

fn Model.has_room(self, mailbox: Mailbox, message: Message<Int>) -> Bool {
  Counts { queued, routine, .. } = @counts(mailbox)
  free = @limits[mailbox].capacity - queued
  kept_for_cues = max(@limits[mailbox].cue_reserve - (queued - routine), 0)
  if is_cue(message) { return free > 0 }

  var kept_for_kinds = 0
  for share in @shares.get(mailbox) else [] {
    used = @routine_count(mailbox, share.kind)
    if share.kind == message.kind {
      if share.ceiling == used { return false }
      if used < share.kept { return free > kept_for_cues }
    }

    if used < share.kept { kept_for_kinds += share.kept - used }
  }

  free > kept_for_cues + kept_for_kinds
}

// Returns the position of the most urgent letter that passes a test, and the first among equals.
fn Model.best(self, passes: fn(Letter) -> Bool) -> Size? {
  for priority in reverse 0..32 {
    at = @letters.find_where(letter => letter.message.priority == priority and passes(letter))
    if at is not none { return at }
  }

  none
}

pub fn Model.send(edit self, mailbox: Mailbox, message: Message<Int>, wait: Wait) -> Sent {
  wanting = @sleepers.first_where(each => each.mailbox == mailbox and matches(each.mask, message))
  if wanting?.task is some(task) {
    @totals[mailbox].accepted += 1
    @totals[mailbox].received += 1
    @wake(task, :received(message))
    return :handed_to(task)
  }

  is_replacement =
    @letters.any(each => each.sender is none and is_outdated_by(each, mailbox, message))
  is_accepted = is_replacement or @has_room(mailbox, message)
  if not is_accepted and task_of(wait) is none { return :full }

  var position: Size? = none
  for at in reverse 0..@letters.size {
    if not is_outdated_by(@letters[at], mailbox, message) { continue }
    older = @letters.remove(at)
    if older.message.priority == message.priority { position = at }
    if older.sender is some(sender) {
      @wake(sender, :superseded)
    } else {
      @replaced.push(older.message)
      @totals[mailbox].replaced += 1
    }
  }

  letter = Letter { mailbox, message, sender: if is_accepted { none } else { task_of(wait) } }
  @letters.insert(position else @letters.size, letter)
  if not is_accepted {
    @begin(wait)
    return :blocked
  }

  @totals[mailbox].accepted += 1
  @admit_senders()
  @note_peaks(mailbox)
  if is_replacement { :replaced } else { :queued }
}

pub fn Model.receive(edit self, mailbox: Mailbox, mask: Mask, wait: Wait) -> Received<Int> {
  at = @best(letter => letter.mailbox == mailbox and matches(mask, letter.message)) else {
    task = task_of(wait) else return :empty
    @sleepers.push(Sleeper { task, mailbox, mask })
    @begin(wait)
    return :blocked
  }

  letter = @letters.remove(at)
  @totals[mailbox].received += 1
  if letter.sender is some(sender) {
    @totals[mailbox].accepted += 1
    @wake(sender, :sent)
  }

  @admit_senders()
  @note_peaks(mailbox)
  :message(letter.message)
}

pub fn Model.set_shares(edit self, mailbox: Mailbox, given: [Share]) -> Changed {
  @shares.grow_to(@limits.size, [])
  shares = @shares[mailbox].filter(each => not given.any(new => new.kind == each.kind)) + given
  routine_places = @limits[mailbox].capacity - @limits[mailbox].cue_reserve
  if shares.sum(each => each.kept) > routine_places { return :too_many_kept }

  var needed = @counts(mailbox).routine
  for each in shares {
    used = @routine_count(mailbox, each.kind)
    if each.ceiling is some(ceiling) and used > ceiling { return :over_ceiling }
    if used < each.kept { needed += each.kept - used }
  }

  if needed > routine_places { return :crowded }
  @shares[mailbox] = shares
  @admit_senders()
  @note_peaks(mailbox)
  :made
}

fn Model.admit_senders(edit self) {
  loop {
    at = @best(each => each.sender is not none and @has_room(each.mailbox, each.message))
      else return
    sender = @letters[at].sender.take() else panic("it's blocked")
    @totals[@letters[at].mailbox].accepted += 1
    @wake(sender, :sent)
  }
}

fn Model.wake(edit self, task: Task, outcome: Outcome<Int>) {
  @sleepers.retain(sleeper => sleeper.task != task)
  @letters.retain(letter => letter.sender != task)
  at = @waiting.find_where(each => each.task == task) else panic("it's waiting")
  @woken.push(Wakeup { task, outcome, waited: @now - @waiting.remove(at).since })
}

fn Model.begin(edit self, wait: Wait) {
  match wait {
    :up_to(task, ticks) =>
      @waiting.push(Waiting { task, since: @now, deadline: Ticks.of(i128(@now) + ticks) })
    :forever(task) => @waiting.push(Waiting { task, since: @now, deadline: none })
    :no_wait => panic("it can't wait")
  }
}

pub fn Model.next_deadline(self) -> Ticks? { @waiting.filter_map(each => each.deadline).min() }

pub fn Model.advance_to(edit self, now: Ticks) {
  while @now < now {
    @now = min(now, @next_deadline() else now)
    for due in @waiting.filter(each => each.deadline == @now) { @wake(due.task, :timed_out) }
  }
}

pub fn Model.cancel(edit self, task: Task) -> Bool {
  is_waiting = @waiting.any(each => each.task == task)
  if is_waiting { @wake(task, :canceled) }
  is_waiting
}

pub fn Model.next_woken(edit self) -> Wakeup<Int>? {
  if @woken.is_empty() { none } else { @woken.remove(0) }
}

pub fn Model.is_running(self, task: Task) -> Bool {
  not @waiting.any(each => each.task == task) and not @woken.any(each => each.task == task)
}

// Runs random scripts in which several tasks act on the same ticks, and looks in each report for
// what would hurt a show. Scripts can't change a share, so those changes are made on a kernel.
// Nothing here knows how a message is chosen, replaced or given room.

import random
import ../mailboxes { Kernel, Kind, Limits, Mailbox, Mask, Message, Priority, Share, Task, Wait }
import ../script { Action, Report, Step }
import ./helpers { contents, kernel_with }
import ./draws { Mix, draw_action, draw_allowed_shares, draw_one_share, draw_several_shares }

type Script = List<List<Action<Int>>>

const limits = [Limits { capacity: 4, cue_reserve: 2 }, Limits { capacity: 1 }]

// With few kinds and keys, and short waits, tasks often meet.
const crowded = Mix {
  kind_count: 2,
  key_count: 2,
  priorities: [0, 8, 16, 24],
  sends_in_8: 4,
  no_waits_in_16: 4,
  timeouts: [0, 1, 2, 3, 4, 5],
  pauses: [0, 1, 2],
}

// Every message has a payload of its own.
fn draw_script(seed: u64) -> Script {
  var rng = random.new(seed)
  List.filled_by(6, task => List.filled_by(40, at => {
    mailbox = Mailbox(rng.below(2))
    draw_action(edit rng, crowded, mailbox, payload: task * 40 + at)
  }))
}

// Each test that calls this runs twice: with no shares, and with some.
fn run(tasks: Script, seed: u64) -> Report<Int> {
  if each(true, false) { return script.run(limits, tasks) }
  var rng = random.new(~seed)
  script.run(limits, tasks, limits.map(own => draw_allowed_shares(edit rng, own, kinds: [0, 1])))
}

fn action_at(tasks: Script, step: Step) -> Action<Int> { tasks[step.task][step.action] }

// Returns the payloads of the sends that finished, and whose tasks weren't told that they failed.
fn accepted_payloads(tasks: Script, report: Report<Int>) -> List<Int> {
  given_up = report.waits.filter(wait => wait.ending is :timed_out | :superseded)
  failed = report.refused + given_up.map(wait => wait.step)
  var payloads = List<Int>()
  for task, actions in tasks {
    reached = report.stuck.first_where(step => step.task == task)?.action else actions.size
    for at, action in actions[..reached] {
      has_failed = failed.any(step => step.task == task and step.action == at)
      if action is :send(_, message, _) and not has_failed { payloads.push(message.payload) }
    }
  }

  payloads
}

test "no message is lost, made up or used twice" (seed: u64) {
  tasks = draw_script(seed)
  report = run(tasks, seed)
  accepted = accepted_payloads(tasks, report)
  gone = report.deliveries.map(each => each.message.payload)
    + report.replacements.map(each => each.older.payload)

  expect Set.of(gone).size == gone.size and Set.of(accepted).has_all(Set.of(gone))
  expect accepted.size == gone.size + report.counts.sum(counts => counts.queued)
  expect accepted.size == report.counts.sum(counts => counts.accepted)
}

test "a message is only overwritten by a value for the same fader" (seed: u64) {
  for each in run(draw_script(seed), seed).replacements {
    expect each.older.key is not none
    expect each.older.key == each.newer.key and each.older.kind == each.newer.kind
  }
}

test "a fader never jumps back to an older value" (seed: u64) {
  var latest = Map<(Mailbox, Kind, u32), Step>()
  for each in run(draw_script(seed), seed).deliveries {
    fader = (each.mailbox, each.message.kind, each.message.key else continue)
    if latest.get(fader) is some(before) {
      expect before.at <= each.sent.at
      expect before.task != each.sent.task or before.action < each.sent.action
    }

    latest[fader] = each.sent
  }
}

test "no task waits past its timeout, or times out early" (seed: u64) {
  tasks = draw_script(seed)
  report = run(tasks, seed)
  for wait in report.waits {
    if action_at(tasks, wait.step) is :send(_, _, :up_to(limit)) | :receive(_, _, :up_to(limit)) {
      expect wait.ticks <= limit and (wait.ticks == limit) == (wait.ending is :timed_out)
    } else {
      expect wait.ending is not :timed_out
    }
  }

  for step in report.stuck {
    expect action_at(tasks, step) is :send(_, _, :forever) | :receive(_, _, :forever)
  }
}

test "no flood of routine traffic delays the cues that the reserve is for" (seed: u64) {
  var rng = random.new(seed)
  var tasks: Script = List.filled_by(5, _ => List.filled_by(30, payload => {
    key: u32? = if rng.below(2) == 0 { none } else { u32(rng.below(3)) }
    message = Message { kind: 0, priority: Priority(rng.below(16)), payload, key }
    Action<Int>.send(0, message, :up_to(rng.below(4)))
  }))

  cue = Action<Int>.send(0, Message { kind: 0, priority: 16, payload: -1 }, :no_wait)
  tasks.push([:pause(rng.below(20)), cue, :pause(rng.below(20)), cue])
  expect run(tasks, seed).refused.all(step => step.task != 5)
}

test "no other traffic delays the faders that places are kept for, or passes a ceiling" (
  seed: u64,
) {
  var rng = random.new(seed)
  var tasks: Script = List.filled_by(5, _ => List.filled_by(30, payload => {
    kind = Kind(2 + rng.below(3))
    if rng.below(4) == 0 { return Action<Int>.receive(0, Mask.of([kind]), :no_wait) }
    key: u32? = if rng.below(2) == 0 { none } else { u32(rng.below(3)) }
    message = Message { kind, priority: Priority(rng.below(16)), payload, key }
    Action<Int>.send(0, message, :up_to(rng.below(4)))
  }))

  // This task never has more than two faders and two cues unread.
  fader = Action<Int>.send(0, Message { kind: 1, priority: 0, payload: -1 }, :no_wait)
  cue = Action<Int>.send(0, Message { kind: 0, priority: 16, payload: -2 }, :no_wait)
  read = Action<Int>.receive(0, Mask.of([0, 1]), :no_wait)
  tasks.push([])
  for _ in 0..4 {
    for action in [cue, fader, cue, fader, read, read, read, read] {
      tasks[5] += [:pause(rng.below(3)), action]
    }
  }

  shares: List<Share> = [Share { kind: 1, kept: 2 }, Share { kind: 2, kept: 1, ceiling: 2 }]
  report = script.run([Limits { capacity: 8, cue_reserve: 2 }], tasks, [shares])
  expect report.refused.all(step => step.task != 5)
  expect report.kind_counts[0][2].peak <= 2
}

// Tries every kept place in a copy of a kernel, once its cues are read.
fn expect_shares_hold(take kernel: Kernel<Int>, shares: [Share]) {
  while kernel.receive(0, Mask.of([3])) is :message(_) {}
  for share in shares {
    queued = kernel.kind_counts(0, share.kind).queued
    expect queued <= (share.ceiling else queued)
    for payload in queued..share.kept {
      expect kernel.send(0, Message { kind: share.kind, priority: 0, payload }) == :queued
    }
  }
}

// Sends to a kernel that has four tasks, and usually receives. Kind 3 is for cues, and the others
// are routine.
fn add_traffic(edit rng: random.Rng, edit kernel: Kernel<Int>, payload: Int) {
  kind = Kind(rng.below(4))
  priority = Priority(rng.below(3) + 16 * Int(kind == 3))
  task = Task(rng.below(4))
  wait: Wait = if kernel.is_running(task) { :forever(task) } else { :no_wait }
  _ = kernel.send(0, Message { kind, priority, payload }, wait)
  if rng.below(4) > 0 { _ = kernel.receive(0, Mask.of([Kind(rng.below(4))])) }
}

// Whether a new kernel with these shares would take all the routine messages that one has queued.
fn could_hold(kernel: Kernel<Int>, own: Limits, shares: List<Share>) -> Bool {
  if not own.allows(shares) { return false }
  var fresh = Kernel<Int>.new([own], task_count: 0, blank: 0, [shares])
  for kind in [Kind(0), 1, 2] {
    for payload in 0..kernel.kind_counts(0, kind).queued {
      if fresh.send(0, Message { kind, priority: 0, payload }) is :full { return false }
    }
  }

  true
}

test "a change is made just when it could hold, and loses or reorders no message" (seed: u64) {
  is_single = each(true, false)
  var rng = random.new(seed)
  own = Limits { capacity: 8, cue_reserve: 2 }
  kinds: List<Kind> = [0, 1, 2]
  var kernel = kernel_with(own.capacity, own.cue_reserve)
  var shares = kinds.map(kind => Share { kind })
  for payload in 0..100 {
    add_traffic(edit rng, edit kernel, payload)
    change: List<Share> = if is_single {
      [draw_one_share(edit rng, kinds)]
    } else {
      draw_several_shares(edit rng, kinds)
    }

    var wanted = shares
    for share in change { wanted[share.kind] = share }

    before = contents(kernel)
    should_be_made = could_hold(kernel, own, wanted)
    is_made = if is_single {
      kernel.set_share(0, change[0])
    } else {
      kernel.set_shares(0, change) is :made
    }

    expect is_made == should_be_made
    if is_made { shares = wanted }
    expect contents(kernel) == before
    expect_shares_hold(kernel, shares)
    while kernel.next_woken() is some(wakeup) { expect wakeup.outcome is :sent }
  }
}

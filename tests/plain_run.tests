// Runs random scripts in a plain way, on the plain kernel, and compares the whole report.

import random
import ../mailboxes { Kind, Limits, Mailbox, Message, Share, Task, Ticks, Wait }
import ../script { Action, Delivery, Ending, Patience, Problem, Replacement, Report, Step, Waited }
import ./model { Model }
import ./draws { Mix, draw_action, draw_allowed_shares }

// Every message has a payload of its own, by which `sends` finds its mailbox and its step.
type PlainRun {
  model: Model,
  mailbox_count: Size,
  steps: List<Step>,
  ready: List<Task>,
  paused: List<(Ticks, Task)> = [],
  sends: Map<Int, (Mailbox, Step)> = Map(),
  report: Report<Int> = Report<Int> {},
}

fn plain_run(
  limits: [Limits],
  tasks: [List<Action<Int>>],
  shares: [List<Share>] = [],
) -> Report<Int> {
  steps = List.filled_by(tasks.size, task => Step { task: Task(task), action: 0, at: 0 })
  ready = steps.map(step => step.task)
  var run = PlainRun { model: Model(limits, shares), mailbox_count: limits.size, steps, ready }
  loop {
    while not run.ready.is_empty() {
      task = run.ready.remove(0)
      while tasks[task].get(run.steps[task].action) is some(action) and run.act(task, action) {}
    }

    var times = run.paused.map(pause => pause.0)
    if run.model.next_deadline() is some(deadline) { times.push(deadline) }
    now = times.min() else break
    run.model.advance_to(now)
    run.collect_wakeups()
    run.ready.append(run.paused.filter(pause => pause.0 == now).map(pause => pause.1).sorted())
    run.paused.retain(pause => pause.0 != now)
  }

  Report {
    ..run.report,
    stuck: run.steps.filter(step => not run.model.is_running(step.task)),
    counts: List.filled_by(limits.size, mailbox => run.model.counts(Mailbox(mailbox))),
    kind_counts: List.filled_by(limits.size, mailbox => {
      List.filled_by(32, kind => run.model.kind_counts(Mailbox(mailbox), Kind(kind)))
    }),
    ended_at: run.model.now,
  }
}

// Returns whether the task carries on.
fn PlainRun.act(edit self, task: Task, action: Action<Int>) -> Bool {
  @steps[task].at = @model.now
  step = @steps[task]
  if action is :send(mailbox, _, _) | :receive(mailbox, _, _) and mailbox >= @mailbox_count {
    fail Problem.unknown_mailbox(step)
  }

  match action {
    :send(mailbox, newer, patience) => {
      @sends[newer.payload] = (mailbox, step)
      if @model.send(mailbox, newer, wait_of(task, patience)) is :full {
        @report.refused.push(step)
      }

      for older in replace(edit @model.replaced, []) {
        @report.replacements.push(Replacement { mailbox, older, newer, by: step })
      }
    }
    :receive(mailbox, mask, patience) => match @model.receive(
      mailbox,
      mask,
      wait_of(task, patience),
    ) {
      :message(message) => @deliver(message, task)
      :empty => @report.refused.push(step)
      :blocked => {}
    }
    :pause(ticks) => {
      until = Ticks.of(i128(step.at) + ticks) else fail Problem.past_last_tick(step)
      @paused.push((until, task))
    }
  }

  @collect_wakeups()
  if not @model.is_running(task) { return false }
  @steps[task].action += 1
  action is not :pause(_)
}

fn PlainRun.deliver(edit self, message: Message<Int>, receiver: Task) {
  (mailbox, sent) = @sends.get(message.payload) else panic("it was sent")
  waited = @model.now - sent.at
  @report.deliveries.push(Delivery { mailbox, message, sent, receiver, waited })
}

fn PlainRun.collect_wakeups(edit self) {
  while @model.next_woken() is some(wakeup) {
    if wakeup.outcome is :received(message) { @deliver(message, wakeup.task) }
    ending: Ending = match wakeup.outcome {
      :received(_) => :received
      :sent => :sent
      :superseded => :superseded
      :timed_out => :timed_out
      :canceled => panic("nothing is canceled")
    }

    @report.waits.push(Waited { step: @steps[wakeup.task], ticks: wakeup.waited, ending })
    @steps[wakeup.task].action += 1
    @ready.push(wakeup.task)
  }
}

fn wait_of(task: Task, patience: Patience) -> Wait {
  match patience {
    :no_wait => :no_wait
    :up_to(ticks) => :up_to(task, ticks)
    :forever => :forever(task)
  }
}

// Some of these are too long for the timers' wheel.
const everyday_ticks = [0, 0, 0, 0, 62, 1022]

// A few of these add up to more than the clock can count.
const far_ticks = [0, 0, 0, 1022, 1 << 32, 1 << 61, Int.max_value() - 3]

// Its timeouts and pauses are up to 3 ticks longer than one of these.
fn mix_near(ticks: [Int]) -> Mix {
  times = ticks.flat_map(near => List.filled_by(4, more => Ticks(near + more)))
  Mix {
    kind_count: 3,
    key_count: 4,
    priorities: [0, 8, 16],
    sends_in_8: 3,
    no_waits_in_16: 3,
    timeouts: times,
    pauses: times,
  }
}

test "a script's report is the one that a plain run gives" (seed: u64) {
  var rng = random.new(seed)
  limits = [Limits { capacity: 4, cue_reserve: 1 }, Limits { capacity: rng.below(3) }]
  task_count = 1 + rng.below(100)
  length = 300 / task_count
  tasks = List.filled_by(task_count, task => {
    List.filled_by(length, at => {
      mailbox = Mailbox(rng.below(2))
      draw_action(edit rng, mix_near(everyday_ticks), mailbox, payload: task * length + at)
    })
  })

  expect script.run(limits, tasks) == plain_run(limits, tasks)
}

test "with shares, a script's report is the one that a plain run gives" (seed: u64) {
  var rng = random.new(seed)
  limits = [Limits { capacity: 6, cue_reserve: 1 }, Limits { capacity: rng.below(4) }]
  shares = limits.map(each => draw_allowed_shares(edit rng, each, kinds: [0, 1, 2]))
  tasks = List.filled_by(10, task => List.filled_by(20, at => {
    mailbox = Mailbox(rng.below(2))
    draw_action(edit rng, mix_near(everyday_ticks), mailbox, payload: task * 20 + at)
  }))

  expect script.run(limits, tasks, shares) == plain_run(limits, tasks, shares)
}

test "with more mailboxes, far times and mistakes, a script ends as a plain run does" (seed: u64) {
  var rng = random.new(seed)
  limits = List.filled_by(1 + rng.below(5), _ => {
    capacity = rng.below(4)
    Limits { capacity, cue_reserve: rng.below(capacity + 1) }
  })

  tasks = List.filled_by(1 + rng.below(8), task => List.filled_by(6, at => {
    mailbox = Mailbox(if rng.below(100) == 0 { limits.size } else { rng.below(limits.size) })
    draw_action(edit rng, mix_near(far_ticks), mailbox, payload: task * 6 + at)
  }))

  expected = plain_run(limits, tasks) catch Problem(problem) {
    expect script.run(limits, tasks) fails Problem(found) and found == problem
    return
  }

  expect script.run(limits, tasks) == expected
}

// Runs tasks against a kernel on a simulated clock, and reports what happened to their messages.
//
// Each task has a list of actions. It carries on until it blocks, pauses or ends, and then the task
// that has been ready the longest goes next. Time passes only when none is ready. On each tick,
// timeouts come first, and then the tasks whose pauses end, from the lowest number up.

pub module

import ./core/pauses { Pauses }
import ./mailboxes {
  Counts, Kernel, Kind, KindCounts, Limits, Mailbox, Mask, Message, Share, Task, Ticks, TooLarge,
  Wait, Wakeup,
}

pub type Patience = no_wait | up_to(Ticks) | forever

pub type Action<Payload: Plain> =
  | send(Mailbox, Message<Payload>, Patience)
  | receive(Mailbox, Mask, Patience)
  | pause(Ticks)

// One action of a script, by its task and its position in that task's list, and when it began.
pub data Step { task: Task, action: Size, at: Ticks }

// `waited` is the time from the send until the receiver had the message.
pub data Delivery<Payload: Plain> {
  mailbox: Mailbox,
  message: Message<Payload>,
  sent: Step,
  receiver: Task,
  waited: Ticks,
}

// `by` is the send that replaced a queued message.
pub data Replacement<Payload: Plain> {
  mailbox: Mailbox,
  older: Message<Payload>,
  newer: Message<Payload>,
  by: Step,
}

pub type Ending = received | sent | superseded | timed_out

// A step that blocked its task for a time.
pub data Waited { step: Step, ticks: Ticks, ending: Ending }

// Each list is in the order that things happened, apart from `stuck`, which is by task.
pub data Report<Payload: Plain> {
  deliveries: List<Delivery<Payload>> = [],
  replacements: List<Replacement<Payload>> = [],
  waits: List<Waited> = [],
  refused: List<Step> = [],   // These wouldn't wait, and found no room or no message.
  stuck: List<Step> = [],     // These were still blocked when nothing more could happen.
  counts: List<Counts> = [],  // For each mailbox, at the end.
  // For each mailbox and then for each of the 32 kinds, at the end.
  kind_counts: List<List<KindCounts>> = [],
  ended_at: Ticks = 0,
}

pub type Problem = unknown_mailbox(Step) | past_last_tick(Step)

Problem is Shown {
  fn text(self) -> Text {
    match self {
      :unknown_mailbox(step) => "task {step.task}, action {step.action}: there's no such mailbox"
      :past_last_tick(step) => "task {step.task}, action {step.action}: the clock can't go that far"
    }
  }
}

// The tasks take turns too often for the processor to see that each list is read in order.
const prefetch_distance = 12

const no_step = Step { task: 0, action: 0, at: 0 }

// What one send replaces waits here for the report, since the package's own code mustn't allocate
// during a send. A value has at most one version of each priority.
type Replaced { steps: [Step; 32] = [no_step; 32], count: Size = 0 }

// The kernel carries the step that sent each message, and the payloads stay in the script.
type Run<Payload: Plain> {
  tasks: [List<Action<Payload>>],
  kernel: Kernel<Step>,
  steps: List<Step>,  // Where each task has got to.
  ready: Deque<Task> = Deque(),
  pauses: Pauses,
  replaced: Replaced = Replaced {},
  report: Report<Payload>,
}

// Runs a script until every task has ended or is stuck. The same script gives the same report.
// `shares` is as for `Kernel.new`.
pub fn run<Payload: Plain>(
  mailboxes: [Limits],
  tasks: [List<Action<Payload>>],
  shares: [List<Share>] = [],
) -> Report<Payload> fails Problem | TooLarge {
  kernel = Kernel.new(mailboxes, tasks.size, blank: no_step, shares)
  steps = List.filled_by(tasks.size, task => Step { task: Task(task), action: 0, at: 0 })
  var state = Run { tasks, kernel, steps, pauses: Pauses(tasks.size), report: Report<Payload> {} }
  state.report.reserve_for(tasks.sum(actions => actions.size))
  for step in state.steps { state.ready.push_back(step.task) }
  loop {
    while state.ready.pop_front() is some(task) {
      if state.ready.first() is some(next) { state.prefetch_actions(next) }
      state.resume(task)
    }

    now = state.next_event() else break
    state.advance_to(now)
  }

  Report {
    ..take state.report,
    stuck: state.steps.filter(step => not state.kernel.is_running(step.task)),
    counts: List.filled_by(mailboxes.size, mailbox => state.kernel.counts(Mailbox(mailbox))),
    kind_counts: List.filled_by(mailboxes.size, mailbox => {
      List.filled_by(32, kind => state.kernel.kind_counts(Mailbox(mailbox), Kind(kind)))
    }),
    ended_at: state.kernel.now(),
  }
}

// Growing these lists would copy them, whereas room that's never written to takes up no memory. A
// long script starts with less than it could need, so as not to ask the system for too much.
fn Report.reserve_for(edit self, action_count: Int) {
  count = min(action_count, 1 << 20)
  @deliveries.reserve_exact(count / 2)
  @replacements.reserve_exact(count)
  @waits.reserve_exact(count)
  @refused.reserve_exact(count)
}

inline fn Run.prefetch_actions(self, task: Task) {
  for ahead in 0..prefetch_distance / 2 { @tasks[task].prefetch(@steps[task].action + ahead) }
}

// Runs a task until it blocks, pauses or ends.
fn Run.resume(edit self, task: Task) {
  actions = @tasks[task]
  now = @kernel.now()
  for index in @steps[task].action..actions.size {
    actions.prefetch(index + prefetch_distance)
    step = Step { task, action: index, at: now }
    is_blocked = match actions[index] {
      :send(mailbox, message, patience) => @send(step, mailbox, message, patience)
      :receive(mailbox, mask, patience) => @receive(step, mailbox, mask, patience)
      :pause(ticks) => {
        if now.checked_add(ticks) is none { fail Problem.past_last_tick(step) }
        @pauses.start(task, ticks)
        @steps[task].action = index + 1
        return
      }
    }

    @collect_wakeups()
    if is_blocked {
      @steps[task] = step
      return
    }
  }
}

// Returns whether the task is blocked, as `receive` does.
inline fn Run.send(
  edit self,
  step: Step,
  mailbox: Mailbox,
  newer: Message<Payload>,
  patience: Patience,
) -> Bool {
  if mailbox >= @kernel.mailbox_count() { fail Problem.unknown_mailbox(step) }
  message = Message { kind: newer.kind, priority: newer.priority, payload: step, key: newer.key }
  sent = @kernel.send_reporting(mailbox, message, patience.of(step.task), older => {
    @replaced.steps[@replaced.count] = older.payload
    @replaced.count += 1
  })

  if sent is :replaced {
    for at in 0..replace(edit @replaced.count, 0) {
      older = message_of(@tasks, @replaced.steps[at]).1
      @report.replacements.push(Replacement { mailbox, older, newer, by: step })
    }
  }

  if sent is :full { @report.refused.push(step) }
  sent is :blocked
}

inline fn Run.receive(
  edit self,
  step: Step,
  mailbox: Mailbox,
  mask: Mask,
  patience: Patience,
) -> Bool {
  if mailbox >= @kernel.mailbox_count() { fail Problem.unknown_mailbox(step) }
  match @kernel.receive(mailbox, mask, patience.of(step.task)) {
    :message(message) => @deliver(message.payload, step.task)
    :empty => @report.refused.push(step)
    :blocked => return true
  }

  false
}

inline fn Run.deliver(edit self, sent: Step, receiver: Task) {
  (mailbox, message) = message_of(@tasks, sent)
  waited = @kernel.now() - sent.at
  @report.deliveries.push(Delivery { mailbox, message, sent, receiver, waited })
}

inline fn Run.collect_wakeups(edit self) {
  while @kernel.next_woken() is some(wakeup) { @finish_wait(wakeup) }
}

// `simd` only keeps this from being inlined, which would slow the loop over a task's actions.
simd fn Run.finish_wait(edit self, wakeup: Wakeup<Step>) {
  ending: Ending = match wakeup.outcome {
    :received(message) => {
      @deliver(message.payload, wakeup.task)
      :received
    }
    :sent => :sent
    :superseded => :superseded
    :timed_out => :timed_out
    :canceled => panic("a script never cancels a wait")
  }

  @report.waits.push(Waited { step: @steps[wakeup.task], ticks: wakeup.waited, ending })
  @steps[wakeup.task].action += 1
  @ready.push_back(wakeup.task)
}

// Returns the next time at which a wait or a pause ends.
fn Run.next_event(self) -> Ticks? {
  until = @pauses.next_end() else return @kernel.next_deadline()
  min(until, @kernel.next_deadline() else until)
}

fn Run.advance_to(edit self, now: Ticks) {
  @kernel.advance_to(now)
  @collect_wakeups()
  @pauses.advance_to(now, task => @ready.push_back(task))
}

inline fn message_of<Payload: Plain>(
  tasks: [List<Action<Payload>>],
  step: Step,
) -> (Mailbox, Message<Payload>) {
  :send(mailbox, message, _) = tasks[step.task][step.action] else panic("only a send has a message")
  (mailbox, message)
}

fn Patience.of(self, task: Task) -> Wait {
  match self {
    :no_wait => :no_wait
    :up_to(ticks) => :up_to(task, ticks)
    :forever => :forever(task)
  }
}

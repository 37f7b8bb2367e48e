// Times a large lighting console's traffic, first as a scheduler's calls and then as a script.
//
// The arguments `calls` and `script` choose one part, and `scrambled` chooses unusual traffic. What
// happened goes to standard output, so that two builds can be compared, and the times to the log.

import mailboxes { Kernel, Mailbox, Task, Wait }
import script
import ./traffic { Call, Payload, Style, calls_per_tick, task_count }

// `checksum` depends on every payload that's received and every wakeup, and on their order.
data Tally {
  sends: Int = 0,
  receives: Int = 0,
  handed_over: Int = 0,
  blocked: Int = 0,
  slept: Int = 0,
  timed_out: Int = 0,
  checksum: Int = 0,
}

fn Tally.mix(edit self, n: Int) { @checksum = @checksum *% 31 +% n }

// The tasks that are ready are a stack, and the one on top makes the calls until it blocks.
type Scheduler { kernel: Kernel<Payload>, ready: List<Task>, tally: Tally = Tally {} }

inline fn Scheduler.make(edit self, call: Call) {
  // While every task is blocked, the calls come from interrupt handlers.
  wait: Wait = if @ready.last() is some(task) { :up_to(task, call.timeout) } else { :no_wait }
  match call.request {
    :send(send) => {
      @tally.sends += 1
      match @kernel.send(call.mailbox, send.message(@tally.sends), wait) {
        :handed_to(_) => @tally.handed_over += 1
        :blocked => {
          @tally.blocked += 1
          @ready.pop()
        }
        :queued | :replaced | :full => {}
      }
    }
    :receive(mask) => {
      @tally.receives += 1
      match @kernel.receive(call.mailbox, mask, wait) {
        :message(message) => @tally.mix(message.payload.serial + message.payload.value)
        :blocked => {
          @tally.slept += 1
          @ready.pop()
        }
        :empty => {}
      }
    }
  }

  @collect_wakeups()
}

inline fn Scheduler.collect_wakeups(edit self) {
  while @kernel.next_woken() is some(wakeup) {
    @ready.push(wakeup.task)
    @tally.mix(wakeup.task + wakeup.waited)
    match wakeup.outcome {
      :received(message) => @tally.mix(message.payload.serial + message.payload.value)
      :timed_out => @tally.timed_out += 1
      :sent | :superseded | :canceled => {}
    }
  }
}

// Goes through the calls again and again, until it has made that many sends.
fn run_calls(calls: [Call], send_count: Int) -> Text {
  kernel = Kernel.new(traffic.limits(), task_count, blank: Payload { serial: 0, value: 0 })
  var scheduler = Scheduler { kernel, ready: List.filled_by(task_count, task => Task(task)) }
  while scheduler.tally.sends < send_count {
    for tick in calls.chunks(calls_per_tick) {
      if scheduler.tally.sends >= send_count { break }
      for call in tick { scheduler.make(call) }
      scheduler.kernel.advance_to(scheduler.kernel.now() + 1)
      scheduler.collect_wakeups()
    }
  }

  counts =
    List.filled_by(scheduler.kernel.mailbox_count(), at => { scheduler.kernel.counts(Mailbox(at)) })

  received = counts.sum(each => each.received)
  replaced = counts.sum(each => each.replaced)
  "{received} received, {replaced} replaced, {scheduler.tally}"
}

fn run_script(tasks: [List<script.Action<Payload>>]) -> Text {
  report = script.run(traffic.limits(), tasks)
  var tally = Tally {}
  for each in report.deliveries { tally.mix(each.message.payload.serial + each.waited) }
  for each in report.replacements { tally.mix(each.older.payload.serial + each.by.action) }
  for each in report.waits { tally.mix(each.step.action + each.ticks) }
  for each in report.refused { tally.mix(each.action + each.at) }
  "{report.deliveries.size} deliveries, {report.replacements.size} replacements, "
    + "{report.waits.size} waits, {report.refused.size} refused, {report.ended_at} ticks, "
    + "checksum {tally.checksum}"
}

fn main() {
  args = Env.args()
  style: Style = if args.any(arg => arg == "scrambled") { :scrambled } else { :console }
  calls = traffic.draw_calls(style, rounds: 8)

  if not args.any(arg => arg == "script") {
    start = Clock.monotonic()
    Console.print(run_calls(calls, send_count: 100_000_000))
    Log.line("calls: {(Clock.monotonic() - start).ms()} ms")
  }

  if not args.any(arg => arg == "calls") {
    tasks = traffic.script_of(calls, action_count: 1_000_000)
    start = Clock.monotonic()
    summaries = List.filled_by(20, _ => run_script(tasks))
    for summary in Set.of(summaries) { Console.print(summary) }
    Log.line("script: {(Clock.monotonic() - start).ms()} ms")
  }
}

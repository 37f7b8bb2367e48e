// Draws a large lighting console's traffic: bursts that fill a few mailboxes, and lulls between
// them. It's drawn ahead of time, so that a timing doesn't include the random numbers.

import mailboxes { Kernel, Kind, Limits, Mailbox, Mask, Message, Priority, Task, Ticks }
import random
import script { Action }

pub const task_count = 64
pub const calls_per_tick = 100

const mailbox_count = 16
const kind_count = 12
const fader_count = 512
const moving_count = 36

pub data Payload { serial: Int, value: Int }

pub data Send { kind: Kind, priority: Priority, key: u32? }
pub type Request = send(Send) | receive(Mask)

// A call with a timeout of 0 doesn't wait.
pub data Call { mailbox: u8, timeout: u16, request: Request }

// On a console, each fader has one kind and one priority. `scrambled` draws those again for every
// message, and has timeouts of up to 1,000 ticks, to show what tuning does to other traffic.
pub type Style = console | scrambled

table Phase | calls: Int | send_percent: Int | mailboxes: Int {
  burst     | 10_000     | 90                | 4
  catch_up  | 2_000      | 25                | 4
  lull      | 12_000     | 48                | 16
}

pub fn limits() -> List<Limits> {
  List.filled(mailbox_count, Limits { capacity: 256, cue_reserve: 16 })
}

pub fn Send.message(self, serial: Int) -> Message<Payload> {
  Message { kind: @kind, priority: @priority, payload: Payload { serial, value: 255 }, key: @key }
}

// Returns some rounds of a burst and the lull that follows it.
pub fn draw_calls(style: Style, rounds: Int) -> List<Call> {
  var rng = random.new(1), calls = List<Call>()
  var moving = List.filled_by(moving_count, _ => rng.below(fader_count))
  for _ in 0..rounds {
    first_busy = rng.below(mailbox_count)
    for phase in Phase.all {
      for _ in 0..phase.calls {
        if rng.below(200) == 0 { moving[rng.below(moving_count)] = rng.below(fader_count) }
        mailbox = u8((first_busy + rng.below(phase.mailboxes)) % mailbox_count)
        longest = if style is :console { 16 } else { 1000 }
        timeout = if rng.below(4) == 0 { 0 } else { 1 + rng.below(longest) }
        request: Request = if rng.below(100) < phase.send_percent {
          :send(draw_send(edit rng, style, moving))
        } else {
          :receive(draw_mask(edit rng))
        }

        calls.push(Call { mailbox, timeout: u16(timeout), request })
      }
    }
  }

  calls
}

// Kinds 0 to 5 are fader updates, 6 to 8 are status reports, and 9 to 11 are cues.
fn draw_send(edit rng: random.Rng, style: Style, moving: [Int]) -> Send {
  fader = moving[rng.below(moving.size)]
  class = if style is :console { fader } else { rng.below(18) }
  match rng.below(20) {
    0..=15 => Send { kind: Kind(class % 6), priority: Priority(8 + class / 6 % 3), key: u32(fader) }
    16..=18 => Send { kind: Kind(6 + rng.below(3)), priority: Priority(rng.below(3)), key: none }
    else => Send { kind: Kind(9 + rng.below(3)), priority: Priority(16 + rng.below(2)), key: none }
  }
}

fn draw_mask(edit rng: random.Rng) -> Mask {
  if rng.below(2) == 0 { return Mask.all() }
  Mask.of(List.filled_by(1 + rng.below(3), _ => Kind(rng.below(kind_count))))
}

// Deals the calls out to the tasks of a script, with pauses that let the clock move. It takes turns
// as `script.run` does, so that a run makes the calls in their order and the bursts stay bursts.
pub fn script_of(calls: [Call], action_count: Size) -> List<List<Action<Payload>>> {
  var rng = random.new(2), dealt = 0, made = 0
  var kernel = Kernel.new(limits(), task_count, blank: Payload { serial: 0, value: 0 })
  var tasks = List.filled(task_count, List<Action<Payload>>())
  var ready = Deque<Task>(), paused_until = List<Ticks?>.filled(task_count, none)
  for task in 0..task_count { ready.push_back(Task(task)) }

  while dealt < action_count {
    task = ready.first() else {
      kernel.advance_to(kernel.now() + 1)
      while kernel.next_woken() is some(wakeup) { ready.push_back(wakeup.task) }
      for paused, until in paused_until {
        if until == kernel.now() { ready.push_back(Task(paused)) }
      }

      continue
    }

    dealt += 1
    if rng.below(12) == 0 {
      ticks = 1 + rng.below(4)
      tasks[task].push(:pause(ticks))
      paused_until[task] = kernel.now() + ticks
      _ = ready.pop_front()
      continue
    }

    Call { mailbox, timeout, request } = calls[made % calls.size]
    made += 1
    match request {
      :send(send) => {
        tasks[task].push(:send(Mailbox(mailbox), send.message(made), :up_to(timeout)))
        _ = kernel.send(mailbox, send.message(made), :up_to(task, timeout))
      }
      :receive(mask) => {
        tasks[task].push(:receive(Mailbox(mailbox), mask, :up_to(timeout)))
        _ = kernel.receive(mailbox, mask, :up_to(task, timeout))
      }
    }

    if not kernel.is_running(task) { _ = ready.pop_front() }
    while kernel.next_woken() is some(wakeup) { ready.push_back(wakeup.task) }
  }

  tasks
}

// A moment on a lighting console. Three tasks send to one small mailbox, and a slow output task
// reads it.

import mailboxes { Kind, Limits, Mailbox, Mask, Message, lowest_cue }
import script { Action }

const output: Mailbox = 0

const go: Kind = 0
const fader: Kind = 1
const status: Kind = 2

const task_names = ["output", "cue list", "faders", "monitor"]

type Event = cue(u16) | level(u8, u8) | temperature(u8)

Event is Shown {
  fn text(self) -> Text {
    match self {
      :cue(number) => "cue {number}"
      :level(number, percent) => "fader {number} at {percent}%"
      :temperature(degrees) => "dimmers at {degrees} C"
    }
  }
}

fn message_for(event: Event) -> Message<Event> {
  match event {
    :cue(_) => Message { kind: go, priority: lowest_cue, payload: event }
    :level(number, _) => Message { kind: fader, priority: 8, payload: event, key: u32(number) }
    :temperature(_) => Message { kind: status, priority: 0, payload: event }
  }
}

fn send(event: Event) -> Action<Event> { :send(output, message_for(event), :up_to(6)) }

// It waits for the first cue, whatever else comes, and then takes 3 ticks over each message.
fn output_task() -> List<Action<Event>> {
  var actions: List<Action<Event>> = [:receive(output, Mask.of([go]), :forever)]
  for _ in 0..5 {
    actions += [:pause(3), :receive(output, Mask.all(), :up_to(10))]
  }

  actions
}

fn fader_task() -> List<Action<Event>> {
  var actions: List<Action<Event>> = [send(:level(2, 100))]
  for percent in [u8(20), 40, 60, 80] { actions += [send(:level(1, percent)), :pause(1)] }
  actions
}

fn main() {
  tasks: List<List<Action<Event>>> = [
    output_task(),
    [:pause(2), send(:cue(1)), :pause(2), send(:cue(2))],
    fader_task(),
    [send(:temperature(41)), send(:temperature(42)), send(:temperature(43))],
  ]

  report = script.run([Limits { capacity: 4, cue_reserve: 1 }], tasks)

  Console.print("Deliveries")
  for each in report.deliveries {
    Console.print(
      "  tick {each.sent.at + each.waited}: {each.message.payload}, sent at tick {each.sent.at}"
    )
  }

  Console.print("Replacements")
  for each in report.replacements {
    Console.print("  tick {each.by.at}: {each.older.payload} became {each.newer.payload}")
  }

  Console.print("Waits")
  for each in report.waits {
    task = task_names[each.step.task]
    Console.print("  tick {each.step.at}: {task} waited {each.ticks} ticks ({each.ending.name})")
  }

  counts = report.counts[output]
  Console.print(
    "{counts.accepted} accepted = {counts.received} received + {counts.replaced} replaced + {counts.queued} queued"
  )
}

// A moment on a lighting console. Three tasks send to one small mailbox, and a slow output task
// reads it. Then comes a minute of a show, in which shares keep reports from shutting faders out.

import mailboxes { Kind, Limits, Mailbox, Mask, Message, Share, lowest_cue }
import script { Action }

const output: Mailbox = 0

const go: Kind = 0
const fader: Kind = 1
const status: Kind = 2

const task_names = ["output", "cue list", "faders", "monitor"]

type Event = cue(u16) | level(u8, u8) | temperature(u8)

Event is Shown {
  fn text(self) -> Text {
    match self {
      :cue(number) => "cue {number}"
      :level(number, percent) => "fader {number} at {percent}%"
      :temperature(degrees) => "dimmers at {degrees} C"
    }
  }
}

fn message_for(event: Event) -> Message<Event> {
  match event {
    :cue(_) => Message { kind: go, priority: lowest_cue, payload: event }
    :level(number, _) => Message { kind: fader, priority: 8, payload: event, key: u32(number) }
    :temperature(_) => Message { kind: status, priority: 0, payload: event }
  }
}

fn send(event: Event) -> Action<Event> { :send(output, message_for(event), :up_to(6)) }

// It waits for the first cue, whatever else comes, and then takes 3 ticks over each message.
fn output_task() -> List<Action<Event>> {
  var actions: List<Action<Event>> = [:receive(output, Mask.of([go]), :forever)]
  for _ in 0..5 {
    actions += [:pause(3), :receive(output, Mask.all(), :up_to(10))]
  }

  actions
}

fn fader_task() -> List<Action<Event>> {
  var actions: List<Action<Event>> = [send(:level(2, 100))]
  for percent in [u8(20), 40, 60, 80] { actions += [send(:level(1, percent)), :pause(1)] }
  actions
}

fn show_a_moment() {
  tasks: List<List<Action<Event>>> = [
    output_task(),
    [:pause(2), send(:cue(1)), :pause(2), send(:cue(2))],
    fader_task(),
    [send(:temperature(41)), send(:temperature(42)), send(:temperature(43))],
  ]

  report = script.run([Limits { capacity: 4, cue_reserve: 1 }], tasks)

  Console.print("Deliveries")
  for each in report.deliveries {
    Console.print(
      "  tick {each.sent.at + each.waited}: {each.message.payload}, sent at tick {each.sent.at}"
    )
  }

  Console.print("Replacements")
  for each in report.replacements {
    Console.print("  tick {each.by.at}: {each.older.payload} became {each.newer.payload}")
  }

  Console.print("Waits")
  for each in report.waits {
    task = task_names[each.step.task]
    Console.print("  tick {each.step.at}: {task} waited {each.ticks} ticks ({each.ending.name})")
  }

  counts = report.counts[output]
  Console.print(
    "{counts.accepted} accepted = {counts.received} received + {counts.replaced} replaced + {counts.queued} queued"
  )
}

const frame_count = 2400  // There are 40 a second, and each is a tick.
const fader_count = 10

// In each frame, every fader moves and the output reads the moves. Nobody reads the reports.
fn minute_of_a_show() -> List<List<Action<Event>>> {
  var reads = List<Action<Event>>(), moves = List<Action<Event>>(), reports = List<Action<Event>>()
  for frame in 0..frame_count {
    for number in 0..fader_count {
      moves.push(:send(output, message_for(:level(u8(number), u8(frame % 100))), :no_wait))
      reads.push(:receive(output, Mask.of([go, fader]), :no_wait))
    }

    if frame % 6 == 0 {
      reports.push(:send(output, message_for(:temperature(41)), :no_wait))
    }

    moves.push(:pause(1))
    reads.push(:pause(1))
    reports.push(:pause(1))
  }

  [moves, reads, reports]
}

fn show_a_minute(title: Str, shares: List<Share>) {
  report = script.run([Limits { capacity: 128, cue_reserve: 8 }], minute_of_a_show(), [shares])
  refused = report.refused.count(step => step.task == 0)
  peaks = report.kind_counts[output].map(counts => counts.peak)
  Console.print(title)
  Console.print("  {refused} of {frame_count * fader_count} fader moves were refused")
  Console.print("  at most {peaks[fader]} faders and {peaks[status]} reports were queued")
}

fn main() {
  show_a_moment()
  show_a_minute("A minute with no shares", [])
  show_a_minute("A minute with 10 places kept for faders, and a ceiling of 32 for reports", [
    Share { kind: fader, kept: fader_count },
    Share { kind: status, ceiling: 32 },
  ])
}

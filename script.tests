import ./tests/helpers { level }

const one_place = [Limits { capacity: 1 }]

fn note(payload: Int) -> Message<Int> { Message { kind: 0, priority: 0, payload } }

test "a run reports its deliveries, replacements and waiting times" {
  sender: List<Action<Int>> = [
    :send(0, level(7, 10), :forever),
    :pause(2),
    :send(0, level(7, 11), :forever),
    :send(0, note(1), :forever),
    :pause(4),
    :send(0, note(2), :no_wait),
  ]

  receiver: List<Action<Int>> = List.filled(3, :receive(0, Mask.all(), :forever))
  report = run(one_place, [sender, [Action<Int>.pause(5)].list() + receiver])
  expect report.deliveries.map(each => (each.message.payload, each.sent.at, each.waited))
    == [(11, 2, 3), (1, 2, 3), (2, 9, 0)]

  by = Step { task: 0, action: 2, at: 2 }
  expect report.replacements
    == [Replacement { mailbox: 0, older: level(7, 10), newer: level(7, 11), by }]
  expect report.waits == [
    Waited { step: Step { task: 0, action: 3, at: 2 }, ticks: 3, ending: :sent },
    Waited { step: Step { task: 1, action: 3, at: 5 }, ticks: 4, ending: :received },
  ]

  expect report.counts == [Counts { accepted: 4, received: 3, replaced: 1 }]
  expect report.kind_counts[0][..3]
    == [KindCounts { peak: 1 }, KindCounts { peak: 1 }, KindCounts {}]
  expect report.ended_at == 9 and report.refused == [] and report.stuck == []
}

test "a timeout comes before a send on the same tick" {
  tasks: List<List<Action<Int>>> = [
    [:pause(3), :send(0, note(1), :no_wait)],
    [:receive(0, Mask.all(), :up_to(3))],
  ]

  report = run(one_place, tasks)
  expect report.waits.map(wait => (wait.ticks, wait.ending)) == [(3, :timed_out)]
  expect report.deliveries == [] and report.counts[0].queued == 1
}

test "a pause of no ticks lets the other tasks go first" {
  tasks: List<List<Action<Int>>> = [
    [:pause(0), :send(0, note(1), :no_wait)],
    [:send(0, note(2), :no_wait)],
  ]

  expect run(one_place, tasks).refused == [Step { task: 0, action: 1, at: 0 }]
}

test "a task that can never go on is reported as stuck" {
  tasks: List<List<Action<Int>>> = [
    [],
    [:receive(0, Mask.all(), :no_wait), :pause(6), :receive(0, Mask.all(), :forever), :pause(1)],
  ]

  report = run(one_place, tasks)
  expect report.refused == [Step { task: 1, action: 0, at: 0 }]
  expect report.stuck == [Step { task: 1, action: 2, at: 6 }] and report.ended_at == 6
}

test "a script with no tasks or mailboxes does nothing" {
  expect run<Int>([], []) == Report<Int> {}
}

test "a mailbox that doesn't exist is refused" {
  action = each(Action<Int>.send(1, note(1), :no_wait), :receive(1, Mask.all(), :no_wait))
  expect run(one_place, [[action].list()]) fails Problem.unknown_mailbox(Step { action: 0, .. })
}

test "a pause past the clock's last tick is refused" {
  tasks: List<List<Action<Int>>> = [[:pause(Int.max_value()), :pause(1)]]
  expect run(one_place, tasks) fails Problem.past_last_tick(Step { action: 1, .. })
}

test "a problem says which action of which task is wrong" {
  step = Step { task: 3, action: 5, at: 7 }
  expect "{Problem.unknown_mailbox(step)}" == "task 3, action 5: there's no such mailbox"
  expect "{Problem.past_last_tick(step)}" == "task 3, action 5: the clock can't go that far"
}

test "one send can replace a version of every priority" {
  var actions = List.filled_by(32, n => {
    Action<Int>.send(0, Message { kind: 0, priority: u8(31 - n), payload: n, key: 7 }, :no_wait)
  })

  actions.push(:send(0, Message { kind: 0, priority: 31, payload: 32, key: 7 }, :no_wait))
  report = run([Limits { capacity: 32 }], [actions])
  expect report.replacements.map(each => each.older.payload) == List.filled_by(32, n => 31 - n)
}

// The runner's own indexes aren't proved, so this gives it the extremes of every type.
test "any script gives a report that adds up, or says which step is wrong" (
  tasks: List<List<Action<u8>>>,
) {
  limits = [Limits { capacity: 2, cue_reserve: 1 }, Limits { capacity: 0 }]
  report = run(limits, tasks) catch Problem(problem) {
    match problem {
      :unknown_mailbox(step) => expect tasks[step.task][step.action] is :send(mailbox, _, _)
          | :receive(mailbox, _, _)
        and mailbox >= 2
      :past_last_tick(step) =>
        expect tasks[step.task][step.action] is :pause(ticks) and ticks > Int.max_value() - step.at
    }

    return
  }

  expect report.counts.sum(counts => counts.received) == report.deliveries.size
  expect report.counts.sum(counts => counts.replaced) == report.replacements.size
}

test "a wait and a pause may both end on the clock's last tick" {
  last = Int.max_value()
  report = run(one_place, [
    [
      Action<Int>.receive(0, Mask.all(), :up_to(last)),
      :receive(0, Mask.all(), :up_to(last)),
    ].list(),
    [Action<Int>.pause(last), :pause(0), :send(0, note(1), :no_wait)].list(),
  ])

  expect report.waits.map(wait => (wait.ticks, wait.ending))
    == [(last, Ending.timed_out), (0, :received)]
  expect report.ended_at == last and report.stuck == []
}

fn reports_and_faders() -> List<List<Action<Int>>> {
  report = Message { kind: 2, priority: 0, payload: 0 }
  [
    List.filled_by(4, payload => :send(0, Message { ..report, payload }, :up_to(5))),
    [:pause(1), :send(0, level(1), :no_wait), :send(0, level(2), :no_wait)],
    [:pause(7), :receive(0, Mask.of([2]), :no_wait)],
  ]
}

test "a ceiling on reports leaves room for faders" {
  report = run([Limits { capacity: 4 }], reports_and_faders(), [[Share { kind: 2, ceiling: 2 }]])
  expect report.deliveries.map(each => (each.message.payload, each.waited)) == [(0, 7)]
  expect report.waits == [
    Waited { step: Step { task: 0, action: 2, at: 0 }, ticks: 5, ending: :timed_out },
    Waited { step: Step { task: 0, action: 3, at: 5 }, ticks: 2, ending: :sent },
  ]

  expect report.refused == [] and report.stuck == []
  expect report.counts == [Counts { accepted: 5, received: 1, queued: 4, routine: 4 }]
  expect report.kind_counts[0][each(1, 2)] == KindCounts { queued: 2, peak: 2 }
}

test "with no shares, the same reports shut the faders out" {
  report = run([Limits { capacity: 4 }], reports_and_faders())
  expect report.refused == [Step { task: 1, action: 1, at: 1 }, Step { task: 1, action: 2, at: 1 }]
  expect report.kind_counts[0][2] == KindCounts { queued: 3, peak: 4 }
}

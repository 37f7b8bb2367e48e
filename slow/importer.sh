#!/bin/sh
# Releases a program that asks more of the package than README.md's first example does. It has its
# own payload and shares, changes them, runs a script, and has an on_replaced that prints and sends on
# another kernel.
set -eu
. test/common.sh

enter_scratch_project
cat > src/main.stet <<'STET'
must only panic explicitly

import desk/mailboxes { Kernel, Limits, Mask, Message, Share }
import desk/mailboxes/script { Action }

type Event = idle | level(F32) | frame([u8; 512])

fn main() {
  limits = [Limits { capacity: 2 }]
  var desk = Kernel<Event>.new(limits, task_count: 0, blank: :idle)
  shares: List<List<Share>> = [[Share { kind: 1, kept: 1, ceiling: 1 }]]
  var archive = Kernel<Event>.new(limits, task_count: 0, blank: :idle, shares)
  for event in [Event.level(0.5), :frame([u8(7); 512])] {
    if desk.mailbox_count() == 0 { panic("the desk has a mailbox") }
    message = Message { kind: 1, priority: 8, payload: event, key: 7 }
    _ = desk.send_reporting(0, message, :no_wait, older => {
      if archive.mailbox_count() > 0 { Console.print("{older.payload} {archive.send(0, older)}") }
    })
  }

  if archive.mailbox_count() == 0 { panic("the archive has a mailbox") }
  for ceiling in [0, 2] { Console.print("{archive.set_share(0, Share { kind: 1, ceiling })}") }
  for kept in [3, 1] {
    Console.print("{archive.set_shares(0, [Share { kind: 1 }, Share { kind: 2, kept }])}")
  }

  tasks: List<List<Action<Event>>> = [
    [:send(0, Message { kind: 0, priority: 0, payload: :level(0.25) }, :forever)],
    [:pause(5), :receive(0, Mask.all(), :no_wait)],
  ]

  for each in script.run(limits, tasks).deliveries {
    Console.print("{each.message.payload} waited {each.waited}")
  }
}
STET

stet add "$package" desk/mailboxes
stet release
printf '%s\n' 'level(0.5) queued' false true too_many_kept made 'level(0.25) waited 5' > expected.txt
out/main | diff expected.txt -

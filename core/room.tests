test "a mailbox that has been busy for years can still give its counts" {
  var room = Room { allowed: [1, 1], received: 1 << 60, replaced: 1 << 61 }
  room.hand_over()
  room.accept(kind: 0, priority: 0)
  expect room.counts() == Counts {
    accepted: (3 << 60) + 2,
    received: (1 << 60) + 1,
    replaced: 1 << 61,
    queued: 1,
    routine: 1,
  }
}

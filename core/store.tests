fn Store.put(edit self, mailbox: u32, kind: Kind, priority: Priority, payload: Payload) {
  _ = @add(mailbox, Message { kind, priority, payload })
}

fn Store.drain(edit self, mailbox: u32, mask: Mask) -> List<Payload> {
  var payloads = List<Payload>()
  while @select(mailbox, mask) is some(slot) {
    payloads.push(@entries[slot].message.payload)
    @remove(slot)
  }

  payloads
}

test "the most urgent comes first, and then the oldest, whatever its kind" {
  var store = Store<Int>.new(1, 5, 0)
  store.put(0, kind: 31, priority: 0, payload: 1)
  store.put(0, kind: 9, priority: 31, payload: 2)
  store.put(0, kind: 0, priority: 0, payload: 3)
  store.put(0, kind: 2, priority: 31, payload: 4)
  store.put(0, kind: 31, priority: 0, payload: 5)
  expect store.drain(0, Mask.all()) == [2, 4, 1, 3, 5]
}

test "other kinds and other mailboxes are passed over" {
  var store = Store<Int>.new(2, 3, 0)
  store.put(0, kind: 1, priority: 20, payload: 1)
  store.put(1, kind: 2, priority: 20, payload: 2)
  store.put(0, kind: 2, priority: 3, payload: 3)
  expect store.drain(0, Mask.of([])) == []
  expect store.drain(0, Mask.of([2, 7])) == [3]
  expect store.drain(0, Mask.all()) == [1] and store.drain(1, Mask.all()) == [2]
}

test "each of the 1,024 lanes is kept apart, and its slot can be used again" {
  var store = Store<Int>.new(1, 1024, 0)
  for _ in 0..2 {
    for n in 0..1024 { store.put(0, Kind(31 - n % 32), Priority(n / 32), n) }
    expect store.drain(0, Mask.all()) == List.filled_by(1024, n => (31 - n / 32) * 32 + n % 32)
  }
}

test "keys that share a bucket are kept apart, whichever leaves" {
  var store = Store<Int>.new(1, 3, 0)
  keys = List.filled_by(100, n => u32(n)).filter(key => store.bucket_of(0, 0, key) == 0)
  updates = keys[..3].map(key => Message { kind: 0, priority: 0, payload: 0, key })
  slots = updates.map(update => store.add(0, update))
  gone = each(0..3)
  store.remove(slots[gone])
  for at, update in updates {
    expected: u32? = if at == gone { none } else { slots[at] }
    expect store.find_replaceable(0, update, _ => true) == expected
  }
}

// Random steps seldom reach this, since the hash usually parts them.
test "one key in two mailboxes or of two kinds is kept apart, even in one bucket" {
  var store = Store<Int>.new(32, 1, 0)
  update = Message { kind: 0, priority: 0, payload: 0, key: 7 }
  slot = store.add(0, update)
  neighbors = List.filled_by(32, n => u8(n))
  mailbox = neighbors.last_where(n => store.bucket_of(n, 0, 7) == store.bucket_of(0, 0, 7)) else 0
  kind = neighbors.last_where(n => store.bucket_of(0, n, 7) == store.bucket_of(0, 0, 7)) else 0
  expect mailbox != 0 and kind != 0
  expect store.find_replaceable(mailbox, update, _ => true) is none
  expect store.find_replaceable(0, Message { ..update, kind }, _ => true) is none
  expect store.find_replaceable(0, update, _ => true) == slot
}

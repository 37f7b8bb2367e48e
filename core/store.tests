// A store, with the lanes of each of its mailboxes.
type Rig { store: Store<Int>, lanes: List<Lanes> }

fn Rig.new(mailbox_count: Size, slot_count: Size) -> Rig {
  store = Store<Int>.new(mailbox_count, slot_count, task_count: 0, blank: 0)
  lanes = List.filled_by(mailbox_count, mailbox => store.new_lanes(u32(mailbox)))
  Rig { store, lanes }
}

fn Rig.bucket_of(self, mailbox: u32, message: Message<Int>) -> u32 {
  @store.bucket_of(@lanes[mailbox], message)
}

fn Rig.add(edit self, mailbox: u32, message: Message<Int>) -> u32 {
  bucket = @bucket_of(mailbox, message)
  @store.add(edit @lanes[mailbox], message, bucket)
}

fn Rig.put(edit self, mailbox: u32, kind: Kind, priority: Priority, payload: Int) {
  _ = @add(mailbox, Message { kind, priority, payload })
}

fn Rig.find(self, mailbox: u32, newer: Message<Int>) -> u32? {
  @store.find_replaceable(@lanes[mailbox], @bucket_of(mailbox, newer), newer, only_queued: false)
}

fn Rig.drain(edit self, mailbox: u32, mask: Mask) -> List<Int> {
  var payloads = List<Int>()
  while @store.select(@lanes[mailbox], mask) is some(front) {
    payloads.push(@store.entries[front.slot].payload)
    @store.remove_front(edit @lanes[mailbox], front)
  }

  payloads
}

fn update_of(key: u32) -> Message<Int> { Message { kind: 0, priority: 0, payload: 0, key } }

test "the most urgent comes first, and then the oldest, whatever its kind" {
  var store = Rig(1, 5)
  store.put(0, kind: 31, priority: 0, payload: 1)
  store.put(0, kind: 9, priority: 31, payload: 2)
  store.put(0, kind: 0, priority: 0, payload: 3)
  store.put(0, kind: 2, priority: 31, payload: 4)
  store.put(0, kind: 31, priority: 0, payload: 5)
  expect store.drain(0, Mask.all()) == [2, 4, 1, 3, 5]
}

test "other kinds and other mailboxes are passed over" {
  var store = Rig(2, 3)
  store.put(0, kind: 1, priority: 20, payload: 1)
  store.put(1, kind: 2, priority: 20, payload: 2)
  store.put(0, kind: 2, priority: 3, payload: 3)
  expect store.drain(0, Mask.of([])) == []
  expect store.drain(0, Mask.of([2, 7])) == [3]
  expect store.drain(0, Mask.all()) == [1] and store.drain(1, Mask.all()) == [2]
}

test "each of the 1,024 pairs of a kind and a priority is kept apart, and its slot can be used again" {
  var store = Rig(1, 1024)
  for _ in 0..2 {
    for n in 0..1024 { store.put(0, Kind(31 - n % 32), Priority(n / 32), n) }
    expect store.drain(0, Mask.all()) == List.filled_by(1024, n => (31 - n / 32) * 32 + n % 32)
  }
}

test "any message can leave a lane, and a new one still finds its place" {
  var rig = Rig(1, 5), kept = [(6, 0), (5, 1), (5, 2), (4, 3)].list()
  slots = kept.map(((priority, payload)) => {
    rig.add(0, Message { kind: 3, priority: Priority(priority), payload })
  })

  for _ in 0..each(0..=4) {
    (_, gone) = kept.remove(each(0..kept.size))
    rig.store.remove(edit rig.lanes[0], slots[gone])
  }

  added = each(4..=6)
  rig.put(0, kind: 3, priority: Priority(added), payload: 4)
  kept.push((added, 4))
  expect rig.drain(0, Mask.all()) == kept.sorted_by(pair => -pair.0).map(pair => pair.1)
}

test "keys that share a bucket are kept apart, whichever leaves" {
  var rig = Rig(1, 3)
  updates = List.filled_by(100, n => update_of(u32(n))).filter(each => rig.bucket_of(0, each) == 0)
  slots = updates[..3].map(update => rig.add(0, update))
  gone = each(0..3)
  rig.store.remove(edit rig.lanes[0], slots[gone])
  for at, update in updates[..3] {
    expected: u32? = if at == gone { none } else { slots[at] }
    expect rig.find(0, update) == expected
  }
}

// Random steps seldom reach this, since the hash usually parts them.
test "one key of two kinds is kept apart, even in one bucket" {
  var rig = Rig(1, 1)
  slot = rig.add(0, update_of(7))
  other = List
      .filled_by(31, n => Message { ..update_of(7), kind: Kind(n + 1) })
      .first_where(each => rig.bucket_of(0, each) == rig.bucket_of(0, update_of(7)))
    else panic("there are fewer buckets than kinds")
  expect rig.find(0, other) is none and rig.find(0, update_of(7)) == slot
}

test "one key never shares a bucket between mailboxes, however few the slots" (key: u32) {
  var rig = Rig(32, 1)
  slot = rig.add(0, update_of(key))
  expect Set.of(List.filled_by(32, mailbox => rig.bucket_of(u32(mailbox), update_of(key)))).size
    == 32
  for mailbox in 1..32 { expect rig.find(u32(mailbox), update_of(key)) is none }
  expect rig.find(0, update_of(key)) == slot
}

test "the last messages of a kernel's life still come in order" {
  var rig = Rig(1, 3)
  rig.store.countdown = 3
  rig.put(0, kind: 5, priority: 0, payload: 1)
  rig.put(0, kind: 4, priority: 31, payload: 2)
  rig.put(0, kind: 3, priority: 0, payload: 3)
  expect rig.drain(0, Mask.all()) == [2, 1, 3]
}

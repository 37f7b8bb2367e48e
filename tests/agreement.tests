// Takes the same random steps in a kernel and in its plain version, and compares every answer.

import random
import ../mailboxes { Kernel, Kind, Limits, Mailbox, Mask, Message, Priority, Share, Task, Wait }
import ./model { Model }
import ./draws { draw_allowed_shares, draw_one_share, draw_several_shares, pick }

// What a run draws its steps from. With few choices, steps often meet.
type World {
  limits: List<Limits>,
  task_count: Size,
  kinds: List<Kind>,
  priorities: List<Priority>,
  keys: List<u32>,
  shares: List<List<Share>> = [],
  has_changes: Bool = false,
}

fn draw_world(edit rng: random.Rng, size: Int) -> World {
  World {
    limits: List.filled_by(1 + rng.below(2), _ => {
      capacity = rng.below(size + 1)
      Limits { capacity, cue_reserve: rng.below(capacity + 1) }
    }),
    task_count: 1 + rng.below(2 * size),
    kinds: List.filled_by(1 + rng.below(size), _ => Kind(rng.below(32))),
    priorities: List.filled_by(1 + rng.below(size), _ => Priority(rng.below(32))),
    keys: List.filled_by(1 + rng.below(3), _ => u32(rng.below(1 << 32))),
  }
}

fn draw_message(edit rng: random.Rng, world: World, payload: Int) -> Message<Int> {
  Message {
    kind: pick(edit rng, world.kinds),
    priority: pick(edit rng, world.priorities),
    payload,
    key: if rng.below(3) == 0 { none } else { pick(edit rng, world.keys) },
  }
}

fn draw_mask(edit rng: random.Rng, world: World) -> Mask {
  match rng.below(4) {
    0 => Mask.all()
    1 => Mask { bits: u32(rng.below(1 << 32)) }
    else => Mask.of([pick(edit rng, world.kinds)])
  }
}

fn draw_wait(edit rng: random.Rng, model: Model, task: Task) -> Wait {
  if not model.is_running(task) { return :no_wait }
  match rng.below(5) {
    0 => :no_wait
    1 => :forever(task)
    // Some of these are too long for the timers' wheel.
    2 => :up_to(task, pick(edit rng, [56, 1016]) + rng.below(16))
    else => :up_to(task, rng.below(12))
  }
}

fn compare(edit rng: random.Rng, world: World, size: Int, steps: Int) {
  var kernel = Kernel<Int>.new(world.limits, world.task_count, blank: -1, shares: world.shares)
  var model = Model(world.limits, world.shares)
  for step in 0..steps {
    mailbox = Mailbox(rng.below(world.limits.size))
    task = Task(rng.below(world.task_count))
    expect kernel.is_running(task) == model.is_running(task)
    wait = draw_wait(edit rng, model, task)

    // Senders and receivers take turns to be the busier, so that mailboxes both fill and empty.
    send_chance = if step / (8 * size) % 2 == 0 { 7 } else { 3 }
    if rng.below(10) < send_chance {
      message = draw_message(edit rng, world, payload: step)
      var replaced = List<Message<Int>>()
      sent = kernel.send_reporting(mailbox, message, wait, older => replaced.push(older))
      expect sent == model.send(mailbox, message, wait)
      expect replaced == replace(edit model.replaced, [])
    } else {
      mask = draw_mask(edit rng, world)
      expect kernel.receive(mailbox, mask, wait) == model.receive(mailbox, mask, wait)
    }

    if world.has_changes and rng.below(4) == 0 {
      share = draw_one_share(edit rng, world.kinds)
      expect kernel.set_share(mailbox, share) == (model.set_shares(mailbox, [share]) is :made)
    }

    if world.has_changes and rng.below(4) == 0 {
      // Most of those that name many kinds would keep too many places.
      shares =
        draw_several_shares(edit rng, world.kinds.first_items(1 + rng.below(world.kinds.size)))
      expect kernel.set_shares(mailbox, shares) == model.set_shares(mailbox, shares)
    }

    if rng.below(12) == 0 { expect kernel.cancel(task) == model.cancel(task) }

    if rng.below(size) == 0 {
      now = model.now + rng.below(5) + 1010 * Int(rng.below(40) == 0)
      kernel.advance_to(now)
      model.advance_to(now)
    }

    expect kernel.now() == model.now and kernel.next_deadline() == model.next_deadline()

    // A scheduler may leave several wakeups uncollected for a while.
    for _ in 0..rng.below(3) { expect kernel.next_woken() == model.next_woken() }

    for each in 0..world.limits.size {
      expect kernel.counts(Mailbox(each)) == model.counts(Mailbox(each))
    }

    for kind in world.kinds {
      expect kernel.kind_counts(mailbox, kind) == model.kind_counts(mailbox, kind)
    }
  }
}

fn compare_drawn(seed: u64, size: Int, steps: Int) {
  var rng = random.new(seed)
  world = draw_world(edit rng, size)
  compare(edit rng, world, size, steps)
}

test "a small kernel agrees with the plain version" (seed: u64) {
  compare_drawn(seed, 4, steps: 300)
}

test "a larger kernel agrees with the plain version" (seed: u64) {
  compare_drawn(seed, 24, steps: 800)
}

test "a kernel with shares agrees with the plain version" (seed: u64) {
  var rng = random.new(seed)
  size = pick(edit rng, [4, 8, 16])
  var world = draw_world(edit rng, size)
  world.shares = world.limits.map(limits => draw_allowed_shares(edit rng, limits, world.kinds))
  compare(edit rng, world, size, steps: 400)
}

test "a kernel whose shares change agrees with the plain version" (seed: u64) {
  var rng = random.new(seed)
  size = pick(edit rng, [4, 8, 16])
  var world = World { ..draw_world(edit rng, size), has_changes: true }
  if rng.below(2) == 0 {
    world.shares = world.limits.map(limits => draw_allowed_shares(edit rng, limits, world.kinds))
  }

  compare(edit rng, world, size, steps: 400)
}

// Cues often spill into kept places here, and senders of several kinds wait at once.
test "a crowded mailbox with shares agrees with the plain version" (seed: u64) {
  var rng = random.new(seed)
  limits = Limits { capacity: 3 + rng.below(6), cue_reserve: rng.below(3) }
  kinds: List<Kind> = [0, 1, 2, 31]
  world = World {
    limits: [limits],
    task_count: 12,
    kinds,
    priorities: [0, 8, 15, 16],
    keys: [1, 2],
    shares: [draw_allowed_shares(edit rng, limits, kinds)],
    has_changes: each(false, true),
  }

  compare(edit rng, world, size: 6, steps: 400)
}

// There are 32 buckets for 120 values, so unrelated messages are often in one chain.
test "a kernel with a crowded hash table agrees with the plain version" (seed: u64) {
  var rng = random.new(seed)
  world = World {
    limits: List.filled(5, Limits { capacity: 5, cue_reserve: 1 }),
    task_count: 6,
    kinds: [0, 31],
    priorities: [0, 15, 31],
    keys: List.filled_by(12, key => if key < 6 { u32(key) } else { u32(rng.below(1 << 32)) }),
  }

  compare(edit rng, world, size: 16, steps: 500)
}

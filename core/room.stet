// Keeps a mailbox's books: how much room it has for each class and kind of message, and what became
// of those that it accepted.
//
// This file has the code that runs. room/types.stet has the types that callers see, and
// room/books.stet the words that the claims use.

must only panic explicitly

part room/types, room/books

import ./bits { with_bit_as }
import ./message { Kind, Mask, Priority, lowest_cue }

type Tally { queued: u32 = 0, peak: u32 = 0 }

// `held` and `allowed` each have a number for routine traffic and then one for cues, so that
// choosing between them takes no branch.
pub type Room {
  held: [u32; 2] = [0; 2],
  allowed: [u32; 2],
  received: u64 = 0,
  replaced: u64 = 0,
  tallies: [Tally; 32] = [Tally {}; 32],
  shares: Shares = Shares {},
  accounts: ProofOnly<List<Account>> = proof_only(range_list(0, 32).map(_ => Account {})),
}
  claim @held[0] + @shares.owed <= @allowed[0] <= @allowed[1]
  claim Int(@held[0]) + Int(@held[1]) <= @allowed[1]
  claim @accounts.size == 32, are_tallied(@accounts, @tallies, @held[0])
  claim @shares.agree_with(@accounts)

spec fn are_tallied(accounts: [Account], tallies: [Tally; 32], routine: Int) -> Bool {
  opaque

  accounts.size == 32
    and routine == accounts.sum(account => account.queued)
    and every kind in 0..32 {
      account = accounts[kind]
      account.queued == tallies[kind].queued
        and account.queued <= account.peak == tallies[kind].peak
        and if account.ceiling is some(most) { account.queued <= most and account.kept <= most }
    }
}

// Each kind's share, and what they come to now. A mailbox that has never had one only reads
// `are_given`.
type Shares {
  are_given: Bool = false,
  owed: Size = 0,
  owed_kinds: u32 = 0,
  kinds_at_ceiling: u32 = 0,
  kept: [Size; 32] = [0; 32],
  ceilings: [Size?; 32] = [none; 32],
}

spec fn Shares.agree_with(self, accounts: [Account]) -> Bool {
  opaque

  accounts.size == 32 and @owed == accounts.sum(account => account.owed()) and every kind in 0..32 {
    account = accounts[kind]
    account.kept == @kept[kind]
      and account.ceiling == @ceilings[kind]
      and has_bit32(@owed_kinds, kind) == (account.owed() > 0)
      and has_bit32(@kinds_at_ceiling, kind) == account.is_at_ceiling()
      and (@are_given or (account.kept == 0 and account.ceiling is none))
  }
}

// Partway through a change of several shares, each kind may be owed a whole mailbox.
const max_owed = 32 * 0xffff_ffff

fn Shares.set(edit self, share: Share, queued: u32) {
  spec owed_to_others = (old @owed) - max((old @kept)[share.kind] - queued, 0)
  proved require 0 <= owed_to_others <= max_owed - max(share.kept - queued, 0)

  was_owed = @owed_to(share.kind, queued)
  @are_given = true
  @kept[share.kind] = share.kept
  @ceilings[share.kind] = share.ceiling
  @update(share.kind, was_owed, queued)
}

// Takes note that a kind has gone from being owed some places to having this many messages queued.
inline fn Shares.update(edit self, kind: Kind, was_owed: Size, queued: u32) {
  proved require was_owed <= @owed, @owed - was_owed + max(@kept[kind] - queued, 0) <= max_owed

  owed = @owed_to(kind, queued)
  @owed += owed - was_owed
  @owed_kinds = with_bit_as(@owed_kinds, kind, owed > 0)
  is_at_ceiling = @ceilings[kind] is some(most) and queued >= most
  @kinds_at_ceiling = with_bit_as(@kinds_at_ceiling, kind, is_at_ceiling)
}

inline fn Shares.owed_to(self, kind: Kind, queued: u32) -> Size { max(@kept[kind] - queued, 0) }

fn class_of(priority: Priority) -> Int { Int(priority / lowest_cue) }

// How much a message adds to its kind's tally, which takes no branch either.
fn weight_of(priority: Priority) -> u32 { u32(Int(priority < lowest_cue)) }

pub spec fn Room.books(self) -> Books {
  claim result.is_within_limits(), result.add_up()

  limits = Limits { capacity: @allowed[1], cue_reserve: @allowed[1] - @allowed[0] }
  Books {
    limits,
    accounts: @accounts,
    routine: @held[0],
    cues: @held[1],
    owed: @shares.owed,
    received: @received,
    replaced: @replaced,
  }
}

pub fn Room.new(limits: Limits, given: [Share]) -> Room {
  proved require limits.capacity <= 0xffff_ffff, limits.suits(given)
  claim result.books().are_new(limits, given)

  allowed = [u32(limits.capacity - limits.cue_reserve), u32(limits.capacity)]
  var shares = Shares {}
  spec var accounts = range_list(0, 32).map(_ => Account {})
  for at, share in given {
    invariant shares.owed == given[..at].sum(each => each.kept)
    invariant shares.agree_with(accounts), are_opened(accounts, given[..at])
    invariant are_tallied(accounts, [Tally {}; 32], 0)

    shares.set(share, queued: 0)
    spec accounts = accounts.with_item_at(share.kind, share.account())
  }

  Room { allowed, shares, accounts: proof_only(accounts) }
}

// Gives some kinds new shares, all together or not at all.
pub fn Room.set_shares(edit self, given: [Share]) -> Changed {
  spec before = (old self).books()
  proved require have_distinct_kinds(given)
  claim result == before.answer_to(given)
  claim if result is :made {
    @books() == before.with_shares(given)
  } else {
    identical(self, old self)
  }

  answer = @judge(given)
  if answer is not :made { return answer }
  spec var accounts = before.accounts
  for at, share in given {
    invariant @shares.agree_with(accounts)
    invariant every kind in 0..32 { accounts[kind] == before.account_with(given[..at], kind) }
    invariant every kind in 0..32 { 0 <= accounts[kind].owed() <= 0xffff_ffff }

    spec account = before.with_shares(given).accounts[share.kind]
    prove account == Account { ..accounts[share.kind], kept: share.kept, ceiling: share.ceiling }
    prove share.kept <= 0xffff_ffff
    spec accounts = accounts.with_item_at(share.kind, account)
    prove accounts.sum(each => each.owed()) <= max_owed
    @shares.set(share, @tallies[share.kind].queued)
  }

  @accounts = proof_only(accounts)
  :made
}

fn Room.judge(self, given: [Share]) -> Changed {
  claim result == @books().answer_to(given)

  spec after = @books().with_shares(given).accounts
  var kept = 0, owed = 0, is_over_ceiling = false
  for kind in 0..32 {
    invariant kept == after[..kind].sum(account => account.kept), 0 <= owed <= kept <= @allowed[0]
    invariant owed == after[..kind].sum(account => account.owed())
    invariant is_over_ceiling == any at in 0..kind { after[at].is_over_ceiling() }

    share = given.first_where(each => each.kind == kind)
      else Share { kind: Kind(kind), kept: @shares.kept[kind], ceiling: @shares.ceilings[kind] }
    queued = @tallies[kind].queued

    // Leaving here also keeps the loop from being vectorized, which a handler can't afford.
    kept += share.kept
    if kept > @allowed[0] { return :too_many_kept }
    if share.ceiling is some(most) and queued > most { is_over_ceiling = true }
    owed += max(share.kept - queued, 0)
  }

  if is_over_ceiling {
    :over_ceiling
  } else if @held[0] + owed > @allowed[0] {
    :crowded
  } else {
    :made
  }
}

// `set_shares` with a single share. It's about five times as fast, since it gives no reason for a
// refusal, and so needn't go through all the kinds to add up what they keep.
pub fn Room.set_share(edit self, share: Share) -> Bool {
  spec before = (old self).books()
  spec after = before.with_shares([share])
  claim result == (before.answer_to([share]) is :made)
  claim if result { @books() == after } else { identical(self, old self) }

  proof one_share_is_judged_alone(before, share)
  queued = @tallies[share.kind].queued
  if share.ceiling is some(most) and queued > most { return false }

  // Each kept place is either filled or owed, so this also refuses keeping too many in all.
  owed = @shares.owed - @shares.owed_to(share.kind, queued) + max(share.kept - queued, 0)
  if @held[0] + owed > @allowed[0] { return false }
  @shares.set(share, queued)
  @accounts = proof_only(after.accounts)
  true
}

pub fn Room.counts(self) -> Counts {
  spec books = @books()
  claim result.accepted == books.accepted(), result.received == books.received
  claim result.replaced == books.replaced,
    result.queued == books.queued(),
    result.routine == books.routine

  queued = Int(@held[0]) + Int(@held[1])
  accepted = Total.of(i128(@received) + i128(@replaced) + queued) else out_of_counts()
  Counts { accepted, received: Int(@received), replaced: Int(@replaced), queued, routine: @held[0] }
}

pub fn Room.kind_counts(self, kind: Kind) -> KindCounts {
  spec account = @books().accounts[kind]
  claim result.queued == account.queued, result.peak == account.peak

  KindCounts { queued: @tallies[kind].queued, peak: @tallies[kind].peak }
}

fn out_of_counts() -> never { panic("a mailbox can only count 2^63 messages in its life") }

pub inline fn Room.vacancies(self) -> Int {
  claim result == @books().vacancies()

  Int(@allowed[1]) - Int(@held[0]) - Int(@held[1])
}

pub inline fn Room.fits(self, kind: Kind, priority: Priority) -> Bool {
  claim result == @books().has_room_for(kind, priority)

  // However much routine traffic there is, it's never what keeps a cue out of the reserve.
  claim if priority >= lowest_cue and @books().cues < @books().limits.cue_reserve { result }

  if @shares.are_given and priority < lowest_cue { return @kinds_with_room().has(kind) }
  class = class_of(priority)
  @held[class] < @allowed[class] and Int(@held[0]) + Int(@held[1]) < @allowed[1]
}

// The kinds whose routine messages have room.
pub inline fn Room.kinds_with_room(self) -> Mask {
  claim every kind: Kind {
    has_bit32(result.bits, kind) == @books().has_room_for(kind, 0)
  }

  // These are the free places that aren't owed to cues.
  spare = min(Int(@allowed[0]) - Int(@held[0]), @vacancies())
  if spare == 0 { return Mask { bits: 0 } }
  Mask { bits: if spare > @shares.owed { ~@shares.kinds_at_ceiling } else { @shares.owed_kinds } }
}

// Counts a message that joins the queue. In any one call on a kernel, those that leave it go first,
// so a count that's reached here is still there after the call.
pub inline fn Room.accept(edit self, kind: Kind, priority: Priority) {
  proved require @books().can_hold(kind, priority)
  claim @books() == (old self).books().with_queued(kind, priority, 1)

  spec after = @books().with_queued(kind, priority, 1)
  @held[class_of(priority)] += 1
  edit tally = @tallies[kind]
  before = tally.queued
  queued = before + weight_of(priority)
  tally = Tally { queued, peak: max(tally.peak, queued) }
  if @shares.are_given { @shares.update(kind, @shares.owed_to(kind, before), queued) }
  @accounts = proof_only(after.accounts)
}

inline fn Room.release(edit self, kind: Kind, priority: Priority) {
  spec after = (old self).books().with_queued(kind, priority, -1)
  proved require @books().has_queued(kind, priority)
  claim @books() == after

  @held[class_of(priority)] -= 1
  before = @tallies[kind].queued
  queued = before - weight_of(priority)
  @tallies[kind].queued = queued
  if @shares.are_given { @shares.update(kind, @shares.owed_to(kind, before), queued) }
  @accounts = proof_only(after.accounts)
}

// Counts a queued message that a receiver takes.
pub inline fn Room.deliver(edit self, kind: Kind, priority: Priority) {
  spec before = (old self).books()
  proved require before.has_queued(kind, priority)
  claim @books()
    == Books { ..before.with_queued(kind, priority, -1), received: before.received + 1 }

  @release(kind, priority)
  @received = @received.checked_add(1) else out_of_counts()
}

// Counts a message that goes straight from its sender to a receiver, and so needs no room.
pub inline fn Room.hand_over(edit self) {
  spec before = (old self).books()
  claim @books() == Books { ..before, received: before.received + 1 }

  @received = @received.checked_add(1) else out_of_counts()
}

// Counts a queued message that's dropped for a newer version.
pub inline fn Room.replace(edit self, kind: Kind, priority: Priority) {
  spec before = (old self).books()
  proved require before.has_queued(kind, priority)
  claim @books()
    == Books { ..before.with_queued(kind, priority, -1), replaced: before.replaced + 1 }

  @release(kind, priority)
  @replaced = @replaced.checked_add(1) else out_of_counts()
}

// Counts a message that takes the place of a queued one of its own priority.
pub inline fn Room.overwrite(edit self) {
  spec before = (old self).books()
  claim @books() == Books { ..before, replaced: before.replaced + 1 }

  @replaced = @replaced.checked_add(1) else out_of_counts()
}

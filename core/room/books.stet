// The words in which claims speak of a mailbox's room, shares and counts. Nothing here runs.

part of room

// One kind's part of the books, which only counts routine messages.
pub spec data Account { kept: Int = 0, ceiling: Size? = none, queued: Int = 0, peak: Int = 0 }

inline spec fn Share.account(self) -> Account { Account { kept: @kept, ceiling: @ceiling } }

// A kind is owed those of its kept places that it isn't using.
pub inline spec fn Account.owed(self) -> Int { max(@kept - @queued, 0) }

pub inline spec fn Account.is_at_ceiling(self) -> Bool {
  @ceiling is some(most) and @queued >= most
}

inline spec fn Account.is_over_ceiling(self) -> Bool { @ceiling is some(most) and @queued > most }

// A room's numbers, as claims see them. `routine` and `cues` count the messages that are queued,
// and `owed` is what all the kinds are owed together.
pub spec data Books {
  limits: Limits,
  accounts: List<Account>,  // By kind.
  routine: Int = 0,
  cues: Int = 0,
  owed: Int = 0,
  received: Int = 0,
  replaced: Int = 0,
} where accounts.size == 32

// Whether these are the books of a mailbox that has never been used.
pub spec fn Books.are_new(self, limits: Limits, shares: [Share]) -> Bool {
  self == Books { limits, accounts: @accounts, owed: @owed } and are_opened(@accounts, shares)
}

// Whether each kind's account is empty, and has the share that it was given, if any.
spec fn are_opened(accounts: [Account], shares: [Share]) -> Bool {
  opaque

  accounts.size == 32
    and (every share in shares { accounts[share.kind] == share.account() })
    and every kind in 0..32 {
      accounts[kind] == Account {} or any share in shares { share.kind == kind }
    }
}

pub inline spec fn Books.queued(self) -> Int { @routine + @cues }

pub inline spec fn Books.accepted(self) -> Int { @received + @replaced + @queued() }

pub inline spec fn Books.vacancies(self) -> Int { @limits.capacity - @queued() }

// Cues are owed the part of their reserve that they aren't using.
pub inline spec fn Books.owed_to_cues(self) -> Int { max(@limits.cue_reserve - @cues, 0) }

pub spec fn Books.add_up(self) -> Bool {
  opaque

  @routine == @accounts.sum(account => account.queued)
    and @owed == @accounts.sum(account => account.owed())
}

// However much routine traffic is queued, it leaves the reserve and other kinds' kept places alone,
// and no kind is over its ceiling.
pub inline spec fn Books.is_within_limits(self) -> Bool {
  0 <= @routine <= @routine + @owed <= @limits.capacity - @limits.cue_reserve
    and @cues >= 0
    and @vacancies() >= 0
    and every kind in 0..32 {
      account = @accounts[kind]
      0 <= account.queued <= account.peak
        and account.kept >= 0
        and account.owed() <= @owed
        and if account.ceiling is some(most) { account.queued <= most and account.kept <= most }
    }
}

// A cue may use any free place. Below its ceiling, routine traffic may use any that isn't owed to
// cues if its kind is owed one, and otherwise any that isn't owed at all.
pub inline spec fn Books.has_room_for(self, kind: Kind, priority: Priority) -> Bool {
  account = @accounts[kind]
  if priority >= lowest_cue {
    @vacancies() > 0
  } else {
    not account.is_at_ceiling()
      and @vacancies() > @owed_to_cues() + if account.owed() > 0 { 0 } else { @owed }
  }
}

// Whether one more message would be within the limits. It is if it has room, or if it takes the
// place of one of its kind that's no more urgent.
pub inline spec fn Books.can_hold(self, kind: Kind, priority: Priority) -> Bool {
  account = @accounts[kind]
  @vacancies() > 0
    and if priority < lowest_cue {
      not account.is_at_ceiling()
        and (account.owed() > 0 or @routine + @owed < @limits.capacity - @limits.cue_reserve)
    }
}

// Whether such a message is counted, and so can leave.
pub inline spec fn Books.has_queued(self, kind: Kind, priority: Priority) -> Bool {
  if priority < lowest_cue { @accounts[kind].queued > 0 } else { @cues > 0 }
}

inline spec fn Account.with_queued(self, more: Int) -> Account {
  Account { ..self, queued: @queued + more, peak: max(@peak, @queued + more) }
}

// The books with more or fewer messages of a kind and a priority queued.
pub inline spec fn Books.with_queued(self, kind: Kind, priority: Priority, more: Int) -> Books {
  account = @accounts[kind].with_queued(if priority < lowest_cue { more } else { 0 })
  Books {
    ..self,
    accounts: @accounts.with_item_at(kind, account),
    routine: @routine + if priority < lowest_cue { more } else { 0 },
    cues: @cues + if priority < lowest_cue { 0 } else { more },
    owed: @owed + account.owed() - @accounts[kind].owed(),
  }
}

// A kind's account, with its new share if one of these is for it.
pub spec fn Books.account_with(self, shares: [Share], kind: Int) -> Account {
  require 0 <= kind < 32

  share = shares.first_where(each => each.kind == kind) else return @accounts[kind]
  Account { ..@accounts[kind], kept: share.kept, ceiling: share.ceiling }
}

// The books with new shares for any number of kinds.
pub spec fn Books.with_shares(self, shares: [Share]) -> Books {
  accounts = range_list(0, 32).map(kind => @account_with(shares, kind))
  Books { ..self, accounts, owed: accounts.sum(account => account.owed()) }
}

// Whether a change is made, or else the first reason to refuse it.
pub spec fn Books.answer_to(self, shares: [Share]) -> Changed {
  after = @with_shares(shares)
  routine_places = @limits.capacity - @limits.cue_reserve
  if after.accounts.sum(account => account.kept) > routine_places {
    :too_many_kept
  } else if any kind in 0..32 { after.accounts[kind].is_over_ceiling() } {
    :over_ceiling
  } else if after.routine + after.owed > routine_places {
    :crowded
  } else {
    :made
  }
}

// A change of one share can be judged from that kind's account and the totals alone.
proof fn one_share_is_judged_alone(books: Books, share: Share) {
  require books.is_within_limits(), books.add_up()

  spec was = books.accounts[share.kind]
  spec account = Account { ..was, kept: share.kept, ceiling: share.ceiling }
  spec after = books.with_shares([share])
  claim after.accounts == books.accounts.with_item_at(share.kind, account)
  claim after.owed == books.owed - was.owed() + account.owed()
  claim (books.answer_to([share]) is :made)
    == (not account.is_over_ceiling()
      and after.routine + after.owed <= books.limits.capacity - books.limits.cue_reserve)
}

// A change that names no kind is made, and leaves the books as they are.
pub proof fn naming_no_kind_is_made(books: Books, shares: [Share]) {
  require books.is_within_limits(), books.add_up()
  claim if shares.size == 0 {
    books.answer_to(shares) is :made and books.with_shares(shares) == books
  }

  if shares.size == 0 { prove books.with_shares(shares).accounts == books.accounts }
}

// Once no routine message is left, a change is only refused for keeping too many places.
pub proof fn receiving_can_help(books: Books, shares: [Share]) {
  require books.is_within_limits(), books.add_up()
  claim if books.answer_to(shares) is :over_ceiling | :crowded { books.routine > 0 }
}

// Whether each kind has the share that it had before, and a peak that has risen only to its count.
pub spec fn Books.has_carried_on(self, before: Books) -> Bool {
  every kind in 0..32 {
    @accounts[kind].kept == before.accounts[kind].kept
      and @accounts[kind].ceiling == before.accounts[kind].ceiling
      and @accounts[kind].peak == max(before.accounts[kind].peak, @accounts[kind].queued)
  }
}

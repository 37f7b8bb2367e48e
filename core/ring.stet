// First-in, first-out lines of numbered items, from which any item can leave in constant time.
//
// Many rings share one table of links, which has an entry for each item. So an item can be in only
// one of those rings at a time, and joining one takes no memory.
//
// A processor can't guess whether a ring is empty, so joining and leaving choose between values,
// and don't branch.
//
// For the proofs, each ring has a name, which is any number from 0 up.

must only panic explicitly

import ./storage { touched_list }

// Stands for no item, so a table has fewer entries than this.
pub const nothing: u32 = 0xffff_ffff

type Link { next: u32 = nothing, previous: u32 = nothing }

// Which ring an item is in. Turns go up from its first item to its last.
pub spec data Place { ring: Int, turn: Int }

pub const no_ring = -1

pub type Links { table: List<Link>, pub readonly places: ProofOnly<List<Place>> }
  claim @places.size == @table.size <= nothing
  claim are_linked(@table, @places)

spec fn are_linked(table: [Link], places: [Place]) -> Bool {
  opaque

  table.size == places.size
    and (every item in 0..table.size {
      if places[item].ring != no_ring {
        table[item].next < table.size
          and table[item].previous < table.size
          and places[table[item].next].ring == places[item].ring
          and places[table[item].previous].ring == places[item].ring
          and table[table[item].next].previous == item
          and table[table[item].previous].next == item
      }
    })
    and (every item in 0..table.size, other in 0..table.size {
      if places[item].ring != no_ring
          and places[other].ring == places[item].ring
          and other != item {
        places[other].turn != places[item].turn
          and not is_between(places[item].turn, places[other].turn, places[table[item].next].turn)
      }
    })
}

// Whether going round from one turn to another passes a third.
inline spec fn is_between(from: Int, turn: Int, to: Int) -> Bool {
  if from < to { from < turn < to } else { from < turn or turn < to }
}

pub fn Links.new(count: Size) -> Links {
  require count <= nothing
  claim result.places.size == count
  claim every item in 0..count { result.places[item].ring == no_ring }

  spec places = range_list(0, count).map(_ => Place { ring: no_ring, turn: 0 })
  Links { table: touched_list(count, Link {}), places: proof_only(places) }
}

// The last item is the one before the first, which keeps a ring down to four bytes.
pub type Ring { pub readonly first: u32 = nothing }

// Whether this is the ring of that name: it starts at the earliest of those items, if there are
// any.
pub spec fn Ring.is_named(self, name: Int, places: [Place]) -> Bool {
  name >= 0
    and (@first == nothing or (@first < places.size and places[@first].ring == name))
    and every item in 0..places.size {
      if places[item].ring == name {
        @first != nothing and places[@first].turn <= places[item].turn
      }
    }
}

// How many items are in a ring from one of them on, or 0 for `nothing`. A walk has that many left.
pub spec fn count_from(places: [Place], item: u32) -> Int {
  claim 0 <= result <= places.size
  claim if item < places.size { result > 0 }

  if item >= places.size { return 0 }
  places.count(place => place.ring == places[item].ring and place.turn >= places[item].turn)
}

pub fn Ring.new() -> Ring { Ring {} }

pub fn Ring.is_empty(self) -> Bool { @first == nothing }

// Returns the item that follows one in this ring, or `nothing` after the last.
pub fn Ring.after(self, links: Links, item: u32) -> u32 {
  spec places = links.places
  proved require item < places.size, @is_named(places[item].ring, places)
  claim result == nothing
    or (result < places.size
      and places[result].ring == places[item].ring
      and places[result].turn > places[item].turn)
  claim every other in 0..places.size {
    if places[other].ring == places[item].ring and places[other].turn > places[item].turn {
      result != nothing and places[result].turn <= places[other].turn
    }
  }

  claim count_from(places, result) < count_from(places, item)

  next = links.table[item].next
  if next == @first { nothing } else { next }
}

// Adds an item at the back.
pub inline fn Ring.push(edit self, edit links: Links, item: u32, name: ProofOnly<Int>) {
  proved require item < links.places.size, links.places[item].ring == no_ring
  proved require @is_named(name, links.places)
  claim links.places.size == old links.places.size
  claim links.places == (old links.places).with_item_at(item, links.places[item])
  claim links.places[item].ring == name, @is_named(name, links.places)
  claim every other in 0..links.places.size {
    if other != item and links.places[other].ring == name {
      links.places[other].turn < links.places[item].turn
    }
  }

  // In an empty ring, the item is linked in behind itself.
  first = if @is_empty() { item } else { @first }
  links.table[item].previous = item
  last = links.table[first].previous
  links.table[item] = Link { next: first, previous: last }
  links.table[last].next = item
  links.table[first].previous = item
  @first = first

  spec place = Place { ring: name, turn: links.places[last].turn + 1 }
  links.places = proof_only(links.places.with_item_at(item, place))
}

// Gives an item's turn to another.
pub fn Ring.substitute(edit self, edit links: Links, leaving: u32, joining: u32) {
  proved require leaving < links.places.size, @is_named(links.places[leaving].ring, links.places)
  proved require joining < links.places.size, links.places[joining].ring == no_ring
  claim links.places
    == (old links.places)
      .with_item_at(joining, (old links.places)[leaving])
      .with_item_at(leaving, Place { ring: no_ring, turn: 0 })
  claim @is_named((old links.places)[leaving].ring, links.places)

  Link { next, previous } = links.table[leaving]
  if next == leaving {
    links.table[joining] = Link { next: joining, previous: joining }
  } else {
    links.table[joining] = Link { next, previous }
    links.table[previous].next = joining
    links.table[next].previous = joining
  }

  if @first == leaving { @first = joining }
  links.places = proof_only(
    links.places
      .with_item_at(joining, links.places[leaving])
      .with_item_at(leaving, Place { ring: no_ring, turn: 0 })
  )
}

// Takes out an item.
pub inline fn Ring.remove(edit self, edit links: Links, item: u32) {
  proved require item < links.places.size, @is_named(links.places[item].ring, links.places)
  claim links.places == (old links.places).with_item_at(item, Place { ring: no_ring, turn: 0 })
  claim @is_named((old links.places)[item].ring, links.places)

  Link { next, previous } = links.table[item]
  links.table[previous].next = next
  links.table[next].previous = previous
  first = @first
  successor = if next == item { nothing } else { next }
  @first = if first == item { successor } else { first }
  links.places = proof_only(links.places.with_item_at(item, Place { ring: no_ring, turn: 0 }))
}

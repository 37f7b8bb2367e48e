// First-in, first-out lines of numbered items, from which any item can leave in constant time.
//
// Many rings share one table of links, which has an entry for each item. So an item can be in only
// one of those rings at a time, and joining one takes no memory.
//
// A processor can't guess whether a ring is empty, so joining and leaving choose between values,
// and don't branch.

// Stands for no item, so a table has fewer entries than this.
pub const nothing: u32 = 0xffff_ffff

pub type Link { next: u32 = nothing, previous: u32 = nothing }

// The last item is the one before the first, which keeps a ring down to four bytes.
pub type Ring { pub readonly first: u32 = nothing }

pub fn new_links(count: Size) -> List<Link> { List.filled(count, Link {}) }

pub fn Ring.new() -> Ring { Ring {} }

pub fn Ring.is_empty(self) -> Bool { @first == nothing }

// Returns the item that follows one in this ring, or `nothing` after the last.
pub fn Ring.after(self, links: [Link], item: u32) -> u32 {
  next = links[item].next
  if next == @first { nothing } else { next }
}

// Adds an item at the back. It mustn't be in a ring already.
pub inline fn Ring.push(edit self, edit links: [Link], item: u32) {
  // In an empty ring, the item is linked in behind itself.
  first = if @is_empty() { item } else { @first }
  links[item].previous = item
  last = links[first].previous
  links[item] = Link { next: first, previous: last }
  links[last].next = item
  links[first].previous = item
  @first = first
}

// Gives an item's turn to another, which mustn't be in a ring already.
pub fn Ring.substitute(edit self, edit links: [Link], leaving: u32, joining: u32) {
  // Pushing puts an item just ahead of the first.
  first = replace(edit @first, leaving)
  @push(edit links, joining)
  @remove(edit links, leaving)
  @first = if first == leaving { joining } else { first }
}

// Takes out an item, which has to be in this ring.
pub inline fn Ring.remove(edit self, edit links: [Link], item: u32) {
  Link { next, previous } = links[item]
  links[previous].next = next
  links[next].previous = previous
  first = @first
  successor = if next == item { nothing } else { next }
  @first = if first == item { successor } else { first }
}

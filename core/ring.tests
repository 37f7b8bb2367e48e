type Item = u32 where it < 6

fn items_of(ring: Ring, links: [Link]) -> List<u32> {
  var items = List<u32>(), item = ring.first
  while item != nothing {
    items.push(item)
    item = ring.after(links, item)
  }

  items
}

// An item that's in a ring leaves it, and any other joins the ring that's named.
test "two rings on one table behave like two lists" (steps: List<(Item, Bool)>) {
  var links = new_links(6), rings = [Ring {}; 2], lists = [List<u32>(), List<u32>()]
  for (item, is_second) in steps {
    if lists.find_where(list => list.has(item)) is some(side) {
      rings[side].remove(edit links, item)
      lists[side].retain(other => other != item)
    } else {
      rings[Int(is_second)].push(edit links, item)
      lists[Int(is_second)].push(item)
    }

    for side in 0..2 { expect items_of(rings[side], links) == lists[side] }
  }
}

type Item = u32 where it < 6

fn items_of(ring: Ring, links: Links) -> List<u32> {
  var items = List<u32>(), item = ring.first
  while item != nothing {
    items.push(item)
    item = ring.after(links, item)
  }

  items
}

// An item that's in a ring leaves it, and any other joins the ring that's named.
test "two rings on one table behave like two lists" (steps: List<(Item, Bool)>) {
  var links = Links(6), rings = [Ring {}; 2], lists = [List<u32>(), List<u32>()]
  for (item, is_second) in steps {
    if lists.find_where(list => list.has(item)) is some(side) {
      rings[side].remove(edit links, item)
      lists[side].retain(other => other != item)
    } else {
      rings[Int(is_second)].push(edit links, item, proof_only(Int(is_second)))
      lists[Int(is_second)].push(item)
    }

    for side in 0..2 { expect items_of(rings[side], links) == lists[side] }
  }
}

test "a substitute takes an item's turn, wherever that is" {
  var links = Links(6), ring = Ring {}
  var items = List.filled_by(each(1..=3), item => u32(item))
  for item in items { ring.push(edit links, item, proof_only(0)) }
  leaving = each(0..items.size)
  ring.substitute(edit links, u32(leaving), 5)
  items[leaving] = 5
  expect items_of(ring, links) == items
}

// Makes the lists that a kernel keeps. Use `touched_list` for each, whatever it's filled with.
//
// A call on a kernel mustn't take a page fault, so every page of its storage has to be written as
// it's made. std's usual ways don't always do that: `List.filled` leaves a list of zeros untouched,
// and `List.filled_by` may write just the tag of a large variant. test/page_faults.sh checks this.

must only panic explicitly

// Returns a list of copies of a filler, each of which has been written in full.
pub fn touched_list<Item: Plain>(size: Size, filler: Item) -> List<Item> {
  claim result.size == size
  claim every at in 0..size { identical(result[at], filler) }

  var list = List<Item>()
  list.reserve_exact(size)
  list.grow_to(size, filler)
  list
}

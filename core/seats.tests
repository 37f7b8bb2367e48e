import random

test "the first seat that wants a kind is the one that a list would find" (seed: u64) {
  var rng = random.new(seed), seats = Seats(), seated = List<(Seat, Mask)>()
  for _ in 0..100 {
    expect seats.are_full() == (seated.size == seat_count)
    if not seats.are_full() and rng.below(5) < 3 {
      mask = Mask { bits: u32(rng.below(1 << 32) & rng.below(1 << 32)) }
      seated.push((seats.sit(mask), mask))
    } else if not seated.is_empty() {
      seats.leave(seated.remove(rng.below(seated.size)).0)
    }

    for kind in 0..32 {
      first = seated.first_where(((_, mask)) => mask.has(Kind(kind)))
      expect seats.first_wanting(Kind(kind)) == first.map(((seat, _)) => seat)
    }
  }
}

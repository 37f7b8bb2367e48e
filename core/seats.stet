// Eight seats for sleeping receivers, which say who has waited the longest for a kind of message
// without a search.
//
// A set of seats is a byte, and most of the work is done on eight of those at once, in a u64.

import ./message { Kind, Mask }

pub const seat_count = 8
pub type Seat = u8 where it < seat_count

const low_bits: u64 = 0x0101_0101_0101_0101
const high_bits: u64 = 0x8080_8080_8080_8080
const diagonal: u64 = 0x8040_2010_0804_0201  // Byte n has just seat n.

// Each bit of an index becomes the lowest bit of a byte.
const spread: [u64; 256] = spread_table()

fn spread_table() -> [u64; 256] {
  var words = [u64(0); 256]
  for bits, edit word in words {
    for n in 0..8 { word |= u64((bits >> n) & 1) << (8 * n) }
  }

  words
}

// Only `taken` changes when a seat is left. The seat's other bits are rewritten when it's taken.
pub type Seats {
  taken: u8 = 0,
  wanting: [u8; 32] = [0; 32],  // For each kind, the seats that want it.
  elders: u64 = diagonal,       // Byte n has seat n, and the seats that were taken before it.
}

pub fn Seats.new() -> Seats { Seats {} }

pub inline fn Seats.are_full(self) -> Bool { @taken == 0xff }

// Takes a free seat for a receiver that wants these kinds.
pub inline fn Seats.sit(edit self, mask: Mask) -> Seat {
  require not @are_full()

  seat = Seat((~@taken).trailing_zeros())
  others = ~(low_bits << seat)
  for group in 0..4 {
    wanted = spread[(mask.bits >> (8 * group)) & 0xff] <<% seat
    @wanting.store_le64(8 * group, (@wanting.load_le64(8 * group) & others) | wanted)
  }

  @taken |= u8(1) << seat
  row = 8 * Int(seat)
  @elders = (@elders & others & ~(u64(0xff) << row)) | (u64(@taken) << row)
  seat
}

pub inline fn Seats.leave(edit self, seat: Seat) { @taken &= ~(u8(1) << seat) }

// Returns the seat that was taken first, of those that want this kind.
pub inline fn Seats.first_wanting(self, kind: Kind) -> Seat? {
  candidates = @wanting[kind] & @taken
  if candidates == 0 { return none }

  // Only the answer is a candidate with no other among its elders, so only its byte comes to 0.
  // Subtracting 1 from each byte then finds that one.
  rows = (@elders & (u64(candidates) * low_bits)) ^ diagonal
  Seat(((rows -% low_bits) & ~rows & high_bits).trailing_zeros() / 8)
}

// Bit scans and a shift, made from counts of bits and rotations.
//
// On x86-64, the compiler builds a function for AVX if one of its loops has a bit scan or a shift
// by a variable, and makes no call. A profile can inline or discount any call, and the loop may be
// an interrupt handler's own. So the code that a handler reaches uses these instead, and rotates to
// shift left.

must only panic explicitly

// The position of the lowest bit that's set, or 32 if none is.
pub inline fn lowest_bit(bitmap: u32) -> Int {
  claim result == bitmap.trailing_zeros()

  // A caller that then clears the bit shares all but the last two steps.
  below = bitmap -% 1
  (below ^ (bitmap & below)).count_ones()
}

// The same, or 64 if none is.
pub inline fn lowest_bit64(word: u64) -> Int {
  claim result == word.trailing_zeros()

  (~word & (word -% 1)).count_ones()
}

// The position of the highest bit that's set, or -1 if none is.
pub inline fn highest_bit(bitmap: u32) -> Int {
  claim result == 31 - bitmap.leading_zeros()

  var filled = bitmap | (bitmap >> 1)
  filled |= filled >> 2
  filled |= filled >> 4
  filled |= filled >> 8
  (filled | (filled >> 16)).count_ones() - 1
}

pub inline fn shifted_right(word: u64, count: Int) -> u64 {
  proved require 0 <= count < 64
  claim result == word >> count

  (word & (0 -% u64(1).rotate_left(count))).rotate_right(count)
}

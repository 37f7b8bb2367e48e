// Works on bitmaps without the instructions that would have an interrupt handler built for AVX.
//
// On x86-64, the compiler builds a function for AVX if one of its loops has a bit scan or a shift
// by a variable, and makes no call. A profile can inline or discount any call, and the loop may be
// an interrupt handler's own. So code that a handler reaches calls these, and never uses
// `trailing_zeros`, `leading_zeros`, or `<<` or `>>` by a variable.
//
// Here a scan counts bits instead, and a shift rotates, which gives the same answer as long as no
// set bit goes round the end. Each function's claim says the plain thing that it stands for.

must only panic explicitly

// The position of the lowest bit that's set, or 32 if none is.
pub inline fn lowest_bit(bitmap: u32) -> Int {
  claim result == bitmap.trailing_zeros()

  // Subtracting 1 sets the zeros below that bit, and those are counted. A caller that goes on to
  // clear the bit computes `bitmap & below` anyway, so it shares all but the last two steps.
  below = bitmap -% 1
  (below ^ (bitmap & below)).count_ones()
}

// The same, or 64 if none is.
pub inline fn lowest_bit64(word: u64) -> Int {
  claim result == word.trailing_zeros()

  (~word & (word -% 1)).count_ones()
}

// The position of the highest bit that's set, or -1 if none is.
pub inline fn highest_bit(bitmap: u32) -> Int {
  claim result == 31 - bitmap.leading_zeros()

  // That bit is copied into every position below it, and then they're counted.
  var filled = bitmap | (bitmap >> 1)
  filled |= filled >> 2
  filled |= filled >> 4
  filled |= filled >> 8
  (filled | (filled >> 16)).count_ones() - 1
}

// Shifts a word that has no set bit to lose.
pub inline fn shifted_left(word: u64, count: Int) -> u64 {
  proved require 0 <= count < 64, ((word <<% count) >> count) == word
  claim result == word <<% count

  word.rotate_left(count)
}

pub inline fn shifted_right(word: u64, count: Int) -> u64 {
  proved require 0 <= count < 64
  claim result == word >> count

  // The bits that would go round the end are cleared first, with a mask like that of `bits_from`.
  (word & (0 -% u64(1).rotate_left(count))).rotate_right(count)
}

// One of a bitmap's bytes, counting from the lowest.
pub inline fn byte_of(bitmap: u32, at: Int) -> u8 {
  proved require 0 <= at < 4
  claim result == u8.wrap(bitmap >> (8 * at))

  // The bits that go round the end are cut off with the other bytes.
  u8.wrap(bitmap.rotate_right(8 * at))
}

// A bitmap with just this position's bit.
pub fn bit(position: u8) -> u32 {
  require position < 32
  claim result == u32(1) << position

  u32(1).rotate_left(position)
}

// The same, in a byte.
pub inline fn bit8(position: u8) -> u8 {
  proved require position < 8
  claim result == u8(1) << position

  u8(1).rotate_left(position)
}

// A position's bit, and all those above it.
pub inline fn bits_from(position: u8) -> u32 {
  proved require position < 32
  claim result == u32(0xffff_ffff) <<% position

  // Subtracting the bit from 0 borrows from every position above it.
  0 -% bit(position)
}

pub inline fn with_bit(bitmap: u32, position: u8) -> u32 {
  proved require position < 32
  claim every n in 0..32 {
    has_bit32(result, n) == (n == position or has_bit32(bitmap, n))
  }

  bitmap | bit(position)
}

// Sets a bit or clears it, without a branch.
pub inline fn with_bit_as(bitmap: u32, position: u8, is_set: Bool) -> u32 {
  proved require position < 32
  claim every n in 0..32 {
    has_bit32(result, n) == if n == position { is_set } else { has_bit32(bitmap, n) }
  }

  (bitmap & ~bit(position)) | u32(Int(is_set)).rotate_left(position)
}

// Flips a bit or leaves it, without a branch.
pub inline fn flipped_if(bitmap: u32, position: u8, should_flip: Bool) -> u32 {
  proved require position < 32
  claim every n in 0..32 {
    has_bit32(result, n) == (has_bit32(bitmap, n) != (should_flip and n == position))
  }

  bitmap ^ u32(Int(should_flip)).rotate_left(position)
}

// A wide bitmap is an array of words, which has its first 64 bits in word 0.
pub spec fn has_wide_bit<n>(words: [u64; n], position: Int) -> Bool {
  0 <= position < 64 * n and has_bit(words[position / 64], position % 64)
}

pub inline fn set_wide_bit<n>(edit words: [u64; n], position: Int) {
  proved require 0 <= position < 64 * n
  claim every each in 0..64 * n {
    has_wide_bit(words, each) == (each == position or has_wide_bit(old words, each))
  }

  words[position / 64] |= u64(1).rotate_left(position % 64)
}

// Flips a bit or leaves it, without a branch.
pub inline fn flip_wide_bit_if<n>(edit words: [u64; n], position: Int, should_flip: Bool) {
  proved require 0 <= position < 64 * n
  claim every each in 0..64 * n {
    has_wide_bit(words, each)
      == (has_wide_bit(old words, each) != (should_flip and each == position))
  }

  words[position / 64] ^= u64(Int(should_flip)).rotate_left(position % 64)
}

test "a mask has the kinds that it was made of, and no others" (kinds: List<Kind>) {
  mask = Mask.of(kinds)
  for kind in 0..32 { expect mask.has(Kind(kind)) == kinds.has(Kind(kind)) }
}

test most_urgent {
  1           => 0
  0b0110      => 2
  0xffff_ffff => 31
}

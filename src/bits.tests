fn expect_agreement(row: Bits, flags: [Bool]) {
  var ones = 0
  for position, flag in flags {
    expect row.ones_before(position) == ones and row.is_set(position) == flag
    ones += Int(flag)
  }

  expect row.size == flags.size and row.ones() == ones
}

test "ranks agree with counting, on both sides of a word's edge" (words: [u64; 4]) {
  for size in [0, 1, 63, 64, 65, 128, 200] {
    flags = List.filled_by(size, at => (words[at / 64] >> (at % 64)) & 1 == 1)
    expect_agreement(Bits.of(size, at => flags[at]), flags)
  }
}

test "bits can be set by their positions, in any order" (positions: List<u8>) {
  flags = List.filled_by(256, at => positions.has(u8(at)))
  expect_agreement(Bits.at_positions(256, positions.map(at => u32(at))), flags)
}

// What a block's bytes mean, a digit and a row at a time. Only claims use this. Bytes that aren't
// there count as 0, since the code refuses a block before it reads past the end.
part of block

spec fn Block.word(self, at: Int) -> u64 {
  if 0 <= at <= @bytes.size - 8 { @bytes.load_le64(at) } else { 0 }
}

spec fn Block.half_word(self, at: Int) -> Int {
  if 0 <= at <= @bytes.size - 2 { @bytes.load_le16(at) } else { 0 }
}

spec fn is_set(word: u64, bit: Int) -> Bool { 0 <= bit < 64 and (word >> bit) & 1 == 1 }

// Where the low bits are for a position's 64 digits. The high bits follow.
spec fn words_at(position: Int) -> Int {
  pair = position / 64 % 4
  lines_at
    + line_size * (position / digits_per_line)
    + 16 * pair
    + if pair < 2 { 0 } else { counts_size }
}

spec fn Block.digit_at(self, position: Int) -> Int {
  opaque

  claim 0 <= result <= escape

  Int(is_set(@word(words_at(position)), position % 64))
    + 2 * Int(is_set(@word(words_at(position) + 8), position % 64))
}

spec fn Block.digits_before(self, digit: Int, position: Int) -> Int {
  claim 0 <= result <= max(position, 0)

  if position <= 0 { return 0 }
  @digits_before(digit, position - 1) + Int(@digit_at(position - 1) == digit)
}

spec fn middle_of(line: Int) -> Int { digits_per_line * line + digits_per_line / 2 }

// How often a line says that a digit occurs before its middle.
spec fn Block.stated_count(self, digit: Int, line: Int) -> Int {
  counts = @word(lines_at + line_size * line + counts_at)
  (zeros, ones, twos) = (counts & 0x1fff, (counts >> 13) & 0x1fff, (counts >> 26) & 0x1fff)
  match digit {
    0 => zeros
    1 => ones
    2 => twos
    else => middle_of(line) - zeros - ones - twos
  }
}

// How far out that is, which is 0 in a sound block.
spec fn Block.miscount(self, digit: Int, line: Int) -> Int {
  @stated_count(digit, line) - @digits_before(digit, middle_of(line))
}

spec fn Block.digit_rank(self, digit: Int, position: Int) -> Int {
  @digits_before(digit, position) + @miscount(digit, position / digits_per_line)
}

pub spec fn Block.slot_count(self) -> Int { @half_word(2) }

// A digit that isn't an escape: the slot that it names, and its rank.
spec data Cell { slot: Int, rank: Int }

// Follows the escapes from a position in the level that starts with this slot.
spec fn Block.cell_from(self, position: Int, first_slot: Int) -> Cell? {
  decreases max(@slot_count() - first_slot, 0)

  if first_slot >= @slot_count() { return none }
  digit = @digit_at(position)
  if digit != escape {
    return Cell { slot: first_slot + digit, rank: @digit_rank(digit, position) }
  }

  @cell_from(rows + @digit_rank(escape, position), first_slot + slots_per_level)
}

pub spec fn Block.slot_code(self, slot: Int) -> u8 { @bytes.get(@half_word(0) + slot) else 0 }

pub spec fn Block.slot_base(self, slot: Int) -> Int {
  @half_word(@half_word(0) + @slot_count() + 2 * slot) - base_bias
}

// A row's code.
pub spec fn Block.code_at(self, row: Int) -> u8 {
  if @cell_from(row, 0) is some(cell) { @slot_code(cell.slot) } else { 0 }
}

// How often the block says that a row's code occurs in the group before it.
pub spec fn Block.rank_at(self, row: Int) -> Int {
  if @cell_from(row, 0) is some(cell) { @slot_base(cell.slot) + cell.rank } else { 0 }
}

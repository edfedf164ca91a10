// A block of an FM-index: 4,096 rows of its column, with their ranks and their samples. It's read
// straight from the saved bytes, so there's nothing to unpack when an index is opened.
//
// Neighbors in the column come before the same phrase, so a block favors a few symbols. It lists
// them in *slots*, commonest first. Each row has a digit of two bits, which is 0, 1 or 2 for the
// first three slots, and otherwise an *escape*. Each escape has another digit, for the next three
// slots, and so on. Those *levels* follow each other in one row of digits, so the nth escape's
// digit is at position 4,096 + n. A row takes 1.4 digits on average.
//
//   2 bytes    where the slots start
//   2 bytes    how many there are
//   34 bytes   where the marks of each 256 rows start, and then where the last end
//   …          the digits, in lines. The last line stops early if its second half isn't needed.
//   …          each slot's code, in a byte
//   …          each slot's base, in two bytes
//   …          the marks: the low byte of each marked row
//   …          each mark's value, in as many bits as the index says
//
// A line has 256 digits. Each 64 are a word of low bits and a word of high bits, and in the middle
// are five bytes that count the 0s, 1s and 2s before that point, in 13 bits each.
//
// Nothing here trusts the bytes to be in range, but a forged block can give any rank.
//
// This file has the layout. Each job that's done with it has a part of its own.
part block_writing, block_ranks, block_marks, block_unpacking
part block_model, proofs/block, proofs/unpacking

import masks
import cursor/low_bits
import ./damage { Damage }

pub const rows = 4096

// Ranks count from the start of a *group* of this many blocks, so that a base fits in two bytes.
pub const per_group = 16

// A block's bytes have to be followed by this many more, since reads may go past its end.
pub const slack = 32

// A value is read with one load, from any bit of a byte.
pub const most_value_bits = 56

// A mark keeps just its row's low byte, and the rest of the row chooses its list.
const mark_list_shift = 8
pub const rows_per_mark_list = 1 << mark_list_shift
const mark_lists_at = 4
const lines_at = mark_lists_at + 2 * (rows / rows_per_mark_list + 1)

const escape = 3
const slots_per_level = 3
const line_shift = 8
const digits_per_line = 1 << line_shift
const line_size = 69
const counts_at = 32
const counts_size = 5
const count_bits = 13

// Every block has a header and a whole first level.
pub const min_size = lines_at + rows / digits_per_line * line_size

// A slot's base is how often its code occurs in the group's earlier blocks, less how often its
// digit occurs in the earlier levels, plus this.
const base_bias = rows - 1

// The bytes start with the block, and may run on past it.
pub data Block { bytes: [u8] }

// A mark says that a row is sampled. marks.stet gives its value a meaning.
pub data Mark { row: u16, value: u64 }

// A block is seldom in the cache, so a walk asks ahead of time for a row's marks and first digit.
pub inline fn prefetch(bytes: [u8], block_at: Int, row: Int) {
  half = (row >> (line_shift - 1)) & 1
  half_line_at = block_at + lines_at + line_size * (row >> line_shift) + counts_at * half
  bytes.prefetch(block_at + mark_lists_at + 2 * (row >> mark_list_shift))
  bytes.prefetch(half_line_at)
  bytes.prefetch(half_line_at + counts_at + counts_size - 1)
}

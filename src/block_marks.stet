// Finds a block's marks, and reads their values.
part of block

// This many marks are compared with a row at once, by masks.bitmask_x16.
const marks_at_once = 16

// The first marked row from some row on, and where its mark is. If there's none before the next
// multiple of 256, `row` is that multiple.
pub data NextMark { row: Int, at: Int, is_found: Bool }

pub inline fn Block.next_mark(self, row: Int) -> NextMark fails Damage {
  bounds = @bytes.le32(mark_lists_at + 2 * (row >> mark_list_shift)) else fail :inconsistent
  var at = Int(bounds & 0xffff)
  end = Int(bounds >> 16)
  low_byte = u8(row & 0xff)
  loop {
    // The byte after them lets `ahead` be worked out without a branch, even if all are passed.
    some_marks = @bytes.slice(at, at + marks_at_once + 1) else fail :inconsistent
    passed = masks.bitmask_x16(lane => some_marks[lane] >= low_byte).trailing_zeros()
    at += passed
    if passed < marks_at_once or at >= end {
      is_found = at < end
      ahead = rows_per_mark_list + (-Int(is_found) & (Int(some_marks[passed]) - rows_per_mark_list))
      return NextMark { row: (row & -rows_per_mark_list) + ahead, at, is_found }
    }
  }
}

pub inline fn Block.value_of(self, mark: NextMark, value_bits: Int) -> u64 fails Damage {
  require mark.is_found, 0 <= value_bits <= most_value_bits

  header = @bytes.slice(0, lines_at) else fail :inconsistent
  bit = (mark.at - Int(header.load_le16(mark_lists_at))) * value_bits
  word = @bytes.le64(Int(header.load_le16(lines_at - 2)) + (bit >> 3)) else fail :inconsistent
  (word >> (bit & 7)) & ((u64(1) << value_bits) - 1)
}

// Passes on each marked row, with its value.
pub inline fn Block.each_mark(self, value_bits: Int, add: fn(Int, u64) fails Damage) fails Damage {
  header = @bytes.slice(0, lines_at) else fail :inconsistent
  for list in 0..rows / rows_per_mark_list {
    start = Int(header.load_le16(mark_lists_at + 2 * list))
    low_bytes =
      @bytes.slice(start, header.load_le16(mark_lists_at + 2 * list + 2)) else fail :inconsistent
    for at, low_byte in low_bytes {
      row = list * rows_per_mark_list + low_byte
      add(row, @value_of(NextMark { row, at: start + at, is_found: true }, value_bits))
    }
  }
}

// Returns the run that starts at this row, if it has all these rows and none can be sampled, which
// is the usual step in locating. No mark is for a row that's more than `reach` before it.
pub inline fn Block.whole_run(self, row: Int, size: u32, reach: u8) -> Run? fails Damage {
  require 0 <= row < rows

  start = Block { bytes: try @bytes.slice(0, min_size) }
  bounds = start.bytes.load_le32(mark_lists_at + 2 * (row >> mark_list_shift))
  (first, end) = (Int(bounds & 0xffff), Int(bounds >> 16))
  some_marks = try @bytes.slice(first, first + marks_at_once)
  (low_byte, span) = (u8(row & 0xff), u8(min(size, 64)) + min(reach, 64))
  near = masks.bitmask_x16(lane => some_marks[lane] -% low_byte < span)
  if near.trailing_zeros() < end - first { return none }

  run = @run_at(row, size)
  if run.size == size { run } else { none }
}

// Writes a block.
part of block

// `before` has how often each code occurs in the group so far, and this block is added to it. A
// code that hasn't occurred by the end of this block has no slot. The marks are in order of row.
pub simd fn write(
  codes: [u8],
  marks: [Mark],
  value_bits: Int,
  edit before: [Int],
  edit out: List<u8>,
) {
  require 1 <= codes.size <= rows

  counts = histogram(codes)
  var slots = List<u8>()
  for code, earlier in before {
    if earlier + counts[code] > 0 { slots.push(u8(code)) }
  }

  slots.sort_by(code => -Int(counts[code]))

  start = out.size
  out.grow_by(lines_at, 0)
  write_lines(digits_of(codes, slots), edit out)

  out.store_le16(start, u16(out.size - start))
  out.store_le16(start + 2, u16(slots.size))
  out.extend(slots)
  var digit_counts = [0; slots_per_level]
  for slot, code in slots {
    out.put_le16(u16(base_bias + before[code] - digit_counts[slot % slots_per_level]))
    digit_counts[slot % slots_per_level] += counts[code]
    if slot == 0 { digit_counts[0] += rows - codes.size }
    before[code] += counts[code]
  }

  var listed = 0
  for list in 0..=rows / rows_per_mark_list {
    while listed < marks.size and marks[listed].row < list * rows_per_mark_list { listed += 1 }
    out.store_le16(start + mark_lists_at + 2 * list, u16(out.size - start + listed))
  }

  for mark in marks { out.push(u8(mark.row % rows_per_mark_list)) }
  var values = low_bits.Writer.append_to(out.take())
  for mark in marks {
    values.put(u32.wrap(mark.value), min(value_bits, 32))
    values.put(Int(mark.value >> 32), max(value_bits - 32, 0))
  }

  out = values.finish()
}

// Neighbors are often the same, so they're counted in different tables, and don't wait in turn.
inline fn histogram(codes: [u8]) -> [u16; 256] {
  var tables = [[u16(0); 256]; 4]
  whole = codes.size - codes.size % 4
  for at in 0..whole by 4 {
    for lane in 0..4 { tables[lane][codes[at + lane]] += 1 }
  }

  for code in codes[whole..] { tables[0][code] += 1 }
  for code in 0..256 {
    tables[0][code] += tables[1][code] + tables[2][code] + tables[3][code]
  }

  tables[0]
}

// Returns every level's digits, in a byte each. A short block's first level is filled up with 0s.
inline fn digits_of(codes: [u8], slots: [u8]) -> List<u8> {
  // Each level starts as codes. Its escapes are copied on to the next, and it then becomes digits.
  var digits = copy codes, start = 0
  digits.grow_to(rows, slots[0])
  for named in slots.chunks(slots_per_level) {
    (first, second, third) = (named[0], named[min(1, named.size - 1)], named[named.size - 1])
    end = digits.size
    digits.grow_by(end - start + 64, 0)
    var next = end
    for at in start..end by 64 {
      part = digits[at..at + 64]
      var escapes = masks.bitmask_x64(lane => {
        (part[lane] != first) & (part[lane] != second) & (part[lane] != third)
      })

      if end - at < 64 { escapes &= (u64(1) << (end - at)) - 1 }
      while escapes != 0 {
        digits[next] = digits[at + masks.first_set_bit(escapes)]
        next += 1
        escapes = masks.clear_first_set_bit(escapes)
      }
    }

    digits.truncate(next)
    for edit digit in digits[start..end] {
      digit = if digit == first {
        0
      } else if digit == second {
        1
      } else if digit == third {
        2
      } else {
        escape
      }
    }

    start = end
  }

  digits
}

inline fn write_lines(take digits: List<u8>, edit out: List<u8>) {
  // The position after the last digit has ranks too, so it needs a place in a line.
  pairs = 2 * (digits.size / 128 + 1)
  digits.grow_to(64 * pairs, escape)
  var counts = 0
  for pair in 0..pairs {
    part = digits[64 * pair..64 * pair + 64]
    low = masks.bitmask_x64(lane => part[lane] & 1 != 0)
    high = masks.bitmask_x64(lane => part[lane] & 2 != 0)
    out.put_le64(low)
    out.put_le64(high)
    counts += counts_of(low, high, ~u64(0))
    if pair % 4 == 1 { out.extend(u64(counts).le_bytes()[..counts_size]) }
  }
}

// Reads a block's codes and their ranks, by counting digits.
part of block

// All that's needed to count the digits before one position. Counting goes from the middle of the
// line, forward or backward, so it covers part of the position's own pair and at most one other.
data Window {
  low: u64,
  high: u64,
  between: u64,  // Which of those digits lie between the position and the middle.
  other_low: u64,
  other_high: u64,
  other_between: u64,
  direction: Int,
  middle: Int,
  counts: Int,
}

inline fn Block.window(self, position: Int) -> Window fails Damage {
  claim if succeeds { @has_window(result, position) }

  start = lines_at + line_size * (position >> line_shift)
  line = @bytes.slice(start, start + line_size) else fail :inconsistent
  pair = (position >> 6) & 3
  (own, other) = (pair_at(pair), pair_at(pair ^ 1))
  backward = u64(pair >> 1) -% 1
  Window {
    low: line.load_le64(own),
    high: line.load_le64(own + 8),
    between: ((u64(1) << (position & 63)) - 1) ^ backward,
    other_low: line.load_le64(other),
    other_high: line.load_le64(other + 8),
    other_between: u64((pair ^ (pair >> 1)) & 1) -% 1,
    direction: (pair & 2) - 1,
    middle: (position & -digits_per_line) + digits_per_line / 2,
    counts: Int(line.load_le64(counts_at) & ((1 << (8 * counts_size)) - 1)),
  }
}

inline fn pair_at(pair: Int) -> Int { 16 * pair + counts_size * (pair >> 1) }

type Digit = Int where 0 <= it <= escape

inline fn Window.digit(self, position: Int) -> Digit {
  Int((@low >> (position & 63)) & 1) + 2 * Int((@high >> (position & 63)) & 1)
}

// Returns how many of the pair's digits in a row are this one, from the position on.
inline fn Window.run_size(self, position: Int, digit: Digit) -> Int {
  (~(matches(@low, @high, digit) >> (position & 63))).trailing_zeros()
}

inline fn matches(low: u64, high: u64, digit: Digit) -> u64 {
  (low ^ (u64(digit & 1) -% 1)) & (high ^ (u64(digit >> 1) -% 1))
}

// Returns how often a digit occurs before the position.
inline fn Window.rank(self, digit: Digit) -> Int {
  at_middle = if digit == escape { escapes_in(@counts, @middle) } else { count_of(@counts, digit) }
  own = matches(@low, @high, digit) & @between
  other = matches(@other_low, @other_high, digit) & @other_between
  at_middle + @direction * (own.count_ones() + other.count_ones())
}

// Returns the counts of the 0s, 1s and 2s before the position, all at once.
inline fn Window.all_counts(self) -> Int {
  @counts + @direction * (
    counts_of(@low, @high, @between) + counts_of(@other_low, @other_high, @other_between)
  )
}

// Returns the counts of 0s, 1s and 2s among some of a pair's digits, as a line has them.
inline fn counts_of(low: u64, high: u64, among: u64) -> Int {
  (~low & ~high & among).count_ones()
    + ((low & ~high & among).count_ones() << count_bits)
    + ((~low & high & among).count_ones() << (2 * count_bits))
}

inline fn count_of(counts: Int, digit: Digit) -> Int {
  (counts >> (count_bits * digit)) & ((1 << count_bits) - 1)
}

inline fn escapes_in(counts: Int, digits: Int) -> Int {
  digits - count_of(counts, 0) - count_of(counts, 1) - count_of(counts, 2)
}

// The codes of a block's slots, and their bases.
data Slots { codes: [u8], bases: [u8] }

inline fn Block.slots(self) -> Slots fails Damage {
  claim if succeeds {
    result.codes.size == @slot_count() and result.bases.size == 2 * @slot_count()
  }

  claim if succeeds {
    every slot, code in result.codes {
      code == @slot_code(slot) and result.base(slot) == @slot_base(slot)
    }
  }

  header = @bytes.le32(0) else fail :inconsistent
  (start, count) = (Int(header & 0xffff), Int(header >> 16))
  both = @bytes.slice(start, start + 3 * count) else fail :inconsistent
  Slots { codes: both[..count], bases: both[count..] }
}

inline fn Slots.base(self, slot: Int) -> Int { Int(@bases.load_le16(2 * slot)) - base_bias }

inline fn Block.slot_of(self, code: u8, slots: Slots) -> Int? {
  start = Int(@bytes.load_le16(0))
  if @bytes.slice(start, start + 32) is some(codes) {
    slot = masks.bitmask_x32(lane => codes[lane] == code).trailing_zeros()
    if slot < min(slots.codes.size, 32) { return slot }
  }

  slots.codes.find(code)
}

// Some rows in a row that have the same code, and how often it occurs in the group before them.
pub data Run { code: u8, rank: Int, size: Int }

// Returns the run that starts at this row. It has at most `limit` rows, and may stop sooner than it
// has to.
pub inline fn Block.run_at(self, row: Int, limit: Int) -> Run fails Damage {
  claim if succeeds { result.size <= 64 - row % 64 }

  // Each row of a run has the code and the rank that it would have alone.
  claim if succeeds {
    min(limit, 1) <= result.size <= limit and every at in 0..result.size {
      @code_at(row + at) == result.code and @rank_at(row + at) == result.rank + at
    }
  }

  slots = @slots()
  var position = row, size = limit
  for first_slot in 0..slots.codes.size by slots_per_level {
    invariant min(limit, 1) <= size <= limit
    invariant if first_slot == 0 { position == row } else { size <= 64 - row % 64 }
    invariant every at in 0..size {
      @cell_from(row + at, 0) == @cell_from(position + at, first_slot)
    }

    window = @window(position)
    digit = window.digit(position)
    proof @window_ranks(window, position, digit)
    proof @window_run(window, position)
    size = min(size, window.run_size(position, digit))
    if digit != escape {
      code = slots.codes.get(first_slot + digit) else break
      return Run { code, rank: slots.base(first_slot + digit) + window.rank(digit), size }
    }

    position = rows + window.rank(escape)
  }

  fail :inconsistent
}

// Returns how often the code occurs in the group before a row.
pub inline fn Block.rank(self, code: u8, row: Int) -> Int fails Damage {
  slots = @slots()
  slot = @slot_of(code, slots) else return 0
  var position = row
  for _ in 0..slot / slots_per_level { position = rows + @window(position).rank(escape) }
  slots.base(slot) + @window(position).rank(slot % slots_per_level)
}

// Returns the code's ranks at two rows, or none if it doesn't occur between them.
pub inline fn Block.ranks(self, code: u8, from: Int, to: Int) -> (Int, Int)? fails Damage {
  slots = @slots()
  slot = try @slot_of(code, slots)
  var range = (from, to)
  for _ in 0..slot / slots_per_level {
    (before, after) = try @digit_ranks(escape, range.0, range.1)
    range = (rows + before, rows + after)
  }

  (before, after) = try @digit_ranks(slot % slots_per_level, range.0, range.1)
  (slots.base(slot) + before, slots.base(slot) + after)
}

// Most ranges that a search tries are a few rows long, and don't have the digit.
inline fn Block.digit_ranks(self, digit: Digit, from: Int, to: Int) -> (Int, Int)? fails Damage {
  window = @window(from)
  if 0 < to - from < 64 - (from & 63) {
    found = (matches(window.low, window.high, digit) >> (from & 63)) & ((u64(1) << (to - from)) - 1)
    if found == 0 { return none }
    before = window.rank(digit)
    return (before, before + found.count_ones())
  }

  (before, after) = (window.rank(digit), @window(to).rank(digit))
  if before == after { none } else { (before, after) }
}

// Passes on each code that occurs between two rows, with its ranks at both.
pub inline fn Block.each_between(self, from: Int, to: Int, add: fn(u8, Int, Int) fails Damage)
    fails Damage {
  slots = @slots()
  var first = from, second = to
  for first_slot in 0..slots.codes.size by slots_per_level {
    (low, high) = (@window(first).all_counts(), @window(second).all_counts())
    for digit in 0..slots_per_level {
      (before, after) = (count_of(low, digit), count_of(high, digit))
      if before < after {
        code = slots.codes.get(first_slot + digit) else fail :inconsistent
        base = slots.base(first_slot + digit)
        add(code, base + before, base + after)
      }
    }

    (first, second) = (rows + escapes_in(low, first), rows + escapes_in(high, second))
    if first == second { return }
  }
}

// Passes on each code that has a slot, with its rank at this row. The others' ranks are 0.
pub inline fn Block.each_rank(self, row: Int, add: fn(u8, Int)) fails Damage {
  slots = @slots()
  var position = row
  for first_slot in 0..slots.codes.size by slots_per_level {
    counts = @window(position).all_counts()
    for digit, code in slots.codes[first_slot..].first_items(slots_per_level) {
      add(code, slots.base(first_slot + digit) + count_of(counts, digit))
    }

    position = rows + escapes_in(counts, position)
  }
}

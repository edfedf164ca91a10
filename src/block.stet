// A block of an FM-index: 4,096 rows of its column, with their ranks and their samples. It's read
// straight from the saved bytes, so there's nothing to unpack when an index is opened.
//
// Neighbors in the column come before the same phrase, so a block favors a few symbols. It lists
// them in *slots*, commonest first. Each row has a digit of two bits, which is 0, 1 or 2 for the
// first three slots, and otherwise an *escape*. Each escape has another digit, for the next three
// slots, and so on. Those *levels* follow each other in one row of digits, so the nth escape's
// digit is at position 4,096 + n. A row takes 1.4 digits on average.
//
//   2 bytes    where the slots start
//   2 bytes    how many there are
//   34 bytes   where the marks of each 256 rows start, and then where the last end
//   …          the digits, in lines. The last line stops early if its second half isn't needed.
//   …          each slot's code, in a byte
//   …          each slot's base, in two bytes
//   …          the marks: the low byte of each marked row
//   …          each mark's value, in as many bits as the index says
//
// A line has 256 digits. Each 64 are a word of low bits and a word of high bits, and in the middle
// are five bytes that count the 0s, 1s and 2s before that point, in 13 bits each.
//
// Nothing here trusts the bytes to be in range, but a forged block can give any rank.
part block_model, proofs/block, proofs/unpacking

import masks
import cursor/low_bits
import ./damage { Damage }

pub const rows = 4096

// Ranks count from the start of a *group* of this many blocks, so that a base fits in two bytes.
pub const per_group = 16

// A block's bytes have to be followed by this many more, since reads may go past its end.
pub const slack = 32

// A value is read with one load, from any bit of a byte.
pub const most_value_bits = 56

pub const rows_per_mark_list = 256
const mark_lists_at = 4
const lines_at = mark_lists_at + 2 * (rows / rows_per_mark_list + 1)

const escape = 3
const slots_per_level = 3
const digits_per_line = 256
const line_size = 69
const counts_at = 32
const counts_size = 5
const count_bits = 13

// Every block has a header and a whole first level.
pub const min_size = lines_at + rows / digits_per_line * line_size

// A slot's base is how often its code occurs in the group's earlier blocks, less how often its
// digit occurs in the earlier levels, plus this.
const base_bias = rows - 1

pub data Mark { row: u16, value: u64 }

// `before` has how often each code occurs in the group so far, and this block is added to it. A
// code that hasn't occurred by the end of this block has no slot. The marks are in order of row.
pub simd fn write(
  codes: [u8],
  marks: [Mark],
  value_bits: Int,
  edit before: [Int],
  edit out: List<u8>,
) {
  require 1 <= codes.size <= rows

  counts = histogram(codes)
  var slots = List<u8>()
  for code, earlier in before {
    if earlier + counts[code] > 0 { slots.push(u8(code)) }
  }

  slots.sort_by(code => -Int(counts[code]))

  start = out.size
  out.grow_by(lines_at, 0)
  write_lines(digits_of(codes, slots), edit out)

  out.store_le16(start, u16(out.size - start))
  out.store_le16(start + 2, u16(slots.size))
  out.extend(slots)
  var digit_counts = [0; slots_per_level]
  for slot, code in slots {
    out.put_le16(u16(base_bias + before[code] - digit_counts[slot % slots_per_level]))
    digit_counts[slot % slots_per_level] += counts[code]
    if slot == 0 { digit_counts[0] += rows - codes.size }
    before[code] += counts[code]
  }

  var listed = 0
  for list in 0..=rows / rows_per_mark_list {
    while listed < marks.size and marks[listed].row < list * rows_per_mark_list { listed += 1 }
    out.store_le16(start + mark_lists_at + 2 * list, u16(out.size - start + listed))
  }

  for mark in marks { out.push(u8(mark.row % rows_per_mark_list)) }
  var values = low_bits.Writer.append_to(out.take())
  for mark in marks {
    values.put(u32.wrap(mark.value), min(value_bits, 32))
    values.put(Int(mark.value >> 32), max(value_bits - 32, 0))
  }

  out = values.finish()
}

// Neighbors are often the same, so they're counted in different tables, and don't wait in turn.
inline fn histogram(codes: [u8]) -> [u16; 256] {
  var tables = [[u16(0); 256]; 4]
  whole = codes.size - codes.size % 4
  for at in 0..whole by 4 {
    for lane in 0..4 { tables[lane][codes[at + lane]] += 1 }
  }

  for code in codes[whole..] { tables[0][code] += 1 }
  for code in 0..256 {
    tables[0][code] += tables[1][code] + tables[2][code] + tables[3][code]
  }

  tables[0]
}

// Returns every level's digits, in a byte each. A short block's first level is filled up with 0s.
inline fn digits_of(codes: [u8], slots: [u8]) -> List<u8> {
  // Each level starts as codes. Its escapes are copied on to the next, and it then becomes digits.
  var digits = copy codes, start = 0
  digits.grow_to(rows, slots[0])
  for named in slots.chunks(slots_per_level) {
    (first, second, third) = (named[0], named[min(1, named.size - 1)], named[named.size - 1])
    end = digits.size
    digits.grow_by(end - start + 64, 0)
    var next = end
    for at in start..end by 64 {
      part = digits[at..at + 64]
      var escapes = masks.bitmask_x64(lane => {
        (part[lane] != first) & (part[lane] != second) & (part[lane] != third)
      })

      if end - at < 64 { escapes &= (u64(1) << (end - at)) - 1 }
      while escapes != 0 {
        digits[next] = digits[at + masks.first_set_bit(escapes)]
        next += 1
        escapes = masks.clear_first_set_bit(escapes)
      }
    }

    digits.truncate(next)
    for edit digit in digits[start..end] {
      digit = if digit == first {
        0
      } else if digit == second {
        1
      } else if digit == third {
        2
      } else {
        escape
      }
    }

    start = end
  }

  digits
}

inline fn write_lines(take digits: List<u8>, edit out: List<u8>) {
  // The position after the last digit has ranks too, so it needs a place in a line.
  pairs = 2 * (digits.size / 128 + 1)
  digits.grow_to(64 * pairs, escape)
  var counts = 0
  for pair in 0..pairs {
    part = digits[64 * pair..64 * pair + 64]
    low = masks.bitmask_x64(lane => part[lane] & 1 != 0)
    high = masks.bitmask_x64(lane => part[lane] & 2 != 0)
    out.put_le64(low)
    out.put_le64(high)
    counts += counts_of(low, high, ~u64(0))
    if pair % 4 == 1 { out.extend(u64(counts).le_bytes()[..counts_size]) }
  }
}

// Returns the counts of 0s, 1s and 2s among some of a pair's digits, as a line has them.
inline fn counts_of(low: u64, high: u64, among: u64) -> Int {
  (~low & ~high & among).count_ones()
    + ((low & ~high & among).count_ones() << count_bits)
    + ((~low & high & among).count_ones() << (2 * count_bits))
}

// The bytes start with the block, and may run on past it.
pub data Block { bytes: [u8] }

// All that's needed to count the digits before one position. Counting goes from the middle of the
// line, forward or backward, so it covers part of the position's own pair and at most one other.
data Window {
  low: u64,
  high: u64,
  between: u64,  // Which of those digits lie between the position and the middle.
  other_low: u64,
  other_high: u64,
  other_between: u64,
  direction: Int,
  middle: Int,
  counts: Int,
}

inline fn Block.window(self, position: Int) -> Window fails Damage {
  claim if succeeds { @has_window(result, position) }

  start = lines_at + line_size * (position >> 8)
  line = @bytes.slice(start, start + line_size) else fail :inconsistent
  pair = (position >> 6) & 3
  (own, other) = (pair_at(pair), pair_at(pair ^ 1))
  backward = u64(pair >> 1) -% 1
  Window {
    low: line.load_le64(own),
    high: line.load_le64(own + 8),
    between: ((u64(1) << (position & 63)) - 1) ^ backward,
    other_low: line.load_le64(other),
    other_high: line.load_le64(other + 8),
    other_between: u64((pair ^ (pair >> 1)) & 1) -% 1,
    direction: (pair & 2) - 1,
    middle: (position & -digits_per_line) + digits_per_line / 2,
    counts: Int(line.load_le64(counts_at) & ((1 << (8 * counts_size)) - 1)),
  }
}

inline fn pair_at(pair: Int) -> Int { 16 * pair + counts_size * (pair >> 1) }

type Digit = Int where 0 <= it <= escape

inline fn Window.digit(self, position: Int) -> Digit {
  Int((@low >> (position & 63)) & 1) + 2 * Int((@high >> (position & 63)) & 1)
}

// Returns how many of the pair's digits in a row are this one, from the position on.
inline fn Window.run_size(self, position: Int, digit: Digit) -> Int {
  (~(matches(@low, @high, digit) >> (position & 63))).trailing_zeros()
}

inline fn matches(low: u64, high: u64, digit: Digit) -> u64 {
  (low ^ (u64(digit & 1) -% 1)) & (high ^ (u64(digit >> 1) -% 1))
}

// Returns how often a digit occurs before the position.
inline fn Window.rank(self, digit: Digit) -> Int {
  at_middle = if digit == escape { escapes_in(@counts, @middle) } else { count_of(@counts, digit) }
  own = matches(@low, @high, digit) & @between
  other = matches(@other_low, @other_high, digit) & @other_between
  at_middle + @direction * (own.count_ones() + other.count_ones())
}

// Returns the counts of the 0s, 1s and 2s before the position, all at once.
inline fn Window.all_counts(self) -> Int {
  @counts + @direction * (
    counts_of(@low, @high, @between) + counts_of(@other_low, @other_high, @other_between)
  )
}

inline fn count_of(counts: Int, digit: Digit) -> Int {
  (counts >> (count_bits * digit)) & ((1 << count_bits) - 1)
}

inline fn escapes_in(counts: Int, digits: Int) -> Int {
  digits - count_of(counts, 0) - count_of(counts, 1) - count_of(counts, 2)
}

// A block is seldom in the cache, so a walk asks ahead of time for a row's marks and first digit.
pub inline fn prefetch(bytes: [u8], block_at: Int, row: Int) {
  half_line_at = block_at + lines_at + line_size * (row >> 8) + counts_at * ((row >> 7) & 1)
  bytes.prefetch(block_at + mark_lists_at + 2 * (row >> 8))
  bytes.prefetch(half_line_at)
  bytes.prefetch(half_line_at + counts_at + counts_size - 1)
}

// The codes of a block's slots, and their bases.
data Slots { codes: [u8], bases: [u8] }

inline fn Block.slots(self) -> Slots fails Damage {
  claim if succeeds {
    result.codes.size == @slot_count() and result.bases.size == 2 * @slot_count()
  }

  claim if succeeds {
    every slot, code in result.codes {
      code == @slot_code(slot) and result.base(slot) == @slot_base(slot)
    }
  }

  header = @bytes.le32(0) else fail :inconsistent
  (start, count) = (Int(header & 0xffff), Int(header >> 16))
  both = @bytes.slice(start, start + 3 * count) else fail :inconsistent
  Slots { codes: both[..count], bases: both[count..] }
}

inline fn Slots.base(self, slot: Int) -> Int { Int(@bases.load_le16(2 * slot)) - base_bias }

inline fn Block.slot_of(self, code: u8, slots: Slots) -> Int? {
  start = Int(@bytes.load_le16(0))
  if @bytes.slice(start, start + 32) is some(codes) {
    slot = masks.bitmask_x32(lane => codes[lane] == code).trailing_zeros()
    if slot < min(slots.codes.size, 32) { return slot }
  }

  slots.codes.find(code)
}

// Some rows in a row that have the same code, and how often it occurs in the group before them.
pub data Run { code: u8, rank: Int, size: Int }

// Returns the run that starts at this row. It has at most `limit` rows, and may stop sooner than it
// has to.
pub inline fn Block.run_at(self, row: Int, limit: Int) -> Run fails Damage {
  claim if succeeds { result.size <= 64 - row % 64 }

  // Each row of a run has the code and the rank that it would have alone.
  claim if succeeds {
    min(limit, 1) <= result.size <= limit and every at in 0..result.size {
      @code_at(row + at) == result.code and @rank_at(row + at) == result.rank + at
    }
  }

  slots = @slots()
  var position = row, size = limit
  for first_slot in 0..slots.codes.size by slots_per_level {
    invariant min(limit, 1) <= size <= limit
    invariant if first_slot == 0 { position == row } else { size <= 64 - row % 64 }
    invariant every at in 0..size {
      @cell_from(row + at, 0) == @cell_from(position + at, first_slot)
    }

    window = @window(position)
    digit = window.digit(position)
    proof @window_ranks(window, position, digit)
    proof @window_run(window, position)
    size = min(size, window.run_size(position, digit))
    if digit != escape {
      code = slots.codes.get(first_slot + digit) else break
      return Run { code, rank: slots.base(first_slot + digit) + window.rank(digit), size }
    }

    position = rows + window.rank(escape)
  }

  fail :inconsistent
}

// Returns how often the code occurs in the group before a row.
pub inline fn Block.rank(self, code: u8, row: Int) -> Int fails Damage {
  slots = @slots()
  slot = @slot_of(code, slots) else return 0
  var position = row
  for _ in 0..slot / slots_per_level { position = rows + @window(position).rank(escape) }
  slots.base(slot) + @window(position).rank(slot % slots_per_level)
}

// Returns the code's ranks at two rows, or none if it doesn't occur between them.
pub inline fn Block.ranks(self, code: u8, from: Int, to: Int) -> (Int, Int)? fails Damage {
  slots = @slots()
  slot = try @slot_of(code, slots)
  var range = (from, to)
  for _ in 0..slot / slots_per_level {
    (before, after) = try @digit_ranks(escape, range.0, range.1)
    range = (rows + before, rows + after)
  }

  (before, after) = try @digit_ranks(slot % slots_per_level, range.0, range.1)
  (slots.base(slot) + before, slots.base(slot) + after)
}

// Most ranges that a search tries are a few rows long, and don't have the digit.
inline fn Block.digit_ranks(self, digit: Digit, from: Int, to: Int) -> (Int, Int)? fails Damage {
  window = @window(from)
  if 0 < to - from < 64 - (from & 63) {
    found = (matches(window.low, window.high, digit) >> (from & 63)) & ((u64(1) << (to - from)) - 1)
    if found == 0 { return none }
    before = window.rank(digit)
    return (before, before + found.count_ones())
  }

  (before, after) = (window.rank(digit), @window(to).rank(digit))
  if before == after { none } else { (before, after) }
}

// Passes on each code that occurs between two rows, with its ranks at both.
pub inline fn Block.each_between(self, from: Int, to: Int, add: fn(u8, Int, Int) fails Damage)
    fails Damage {
  slots = @slots()
  var first = from, second = to
  for first_slot in 0..slots.codes.size by slots_per_level {
    (low, high) = (@window(first).all_counts(), @window(second).all_counts())
    for digit in 0..slots_per_level {
      (before, after) = (count_of(low, digit), count_of(high, digit))
      if before < after {
        code = slots.codes.get(first_slot + digit) else fail :inconsistent
        base = slots.base(first_slot + digit)
        add(code, base + before, base + after)
      }
    }

    (first, second) = (rows + escapes_in(low, first), rows + escapes_in(high, second))
    if first == second { return }
  }
}

// Passes on each code that has a slot, with its rank at this row. The others' ranks are 0.
pub inline fn Block.each_rank(self, row: Int, add: fn(u8, Int)) fails Damage {
  slots = @slots()
  var position = row
  for first_slot in 0..slots.codes.size by slots_per_level {
    counts = @window(position).all_counts()
    for digit, code in slots.codes[first_slot..].first_items(slots_per_level) {
      add(code, slots.base(first_slot + digit) + count_of(counts, digit))
    }

    position = rows + escapes_in(counts, position)
  }
}

// The first marked row from some row on, and where its mark is. If there's none before the next
// multiple of 256, `row` is that multiple.
pub data NextMark { row: Int, at: Int, is_found: Bool }

pub inline fn Block.next_mark(self, row: Int) -> NextMark fails Damage {
  bounds = @bytes.le32(mark_lists_at + 2 * (row >> 8)) else fail :inconsistent
  var at = Int(bounds & 0xffff)
  end = Int(bounds >> 16)
  low_byte = u8(row & 0xff)
  loop {
    some_marks = @bytes.slice(at, at + 17) else fail :inconsistent
    passed = masks.bitmask_x16(lane => some_marks[lane] >= low_byte).trailing_zeros()
    at += passed
    if passed < 16 or at >= end {
      is_found = at < end
      ahead = rows_per_mark_list + (-Int(is_found) & (Int(some_marks[passed]) - rows_per_mark_list))
      return NextMark { row: (row & -rows_per_mark_list) + ahead, at, is_found }
    }
  }
}

pub inline fn Block.value_of(self, mark: NextMark, value_bits: Int) -> u64 fails Damage {
  require mark.is_found, 0 <= value_bits <= most_value_bits

  header = @bytes.slice(0, lines_at) else fail :inconsistent
  bit = (mark.at - Int(header.load_le16(mark_lists_at))) * value_bits
  word = @bytes.le64(Int(header.load_le16(lines_at - 2)) + (bit >> 3)) else fail :inconsistent
  (word >> (bit & 7)) & ((u64(1) << value_bits) - 1)
}

// An unpacked row is a *step*: its slot times 4,096, plus a rank to add to that slot's base. The
// slots from this one on are all given as this one, and their rows have to be looked up.
pub const step_slots = 15

// The step gives the row's code and its rank, unless it says to look them up.
pub spec fn Block.has_step(self, row: Int, step: Int) -> Bool {
  slot = step / rows
  step == step_slots * rows
    or (0 <= step
      and slot < min(step_slots, @slot_count())
      and @code_at(row) == @slot_code(slot)
      and @rank_at(row) == @slot_base(slot) + step % rows)
}

// Returns the code and the base of each slot that a step can name.
pub fn Block.named_slots(self) -> List<(u8, Int)> fails Damage {
  claim if succeeds { result.size == min(step_slots, @slot_count()) }
  claim if succeeds {
    every slot, (code, base) in result { code == @slot_code(slot) and base == @slot_base(slot) }
  }

  slots = @slots()
  List.filled_by(min(step_slots, slots.codes.size), slot => (slots.codes[slot], slots.base(slot)))
}

// Sets each row's step. It checks the counts in each line that it passes, so a search would find
// the same ranks.
pub simd fn Block.unpack(self, edit steps: [u16]) fails Damage {
  require steps.size == rows

  claim if succeeds {
    every row, step in steps { @has_step(row, step) }
  }

  slot_count = @slots().codes.size

  // This has the row of each digit that's been reached, so an escape adds its own to the end.
  var owners = List.filled_by(rows, row => u16(row)), ranks = [0; slots_per_level], position = 0
  for level in 0..step_slots / slots_per_level {
    // Between levels, all the digits that are still to come are in the next.
    invariant @has_counted(ranks, position, owners.size)
      and @are_owners(owners, position, owners.size, slots_per_level * level)
      and @are_pending(steps, owners, position)

    (first_slot, level_end) = (slots_per_level * level, owners.size)
    while position < level_end {
      // The ranks so far are true counts, and following a row's escapes leads to the digit it owns.
      invariant position <= level_end <= owners.size
        and @has_counted(ranks, position, owners.size)
        and @are_owners(owners, position, level_end, first_slot)
        and @are_pending(steps, owners, position)

      window = @window(position)
      counts = ranks[0] + (ranks[1] << count_bits) + (ranks[2] << (2 * count_bits))
      if position % 128 == 0 and window.all_counts() != counts { fail :inconsistent }

      end = min((position | 63) + 1, level_end)
      span = Span { low: window.low, high: window.high, from: position, to: end }
      proof @line_is_counted(window, position, ranks, owners.size)
      proof @digits_add_up(position)
      proof @digits_add_up(end)
      proof @span_counts(span, escape)
      spec earlier = owners
      span.set_steps(proof_only(self), first_slot, slot_count, owners, edit ranks, edit steps)
      add_owners(span.mask(escape), span.start(), edit owners)
      proof @owners_go_on(span, earlier, owners, level_end, first_slot)
      position = end
    }
  }

  for row in owners[position..] { steps[row] = step_slots * rows }
}

// Some digits of one level, which are all in one pair of words.
data Span { low: u64, high: u64, from: Int, to: Int }

// The position of the pair's first digit.
inline fn Span.start(self) -> Int { @from & -64 }

inline fn Span.mask(self, digit: Digit) -> u64 {
  matches(@low, @high, digit)
    & (~u64(0) <<% (@from - @start()))
    & (~u64(0) >> (@start() + 64 - @to))
}

// Sets the steps of the rows whose digits here aren't escapes, and adds those to the ranks.
inline fn Span.set_steps(
  self,
  block: ProofOnly<Block>,
  first_slot: Int,
  slot_count: Int,
  owners: [u16],
  edit ranks: [Int; slots_per_level],
  edit steps: [u16],
) fails Damage {
  proved require block.has_span(self) and slot_count == block.slot_count() and steps.size == rows
  proved require 0 <= first_slot <= step_slots - slots_per_level and @to <= owners.size
  proved require every digit, rank in ranks {
    rank == block.digits_before(digit, @from) and block.digits_before(digit, @to) <= rows
  }

  proved require every at in @from..@to { block.owns(owners[at], at, first_slot) }

  claim if succeeds {
    every digit, rank in ranks { rank == block.digits_before(digit, @to) }
  }

  claim if succeeds { block.keeps_steps(steps, old steps) }
  claim if succeeds {
    every at in @from..@to {
      block.digit_at(at) == escape or block.has_step(owners[at], steps[owners[at]])
    }
  }

  for digit in 0..slots_per_level {
    invariant every each, rank in ranks {
      rank == block.digits_before(each, if each < digit { @to } else { @from })
    }

    invariant block.keeps_steps(steps, old steps)
    invariant every at in @from..@to {
      block.digit_at(at) >= digit or block.has_step(owners[at], steps[owners[at]])
    }

    found = @mask(digit)
    if found != 0 and first_slot + digit >= slot_count { fail :inconsistent }
    first_step = (first_slot + digit) * rows + ranks[digit]
    proof block.span_counts(self, digit)
    proof block.steps_count_up(self, digit, first_slot, owners)
    ranks[digit] += found.count_ones()
    scatter_steps(found, first_step, @start(), owners, edit steps)
  }
}

// Gives the owners of a mask's digits the steps from this one on.
inline fn scatter_steps(mask: u64, first_step: Int, start: Int, owners: [u16], edit steps: [u16]) {
  claim are_scattered(steps, old steps, mask, 64, first_step, start, owners)

  var left = mask, step = first_step
  spec var done = 0
  while left != 0 {
    invariant is_rest(left, mask, done) and step == first_step + ones_below(mask, done)
    invariant are_scattered(steps, old steps, mask, done, first_step, start, owners)

    bit = masks.first_set_bit(left)
    proof no_ones_between(mask, done, bit)
    steps[owners[start + bit]] = u16(step)
    (left, step) = (masks.clear_first_set_bit(left), step + 1)
    spec done = bit + 1
  }
}

// Adds the owners of a mask's digits again, at the end.
inline fn add_owners(mask: u64, start: Int, edit owners: List<u16>) {
  proved require start >= 0
    and every bit in 0..64 { not is_set(mask, bit) or start + bit < owners.size }
  claim are_added(owners, old owners, mask, 64, start)

  var left = mask
  spec var done = 0
  while left != 0 {
    invariant is_rest(left, mask, done) and are_added(owners, old owners, mask, done, start)

    bit = masks.first_set_bit(left)
    proof no_ones_between(mask, done, bit)
    spec earlier = owners
    owners.push(owners[start + bit])
    proof one_more_owner(earlier, old owners, mask, done, bit, start)
    left = masks.clear_first_set_bit(left)
    spec done = bit + 1
  }
}

// Passes on each marked row, with its value.
pub inline fn Block.each_mark(self, value_bits: Int, add: fn(Int, u64) fails Damage) fails Damage {
  header = @bytes.slice(0, lines_at) else fail :inconsistent
  for list in 0..rows / rows_per_mark_list {
    start = Int(header.load_le16(mark_lists_at + 2 * list))
    low_bytes =
      @bytes.slice(start, header.load_le16(mark_lists_at + 2 * list + 2)) else fail :inconsistent
    for at, low_byte in low_bytes {
      row = list * rows_per_mark_list + low_byte
      add(row, @value_of(NextMark { row, at: start + at, is_found: true }, value_bits))
    }
  }
}

// Returns the run that starts at this row, if it has all these rows and none can be sampled, which
// is the usual step in locating. No mark is for a row that's more than `reach` before it.
pub inline fn Block.whole_run(self, row: Int, size: u32, reach: u8) -> Run? fails Damage {
  require 0 <= row < rows

  start = Block { bytes: try @bytes.slice(0, min_size) }
  bounds = start.bytes.load_le32(mark_lists_at + 2 * (row >> 8))
  (first, end) = (Int(bounds & 0xffff), Int(bounds >> 16))
  some_marks = try @bytes.slice(first, first + 16)
  (low_byte, span) = (u8(row & 0xff), u8(min(size, 64)) + min(reach, 64))
  near = masks.bitmask_x16(lane => some_marks[lane] -% low_byte < span)
  if near.trailing_zeros() < end - first { return none }

  run = @run_at(row, size)
  if run.size == size { run } else { none }
}

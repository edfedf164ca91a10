// Why counting bits gives a block's ranks.
part of block

// How many of a word's lowest bits are set.
spec fn ones_below(word: u64, bit: Int) -> Int {
  claim 0 <= result <= max(bit, 0)

  if bit <= 0 { 0 } else { ones_below(word, bit - 1) + Int(is_set(word, bit - 1)) }
}

spec fn low_mask(bits: Int) -> u64 {
  if bits >= 64 { ~u64(0) } else if bits <= 0 { 0 } else { u64((1 << bits) - 1) }
}

proof fn one_more_bit(word: u64, bit: Int) {
  require 0 <= bit < 64

  claim (word & low_mask(bit + 1)).count_ones()
    == (word & low_mask(bit)).count_ones() + Int(is_set(word, bit))
}

proof fn ones_are_counted(word: u64, bit: Int) {
  require 0 <= bit <= 64

  claim (word & low_mask(bit)).count_ones() == ones_below(word, bit)

  if bit > 0 {
    ones_are_counted(word, bit - 1)
    one_more_bit(word, bit - 1)
  }
}

proof fn all_ones_are_counted(word: u64) { claim word.count_ones() == ones_below(word, 64) }

// The mask has a bit for each of these positions that has the digit, counting from `start`.
spec fn Block.is_mask(self, mask: u64, digit: Int, start: Int, from: Int, to: Int) -> Bool {
  0 <= start <= from <= to <= start + 64 and every bit in 0..64 {
    is_set(mask, bit) == (from <= start + bit < to and @digit_at(start + bit) == digit)
  }
}

proof fn Block.mask_counts(self, mask: u64, digit: Int, start: Int, from: Int, to: Int, bit: Int) {
  require @is_mask(mask, digit, start, from, to), 0 <= bit <= 64

  claim ones_below(mask, bit)
    == @digits_before(digit, min(max(start + bit, from), to)) - @digits_before(digit, from)

  if bit > 0 { @mask_counts(mask, digit, start, from, to, bit - 1) }
}

// The bits that have this digit, among the 64 from `start`.
spec fn Block.mask_of(self, digit: Digit, start: Int) -> u64 {
  matches(@word(words_at(start)), @word(words_at(start) + 8), digit)
}

proof fn bit_matches(low: u64, high: u64, digit: Digit, bit: Int) {
  require 0 <= bit < 64

  claim is_set(matches(low, high, digit), bit)
    == (Int(is_set(low, bit)) + 2 * Int(is_set(high, bit)) == digit)
}

proof fn Block.word_counts(self, digit: Digit, start: Int, bit: Int) {
  require start >= 0, start % 64 == 0, 0 <= bit < 64

  claim @is_mask(@mask_of(digit, start), digit, start, start, start + 64)
  claim @mask_of(digit, start).count_ones()
    == @digits_before(digit, start + 64) - @digits_before(digit, start)
  claim (@mask_of(digit, start) & low_mask(bit)).count_ones()
    == @digits_before(digit, start + bit) - @digits_before(digit, start)
  claim (@mask_of(digit, start) & ~low_mask(bit)).count_ones()
    == @digits_before(digit, start + 64) - @digits_before(digit, start + bit)

  mask = @mask_of(digit, start)
  prove every at in 0..64 { is_set(mask, at) == (@digit_at(start + at) == digit) } by {
    prove words_at(start + at) == words_at(start) and (start + at) % 64 == at
    bit_matches(@word(words_at(start)), @word(words_at(start) + 8), digit, at)
  }

  @mask_counts(mask, digit, start, start, start + 64, bit)
  @mask_counts(mask, digit, start, start, start + 64, 64)
  ones_are_counted(mask, bit)
  all_ones_are_counted(mask)
}

// The window was read from this block, at this position.
spec fn Block.has_window(self, window: Window, position: Int) -> Bool {
  pair = position / 64 % 4
  other = position + if pair % 2 == 0 { 64 } else { -64 }
  line = position / digits_per_line
  0 <= position < 1 << 60
    and window.low == @word(words_at(position))
    and window.high == @word(words_at(position) + 8)
    and window.other_low == @word(words_at(other))
    and window.other_high == @word(words_at(other) + 8)
    and window.between
      == (if pair < 2 { ~low_mask(position % 64) } else { low_mask(position % 64) })
    and window.other_between == (if pair == 0 or pair == 3 { ~u64(0) } else { 0 })
    and window.direction == (if pair < 2 { -1 } else { 1 })
    and window.middle == middle_of(line)
    and window.counts == @word(lines_at + line_size * line + counts_at) & 0xff_ffff_ffff
}

proof fn Block.window_ranks(self, window: Window, position: Int, digit: Digit) {
  require @has_window(window, position)

  claim window.rank(digit) == @digit_rank(digit, position)
  claim @is_mask(
    matches(window.low, window.high, digit),
    digit,
    position - position % 64,
    position - position % 64,
    position - position % 64 + 64,
  )

  start = position - position % 64
  pair = position / 64 % 4
  other = start + if pair % 2 == 0 { 64 } else { -64 }
  @word_counts(digit, start, position % 64)
  @word_counts(digit, other, 0)
  prove matches(window.low, window.high, digit) == @mask_of(digit, start)
  prove matches(window.other_low, window.other_high, digit) == @mask_of(digit, other)
  line = position / digits_per_line
  prove every each in 0..3 { count_of(window.counts, each) == @stated_count(each, line) }
  prove window.rank(digit) == @digit_rank(digit, position) by { cases pair }
}

proof fn run_of_ones(word: u64, from: Int, at: Int) {
  require 0 <= from < 64, 0 <= at < 64

  claim (at < (~(word >> from)).trailing_zeros()) == false or is_set(word, from + at) by bits
  claim (~(word >> from)).trailing_zeros() <= 64 - from by bits
  claim (~(word >> from)).trailing_zeros() >= 1 or not is_set(word, from) by bits
}

proof fn Block.window_run(self, window: Window, position: Int) {
  require @has_window(window, position)

  claim 1 <= window.run_size(position, window.digit(position)) <= 64 - position % 64
  claim every at in 0..window.run_size(position, window.digit(position)) {
    @digit_at(position + at) == window.digit(position)
      and @digit_rank(window.digit(position), position + at)
        == @digit_rank(window.digit(position), position) + at
  }

  digit = window.digit(position)
  mask = matches(window.low, window.high, digit)
  size = window.run_size(position, digit)
  @window_ranks(window, position, digit)
  bit_matches(window.low, window.high, digit, position % 64)
  run_of_ones(mask, position % 64, 0)
  prove every at in 0..size {
    position % 64 + at < 64 and @digit_at(position + at) == digit
  } by {
    run_of_ones(mask, position % 64, at)
  }
}

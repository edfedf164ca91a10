// Why unpacking a block a level at a time gives each row what following its own escapes does.
part of block

// The digit at this position is the row's, in the level that starts with this slot.
spec fn Block.owns(self, row: Int, position: Int, first_slot: Int) -> Bool {
  0 <= row < rows and @cell_from(row, 0) == @cell_from(position, first_slot)
}

// The digits from `position` on are in one level up to its end, and then in the next.
spec fn Block.are_owners(
  self,
  owners: [u16],
  position: Int,
  level_end: Int,
  first_slot: Int,
) -> Bool {
  0 <= position <= owners.size and every at in position..owners.size {
    @owns(owners[at], at, if at < level_end { first_slot } else { first_slot + slots_per_level })
  }
}

// Each row has its link, or a digit that's still to come.
spec fn Block.are_pending(self, links: [u16], owners: [u16], position: Int) -> Bool {
  position >= 0 and every row, link in links {
    @has_link(row, link) or any at in position..owners.size { owners[at] == row }
  }
}

spec fn Block.keeps_links(self, links: [u16], earlier: [u16]) -> Bool {
  links.size == earlier.size
    and every row, link in links { link == earlier[row] or @has_link(row, link) }
}

spec fn Block.is_counted(self, line: Int) -> Bool {
  every digit in 0..=escape { @miscount(digit, line) == 0 }
}

// The ranks are those at this position, whose line has been checked unless that's due now.
spec fn Block.has_counted(self, ranks: [Int; slots_per_level], position: Int, digits: Int) -> Bool {
  0 <= position <= digits
    and digits == rows + @digits_before(escape, position)
    and (every digit, rank in ranks { rank == @digits_before(digit, position) })
    and (position % 128 == 0 or @is_counted(position / digits_per_line))
}

proof fn Block.digits_add_up(self, position: Int) {
  require position >= 0

  claim @digits_before(0, position)
      + @digits_before(1, position)
      + @digits_before(2, position)
      + @digits_before(escape, position)
    == position

  if position > 0 { @digits_add_up(position - 1) }
}

proof fn Block.counts_grow(self, digit: Int, from: Int, to: Int) {
  require 0 <= from <= to

  claim @digits_before(digit, from)
    <= @digits_before(digit, to)
    <= @digits_before(digit, from) + to - from

  if from < to { @counts_grow(digit, from, to - 1) }
}

proof fn counts_are_matches(low: u64, high: u64, among: u64) {
  claim counts_of(low, high, among)
    == (matches(low, high, 0) & among).count_ones()
      + 0x2000 * (matches(low, high, 1) & among).count_ones()
      + 0x400_0000 * (matches(low, high, 2) & among).count_ones()
}

// The three counts are compared as one number, and no error in one can hide in another.
proof fn Block.line_is_counted(
  self,
  window: Window,
  position: Int,
  ranks: [Int; slots_per_level],
  digits: Int,
) {
  require @has_window(window, position), @has_counted(ranks, position, digits)
  require position % 128 != 0
    or window.all_counts() == ranks[0] + 0x2000 * ranks[1] + 0x400_0000 * ranks[2]

  claim @is_counted(position / digits_per_line)

  if position % 128 == 0 {
    line = position / digits_per_line
    @window_ranks(window, position, 0)
    @window_ranks(window, position, 1)
    @window_ranks(window, position, 2)
    counts_are_matches(window.low, window.high, window.between)
    counts_are_matches(window.other_low, window.other_high, window.other_between)
    prove window.counts
      == count_of(window.counts, 0)
        + 0x2000 * count_of(window.counts, 1)
        + 0x400_0000 * count_of(window.counts, 2)
        + (1 << 39) * (window.counts >> 39)
    prove window.all_counts()
      == window.rank(0)
        + 0x2000 * window.rank(1)
        + 0x400_0000 * window.rank(2)
        + (1 << 39) * (window.counts >> 39)
    @digits_add_up(position)
    @digits_add_up(middle_of(line))
    prove every digit in 0..slots_per_level {
      @digits_before(digit, middle_of(line)) <= rows + 128
    } by {
      @counts_grow(digit, position, middle_of(line))
    }

    prove @miscount(0, line) == 0
    prove @miscount(1, line) == 0
    prove @miscount(2, line) == 0
  }
}

// The span was read from this block, in a line whose counts are right.
spec fn Block.has_span(self, span: Span) -> Bool {
  0 <= span.from < span.to <= span.from - span.from % 64 + 64
    and span.from < 1 << 60
    and span.low == @word(words_at(span.from))
    and span.high == @word(words_at(span.from) + 8)
    and @is_counted(span.from / digits_per_line)
}

proof fn Block.span_counts(self, span: Span, digit: Digit) {
  require @has_span(span)

  claim @is_mask(span.mask(digit), digit, span.start(), span.from, span.to)
  claim span.mask(digit).count_ones()
    == @digits_before(digit, span.to) - @digits_before(digit, span.from)
  claim ones_below(span.mask(digit), 64) == span.mask(digit).count_ones()
  claim every bit in 0..64 {
    if is_set(span.mask(digit), bit) {
      @digit_rank(digit, span.start() + bit)
          == @digits_before(digit, span.from) + ones_below(span.mask(digit), bit)
        and @digit_rank(digit, span.start() + bit) < @digits_before(digit, span.to)
    }
  }

  (start, mask) = (span.start(), span.mask(digit))
  @word_counts(digit, start, 0)

  @mask_counts(mask, digit, start, span.from, span.to, 64)
  all_ones_are_counted(mask)
  prove every bit in 0..64 {
    if is_set(mask, bit) {
      @digit_rank(digit, start + bit) == @digits_before(digit, span.from) + ones_below(mask, bit)
        and @digit_rank(digit, start + bit) < @digits_before(digit, span.to)
    }
  } by {
    @mask_counts(mask, digit, start, span.from, span.to, bit)
    @counts_grow(digit, start + bit + 1, span.to)
  }
}

proof fn Block.links_count_up(self, span: Span, digit: Digit, first_slot: Int, owners: [u16]) {
  require @has_span(span), digit < escape, 0 <= first_slot <= link_slots - slots_per_level
  require span.mask(digit) == 0 or first_slot + digit < @slot_count()
  require span.to <= owners.size, @digits_before(digit, span.to) <= rows
  require every at in span.from..span.to { @owns(owners[at], at, first_slot) }

  claim every bit in 0..64 {
    if is_set(span.mask(digit), bit) {
      @has_link(
        owners[span.start() + bit],
        (first_slot + digit) * rows
          + @digits_before(digit, span.from)
          + ones_below(span.mask(digit), bit),
      )
    }
  } by {
    @span_counts(span, digit)
    at = span.start() + bit
    @link_is_cell(owners[at], at, first_slot, @digit_rank(digit, at))
  }
}

proof fn Block.link_is_cell(self, row: Int, position: Int, first_slot: Int, rank: Int) {
  require @owns(row, position, first_slot), @digit_at(position) < escape
  require 0 <= first_slot, first_slot + @digit_at(position) < min(link_slots, @slot_count())
  require rank == @digit_rank(@digit_at(position), position), 0 <= rank < rows

  claim @has_link(row, (first_slot + @digit_at(position)) * rows + rank)
}

// `left` is the mask without its lowest `done` bits.
spec fn is_rest(left: u64, mask: u64, done: Int) -> Bool {
  0 <= done <= 64
    and every bit in 0..64 { is_set(left, bit) == (bit >= done and is_set(mask, bit)) }
}

proof fn no_ones_between(mask: u64, from: Int, to: Int) {
  require 0 <= from <= to, every bit in from..to { not is_set(mask, bit) }

  claim ones_below(mask, to) == ones_below(mask, from)

  if from < to { no_ones_between(mask, from, to - 1) }
}

// Just the owners of the mask's lowest `done` bits have new links.
spec fn are_scattered(
  links: [u16],
  earlier: [u16],
  mask: u64,
  done: Int,
  first_link: Int,
  start: Int,
  owners: [u16],
) -> Bool {
  links.size == earlier.size and every row, link in links {
    (link == earlier[row]
        and every bit in 0..done { not is_set(mask, bit) or owners.get(start + bit) != row })
      or any bit in 0..done {
        is_set(mask, bit)
          and owners.get(start + bit) == row
          and link == first_link + ones_below(mask, bit)
      }
  }
}

// Just the owners of the mask's lowest `done` bits have been added.
spec fn are_added(owners: [u16], earlier: [u16], mask: u64, done: Int, start: Int) -> Bool {
  earlier.is_prefix_of(owners)
    and owners.size == earlier.size + ones_below(mask, done)
    and (every bit in 0..done {
      not is_set(mask, bit)
        or (ones_below(mask, bit) < ones_below(mask, done)
          and owners[earlier.size + ones_below(mask, bit)] == earlier.get(start + bit))
    })
    and every at in earlier.size..owners.size {
      any bit in 0..done {
        is_set(mask, bit) and at == earlier.size + ones_below(mask, bit)
      }
    }
}

proof fn one_more_owner(owners: [u16], earlier: [u16], mask: u64, done: Int, bit: Int, start: Int) {
  require are_added(owners, earlier, mask, done, start), 0 <= done <= bit, is_set(mask, bit)
  require 0 <= start + bit < earlier.size, every other in done..bit { not is_set(mask, other) }

  claim are_added(owners + [earlier[start + bit]], earlier, mask, bit + 1, start)

  no_ones_between(mask, done, bit)
}

// Each escape's row owns the digit that it leads to.
proof fn Block.owners_go_on(
  self,
  span: Span,
  earlier: [u16],
  owners: [u16],
  level_end: Int,
  first_slot: Int,
) {
  require @has_span(span), span.to <= level_end <= earlier.size
  require earlier.size == rows + @digits_before(escape, span.from)
  require @are_owners(earlier, span.from, level_end, first_slot)
  require are_added(owners, earlier, span.mask(escape), 64, span.start())

  claim owners.size == rows + @digits_before(escape, span.to)
  claim @are_owners(owners, span.to, level_end, first_slot)
  claim every at in span.from..span.to {
    @digit_at(at) != escape or any later in span.to..owners.size { owners[later] == earlier[at] }
  }

  @span_counts(span, escape)
  (start, mask) = (span.start(), span.mask(escape))
  prove every bit in 0..64 {
    if is_set(mask, bit) {
      @owns(
        earlier[start + bit],
        earlier.size + ones_below(mask, bit),
        first_slot + slots_per_level,
      )
    }
  } by {
    prove @owns(earlier[start + bit], start + bit, first_slot)
  }

  prove every at in span.from..span.to {
    @digit_at(at) != escape or any later in span.to..owners.size { owners[later] == earlier[at] }
  } by {
    if @digit_at(at) == escape { prove is_set(mask, at - start) }
  }
}

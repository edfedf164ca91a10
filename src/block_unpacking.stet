// Works out the code and the rank of all of a block's rows at once, a level at a time.
part of block

// An unpacked row is a *link*, which leads to the row before it in the text. That's its slot times
// 4,096, plus a rank to add to that slot's base. The slots from this one on are all given as this
// one, and their rows have to be looked up.
pub const link_slots = 15

// The link gives the row's code and its rank, unless it says to look them up.
pub spec fn Block.has_link(self, row: Int, link: Int) -> Bool {
  slot = link / rows
  link == link_slots * rows
    or (0 <= link
      and slot < min(link_slots, @slot_count())
      and @code_at(row) == @slot_code(slot)
      and @rank_at(row) == @slot_base(slot) + link % rows)
}

// Returns the code and the base of each slot that a link can name.
pub fn Block.named_slots(self) -> List<(u8, Int)> fails Damage {
  claim if succeeds { result.size == min(link_slots, @slot_count()) }
  claim if succeeds {
    every slot, (code, base) in result { code == @slot_code(slot) and base == @slot_base(slot) }
  }

  slots = @slots()
  List.filled_by(min(link_slots, slots.codes.size), slot => (slots.codes[slot], slots.base(slot)))
}

// Sets each row's link. It checks the counts in each line that it passes, so a search would find
// the same ranks.
pub simd fn Block.unpack(self, edit links: [u16]) fails Damage {
  require links.size == rows

  claim if succeeds {
    every row, link in links { @has_link(row, link) }
  }

  slot_count = @slots().codes.size

  // This has the row of each digit that's been reached, so an escape adds its own to the end.
  var owners = List.filled_by(rows, row => u16(row)), ranks = [0; slots_per_level], position = 0
  for level in 0..link_slots / slots_per_level {
    // Between levels, all the digits that are still to come are in the next.
    invariant @has_counted(ranks, position, owners.size)
      and @are_owners(owners, position, owners.size, slots_per_level * level)
      and @are_pending(links, owners, position)

    (first_slot, level_end) = (slots_per_level * level, owners.size)
    while position < level_end {
      // The ranks so far are true counts, and following a row's escapes leads to the digit it owns.
      invariant position <= level_end <= owners.size
        and @has_counted(ranks, position, owners.size)
        and @are_owners(owners, position, level_end, first_slot)
        and @are_pending(links, owners, position)

      window = @window(position)
      counts = ranks[0] + (ranks[1] << count_bits) + (ranks[2] << (2 * count_bits))
      if position % 128 == 0 and window.all_counts() != counts { fail :inconsistent }

      end = min((position | 63) + 1, level_end)
      span = Span { low: window.low, high: window.high, from: position, to: end }
      proof @line_is_counted(window, position, ranks, owners.size)
      proof @digits_add_up(position)
      proof @digits_add_up(end)
      proof @span_counts(span, escape)
      spec earlier = owners
      span.set_links(proof_only(self), first_slot, slot_count, owners, edit ranks, edit links)
      add_owners(span.mask(escape), span.start(), edit owners)
      proof @owners_go_on(span, earlier, owners, level_end, first_slot)
      position = end
    }
  }

  for row in owners[position..] { links[row] = link_slots * rows }
}

// Some digits of one level, which are all in one pair of words.
data Span { low: u64, high: u64, from: Int, to: Int }

// The position of the pair's first digit.
inline fn Span.start(self) -> Int { @from & -64 }

inline fn Span.mask(self, digit: Digit) -> u64 {
  matches(@low, @high, digit)
    & (~u64(0) <<% (@from - @start()))
    & (~u64(0) >> (@start() + 64 - @to))
}

// Sets the links of the rows whose digits here aren't escapes, and adds those to the ranks.
inline fn Span.set_links(
  self,
  block: ProofOnly<Block>,
  first_slot: Int,
  slot_count: Int,
  owners: [u16],
  edit ranks: [Int; slots_per_level],
  edit links: [u16],
) fails Damage {
  proved require block.has_span(self) and slot_count == block.slot_count() and links.size == rows
  proved require 0 <= first_slot <= link_slots - slots_per_level and @to <= owners.size
  proved require every digit, rank in ranks {
    rank == block.digits_before(digit, @from) and block.digits_before(digit, @to) <= rows
  }

  proved require every at in @from..@to { block.owns(owners[at], at, first_slot) }

  claim if succeeds {
    every digit, rank in ranks { rank == block.digits_before(digit, @to) }
  }

  claim if succeeds { block.keeps_links(links, old links) }
  claim if succeeds {
    every at in @from..@to {
      block.digit_at(at) == escape or block.has_link(owners[at], links[owners[at]])
    }
  }

  for digit in 0..slots_per_level {
    invariant every each, rank in ranks {
      rank == block.digits_before(each, if each < digit { @to } else { @from })
    }

    invariant block.keeps_links(links, old links)
    invariant every at in @from..@to {
      block.digit_at(at) >= digit or block.has_link(owners[at], links[owners[at]])
    }

    found = @mask(digit)
    if found != 0 and first_slot + digit >= slot_count { fail :inconsistent }
    first_link = (first_slot + digit) * rows + ranks[digit]
    proof block.span_counts(self, digit)
    proof block.links_count_up(self, digit, first_slot, owners)
    ranks[digit] += found.count_ones()
    scatter_links(found, first_link, @start(), owners, edit links)
  }
}

// Gives the owners of a mask's digits the links from this one on.
inline fn scatter_links(mask: u64, first_link: Int, start: Int, owners: [u16], edit links: [u16]) {
  claim are_scattered(links, old links, mask, 64, first_link, start, owners)

  var left = mask, link = first_link
  spec var done = 0
  while left != 0 {
    invariant is_rest(left, mask, done) and link == first_link + ones_below(mask, done)
    invariant are_scattered(links, old links, mask, done, first_link, start, owners)

    bit = masks.first_set_bit(left)
    proof no_ones_between(mask, done, bit)
    links[owners[start + bit]] = u16(link)
    (left, link) = (masks.clear_first_set_bit(left), link + 1)
    spec done = bit + 1
  }
}

// Adds the owners of a mask's digits again, at the end.
inline fn add_owners(mask: u64, start: Int, edit owners: List<u16>) {
  proved require start >= 0
    and every bit in 0..64 { not is_set(mask, bit) or start + bit < owners.size }
  claim are_added(owners, old owners, mask, 64, start)

  var left = mask
  spec var done = 0
  while left != 0 {
    invariant is_rest(left, mask, done) and are_added(owners, old owners, mask, done, start)

    bit = masks.first_set_bit(left)
    proof no_ones_between(mask, done, bit)
    spec earlier = owners
    owners.push(owners[start + bit])
    proof one_more_owner(earlier, old owners, mask, done, bit, start)
    left = masks.clear_first_set_bit(left)
    spec done = bit + 1
  }
}

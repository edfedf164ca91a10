// Sorts the suffixes of many short strings, just far enough to give what an FM-index keeps: the
// symbol before each, and the rows of those that are sampled.
//
// A suffix stops at its separator, and equal ones stay in the strings' order. Sorting by keys does
// nearly all the work. Suffixes with equal keys are only compared if their order shows, because
// they come after different symbols or one of them is sampled.
import masks
import parallel
import sorted/numbers
import ./strings { Alphabet, Place, Strings, padding, separator }
import ./suffix_keys { Batch, Layout, periods_to_twin, sample_flag, twin_flag }

pub data Sample { row: u32, place: Place }

// `column` has the code of the symbol before each row's suffix. A string's first symbol counts as
// coming after a separator. The samples are in order of row, in the pieces that they were found in.
pub data Sorted { alphabet: Alphabet, column: List<u8>, samples: List<List<Sample>> }

pub fn Sorted.samples_in(self, from: Int, to: Int) -> List<Sample> {
  var found = List<Sample>()
  for piece in @samples {
    if piece.last() is some(last) and last.row >= from and piece[0].row < to {
      start = piece.partition_point(sample => sample.row < from)
      found.extend(piece[start..piece.partition_point(sample => sample.row < to)])
    }
  }

  found
}

// A job has several buckets, which share its scratch space.
const buckets_per_job = 8

pub fn sort(strings: Strings) -> Sorted {
  alphabet = Alphabet.of(strings.text)
  layout = Layout.of(strings, alphabet)
  batches = suffix_keys.deal(strings, alphabet, layout)

  var first_rows = List.filled(layout.buckets() + 1, 0)
  for batch in batches {
    for bucket, count in batch.suffixes { first_rows[bucket + 1] += count }
  }

  for bucket in 1..first_rows.size { first_rows[bucket] += first_rows[bucket - 1] }

  bounds = List.filled_by(layout.buckets().ceil_div(buckets_per_job) + 1, job => {
    first_rows[min(job * buckets_per_job, layout.buckets())]
  })

  var column = List.filled(strings.size(), u8(0))
  samples = parallel.map_parts(edit column, bounds, (job, edit rows) => {
    var sorter = Sorter { strings, layout }
    for bucket in job * buckets_per_job..min((job + 1) * buckets_per_job, layout.buckets()) {
      (from, to) = (first_rows[bucket], first_rows[bucket + 1])
      sorter.gather(batches, bucket)
      sorter.sort_bucket(from, edit rows[from - bounds[job]..to - bounds[job]])
    }

    take sorter.samples
  })

  Sorted { alphabet, column, samples }
}

// An item whose order among equal keys may show, and its row within the bucket.
data Doubt { item: u32, row: u32 }

// A suffix that has to be compared with others. `start` is its position in the text.
data Tied { start: u32, place: Place, code: u8, is_sampled: Bool }

// Some rows of a bucket whose keys are equal.
data Tie { row: u32, size: u32 }

type Sorter {
  strings: read Strings,
  layout: Layout,
  items: List<u64> = [],
  codes: List<u8> = [],
  doubts: List<Doubt> = [],
  ties: List<Tie> = [],
  tied: List<Tied> = [],  // The suffixes of each tie in turn.
  samples: List<Sample> = [],
}

fn Sorter.gather(edit self, batches: [Batch], bucket: Int) {
  @items.clear()
  for at, batch in batches {
    if batches.get(at + 2) is some(later) {
      coming = later.items_in(bucket)
      for line in 0..8 { coming.prefetch(8 * line) }
    }

    @items.extend(batch.items_in(bucket))
  }
}

fn Sorter.sort_bucket(edit self, first_row: Int, edit column: [u8]) {
  numbers.sort_u64s(edit @items)
  @write_codes(edit column)

  // All the ties are listed first, so that their text has reached the cache when it's compared.
  @ties.clear()
  @tied.clear()
  var listed = 0
  for at in 0..@doubts.size {
    if @doubts[at].item >= listed { listed = @list_tie(@doubts[at]) }
  }

  var from = 0
  for tie in @ties {
    edit group = @tied[from..from + tie.size]
    sort_tied(@strings.text, edit group)
    for at, suffix in group {
      column[tie.row + at] = suffix.code
      if suffix.is_sampled {
        @samples.push(Sample { row: u32(first_row + tie.row + at), place: suffix.place })
      }
    }

    from += tie.size
  }
}

// Writes the column as the keys alone would have it, and lists the doubts.
simd fn Sorter.write_codes(edit self, edit column: [u8]) {
  // The items are taken 64 at a time, and each is compared with the next, so more are added for
  // now. At worst that makes a needless doubt of the last.
  (size, layout) = (@items.size, @layout)
  @items.grow_by(64, 0)
  @codes.grow_to(column.size + 65, 0)
  @doubts.clear()
  var row = 0
  for start in 0..size by 64 {
    part = @items[start..start + 65]
    twins = masks.bitmask_x64(lane => part[lane] & twin_flag != 0)
    var doubtful = masks.bitmask_x64(lane => {
      layout.clash(part[lane], part[lane + 1]) | (part[lane] & sample_flag != 0)
    })

    if size - start < 64 { doubtful &= (u64(1) << (size - start)) - 1 }
    while doubtful != 0 {
      lane = masks.first_set_bit(doubtful)
      twins_before = (twins & ((doubtful - 1) & ~doubtful)).count_ones()
      @doubts.push(Doubt { item: u32(start + lane), row: u32(row + lane + twins_before) })
      doubtful = masks.clear_first_set_bit(doubtful)
    }

    // Each code is written twice, and the second is written over unless it's a twin's.
    var pairs = [u16(0); 64], widths = [u8(0); 64]
    for lane in 0..64 {
      pairs[lane] = 0x0101 * u16(layout.code_of(part[lane]))
      widths[lane] = 1 + u8(part[lane] & twin_flag)
    }

    for lane in 0..64 {
      @codes.store_le16(row, pairs[lane])
      row += widths[lane]
    }
  }

  @items.truncate(size)
  column.copy_from(@codes[..column.size])
}

// Lists the suffixes whose keys equal a doubtful item's. Returns the item after the last of them.
simd fn Sorter.list_tie(edit self, doubt: Doubt) -> Size {
  key = @layout.key_of(@items[doubt.item])
  var at = Int(doubt.item), row = doubt.row
  while at > 0 and @layout.key_of(@items[at - 1]) == key {
    at -= 1
    row -= 1 + u32(@items[at] & twin_flag)
  }

  first = @tied.size
  while at < @items.size and @layout.key_of(@items[at]) == key {
    item = @items[at]
    (place, code) = (@layout.place_of(item), @layout.code_of(item))
    is_sampled = item & sample_flag != 0
    @add_tied(place, code, is_sampled)
    if item & twin_flag != 0 {
      offset = place.offset + periods_to_twin * @strings.shapes[place.string].period
      @add_tied(Place { ..place, offset }, code, is_sampled)
    }

    at += 1
  }

  @ties.push(Tie { row, size: u32(@tied.size - first) })
  at
}

inline fn Sorter.add_tied(edit self, place: Place, code: u8, is_sampled: Bool) {
  start = @strings.starts[place.string] + place.offset
  @strings.text.prefetch(start)
  @strings.text.prefetch(start + 64)
  @tied.push(Tied { start: u32(start), place, code, is_sampled })
}

// Most ties are of two to four suffixes, from one tune.
const small_tie = 8

simd fn sort_tied(text: [u8], edit group: [Tied]) {
  claim is_permutation(group, old group)

  // A larger tie is left to std's sort, by the same comparison.
  claim if group.size <= small_tie {
    every at in 1..group.size { not sorts_before(text, group[at].start, group[at - 1].start) }
  }

  if group.size > small_tie {
    if every at in 1..group.size { is_before(text, group[at - 1].start, group[at].start) } {
      return
    }

    return group.sort_with((a, b) => is_before(text, a.start, b.start))
  }

  for next in 1..group.size {
    invariant every at in 1..next { not sorts_before(text, group[at].start, group[at - 1].start) }

    suffix = group[next]
    var at = next
    while at > 0 and is_before(text, suffix.start, group[at - 1].start) {
      invariant 0 <= at <= next and is_permutation(group.with_item_at(at, suffix), old group)
      invariant at == next or sorts_before(text, suffix.start, group[at + 1].start)
      invariant at == next
        or at == 0
        or not sorts_before(text, group[at + 1].start, group[at - 1].start)

      group[at] = group[at - 1]
      at -= 1
    }

    group[at] = suffix
  }
}

// A suffix stops at its separator, and equal ones stay in the text's order.
spec fn sorts_before(text: [u8], first: Int, second: Int) -> Bool {
  decreases max(text.size - first, 0)

  (ours, theirs) = (text.get(first) else separator, text.get(second) else separator)
  if ours != theirs { return ours < theirs }
  if ours == separator { first < second } else { sorts_before(text, first + 1, second + 1) }
}

proof fn order_is_strict(text: [u8], first: Int, second: Int) {
  about sorts_before(text, first, second)

  decreases max(text.size - first, 0)

  claim sorts_before(text, first, second)
    == (first != second and not sorts_before(text, second, first))

  if (text.get(first) else separator) != separator { order_is_strict(text, first + 1, second + 1) }
}

inline fn is_before(text: [u8], first: Int, second: Int) -> Bool {
  claim result == sorts_before(text, first, second)

  var depth = 0
  loop {
    invariant sorts_before(text, first + depth, second + depth) == sorts_before(text, first, second)

    ours = text[first + depth..first + depth + padding]
    theirs = text[second + depth..second + depth + padding]
    stops = masks.bitmask_x32(at => (ours[at] != theirs[at]) | (ours[at] == separator))
    prove every at in 0..stops.trailing_zeros() { ours[at] == theirs[at] and ours[at] != separator }
    prove every at in 0..stops.trailing_zeros() + 1 {
      sorts_before(text, first + depth + at, second + depth + at)
        == sorts_before(text, first, second)
    }

    if stops != 0 {
      at = stops.trailing_zeros()
      return (ours[at] < theirs[at]) | ((ours[at] == theirs[at]) & (first < second))
    }

    depth += padding
  }
}

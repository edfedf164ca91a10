// Packs each suffix into one number, and deals those numbers into buckets, ready to be sorted.
//
// A suffix's *key* is its arithmetic code: a fraction that says where it would come among random
// strings with the same mix of symbols. A smaller key always means an earlier suffix, though equal
// keys tell nothing. A key holds about a dozen intervals, and takes one multiplication to work out
// from the next suffix's.
//
// A tune plays each part twice, so a suffix often has a *twin* two periods later, with the same key
// and the same symbol before it. One item then stands for both.
import masks
import parallel
import ./strings { Alphabet, Place, Shape, Strings }

// An item has these fields, from the top: the key without the bits that choose its bucket, the
// string, the offset, the code of the symbol before, and these two flags.
pub const twin_flag: u64 = 1
pub const sample_flag: u64 = 2
const code_shift = 2

pub const periods_to_twin = 2

type Shift = Int where 0 <= it < 64

const suffixes_per_bucket = 4096
const most_bucket_bits = 10

type OffsetShift = Int where code_shift <= it <= code_shift + 8
type BucketBits = Int where 1 <= it <= most_bucket_bits

// Where an item's fields start.
pub type Layout { bucket_bits: BucketBits, key: Shift, string: Shift, offset: OffsetShift }

pub fn Layout.of(strings: Strings, alphabet: Alphabet) -> Layout {
  offset = code_shift + u64(alphabet.size - 1).bit_width()
  string = offset + u64(strings.shapes.map(shape => shape.size).max() else 0).bit_width()
  bucket_bits = u64(strings.size() / suffixes_per_bucket).bit_width().clamp(1, most_bucket_bits)

  // Before the bucket's bits are shifted out, the key still has to be above the code.
  key = max(string + u64(strings.shapes.size).bit_width(), offset + bucket_bits)
  Layout { bucket_bits, key, string, offset }
}

pub fn Layout.buckets(self) -> Size { 1 << @bucket_bits }

pub inline fn Layout.key_of(self, item: u64) -> u64 { item >> @key }

pub inline fn Layout.code_of(self, item: u64) -> u8 {
  u8((below(item, @offset) >> code_shift) & 0xff)
}

// Whether two items have the same key and different codes.
pub inline fn Layout.clash(self, first: u64, second: u64) -> Bool {
  differences = first ^ second
  (@key_of(differences) == 0) & (below(differences, @offset) >> code_shift != 0)
}

pub inline fn Layout.place_of(self, item: u64) -> Place {
  Place { string: u32(below(item, @key) >> @string), offset: u16(below(item, @string) >> @offset) }
}

inline fn below(item: u64, bit: Shift) -> u64 { item & ((u64(1) << bit) - 1) }

// The part of the keys' range that's for suffixes which start with one symbol. Its size is in
// 65,536ths of the range.
data Share { start: u64, size: u16, code_field: u16 }

// This much text gives a good enough mix. A poor one would only make more keys equal.
const mix_sample_size = 1 << 15

// The separator's share is empty, so nothing after it counts.
fn shares_of(strings: Strings, alphabet: Alphabet) -> [Share; 256] {
  sample = strings.text.first_items(mix_sample_size)
  var counts = [0; 256]
  for symbol in sample { counts[symbol] += 1 }

  var shares = [Share { start: 0, size: 0, code_field: 0 }; 256], start = 0
  for code in 1..alphabet.size {
    symbol = alphabet.symbol(u8(code))
    size = 1 + counts[symbol] * (0xffff - 256) / sample.size
    shares[symbol] = Share {
      start: u64(start) << 48,
      size: u16(size),
      code_field: u16(code << code_shift),
    }

    start += size
  }

  shares
}

// The items of some strings that are next to each other, in order of bucket.
pub type Batch {
  items: List<u64>,
  starts: List<u32>,  // Where each bucket's items start, and then where the last one's end.
  pub readonly suffixes: List<u32>,  // How many each bucket has, counting twins as two.
}

pub inline fn Batch.items_in(self, bucket: Int) -> [u64] {
  @items[Int(@starts[bucket])..Int(@starts[bucket + 1])]
}

// A batch is dealt inside a core's own cache, and a job has several, which share its scratch space.
const strings_per_batch = 256
const batches_per_job = 2

pub fn deal(strings: Strings, alphabet: Alphabet, layout: Layout) -> List<Batch> {
  shares = shares_of(strings, alphabet)
  firsts =
    List.filled_by(strings.shapes.size.ceil_div(strings_per_batch), at => at * strings_per_batch)
  jobs = parallel.map(firsts.chunks(batches_per_job).list(), job => {
    var dealer = Dealer { strings, shares, layout }
    job.map(from => dealer.deal(from, min(from + strings_per_batch, strings.shapes.size)))
  })

  var batches = List<Batch>()
  for job in take jobs { batches.append(job) }
  batches
}

// Twice an item's bucket, plus one if it has a twin.
type Tag = u16 where it < 2 << most_bucket_bits

type Dealer {
  strings: read Strings,
  shares: [Share; 256],
  layout: Layout,
  keys: List<u64> = [],  // One string's.
  items: List<u64> = [],
  tags: List<Tag> = [],
}

// Twins are looked for this many at a time, which may read past a string's last key.
const lanes = 32

simd fn Dealer.deal(edit self, from: Int, to: Int) -> Batch {
  (strings, layout) = (@strings, @layout)
  @items.grow_to(strings.starts[to] - strings.starts[from], 0)
  @tags.grow_to(@items.size, 0)
  var count = 0
  for string in from..to {
    shape = strings.shapes[string]
    @keys.grow_to(Int(shape.size) + lanes, 0)
    edit keys = @keys[..shape.size]
    fill_keys(strings.text[strings.starts[string]..][..shape.size], @shares, layout, edit keys)
    for offset in 0..keys.size by shape.period { keys[offset] |= sample_flag }
    count += fill_items(
      @keys,
      shape,
      u64(string) << layout.string,
      layout,
      edit @items[count..],
      edit @tags[count..],
    )
  }

  in_order_of_bucket(@items[..count], @tags[..count], layout.buckets())
}

// Sets each suffix's whole key, cut to the bits that its item and its bucket can hold, with the
// code of the symbol before it.
inline fn fill_keys(symbols: [u8], shares: [Share; 256], layout: Layout, edit keys: [u64]) {
  require keys.size == symbols.size, symbols.size > 0

  kept = ~u64(0) <<% (layout.key - layout.bucket_bits)
  var key = u64(0)
  for at in reverse 1..symbols.size {
    share = shares[symbols[at - 1]]
    keys[at] = (key & kept) | share.code_field
    key = share.start + (key >> 16) * u64(share.size)
  }

  keys[0] = key & kept
}

// Adds a string's items and their tags, from the start of each list. Returns how many there are.
inline fn fill_items(
  keys: [u64],
  shape: Shape,
  string_field: u64,
  layout: Layout,
  edit items: [u64],
  edit tags: [Tag],
) -> Size {
  distance = periods_to_twin * Int(shape.period)
  var count = 0
  for first in 0..Int(shape.size) by 2 * distance {
    once = keys[first..min(first + distance, shape.size)]
    again = keys[first + once.size..min(first + 2 * distance, shape.size)]
    edit new_items = items[count..count + once.size]
    edit new_tags = tags[count..count + once.size]
    first_place = string_field | (u64(first) << layout.offset)
    for at in 0..again.size {
      twins = u64(Int(once[at] == again[at]))
      new_items[at] = layout.item(once[at] | twins, first_place, u32(at))
      new_tags[at] = layout.tag(once[at], twins)
    }

    for at in again.size..once.size {
      (new_items[at], new_tags[at]) =
        (layout.item(once[at], first_place, u32(at)), layout.tag(once[at], 0))
    }

    count += once.size
    for start in 0..again.size by lanes {
      (ours, theirs) = (keys[first + distance + start..][..lanes], keys[first + start..][..lanes])
      var singles = u64(masks.bitmask_x32(lane => ours[lane] != theirs[lane]))
      singles &= (u64(1) << min(again.size - start, lanes)) - 1
      while singles != 0 {
        at = start + masks.first_set_bit(singles)
        items[count] = layout.item(again[at], first_place, u32(distance + at))
        tags[count] = layout.tag(again[at], 0)
        (count, singles) = (count + 1, masks.clear_first_set_bit(singles))
      }
    }
  }

  count
}

// `place` has the string's field and an offset, and the item is `later` symbols on from there.
inline fn Layout.item(self, key: u64, place: u64, later: u32) -> u64 {
  low_fields = below(key, @offset)
  ((key ^ low_fields) <<% @bucket_bits) | (place + (u64(later) << @offset)) | low_fields
}

inline fn Layout.tag(self, key: u64, twins: u64) -> Tag {
  Tag(((key >> (64 - most_bucket_bits) >> (most_bucket_bits - @bucket_bits)) << 1) | (twins & 1))
}

simd fn in_order_of_bucket(items: [u64], tags: [Tag], buckets: Size) -> Batch {
  require tags.size == items.size

  var counts = [u32(0); 2 << most_bucket_bits]
  for tag in tags { counts[tag] += 1 }

  var next = [u32(0); (1 << most_bucket_bits) + 1]
  for bucket in 0..buckets {
    next[bucket + 1] = next[bucket] + counts[2 * bucket] + counts[2 * bucket + 1]
  }

  var batch = Batch {
    items: List.filled(items.size, u64(0)),
    starts: copy next[..=buckets],
    suffixes: List.filled_by(buckets, bucket => counts[2 * bucket] + 2 * counts[2 * bucket + 1]),
  }

  edit ordered = batch.items[..]
  for at, tag in tags {
    slot = next[tag / 2]
    (ordered[slot], next[tag / 2]) = (items[at], slot + 1)
  }

  batch
}

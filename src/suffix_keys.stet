// Packs each suffix into one number, and deals those numbers into buckets, ready to be sorted.
//
// A suffix's *key* is its arithmetic code: a fraction that says where it would come among random
// strings with the same mix of symbols. A smaller key always means an earlier suffix, though equal
// keys tell nothing. A key holds about a dozen intervals, and takes one multiplication to work out
// from the next suffix's.
//
// A tune plays each part twice, so a suffix often has a *twin* two periods later, with the same key
// and the same symbol before it. One item then stands for both.
import parallel
import ./strings { Alphabet, Length, Place, Strings }

// An item has these fields, from the top: the key without the bits that choose its bucket, the
// string, the offset, the code of the symbol before, and these two flags.
pub const twin_flag: u64 = 1
pub const sample_flag: u64 = 2
const code_shift = 2

pub const periods_to_twin = 2

type Shift = Int where 0 <= it < 64

const suffixes_per_bucket = 4096
const most_bucket_bits = 10

type BucketBits = Int where 1 <= it <= most_bucket_bits

// Where an item's fields start.
pub type Layout { bucket_bits: BucketBits, key: Shift, string: Shift, offset: Shift }

pub fn Layout.of(strings: Strings, alphabet: Alphabet) -> Layout {
  offset = code_shift + u64(alphabet.size - 1).bit_width()
  string = offset + u64(strings.shapes.map(shape => shape.size).max() else 0).bit_width()
  bucket_bits = u64(strings.size() / suffixes_per_bucket).bit_width().clamp(1, most_bucket_bits)

  // Before the bucket's bits are shifted out, the key still has to be above the code.
  key = max(string + u64(strings.shapes.size).bit_width(), offset + bucket_bits)
  Layout { bucket_bits, key, string, offset }
}

pub fn Layout.buckets(self) -> Size { 1 << @bucket_bits }

pub inline fn Layout.key_of(self, item: u64) -> u64 { item >> @key }

pub inline fn Layout.code_of(self, item: u64) -> u8 { u8(below(item, @offset) >> code_shift) }

pub inline fn Layout.place_of(self, item: u64) -> Place {
  Place { string: u32(below(item, @key) >> @string), offset: u16(below(item, @string) >> @offset) }
}

inline fn below(item: u64, bit: Shift) -> u64 { item & ((u64(1) << bit) - 1) }

// The part of the keys' range that's for suffixes which start with one symbol, in 65,536ths.
data Share { start: u16, size: u16, code: u8 }

// This much text gives a good enough mix. A poor one would only make more keys equal.
const mix_sample_size = 1 << 15

// The separator's share is empty, so nothing after it counts.
fn shares_of(strings: Strings, alphabet: Alphabet) -> [Share; 256] {
  sample = strings.text.first_items(mix_sample_size)
  var counts = [0; 256]
  for symbol in sample { counts[symbol] += 1 }

  var shares = [Share { start: 0, size: 0, code: 0 }; 256], start = 0
  for code in 1..alphabet.size {
    symbol = alphabet.symbol(u8(code))
    size = 1 + counts[symbol] * (0xffff - 256) / sample.size
    shares[symbol] = Share { start: u16(start), size: u16(size), code: u8(code) }
    start += size
  }

  shares
}

// The items of some strings that are next to each other, in order of bucket.
pub type Batch {
  items: List<u64>,
  starts: List<u32>,  // Where each bucket's items start, and then where the last one's end.
  pub readonly suffixes: List<u32>,  // How many each bucket has, counting twins as two.
}

pub inline fn Batch.items_in(self, bucket: Int) -> [u64] {
  @items[Int(@starts[bucket])..Int(@starts[bucket + 1])]
}

// A batch is dealt inside a core's own cache.
const strings_per_batch = 256

pub fn deal(strings: Strings, alphabet: Alphabet, layout: Layout) -> List<Batch> {
  shares = shares_of(strings, alphabet)
  parallel.filled_by(strings.shapes.size.ceil_div(strings_per_batch), batch => {
    from = batch * strings_per_batch
    deal_batch(strings, from, min(from + strings_per_batch, strings.shapes.size), shares, layout)
  })
}

simd fn deal_batch(
  strings: Strings,
  from: Int,
  to: Int,
  shares: [Share; 256],
  layout: Layout,
) -> Batch {
  size = strings.starts[to] - strings.starts[from]
  var keys = List.filled(strings.shapes[from..to].map(shape => shape.size).max() else 0, u64(0))
  var items = List.filled(size, u64(0)), buckets = List.filled(size, u16(0)), count = 0
  for string in from..to {
    symbols = strings.text[strings.starts[string]..strings.starts[string + 1]]
    fill_keys(symbols, shares, layout, edit keys[..symbols.size])
    for offset in 0..symbols.size by strings.shapes[string].period { keys[offset] |= sample_flag }
    count += fill_items(
      keys[..symbols.size],
      strings.shapes[string].period,
      u64(string) << layout.string,
      layout,
      edit items[count..],
      edit buckets[count..],
    )
  }

  in_order_of_bucket(items[..count], buckets[..count], layout.buckets())
}

// Sets each suffix's whole key, cut to the bits that its item and its bucket can hold, with the
// code of the symbol before it.
inline fn fill_keys(symbols: [u8], shares: [Share; 256], layout: Layout, edit keys: [u64]) {
  require keys.size == symbols.size, symbols.size > 0

  kept = ~u64(0) <<% (layout.key - layout.bucket_bits)
  var key = u64(0)
  for at in reverse 1..symbols.size {
    share = shares[symbols[at - 1]]
    keys[at] = (key & kept) | (u64(share.code) << code_shift)
    key = (u64(share.start) << 48) + (key >> 16) * u64(share.size)
  }

  keys[0] = key & kept
}

// Adds a string's items and their buckets, from the start of each list. Returns how many there are.
inline fn fill_items(
  keys: [u64],
  period: Length,
  string_field: u64,
  layout: Layout,
  edit items: [u64],
  edit buckets: [u16],
) -> Size {
  distance = periods_to_twin * Int(period)
  var count = 0
  for first in 0..keys.size by 2 * distance {
    once = keys[first..].first_items(distance)
    again = keys[first + once.size..].first_items(distance)
    start = count
    for at, key in once {
      items[start + at] = layout.item(key, string_field, first + at)
      buckets[start + at] = layout.bucket(key)
    }

    count += once.size

    // Every item is written, but one that's a twin is written over.
    for at, key in again {
      is_twin = key == once[at]
      items[start + at] |= u64(Int(is_twin)) * twin_flag
      items[count] = layout.item(key, string_field, first + once.size + at)
      buckets[count] = layout.bucket(key)
      count += Int(not is_twin)
    }
  }

  count
}

inline fn Layout.item(self, key: u64, string_field: u64, offset: Int) -> u64 {
  code_field = below(key, @offset)
  ((key ^ code_field) <<% @bucket_bits) | string_field | (u64(offset) << @offset) | code_field
}

inline fn Layout.bucket(self, key: u64) -> u16 { u16(key >> (64 - @bucket_bits)) }

simd fn in_order_of_bucket(items: [u64], buckets: [u16], count: Size) -> Batch {
  require buckets.size == items.size

  // A tally has the count of items in its low half, and of twins in its high half.
  var tallies = List.filled(count, u64(0))
  for at, bucket in buckets { tallies[bucket] += 1 | ((items[at] & twin_flag) << 32) }

  var starts: List<u32> = [0]
  for bucket, tally in tallies { starts.push(starts[bucket] + u32.wrap(tally)) }

  var ordered = List.filled(items.size, u64(0)), next = copy starts
  for at, bucket in buckets {
    edit slot = next[bucket]
    ordered[slot] = items[at]
    slot += 1
  }

  Batch {
    items: ordered,
    starts,
    suffixes: tallies.map(tally => u32.wrap(tally) + u32(tally >> 32)),
  }
}

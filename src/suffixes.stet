// Sorts the suffixes of a text that's made of many short strings, each ended by a separator.
//
// A suffix stops at its separator, and equal ones stay in the text's order. So no comparison is
// longer than a string, and plain radix sorting, on all cores, is quick however much a tune
// repeats.
import parallel

pub const separator: u8 = 0

// A key holds this many symbols, so that it fits in an Int.
const key_size = 7

// Below this size, a group isn't worth the lists that sorting by keys makes.
const small_group = 12

data Keyed { key: Int, start: u32 }

// Returns where each suffix starts, in sorted order.
pub fn sort(text: [u8]) -> List<u32> {
  require text.is_empty() or text.last() == separator

  padded = concat([text, [separator; 8]])  // Any key can then be read with one load.
  var bounds = List.filled((1 << 16) + 1, 0)
  for start in 0..text.size { bounds[bucket_of(padded, start) + 1] += 1 }
  for bucket in 1..bounds.size { bounds[bucket] += bounds[bucket - 1] }

  var starts = List.filled(text.size, u32(0)), next = copy bounds
  for start in 0..text.size {
    edit slot = next[bucket_of(padded, start)]
    starts[slot] = u32(start)
    slot += 1
  }

  bounds.dedup()
  parallel.parts(edit starts, bounds, (_, edit group) => sort_group(padded, edit group, 1))
  starts
}

// A suffix's bucket is its first two symbols.
inline fn bucket_of(text: [u8], start: Int) -> Int {
  if text[start] == separator { 0 } else { text.load_be16(start) }
}

// Sorts suffixes that agree in their first `depth` symbols, and keeps equal ones in order.
fn sort_group(text: [u8], edit starts: [u32], depth: Int) {
  if starts.size < 2 or text[Int(starts[0]) + depth - 1] == separator { return }
  if starts.size < small_group { return insertion_sort(text, edit starts, depth) }

  var keyed = starts.map(start => Keyed { key: key_at(text, Int(start) + depth), start })
  keyed.sort_by_int(each => each.key)
  for at, each in keyed { starts[at] = each.start }

  var from = 0
  for tied in keyed.chunks_by(each => each.key) {
    if not is_final(tied[0].key) {
      sort_group(text, edit starts[from..from + tied.size], depth + key_size)
    }

    from += tied.size
  }
}

fn insertion_sort(text: [u8], edit starts: [u32], depth: Int) {
  for next in 1..starts.size {
    var at = next
    while at > 0 and is_before(text, Int(starts[at]) + depth, Int(starts[at - 1]) + depth) {
      starts.swap(at, at - 1)
      at -= 1
    }
  }
}

fn is_before(text: [u8], first: Int, second: Int) -> Bool {
  var depth = 0
  loop {
    (first_key, second_key) = (key_at(text, first + depth), key_at(text, second + depth))
    if first_key != second_key or is_final(first_key) { return first_key < second_key }
    depth += key_size
  }
}

// Returns the next symbols as one number, with zeros in place of any that follow a separator.
inline fn key_at(text: [u8], at: Int) -> Int {
  Int(up_to_separator(text.load_le64(at)).swap_bytes() >> 8)
}

// Whether a key reaches the end of its string.
inline fn is_final(key: Int) -> Bool { key % 256 == 0 }

// Clears each byte that's above the word's lowest zero byte.
inline fn up_to_separator(word: u64) -> u64 {
  claim every at in 0..8 {
    byte_of(result, at)
      == if (any below in 0..8 { below < at and byte_of(word, below) == 0 }) {
        0
      } else {
        byte_of(word, at)
      }
  } by bits

  zero_flags = (word -% 0x0101_0101_0101_0101) & ~word & 0x8080_8080_8080_8080
  word & (zero_flags ^ (zero_flags -% 1))
}

spec fn byte_of(word: u64, at: Int) -> u64 { (word >> (8 * at)) & 0xff }

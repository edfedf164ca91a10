// A row of bits that can count, in constant time, the ones before any position.
import cursor { Cursor }

// The lowest bit of a word comes first. Both lists go one past the last whole word, so `size` is
// a position like any other. The counts take half as much room as the bits, and are never saved.
pub type Bits { pub readonly size: Size, words: List<u64>, ones_before_word: List<u32> }
  where words.size == size / 64 + 1 and ones_before_word.size == words.size

pub fn Bits.of(size: Size, is_set: fn(Int) -> Bool) -> Bits {
  words = List.filled_by(size / 64 + 1, at => {
    var word = u64(0)
    for bit in 0..min(64, size - 64 * at) { word |= u64(Int(is_set(64 * at + bit))) << bit }
    word
  })

  with_counts(size, words)
}

// Returns bits that are set just at these positions.
pub fn Bits.at_positions(size: Size, positions: [u32]) -> Bits {
  var words = List.filled(size / 64 + 1, u64(0))
  for position in positions { words[position / 64] |= u64(1) << (position % 64) }
  with_counts(size, words)
}

fn with_counts(size: Size, take words: List<u64>) -> Bits {
  var ones = u32(0)
  ones_before_word = words.map(word => replace(edit ones, ones + u32(word.count_ones())))
  Bits { size, words, ones_before_word }
}

pub inline fn Bits.is_set(self, position: Int) -> Bool {
  require 0 <= position < @size

  (@words[position / 64] >> (position % 64)) & 1 == 1
}

pub inline fn Bits.ones_before(self, position: Int) -> Int {
  require 0 <= position <= @size

  Int(@ones_before_word[position / 64]) + ones_below(@words[position / 64], position % 64)
}

pub fn Bits.ones(self) -> Int { @ones_before(@size) }

inline fn ones_below(word: u64, bit: Int) -> Int {
  require 0 <= bit < 64

  (word & ((u64(1) << bit) - 1)).count_ones()
}

// Writes the bits, padded to a whole byte. The reader has to know the size.
pub fn Bits.write(self, edit out: List<u8>) {
  end = out.size + @size.ceil_div(8)
  for word in @words { out.put_le64(word) }
  out.truncate(end)
}

pub fn Bits.read(edit input: Cursor, size: Size) -> Bits {
  bytes = input.bytes(size.ceil_div(8))
  with_counts(size, List.filled_by(size / 64 + 1, at => bytes[8 * at..].load_le64_padded()))
}

// Reads version 1 of the format, so that an older index still opens. Between its header and its
// checksum it has:
//
// - the count of the titles' distinct words, and each with its length
// - the count of tunes, and for each, a byte for its metre, a byte for its opening, its count of
//   words and their numbers
// - each tune's count of notes
// - the rows of offsets 0, 32, 64 and so on in each tune, in as many bits as the row count needs
// - the column, as a wavelet tree for each 16,384 rows
//
// Counts, lengths and numbers are varints. In a tree, a leaf is its tag and its symbol. A branch is
// its tag, a bit for each symbol that reaches it, and then the children for its zeros and its ones.
import cursor { Cursor }
import parallel
import cursor/low_bits
import ./catalogue { Entry }
import ./damage { Damage }
import ./pitch { Pitch }
import ./strings { Alphabet, Length, Place, Shape, separator }
import ./suffixes { Sample, Sorted }
import ./tune { Metre, max_notes, max_title_size, max_tunes }
import ./tunebook { Contents }

const sample_spacing = 32
const block_size = 1 << 14
const leaf_tag = 0
const branch_tag = 1

// No Huffman code for a block is longer than this.
const max_code_bits = 22

pub fn read(bytes: [u8]) -> Contents fails Damage {
  var input = cursor.new(bytes)
  contents = read_contents(edit input) catch cursor.Error(_) { fail Damage.inconsistent }
  if not input.is_at_end() { fail Damage.inconsistent }
  contents
}

fn read_contents(edit input: Cursor) -> Contents {
  entries = read_entries(edit input)
  shapes = List.filled_by(entries.size, _ => {
    size = input.varint_size()
    if size < 1 or size > max_notes { fail Damage.inconsistent }
    Shape { size: Length(size), period: sample_spacing }
  })

  rows = shapes.sum(shape => Int(shape.size))
  count = shapes.sum(shape => Int(shape.size).ceil_div(sample_spacing))
  packed = input.bytes((count * u64(rows).bit_width()).ceil_div(8))
  (samples, (alphabet, column)) = parallel.both_complete(
    () => unpack_samples(packed, count, shapes, rows),
    () => into_codes(read_column(edit input, rows), shapes.size),
  )

  Contents { entries, shapes, sorted: Sorted { alphabet, column, samples: [samples] } }
}

fn into_codes(take symbols: List<u8>, tunes: Size) -> (Alphabet, List<u8>) {
  alphabet = Alphabet.of(symbols)
  var column = symbols
  column.parallel_chunks(1 << 18, (_, edit part) => {
    for edit symbol in part { symbol = max(symbol, alphabet.shift) - alphabet.shift }
  })

  if column.count(code => code == 0) != tunes { fail Damage.inconsistent }
  (alphabet, column)
}

fn read_entries(edit input: Cursor) -> List<Entry> {
  var words = List<Str>()
  for _ in 0..input.varint_size() {
    words.push(input.length_prefixed().utf8() else fail Damage.inconsistent)
  }

  count = input.varint_size()
  if count > max_tunes { fail Damage.inconsistent }
  var entries = List<Entry>()
  for _ in 0..count { entries.push(read_entry(edit input, words)) }
  entries
}

fn read_entry(edit input: Cursor, words: [Str]) -> Entry {
  metre = Metre.all.get(input.u8()) else fail Damage.inconsistent
  opening = Pitch.of(input.u8()) else fail Damage.inconsistent
  var title = ""
  for at in 0..input.varint_size() {
    if at > 0 { title.push(' ') }
    title.add(words.get(input.varint_size()) else fail Damage.inconsistent)

    // Otherwise a small file could fill memory, by naming one long word again and again.
    if title.size > max_title_size { fail Damage.inconsistent }
  }

  Entry { title, metre, opening }
}

fn unpack_samples(bytes: [u8], count: Size, shapes: [Shape], rows: Size) -> List<Sample> {
  width = u64(rows).bit_width()
  var packed = low_bits.reader(bytes), samples = List<Sample>()
  samples.reserve_exact(count)
  for string, shape in shapes {
    for offset in 0..Int(shape.size) by sample_spacing {
      row = packed.unsigned(width)
      if row >= rows { fail Damage.inconsistent }
      samples.push(Sample {
        row: u32(row),
        place: Place { string: u32(string), offset: u16(offset) },
      })
    }
  }

  samples.sort_by_int(sample => sample.row)
  if any at in 1..count { samples[at - 1].row == samples[at].row } { fail Damage.inconsistent }
  samples
}

fn read_column(edit input: Cursor, rows: Size) -> List<u8> {
  trees = List.filled_by(rows.ceil_div(block_size), block => {
    var has_leaf = [false; 256]
    start = input.rest
    skip_node(edit input, min(block_size, rows - block * block_size), 0, edit has_leaf)
    start
  })

  var column = List.filled(rows, separator)
  column.parallel_chunks(block_size, (first, edit symbols) => {
    var tree = cursor.new(trees[first / block_size])
    unpack_node(edit tree, edit symbols)
  })

  column
}

// Checks a node of this many symbols, and passes over it.
fn skip_node(edit input: Cursor, size: Size, depth: Int, edit has_leaf: [Bool; 256]) {
  if size == 0 or depth > max_code_bits { fail Damage.inconsistent }
  match input.u8() {
    first_format.leaf_tag => if replace(edit has_leaf[input.u8()], true) {
      fail Damage.inconsistent
    }
    first_format.branch_tag => {
      ones = count_ones(input.bytes(size.ceil_div(8)), size)
      skip_node(edit input, size - ones, depth + 1, edit has_leaf)
      skip_node(edit input, ones, depth + 1, edit has_leaf)
    }
    else => fail Damage.inconsistent
  }
}

fn unpack_node(edit input: Cursor, edit symbols: [u8]) {
  if input.u8() == leaf_tag { return symbols.fill(input.u8()) }
  sides = input.bytes(symbols.size.ceil_div(8))
  zeros = symbols.size - count_ones(sides, symbols.size)
  var split = List.filled(symbols.size, separator)
  unpack_node(edit input, edit split[..zeros])
  unpack_node(edit input, edit split[zeros..])

  // Sides are unpredictable, so this chooses one by arithmetic and not by branching.
  var ones = 0
  for at, edit symbol in symbols {
    side = Int((sides[at >> 3] >> (at & 7)) & 1)
    symbol = split[(at - ones) + (-side & (zeros + 2 * ones - at))]
    ones += side
  }
}

// Counts the ones among the first `size` bits.
fn count_ones(bits: [u8], size: Size) -> Size {
  var ones = 0
  for word in 0..size / 64 { ones += bits.load_le64(8 * word).count_ones() }
  ones + (bits[size / 64 * 8..].load_le64_padded() & ((u64(1) << (size % 64)) - 1)).count_ones()
}

// An FM-index of many short strings. It finds where a phrase occurs, and gives any string back,
// without keeping the strings themselves.
//
// Each *row* stands for one suffix, in sorted order. The column has the symbol that comes before
// each row's suffix, and ranks in it lead from a suffix to the one that's a symbol longer.
// Separators sort first and in the text's order, so row n is the end of string n.
import cursor { Cursor }
import leb128
import cursor/low_bits
import ./bits { Bits }
import ./column { Column }
import ./damage { Damage }
import ./strings { Place, Strings, separator }
import ./suffixes { Sorted }
import ./wavelet { Span }

// The rows of offsets 0, 32, 64 and so on in each string are sampled. A wider spacing would make
// the index smaller, and each hit slower to locate.
pub const sample_spacing = 32

// The rows whose suffixes begin with one phrase.
pub data Rows { from: Int, to: Int }

pub fn Rows.size(self) -> Int { @to - @from }

pub type Index {
  pub readonly sizes: List<u16>,  // Each string's size, with its separator.
  column: Column,
  sampled_rows: List<u32>,  // In the text's order.
  // The rest are worked out from those.
  first_rows: [Int; 256],   // The first row that begins with each symbol.
  is_sampled: Bits,
  sampled_places: List<Place>,  // In the rows' order.
}

// Each string's period is `sample_spacing`.
pub fn Index.of(strings: Strings) -> Index {
  Sorted { alphabet, column, samples } = suffixes.sort(strings)
  in_text_order = samples.sorted_by(sample => (sample.place.string, sample.place.offset))
  assemble(
    strings.shapes.map(shape => u16(shape.size)),
    Column.of(column.map(code => alphabet.symbol(code))),
    in_text_order.map(sample => sample.row),
  )
}

fn assemble(take sizes: List<u16>, take column: Column, take sampled_rows: List<u32>) -> Index {
  var first_rows = [0; 256], rows = 0
  for symbol in 0..256 {
    first_rows[symbol] = rows
    rows += column.rank(u8(symbol), column.size)
  }

  is_sampled = Bits.at_positions(column.size, sampled_rows)
  var sampled_places = List.filled(sampled_rows.size, Place { string: 0, offset: 0 }), sample = 0
  for string, size in sizes {
    for offset in 0..Int(size) by sample_spacing {
      place = Place { string: u32(string), offset: u16(offset) }
      sampled_places[is_sampled.ones_before(sampled_rows[sample])] = place
      sample += 1
    }
  }

  Index { sizes, column, sampled_rows, first_rows, is_sampled, sampled_places }
}

// The rows of the empty phrase.
pub fn Index.all_rows(self) -> Rows { Rows { from: 0, to: @column.size } }

// One step of backward search. Returns the rows of this phrase with the symbol before it.
pub fn Index.longer_phrase(self, rows: Rows, symbol: u8) -> Rows {
  first = @first_rows[symbol]
  Rows { from: first + @column.rank(symbol, rows.from), to: first + @column.rank(symbol, rows.to) }
}

// One step of backward search, for all symbols at once. For each symbol that comes before this
// phrase somewhere, it adds the rows of the longer phrase. The separator isn't one of them, so no
// search leads into the string before.
pub fn Index.add_longer_phrases(self, rows: Rows, edit longer: List<Span>) {
  first_new = longer.size
  @column.add_spans(rows.from, rows.to, edit longer)
  if longer[first_new..].find_where(span => span.symbol == separator) is some(at) {
    _ = longer.swap_remove(first_new + at)
  }

  for edit span in longer[first_new..] {
    span.from += @first_rows[span.symbol]
    span.to += @first_rows[span.symbol]
  }
}

// Returns the symbol before a row's suffix, and the row that begins with it. If that's a separator,
// the suffix was a whole string, and the row means nothing.
inline fn Index.step_back(self, row: Int) -> (u8, Int) {
  (symbol, rank) = @column.symbol_and_rank(row)
  (symbol, @first_rows[symbol] + rank)
}

inline fn Index.sample_at(self, row: Int) -> Place? {
  if @is_sampled.is_set(row) { @sampled_places[@is_sampled.ones_before(row)] } else { none }
}

// Returns where a row's suffix starts, by stepping back to a sample.
pub fn Index.locate(self, row: Int) -> Place {
  var at = row
  for steps in 0..sample_spacing {
    if @sample_at(at) is some(sample) {
      offset = Int(sample.offset) + steps
      if offset >= @sizes[sample.string] { break }
      return Place { string: sample.string, offset: u16(offset) }
    }

    at = @step_back(at).1
  }

  fail Damage.inconsistent
}

// Returns a string without its separator, by stepping back from its end. It checks the string's
// samples as it passes them.
pub fn Index.extract(self, string: Size) -> List<u8> {
  require string < @sizes.size

  var symbols = List.filled(Int(@sizes[string]) - 1, separator), row: Int = string
  for offset in reverse 0..Int(@sizes[string]) {
    place = Place { string: u32(string), offset: u16(offset) }
    if offset % sample_spacing == 0 and @sample_at(row) != place { fail Damage.inconsistent }
    (symbol, longer) = @step_back(row)
    if (symbol == separator) != (offset == 0) { fail Damage.inconsistent }
    if offset > 0 { symbols[offset - 1] = symbol }
    row = longer
  }

  symbols
}

// Writes each string's size as a varint, the sampled rows in as many bits as the row count needs,
// and the column. The reader has to know how many strings there are.
pub fn Index.write(self, edit out: List<u8>) {
  for size in @sizes { leb128.put(edit out, size) }

  var packed = low_bits.Writer.new()
  for row in @sampled_rows { packed.put(row, u64(@column.size).bit_width()) }
  out.append(packed.finish())

  @column.write(edit out)
}

// Checks what keeps every later step in range. A walk can still go astray in a forged index, so
// `locate` and `extract` check where theirs end.
pub fn Index.read(edit input: Cursor, strings: Size, max_string_size: u16) -> Index {
  require strings * max_string_size <= u32.max_value()

  var sizes = List<u16>(), rows = 0, samples = 0
  for _ in 0..strings {
    size = input.varint_size()
    if size < 1 or size > max_string_size { fail Damage.inconsistent }
    sizes.push(u16(size))
    rows += size
    samples += size.ceil_div(sample_spacing)
  }

  width = u64(rows).bit_width()
  var packed = low_bits.reader(input.bytes((samples * width).ceil_div(8)))
  sampled_rows = List.filled_by(samples, _ => u32(packed.unsigned(width)))
  if sampled_rows.any(row => row >= rows) { fail Damage.inconsistent }

  column = Column.read(edit input, rows)
  if column.rank(separator, rows) != strings { fail Damage.inconsistent }

  index = assemble(sizes, column, sampled_rows)
  if index.is_sampled.ones() != samples { fail Damage.inconsistent }  // A row was sampled twice.
  index
}

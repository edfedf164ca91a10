// What the intervals leave out: each tune's title, metre and opening pitch.
//
// Each entry is a row with the same number of bits, so one can be read without the others. A row
// has the metre, the opening, and a number for each place in a title. Titles share most of their
// words, so each place has a list of those that are used there, numbered from 1. A 0 ends the
// title.
import cursor { Cursor }
import leb128
import cursor/low_bits
import ./damage { Damage }
import ./pitch { Pitch }
import ./source { Buffer, Memory, Source, holds }
import ./tune { Metre, Title, max_title_size, max_tunes }

pub data Entry { title: Title, metre: Metre, opening: Pitch }

const metre_bits = 3
const opening_bits = 7
const most_places = max_title_size + 1

pub type Catalogue {
  pub readonly size: Size,
  words: List<List<Text>>,
  row_bits: Size,
  rows_at: Size,
  pub readonly end: Size,
}
  // The source has a whole row for each entry, and no room for another.
  claim @row_bits >= 8 and @end == @rows_at + (@size * @row_bits).ceil_div(8)

// Adds to `directory` the count of places, and for each, its count of words and each word with its
// length, all as varints. Returns the rows.
pub fn write(entries: [Entry], edit directory: List<u8>) -> List<u8> {
  var places = List<Map<Str, u32>>(), numbers = List<u32>()
  for entry in entries {
    var place = 0
    for word in entry.title.split(' ') {
      if place == places.size { places.push(Map()) }
      next_number = u32(places[place].size + 1)
      numbers.push(places[place].get_or_insert(word, next_number))
      place += 1
    }

    numbers.push(0)
  }

  leb128.put(edit directory, u64(places.size))
  for words in places {
    leb128.put(edit directory, u64(words.size))
    for word, _ in words { cursor.put_length_prefixed(edit directory, word) }
  }

  widths = places.map(words => number_bits(words.size))
  var rows = low_bits.Writer.new(), next = 0
  for entry in entries {
    rows.put(Int(entry.metre), metre_bits)
    rows.put(entry.opening, opening_bits)
    for width in widths {
      rows.put(numbers[next], width)
      next += Int(numbers[next] != 0)
    }

    next += 1
  }

  rows.finish()
}

fn number_bits(words: Size) -> Int { u64(words).bit_width() }

// Reads the directory's part. `rows_at` is where the rows start in the source.
pub fn Catalogue.read(edit directory: Cursor, entries: Size, rows_at: Size) -> Catalogue {
  require entries <= max_tunes

  places = directory.varint_size()
  if places > most_places { fail Damage.inconsistent }
  words = List.filled_by(places, _ => read_words(edit directory))
  row_bits = metre_bits + opening_bits + words.sum(list => number_bits(list.size))
  end = rows_at + (entries * row_bits).ceil_div(8)
  Catalogue { size: entries, words, row_bits, rows_at, end }
}

fn read_words(edit directory: Cursor) -> List<Text> {
  count = directory.varint_size()
  if count > max_tunes { fail Damage.inconsistent }
  var words = List<Text>()
  for _ in 0..count {
    words.push(directory.length_prefixed().utf8() else fail Damage.inconsistent)
  }

  words
}

// It's what that entry's bytes in the file are read as.
pub spec fn Catalogue.has_entry(self, file: Memory, number: Size, entry: Entry) -> Bool {
  (at, end) = (@rows_at + number * @row_bits / 8, @rows_at + ((number + 1) * @row_bits).ceil_div(8))
  0 <= at <= end <= file.bytes.size
    and @entry_in(file.bytes[at..end], number) returns found
    and found == entry
}

pub fn Catalogue.entry<S: Source>(self, source: S, number: Size) -> Entry {
  require number < @size

  claim every file: Memory {
    if succeeds and holds(source, file) { @has_entry(file, number, result) }
  }

  (from, to) = (number * @row_bits, (number + 1) * @row_bits)
  (at, size) = (@rows_at + from / 8, to.ceil_div(8) - from / 8)
  var buffer = Buffer {}
  source.fetch(at, size, edit buffer)
  @entry_in(source.piece(at, size, buffer), number)
}

fn Catalogue.entry_in(self, piece: [u8], number: Size) -> Entry {
  var row = low_bits.reader(piece)
  @read_row(edit row, number * @row_bits % 8) catch cursor.Error(_) {
    panic("the piece has the whole row")
  }
}

fn Catalogue.read_row(self, edit row: low_bits.Reader, bits_before: Int) -> Entry {
  row.skip(bits_before)
  metre = Metre.all.get(row.unsigned(metre_bits)) else fail Damage.inconsistent
  opening = Pitch.of(row.unsigned(opening_bits)) else fail Damage.inconsistent
  var title = ""
  for place, words in @words {
    number = row.unsigned(number_bits(words.size))
    if number == 0 { break }
    if place > 0 { title.push(' ') }
    title.add(words.get(number - 1) else fail Damage.inconsistent)
    if title.size > max_title_size { fail Damage.inconsistent }
  }

  Entry { title, metre, opening }
}

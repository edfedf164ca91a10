// A collection of tunes, kept only as an FM-index of their intervals and a small catalogue.
//
// It's saved as a directory, which is read when it's opened, and a body, which is read a piece at a
// time. The directory has the count of tunes, as a varint, and then the catalogue's part and the
// index's. The body has the catalogue's rows and the index's blocks.
import cursor
import leb128
import parallel
import ./catalogue { Catalogue, Entry }
import ./damage { Damage }
import ./fm_index { Index, Unpacked }
import ./intervals
import ./source { Memory, Source, holds }
import ./strings { Length, Shape, Strings }
import ./suffixes { Sorted }
import ./tune { Tune, max_notes, max_tunes }

// A tunebook that's ready to be written. Tune n is string n of the index. With its separator, a
// string has one symbol for each note, so an offset in the string is also the position of a note.
pub data Contents { entries: List<Entry>, shapes: List<Shape>, sorted: Sorted }

// A part is two phrases of this length that start alike, and is played twice. With that as the
// period, its four samples share a mark, and a passage and its repeats reach them in the same step.
const bars_per_period = 4

pub fn Contents.of(tunes: [Tune]) -> Contents {
  require tunes.size <= max_tunes

  shapes = tunes.map(tune => {
    Shape {
      size: Length(tune.notes.size),
      period: Length(bars_per_period * tune.metre.notes_per_bar),
    }
  })

  sorted = suffixes.sort(Strings.of(shapes, number => intervals.of(tunes[number].notes)))
  entries = parallel.map(tunes, tune => {
    Entry { title: tune.title, metre: tune.metre, opening: tune.notes[0] }
  })

  Contents { entries, shapes, sorted }
}

// Returns the directory, and the body in pieces.
pub fn Contents.write(self) -> (List<u8>, List<List<u8>>) {
  var directory = List<u8>(), index_directory = List<u8>()
  leb128.put(edit directory, u64(@entries.size))
  (rows, blocks) = parallel.both_complete(
    () => catalogue.write(@entries, edit directory),
    () => fm_index.write(@shapes, @sorted, edit index_directory),
  )

  var body: List<List<u8>> = [rows]
  body.append(blocks)
  (directory + index_directory, body)
}

pub type Tunebook<S: Source> {
  pub readonly source: S,
  pub readonly index: Index,
  catalogue: Catalogue,
}
  // The catalogue has one entry for each string of the index.
  claim @catalogue.size == @index.strings

// The body has to be just the part of the source from `body_at` to `end`.
pub fn open<S: Source>(take source: S, directory: [u8], body_at: Size, end: Size) -> Tunebook<S>
    fails Damage {
  claim if succeeds {
    identical(result.source, old source) and result.has_directory(directory, body_at, end)
  }

  (catalogue, index) = read_directory(directory, body_at, end)
  Tunebook { source, index, catalogue }
}

pub spec fn Tunebook.has_directory(self, directory: [u8], body_at: Size, end: Size) -> Bool {
  read_directory(directory, body_at, end) returns (catalogue, index)
    and identical(catalogue, @catalogue)
    and identical(index, @index)
}

fn read_directory(directory: [u8], body_at: Size, end: Size) -> (Catalogue, Index) fails Damage {
  var input = cursor.new(directory)
  {
    size = input.varint_size()
    if size > max_tunes { fail Damage.inconsistent }
    catalogue = Catalogue.read(edit input, size, body_at)
    index = Index.read(edit input, size, max_notes, catalogue.end)
    if not input.is_at_end() or index.end() != end { fail Damage.inconsistent }
    (catalogue, index)
  } catch cursor.Error(_) {
    fail Damage.inconsistent
  }
}

pub fn Tunebook.size(self) -> Size { @index.strings }

// The file has this tune's entry, and the intervals between its notes.
pub spec fn Tunebook.has_tune(self, file: Memory, number: Size, tune: Tune) -> Bool {
  @catalogue.has_entry(file, number, Entry {
    title: tune.title,
    metre: tune.metre,
    opening: tune.notes[0],
  })
    and any symbols: List<u8> {
      @index.spells(file, number, symbols) and intervals.are_intervals_of(symbols, tune.notes)
    }
}

// Two books with one directory can't find different tunes in one file.
pub proof fn has_one_tune<S: Source>(
  book: Tunebook<S>,
  other: Tunebook<Memory>,
  file: Memory,
  number: Size,
  tune: Tune,
  other_tune: Tune,
) {
  require identical(book.index, other.index), identical(book.catalogue, other.catalogue)
  require book.has_tune(file, number, tune), other.has_tune(file, number, other_tune)

  claim tune == other_tune

  prove tune.notes.size == other_tune.notes.size
  prove every at in 1..tune.notes.size {
    tune.notes[at] - tune.notes[at - 1] == other_tune.notes[at] - other_tune.notes[at - 1]
  }
}

// Tunes are numbered from 0 here, and from 1 for the user.
pub fn Tunebook.tune(self, number: Size) -> Tune {
  require number < @size()

  claim every file: Memory {
    if succeeds and holds(@source, file) { @has_tune(file, number, result) }
  }

  var reader = @index.reader(@source)
  @tune_from(number, reader.extract(number))
}

fn Tunebook.tune_from(self, number: Size, symbols: [u8]) -> Tune {
  claim every file: Memory {
    if succeeds and holds(@source, file) and @index.spells(file, number, symbols) {
      @has_tune(file, number, result)
    }
  }

  Entry { title, metre, opening } = @catalogue.entry(@source, number)
  Tune { title, metre, notes: intervals.melody(opening, symbols) else fail Damage.inconsistent }
}

// A tunebook that's ready to give back all of its tunes, which takes 2 bytes of memory a note.
pub type OpenBook { pub readonly book: read Tunebook<Memory>, unpacked: Unpacked }
  claim identical(@unpacked.index, @book.index) and @unpacked.memory == @book.source

pub fn OpenBook.of(book: Tunebook<Memory>) -> OpenBook {
  claim if succeeds { identical(result.book, book) }

  OpenBook { book, unpacked: book.index.unpack(book.source) }
}

// It's quickest to ask for about this many tunes at once.
pub const batch_size = 256

// Returns the tunes from `first` on, up to a batch of them.
pub fn OpenBook.batch(self, first: Size) -> List<Tune> {
  require first <= @book.size()

  claim if succeeds { result.size == min(batch_size, @book.size() - first) }
  claim if succeeds {
    every at, tune in result { @book.has_tune(@book.source, first + at, tune) }
  }

  strings = @unpacked.extract(first, min(first + batch_size, @book.size()))
  List.filled_by(strings.size, at => @book.tune_from(first + at, strings[at]))
}

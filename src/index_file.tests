import system { FakeDisk }
import ./composer
import ./first_writer
import ./samples { file_of, long_tunes, matches_in, notes }
import ./tune { Tune }
import ./tunebook { OpenBook }

with Fs, system.Disk, FileInfo, FileControl = FakeDisk.new()

fn small_tunes() -> List<Tune> {
  [
    Tune { title: "The Hare", metre: :jig, notes: notes("D E F# D E F# A F# E D") },
    Tune { title: "The Wren", metre: :polka, notes: notes("G A B d B A G G ".repeat(5)) },
  ]
}

// A test that calls this runs for both versions of the format.
fn small_file() -> List<u8> {
  if each(true, false) { file_of(small_tunes()) } else { first_writer.file(small_tunes()) }
}

fn current(file: [u8]) -> List<u8> { copy Current.of(file).bytes() }

fn tunes_in(file: [u8]) -> List<Tune> {
  upgraded = current(file)
  book = decode(upgraded)
  List.filled_by(book.size(), number => book.tune(number))
}

fn size_of(file: [u8]) -> Size {
  upgraded = current(file)
  decode(upgraded).size()
}

// Gives changed contents the checksum that a forger would.
fn sealed(contents: [u8]) -> List<u8> { concat([contents, crc.crc64(0, contents).le_bytes()]) }

fn unsealed_small_file() -> List<u8> {
  file = small_file()
  file[..file.size - checksum_size]
}

test "the format, worked by hand" {
  file = file_of([Tune { title: "Hey Hey", metre: :jig, notes: notes("D E") }])
  words: List<u8> = [2, 1, 3, 'H', 'e', 'y', 1, 3, 'H', 'e', 'y']
  rows_and_alphabet: List<u8> = [2, 129, 1, 2]
  shapes: List<u8> = [0, 2, 24]
  bases: List<u8> = [0, 0, 0, 0, 1, 0, 0, 0]
  block_size: List<u8> = [0xa3, 0x09]
  directory = concat([[1], words, rows_and_alphabet, shapes, bases, block_size])
  entry = u16(1 | (50 << 3) | (1 << 10) | (1 << 11)).le_bytes()
  start = concat(["FOLKTUNE", [2], u64(directory.size).le_bytes(), directory, entry])
  expect file.starts_with(start) and file.size == start.size + 0x4a3 + 32 + 8
  expect file == sealed(file[..file.size - 8])
}

test "the first version's format, worked by hand" {
  words: List<u8> = [1, 3, 'H', 'e', 'y']
  entries: List<u8> = [1, 1, 50, 2, 0, 0]
  size_and_sample: List<u8> = [2, 1]
  tree: List<u8> = [1, 0b10, 0, 130, 0, 0]
  expect tunes_in(sealed(concat(["FOLKTUNE", [1], words, entries, size_and_sample, tree])))
    == [Tune { title: "Hey Hey", metre: :jig, notes: notes("D E") }]
}

// The block size, the order of the slots and the order of the metres are all part of the format.
test "the format of a longer file doesn't change without a new version" {
  expect (version, crc.crc32(0, file_of(long_tunes()))) == (2, 2_035_387_933)
}

fn expect_recovered(tunes: [Tune]) {
  expect tunes_in(file_of(tunes)) == tunes
  expect tunes_in(first_writer.file(tunes)) == tunes
}

test "any tunes come back from a file" (tunes: List<Tune>) { expect_recovered(tunes) }

test "composed tunes come back from a file" { expect_recovered(composer.collection(2, 70)) }

test "a file with any one bit flipped is refused" {
  var file = small_file()
  for at in 0..file.size {
    for bit in 0..8 {
      file[at] ^= 1 << bit
      expect size_of(file) fails :not_an_index | :bad_checksum
      file[at] ^= 1 << bit
    }
  }
}

test "a file that's cut short anywhere, or added to, is refused" {
  file = small_file()
  for size in 0..magic.size { expect size_of(file[..size]) fails :not_an_index }
  for size in magic.size..file.size { expect size_of(file[..size]) fails :bad_checksum }
  expect size_of(file + [0]) fails :bad_checksum
}

test "the wrong length is refused even with the right checksum" {
  contents = unsealed_small_file()
  for size in header_size..contents.size {
    expect size_of(sealed(contents[..size])) fails :inconsistent
  }

  expect size_of(sealed(contents + [0])) fails :inconsistent
}

test "another version is refused" {
  var contents = unsealed_small_file()
  contents[magic.size] = version + 1
  expect size_of(sealed(contents)) fails :other_version
}

// A forged file may be a sound index of other tunes, so it needn't be refused.
test "a forged file can't cause a panic, a hang or a match outside its tune" (
  changes: List<(u16, u8)>,
) {
  var contents = unsealed_small_file()
  for (position, byte) in changes.first_items(3) { contents[position % contents.size] = byte }
  {
    file = current(sealed(contents))
    book = decode(file)
    for found in matches_in(book, notes("D E F#"), 1) {
      expect Int(found.start) + 3 <= book.index.shape(found.tune).size
    }

    for number in 0..book.size() { _ = book.tune(number) }
  } catch Damage(_) {}

  {
    file = current(sealed(contents))
    book = decode(file)
    _ = OpenBook.of(book).batch(0)
  } catch Damage(_) {}
}

fn on_disk(contents: [u8]) -> io.File {
  Fs.files["book"] = copy contents
  io.open("book")
}

test "a file that's read in place gives the tunes and the matches that one in memory does" {
  tunes = composer.collection(2, 40)
  contents = file_of(tunes)
  file = on_disk(contents)
  book = open(file)
  for number in [0, 17, 39] {
    expect book.tune(number) == tunes[number]
    fragment = tunes[number].notes[60..72]
    expect matches_in(book, fragment, 1) == matches_in(decode(contents), fragment, 1)
  }
}

test "reading in place stops once it would be quicker to read the whole file" {
  file = on_disk(file_of(composer.collection(2, 40)))
  expect matches_in(open(file), notes("D E F#"), 1) fails disk.TooManyReads {}
}

test "damage to any byte is noticed before anything is read in place" {
  var contents = file_of(small_tunes())
  for at in 0..contents.size {
    contents[at] ^= 1 << (at % 8)
    flipped = on_disk(contents)
    expect open(flipped) fails Damage(_)
    contents[at] ^= 1 << (at % 8)

    shortened = on_disk(contents[..at])
    expect open(shortened) fails Damage(_)
  }

  longer = on_disk(contents + [0])
  expect open(longer) fails Damage.bad_checksum
}

test "a file that shrinks after it's opened gives no music" {
  file = on_disk(file_of(small_tunes()))
  book = open(file)
  io.open_to_write("book").resize(100)
  expect book.tune(0) fails io.Error { reason: :changed, .. }
}

test "a file whose opening pitch is damaged after it's opened gives no music" {
  contents = file_of(small_tunes())
  file = on_disk(contents)
  book = open(file)
  first_entry = find_body(contents, contents.size - checksum_size)
  Fs.files["book"][first_entry] ^= 1 << 3
  expect book.tune(0) fails io.Error { reason: :changed, .. }
}

test "whatever is written to an open file, an answer is from the bytes that were checked" (
  changes: List<(u16, u8)>,
  drawn: u8,
) {
  tunes = composer.collection(2, 30)
  contents = file_of(tunes)
  file = on_disk(contents)
  book = open(file)
  for (position, byte) in changes { Fs.files["book"][position % contents.size] = byte }

  number = drawn % tunes.size
  fragment = tunes[number].notes[60..72]
  matches = matches_in(decode(contents), fragment, 1)
  {
    if each(true, false) {
      tune = book.tune(number)
      expect tune == tunes[number]
    } else {
      found = matches_in(book, fragment, 1)
      expect found == matches
    }
  } catch e {
    expect e is io.Error { reason: :changed, .. } and Fs.files["book"] != contents
  }
}

import ./composer
import ./samples { notes }
import ./search
import ./tune { Metre, Tune }
import ./pitch { Pitch }

fn small_file() -> List<u8> {
  encode(Tunebook.of([
    Tune { title: "The Hare", metre: :jig, notes: notes("D E F# D E F# A F# E D") },
    Tune { title: "The Wren", metre: :polka, notes: notes("G A B d B A G G ".repeat(5)) },
  ]))
}

// Gives changed contents the checksum that a forger would.
fn sealed(contents: [u8]) -> List<u8> { concat([contents, crc.crc64(0, contents).le_bytes()]) }

fn unsealed_small_file() -> List<u8> {
  file = small_file()
  file[..file.size - checksum_size]
}

test "the format, worked by hand" {
  book = Tunebook.of([Tune { title: "Hey Hey", metre: :jig, notes: notes("D E") }])
  words: List<u8> = [1, 3, 'H', 'e', 'y']
  entries: List<u8> = [1, 1, 50, 2, 0, 0]
  size_and_sample: List<u8> = [2, 1]
  tree: List<u8> = [1, 0b10, 0, 130, 0, 0]
  expect encode(book) == sealed(concat(["FOLKTUNE", [1], words, entries, size_and_sample, tree]))
}

// The block size, the sample spacing and the order of the metres are all part of the format.
test "the format of a longer file doesn't change without a new version" {
  tunes = Metre.all.map(metre => Tune {
    title: metre.name,
    metre,
    notes: List.filled_by(3000, at => Pitch(at * (at + metre.notes_per_bar) % 23)),
  })

  file = encode(Tunebook.of(tunes.sorted_by(tune => tune.title)))
  expect (version, crc.crc32(0, file)) == (1, 2_178_321_237)
}

fn expect_recovered(tunes: [Tune]) {
  book = decode(encode(Tunebook.of(tunes)))
  expect List.filled_by(book.size(), number => book.tune(number)) == tunes
}

test "any tunes come back from a file" (tunes: List<Tune>) { expect_recovered(tunes) }

test "composed tunes come back from a file" { expect_recovered(composer.collection(2, 70)) }

test "a file with any one bit flipped is refused" {
  var file = small_file()
  for at in 0..file.size {
    for bit in 0..8 {
      file[at] ^= 1 << bit
      expect decode(file) fails :not_an_index | :bad_checksum
      file[at] ^= 1 << bit
    }
  }
}

test "a file that's cut short anywhere, or added to, is refused" {
  file = small_file()
  for size in 0..magic.size { expect decode(file[..size]) fails :not_an_index }
  for size in magic.size..file.size { expect decode(file[..size]) fails :bad_checksum }
  expect decode(file + [0]) fails :bad_checksum
}

test "the wrong length is refused even with the right checksum" {
  contents = unsealed_small_file()
  for size in header_size..contents.size {
    expect decode(sealed(contents[..size])) fails :inconsistent
  }

  expect decode(sealed(contents + [0])) fails :inconsistent
}

test "another version is refused" {
  var contents = unsealed_small_file()
  contents[magic.size] = version + 1
  expect decode(sealed(contents)) fails :other_version
}

// A forged file may be a sound index of other tunes, so it needn't be refused.
test "a forged file can't cause a panic, a hang or a match outside its tune" (
  changes: List<(u16, u8)>,
) {
  var contents = unsealed_small_file()
  for (position, byte) in changes.first_items(3) { contents[position % contents.size] = byte }
  {
    book = decode(sealed(contents))
    for found in search.find(book, notes("D E F#"), 1) {
      expect Int(found.start) + 3 <= book.index.sizes[found.tune]
    }

    for number in 0..book.size() { _ = book.tune(number) }
  } catch Damage(_) {}
}

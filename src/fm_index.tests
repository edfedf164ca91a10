import random
import ./source { Memory }
import ./strings { Strings }
import ./suffixes { Sample }

type Letter = u8 where 1 <= it <= 3

data Saved { strings: Size, directory: List<u8>, blocks: List<u8> }

fn saved(shapes: [Shape], sorted: Sorted) -> Saved {
  var directory = List<u8>()
  blocks = write(shapes, sorted, edit directory).flatten()
  Saved { strings: shapes.size, directory, blocks }
}

fn index_of(strings: [List<u8>], period: Length = 32) -> Saved {
  shapes = strings.map(string => Shape { size: Length(string.size + 1), period })
  saved(shapes, suffixes.sort(Strings.of(shapes, at => copy strings[at])))
}

fn Saved.open(self, max_size: Length = u16.max_value()) -> Index {
  var input = cursor.new(@directory)
  Index.read(edit input, @strings, max_size, 0)
}

fn Saved.extract(self, string: Size) -> List<u8> {
  (index, memory) = (@open(), Memory { bytes: @blocks })
  var reader = index.reader(memory)
  reader.extract(string)
}

fn Saved.extract_all(self) -> List<List<u8>> {
  index = @open()
  index.unpack(Memory { bytes: @blocks }).extract(0, @strings)
}

fn Saved.locate(self, rows: Rows) -> List<(Int, Int)> {
  (index, memory) = (@open(), Memory { bytes: @blocks })
  var reader = index.reader(memory), places = List<(Int, Int)>()
  reader.locate([Walker { row: u32(rows.from), size: u32(rows.size()), tag: 7 }], (tag, place) => {
    expect tag == 7
    places.push((Int(place.string), Int(place.offset)))
  })

  places.sorted()
}

// It checks that the two kinds of step agree.
fn Saved.places_of(self, phrase: [u8]) -> List<(Int, Int)> {
  (index, memory) = (@open(), Memory { bytes: @blocks })
  var reader = index.reader(memory), rows = index.all_rows()
  for symbol in reverse phrase {
    if rows.size() == 0 { break }
    var longer = List<Branch>()
    _ = reader.add_longer_phrases(rows, edit longer)
    for branch in longer {
      expect reader.longer_phrase(rows, branch.symbol) == branch.rows
    }

    branch = longer.first_where(each => each.symbol == symbol) else {
      expect symbol == separator or reader.longer_phrase(rows, symbol).size() == 0
      return []
    }

    rows = branch.rows
  }

  @locate(rows)
}

fn expect_agreement(strings: [List<u8>], phrase: [u8], period: Length = 32) {
  index = index_of(strings, period)
  var expected = List<(Int, Int)>()
  for number, string in strings {
    expect index.extract(number) == string
    for offset in 0..=string.size {
      if string[offset..].starts_with(phrase) { expected.push((number, offset)) }
    }
  }

  expect index.extract_all() == strings and index.places_of(phrase) == expected
}

test "a phrase is found inside strings, and not across them" {
  index = index_of([concat(["banana"]), concat(["nab"]), concat(["ana"])])
  expect index.places_of("ana") == [(0, 1), (0, 3), (2, 0)]
  expect index.places_of("ba") == [(0, 0)]
  expect index.places_of(['a', separator, 'n']) == []
  expect index.places_of("x") == []
}

test "strings come back, and phrases are where a scan finds them" (
  strings: List<List<Letter>>,
  phrase: List<Letter>,
) {
  expect_agreement(
    strings.map(string => string.map(letter => u8(letter))),
    phrase.map(letter => u8(letter)),
  )
}

// This is what the proofs of a search suppose, in `steps_follow`. The rows come from a plain sort.
fn expect_steps_follow(strings: [List<u8>], ranges: [(Size, Size)]) {
  var places = List<(Int, Int)>()
  for number, string in strings {
    for offset in 0..=string.size { places.push((number, offset)) }
  }

  if places.is_empty() { return }
  places.sort_by(place => strings[place.0][place.1..])
  row_of = Map.of_pairs(List.filled_by(places.size, row => (places[row], row)))
  saved_index = index_of(strings)
  (index, memory) = (saved_index.open(), Memory { bytes: saved_index.blocks })
  var reader = index.reader(memory)
  for (start, size) in ranges + [(0, places.size - 1)] {
    from = start % places.size
    rows = Rows { from, to: from + 1 + size % (places.size - from) }
    var branches = List<Branch>()
    expect reader.add_longer_phrases(rows, edit branches) == branches.size
    for symbol in u8(1)..=5 {
      expected = places[rows.from..rows.to]
        .filter(((number, offset)) => strings[number].get(offset - 1) == symbol)
        .map(((number, offset)) => row_of[(number, offset - 1)])
      longer = reader.longer_phrase(rows, symbol)
      expect List.filled_by(longer.size(), at => longer.from + at) == expected
      expect branches.filter(branch => branch.symbol == symbol)
        == if expected.is_empty() { [] } else { [Branch { symbol, rows: longer }] }
    }

    expect branches.all(branch => 1 <= branch.symbol <= 5)
  }
}

test "a step from any rows leads to just the suffixes that are one symbol longer" (
  strings: List<List<Letter>>,
  ranges: List<(Size, Size)>,
) {
  expect_steps_follow(strings.map(string => string.map(letter => u8(letter))), ranges)
}

test "so does one from rows that start or end at the edge of a block" {
  var rng = random.new(1)
  strings = List.filled_by(40, _ => List.filled_by(220, _ => u8(rng.between(1, 5))))
  (from, size) = (each(0, 4095, 4096), each(0, 1, 4095, 4096))
  expect_steps_follow(strings, [(from, size)])
}

test "every row of a long run of one symbol is located" {
  expect_agreement([List.filled(1000, u8(1))], [], each(1, 32, 2000))
}

test "every row is located, in strings that end on each side of a sample" (seed: u8) {
  var rng = random.new(seed)
  sizes = [0, 30, 31, 32, 33, 63, 64, 100]
  expect_agreement(sizes.map(size => List.filled_by(size, _ => u8(rng.between(1, 2)))), [])
}

// The last strings have a symbol of their own, so some blocks have no slot for it.
test "ranks carry across blocks and groups, to an end that's on an edge or just past one" {
  var rng = random.new(1)
  var strings = List.filled_by(32, at => List.filled_by(4095, _ => u8(rng.between(1, 3 + at / 30))))
  strings[0].grow_by(each(0, 1), 1)
  expect_agreement(strings, [4, 1, 2, 3, 4])
}

test "strings come back together even if a block has more symbols than a link can name" {
  var rng = random.new(1)
  expect_agreement(List.filled_by(70, _ => List.filled_by(70, _ => u8(rng.between(1, 255)))), [9])
}

// The strings "a" and "a" have four rows, and their column is a, a and two separators.
fn two_strings(
  sizes: [Length; 2] = [2, 2],
  rows: [u32; 2] = [2, 3],
  column: [u8] = [1, 1, 0, 0],
) -> Saved {
  samples =
    List.filled_by(2, at => Sample { row: rows[at], place: Place { string: u32(at), offset: 0 } })
  saved(sizes.map(size => Shape { size, period: 32 }), Sorted {
    alphabet: Alphabet { shift: 'a' - 1, size: 2 },
    column,
    samples: [samples.sorted_by(sample => sample.row)],
  })
}

// The directory starts with the count of rows, the alphabet's shift and size, the bits that number
// a shape, and the one shape's size and period. Two bases follow, and then the block's size.
fn with_directory_byte(at: Int, byte: u8) -> Saved {
  var index = two_strings()
  index.directory[at] = byte
  index
}

test "a directory whose parts don't fit together is refused" {
  expect two_strings().extract(1) == "a".bytes
  expect two_strings().open(max_size: 1) fails Damage.inconsistent
  expect two_strings(sizes: [1, 3]).open(max_size: 2) fails Damage.inconsistent
  (at, byte) = each((0, 1), (2, 0), (3, 33), (4, 0), (5, 0), (15, 0))
  expect with_directory_byte(at, u8(byte)).open() fails Damage.inconsistent
}

test "a walk that goes astray is refused" {
  expect two_strings(rows: [3, 2]).extract(0) fails Damage.inconsistent
  expect two_strings(rows: [2, 2]).extract(1) fails Damage.inconsistent
  expect two_strings(column: [1, 1, 1, 0]).extract(each(0, 1)) fails Damage.inconsistent
  expect two_strings(sizes: [1, 3]).locate(Rows { from: 0, to: 1 }) fails Damage.inconsistent

  // Row 3 steps back to itself, and is never sampled.
  expect two_strings(rows: [0, 1], column: [0, 0, 1, 1])
    .locate(Rows { from: 3, to: 4 }) fails Damage.inconsistent

  // The base of "a" now leads past the last row.
  expect with_directory_byte(10, 3).places_of("a") fails Damage.inconsistent
  expect with_directory_byte(10, 3).extract(1) fails Damage.inconsistent
}

test "so is one that's among many" {
  astray = each(
    two_strings(rows: [3, 2]),
    two_strings(rows: [2, 2]),
    two_strings(column: [1, 1, 1, 0]),
    two_strings(column: [0, 1, 1, 0]),
    with_directory_byte(10, 3),
  )

  expect astray.extract_all() fails Damage.inconsistent
}

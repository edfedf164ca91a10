import random
import ./strings { Length, Shape }

type Letter = u8 where 1 <= it <= 3

// The index goes through its saved form, so every test here covers that too.
fn index_of(strings: [List<u8>]) -> Index {
  var saved = List<u8>()
  shapes = strings.map(string => Shape { size: Length(string.size + 1), period: sample_spacing })
  Index.of(Strings.of(shapes, at => copy strings[at])).write(edit saved)
  read_from(saved, strings.size)
}

fn read_from(saved: [u8], strings: Size, max_size: u16 = u16.max_value()) -> Index {
  var input = cursor.new(saved)
  Index.read(edit input, strings, max_size)
}

fn Index.places_of(self, phrase: [u8]) -> List<(Int, Int)> {
  var rows = @all_rows()
  for symbol in reverse phrase {
    if rows.size() == 0 { break }
    var longer = List<Span>()
    @add_longer_phrases(rows, edit longer)
    span = longer.first_where(each => each.symbol == symbol) else return []
    rows = Rows { from: span.from, to: span.to }
  }

  places = List.filled_by(rows.size(), at => @locate(rows.from + at))
  places.map(place => (Int(place.string), Int(place.offset))).sorted()
}

fn expect_agreement(strings: [List<u8>], phrase: [u8]) {
  index = index_of(strings)
  var expected = List<(Int, Int)>()
  for number, string in strings {
    expect index.extract(number) == string
    for offset in 0..=string.size {
      if string[offset..].starts_with(phrase) { expected.push((number, offset)) }
    }
  }

  expect index.places_of(phrase) == expected
}

test "a phrase is found inside strings, and not across them" {
  index = index_of([concat(["banana"]), concat(["nab"]), concat(["ana"])])
  expect index.places_of("ana") == [(0, 1), (0, 3), (2, 0)]
  expect index.places_of("ba") == [(0, 0)]
  expect index.places_of(['a', separator, 'n']) == []
  expect index.places_of("x") == []
}

test "strings come back, and phrases are where a scan finds them" (
  strings: List<List<Letter>>,
  phrase: List<Letter>,
) {
  expect_agreement(
    strings.map(string => string.map(letter => u8(letter))),
    phrase.map(letter => u8(letter)),
  )
}

test "every row of a long run of one symbol is located" {
  expect_agreement([List.filled(1000, u8(1))], [])
}

test "every row is located, in strings that end on each side of a sample" (seed: u8) {
  var rng = random.new(seed)
  sizes = [0, 30, 31, 32, 33, 63, 64, 100]
  expect_agreement(sizes.map(size => List.filled_by(size, _ => u8(rng.between(1, 2)))), [])
}

// The strings "a" and "a" have four rows, and their column is a, a and two separators. The bytes
// are the two sizes, the two sampled rows in three bits each, and the tree.
fn two_strings(sizes: [u8; 2] = [2, 2], rows: [u8; 2] = [2, 3], sides: u8 = 0b1100) -> List<u8> {
  [sizes[0], sizes[1], rows[0] | (rows[1] << 3), 1, sides, 0, 'a', 0, separator]
}

test "an index whose parts don't fit together is refused" {
  expect read_from(two_strings(), 2).extract(1) == "a".bytes
  expect read_from(two_strings(), 2, max_size: 1) fails Damage.inconsistent
  expect read_from(two_strings(sizes: [0, 4]), 2) fails Damage.inconsistent
  expect read_from(two_strings(rows: [2, 4]), 2) fails Damage.inconsistent
  expect read_from(two_strings(rows: [2, 2]), 2) fails Damage.inconsistent
  expect read_from(two_strings(sides: 0b1000), 2) fails Damage.inconsistent
}

test "a walk that goes astray is refused" {
  expect read_from(two_strings(rows: [3, 2]), 2).extract(0) fails Damage.inconsistent
  expect read_from(two_strings(sizes: [1, 3]), 2).locate(0) fails Damage.inconsistent

  // Row 3 steps back to itself, and is never sampled.
  expect read_from(two_strings(rows: [0, 1], sides: 0b0011), 2).locate(3) fails Damage.inconsistent
}

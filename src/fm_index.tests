import random

type Letter = u8 where 1 <= it <= 3

fn index_of(strings: [List<u8>]) -> Index {
  Index.of(strings.flat_map(string => string + [separator]))
}

fn Index.places_of(self, phrase: [u8]) -> List<(Int, Int)> {
  var rows = @all_rows()
  for symbol in reverse phrase { rows = @prepend(symbol, rows) }
  places = List.filled_by(rows.size(), at => @locate(rows.from + at))
  places.map(place => (Int(place.string), Int(place.offset))).sorted()
}

fn expect_agreement(strings: [List<u8>], phrase: [u8]) {
  index = index_of(strings)
  var expected = List<(Int, Int)>()
  for number, string in strings {
    expect index.extract(number) == string
    for offset in 0..=string.size {
      if string[offset..].starts_with(phrase) { expected.push((number, offset)) }
    }
  }

  expect index.places_of(phrase) == expected
}

test "a phrase is found inside strings, and not across them" {
  index = index_of([concat(["banana"]), concat(["nab"]), concat(["ana"])])
  expect index.places_of("ana") == [(0, 1), (0, 3), (2, 0)]
  expect index.places_of("ba") == [(0, 0)]
  expect index.places_of("x") == []
}

test "strings come back, and phrases are where a scan finds them" (
  strings: List<List<Letter>>,
  phrase: List<Letter>,
) {
  expect_agreement(
    strings.map(string => string.map(letter => u8(letter))),
    phrase.map(letter => u8(letter)),
  )
}

test "every row is located, in strings that end on each side of a sample" (seed: u8) {
  var rng = random.new(seed)
  sizes = [0, 30, 31, 32, 33, 63, 64, 100]
  expect_agreement(sizes.map(size => List.filled_by(size, _ => u8(rng.between(1, 2)))), [])
}

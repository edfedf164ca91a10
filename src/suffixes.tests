import random
import ./composer
import ./intervals
import ./strings { Length, Shape }

fn strings_of(lists: [List<u8>], period: Length) -> Strings {
  Strings.of(lists.map(list => Shape { size: Length(list.size + 1), period }), at => copy lists[at])
}

// The plain version sorts every suffix in full.
fn plain_sort(lists: [List<u8>], period: Length) -> (List<u8>, List<Sample>) {
  var places = List<Place>()
  for string, list in lists {
    for offset in 0..=list.size {
      places.push(Place { string: u32(string), offset: u16(offset) })
    }
  }

  places.sort_by(place => lists[place.string][place.offset..])
  var symbols = List<u8>(), samples = List<Sample>()
  for row, place in places {
    symbols.push(lists[place.string].get(Int(place.offset) - 1) else separator)
    if place.offset % period == 0 { samples.push(Sample { row: u32(row), place }) }
  }

  (symbols, samples)
}

fn expect_agreement(lists: [List<u8>], period: Length) {
  Sorted { alphabet, column, samples } = sort(strings_of(lists, period))
  expect (column.map(code => alphabet.symbol(code)), samples.flatten()) == plain_sort(lists, period)
}

test "the order, worked by hand" {
  sorted = sort(strings_of([[2, 1], [1]], 1))
  expect sorted.column == [1, 1, 2, 0, 0]
  expect sorted.samples.flatten()
      .map(sample => (Int(sample.place.string), Int(sample.place.offset)))
    == [(0, 2), (1, 1), (0, 1), (1, 0), (0, 0)]
  expect sort(strings_of([], 1)).column == []
}

// With a period of 1, every row is sampled, so the whole order shows.
test "any text sorts as it does plainly" (text: List<u8>, period: Length) {
  lists = text.split(separator).map(part => copy part)
  expect_agreement(lists, 1)
  expect_agreement(lists, period)
}

// Long ties are what make twins, and comparisons of many steps, in large groups and small ones.
test "strings that repeat themselves and each other sort as they do plainly" (seed: u8) {
  var rng = random.new(seed)
  phrases = List.filled_by(3, _ => List.filled_by(rng.between(1, 40), _ => u8(rng.between(1, 2))))
  lists =
    List.filled_by(8, _ => List.filled_by(rng.below(7), _ => copy phrases[rng.below(3)]).flatten())
  expect_agreement(lists, 1)
  expect_agreement(lists, Length(phrases[0].size))
}

test "composed tunes sort as they do plainly, in several batches and jobs" {
  lists = composer.collection(1, 300).map(tune => intervals.of(tune.notes))
  expect_agreement(lists, 48)
}

// The small ties are proved, and the large ones go another way.
test "a tie of any size is put in order, even if it differs only past the first vector" {
  size = each(small_tie, small_tie + 1, 40)
  lists = List.filled_by(size, at => List.filled(70, u8(1)) + [u8(1 + at * 7 % 5)])
  expect_agreement(lists, 1)
}

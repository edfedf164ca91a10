fn read_from(bytes: [u8]) -> List<Entry> {
  var input = cursor.new(bytes)
  read(edit input)
}

// The catalogue of one tune, whose title is the only word, "Hey", some number of times.
fn one_entry(metre: u8 = 1, opening: u8 = 50, word: u8 = 0, times: u8 = 1) -> List<u8> {
  concat([[1, 3], "Hey", [1, metre, opening, times], List.filled(times, word)])
}

test "an entry that no tune could have is refused" {
  expect read_from(one_entry()) == [Entry { title: "Hey", metre: :jig, opening: 50 }]
  expect read_from(one_entry(metre: 6)) fails Damage.inconsistent
  expect read_from(one_entry(opening: 120)) fails Damage.inconsistent
  expect read_from(one_entry(word: 1)) fails Damage.inconsistent
}

test "a title can't grow past the longest that a tune may have" {
  expect read_from(one_entry(times: 64))[0].title.size == max_title_size
  expect read_from(one_entry(times: 65)) fails Damage.inconsistent
}

import ./source { Memory }

fn read_from(directory: [u8], rows: [u8], count: Size) -> List<Entry> {
  var input = cursor.new(directory)
  catalogue = Catalogue.read(edit input, count, 0)
  expect input.is_at_end() and catalogue.end == rows.size
  List.filled_by(count, number => catalogue.entry(Memory { bytes: rows }, number))
}

fn expect_read_back(entries: [Entry]) {
  var directory = List<u8>()
  rows = write(entries, edit directory)
  expect read_from(directory, rows, entries.size) == entries
}

test "any entries are read back" (entries: List<Entry>) { expect_read_back(entries) }

test "so are titles with empty words, up to the most that there can be" {
  titles: List<Text> = ["", "a  b ", " ".repeat(max_title_size), "a"]
  expect_read_back(titles.map(title => Entry { title, metre: :waltz, opening: pitch.highest }))
}

// The catalogue of one tune. Each place in its title has the two words "Hey" and "Ho".
fn one_entry(metre: u8 = 1, opening: u8 = 50, word: u8 = 1, times: u8 = 1) -> List<Entry> {
  var row = low_bits.Writer.new()
  row.put(metre, 3)
  row.put(opening, 7)
  for _ in 0..times { row.put(word, 2) }
  read_from(concat([[times], concat([[2, 3], "Hey", [2], "Ho"]).repeat(times)]), row.finish(), 1)
}

test "an entry that no tune could have is refused" {
  expect one_entry() == [Entry { title: "Hey", metre: :jig, opening: 50 }]
  expect one_entry(metre: 6) fails Damage.inconsistent
  expect one_entry(opening: 120) fails Damage.inconsistent
  expect one_entry(word: 3) fails Damage.inconsistent
}

test "a title can't grow past the longest that a tune may have" {
  expect one_entry(times: 64)[0].title.size == max_title_size
  expect one_entry(times: 65) fails Damage.inconsistent
}

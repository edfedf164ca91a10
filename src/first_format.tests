import crc
import random
import ./composer
import ./first_writer
import ./samples { long_tunes }
import ./tune { Tune }

// The pinned sum is the one that version 1's own tests had.
test "the writer in these tests gives the bytes that version 1 did" {
  expect crc.crc32(0, first_writer.file(long_tunes())) == 2_178_321_237
}

fn expect_read_back(tunes: [Tune]) {
  contents = first_writer.contents_of(tunes)
  expect read(first_writer.written(contents)) == contents
}

test "what's written is read back" (tunes: List<Tune>) { expect_read_back(tunes) }

test "so is a column of more than one block" { expect_read_back(composer.collection(2, 70)) }

fn entries_from(bytes: [u8]) -> List<Entry> {
  var input = cursor.new(bytes)
  read_entries(edit input)
}

// The catalogue of one tune, whose title is the only word, "Hey", some number of times.
fn one_entry(metre: u8 = 1, opening: u8 = 50, word: u8 = 0, times: u8 = 1) -> List<u8> {
  concat([[1, 3], "Hey", [1, metre, opening, times], List.filled(times, word)])
}

test "an entry that no tune could have is refused" {
  expect entries_from(one_entry()) == [Entry { title: "Hey", metre: :jig, opening: 50 }]
  expect entries_from(one_entry(metre: 6)) fails Damage.inconsistent
  expect entries_from(one_entry(opening: 120)) fails Damage.inconsistent
  expect entries_from(one_entry(word: 1)) fails Damage.inconsistent
}

test "a title can't grow past the longest that a tune may have" {
  expect entries_from(one_entry(times: 64))[0].title.size == max_title_size
  expect entries_from(one_entry(times: 65)) fails Damage.inconsistent
}

fn column_from(bytes: [u8], size: Size) -> List<u8> {
  var input = cursor.new(bytes)
  read_column(edit input, size)
}

test "a tree, worked by hand" {
  expect column_from([1, 0b1011, 0, 'b', 0, 'a'], 4) == "aaba".bytes
}

// Counts that follow the Fibonacci numbers give the longest Huffman codes.
test "the deepest tree that a block can have, and the widest" {
  var symbols = List<u8>(), symbol = u8(0), count = 1, next_count = 1, rng = random.new(1)
  while symbols.size + count <= block_size {
    symbols.grow_by(count, symbol)
    (symbol, count, next_count) = (symbol + 1, next_count, count + next_count)
  }

  column = each(symbols, rng.bytes(block_size + 1))
  expect column_from(first_writer.written_column(column), column.size) == column
}

test "a tree that couldn't have been built is refused" {
  unknown_tag: List<u8> = [2, 'a']
  symbol_twice: List<u8> = [1, 0b1011, 0, 'a', 0, 'a']
  empty_side: List<u8> = [1, 0b1111, 0, 'b', 0, 'a']
  expect column_from(each(unknown_tag, symbol_twice, empty_side), 4) fails Damage.inconsistent
}

test "a tree that's deeper than any Huffman code is refused" {
  var bytes = List<u8>()
  for size in reverse 2..=40 {
    bytes.extend([1, 0b1111_1110])  // The first symbol goes left, to a leaf, and the rest go on.
    bytes.grow_by(size.ceil_div(8) - 1, 0xff)
    bytes.extend([0, u8(size)])
  }

  expect column_from(bytes + [0, 1], 40) fails Damage.inconsistent
}

// The strings "a" and "a" have four rows, and their column is a, a and two separators. After two
// untitled entries come the two sizes, the two sampled rows in three bits each, and the tree.
fn two_strings(sizes: [u8; 2] = [2, 2], rows: [u8; 2] = [2, 3], sides: u8 = 0b1100) -> List<u8> {
  entries: List<u8> = [0, 2, 1, 50, 0, 1, 50, 0]
  entries + [sizes[0], sizes[1], rows[0] | (rows[1] << 3), 1, sides, 0, 'a', 0, separator]
}

test "an index whose parts don't fit together is refused" {
  expect read(two_strings()).sorted.column == [1, 1, 0, 0]
  expect read(two_strings(sizes: [0, 4])) fails Damage.inconsistent
  expect read(two_strings(sizes: [0x81, 0x20])) fails Damage.inconsistent  // 4,097 notes.
  expect read(two_strings(rows: [2, 4])) fails Damage.inconsistent
  expect read(two_strings(rows: [2, 2])) fails Damage.inconsistent
  expect read(two_strings(sides: 0b1000)) fails Damage.inconsistent
  expect read(two_strings() + [0]) fails Damage.inconsistent
  for size in 0..two_strings().size { expect read(two_strings()[..size]) fails Damage.inconsistent }
}

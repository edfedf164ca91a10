import random
import ./damage { Damage }

fn written(column: Column) -> List<u8> {
  var out = List<u8>()
  column.write(edit out)
  out
}

fn read_from(bytes: [u8], size: Size) -> Column {
  var input = cursor.new(bytes)
  Column.read(edit input, size)
}

// Checks that the column reads back as it was written. Then compares every position's symbol and
// rank with a running count, and one other symbol's rank too.
fn expect_agreement(symbols: [u8]) {
  column = Column.of(symbols)
  expect read_from(written(column), symbols.size) == column

  var counts = [0; 256]
  for position, symbol in symbols {
    other = symbols[position * 7 % symbols.size]
    expect column.symbol_and_rank(position) == (symbol, counts[symbol])
    expect column.rank(other, position) == counts[other]
    counts[symbol] += 1
  }

  for symbol, count in counts { expect column.rank(u8(symbol), symbols.size) == count }
}

test "ranks agree with counting" (symbols: List<u8>) { expect_agreement(symbols) }

test "ranks carry across blocks that have different symbols" {
  size = each(2 * block_size, 2 * block_size + 1)
  var rng = random.new(1)
  symbols = List.filled_by(size, at => if at < block_size { u8(rng.below(256)) } else { 9 })
  expect_agreement(symbols)
}

// Counts that follow the Fibonacci numbers give the longest Huffman codes.
test "the deepest tree that a block can have" {
  var symbols = List<u8>(), symbol = u8(0), count = 1, next_count = 1
  while symbols.size + count <= block_size {
    symbols.grow_by(count, symbol)
    (symbol, count, next_count) = (symbol + 1, next_count, count + next_count)
  }

  expect_agreement(symbols)
}

test "a range's spans are its symbols' ranks, inside a block or across an edge" {
  var rng = random.new(1)
  symbols = List.filled_by(2 * block_size, at => u8(rng.below(5) + at / block_size))
  column = Column.of(symbols)
  ends = [0, 1, 3, block_size - 1, block_size, block_size + 1, block_size + 40, 2 * block_size]
  for at, from in ends {
    for to in ends[at + 1..] {
      var spans = List<Span>()
      column.add_spans(from, to, edit spans)
      expect spans.sorted_by(span => span.symbol)
        == Set.of(symbols[from..to]).keys().sorted().map(symbol => {
          Span { symbol, from: column.rank(symbol, from), to: column.rank(symbol, to) }
        })
    }
  }
}

test "the format, worked by hand" {
  expect written(Column.of("aaba")) == [1, 0b1011, 0, 'b', 0, 'a']
}

test "a tree that couldn't have been built is refused" {
  unknown_tag: List<u8> = [2, 'a']
  symbol_twice: List<u8> = [1, 0b1011, 0, 'a', 0, 'a']
  empty_side: List<u8> = [1, 0b1111, 0, 'b', 0, 'a']
  expect read_from(each(unknown_tag, symbol_twice, empty_side), 4) fails Damage.inconsistent
}

test "a tree that's deeper than any Huffman code is refused" {
  var bytes = List<u8>()
  for size in reverse 2..=40 {
    bytes.extend([1, 0b1111_1110])  // The first symbol goes left, to a leaf, and the rest go on.
    bytes.grow_by(size.ceil_div(8) - 1, 0xff)
    bytes.extend([0, u8(size)])
  }

  expect read_from(bytes + [0, 1], 40) fails Damage.inconsistent
}

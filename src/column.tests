import random

// Compares every position's symbol and rank with a running count, and one other symbol's rank too.
fn expect_agreement(column: Column, symbols: [u8]) {
  var counts = [0; 256]
  for position, symbol in symbols {
    other = symbols[position * 7 % symbols.size]
    expect column.symbol_and_rank(position) == (symbol, counts[symbol])
    expect column.rank(other, position) == counts[other]
    counts[symbol] += 1
  }

  for symbol, count in counts { expect column.rank(u8(symbol), symbols.size) == count }
}

test "ranks agree with counting" (symbols: List<u8>) {
  expect_agreement(Column.of(symbols), symbols)
}

test "ranks carry across blocks that have different symbols" {
  size = each(2 * block_size, 2 * block_size + 1)
  var rng = random.new(1)
  symbols = List.filled_by(size, at => if at < block_size { u8(rng.below(256)) } else { 9 })
  expect_agreement(Column.of(symbols), symbols)
}

// Counts that follow the Fibonacci numbers give the longest Huffman codes.
test "the deepest tree that a block can have" {
  var symbols = List<u8>(), symbol = u8(0), count = 1, next_count = 1
  while symbols.size + count <= block_size {
    symbols.grow_by(count, symbol)
    (symbol, count, next_count) = (symbol + 1, next_count, count + next_count)
  }

  expect_agreement(Column.of(symbols), symbols)
}

// The last column of an FM-index: a long row of symbols, with ranks.
//
// Neighbors in that column come before the same phrase, so each stretch of it favors a few symbols.
// It's cut into blocks with a Huffman code each, which makes it both smaller and quicker to read.
import cursor { Cursor }
import parallel
import ./wavelet { Span, Tree }

pub const block_size = 1 << 14

// `counts_before` has each symbol's count before each block, and then in the whole column.
pub type Column { pub readonly size: Size, blocks: List<Tree>, counts_before: List<[u32; 256]> }

pub fn Column.of(symbols: [u8]) -> Column {
  blocks = parallel.filled_by(symbols.size.ceil_div(block_size), block => {
    Tree.of(symbols[block * block_size..].first_items(block_size))
  })

  with_counts(symbols.size, blocks)
}

fn with_counts(size: Size, take blocks: List<Tree>) -> Column {
  var counts = [u32(0); 256]
  var counts_before: List<[u32; 256]> = [counts]
  for block in blocks {
    for symbol in 0..256 { counts[symbol] += block.count(u8(symbol)) }
    counts_before.push(counts)
  }

  Column { size, blocks, counts_before }
}

// Returns how often the symbol occurs before this position.
pub fn Column.rank(self, symbol: u8, position: Int) -> Int {
  require 0 <= position <= @size

  if position == @size { return @counts_before[@blocks.size][symbol] }
  block = position / block_size
  Int(@counts_before[block][symbol]) + @blocks[block].rank(symbol, position % block_size)
}

// Returns the symbol at this position, and how often it occurs before that.
pub inline fn Column.symbol_and_rank(self, position: Int) -> (u8, Int) {
  require 0 <= position < @size

  block = position / block_size
  (symbol, rank) = @blocks[block].symbol_and_rank(position % block_size)
  (symbol, Int(@counts_before[block][symbol]) + rank)
}

// Adds a Span for each symbol that occurs in the range, in no particular order.
pub fn Column.add_spans(self, from: Int, to: Int, edit spans: List<Span>) {
  require 0 <= from < to <= @size

  block = from / block_size
  block_start = block * block_size
  if to - block_start > block_size { return @add_spans_across_blocks(from, to, edit spans) }

  first_new = spans.size
  @blocks[block].add_spans(from - block_start, to - block_start, edit spans)
  for edit span in spans[first_new..] {
    span.from += @counts_before[block][span.symbol]
    span.to += @counts_before[block][span.symbol]
  }
}

fn Column.add_spans_across_blocks(self, from: Int, to: Int, edit spans: List<Span>) {
  for at in 0..256 {
    symbol = u8(at)
    span = Span { symbol, from: @rank(symbol, from), to: @rank(symbol, to) }
    if span.from < span.to { spans.push(span) }
  }
}

// Writes each block's tree. The reader has to know the size.
pub fn Column.write(self, edit out: List<u8>) {
  for block in @blocks { block.write(edit out) }
}

pub fn Column.read(edit input: Cursor, size: Size) -> Column {
  var blocks = List<Tree>()
  for start in 0..size by block_size {
    blocks.push(Tree.read(edit input, min(block_size, size - start)))
  }

  with_counts(size, blocks)
}

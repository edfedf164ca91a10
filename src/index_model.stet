// What an index's bytes mean, a row at a time. Only claims use this. `file` is the whole source.
part of fm_index

spec fn Index.block_of(self, file: Memory, number: Int) -> Block {
  at = @block_starts.get(number) else 0
  end = (@block_starts.get(number + 1) else 0) + block.slack
  Block { bytes: if 0 <= at <= end <= file.bytes.size { file.bytes[at..end] } else { [] } }
}

spec fn Index.code_before(self, file: Memory, row: Int) -> u8 {
  @block_of(file, row / block.rows).code_at(row % block.rows)
}

// The symbol that comes before a row's suffix.
spec fn Index.symbol_before(self, file: Memory, row: Int) -> Int {
  code = @code_before(file, row)
  if code == 0 { separator } else { code + @alphabet.shift }
}

// The row of the suffix that starts with that symbol.
spec fn Index.row_before(self, file: Memory, row: Int) -> Int {
  @first_row(row / block.rows, @code_before(file, row))
    + @block_of(file, row / block.rows).rank_at(row % block.rows)
}

spec fn Index.first_row(self, block_number: Int, code: u8) -> Int {
  opaque

  @group_rows.get(block_number / block.per_group * @alphabet.size + code) else 0
}

spec fn Index.row_back(self, file: Memory, row: Int, steps: Int) -> Int {
  if steps <= 0 { row } else { @row_before(file, @row_back(file, row, steps - 1)) }
}

// These are the symbols that stepping back from the string's end spells, one row at a time.
pub spec fn Index.spells(self, file: Memory, string: Int, symbols: [u8]) -> Bool {
  0 <= string < @strings
    and symbols.size == @shape(string).size - 1
    and every at, symbol in symbols {
      symbol == @symbol_before(file, @row_back(file, string, symbols.size - 1 - at))
    }
}

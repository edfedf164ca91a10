// The walks through an FM-index: backward search, locating rows, and recovering a string.
part of fm_index

// The rows whose suffixes begin with one phrase.
pub data Rows { from: Int, to: Int }

pub fn Rows.size(self) -> Int { @to - @from }

pub fn Rows.has(self, row: Int) -> Bool { @from <= row < @to }

// The rows of the empty phrase.
pub fn Index.all_rows(self) -> Rows { Rows { from: 0, to: @rows } }

// A phrase's first symbol, and its rows.
pub data Branch { symbol: u8, rows: Rows }

// Some symbols of the text, and the rows of the suffixes that start at each one and after the last.
pub spec data Trail { symbols: List<u8>, rows: List<u32> }

pub spec fn Index.has_trail(self, trail: Trail, symbols: Int) -> Bool {
  trail.symbols.size == symbols
    and trail.rows.size == symbols + 1
    and every row in trail.rows { row < @rows }
}

// What the proofs of a search assume of the index, and fm_index.tests checks: each step so far has
// led to a row of the trail just if it came from the next row, by the symbol between them.
pub spec fn steps_follow(trail: Trail) -> Bool {
  (every Reader.longer_phrase(_, rows, symbol) returned longer {
    is_step(trail, rows, symbol, longer)
  })
    and every Reader.add_longer_phrases(_, rows, longer) returned added {
      are_steps(trail, rows, longer[max(longer.size - added, 0)..])
    }
}

pub spec fn is_step(trail: Trail, rows: Rows, symbol: u8, longer: Rows) -> Bool {
  every at in 0..min(trail.symbols.size, trail.rows.size - 1) {
    longer.has(trail.rows[at]) == (rows.has(trail.rows[at + 1]) and trail.symbols[at] == symbol)
  }
}

pub spec fn are_steps(trail: Trail, rows: Rows, branches: [Branch]) -> Bool {
  (every branch in branches { is_step(trail, rows, branch.symbol, branch.rows) })
    and every at in 0..min(trail.symbols.size, trail.rows.size - 1) {
      branches.count(branch => branch.rows.has(trail.rows[at]))
        == Int(rows.has(trail.rows[at + 1]) and trail.symbols[at] != separator)
    }
}

pub type Reader<S: Source> {
  pub readonly index: read Index,
  pub readonly source: read S,
  buffer: Buffer,
}

pub fn Index.reader<S: Source>(self, source: read S) -> Reader<S> {
  Reader { index: self, source, buffer: Buffer {} }
}

// All that it has fetched was from this file.
pub spec fn Reader.is_on(self, file: Memory) -> Bool { @buffer.is_from(file) }

inline fn Reader.fetch(edit self, number: Int) {
  (at, size) = @index.piece_of(number)
  @source.fetch(at, size, edit @buffer)
}

// It has to be the block that was last fetched.
inline fn Reader.block(self, number: Int) -> Block {
  (at, size) = @index.piece_of(number)
  Block { bytes: @source.piece(at, size, @buffer) }
}

inline fn Index.piece_of(self, block_number: Int) -> (Int, Int) {
  at = @block_starts[block_number]
  (at, @block_starts[block_number + 1] - at + block.slack)
}

// Returns the row that a code's first occurrence in a block's group leads to.
inline fn Index.group_row(self, block_number: Int, code: u8) -> Int fails Damage {
  claim if succeeds {
    code < @alphabet.size and result == @first_row(block_number, code)
  }

  if code >= @alphabet.size { fail :inconsistent }
  @group_rows[block_number / block.per_group * @alphabet.size + code]
}

// A step back leads to rows of the index, and never to more than it came from. Without that check,
// a forged index could make a search grow without end.
inline fn Index.checked(self, from: Int, to: Int, most: Int) -> Rows fails Damage {
  if from < 0 or to < from or to > @rows or to - from > most { fail :inconsistent }
  Rows { from, to }
}

// One step of backward search. Returns the rows of this phrase with the symbol before it.
pub simd fn Reader.longer_phrase(edit self, rows: Rows, symbol: u8) -> Rows {
  require 0 <= rows.from < rows.to <= @index.rows, symbol != separator

  code = @index.alphabet.code(symbol) else return Rows { from: 0, to: 0 }
  if rows.size() == @index.rows { return @index.rows_starting_with(code) }

  (first, last) = (rows.from / block.rows, (rows.to - 1) / block.rows)
  (from, to) = (rows.from - first * block.rows, rows.to - last * block.rows)
  @fetch(first)
  if first == last {
    (before, after) = @block(first).ranks(code, from, to) else return Rows { from: 0, to: 0 }
    start = @index.group_row(first, code)
    return @index.checked(start + before, start + after, rows.size())
  }

  start = @index.group_row(first, code) + @block(first).rank(code, from)
  @fetch(last)
  @index.checked(start, @index.group_row(last, code) + @block(last).rank(code, to), rows.size())
}

fn Index.rows_starting_with(self, code: u8) -> Rows {
  to = if code == @alphabet.size - 1 { @rows } else { @group_row(0, code + 1) }
  @checked(@group_row(0, code), to, @rows)
}

// One step of backward search, for all symbols at once. It adds a branch for each symbol that comes
// before this phrase somewhere. The separator isn't one of them, so no search leads into the string
// before. Returns how many it added.
pub simd fn Reader.add_longer_phrases(edit self, rows: Rows, edit longer: List<Branch>) -> Size {
  require 0 <= rows.from < rows.to <= @index.rows

  claim if succeeds {
    longer.size == old longer.size + result and (old longer).is_prefix_of(longer)
  }

  (index, earlier) = (@index, longer.size)
  (first, last) = (rows.from / block.rows, (rows.to - 1) / block.rows)
  (from, to) = (rows.from - first * block.rows, rows.to - last * block.rows)
  var left = rows.size()
  @fetch(first)
  if first == last {
    @block(first).each_between(from, to, (code, before, after) => {
      start = index.group_row(first, code)
      index.add_branch(code, start + before, start + after, edit left, edit longer)
    })

    return longer.size - earlier
  }

  var ranks = [(i32(0), i32(0)); 256]
  @block(first).each_rank(from, (code, rank) => ranks[code].0 = i32(rank))
  @fetch(last)
  @block(last).each_rank(to, (code, rank) => ranks[code].1 = i32(rank))
  for number in 1..index.alphabet.size {
    code = u8(number)
    (start, end) = (index.group_row(first, code), index.group_row(last, code))
    index.add_branch(code, start + ranks[code].0, end + ranks[code].1, edit left, edit longer)
  }

  longer.size - earlier
}

// `left` is how many of the shorter phrase's rows no branch has accounted for.
inline fn Index.add_branch(
  self,
  code: u8,
  from: Int,
  to: Int,
  edit left: Int,
  edit longer: List<Branch>,
) fails Damage {
  rows = @checked(from, to, left)
  left -= rows.size()
  if code != 0 and from < to { longer.push(Branch { symbol: @alphabet.symbol(code), rows }) }
}

// Some rows to locate, and the caller's number for them.
pub data Walker { row: u32, size: u32, tag: u32 }

// Passes on the place of each of the walkers' rows, with its walker's tag, in no particular order.
//
// It steps them all back to their samples. Rows that are neighbors take each step together for as
// long as they have the same symbols, as a passage and its repeat do.
pub simd fn Reader.locate(edit self, take start: List<Walker>, found: fn(u32, Place) fails Damage) {
  index = @index
  var walkers = start, next = List<Walker>()
  for steps in 0..index.longest {
    if walkers.is_empty() { return }
    if @source.in_memory() is some(memory) { index.step_whole(memory, edit walkers, edit next) }
    for walker in walkers {
      var row = Int(walker.row)
      end = row + walker.size
      while row < end {
        (number, in_block) = (row / block.rows, row % block.rows)
        @fetch(number)
        here = @block(number)
        ahead = index.samples_ahead(here, in_block, end - row)
        if ahead.unsampled == 0 {
          sampled = min(end - row, ahead.to_mark + 1)
          for passed in 0..sampled {
            found(walker.tag, index.place_of(ahead.value, ahead.to_mark - passed, steps))
          }

          row += sampled
        } else {
          run = here.run_at(in_block, ahead.unsampled)
          next.push(index.stepped(number, run, walker.tag))
          row += run.size
        }
      }
    }

    swap(edit walkers, edit next)
    next.clear()
  }

  if not walkers.is_empty() { fail Damage.inconsistent }
}

// A walker's block is asked for this many walkers early, so that it's in the cache by its turn.
const prefetch_distance = 10

// Moves to `next` the walkers whose rows all take the same step, which is most of them.
simd fn Index.step_whole(
  self,
  memory: Memory,
  edit walkers: List<Walker>,
  edit next: List<Walker>,
) {
  (bytes, starts) = (memory.bytes, @block_starts[..])
  var left = 0
  for at in 0..walkers.size {
    if walkers.get(at + prefetch_distance) is some(later) {
      block.prefetch(bytes, starts[later.row / block.rows], later.row % block.rows)
    }

    walker = walkers[at]
    number = walker.row / block.rows
    here = Block { bytes: bytes[starts[number]..] }
    if here.whole_run(walker.row % block.rows, walker.size, marks.most_per_mark - 1) is some(run) {
      next.push(@stepped(number, run, walker.tag))
    } else {
      walkers[left] = walker
      left += 1
    }
  }

  walkers.truncate(left)
}

// A string's first row is sampled, so no walk steps back over a separator.
inline fn Index.stepped(self, block_number: Int, run: Run, tag: u32) -> Walker fails Damage {
  if run.code == 0 or run.size < 1 { fail :inconsistent }
  to = @group_row(block_number, run.code) + run.rank
  Walker { row: u32(@checked(to, to + run.size, run.size).from), size: u32(run.size), tag }
}

// How many rows from some row on aren't sampled. If that's none, `value` is from the mark that's
// for this row, and `to_mark` rows on.
data SamplesAhead { unsampled: Int, to_mark: Int, value: u64 }

// It looks at no more than `limit` rows, and may stop sooner.
inline fn Index.samples_ahead(self, here: Block, row: Int, limit: Int) -> SamplesAhead
    fails Damage {
  mark = here.next_mark(row)
  to_mark = mark.row - row
  if not mark.is_found or to_mark >= limit + marks.most_per_mark - 1 {
    return SamplesAhead { unsampled: min(limit, to_mark), to_mark, value: 0 }
  }

  value = here.value_of(mark, @marks.bits)
  SamplesAhead { unsampled: (to_mark + 1 - marks.rows_of(value)).clamp(0, limit), to_mark, value }
}

// Returns the place that's some steps after a sample, which is some rows before its mark.
inline fn Index.place_of(self, value: u64, to_mark: Int, steps: Int) -> Place fails Damage {
  string = @marks.string_of(value)
  if string >= @strings { fail :inconsistent }
  shape = @shape(string)
  offset = @marks.periods_of(value, to_mark) * shape.period + steps
  if steps >= shape.period or offset >= shape.size { fail :inconsistent }
  Place { string: u32(string), offset: u16(offset) }
}

// Fails unless the row is sampled, as this place.
fn Reader.check_sample(edit self, row: Int, place: Place) {
  index = @index
  @fetch(row / block.rows)
  ahead = index.samples_ahead(@block(row / block.rows), row % block.rows, 1)
  if ahead.unsampled != 0 or index.place_of(ahead.value, ahead.to_mark, 0) != place {
    fail Damage.inconsistent
  }
}

// Some neighboring rows that come after the same code, and where the first steps back to. If the
// code is a separator's, the suffixes were whole strings, and that row means nothing.
data Step { rows: Rows, code: u8, to: Int }

spec fn Index.is_inside(self, step: Step) -> Bool {
  0 <= step.to and step.to + step.rows.to - step.rows.from <= @rows
}

spec fn Index.has_step(self, file: Memory, step: Step) -> Bool {
  every row in step.rows.from..step.rows.to {
    @code_before(file, row) == step.code
      and @row_before(file, row) == step.to + row - step.rows.from
  }
}

// Returns the step of as many as `limit` rows, from this one on.
inline fn Reader.step_back(edit self, row: Int, limit: Int) -> Step {
  proved require row >= 0 and limit >= 1
  claim identical(@index, old @index) and identical(@source, old @source)
  claim every file: Memory {
    if succeeds and holds(@source, file) and (old self).is_on(file) {
      @is_on(file) and @index.has_step(file, result)
    }
  }

  claim if succeeds {
    @index.is_inside(result) and (row >= @index.rows or result.rows.has(row))
  }

  @fetch(row / block.rows)
  run = @block(row / block.rows).run_at(row % block.rows, min(limit, @index.rows - row))
  to = @index.group_row(row / block.rows, run.code) + run.rank
  _ = @index.checked(to, to + run.size, run.size)
  Step { rows: Rows { from: row, to: row + run.size }, code: run.code, to }
}

// Returns a step that's for this row, and if it can be, for those on each side.
inline fn Reader.step_around(edit self, row: Int) -> Step {
  proved require row >= 0
  claim identical(@index, old @index) and identical(@source, old @source)
  claim every file: Memory {
    if succeeds and holds(@source, file) and (old self).is_on(file) {
      @is_on(file) and @index.has_step(file, result)
    }
  }

  claim if succeeds {
    @index.is_inside(result) and (row >= @index.rows or result.rows.has(row))
  }

  if row % block.rows > 0 {
    step = @step_back(row - 1, 3)
    if step.rows.has(row) { return step }
  }

  @step_back(row, 2)
}

// A walk from the string's end has the symbols from this offset on, and its saved steps are right.
spec fn Index.has_walked(
  self,
  file: Memory,
  string: Int,
  offset: Int,
  row: Int,
  steps: [Step],
  symbols: [u8],
) -> Bool {
  row == @row_back(file, string, symbols.size + 1 - offset)
    and (every step in steps { @has_step(file, step) })
    and every at in max(offset - 1, 0)..symbols.size {
      symbols[at] == @symbol_before(file, @row_back(file, string, symbols.size - 1 - at))
    }
}

// Returns a string without its separator, by stepping back from its end. It checks the string's
// samples as it passes them.
//
// A passage is mostly in the rows next to its repeat's, so the steps that were taken there save
// fetching its blocks again.
pub simd fn Reader.extract(edit self, string: Size) -> List<u8> {
  require string < @index.strings

  claim if succeeds {
    identical(@index, old @index) and identical(@source, old @source)
  }

  claim every file: Memory {
    if succeeds and holds(@source, file) and (old self).is_on(file) {
      @index.spells(file, string, result)
    }
  }

  shape = @index.shape(string)
  var symbols = List.filled(Int(shape.size) - 1, separator), row: Int = string
  var steps = List.filled(periods_to_twin * Int(shape.period), Step {
    rows: Rows { from: 0, to: 0 },
    code: 0,
    to: 0,
  })

  for offset in reverse 0..Int(shape.size) {
    invariant 0 <= row < @index.rows and symbols.size == shape.size - 1
    invariant every step in steps { @index.is_inside(step) }
    invariant every file: Memory {
      if holds(@source, file) and (old self).is_on(file) {
        @is_on(file) and @index.has_walked(file, string, offset, row, steps, symbols)
      }
    }

    // This follows from that, but callers in memory can only use a proof that doesn't ask about
    // reads.
    invariant if @source.in_memory() is some(memory) and (old self).is_on(memory) {
      @is_on(memory) and @index.has_walked(memory, string, offset, row, steps, symbols)
    }

    if offset % shape.period == 0 {
      @check_sample(row, Place { string: u32(string), offset: u16(offset) })
    }

    edit step = steps[offset % steps.size]
    if not step.rows.has(row) { step = @step_around(row) }
    if (step.code == 0) != (offset == 0) { fail Damage.inconsistent }
    if offset > 0 { symbols[offset - 1] = @index.alphabet.symbol(step.code) }
    row = step.to + (row - step.rows.from)
  }

  symbols
}

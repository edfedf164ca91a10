// Recovers many strings at once, far faster than one at a time.
//
// Every block is unpacked first, so that a step back is two lookups. Those miss the cache, so many
// strings are walked side by side, and wait for memory together.
part of fm_index

pub type Unpacked {
  pub readonly index: read Index,
  pub readonly memory: Memory,
  links: List<u16>,          // For each row, as Block.unpack gives them.
  targets: List<Targets>,    // For each block.
  sampled_rows: List<u32>,   // In order of string and offset.
  first_samples: List<Int>,  // Where each string's start in those.
}
  // The tables give each row the link that its block does.
  claim @index.are_unpacked(@memory, @links, @targets, @index.block_starts.size - 1)

// Where a slot's ranks lead, times 256, plus its symbol.
type Target = Int
type Targets = [Target; block.link_slots + 1]

const no_row = u32.max_value()

pub fn Index.unpack(self, memory: Memory) -> Unpacked {
  claim if succeeds { identical(result.index, self) and result.memory == memory }

  ((sampled_rows, first_samples), (links, targets)) =
    parallel.both_complete(() => @unpack_samples(memory), () => @unpack_links(memory))

  Unpacked { index: self, memory, links, targets, sampled_rows, first_samples }
}

fn Index.block_in(self, memory: Memory, number: Int) -> Block {
  (at, size) = @piece_of(number)
  Block { bytes: memory.bytes[at..at + size] }
}

fn Index.unpack_links(self, memory: Memory) -> (List<u16>, List<Targets>) {
  claim if succeeds {
    @are_unpacked(memory, result.0, result.1, @block_starts.size - 1)
  }

  blocks = @block_starts.size - 1
  var links = List.filled(blocks * block.rows, u16(0))
  var targets = List.filled(blocks, [Target(0); block.link_slots + 1])

  // A pass notes its failure, since a proof can't follow passes that fail.
  var is_sound = List.filled(blocks, true)
  parallel.each_index(blocks, number => {
    invariant every row in 0..number * block.rows {
      not is_sound[row / block.rows]
        or @is_unpacked(memory, row, links[row], targets[row / block.rows])
    }

    {
      targets[number] = @unpack_block(memory, number, edit links.chunk(number, block.rows))
    } catch Damage(_) {
      is_sound[number] = false
    }
  })

  if is_sound.has(false) { fail Damage.inconsistent }
  (links, targets)
}

fn Index.unpack_block(self, memory: Memory, number: Size, edit links: [u16]) -> Targets {
  claim if succeeds {
    every row, link in links {
      @is_unpacked(memory, number * block.rows + row, link, result)
    }
  }

  here = @block_in(memory, number)
  var targets = [Target(0); block.link_slots + 1]
  for slot, (code, base) in here.named_slots() {
    targets[slot] = 256 * (@group_row(number, code) + base) + @alphabet.symbol(code)
  }

  here.unpack(edit links)
  targets
}

// Each place that should be sampled has to be, just once.
fn Index.unpack_samples(self, memory: Memory) -> (List<u32>, List<Int>) {
  var first_samples: List<Int> = [0]
  for string in 0..@strings {
    shape = @shape(string)
    first_samples.push(first_samples[string] + Int(shape.size).ceil_div(shape.period))
  }

  if first_samples[@strings] > @rows { fail Damage.inconsistent }
  var sampled_rows = List.filled(first_samples[@strings], no_row)
  for number in 0..@block_starts.size - 1 {
    @block_in(memory, number).each_mark(@marks.bits, (row, value) => {
      string = @marks.string_of(value)
      if string >= @strings or marks.rows_of(value) > row % block.rows_per_mark_list + 1 {
        fail Damage.inconsistent
      }

      edit rows = sampled_rows[first_samples[string]..first_samples[string + 1]]
      for before in 0..marks.rows_of(value) {
        edit sampled = rows.get(@marks.periods_of(value, before)) else fail Damage.inconsistent
        if sampled != no_row { fail Damage.inconsistent }
        sampled = u32(number * block.rows + row - before)
      }
    })
  }

  if sampled_rows.has(no_row) { fail Damage.inconsistent }
  (sampled_rows, first_samples)
}

const side_by_side = 64

// Returns some strings as Reader.extract would, and makes the same checks.
pub fn Unpacked.extract(self, from: Size, to: Size) -> List<List<u8>> {
  require from <= to <= @index.strings

  claim if succeeds { result.size == to - from }
  claim if succeeds {
    every at, symbols in result { @index.spells(@memory, from + at, symbols) }
  }

  var strings = List.filled_by(to - from, _ => List<u8>())
  numbers = List.filled_by(to - from, at => from + at)
  by_shape = numbers.group_by(number => @index.shape(number))
  for shape, alike in by_shape {
    invariant every at, symbols in strings {
      _rest.has(@index.shape(from + at)) or @index.spells(@memory, from + at, symbols)
    }

    prove every number in alike { from <= number < to and @index.shape(number) == shape }
    prove every at in 0..to - from { @index.shape(from + at) != shape or alike.has(from + at) } by {
      prove numbers[at] == from + at
    }

    @extract_alike(alike, shape, from, edit strings)
  }

  strings
}

// Recovers some strings that have one shape. The first of `strings` is number `from`.
fn Unpacked.extract_alike(
  self,
  numbers: [Int],
  shape: Shape,
  from: Size,
  edit strings: [List<u8>],
) {
  proved require every number in numbers {
    0 <= number < @index.strings and @index.shape(number) == shape
  }

  claim if succeeds { @are_recovered(strings, old strings, from, numbers) }

  together = side_by_side.ceil_div(Int(shape.size).ceil_div(shape.period))
  var done = 0
  while done < numbers.size {
    some_numbers = numbers[done..].first_items(together)
    symbols = @walk(some_numbers, shape)
    for at, number in some_numbers {
      invariant @are_recovered(strings, old strings, from, numbers[..done + at])

      string = symbols.chunk(at, shape.size)
      if string.find_last(separator) != 0 { fail Damage.inconsistent }
      proof @walk_spells(symbols, some_numbers, shape.size, at)
      strings[number - from] = copy string[1..]
    }

    done += some_numbers.size
  }
}

// A walk over one period, which has to end at the row `goal`. `at` is where the period's symbols
// start in the output.
data Lane { row: Int, at: u32, goal: u32 }

// Returns the symbol before each offset, for each of these strings in turn.
//
// Each period is walked separately, from the next one's sample or the string's end, and has to
// arrive at its own sample. A passage and its repeats then wait for the same part of memory.
fn Unpacked.walk(self, strings: [Int], shape: Shape) -> List<u8> {
  claim if succeeds { @is_walk(result, strings, shape.size) }

  (size, period) = (Int(shape.size), Int(shape.period))
  last = (size - 1) / period
  var symbols = List.filled(strings.size * size, separator)
  var lanes = @whole_periods(strings, shape, last)
  ends = List.filled_by(strings.size, at => {
    Lane { row: strings[at], at: u32(at * size + last * period), goal: @sample(strings[at], last) }
  })

  // A string's last period may be short, so its lane joins in late, at the last offset.
  last_offset = size - 1 - last * period
  spec whole = lanes
  if last > 0 { @step_lanes(edit lanes, period, last_offset, edit symbols) }

  spec (begun, halfway) = (symbols, lanes)
  lanes.extend(ends)
  @step_lanes(edit lanes, last_offset, 0, edit symbols)
  if lanes.any(lane => lane.row != lane.goal) { fail Damage.inconsistent }
  proof @lanes_join_up(strings, shape, last, whole, halfway, ends, lanes)
  proof @writes_are_right(symbols, begun, halfway + ends, strings, size, last_offset, 0)

  // One more step from each string's start gives the separator that should be before it.
  var starts = List.filled_by(strings.size, at => {
    Lane { row: @sample(strings[at], 0), at: u32(at * size), goal: no_row }
  })

  prove every at, lane in starts { @is_on_track(lane, strings, size, 0, -1) } by {
    @lane_is_on_track(lane, strings, size, at, 0, 0, -1)
  }

  @step_lanes(edit starts, 0, -1, edit symbols)
  symbols
}

// Returns a lane for each of the strings' first periods.
fn Unpacked.whole_periods(self, strings: [Int], shape: Shape, periods: Size) -> List<Lane> {
  claim @are_periods(result, strings, shape, periods, strings.size, 0)

  var lanes = List<Lane>()
  for at, string in strings {
    for number in 0..periods {
      invariant @are_periods(lanes, strings, shape, periods, at, number)

      lanes.push(Lane {
        row: @sample(string, number + 1),
        at: u32(at * shape.size + number * shape.period),
        goal: @sample(string, number),
      })
    }
  }

  lanes
}

// Returns the row that's marked as the start of one of a string's periods.
inline fn Unpacked.sample(self, string: Int, period: Int) -> u32 {
  claim result == @marked_row(string, period)

  @sampled_rows[@first_samples[string] + period]
}

// Takes the lanes from one offset in their periods back to another.
simd fn Unpacked.step_lanes(self, edit lanes: [Lane], from: Int, to: Int, edit symbols: [u8]) {
  proved require from >= to
  claim if succeeds { @have_moved(lanes, old lanes, from - to) }
  claim if succeeds { @have_written(symbols, old symbols, old lanes, from, to) }

  (links, targets) = (@links[..@index.rows], @targets[..])
  for offset in reverse to + 1..from + 1 {
    spec earlier = lanes
    for at, edit lane in lanes {
      invariant lanes.size == earlier.size and every each in 0..lanes.size {
        @has_moved(lanes[each], (old lanes)[each], from - offset + Int(each < at))
      }

      // Lanes needn't be kept apart: it's enough that each symbol came from one of them.
      invariant @have_written(symbols, old symbols, old lanes, from, to)

      link = links.get(lane.row) else fail Damage.inconsistent
      slot = link / block.rows
      target = if slot < block.link_slots {
        targets[lane.row / block.rows][slot]
      } else {
        @look_up(lane.row)
      }

      lane.row = (target >> 8) + link % block.rows
      symbols[offset + lane.at] = u8(target & 0xff)
      links.prefetch(lane.row)
    }
  }
}

// Returns the target for a row whose slot has none.
fn Unpacked.look_up(self, row: Size) -> Target {
  claim if succeeds and row < @index.rows { @index.leads_to(@memory, row, result, 0) }

  var reader = @index.reader(@memory)
  step = reader.step_back(row, 1)
  256 * step.to + @index.alphabet.symbol(step.code)
}

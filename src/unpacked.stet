// Recovers many strings at once, far faster than one at a time.
//
// Every block is unpacked first, so that a step back is two lookups. Those miss the cache, so many
// strings are walked side by side, and wait for memory together.
part of fm_index

pub type Unpacked {
  index: read Index,
  memory: Memory,
  steps: List<u16>,          // For each row, as Block.unpack gives them.
  targets: List<Targets>,    // For each block.
  sampled_rows: List<u32>,   // In order of string and offset.
  first_samples: List<Int>,  // Where each string's start in those.
}

// Where a slot's ranks lead, times 256, plus its symbol.
type Target = Int
type Targets = [Target; block.step_slots + 1]

const no_row = u32.max_value()

pub fn Index.unpack(self, memory: Memory) -> Unpacked {
  ((sampled_rows, first_samples), (steps, targets)) =
    parallel.both_complete(() => @unpack_samples(memory), () => @unpack_steps(memory))

  Unpacked { index: self, memory, steps, targets, sampled_rows, first_samples }
}

fn Index.block_in(self, memory: Memory, number: Int) -> Block {
  (at, size) = @piece_of(number)
  Block { bytes: memory.bytes[at..at + size] }
}

fn Index.unpack_steps(self, memory: Memory) -> (List<u16>, List<Targets>) {
  blocks = @block_starts.size - 1
  var steps = List.filled(blocks * block.rows, u16(0))
  var targets = List.filled(blocks, [Target(0); block.step_slots + 1])
  parallel.each_index(blocks, number => {
    edit slots = targets[number]
    here = @block_in(memory, number)
    here.each_step_slot((slot, code, base) => {
      slots[slot] = 256 * (@group_row(number, code) + base) + @alphabet.symbol(code)
    })

    here.unpack(edit steps.chunk(number, block.rows))
  })

  (steps, targets)
}

// Each place that should be sampled has to be, just once.
fn Index.unpack_samples(self, memory: Memory) -> (List<u32>, List<Int>) {
  var first_samples: List<Int> = [0]
  for string in 0..@strings {
    shape = @shape(string)
    first_samples.push(first_samples[string] + Int(shape.size).ceil_div(shape.period))
  }

  if first_samples[@strings] > @rows { fail Damage.inconsistent }
  var sampled_rows = List.filled(first_samples[@strings], no_row)
  for number in 0..@block_starts.size - 1 {
    @block_in(memory, number).each_mark(@marks.bits, (row, value) => {
      string = @marks.string_of(value)
      if string >= @strings or marks.rows_of(value) > row % block.rows_per_mark_list + 1 {
        fail Damage.inconsistent
      }

      edit rows = sampled_rows[first_samples[string]..first_samples[string + 1]]
      for before in 0..marks.rows_of(value) {
        edit sampled = rows.get(@marks.periods_of(value, before)) else fail Damage.inconsistent
        if sampled != no_row { fail Damage.inconsistent }
        sampled = u32(number * block.rows + row - before)
      }
    })
  }

  if sampled_rows.has(no_row) { fail Damage.inconsistent }
  (sampled_rows, first_samples)
}

const side_by_side = 64

// Returns some strings as Reader.extract would, and makes the same checks.
pub fn Unpacked.extract(self, from: Size, to: Size) -> List<List<u8>> {
  require from <= to <= @index.strings

  var strings = List.filled_by(to - from, _ => List<u8>())
  numbers = List.filled_by(to - from, at => from + at)
  for shape, alike in numbers.group_by(number => @index.shape(number)) {
    for some_numbers in alike.chunks(
      side_by_side.ceil_div(Int(shape.size).ceil_div(shape.period))
    ) {
      symbols = @walk(some_numbers, shape)
      for at, number in some_numbers {
        string = symbols.chunk(at, shape.size)
        if string.find_last(separator) != 0 { fail Damage.inconsistent }
        strings[number - from] = copy string[1..]
      }
    }
  }

  strings
}

// A walk over one period. `at` is where the period's symbols start in the output.
data Lane { row: Int, at: Size }

// Returns the symbol before each offset, for each of these strings in turn.
//
// Each period is walked separately, from the next one's sample or the string's end, and has to
// arrive at its own sample. A passage and its repeats then wait for the same part of memory.
fn Unpacked.walk(self, strings: [Int], shape: Shape) -> List<u8> {
  (size, period) = (Int(shape.size), Int(shape.period))
  last = (size - 1) / period
  var symbols = List.filled(strings.size * size, separator)
  var lanes = List<Lane>(), ends = List<Lane>(), arrivals = List<u32>()
  for at, string in strings {
    samples = @sampled_rows[@first_samples[string]..@first_samples[string + 1]]
    for number in 0..last {
      lanes.push(Lane { row: samples[number + 1], at: at * size + number * period })
    }

    ends.push(Lane { row: string, at: at * size + last * period })
    arrivals.extend(samples[..last])
  }

  for string in strings { arrivals.push(@sampled_rows[@first_samples[string] + last]) }

  // A string's last period may be short, so its lane joins in late, at the last offset.
  last_offset = size - 1 - last * period
  if last > 0 { @step_lanes(edit lanes, period, last_offset, edit symbols) }
  lanes.append(ends)
  @step_lanes(edit lanes, last_offset, 0, edit symbols)
  if any at in 0..lanes.size { lanes[at].row != arrivals[at] } { fail Damage.inconsistent }

  // One more step from each string's start gives the separator that should be before it.
  var starts = List.filled_by(strings.size, at => {
    Lane { row: @sampled_rows[@first_samples[strings[at]]], at: at * size }
  })

  @step_lanes(edit starts, 0, -1, edit symbols)
  symbols
}

// Takes the lanes from one offset in their periods back to another.
simd fn Unpacked.step_lanes(self, edit lanes: [Lane], from: Int, to: Int, edit symbols: [u8]) {
  (steps, targets) = (@steps[..@index.rows], @targets[..])
  for offset in reverse to + 1..=from {
    edit written = symbols[offset..]
    for edit lane in lanes {
      step = steps.get(lane.row) else fail Damage.inconsistent
      slot = step / block.rows
      target = if slot < block.step_slots {
        targets[lane.row / block.rows][slot]
      } else {
        @look_up(lane.row)
      }

      lane.row = (target >> 8) + step % block.rows
      written[lane.at] = u8(target & 0xff)
      steps.prefetch(lane.row)
    }
  }
}

// Returns the target for a row whose slot has none.
fn Unpacked.look_up(self, row: Size) -> Target {
  var reader = @index.reader(@memory)
  step = reader.step_back(row, 1)
  256 * step.to + @index.alphabet.symbol(step.code)
}

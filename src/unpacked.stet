// Recovers many strings at once, far faster than one at a time.
//
// Every block is unpacked first, so that a step back is two lookups. Those miss the cache, so many
// strings are walked side by side, and wait for memory together.
part of fm_index

// Where a slot's ranks lead, and its code.
data Target { row: Int, code: u8 }

pub type Unpacked {
  index: read Index,
  memory: Memory,
  steps: List<u16>,                               // For each row, as Block.unpack gives them.
  targets: List<[Target; block.step_slots + 1]>,  // For each block.
}

pub fn Index.unpack(self, memory: Memory) -> Unpacked {
  blocks = @block_starts.size - 1
  var steps = List.filled(blocks * block.rows, u16(0))
  var targets = List.filled(blocks, [Target { row: 0, code: 0 }; block.step_slots + 1])
  parallel.each_index(blocks, number => {
    (at, size) = @piece_of(number)
    here = Block { bytes: memory.bytes[at..at + size] }
    edit slots = targets[number]
    here.unpack(edit steps.chunk(number, block.rows), (slot, code, base) => {
      slots[slot] = Target { row: @group_row(number, code) + base, code }
    })
  })

  Unpacked { index: self, memory, steps, targets }
}

const side_by_side = 32

// Returns some strings as Reader.extract would, and makes the same checks.
pub fn Unpacked.extract(self, from: Size, to: Size) -> List<List<u8>> {
  require from <= to <= @index.strings

  var strings = List.filled_by(to - from, _ => List<u8>())
  numbers = List.filled_by(to - from, at => from + at)
  for shape, alike in numbers.group_by(number => @index.shape(number)) {
    for some_numbers in alike.chunks(alike.size.ceil_div(alike.size.ceil_div(side_by_side))) {
      symbols = @walk(some_numbers, shape)
      for lane, number in some_numbers {
        strings[number - from] = copy symbols.chunk(lane, shape.size)[1..]
      }
    }
  }

  strings
}

// Returns the symbol before each offset, for each of these strings in turn.
simd fn Unpacked.walk(self, strings: [Int], shape: Shape) -> List<u8> {
  require strings.size <= side_by_side

  (steps, targets, size) = (@steps[..@index.rows], @targets[..], Int(shape.size))
  var reader = @index.reader(@memory), rows = copy strings
  var codes = List.filled(strings.size * size, u8(0))
  for offset in reverse 0..size {
    if offset % shape.period == 0 {
      for lane, row in rows {
        if row < 0 or row >= steps.size { fail Damage.inconsistent }
        reader.check_sample(row, Place { string: u32(strings[lane]), offset: u16(offset) })
      }
    }

    var at = offset
    for edit row in rows {
      step = steps.get(row) else fail Damage.inconsistent
      slot = step / block.rows
      if slot < block.step_slots {
        target = targets[row / block.rows][slot]
        (codes[at], row) = (target.code, target.row + step % block.rows)
      } else {
        (codes[at], row) = reader.step_back(row)
      }

      steps.prefetch(row)
      at += size
    }
  }

  // Each string has a separator before it, and none inside.
  if codes.count(code => code == 0) != strings.size { fail Damage.inconsistent }
  if any lane in 0..strings.size { codes[lane * size] != 0 } { fail Damage.inconsistent }
  alphabet = @index.alphabet
  for edit code in codes { code = alphabet.symbol(code) }
  codes
}

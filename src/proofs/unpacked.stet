// Why walking many periods side by side spells what stepping back from each string's end does.
part of fm_index

spec fn Index.leads_to(self, file: Memory, row: Int, target: Int, rank: Int) -> Bool {
  (target >> 8) + rank == @row_before(file, row) and target & 0xff == @symbol_before(file, row)
}

spec fn Index.is_unpacked(self, file: Memory, row: Int, link: u16, targets: Targets) -> Bool {
  slot = link / block.rows
  if slot < block.link_slots {
    @leads_to(file, row, targets[slot], link % block.rows)
  } else {
    link % block.rows == 0
  }
}

spec fn Index.are_unpacked(
  self,
  file: Memory,
  links: [u16],
  targets: [Targets],
  blocks: Int,
) -> Bool {
  blocks <= targets.size
    and links.size == targets.size * block.rows
    and every row in 0..blocks * block.rows {
      @is_unpacked(file, row, links[row], targets[row / block.rows])
    }
}

spec fn Unpacked.back(self, row: Int, steps: Int) -> Int { @index.row_back(@memory, row, steps) }

proof fn Unpacked.steps_add_up(self, row: Int, first: Int, second: Int) {
  require first >= 0, second >= 0

  claim @back(@back(row, first), second) == @back(row, first + second)

  if second > 0 { @steps_add_up(row, first, second - 1) }
}

spec fn Unpacked.has_moved(self, lane: Lane, earlier: Lane, steps: Int) -> Bool {
  lane.at == earlier.at and lane.goal == earlier.goal and lane.row == @back(earlier.row, steps)
}

spec fn Unpacked.have_moved(self, lanes: [Lane], earlier: [Lane], steps: Int) -> Bool {
  lanes.size == earlier.size and every at, lane in lanes { @has_moved(lane, earlier[at], steps) }
}

// The lane came to this symbol at this place in the output, on its way from one offset to another.
spec fn Unpacked.is_written(self, symbol: u8, place: Int, lane: Lane, from: Int, to: Int) -> Bool {
  to < place - lane.at <= from
    and symbol == @index.symbol_before(@memory, @back(lane.row, from + lane.at - place))
}

spec fn Unpacked.have_written(
  self,
  symbols: [u8],
  earlier: [u8],
  lanes: [Lane],
  from: Int,
  to: Int,
) -> Bool {
  symbols.size == earlier.size and every place, symbol in symbols {
    symbol == earlier[place] or any lane in lanes { @is_written(symbol, place, lane, from, to) }
  }
}

// The row that stepping back from a string's end gives for a place in the output.
spec fn Unpacked.row_for(self, strings: [Int], size: Int, place: Int) -> Int {
  opaque

  if size < 1 { return 0 }
  @back(strings.get(place / size) else 0, size - 1 - place % size)
}

// Each symbol is right, unless it's still a separator.
spec fn Unpacked.is_walk(self, symbols: [u8], strings: [Int], size: Int) -> Bool {
  every place, symbol in symbols {
    symbol == separator or symbol == @index.symbol_before(@memory, @row_for(strings, size, place))
  }
}

spec fn Unpacked.is_on_track(
  self,
  lane: Lane,
  strings: [Int],
  size: Int,
  from: Int,
  to: Int,
) -> Bool {
  every place in lane.at + to + 1..lane.at + from + 1 {
    @back(lane.row, from + lane.at - place) == @row_for(strings, size, place)
  }
}

proof fn Unpacked.lane_is_on_track(
  self,
  lane: Lane,
  strings: [Int],
  size: Int,
  at: Int,
  start: Int,
  from: Int,
  to: Int,
) {
  require 0 <= at < strings.size,
    lane.at == at * size + start,
    0 <= start + to + 1,
    start + from < size
  require lane.row == @back(strings[at], size - 1 - start - from)

  claim @is_on_track(lane, strings, size, from, to)

  prove every place in lane.at + to + 1..lane.at + from + 1 {
    @back(lane.row, from + lane.at - place) == @row_for(strings, size, place)
  } by {
    @steps_add_up(strings[at], size - 1 - start - from, from + lane.at - place)
  }
}

proof fn Unpacked.writes_are_right(
  self,
  symbols: [u8],
  earlier: [u8],
  lanes: [Lane],
  strings: [Int],
  size: Int,
  from: Int,
  to: Int,
) {
  require @is_walk(earlier, strings, size), @have_written(symbols, earlier, lanes, from, to)
  require every lane in lanes { @is_on_track(lane, strings, size, from, to) }

  claim @is_walk(symbols, strings, size)
}

spec fn Unpacked.marked_row(self, string: Int, period: Int) -> Int {
  opaque

  @sampled_rows.get((@first_samples.get(string) else 0) + period) else 0
}

spec fn Unpacked.is_period(
  self,
  lane: Lane,
  strings: [Int],
  shape: Shape,
  at: Int,
  number: Int,
) -> Bool {
  0 <= at < strings.size
    and lane.at == at * shape.size + number * shape.period
    and lane.row == @marked_row(strings[at], number + 1)
    and lane.goal == @marked_row(strings[at], number)
}

// There's a lane for each period before this one of this string, and for no other.
spec fn Unpacked.are_periods(
  self,
  lanes: [Lane],
  strings: [Int],
  shape: Shape,
  periods: Int,
  next_at: Int,
  next_number: Int,
) -> Bool {
  (every lane in lanes {
    any at in 0..strings.size {
      any number in 0..periods { @is_period(lane, strings, shape, at, number) }
    }
  })
    and every at in 0..strings.size {
      every number in 0..periods {
        (at, number) >= (next_at, next_number)
          or any lane in lanes { @is_period(lane, strings, shape, at, number) }
      }
    }
}

// If each period leads to the sample before it, then every sample is where it says it is.
proof fn Unpacked.sample_is_right(self, string: Int, shape: Shape, last: Int, number: Int) {
  require 0 <= number <= last, last * shape.period < shape.size
  require @marked_row(string, last) == @back(string, shape.size - 1 - last * shape.period)
  require every each in 0..last {
    @back(@marked_row(string, each + 1), shape.period) == @marked_row(string, each)
  }

  decreases last - number

  claim 0 <= number * shape.period <= last * shape.period
  claim @marked_row(string, number) == @back(string, shape.size - 1 - number * shape.period)

  if number < last {
    @sample_is_right(string, shape, last, number + 1)
    @steps_add_up(string, shape.size - 1 - (number + 1) * shape.period, shape.period)
  }
}

// The whole periods' lanes went `halfway` alone, and then all the lanes arrived at their goals.
proof fn Unpacked.lanes_join_up(
  self,
  strings: [Int],
  shape: Shape,
  last: Int,
  whole: [Lane],
  halfway: [Lane],
  ends: [Lane],
  arrived: [Lane],
) {
  require last >= 0, 0 <= shape.size - 1 - last * shape.period < shape.period
  require @are_periods(whole, strings, shape, last, strings.size, 0), ends.size == strings.size
  require every at, lane in ends {
    lane.row == strings[at]
      and lane.at == at * shape.size + last * shape.period
      and lane.goal == @marked_row(strings[at], last)
  }

  require @have_moved(halfway, whole, shape.period - (shape.size - 1 - last * shape.period))
  require @have_moved(arrived, halfway + ends, shape.size - 1 - last * shape.period)
  require every lane in arrived { lane.row == lane.goal }

  claim every lane in whole {
    @is_on_track(lane, strings, shape.size, shape.period, shape.size - 1 - last * shape.period)
  }

  claim every lane in halfway + ends {
    @is_on_track(lane, strings, shape.size, shape.size - 1 - last * shape.period, 0)
  }

  claim every string in strings { @marked_row(string, 0) == @back(string, shape.size - 1) }

  (size, period) = (Int(shape.size), Int(shape.period))
  last_offset = size - 1 - last * period
  prove every each, lane in whole { @back(lane.row, period) == lane.goal } by {
    @steps_add_up(lane.row, period - last_offset, last_offset)
    prove @has_moved(arrived[each], halfway[each], last_offset)
  }

  prove every at, string in strings { @marked_row(string, last) == @back(string, last_offset) } by {
    prove @has_moved(arrived[halfway.size + at], ends[at], last_offset)
  }

  prove every string in strings { @marked_row(string, 0) == @back(string, size - 1) } by {
    @sample_is_right(string, shape, last, 0)
  }

  prove every each, lane in whole {
    every at in 0..strings.size {
      every number in 0..last {
        if @is_period(lane, strings, shape, at, number) {
          @is_on_track(lane, strings, size, period, last_offset)
            and @is_on_track(halfway[each], strings, size, last_offset, 0)
        }
      }
    }
  } by {
    @sample_is_right(strings[at], shape, last, number + 1)
    @lane_is_on_track(lane, strings, size, at, number * period, period, last_offset)
    @steps_add_up(strings[at], size - 1 - (number + 1) * period, period - last_offset)
    @lane_is_on_track(halfway[each], strings, size, at, number * period, last_offset, 0)
  }
}

// No separator is left in a string that's accepted, so all its symbols are right.
proof fn Unpacked.walk_spells(self, symbols: [u8], strings: [Int], size: Int, at: Int) {
  require @is_walk(symbols, strings, size),
    0 <= at < strings.size,
    size >= 1,
    0 <= at * size,
    at * size + size <= symbols.size
  require every place in at * size + 1..at * size + size { symbols[place] != separator }

  claim every offset, symbol in symbols[at * size + 1..at * size + size] {
    symbol == @index.symbol_before(@memory, @back(strings[at], size - 2 - offset))
  }
}

// These strings have been recovered, and any other has been too, or is as it was.
spec fn Unpacked.are_recovered(
  self,
  strings: [List<u8>],
  earlier: [List<u8>],
  from: Size,
  numbers: [Int],
) -> Bool {
  strings.size == earlier.size and every at, symbols in strings {
    @index.spells(@memory, from + at, symbols)
      or (symbols == earlier[at] and not numbers.has(from + at))
  }
}

// Packs sampled rows into a block's marks.
//
// A tune comes back to the same phrase, so its samples tend to be neighbors. Up to four neighbors
// from one string share a mark, which is on the last of their rows. From the lowest bit, its value
// has how many more than one there are, the string, and each one's offset in periods, last first.
import ./block { Mark }
import ./strings { Shape }
import ./suffixes { Sample }

pub const most_per_mark = 4
const count_bits = 2

type Width = Int where 0 <= it <= 32

pub type MarkLayout {
  string_bits: Width,
  offset_bits: Width,
  per_mark: Size,
  pub readonly bits: Int,
}

pub fn MarkLayout.of(strings: Size, shapes: [Shape]) -> MarkLayout {
  string_bits = u32(strings).bit_width()
  offset_bits = u32(shapes.map(shape => (shape.size - 1) / shape.period).max() else 0).bit_width()
  room = block.most_value_bits - count_bits - string_bits
  per_mark = min(most_per_mark, room / max(offset_bits, 1))
  bits = count_bits + string_bits + per_mark * offset_bits
  MarkLayout { string_bits, offset_bits, per_mark, bits }
}

// The samples are one block's, in order of row.
pub fn MarkLayout.marks_for(self, samples: [Sample], shapes: [Shape]) -> List<Mark> {
  var marks = List<Mark>(), from = 0
  while from < samples.size {
    first = samples[from]
    period = shapes[first.place.string].period
    var offsets = u64(first.place.offset / period), count = 1
    while count < @per_mark
        and samples.get(from + count) is some(next)
        and joins(next, first, count) {
      offsets = (offsets << @offset_bits) | u64(next.place.offset / period)
      count += 1
    }

    marks.push(Mark {
      row: u16((first.row + count - 1) % block.rows),
      value: (((offsets << @string_bits) | first.place.string) << count_bits) | u64(count - 1),
    })

    from += count
  }

  marks
}

// A row only looks for its mark in its own list.
fn joins(next: Sample, first: Sample, count: Int) -> Bool {
  next.row == first.row + count
    and next.place.string == first.place.string
    and next.row % block.rows_per_mark_list != 0
}

// Returns how many rows a mark's value is for.
pub inline fn rows_of(value: u64) -> Int { Int(value & ((1 << count_bits) - 1)) + 1 }

pub inline fn MarkLayout.string_of(self, value: u64) -> Int {
  Int((value >> count_bits) & ((u64(1) << @string_bits) - 1))
}

// Returns the offset, in periods, of the row that's this far before the mark.
pub inline fn MarkLayout.periods_of(self, value: u64, before: Int) -> Int {
  require 0 <= before < most_per_mark

  offsets = value >> (count_bits + @string_bits)
  Int((offsets >> (before * @offset_bits)) & ((u64(1) << @offset_bits) - 1))
}

test "neighbors from one string share a mark, up to four, and not across a list's edge" {
  shapes = List.filled(2, Shape { size: 100, period: 10 })
  layout = MarkLayout.of(2, shapes)
  samples = [(3, 0), (4, 0), (5, 0), (6, 0), (7, 0), (8, 1), (10, 1), (255, 1), (256, 1)].map(
    pair => {
      Sample {
        row: u32(pair.0),
        place: strings.Place { string: u32(pair.1), offset: u16(pair.0 % 10 * 10) },
      }
    }
  )

  marks = layout.marks_for(samples, shapes)
  expect marks.map(mark => (Int(mark.row), rows_of(mark.value), layout.string_of(mark.value)))
    == [(6, 4, 0), (7, 1, 0), (8, 1, 1), (10, 1, 1), (255, 1, 1), (256, 1, 1)]
  expect List.filled_by(4, before => layout.periods_of(marks[0].value, before)) == [6, 5, 4, 3]
}

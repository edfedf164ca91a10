// An FM-index of many short strings. It finds where a phrase occurs, and gives any string back,
// without keeping the strings themselves.
//
// Each *row* stands for one suffix, in sorted order. The column has the symbol that comes before
// each row's suffix, and ranks in it lead from a suffix to the one that's a symbol longer.
// Separators sort first and in the text's order, so row n is the end of string n.
//
// This file writes an index and opens it. Only a small directory is read then, and the blocks stay
// in their source until a walk comes to them. The directory has:
//
// - the count of rows, the alphabet's shift and its size
// - how many bits number a shape, a size and a period for each such number, and each string's
//   number
// - for each group of blocks and each code, the row that its first occurrence leads to, in 4 bytes
// - each block's size
//
// Numbers are varints unless that says otherwise.
part walks, unpacked, index_model, proofs/unpacked

import cursor { Cursor }
import leb128
import parallel
import cursor/low_bits
import ./block { Block, Run }
import ./damage { Damage }
import ./marks { MarkLayout }
import ./source { Buffer, Memory, Source, holds }
import ./strings { Alphabet, Length, Place, Shape, separator }
import ./suffix_keys { periods_to_twin }
import ./suffixes { Sorted }

const rows_per_group = block.rows * block.per_group

// There are never more shapes than strings.
const most_shape_bits = 32

pub type Index {
  pub readonly strings: Size,
  pub readonly longest: Size,  // No string is longer, with its separator.
  rows: Size,
  alphabet: Alphabet,
  shapes: List<Shape>,
  shape_numbers: List<u8>,
  shape_bits: Int,
  marks: MarkLayout,
  group_rows: List<u32>,
  block_starts: List<Int>,  // In the source, and then where the last block ends.
}
  // Every string has a shape, and none is longer than the longest.
  claim 0 <= @shape_bits <= most_shape_bits and @shapes.size == 1 << @shape_bits
  claim @shape_numbers.size == (@strings * @shape_bits).ceil_div(8)
  claim every shape in @shapes { shape.size <= @longest }
  // Each string has at least its separator's row.
  claim @strings <= @rows
  // Every row has a block, with room for its first level, and a base for each code.
  claim @block_starts.size == @rows.ceil_div(block.rows) + 1
  claim every at in 1..@block_starts.size {
    @block_starts[at - 1] + block.min_size <= @block_starts[at]
  }
  claim @group_rows.size == @alphabet.size * @rows.ceil_div(rows_per_group)

// Some blocks as they're saved, and how often each code occurs in them.
data Group { bytes: List<u8>, block_sizes: List<Int>, counts: List<Int> }

// Adds the index's part of the directory, and returns its blocks in pieces. The reader has to know
// how many strings there are.
pub fn write(shapes: [Shape], sorted: Sorted, edit directory: List<u8>) -> List<List<u8>> {
  for number in [sorted.column.size, Int(sorted.alphabet.shift), sorted.alphabet.size] {
    leb128.put(edit directory, u64(number))
  }

  layout = MarkLayout.of(shapes.size, write_shapes(shapes, edit directory))
  var groups = parallel.filled_by(sorted.column.size.ceil_div(rows_per_group), group => {
    write_group(group * rows_per_group, shapes, sorted, layout)
  })

  var next_rows = List<Int>(), rows = 0
  for code in 0..sorted.alphabet.size {
    next_rows.push(rows)
    rows += groups.sum(group => group.counts[code])
  }

  for group in groups {
    for code, count in group.counts {
      directory.put_le32(u32(next_rows[code]))
      next_rows[code] += count
    }
  }

  for group in groups {
    for size in group.block_sizes { leb128.put(edit directory, u64(size)) }
  }

  var pieces = List<List<u8>>()
  for group in take groups { pieces.push(take group.bytes) }
  pieces.push(List.filled(block.slack, u8(0)))
  pieces
}

// Returns the distinct shapes. The last is written again for any numbers that are left over.
fn write_shapes(shapes: [Shape], edit directory: List<u8>) -> List<Shape> {
  var numbers = Map<Shape, Int>()
  by_string = shapes.map(shape => {
    next_number = numbers.size
    numbers.get_or_insert(shape, next_number)
  })

  distinct = numbers.keys()
  bits = u64(max(distinct.size - 1, 0)).bit_width()
  leb128.put(edit directory, u64(bits))
  for number in 0..1 << bits {
    shape = distinct.get(min(number, distinct.size - 1)) else Shape { size: 1, period: 1 }
    leb128.put(edit directory, shape.size)
    leb128.put(edit directory, shape.period)
  }

  var packed = low_bits.Writer.new()
  for number in by_string { packed.put(number, bits) }
  directory.append(packed.finish())
  distinct
}

fn write_group(first_row: Int, shapes: [Shape], sorted: Sorted, layout: MarkLayout) -> Group {
  var group = Group { bytes: [], block_sizes: [], counts: List.filled(sorted.alphabet.size, 0) }
  in_group = sorted.samples_in(first_row, first_row + rows_per_group)
  var samples = in_group[..]
  for start in first_row..min(first_row + rows_per_group, sorted.column.size) by block.rows {
    inside =
      samples.first_items(block.rows).partition_point(sample => sample.row < start + block.rows)
    before = group.bytes.size
    block.write(
      sorted.column[start..].first_items(block.rows),
      layout.marks_for(samples[..inside], shapes),
      layout.bits,
      edit group.counts,
      edit group.bytes,
    )

    group.block_sizes.push(group.bytes.size - before)
    samples = samples[inside..]
  }

  group
}

// Reads the directory's part. `blocks_at` is where the blocks start in the source. The blocks are
// checked as they're used, and a walk can go astray in a forged index, so each checks where it
// ends.
pub fn Index.read(
  edit directory: Cursor,
  strings: Size,
  max_size: Length,
  blocks_at: Size,
) -> Index {
  require strings * max_size <= u32.max_value()

  (rows, shift, codes) = (directory.varint_size(), directory.varint_size(), directory.varint_size())
  if rows < strings or rows > strings * max_size { fail Damage.inconsistent }
  if codes < 1 or shift + codes > 256 { fail Damage.inconsistent }

  shape_bits = directory.varint_size()
  if shape_bits > most_shape_bits { fail Damage.inconsistent }
  var shapes = List<Shape>()
  for _ in 0..1 << shape_bits {
    size = Length.of(directory.varint_size()) else fail Damage.inconsistent
    period = Length.of(directory.varint_size()) else fail Damage.inconsistent
    if size > max_size { fail Damage.inconsistent }
    shapes.push(Shape { size, period })
  }

  shape_numbers = copy directory.bytes((strings * shape_bits).ceil_div(8))
  group_rows = directory.bytes(4 * codes * rows.ceil_div(rows_per_group)).load_le32s(row => row)

  var block_starts: List<Int> = [blocks_at]
  for number in 0..rows.ceil_div(block.rows) {
    size = directory.varint_size()
    if size < block.min_size or size > u32.max_value() { fail Damage.inconsistent }
    block_starts.push(block_starts[number] + size)
  }

  Index {
    strings,
    longest: shapes.map(shape => shape.size).max() else panic("there's at least one shape"),
    rows,
    alphabet: Alphabet { shift: u8(shift), size: codes },
    marks: MarkLayout.of(strings, shapes),
    shapes,
    shape_numbers,
    shape_bits,
    group_rows,
    block_starts,
  }
}

// Where the index ends in its source.
pub fn Index.end(self) -> Int { @block_starts[@block_starts.size - 1] + block.slack }

pub inline fn Index.shape(self, string: Size) -> Shape {
  require string < @strings

  bits = low_bits.peek_at(@shape_numbers, string * @shape_bits)
  @shapes[Int(bits & ((u64(1) << @shape_bits) - 1))]
}

import random

fn written(codes: [u8], marks: [Mark] = [], before: [Int] = [0; 256]) -> List<u8> {
  var out = List<u8>(), counts = copy before
  write(codes, marks, 20, edit counts, edit out)
  out.grow_by(slack, 0)
  out
}

// Compares every row's code and rank with a running count, and one other code's rank too.
fn expect_agreement(codes: [u8], before: [Int] = [0; 256]) {
  bytes = written(codes, before: before)
  block = Block { bytes }
  var counts = copy before
  for row, code in codes {
    run = block.run_at(row, min(5, codes.size - row))
    expect (run.code, run.rank) == (code, counts[code]) and 1 <= run.size <= 5
    expect codes[row..row + run.size].all(each => each == code)

    other = codes[row * 7 % codes.size]
    expect block.rank(other, row) == counts[other]
    from = row - row % 70
    earlier = counts[other] - codes[from..row].count(each => each == other)
    expect block.ranks(other, from, row)
      == if earlier == counts[other] { none } else { (earlier, counts[other]) }
    counts[code] += 1
  }

  var ranks = List.filled(256, 0)
  block.each_rank(codes.size, (code, rank) => ranks[code] = rank)
  expect ranks == counts
  for code, count in counts { expect block.rank(u8(code), codes.size) == count }
}

test "ranks agree with counting" (codes: List<u8>) {
  if not codes.is_empty() { expect_agreement(codes.first_items(rows)) }
}

test "ranks carry on from a group's earlier blocks, up to the most that they can hold" {
  var before = [0; 256]
  before[each(1, 9)] = (per_group - 1) * rows
  expect_agreement(List.filled_by(each(5, rows), at => u8(Int(at == 3))), before)
  expect_agreement(List.filled(rows, u8(1)), before)
}

test "a block with every code, which has the most levels" {
  expect_agreement(List.filled_by(rows, at => u8(at * 5 % 256)))
}

test "a range's codes come with their ranks at both ends" {
  var rng = random.new(1)
  codes = List.filled_by(rows, _ => u8(rng.below(rng.between(1, 12))))
  bytes = written(codes)
  block = Block { bytes }
  ends = [0, 1, 3, 63, 64, 127, 128, 129, 255, 256, 300, rows - 1, rows]
  for at, from in ends {
    for to in ends[at + 1..] {
      var found = List<(u8, Int, Int)>()
      block.each_between(from, to, (code, before, after) => found.push((code, before, after)))
      expect found.sorted() == Set.of(codes[from..to]).keys().sorted().map(code => {
        (code, codes[..from].count(each => each == code), codes[..to].count(each => each == code))
      })
    }
  }
}

test "each row finds the next mark, whether they're few or every row has one" {
  var rng = random.new(1), marks = List<Mark>()
  spacing = each(1, 10, 50, 1000)
  for row in 0..rows {
    if rng.below(spacing) == 0 { marks.push(Mark { row: u16(row), value: u64(row * 255) }) }
  }

  bytes = written(List.filled(rows, u8(1)), marks)
  block = Block { bytes }
  for row in 0..rows {
    next = block.next_mark(row)
    end = (row + 1).round_up(256)
    if marks.get(marks.partition_point(mark => mark.row < row)) is some(mark) and mark.row < end {
      expect next.row == mark.row and block.value_of(next, 20) == mark.value
    } else {
      expect next.row == end and not next.is_found
    }
  }
}

test "the format, worked by hand" {
  bytes = written([7, 7, 5, 7], [Mark { row: 2, value: 0x12345 }])
  lines_end = 38 + 16 * 69 + 37
  expect bytes[..8].load_le16s(it => Int(it)) == [lines_end, 2, lines_end + 6, lines_end + 7]
  expect bytes[38..70].load_le64s(it => it) == [0b0100, 0, 0, 0]
  expect bytes.load_le32(70) == 127 + (1 << 13)
  expect bytes[lines_end..bytes.size - slack] == [7, 5, 0xff, 0x0f, 0xff, 0x0f, 2, 0x45, 0x23, 0x01]
}

test "a block that's cut short, or whose digits lead nowhere, is refused" {
  var bytes = written([7, 7, 5, 7])
  expect Block { bytes: bytes[..100] }.run_at(0, 1) fails Damage.inconsistent

  bytes[38 + 8] = 0b0101  // The first row is now a 2, which has no slot, and the third an escape.
  expect Block { bytes }.run_at(each(0, 2), 1) fails Damage.inconsistent
}

test "unpacking refuses a line whose counts are wrong, and a digit that has no slot" {
  var bytes = written([7, 7, 5, 7]), links = List.filled(rows, u16(0))
  Block { bytes }.unpack(edit links)
  expect links[..4] == [0, 1, rows, 2]

  bytes[each(38 + 8, 38 + 69 + 32)] ^= 1
  expect Block { bytes }.unpack(edit links) fails Damage.inconsistent
}

test "unpacking refuses a digit that has no slot, even if the counts agree with it" {
  var bytes = written([7, 7, 5, 7]), links = List.filled(rows, u16(0))
  bytes[2] = 1
  expect Block { bytes }.unpack(edit links) fails Damage.inconsistent
}

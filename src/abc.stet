// Divides a file of ABC notation into its tunes and the stretches of text around them.
import ./abc_line { looks_like_music, value_of }
import ./abc_tune { Reading }
import ./abc_unit { Unit }
import ./flaw { Flaw }

// A file has an entry for each X: line. A *stray* is the number of the first line of music in a
// stretch of text that's outside any tune.
pub data Collection { stray_at_top: Int?, entries: List<Entry> }

// `line` is the number of the tune's X: line. Like the strays, it counts from 1.
pub data Entry { line: Int, reading: Reading, stray_after: Int? = none }

pub fn read(file: [u8]) -> Collection {
  // No tune is passed over in silence.
  claim every at, line in lines_of(file) {
    if line.starts_with("X:") {
      any entry in result.entries { entry.line == at + 1 }
    }
  }

  // Nor is any stretch of text that has music in it.
  claim every at in 0..lines_of(file).size {
    if is_stray(lines_of(file), at) { is_reported(lines_of(file), at, result) }
  }

  lines = lines_of(file)
  unit = unit_of_file(lines)
  var found = Collection { stray_at_top: first_stray(lines, 0).map(at => at + 1), entries: [] }
  for at, line in lines {
    invariant every later in 0..lines.size {
      if is_stray(lines, later) and has_no_start(lines, at, later) {
        is_reported(lines, later, found)
      }
    }

    if line.starts_with("X:") { found.entries.push(entry_at(lines, at, unit)) }
  }

  found
}

// This line is music, and every tune that starts before it has ended.
spec fn is_stray(lines: [[u8]], at: Int) -> Bool {
  looks_like_music(lines[at]) and every start in 0..at + 1 {
    if lines[start].starts_with("X:") {
      any end in start..at + 1 { lines[end].trim().is_empty() }
    }
  }
}

spec fn is_reported(lines: [[u8]], at: Int, found: Collection) -> Bool {
  reports(lines, at, found.stray_at_top)
    or any entry in found.entries { reports(lines, at, entry.stray_after) }
}

// The stray is this line, or an earlier one in the same stretch.
spec fn reports(lines: [[u8]], at: Int, stray: Int?) -> Bool {
  stray is some(line) and 0 <= line - 1 <= at and has_no_start(lines, line - 1, at)
}

spec fn has_no_start(lines: [[u8]], first: Int, last: Int) -> Bool {
  every at in first..last + 1 { not lines[at].starts_with("X:") }
}

// Files that were joined together may have a byte order mark on any line.
fn lines_of(file: [u8]) -> List<[u8]> {
  file.lines().map(line => line.strip_prefix("\u{feff}") else line)
}

// An L: line after a title belongs to a tune, even if that has lost its X:.
fn unit_of_file(lines: [[u8]]) -> Unit {
  top = lines[..lines.find_where(line => line is ['X' | 'T', ':', ..]) else lines.size]
  field = top.last_where(line => line.starts_with("L:")) else return :by_metre
  abc_unit.parse(value_of(field)) catch Flaw(_) { :unusable }
}

// Reads the tune whose X: line is at `start`, and the text between it and the next.
fn entry_at(lines: [[u8]], start: Size, unit: Unit) -> Entry {
  require start < lines.size

  claim result.line == start + 1
  claim every at in start + 1..lines.size {
    if lines[start].starts_with("X:")
        and is_stray(lines, at)
        and has_no_start(lines, start + 1, at) {
      reports(lines, at, result.stray_after)
    }
  }

  end = end_of_tune(lines, start)

  var reading = abc_tune.read(lines, start, end, unit)
  stray = first_stray(lines, end) else return Entry { line: start + 1, reading }

  // Music with no title of its own may be the rest of this tune.
  has_title = lines[end..stray].any(line => line.trim_start().starts_with("T:"))
  if reading is :tune(..) and not has_title {
    reading = :skipped(Flaw { reason: "it may go on after a blank line (line {stray + 1})" })
  }

  Entry { line: start + 1, reading, stray_after: stray + 1 }
}

fn end_of_tune(lines: [[u8]], start: Size) -> Size {
  claim every at in start + 1..lines.size {
    if lines[at].trim().is_empty() { start < result <= at }
  }

  for at in start + 1..lines.size {
    if lines[at].trim().is_empty() or lines[at].starts_with("X:") { return at }
  }

  lines.size
}

// Looks for music from `start` until the next tune.
fn first_stray(lines: [[u8]], start: Size) -> Size? {
  claim every at in start..lines.size {
    if looks_like_music(lines[at]) and has_no_start(lines, start, at) {
      result is some(first) and start <= first <= at
    }
  }

  for at in start..lines.size {
    if lines[at].starts_with("X:") { break }
    if looks_like_music(lines[at]) { return at }
  }

  none
}

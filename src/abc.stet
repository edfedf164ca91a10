// Finds the tunes in a file of ABC notation, and reads each one's fields and music.
part proofs/abc

import printf
import unicode
import ./abc_line { looks_like_music, value_of }
import ./abc_unit { Unit }
import ./flaw { Flaw }
import ./key_signature { Signature }
import ./notation { Staff }
import ./score { QuickNotes }
import ./timing
import ./tune { Metre, Title, Tune, max_title_size }

// `line` is the number of a tune's X: line, or of the first line of music in a stretch of text
// that's outside any tune.
pub data Found { line: Int, reading: Reading }

pub type Reading = tune(Tune, QuickNotes?) | skipped(Flaw) | stray_music

pub fn read(file: [u8]) -> List<Found> {
  // No tune is passed over in silence.
  claim every at, line in lines_of(file) {
    if line.starts_with("X:") {
      any found in result { found.line == at + 1 and found.reading is not :stray_music }
    }
  }

  // Nor is any stretch of text that has music in it.
  claim every at in 0..lines_of(file).size {
    if is_stray(lines_of(file), at) { is_reported(lines_of(file), at, result) }
  }

  lines = lines_of(file)
  unit = unit_of_file(lines)
  var found = List<Found>()
  if first_stray(lines, 0) is some(stray) {
    found.push(Found { line: stray + 1, reading: :stray_music })
  }

  for at, line in lines {
    invariant every later in 0..lines.size {
      if is_stray(lines, later) and has_no_start(lines, at, later) {
        is_reported(lines, later, found)
      }
    }

    if line.starts_with("X:") { found.append(tune_and_stray(lines, at, unit)) }
  }

  found
}

// This line is music, and every tune that starts before it has ended.
spec fn is_stray(lines: [[u8]], at: Int) -> Bool {
  looks_like_music(lines[at]) and every start in 0..at + 1 {
    if lines[start].starts_with("X:") {
      any end in start..at + 1 { lines[end].trim().is_empty() }
    }
  }
}

// Stray music is reported at this line, or at an earlier one in the same stretch.
spec fn is_reported(lines: [[u8]], at: Int, all_found: [Found]) -> Bool {
  any found in all_found {
    found.reading is :stray_music
      and 0 <= found.line - 1 <= at
      and has_no_start(lines, found.line - 1, at)
  }
}

spec fn has_no_start(lines: [[u8]], first: Int, last: Int) -> Bool {
  every at in first..last + 1 { not lines[at].starts_with("X:") }
}

// Files that were joined together may have a byte order mark on any line.
fn lines_of(file: [u8]) -> List<[u8]> {
  file.lines().map(line => line.strip_prefix("\u{feff}") else line)
}

// An L: line after a title belongs to a tune, even if that has lost its X:.
fn unit_of_file(lines: [[u8]]) -> Unit {
  top = lines[..lines.find_where(line => line is ['X' | 'T', ':', ..]) else lines.size]
  field = top.last_where(line => line.starts_with("L:")) else return :by_metre
  abc_unit.parse(value_of(field)) catch Flaw(_) { :unusable }
}

// Reads the tune whose X: line is at `start`, and the text between it and the next.
fn tune_and_stray(lines: [[u8]], start: Size, unit: Unit) -> List<Found> {
  require start < lines.size

  claim result.size > 0 and result[0].line == start + 1 and result[0].reading is not :stray_music
  claim every at in start + 1..lines.size {
    if lines[start].starts_with("X:")
        and is_stray(lines, at)
        and has_no_start(lines, start + 1, at) {
      is_reported(lines, at, result)
    }
  }

  end = end_of_tune(lines, start)
  prove every at in start + 1..lines.size {
    if lines[start].starts_with("X:") and is_stray(lines, at) { start < end <= at }
  }

  var reading = reading_of(lines, start, end, unit)
  stray = first_stray(lines, end) else return [Found { line: start + 1, reading }]

  // Music with no title of its own may be the rest of this tune.
  has_title = lines[end..stray].any(line => line.trim_start().starts_with("T:"))
  if reading is :tune(..) and not has_title {
    reading = :skipped(Flaw { reason: "it may go on after a blank line (line {stray + 1})" })
  }

  [Found { line: start + 1, reading }, Found { line: stray + 1, reading: :stray_music }]
}

fn end_of_tune(lines: [[u8]], start: Size) -> Size {
  claim every at in start + 1..lines.size {
    if lines[at].trim().is_empty() { start < result <= at }
  }

  for at in start + 1..lines.size {
    if lines[at].trim().is_empty() or lines[at].starts_with("X:") { return at }
  }

  lines.size
}

// Looks for music from `start` until the next tune.
fn first_stray(lines: [[u8]], start: Size) -> Size? {
  claim every at in start..lines.size {
    if looks_like_music(lines[at]) and has_no_start(lines, start, at) {
      result is some(first) and start <= first <= at
    }
  }

  for at in start..lines.size {
    if lines[at].starts_with("X:") { break }
    if looks_like_music(lines[at]) { return at }
  }

  none
}

fn reading_of(lines: [[u8]], start: Size, end: Size, unit: Unit) -> Reading {
  var draft = Draft { unit }
  for at in start + 1..end {
    draft.add_line(lines[at]) catch flaw {
      return :skipped(Flaw { reason: "{flaw.reason} (line {at + 1})" })
    }
  }

  draft.finish() catch flaw { :skipped(flaw) }
}

// What a tune's lines have said so far.
type Draft {
  title: Title? = none,
  metre: Metre? = none,
  key: Signature? = none,
  unit: Unit,
  staff: Staff = Staff.new(),
}

fn Draft.add_line(edit self, line: [u8]) {
  if line.trim_start().starts_with("%") { return }
  if abc_line.is_field(line, may_be_music: @key is not none) {
    return @set(line[0], value_of(line))
  }

  key = @key else fail Flaw { reason: "there's no K: before the music" }
  metre = @metre else fail Flaw { reason: "there's no M: before the music" }
  @staff.add_line(line, key, metre, @unit)
}

fn Draft.set(edit self, name: u8, value: [u8]) {
  match name {
    'T' => if @title is none { @title = parse_title(value) }
    'M' => {
      metre = parse_metre(value) else fail flaw.cannot_use("metre", value)
      if @metre is some(earlier) and earlier != metre { fail Flaw { reason: "its metre changes" } }
      @metre = metre
    }
    'K' => @key = key_signature.parse(value) else fail flaw.cannot_use("key", value)
    'L' => @unit = abc_unit.parse(value)
    'V' => fail Flaw { reason: "it has voices" }
    else => {}
  }
}

fn parse_title(value: [u8]) -> Title {
  // Printing doesn't change it.
  claim if succeeds { printf.replace_control_chars(result) == result }

  cleaned = printable(value.utf8() else fail Flaw { reason: "its title isn't UTF-8" })
  title = unicode.trim(cleaned)
  proof has_chars_of_part(cleaned, title)
  if title.is_empty() { fail Flaw { reason: "its title is empty" } }
  Title.of(title) else fail Flaw { reason: "its title is longer than {max_title_size} bytes" }
}

// Turns each tab into a space, and drops whatever else would be printed as U+FFFD.
fn printable(text: Str) -> Text {
  claim every char in result.chars.remaining() { not char.is_unsafe_to_print() }

  var kept = ""
  for char in text.chars {
    if char == '\t' {
      kept.push(' ')
    } else if not char.is_unsafe_to_print() {
      kept.push_char(char)
    }
  }

  kept
}

fn parse_metre(value: [u8]) -> Metre? {
  if value is ['C'] | ['C', '|'] { return :reel }
  Metre.all.first_where(metre => metre.signature.bytes == value)
}

fn Draft.finish(take self) -> Reading {
  title = @title else fail Flaw { reason: "it has no T:" }
  metre = @metre else fail Flaw { reason: "it has no M:" }
  if @key is none { fail Flaw { reason: "it has no K:" } }
  signs = @staff.finish()
  notes = timing.melody(score.play(signs), metre)
  :tune(Tune { title, metre, notes }, score.many_quick_notes(signs))
}

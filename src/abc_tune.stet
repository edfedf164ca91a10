// Reads one tune in ABC notation: its fields, its title and its music.
part proofs/abc_tune

import printf
import unicode
import ./abc_line { value_of }
import ./abc_unit { Unit }
import ./flaw { Flaw }
import ./key_signature { Signature }
import ./notation { Staff }
import ./score { QuickNotes }
import ./timing
import ./tune { Metre, Title, Tune, max_title_size }

pub type Reading = tune(Tune, QuickNotes?) | skipped(Flaw)

// The tune runs from its X: line, at `start`, until `end`. `unit` is its file's.
pub fn read(lines: [[u8]], start: Size, end: Size, unit: Unit) -> Reading {
  var draft = Draft { unit }
  for at in start + 1..end {
    draft.add_line(lines[at]) catch flaw {
      return :skipped(Flaw { reason: "{flaw.reason} (line {at + 1})" })
    }
  }

  draft.finish() catch flaw { :skipped(flaw) }
}

// What a tune's lines have said so far.
type Draft {
  title: Title? = none,
  metre: Metre? = none,
  key: Signature? = none,
  unit: Unit,
  staff: Staff = Staff.new(),
}

fn Draft.add_line(edit self, line: [u8]) {
  if line.trim_start().starts_with("%") { return }
  if abc_line.is_field(line, may_be_music: @key is not none) {
    return @set(line[0], value_of(line))
  }

  key = @key else fail Flaw { reason: "there's no K: before the music" }
  metre = @metre else fail Flaw { reason: "there's no M: before the music" }
  @staff.add_line(line, key, metre, @unit)
}

fn Draft.set(edit self, name: u8, value: [u8]) {
  match name {
    'T' => if @title is none { @title = parse_title(value) }
    'M' => {
      metre = parse_metre(value) else fail flaw.cannot_use("metre", value)
      if @metre is some(earlier) and earlier != metre { fail Flaw { reason: "its metre changes" } }
      @metre = metre
    }
    'K' => @key = key_signature.parse(value) else fail flaw.cannot_use("key", value)
    'L' => @unit = abc_unit.parse(value)
    'V' => fail Flaw { reason: "it has voices" }
    else => {}
  }
}

fn Draft.finish(take self) -> Reading {
  title = @title else fail Flaw { reason: "it has no T:" }
  metre = @metre else fail Flaw { reason: "it has no M:" }
  if @key is none { fail Flaw { reason: "it has no K:" } }
  signs = @staff.finish()
  notes = timing.melody(score.play(signs), metre)
  :tune(Tune { title, metre, notes }, score.many_quick_notes(signs))
}

fn parse_title(value: [u8]) -> Title {
  // Printing doesn't change it.
  claim if succeeds { printf.replace_control_chars(result) == result }

  cleaned = printable(value.utf8() else fail Flaw { reason: "its title isn't UTF-8" })
  title = unicode.trim(cleaned)
  proof has_chars_of_part(cleaned, title)
  if title.is_empty() { fail Flaw { reason: "its title is empty" } }
  Title.of(title) else fail Flaw { reason: "its title is longer than {max_title_size} bytes" }
}

// Turns each tab into a space, and drops whatever else would be printed as U+FFFD.
fn printable(text: Str) -> Text {
  claim every char in result.chars.remaining() { not char.is_unsafe_to_print() }

  var kept = ""
  for char in text.chars {
    if char == '\t' {
      kept.push(' ')
    } else if not char.is_unsafe_to_print() {
      kept.push_char(char)
    }
  }

  kept
}

fn parse_metre(value: [u8]) -> Metre? {
  if value is ['C'] | ['C', '|'] { return :reel }
  Metre.all.first_where(metre => metre.signature.bytes == value)
}

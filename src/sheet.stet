// Writes a tune out in numbered lines of bars, and can underline some of its notes.
import ./key_signature
import ./pitch
import ./tune { Metre, Tune }

pub table Underline | symbol: Str {
  right             | "~"
  wrong             | "^"
}

// The underlines go under the notes from `start` on, one each.
pub data Passage { start: Size, underlines: List<Underline> }

const note_width = 4
const margin_width = 6

// Phrases are two or four bars long, and a line has to fit in 88 columns.
table bars_per_line(metre: Metre) -> Int {
  :polka                               => 4
  :reel or :jig or :slip_jig or :waltz => 2
  :slide                               => 1
}

// Bars are numbered from 1, and notes from 0.
pub fn bar_number(metre: Metre, note: Size) -> Int { note / metre.notes_per_bar + 1 }

pub fn whole(tune: Tune) -> Text {
  lines(tune, 0, tune.notes.size, Passage { start: 0, underlines: [] })
}

pub fn around(tune: Tune, passage: Passage) -> Text {
  (from, to) = surroundings(tune, passage)
  lines(tune, from, to, passage)
}

// Returns the range of notes in the bars that a passage touches, and one more bar on each side.
pub fn surroundings(tune: Tune, passage: Passage) -> (Int, Int) {
  require passage.start + passage.underlines.size <= tune.notes.size

  // The whole passage is shown, from a bar line, and nothing outside the tune.
  claim 0 <= result.0 <= passage.start and result.0 % tune.metre.notes_per_bar == 0
  claim passage.start + passage.underlines.size <= result.1 <= tune.notes.size

  bar = tune.metre.notes_per_bar
  from = (passage.start / bar - 1) * bar
  to = ((passage.start + passage.underlines.size).ceil_div(bar) + 1) * bar
  (max(from, 0), min(to, tune.notes.size))
}

fn lines(tune: Tune, from: Int, to: Int, passage: Passage) -> Text {
  spelling = key_signature.best_fit(tune.notes).spelling()
  bar = tune.metre.notes_per_bar
  notes_per_line = bars_per_line(tune.metre) * bar
  var text = ""
  for line_start in from..to by notes_per_line {
    var names = "{bar_number(tune.metre, line_start)}".pad_start(margin_width) + " "
    var below = ""
    for at in line_start..min(line_start + notes_per_line, to) {
      if at % bar == 0 { names.add("| ") }
      name = pitch.name(tune.notes[at], spelling)
      if passage.underlines.get(at - passage.start) is some(underline) {
        below = below.pad_end(names.size) + underline.symbol.repeat(name.size)
      }

      names.add(name.pad_end(note_width))
    }

    text.add("{names}|\n")
    if not below.is_empty() { text.add("{below}\n") }
  }

  text
}

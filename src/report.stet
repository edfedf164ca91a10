// Words what the commands print.
import printf
import ./abc_writer
import ./excerpts { Excerpt }
import ./flaw { Flaw }
import ./humming { Hum }
import ./key_signature
import ./merging { Placed }
import ./pitch { Pitch }
import ./ranking { Ranking }
import ./score { QuickNotes }
import ./search { Match }
import ./sheet
import ./source { Source }
import ./tune { Metre, Tune }
import ./tunebook { Tunebook }

pub fn built(tunes: [Tune], file_size: Size) -> Text {
  notes = tunes.sum(tune => tune.notes.size)
  bits_per_note = 8.0 * F64(file_size) / F64(notes)
  "Indexed {counted(tunes.size, "tune", "tunes")} ({notes.with_commas()} notes) in "
    + "{file_size.with_commas()} bytes: {bits_per_note.to_fixed(2)} bits a note, with the titles.\n"
}

pub fn added(tunes: [Tune], places: [Placed]) -> Text {
  var text = ""
  for at, tune in tunes {
    Placed { number, is_new } = places[at]
    text.add("{if is_new { "Added" } else { "Already have" }} {heading(number, tune)}\n")
  }

  text
}

pub fn skipped(file_name: Str, line: Int, flaw: Flaw) -> Text {
  at_line(file_name, line, flaw.reason)
}

pub fn stray_music(file_name: Str, line: Int) -> Text {
  at_line(file_name, line, "this music is outside any tune, so it wasn't added")
}

pub fn quick_notes(file_name: Str, line: Int, quick: QuickNotes) -> Text {
  message = "{quick.count} of {quick.total} notes are quicker than an eighth, so some may be lost"
  at_line(file_name, line, message)
}

// The message may quote the file.
fn at_line(file_name: Str, line: Int, message: Str) -> Text {
  printf.replace_control_chars("{file_name}:{line}: {message}")
}

pub fn whole_tune(number: Size, tune: Tune) -> Text {
  "{heading(number, tune)}\n{sheet.whole(tune)}"
}

pub fn note_line(notes: [Pitch]) -> Text {
  spelling = key_signature.best_fit(notes).spelling()
  notes.map(note => pitch.name(note, spelling)).join(" ") + "\n"
}

pub fn export_lines(first: Size, tunes: [Tune]) -> Text {
  var text = ""
  for at, tune in tunes {
    text.add(
      "{first + at + 1}\t{tune.printable_title()}\t{tune.metre.signature}\t{note_line(tune.notes)}"
    )
  }

  text
}

// Every tune but the book's first has a blank line before it.
pub fn export_abc(first: Size, tunes: [Tune]) -> Text {
  var text = ""
  for at, tune in tunes {
    if first + at > 0 { text.push('\n') }
    text.add(abc_writer.write(first + at, tune))
  }

  text
}

pub fn hum_source(number: Size, tune: Tune, hum: Hum) -> Text {
  "Hummed from bar {sheet.bar_number(tune.metre, hum.start)} of {heading(number, tune)}."
}

// Counts the matches, and then shows each match in the `top` likeliest tunes.
pub fn likeliest<S: Source>(
  book: Tunebook<S>,
  fragment: [Pitch],
  batches: [List<Match>],
  top: Size,
) -> Text {
  Ranking { match_count, tune_count, candidates } = ranking.likeliest(batches, book.size(), top)
  var text = "{counted(match_count, "match", "matches")} in "
    + counted(tune_count, "tune", "tunes")
    + if tune_count > top { ", showing the likeliest {top.with_commas()}.\n" } else { ".\n" }

  for place, candidate in candidates {
    tune = book.tune(candidate.best.tune)
    text.add("\n{place + 1}. {heading(candidate.best.tune, tune)}\n")
    closest_first = candidate.matches.sorted_by(found => ranking.closeness(found))
    starts = closest_first.map(found => Size(found.start))
    for excerpt in excerpts.gather(tune, fragment, starts) {
      text.add("   {caption(tune.metre, excerpt)}\n{sheet.around(tune, excerpt.passage)}")
    }
  }

  text
}

// One line for each match: the tune's number, the note that it starts at, and how many are wrong.
pub fn listing(matches: [Match]) -> Text {
  var text = ""
  for found in matches {
    text.add("{found.tune + 1} {found.start + 1} {found.wrong}\n")
  }

  text
}

fn caption(metre: Metre, excerpt: Excerpt) -> Text {
  var text = "From bar {sheet.bar_number(metre, excerpt.passage.start)}"
  if not excerpt.repeats.is_empty() {
    bars = excerpt.repeats.map(start => "{sheet.bar_number(metre, start)}")
    text.add(" (again from {bars.join(", ")})")
  }

  text.add(
    if excerpt.shift == 0 {
      ", in your key."
    } else {
      ", {offset(excerpt.shift, "higher", "lower")} than you had it."
    }
  )

  for at, error in excerpt.errors {
    if error != 0 {
      text.add(" Your note {at + 1} is {offset(error, "sharp", "flat")}.")
    }
  }

  text
}

fn offset(semitones: Int, up: Str, down: Str) -> Text {
  "{counted(semitones.abs(), "semitone", "semitones")} {if semitones > 0 { up } else { down }}"
}

fn heading(number: Size, tune: Tune) -> Text {
  "{tune.printable_title()} (tune {number + 1}, {tune.metre.dance} in {tune.metre.signature})"
}

fn counted(count: Int, one: Str, many: Str) -> Text {
  "{count.with_commas()} {if count == 1 { one } else { many }}"
}

// Words what the commands print.
import printf
import ./sheet
import ./tune { Tune }

pub fn built(tunes: [Tune], file_size: Size) -> Text {
  notes = tunes.sum(tune => tune.notes.size)
  bits_per_note = 8.0 * F64(file_size) / F64(notes)
  "Indexed {counted(tunes.size, "tune", "tunes")} ({notes.with_commas()} notes) in "
    + "{file_size.with_commas()} bytes: {bits_per_note.to_fixed(2)} bits a note, with the titles.\n"
}

pub fn whole_tune(number: Size, tune: Tune) -> Text {
  "{heading(number, tune)}\n{sheet.whole(tune)}"
}

fn heading(number: Size, tune: Tune) -> Text {
  "{title(tune)} (tune {number + 1}, {tune.metre.dance} in {tune.metre.signature})"
}

// A title comes from a file, which anyone could have made.
fn title(tune: Tune) -> Text { printf.replace_control_chars(tune.title) }

fn counted(count: Int, one: Str, many: Str) -> Text {
  "{count.with_commas()} {if count == 1 { one } else { many }}"
}

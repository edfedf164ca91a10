// A tune: evenly timed notes, with a title and a metre.
import printf
import ./pitch { Pitch }

// Together, these limits let the index number every note in 32 bits.
pub const max_notes = 4096
pub const max_tunes = 1_000_000

// A number of tunes, or the number that the user knows one by.
pub type Count = Int where 1 <= it <= max_tunes

// Every note is an eighth note.
pub table Metre | dance: Str | signature: Str | notes_per_bar: Int | notes_per_beat: Int {
  reel          | "reel"     | "4/4"          | 8                  | 4
  jig           | "jig"      | "6/8"          | 6                  | 3
  slip_jig      | "slip jig" | "9/8"          | 9                  | 3
  slide         | "slide"    | "12/8"         | 12                 | 3
  polka         | "polka"    | "2/4"          | 4                  | 2
  waltz         | "waltz"    | "3/4"          | 6                  | 2
}

pub const max_title_size = 255

pub type Title = Text where it.size <= max_title_size
pub type Melody = List<Pitch> where 1 <= it.size <= max_notes

pub data Tune { title: Title, metre: Metre, notes: Melody }

// A title comes from a file, which anyone could have made.
pub fn Tune.printable_title(self) -> Text { printf.replace_control_chars(@title) }

// Plays music as it's written, with its repeats, accidentals and ties.
import ./flaw { Flaw }
import ./pitch { Pitch }
import ./timing { Event, Fraction }

// `natural` is the pitch that its letter and octave would have with no sharp or flat. The key's
// change to that and its own accidental are in semitones.
pub data Note { natural: Int, in_key: Int, accidental: Int?, length: Fraction }

// The signs from `double_bar` on only say where to go. A `bar_line` is written beside them.
pub type Sign =
  | note(Note)
  | rest(Fraction)
  | tie
  | bar_line
  | double_bar
  | repeat_start
  | repeat_end
  | first_ending
  | second_ending

// Of a tune's `total` notes as they're written, `count` are shorter than an eighth.
pub data QuickNotes { count: Size, total: Size }

// Returns none unless a quarter or more of the notes are quick.
pub fn many_quick_notes(signs: [Sign]) -> QuickNotes? {
  total = signs.count(sign => sign is :note(_))
  count = signs.count(sign => sign is :note(note) and note.length.over < note.length.under)
  if 4 * count >= total { QuickNotes { count, total } } else { none }
}

pub fn play(signs: [Sign]) -> List<Event> { perform(write_out(signs)) }

// Returns the notes, rests, ties and bar lines in the order that they're played.
fn write_out(signs: [Sign]) -> List<Sign> {
  // However the repeats are marked, no note is left out and none is invented.
  claim every note: Note {
    if succeeds { result.has(:note(note)) == signs.has(:note(note)) }
  }

  var played = List<Sign>(), start = 0, has_start_sign = false
  var first_ending: Int? = none, is_after_repeat = false
  for sign in signs {
    if first_ending is not none {
      goes_on =
        sign is :repeat_start | :first_ending or (sign is :double_bar and not has_start_sign)
      if goes_on { fail open_ending() }
    }

    match sign {
      :note(_) | :rest(_) => {
        played.push(sign)
        is_after_repeat = false
      }
      :tie | :bar_line => played.push(sign)
      :double_bar => if not has_start_sign { start = played.size }
      :repeat_start => (start, has_start_sign, is_after_repeat) = (played.size, true, false)
      :first_ending => (first_ending, is_after_repeat) = (played.size, false)
      :repeat_end => {
        played.append(copy played[start..(first_ending.take() else played.size)])
        (start, has_start_sign, is_after_repeat) = (played.size, false, true)
      }
      :second_ending => if not is_after_repeat {
        fail Flaw { reason: "a second ending doesn't follow a repeat's end" }
      }
    }
  }

  if first_ending is not none { fail open_ending() }
  played
}

fn open_ending() -> Flaw {
  Flaw { reason: "a first ending doesn't lead to a repeat's end" }
}

// Gives each note its pitch. A tie needs nothing more, since a held note is kept as a repeated one.
fn perform(played: [Sign]) -> List<Event> {
  var events = List<Event>(), in_bar = Map<Int, Int>()
  var previous: (Int, Pitch)? = none, is_tied = false
  for sign in played {
    match sign {
      :note(Note { natural, in_key, accidental, length }) => {
        if accidental is some(semitones) { in_bar[natural] = semitones }
        sounding = if is_tied
            and accidental is none
            and previous is some((was, held))
            and was == natural {
          held
        } else {
          Pitch.of(natural + (in_bar.get(natural) else in_key))
            else fail Flaw { reason: "it has a note outside C0 to B9" }
        }

        events.push(:note(sounding, length))
        (previous, is_tied) = ((natural, sounding), false)
      }
      :rest(length) => {
        events.push(:rest(length))
        previous = none
      }
      :tie => is_tied = true
      :bar_line => {
        events.push(:bar_line)
        in_bar.clear()
      }
      :double_bar | :repeat_start | :repeat_end | :first_ending | :second_ending => {
        panic("the repeats have been written out")
      }
    }
  }

  events
}

// Writes a tune in ABC notation, with a letter for each eighth note.
import ./key_signature { Signature }
import ./pitch { Pitch }
import ./tune { Tune }

const bars_per_line = 4

// Tunes are numbered from 0 here, and from 1 in what's written.
pub fn write(number: Size, tune: Tune) -> Text {
  key = key_signature.best_fit(tune.notes)
  "X:{number + 1}\nT:{title_field(tune)}\nM:{tune.metre.signature}\nL:1/8\nK:{key.major_key()}\n"
    + music(tune, key)
}

// A bare percent sign would start a comment.
fn title_field(tune: Tune) -> Text { tune.printable_title().replace("%", `\%`) }

fn music(tune: Tune, key: Signature) -> Text {
  var text = ""
  for line in tune.notes.chunks(bars_per_line * tune.metre.notes_per_bar) {
    for bar in line.chunks(tune.metre.notes_per_bar) {
      for at, note in spell(bar, key) {
        if at > 0 and at % tune.metre.notes_per_beat == 0 { text.push(' ') }
        note.add_to(edit text)
      }

      if bar.size == tune.metre.notes_per_bar { text.push('|') }
    }

    text.push('\n')
  }

  text
}

// A note as it's written. Its letter is a capital, and its accidental is in semitones.
data Written { accidental: Int?, letter: u8, octave: Int }

// An accidental holds until the bar line: in its own octave for `add`, and in every octave for some
// players. So a note in the key needs one too, if an earlier one would change it either way.
fn spell(bar: [Pitch], key: Signature) -> List<Written> {
  // Whoever plays the bar plays the tune's own notes, whichever way they carry accidentals.
  claim result.size == bar.size
  claim every at in 0..bar.size { pitch_at(result, at, key, :own_octave) == bar[at] }
  claim every at in 0..bar.size { pitch_at(result, at, key, :every_octave) == bar[at] }

  // A note without a sign is always the key's own, whatever came before it.
  claim every at, note in result {
    if note.accidental is none {
      natural(note.letter, note.octave) + key.change_to(note.letter) == bar[at]
    }
  }

  // A note in the key only has a sign if some player would misread it without one.
  claim every at, note in result {
    if note.accidental == key.change_to(note.letter) { is_changed_before(result, at, key) }
  }

  // The latest accidental so far on each letter in each octave, and on each letter in any.
  var written = List<Written>(), in_octave = Map<(u8, Int), Int>(), in_any = Map<u8, Int>()
  for at, note in bar {
    invariant written.size == at
    invariant every done in 0..at { pitch_at(written, done, key, :own_octave) == bar[done] }
    invariant every done in 0..at { pitch_at(written, done, key, :every_octave) == bar[done] }
    invariant every letter: u8, octave: Int {
      if letter is 'A'..='G' {
        change_after(written, letter, octave, key, :own_octave)
            == (in_octave.get((letter, octave)) else key.change_to(letter))
          and change_after(written, letter, octave, key, :every_octave)
            == (in_any.get(letter) else key.change_to(letter))
      }
    }

    (letter, change) = pitch.letter_and_change(note, key.spelling())
    octave = Int(note) / 12
    in_key = key.change_to(letter)
    needs_sign = change != in_key
      or change != (in_octave.get((letter, octave)) else in_key)
      or change != (in_any.get(letter) else in_key)

    if needs_sign {
      in_octave[(letter, octave)] = change
      in_any[letter] = change
    }

    written.push(Written { accidental: if needs_sign { change } else { none }, letter, octave })
  }

  written
}

// How far a player carries an accidental, until the bar line.
spec type Reach = own_octave | every_octave

spec fn pitch_at(bar: [Written], at: Int, key: Signature, reach: Reach) -> Int {
  Written { letter, octave, .. } = bar[at]
  natural(letter, octave) + change_after(bar[..at + 1], letter, octave, key, reach)
}

// By one reach or the other, the notes before this one leave its letter out of the key.
spec fn is_changed_before(bar: [Written], at: Int, key: Signature) -> Bool {
  Written { letter, octave, .. } = bar[at]
  change_after(bar[..at], letter, octave, key, :own_octave) != key.change_to(letter)
    or change_after(bar[..at], letter, octave, key, :every_octave) != key.change_to(letter)
}

// A letter's pitch with no sharp or flat.
spec fn natural(letter: u8, octave: Int) -> Int {
  12 * octave + match letter {
    'C' => 0
    'D' => 2
    'E' => 4
    'F' => 5
    'G' => 7
    'A' => 9
    else => 11
  }
}

// What a letter is raised by after these notes of a bar: its latest accidental, or else the key's.
spec fn change_after(
  notes: [Written],
  letter: u8,
  octave: Int,
  key: Signature,
  reach: Reach,
) -> Int {
  last = notes.last() else return key.change_to(letter)
  if last.letter == letter
      and (reach is :every_octave or last.octave == octave)
      and last.accidental is some(semitones) {
    return semitones
  }

  change_after(notes[..notes.size - 1], letter, octave, key, reach)
}

// C is C4 and c is C5.
fn Written.add_to(self, edit text: Text) {
  if @accidental is some(semitones) { text.push("_=^"[semitones + 1]) }
  text.push(if @octave <= 4 { @letter } else { @letter.lower_ascii() })
  for _ in @octave..4 { text.push(',') }
  for _ in 5..@octave { text.push('\'') }
}

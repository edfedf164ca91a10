// Pitches, and their names.

pub const highest = 119

// Semitones above C0, up to B9. Middle C is C4, which is 48.
pub type Pitch = u8 where it <= highest

pub type Spelling = sharps | flats

const sharp_names: List<Text> = ["C", "C#", "D", "D#", "E", "F", "F#", "G", "G#", "A", "A#", "B"]
const flat_names: List<Text> = ["C", "Db", "D", "Eb", "E", "F", "Gb", "G", "Ab", "A", "Bb", "B"]

pub fn name(pitch: Pitch, spelling: Spelling) -> Text {
  match spelling {
    :sharps => "{sharp_names[pitch % 12]}{pitch / 12}"
    :flats => "{flat_names[pitch % 12]}{pitch / 12}"
  }
}

// The letter of a pitch's name, and the semitones that its sharp or flat adds to that.
pub fn letter_and_change(pitch: Pitch, spelling: Spelling) -> (u8, Int) {
  (spelled, change) = match spelling {
    :sharps => (sharp_names[pitch % 12][..], 1)
    :flats => (flat_names[pitch % 12][..], -1)
  }

  (spelled[0], if spelled.size > 1 { change } else { 0 })
}

// Reads a letter, then perhaps # or b, then perhaps an octave. With no octave, a capital is in
// octave 4 and a small letter in octave 5, as in ABC notation.
pub fn parse(word: [u8]) -> Pitch? {
  letter = try word.first()
  natural = try semitones_above_c(letter.lower_ascii())
  (accidental, rest) = match word[1..] {
    ['#', ..] => (1, word[2..])
    ['b', ..] => (-1, word[2..])
    else => (0, word[1..])
  }

  octave = match rest {
    [] => if letter is 'A'..='G' { 4 } else { 5 }
    [digit] => Int(try digit.to_digit(10))
    else => return none
  }

  Pitch.of(12 * octave + natural + accidental)
}

// Takes a small letter.
pub table semitones_above_c(letter: u8) -> Int? {
  'c'  => 0
  'd'  => 2
  'e'  => 4
  'f'  => 5
  'g'  => 7
  'a'  => 9
  'b'  => 11
  else => none
}

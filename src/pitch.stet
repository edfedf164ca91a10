// Pitches, and their names.

pub const highest = 119

// Semitones above C0, up to B9. Middle C is C4, which is 48.
pub type Pitch = u8 where it <= highest

pub type Spelling = sharps | flats

// The letter of a pitch's name, and the semitones that its sharp or flat adds to that.
pub fn letter_and_change(pitch: Pitch, spelling: Spelling) -> (u8, Int) {
  match spelling {
    :sharps => with_sharps[pitch % 12]
    :flats => with_flats[pitch % 12]
  }
}

const with_sharps: [(u8, Int); 12] = [
  ('C', 0),
  ('C', 1),
  ('D', 0),
  ('D', 1),
  ('E', 0),
  ('F', 0),
  ('F', 1),
  ('G', 0),
  ('G', 1),
  ('A', 0),
  ('A', 1),
  ('B', 0),
]

const with_flats: [(u8, Int); 12] = [
  ('C', 0),
  ('D', -1),
  ('D', 0),
  ('E', -1),
  ('E', 0),
  ('F', 0),
  ('G', -1),
  ('G', 0),
  ('A', -1),
  ('A', 0),
  ('B', -1),
  ('B', 0),
]

pub fn name(pitch: Pitch, spelling: Spelling) -> Text { names[Int(spelling)][pitch] }

// `export` prints millions of names, so they're all made when the program is built.
const names = Spelling.all.map(spelling => {
  List.filled_by(highest + 1, pitch => make_name(Pitch(pitch), spelling))
})

fn make_name(pitch: Pitch, spelling: Spelling) -> Text {
  (letter, change) = letter_and_change(pitch, spelling)
  "{Char(letter)}{["b", "", "#"][change + 1]}{pitch / 12}"
}

// Reads a letter, then perhaps # or b, then perhaps an octave. With no octave, a capital is in
// octave 4 and a small letter in octave 5, as in ABC notation.
pub fn parse(word: [u8]) -> Pitch? {
  letter = try word.first()
  natural = try semitones_above_c(letter.lower_ascii())
  (accidental, rest) = match word[1..] {
    ['#', ..] => (1, word[2..])
    ['b', ..] => (-1, word[2..])
    else => (0, word[1..])
  }

  octave = match rest {
    [] => if letter is 'A'..='G' { 4 } else { 5 }
    [digit] => Int(try digit.to_digit(10))
    else => return none
  }

  Pitch.of(12 * octave + natural + accidental)
}

// Takes a small letter.
pub table semitones_above_c(letter: u8) -> Int? {
  'c'  => 0
  'd'  => 2
  'e'  => 4
  'f'  => 5
  'g'  => 7
  'a'  => 9
  'b'  => 11
  else => none
}

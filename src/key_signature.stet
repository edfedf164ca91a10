// Key signatures: reading a key as ABC writes it, such as G, F#m or D Mixolydian, which notes each
// one changes, and which one a tune is printed in.
import ./pitch { Pitch, Spelling }

// Flats count as negative sharps.
pub data Signature { sharps: Int }

// Each letter is a fifth above the last, and sharps are added in this order.
const by_fifths = "FCGDAEB"

pub fn parse(text: [u8]) -> Signature? {
  major = (try by_fifths.bytes.find(try text.first())) - 1
  (raised, mode) = match text[1..] {
    ['#', ..] => (1, text[2..])
    ['b', ..] => (-1, text[2..])
    else => (0, text[1..])
  }

  Signature { sharps: major + 7 * raised + try sharps_beyond_major(mode.trim()) }
}

fn sharps_beyond_major(mode: [u8]) -> Int? {
  if mode == "m".bytes { return sharps_beyond_major("minor") }
  if not mode.all(letter => letter.is_letter()) { return none }
  match try mode.first_items(3).lower_ascii().into_text() {
    "lyd" => 1
    "" | "maj" | "ion" => 0
    "mix" => -1
    "dor" => -2
    "min" | "aeo" => -3
    "phr" => -4
    "loc" => -5
    else => none
  }
}

// How many semitones the key raises a letter by. An eighth sharp makes F a double sharp.
pub fn Signature.change_to(self, letter: u8) -> Int {
  place = by_fifths.bytes.find(letter.upper_ascii()) else panic("it's a note's letter")
  (@sharps - place).ceil_div(7)
}

// The name of the major key that has this signature.
pub fn Signature.major_key(self) -> Text {
  require -7 <= @sharps <= 5

  letter = Char(by_fifths[(@sharps + 1).floor_mod(7)])
  if @sharps < -1 { "{letter}b" } else { "{letter}" }
}

pub fn Signature.spelling(self) -> Spelling {
  if @sharps < 0 { :flats } else { :sharps }
}

// A signature, and its seven notes in semitones above C.
data Scale { signature: Signature, notes: List<Int> }

fn Scale.of(signature: Signature) -> Scale {
  notes = by_fifths.lower_ascii().bytes.map(letter => {
    natural = pitch.semitones_above_c(letter) else panic("it's a note's letter")
    (natural + signature.change_to(letter)).floor_mod(12)
  })

  Scale { signature, notes }
}

// The signatures that a tune may be printed in, simplest first, and sharps before flats.
const scales = [0, 1, -1, 2, -2, 3, -3, 4, -4, 5, -5].map(sharps => Scale.of(Signature { sharps }))

// The index keeps no keys, so a tune is spelled by the signature that fits most of its notes. Of
// those that fit equally well, the first wins.
pub fn best_fit(notes: [Pitch]) -> Signature {
  var counts = [0; 12]
  for note in notes { counts[note % 12] += 1 }
  best = scales.max_by(scale => scale.notes.sum(note => counts[note])) else panic("there are some")
  best.signature
}

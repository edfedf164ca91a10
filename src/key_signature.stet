// Keys as ABC writes them, such as G, F#m or D Mixolydian, and which notes each one changes.

// Flats count as negative sharps.
pub data Signature { sharps: Int }

// Each letter is a fifth above the last, and sharps are added in this order.
const by_fifths = "FCGDAEB"

pub fn parse(text: [u8]) -> Signature? {
  major = (try by_fifths.bytes.find(try text.first())) - 1
  (raised, mode) = match text[1..] {
    ['#', ..] => (1, text[2..])
    ['b', ..] => (-1, text[2..])
    else => (0, text[1..])
  }

  Signature { sharps: major + 7 * raised + try sharps_beyond_major(mode.trim()) }
}

fn sharps_beyond_major(mode: [u8]) -> Int? {
  if mode == "m".bytes { return sharps_beyond_major("minor") }
  if not mode.all(letter => letter.is_letter()) { return none }
  match try mode.first_items(3).lower_ascii().into_text() {
    "lyd" => 1
    "" | "maj" | "ion" => 0
    "mix" => -1
    "dor" => -2
    "min" | "aeo" => -3
    "phr" => -4
    "loc" => -5
    else => none
  }
}

// How many semitones the key raises a letter by. An eighth sharp makes F a double sharp.
pub fn Signature.change_to(self, letter: u8) -> Int {
  place = by_fifths.bytes.find(letter.upper_ascii()) else panic("it's a note's letter")
  (@sharps - place).ceil_div(7)
}

// The name of the major key that has this signature.
pub fn Signature.major_key(self) -> Text {
  require -7 <= @sharps <= 5

  letter = Char(by_fifths[(@sharps + 1).floor_mod(7)])
  if @sharps < -1 { "{letter}b" } else { "{letter}" }
}

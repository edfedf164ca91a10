// Half remembers a tune, so that there's something to search for.
import random { Rng }
import ./pitch { Pitch }
import ./tune { Melody }

const notes_remembered = 12

pub data Hum { start: Size, notes: List<Pitch> }

// Returns a dozen of the melody's notes, in the wrong key and with one of them off.
pub fn hum(melody: Melody, edit rng: Rng) -> Hum {
  start = rng.below(max(melody.size - notes_remembered, 0) + 1)
  var notes = moved(melody[start..].first_items(notes_remembered), 6, edit rng)
  slip = rng.below(notes.size)
  notes[slip] = moved([notes[slip]], 2, edit rng)[0]
  Hum { start, notes }
}

// Moves the notes up or down together, by at most `limit` semitones. They only stay put if they
// span every pitch there is.
fn moved(notes: [Pitch], limit: Int, edit rng: Rng) -> List<Pitch> {
  shifts = List.filled_by(2 * limit + 1, at => at - limit).filter(shift => {
    shift != 0 and notes.all(note => Pitch.of(Int(note) + shift) is not none)
  })

  chosen = rng.choice(shifts) else return notes
  notes.map(note => Pitch(Int(note) + chosen))
}

test "a hum has just one wrong note" (melody: Melody, seed: u64) {
  var rng = random.new(seed)
  Hum { start, notes } = hum(melody, edit rng)
  expect notes.size == min(melody.size, 12)

  gaps = List.filled_by(notes.size, at => Int(notes[at]) - Int(melody[start + at]))
  expect notes.size == 1 or gaps.any(shift => gaps.count(gap => gap != shift) == 1)
}

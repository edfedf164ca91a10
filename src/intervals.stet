// Turns a melody into the symbols of its intervals, and back.
import ./pitch { Pitch }
import ./strings { separator }

// The symbol of a repeated note.
const unison = 128

pub inline fn semitones(symbol: u8) -> Int { Int(symbol) - unison }

// Returns none if no two pitches are that far apart.
pub inline fn symbol(semitones: Int) -> u8? {
  if -pitch.highest <= semitones <= pitch.highest { u8(unison + semitones) } else { none }
}

// Whether the symbols are the intervals between these notes.
pub spec fn are_intervals_of(symbols: [u8], notes: [Pitch]) -> Bool {
  notes.size == symbols.size + 1
    and every at in 0..symbols.size { notes[at] + semitones(symbols[at]) == notes[at + 1] }
}

pub fn of(notes: [Pitch]) -> List<u8> {
  require not notes.is_empty()

  claim never panics
  claim are_intervals_of(result, notes)

  // No leap, however wide, can be taken for the end of a tune.
  claim every symbol in result { symbol != separator }

  List.filled_by(notes.size - 1, at => u8(unison + Int(notes[at + 1]) - Int(notes[at])))
}

// Returns none if the intervals lead out of the range of pitches.
pub fn melody(opening: Pitch, symbols: [u8]) -> List<Pitch>? {
  // If there's a melody with this opening and these intervals, it's the one that's returned.
  claim every original: [Pitch] {
    if are_intervals_of(symbols, original) and original[0] == opening { result == original }
  }

  claim if result is some(melody) { are_intervals_of(symbols, melody) and melody[0] == opening }

  var notes = List.filled(symbols.size + 1, opening), note = opening
  for at, symbol in symbols {
    invariant notes.size == symbols.size + 1 and note == notes[at]
    invariant every original: [Pitch] {
      if are_intervals_of(symbols, original) and original[0] == opening {
        every earlier in 0..=at { notes[earlier] == original[earlier] }
      }
    }

    note = try Pitch.of(Int(note) + semitones(symbol))
    notes[at + 1] = note
  }

  notes
}

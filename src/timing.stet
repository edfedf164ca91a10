// Turns notes of any length into the eighth notes that the index keeps.
//
// Time is counted in *ticks*, which are small enough that every length in the tune is a whole
// number of them. So nothing is rounded, and a note after many triplets still falls where it
// should.
import ./flaw { Flaw }
import ./pitch { Pitch }
import ./tune { Melody, Metre, max_notes }

pub type Positive = Int where it >= 1

pub fn parse_positive(digits: [u8]) -> Positive? { Positive.of(try digits.parse_digits(10)) }

// A fraction, in its lowest terms. A note's length is a fraction of an eighth.
pub type Fraction { pub readonly over: Positive, pub readonly under: Positive }

pub fn Fraction.new(over: Positive, under: Positive) -> Fraction {
  common = over.gcd(under)
  Fraction { over: over / common, under: under / common }
}

pub fn Fraction.times(self, other: Fraction) -> Fraction {
  (left, right) = (Fraction(@over, other.under), Fraction(other.over, @under))
  Fraction {
    over: left.over.checked_mul(right.over) else fail too_long(),
    under: left.under.checked_mul(right.under) else fail too_fine(),
  }
}

pub type Event = note(Pitch, Fraction) | rest(Fraction) | bar_line

// With this many to an eighth, the longest tune's ticks still fit in an Int.
const most_ticks = 1 << 50

type TicksPerEighth = Int where 1 <= it <= most_ticks

// A pitch, and how long it sounds for.
data Sound { pitch: Pitch, ticks: Positive }

pub fn melody(events: [Event], metre: Metre) -> Melody {
  eighth = ticks_per_eighth(events)
  first = first_pitch(events) else fail Flaw { reason: "it has no notes" }
  var sounds = List<Sound>(), sounding = first, first_bar: Int? = none, elapsed = 0
  for event in events {
    if event is :note(pitch, _) { sounding = pitch }
    match event {
      :note(_, length) | :rest(length) => {
        ticks = length.over.checked_mul(eighth / length.under) else fail too_long()
        if ticks > max_notes * eighth - elapsed { fail too_long() }
        sounds.push(Sound { pitch: sounding, ticks })
        elapsed += ticks
      }
      :bar_line => if first_bar is none and elapsed > 0 { first_bar = elapsed }
    }
  }

  if first_bar is some(ticks) and ticks < metre.notes_per_bar * eighth {
    sounds.insert(0, Sound { pitch: first, ticks: metre.notes_per_bar * eighth - ticks })
  }

  Melody.of(in_eighths(sounds, eighth)) else fail too_long()
}

fn first_pitch(events: [Event]) -> Pitch? {
  for event in events {
    if event is :note(pitch, _) { return pitch }
  }

  none
}

fn ticks_per_eighth(events: [Event]) -> TicksPerEighth {
  var ticks: TicksPerEighth = 1
  for event in events {
    if event is :note(_, length) | :rest(length) and ticks % length.under != 0 {
      finer = ticks.checked_mul(length.under / ticks.gcd(length.under)) else fail too_fine()
      ticks = TicksPerEighth.of(finer) else fail too_fine()
    }
  }

  ticks
}

fn in_eighths(sounds: [Sound], eighth: TicksPerEighth) -> List<Pitch> {
  // There's a note for each eighth that starts before the tune ends, and for no other.
  claim (result.size - 1) * eighth < ticks_in(sounds) <= result.size * eighth

  // Each has the pitch that's sounding as it starts.
  claim every at, sound in sounds {
    every number, note in result {
      if ticks_in(sounds[..at]) <= number * eighth < ticks_in(sounds[..at + 1]) {
        note == sound.pitch
      }
    }
  }

  var notes = List<Pitch>(), end = 0
  for sound in sounds {
    end += sound.ticks
    while notes.size * eighth < end { notes.push(sound.pitch) }
  }

  notes
}

spec fn ticks_in(sounds: [Sound]) -> Int { sounds.sum(sound => sound.ticks) }

fn too_long() -> Flaw {
  Flaw { reason: "it's longer than {max_notes.with_commas()} eighth notes" }
}

fn too_fine() -> Flaw {
  Flaw { reason: "its lengths are divided too finely to add up" }
}

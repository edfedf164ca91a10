// Composes dance tunes. A tune has two to four parts of eight bars, and each is played twice. A
// part asks a four-bar question, and answers it with the same opening and an ending on the tonic.
//
// Melodies are worked out in degrees of the scale: 0 is the tonic, and 7 is the octave above.
import parallel
import random { Rng }
import ./pitch { Pitch }
import ./titles
import ./tune { Metre, Tune }

const bars_per_part = 8
const min_length = 190
const max_length = 450

// `away` is the degree of the chord that a mode's phrases turn on: V in major, and otherwise VII.
table Mode   | scale: [Int; 7]        | away: Int {
  major      | [0, 2, 4, 5, 7, 9, 11] | 4
  mixolydian | [0, 2, 4, 5, 7, 9, 10] | 6
  dorian     | [0, 2, 3, 5, 7, 9, 10] | 6
  minor      | [0, 2, 3, 5, 7, 8, 10] | 6
}

data Key { tonic: Pitch, mode: Mode }

// The keys that suit a fiddle: D, G, A, C and F major, D and A mixolydian, E and A dorian, and E
// and G minor. The commonest are listed twice.
const keys: List<Key> = [
  Key { tonic: 50, mode: :major },
  Key { tonic: 50, mode: :major },
  Key { tonic: 55, mode: :major },
  Key { tonic: 55, mode: :major },
  Key { tonic: 57, mode: :major },
  Key { tonic: 48, mode: :major },
  Key { tonic: 53, mode: :major },
  Key { tonic: 50, mode: :mixolydian },
  Key { tonic: 57, mode: :mixolydian },
  Key { tonic: 52, mode: :dorian },
  Key { tonic: 57, mode: :dorian },
  Key { tonic: 52, mode: :minor },
  Key { tonic: 55, mode: :minor },
]

fn choose_metre(edit rng: Rng) -> Metre {
  match rng.below(11) {
    0..=3 => :reel
    4..=6 => :jig
    7 => :slip_jig
    8 => :slide
    9 => :polka
    else => :waltz
  }
}

// Each tune has a stream of its own, so a larger collection begins with the smaller one's tunes.
pub fn collection(seed: u64, count: Size) -> List<Tune> {
  parallel.filled_by(count, number => compose(random.stream(seed, number)))
}

fn compose(take stream: Rng) -> Tune {
  var rng = stream
  metre = choose_metre(edit rng)
  key_number = rng.below(keys.size)
  title = titles.invent(edit rng, metre)

  part_length = 2 * bars_per_part * metre.notes_per_bar
  parts = rng.between(max(2, min_length.ceil_div(part_length)), min(4, max_length / part_length))
  var fiddler = Fiddler {
    rng,
    metre,
    away: keys[key_number].mode.away,
    pitches: key_pitches[key_number],
    notes: List.filled(parts * part_length, Pitch(0)),
  }

  for part_number in 0..parts { fiddler.play_part(is_high: part_number % 2 == 1) }

  Tune { title, metre, notes: take fiddler.notes }
}

// A part keeps near a center, and turns back before it strays more than `reach` degrees from it.
const lowest_center = 2
const highest_center = 7
const reach = 5

// A rung is a degree, counted from the lowest that any part reaches.
const lowest_degree = lowest_center - reach
const rungs = highest_center + reach - lowest_degree + 1
type Rung = u8 where it < rungs

const key_pitches: List<[Pitch; rungs]> = keys.map(key => key.pitches())

fn Key.pitches(self) -> [Pitch; rungs] {
  var pitches = [Pitch(0); rungs]
  for rung in 0..rungs { pitches[rung] = @pitch_of(lowest_degree + rung) }
  pitches
}

fn Key.pitch_of(self, degree: Int) -> Pitch {
  Pitch(Int(@tonic) + 12 * degree.floor_div(7) + @mode.scale[degree.floor_mod(7)])
}

type Fiddler {
  rng: Rng,
  metre: Metre,
  away: Int,
  pitches: [Pitch; rungs],
  notes: List<Pitch>,  // As long as the whole tune, of which `played` are filled in.
  played: Size = 0,
  center: Int = 0,
  rung: Rung = 0,  // The last note's.
}

fn Fiddler.play_part(edit self, is_high: Bool) {
  @center = if is_high { @rng.between(5, 7) } else { @rng.between(2, 3) }
  if @played == 0 { @rung = Rung(@center - lowest_degree) }
  bar = @metre.notes_per_bar
  start = @played

  @play_bar(0)
  @play_bar([0, 3, 5, @away][@rng.below(4)])
  after_two_bars = @rung
  @play_bar([0, 0, 3, 1][@rng.below(4)])
  @play_bar(@away)

  @play_again(start, 2 * bar, after_two_bars)
  @play_ending()

  // The repeat sometimes has a second ending.
  if @rng.below(3) == 0 {
    @play_again(start, 6 * bar, after_two_bars)
    @play_ending()
  } else {
    @play_again(start, bars_per_part * bar, @rung)
  }
}

fn Fiddler.play_again(edit self, start: Int, count: Int, last: Rung) {
  @notes.copy_items(start, @played, count)
  @played += count
  @rung = last
}

// Plays two bars, whose last notes step onto the nearest tonic and stay there.
fn Fiddler.play_ending(edit self) {
  @play_bar([0, 3, 5][@rng.below(3)])
  @play_notes(@away, @metre.notes_per_bar - 3)
  last = lowest_degree + Int(@rung)
  tonic = 7 * Int(last > 3)
  approach = tonic + 1 - 2 * Int((last == tonic + 1) | (last < tonic))
  for degree in [approach, tonic, tonic] {
    @rung = Rung(degree - lowest_degree)
    @notes[@played] = @pitches[@rung]
    @played += 1
  }
}

fn Fiddler.play_bar(edit self, chord: Int) { @play_notes(chord, @metre.notes_per_bar) }

// Each beat starts on a note of the chord, and goes on by steps, leaps and turns. What's drawn
// never decides a branch here, since a processor can't predict it.
fn Fiddler.play_notes(edit self, chord: Int, count: Int) {
  landings = all_landings[7 * (@center - lowest_center) + chord]
  var rng = @rng, heading = Heading(2 * @rung), until_beat = 0
  for edit note in @notes[@played..@played + count] {
    if until_beat == 0 {
      // The further the melody is from its center, the likelier it is to head back.
      is_rising = rng.between(1 - reach, reach) > lowest_degree + Int(heading / 2) - @center
      heading = landings[skip_roll][(heading & ~1) | u8(Int(is_rising))]
      until_beat = @metre.notes_per_beat
    } else {
      turn = u8(Int(rng.below(4) == 0))
      heading = landings[rng.below(16)][heading ^ turn]
    }

    note = @pitches[heading / 2]
    until_beat -= 1
  }

  (@rng, @rung) = (rng, heading / 2)
  @played += count
}

// Twice a rung, plus one if the melody is rising.
type Heading = u8 where it < 2 * rungs

// Where each roll of 16 takes each heading.
type Landings = [[Heading; 2 * rungs]; 16]

// There's a table for each center and chord.
const all_landings: List<Landings> = List.filled_by(
  7 * (highest_center - lowest_center + 1),
  at => { landings_for(lowest_center + at / 7, at % 7) },
)

fn landings_for(center: Int, chord: Int) -> Landings {
  var landings = [[Heading(0); 2 * rungs]; 16]
  for roll in 0..16 {
    move = move_for(roll)
    for heading in 0..2 * rungs {
      last = lowest_degree + heading / 2
      var direction = 2 * (heading % 2) - 1
      if (move.apply(last, direction, chord) - center) * direction > reach {
        direction = -direction
      }

      rung = move.apply(last, direction, chord) - lowest_degree
      landings[roll][heading] = Heading(2 * rung + Int(direction > 0))
    }
  }

  landings
}

// A skip goes to the next note of the chord, and a leap to one that's further.
type Move = stay | step | skip | leap

fn Move.apply(self, from: Int, direction: Int, chord: Int) -> Int {
  match self {
    :stay => from
    :step => from + direction
    :skip => next_in_chord(from, direction, chord)
    :leap => next_in_chord(from + 2 * direction, direction, chord)
  }
}

const skip_roll = 10

table move_for(roll: Int) -> Move {
  0..=9   => :step
  10..=13 => :skip
  14      => :leap
  else    => :stay
}

// Returns the nearest degree beyond `from` that's in the triad on `chord`.
fn next_in_chord(from: Int, direction: Int, chord: Int) -> Int {
  var degree = from + direction
  while (degree - chord).floor_mod(7) is not 0 | 2 | 4 { degree += direction }
  degree
}

// Composes dance tunes. A tune has two to four parts of eight bars, and each is played twice. A
// part asks a four-bar question, and answers it with the same opening and an ending on the tonic.
//
// Melodies are worked out in degrees of the scale: 0 is the tonic, and 7 is the octave above.
import parallel
import random { Rng }
import ./pitch { Pitch }
import ./titles
import ./tune { Metre, Tune }

const bars_per_part = 8
const min_length = 190
const max_length = 450

// `away` is the degree of the chord that a mode's phrases turn on: V in major, and otherwise VII.
table Mode   | scale: [Int; 7]        | away: Int {
  major      | [0, 2, 4, 5, 7, 9, 11] | 4
  mixolydian | [0, 2, 4, 5, 7, 9, 10] | 6
  dorian     | [0, 2, 3, 5, 7, 9, 10] | 6
  minor      | [0, 2, 3, 5, 7, 8, 10] | 6
}

data Key { tonic: Pitch, mode: Mode }

// The keys that suit a fiddle: D, G, A, C and F major, D and A mixolydian, E and A dorian, and E
// and G minor. The commonest are listed twice.
const keys: List<Key> = [
  Key { tonic: 50, mode: :major },
  Key { tonic: 50, mode: :major },
  Key { tonic: 55, mode: :major },
  Key { tonic: 55, mode: :major },
  Key { tonic: 57, mode: :major },
  Key { tonic: 48, mode: :major },
  Key { tonic: 53, mode: :major },
  Key { tonic: 50, mode: :mixolydian },
  Key { tonic: 57, mode: :mixolydian },
  Key { tonic: 52, mode: :dorian },
  Key { tonic: 57, mode: :dorian },
  Key { tonic: 52, mode: :minor },
  Key { tonic: 55, mode: :minor },
]

fn choose_metre(edit rng: Rng) -> Metre {
  match rng.below(11) {
    0..=3 => :reel
    4..=6 => :jig
    7 => :slip_jig
    8 => :slide
    9 => :polka
    else => :waltz
  }
}

// Each tune has a stream of its own, so a larger collection begins with the smaller one's tunes.
pub fn collection(seed: u64, count: Size) -> List<Tune> {
  parallel.filled_by(count, number => compose(random.stream(seed, number)))
}

fn compose(take stream: Rng) -> Tune {
  var rng = stream
  metre = choose_metre(edit rng)
  key = keys[rng.below(keys.size)]
  title = titles.invent(edit rng, metre)

  part_length = 2 * bars_per_part * metre.notes_per_bar
  parts = rng.between(max(2, min_length.ceil_div(part_length)), min(4, max_length / part_length))
  var fiddler = Fiddler { rng, metre, away: key.mode.away }
  for part_number in 0..parts { fiddler.play_part(is_high: part_number % 2 == 1) }

  Tune { title, metre, notes: fiddler.played.map(degree => key.pitch_of(degree)) }
}

fn Key.pitch_of(self, degree: Int) -> Pitch {
  Pitch(Int(@tonic) + 12 * degree.floor_div(7) + @mode.scale[degree.floor_mod(7)])
}

type Fiddler {
  rng: Rng,
  metre: Metre,
  away: Int,
  center: Int = 0,  // The degree that the part keeps near.
  played: List<Int> = [],
}

// A part turns back before it strays more than this many degrees from its center.
const reach = 5

fn Fiddler.play_part(edit self, is_high: Bool) {
  @center = if is_high { @rng.between(5, 7) } else { @rng.between(2, 3) }
  bar = @metre.notes_per_bar
  start = @played.size

  @play_bar(0)
  @play_bar([0, 3, 5, @away][@rng.below(4)])
  @play_bar([0, 0, 3, 1][@rng.below(4)])
  @play_bar(@away)

  @play_again(start, 2 * bar)
  @play_ending()

  // The repeat sometimes has a second ending.
  if @rng.below(3) == 0 {
    @play_again(start, 6 * bar)
    @play_ending()
  } else {
    @play_again(start, bars_per_part * bar)
  }
}

fn Fiddler.play_again(edit self, start: Int, count: Int) {
  for at in start..start + count { @played.push(@played[at]) }
}

// Plays two bars, whose last notes step onto the nearest tonic and stay there.
fn Fiddler.play_ending(edit self) {
  @play_bar([0, 3, 5][@rng.below(3)])
  @play_notes(@away, @metre.notes_per_bar - 3)
  last = @last_degree()
  tonic = if last > 3 { 7 } else { 0 }
  @played.extend([
    if last == tonic + 1 or last < tonic { tonic - 1 } else { tonic + 1 },
    tonic,
    tonic,
  ])
}

fn Fiddler.play_bar(edit self, chord: Int) { @play_notes(chord, @metre.notes_per_bar) }

// Each beat starts on a note of the chord, and goes on by steps, leaps and turns.
fn Fiddler.play_notes(edit self, chord: Int, count: Int) {
  var direction = 1
  for at in 0..count {
    is_on_beat = at % @metre.notes_per_beat == 0
    if is_on_beat {
      direction = @choose_direction()
    } else if @rng.below(4) == 0 {
      direction = -direction
    }

    move = if is_on_beat { Move.skip } else { @choose_move() }
    last = @last_degree()
    if (move.apply(last, direction, chord) - @center) * direction > reach { direction = -direction }
    @played.push(move.apply(last, direction, chord))
  }
}

// A skip goes to the next note of the chord, and a leap to one that's further.
type Move = stay | step | skip | leap

fn Move.apply(self, from: Int, direction: Int, chord: Int) -> Int {
  match self {
    :stay => from
    :step => from + direction
    :skip => next_in_chord(from, direction, chord)
    :leap => next_in_chord(from + 2 * direction, direction, chord)
  }
}

fn Fiddler.choose_move(edit self) -> Move {
  match @rng.below(16) {
    0..=9 => :step
    10..=13 => :skip
    14 => :leap
    else => :stay
  }
}

// The further the melody is from its center, the likelier it is to head back.
fn Fiddler.choose_direction(edit self) -> Int {
  if @rng.between(1 - reach, reach) > @last_degree() - @center { 1 } else { -1 }
}

fn Fiddler.last_degree(self) -> Int { @played.last() else @center }

// Returns the nearest degree beyond `from` that's in the triad on `chord`.
fn next_in_chord(from: Int, direction: Int, chord: Int) -> Int {
  var degree = from + direction
  while (degree - chord).floor_mod(7) is not 0 | 2 | 4 { degree += direction }
  degree
}

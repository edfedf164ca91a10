import crc

test "a tune is a few hundred notes in whole parts, and ends on a repeated note" (seed: u64) {
  for tune in collection(seed, 3) {
    expect 190 <= tune.notes.size <= 450
    expect tune.notes.size % (16 * tune.metre.notes_per_bar) == 0
    expect tune.notes[tune.notes.size - 1] == tune.notes[tune.notes.size - 2]
    expect tune.title.words().count() >= 3
  }
}

test "a tune stays between G3 and F#6, where a fiddler can play it" (seed: u64) {
  for tune in collection(seed, 3) { expect tune.notes.all(note => 43 <= note <= 78) }
}

test "a seed always gives the same tunes, however many are asked for" {
  expect collection(7, 5)[..3] == collection(7, 3)
  expect collection(7, 3) != collection(8, 3)
}

test "a seed's tunes and titles are the same in every version" {
  var sum = u32(0)
  for tune in collection(1, 200) {
    sum = crc.crc32(crc.crc32(sum, tune.title), tune.notes.map(note => u8(note)))
  }

  expect sum == 3_342_051_022
}

test "a collection has every metre, and no melody twice" {
  tunes = collection(1, 100)
  expect Metre.all.all(metre => tunes.any(tune => tune.metre == metre))
  expect Set.of(tunes.map(tune => tune.notes)).size == 100
}

test next_in_chord {
  0, 1, 0  => 2
  0, -1, 0 => -3
  4, 1, 0  => 7
  0, 1, 4  => 1
}

test "the tables give the tunes that working out each note does" (seed: u64) {
  expect collection(seed, 8) == List.filled_by(8, at => plain_compose(random.stream(seed, at)))
}

// The plain version, which works in degrees, a note at a time.
fn plain_compose(take stream: Rng) -> Tune {
  var rng = stream
  metre = choose_metre(edit rng)
  key = keys[rng.below(keys.size)]
  title = titles.invent(edit rng, metre)

  part_length = 2 * bars_per_part * metre.notes_per_bar
  parts = rng.between(max(2, min_length.ceil_div(part_length)), min(4, max_length / part_length))
  var fiddler = PlainFiddler { rng, metre, away: key.mode.away }
  for part_number in 0..parts { fiddler.play_part(is_high: part_number % 2 == 1) }

  Tune { title, metre, notes: fiddler.played.map(degree => key.pitch_of(degree)) }
}

type PlainFiddler {
  rng: Rng,
  metre: Metre,
  away: Int,
  center: Int = 0,  // The degree that the part keeps near.
  played: List<Int> = [],
}

fn PlainFiddler.play_part(edit self, is_high: Bool) {
  @center = if is_high { @rng.between(5, 7) } else { @rng.between(2, 3) }
  bar = @metre.notes_per_bar
  start = @played.size

  @play_bar(0)
  @play_bar([0, 3, 5, @away][@rng.below(4)])
  @play_bar([0, 0, 3, 1][@rng.below(4)])
  @play_bar(@away)

  @play_again(start, 2 * bar)
  @play_ending()

  // The repeat sometimes has a second ending.
  if @rng.below(3) == 0 {
    @play_again(start, 6 * bar)
    @play_ending()
  } else {
    @play_again(start, bars_per_part * bar)
  }
}

fn PlainFiddler.play_again(edit self, start: Int, count: Int) {
  for at in start..start + count { @played.push(@played[at]) }
}

// Plays two bars, whose last notes step onto the nearest tonic and stay there.
fn PlainFiddler.play_ending(edit self) {
  @play_bar([0, 3, 5][@rng.below(3)])
  @play_notes(@away, @metre.notes_per_bar - 3)
  last = @last_degree()
  tonic = if last > 3 { 7 } else { 0 }
  @played.extend([
    if last == tonic + 1 or last < tonic { tonic - 1 } else { tonic + 1 },
    tonic,
    tonic,
  ])
}

fn PlainFiddler.play_bar(edit self, chord: Int) { @play_notes(chord, @metre.notes_per_bar) }

// Each beat starts on a note of the chord, and goes on by steps, leaps and turns.
fn PlainFiddler.play_notes(edit self, chord: Int, count: Int) {
  var direction = 1
  for at in 0..count {
    is_on_beat = at % @metre.notes_per_beat == 0
    if is_on_beat {
      direction = @choose_direction()
    } else if @rng.below(4) == 0 {
      direction = -direction
    }

    move = if is_on_beat { Move.skip } else { @choose_move() }
    last = @last_degree()
    if (move.apply(last, direction, chord) - @center) * direction > reach { direction = -direction }
    @played.push(move.apply(last, direction, chord))
  }
}

fn PlainFiddler.choose_move(edit self) -> Move {
  match @rng.below(16) {
    0..=9 => :step
    10..=13 => :skip
    14 => :leap
    else => :stay
  }
}

// The further the melody is from its center, the likelier it is to head back.
fn PlainFiddler.choose_direction(edit self) -> Int {
  if @rng.between(1 - reach, reach) > @last_degree() - @center { 1 } else { -1 }
}

fn PlainFiddler.last_degree(self) -> Int { @played.last() else @center }

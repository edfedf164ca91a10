test "a tune is a few hundred notes in whole parts, and ends on a repeated note" (seed: u64) {
  for tune in collection(seed, 3) {
    expect 190 <= tune.notes.size <= 450
    expect tune.notes.size % (16 * tune.metre.notes_per_bar) == 0
    expect tune.notes[tune.notes.size - 1] == tune.notes[tune.notes.size - 2]
    expect tune.title.words().count() >= 3
  }
}

test "a tune stays between G3 and F#6, where a fiddler can play it" (seed: u64) {
  for tune in collection(seed, 3) { expect tune.notes.all(note => 43 <= note <= 78) }
}

test "a seed always gives the same tunes, however many are asked for" {
  expect collection(7, 5)[..3] == collection(7, 3)
  expect collection(7, 3) != collection(8, 3)
}

test "a collection has every metre, and no melody twice" {
  tunes = collection(1, 100)
  expect Metre.all.all(metre => tunes.any(tune => tune.metre == metre))
  expect Set.of(tunes.map(tune => tune.notes)).size == 100
}

test next_in_chord {
  0, 1, 0  => 2
  0, -1, 0 => -3
  4, 1, 0  => 7
  0, 1, 4  => 1
}

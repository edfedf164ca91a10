// Works out, before a search, how many of a fragment's notes have to be wrong.
//
// If a piece of the fragment is in no tune, in any key, then every match has a wrong note in that
// piece. A backward search comes to the fragment's start last, so it has to keep that much of its
// allowance in hand, and has far fewer branches to try.

// Item n of the result is the least number of the first n notes that are wrong in any match.
// `occurs(from, to)` says whether some tune has the notes in that range, with none wrong.
pub fn of<E>(notes: Size, occurs: fn(Int, Int) -> Bool fails E) -> List<Int> {
  var bounds = List.filled(notes + 1, 0), start = 0
  while notes - start >= 2 and not occurs(start, notes) {
    // The sooner a piece ends, the more room is left for others. Most are short, so this looks
    // twice as far each time until it has passed the end, and then halves the range.
    var found = start + 1, missing = notes
    while missing - found > 1 {
      end = min(found + (found - start) + 2, (found + missing) / 2)
      if occurs(start, end) { found = end } else { missing = end }
    }

    bounds[missing] = 1
    start = missing
  }

  for at in 1..=notes { bounds[at] += bounds[at - 1] }
  bounds
}

test "each piece that doesn't occur adds one, from the note where it ends" {
  expect of(5, (_, _) => true) == [0, 0, 0, 0, 0, 0]
  expect of(5, (_, _) => false) == [0, 0, 1, 1, 2, 2]
  expect of(7, (from, to) => to - from < 3) == [0, 0, 0, 1, 1, 1, 2, 2]
  expect of(6, (from, to) => not (from <= 3 and to >= 5)) == [0, 0, 0, 0, 0, 1, 1]
}

// How well a fragment fits a passage of the same length, in the key that suits it best.

pub data Fit {
  shift: Int,     // How many semitones the passage is above the fragment.
  wrong: Int,     // How many notes still differ after that shift.
  distance: Int,  // How many semitones they're off, in all.
}

// `gaps` has how far each note of the passage is above the fragment's. Of the shifts that leave
// equally few notes wrong, this takes the one that leaves them nearest.
pub fn best(gaps: [Int]) -> Fit {
  require not gaps.is_empty()

  claim result.wrong == gaps.count(gap => gap != result.shift)

  // No other key would make more of the notes right.
  claim every shift: Int { result.wrong <= gaps.count(gap => gap != shift) }

  var found = shifted(gaps, gaps[0])
  for at, shift in gaps {
    invariant every tried in gaps[..at] { found.wrong <= gaps.count(gap => gap != tried) }

    if gaps[..at].has(shift) { continue }
    fit = shifted(gaps, shift)
    if (fit.wrong, fit.distance) < (found.wrong, found.distance) { found = fit }
  }

  found
}

fn shifted(gaps: [Int], shift: Int) -> Fit {
  Fit {
    shift,
    wrong: gaps.count(gap => gap != shift),
    distance: gaps.sum(gap => (gap - shift).abs()),
  }
}

test best {
  [5]          => Fit { shift: 5, wrong: 0, distance: 0 }
  [3, 5, 5, 5] => Fit { shift: 5, wrong: 1, distance: 2 }
  [0, 0, 4, 4] => Fit { shift: 0, wrong: 2, distance: 8 }
  [0, 9, 2]    => Fit { shift: 2, wrong: 2, distance: 9 }
}

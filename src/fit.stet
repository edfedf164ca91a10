// How well a fragment fits a passage of the same length, in the key that suits it best.
import ./intervals
import ./pitch { Pitch }

pub data Fit {
  shift: Int,     // How many semitones the passage is above the fragment.
  wrong: Int,     // How many notes still differ after that shift.
  distance: Int,  // How many semitones they're off, in all.
}

// The fewest notes that any key leaves wrong, in a passage with these gaps.
pub spec fn fewest_wrong(gaps: [Int]) -> Int {
  claim 0 <= result <= gaps.size
  claim gaps.size == 0 or any shift in gaps { result == wrong_in(gaps, shift) }
  claim every shift in gaps { result <= wrong_in(gaps, shift) }

  if gaps.size == 0 { return 0 }
  min(fewest_wrong(gaps[1..]) + 1, wrong_in(gaps, gaps[0]))
}

pub spec fn wrong_in(gaps: [Int], shift: Int) -> Int { gaps.count(gap => gap != shift) }

spec fn distance_in(gaps: [Int], shift: Int) -> Int { gaps.sum(gap => (gap - shift).abs()) }

// That holds even for a key that makes no note right.
pub proof fn no_key_is_better(gaps: [Int], shift: Int) {
  claim fewest_wrong(gaps) <= wrong_in(gaps, shift)
}

// How far a passage with these intervals is above the fragment at each note, if their last notes
// are the same.
pub spec fn gaps_of(fragment: [Pitch], symbols: [u8]) -> [Int] {
  require fragment.size == symbols.size + 1

  claim result.size == fragment.size and result[symbols.size] == 0
  claim every at, symbol in symbols {
    result[at] + fragment[at] + intervals.semitones(symbol) == result[at + 1] + fragment[at + 1]
  }

  if symbols.size == 0 { return [0] }
  later = gaps_of(fragment[1..], symbols[1..])
  [later[0] + fragment[1] - intervals.semitones(symbols[0]) - fragment[0]] + later
}

// So a count of wrong gaps is a count of wrong notes, in some key.
pub proof fn gaps_are_in_one_key(fragment: [Pitch], symbols: [u8], notes: [Pitch]) {
  require fragment.size == notes.size, intervals.are_intervals_of(symbols, notes)

  claim every at in 0..notes.size {
    gaps_of(fragment, symbols)[at] + notes[symbols.size] - fragment[symbols.size]
      == notes[at] - fragment[at]
  }
}

// `gaps` has how far each note of the passage is above the fragment's. Of the shifts that leave
// equally few notes wrong, this takes the one that leaves them nearest.
pub fn best(gaps: [Int]) -> Fit {
  require not gaps.is_empty()

  claim result.wrong == gaps.count(gap => gap != result.shift)

  // No other key would make more of the notes right.
  claim every shift: Int { result.wrong <= gaps.count(gap => gap != shift) }
  claim result.wrong == fewest_wrong(gaps)

  // Nor would one that's as good leave the wrong ones nearer.
  claim result.distance == distance_in(gaps, result.shift)
  claim every shift in gaps {
    result.wrong < wrong_in(gaps, shift) or result.distance <= distance_in(gaps, shift)
  }

  var found = shifted(gaps, gaps[0])
  for at, shift in gaps {
    invariant every tried in gaps[..at] { found.wrong <= gaps.count(gap => gap != tried) }
    invariant found.distance == distance_in(gaps, found.shift)
    invariant every tried in gaps[..at] {
      found.wrong < wrong_in(gaps, tried) or found.distance <= distance_in(gaps, tried)
    }

    if gaps[..at].has(shift) { continue }
    fit = shifted(gaps, shift)
    if (fit.wrong, fit.distance) < (found.wrong, found.distance) { found = fit }
  }

  found
}

fn shifted(gaps: [Int], shift: Int) -> Fit {
  Fit {
    shift,
    wrong: gaps.count(gap => gap != shift),
    distance: gaps.sum(gap => (gap - shift).abs()),
  }
}

test best {
  [5]          => Fit { shift: 5, wrong: 0, distance: 0 }
  [3, 5, 5, 5] => Fit { shift: 5, wrong: 1, distance: 2 }
  [0, 0, 4, 4] => Fit { shift: 0, wrong: 2, distance: 8 }
  [0, 9, 2]    => Fit { shift: 2, wrong: 2, distance: 9 }
}

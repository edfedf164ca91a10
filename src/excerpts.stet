// Lays a fragment over the places in a tune where it matched.
import ./fit
import ./pitch { Pitch }
import ./sheet { Passage, Underline }
import ./tune { Tune }

pub data Excerpt {
  passage: Passage,
  shift: Int,           // How many semitones the tune is above the fragment.
  errors: List<Int>,    // How many semitones sharp each remembered note is, after that shift.
  repeats: List<Size>,  // Where later matches start whose surrounding bars are just the same.
}

// `starts` are where the matches begin. The excerpts keep their order.
pub fn gather(tune: Tune, fragment: [Pitch], starts: [Size]) -> List<Excerpt> {
  var by_surroundings = Map<(List<Pitch>, Int), Excerpt>()
  for start in starts {
    excerpt = lay_over(tune, fragment, start)
    (from, to) = sheet.surroundings(tune, excerpt.passage)
    surroundings = (copy tune.notes[from..to], start - from)
    if edit by_surroundings.get(surroundings) is some(earlier) {
      earlier.repeats.push(start)
    } else {
      by_surroundings.put(surroundings, excerpt)
    }
  }

  by_surroundings.values()
}

fn lay_over(tune: Tune, fragment: [Pitch], start: Size) -> Excerpt {
  require not fragment.is_empty(), start + fragment.size <= tune.notes.size

  // A note is underlined as right just when, in the key that's reported, it's the tune's own note.
  claim result.passage.start == start and result.passage.underlines.size == fragment.size
  claim every at in 0..fragment.size {
    (result.passage.underlines[at] == :right)
      == (fragment[at] + result.shift == tune.notes[start + at])
  }

  // No other key would leave fewer wrong, and putting each error right gives the tune's own note.
  claim every other: Int {
    fit.wrong_in(result.errors, 0) <= fit.wrong_in(result.errors, other)
  }

  claim result.errors.size == fragment.size and every at, error in result.errors {
    fragment[at] + result.shift - error == tune.notes[start + at]
  }

  gaps = List.filled_by(fragment.size, at => Int(tune.notes[start + at]) - Int(fragment[at]))
  shift = fit.best(gaps).shift
  errors = gaps.map(gap => shift - gap)
  prove every other: Int {
    fit.wrong_in(errors, other) == fit.wrong_in(gaps, shift - other)
  }

  underlines = errors.map(error => if error == 0 { Underline.right } else { Underline.wrong })
  Excerpt { passage: Passage { start, underlines }, shift, errors, repeats: [] }
}

// Works out, before a search, how many of a fragment's notes have to be wrong.
//
// If a piece of the fragment is in no tune, in any key, then every match has a wrong note in that
// piece. A backward search comes to the fragment's start last, so it has to keep that much of its
// allowance in hand, and has far fewer branches to try.
import ./fit { fewest_wrong, gaps_of, wrong_in }
import ./fm_index { Reader, Trail, steps_follow }
import ./intervals
import ./pitch { Pitch }
import ./source { Source }

// A passage with these gaps has at least `bounds[n]` more wrong notes than it has from note n on.
pub spec fn are_bounds_of(bounds: [Int], gaps: [Int]) -> Bool {
  bounds.size <= gaps.size + 1
    and every note, bound in bounds { bound + fewest_wrong(gaps[note..]) <= fewest_wrong(gaps) }
}

// Item n of the result is the least number of the first n notes that are wrong in any match.
pub fn of<S: Source>(edit reader: Reader<S>, fragment: [Pitch]) -> List<Int> {
  require not fragment.is_empty()

  claim identical(reader.index, old reader.index)
  claim if succeeds { result.size == fragment.size + 1 and result[0] == 0 }

  // No bound is too high for any passage in the index.
  claim every trail: Trail {
    if succeeds and reader.index.has_trail(trail, fragment.size - 1) and steps_follow(trail) {
      are_bounds_of(result, gaps_of(fragment, trail.symbols))
    }
  }

  symbols = intervals.of(fragment)
  var bounds: List<Int> = [0]
  loop {
    invariant identical(reader.index, old reader.index)

    start = bounds.size - 1
    spec earlier = bounds
    missing = missing_piece(edit reader, symbols, start)
    bounds.grow_to((missing else fragment.size) + 1, bounds[start])
    if missing is some(end) { bounds[end] += 1 }
    prove every trail: Trail {
      if reader.index.has_trail(trail, symbols.size) and steps_follow(trail) {
        are_bounds_of(bounds, gaps_of(fragment, trail.symbols))
      }
    } by {
      gaps = gaps_of(fragment, trail.symbols)
      prove every note in start..=gaps.size {
        fewest_wrong(gaps[note..]) <= fewest_wrong(gaps[start..])
      } by {
        wrong_notes_add_up(gaps, start, note)
      }

      if missing is some(end) { wrong_notes_add_up(gaps, start, end) }
    }

    if missing is none { return bounds }
  }
}

// A piece has a wrong note unless its gaps are all the same.
proof fn wrong_notes_add_up(gaps: [Int], from: Int, to: Int) {
  require 0 <= from <= to <= gaps.size

  claim fewest_wrong(gaps[to..]) <= fewest_wrong(gaps[from..])
  claim if any at in from..to - 1 { gaps[at] != gaps[at + 1] } {
    fewest_wrong(gaps[to..]) < fewest_wrong(gaps[from..])
  }

  prove every shift in gaps[from..] {
    wrong_in(gaps[from..], shift) >= wrong_in(gaps[from..to], shift) + fewest_wrong(gaps[to..])
  }

  prove every shift in gaps[from..] {
    if wrong_in(gaps[from..to], shift) == 0 {
      every at in from..to { gaps[at] == shift }
    }
  }
}

// Returns the end of the shortest piece from this note on that's in no tune, if there is one.
fn missing_piece<S: Source>(edit reader: Reader<S>, symbols: [u8], start: Size) -> Size? {
  claim identical(reader.index, old reader.index)
  claim if succeeds and result is some(end) { start < end <= symbols.size + 1 }
  claim every trail: Trail {
    if succeeds and reader.index.has_trail(trail, symbols.size) and steps_follow(trail) {
      if result is some(end) { differs(trail, symbols, start, end) }
    }
  }

  notes = symbols.size + 1
  if notes - start < 2 or occurs(edit reader, symbols, start, notes) { return none }

  // The sooner a piece ends, the more room is left for others. Most are short, so this looks twice
  // as far each time until it has passed the end, and then halves the range.
  var found = start + 1, missing = notes
  while missing - found > 1 {
    // Only a piece that was looked for, and not found, is ever returned.
    invariant every trail: Trail {
      if reader.index.has_trail(trail, symbols.size) and steps_follow(trail) {
        differs(trail, symbols, start, missing)
      }
    }

    end = min(found + (found - start) + 2, (found + missing) / 2)
    if occurs(edit reader, symbols, start, end) { found = end } else { missing = end }
  }

  missing
}

spec fn differs(trail: Trail, symbols: [u8], from: Int, to: Int) -> Bool {
  any at in from..to - 1 { trail.symbols.get(at) != symbols.get(at) }
}

// Whether some tune has the notes in this range, with none wrong.
fn occurs<S: Source>(edit reader: Reader<S>, symbols: [u8], from: Size, to: Size) -> Bool {
  require from < to <= symbols.size + 1

  claim identical(reader.index, old reader.index)
  claim every trail: Trail {
    if succeeds and reader.index.has_trail(trail, symbols.size) and steps_follow(trail) {
      result or differs(trail, symbols, from, to)
    }
  }

  var rows = reader.index.all_rows()
  for at in reverse from..to - 1 {
    invariant every trail: Trail {
      if reader.index.has_trail(trail, symbols.size) and steps_follow(trail) {
        rows.has(trail.rows[at]) or differs(trail, symbols, from, to)
      }
    }

    rows = reader.longer_phrase(rows, symbols[at])
    if rows.size() == 0 { return false }
  }

  true
}

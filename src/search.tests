import random
import ./composer
import ./index_file
import ./samples { file_of, matches_in, notes }
import ./tune { Tune, max_notes }

// The plain version: lays the fragment over every passage of every tune, in each key that would
// make one of its notes right. It knows nothing of intervals.
fn scan(tunes: [Tune], fragment: [Pitch], allowance: Int) -> List<Match> {
  var matches = List<Match>()
  for number, tune in tunes {
    for start in 0..=tune.notes.size - fragment.size {
      var best = (Int.max_value(), 0)
      for anchor, anchor_note in fragment {
        shift = Int(tune.notes[start + anchor]) - anchor_note
        var wrong = 0, distance = 0
        for at, note in fragment {
          error = (Int(tune.notes[start + at]) - (Int(note) + shift)).abs()
          wrong += Int(error > 0)
          distance += error
        }

        if (wrong, distance) < best { best = (wrong, distance) }
      }

      if best.0 <= allowance {
        matches.push(Match {
          tune: u32(number),
          start: u16(start),
          wrong: u16(best.0),
          distance: u32(best.1),
        })
      }
    }
  }

  matches
}

fn untitled(notes: [Pitch]) -> Tune { Tune { title: "", metre: :jig, notes } }

fn find_in(tunes: [Tune], fragment: [Pitch], allowance: Size) -> List<Match> {
  file = file_of(tunes)
  matches_in(index_file.decode(file), fragment, allowance)
}

// Returns each match's tune, start and count of wrong notes.
fn found_in(melodies: [Str], fragment: Str, allowance: Size) -> List<(Int, Int, Int)> {
  find_in(melodies.map(names => untitled(notes(names))), notes(fragment), allowance)
    .map(each => (Int(each.tune), Int(each.start), Int(each.wrong)))
}

test "a fragment is found in another key" {
  expect found_in(["A A D E F# D A"], "G A B G", 0) == [(0, 2, 0)]
}

test "one wrong note costs one, whether it's first, last or in between" {
  fragment = each("A E F# A d", "D E G A d", "D E F# A c")
  expect found_in(["D E F# A d"], fragment, 1) == [(0, 0, 1)]
  expect found_in(["D E F# A d"], fragment, 0) == []
}

test "one wrong interval in the middle is a change of key, and not one wrong note" {
  expect found_in(["C D E F G A"], "C D E F# G# A#", 2) == []
  expect found_in(["C D E F G A"], "C D E F# G# A#", 3) == [(0, 0, 3)]
}

test "no match runs from one tune into the next, even with every note allowed to be wrong" {
  expect found_in(["C D E", "F G A"], "D E F G", each(0..=4)) == []
}

// With few pitches, most fragments nearly match somewhere. The two extremes give the widest gaps.
table FewPitches | pitch: Pitch {
  lowest         | 0
  c              | 48
  c_sharp        | 49
  d              | 50
  highest        | 119
}

type Phrase = List<FewPitches> where 1 <= it.size <= 24
type Fragment = List<FewPitches> where 1 <= it.size <= 7
type Allowance = Int where 0 <= it <= 7

test "a search finds what a scan does" (
  melodies: List<Phrase>,
  remembered: Fragment,
  allowance: Allowance,
) {
  tunes = melodies.map(melody => untitled(melody.map(note => note.pitch)))
  fragment = remembered.map(note => note.pitch)
  expect find_in(tunes, fragment, allowance) == scan(tunes, fragment, allowance)
}

test "a search of composed tunes finds what a scan does" (seed: u64) {
  var rng = random.new(seed)
  tunes = composer.collection(seed, 4)
  start = rng.below(150)
  passage = tunes[rng.below(4)].notes[start..start + rng.between(3, 12)]
  var fragment = passage.map(note => Pitch(note + 3))
  allowance = rng.between(1, 3)
  for _ in 0..allowance { fragment[rng.below(fragment.size)] -= u8(rng.between(1, 3)) }

  matches = find_in(tunes, fragment, allowance)
  expect matches == scan(tunes, fragment, allowance) and not matches.is_empty()
}

test "a fragment may be as long as the longest tune, or longer" {
  tunes = [untitled(List.filled(max_notes, Pitch(50)))]
  expect find_in(tunes, List.filled(max_notes, Pitch(40)), 1).size == 1
  expect find_in(tunes, List.filled(max_notes + 1, Pitch(40)), 1) == []
}

test "a search with many matches, or many wrong notes, is shared out and finds what a scan does" {
  tunes = composer.collection(3, 12)
  (size, allowance) = each((1, 0), (3, 1), (9, 5))
  fragment = tunes[5].notes[40..40 + size]
  expect find_in(tunes, fragment, allowance) == scan(tunes, fragment, allowance)
}

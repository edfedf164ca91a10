// Finds a fragment in any key, with some of its notes wrong, by a backward search that branches.
//
// One wrong note disturbs two intervals, or one if it's first or last, and two wrong intervals
// needn't be one wrong note. So the search doesn't count intervals. It follows each note's *gap*,
// which is how far the tune is above the fragment there, taking the gap at the last note to be 0.
// The right notes are the largest group with the same gap, and the rest are wrong. Adding a note
// never makes fewer wrong, so a branch can stop as soon as it's over the allowance. Each branch
// spells a different phrase, so nothing is found twice.
import parallel
import ./damage { Damage }
import ./fit { Fit }
import ./fm_index { Index, Place, Rows }
import ./intervals
import ./pitch { Pitch }
import ./suffixes { separator }
import ./tunebook { Tunebook }

// `start` is the position of the first note. `wrong` and `distance` are as in a Fit.
pub data Match { tune: u32, start: u16, wrong: u16, distance: u32 }

// Returns every match with at most `allowance` wrong notes, in order of tune and position.
pub fn find(book: Tunebook, fragment: [Pitch], allowance: Size) -> List<Match> {
  require not fragment.is_empty()

  // This also limits how deep the search recurses, to the length of the longest tune.
  if book.index.sizes.all(size => size < fragment.size) { return [] }

  var search = Search {
    index: book.index,
    fragment,
    allowance,
    gaps: List.filled(fragment.size, 0),
  }

  search.gap_counts[widest_gap] = 1
  search.extend(book.index.all_rows(), fragment.size - 1, 1)

  var matches = parallel.map(search.hits, hit => {
    place = book.index.locate(hit.row)
    if not lies_within(book, place, fragment.size) { fail Damage.inconsistent }
    Match { tune: place.string, start: place.offset, wrong: hit.wrong, distance: hit.distance }
  })

  matches.sort_by_int(each => (Int(each.tune) << 16) + each.start)
  matches
}

// Only a forged index can place a match where its tune has no room for it.
fn lies_within(book: Tunebook, place: Place, notes: Size) -> Bool {
  Int(place.offset) + notes <= book.index.sizes[place.string]
}

// A gap is the difference of two intervals, one in the tune and one in the fragment.
const widest_gap = 2 * pitch.highest

// A match that hasn't been located yet.
data Hit { row: u32, wrong: u16, distance: u32 }

type Search {
  index: read Index,
  fragment: [Pitch],
  allowance: Size,
  gaps: List<Int>,  // For each note of the fragment that the current branch has reached.
  gap_counts: [Int; 2 * widest_gap + 1] = [0; 2 * widest_gap + 1],  // How many have each gap.
  hits: List<Hit> = [],
}

// `rows` are the passages that line up with the fragment from note `reached` to its end, and
// `right` of those notes agree.
fn Search.extend(edit self, rows: Rows, reached: Int, right: Int) {
  if reached == 0 { return @record(rows) }

  // Most deep branches have one row, and then there's just one interval to try.
  if rows.size() == 1 {
    symbol = @index.step_back(rows.from).0
    if symbol != separator { @try_interval(symbol, rows, reached, right) }
    return
  }

  // The alphabet has no separator, so no branch leads into the tune before.
  for at in 0..@index.alphabet.size { @try_interval(@index.alphabet[at], rows, reached, right) }
}

fn Search.try_interval(edit self, symbol: u8, rows: Rows, reached: Int, right: Int) {
  note = reached - 1
  remembered = Int(@fragment[reached]) - Int(@fragment[note])
  gap = @gaps[reached] + remembered - intervals.semitones(symbol)
  if gap.abs() > widest_gap { return }  // No tune spans that much.

  now_right = max(right, @gap_counts[widest_gap + gap] + 1)
  if @fragment.size - note - now_right > @allowance { return }

  longer = @index.prepend(symbol, rows)
  if longer.size() == 0 { return }

  @gaps[note] = gap
  @gap_counts[widest_gap + gap] += 1
  @extend(longer, note, now_right)
  @gap_counts[widest_gap + gap] -= 1
}

fn Search.record(edit self, rows: Rows) {
  Fit { wrong, distance, .. } = fit.best(@gaps)
  for row in rows.from..rows.to {
    @hits.push(Hit { row: u32(row), wrong: u16(wrong), distance: u32(distance) })
  }
}

// Finds a fragment in any key, with some of its notes wrong, by a backward search that branches.
//
// One wrong note disturbs two intervals, or one if it's first or last, and two wrong intervals
// needn't be one wrong note. So the search doesn't count intervals. It follows each note's *gap*,
// which is how far the tune is above the fragment there, taking the gap at the last note to be 0.
// The right notes are the largest group with the same gap, and the rest are wrong. Adding a note
// never makes fewer wrong, so a branch can stop as soon as its wrong notes, with those that are
// sure to come, are over the allowance. Each branch spells a different phrase, so nothing is found
// twice.
import parallel
import ./damage { Damage }
import ./fit { Fit }
import ./fm_index { Index, Rows }
import ./intervals
import ./lower_bounds
import ./pitch { Pitch }
import ./strings { Place }
import ./tunebook { Tunebook }
import ./wavelet { Span }

// `start` is the position of the first note. `wrong` and `distance` are as in a Fit.
pub data Match { tune: u32, start: u16, wrong: u16, distance: u32 }

// Returns every match with at most `allowance` wrong notes, in order of tune and position.
pub fn find(book: Tunebook, fragment: [Pitch], allowance: Size) -> List<Match> {
  require not fragment.is_empty()

  // No match runs past the end of its tune.
  claim if succeeds {
    every found in result {
      found.tune < book.index.sizes.size
        and found.start + fragment.size <= book.index.sizes[found.tune]
    }
  }

  // This also limits how deep the search recurses, to the length of the longest tune.
  if book.index.sizes.all(size => size < fragment.size) { return [] }

  var matches = parallel.map(find_hits(book.index, fragment, allowance), hit => {
    place = book.index.locate(hit.row)
    if not lies_within(book, place, fragment.size) { fail Damage.inconsistent }
    Match { tune: place.string, start: place.offset, wrong: hit.wrong, distance: hit.distance }
  })

  matches.sort_by_int(each => (Int(each.tune) << 16) + each.start)
  matches
}

// Only a forged index can place a match where its tune has no room for it.
fn lies_within(book: Tunebook, place: Place, notes: Size) -> Bool {
  Int(place.offset) + notes <= book.index.sizes[place.string]
}

// A gap is the difference of two intervals, one in the tune and one in the fragment.
const widest_gap = 2 * pitch.highest

// A match that hasn't been located yet.
data Hit { row: u32, wrong: u16, distance: u32 }

// The most notes of a branch that have the same gap, and that gap, unless there's a tie.
data Lead { notes: Int, gap: Int? }

type Search {
  index: read Index,
  fragment: [Pitch],
  allowances: [Int],  // How many may be wrong, of the notes from each one to the end.
  gaps: List<Int>,  // For each note of the fragment that the current branch has reached.
  gap_counts: [Int; 2 * widest_gap + 1] = [0; 2 * widest_gap + 1],  // How many have each gap.
  branches: List<Span> = [],  // A stack, which saves making a list at each step.
  hits: List<Hit> = [],
}

fn Search.new(index: Index, fragment: [Pitch], allowances: [Int]) -> Search {
  var search = Search { index, fragment, allowances, gaps: List.filled(fragment.size, 0) }
  search.gap_counts[widest_gap] = 1  // The last note's gap.
  search
}

// Each choice of the last interval is searched separately, so that they can share out the cores.
fn find_hits(index: Index, fragment: [Pitch], allowance: Size) -> List<Hit> {
  if fragment.size == 1 {
    return List.filled_by(index.all_rows().size(), row => Hit {
      row: u32(row),
      wrong: 0,
      distance: 0,
    })
  }

  symbols = intervals.of(fragment)
  allowances = lower_bounds
    .of(fragment.size, (from, to) => occurs(index, symbols[from..to - 1]))
    .map(bound => allowance - bound)

  var last_intervals = List<Span>()
  index.add_longer_phrases(index.all_rows(), edit last_intervals)
  hits_by_interval = parallel.map(last_intervals, branch => {
    var search = Search(index, fragment, allowances)
    search.follow(branch, fragment.size - 2, Lead { notes: 1, gap: 0 })
    take search.hits
  })

  hits_by_interval.flat_map(hits => hits)
}

fn occurs(index: Index, phrase: [u8]) -> Bool {
  var rows = index.all_rows()
  for symbol in reverse phrase {
    rows = index.longer_phrase(rows, symbol)
    if rows.size() == 0 { return false }
  }

  true
}

// The branch's passages line up with the fragment from `note` to its end, and begin with the
// branch's interval. `earlier` is the lead among the notes after this one.
fn Search.follow(edit self, branch: Span, note: Int, earlier: Lead) {
  gap = @gaps[note + 1] + @interval_after(note) - intervals.semitones(branch.symbol)
  if gap.abs() > widest_gap { fail Damage.inconsistent }

  lead = earlier.after(gap, @gap_counts[widest_gap + gap] + 1)
  wrong = @fragment.size - note - lead.notes
  if wrong > @allowances[note] { return }

  @gaps[note] = gap
  rows = Rows { from: branch.from, to: branch.to }
  if note == 0 { return @record(rows) }

  @gap_counts[widest_gap + gap] += 1
  if wrong == @allowances[note - 1] and lead.gap is some(right_gap) {
    // The next note has to be right, and only one interval makes it so.
    if intervals.symbol(gap + @interval_after(note - 1) - right_gap) is some(symbol) {
      Rows { from, to } = @index.longer_phrase(rows, symbol)
      if from < to { @follow(Span { symbol, from, to }, note - 1, lead) }
    }
  } else {
    outer_branches = @branches.size
    @index.add_longer_phrases(rows, edit @branches)
    while @branches.size > outer_branches and @branches.pop() is some(longer) {
      @follow(longer, note - 1, lead)
    }
  }

  @gap_counts[widest_gap + gap] -= 1
}

fn Search.interval_after(self, note: Int) -> Int { Int(@fragment[note + 1]) - Int(@fragment[note]) }

// Returns the lead once this many notes have this gap.
fn Lead.after(self, gap: Int, notes: Int) -> Lead {
  if notes < @notes {
    self
  } else {
    Lead { notes, gap: if notes > @notes { gap } else { none } }
  }
}

fn Search.record(edit self, rows: Rows) {
  Fit { wrong, distance, .. } = fit.best(@gaps)
  for row in rows.from..rows.to {
    @hits.push(Hit { row: u32(row), wrong: u16(wrong), distance: u32(distance) })
  }
}

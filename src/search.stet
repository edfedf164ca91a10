// Finds a fragment in any key, with some of its notes wrong, by a backward search that branches.
//
// One wrong note disturbs two intervals, or one if it's first or last, and two wrong intervals
// needn't be one wrong note. So the search doesn't count intervals. It follows each note's *gap*,
// which is how far the tune is above the fragment there, taking the gap at the last note to be 0.
// The right notes are the largest group with the same gap, and the rest are wrong. Adding a note
// never makes fewer wrong, so a branch can stop as soon as its wrong notes, with those that are
// sure to come, are over the allowance. Each branch spells a different phrase, so nothing is found
// twice.
part proofs/search

import parallel
import ./damage { Damage }
import ./fit { Fit, fewest_wrong, gaps_of, wrong_in }
import ./fm_index { Branch, Index, Reader, Rows, Trail, Walker, are_steps, is_step, steps_follow }
import ./intervals
import ./lower_bounds
import ./pitch { Pitch }
import ./source { Source }
import ./strings { separator }
import ./tunebook { Tunebook }

// `start` is the position of the first note. `wrong` and `distance` are as in a Fit.
pub data Match { tune: u32, start: u16, wrong: u16, distance: u32 }

pub spec fn is_by_tune(matches: [Match]) -> Bool {
  matches.sorted((one, other) => one.tune < other.tune)
}

// Puts matches in order of tune and position.
pub fn in_order(take matches: List<Match>) -> List<Match> {
  claim is_permutation(result, old matches) and is_by_tune(result)

  var sorted = matches
  sorted.sort_by_int(each => (Int(each.tune) << 16) + each.start)
  sorted
}

// Returns every match with at most `allowance` wrong notes, in batches and in no particular order.
pub fn find<S: Source>(book: Tunebook<S>, fragment: [Pitch], allowance: Size) -> List<List<Match>> {
  require not fragment.is_empty()

  // No match runs past the end of its tune.
  claim if succeeds {
    every batch in result {
      every found in batch {
        found.tune < book.index.strings
          and found.start + fragment.size <= book.index.shape(found.tune).size
      }
    }
  }

  // This also limits how deep the search recurses, to the length of the longest tune.
  if book.size() == 0 or book.index.longest < fragment.size { return [] }

  hits = find_hits(book.index, book.source, fragment, allowance)
  batches = in_batches(hits)
  if batches.size > 2 and book.source.in_memory() is some(memory) {
    return parallel.map(batches, batch => locate(book.index, memory, hits, batch, fragment.size))
  }

  batches.map(batch => locate(book.index, book.source, hits, batch, fragment.size))
}

// A couple of batches are located in less time than it takes to start the other cores.
const rows_per_batch = 512

// Each walker's tag is the position of its hit.
fn in_batches(hits: [Hit]) -> List<List<Walker>> {
  var batches = List<List<Walker>>(), room = 0
  for tag, hit in hits {
    var row = Int(hit.from)
    while row < hit.to {
      if room == 0 {
        batches.push([])
        room = rows_per_batch
      }

      size = min(hit.to - row, room)
      batches[batches.size - 1].push(Walker { row: u32(row), size: u32(size), tag: u32(tag) })
      (row, room) = (row + size, room - size)
    }
  }

  batches
}

fn locate<S: Source>(
  index: Index,
  source: S,
  hits: [Hit],
  batch: [Walker],
  notes: Size,
) -> List<Match> {
  claim if succeeds {
    every found in result { lies_within(index, found, notes) }
  }

  var matches = List<Match>(), reader = index.reader(source)
  matches.reserve_exact(batch.sum(walker => Int(walker.size)))
  reader.locate(copy batch, (tag, place) => {
    Hit { wrong, distance, .. } = hits[tag]
    matches.push(Match { tune: place.string, start: place.offset, wrong, distance })
  })

  if not matches.all(found => lies_within(index, found, notes)) { fail Damage.inconsistent }
  matches
}

// Only a forged index can place a match where its tune has no room for it.
fn lies_within(index: Index, found: Match, notes: Size) -> Bool {
  found.tune < index.strings and Int(found.start) + notes <= index.shape(found.tune).size
}

// A gap is the difference of two intervals, one in the tune and one in the fragment.
const widest_gap = 2 * pitch.highest

// The rows of one phrase's matches, before they're located.
data Hit { from: u32, to: u32, wrong: u16, distance: u32 }

// The count of wrong notes of each hit that has this row.
spec fn reports(hits: [Hit], row: Int) -> [Int] {
  hits.filter(hit => hit.from <= row < hit.to).map(hit => Int(hit.wrong))
}

// A trail of intervals, which may run over the end of a tune.
spec fn is_music(trail: Trail) -> Bool {
  every symbol in trail.symbols {
    symbol == separator or intervals.semitones(symbol).abs() <= pitch.highest
  }
}

// What a scan would report there: the count of wrong notes, if it's all one tune and is allowed.
spec fn scan_of(trail: Trail, fragment: [Pitch], allowance: Int) -> [Int] {
  require fragment.size == trail.symbols.size + 1

  wrong = fewest_wrong(gaps_of(fragment, trail.symbols))
  if wrong <= allowance and not trail.symbols.has(separator) { [wrong] } else { [] }
}

// The most notes of a branch that have the same gap, and that gap, unless there's a tie.
data Lead { notes: Int, gap: Int? }

type Search<S: Source> {
  reader: Reader<S>,
  fragment: [Pitch],
  allowances: [Int],  // How many may be wrong, of the notes from each one to the end.
  gaps: List<Int>,  // For each note of the fragment that the current branch has reached.
  gap_counts: [Int; 2 * widest_gap + 1] = [0; 2 * widest_gap + 1],  // How many have each gap.
  branches: List<Branch> = [],  // A stack, which saves making a list at each step.
  hits: List<Hit> = [],
}
  claim @gaps.size == @fragment.size and @allowances.size == @fragment.size + 1

fn find_hits<S: Source>(index: Index, source: S, fragment: [Pitch], allowance: Size) -> List<Hit> {
  if fragment.size == 1 {
    return [Hit { from: 0, to: u32(index.all_rows().to), wrong: 0, distance: 0 }]
  }

  var reader = index.reader(source)
  (last_intervals, allowances) = prepare(edit reader, fragment, allowance)

  // Each choice of the last interval can be searched separately, to share out the cores.
  if is_long_search(allowances) and source.in_memory() is some(memory) {
    return parallel
      .map(last_intervals, branch => {
        search_from(index.reader(memory), [branch], fragment, allowances)
      })
      .flatten()
  }

  search_from(reader, last_intervals, fragment, allowances)
}

// Returns the branches to start from, and the allowance at each note.
fn prepare<S: Source>(
  edit reader: Reader<S>,
  fragment: [Pitch],
  allowance: Size,
) -> (List<Branch>, List<Int>) {
  require fragment.size >= 2

  // Between them, those branches owe just what a scan would report.
  claim every trail: Trail {
    if succeeds
        and reader.index.has_trail(trail, fragment.size - 1)
        and is_music(trail)
        and steps_follow(trail) {
      can_start(trail, reader.index, result.0, fragment, result.1)
        and owed_by(result.0, trail, fragment, result.1, fragment.size - 2)
          == scan_of(trail, fragment, allowance)
    }
  }

  allowances = lower_bounds.of(edit reader, fragment).map(bound => allowance - bound)
  var last_intervals = List<Branch>()
  _ = reader.add_longer_phrases(reader.index.all_rows(), edit last_intervals)
  prove every trail: Trail {
    if reader.index.has_trail(trail, fragment.size - 1)
        and is_music(trail)
        and steps_follow(trail) {
      can_find(trail, reader.index, fragment, allowances)
        and are_steps(trail, reader.index.all_rows(), last_intervals)
    }
  }

  (last_intervals, allowances)
}

// Nearly every phrase of six notes occurs, so the work depends on how many of those may be wrong.
fn is_long_search(allowances: [Int]) -> Bool {
  allowances.size > 6 and allowances[allowances.size - 7] >= 3
}

fn search_from<S: Source>(
  take reader: Reader<S>,
  last_intervals: [Branch],
  fragment: [Pitch],
  allowances: [Int],
) -> List<Hit> {
  require fragment.size >= 2, allowances.size == fragment.size + 1

  // The hits report all that the branches owe, once each, and nothing else.
  claim every trail: Trail {
    if succeeds
        and can_start(trail, old reader.index, last_intervals, fragment, allowances)
        and steps_follow(trail) {
      reports(result, trail.rows[0])
        == owed_by(last_intervals, trail, fragment, allowances, fragment.size - 2)
    }
  }

  var search = Search { reader, fragment, allowances, gaps: List.filled(fragment.size, 0) }
  search.gap_counts[widest_gap] = 1  // The last note's gap.
  (note, lead) = (fragment.size - 2, Lead { notes: 1, gap: 0 })
  for branch in last_intervals { search.follow(branch, note, lead) }

  take search.hits
}

// The branch's passages line up with the fragment from `note` to its end, and begin with the
// branch's interval. `earlier` is the lead among the notes after this one.
fn Search.follow(edit self, branch: Branch, note: Int, earlier: Lead) {
  proved require 0 <= note < @fragment.size - 1 and @has_reached(note + 1, earlier)

  claim if succeeds { @keeps(old self, note + 1) }
  claim every trail: Trail {
    if succeeds and (old self).can_follow(trail, branch, note) and steps_follow(trail) {
      reports(@hits, trail.rows[0])
        == reports(old @hits, trail.rows[0])
          + owed_by([branch], trail, @fragment, @allowances, note)
    }
  }

  gap = @gaps[note + 1] + @interval_after(note) - intervals.semitones(branch.symbol)
  if gap.abs() > widest_gap { fail Damage.inconsistent }

  lead = earlier.after(gap, @gap_counts[widest_gap + gap] + 1)
  wrong = @fragment.size - note - lead.notes
  spec gaps = [gap] + @gaps[note + 1..]
  prove is_lead(lead, gaps)
  prove every trail: Trail {
    if @can_follow(trail, branch, note) and branch.rows.has(trail.rows[note]) {
      gaps_of(@fragment, trail.symbols)[note..] == gaps
    }
  }

  if wrong > @allowances[note] { return }

  @gaps[note] = gap
  prove @gaps[note..] == gaps
  if note == 0 { return @record(branch.rows) }

  @gap_counts[widest_gap + gap] += 1
  if wrong == @allowances[note - 1] and lead.gap is some(right_gap) {
    @follow_right_note(branch.rows, note - 1, lead, right_gap)
  } else {
    @follow_any_note(branch.rows, note - 1, lead)
  }

  @gap_counts[widest_gap + gap] -= 1
}

// This note has to be right, and only one interval makes it so.
inline fn Search.follow_right_note(edit self, rows: Rows, note: Int, lead: Lead, right_gap: Int) {
  proved require 0 <= note < @fragment.size - 1 and @has_reached(note + 1, lead)
  proved require lead.gap == right_gap and fewest_wrong(@gaps[note + 1..]) == @allowances[note]

  claim if succeeds { @keeps(old self, note + 1) }
  claim every trail: Trail {
    if succeeds and (old self).can_lengthen(trail, rows, note) and steps_follow(trail) {
      reports(@hits, trail.rows[0]) == reports(old @hits, trail.rows[0]) + @owed(trail, rows, note)
    }
  }

  semitones = @gaps[note + 1] + @interval_after(note) - right_gap
  prove every trail: Trail {
    if @can_lengthen(trail, rows, note) and @owed(trail, rows, note) != [] {
      intervals.semitones(trail.symbols[note]) == semitones and semitones.abs() <= pitch.highest
    }
  } by {
    gaps = gaps_of(@fragment, trail.symbols)
    lead_goes_on(lead, @gaps[note + 1..], gaps[note])
  }

  symbol = intervals.symbol(semitones) else return
  longer = @reader.longer_phrase(rows, symbol)
  if longer.size() > 0 { @follow(Branch { symbol, rows: longer }, note, lead) }
}

inline fn Search.follow_any_note(edit self, rows: Rows, note: Int, lead: Lead) {
  proved require 0 <= note < @fragment.size - 1 and @has_reached(note + 1, lead)

  claim if succeeds { @keeps(old self, note + 1) }
  claim every trail: Trail {
    if succeeds and (old self).can_lengthen(trail, rows, note) and steps_follow(trail) {
      reports(@hits, trail.rows[0]) == reports(old @hits, trail.rows[0]) + @owed(trail, rows, note)
    }
  }

  spec start = self
  count = @reader.add_longer_phrases(rows, edit @branches)
  spec added = @branches[start.branches.size..]
  prove every trail: Trail {
    if steps_follow(trail) { are_steps(trail, rows, added) }
  }

  for left in reverse 0..count {
    invariant @keeps_path(start, note + 1) and @branches == start.branches + added[..left]
    invariant every trail: Trail {
      if start.can_lengthen(trail, rows, note) and steps_follow(trail) {
        reports(@hits, trail.rows[0])
          == reports(start.hits, trail.rows[0])
            + owed_by(added[left..], trail, @fragment, @allowances, note)
      }
    }

    longer = @branches.pop() else panic("a branch leaves the stack as it found it")
    prove every trail: Trail {
      if start.can_lengthen(trail, rows, note) and steps_follow(trail) {
        @can_follow(trail, longer, note)
          and owed_by(added[left..], trail, @fragment, @allowances, note)
            == owed_by(added[left + 1..], trail, @fragment, @allowances, note)
              + owed_by([longer], trail, @fragment, @allowances, note)
      }
    } by {
      prove is_step(trail, rows, longer.symbol, longer.rows)
      prove added[left..].count(each => each.rows.has(trail.rows[note])) <= 1
    }

    @follow(longer, note, lead)
  }
}

fn Search.interval_after(self, note: Int) -> Int { Int(@fragment[note + 1]) - Int(@fragment[note]) }

// Returns the lead once this many notes have this gap.
fn Lead.after(self, gap: Int, notes: Int) -> Lead {
  if notes < @notes {
    self
  } else {
    Lead { notes, gap: if notes > @notes { gap } else { none } }
  }
}

fn Search.record(edit self, rows: Rows) {
  claim @keeps(old self, 0)
  claim every row: u32 {
    reports(@hits, row)
      == reports(old @hits, row) + if rows.has(row) { [fewest_wrong(@gaps)] } else { [] }
  }

  Fit { wrong, distance, .. } = fit.best(@gaps)
  @hits.push(Hit {
    from: u32(rows.from),
    to: u32(rows.to),
    wrong: u16(wrong),
    distance: u32(distance),
  })
}

// What a search has established partway through, for the proof that it finds what a scan does.
part of search

// If the trail is a match, no allowance turns it away on the way to its first note.
spec fn can_find(trail: Trail, index: Index, fragment: [Pitch], allowances: [Int]) -> Bool {
  index.has_trail(trail, fragment.size - 1)
    and is_music(trail)
    and allowances.size == fragment.size + 1
    and allow(allowances, gaps_of(fragment, trail.symbols))
}

spec fn allow(allowances: [Int], gaps: [Int]) -> Bool {
  require allowances.size > gaps.size

  fewest_wrong(gaps) > allowances[0]
    or every note in 0..gaps.size { fewest_wrong(gaps[note..]) <= allowances[note] }
}

// The trail's last interval leads to at most one of these branches, which is its own.
spec fn can_start(
  trail: Trail,
  index: Index,
  branches: [Branch],
  fragment: [Pitch],
  allowances: [Int],
) -> Bool {
  note = fragment.size - 2
  note >= 0
    and can_find(trail, index, fragment, allowances)
    and branches.count(branch => branch.rows.has(trail.rows[note])) <= 1
    and every branch in branches { is_own(branch, trail, note) }
}

spec fn is_own(branch: Branch, trail: Trail, note: Int) -> Bool {
  require 0 <= note < trail.symbols.size, note < trail.rows.size

  not branch.rows.has(trail.rows[note]) or trail.symbols[note] == branch.symbol
}

// What's to be reported for a trail, once a search has followed it back as far as this note.
spec fn owed_from(trail: Trail, fragment: [Pitch], allowances: [Int], note: Int) -> [Int] {
  require fragment.size == trail.symbols.size + 1, allowances.size > 0, 0 <= note < fragment.size

  wrong = fewest_wrong(gaps_of(fragment, trail.symbols))
  is_one_tune = every at in 0..note { trail.symbols[at] != separator }
  if wrong <= allowances[0] and is_one_tune { [wrong] } else { [] }
}

// The same for some branches, which owe nothing unless the trail is in one of them.
spec fn owed_by(
  branches: [Branch],
  trail: Trail,
  fragment: [Pitch],
  allowances: [Int],
  note: Int,
) -> [Int] {
  require fragment.size == trail.symbols.size + 1, allowances.size > 0, 0 <= note < fragment.size
  require note < trail.rows.size

  if branches.count(branch => branch.rows.has(trail.rows[note])) > 0 {
    owed_from(trail, fragment, allowances, note)
  } else {
    []
  }
}

// The same for the rows that begin just after this note.
spec fn Search.owed(self, trail: Trail, rows: Rows, note: Int) -> [Int] {
  require @can_lengthen(trail, rows, note)

  if rows.has(trail.rows[note + 1]) {
    owed_from(trail, @fragment, @allowances, note + 1)
  } else {
    []
  }
}

// The current branch has the trail's gaps, from this note on.
spec fn Search.agrees(self, trail: Trail, note: Int) -> Bool {
  @fragment.size == trail.symbols.size + 1
    and 0 <= note <= @gaps.size
    and gaps_of(@fragment, trail.symbols)[note..] == @gaps[note..]
}

spec fn Search.can_follow(self, trail: Trail, branch: Branch, note: Int) -> Bool {
  0 <= note < @fragment.size - 1
    and can_find(trail, @reader.index, @fragment, @allowances)
    and is_own(branch, trail, note)
    and (not branch.rows.has(trail.rows[note]) or @agrees(trail, note + 1))
}

spec fn Search.can_lengthen(self, trail: Trail, rows: Rows, note: Int) -> Bool {
  0 <= note < @fragment.size - 1
    and can_find(trail, @reader.index, @fragment, @allowances)
    and (not rows.has(trail.rows[note + 1]) or @agrees(trail, note + 1))
}

// The counts and the lead are those of the gaps from this note on.
spec fn Search.has_reached(self, note: Int, lead: Lead) -> Bool {
  0 <= note < @gaps.size and is_lead(lead, @gaps[note..]) and every at, count in @gap_counts {
    count == @gaps.size - note - wrong_in(@gaps[note..], at - widest_gap)
  }
}

spec fn is_lead(lead: Lead, gaps: [Int]) -> Bool {
  lead.notes == gaps.size - fewest_wrong(gaps)
    and lead.notes >= 1
    and if lead.gap is some(right_gap) {
      every gap in gaps { gap == right_gap or wrong_in(gaps, gap) > fewest_wrong(gaps) }
    }
}

proof fn lead_goes_on(lead: Lead, gaps: [Int], gap: Int) {
  require is_lead(lead, gaps)

  claim fewest_wrong([gap] + gaps) == min(fewest_wrong(gaps) + 1, wrong_in(gaps, gap))
  claim fewest_wrong(gaps) <= wrong_in(gaps, gap)
  claim every other in gaps {
    wrong_in([gap] + gaps, other) == wrong_in(gaps, other) + Int(other != gap)
  }

  claim if lead.gap is some(right_gap) {
    gap == right_gap or fewest_wrong([gap] + gaps) > fewest_wrong(gaps)
  }
}

spec fn Search.keeps_path(self, earlier: Search<S>, note: Int) -> Bool {
  identical(@reader.index, earlier.reader.index)
    and @fragment == earlier.fragment
    and @allowances == earlier.allowances
    and @gap_counts == earlier.gap_counts
    and 0 <= note <= @gaps.size
    and @gaps[note..] == earlier.gaps[note..]
}

// Only the hits have changed, and the gaps before this note.
spec fn Search.keeps(self, earlier: Search<S>, note: Int) -> Bool {
  @keeps_path(earlier, note) and @branches == earlier.branches
}

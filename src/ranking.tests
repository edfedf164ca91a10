fn in_tune(tune: u32, wrong: u16, distance: u32) -> Match {
  Match { tune, start: 0, wrong, distance }
}

fn order_of(matches: [Match]) -> List<u32> { rank(matches).map(each => each.best.tune) }

test "fewer wrong notes come first, and then nearer ones" {
  expect order_of([in_tune(0, 2, 2), in_tune(1, 1, 7), in_tune(2, 1, 1), in_tune(3, 0, 0)])
    == [3, 2, 1, 0]
}

test "many poor matches don't outrank one good one" {
  expect order_of([in_tune(0, 1, 1), in_tune(0, 1, 1), in_tune(1, 1, 5), in_tune(1, 0, 0)])
    == [1, 0]
}

test "a tie goes to the tune that has the phrase more often, and then to the earlier" {
  expect order_of([
    in_tune(0, 0, 0),
    in_tune(1, 0, 0),
    in_tune(1, 1, 1),
    in_tune(2, 0, 0),
    in_tune(2, 0, 0),
  ]) == [2, 0, 1]
}

test "each tune is ranked once, by its closest match, and keeps all of its matches" (
  drawn: List<Match>,
) {
  matches =
    drawn.map(found => Match { ..found, tune: found.tune % 4 }).sorted_by(found => found.tune)
  candidates = rank(matches)
  expect candidates.size == Set.of(matches.map(found => found.tune)).size
  for each in candidates {
    expect each.matches == matches.filter(found => found.tune == each.best.tune)
    expect each.matches.all(found => {
      (each.best.wrong, each.best.distance) <= (found.wrong, found.distance)
    })
  }
}

test "a shortlist has the tunes that ranking every match puts first" (
  drawn: List<List<Match>>,
  top: u8,
) {
  // A tune has one match at each place, and there are few kinds of match, so that many tie.
  var start = u16(0)
  batches = drawn.map(batch => batch.map(found => {
    start +%= 1
    Match { tune: found.tune % 9, start, wrong: found.wrong % 2, distance: found.distance % 2 }
  }))

  (count, everything) = (top % 10 + 1, search.in_order(batches.flatten()))
  short = likeliest(batches, each(9, 1000), count)
  expect (short.match_count, short.tune_count) == (everything.size, rank(everything).size)
  expect short.candidates == rank(everything).first_items(count)
}

test "more matches than a tune has room for are refused" {
  expect likeliest([List.filled(1 << 16, in_tune(0, 0, 0))], 1, 1) fails Damage.inconsistent
}

test "the closest tune is kept, wherever it comes among many that are worse" {
  closest = u32(each(0, 20, 39))
  matches = List.filled_by(40, tune => in_tune(u32(tune), 1, if tune == closest { 1 } else { 2 }))
  expect likeliest([matches], 40, 1).candidates.map(each => each.best.tune) == [closest]
}

test "a score keeps the order of the widest counts and distances" {
  (most_wrong, farthest) = (u16.max_value(), u32.max_value())
  matches = [in_tune(0, most_wrong, farthest), in_tune(1, 1, 0), in_tune(2, 0, farthest)]
  top = each(1..=3)
  expect likeliest([matches], 3, top).candidates.map(each => Int(each.best.tune))
    == [2, 1, 0].first_items(top)
}

// Puts the tunes that a search found in order, likeliest first.
import ./damage { Damage }
import ./search { Match }

pub data Candidate {
  best: Match,
  times_heard: Size,  // How many of its matches are as close as the best.
  matches: [Match],
}

// Fewer wrong notes are closer, and then notes that are wrong by less.
pub fn closeness(found: Match) -> (u16, u32) { (found.wrong, found.distance) }

// The matches are in order of tune, as a search returns them. A tune ranks by its closest match.
// After that, a phrase that comes round more often is likelier to be the one that stuck.
pub fn rank(matches: [Match]) -> List<Candidate> {
  // No match of a tune has fewer wrong notes than the one that it's ranked by.
  claim every each in result {
    each.matches.has(each.best) and every found in each.matches { each.best.wrong <= found.wrong }
  }

  // A tune is never above one whose best match has fewer wrong notes, or as many that are nearer.
  claim every later in 0..result.size {
    every earlier in 0..later {
      (above, below) = (result[earlier].best, result[later].best)
      above.wrong < below.wrong or (above.wrong == below.wrong and above.distance <= below.distance)
    }
  }

  var candidates = matches.chunks_by(found => found.tune).map(in_tune => candidate(in_tune))
  candidates.sort_by(each => (each.best.wrong, each.best.distance, -each.times_heard))
  candidates
}

fn candidate(matches: [Match]) -> Candidate {
  best = matches.min_by(found => closeness(found)) else panic("a chunk isn't empty")
  times_heard = matches.count(found => closeness(found) == closeness(best))
  Candidate { best, times_heard, matches }
}

// The counts of a search's matches and of their tunes, and the matches in its likeliest tunes, in
// order of tune and position.
pub data Shortlist { match_count: Size, tune_count: Size, matches: List<Match> }

// A vague search has far more matches than are worth sorting and ranking. This keeps those of the
// `top` tunes that `rank` would put first, or all if they're few. The matches are from a book with
// this many tunes, in any order.
pub fn shortlist(batches: [List<Match>], tunes: Size, top: Size) -> Shortlist {
  require top >= 1

  match_count = batches.sum(batch => batch.size)
  if match_count <= tunes / 32 {
    matches = search.in_order(batches.flatten())
    return Shortlist {
      match_count,
      tune_count: matches.chunks_by(found => found.tune).size,
      matches,
    }
  }

  var scores = List.filled(tunes, Score(0))
  for batch in batches {
    for found in batch {
      (heard, earlier) = (score_of(found), scores[found.tune])
      is_as_close = heard >> times_bits == earlier >> times_bits

      // No tune has room for that many matches, but a forged index could give one many times.
      if u16.wrap(earlier) == u16.max_value() { fail Damage.inconsistent }
      scores[found.tune] = max(heard, earlier + u64(Int(is_as_close)))
    }
  }

  tune_count = scores.count(score => score > 0)
  keep_highest(edit scores, top)
  var matches = List<Match>()
  for batch in batches {
    for found in batch {
      if scores[found.tune] > 0 { matches.push(found) }
    }
  }

  Shortlist { match_count, tune_count, matches: search.in_order(matches) }
}

// A likelier tune has a higher score, and one with no match has 0. From the top, it has the closest
// match's wrong notes and its distance, both inverted, and how many matches are as close.
type Score = u64

const times_bits = 16

fn score_of(found: Match) -> Score {
  (u64(~found.wrong) << 48) | (u64(~found.distance) << times_bits) | 1
}

// Sets all but this many of the scores to 0. Of those that tie, it keeps the earlier.
fn keep_highest(edit scores: [Score], count: Size) {
  var kept = Heap<(Score, Int)>(), least = Score(0)
  for tune in 0..scores.size {
    if scores[tune] <= least { continue }
    kept.push((scores[tune], -tune), (a, b) => a < b)
    if kept.size > count { _ = kept.pop((a, b) => a < b) }
    if kept.size == count and kept.peek() is some(lowest) { least = lowest.0 }
  }

  scores.fill(0)
  for (score, negated) in kept.unordered() { scores[-negated] = score }
}

// Puts the tunes that a search found in order, likeliest first.
part proofs/ranking

import ./damage { Damage }
import ./search { Match }

pub data Candidate {
  best: Match,
  times_heard: Size,  // How many of its matches are as close as the best.
  matches: List<Match>,
}

// Fewer wrong notes are closer, and then notes that are wrong by less.
pub fn closeness(found: Match) -> (u16, u32) { (found.wrong, found.distance) }

pub spec fn is_closer(one: Match, other: Match) -> Bool {
  one.wrong < other.wrong or (one.wrong == other.wrong and one.distance < other.distance)
}

pub spec fn joined(batches: [List<Match>]) -> [Match] { batches.flat_map(batch => batch) }

pub spec fn of_tune(matches: [Match], tune: Int) -> [Match] {
  matches.filter(found => found.tune == tune)
}

// It has just its own tune's matches, and is ranked by the closest of them.
pub spec fn is_fair(each: Candidate, matches: [Match]) -> Bool {
  is_permutation(each.matches, of_tune(matches, each.best.tune))
    and matches.has(each.best)
    and every found in matches {
      found.tune != each.best.tune or not is_closer(found, each.best)
    }
}

// No tune comes twice, and none is below one whose best match is worse.
pub spec fn is_ranked(candidates: [Candidate]) -> Bool {
  every later in 0..candidates.size {
    every earlier in 0..later {
      candidates[earlier].best.tune != candidates[later].best.tune
        and not is_closer(candidates[later].best, candidates[earlier].best)
    }
  }
}

pub spec fn has_tune(candidates: [Candidate], tune: Int) -> Bool {
  any each in candidates { each.best.tune == tune }
}

// The counts of a search's matches and of their tunes, and its likeliest tunes.
pub data Ranking { match_count: Size, tune_count: Size, candidates: List<Candidate> }

// Scoring takes a pass over all of a book's tunes. With this many tunes to each match, it's quicker
// to sort the matches. Either way gives the same ranking.
const tunes_per_rare_match = 32

// Returns the `top` tunes that `rank` would put first. The matches are from a book with this many
// tunes, in any order.
pub fn likeliest(batches: [List<Match>], tunes: Size, top: Size) -> Ranking {
  require top >= 1

  claim if succeeds {
    result.match_count == joined(batches).size and result.candidates.size <= top
  }

  claim if succeeds { is_ranked(result.candidates) }
  claim if succeeds {
    every each in result.candidates { is_fair(each, joined(batches)) }
  }

  // A match is only left out if every place is taken, by a tune with a match that's as close.
  claim if succeeds {
    every found in joined(batches) {
      has_tune(result.candidates, found.tune)
        or (result.candidates.size == top
          and every each in result.candidates { not is_closer(found, each.best) })
    }
  }

  match_count = batches.sum(batch => batch.size)
  if match_count <= tunes / tunes_per_rare_match {
    var candidates = rank_all(batches.flatten())
    tune_count = candidates.size
    candidates.truncate(top)
    return Ranking { match_count, tune_count, candidates }
  }

  // A vague search has far more matches than are worth sorting and ranking.
  scores = scores_of(batches, tunes)
  chosen = shortlist(scores, top)
  candidates = rank_all(matches_of(chosen, batches, tunes))
  proof shortlist_is_enough(joined(batches), scores, top, chosen, candidates)
  Ranking { match_count, tune_count: scores.count(score => score > 0), candidates }
}

spec fn ranks_all(candidates: [Candidate], matches: [Match]) -> Bool {
  is_ranked(candidates)
    and (every each in candidates { is_fair(each, matches) })
    and every found in matches { has_tune(candidates, found.tune) }
}

fn rank_all(take matches: List<Match>) -> List<Candidate> {
  claim ranks_all(result, old matches)

  rank(search.in_order(matches))
}

// A tune ranks by its closest match. After that, a phrase that comes round more often is likelier
// to be the one that stuck.
fn rank(matches: [Match]) -> List<Candidate> {
  proved require search.is_by_tune(matches)
  claim ranks_all(result, matches)

  proof chunks_are_tunes(matches)
  var candidates = matches.chunks_by(found => found.tune).map(in_tune => candidate(in_tune))
  prove every each in candidates { is_fair(each, matches) }
  prove every found in matches { has_tune(candidates, found.tune) }
  prove candidates.all_distinct(each => each.best.tune)
  candidates.sort_by(each => (each.best.wrong, each.best.distance, -each.times_heard))
  prove candidates.all_distinct(each => each.best.tune)
  candidates
}

fn candidate(matches: [Match]) -> Candidate {
  claim result.matches == matches and matches.has(result.best)
  claim every found in matches { not is_closer(found, result.best) }

  best = matches.min_by(found => closeness(found)) else panic("a chunk isn't empty")
  times_heard = matches.count(found => closeness(found) == closeness(best))
  Candidate { best, times_heard, matches }
}

// A likelier tune has a higher score, and one with no match has 0. From the top, it has the closest
// match's wrong notes and its distance, both inverted, and how many matches are as close.
type Score = u64

const times_bits = 16

// The top of a score, for one match.
spec fn grade_of(found: Match) -> Int {
  (0xffff - found.wrong) * (1 << 32) + (0xffff_ffff - found.distance)
}

// Each tune with a match has the grade of its closest, and the others have no score.
spec fn are_scores_of(scores: [Score], matches: [Match]) -> Bool {
  (every found in matches {
    found.tune < scores.size
      and scores[found.tune] > 0
      and grade_of(found) <= scores[found.tune] >> times_bits
  })
    and every tune, score in scores {
      score == 0 or any found in matches {
        found.tune == tune and grade_of(found) == score >> times_bits
      }
    }
}

fn scores_of(batches: [List<Match>], tunes: Size) -> List<Score> {
  claim if succeeds {
    result.size == tunes and are_scores_of(result, joined(batches))
  }

  var scores = List.filled(tunes, Score(0))
  for done, batch in batches {
    for at, found in batch {
      invariant are_scores_of(scores, joined(batches[..done]) + batch[..at])

      scores[found.tune] = score_after(scores[found.tune], found)
    }
  }

  scores
}

inline fn score_after(earlier: Score, found: Match) -> Score fails Damage {
  claim if succeeds {
    result > 0 and result >> times_bits == max(earlier >> times_bits, grade_of(found))
  }

  // No tune has room for that many matches, but a forged index could give one many times.
  if u16.wrap(earlier) == u16.max_value() { fail :inconsistent }
  heard = (u64(~found.wrong) << 48) | (u64(~found.distance) << times_bits) | 1
  is_as_close = heard >> times_bits == earlier >> times_bits
  max(heard, earlier + u64(Int(is_as_close)))
}

// A tune with a score is only left out if there are enough others whose scores are as high.
spec fn is_shortlist(chosen: [Int], scores: [Score], count: Int) -> Bool {
  chosen.size <= count
    and chosen.all_distinct(tune => tune)
    and (every tune in chosen { 0 <= tune < scores.size and scores[tune] > 0 })
    and every tune, score in scores {
      score == 0
        or chosen.has(tune)
        or (chosen.size == count and every other in chosen { scores[other] >= score })
    }
}

// Returns this many tunes with the highest scores, in any order. Of those that tie, it keeps the
// earlier.
fn shortlist(scores: [Score], count: Size) -> List<Int> {
  require count >= 1

  claim is_shortlist(result, scores, count)

  var kept = Heap<Contender>(), least = Score(0)
  for tune, score in scores {
    invariant is_heap(kept.items(), (a, b) => is_weaker(a, b))
    invariant are_contenders(kept.items(), scores, tune, count, least)

    if score <= least { continue }
    kept.push(Contender { score, tune }, (a, b) => is_weaker(a, b))
    spec more = kept.items()
    prove more.all_distinct(each => each.tune)
    if kept.size > count {
      dropped = kept.pop((a, b) => is_weaker(a, b)) else panic("one was just added")
      prove (kept.items() + [dropped]).all_distinct(each => each.tune)
      prove every each in kept.items() { each.score >= dropped.score }
    }

    if kept.size == count and kept.peek() is some(lowest) {
      proof heap_root_is_minimum(kept.items(), (a, b) => is_weaker(a, b))
      least = lowest.score
    }
  }

  kept.unordered().map(each => each.tune)
}

data Contender { score: Score, tune: Int }

inline fn is_weaker(one: Contender, other: Contender) -> Bool {
  (one.score, other.tune) < (other.score, one.tune)
}

// Returns the matches that are in the chosen tunes.
fn matches_of(chosen: [Int], batches: [List<Match>], tunes: Size) -> List<Match> {
  claim result == joined(batches).filter(found => chosen.has(found.tune))

  var is_chosen = List.filled(tunes, false), matches = List<Match>()
  for at, tune in chosen {
    invariant every other, flag in is_chosen { flag == chosen[..at].has(other) }

    is_chosen[tune] = true
  }

  for done, batch in batches {
    invariant matches == joined(batches[..done]).filter(found => chosen.has(found.tune))

    spec before = matches
    for at, found in batch {
      invariant matches == before + batch[..at].filter(each => chosen.has(each.tune))

      if is_chosen[found.tune] { matches.push(found) }
    }
  }

  matches
}

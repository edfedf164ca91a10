// The lemmas that ranking's claims rest on.
part of ranking

// Matches that are in order of tune fall into one chunk for each tune.
proof fn chunks_are_tunes(matches: [Match]) {
  require search.is_by_tune(matches)
  decreases matches.size

  claim every chunk in matches.chunks_by(found => found.tune) {
    chunk == of_tune(matches, chunk[0].tune)
  }

  claim matches.chunks_by(found => found.tune).all_distinct(chunk => chunk[0].tune)
  claim every found in matches {
    any chunk in matches.chunks_by(each => each.tune) { chunk[0].tune == found.tune }
  }

  if matches.size > 0 {
    first = matches.chunks_by(found => found.tune)[0]
    rest = matches[first.size..]
    others = rest.chunks_by(found => found.tune)
    prove matches == first + rest
    prove matches.chunks_by(found => found.tune) == [first] + others
    prove every found in first { found.tune == first[0].tune }
    prove every found in rest { found.tune > first[0].tune }
    chunks_are_tunes(rest)
    prove of_tune(matches, first[0].tune) == first
    prove every chunk in others { chunk[0].tune > first[0].tune }
    prove every chunk in others { chunk == of_tune(matches, chunk[0].tune) } by {
      prove of_tune(first, chunk[0].tune) == []
    }
  }
}

// The best of the tunes before `next`. Any others with a score have no more than the `least`.
spec fn are_contenders(
  kept: [Contender],
  scores: [Score],
  next: Int,
  count: Int,
  least: Int,
) -> Bool {
  next <= scores.size
    and kept.size <= count
    and (kept.size == count or least == 0)
    and kept.all_distinct(each => each.tune)
    and (every each in kept {
      0 <= each.tune < next and each.score == scores[each.tune] and each.score >= max(least, 1)
    })
    and every tune in 0..next {
      scores[tune] <= least or any each in kept { each.tune == tune }
    }
}

// Ranking the matches of the shortlisted tunes leaves out nothing that should be shown.
proof fn shortlist_is_enough(
  matches: [Match],
  scores: [Score],
  top: Int,
  chosen: [Int],
  candidates: [Candidate],
) {
  require are_scores_of(scores, matches), is_shortlist(chosen, scores, top)
  require ranks_all(candidates, matches.filter(found => chosen.has(found.tune)))

  claim candidates.size == chosen.size
  claim every each in candidates { is_fair(each, matches) }
  claim every found in matches {
    has_tune(candidates, found.tune)
      or (candidates.size == top and every each in candidates { not is_closer(found, each.best) })
  }

  pigeonhole(candidates, each => Int(each.best.tune), chosen)
  pigeonhole(chosen, tune => tune, candidates.map(each => Int(each.best.tune)))
}

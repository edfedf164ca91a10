// Puts the tunes that a search found in order, likeliest first.
import ./search { Match }

pub data Candidate {
  best: Match,
  times_heard: Size,  // How many of its matches are as close as the best.
  matches: [Match],
}

// Fewer wrong notes are closer, and then notes that are wrong by less.
pub fn closeness(found: Match) -> (u16, u32) { (found.wrong, found.distance) }

// The matches are in order of tune, as a search returns them. A tune ranks by its closest match.
// After that, a phrase that comes round more often is likelier to be the one that stuck.
pub fn rank(matches: [Match]) -> List<Candidate> {
  // No match of a tune has fewer wrong notes than the one that it's ranked by.
  claim every each in result {
    each.matches.has(each.best) and every found in each.matches { each.best.wrong <= found.wrong }
  }

  // A tune is never above one whose best match has fewer wrong notes, or as many that are nearer.
  claim every later in 0..result.size {
    every earlier in 0..later {
      (above, below) = (result[earlier].best, result[later].best)
      above.wrong < below.wrong or (above.wrong == below.wrong and above.distance <= below.distance)
    }
  }

  var candidates = matches.chunks_by(found => found.tune).map(in_tune => candidate(in_tune))
  candidates.sort_by(each => (each.best.wrong, each.best.distance, -each.times_heard))
  candidates
}

fn candidate(matches: [Match]) -> Candidate {
  best = matches.min_by(found => closeness(found)) else panic("a chunk isn't empty")
  times_heard = matches.count(found => closeness(found) == closeness(best))
  Candidate { best, times_heard, matches }
}

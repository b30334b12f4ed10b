// Chooses which of the possible episodes to rely on.

// A possible episode: where its lead-up starts, and how far that is from the recent lead-up.
pub data Candidate { start: Size, distance: F64 }

// Takes the nearest candidate, then the nearest that doesn't overlap it, and so on, up to `limit`.
// Each covers `length` readings. Of two that are equally near, the later is taken.
pub fn nearest_apart(
  candidates: [Candidate],
  length: Int,
  limit: Int,
  max_distance: F64,
) -> List<Candidate> {
  require length >= 1, limit >= 1

  claim result.size <= limit
  claim result.is_empty()
    == every candidate in candidates { not candidate.distance <= max_distance }
  claim every pick in result { pick.distance <= max_distance and candidates.has(pick) }
  claim are_separate(result, length) and are_in_order(result)
  claim every candidate in candidates {
    if candidate.distance <= max_distance { is_accounted_for(candidate, result, length, limit) }
  }

  var open = candidates.filter(candidate => candidate.distance <= max_distance)
  var chosen = List<Candidate>()
  for count in 0..limit {
    invariant chosen.size == count and are_in_order(chosen)
    invariant every candidate in candidates {
      if candidate.distance <= max_distance {
        open.has(candidate) or is_covered(candidate, chosen, length)
      }
    }

    invariant every pick in open { pick.distance <= max_distance and candidates.has(pick) }
    invariant every pick in chosen {
      every other in open {
        are_apart(pick.start, other.start, length) and precedes(pick, other)
      }
    }

    at = open.find_min_by(candidate => (candidate.distance, -candidate.start)) else break
    nearest = open[at]
    open.retain(other => are_apart(nearest.start, other.start, length))
    chosen.push(nearest)
  }

  chosen
}

fn are_apart(a: Size, b: Size, length: Int) -> Bool { (a - b).abs() >= length }

pub spec fn are_separate(picks: [Candidate], length: Int) -> Bool {
  every i, a in picks {
    every j, b in picks {
      i == j or a.start + length <= b.start or b.start + length <= a.start
    }
  }
}

// It's nearer, or it's as near and no earlier.
pub spec fn precedes(a: Candidate, b: Candidate) -> Bool {
  a.distance < b.distance or (a.distance == b.distance and a.start >= b.start)
}

pub spec fn are_in_order(picks: [Candidate]) -> Bool {
  every i, a in picks {
    every j, b in picks { i >= j or precedes(a, b) }
  }
}

// A candidate was picked, or overlaps a better pick, or else better picks filled every place.
pub spec fn is_accounted_for(
  candidate: Candidate,
  picks: [Candidate],
  length: Int,
  limit: Int,
) -> Bool {
  is_covered(candidate, picks, length)
    or (picks.size == limit and every pick in picks { precedes(pick, candidate) })
}

spec fn is_covered(candidate: Candidate, picks: [Candidate], length: Int) -> Bool {
  any pick in picks {
    precedes(pick, candidate) and -length < pick.start - candidate.start < length
  }
}

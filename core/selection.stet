// Chooses which of the possible episodes to rely on.

// A possible episode: where its lead-up starts, and how far that is from the recent lead-up.
pub data Candidate { start: Size, distance: F64 }

// Takes the nearest candidate, then the nearest that doesn't overlap it, and so on, up to `limit`.
// Each covers `length` readings. Of two that are equally near, the later is taken.
pub fn nearest_apart(
  candidates: [Candidate],
  length: Int,
  limit: Int,
  max_distance: F64,
) -> List<Candidate> {
  require length >= 1, limit >= 1

  claim result.size <= limit
  claim result.is_empty()
    == every candidate in candidates { not candidate.distance <= max_distance }
  claim every pick in result { pick.distance <= max_distance and candidates.has(pick) }
  claim are_separate(result, length)

  var open = candidates.filter(candidate => candidate.distance <= max_distance)
  var chosen = List<Candidate>()
  for _ in 0..limit {
    invariant every pick in open { pick.distance <= max_distance and candidates.has(pick) }
    invariant every pick in chosen {
      every other in open { are_apart(pick.start, other.start, length) }
    }

    at = open.find_min_by(candidate => (candidate.distance, -candidate.start)) else break
    nearest = open[at]
    open.retain(other => are_apart(nearest.start, other.start, length))
    chosen.push(nearest)
  }

  chosen
}

fn are_apart(a: Size, b: Size, length: Int) -> Bool { (a - b).abs() >= length }

pub spec fn are_separate(picks: [Candidate], length: Int) -> Bool {
  every i, a in picks {
    every j, b in picks {
      i == j or a.start + length <= b.start or b.start + length <= a.start
    }
  }
}

// Chooses which of the possible episodes to rely on.

import ./rounding { reach }

// Taking one candidate from a large heap costs about as much as scanning this many.
const pop_cost = 256

// A possible episode: where its lead-up starts, and how far that is from the recent lead-up.
pub data Candidate { start: Size, distance: F64 }

// Takes the nearest candidates, then the nearest that don't overlap those, and so on, until there
// are enough for `places`. Each covers `length` readings. A tie is always settled whole, so there
// may be more than enough, and the first ones take the places. Those that tie are all given
// the distance of the nearest.
pub fn nearest_apart(
  candidates: [Candidate],
  length: Int,
  places: Int,
  max_distance: F64,
) -> List<Candidate> {
  require length >= 1, places >= 1
  proved require are_earliest_first(candidates)

  claim result.is_empty()
    == every candidate in candidates { not candidate.distance <= max_distance }
  claim every pick in result {
    pick.distance <= max_distance and stands_for_one(pick, candidates)
  }

  claim are_separate(result, length) and are_in_order(result)
  claim every candidate in candidates {
    if candidate.distance <= max_distance { is_accounted_for(candidate, result, length, places) }
  }

  close = candidates.filter(candidate => candidate.distance <= max_distance)
  latest = close.max_by(candidate => candidate.start)?.start else return []
  var is_overlapped = List.filled(latest + length, false)
  var open = Heap.of(close, is_nearer)
  var chosen = List<Candidate>()
  while chosen.size < places {
    nearest = open.pop(is_nearer) else break
    if is_overlapped[nearest.start] { continue }

    tied = ties_with(nearest, edit open, candidates)
    for pick in reverse earliest_apart(tied, is_overlapped, length) {
      is_overlapped[max(pick.start - length + 1, 0)..pick.start + length].fill(true)
      chosen.push(Candidate { ..pick, distance: nearest.distance })
    }
  }

  chosen
}

// Returns `nearest` and the open candidates that tie with it, earliest first. A large tie is
// quicker to find among all of the candidates, and then nearer ones come with it.
fn ties_with(nearest: Candidate, edit open: Heap<Candidate>, all: [Candidate]) -> List<Candidate> {
  farthest = reach(nearest.distance)
  var tied: List<Candidate> = [nearest]
  while open.peek() is some(next) and next.distance <= farthest {
    if tied.size > all.size / pop_cost {
      return all.filter(candidate => candidate.distance <= farthest)
    }

    tied.push(next)
    open.pop(is_nearer)
  }

  tied.sorted_by(candidate => candidate.start)
}

// Keeps each that overlaps nothing chosen or kept before it. Going from the latest would always
// keep the one that ends a run of ties, which is just where something else happened next.
fn earliest_apart(tied: [Candidate], is_overlapped: [Bool], length: Int) -> List<Candidate> {
  var kept = List<Candidate>(), free_from = 0
  for candidate in tied {
    if candidate.start < free_from or is_overlapped[candidate.start] { continue }
    kept.push(candidate)
    free_from = candidate.start + length
  }

  kept
}

fn is_nearer(a: Candidate, b: Candidate) -> Bool { a.distance < b.distance }

pub spec fn are_earliest_first(candidates: [Candidate]) -> Bool {
  every i, a in candidates {
    every j, b in candidates { i >= j or a.start <= b.start }
  }
}

pub spec fn stands_for_one(pick: Candidate, candidates: [Candidate]) -> Bool {
  any candidate in candidates {
    candidate.start == pick.start and pick.distance <= candidate.distance <= reach(pick.distance)
  }
}

pub spec fn are_separate(picks: [Candidate], length: Int) -> Bool {
  every i, a in picks {
    every j, b in picks {
      i == j or a.start + length <= b.start or b.start + length <= a.start
    }
  }
}

// Nearest first, and latest first among those that tie.
pub spec fn are_in_order(picks: [Candidate]) -> Bool {
  every i, a in picks {
    every j, b in picks {
      i >= j or reach(a.distance) < b.distance or (a.distance == b.distance and a.start > b.start)
    }
  }
}

// A candidate was picked, or gave way to a pick, or else nearer picks filled every place.
pub spec fn is_accounted_for(
  candidate: Candidate,
  picks: [Candidate],
  length: Int,
  places: Int,
) -> Bool {
  is_covered(candidate, picks, length)
    or (picks.size >= places and every pick in picks { reach(pick.distance) < candidate.distance })
}

// It overlaps a pick that's nearer, or one that ties with it and is no later.
spec fn is_covered(candidate: Candidate, picks: [Candidate], length: Int) -> Bool {
  any pick in picks {
    -length < pick.start - candidate.start < length
      and (reach(pick.distance) < candidate.distance
        or (pick.distance <= candidate.distance and pick.start <= candidate.start))
  }
}

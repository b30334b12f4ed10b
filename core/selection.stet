// Chooses which of the possible episodes to rely on.

// A possible episode: where its lead-up starts, and how far that is from the recent lead-up.
pub data Candidate { start: Size, distance: F64 }

// Takes the nearest candidate, then the nearest that doesn't overlap it, and so on, up to `limit`.
// Each covers `length` readings. Of two that are equally near, the later is taken.
pub fn nearest_apart(
  candidates: [Candidate],
  length: Int,
  limit: Int,
  max_distance: F64,
) -> List<Candidate> {
  require length >= 1, limit >= 1

  claim result.size <= limit
  claim result.is_empty()
    == every candidate in candidates { not candidate.distance <= max_distance }
  claim every pick in result { pick.distance <= max_distance and candidates.has(pick) }
  claim are_separate(result, length) and are_in_order(result)
  claim every candidate in candidates {
    if candidate.distance <= max_distance { is_accounted_for(candidate, result, length, limit) }
  }

  var open = Heap.of(candidates.filter(candidate => candidate.distance <= max_distance), is_better)
  var chosen = List<Candidate>()
  var overlapping_starts = Set<Int>()
  while chosen.size < limit {
    invariant chosen.size <= limit and are_in_order(chosen) and are_separate(chosen, length)
    invariant is_heap(open.items(), is_better)
    invariant every pick in open.items() { pick.distance <= max_distance and candidates.has(pick) }
    invariant every pick in chosen { pick.distance <= max_distance and candidates.has(pick) }
    invariant every pick in chosen {
      every other in open.items() { precedes(pick, other) }
    }

    invariant every candidate in candidates {
      if candidate.distance <= max_distance {
        open.items().has(candidate) or is_covered(candidate, chosen, length)
      }
    }

    invariant every start: Int {
      overlapping_starts.has(start) == any pick in chosen { -length < pick.start - start < length }
    }

    decreases open.size

    spec before = open.items()
    prove is_strict_weak_order(before, is_better)
    nearest = open.pop(is_better) else break
    proof permutation_has_same_items(open.items() + [nearest], before)
    prove every other in before { other == nearest or open.items().has(other) }
    prove every other in open.items() { precedes(nearest, other) }
    if overlapping_starts.has(nearest.start) { continue }
    add_range(edit overlapping_starts, nearest.start - length + 1, nearest.start + length)
    chosen.push(nearest)
  }

  chosen
}

fn add_range(edit numbers: Set<Int>, from: Int, to: Int) {
  claim every number: Int {
    numbers.has(number) == ((old numbers).has(number) or from <= number < to)
  }

  for next in from..to { numbers.add(next) }
}

fn is_better(a: Candidate, b: Candidate) -> Bool {
  a.distance < b.distance or (a.distance == b.distance and a.start > b.start)
}

pub spec fn are_separate(picks: [Candidate], length: Int) -> Bool {
  every i, a in picks {
    every j, b in picks {
      i == j or a.start + length <= b.start or b.start + length <= a.start
    }
  }
}

// It's nearer, or it's as near and no earlier.
pub spec fn precedes(a: Candidate, b: Candidate) -> Bool {
  a.distance < b.distance or (a.distance == b.distance and a.start >= b.start)
}

pub spec fn are_in_order(picks: [Candidate]) -> Bool {
  every i, a in picks {
    every j, b in picks { i >= j or precedes(a, b) }
  }
}

// A candidate was picked, or overlaps a better pick, or else better picks filled every place.
pub spec fn is_accounted_for(
  candidate: Candidate,
  picks: [Candidate],
  length: Int,
  limit: Int,
) -> Bool {
  is_covered(candidate, picks, length)
    or (picks.size == limit and every pick in picks { precedes(pick, candidate) })
}

spec fn is_covered(candidate: Candidate, picks: [Candidate], length: Int) -> Bool {
  any pick in picks {
    precedes(pick, candidate) and -length < pick.start - candidate.start < length
  }
}

// The front of a list of picks accounts for just as much, under a lower limit.
pub proof fn fewer_picks(picks: [Candidate], length: Int, limit: Int, lower: Size) {
  require are_in_order(picks), picks.size <= limit, lower <= limit

  claim every candidate: Candidate {
    if is_accounted_for(candidate, picks, length, limit) {
      is_accounted_for(candidate, picks.first_items(lower), length, lower)
    }
  }
}

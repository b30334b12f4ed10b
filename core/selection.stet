// Chooses which of the possible episodes to rely on.

part proofs/selection

import ./ties { farthest_tie }

// Taking one candidate from a large heap costs about as much as scanning this many.
const pop_cost = 256

// A possible episode: where its lead-up starts, and how far that is from the recent lead-up.
pub data Candidate { start: Size, distance: F64 }

// Takes the nearest candidates, then the nearest that don't overlap those, and so on, until there
// are enough for `places`. Each covers `length` readings. A tie is always settled whole, so there
// may be more than enough, and the first ones take the places. Those that tie are all given
// the distance of the nearest.
pub fn nearest_apart(
  candidates: [Candidate],
  length: Int,
  places: Int,
  max_distance: F64,
) -> List<Candidate> {
  require length >= 1, places >= 1
  proved require are_earliest_first(candidates)

  claim result.is_empty()
    == every candidate in candidates { not candidate.distance <= max_distance }
  claim every pick in result {
    pick.distance <= max_distance and stands_for_one(pick, candidates)
  }

  claim are_separate(result, length) and are_in_order(result)
  claim every candidate in candidates {
    if candidate.distance <= max_distance { is_accounted_for(candidate, result, length, places) }
  }

  close = candidates.filter(candidate => candidate.distance <= max_distance)
  latest = close.max_by(candidate => candidate.start)?.start else return []
  var is_overlapped = List.filled(latest + length, false)
  var open = Heap.of(close, is_nearer)
  var chosen = List<Candidate>()
  while chosen.size < places {
    invariant are_valid_picks(chosen, candidates, length, max_distance)
    invariant is_heap_of_close(open.items(), candidates, max_distance)
    invariant is_overlapped.size == latest + length
      and marks_overlaps(is_overlapped, chosen, length)
    invariant are_covered_or_open(candidates, chosen, open.items(), length, max_distance)
    decreases open.size

    nearest = pop_nearest(edit open) else break
    if is_overlapped[nearest.start] { continue }

    farthest = min(farthest_tie(nearest.distance), max_distance)
    tied = ties_with(nearest, farthest, edit open, candidates)
    kept = earliest_apart(tied, is_overlapped, length)
    picks = kept.reversed().map(pick => Candidate { ..pick, distance: nearest.distance })

    spec tie = Tie { nearest, tied, kept, picks }
    proof settling_a_tie(tie, candidates, chosen, open.items(), is_overlapped, length, max_distance)

    mark(edit is_overlapped, picks, length)
    chosen.append(picks)
  }

  chosen
}

fn pop_nearest(edit open: Heap<Candidate>) -> Candidate? {
  proved require is_heap_by_distance(open.items())

  spec before = (old open).items()

  claim is_heap_by_distance(open.items()) and every other in open.items() { before.has(other) }
  claim if result is some(nearest) {
    open.size < before.size and nearest == before[0] and every other in before {
      nearest.distance <= other.distance and (other == nearest or open.items().has(other))
    }
  } else {
    before.is_empty()
  }

  open.pop(is_nearer)
}

// Returns `nearest` and the open candidates up to `farthest`, earliest first. A large tie is
// quicker to find among all of the candidates, and then nearer ones come with it.
fn ties_with(
  nearest: Candidate,
  farthest: F64,
  edit open: Heap<Candidate>,
  all: [Candidate],
) -> List<Candidate> {
  proved require are_earliest_first(all) and all.has(nearest) and nearest.distance <= farthest
  proved require is_heap_by_distance(open.items())
    and every other in open.items() { all.has(other) }

  spec before = (old open).items()

  claim is_heap_by_distance(open.items()) and open.size <= before.size
  claim every other in open.items() { before.has(other) }
  claim every other in before {
    if other.distance <= farthest { result.has(other) } else { open.items().has(other) }
  }

  claim are_earliest_first(result) and result.has(nearest)
  claim every other in result { other.distance <= farthest and all.has(other) }

  var tied: List<Candidate> = [nearest]
  while open.peek() is some(next) and next.distance <= farthest {
    invariant every other in open.items() { before.has(other) }
    invariant every other in before { tied.has(other) or open.items().has(other) }
    invariant every other in tied { other.distance <= farthest and all.has(other) }
    decreases open.size

    if tied.size > all.size / pop_cost {
      return all.filter(candidate => candidate.distance <= farthest)
    }

    tied.push(next)
    _ = pop_nearest(edit open)
  }

  proof first_is_nearest(open.items(), open.size)
  tied.sorted_by(candidate => candidate.start)
}

// Keeps each that overlaps nothing chosen or kept before it. Going from the latest would always
// keep the one that ends a run of ties, which is just where something else happened next.
fn earliest_apart(tied: [Candidate], is_overlapped: [Bool], length: Int) -> List<Candidate> {
  proved require length >= 1 and are_earliest_first(tied)
  proved require every candidate in tied { not candidate.distance.is_nan() }

  claim are_kept_from(result, tied, is_overlapped, length)

  var kept = List<Candidate>(), free_from = 0
  for candidate in tied {
    invariant free_from == if kept.last() is some(last) { last.start + length } else { 0 }

    if candidate.start < free_from or is_overlapped[candidate.start] { continue }
    kept.push(candidate)
    free_from = candidate.start + length
  }

  kept
}

// Marks the start of every episode that would overlap one of the picks.
fn mark(edit is_overlapped: [Bool], picks: [Candidate], length: Int) {
  claim every start, is_marked in is_overlapped {
    is_marked == ((old is_overlapped)[start] or overlaps(start, picks, length))
  }

  for pick in picks {
    is_overlapped[max(pick.start - length + 1, 0)..pick.start + length].fill(true)
  }
}

fn is_nearer(a: Candidate, b: Candidate) -> Bool { a.distance < b.distance }

pub spec fn are_earliest_first(candidates: [Candidate]) -> Bool {
  every i, a in candidates {
    every j, b in candidates { i >= j or a.start <= b.start }
  }
}

pub spec fn stands_for_one(pick: Candidate, candidates: [Candidate]) -> Bool {
  any candidate in candidates {
    candidate.start == pick.start
      and pick.distance <= candidate.distance <= farthest_tie(pick.distance)
  }
}

pub spec fn are_separate(picks: [Candidate], length: Int) -> Bool {
  every i, a in picks {
    every j, b in picks {
      i == j or a.start + length <= b.start or b.start + length <= a.start
    }
  }
}

// Nearest first, and latest first among those that tie.
pub spec fn are_in_order(picks: [Candidate]) -> Bool {
  every i, a in picks {
    every j, b in picks {
      i >= j
        or farthest_tie(a.distance) < b.distance
        or (a.distance == b.distance and a.start > b.start)
    }
  }
}

// A candidate was picked, or gave way to a pick, or else nearer picks filled every place.
pub spec fn is_accounted_for(
  candidate: Candidate,
  picks: [Candidate],
  length: Int,
  places: Int,
) -> Bool {
  is_covered(candidate, picks, length) or (picks.size >= places and are_nearer(picks, candidate))
}

// It overlaps a pick that's nearer, or one that ties with it and is no later.
spec fn is_covered(candidate: Candidate, picks: [Candidate], length: Int) -> Bool {
  any pick in picks {
    -length < pick.start - candidate.start < length
      and (farthest_tie(pick.distance) < candidate.distance
        or (pick.distance <= candidate.distance and pick.start <= candidate.start))
  }
}

spec fn are_nearer(picks: [Candidate], candidate: Candidate) -> Bool {
  every pick in picks { farthest_tie(pick.distance) < candidate.distance }
}

spec fn overlaps(start: Int, picks: [Candidate], length: Int) -> Bool {
  any pick in picks { -length < pick.start - start < length }
}

spec fn are_kept_from(
  kept: [Candidate],
  tied: [Candidate],
  is_overlapped: [Bool],
  length: Int,
) -> Bool {
  (every i, a in kept {
    tied.has(a)
      and is_overlapped.get(a.start) == false
      and every j, b in kept { i >= j or a.start + length <= b.start }
  })
    and every other in tied {
      is_overlapped.get(other.start) == true
        or any pick in kept { 0 <= other.start - pick.start < length }
    }
}

// They're in a heap's order, and have no NaN to upset it.
spec fn is_heap_by_distance(items: [Candidate]) -> Bool {
  is_heap(items, is_nearer) and every item in items { not item.distance.is_nan() }
}

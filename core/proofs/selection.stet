// Why the loop in `nearest_apart` keeps its claims.

part of selection

spec fn are_valid_picks(
  picks: [Candidate],
  candidates: [Candidate],
  length: Int,
  max_distance: F64,
) -> Bool {
  are_separate(picks, length) and are_in_order(picks) and every pick in picks {
    pick.distance <= max_distance and stands_for_one(pick, candidates)
  }
}

spec fn is_heap_of_close(open: [Candidate], candidates: [Candidate], max_distance: F64) -> Bool {
  is_heap(open, is_nearer)
    and every other in open { other.distance <= max_distance and candidates.has(other) }
}

spec fn marks_overlaps(is_overlapped: [Bool], chosen: [Candidate], length: Int) -> Bool {
  every start, is_marked in is_overlapped { is_marked == overlaps(start, chosen, length) }
}

// Each that's close enough was picked or gave way to a pick, or else is farther and still waiting.
spec fn are_covered_or_open(
  candidates: [Candidate],
  chosen: [Candidate],
  open: [Candidate],
  length: Int,
  max_distance: F64,
) -> Bool {
  every candidate in candidates {
    if candidate.distance <= max_distance {
      if overlaps(candidate.start, chosen, length) {
        is_covered(candidate, chosen, length)
      } else {
        open.has(candidate) and are_nearer(chosen, candidate)
      }
    }
  }
}

// What one turn of the loop works out.
spec data Tie { nearest: Candidate, tied: [Candidate], kept: [Candidate], picks: [Candidate] }

// A tie's picks can follow those already chosen. `open` is what's left once the tie is taken out.
proof fn settling_a_tie(
  tie: Tie,
  candidates: [Candidate],
  chosen: [Candidate],
  open: [Candidate],
  is_overlapped: [Bool],
  length: Int,
  max_distance: F64,
) {
  spec nearest = tie.nearest
  spec tied = tie.tied
  spec kept = tie.kept
  spec picks = tie.picks
  spec farthest = min(farthest_tie(nearest.distance), max_distance)

  require length >= 1, nearest.distance <= max_distance, are_nearer(chosen, nearest)
  require are_valid_picks(chosen, candidates, length, max_distance)
  require marks_overlaps(is_overlapped, chosen, length)
  require every other in tied { other.distance <= farthest and candidates.has(other) }
  require are_kept_from(kept, tied, is_overlapped, length)
  require identical(picks, kept.reversed()
    .map(pick => Candidate { ..pick, distance: nearest.distance }))
  require every other in candidates {
    if other.distance <= max_distance {
      if overlaps(other.start, chosen, length) {
        is_covered(other, chosen, length)
      } else {
        nearest.distance <= other.distance
          and if other.distance <= farthest { tied.has(other) } else { open.has(other) }
      }
    }
  }

  claim are_valid_picks(chosen + picks, candidates, length, max_distance)
  claim are_covered_or_open(candidates, chosen + picks, open, length, max_distance)
  claim every start: Int {
    overlaps(start, chosen + picks, length)
      == (overlaps(start, chosen, length) or overlaps(start, picks, length))
  }

  // The picks cover every free candidate in this tie, and all the other free ones are farther.
  prove every pick in kept { picks.has(Candidate { ..pick, distance: nearest.distance }) }
  prove every pick in kept {
    candidates.has(pick)
      and not overlaps(pick.start, chosen, length)
      and nearest.distance <= pick.distance <= farthest_tie(nearest.distance)
  }

  prove every pick in picks {
    stands_for_one(pick, candidates)
      and not overlaps(pick.start, chosen, length)
      and are_nearer(chosen, pick)
  }

  prove are_separate(picks, length) and are_in_order(picks)
  prove every candidate in candidates {
    if candidate.distance <= max_distance and not overlaps(candidate.start, chosen, length) {
      if candidate.distance <= farthest_tie(nearest.distance) {
        tied.has(candidate) and is_covered(candidate, picks, length)
      } else {
        open.has(candidate) and are_nearer(picks, candidate)
      }
    }
  }
}

proof fn first_is_nearest(items: [Candidate], count: Size) {
  require is_heap_by_distance(items), count <= items.size

  claim every at in 0..count { items[0].distance <= items[at].distance }

  if count > 0 { first_is_nearest(items, count - 1) }
}

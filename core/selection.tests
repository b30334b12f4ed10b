fn starts(distances: [F64], length: Int, limit: Int = 9) -> List<Size> {
  candidates =
    List.filled_by(distances.size, start => Candidate { start, distance: distances[start] })
  nearest_apart(candidates, length, limit, 0.5).first_items(limit).map(candidate => candidate.start)
}

test "a near copy of a chosen episode is passed over, and one that only touches it isn't" {
  expect starts([0.4, 0.1, 0.0, 0.1, 0.3], 2) == [2, 4, 0]
}

test "tied episodes that don't overlap take the places latest first" {
  expect starts([0.0, 0.0, 0.0, 0.0], 1, limit: 2) == [3, 2]
}

test "of tied episodes that overlap, the earliest is kept, unless it overlaps a nearer one" {
  // Far ones make the tie a small part of the whole, which is found in another way.
  far = List.filled(each(0, 9 * pop_cost), 1.0)
  expect starts([0.2, 0.2, 0.2, 0.2] + far, 2) == [2, 0]
  expect starts([0.1, 0.2, 0.2, 0.2, 0.2, 0.2] + far, 2) == [0, 4, 2]
}

test "a tie reaches only as far as the margin from the nearest that's still free" {
  expect starts([0.2, 0.2 + 6e-10, 0.2 + 12e-10, 0.2 + 18e-10], 1) == [1, 0, 3, 2]
  expect starts([0.1, 0.2, 0.2 + 12e-10, 0.2 + 6e-10], 2) == [0, 2]
}

test "the largest distance is allowed, and nothing beyond it" {
  expect starts([0.5, 0.5000001, F64.infinity(), F64.nan()], 1) == [0]
}

expect starts([], 1) == []

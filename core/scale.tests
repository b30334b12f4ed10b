test "a quiet lead-up is judged by the usual spread, and a dramatic one by its own" {
  expect of_series([0.0, 4.0, 10.0, 14.0, 7.0, 7.0], 2) == 2.0
  expect of_series([0.0, 4.0, 10.0, 14.0, 0.0, 100.0], 2) == 50.0
}

test "a wild reading in the past doesn't stretch the scale" {
  expect of_series([0.0, 999_999.0, 0.0, 4.0, 0.0, 4.0], 2) == 2.0
  expect of_channel([1.0, 2.0, 999_999.0, 2.0, 3.0]) == 1.4826
}

test "a channel rests if at least half of it is within a tenth of its swing" {
  expect of_channel([-10.0, -1.0, 0.0, 1.0, 10.0, 99.0, F64.nan()]) == 2.5
  expect of_channel([-10.0, -1.0, 0.0, 1.001, 10.0, 99.0]) == 1.4826 * 10.0
  expect of_channel([-10.0, -10.0, -1.0, 0.0, 1.0, 10.0, 99.0]) == 1.4826 * 10.0
}

test "the largest 1% are set aside, rounding up and counting no gaps" {
  rest = List.filled(20, 8.0) + [9000.0, 9000.0] + List.filled(200, F64.nan())
  expect of_channel(List.filled(78, 0.0) + rest) == 2250.0
  expect of_channel(List.filled(79, 0.0) + rest) == 2.0
}

test "a channel that's on for 1% of its readings or less has no swing" {
  expect of_channel(List.filled(198, 0.0) + [1.0, 1.0]) == 1.4826
  expect of_channel(List.filled(197, 0.0) + [1.0, 1.0, 1.0]) == 0.25
}

test "huge and tiny readings keep their spread" {
  unit = each(1e-280, 1e280)
  expect of_series([-unit, unit], 2) == unit
}

expect of_series([0.1, 0.1, 0.1], 3) == 0.0
expect of_series([1.0, F64.nan(), 3.0], 3) == 1.0
expect of_channel([0.0, 0.0, 1.0, 0.0, F64.nan()]) == 1.4826
expect of_channel([5.0, 5.0]) == 0.0
expect of_channel([F64.nan()]) == 0.0

import ./blend { Forecast }

const gap = F64.nan()

test "the rival repeats the last cycle for as long as it's asked to" {
  expect predictions([9.0, 1.0, 2.0, 3.0], 3, 5) == [1.0, 2.0, 3.0, 1.0, 2.0]
}

test "the rival goes back whole cycles past a gap, and has nothing if they run out" {
  expect predictions([1.0, gap, 3.0, gap, gap, 6.0], 3, 5) == [1.0, none, 6.0, 1.0, none]
}

test "a cycle that's longer than the history reaches it only from later steps" {
  expect predictions([1.0, 2.0], 3, 4) == [none, 1.0, 2.0, none]
  expect predictions([1.0, 2.0], 1 << 56, 2) == [none, none]
}

test "both sides are judged on the observed readings, from the last value that was observed" {
  values: List<F64> = [11.0, 99.0, 12.0]
  outcome = Outcome.forecast(Forecast { values, low: values, high: values, episodes: [] })
  series = [1.0, 5.0, gap, 10.0, gap, 14.0, 1000.0]
  expect score(outcome, series, 3, last_value_cycle)
    == Score { readings: 2, forecast: 3.0, rival: 14.0 }
}

test "a step counts on neither side if its reading is missing, or the rival has none" {
  values: List<F64> = [11.0, 99.0, 99.0]
  outcome = Outcome.forecast(Forecast { values, low: values, high: values, episodes: [] })
  series = [5.0, 6.0, gap, 10.0, gap, 14.0, 1000.0]
  expect score(outcome, series, 3, 3) == Score { readings: 1, forecast: 1.0, rival: 5.0 }
}

// Crossing the gap again for each step would run past a test's limit on steps.
test "a long horizon after a long gap is predicted in time" {
  known = [7.0, 8.0] + List.filled(200_000, gap)
  expect predictions(known, 2, 200_000).last_items(2) == [7.0, 8.0]
}

expect score(:declined(:no_complete_episode), [1.0, 2.0], 1, 1) is none

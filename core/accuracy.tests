import ./blend { Forecast }

test "both ways are judged on the observed readings, from the last value that was observed" {
  values: List<F64> = [11.0, 99.0, 12.0]
  outcome = Outcome.forecast(Forecast { values, low: values, high: values, episodes: [] })
  series = [1.0, 5.0, F64.nan(), 10.0, F64.nan(), 14.0, 1000.0]
  expect of(outcome, series, 3) == Errors { readings: 2, forecast: 3.0, last_value: 14.0 }
}

expect of(:declined(:no_complete_episode), [1.0, 2.0], 1) is none

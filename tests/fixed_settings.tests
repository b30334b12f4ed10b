import analogs { Settings }
import ./helpers { fixed_forecast }

test "two episodes at other levels are shifted and blended" {
  series = [0.0, 1.0, 9.0, 5.0, 20.0, 21.0, 33.0, 23.0, 40.0, 41.0]
  forecast = fixed_forecast(series, 2, Settings { lead_up: 2 })
  expect forecast.values == [51.0, 44.0]
  expect forecast.low == [49.0, 43.0] and forecast.high == [53.0, 45.0]
  expect forecast.episodes == [
    analogs.Episode { start: 4, continues_at: 6, end: 8, distance: 0.0, weight: 0.5, shift: 20.0 },
    analogs.Episode { start: 0, continues_at: 2, end: 4, distance: 0.0, weight: 0.5, shift: 40.0 },
  ]
}

test "the nearer episode counts for more" {
  series = [0.0, 10.0, 100.0, 0.0, 11.0, 200.5, 0.0, 10.0]
  forecast = fixed_forecast(series, 1, Settings { lead_up: 2 })
  expect forecast.episodes.map(episode => episode.weight.round_to(9)) == [0.75, 0.25]
  expect forecast.values[0].is_near(125.0, 1e-9)
}

test "the level is matched by the mean or by the last reading, across a gap" {
  series = [0.0, 10.0, 77.0, 50.0, 100.0, 112.0, F64.nan()]
  expect fixed_forecast(series, 1, Settings { lead_up: 3, level: :mean }).values == [151.0]
  expect fixed_forecast(series, 1, Settings { lead_up: 3, level: :last_reading }).values == [152.0]
}

test "a constant series stays exactly constant" {
  value = each(0.0, 0.1, -1e290, 1e-310)
  forecast = fixed_forecast(List.filled(60, value), 2, Settings { lead_up: 3, max_episodes: 7 })
  expect forecast.values == [value, value]
}

test "a spike that was never seen before is declined, in any units" {
  unit = each(1.0, 1e-250, 1e-312, 1e250)
  var series = List.filled_by(200, at => F64(at % 10) * unit)
  expect analogs.forecast_with(series, 5, Settings { lead_up: 10 }) is :forecast(_)
  series[198] = 90.0 * unit
  expect analogs.forecast_with(series, 5, Settings { lead_up: 10 }) is :declined(:nothing_close(_))
}

test "a meter that was once stuck at a huge value is no precedent for a spike" {
  var series = List.filled_by(200, at => 500.0 + F64(at % 10))
  for edit reading in series[50..70] { reading = 1e20 }
  series[198] = 900.0
  expect analogs.forecast_with(series, 5, Settings { lead_up: 10 }) is :declined(:nothing_close(_))
}

test "an episode at a far-off level is moved right to the present one" {
  far = each(1e17, 1e20, 9.96921e36, -1e290)
  series = List.filled(9, far) + List.filled(7, 503.0)
  forecast = fixed_forecast(series, 2, Settings { lead_up: 7, level: each(analogs.Level.all) })
  expect forecast.values == [503.0, 503.0]
  expect forecast.low == forecast.values and forecast.high == forecast.values
}

test "every close episode of a long series can be asked for" {
  series = List.filled(200_000, 1.0)
  forecast = fixed_forecast(series, 1, Settings { lead_up: 2, max_episodes: series.size })
  expect forecast.episodes.size == 66_666
}

expect analogs.forecast_with([F64.infinity()], 1, Settings { lead_up: 2 }) fails :out_of_range(
  none,
  0,
)

expect analogs.Channel { name: "wind", values: [] }.weight == 1.0

expect Settings { lead_up: 2 }
  == Settings { lead_up: 2, max_episodes: 5, level: :mean, context_weight: 1.0, max_distance: 0.5 }

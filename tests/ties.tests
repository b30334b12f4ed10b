// Which episodes are chosen when several are equally near.

import analogs { Settings }
import random
import ./helpers { fixed_forecast, forecast_in, places, rare_bursts }

test "a quiet spell doesn't make a rare burst look certain" {
  series = rare_bursts()
  full = forecast_in(analogs.forecast(series, 24).outcome)
  expect (full.values[0], full.low[0], full.high[0]) == (0.0, 0.0, 0.0)

  fixed = fixed_forecast(series, 24, Settings { lead_up: 48, max_episodes: 10 })
  expect places(fixed) == [1325, 1250, 1130, 988, 904, 729, 530, 446, 278, 180]
}

test "tied episodes are kept from the earliest on, and take their places latest first" {
  series = List.filled(9, 0.0) + [100.0, 0.0, 0.0]
  all = fixed_forecast(series, 1, Settings { lead_up: 2 })
  expect all.values == [0.0] and places(all) == [8, 5, 2]

  two = fixed_forecast(series, 1, Settings { lead_up: 2, max_episodes: 2 })
  expect places(two) == [8, 5]
}

test "a machine that has just switched isn't forecast to switch again" {
  series = List.filled_by(20 * 96 + 5, at => if at % 96 < 48 { 0.0 } else { 100.0 })
  expect forecast_in(analogs.forecast(series, 1).outcome).values == [0.0]
}

// No lead-up says anything about what follows it here, so any fair choice of episodes is right on
// average. One that looks at where a likeness ends is too high, or too low, at the first step.
test "events that come by chance are forecast at their true rate, at every step" {
  (lead_up, horizon, max_episodes) = each((4, 1, 10), (12, 6, 5), (48, 24, 10))
  is_lasting = each(false, true)
  var rng = random.new(1), rises = List<List<F64>>()
  while rises.size < 600 {
    var series = List.filled_by(1000, _ => if rng.chance(0.02) { 100.0 } else { 0.0 })
    if series.last_items(lead_up).has(100.0) { continue }
    if is_lasting {
      for at in 1..series.size { series[at] += series[at - 1] }
    }

    values = fixed_forecast(series, horizon, Settings { lead_up, max_episodes }).values
    path = series.last_items(1) + values
    rises.push(
      if is_lasting { List.filled_by(horizon, step => values[step] - path[step]) } else { values }
    )
  }

  for step in 0..horizon {
    expect (rises.sum(rise => rise[step]) / 600.0).is_near(2.0, 1.0)
  }
}

test "a full call's first step forecasts events that come by chance at their true rate" {
  set_time_limit(120s)
  var rng = random.new(1), firsts = List<F64>()
  while firsts.size < 100 {
    series = List.filled_by(2000, _ => if rng.chance(0.02) { 100.0 } else { 0.0 })
    if analogs.forecast(series, 24).outcome is :forecast(found) { firsts.push(found.values[0]) }
  }

  expect (firsts.sum() / 100.0).is_near(2.0, 1.5)
}

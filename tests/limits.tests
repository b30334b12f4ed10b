// Answers that may surprise a caller, and that the owner chose to keep. README.md and NOTES.md
// describe them.

import analogs { Channel, Options, Outcome, Settings }
import ./helpers { forecast_in, parse_series, places, rare_bursts }

fn fixed_call(
  series: Str,
  context: [Channel] = [],
  settings: Settings = Settings { lead_up: 4 },
) -> Outcome {
  analogs.forecast_with(parse_series(series), 1, settings, context)
}

test "after a wild past, a fall counts as close to a rise" {
  forecast = forecast_in(fixed_call("0 100 ".repeat(20) + "9 6 3 0 -3 20 23 26 29"))
  expect forecast.values == [17.0] and places(forecast) == [44]
  expect forecast.episodes[0].distance.round_to(4) == 0.1342
}

test "missing latest readings cause a refusal only once they're half of the lead-up" {
  settings = Settings { lead_up: 8 }
  forecast = forecast_in(fixed_call("0 1 2 3 4 5 6 7 8 20 21 22 23 24 _ _ _", [], settings))
  expect forecast.values == [28.0] and forecast.episodes[0].distance == 0.0
  expect fixed_call("0 1 2 3 4 5 6 7 8 20 21 22 23 _ _ _ _", [], settings)
    == :declined(:recent_gaps(none))
}

test "a forecast can go below zero, though the series never has" {
  forecast = forecast_in(fixed_call("19 16 13 10 2 9 6 3 0"))
  expect forecast.values == [-8.0] and places(forecast) == [4]
}

test "a stuck meter passes as a precedent for a quiet present" {
  forecast = forecast_in(fixed_call("0 0 0 0 500 503 499 505 498 502 500 500 500 500"))
  expect forecast.values == [1000.0] and places(forecast) == [4]
}

test "a gap at the end of a lead-up is bridged to the first reading of the continuation" {
  series = "0 3 6 _ 12 20 23 26 29"
  expect fixed_call(series) == :declined(:no_complete_episode)
  forecast = forecast_in(fixed_call(series, [], Settings { lead_up: 4, max_gap: 1 }))
  expect forecast.values == [32.0] and forecast.episodes[0].distance == 0.0
}

test "a channel's first value above 0 adds the same distance, however large it is" {
  alarm = List.filled(8, 0.0) + [each(7.0, 7e9)]
  context = [Channel { name: "alarm", values: alarm }]
  forecast = forecast_in(fixed_call("0 3 6 9 5 20 23 26 29", context))
  expect forecast.values == [25.0] and forecast.episodes[0].distance.round_to(4) == 0.3372
}

test "a refusal for recent gaps names the series, or else the first channel that has a weight" {
  series = "0 3 6 9 5 20 23 26 29"
  values = parse_series("1 2 3 4 0 1 2 _ _")
  wind = Channel { name: "wind", values }
  sun = Channel { name: "sun", values }
  expect fixed_call(series, [wind, sun]) == :declined(:recent_gaps("wind"))
  expect fixed_call(series, [Channel { ..wind, weight: 0.0 }, sun])
    == :declined(:recent_gaps("sun"))
  expect fixed_call("0 3 6 9 5 20 23 _ _", [wind, sun]) == :declined(:recent_gaps(none))
}

test "a useful channel that has gone silent causes a refusal, though a weight of 0 is on offer" {
  signs = parse_series("1 -1 -1 1 1 1 -1 1 -1 -1 1")
  series = signs.flat_map(sign => [0.0, 1.0, 20.0 * sign, 20.0 * sign])[..42]
  signal = signs.flat_map(sign => [sign; 4])[..42]
  options = Options {
    lead_ups: [2],
    max_episodes: [1],
    levels: [:mean],
    context_weights: [1.0, 0.0],
    backtests: 4,
  }

  heard = analogs.forecast(series, 2, [Channel { name: "signal", values: signal }], options)
  expect forecast_in(heard.outcome).values == [20.0, 20.0] and heard.settings.context_weight == 1.0

  cut_off = signal[..41] + [F64.nan()]
  context = [Channel { name: "signal", values: cut_off }]
  silent = analogs.forecast(series, 2, context, options)
  expect silent.outcome == :declined(:recent_gaps("signal"))
  expect silent.settings.context_weight == 1.0

  ignored = analogs.forecast(series, 2, context, Options { ..options, context_weights: [0.0] })
  expect forecast_in(ignored.outcome).values == [-20.0, -20.0]
}

test "a poor record doesn't cause a refusal" {
  report = analogs.forecast(rare_bursts(), 24)
  record = report.record
  expect (record.wins(), record.losses(), record.declined()) == (1, 22, 4)
  expect record.skill() is some(skill) and skill.round_to(3) == -0.706
  expect forecast_in(report.outcome).values[0] == 0.0
}

// Short gaps that are bridged with a straight line.

import analogs { Channel, Episode, Errors, Options, Outcome, Report, Settings }
import ./helpers { forecast_in, parse_series, weekly_load }

const fixed = Settings { lead_up: 4, max_episodes: 1 }

fn up_to(max_gap: Size, series: Str, context: [Channel] = []) -> Outcome {
  analogs.forecast_with(parse_series(series), 1, Settings { ..fixed, max_gap }, context)
}

fn value_and_episode(outcome: Outcome) -> (F64, Episode) {
  forecast = forecast_in(outcome)
  (forecast.values[0], forecast.episodes[0])
}

// 0, 3, 6, 9 was followed by 5, and the present is just 20 higher.
fn exact_match(start: Int = 0) -> (F64, Episode) {
  (
    25.0,
    Episode {
      start,
      continues_at: start + 4,
      end: start + 5,
      distance: 0.0,
      weight: 1.0,
      shift: 20.0,
    },
  )
}

test "a bridged lead-up can match, but by default nothing is bridged" {
  series = "0 _ 6 9 5 20 23 26 29"
  expect analogs.forecast_with(parse_series(series), 1, fixed) == :declined(:no_complete_episode)
  expect value_and_episode(up_to(1, series)) == exact_match()
}

test "a longer gap stays missing" {
  series = "0 _ _ 9 5 20 23 26 29"
  expect up_to(1, series) == :declined(:no_complete_episode)
  expect value_and_episode(up_to(2, series)) == exact_match()
}

test "a gap at either end stays missing" {
  expect up_to(5, "_ 3 6 9 5 20 23 26 29") == :declined(:no_complete_episode)
  expect up_to(5, "0 3 6 9 5 20 23 _ _") == :declined(:recent_gaps(none))
}

test "bridged values count toward the recent lead-up" {
  series = "0 3 6 9 5 20 _ _ 29"
  expect up_to(1, series) == :declined(:recent_gaps(none))
  expect value_and_episode(up_to(2, series)) == exact_match()
}

test "bridged values count in the distance and the shift" {
  series = "0 4 6 9 5 20 _ 26 29"
  expect value_and_episode(analogs.forecast_with(parse_series(series), 1, fixed)) == exact_match()
  (value, episode) = value_and_episode(up_to(1, series))
  expect (value, episode.shift, episode.distance.round_to(4)) == (24.75, 19.75, 0.1291)
}

test "a gap's whole length counts, even if only part of it is in a lead-up" {
  series = "-6 _ _ _ 6 9 5 20 23 26 29"
  expect up_to(2, series) == :declined(:no_complete_episode)

  // Three lead-ups on the line tie, and the earliest is kept unless a cycle rules it out.
  (value, episode) = value_and_episode(up_to(3, series))
  expect (value, episode.start, episode.distance, episode.shift) == (32.0, 0, 0.0, 26.0)
  in_step =
    analogs.forecast_with(parse_series(series), 1, Settings { ..fixed, max_gap: 3, cycle: 5 })
  expect value_and_episode(in_step) == exact_match(start: 2)
}

test "a channel is bridged from its own readings" {
  series = "0 3 6 9 5 20 23 26 29"
  wind = parse_series("1 _ 3 4 0 1 _ _ 4")
  context = [Channel { name: "wind", values: wind }]
  expect up_to(1, series, context) == :declined(:recent_gaps("wind"))
  expect value_and_episode(up_to(2, series, context)) == exact_match()
}

test "a flat series stays exactly flat" {
  (value, episode) = value_and_episode(up_to(2, "0.1 _ _ 0.1 0.1 0.1 0.1 0.1 0.1"))
  expect value == 0.1 and episode.distance == 0.0
}

test "a bridged value is never part of a continuation" {
  expect up_to(5, "0 3 6 9 _ 20 23 26 29") == :declined(:no_complete_episode)
}

test "a bridged value in the recent lead-up needs a counterpart in the episode" {
  series = "_ 3 6 9 17 _ 23 26 29"
  expect up_to(0, series) is :forecast(_)
  expect up_to(1, series) == :declined(:no_complete_episode)
}

// The settings are the fixed ones, and there's one trial, at the last reading.
const one_backtest = Options {
  lead_ups: [4],
  max_episodes: [1],
  levels: [:mean],
  context_weights: [1.0],
  backtests: 1,
}

fn report_up_to(max_gap: Size, series: Str, context: [Channel] = []) -> Report {
  analogs.forecast(parse_series(series), 1, context, Options { ..one_backtest, max_gap })
}

test "trials bridge gaps too, and their settings and the report's say so" {
  series = "0 _ 6 9 5 20 23 26 29 26"
  expect analogs.forecast(parse_series(series), 1, options: one_backtest).record.trials
      is [declined]
    and declined.at == 9
    and declined.outcome is :declined(_)

  report = report_up_to(1, series)
  trial = report.record.trials[0]
  expect trial.at == 9 and value_and_episode(trial.outcome) == exact_match()
  expect trial.errors == Errors { readings: 1, forecast: 1.0, last_value: 3.0 }
  expect trial.settings.max_gap == 1 and report.settings.max_gap == 1
}

test "a trial doesn't bridge a gap that was still open at its forecast point" {
  trial = report_up_to(1, "0 3 6 9 5 20 23 26 _ 1000").record.trials[0]
  expect value_and_episode(trial.outcome) == exact_match()

  // The last value is still the last one that was observed.
  expect trial.errors == Errors { readings: 1, forecast: 975.0, last_value: 974.0 }
}

test "a trial doesn't bridge a channel's gap that was still open at its forecast point" {
  wind = parse_series("1 2 3 4 0 1 2 3 _ 1000")
  report = report_up_to(1, "0 3 6 9 5 20 23 26 29 26", [Channel { name: "wind", values: wind }])
  expect value_and_episode(report.record.trials[0].outcome) == exact_match()
}

test "a bridged value isn't scored" {
  options = Options { ..one_backtest, backtests: 2, max_gap: 1 }
  trial = analogs.forecast(
    parse_series("0 3 6 9 5 20 23 26 29 _ 40"),
    1,
    options: options,
  ).record.trials[1]
  expect value_and_episode(trial.outcome) == exact_match()
  expect trial.errors is some(both) and both.readings == 0
  expect trial.cycle_errors is some(second) and second.readings == 0
}

test "the second rival doesn't repeat a bridged value" {
  // It goes back past the gap at 7 to the 20 at 5, where the line would have given it 26.
  options = Options { ..one_backtest, cycles: [1, 2], max_gap: 1 }
  trial =
    analogs.forecast(parse_series("0 3 6 9 5 20 23 _ 29 26"), 1, options: options).record.trials[0]
  expect trial.cycle_errors is some(both) and both.last_cycle == 6.0
}

test "on twelve weeks of load with 5% missing, only gaps in continuations still cause refusals" {
  load = weekly_load(12, missing: 0.05)
  options = Options { cycles: [168] }
  before = analogs.forecast(load, 24, options: options).record
  after = analogs.forecast(load, 24, options: Options { ..options, max_gap: 3 }).record
  expect (before.declined(), after.declined()) == (6, 2)

  for trial in after.trials.filter(trial => trial.outcome is :declined(_)) {
    for weeks in 1..=trial.at / 168 {
      expect load[trial.at - 168 * weeks..][..24].any(reading => reading.is_nan())
    }
  }
}

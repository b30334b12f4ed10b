// Episodes from the same point in a cycle, and the record against repeating the last cycle.

import analogs { Count, CycleErrors, Errors, LeadUp, Options, Outcome, Record, Settings }
import ./helpers { forecast_in, places, weekly_load }

// 10, 20, 10, 20, 10, 0, over and over.
fn sixes(size: Int) -> List<F64> {
  List.filled_by(size, at => [10.0, 20.0, 10.0, 20.0, 10.0, 0.0][at % 6])
}

// 0, 11, 2, 13, and so on to 18, 29.
fn zigzag() -> List<F64> { List.filled_by(20, at => F64(at + 10 * (at % 2))) }

fn next(series: [F64], cycle: Count, max_episodes: Count = 1) -> Outcome {
  analogs.forecast_with(series, 1, Settings { lead_up: 2, max_episodes, cycle })
}

// Only the cycle is left to choose.
fn trying(cycles: [Count], lead_up: LeadUp, backtests: Count) -> Options {
  Options { lead_ups: [lead_up], max_episodes: [1], levels: [:mean], backtests, cycles }
}

// A record with one trial, at 17, which has to forecast the rest of the zigzag as it first was.
fn record_at_17(series: [F64], cycles: [Count]) -> Record {
  record = analogs.forecast(series, 3, options: trying(cycles, lead_up: 4, backtests: 1)).record
  expect record.trials is [trial] and trial.at == 17
  expect record.trials[0].outcome is :forecast(found) and found.values == [27.0, 18.0, 29.0]
  record
}

fn first_value_and_places(outcome: Outcome) -> (F64, List<Int>) {
  forecast = forecast_in(outcome)
  (forecast.values[0], places(forecast))
}

test "an episode that's out of step doesn't displace one that it overlaps" {
  expect first_value_and_places(next(sixes(17), cycle: 1)) == (20.0, [12])
  expect first_value_and_places(next(sixes(17), cycle: 6)) == (0.0, [11])
}

test "only episodes in step are blended" {
  outcome = next(sixes(17), cycle: 6, max_episodes: 5)
  expect first_value_and_places(outcome) == (0.0, [11, 5])
  expect outcome is :forecast(found) and found.episodes.map(episode => episode.weight) == [0.5, 0.5]
}

test "a refusal's nearest distance is that of an episode in step" {
  expect next(sixes(17), cycle: 13) == :declined(:nothing_close(2.0))
}

test "an episode that's out of step doesn't count as complete" {
  var series = sixes(17)
  series[5] = F64.nan()
  series[11] = F64.nan()
  expect next(series, cycle: 6) == :declined(:no_complete_episode)
  expect first_value_and_places(next(series, cycle: 1)) == (20.0, [9])
}

test "the history has to reach back to an episode in step" {
  expect next(sixes(7), cycle: 6) == :declined(:too_little_history(8))
  expect first_value_and_places(next(sixes(8), cycle: 6)) == (10.0, [2])
}

test "too little history for the cycle is given before recent gaps" {
  expect next(sixes(6) + [F64.nan()], cycle: 6) == :declined(:too_little_history(8))
}

test "the largest sizes don't overflow the count of readings needed" {
  most = 1 << 56
  expect analogs.forecast_with([], most, Settings { lead_up: most, cycle: most - 1 })
    == :declined(:too_little_history(most + 3 * (most - 1)))
}

expect Settings { lead_up: 2 }.cycle == 1

test "if no cycle fits the history, the one that needs least is reported" {
  report = analogs.forecast(sixes(13), 3, options: trying([12, 5], lead_up: 4, backtests: 30))
  expect report.outcome == :declined(:too_little_history(14))
  expect report.settings.cycle == 5
}

test "a cycle that needs more history than there is can't win a tie" {
  report = analogs.forecast(sixes(8), 1, options: trying([7, 6], lead_up: 2, backtests: 6))
  expect report.settings.cycle == 6
  expect first_value_and_places(report.outcome) == (10.0, [2])
}

test "the backtests find the cycle that the series follows" {
  report = analogs.forecast(sixes(60), 1, options: trying([1, 6], lead_up: 2, backtests: 6))
  record = report.record
  expect report.settings.cycle == 6
  expect record.trials.map(trial => trial.settings.cycle) == [6, 6, 6, 6, 6, 6]
  expect forecast_in(report.outcome).values[0] == 10.0
  expect record.wins() == 6
  expect record.mean_error() == 0.0 and record.last_value_error() == 10.0

  expect (record.cycle, record.cycle_wins(), record.cycle_losses()) == (6, 0, 0)
  expect record.cycle_mean_error() == 0.0 and record.last_cycle_error() == 0.0
  expect record.cycle_skill() is none
}

test "a tie goes to the cycle that's listed first" {
  cycles: List<Count> = each([6, 12], [12, 6])
  report = analogs.forecast(sixes(60), 1, options: trying(cycles, lead_up: 2, backtests: 6))
  expect report.settings.cycle == cycles[0]
  expect report.record.cycle == 12
}

test "the second rival repeats its own prediction, and not a reading that it couldn't know" {
  trial = record_at_17(zigzag(), [2]).trials[0]
  expect trial.cycle_errors == CycleErrors { readings: 3, forecast: 0.0, last_cycle: 8.0 }
  expect trial.errors == Errors { readings: 3, forecast: 0.0, last_value: 26.0 }
}

test "the second rival goes back another cycle for a reading that's missing" {
  var series = zigzag()
  series[15] = F64.nan()
  trial = record_at_17(series, [2]).trials[0]
  expect trial.cycle_errors == CycleErrors { readings: 3, forecast: 0.0, last_cycle: 12.0 }
}

test "a step that the second rival has nothing for is left out of its comparison alone" {
  var series = zigzag()
  series[17] = 30.0
  record = record_at_17(series, [2, 18])
  trial = record.trials[0]
  expect trial.settings.cycle == 2 and record.cycle == 18
  expect trial.errors == Errors { readings: 3, forecast: 3.0, last_value: 29.0 }
  expect trial.cycle_errors == CycleErrors { readings: 2, forecast: 0.0, last_cycle: 36.0 }
}

test "a rival that has nothing for any step gives no figures" {
  var series = zigzag()
  series[17] = 30.0
  record = record_at_17(series, [2, 100])
  expect record.trials[0].cycle_errors
    == CycleErrors { readings: 0, forecast: 0.0, last_cycle: 0.0 }
  expect (record.cycle_wins(), record.cycle_losses()) == (0, 0)
  expect record.cycle_mean_error() is none and record.last_cycle_error() is none
  expect record.cycle_skill() is none
}

test "with no cycles given, the second rival is the last value" {
  var series = zigzag()
  series[17] = 30.0
  options = Options { lead_ups: [4], max_episodes: [1], levels: [:mean], backtests: 1 }
  report = analogs.forecast(series, 3, options: options)
  trial = report.record.trials[0]
  expect (report.settings.cycle, trial.settings.cycle, report.record.cycle) == (1, 1, 1)
  expect trial.errors == Errors { readings: 3, forecast: 3.0, last_value: 29.0 }
  expect trial.cycle_errors == CycleErrors { readings: 3, forecast: 3.0, last_cycle: 29.0 }
}

test "on Friday night, only a weekly cycle knows that Saturday is quiet" {
  settings = Settings { lead_up: 24 }
  expect analogs.forecast_with(weekly_load(8), 24, settings) is :forecast(found)
    and found.values[12] > 600.0
  expect analogs.forecast_with(weekly_load(8), 24, Settings { ..settings, cycle: 168 })
      is :forecast(found)
    and found.values.all(value => value < 550.0)
}

test "on weekly load, the week wins the backtests, and does better than copying last week" {
  report =
    analogs.forecast(weekly_load(8), 24, options: Options { backtests: 14, cycles: [1, 24, 168] })
  expect report.settings.cycle == 168 and report.record.cycle == 168
  expect report.record.cycle_skill() is some(skill) and skill > 0.0
}

// The rules in NOTES.md, on generated input.

import analogs { Channel, Count, Forecast, Options, Outcome, Settings }
import random

type Cycle = Int where 2 <= it <= 20
type Horizon = Int where 1 <= it <= 3
type Length = Int where 0 <= it <= 60

const options = Options { lead_ups: [2, 3, 5], max_episodes: [1, 4], backtests: 6 }

// Few distinct values make ties and close matches common. About one reading in twelve is missing.
fn small_numbers(seed: u64, size: Int) -> List<F64> {
  var rng = random.new(seed)
  List.filled_by(size, _ => if rng.chance(0.08) { F64.nan() } else { F64(rng.below(4)) })
}

fn report_on(
  series: [F64],
  wind: [F64],
  horizon: Horizon,
  cycles: [Count] = [1],
  max_gap: Size = 0,
) -> analogs.Report {
  context = [Channel { name: "wind", values: wind }]
  analogs.forecast(series, horizon, context, Options { ..options, cycles, max_gap })
}

fn check_outcome(outcome: Outcome, series: [F64], horizon: Int, settings: Settings) {
  :forecast(forecast) = outcome else return
  expect 1 <= forecast.episodes.size <= settings.max_episodes

  var is_used = List.filled(series.size - settings.lead_up, false)
  for episode in forecast.episodes {
    expect episode.distance <= settings.max_distance
      and episode.end - episode.continues_at == horizon
    expect episode.continues_at % settings.cycle == series.size % settings.cycle
    expect series[episode.continues_at..episode.end].all(reading => reading.is_finite())
    for at in episode.start..episode.end {
      expect not is_used[at]
      is_used[at] = true
    }
  }

  check_blend(forecast, series, horizon)
}

fn check_blend(forecast: Forecast, series: [F64], horizon: Int) {
  Forecast { values, low, high, episodes } = forecast
  expect values.size == horizon and episodes.sum(episode => episode.weight).is_near(1.0, 1e-12)
  for step, value in values {
    paths = episodes.map(episode => {
      reading = series[episode.continues_at + step]
      (episode.weight, reading + episode.shift + episode.shift_remainder)
    })

    expect paths.map(path => path.1).min() == low[step]
    expect paths.map(path => path.1).max() == high[step]
    expect value.is_finite() and low[step] <= value <= high[step]

    rounding = 1e-12 * max(low[step].abs(), high[step].abs()) + F64.smallest_normal()
    expect (value - paths.sum(path => path.0 * path.1)).abs() <= rounding
  }
}

fn check_report(
  series: [F64],
  wind: [F64],
  horizon: Horizon,
  cycles: [Count] = [1],
  max_gap: Size = 0,
) {
  report = report_on(series, wind, horizon, cycles, max_gap)
  expect report.settings.max_distance == 0.5 and report.settings.max_gap == max_gap
  check_outcome(report.outcome, series, horizon, report.settings)
  for trial in report.record.trials {
    expect trial.settings.max_distance == 0.5 and trial.settings.max_gap == max_gap
    check_outcome(trial.outcome, series[..trial.at], horizon, trial.settings)
    expect (trial.errors is none) == (trial.outcome is :declined(_))
    if trial.errors is some(both) {
      expect both.forecast.is_finite() and both.last_value.is_finite()
      expect trial.cycle_errors is some(second)
        and second.readings <= both.readings
        and second.forecast <= both.forecast
        and second.last_cycle.is_finite()
    }
  }
}

test "every forecast and trial rests on sound episodes" (
  seed: u32,
  size: Length,
  horizon: Horizon,
) {
  check_report(small_numbers(seed, size), small_numbers(u64(seed) + 1, size), horizon)
}

test "forecasts and trials with cycles rest on sound episodes" (
  seed: u32,
  size: Length,
  horizon: Horizon,
  cycle: Cycle,
) {
  check_report(small_numbers(seed, size), small_numbers(u64(seed) + 1, size), horizon, [cycle, 3])
}

test "forecasts and trials that bridge gaps rest on sound episodes" (
  seed: u32,
  size: Length,
  horizon: Horizon,
) {
  check_report(
    small_numbers(seed, size),
    small_numbers(u64(seed) + 1, size),
    horizon,
    [1, 3],
    each(1, 1 << 56),
  )
}

test "forecasts and trials of huge and tiny readings rest on sound episodes" (
  seed: u32,
  size: Length,
  horizon: Horizon,
) {
  extremes = [0.0, 5e-324, -1e-300, 1.0, 1e290, -1e290, F64.nan()]
  var rng = random.new(seed)
  series = List.filled_by(size, _ => extremes[rng.below(extremes.size)])
  check_report(series, series.reversed(), horizon)
  check_report(series, series.reversed(), horizon, [2, 7])
  check_report(series, series.reversed(), horizon, max_gap: 3)
}

test "rewriting the future changes no earlier trial" (seed: u32, cut: Length, horizon: Horizon) {
  series = small_numbers(seed, cut + 6)
  wind = small_numbers(u64(seed) + 1, cut + 6)
  future = small_numbers(u64(seed) + 2, 6).map(reading => 1000.0 * reading)
  cycles: List<Count> = each([1], [2, 5])
  max_gap = each(0, 2)
  trials = report_on(series, wind, horizon, cycles, max_gap).record.trials
  others =
    report_on(series[..cut] + future, wind[..cut] + future, horizon, cycles, max_gap).record.trials
  for index, trial in trials {
    if trial.at > cut { continue }
    expect trial.settings == others[index].settings and trial.outcome == others[index].outcome
  }
}

// The readings that it may know are 0 or missing, and each that it mustn't is 1.
test "the second rival can't see past the forecast point" (seed: u32, cycle: Cycle) {
  known = small_numbers(seed, 80).map(reading => 0.0 * reading)
  horizon = each(1, 3, 7)
  report = analogs.forecast(known + List.filled(horizon, 1.0), horizon, options: Options {
    ..options,
    backtests: 1,
    cycles: [1, cycle],
  })

  if report.record.trials[0].cycle_errors is some(both) {
    expect both.last_cycle == F64(both.readings) and both.forecast == F64(both.readings)
  }
}

test "long sums of the largest readings don't overflow" {
  series = List.filled_by(6000, at => if at % 2 == 0 { 1e290 } else { -1e290 })
  report = analogs.forecast(series, 501, options: Options { lead_ups: [500], backtests: 3 })
  expect report.outcome is :forecast(forecast) and forecast.values == series[..501]
  expect report.record.mean_error() == 0.0 and report.record.skill() == 1.0
}

test "the most extreme options and weights give sound episodes" (
  seed: u32,
  size: Length,
  horizon: Horizon,
) {
  var rng = random.new(seed)
  extremes = [0.0, 5e-324, 1e-300, 1.0, 1e290, F64.max_value()]
  values = [0.0, 5e-324, 1.0, 2.0, 1e150, 1e290, -1e290, F64.nan()]
  series = List.filled_by(size, _ => values[rng.below(values.size)])
  wind = List.filled_by(size, _ => values[rng.below(values.size)])
  channel = Channel { name: "wind", values: wind, weight: extremes[rng.below(extremes.size)] }
  report = analogs.forecast(series, horizon, [channel], Options {
    lead_ups: [1 << 56, 2, 3],
    max_episodes: [1 << 56, 1],
    context_weights: [extremes[rng.below(extremes.size)]],
    max_distance: extremes[rng.below(extremes.size)],
    backtests: [1, 1 << 56][rng.below(2)],
    cycles: [1, [1, 2, 1 << 56][rng.below(3)]],
  })

  check_outcome(report.outcome, series, horizon, report.settings)
  for trial in report.record.trials {
    check_outcome(trial.outcome, series[..trial.at], horizon, trial.settings)
  }

  expect not (report.record.skill() else 0.0).is_nan()
  expect not (report.record.cycle_skill() else 0.0).is_nan()
}

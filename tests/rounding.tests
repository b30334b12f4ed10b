// Rounding decides no tie, win or loss, and refuses no episode at the limit.

import analogs { Channel, Options, Outcome, Record, Settings }
import random

// Wins and losses against the last value, and then against the last cycle.
fn tally(record: Record) -> List<Int> {
  [record.wins(), record.losses(), record.cycle_wins(), record.cycle_losses()]
}

fn in_units(numbers: [Int], unit: F64, level: F64 = 0.0) -> List<F64> {
  numbers.map(number => (level + F64(number)) * unit)
}

const one_backtest = Options { lead_ups: [2], backtests: 1 }

test "a blend of 3, 4 and 5 draws with a last value of 4, and one of 3, 4 and 6 loses" {
  (peak, losses) = each((5, 0), (6, 1))
  numbers = [4, 4, peak, 4, 4, 3, 4, 4, 4, 4, 4, 4]
  series = in_units(numbers, each(1.0, 1e-250, 1e250), each(0.0, -4.0, 1e9))
  expect tally(analogs.forecast(series, 1, options: one_backtest).record) == [0, losses, 0, losses]
}

test "a draw is a draw even if only the episode's readings were rounded" {
  series = in_units([70_001, 70_004, 70_004, 70_003, 1, 9, 1, 0, 0, 0, 0], 0.1)
  options = Options { lead_ups: [3], max_distance: 9.0, backtests: 1, cycles: [7] }
  record = analogs.forecast(series, 1, options: options).record
  expect record.trials[0].errors is some(both) and both.forecast > 0.0 and both.last_value == 0.0
  expect (record.wins(), record.losses()) == (0, 0)
}

test "an episode that was stuck at a fill value doesn't hide a loss" {
  series = List.filled(3, 1e20) + in_units([4, 4, 6, 4, 4, 3, 4, 4, 4, 4, 4, 4], 1.0)
  record = analogs.forecast(series, 1, options: one_backtest).record
  expect record.trials[0].outcome is :forecast(found) and found.episodes.last()?.start == 0
  expect tally(record) == [0, 1, 0, 1]
}

// Whole numbers that go up or down by 1 at a quarter of their steps.
fn slow_walk(edit rng: random.Rng, size: Int) -> List<Int> {
  var walk = List.filled_by(size, _ => if rng.chance(0.25) { 2 * rng.below(2) - 1 } else { 0 })
  for at in 1..size { walk[at] += walk[at - 1] }
  walk
}

// What the tally should be, worked out in whole numbers. Every episode has to be an exact match, so
// that they weigh the same.
fn exact_tally(record: Record, numbers: [Int]) -> List<Int> {
  [1, record.cycle].flat_map(cycle => {
    savings = record.trials.filter_map(trial => {
      :forecast(forecast) = trial.outcome else return none
      count = forecast.episodes.size
      var saved = 0
      for step in 0..forecast.values.size {
        actual = numbers[trial.at + step]
        total = forecast.episodes.sum(episode => {
          from = episode.continues_at
          numbers[trial.at - 1] + numbers[from + step] - numbers[from - 1]
        })

        rival = numbers[trial.at - cycle + step % cycle]
        saved += count * (rival - actual).abs() - (total - count * actual).abs()
      }

      some(saved)
    })

    [savings.count(saved => saved > 0), savings.count(saved => saved < 0)]
  })
}

test "wins and losses are those of exact arithmetic, in any units" (seed: u64) {
  var rng = random.new(seed)
  walk = slow_walk(edit rng, 120)
  series = in_units(walk, each(1.0, 0.1, 1e-250), [0.0, 200.0, 1e9][rng.below(3)])
  options = Options { lead_ups: [3], max_distance: 0.0, backtests: 12, cycles: [1, 2] }
  record = analogs.forecast(series, rng.between(1, 3), options: options).record
  expect tally(record) == exact_tally(record, walk)
}

test "overlapping episodes that are equally near tie, in any units" {
  unit = each(1.0, 10.0, 0.1, 1e-250, 1e250)
  series = in_units([1, 3, 3, 5, 5, 0, 1, 2, 3, 5, 6], unit)
  expect analogs.forecast_with(series, 1, Settings { lead_up: 4 }) is :forecast(found)
    and found.episodes.map(episode => episode.continues_at) == [4]
    and (found.values[0] / unit).is_near(6.0, 1e-12)
}

test "an episode right at the limit is admitted, and isn't shown beyond it" {
  unit = each(1.0, 10.0, 0.1, 1e-250, 1e250)
  series = in_units([3, 0, 3, 3, 9, 5, 1, 5, 7], unit)
  expect analogs.forecast_with(series, 1, Settings { lead_up: 4 }) is :forecast(found)
    and 0.5 - 1e-12 <= found.episodes[0].distance <= 0.5
    and (found.values[0] / unit).is_near(11.25, 1e-12)
}

test "of settings that saved the same error, those listed first win" {
  unit = each(1.0, 10.0, 0.1, 1e-250, 1e250)
  series = in_units([8, 7, 1, 0, 2, 6, 0, 4, 4, 3, 3, 3], unit)
  options = Options { lead_ups: [3], max_episodes: [1], backtests: 1 }
  report = analogs.forecast(series, 2, options: options)
  expect report.settings.level == :mean
  expect report.outcome is :forecast(found)
    and found.values.map(value => (value / unit).round_to(12)) == [8.0, 2.0]
}

test "a fill value in one backtest doesn't tie settings that the others told apart" {
  series = List.filled_by(60, at => F64(at % 4)) + [1e20]
  expect analogs.forecast(series, 1, options: Options { lead_ups: [2, 4] }).settings.lead_up == 4
}

// All that a report decided, with none of its figures.
data Decisions { settings: List<Settings>, starts: List<List<Int>>, tally: List<Int> }

fn decisions(report: analogs.Report) -> Decisions {
  trials = report.record.trials
  Decisions {
    settings: trials.map(trial => trial.settings) + [report.settings],
    starts: trials.map(trial => starts(trial.outcome)) + [starts(report.outcome)],
    tally: tally(report.record),
  }
}

fn starts(outcome: Outcome) -> List<Int> {
  :forecast(forecast) = outcome else return []
  forecast.episodes.map(episode => episode.start)
}

// Small whole numbers often tie, land on the limit, or lie at just a tenth of a channel's swing.
test "changing units changes no episode, setting, refusal, win or loss" (seed: u64) {
  var rng = random.new(seed)
  size = rng.between(10, 60)
  numbers = if rng.chance(0.3) {
    slow_walk(edit rng, size)
  } else {
    List.filled_by(size, _ => rng.below(5))
  }

  wind = List.filled_by(size, _ => [-10, -1, 0, 1, 10][rng.below(5)])
  gaps = List.filled_by(rng.below(4), _ => rng.below(size))
  horizon = rng.between(1, 3)
  options = Options {
    lead_ups: [2, 3, 4],
    max_episodes: [3, 1],
    context_weights: [0.1, 0.0],
    max_distance: [0.0, 0.5, 1.0][rng.below(3)],
    backtests: 4,
    max_gap: rng.below(3),
  }

  all = [(1.0, 0.0), (0.1, 0.0), (1.8, 273.15), (-7e-250, 1e4)].map(((unit, level)) => {
    var series = in_units(numbers, unit, level)
    for at in gaps { series[at] = F64.nan() }
    values = in_units(wind, unit.abs(), level)
    decisions(analogs.forecast(series, horizon, [Channel { name: "wind", values }], options))
  })

  for other in all[1..] { expect other == all[0] }
}

import analogs { Channel, Options }
import math { tau }
import random
import ./helpers { forecast_in }

const day = 8

fn cycle(at: Int) -> F64 { 10.0 * (tau * F64(at) / F64(day)).sin() }

fn noise(seed: u64, size: Int) -> List<F64> {
  var rng = random.new(seed)
  List.filled_by(size, _ => rng.normal())
}

// A noisy cycle on a rising level.
fn load(seed: u64, size: Int) -> List<F64> {
  jitter = noise(seed, size)
  List.filled_by(size, at => F64(at) / 4.0 + cycle(at) + jitter[at])
}

test "a cycle is forecast at a level that it has never reached, and beats the last value" {
  report = analogs.forecast(load(1, 400), day)
  forecast = forecast_in(report.outcome)
  for step, value in forecast.values {
    expect value.is_near(F64(400 + step) / 4.0 + cycle(400 + step), 2.5)
  }

  expect report.record.wins() == 30
  expect report.record.skill() is some(skill) and skill > 0.7
}

test "the record doesn't find skill in a random walk" {
  var walk = noise(each(1, 2, 3), 600)
  for at in 1..walk.size { walk[at] += walk[at - 1] }
  expect analogs.forecast(walk, day).record.skill() is some(skill) and skill < 0.1
}

test "each trial is just what a caller would have been told at the time" {
  var series = load(each(1, 2), 150)
  series[120] = F64.nan()
  wind = noise(9, 150)
  options = Options { backtests: each(2, 7) }
  trials =
    analogs.forecast(series, 5, [Channel { name: "wind", values: wind }], options).record.trials
  expect trials.size == options.backtests

  for trial in trials {
    context = [Channel { name: "wind", values: wind[..trial.at] }]
    earlier = analogs.forecast(series[..trial.at], 5, context, options)
    expect trial.settings == earlier.settings and trial.outcome == earlier.outcome
  }
}

test "context that foretells the series is used" {
  // Each day is quiet until its second half, which goes up or down as the signal said it would.
  signs = noise(4, 80).map(value => value.sign())
  size = 79 * day + 4
  signal = List.filled_by(size, at => signs[at / day])
  series = List.filled_by(size, at => if at % day < 4 { F64(at % day) } else { 20.0 * signal[at] })

  report = analogs.forecast(series, 4, [Channel { name: "signal", values: signal }])
  expect report.settings.context_weight > 0.0 and report.record.mean_error() == 0.0
  expect analogs.forecast(series, 4).record.mean_error() is some(error) and error > 1.0
}

test "context that's only noise doesn't cost the forecast" {
  static = noise(7, 400)
  report = analogs.forecast(load(1, 400), day, [Channel { name: "static", values: static }])
  expect report.outcome is :forecast(_) and report.settings.context_weight < 1.0
}

test "a refusal still comes with the record" {
  var series = load(1, 400)
  series[399] += 500.0
  report = analogs.forecast(series, day)
  expect report.outcome is :declined(:nothing_close(nearest)) and nearest > 0.5
  expect report.record.answered() == 30
}

test "a short history or a vast horizon is declined" {
  expect analogs.forecast([], 1).outcome == :declined(:too_little_history(9))
  report = analogs.forecast(load(1, 8), each(1, 1 << 56), options: Options { backtests: 1 << 56 })
  expect report.outcome is :declined(:too_little_history(_))
  expect report.record.declined() == report.record.trials.size
}

test "a lead-up that's too long for the history doesn't stand in the way of a shorter one" {
  options = Options { lead_ups: [100, 4] }
  expect analogs.forecast(List.filled(9, 1.0), 1, options: options).outcome is :forecast(_)
  expect analogs.forecast(List.filled(8, 1.0), 1, options: options).outcome
    == :declined(:too_little_history(9))
}

// Compares the package with the slow, plain statement of it in plain.stet.

import analogs { Channel, Count, Level, Outcome, Settings }
import random
import ./plain

type Cycle = Int where 2 <= it <= 30
type MaxGap = Int where 1 <= it <= 5
type Small = Int where 2 <= it <= 6

fn wave(edit rng: random.Rng, size: Int, missing: F64) -> List<F64> {
  List.filled_by(size, at => if rng.chance(missing) {
    F64.nan()
  } else {
    3.0 * F64(at).sin() + rng.normal()
  })
}

fn one_of<T: Copy>(edit rng: random.Rng, items: [T]) -> T { items[rng.below(items.size)] }

// A wave, a flag that's seldom set, or a constant, with no gaps, a few or a lot.
fn channel_values(edit rng: random.Rng, size: Int) -> List<F64> {
  values = wave(edit rng, size, one_of(edit rng, [0.0, 0.05, 0.05, 0.4]))
  match rng.below(4) {
    0 => values.map(value => if value.is_nan() { value } else { F64(Int(value > 3.0)) })
    1 => values.map(value => if value.is_nan() { value } else { 7.0 })
    else => values.map(value => 20.0 * value)
  }
}

fn checked_outcome(series: [F64], horizon: Int, settings: Settings, context: [Channel]) -> Outcome {
  outcome = analogs.forecast_with(series, horizon, settings, context)
  expect plain.agree(outcome, plain.outcome(series, horizon, settings, context))
  outcome
}

// Checks a call with up to three channels, in which every size, weight and setting is drawn.
fn check_drawn_call(seed: u64, cycle: Count = 1, max_gap: Size = 0) -> Outcome {
  var rng = random.new(seed)
  size = rng.below(90)
  series = wave(edit rng, size, one_of(edit rng, [0.0, 0.05, 0.3]))
  all_values = List.filled_by(rng.below(4), _ => channel_values(edit rng, size))
  names = ["wind", "sun", "rain"]
  context = List.filled_by(all_values.size, index => Channel {
    name: names[index],
    values: all_values[index],
    weight: one_of(edit rng, [0.0, 0.1, 0.5, 1.0, 3.0]),
  })

  settings = Settings {
    lead_up: rng.between(2, 9),
    max_episodes: rng.between(1, 6),
    level: one_of(edit rng, Level.all),
    context_weight: one_of(edit rng, [0.0, 0.03, 0.2, 1.0]),
    max_distance: one_of(edit rng, [0.0, 0.3, 0.5, 1.0, 100.0]),
    cycle,
    max_gap,
  }

  checked_outcome(series, rng.between(1, 6), settings, context)
}

test "the search finds the model's episodes, and declines only if it has none" (
  seed: u64,
  horizon: Small,
  lead_up: Small,
) {
  var rng = random.new(seed)
  series = wave(edit rng, 70, 0.05)
  wind = wave(edit rng, 70, 0.05)
  settings = Settings { lead_up, max_episodes: 3, context_weight: 0.2 }
  _ = checked_outcome(series, horizon, settings, [
    Channel { name: "wind", values: wind, weight: 0.5 },
  ])
}

test "any call gives the model's forecast, or the model's refusal" (seed: u64) {
  _ = check_drawn_call(seed)
}

test "any call with a cycle gives the model's outcome" (seed: u64, cycle: Cycle) {
  _ = check_drawn_call(seed, cycle)
}

test "any call that bridges gaps gives the model's outcome" (seed: u64, max_gap: MaxGap) {
  _ = check_drawn_call(seed, each(1, 3), max_gap)
}

test "bridging changes the outcome of many drawn calls" {
  seeds = List.filled_by(1000, seed => u64(seed))
  expect seeds.count(seed => check_drawn_call(seed, 1, 2) != check_drawn_call(seed)) >= 300
}

test "the drawn calls meet every kind of outcome" {
  // A longer cycle leaves fewer episodes, so it takes more calls to find blends.
  cycle = each(1, 3)
  outcomes = List.filled_by(400 * cycle, seed => check_drawn_call(u64(seed), cycle))
  expect outcomes.count(outcome => outcome is :forecast(found) and found.episodes.size > 1) >= 50
  expect outcomes.count(outcome => outcome is :declined(:too_little_history(_))) >= 10
  expect outcomes.count(outcome => outcome is :declined(:recent_gaps(none))) >= 10
  expect outcomes.count(outcome => outcome is :declined(:recent_gaps(some(_)))) >= 10
  expect outcomes.count(outcome => outcome is :declined(:no_complete_episode)) >= 10
  expect outcomes.count(outcome => outcome is :declined(:nothing_close(_))) >= 10
}

test "exact repeats tie, and go to the model's episodes" (
  seed: u64,
  horizon: Small,
  lead_up: Small,
) {
  var rng = random.new(seed)
  pattern = wave(edit rng, 7, 0.0)
  series = List.filled_by(70, at => pattern[at % 7])
  expect checked_outcome(series, horizon, Settings { lead_up }, []) is :forecast(_)
}

test "the limit admits an episode at just that distance, and a refusal names it" (seed: u64) {
  var rng = random.new(seed)
  series = wave(edit rng, 40, 0.0)
  strict = Settings { lead_up: 5, max_distance: 0.0 }
  :declined(:nothing_close(nearest)) =
    analogs.forecast_with(series, 2, strict) else panic("noise repeated itself exactly")

  just_enough = Settings { ..strict, max_distance: nearest }
  expect analogs.forecast_with(series, 2, just_enough) is :forecast(found)
    and found.episodes.map(episode => episode.distance) == [nearest]

  just_under = Settings { ..strict, max_distance: each(nearest.nextafter(0.0), nearest - 0.9e-9) }
  expect analogs.forecast_with(series, 2, just_under) is :forecast(found)
    and found.episodes.map(episode => episode.distance) == [just_under.max_distance]

  too_low = Settings { ..strict, max_distance: nearest - 1.1e-9 }
  expect analogs.forecast_with(series, 2, too_low) == :declined(:nothing_close(nearest))
}

test "units and levels change no episode" (seed: u64) {
  var rng = random.new(seed)
  series = wave(edit rng, 60, 0.02).map(value => (1024.0 * value).round())
  wind = wave(edit rng, 60, 0.02).map(value => (1024.0 * value).round())

  // These readings convert exactly, so the distances have to be exactly the same.
  unit = (2.0).powi(rng.between(-900, 900))
  converted = series.map(value => (value + 1e12) * unit)
  converted_wind = wind.map(value => (value - 1e12) / unit)
  expect episodes_of(converted, converted_wind) == episodes_of(series, wind)
}

fn episodes_of(series: [F64], wind: [F64]) -> List<(Int, F64)> {
  settings = Settings { lead_up: 5, max_distance: 1.0 }
  match analogs.forecast_with(series, 2, settings, [Channel { name: "wind", values: wind }]) {
    :forecast(forecast) => forecast.episodes.map(episode => (episode.start, episode.distance))
    :declined(_) => []
  }
}

test "an episode's own level plays no part in the forecast" (seed: u64, lead_up: Small) {
  var rng = random.new(seed)
  far = rng.normal() * (10.0).powi(rng.between(3, one_of(edit rng, [20, 288])))
  episode = wave(edit rng, lead_up + 3, 0.0).map(value => far + value)
  recent = wave(edit rng, lead_up, 0.1).map(value => 500.0 + value)

  // These readings are so near each other that the subtraction is exact.
  near = episode.map(value => value - episode[0])
  settings = Settings { lead_up, level: one_of(edit rng, Level.all), max_distance: 1e9 }
  match plain.outcome(near + recent, 3, settings, []) {
    :declined(_) => expect analogs.forecast_with(episode + recent, 3, settings) is :declined(_)
    :forecast(wanted) => {
      expect analogs.forecast_with(episode + recent, 3, settings) is :forecast(found)
        and every step, value in found.values { value.is_near(wanted.values[step], 1e-9) }
    }
  }
}

test "a far-off reading that both lead-ups have plays no part in the forecast" (
  seed: u64,
  lead_up: Small,
) {
  var rng = random.new(seed)
  var shape = wave(edit rng, lead_up, 0.0)
  shape[rng.below(lead_up)] = (10.0).powi(rng.between(3, 289))
  followed = wave(edit rng, 3, 0.0)
  rise = one_of(edit rng, [0.0, 9.0])
  series = shape + followed + shape.map(value => value + rise)
  settings = Settings { lead_up, level: one_of(edit rng, Level.all) }
  :forecast(wanted) = plain.outcome(series, 3, settings, []) else panic("the model declined")
  expect analogs.forecast_with(series, 3, settings) is :forecast(found)
    and every step, value in found.values { value.is_near(wanted.values[step], 1e-9) }
}

test "thousands of readings and a lead-up in the hundreds give the model's outcome" (seed: u64) {
  set_time_limit(120s)
  var rng = random.new(seed)
  size = rng.between(2000, 5000)
  missing = one_of(edit rng, [0.0, 0.0005, 0.002])
  series = wave(edit rng, size, missing)
  wind = wave(edit rng, size, missing)
  sun = wave(edit rng, size, 0.0)
  context = [
    Channel { name: "wind", values: wind, weight: 0.3 },
    Channel { name: "sun", values: sun, weight: 0.1 },
  ]

  settings = Settings {
    lead_up: rng.between(100, 600),
    max_episodes: rng.between(1, 15),
    level: one_of(edit rng, Level.all),
    max_distance: one_of(edit rng, [0.5, 0.7, 2.0]),
  }

  _ = checked_outcome(series, rng.between(1, 300), settings, context)
}

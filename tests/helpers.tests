// What the tests of the public functions share.

import analogs { Channel, Forecast, Outcome, Settings }
import math { tau }
import random

// Reads numbers that are separated by spaces, with _ for a missing reading.
pub fn parse_series(text: Str) -> List<F64> {
  text.words()
    .map(word => if word == "_" { F64.nan() } else { word.to_float() else panic("not a number") })
}

// The test fails here if the call declined.
pub fn forecast_in(outcome: Outcome) -> Forecast {
  :forecast(forecast) = outcome else panic("it declined")
  forecast
}

pub fn fixed_forecast(
  series: [F64],
  horizon: Int,
  settings: Settings,
  context: [Channel] = [],
) -> Forecast {
  forecast_in(analogs.forecast_with(series, horizon, settings, context))
}

// Where each of the episodes continues.
pub fn places(forecast: Forecast) -> List<Int> {
  forecast.episodes.map(episode => episode.continues_at)
}

// 1,440 readings of 0, apart from 31 scattered ones of 100. None of those is in the last 48.
pub fn rare_bursts() -> List<F64> {
  List.filled_by(1440, at => if F64(at * at).sin() > 0.998 { 100.0 } else { 0.0 })
}

// Noisy hourly load, from a Saturday to a Friday midnight. Nobody works at the weekend. `missing`
// is each reading's chance of being lost.
pub fn weekly_load(weeks: Int, missing: F64 = 0.0) -> List<F64> {
  var rng = random.new(1)
  List.filled_by(weeks * 168, hour => {
    reading = 500.0 + work_at(hour, day => day % 7 >= 2) + 10.0 * rng.normal()
    if missing > 0.0 and rng.chance(missing) { F64.nan() } else { reading }
  })
}

// Hourly load that also rises and falls each day, whether or not it's a busy one.
pub fn wavy_load(days: Int, noise: F64, is_busy: fn(Int) -> Bool) -> List<F64> {
  List.filled_by(days * 24, hour => {
    wave = 50.0 * (tau * F64(hour) / 24.0).sin()
    500.0 + wave + noise * F64(hour * hour).sin() + work_at(hour, is_busy)
  })
}

// What working hours add to the load on a busy day.
fn work_at(hour: Int, is_busy: fn(Int) -> Bool) -> F64 {
  if is_busy(hour / 24) and 8 <= hour % 24 < 18 { 200.0 } else { 0.0 }
}

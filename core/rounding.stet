// How far apart two figures have to be before the difference is more than rounding.

import ./history { is_present }
import ./predict { Outcome }

// Distances have no units, so one margin serves them all.
const distance_margin = 1e-9

// It's a share of the readings' size, and leaves room for several hundred roundings.
const error_margin = 1e-13

// The farthest distance that ties with this one.
pub fn reach(distance: F64) -> F64 { distance + distance_margin }

// A distance that only rounding put beyond the limit is at the limit.
pub fn drawn_in(distance: F64, limit: F64) -> F64 {
  if limit < distance <= reach(limit) { limit } else { distance }
}

// The margin for total errors, in a trial of an outcome that was made just before reading `at`.
pub fn margin_of(outcome: Outcome, series: [F64], at: Int) -> F64 {
  :forecast(forecast) = outcome else return 0.0
  horizon = forecast.values.size
  lead_up = forecast.episodes[0].continues_at - forecast.episodes[0].start

  var size = largest(series[at - lead_up..at + horizon])
  for episode in forecast.episodes {
    // A flat episode is shifted exactly in any units, so a fill value needn't widen the margin.
    readings = series[episode.start..episode.end]
    level = series[episode.continues_at]
    if readings.any(reading => is_present(reading) and reading != level) {
      size = max(size, largest(readings))
    }
  }

  error_margin * size * F64(horizon)
}

// How much lower our error is than the rival's. It's exactly 0 for a draw.
pub fn saved(ours: F64, theirs: F64, margin: F64) -> F64 {
  if (theirs - ours).abs() <= margin { 0.0 } else { theirs - ours }
}

// Signs and missing readings are ignored.
fn largest(readings: [F64]) -> F64 {
  var size = 0.0
  for reading in readings {
    if reading.abs() > size { size = reading.abs() }
  }

  size
}

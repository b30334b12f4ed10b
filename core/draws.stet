// When a forecast draws with a rival, because rounding could explain the difference in their
// errors.

import ./history { is_present }
import ./predict { Outcome }
import ./rivals { Score }

// It's a share of the readings' size, and leaves room for several hundred roundings.
const margin_per_step = 1e-13

// The margin for total errors, in a trial of an outcome that was made just before reading `at`.
pub fn margin_of(outcome: Outcome, series: [F64], at: Int) -> F64 {
  :forecast(forecast) = outcome else return 0.0
  horizon = forecast.values.size
  lead_up = forecast.episodes[0].continues_at - forecast.episodes[0].start

  var size = largest(series[at - lead_up..at + horizon])
  for episode in forecast.episodes {
    // A flat episode is shifted exactly in any units, so a fill value needn't widen the margin.
    readings = series[episode.start..episode.end]
    level = series[episode.continues_at]
    if readings.any(reading => is_present(reading) and reading != level) {
      size = max(size, largest(readings))
    }
  }

  margin_per_step * size * F64(horizon)
}

// How much lower the forecast's error is than the rival's. It's exactly 0 for a draw.
pub fn error_saved(score: Score, draw_within: F64) -> F64 {
  lead = score.rival - score.forecast
  if lead.abs() <= draw_within { 0.0 } else { lead }
}

// Signs and missing readings are ignored.
fn largest(readings: [F64]) -> F64 {
  var size = 0.0
  for reading in readings {
    if reading.abs() > size { size = reading.abs() }
  }

  size
}

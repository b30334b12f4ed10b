// Compares a forecast with simply repeating the last value.

import ./history { is_observed }
import ./predict { Outcome }

// The absolute errors of both ways, each added up over the same observed readings.
pub data Errors { readings: Int, forecast: F64, last_value: F64 }

// Judges an outcome that was made just before reading `at`. Returns none if it was declined.
pub fn of(outcome: Outcome, series: [F64], at: Int) -> Errors? {
  :forecast(forecast) = outcome else return none
  last_value = series[..at].last_where(is_observed) else panic("a forecast came from no readings")

  var errors = Errors { readings: 0, forecast: 0.0, last_value: 0.0 }
  for step, predicted in forecast.values {
    actual = series[at + step]
    if not is_observed(actual) { continue }
    errors.readings += 1
    errors.forecast += (predicted - actual).abs()
    errors.last_value += (last_value - actual).abs()
  }

  errors
}

// Compares a forecast with simply repeating the last value.

import ./history { is_present }
import ./predict { Outcome }

// The absolute errors of both ways, each added up over the same observed readings.
pub data Errors { readings: Int, forecast: F64, last_value: F64 }

// Judges an outcome that was made just before reading `at`. Returns none if it was declined.
pub fn of(outcome: Outcome, series: [F64], at: Int) -> Errors? {
  claim are_fair(result, outcome, series, at)

  :forecast(forecast) = outcome else return none
  latest = series[..at].find_last_where(is_present) else panic("a forecast came from no readings")
  last_value = series[latest]

  var errors = Errors { readings: 0, forecast: 0.0, last_value: 0.0 }
  for step, predicted in forecast.values {
    invariant are_totals(errors, forecast.values, last_value, series[at..], step)

    actual = series[at + step]
    if not is_present(actual) { continue }
    errors.readings += 1
    errors.forecast += (predicted - actual).abs()
    errors.last_value += (last_value - actual).abs()
  }

  errors
}

// A refusal has no errors. A forecast's are measured against the readings from `at` on, beside
// those of the last reading that was observed before then.
pub spec fn are_fair(errors: Errors?, outcome: Outcome, series: [F64], at: Int) -> Bool {
  :forecast(forecast) = outcome else return errors is none
  errors is some(both) and 0 <= at <= series.size and any latest in 0..at {
    not series[latest].is_nan()
      and (every later in latest + 1..at { series[later].is_nan() })
      and are_totals(both, forecast.values, series[latest], series[at..], forecast.values.size)
  }
}

spec fn are_totals(
  errors: Errors,
  values: [F64],
  last_value: F64,
  followed: [F64],
  steps: Int,
) -> Bool {
  wanted = totals(values, last_value, followed, steps)
  errors.readings == wanted.0
    and identical(errors.forecast, wanted.1)
    and identical(errors.last_value, wanted.2)
}

// Over the first steps: how many readings were observed, and each side's absolute error on them.
spec fn totals(values: [F64], last_value: F64, followed: [F64], steps: Int) -> (Int, F64, F64) {
  if not 1 <= steps <= min(values.size, followed.size) { return (0, 0.0, 0.0) }
  (readings, ours, theirs) = totals(values, last_value, followed, steps - 1)
  actual = followed[steps - 1]
  if actual.is_nan() { return (readings, ours, theirs) }
  (readings + 1, ours + (values[steps - 1] - actual).abs(), theirs + (last_value - actual).abs())
}

// How the forecaster has done against simply repeating the last value.

import ./accuracy { Errors }
import ./predict { Outcome, Settings }

// What the package would have said just before reading `at` arrived, and how that turned out.
// There are no errors if it declined.
pub data Trial { at: Int, settings: Settings, outcome: Outcome, errors: Errors? }

// The trials are one horizon apart, latest first.
pub data Record { trials: List<Trial> }

pub fn Record.answered(self) -> Int { @trials.count(trial => trial.outcome is :forecast(_)) }

pub fn Record.declined(self) -> Int { @trials.size - @answered() }

// In how many trials the forecast was strictly better than the last value.
pub fn Record.wins(self) -> Int {
  @errors().count(errors => errors.forecast < errors.last_value)
}

// In how many trials the last value was strictly better than the forecast.
pub fn Record.losses(self) -> Int {
  @errors().count(errors => errors.forecast > errors.last_value)
}

// The forecasts' mean absolute error, or none if no forecast could be checked against a reading.
pub fn Record.mean_error(self) -> F64? { @per_reading(errors => errors.forecast) }

// The mean absolute error of repeating the last value, on the same readings.
pub fn Record.last_value_error(self) -> F64? { @per_reading(errors => errors.last_value) }

// The share of the last value's error that the forecasts avoided: 1 is perfect, and below 0 they
// did harm. It's none if there was no error to avoid.
pub fn Record.skill(self) -> F64? {
  baseline = try @last_value_error()
  if baseline == 0.0 { return none }
  1.0 - (try @mean_error()) / baseline
}

fn Record.errors(self) -> List<Errors> { @trials.filter_map(trial => trial.errors) }

fn Record.per_reading(self, error: fn(Errors) -> F64) -> F64? {
  all = @errors()
  readings = all.sum(errors => errors.readings)
  if readings == 0 { none } else { all.sum(error) / F64(readings) }
}

// How the forecaster has done against simply repeating the last value, and the last cycle.

import ./accuracy { Errors }
import ./predict { Outcome, Settings }
import ./rival { CycleErrors }
import ./search { Count }

// What the package would have said just before reading `at` arrived, and how that turned out.
// There are no errors if it declined.
pub data Trial {
  at: Int,
  settings: Settings,
  outcome: Outcome,
  errors: Errors?,
  cycle_errors: CycleErrors? = none,
}

// The trials are one horizon apart, latest first. In all of them, the second rival repeats `cycle`.
pub data Record { trials: List<Trial>, cycle: Count = 1 }

pub fn Record.answered(self) -> Int {
  claim result == @trials.count(trial => trial.outcome is not :declined(_))

  @trials.count(trial => trial.outcome is :forecast(_))
}

pub fn Record.declined(self) -> Int {
  claim result == @trials.count(trial => trial.outcome is :declined(_))

  @trials.size - @answered()
}

// In how many trials the forecast was strictly better than the last value.
pub fn Record.wins(self) -> Int {
  claim result
    == @trials.count(trial => trial.errors is some(both) and both.forecast < both.last_value)

  @errors().count(errors => errors.forecast < errors.last_value)
}

// In how many trials the last value was strictly better than the forecast.
pub fn Record.losses(self) -> Int {
  claim result
    == @trials.count(trial => trial.errors is some(both) and both.last_value < both.forecast)

  @errors().count(errors => errors.forecast > errors.last_value)
}

// The forecasts' mean absolute error, or none if no forecast could be checked against a reading.
pub fn Record.mean_error(self) -> F64? {
  claim is_mean(result, @judged().sum(both => both.forecast), self)

  @per_reading(errors => errors.forecast)
}

// The mean absolute error of repeating the last value, on the same readings.
pub fn Record.last_value_error(self) -> F64? {
  claim is_mean(result, @judged().sum(both => both.last_value), self)

  @per_reading(errors => errors.last_value)
}

// The share of the last value's error that the forecasts avoided: 1 is perfect, and below 0 they
// did harm. It's none if there was no error to avoid.
pub fn Record.skill(self) -> F64? {
  claim if @mean_error() is some(ours) and @last_value_error() is some(theirs) and theirs != 0.0 {
    result is some(share) and identical(share, 1.0 - ours / theirs)
  } else {
    result is none
  }

  baseline = try @last_value_error()
  if baseline == 0.0 { return none }
  1.0 - (try @mean_error()) / baseline
}

fn Record.errors(self) -> List<Errors> { @trials.filter_map(trial => trial.errors) }

fn Record.per_reading(self, error: fn(Errors) -> F64) -> F64? {
  all = @errors()
  readings = all.sum(errors => errors.readings)
  if readings == 0 { none } else { all.sum(error) / F64(readings) }
}

spec fn Record.judged(self) -> [Errors] { @trials.filter_map(trial => trial.errors) }

// Both sides' totals are divided by the same count of readings.
spec fn is_mean(mean: F64?, total: F64, record: Record) -> Bool {
  readings = record.judged().sum(both => both.readings)
  if readings == 0 { return mean is none }
  Int.min_value() <= readings <= Int.max_value()
    and mean is some(value)
    and identical(value, total / F64(readings))
}

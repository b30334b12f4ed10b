// How the forecaster has done against simply repeating the last value, and the last cycle.

import ./accuracy { Errors }
import ./predict { Outcome, Settings }
import ./rival { CycleErrors }
import ./rounding { saved }
import ./search { Count }

// What the package would have said just before reading `at` arrived, and how that turned out.
// There are no errors if it declined.
pub data Trial {
  at: Int,
  settings: Settings,
  outcome: Outcome,
  errors: Errors?,
  cycle_errors: CycleErrors? = none,
  // Total errors that differ by no more than this are a draw, since rounding could explain it.
  margin: F64 = 0.0,
}

// The trials are one horizon apart, latest first. In all of them, the second rival repeats `cycle`.
pub data Record { trials: List<Trial>, cycle: Count = 1 }

pub fn Record.answered(self) -> Int {
  claim result == @trials.count(trial => trial.outcome is not :declined(_))

  @trials.count(trial => trial.outcome is :forecast(_))
}

pub fn Record.declined(self) -> Int {
  claim result == @trials.count(trial => trial.outcome is :declined(_))

  @trials.size - @answered()
}

// In how many trials the forecast was better than the last value, by more than rounding.
pub fn Record.wins(self) -> Int {
  claim result == @trials.count(trial => {
    trial.errors is some(both) and is_win(both.last_value - both.forecast, trial.margin)
  })

  @trials.count(trial => {
    trial.errors is some(both) and saved(both.forecast, both.last_value, trial.margin) > 0.0
  })
}

// In how many trials it was worse, by more than rounding.
pub fn Record.losses(self) -> Int {
  claim result == @trials.count(trial => {
    trial.errors is some(both) and is_loss(both.last_value - both.forecast, trial.margin)
  })

  @trials.count(trial => {
    trial.errors is some(both) and saved(both.forecast, both.last_value, trial.margin) < 0.0
  })
}

// The forecasts' mean absolute error, or none if no forecast could be checked against a reading.
pub fn Record.mean_error(self) -> F64? {
  claim is_mean(result, @judged().sum(both => both.forecast), @judged().sum(both => both.readings))

  @per_reading(errors => errors.forecast)
}

// The mean absolute error of repeating the last value, on the same readings.
pub fn Record.last_value_error(self) -> F64? {
  claim is_mean(
    result,
    @judged().sum(both => both.last_value),
    @judged().sum(both => both.readings),
  )

  @per_reading(errors => errors.last_value)
}

// The share of the last value's error that the forecasts avoided: 1 is perfect, and below 0 they
// did harm. It's none if there was no error to avoid.
pub fn Record.skill(self) -> F64? {
  claim is_skill(result, @mean_error(), @last_value_error())

  share_avoided(@mean_error(), @last_value_error())
}

// Like `wins`, but against repeating the last cycle.
pub fn Record.cycle_wins(self) -> Int {
  claim result == @trials.count(trial => {
    trial.cycle_errors is some(both) and is_win(both.last_cycle - both.forecast, trial.margin)
  })

  @trials.count(trial => {
    trial.cycle_errors is some(both) and saved(both.forecast, both.last_cycle, trial.margin) > 0.0
  })
}

// Like `losses`, but against repeating the last cycle.
pub fn Record.cycle_losses(self) -> Int {
  claim result == @trials.count(trial => {
    trial.cycle_errors is some(both) and is_loss(both.last_cycle - both.forecast, trial.margin)
  })

  @trials.count(trial => {
    trial.cycle_errors is some(both) and saved(both.forecast, both.last_cycle, trial.margin) < 0.0
  })
}

// The forecasts' mean absolute error on just the readings that the last cycle could predict, or
// none if there were no such readings.
pub fn Record.cycle_mean_error(self) -> F64? {
  claim is_mean(
    result,
    @cycle_judged().sum(both => both.forecast),
    @cycle_judged().sum(both => both.readings),
  )

  @per_cycle_reading(errors => errors.forecast)
}

// The mean absolute error of repeating the last cycle, on the same readings.
pub fn Record.last_cycle_error(self) -> F64? {
  claim is_mean(
    result,
    @cycle_judged().sum(both => both.last_cycle),
    @cycle_judged().sum(both => both.readings),
  )

  @per_cycle_reading(errors => errors.last_cycle)
}

// Like `skill`, but against repeating the last cycle.
pub fn Record.cycle_skill(self) -> F64? {
  claim is_skill(result, @cycle_mean_error(), @last_cycle_error())

  share_avoided(@cycle_mean_error(), @last_cycle_error())
}

fn Record.errors(self) -> List<Errors> { @trials.filter_map(trial => trial.errors) }

fn Record.cycle_errors(self) -> List<CycleErrors> {
  @trials.filter_map(trial => trial.cycle_errors)
}

fn Record.per_reading(self, error: fn(Errors) -> F64) -> F64? {
  all = @errors()
  mean_of(all.sum(error), all.sum(errors => errors.readings))
}

fn Record.per_cycle_reading(self, error: fn(CycleErrors) -> F64) -> F64? {
  all = @cycle_errors()
  mean_of(all.sum(error), all.sum(errors => errors.readings))
}

fn mean_of(total: F64, readings: Int) -> F64? {
  if readings == 0 { none } else { total / F64(readings) }
}

fn share_avoided(ours: F64?, theirs: F64?) -> F64? {
  baseline = try theirs
  if baseline == 0.0 { return none }
  1.0 - (try ours) / baseline
}

spec fn Record.judged(self) -> [Errors] { @trials.filter_map(trial => trial.errors) }

spec fn Record.cycle_judged(self) -> [CycleErrors] {
  @trials.filter_map(trial => trial.cycle_errors)
}

spec fn is_win(lead: F64, margin: F64) -> Bool { lead > 0.0 and not lead <= margin }

spec fn is_loss(lead: F64, margin: F64) -> Bool { lead < 0.0 and not lead.abs() <= margin }

spec fn is_mean(mean: F64?, total: F64, readings: Int) -> Bool {
  if readings == 0 { return mean is none }
  Int.min_value() <= readings <= Int.max_value()
    and mean is some(value)
    and identical(value, total / F64(readings))
}

spec fn is_skill(skill: F64?, mean_error: F64?, rival_error: F64?) -> Bool {
  if mean_error is some(ours) and rival_error is some(theirs) and theirs != 0.0 {
    skill is some(share) and identical(share, 1.0 - ours / theirs)
  } else {
    skill is none
  }
}

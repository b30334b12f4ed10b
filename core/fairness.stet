// What a fair comparison with a rival is. Only claims use this.

import ./grounds
import ./history { History }
import ./predict { Outcome }
import ./record { Trial }
import ./rivals { Rival, Score }
import ./settings { Count, Settings }

// Both of a trial's comparisons are fair, and a forecast always has a last value to compete with.
pub spec fn is_fair_trial(trial: Trial, series: [F64], cycle: Count) -> Bool {
  is_fair(shown_score(trial, :last_value), trial.outcome, series, trial.at, 1)
    and is_fair(shown_score(trial, :last_cycle), trial.outcome, series, trial.at, cycle)
    and has_last_value(trial.outcome, series, trial.at)
}

// The errors that the caller is shown against one rival.
pub spec fn shown_score(trial: Trial, rival: Rival) -> Score? {
  if rival == :last_value {
    shown = try trial.errors
    return Score { readings: shown.readings, forecast: shown.forecast, rival: shown.last_value }
  }

  shown = try trial.cycle_errors
  Score { readings: shown.readings, forecast: shown.forecast, rival: shown.last_cycle }
}

// A refusal has no score. A forecast's errors are measured against the readings from `at` on,
// beside those of a rival that's given only the readings before then.
pub spec fn is_fair(score: Score?, outcome: Outcome, series: [F64], at: Int, cycle: Count) -> Bool {
  :forecast(forecast) = outcome else return score is none
  score is some(found)
    and 0 <= at <= series.size
    and are_totals(found, forecast.values, series[..at], series[at..], cycle, forecast.values.size)
}

spec fn are_totals(
  score: Score,
  values: [F64],
  known: [F64],
  followed: [F64],
  cycle: Count,
  steps: Int,
) -> Bool {
  wanted = totals(values, known, followed, cycle, steps)
  score.readings == wanted.0
    and identical(score.forecast, wanted.1)
    and identical(score.rival, wanted.2)
}

// Over the first steps: how many readings were both observed and predicted by the rival, and each
// side's absolute error on them.
spec fn totals(
  values: [F64],
  known: [F64],
  followed: [F64],
  cycle: Count,
  steps: Int,
) -> (Int, F64, F64) {
  if not 1 <= steps <= min(values.size, followed.size) { return (0, 0.0, 0.0) }
  (readings, ours, theirs) = totals(values, known, followed, cycle, steps - 1)
  actual = followed[steps - 1]
  if actual.is_nan() { return (readings, ours, theirs) }
  repeat = repeated(known, known.size + steps - 1, cycle) else return (readings, ours, theirs)
  (readings + 1, ours + (values[steps - 1] - actual).abs(), theirs + (repeat - actual).abs())
}

// The reading at this position if it's known and was observed, or else the same for a cycle
// earlier.
pub spec fn repeated(known: [F64], position: Int, cycle: Count) -> F64? {
  if position < 0 { return none }
  if position < known.size and not known[position].is_nan() { return known[position] }
  repeated(known, position - cycle, cycle)
}

// For a step after the known readings, that's the latest of them that was observed and lies a whole
// number of cycles before the step. There's none only if none of them does.
pub proof fn repeats_the_latest_in_step(known: [F64], position: Int, cycle: Count) {
  claim if repeated(known, position, cycle) is some(repeat) {
    any at in 0..known.size {
      could_repeat(known, at, position, cycle)
        and identical(repeat, known[at])
        and every later in at + 1..known.size { not could_repeat(known, later, position, cycle) }
    }
  } else {
    every at in 0..known.size { not could_repeat(known, at, position, cycle) }
  }

  if position >= 0 { repeats_the_latest_in_step(known, position - cycle, cycle) }
}

spec fn could_repeat(known: [F64], at: Int, position: Int, cycle: Count) -> Bool {
  0 <= at < known.size
    and at <= position
    and (position - at) % cycle == 0
    and not known[at].is_nan()
}

// With a cycle of 1, the rival predicts the last observed value for every step.
pub proof fn a_cycle_of_one_repeats_the_last_value(known: [F64], latest: Size, position: Int) {
  require latest < known.size, latest <= position, not known[latest].is_nan()
  require every later in latest + 1..known.size { known[later].is_nan() }

  claim repeated(known, position, 1) is some(repeat) and identical(repeat, known[latest])

  if position > latest {
    a_cycle_of_one_repeats_the_last_value(known, latest, position - 1)
  }
}

pub proof fn a_cycle_of_one_never_varies(known: [F64], steps: Size) {
  claim every step in 0..steps {
    identical(repeated(known, known.size + step, 1), repeated(known, known.size - 1, 1))
  }

  if steps > 0 { a_cycle_of_one_never_varies(known, steps - 1) }
}

pub spec fn has_last_value(outcome: Outcome, series: [F64], at: Int) -> Bool {
  outcome is :declined(_)
    or (at <= series.size and any earlier in 0..at { not series[earlier].is_nan() })
}

// So every observed step counts against the last value.
pub proof fn every_forecast_has_a_last_value(
  outcome: Outcome,
  history: History,
  horizon: Int,
  settings: Settings,
) {
  require grounds.justify(outcome, history, horizon, settings)

  claim has_last_value(outcome, history.series, history.series.size)
}

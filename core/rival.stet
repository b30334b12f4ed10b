// Compares a forecast with the second rival, which repeats the last cycle.

import ./history { is_present }
import ./predict { Outcome }
import ./search { Count }

// The absolute errors of both ways, each added up over the same observed readings. Those that the
// rival has no prediction for are left out.
pub data CycleErrors { readings: Int, forecast: F64, last_cycle: F64 }

// Judges an outcome that was made just before reading `at`. Returns none if it was declined.
pub fn errors_of(outcome: Outcome, series: [F64], at: Size, cycle: Count) -> CycleErrors? {
  claim is_fair(result, outcome, series, at, cycle)

  :forecast(forecast) = outcome else return none
  repeats = predictions(series[..at], cycle, forecast.values.size)

  var errors = CycleErrors { readings: 0, forecast: 0.0, last_cycle: 0.0 }
  for step, predicted in forecast.values {
    actual = series[at + step]
    if not is_present(actual) { continue }
    repeat = repeats[step] else continue
    errors.readings += 1
    errors.forecast += (predicted - actual).abs()
    errors.last_cycle += (repeat - actual).abs()
  }

  errors
}

// What the rival predicts for each step after the known readings.
fn predictions(known: [F64], cycle: Count, steps: Size) -> List<F64?> {
  claim result.size == steps and every step, repeat in result {
    identical(repeat, repeated(known, known.size + step, cycle))
  }

  // Only the first cycle of steps looks back, so a long gap is crossed just once.
  var repeats = List<F64?>()
  for step in 0..steps {
    repeats.push(
      if step < cycle {
        latest_observed(known, known.size + step - cycle, cycle)
      } else {
        repeats[step - cycle]
      }
    )
  }

  repeats
}

// Goes back from reading `from`, a cycle at a time, to the first that was observed.
fn latest_observed(known: [F64], from: Int, cycle: Count) -> F64? {
  proved require from < known.size

  claim identical(result, repeated(known, from, cycle))

  var at = from
  while at >= 0 {
    // Only gaps have been passed over, so the answer from here is still the one from the start.
    invariant identical(repeated(known, at, cycle), repeated(known, from, cycle))

    if is_present(known[at]) { return known[at] }
    at -= cycle
  }

  none
}

// A refusal has no errors. A forecast's are measured against the readings from `at` on, beside
// those of a rival that's given only the readings before then.
pub spec fn is_fair(
  errors: CycleErrors?,
  outcome: Outcome,
  series: [F64],
  at: Int,
  cycle: Count,
) -> Bool {
  :forecast(forecast) = outcome else return errors is none
  errors is some(both)
    and 0 <= at <= series.size
    and are_totals(both, forecast.values, series[..at], series[at..], cycle, forecast.values.size)
}

spec fn are_totals(
  errors: CycleErrors,
  values: [F64],
  known: [F64],
  followed: [F64],
  cycle: Count,
  steps: Int,
) -> Bool {
  wanted = totals(values, known, followed, cycle, steps)
  errors.readings == wanted.0
    and identical(errors.forecast, wanted.1)
    and identical(errors.last_cycle, wanted.2)
}

// Over the first steps: how many readings were both observed and predicted by the rival, and each
// side's absolute error on them.
spec fn totals(
  values: [F64],
  known: [F64],
  followed: [F64],
  cycle: Count,
  steps: Int,
) -> (Int, F64, F64) {
  if not 1 <= steps <= min(values.size, followed.size) { return (0, 0.0, 0.0) }
  (readings, ours, theirs) = totals(values, known, followed, cycle, steps - 1)
  actual = followed[steps - 1]
  if actual.is_nan() { return (readings, ours, theirs) }
  repeat = repeated(known, known.size + steps - 1, cycle) else return (readings, ours, theirs)
  (readings + 1, ours + (values[steps - 1] - actual).abs(), theirs + (repeat - actual).abs())
}

// The reading at this position if it's known and was observed, or else the same for a cycle
// earlier.
spec fn repeated(known: [F64], position: Int, cycle: Count) -> F64? {
  if position < 0 { return none }
  if position < known.size and not known[position].is_nan() { return known[position] }
  repeated(known, position - cycle, cycle)
}

// For a step after the known readings, that's the latest of them that was observed and lies a whole
// number of cycles before the step. There's none only if none of them does.
pub proof fn repeats_the_latest_in_step(known: [F64], position: Int, cycle: Count) {
  claim if repeated(known, position, cycle) is some(repeat) {
    any at in 0..known.size {
      could_repeat(known, at, position, cycle)
        and identical(repeat, known[at])
        and every later in at + 1..known.size { not could_repeat(known, later, position, cycle) }
    }
  } else {
    every at in 0..known.size { not could_repeat(known, at, position, cycle) }
  }

  if position >= 0 { repeats_the_latest_in_step(known, position - cycle, cycle) }
}

spec fn could_repeat(known: [F64], at: Int, position: Int, cycle: Count) -> Bool {
  0 <= at < known.size
    and at <= position
    and (position - at) % cycle == 0
    and not known[at].is_nan()
}

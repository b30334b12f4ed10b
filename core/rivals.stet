// Scores a forecast against a rival, which simply repeats earlier readings. One rival repeats the
// last cycle. The other repeats the last value, which is the same thing with a cycle of 1.

import ./fairness { is_fair, repeated }
import ./history { is_present }
import ./predict { Outcome }
import ./settings { Count }

pub type Rival = last_value | last_cycle

pub const last_value_cycle = 1

// The absolute errors of the forecast and a rival, each added up over the same observed readings.
// Those that the rival has no prediction for are left out.
pub data Score { readings: Int, forecast: F64, rival: F64 }

// Judges an outcome that was made just before reading `at`. Returns none if it was declined.
pub fn score(outcome: Outcome, series: [F64], at: Size, cycle: Count) -> Score? {
  claim is_fair(result, outcome, series, at, cycle)

  :forecast(forecast) = outcome else return none
  (known, followed) = (series[..at], series[at..])

  // Every choice in every round meets the last value, so it's spared a list of predictions.
  if cycle == last_value_cycle {
    last_value = latest_observed(known, at - 1, cycle)
    proof fairness.a_cycle_of_one_never_varies(known, forecast.values.size)
    return add_up(forecast.values, followed, _ => last_value)
  }

  repeats = predictions(known, cycle, forecast.values.size)
  add_up(forecast.values, followed, step => repeats[step])
}

inline fn add_up(values: [F64], followed: [F64], rival_at: pure fn(Int) -> F64?) -> Score {
  var total = Score { readings: 0, forecast: 0.0, rival: 0.0 }
  for step, predicted in values {
    actual = followed[step]
    if not is_present(actual) { continue }
    repeat = rival_at(step) else continue
    total.readings += 1
    total.forecast += (predicted - actual).abs()
    total.rival += (repeat - actual).abs()
  }

  total
}

// What the rival predicts for each step after the known readings.
fn predictions(known: [F64], cycle: Count, steps: Size) -> List<F64?> {
  claim result.size == steps and every step, repeat in result {
    identical(repeat, repeated(known, known.size + step, cycle))
  }

  // Only the first cycle of steps looks back, so a long gap is crossed just once.
  var repeats = List<F64?>()
  for step in 0..steps {
    repeats.push(
      if step < cycle {
        latest_observed(known, known.size + step - cycle, cycle)
      } else {
        repeats[step - cycle]
      }
    )
  }

  repeats
}

// Goes back from reading `from`, a cycle at a time, to the first that was observed.
fn latest_observed(known: [F64], from: Int, cycle: Count) -> F64? {
  proved require from < known.size

  claim identical(result, repeated(known, from, cycle))

  var at = from
  while at >= 0 {
    // Only gaps have been passed over, so the answer from here is still the one from the start.
    invariant identical(repeated(known, at, cycle), repeated(known, from, cycle))

    if is_present(known[at]) { return known[at] }
    at -= cycle
  }

  none
}

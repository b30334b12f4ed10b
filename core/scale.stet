// How much a signal usually moves. Distances are divided by this, so that they don't depend on
// units. Medians are used throughout, or one wild reading would make all of the past look close.

import sorted
import ./history { is_observed }

// Returns the spread of the last `lead_up` readings, or the median spread of such stretches if
// that's larger. A dramatic lead-up is then judged by its own size, and a quiet one isn't asked to
// have its noise matched.
pub fn of_series(series: [F64], lead_up: Int) -> F64 {
  require 1 <= lead_up <= series.size

  var spreads = List<F64>()
  for stretch in series[series.size % lead_up..].chunks(lead_up) {
    if is_mostly_observed(stretch) { spreads.push(spread(stretch)) }
  }

  max(spread(series.last_items(lead_up)), median(spreads) else 0.0)
}

// Returns a standard deviation that's estimated from the median deviation. Readings that equal the
// median are left out, or a holiday flag that's mostly 0 would have no scale.
pub fn of_channel(values: [F64]) -> F64 {
  observed = values.filter(is_observed)
  center = median(observed) else return 0.0
  deviations = observed.filter(value => value != center).map(value => (value - center).abs())
  1.4826 * (median(deviations) else 0.0)  // The ratio of the two in a normal distribution.
}

pub fn is_mostly_observed(stretch: [F64]) -> Bool { stretch.count(is_observed) > stretch.size / 2 }

// Returns the standard deviation of the observed readings, which is exactly 0 if they're all equal.
fn spread(stretch: [F64]) -> F64 {
  observed = stretch.filter(is_observed)
  (some(low), some(high)) = (observed.min(), observed.max()) else return 0.0
  if low == high { return 0.0 }

  // Squares of the readings themselves could overflow, or round to zero.
  range = high - low
  count = F64(observed.size)
  mean = observed.sum(value => (value - low) / range) / count
  range * (observed.sum(value => ((value - low) / range - mean).powi(2)) / count).sqrt()
}

// Of two middle values, this returns the lower.
fn median(take values: List<F64>) -> F64? {
  if values.is_empty() { return none }
  middle = (values.size - 1) / 2
  sorted.select_nth(edit values, middle, (a, b) => a < b)
  values[middle]
}

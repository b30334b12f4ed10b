// How much a signal usually moves. Distances are divided by this, so that they don't depend on
// units. The largest moves are left out, or one wild reading would make all of the past look close.

import sorted
import ./history { is_present }

// A channel is off while it's within a tenth of its swing from its median. Whole numbers often lie
// at just a tenth, so the extra 1e-9 keeps rounding in other units from switching them on.
const largest_off_share = 0.1 + 1e-9

// Returns the spread of the last `lead_up` readings, or the median spread of such stretches if
// that's larger. A dramatic lead-up is then judged by its own size, and a quiet one isn't asked to
// have its noise matched.
pub fn of_series(bridged: [F64], lead_up: Int) -> F64 {
  require 1 <= lead_up <= bridged.size

  var spreads = List<F64>()
  for stretch in bridged[bridged.size % lead_up..].chunks(lead_up) {
    if is_mostly_present(stretch) { spreads.push(spread(stretch)) }
  }

  max(spread(bridged.last_items(lead_up)), median(edit spreads) else 0.0)
}

// Returns a quarter of a resting channel's swing, since its median deviation would only measure the
// noise while it's off. For any other, it's a standard deviation that's estimated from that median.
pub fn of_channel(bridged: [F64]) -> F64 {
  var present = bridged.filter(is_present)
  count = present.size
  center = median(edit present) else return 0.0

  // Readings that equal the median are left out, or a flag that's very seldom set would have no
  // scale.
  var deviations = present
  for edit value in deviations { value = (value - center).abs() }
  deviations.retain(deviation => deviation > 0.0)
  if resting_swing(edit deviations, count) is some(swing) { return swing / 4.0 }
  1.4826 * (median(edit deviations) else 0.0)  // The ratio of the two in a normal distribution.
}

// A channel's swing is its largest deviation, apart from the top 1%. This returns it if the channel
// is resting, which means off at least half of the time. It has `count` deviations, and these are
// the ones above 0. They may be reordered.
fn resting_swing(edit deviations: [F64], count: Size) -> F64? {
  left = deviations.size - count.ceil_div(100)
  if left <= 0 { return none }
  swing = nth_smallest(edit deviations, left - 1)
  times_on = deviations.count(deviation => deviation / swing > largest_off_share)
  if 2 * times_on <= count { swing } else { none }
}

pub fn is_mostly_present(stretch: [F64]) -> Bool { stretch.count(is_present) > stretch.size / 2 }

// Returns the standard deviation of the values that are present. It's exactly 0 if they're equal.
fn spread(stretch: [F64]) -> F64 {
  present = stretch.filter(is_present)
  (some(low), some(high)) = (present.min(), present.max()) else return 0.0
  if low == high { return 0.0 }

  // Squares of the readings themselves could overflow, or round to zero.
  range = high - low
  count = F64(present.size)
  mean = present.sum(value => (value - low) / range) / count
  range * (present.sum(value => ((value - low) / range - mean).powi(2)) / count).sqrt()
}

// Of two middle values, this returns the lower.
fn median(edit values: [F64]) -> F64? {
  if values.is_empty() { none } else { nth_smallest(edit values, (values.size - 1) / 2) }
}

fn nth_smallest(edit values: [F64], rank: Int) -> F64 {
  sorted.select_nth(edit values, rank, (a, b) => a < b)
  values[rank]
}

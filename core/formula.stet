// What a distance is, for one stretch at a time. Only claims use this. The code compares many
// stretches at once, and is proved to give these very numbers.

import ./history { Channel, History }
import ./scale

pub spec fn distance(
  bridged: History,
  lead_up: Int,
  context_weight: F64,
  limit: F64,
  start: Int,
) -> F64 {
  shape = shape_square(bridged.series, lead_up, start)
  context = context_square(bridged.context, lead_up, start)
  combined(shape, context, context_weight, limit)
}

// A distance that's barely beyond the limit counts as the limit.
spec fn combined(shape: F64, context: F64, weight: F64, limit: F64) -> F64 {
  opaque

  root = if weight == 0.0 { shape.sqrt() } else { (shape + weight * context).sqrt() }
  if limit < root <= limit + 1e-9 { limit } else { root }
}

// Settings that are equal may still differ in the sign of a zero, which changes no distance.
pub proof fn ignores_signs_of_zeros(weights: (F64, F64), limits: (F64, F64)) {
  require weights.0 == weights.1, limits.0 == limits.1

  claim every shape: F64 {
    every context: F64 {
      are_equal(
        combined(shape, context, weights.0, limits.0),
        combined(shape, context, weights.1, limits.1),
      )
    }
  }
}

pub spec fn are_equal(a: F64, b: F64) -> Bool { a == b or (a.is_nan() and b.is_nan()) }

// Every channel that has a weight adds its part.
pub spec fn context_square(bridged: [Channel], lead_up: Int, start: Int) -> F64 {
  last = bridged.last() else return 0.0
  others = context_square(bridged[..bridged.size - 1], lead_up, start)
  if last.weight == 0.0 { return others }
  others + last.weight * channel_square(last.values, lead_up, start)
}

// The variance of the differences between the stretch at `start` and the recent lead-up.
pub spec fn shape_square(bridged: [F64], lead_up: Int, start: Int) -> F64 {
  opaque

  if not 1 <= lead_up <= bridged.size { return F64.nan() }
  recent = bridged[bridged.size - lead_up..]
  origin = recent.find_where(reading => not reading.is_nan()) else return F64.nan()
  unit = scale.of_series(bridged, lead_up)
  shape = recent.map(reading => reading - recent[origin])
  (sum, square) =
    sums(bridged, shape, start, reading_at(bridged, start + origin), per(unit), lead_up)
  mean = sum / pairs(recent)
  mean_square = square / pairs(recent)
  in_units(
    if mean_square.is_finite() { max(mean_square - mean * mean, 0.0) } else { mean_square },
    unit,
  )
}

// The mean squared difference between a channel's stretch at `start` and its recent lead-up.
pub spec fn channel_square(bridged: [F64], lead_up: Int, start: Int) -> F64 {
  opaque

  if not 1 <= lead_up <= bridged.size { return F64.nan() }
  recent = bridged[bridged.size - lead_up..]
  unit = scale.of_channel(bridged)
  in_units(sums(bridged, recent, start, 0.0, per(unit), lead_up).1 / pairs(recent), unit)
}

// Adds up the differences from the first `steps` of `recent`, and their squares, skipping gaps.
pub spec fn sums(
  values: [F64],
  recent: [F64],
  start: Int,
  offset: F64,
  per_unit: F64,
  steps: Int,
) -> (F64, F64) {
  if not 1 <= steps <= recent.size { return (0.0, 0.0) }
  (sum, square) = sums(values, recent, start, offset, per_unit, steps - 1)
  if recent[steps - 1].is_nan() { return (sum, square) }
  difference = (reading_at(values, start + steps - 1) - offset - recent[steps - 1]) * per_unit
  (sum + difference, square + difference * difference)
}

spec fn reading_at(values: [F64], at: Int) -> F64 {
  if 0 <= at < values.size { values[at] } else { F64.nan() }
}

spec fn pairs(recent: [F64]) -> F64 { F64(recent.count(reading => not reading.is_nan())) }

// A unit that's too small for a normal float is divided by in two parts.
spec fn per(unit: F64) -> F64 { 1.0 / max(unit, F64.smallest_normal()) }

spec fn in_units(square: F64, unit: F64) -> F64 {
  rest = F64.smallest_normal() / unit
  if unit >= F64.smallest_normal() or square == 0.0 { square } else { square * rest * rest }
}

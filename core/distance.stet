// How far each earlier stretch is from the last `lead_up` readings.
//
// Each function returns a squared distance for the stretch at each of `starts`. Readings
// that the recent lead-up lacks are skipped. But a stretch that lacks one that the recent lead-up
// has gets a NaN, since its gap could hide the very thing that makes the present unusual.

import ./formula
import ./history { is_present }
import ./scale

// This many stretches are compared side by side, with their sums in vector registers.
const batch_size = 16

// Compares shapes: a constant offset between two stretches counts for nothing.
pub fn of_shapes(bridged: [F64], lead_up: Int, starts: [Size]) -> List<F64> {
  require 1 <= lead_up <= bridged.size, span(starts) <= bridged.size - lead_up
  proved require are_rising(starts)

  claim result.size == starts.size and every index, square in result {
    identical(square, formula.shape_square(bridged, lead_up, starts[index]))
  }

  recent = bridged.last_items(lead_up)
  unit = scale.of_series(bridged, lead_up)
  pairs = F64(recent.count(is_present))

  // Both stretches are measured from one of their own readings. Otherwise a large offset between
  // them would round their differences away.
  origin = recent.find_where(is_present) else panic("the recent lead-up has no readings")
  shape = recent.map(reading => reading - recent[origin])
  offsets = bridged[origin..origin + span(starts)]
  measure(starts, bridged, shape, offsets, reciprocal(unit), ((sum, square)) => {
    rescaled(variance(sum / pairs, square / pairs), unit)
  })
}

// Compares values as they are: a hot day isn't like a cold one that has the same shape.
pub fn of_values(bridged: [F64], lead_up: Int, starts: [Size]) -> List<F64> {
  require 1 <= lead_up <= bridged.size, span(starts) <= bridged.size - lead_up
  proved require are_rising(starts)

  claim result.size == starts.size and every index, square in result {
    identical(square, formula.channel_square(bridged, lead_up, starts[index]))
  }

  recent = bridged.last_items(lead_up)
  unit = scale.of_channel(bridged)
  pairs = F64(recent.count(is_present))
  offsets = List.filled(span(starts), 0.0)
  measure(starts, bridged, recent, offsets, reciprocal(unit), ((_, square)) => {
    rescaled(square / pairs, unit)
  })
}

// How many stretches there are, up to the latest that's wanted.
fn span(starts: [Size]) -> Int {
  if starts.last() is some(latest) { latest + 1 } else { 0 }
}

pub spec fn are_rising(starts: [Size]) -> Bool {
  every i, a in starts {
    every j, b in starts { i >= j or a < b }
  }
}

// The reciprocal of a smaller unit could overflow, so `rescaled` makes up the rest afterward.
fn reciprocal(unit: F64) -> F64 { 1.0 / max(unit, F64.smallest_normal()) }

// If the unit is 0, equal readings are still at distance 0, and any others are infinitely far
// apart.
fn rescaled(square: F64, unit: F64) -> F64 {
  if unit >= F64.smallest_normal() or square == 0.0 { return square }
  shortfall = F64.smallest_normal() / unit
  square * shortfall * shortfall
}

fn variance(mean: F64, mean_square: F64) -> F64 {
  if not mean_square.is_finite() { return mean_square }
  max(mean_square - mean * mean, 0.0)  // Rounding could leave it just below zero.
}

// For each start, takes its offset from its readings, and adds up their scaled differences from
// `recent`, and the squares of those. `finish` turns the two sums into a squared distance.
inline fn measure(
  starts: [Size],
  values: [F64],
  recent: [F64],
  offsets: [F64],
  per_unit: F64,
  finish: pure fn((F64, F64)) -> F64,
) -> List<F64> {
  // A whole batch costs about as much as one stretch by itself.
  if starts.size < offsets.size / batch_size {
    return starts.map(start => finish(sum_one(values, recent, start, offsets[start], per_unit)))
  }

  (sums, squares) = sum_all(values, recent, offsets, per_unit)
  starts.map(start => finish((sums[start], squares[start])))
}

fn sum_one(values: [F64], recent: [F64], start: Size, offset: F64, per_unit: F64) -> (F64, F64) {
  claim identical(result, formula.sums(values, recent, start, offset, per_unit, recent.size))

  var sum = 0.0, square = 0.0
  for step, reading in recent {
    if not is_present(reading) { continue }
    difference = (values[start + step] - offset - reading) * per_unit
    sum += difference
    square += difference * difference
  }

  (sum, square)
}

// Does the same for every start that has an offset, a batch at a time.
simd fn sum_all(
  values: [F64],
  recent: [F64],
  offsets: [F64],
  per_unit: F64,
) -> (List<F64>, List<F64>) {
  proved require offsets.size + recent.size <= values.size

  claim result.0.size == offsets.size and result.1.size == offsets.size
  claim every start in 0..offsets.size {
    identical(
      (result.0[start], result.1[start]),
      formula.sums(values, recent, start, offsets[start], per_unit, recent.size),
    )
  }

  // The last batch runs on into padding, whose results are dropped.
  padded = values + [0.0; batch_size]
  var sums = List<F64>(), squares = List<F64>()
  for from in 0..offsets.size by batch_size {
    used = min(batch_size, offsets.size - from)
    var offset = [0.0; batch_size], sum = [0.0; batch_size], square = [0.0; batch_size]
    offset[..used].copy_from(offsets[from..from + used])

    for step, reading in recent {
      invariant every lane in 0..used {
        identical(
          (sum[lane], square[lane]),
          formula.sums(values, recent, from + lane, offsets[from + lane], per_unit, step),
        )
      }

      if not is_present(reading) { continue }
      earlier = padded[from + step..from + step + batch_size]
      for lane in 0..batch_size {
        difference = (earlier[lane] - offset[lane] - reading) * per_unit
        sum[lane] += difference
        square[lane] += difference * difference
      }
    }

    sums.extend(sum[..used])
    squares.extend(square[..used])
  }

  (sums, squares)
}

// Bridges short runs of missing readings with a straight line.

import ./history { is_observed }

// Fills each gap that has a reading on both sides, and is no longer than `max_gap`.
pub fn bridge(readings: [F64], max_gap: Size) -> List<F64> {
  var values = copy readings
  var latest: Size? = none
  for after, reading in readings {
    if not is_observed(reading) { continue }
    if latest is some(before) and after - before - 1 <= max_gap {
      for at in before + 1..after {
        values[at] = on_line(readings[before], reading, at - before, after - before)
      }
    }

    latest = after
  }

  values
}

// The value after `step` of the `steps` that lead from one reading to another.
fn on_line(first: F64, last: F64, step: Int, steps: Int) -> F64 {
  // Starting from a reading keeps a flat line exactly flat, and dividing last keeps whole numbers
  // whole. The limit on readings leaves room for the product.
  value = first + (last - first) * F64(step) / F64(steps)

  // However that rounds, it mustn't pass either reading.
  value.clamp(min(first, last), max(first, last))
}

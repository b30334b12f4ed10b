// Bridges short runs of missing readings with a straight line.

import ./history { Channel, History, is_observed }
import ./lines

// Holds the values for a history whose short gaps are bridged. They're only for matching: whatever
// has to be observed comes from the original.
pub type Bridged { original: History, copies: Copies? }
  claim if @copies is some(copies) { copies.channels.size == @original.context.size }

data Copies { series: List<F64>, channels: List<List<F64>> }

// Pass just what was known at the forecast point, or a line could lead to a later reading.
pub fn Bridged.new(original: History, max_gap: Size) -> Bridged {
  claim identical(result.history(), lines.bridged_history(original, max_gap))

  // Copying every reading for each backtest would slow down calls that bridge nothing.
  if max_gap == 0 { return Bridged { original, copies: none } }

  series = bridge(original.series, max_gap)
  channels = original.context.map(channel => bridge(channel.values, max_gap))
  Bridged { original, copies: Copies { series, channels } }
}

pub fn Bridged.history(self) -> History {
  claim never panics

  copies = @copies else return @original
  History {
    series: copies.series,
    context: List.filled_by(copies.channels.size, index => Channel {
      ..@original.context[index],
      values: copies.channels[index],
    }),
  }
}

// Fills each gap that has a reading on both sides, and is no longer than `max_gap`.
fn bridge(readings: [F64], max_gap: Size) -> List<F64> {
  claim identical(result, lines.bridged(readings, max_gap))

  var values = copy readings
  var latest: Int? = none
  for after, reading in readings {
    invariant if latest is some(before) { before < after and not readings[before].is_nan() }
    invariant lines.are_missing(readings, (latest else -1) + 1, after)
    invariant every at, value in values {
      identical(
        value,
        if at <= (latest else -1) { lines.value_at(readings, at, max_gap) } else { readings[at] },
      )
    }

    if not is_observed(reading) { continue }
    if latest is some(before) and after - before - 1 <= max_gap {
      for at in before + 1..after {
        values[at] = on_line(readings[before], reading, at - before, after - before)
      }
    }

    latest = after
  }

  values
}

// The value after `step` of the `steps` that lead from one reading to another.
fn on_line(first: F64, last: F64, step: Int, steps: Int) -> F64 {
  // Starting from a reading keeps a flat line exactly flat, and dividing last keeps whole numbers
  // whole. The limit on readings leaves room for the product.
  value = first + (last - first) * F64(step) / F64(steps)

  // However that rounds, it mustn't pass either reading.
  value.clamp(min(first, last), max(first, last))
}

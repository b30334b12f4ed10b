// Bridges short runs of missing readings with a straight line.

import ./history { Channel, History, is_present }
import ./lines

// One history, as it was observed and with its short gaps bridged. Bridged values are made up, so
// they're only for comparing lead-ups. Throughout the package, a `history` or a `series` is as it
// was observed, and whatever may have made-up values is called `bridged`.
pub type Views { pub readonly observed: History, copies: BridgedCopies? }
  claim if @copies is some(copies) {
    copies.series.size == @observed.series.size and copies.channels.size == @observed.context.size
  }

data BridgedCopies { series: List<F64>, channels: List<List<F64>> }

// Pass just what was known at the forecast point, or a line could lead to a later reading.
pub fn Views.new(observed: History, max_gap: Size) -> Views {
  claim identical(result.observed, observed) and result.bridge_up_to(max_gap)

  // Copying every reading for each backtest would slow down calls that bridge nothing.
  if max_gap == 0 { return Views { observed, copies: none } }

  series = bridge(observed.series, max_gap)
  channels = observed.context.map(channel => bridge(channel.values, max_gap))
  Views { observed, copies: BridgedCopies { series, channels } }
}

pub fn Views.bridged(self) -> History {
  claim never panics

  copies = @copies else return @observed
  History {
    series: copies.series,
    context: List.filled_by(copies.channels.size, index => Channel {
      ..@observed.context[index],
      values: copies.channels[index],
    }),
  }
}

// This spares a caller the list of channels, which `bridged` has to allocate.
pub fn Views.bridged_series(self) -> [F64] {
  claim identical(result, @bridged().series)

  if @copies is some(copies) { copies.series } else { @observed.series }
}

pub spec fn Views.bridge_up_to(self, max_gap: Int) -> Bool {
  identical(@bridged(), lines.bridged_history(@observed, max_gap))
}

// Fills each gap that has a reading on both sides, and is no longer than `max_gap`.
fn bridge(readings: [F64], max_gap: Size) -> List<F64> {
  claim identical(result, lines.bridged(readings, max_gap))

  var values = copy readings
  var latest: Int? = none
  for after, reading in readings {
    invariant if latest is some(before) { before < after and not readings[before].is_nan() }
    invariant lines.are_missing(readings, (latest else -1) + 1, after)
    invariant every at, value in values {
      identical(
        value,
        if at <= (latest else -1) { lines.value_at(readings, at, max_gap) } else { readings[at] },
      )
    }

    if not is_present(reading) { continue }
    if latest is some(before) and after - before - 1 <= max_gap {
      for at in before + 1..after {
        values[at] = on_line(readings[before], reading, at - before, after - before)
      }
    }

    latest = after
  }

  values
}

// The value after `step` of the `steps` that lead from one reading to another.
fn on_line(first: F64, last: F64, step: Int, steps: Int) -> F64 {
  // Starting from a reading keeps a flat line exactly flat, and dividing last keeps whole numbers
  // whole. The limit on readings leaves room for the product.
  value = first + (last - first) * F64(step) / F64(steps)

  // However that rounds, it mustn't pass either reading.
  value.clamp(min(first, last), max(first, last))
}

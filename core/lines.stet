// What matching sees once short gaps are bridged, for one position at a time. Only claims use this.

import ./history { Channel, History }

pub spec fn bridged_history(history: History, max_gap: Int) -> History {
  History {
    series: bridged(history.series, max_gap),
    context: history.context.map(channel => Channel {
      ..channel,
      values: bridged(channel.values, max_gap),
    }),
  }
}

pub spec fn bridged(readings: [F64], max_gap: Int) -> [F64] {
  opaque

  claim result.size == readings.size
  claim every at, value in result { identical(value, value_at(readings, at, max_gap)) }

  range_list(0, readings.size).map(at => value_at(readings, at, max_gap))
}

// A missing reading is put on the line between the nearest observed ones, if there's one on each
// side and no more than `max_gap` positions lie between them.
pub spec fn value_at(readings: [F64], at: Int, max_gap: Int) -> F64 {
  if not 0 <= at < readings.size { return F64.nan() }
  if not readings[at].is_nan() { return readings[at] }
  before = readings[..at].find_last_where(reading => not reading.is_nan()) else return readings[at]
  ahead = readings[at..].find_where(reading => not reading.is_nan()) else return readings[at]
  after = at + ahead
  if after - before - 1 > max_gap { return readings[at] }
  on_line(readings[before], readings[after], at - before, after - before)
}

pub spec fn on_line(first: F64, last: F64, step: Int, steps: Int) -> F64 {
  if not 0 < step < steps <= Int.max_value() { return F64.nan() }
  (first + (last - first) * F64(step) / F64(steps)).clamp(min(first, last), max(first, last))
}

pub spec fn are_missing(readings: [F64], from: Int, to: Int) -> Bool {
  0 <= from <= to <= readings.size and every at in from..to { readings[at].is_nan() }
}

// Every value in a short gap lies between the readings on either side, or equals one of them.
pub proof fn short_gaps_stay_between(readings: [F64], max_gap: Size, before: Size, after: Size) {
  require are_missing(readings, before + 1, after), after < readings.size
  require -1e290 <= readings[before] <= 1e290, -1e290 <= readings[after] <= 1e290
  require after - before - 1 <= max_gap

  claim every at in before + 1..after {
    value = bridged(readings, max_gap)[at]
    readings[before] <= value <= readings[after] or readings[after] <= value <= readings[before]
  }
}

// No part of a run that's too long is bridged, and nor is any of one that reaches an end.
pub proof fn other_gaps_stay_missing(readings: [F64], max_gap: Size, from: Size, to: Size) {
  require are_missing(readings, from, to)
  require to - from > max_gap or from == 0 or to == readings.size

  claim are_missing(bridged(readings, max_gap), from, to)
}

pub proof fn observed_readings_are_kept(readings: [F64], max_gap: Size) {
  claim every at, reading in readings {
    reading.is_nan() or identical(bridged(readings, max_gap)[at], reading)
  }
}

pub proof fn zero_bridges_nothing(history: History) {
  claim identical(bridged_history(history, 0), history)
}

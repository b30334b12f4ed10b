// Runs calls of the sizes that README.md times, with the default options, against the plain models.
// test/real_size.sh builds and runs it.

import analogs { Channel, Options, Report }
import math { tau }
import random
import ./plain
import ./plain_backtests

data Mismatch { part: Text, readings: Int }

// A noisy daily cycle on a rising level, with a gap about once in a hundred days.
fn readings(size: Int, day: Int, growth: F64, edit rng: random.Rng) -> List<F64> {
  List.filled_by(size, at => {
    if rng.chance(0.01 / F64(day)) { return F64.nan() }
    days = F64(at) / F64(day)
    500.0 + growth * days + 10.0 * (tau * days).sin() + rng.normal()
  })
}

fn check(report: Report, series: [F64], horizon: Int, context: [Channel]) {
  wanted = plain.outcome(series, horizon, report.settings, context)
  if wanted is :declined(_) or not plain.agree(report.outcome, wanted) {
    fail Mismatch { part: "the forecast", readings: series.size }
  }

  replayed = List.filled_by(30, index => {
    at = series.size - (index + 1) * horizon
    plain_backtests.trial(series, horizon, context, report.record.trials[index].settings, at, 1)
  })

  if report.record.trials != replayed or report.record.wins() < 25 {
    fail Mismatch { part: "the record", readings: series.size }
  }
}

fn main() {
  var rng = random.new(1)
  for (size, horizon) in [(8760, 24), (105_120, 288), (1_000_000, 24)] {
    series = readings(size, horizon, 0.1, edit rng)
    wind = readings(size, horizon, 0.0, edit rng)
    sun = readings(size, horizon, 0.0, edit rng)
    context = [
      Channel { name: "wind", values: wind },
      Channel { name: "sun", values: sun, weight: 0.5 },
    ]

    report = analogs.forecast(series, horizon, context)
    check(report, series, horizon, context)

    // Replaying every choice by itself would take minutes on the longer series.
    if size == 8760
        and report.settings != plain_backtests.best_settings(series, horizon, context, Options {}) {
      fail Mismatch { part: "the settings", readings: size }
    }
  }
}

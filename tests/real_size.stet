// Runs calls of the sizes that README.md times, with the default options and then with a weekly
// cycle, against the plain models. With the argument `gaps`, it runs calls that bridge gaps
// instead. The scripts in test/ build and run it.

import analogs { Channel, Count, Options }
import math { tau }
import random
import ./plain
import ./plain_backtests

data Mismatch { part: Text, readings: Int }

// A noisy daily cycle on a rising level, with about this many missing readings a day.
fn daily_wave(
  size: Int,
  day: Int,
  growth: F64,
  daily_gaps: F64,
  edit rng: random.Rng,
) -> List<F64> {
  List.filled_by(size, at => {
    if rng.chance(daily_gaps / F64(day)) { return F64.nan() }
    days = F64(at) / F64(day)
    500.0 + growth * days + 10.0 * (tau * days).sin() + rng.normal()
  })
}

// The cycles are listed shortest first.
fn check(series: [F64], horizon: Int, context: [Channel], cycles: [Count], max_gap: Size = 0) {
  options = Options { cycles, max_gap }
  report = analogs.forecast(series, horizon, context, options)
  wanted = plain.outcome(series, horizon, report.settings, context)
  if wanted is :declined(_) or not plain.agree(report.outcome, wanted) {
    fail Mismatch { part: "the forecast", readings: series.size }
  }

  replayed = List.filled_by(30, index => {
    at = series.size - (index + 1) * horizon
    settings = report.record.trials[index].settings
    plain_backtests.trial(series, horizon, context, settings, at, cycles[cycles.size - 1])
  })

  if report.record.trials != replayed or report.record.wins() < 25 {
    fail Mismatch { part: "the record", readings: series.size }
  }

  // Replaying every choice by itself would take minutes on the longer series.
  if series.size == 8760
      and report.settings != plain_backtests.best_settings(series, horizon, context, options) {
    fail Mismatch { part: "the settings", readings: series.size }
  }
}

fn main() {
  is_bridging = Env.args() is [mode] and mode == "gaps"
  daily_gaps = if is_bridging { 1.2 } else { 0.01 }
  var rng = random.new(1)
  for (size, horizon) in [(8760, 24), (105_120, 288), (1_000_000, 24)] {
    series = daily_wave(size, horizon, 0.1, daily_gaps, edit rng)
    wind = daily_wave(size, horizon, 0.0, daily_gaps, edit rng)
    sun = daily_wave(size, horizon, 0.0, daily_gaps, edit rng)
    context = [
      Channel { name: "wind", values: wind },
      Channel { name: "sun", values: sun, weight: 0.5 },
    ]

    if is_bridging {
      check(series, horizon, context, [1], max_gap: 2)
      continue
    }

    check(series, horizon, context, [1])

    // Each cycle takes its own search, so the longer series try just the week.
    check(series, horizon, context, if size == 8760 { [1, 24, 168] } else { [7 * horizon] })
  }
}

// Times calls with a weekly cycle on one-minute readings, and checks their forecasts against the
// plain model. test/long_cycle.sh builds and runs it.

import analogs { Channel, Options }
import math { tau }
import random
import ./plain

data Mismatch { horizon: Int }
data TooSlow { long_horizon: Duration, short_horizon: Duration }

fn wave(edit rng: random.Rng) -> List<F64> {
  List.filled_by(1_000_000, minute => 10.0 * (tau * F64(minute) / 1440.0).sin() + rng.normal())
}

fn time_of(series: [F64], horizon: Int, context: [Channel]) -> Duration {
  start = Clock.monotonic()
  report = analogs.forecast(series, horizon, context, Options { cycles: [10_080] })
  elapsed = Clock.monotonic() - start
  Console.print("{series.size} readings, horizon {horizon}: {elapsed}")

  wanted = plain.outcome(series, horizon, report.settings, context)
  if not plain.agree(report.outcome, wanted) { fail Mismatch { horizon } }
  elapsed
}

fn main() {
  var rng = random.new(1)
  series = wave(edit rng)
  weather = wave(edit rng)
  context = [Channel { name: "weather", values: weather }]

  short_horizon = time_of(series, 24, context)
  for long_horizon in [time_of(series, 1440, context), time_of(series[..525_600], 10_080, [])] {
    if long_horizon > short_horizon * 3 { fail TooSlow { long_horizon, short_horizon } }
  }
}

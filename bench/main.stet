// Times a whole forecast, with the default options, on series of several sizes.

import analogs { Channel }
import math { tau }
import random

fn wave(size: Int, period: Int, edit rng: random.Rng) -> List<F64> {
  List.filled_by(size, at => 10.0 * (tau * F64(at) / F64(period)).sin() + rng.normal())
}

fn time_forecast(size: Int, horizon: Int, has_context: Bool) {
  var rng = random.new(1)
  series = wave(size, horizon, edit rng)
  weather = wave(size, horizon, edit rng)
  context = List.filled(Int(has_context), Channel { name: "weather", values: weather })

  start = Clock.monotonic()
  wins = analogs.forecast(series, horizon, context).record.wins()
  seconds = (Clock.monotonic() - start).float_seconds().to_fixed(2)
  channels = context.size.with_noun("channel", "channels")
  Console.print("{size} readings, horizon {horizon}, {channels}: {seconds} s, {wins} wins")
}

fn main() {
  for (size, horizon) in [(8760, 24), (105_120, 288), (1_000_000, 24)] {
    for has_context in [false, true] { time_forecast(size, horizon, has_context) }
  }
}

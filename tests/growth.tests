// Work has to keep in step with the readings, whatever they are and however lenient the options.
// At this size, a call that took quadratic time would run past a test's limit on steps.

import analogs { Channel, Options }
import random

const size = 200_000

type Shape = flat | rising | noisy | gappy

fn readings(shape: Shape) -> List<F64> {
  var rng = random.new(1)
  List.filled_by(size, at => match shape {
    :flat => 1.0
    :rising => F64(at) * F64(at)
    :noisy => rng.normal()
    :gappy => if at % 9 == 3 { F64.nan() } else { F64(at % 9) }
  })
}

test "a long series is forecast in time, with no limit on episodes or their distance" {
  series = readings(each(Shape.all))
  options = Options {
    lead_ups: [2],
    max_episodes: [size],
    levels: [:mean],
    context_weights: [1.0],
    max_distance: F64.max_value(),
    backtests: 1,
  }

  report = analogs.forecast(series, 1, [Channel { name: "echo", values: series }], options)

  // An episode covers three readings, and rules out at most five starts.
  expect report.outcome is :forecast(forecast) and forecast.episodes.size >= size / 10
}

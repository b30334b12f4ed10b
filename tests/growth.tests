// Work has to keep in step with the readings, whatever they are and however lenient the options.
// At this size, a call that took quadratic time would run past a test's limit on steps.

import analogs { Channel, Options }
import random

const size = 200_000

type Shape = flat | rising | noisy | gappy

fn long_series(shape: Shape) -> List<F64> {
  var rng = random.new(1)
  List.filled_by(size, at => match shape {
    :flat => 1.0
    :rising => F64(at) * F64(at)
    :noisy => rng.normal()
    :gappy => if at % 9 == 3 { F64.nan() } else { F64(at % 9) }
  })
}

test "a long series is forecast in time, with no limit on episodes or their distance" {
  series = long_series(each(Shape.all))
  options = Options {
    lead_ups: [2],
    max_episodes: [size],
    levels: [:mean],
    context_weights: [1.0],
    max_distance: F64.max_value(),
    backtests: 1,
  }

  report = analogs.forecast(series, 1, [Channel { name: "echo", values: series }], options)

  // An episode covers three readings, and rules out at most five starts.
  expect report.outcome is :forecast(forecast) and forecast.episodes.size >= size / 10
}

test "a gap that's nearly as long as the series is bridged in time, or left in time" {
  series = [0.0] + List.filled(size, F64.nan()) + List.filled_by(4, at => F64(size + 1 + at))
  settings = analogs.Settings { lead_up: 3, max_gap: each(size - 1, size) }
  match analogs.forecast_with(series, 1, settings) {
    :forecast(forecast) => expect settings.max_gap == size and forecast.values == [F64(size + 5)]
    :declined(reason) => expect settings.max_gap < size and reason == :no_complete_episode
  }
}

test "no time goes on episodes that are out of step, in the series or in a channel" {
  series = long_series(each(:flat, :noisy))
  (lead_up, horizon) = each((size / 4, 1), (size / 8, size / 4))
  (cycle, max_gap) = each((1440, 0), (10_080, 2), (size / 2, 0))
  settings = analogs.Settings { lead_up, max_distance: 9.0, cycle, max_gap }
  context = [Channel { name: "echo", values: series }]
  expect analogs.forecast_with(series, horizon, settings, context) is :forecast(_)
}

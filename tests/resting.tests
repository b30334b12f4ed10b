// Channels that are off most of the time.

import analogs { Channel, Settings }
import random
import ./helpers { fixed_forecast, forecast_in, wavy_load }

test "slight noise in an idle channel doesn't cost the forecast" {
  busy_days = [3, 4, 11, 17, 19, 26, 27, 33, 38, 41, 48, 49, 54, 60]
  idle = each(0.0, 0.01)
  orders = List.filled_by(1440, hour => {
    if busy_days.has(hour / 24 + 1) { 100.0 + F64(hour * hour).cos() } else { idle * F64(hour % 3) }
  })

  load = wavy_load(60, 3.0, day => busy_days.has(day))
  report = analogs.forecast(load, 24, [Channel { name: "orders", values: orders }])
  expect forecast_in(report.outcome).values[12].round_to(1) == 699.7
  expect report.record.answered() == 30
  expect report.record.mean_error() is some(error) and error.round_to(1) == 2.1
}

test "a resting channel is measured by a quarter of its swing" {
  (idle, distance) = each((0.0, 0.25), (0.01, 0.2503))
  series = [0.0, 3.0, 6.0, 9.0, 5.0, 20.0, 23.0, 26.0, 29.0]
  pump = [0.0, 0.0, 8.0, 7.0, idle, 0.0, 0.0, 8.0, 8.0]
  context = [Channel { name: "pump", values: pump }]
  forecast = fixed_forecast(series, 1, Settings { lead_up: 4 }, context)
  expect forecast.values == [25.0] and forecast.episodes[0].distance.round_to(4) == distance
}

test "working days don't pass as precedents for a flagged holiday" {
  holidays = [15, 43, 85]
  load = wavy_load(85, 10.0, day => day % 7 < 5 and not holidays.has(day))
  flag = List.filled_by(load.size, hour => F64(Int(holidays.has(hour / 24 + 1))))
  context = [Channel { name: "holiday tomorrow", values: flag }]
  forecast = forecast_in(analogs.forecast(load, 24, context).outcome)
  expect forecast.values[12].round_to(1) == 495.1
  expect forecast.episodes.map(episode => episode.continues_at) == [1032, 360]
}

// The distance that a channel alone puts between its first eight readings and its last eight.
fn distance_across(values: [F64]) -> F64 {
  settings = Settings { lead_up: 8, max_distance: F64.max_value(), cycle: values.size - 8 }
  flat = List.filled(values.size, 0.0)
  context = [Channel { name: "pump", values }]
  fixed_forecast(flat, 1, settings, context).episodes[0].distance
}

test "a trace of noise in the off readings moves a distance only by a trace" (seed: u64) {
  var rng = random.new(seed)
  size = rng.between(20, 400)
  times_on = rng.between(size / 100 + 2, size / 2 - 1)
  var is_on = List.filled_by(size, at => at < times_on)
  rng.shuffle(edit is_on)

  swing = each(1.0, -1.0) * (10.0).powi(rng.between(-200, 200))
  off = 5.0 * rng.normal() * swing
  clean = is_on.map(on => if on { off + (1.0 + rng.float()) * swing } else { off })

  noise = (10.0).powi(rng.between(-9, -3))
  noisy_share = each(0.1, 1.0)
  noisy = List.filled_by(size, at => {
    if is_on[at] or not rng.chance(noisy_share) { return clean[at] }
    off + noise * rng.float() * swing
  })

  expect distance_across(noisy).is_near(distance_across(clean), 20.0 * noise)
}

// Forecasts the rest of a day's load from ten weeks of made-up hourly readings, and then shows a
// morning that has no precedent.

import analogs { Channel, Forecast, Record, Report }
import math { tau }
import random

const horizon = 12
const now = 72 * 24 + 10
const weekdays: List<Text> = ["Mon", "Tue", "Wed", "Thu", "Fri", "Sat", "Sun"]

fn main() {
  (load, temperature) = made_up_readings(now + horizon)
  context = [Channel { name: "temperature", values: temperature[..now] }]

  Console.print("An ordinary morning, {hour_name(now)}")
  report = analogs.forecast(load[..now], horizon, context)
  show(report, load[now..])
  show_record(report.record)

  Console.print("\nThe same morning, if a feeder had tripped three hours ago")
  var tripped = copy load[..now]
  for edit reading in tripped[now - 3..] { reading -= 400.0 }
  show(analogs.forecast(tripped, horizon, context), load[now..])
}

fn show(report: Report, actual: [F64]) {
  match report.outcome {
    :declined(reason) => Console.print("  No forecast: {reason}")
    :forecast(forecast) => {
      show_values(forecast, actual)
      Console.print("\nThe last {report.settings.lead_up} hours looked like those before")
      for episode in forecast.episodes {
        Console.print(
          "  {hour_name(episode.continues_at)}  distance {episode.distance.to_fixed(2)}"
            + "  weight {episode.weight.to_fixed(2)}  shifted by {episode.shift.to_fixed(0)} MW"
        )
      }
    }
  }
}

fn show_values(forecast: Forecast, actual: [F64]) {
  Console.print("   hour forecast      low     high   actual")
  for step, value in forecast.values {
    cells = [value, forecast.low[step], forecast.high[step], actual[step]]
    row = cells.map(cell => cell.to_fixed(0).pad_start(9)).join("")
    Console.print("  {((now + step) % 24).zero_pad(2)}:00{row}")
  }
}

fn show_record(record: Record) {
  Console.print(
    "\nAgainst repeating the last value: {record.wins()} won, {record.losses()} lost,"
      + " {record.declined()} declined"
  )

  if record.mean_error() is some(error) and record.last_value_error() is some(baseline) {
    Console.print("  Mean error {error.to_fixed(1)} MW, against {baseline.to_fixed(1)} MW")
  }
}

fn hour_name(hour: Int) -> Text {
  day = hour / 24
  "{weekdays[day % 7]} {(hour % 24).zero_pad(2)}:00 in week {(day / 7 + 1).zero_pad(2)}"
}

// The load grows slowly, follows the working day, and rises with the afternoon's heat. Now and then
// the meter misses a reading.
fn made_up_readings(hours: Int) -> (List<F64>, List<F64>) {
  var rng = random.new(7), warmth = 0.0, load = List<F64>(), temperature = List<F64>()
  for hour in 0..hours {
    daylight = (tau * F64(hour - 9) / 24.0).sin()
    warmth = 0.99 * warmth + 0.4 * rng.normal()
    degrees = 22.0 + 6.0 * daylight + warmth
    work = if hour / 24 % 7 < 5 and 7 <= hour % 24 < 18 { 120.0 } else { 0.0 }
    cooling = 12.0 * max(degrees - 24.0, 0.0)
    megawatts = 600.0 + F64(hour) / 20.0 + 70.0 * daylight + work + cooling + 6.0 * rng.normal()
    load.push(if rng.chance(0.003) { F64.nan() } else { megawatts })
    temperature.push(degrees)
  }

  (load, temperature)
}

// Compares the search with a slow, plain statement of what it should find.

import analogs { Channel, Settings }
import random

type Small = Int where 2 <= it <= 6

fn present(values: [F64]) -> List<F64> { values.filter(value => not value.is_nan()) }

fn mean(values: [F64]) -> F64 { values.sum() / F64(values.size) }

fn root_mean_square(values: [F64]) -> F64 { mean(values.map(value => value * value)).sqrt() }

fn deviation(values: [F64]) -> F64 { root_mean_square(values.map(value => value - mean(values))) }

fn median(values: [F64]) -> F64 { values.sorted()[(values.size - 1) / 2] }

fn series_scale(series: [F64], lead_up: Int) -> F64 {
  var spreads = List<F64>(), end = series.size
  while end >= lead_up {
    stretch = present(series[end - lead_up..end])
    if 2 * stretch.size > lead_up { spreads.push(deviation(stretch)) }
    end -= lead_up
  }

  max(spreads[0], median(spreads))
}

fn channel_scale(values: [F64]) -> F64 {
  center = median(present(values))
  1.4826 * median(present(values).map(value => (value - center).abs()).filter(gap => gap > 0.0))
}

fn differences(values: [F64], start: Int, lead_up: Int) -> List<F64> {
  var result = List<F64>()
  for step, reading in values.last_items(lead_up) {
    if not reading.is_nan() { result.push(reading - values[start + step]) }
  }

  result
}

// The wind has a weight of 0.5, and the context as a whole has 0.2.
fn distance(series: [F64], wind: [F64], start: Int, lead_up: Int) -> F64 {
  shape = deviation(differences(series, start, lead_up)) / series_scale(series, lead_up)
  weather = root_mean_square(differences(wind, start, lead_up)) / channel_scale(wind)
  (shape * shape + 0.2 * 0.5 * weather * weather).sqrt()
}

// Returns the distance and start of up to three episodes.
fn expected(series: [F64], wind: [F64], horizon: Int, lead_up: Int) -> List<(F64, Int)> {
  if 2 * present(series.last_items(lead_up)).size <= lead_up { return [] }
  if 2 * present(wind.last_items(lead_up)).size <= lead_up { return [] }

  length = lead_up + horizon
  count = series.size - lead_up - length + 1
  ranked = List
    .filled_by(count, start => (distance(series, wind, start, lead_up), start))
    .sorted_by(pair => pair.0)

  var chosen = List<(F64, Int)>()
  for (how_far, start) in ranked {
    is_complete = present(series[start + lead_up..start + length]).size == horizon
    is_free = chosen.all(other => start + length <= other.1 or other.1 + length <= start)
    if how_far <= 0.5 and is_complete and is_free and chosen.size < 3 {
      chosen.push((how_far, start))
    }
  }

  chosen
}

fn wave(edit rng: random.Rng) -> List<F64> {
  List.filled_by(70, at => if rng.chance(0.05) {
    F64.nan()
  } else {
    3.0 * F64(at).sin() + rng.normal()
  })
}

test "the search finds the model's episodes, and declines only if it has none" (
  seed: u64,
  horizon: Small,
  lead_up: Small,
) {
  var rng = random.new(seed)
  series = wave(edit rng)
  wind = wave(edit rng)
  settings = Settings { lead_up, max_episodes: 3, context_weight: 0.2 }
  wanted = expected(series, wind, horizon, lead_up)
  context = [Channel { name: "wind", values: wind, weight: 0.5 }]

  match analogs.forecast_with(series, horizon, settings, context) {
    :declined(_) => expect wanted.is_empty()
    :forecast(forecast) => {
      expect forecast.episodes.map(episode => episode.start) == wanted.map(pair => pair.1)
      for rank, episode in forecast.episodes {
        expect episode.distance.is_near(wanted[rank].0, 1e-9)
      }
    }
  }
}

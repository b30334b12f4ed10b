// A slow, plain statement of what the package should answer, written from README.md and NOTES.md.
// It shares no code with core/, and has to stay that way.

import analogs { Channel, Episode, Forecast, Outcome, Settings }

// The series and the channels that count, with their short gaps bridged.
data Bridged { series: List<F64>, channels: List<Channel> }

// What `analogs.forecast_with` should return, apart from rounding.
pub fn outcome(series: [F64], horizon: Int, settings: Settings, context: [Channel]) -> Outcome {
  lead_up = settings.lead_up
  needed = readings_needed(settings, horizon)
  if series.size < needed { return :declined(:too_little_history(needed)) }

  weighted = context.filter(channel => channel.weight > 0.0 and settings.context_weight > 0.0)
  lines = weighted.map(channel => bridge(channel.values, settings.max_gap))
  bridged = Bridged {
    series: bridge(series, settings.max_gap),
    channels: List.filled_by(lines.size, index => Channel {
      ..weighted[index],
      values: lines[index],
    }),
  }

  if has_recent_gaps(bridged.series, lead_up) { return :declined(:recent_gaps(none)) }
  for channel in bridged.channels {
    if has_recent_gaps(channel.values, lead_up) { return :declined(:recent_gaps(channel.name)) }
  }

  ranked =
    complete_episodes(series, bridged, horizon, settings).sorted_by(episode => episode.distance)
  nearest = ranked.first() else return :declined(:no_complete_episode)
  if nearest.distance > settings.max_distance { return :declined(:nothing_close(nearest.distance)) }

  close = ranked.filter(episode => episode.distance <= settings.max_distance)
  var chosen = choose(close, settings.max_episodes)
  for edit episode in chosen { episode.weight = 1.0 / (episode.distance + 0.05) }
  total = chosen.sum(episode => episode.weight)
  for edit episode in chosen { episode.weight /= total }
  :forecast(blend(series, horizon, chosen))
}

// The episodes are ranked nearest first.
fn choose(ranked: [Episode], places: Int) -> List<Episode> {
  var chosen = List<Episode>()
  while chosen.size < places {
    free = ranked.filter(episode => is_apart(episode, chosen))
    nearest = free.first() else break
    tied = free.filter(episode => episode.distance - nearest.distance <= 1e-9)

    var kept = List<Episode>()
    for episode in tied.sorted_by(episode => episode.start) {
      if is_apart(episode, kept) { kept.push(Episode { ..episode, distance: nearest.distance }) }
    }

    chosen.extend(kept.reversed().first_items(places - chosen.size))
  }

  chosen
}

fn is_apart(episode: Episode, others: [Episode]) -> Bool {
  others.all(other => episode.end <= other.start or other.end <= episode.start)
}

// Whether two outcomes are the same, apart from rounding.
pub fn agree(actual: Outcome, wanted: Outcome) -> Bool {
  match (actual, wanted) {
    (:declined(:nothing_close(a)), :declined(:nothing_close(b))) => are_near([a], [b])
    (:forecast(a), :forecast(b)) =>
      a.episodes.map(place) == b.episodes.map(place) and are_near(figures(a), figures(b))
    else => actual == wanted
  }
}

fn place(episode: Episode) -> (Int, Int, Int) { (episode.start, episode.continues_at, episode.end) }

fn figures(forecast: Forecast) -> List<F64> {
  forecast.values
    + forecast.low
    + forecast.high
    + forecast.episodes.flat_map(episode => [episode.distance, episode.weight, episode.shift])
}

fn are_near(a: [F64], b: [F64]) -> Bool {
  a.size == b.size and every at, value in a { value == b[at] or value.is_near(b[at], 1e-9) }
}

pub fn readings_needed(settings: Settings, horizon: Int) -> Int {
  var span: Int = settings.cycle
  while span < settings.lead_up + horizon { span += settings.cycle }
  settings.lead_up + span
}

// From each missing reading, this looks both ways for the ends of its gap.
fn bridge(values: [F64], max_gap: Int) -> List<F64> {
  List.filled_by(values.size, at => {
    if not values[at].is_nan() { return values[at] }
    var first = at, last = at
    while first > 0 and values[first - 1].is_nan() { first -= 1 }
    while last < values.size - 1 and values[last + 1].is_nan() { last += 1 }

    length = last - first + 1
    if length > max_gap or first == 0 or last == values.size - 1 { return F64.nan() }
    slope = (values[last + 1] - values[first - 1]) / F64(length + 1)
    values[last + 1] - slope * F64(last + 1 - at)
  })
}

fn has_recent_gaps(values: [F64], lead_up: Int) -> Bool {
  2 * present(values.last_items(lead_up)).size <= lead_up
}

// Every episode that's in step and lacks no reading that it needs. They have no weights yet.
fn complete_episodes(
  series: [F64],
  bridged: Bridged,
  horizon: Int,
  settings: Settings,
) -> List<Episode> {
  lead_up = settings.lead_up
  unit = series_scale(bridged.series, lead_up)
  channel_units = bridged.channels.map(channel => channel_scale(channel.values))

  var episodes = List<Episode>()
  for start in 0..=series.size - 2 * lead_up - horizon {
    (continues_at, end) = (start + lead_up, start + lead_up + horizon)
    if continues_at % settings.cycle != series.size % settings.cycle { continue }

    gaps = differences(bridged.series, start, lead_up)
    channel_gaps = bridged.channels.map(channel => differences(channel.values, start, lead_up))
    if has_gap(series[continues_at..end]) or has_gap(gaps) or channel_gaps.any(has_gap) { continue }

    var square = in_units(deviation(gaps), unit).powi(2)
    for index, channel in bridged.channels {
      apart = in_units(root_mean_square(channel_gaps[index]), channel_units[index])
      square += settings.context_weight * channel.weight * apart * apart
    }

    beyond = square.sqrt() - settings.max_distance
    distance = if 0.0 < beyond <= 1e-9 { settings.max_distance } else { square.sqrt() }
    shift = match settings.level {
      :mean => mean(gaps)
      :last_reading => gaps[gaps.size - 1]
    }

    episodes.push(Episode { start, continues_at, end, distance, weight: 0.0, shift })
  }

  episodes
}

fn blend(series: [F64], horizon: Int, episodes: [Episode]) -> Forecast {
  var forecast = Forecast { values: [], low: [], high: [], episodes }
  for step in 0..horizon {
    paths = episodes
      .map(episode => (series[episode.continues_at + step] + episode.shift, episode.weight))
      .sorted()
    forecast.values.push(paths.sum(((value, weight)) => value * weight))
    forecast.low.push(paths[0].0)
    forecast.high.push(paths[paths.size - 1].0)
  }

  forecast
}

// Each value of the recent lead-up, less its counterpart in the one at `start`.
fn differences(values: [F64], start: Int, lead_up: Int) -> List<F64> {
  var result = List<F64>()
  for step, reading in values.last_items(lead_up) {
    if not reading.is_nan() { result.push(reading - values[start + step]) }
  }

  result
}

fn series_scale(series: [F64], lead_up: Int) -> F64 {
  var spreads = List<F64>(), end = series.size
  while end >= lead_up {
    stretch = present(series[end - lead_up..end])
    if 2 * stretch.size > lead_up { spreads.push(deviation(stretch)) }
    end -= lead_up
  }

  max(spreads[0], median(spreads))
}

fn channel_scale(values: [F64]) -> F64 {
  center = median(present(values))
  all = present(values).map(value => (value - center).abs()).sorted()
  var left = copy all
  while 100 * (all.size - left.size) < all.size { _ = left.pop() }
  swing = left.last() else 0.0
  if swing > 0.0 and 2 * all.count(gap => gap <= swing * 0.100000001) >= all.size {
    return swing / 4.0
  }

  gaps = all.filter(gap => gap > 0.0)
  if gaps.is_empty() { 0.0 } else { 1.4826 * median(gaps) }
}

fn in_units(amount: F64, unit: F64) -> F64 {
  if amount == 0.0 { 0.0 } else { amount / unit }
}

fn has_gap(values: [F64]) -> Bool { values.any(value => value.is_nan()) }

fn present(values: [F64]) -> List<F64> { values.filter(value => not value.is_nan()) }

fn mean(values: [F64]) -> F64 { values.sum() / F64(values.size) }

fn root_mean_square(values: [F64]) -> F64 { mean(values.map(value => value * value)).sqrt() }

fn deviation(values: [F64]) -> F64 {
  center = mean(values)
  root_mean_square(values.map(value => value - center))
}

fn median(values: [F64]) -> F64 { values.sorted()[(values.size - 1) / 2] }

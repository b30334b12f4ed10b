// What every forecast promises about its episodes and its values, in terms of what the caller is
// shown.

import ./blend { Episode, Forecast }
import ./predict { Outcome }
import ./settings { Settings }

pub spec fn are_kept(outcome: Outcome, series: [F64], horizon: Int, settings: Settings) -> Bool {
  :forecast(forecast) = outcome else return true
  forecast.values.size == horizon
    and is_blended(forecast, series)
    and 1 <= forecast.episodes.size <= settings.max_episodes
    and none_overlap(forecast.episodes)
    and every episode in forecast.episodes {
      is_past(episode, series, horizon, settings.lead_up)
        and (series.size - episode.continues_at) % settings.cycle == 0
        and has_observed_continuation(episode, series)
        and episode.distance <= settings.max_distance
    }
}

spec fn none_overlap(episodes: [Episode]) -> Bool {
  every i, a in episodes {
    every j, b in episodes { i == j or a.end <= b.start or b.end <= a.start }
  }
}

// It's a whole lead-up and a whole horizon, and is over before the recent lead-up begins.
spec fn is_past(episode: Episode, series: [F64], horizon: Int, lead_up: Int) -> Bool {
  0 <= episode.start
    and episode.continues_at == episode.start + lead_up
    and episode.end == episode.continues_at + horizon
    and episode.end <= series.size - lead_up
}

spec fn has_observed_continuation(episode: Episode, series: [F64]) -> Bool {
  every at in episode.continues_at..episode.end {
    0 <= at < series.size and not series[at].is_nan()
  }
}

pub spec fn is_blended(forecast: Forecast, series: [F64]) -> Bool {
  Forecast { values, low, high, episodes } = forecast
  low.size == values.size and high.size == values.size and every step, value in values {
    is_blended_at(value, low[step], high[step], episodes, series, step)
  }
}

// The value is within the episodes' range, and is as near to their weighted sum as that allows.
pub spec fn is_blended_at(
  value: F64,
  low: F64,
  high: F64,
  episodes: [Episode],
  series: [F64],
  step: Int,
) -> Bool {
  sum = weighted_sum(episodes, series, step)
  is_range(low, high, episodes, series, step)
    and low <= value <= high
    and value == if sum < low { low } else if sum > high { high } else { sum }
}

// Every shifted episode is within the range, and one is at each end of it.
pub spec fn is_range(low: F64, high: F64, episodes: [Episode], series: [F64], step: Int) -> Bool {
  (every episode in episodes { low <= shifted(episode, series, step) <= high })
    and (any episode in episodes { shifted(episode, series, step) == low })
    and (any episode in episodes { shifted(episode, series, step) == high })
}

pub spec fn weighted_sum(episodes: [Episode], series: [F64], step: Int) -> F64 {
  last = episodes.last() else return 0.0
  weighted_sum(episodes[..episodes.size - 1], series, step)
    + last.weight * shifted(last, series, step)
}

spec fn shifted(episode: Episode, series: [F64], step: Int) -> F64 {
  at = episode.continues_at + step
  if not 0 <= at < series.size { return F64.nan() }
  series[at] + episode.shift + episode.shift_remainder
}

// What every forecast promises about its episodes, in terms of what the caller is shown.

import ./blend { Episode }
import ./predict { Outcome, Settings }

pub spec fn are_kept(outcome: Outcome, series: [F64], horizon: Int, settings: Settings) -> Bool {
  :forecast(forecast) = outcome else return true
  forecast.values.size == horizon
    and forecast.low.size == horizon
    and forecast.high.size == horizon
    and 1 <= forecast.episodes.size <= settings.max_episodes
    and none_overlap(forecast.episodes)
    and every episode in forecast.episodes {
      is_past(episode, series, horizon, settings.lead_up)
        and has_observed_continuation(episode, series)
        and episode.distance <= settings.max_distance
    }
}

spec fn none_overlap(episodes: [Episode]) -> Bool {
  every i, a in episodes {
    every j, b in episodes { i == j or a.end <= b.start or b.end <= a.start }
  }
}

// It's a whole lead-up and a whole horizon, and is over before the recent lead-up begins.
spec fn is_past(episode: Episode, series: [F64], horizon: Int, lead_up: Int) -> Bool {
  0 <= episode.start
    and episode.continues_at == episode.start + lead_up
    and episode.end == episode.continues_at + horizon
    and episode.end <= series.size - lead_up
}

spec fn has_observed_continuation(episode: Episode, series: [F64]) -> Bool {
  every at in episode.continues_at..episode.end {
    0 <= at < series.size and not series[at].is_nan()
  }
}

// One forecast, from one history and one choice of settings.

import ./blend { Episode, Forecast, Level }
import ./grounds
import ./history { History, Weight }
import ./promises
import ./search { Count, LeadUp, Refusal, Search }
import ./selection { Candidate }

pub type Distance = F64 where it.is_finite() and it >= 0.0

pub const default_max_distance = 0.5

pub data Settings {
  // How many of the latest readings are compared with the past.
  lead_up: LeadUp,
  max_episodes: Count = 5,
  level: Level = :mean,
  // How much the context counts beside the series' own shape.
  context_weight: Weight = 1.0,
  max_distance: Distance = default_max_distance,
}

pub type Outcome = forecast(Forecast) | declined(Refusal)

pub fn outcome(history: History, horizon: Count, settings: Settings) -> Outcome {
  claim promises.are_kept(result, history.series, horizon, settings)
  claim grounds.justify(result, history, horizon, settings)

  Settings { lead_up, max_episodes, level, context_weight, max_distance } = settings
  chosen = {
    found = Search.new(history, horizon, lead_up)
    proof search.lists_every_episode(found, history, lead_up, horizon, context_weight)
    found.nearest(context_weight, max_episodes, max_distance)
  } catch refusal {
    return :declined(refusal)
  }

  forecast = blend.of(history.series, chosen, lead_up, horizon, level)
  proof episodes_stand_for_picks(chosen, forecast.episodes, lead_up + horizon, max_episodes)
  :forecast(forecast)
}

// Returns the `outcome` of each choice, and shares the work among neighbors that are alike.
pub fn outcomes(history: History, horizon: Count, choices: [Settings]) -> List<Outcome> {
  var all = List<Outcome>()
  for group in choices.chunks_by(settings => settings.lead_up) {
    found = Search.new(history, horizon, group[0].lead_up) catch refusal {
      all.grow_by(group.size, :declined(refusal))
      continue
    }

    for alike in group.chunks_by(settings => (settings.context_weight, settings.max_distance)) {
      all.append(outcomes_from(found, history.series, horizon, alike))
    }
  }

  all
}

// These choices differ only in `max_episodes` and `level`. Episodes are picked nearest first, so
// one list serves them all, and each takes as many from its front as it allows.
fn outcomes_from(found: Search, series: [F64], horizon: Count, alike: [Settings]) -> List<Outcome> {
  widest = alike.max_by(settings => settings.max_episodes) else panic("a group has no choices")
  nearest = found.nearest(
    widest.context_weight, widest.max_episodes, widest.max_distance,
  ) catch refusal {
    return List.filled(alike.size, Outcome.declined(refusal))
  }

  alike.map(settings => {
    chosen = nearest.first_items(settings.max_episodes)
    Outcome.forecast(blend.of(series, chosen, settings.lead_up, horizon, settings.level))
  })
}

proof fn episodes_stand_for_picks(
  picks: [Candidate],
  episodes: [Episode],
  length: Int,
  limit: Int,
) {
  require episodes.size == picks.size and every rank, episode in episodes {
    episode.start == picks[rank].start and identical(episode.distance, picks[rank].distance)
  }

  claim every candidate: Candidate {
    if selection.is_accounted_for(candidate, picks, length, limit) {
      grounds.is_accounted_for(candidate.start, candidate.distance, episodes, length, limit)
    }
  }
}

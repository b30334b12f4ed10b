// When a call has to forecast and from which episodes, and when it has to decline and why.

import ./blend { Episode }
import ./formula
import ./history { Channel, History }
import ./lines
import ./predict { Outcome, Settings }
import ./search { Count }

pub spec fn justify(outcome: Outcome, history: History, horizon: Int, settings: Settings) -> Bool {
  justify_by(
    outcome,
    history.series,
    lines.bridged_history(history, settings.max_gap),
    horizon,
    settings,
  )
}

// Continuations come from `series` as it was observed. All else is judged by `matched`, in which
// short gaps are bridged.
spec fn justify_by(
  outcome: Outcome,
  series: [F64],
  matched: History,
  horizon: Int,
  settings: Settings,
) -> Bool {
  Settings { lead_up, context_weight, max_distance, cycle, .. } = settings
  if series.size < needs(lead_up, horizon, cycle) {
    return outcome is :declined(:too_little_history(needed))
      and needed == needs(lead_up, horizon, cycle)
  }

  if has_recent_gaps(matched.series, lead_up) { return outcome is :declined(:recent_gaps(none)) }
  if context_weight > 0.0 and first_with_gaps(matched.context, lead_up) is some(channel) {
    return outcome is :declined(:recent_gaps(some(name))) and name == channel.name
  }

  match outcome {
    :forecast(forecast) => are_nearest(forecast.episodes, series, matched, horizon, settings)

    // A distance is a NaN if the lead-up lacks a reading that the recent one has.
    :declined(:no_complete_episode) => every start in 0..series.size {
      if is_episode(series, lead_up, horizon, cycle, start) {
        distance(matched, settings, start).is_nan()
      }
    }

    :declined(:nothing_close(nearest)) => nearest > max_distance
      and (any start in 0..series.size {
        is_episode(series, lead_up, horizon, cycle, start)
          and distance(matched, settings, start) == nearest
      })
      and every start in 0..series.size {
        if is_episode(series, lead_up, horizon, cycle, start) {
          not distance(matched, settings, start) < nearest
        }
      }

    :declined(_) => false
  }
}

// If it asks for more history, these other settings would need at least as much.
pub spec fn asks_no_more(outcome: Outcome, horizon: Int, other: Settings) -> Bool {
  :declined(:too_little_history(needed)) = outcome else return true
  needed <= needs(other.lead_up, horizon, other.cycle)
}

// The lead-up, plus the smallest multiple of the cycle that's at least the lead-up plus the
// horizon.
pub spec fn needs(lead_up: Int, horizon: Int, cycle: Count) -> Int {
  lead_up + (lead_up + horizon).ceil_div(cycle) * cycle
}

// They're listed nearest first, with their true distances. Any other episode that's close enough
// overlaps a better one, or else better ones took every place.
spec fn are_nearest(
  episodes: [Episode],
  series: [F64],
  matched: History,
  horizon: Int,
  settings: Settings,
) -> Bool {
  (every rank, episode in episodes {
    episode.distance == distance(matched, settings, episode.start)
      and every better in 0..rank { precedes(episodes[better], episode.start, episode.distance) }
  })
    and every start in 0..series.size {
      how_far = distance(matched, settings, start)
      if is_episode(series, settings.lead_up, horizon, settings.cycle, start)
          and how_far <= settings.max_distance {
        is_accounted_for(
          start,
          how_far,
          episodes,
          settings.lead_up + horizon,
          settings.max_episodes,
        )
      }
    }
}

pub spec fn is_accounted_for(
  start: Int,
  how_far: F64,
  episodes: [Episode],
  length: Int,
  limit: Int,
) -> Bool {
  (any episode in episodes {
    precedes(episode, start, how_far) and -length < episode.start - start < length
  }) or (episodes.size == limit and every episode in episodes { precedes(episode, start, how_far) })
}

spec fn precedes(episode: Episode, start: Int, how_far: F64) -> Bool {
  episode.distance < how_far or (episode.distance == how_far and episode.start >= start)
}

spec fn distance(history: History, settings: Settings, start: Int) -> F64 {
  formula.distance(history, settings.lead_up, settings.context_weight, start)
}

// It's over before the recent lead-up begins, and its continuation was fully observed and starts a
// whole number of cycles before the forecast point.
pub spec fn is_episode(
  series: [F64],
  lead_up: Int,
  horizon: Int,
  cycle: Count,
  start: Int,
) -> Bool {
  0 <= start <= series.size - 2 * lead_up - horizon
    and (series.size - (start + lead_up)) % cycle == 0
    and has_no_gap(series, start + lead_up, start + lead_up + horizon)
}

pub spec fn has_no_gap(series: [F64], from: Int, to: Int) -> Bool {
  every at in from..to { 0 <= at < series.size and not series[at].is_nan() }
}

// At least half of the last `lead_up` readings are missing.
pub spec fn has_recent_gaps(values: [F64], lead_up: Int) -> Bool {
  recent = values[max(values.size - max(lead_up, 0), 0)..]
  2 * recent.count(reading => not reading.is_nan()) <= recent.size
}

pub spec fn first_with_gaps(context: [Channel], lead_up: Int) -> Channel? {
  index = try context.find_where(
    channel => channel.weight > 0.0 and has_recent_gaps(channel.values, lead_up)
  )
  context[index]
}

// A history of the size that's asked for has room for an episode in step, and no shorter one does.
pub proof fn needs_just_enough(series: [F64], lead_up: Size, horizon: Size, cycle: Count) {
  spec spare = series.size - needs(lead_up, horizon, cycle)

  claim if spare >= 0 and has_no_gap(series, 0, series.size) {
    is_episode(series, lead_up, horizon, cycle, spare)
  }

  claim every start: Int {
    if is_episode(series, lead_up, horizon, cycle, start) { start <= spare }
  }
}

// When a call has to forecast and from which episodes, and when it has to decline and why.

import ./blend { Episode }
import ./formula
import ./history { Channel, History }
import ./lines
import ./predict { Outcome }
import ./selection { Candidate }
import ./settings { Count, Settings }
import ./ties { farthest_tie }

// Continuations come from the series as it was observed. All else is judged with short gaps
// bridged.
pub spec fn justify(outcome: Outcome, history: History, horizon: Int, settings: Settings) -> Bool {
  Settings { lead_up, context_weight, max_distance, cycle, max_gap, .. } = settings
  series = history.series
  bridged = lines.bridged_history(history, max_gap)
  if series.size < needs(lead_up, horizon, cycle) {
    return outcome is :declined(:too_little_history(needed))
      and needed == needs(lead_up, horizon, cycle)
  }

  if has_recent_gaps(bridged.series, lead_up) { return outcome is :declined(:recent_gaps(none)) }
  if context_weight > 0.0 and first_with_gaps(bridged.context, lead_up) is some(channel) {
    return outcome is :declined(:recent_gaps(some(name))) and name == channel.name
  }

  match outcome {
    :forecast(forecast) => are_nearest(forecast.episodes, history, horizon, settings)

    // A distance is a NaN if the lead-up lacks a reading that the recent one has.
    :declined(:no_complete_episode) => every start in 0..series.size {
      if is_episode(series, lead_up, horizon, cycle, start) {
        distance(history, settings, start).is_nan()
      }
    }

    :declined(:nothing_close(nearest)) => nearest > max_distance
      and (any start in 0..series.size {
        is_episode(series, lead_up, horizon, cycle, start)
          and distance(history, settings, start) == nearest
      })
      and every start in 0..series.size {
        if is_episode(series, lead_up, horizon, cycle, start) {
          not distance(history, settings, start) < nearest
        }
      }

    :declined(_) => false
  }
}

// If it asks for more history, these other settings would need at least as much.
pub spec fn asks_no_more(outcome: Outcome, horizon: Int, other: Settings) -> Bool {
  :declined(:too_little_history(needed)) = outcome else return true
  needed <= needs(other.lead_up, horizon, other.cycle)
}

// The lead-up, plus the smallest multiple of the cycle that's at least the lead-up plus the
// horizon.
pub spec fn needs(lead_up: Int, horizon: Int, cycle: Count) -> Int {
  lead_up + (lead_up + horizon).ceil_div(cycle) * cycle
}

// They're the first of the rightful picks, as many as there are places for.
spec fn are_nearest(
  episodes: [Episode],
  history: History,
  horizon: Int,
  settings: Settings,
) -> Bool {
  any picks: [Candidate] {
    are_rightful(picks, history, horizon, settings)
      and episodes.size == min(picks.size, settings.max_episodes)
      and every rank, episode in episodes {
        episode.start == picks[rank].start and episode.distance == picks[rank].distance
      }
  }
}

// They're separate episodes, in order, whose true distances tie with those shown. They account
// for every other episode that's close enough.
pub spec fn are_rightful(
  picks: [Candidate],
  history: History,
  horizon: Int,
  settings: Settings,
) -> Bool {
  opaque

  Settings { lead_up, max_episodes, max_distance, cycle, .. } = settings
  selection.are_separate(picks, lead_up + horizon)
    and selection.are_in_order(picks)
    and (every pick in picks {
      is_episode(history.series, lead_up, horizon, cycle, pick.start)
        and pick.distance <= distance(history, settings, pick.start) <= farthest_tie(pick.distance)
    })
    and every other: Candidate {
      if is_episode(history.series, lead_up, horizon, cycle, other.start)
          and other.distance == distance(history, settings, other.start)
          and other.distance <= max_distance {
        selection.is_accounted_for(other, picks, lead_up + horizon, max_episodes)
      }
    }
}

// Picks from a list of every episode are rightful, if they were made for at least enough places.
pub proof fn picks_are_rightful(
  picks: [Candidate],
  all: [Candidate],
  places: Int,
  history: History,
  horizon: Int,
  settings: Settings,
) {
  spec length = settings.lead_up + horizon

  require places >= settings.max_episodes, horizon >= 1
  require every other in all {
    is_episode(history.series, settings.lead_up, horizon, settings.cycle, other.start)
      and formula.are_equal(other.distance, distance(history, settings, other.start))
      and if other.distance <= settings.max_distance {
        selection.is_accounted_for(other, picks, length, places)
      }
  }

  require every start in 0..history.series.size {
    if is_episode(history.series, settings.lead_up, horizon, settings.cycle, start) {
      any other in all { other.start == start }
    }
  }

  require selection.are_separate(picks, length), selection.are_in_order(picks)
  require every pick in picks { selection.stands_for_one(pick, all) }

  claim are_rightful(picks, history, horizon, settings)
}

spec fn distance(history: History, settings: Settings, start: Int) -> F64 {
  bridged = lines.bridged_history(history, settings.max_gap)
  formula.distance(bridged, settings.lead_up, settings.context_weight, settings.max_distance, start)
}

// It's over before the recent lead-up begins, and its continuation was fully observed and starts a
// whole number of cycles before the forecast point.
pub spec fn is_episode(
  series: [F64],
  lead_up: Int,
  horizon: Int,
  cycle: Count,
  start: Int,
) -> Bool {
  0 <= start <= series.size - 2 * lead_up - horizon
    and (series.size - (start + lead_up)) % cycle == 0
    and has_no_gap(series, start + lead_up, start + lead_up + horizon)
}

pub spec fn has_no_gap(series: [F64], from: Int, to: Int) -> Bool {
  every at in from..to { 0 <= at < series.size and not series[at].is_nan() }
}

// At least half of the last `lead_up` readings are missing.
pub spec fn has_recent_gaps(values: [F64], lead_up: Int) -> Bool {
  recent = values[max(values.size - max(lead_up, 0), 0)..]
  2 * recent.count(reading => not reading.is_nan()) <= recent.size
}

pub spec fn first_with_gaps(context: [Channel], lead_up: Int) -> Channel? {
  index = try context.find_where(
    channel => channel.weight > 0.0 and has_recent_gaps(channel.values, lead_up)
  )
  context[index]
}

// A history of the size that's asked for has room for an episode in step, and no shorter one does.
pub proof fn needs_just_enough(series: [F64], lead_up: Size, horizon: Size, cycle: Count) {
  spec spare = series.size - needs(lead_up, horizon, cycle)

  claim if spare >= 0 and has_no_gap(series, 0, series.size) {
    is_episode(series, lead_up, horizon, cycle, spare)
  }

  claim every start: Int {
    if is_episode(series, lead_up, horizon, cycle, start) { start <= spare }
  }
}

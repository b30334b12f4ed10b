// Finds the past episodes whose lead-ups resemble the recent one, or says why there are none.

import ./distance
import ./formula
import ./gaps { Views }
import ./grounds { has_no_gap, has_recent_gaps, is_episode, needs }
import ./history { Channel, is_present }
import ./scale { is_mostly_present }
import ./selection { Candidate }
import ./settings { Count, LeadUp, Weight }
import ./ties { snap_to_limit }

// Why there's no forecast. In `recent_gaps`, the channel is none for the series itself.
pub type Refusal =
  | too_little_history(needed: Int)
  | recent_gaps(channel: Text?)
  | no_complete_episode
  | nothing_close(nearest: F64)

pub Refusal is Shown {
  fn text(self) -> Text {
    match self {
      :too_little_history(needed) => "at least {needed} readings are needed"
      :recent_gaps(none) => "too many recent readings are missing"
      :recent_gaps(some(channel)) => "too many recent readings of {channel} are missing"
      :no_complete_episode => "every past episode has readings missing"
      :nothing_close(nearest) =>
        "nothing in the past is close enough (the nearest is at distance {rounded_up(nearest)})"
    }
  }
}

// To three places. A lower figure could be within the limit that the distance itself is beyond.
fn rounded_up(how_far: F64) -> F64 {
  rounded = how_far.round_to(3)
  if rounded >= how_far { rounded } else { max((rounded + 0.001).round_to(3), how_far) }
}

// An episode that's in step and has a fully observed continuation, and the two parts of its squared
// distance.
data Stretch { start: Size, shape: F64, context: F64 }

// The costly part of a forecast, which all settings with the same lead-up and cycle can share.
pub type Search {
  episode_length: Int,
  stretches: List<Stretch>,
  // A channel whose recent lead-up has too many gaps to be compared.
  unusable_channel: Text?,
}
  claim every i, a in @stretches {
    every j, b in @stretches { i >= j or a.start < b.start }
  }

// Lead-ups are compared with their gaps bridged, but a continuation has to be fully observed.
pub fn Search.new(views: Views, horizon: Count, lead_up: LeadUp, cycle: Count) -> Search
    fails Refusal {
  claim if views.observed.series.size < needs(lead_up, horizon, cycle) {
    fails :too_little_history(needed) and needed == needs(lead_up, horizon, cycle)
  } else if has_recent_gaps(views.bridged().series, lead_up) {
    fails :recent_gaps(none)
  } else {
    succeeds and result.is_of(views, lead_up, horizon, cycle)
  }

  observed = views.observed.series
  needed = readings_needed(lead_up, horizon, cycle)
  if observed.size < needed { fail :too_little_history(needed) }

  bridged = views.bridged()
  if not is_mostly_present(bridged.series.last_items(lead_up)) { fail :recent_gaps(none) }

  count = observed.size - needed + 1
  starts = usable_starts(observed, lead_up, horizon, cycle, count)
  shapes = distance.of_shapes(bridged.series, lead_up, starts)
  contexts = context_distances(bridged.context, lead_up, starts)
  stretches = List.filled_by(starts.size, index => Stretch {
    start: starts[index],
    shape: shapes[index],
    context: contexts[index],
  })

  Search {
    episode_length: lead_up + horizon,
    stretches,
    unusable_channel: unusable_channel(bridged.context, lead_up),
  }
}

// One episode's lead-up, and then enough whole cycles to hold its continuation and the recent
// lead-up.
pub fn readings_needed(lead_up: LeadUp, horizon: Count, cycle: Count) -> Int {
  claim result == needs(lead_up, horizon, cycle)

  lead_up + (horizon + lead_up).round_up(cycle)
}

// Returns separate episodes that are close enough, nearest first. It stops once it has enough for
// `places`, though a tie may leave some over.
pub fn Search.nearest(
  self,
  context_weight: Weight,
  places: Count,
  max_distance: F64,
) -> List<Candidate> fails Refusal {
  claim if succeeds {
    result.size >= 1 and selection.are_separate(result, @episode_length)
  }

  claim if succeeds {
    every pick in result {
      pick.distance <= max_distance and any stretch in @stretches { stretch.start == pick.start }
    }
  }

  spec all = @candidates(context_weight, max_distance)

  claim if succeeds {
    selection.are_in_order(result)
      and (every pick in result { selection.stands_for_one(pick, all) })
      and every candidate in all {
        if candidate.distance <= max_distance {
          selection.is_accounted_for(candidate, result, @episode_length, places)
        }
      }
  }

  claim if context_weight > 0.0 and @unusable_channel is some(name) {
    fails :recent_gaps(some(named)) and named == name
  } else if fails refusal {
    explains(refusal, all) and every candidate in all { not candidate.distance <= max_distance }
  }

  if context_weight > 0.0 and @unusable_channel is some(name) { fail :recent_gaps(name) }

  candidates = @candidates(context_weight, max_distance)
  chosen = selection.nearest_apart(candidates, @episode_length, places, max_distance)
  if chosen.is_empty() { fail why_none_is_close(candidates) }
  chosen
}

pub fn Search.candidates(self, context_weight: Weight, max_distance: F64) -> List<Candidate> {
  @stretches.map(stretch => Candidate {
    start: stretch.start,
    distance: snap_to_limit(stretch.distance(context_weight), max_distance),
  })
}

// Context only ever adds to a distance, so ordinary weather can't make a strange shape look close.
// The result is a NaN if gaps kept the lead-ups from being compared.
fn Stretch.distance(self, context_weight: Weight) -> F64 {
  if context_weight == 0.0 { return @shape.sqrt() }  // Gaps in ignored context don't matter.
  (@shape + context_weight * @context).sqrt()
}

fn why_none_is_close(candidates: [Candidate]) -> Refusal {
  claim explains(result, candidates)

  match candidates.min_by(candidate => candidate.distance) {
    some(nearest) if not nearest.distance.is_nan() => :nothing_close(nearest.distance)
    else => :no_complete_episode
  }
}

spec fn explains(refusal: Refusal, candidates: [Candidate]) -> Bool {
  match refusal {
    :no_complete_episode => every candidate in candidates { candidate.distance.is_nan() }
    :nothing_close(nearest) => (any candidate in candidates { candidate.distance == nearest })
      and every candidate in candidates { not candidate.distance < nearest }
    else => false
  }
}

// Returns the starts in `0..count` of the episodes whose continuations are in step and have no gap.
fn usable_starts(
  observed: [F64],
  lead_up: LeadUp,
  horizon: Count,
  cycle: Count,
  count: Size,
) -> List<Size> {
  claim distance.are_rising(result)
  claim every start in result {
    start < count
      and has_no_gap(observed, start + lead_up, start + lead_up + horizon)
      and is_in_step(start + lead_up, observed.size, cycle)
  }

  claim every start in 0..count {
    if has_no_gap(observed, start + lead_up, start + lead_up + horizon)
        and is_in_step(start + lead_up, observed.size, cycle) {
      any found in result { found == start }
    }
  }

  var starts = List<Size>(), unbroken_from: Int = lead_up
  for at in lead_up..lead_up + horizon + count - 1 {
    invariant has_no_gap(observed, unbroken_from, at)
    invariant unbroken_from == lead_up
      or (lead_up < unbroken_from <= at and observed[unbroken_from - 1].is_nan())

    if not is_present(observed[at]) {
      unbroken_from = at + 1
    } else if at + 1 - unbroken_from >= horizon
        and is_in_step(at + 1 - horizon, observed.size, cycle) {
      starts.push(at + 1 - horizon - lead_up)
    }
  }

  starts
}

// The first test spares calls without a cycle a division for every reading.
fn is_in_step(continues_at: Int, forecast_point: Size, cycle: Count) -> Bool {
  cycle == 1 or (forecast_point - continues_at) % cycle == 0
}

fn context_distances(bridged: [Channel], lead_up: LeadUp, starts: [Size]) -> List<F64> {
  proved require distance.are_rising(starts)

  claim result.size == starts.size and every index, total in result {
    identical(total, formula.context_square(bridged, lead_up, starts[index]))
  }

  var totals = List.filled(starts.size, 0.0)
  for channel in bridged {
    if channel.weight == 0.0 { continue }
    squares = distance.of_values(channel.values, lead_up, starts)
    for index, edit total in totals { total += channel.weight * squares[index] }
  }

  totals
}

fn unusable_channel(bridged: [Channel], lead_up: LeadUp) -> Text? {
  claim names(result, grounds.first_with_gaps(bridged, lead_up))

  bridged.first_where(channel => {
    channel.weight > 0.0 and not is_mostly_present(channel.values.last_items(lead_up))
  })?.name
}

spec fn names(name: Text?, channel: Channel?) -> Bool {
  if channel is some(found) { name is some(text) and text == found.name } else { name is none }
}

// It has every possible episode and no others, each with the parts of its true distance.
pub spec fn Search.is_of(self, views: Views, lead_up: Int, horizon: Int, cycle: Count) -> Bool {
  observed = views.observed.series
  bridged = views.bridged()
  @episode_length == lead_up + horizon
    and names(@unusable_channel, grounds.first_with_gaps(bridged.context, lead_up))
    and (every stretch in @stretches {
      is_episode(observed, lead_up, horizon, cycle, stretch.start)
        and identical(stretch.shape, formula.shape_square(bridged.series, lead_up, stretch.start))
        and identical(
          stretch.context,
          formula.context_square(bridged.context, lead_up, stretch.start),
        )
    })
    and every start in 0..observed.size {
      if is_episode(observed, lead_up, horizon, cycle, start) {
        any stretch in @stretches { stretch.start == start }
      }
    }
}

// There's a candidate for every possible episode and for nothing else, at its true distance.
pub proof fn lists_every_episode(
  search: Search,
  views: Views,
  lead_up: Int,
  horizon: Int,
  cycle: Count,
  context_weight: Weight,
  max_distance: F64,
) {
  require search.is_of(views, lead_up, horizon, cycle)

  spec observed = views.observed.series
  spec all = search.candidates(context_weight, max_distance)

  claim every candidate in all {
    is_episode(observed, lead_up, horizon, cycle, candidate.start)
      and identical(
        candidate.distance,
        formula.distance(views.bridged(), lead_up, context_weight, max_distance, candidate.start),
      )
  }

  claim every start in 0..views.observed.series.size {
    if is_episode(observed, lead_up, horizon, cycle, start) {
      any candidate in all { candidate.start == start }
    }
  }
}

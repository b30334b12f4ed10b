// Moves the chosen episodes to the present level, and blends what followed them.

import ./gaps { Views }
import ./history { is_present }
import ./promises { is_blended, is_blended_at, is_range, weighted_sum }
import ./selection { Candidate }
import ./settings { Level }

// Added to each distance before it's inverted, so that an exact match doesn't silence the others.
const softening = 0.05

// A stretch of the past that a forecast relies on. Its lead-up is `series[start..continues_at]`,
// and what followed is `series[continues_at..end]`.
pub data Episode {
  start: Int,
  continues_at: Int,
  end: Int,
  distance: F64,
  // Its share of the forecast. The shares add up to 1.
  weight: F64,
  // What's added to its readings to bring them to the present level.
  shift: F64,
  // What rounding left out of `shift`, and is added after it. It only matters if the episode's
  // level is very far from the present one.
  shift_remainder: F64 = 0.0,
}

// For each step ahead, `values` has the blend, and `low` and `high` have the range among the
// shifted episodes, which isn't a confidence interval. The episodes are listed nearest first.
pub data Forecast { values: List<F64>, low: List<F64>, high: List<F64>, episodes: List<Episode> }

pub fn of(
  views: Views,
  chosen: [Candidate],
  lead_up: Size,
  horizon: Size,
  level: Level,
) -> Forecast {
  require not chosen.is_empty()

  claim result.values.size == horizon and result.low.size == horizon and result.high.size == horizon
  claim is_blended(result, views.observed.series)
  claim result.episodes.size == chosen.size
  claim every rank, episode in result.episodes {
    episode.start == chosen[rank].start
      and identical(episode.distance, chosen[rank].distance)
      and episode.continues_at == episode.start + lead_up
      and episode.end == episode.continues_at + horizon
  }

  combine(views, describe(views, chosen, lead_up, horizon, level), horizon)
}

fn describe(
  views: Views,
  chosen: [Candidate],
  lead_up: Size,
  horizon: Size,
  level: Level,
) -> List<Episode> {
  bridged = views.bridged_series()
  recent = bridged.last_items(lead_up)
  total = chosen.sum(closeness)
  chosen.map(candidate => {
    earlier = bridged[candidate.start..candidate.start + lead_up]
    (shift, shift_remainder) = gap_in_level(earlier, recent, level)
    Episode {
      start: candidate.start,
      continues_at: candidate.start + lead_up,
      end: candidate.start + lead_up + horizon,
      distance: candidate.distance,
      weight: closeness(candidate) / total,
      shift,
      shift_remainder,
    }
  })
}

fn combine(views: Views, take episodes: List<Episode>, horizon: Size) -> Forecast {
  require not episodes.is_empty()

  claim result.values.size == horizon and identical(result.episodes, episodes)
  claim is_blended(result, views.observed.series)

  steps = List.filled_by(horizon, step => blend_step(views.observed.series, episodes, step))
  Forecast {
    values: steps.map(step => step.value),
    low: steps.map(step => step.low),
    high: steps.map(step => step.high),
    episodes,
  }
}

data Step { value: F64, low: F64, high: F64 }

fn blend_step(observed: [F64], episodes: [Episode], step: Size) -> Step {
  require not episodes.is_empty()

  claim is_blended_at(result.value, result.low, result.high, episodes, observed, step)

  var blended = 0.0, low = F64.infinity(), high = -F64.infinity()
  for rank, episode in episodes {
    invariant identical(blended, weighted_sum(episodes[..rank], observed, step))
    invariant if rank == 0 {
      low == F64.infinity() and high == -F64.infinity()
    } else {
      blended.is_nan() or is_range(low, high, episodes[..rank], observed, step)
    }

    value = observed[episode.continues_at + step] + episode.shift + episode.shift_remainder
    blended += episode.weight * value
    low = min(low, value)
    high = max(high, value)
  }

  // The limit on readings should rule this out, but that's beyond the prover.
  if blended.is_nan() { panic("a blend isn't a number") }

  // Rounding can leave a weighted mean just outside the values that went into it.
  Step { value: min(max(blended, low), high), low, high }
}

fn closeness(candidate: Candidate) -> F64 { 1.0 / (candidate.distance + softening) }

// Returns how far the recent lead-up is above the earlier one, and what rounding left out of that.
fn gap_in_level(earlier: [F64], recent: [F64], level: Level) -> (F64, F64) {
  differences = List
    .filled_by(recent.size, at => exact_difference(recent[at], earlier[at]))
    .filter(((rounded, _)) => is_present(rounded))
  gap = difference_by(level, differences.map(((rounded, _)) => rounded))
  (gap, difference_by(level, differences.map(((rounded, left_out)) => rounded - gap + left_out)))
}

fn difference_by(level: Level, differences: [F64]) -> F64 {
  last = differences.last() else panic("the lead-ups share no reading")
  match level {
    // A plain sum would round, even if all of the differences were the same.
    :mean => last + differences.sum(difference => difference - last) / F64(differences.size)
    :last_reading => last
  }
}

// Returns `a - b`, and exactly what rounding left out of it. This is Knuth's two-sum.
fn exact_difference(a: F64, b: F64) -> (F64, F64) {
  rounded = a - b
  from_b = a - rounded
  (rounded, (a - (rounded + from_b)) + (from_b - b))
}

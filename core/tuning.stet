// Chooses settings by how they would have done at earlier points.

import ./accuracy
import ./blend { Level }
import ./history { History, Weight }
import ./predict { Distance, Settings }
import ./search { Count, LeadUp, Search }

// A short horizon still needs lead-ups that are long enough to have a recognizable shape.
const shortest_base = 8

// The backtests try every combination of the four lists. To fix a setting, give just one value.
pub data Options {
  // If this is empty, they're ½, 1, 2 and 4 times the horizon, or 4, 8, 16 and 32 if that's longer.
  lead_ups: List<LeadUp> = [],
  max_episodes: List<Count> = [5, 3, 10],
  levels: List<Level> = [:mean, :last_reading],
  context_weights: List<Weight> = [1.0, 0.1, 0.0],
  // An episode that's farther than this is never used.
  max_distance: Distance = predict.default_max_distance,
  // How many earlier forecast points to try. They're one horizon apart.
  backtests: Count = 30,
} where max_episodes.size > 0 and levels.size > 0 and context_weights.size > 0

// All that's decided before any reading is looked at.
pub data Plan { horizon: Count, backtests: Count, choices: List<Settings> }

pub fn Plan.new(horizon: Count, options: Options, has_context: Bool) -> Plan {
  claim result.horizon == horizon and result.backtests == options.backtests
  claim every settings in result.choices { settings.max_distance == options.max_distance }

  lead_ups = if options.lead_ups.is_empty() { default_lead_ups(horizon) } else { options.lead_ups }
  context_weights: List<Weight> = if has_context { options.context_weights } else { [0.0] }
  max_distance = options.max_distance

  var choices = List<Settings>()
  for lead_up in lead_ups {
    for context_weight in context_weights {
      for max_episodes in options.max_episodes {
        for level in options.levels {
          choices.push(Settings { lead_up, max_episodes, level, context_weight, max_distance })
        }
      }
    }
  }

  Plan { horizon, backtests: options.backtests, choices }
}

// Any that are longer than a list can be are left out.
fn default_lead_ups(horizon: Count) -> List<LeadUp> {
  base = max(horizon, shortest_base)
  [base / 2, base, 2 * base, 4 * base].filter_map(length => LeadUp.of(length))
}

// How many forecast points, up to `limit`, fit in `size` readings with a reading before each.
pub fn Plan.points_in(self, size: Size, limit: Int) -> Int {
  min(limit, max(size - 1, 0) / @horizon)
}

// One backtest of each of a plan's choices. A gain is how much less error the choice made than
// repeating the last value did, and is none if it declined.
pub data Round { gains: List<F64?> }

// Holds back the last horizon of a history, and forecasts it from the rest with each choice.
pub fn last_round(history: History, plan: Plan) -> Round {
  at = history.series.size - plan.horizon
  past = history.before(at)

  var gains = List<F64?>()
  for group in plan.choices.chunks_by(settings => settings.lead_up) {
    search = Search.new(past, plan.horizon, group[0].lead_up) catch _ {
      gains.grow_by(group.size, none)
      continue
    }

    for alike in group.chunks_by(settings => settings.context_weight) {
      gains.append(gains_of(alike, search, history.series, plan.horizon))
    }
  }

  Round { gains }
}

// These choices differ only in `max_episodes` and `level`. Episodes are picked nearest first, so
// one list serves them all, and each takes as many from its front as it allows.
fn gains_of(alike: [Settings], search: Search, series: [F64], horizon: Count) -> List<F64?> {
  at = series.size - horizon
  widest = alike.max_by(settings => settings.max_episodes) else panic("a group has no choices")
  nearest = search.nearest(
    widest.context_weight, widest.max_episodes, widest.max_distance,
  ) catch _ {
    return List.filled(alike.size, none)
  }

  alike.map(settings => {
    chosen = nearest.first_items(settings.max_episodes)
    forecast = blend.of(series[..at], chosen, settings.lead_up, horizon, settings.level)
    accuracy.of(:forecast(forecast), series, at).map(errors => errors.last_value - errors.forecast)
  })
}

// Returns up to `limit` rounds, latest first.
pub fn rounds(history: History, plan: Plan, limit: Int) -> List<Round> {
  claim are_rounds(result, history, plan, limit)

  size = history.series.size
  List.filled_by(
    plan.points_in(size, limit),
    back => last_round(history.before(size - back * plan.horizon), plan),
  )
}

pub spec fn are_rounds(results: [Round], history: History, plan: Plan, limit: Int) -> Bool {
  size = history.series.size
  results.size == min(limit, max(size - 1, 0) / plan.horizon) and every back, round in results {
    end = size - back * plan.horizon
    0 <= end <= size and identical(round, last_round(history.before(end), plan))
  }
}

// Returns the choice that gained most, or the first of those that tie. It has to have answered at
// least half as often as any other, or on a hard series one could win just by declining.
pub fn best(plan: Plan, results: [Round]) -> Settings {
  claim any settings in plan.choices { identical(settings, result) }

  totals = List.filled_by(plan.choices.size, choice => total_of(choice, results))
  most_answers = totals.map(total => total.answers).max() else panic("a plan has no choices")
  winner = totals.find_min_by(total => (2 * total.answers < most_answers, -total.gain))
    else panic("a plan has no choices")
  plan.choices[winner]
}

data Total { answers: Int, gain: F64 }

fn total_of(choice: Int, results: [Round]) -> Total {
  gains = results.filter_map(round => round.gains[choice])
  Total { answers: gains.size, gain: gains.sum() }
}

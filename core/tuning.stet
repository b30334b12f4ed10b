// Chooses settings by how they would have done at earlier points.

import ./grounds { needs }
import ./history { History }
import ./predict
import ./rivals { Score }
import ./rounding
import ./search { readings_needed }
import ./settings { Count, LeadUp, Options, Settings, Weight, is_default_lead_up }

// A short horizon still needs lead-ups that are long enough to have a recognizable shape.
const shortest_base = 8

// All that's decided before any reading is looked at.
pub data Plan { horizon: Count, backtests: Count, choices: List<Settings>, rival_cycle: Count }

pub fn Plan.new(horizon: Count, options: Options, has_context: Bool) -> Plan {
  claim result.horizon == horizon and result.backtests == options.backtests
  claim options.has_longest_cycle(result.rival_cycle)
  claim every settings in result.choices { options.offer(settings, horizon, has_context) }
  claim every settings: Settings {
    if options.offer(settings, horizon, has_context) { result.choices.has(settings) }
  }

  lead_ups = if options.lead_ups.is_empty() { default_lead_ups(horizon) } else { options.lead_ups }
  context_weights: List<Weight> = if has_context { options.context_weights } else { [0.0] }
  choices = lead_ups.flat_map(lead_up => {
    options.cycles.flat_map(
      cycle => choices_of_one_search(lead_up, cycle, context_weights, options)
    )
  })

  prove every settings: Settings {
    if options.offer(settings, horizon, has_context) {
      lead_ups.has(settings.lead_up) and context_weights.has(settings.context_weight)
    }
  }

  rival_cycle = options.cycles.max() else panic("the options have no cycles")
  Plan { horizon, backtests: options.backtests, choices, rival_cycle }
}

fn choices_of_one_search(
  lead_up: LeadUp,
  cycle: Count,
  context_weights: [Weight],
  options: Options,
) -> List<Settings> {
  claim every settings: Settings {
    result.has(settings)
      == (settings.lead_up == lead_up
        and settings.cycle == cycle
        and context_weights.has(settings.context_weight)
        and options.max_episodes.has(settings.max_episodes)
        and options.levels.has(settings.level)
        and settings.max_distance == options.max_distance
        and settings.max_gap == options.max_gap)
  }

  context_weights.flat_map(weight => choices_with(lead_up, cycle, weight, options))
}

fn choices_with(
  lead_up: LeadUp,
  cycle: Count,
  context_weight: Weight,
  options: Options,
) -> List<Settings> {
  claim every settings: Settings {
    result.has(settings)
      == (settings.lead_up == lead_up
        and settings.cycle == cycle
        and settings.context_weight == context_weight
        and options.max_episodes.has(settings.max_episodes)
        and options.levels.has(settings.level)
        and settings.max_distance == options.max_distance
        and settings.max_gap == options.max_gap)
  }

  max_distance = options.max_distance
  options.max_episodes.flat_map(max_episodes => {
    options.levels.map(level => Settings {
      lead_up,
      max_episodes,
      level,
      context_weight,
      max_distance,
      cycle,
      max_gap: options.max_gap,
    })
  })
}

// Any that are longer than a list can be are left out.
fn default_lead_ups(horizon: Count) -> List<LeadUp> {
  claim every lead_up: LeadUp { result.has(lead_up) == is_default_lead_up(lead_up, horizon) }

  base = max(horizon, shortest_base)
  [base / 2, base, 2 * base, 4 * base].filter_map(length => LeadUp.of(length))
}

// How many forecast points, up to `limit`, fit in `size` readings with a reading before each.
pub fn Plan.points_in(self, size: Size, limit: Int) -> Int {
  min(limit, max(size - 1, 0) / @horizon)
}

// How much less error a choice made than repeating the last value did, give or take `margin`.
pub data Gain { saved: F64, margin: F64 }

// A draw saves exactly nothing. So one huge reading, beside which every choice draws, doesn't blur
// what the other backtests found.
fn Gain.new(score: Score, margin: F64) -> Gain {
  spec lead = score.rival - score.forecast

  claim if lead.abs() <= margin { result.saved == 0.0 and result.margin == 0.0 }
  claim if lead.abs() > margin >= 0.0 { result.saved == lead and result.margin == margin }

  saved = rounding.saved(score.forecast, score.rival, margin)
  Gain { saved, margin: if saved == 0.0 { 0.0 } else { margin } }
}

// One backtest of each of a plan's choices. A choice that declined has no gain.
pub data Round { gains: List<Gain?> }

// Holds back the last horizon of a history, and forecasts it from the rest with each choice.
pub fn last_round(history: History, plan: Plan) -> Round {
  require plan.horizon <= history.series.size

  spec cut = history.series.size - plan.horizon
  spec made = predict.outcomes(history.before(cut), plan.horizon, plan.choices)

  // The held-back readings only judge the forecasts, and play no part in making them.
  claim result.gains.size == made.size and every choice, gain in result.gains {
    if rivals.score(made[choice], history.series, cut, 1) is some(score) {
      gain is some(found)
        and identical(found, Gain(score, rounding.margin_of(made[choice], history.series, cut)))
    } else {
      gain is none
    }
  }

  at = history.series.size - plan.horizon
  gains = predict.outcomes(history.before(at), plan.horizon, plan.choices).map(outcome => {
    rivals.score(outcome, history.series, at, rivals.last_value_cycle)
      .map(score => Gain(score, rounding.margin_of(outcome, history.series, at)))
  })

  Round { gains }
}

// Returns up to `limit` rounds, latest first.
pub fn rounds(history: History, plan: Plan, limit: Int) -> List<Round> {
  claim are_rounds(result, history, plan, limit)

  size = history.series.size
  List.filled_by(
    plan.points_in(size, limit),
    back => last_round(history.before(size - back * plan.horizon), plan),
  )
}

pub spec fn are_rounds(results: [Round], history: History, plan: Plan, limit: Int) -> Bool {
  size = history.series.size
  results.size == min(limit, max(size - 1, 0) / plan.horizon) and every back, round in results {
    end = size - back * plan.horizon
    0 <= end <= size and identical(round, last_round(history.before(end), plan))
  }
}

// Of the choices that suit a history of `size` readings, returns the first that no other beat by
// more than rounding. It has to have answered at least half as often as any other, or on a hard
// series one could win just by declining.
pub fn best(plan: Plan, size: Size, results: [Round]) -> Settings {
  claim suits(result, plan, size)
  claim any winner in 0..plan.choices.size {
    identical(plan.choices[winner], result) and wins(winner, plan, size, results)
  }

  running = contenders(plan, size, results)
  winner = first_unbeaten(running).choice
  prove every total in running {
    is_beaten(total.choice, plan, size, results)
      == any other in running { other.least > total.most }
  }

  plan.choices[winner]
}

// The totals of the choices that are in the running.
fn contenders(plan: Plan, size: Size, results: [Round]) -> List<Total> {
  claim every total in result { is_in_the_running(total.choice, plan, size, results) }
  claim every total in result { total.sums_up(results) }

  claim every choice in 0..plan.choices.size {
    if is_in_the_running(choice, plan, size, results) {
      any total in result { total.choice == choice }
    }
  }

  needed =
    plan.choices.map(settings => readings_needed(settings.lead_up, plan.horizon, settings.cycle))
  least = needed.min() else panic("a plan has no choices")
  prove every choice, settings in plan.choices {
    suits(settings, plan, size) == (needed[choice] <= max(size, least))
  }

  totals = List
    .filled_by(plan.choices.size, choice => total_of(choice, results))
    .filter(total => needed[total.choice] <= max(size, least))
  prove every choice, settings in plan.choices {
    if suits(settings, plan, size) {
      any total in totals { total.choice == choice }
    }
  }

  prove every total in totals {
    0 <= total.choice < plan.choices.size
      and suits(plan.choices[total.choice], plan, size)
      and total.sums_up(results)
  }

  most_answers = totals.map(total => total.answers).max() else panic("no choice suits")
  prove every choice, settings in plan.choices {
    if suits(settings, plan, size) { gains_by(choice, results).size <= most_answers }
  }

  totals.filter(total => 2 * total.answers >= most_answers)
}

fn first_unbeaten(totals: [Total]) -> Total {
  claim any total in totals { identical(total, result) }
  claim every other in totals { not other.least > result.most }
  claim every total in totals {
    if total.choice < result.choice {
      any other in totals { other.least > total.most }
    }
  }

  leader = totals.min_by(total => -total.least) else panic("no choice is in the running")
  totals.filter(total => not leader.least > total.most).min_by(total => total.choice)
    else panic("the leader beat itself")
}

// The history is long enough for these settings, or else no other choice needs less.
pub spec fn suits(settings: Settings, plan: Plan, size: Int) -> Bool {
  needed = needs(settings.lead_up, plan.horizon, settings.cycle)
  needed <= size
    or every other in plan.choices { needed <= needs(other.lead_up, plan.horizon, other.cycle) }
}

// All of a choice's gains add up to somewhere from `least` to `most`.
data Total { choice: Int, answers: Int, least: F64, most: F64 }

fn total_of(choice: Int, results: [Round]) -> Total {
  claim result.choice == choice and result.sums_up(results)

  gains = results.filter_map(round => round.gains[choice])
  prove identical(gains, gains_by(choice, results))
  saved = gains.map(gain => gain.saved).sum()
  margin = gains.map(gain => gain.margin).sum()
  prove identical(saved, gains_by(choice, results).map(gain => gain.saved).sum())
  prove identical(margin, gains_by(choice, results).map(gain => gain.margin).sum())
  Total { choice, answers: gains.size, least: saved - margin, most: saved + margin }
}

spec fn Total.sums_up(self, results: [Round]) -> Bool {
  gains = gains_by(@choice, results)
  @answers == gains.size
    and identical(@least, bounds(gains).0)
    and identical(@most, bounds(gains).1)
}

// Of the choices that are in the running, it's the first that wasn't beaten.
pub spec fn wins(winner: Int, plan: Plan, size: Int, results: [Round]) -> Bool {
  is_in_the_running(winner, plan, size, results)
    and not is_beaten(winner, plan, size, results)
    and every earlier in 0..winner {
      if is_in_the_running(earlier, plan, size, results) { is_beaten(earlier, plan, size, results) }
    }
}

// Another in the running saved more, even allowing for both of their margins.
spec fn is_beaten(choice: Int, plan: Plan, size: Int, results: [Round]) -> Bool {
  any other in 0..plan.choices.size {
    is_in_the_running(other, plan, size, results)
      and bounds(gains_by(other, results)).0 > bounds(gains_by(choice, results)).1
  }
}

spec fn bounds(gains: [Gain]) -> (F64, F64) {
  opaque

  (saved, margin) = (gains.map(gain => gain.saved).sum(), gains.map(gain => gain.margin).sum())
  (saved - margin, saved + margin)
}

// It suits the history, and answered at least half as often as any other that does.
spec fn is_in_the_running(choice: Int, plan: Plan, size: Int, results: [Round]) -> Bool {
  0 <= choice < plan.choices.size
    and suits(plan.choices[choice], plan, size)
    and every other, settings in plan.choices {
      if suits(settings, plan, size) {
        2 * gains_by(choice, results).size >= gains_by(other, results).size
      }
    }
}

spec fn gains_by(choice: Int, results: [Round]) -> [Gain] {
  opaque

  results.filter_map(round => if 0 <= choice < round.gains.size {
    round.gains[choice]
  } else {
    none
  })
}

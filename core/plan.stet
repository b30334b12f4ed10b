// Lists the combinations of the options, which the backtests choose among.

import ./settings { Count, LeadUp, Options, Settings, Weight, is_default_lead_up }

// A short horizon still needs lead-ups that are long enough to have a recognizable shape.
const shortest_base = 8

// All that's decided before any reading is looked at.
pub data Plan { horizon: Count, backtests: Count, choices: List<Settings>, rival_cycle: Count }

pub fn Plan.new(horizon: Count, options: Options, has_context: Bool) -> Plan {
  claim result.horizon == horizon and result.backtests == options.backtests
  claim options.has_longest_cycle(result.rival_cycle)
  claim every settings in result.choices { options.offer(settings, horizon, has_context) }
  claim every settings: Settings {
    if options.offer(settings, horizon, has_context) { result.choices.has(settings) }
  }

  lead_ups = if options.lead_ups.is_empty() { default_lead_ups(horizon) } else { options.lead_ups }
  context_weights: List<Weight> = if has_context { options.context_weights } else { [0.0] }
  choices = combinations(options, lead_ups, context_weights)
  rival_cycle = options.cycles.max() else panic("the options have no cycles")
  Plan { horizon, backtests: options.backtests, choices, rival_cycle }
}

// Their order settles ties, and puts those that can share a search side by side.
fn combinations(options: Options, lead_ups: [LeadUp], context_weights: [Weight]) -> List<Settings> {
  claim every settings: Settings {
    result.has(settings)
      == (lead_ups.has(settings.lead_up)
        and options.cycles.has(settings.cycle)
        and context_weights.has(settings.context_weight)
        and options.max_episodes.has(settings.max_episodes)
        and options.levels.has(settings.level)
        and settings.max_distance == options.max_distance
        and settings.max_gap == options.max_gap)
  }

  searches = pairs(lead_ups, options.cycles)
  blends = pairs(context_weights, pairs(options.max_episodes, options.levels))
  all = pairs(searches, blends)
  prove every settings: Settings {
    search = (settings.lead_up, settings.cycle)
    blend = (settings.context_weight, (settings.max_episodes, settings.level))
    all.has((search, blend)) == (searches.has(search) and blends.has(blend))
  }

  Options { max_distance, max_gap, .. } = options
  all.map(combination => {
    ((lead_up, cycle), (context_weight, (max_episodes, level))) = combination
    Settings { lead_up, max_episodes, level, context_weight, max_distance, cycle, max_gap }
  })
}

fn pairs<A: Plain + Equal, B: Plain + Equal>(firsts: [A], seconds: [B]) -> List<(A, B)> {
  claim every pair: (A, B) {
    result.has(pair) == (firsts.has(pair.0) and seconds.has(pair.1))
  }

  firsts.flat_map(first => seconds.map(second => (first, second)))
}

// Any that are longer than a list can be are left out.
fn default_lead_ups(horizon: Count) -> List<LeadUp> {
  claim every lead_up: LeadUp { result.has(lead_up) == is_default_lead_up(lead_up, horizon) }

  base = max(horizon, shortest_base)
  [base / 2, base, 2 * base, 4 * base].filter_map(length => LeadUp.of(length))
}

// How many forecast points, up to `limit`, fit in `size` readings with a reading before each.
pub fn Plan.points_in(self, size: Size, limit: Int) -> Int {
  min(limit, max(size - 1, 0) / @horizon)
}

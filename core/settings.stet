// What a caller can set: the settings for one forecast, and the options that backtests choose
// among.

pub type Count = Size where it >= 1

// It takes two readings to make a shape.
pub type LeadUp = Size where it >= 2

pub type Weight = F64 where it.is_finite() and it >= 0.0

pub type Distance = F64 where it.is_finite() and it >= 0.0

// What an episode's lead-up is moved to share with the recent one.
pub type Level = mean | last_reading

const default_max_distance = 0.5

pub data Settings {
  // How many of the latest readings are compared with the past.
  lead_up: LeadUp,
  max_episodes: Count = 5,
  level: Level = :mean,
  // How much the context counts beside the series' own shape.
  context_weight: Weight = 1.0,
  max_distance: Distance = default_max_distance,
  // An episode has to continue a whole number of cycles before the forecast point. It's a count of
  // readings, such as 168 for a week of hours.
  cycle: Count = 1,
  // For matching, a run of up to this many missing readings is bridged with a straight line.
  max_gap: Size = 0,
}

// The backtests try every combination of the five lists. To fix a setting, give just one value.
pub data Options {
  // If this is empty, they're ½, 1, 2 and 4 times the horizon, or 4, 8, 16 and 32 if that's longer.
  lead_ups: List<LeadUp> = [],
  max_episodes: List<Count> = [5, 3, 10],
  levels: List<Level> = [:mean, :last_reading],
  context_weights: List<Weight> = [1.0, 0.1, 0.0],
  // An episode that's farther than this is never used.
  max_distance: Distance = default_max_distance,
  // How many earlier forecast points to try. They're one horizon apart.
  backtests: Count = 30,
  // Each is a count of readings, such as 168 for a week of hours.
  cycles: List<Count> = [1],
  // The longest run of missing readings to bridge with a straight line. It's never tuned.
  max_gap: Size = 0,
} where max_episodes.size > 0 and levels.size > 0 and context_weights.size > 0 and cycles.size > 0

// Whether these settings are one of the combinations that the options ask for.
pub spec fn Options.offer(self, settings: Settings, horizon: Int, has_context: Bool) -> Bool {
  Settings { lead_up, max_episodes, level, context_weight, max_distance, cycle, max_gap } = settings
  (if @lead_ups.is_empty() { is_default_lead_up(lead_up, horizon) } else { @lead_ups.has(lead_up) })
    and @cycles.has(cycle)
    and @max_episodes.has(max_episodes)
    and @levels.has(level)
    and (if has_context { @context_weights.has(context_weight) } else { context_weight == 0.0 })
    and max_distance == @max_distance
    and max_gap == @max_gap
}

pub spec fn Options.has_longest_cycle(self, cycle: Count) -> Bool {
  @cycles.has(cycle) and every other in @cycles { other <= cycle }
}

pub spec fn is_default_lead_up(lead_up: Int, horizon: Int) -> Bool {
  base = max(horizon, 8)
  lead_up == base / 2 or lead_up == base or lead_up == 2 * base or lead_up == 4 * base
}

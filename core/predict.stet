// One forecast, from one history and one choice of settings.

import ./blend { Forecast, Level }
import ./history { History, Weight }
import ./promises
import ./search { Count, LeadUp, Refusal, Search }

pub type Distance = F64 where it.is_finite() and it >= 0.0

pub const default_max_distance = 0.5

pub data Settings {
  // How many of the latest readings are compared with the past.
  lead_up: LeadUp,
  max_episodes: Count = 5,
  level: Level = :mean,
  // How much the context counts beside the series' own shape.
  context_weight: Weight = 1.0,
  max_distance: Distance = default_max_distance,
}

pub type Outcome = forecast(Forecast) | declined(Refusal)

pub fn outcome(history: History, horizon: Count, settings: Settings) -> Outcome {
  claim promises.are_kept(result, history.series, horizon, settings)

  Settings { lead_up, max_episodes, level, context_weight, max_distance } = settings
  chosen = {
    Search.new(history, horizon, lead_up).nearest(context_weight, max_episodes, max_distance)
  } catch refusal {
    return :declined(refusal)
  }

  :forecast(blend.of(history.series, chosen, lead_up, horizon, level))
}

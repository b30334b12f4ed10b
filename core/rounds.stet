// Backtests every choice of settings at earlier forecast points.

import ./draws { error_saved }
import ./history { History }
import ./plan { Plan }
import ./predict
import ./rivals { Score }

// How much less error a choice made than repeating the last value did, give or take `margin`.
pub data Gain { saved: F64, margin: F64 }

// A draw saves exactly nothing. So one huge reading, beside which every choice draws, doesn't blur
// what the other backtests found.
fn Gain.new(score: Score, margin: F64) -> Gain {
  spec lead = score.rival - score.forecast

  claim if lead.abs() <= margin { result.saved == 0.0 and result.margin == 0.0 }
  claim if lead.abs() > margin >= 0.0 { result.saved == lead and result.margin == margin }

  saved = error_saved(score, draw_within: margin)
  Gain { saved, margin: if saved == 0.0 { 0.0 } else { margin } }
}

// One backtest of each of a plan's choices. A choice that declined has no gain.
pub data Round { gains: List<Gain?> }

// Holds back the last horizon of a history, and forecasts it from the rest with each choice.
pub fn last_round(history: History, plan: Plan) -> Round {
  require plan.horizon <= history.series.size

  spec cut = history.series.size - plan.horizon
  spec made = predict.outcomes(history.before(cut), plan.horizon, plan.choices)

  // The held-back readings only judge the forecasts, and play no part in making them.
  claim result.gains.size == made.size and every choice, gain in result.gains {
    if rivals.score(made[choice], history.series, cut, 1) is some(score) {
      gain is some(found)
        and identical(found, Gain(score, draws.margin_of(made[choice], history.series, cut)))
    } else {
      gain is none
    }
  }

  at = history.series.size - plan.horizon
  gains = predict.outcomes(history.before(at), plan.horizon, plan.choices).map(outcome => {
    rivals.score(outcome, history.series, at, rivals.last_value_cycle)
      .map(score => Gain(score, draws.margin_of(outcome, history.series, at)))
  })

  Round { gains }
}

// Returns up to `limit` rounds, latest first.
pub fn run_rounds(history: History, plan: Plan, limit: Int) -> List<Round> {
  claim are_rounds(result, history, plan, limit)

  size = history.series.size
  List.filled_by(
    plan.points_in(size, limit),
    back => last_round(history.before(size - back * plan.horizon), plan),
  )
}

pub spec fn are_rounds(rounds: [Round], history: History, plan: Plan, limit: Int) -> Bool {
  size = history.series.size
  rounds.size == min(limit, max(size - 1, 0) / plan.horizon) and every back, round in rounds {
    end = size - back * plan.horizon
    0 <= end <= size and identical(round, last_round(history.before(end), plan))
  }
}

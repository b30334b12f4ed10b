// Makes today's forecast, and replays the whole method at earlier points to get its record.
//
// Each trial chooses its own settings, from the rounds that had ended by then. Judging today's
// settings by the rounds that chose them would use hindsight, and flatter the record.

import ./accuracy
import ./history { History }
import ./predict { Outcome, Settings }
import ./record { Record, Trial }
import ./tuning { Plan, Round }

pub data Report { outcome: Outcome, settings: Settings, record: Record }

pub fn report(history: History, plan: Plan) -> Report {
  // The oldest trial needs as many rounds before it as today's forecast does.
  rounds = tuning.rounds(history, plan, 2 * plan.backtests)
  settings = tuning.best(plan, rounds.first_items(plan.backtests))
  trial_count = plan.points_in(history.series.size, plan.backtests)
  trials = List.filled_by(trial_count, index => trial(history, plan, rounds, index + 1))
  Report {
    outcome: predict.outcome(history, plan.horizon, settings),
    settings,
    record: Record { trials },
  }
}

// Replays the forecast of `back` horizons ago. The first `back` rounds came after it.
fn trial(history: History, plan: Plan, rounds: [Round], back: Int) -> Trial {
  at = history.series.size - back * plan.horizon
  settings = tuning.best(plan, rounds[back..].first_items(plan.backtests))
  outcome = predict.outcome(history.before(at), plan.horizon, settings)
  Trial { at, settings, outcome, errors: accuracy.of(outcome, history.series, at) }
}

// Makes today's forecast, and replays the whole method at earlier points to get its record.
//
// Each trial chooses its own settings, from the rounds that had ended by then. Judging today's
// settings by the rounds that chose them would use hindsight, and flatter the record.

import ./fairness { is_fair_trial }
import ./history { History }
import ./plan { Plan }
import ./predict { Outcome }
import ./record { Record, Trial }
import ./rounds { Round, are_rounds, last_round, run_rounds }
import ./settings { Settings }
import ./winner

pub data Report { outcome: Outcome, settings: Settings, record: Record }

pub fn report(history: History, plan: Plan) -> Report {
  claim says_now(history, plan, result.settings, result.outcome)
  claim result.record.trials.size == plan.points_in(history.series.size, plan.backtests)
  claim result.record.cycle == plan.rival_cycle
  claim every index, past in result.record.trials {
    past.at == history.series.size - (index + 1) * plan.horizon
      and past.at >= 1
      and says_now(history.before(past.at), plan, past.settings, past.outcome)
      and is_fair_trial(past, history.series, plan.rival_cycle)
  }

  // The oldest trial needs as many rounds before it as today's forecast does.
  rounds = run_rounds(history, plan, 2 * plan.backtests)
  settings = winner.of(plan, history.series.size, rounds.first_items(plan.backtests))
  trial_count = plan.points_in(history.series.size, plan.backtests)
  trials = List.filled_by(trial_count, index => trial(history, plan, rounds, index + 1))
  Report {
    outcome: predict.outcome(history, plan.horizon, settings),
    settings,
    record: Record { trials, cycle: plan.rival_cycle },
  }
}

// Replays the forecast of `back` horizons ago. The first `back` rounds came after it.
fn trial(history: History, plan: Plan, rounds: [Round], back: Int) -> Trial {
  proved require are_rounds(rounds, history, plan, 2 * plan.backtests)
  proved require 1 <= back <= plan.points_in(history.series.size, plan.backtests)

  claim result.at == history.series.size - back * plan.horizon and result.at >= 1
  claim says_now(history.before(result.at), plan, result.settings, result.outcome)
  claim is_fair_trial(result, history.series, plan.rival_cycle)

  at = history.series.size - back * plan.horizon
  proof older_rounds_are_shared(history, plan, rounds, back, at)
  settings = winner.of(plan, at, rounds[back..].first_items(plan.backtests))
  outcome = predict.outcome(history.before(at), plan.horizon, settings)
  proof fairness.every_forecast_has_a_last_value(
    outcome,
    history.before(at),
    plan.horizon,
    settings,
  )
  record.judge(outcome, settings, history.series, at, plan.rival_cycle)
}

// These are the settings and the outcome that follow from this history alone.
pub spec fn says_now(history: History, plan: Plan, settings: Settings, outcome: Outcome) -> Bool {
  winner.suits(settings, plan, history.series.size)
    and identical(outcome, predict.outcome(history, plan.horizon, settings))
    and any rounds: [Round] {
      are_rounds(rounds, history, plan, plan.backtests)
        and identical(settings, winner.of(plan, history.series.size, rounds))
    }
}

// A trial says just what a report made at its forecast point does.
pub proof fn trials_match_earlier_reports(whole: History, plan: Plan, at: Size) {
  claim if report(whole, plan) returns today {
    if report(whole.before(at), plan) returns earlier {
      every past in today.record.trials {
        if past.at == at {
          identical(past.settings, earlier.settings) and identical(past.outcome, earlier.outcome)
        }
      }
    }
  }

  prove every a: [Round] {
    every b: [Round] {
      if are_rounds(a, whole.before(at), plan, plan.backtests)
          and are_rounds(b, whole.before(at), plan, plan.backtests) {
        identical(a, b)
      }
    }
  }
}

// The rounds that a trial borrows are just those that its own, shorter history would give.
proof fn older_rounds_are_shared(whole: History, plan: Plan, rounds: [Round], back: Int, at: Size) {
  require are_rounds(rounds, whole, plan, 2 * plan.backtests)
  require 1 <= back <= plan.points_in(whole.series.size, plan.backtests)
  require at == whole.series.size - back * plan.horizon

  claim are_rounds(
    rounds[back..].first_items(plan.backtests),
    whole.before(at),
    plan,
    plan.backtests,
  )

  prove every older in 0..rounds.size - back {
    end = at - older * plan.horizon
    0 <= end <= at
      and identical(rounds[back + older], last_round(whole.before(at).before(end), plan))
  } by {
    history.cutting_twice(whole, at, at - older * plan.horizon)
  }
}

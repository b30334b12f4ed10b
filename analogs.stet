// Forecasts a series from earlier stretches that resemble its recent history.
//
// Readings are evenly spaced, oldest first, and a NaN stands for one that's missing.

pub module

import ./core/backtest
import ./core/blend
import ./core/fairness
import ./core/grounds
import ./core/history { History }
import ./core/plan { Plan }
import ./core/predict
import ./core/promises
import ./core/record
import ./core/search
import ./core/settings

// What a caller supplies.
pub type Channel = history.Channel
pub type Count = settings.Count
pub type Distance = settings.Distance
pub type LeadUp = settings.LeadUp
pub type Level = settings.Level
pub type Options = settings.Options
pub type Settings = settings.Settings
pub type Weight = settings.Weight

// What comes back.
pub type CycleErrors = record.CycleErrors
pub type Episode = blend.Episode
pub type Errors = record.Errors
pub type Forecast = blend.Forecast
pub type InvalidInput = history.InvalidInput
pub type Outcome = predict.Outcome
pub type Record = record.Record
pub type Refusal = search.Refusal
pub type Report = backtest.Report
pub type Trial = record.Trial

// Forecasts the next `horizon` readings, or declines to, with the settings that did best in
// backtests. The report also has the method's record against repeating the last value, and the last
// cycle.
pub fn forecast(
  series: [F64],
  horizon: Count,
  context: [Channel] = [],
  options: Options = Options {},
) -> Report fails InvalidInput {
  claim succeeds == history.is_valid(series, context)
  claim if succeeds {
    promises.are_kept(result.outcome, series, horizon, result.settings)
  }

  claim if succeeds {
    result.settings.max_distance == options.max_distance
      and result.settings.max_gap == options.max_gap
  }

  claim if succeeds {
    every trial in result.record.trials {
      0 <= trial.at <= series.size - horizon
        and trial.settings.max_distance == options.max_distance
        and trial.settings.max_gap == options.max_gap
        and promises.are_kept(trial.outcome, series[..trial.at], horizon, trial.settings)
    }
  }

  // The settings are among those asked for, and won the backtests against all the others.
  claim if succeeds {
    backtest.says_now(
      History { series, context },
      Plan.new(horizon, options, not context.is_empty()),
      result.settings,
      result.outcome,
    )
  }

  claim if succeeds {
    options.offer(result.settings, horizon, not context.is_empty())
      and every trial in result.record.trials {
        options.offer(trial.settings, horizon, not context.is_empty())
      }
  }

  // It declines just when it has to, and otherwise relies on the nearest episodes.
  claim if succeeds {
    grounds.justify(result.outcome, History { series, context }, horizon, result.settings)
      and every trial in result.record.trials {
        grounds.justify(
          trial.outcome,
          History { series, context }.before(trial.at),
          horizon,
          trial.settings,
        )
      }
  }

  // It never asks for more history than some other combination of the options would need.
  claim if succeeds {
    every other: Settings {
      if options.offer(other, horizon, not context.is_empty()) {
        grounds.asks_no_more(result.outcome, horizon, other)
          and every trial in result.record.trials {
            grounds.asks_no_more(trial.outcome, horizon, other)
          }
      }
    }
  }

  // No forecast point is left out of the record, however it went.
  claim if succeeds {
    result.record.trials.size == min(options.backtests, max(series.size - 1, 0) / horizon)
      and every index, trial in result.record.trials {
        trial.at == series.size - (index + 1) * horizon
      }
  }

  // Every trial is judged fairly against the same two rivals, whichever cycle won it.
  claim if succeeds {
    options.has_longest_cycle(result.record.cycle) and every trial in result.record.trials {
      fairness.is_fair_trial(trial, series, result.record.cycle)
    }
  }

  plan = Plan.new(horizon, options, not context.is_empty())
  backtest.report(History.checked(series, context), plan)
}

// Forecasts the next `horizon` readings with the given settings, and runs no backtests.
pub fn forecast_with(
  series: [F64],
  horizon: Count,
  settings: Settings,
  context: [Channel] = [],
) -> Outcome fails InvalidInput {
  claim succeeds == history.is_valid(series, context)
  claim if succeeds { promises.are_kept(result, series, horizon, settings) }
  claim if succeeds {
    grounds.justify(result, History { series, context }, horizon, settings)
  }

  predict.outcome(History.checked(series, context), horizon, settings)
}

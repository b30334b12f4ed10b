// Laws that compare calls of the package's public functions.

import ./analogs { Channel, Count, Options }
import ./core/backtest
import ./core/history { History }
import ./core/plan { Plan }

// Cut the series and every channel off at a trial's forecast point, and ask for a forecast. It has
// just the settings and the outcome that the trial shows, so no later reading played a part in
// them.
pub proof fn no_trial_uses_hindsight(
  series: [F64],
  context: [Channel],
  horizon: Count,
  options: Options,
  at: Size,
  known_context: [Channel],
) {
  require at <= series.size and known_context.size == context.size
  require every i, channel in context {
    identical(known_context[i], Channel { ..channel, values: channel.values.first_items(at) })
  }

  claim if analogs.forecast(series, horizon, context, options) returns today {
    if analogs.forecast(series[..at], horizon, known_context, options) returns earlier {
      every trial in today.record.trials {
        if trial.at == at {
          identical(trial.settings, earlier.settings) and identical(trial.outcome, earlier.outcome)
        }
      }
    }
  }

  prove identical(History { series, context }.before(at), History {
    series: series[..at],
    context: known_context,
  })

  backtest.trials_match_earlier_reports(
    History { series, context },
    Plan.new(horizon, options, not context.is_empty()),
    at,
  )
}

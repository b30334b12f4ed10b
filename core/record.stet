// How the forecaster has done against simply repeating the last value, and the last cycle.

import ./draws { error_saved }
import ./fairness { shown_score }
import ./predict { Outcome }
import ./rivals { Rival, Score }
import ./settings { Count, Settings }

// The absolute errors of the forecast and of repeating the last value, each added up over the same
// observed readings.
pub data Errors { readings: Int, forecast: F64, last_value: F64 }

// The same for repeating the last cycle. Readings that it has no prediction for are left out.
pub data CycleErrors { readings: Int, forecast: F64, last_cycle: F64 }

// What the package would have said just before reading `at` arrived, and how that turned out.
// There are no errors if it declined.
pub data Trial {
  at: Int,
  settings: Settings,
  outcome: Outcome,
  errors: Errors?,
  cycle_errors: CycleErrors? = none,
  // Total errors that differ by no more than this are a draw, since rounding could explain it.
  margin: F64 = 0.0,
}

// Compares an outcome that was made just before reading `at` with both rivals.
pub fn judge(
  take outcome: Outcome,
  settings: Settings,
  series: [F64],
  at: Size,
  cycle: Count,
) -> Trial {
  Trial {
    at,
    settings,
    errors: rivals.score(outcome, series, at, rivals.last_value_cycle).map(score => {
      Errors { readings: score.readings, forecast: score.forecast, last_value: score.rival }
    }),
    cycle_errors: rivals.score(outcome, series, at, cycle).map(score => {
      CycleErrors { readings: score.readings, forecast: score.forecast, last_cycle: score.rival }
    }),
    margin: draws.margin_of(outcome, series, at),
    outcome,
  }
}

fn Trial.score(self, rival: Rival) -> Score? {
  claim identical(result, shown_score(self, rival))

  match rival {
    :last_value => {
      Errors { readings, forecast, last_value } = try @errors
      Score { readings, forecast, rival: last_value }
    }

    :last_cycle => {
      CycleErrors { readings, forecast, last_cycle } = try @cycle_errors
      Score { readings, forecast, rival: last_cycle }
    }
  }
}

// The trials are one horizon apart, latest first. In all of them, the second rival repeats `cycle`.
pub data Record { trials: List<Trial>, cycle: Count = 1 }

pub fn Record.answered(self) -> Int {
  claim result == @trials.count(trial => trial.outcome is not :declined(_))

  @trials.count(trial => trial.outcome is :forecast(_))
}

pub fn Record.declined(self) -> Int {
  claim result == @trials.count(trial => trial.outcome is :declined(_))

  @trials.size - @answered()
}

// In how many trials the forecast was better than the last value, by more than rounding.
pub fn Record.wins(self) -> Int {
  claim result == @trials.count(trial => is_win(trial, :last_value))

  @wins_against(:last_value)
}

// In how many trials it was worse, by more than rounding.
pub fn Record.losses(self) -> Int {
  claim result == @trials.count(trial => is_loss(trial, :last_value))

  @losses_against(:last_value)
}

// The forecasts' mean absolute error, or none if no forecast could be checked against a reading.
pub fn Record.mean_error(self) -> F64? {
  spec shown = @shown_scores(:last_value)

  claim is_mean(result, shown.sum(score => score.forecast), shown.sum(score => score.readings))

  per_reading(@scores(:last_value), score => score.forecast)
}

// The mean absolute error of repeating the last value, on the same readings.
pub fn Record.last_value_error(self) -> F64? {
  spec shown = @shown_scores(:last_value)

  claim is_mean(result, shown.sum(score => score.rival), shown.sum(score => score.readings))

  per_reading(@scores(:last_value), score => score.rival)
}

// The share of the last value's error that the forecasts avoided: 1 is perfect, and below 0 they
// did harm. It's none if there was no error to avoid.
pub fn Record.skill(self) -> F64? {
  claim is_skill(result, @mean_error(), @last_value_error())

  share_avoided(@mean_error(), @last_value_error())
}

// Like `wins`, but against repeating the last cycle.
pub fn Record.cycle_wins(self) -> Int {
  claim result == @trials.count(trial => is_win(trial, :last_cycle))

  @wins_against(:last_cycle)
}

// Like `losses`, but against repeating the last cycle.
pub fn Record.cycle_losses(self) -> Int {
  claim result == @trials.count(trial => is_loss(trial, :last_cycle))

  @losses_against(:last_cycle)
}

// The forecasts' mean absolute error on just the readings that the last cycle could predict, or
// none if there were no such readings.
pub fn Record.cycle_mean_error(self) -> F64? {
  spec shown = @shown_scores(:last_cycle)

  claim is_mean(result, shown.sum(score => score.forecast), shown.sum(score => score.readings))

  per_reading(@scores(:last_cycle), score => score.forecast)
}

// The mean absolute error of repeating the last cycle, on the same readings.
pub fn Record.last_cycle_error(self) -> F64? {
  spec shown = @shown_scores(:last_cycle)

  claim is_mean(result, shown.sum(score => score.rival), shown.sum(score => score.readings))

  per_reading(@scores(:last_cycle), score => score.rival)
}

// Like `skill`, but against repeating the last cycle.
pub fn Record.cycle_skill(self) -> F64? {
  claim is_skill(result, @cycle_mean_error(), @last_cycle_error())

  share_avoided(@cycle_mean_error(), @last_cycle_error())
}

fn Record.wins_against(self, rival: Rival) -> Int {
  @trials.count(trial => {
    trial.score(rival) is some(score) and error_saved(score, draw_within: trial.margin) > 0.0
  })
}

fn Record.losses_against(self, rival: Rival) -> Int {
  @trials.count(trial => {
    trial.score(rival) is some(score) and error_saved(score, draw_within: trial.margin) < 0.0
  })
}

fn Record.scores(self, rival: Rival) -> List<Score> {
  @trials.filter_map(trial => trial.score(rival))
}

fn per_reading(scores: [Score], error: fn(Score) -> F64) -> F64? {
  total = scores.sum(error)
  readings = scores.sum(score => score.readings)
  if readings == 0 { none } else { total / F64(readings) }
}

fn share_avoided(ours: F64?, theirs: F64?) -> F64? {
  baseline = try theirs
  if baseline == 0.0 { return none }
  1.0 - (try ours) / baseline
}

spec fn Record.shown_scores(self, rival: Rival) -> [Score] {
  @trials.filter_map(trial => shown_score(trial, rival))
}

spec fn is_win(trial: Trial, rival: Rival) -> Bool {
  score = shown_score(trial, rival) else return false
  lead = score.rival - score.forecast
  lead > 0.0 and not lead <= trial.margin
}

spec fn is_loss(trial: Trial, rival: Rival) -> Bool {
  score = shown_score(trial, rival) else return false
  lead = score.rival - score.forecast
  lead < 0.0 and not lead.abs() <= trial.margin
}

spec fn is_mean(mean: F64?, total: F64, readings: Int) -> Bool {
  if readings == 0 { return mean is none }
  Int.min_value() <= readings <= Int.max_value()
    and mean is some(value)
    and identical(value, total / F64(readings))
}

spec fn is_skill(skill: F64?, mean_error: F64?, rival_error: F64?) -> Bool {
  if mean_error is some(ours) and rival_error is some(theirs) and theirs != 0.0 {
    skill is some(share) and identical(share, 1.0 - ours / theirs)
  } else {
    skill is none
  }
}

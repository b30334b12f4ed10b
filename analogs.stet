// Forecasts a series from earlier stretches that resemble its recent history.
//
// Readings are evenly spaced, oldest first, and a NaN stands for one that's missing.

pub module

import ./core/blend
import ./core/history { History }
import ./core/predict
import ./core/search

// What a caller supplies.
pub type Channel = history.Channel
pub type Count = search.Count
pub type Distance = predict.Distance
pub type LeadUp = search.LeadUp
pub type Level = blend.Level
pub type Settings = predict.Settings
pub type Weight = history.Weight

// What comes back.
pub type Episode = blend.Episode
pub type Forecast = blend.Forecast
pub type InvalidInput = history.InvalidInput
pub type Outcome = predict.Outcome
pub type Refusal = search.Refusal

// Forecasts the next `horizon` readings with the given settings, and runs no backtests.
pub fn forecast_with(
  series: [F64],
  horizon: Count,
  settings: Settings,
  context: [Channel] = [],
) -> Outcome fails InvalidInput {
  predict.outcome(History.checked(series, context), horizon, settings)
}

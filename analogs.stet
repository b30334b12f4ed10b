// Forecasts a series from earlier stretches that resemble its recent history.

pub module

import ./core/history

pub type Channel = history.Channel
pub type InvalidInput = history.InvalidInput
pub type Weight = history.Weight

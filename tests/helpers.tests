// What the tests of the public functions share.

import analogs { Forecast, Outcome }

// Reads numbers that are separated by spaces, with _ for a missing reading.
pub fn parse_series(text: Str) -> List<F64> {
  text.words()
    .map(word => if word == "_" { F64.nan() } else { word.to_float() else panic("not a number") })
}

// The test fails here if the call declined.
pub fn forecast_in(outcome: Outcome) -> Forecast {
  :forecast(forecast) = outcome else panic("it declined")
  forecast
}

// Where each of the episodes continues.
pub fn places(forecast: Forecast) -> List<Int> {
  forecast.episodes.map(episode => episode.continues_at)
}

// 1,440 readings of 0, apart from 31 scattered ones of 100. None of those is in the last 48.
pub fn rare_bursts() -> List<F64> {
  List.filled_by(1440, at => if F64(at * at).sin() > 0.998 { 100.0 } else { 0.0 })
}

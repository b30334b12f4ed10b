// Short gaps that are bridged with a straight line.

import analogs { Channel, Episode, Outcome, Settings }

const fixed = Settings { lead_up: 4, max_episodes: 1 }

// Reads numbers that are separated by spaces, with _ for a missing reading.
fn readings(text: Str) -> List<F64> {
  text.words()
    .map(word => if word == "_" { F64.nan() } else { word.to_float() else panic("not a number") })
}

fn up_to(max_gap: Size, series: Str, context: [Channel] = []) -> Outcome {
  analogs.forecast_with(readings(series), 1, Settings { ..fixed, max_gap }, context)
}

// The forecast's one value, and its one episode.
fn answer(outcome: Outcome) -> (F64, Episode) {
  :forecast(forecast) = outcome else panic("it declined")
  (forecast.values[0], forecast.episodes[0])
}

// 0, 3, 6, 9 was followed by 5, and the present is just 20 higher.
fn exact_match(start: Int = 0) -> (F64, Episode) {
  (
    25.0,
    Episode {
      start,
      continues_at: start + 4,
      end: start + 5,
      distance: 0.0,
      weight: 1.0,
      shift: 20.0,
    },
  )
}

test "a bridged lead-up can match, but by default nothing is bridged" {
  series = "0 _ 6 9 5 20 23 26 29"
  expect analogs.forecast_with(readings(series), 1, fixed) == :declined(:no_complete_episode)
  expect answer(up_to(1, series)) == exact_match()
}

test "a longer gap stays missing" {
  series = "0 _ _ 9 5 20 23 26 29"
  expect up_to(1, series) == :declined(:no_complete_episode)
  expect answer(up_to(2, series)) == exact_match()
}

test "a gap at either end stays missing" {
  expect up_to(5, "_ 3 6 9 5 20 23 26 29") == :declined(:no_complete_episode)
  expect up_to(5, "0 3 6 9 5 20 23 _ _") == :declined(:recent_gaps(none))
}

test "bridged values count toward the recent lead-up" {
  series = "0 3 6 9 5 20 _ _ 29"
  expect up_to(1, series) == :declined(:recent_gaps(none))
  expect answer(up_to(2, series)) == exact_match()
}

test "bridged values count in the distance and the shift" {
  series = "0 4 6 9 5 20 _ 26 29"
  expect answer(analogs.forecast_with(readings(series), 1, fixed)) == exact_match()
  (value, episode) = answer(up_to(1, series))
  expect (value, episode.shift, episode.distance.round_to(4)) == (24.75, 19.75, 0.1291)
}

test "a gap's whole length counts, even if only part of it is in a lead-up" {
  series = "-6 _ _ _ 6 9 5 20 23 26 29"
  expect up_to(2, series) == :declined(:no_complete_episode)
  expect answer(up_to(3, series)) == exact_match(start: 2)
}

test "a channel is bridged from its own readings" {
  series = "0 3 6 9 5 20 23 26 29"
  wind = readings("1 _ 3 4 0 1 _ _ 4")
  context = [Channel { name: "wind", values: wind }]
  expect up_to(1, series, context) == :declined(:recent_gaps("wind"))
  expect answer(up_to(2, series, context)) == exact_match()
}

test "a flat series stays exactly flat" {
  (value, episode) = answer(up_to(2, "0.1 _ _ 0.1 0.1 0.1 0.1 0.1 0.1"))
  expect value == 0.1 and episode.distance == 0.0
}

test "a bridged value is never part of a continuation" {
  expect up_to(5, "0 3 6 9 _ 20 23 26 29") == :declined(:no_complete_episode)
}

test "a bridged value in the recent lead-up needs a counterpart in the episode" {
  series = "_ 3 6 9 17 _ 23 26 29"
  expect up_to(0, series) is :forecast(_)
  expect up_to(1, series) == :declined(:no_complete_episode)
}

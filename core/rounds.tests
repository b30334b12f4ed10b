import random
import ./history { Channel }
import ./settings { Options }

test "a round's shared work gives each choice the gain that it would get alone" (seed: u64) {
  var rng = random.new(seed)
  series = List.filled_by(60, _ => F64(rng.below(4)))
  wind = List.filled_by(60, _ => F64(rng.below(2)))
  history = History { series, context: [Channel { name: "wind", values: wind }] }
  plan = Plan.new(2, Options { lead_ups: [2, 3, 40], max_episodes: [2, 4, 1] }, true)

  gains = last_round(history, plan).gains
  for choice, settings in plan.choices {
    outcome = predict.outcome(history.before(58), 2, settings)
    margin = draws.margin_of(outcome, series, 58)
    expect gains[choice] == rivals.score(outcome, series, 58, 1).map(score => Gain(score, margin))
  }
}

test "a short history has fewer rounds" {
  size = each(0..5)
  series = List.filled(size, 1.0)
  plan = Plan.new(1, Options { lead_ups: [2, 4], max_episodes: [3], levels: [:mean] }, false)
  expect run_rounds(History { series, context: [] }, plan, 3).size == [0, 0, 1, 2, 3][size]
}

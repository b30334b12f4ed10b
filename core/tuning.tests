import random
import sim
import tasks
import ./history { Channel }

// Its two choices have lead-ups of 2 and 4.
fn two_choices() -> Plan {
  Plan.new(1, Options { lead_ups: [2, 4], max_episodes: [3], levels: [:mean] }, false)
}

fn winning_lead_up(gains: [(F64?, F64?)], margin: F64 = 0.0) -> Int {
  results = gains.map(((short, long)) => Round {
    gains: [short, long].map(gain => gain.map(saved => Gain { saved, margin })),
  })

  best(two_choices(), 200, results).lead_up
}

test "the largest total gain wins, and the first choice wins a tie" {
  expect winning_lead_up([(2.0, 1.0), (2.0, 4.0)]) == 4
  expect winning_lead_up([(2.0, 1.0), (2.0, 3.0)]) == 2
  expect winning_lead_up([]) == 2
}

test "totals tie if they differ by no more than all of their margins" {
  expect winning_lead_up([(1.0, 2.0), (2.0, 2.0)], margin: 0.25) == 2
  expect winning_lead_up([(1.0, 2.0), (2.0, 2.0)], margin: 0.24) == 4
}

test "a choice can't win by declining most of the time" {
  expect winning_lead_up([(none, -1.0)]) == 4
  expect winning_lead_up([(5.0, -1.0), (none, -1.0), (none, -1.0)]) == 4
  expect winning_lead_up([(5.0, -1.0), (none, -1.0)]) == 2
}

test "a longer lead-up wins where a short one is ambiguous" {
  // A rise may be followed by another or by a fall, depending on how many came before it.
  series = List.filled_by(200, at => F64(at % 4))
  plan = two_choices()
  expect best(plan, series.size, rounds(History { series, context: [] }, plan, 30)).lead_up == 4
}

test "a round's shared work gives each choice the gain that it would get alone" (seed: u64) {
  var rng = random.new(seed)
  series = List.filled_by(60, _ => F64(rng.below(4)))
  wind = List.filled_by(60, _ => F64(rng.below(2)))
  history = History { series, context: [Channel { name: "wind", values: wind }] }
  plan = Plan.new(2, Options { lead_ups: [2, 3, 40], max_episodes: [2, 4, 1] }, true)

  gains = last_round(history, plan).gains
  for choice, settings in plan.choices {
    outcome = predict.outcome(history.before(58), 2, settings)
    margin = rounding.margin_of(outcome, series, 58)
    expect gains[choice] == rivals.score(outcome, series, 58, 1).map(score => Gain(score, margin))
  }
}

test "choices are listed by lead-up, then by cycle, and then by context weight" {
  options = Options {
    lead_ups: [4, 2],
    max_episodes: [1],
    levels: [:mean],
    context_weights: [1.0, 0.0],
    cycles: [7, 3],
  }

  listed =
    Plan.new(1, options, true).choices.map(it => "{it.lead_up} {it.cycle} {it.context_weight}")
  expect listed == ["4 7 1", "4 7 0", "4 3 1", "4 3 0", "2 7 1", "2 7 0", "2 3 1", "2 3 0"]
}

test "a short history has fewer rounds" {
  size = each(0..5)
  series = List.filled(size, 1.0)
  expect rounds(History { series, context: [] }, two_choices(), 3).size == [0, 0, 1, 2, 3][size]
}

expect default_lead_ups(1) == [4, 8, 16, 32]
expect default_lead_ups(24) == [12, 24, 48, 96]
expect Plan.new(24, Options {}, true).choices.size == 72
expect Plan.new(24, Options {}, false).choices.size == 24

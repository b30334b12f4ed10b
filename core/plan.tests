test "choices are listed by lead-up, then by cycle, and then by context weight" {
  options = Options {
    lead_ups: [4, 2],
    max_episodes: [1],
    levels: [:mean],
    context_weights: [1.0, 0.0],
    cycles: [7, 3],
  }

  listed =
    Plan.new(1, options, true).choices.map(it => "{it.lead_up} {it.cycle} {it.context_weight}")
  expect listed == ["4 7 1", "4 7 0", "4 3 1", "4 3 0", "2 7 1", "2 7 0", "2 3 1", "2 3 0"]
}

expect default_lead_ups(1) == [4, 8, 16, 32]
expect default_lead_ups(24) == [12, 24, 48, 96]
expect Plan.new(24, Options {}, true).choices.size == 72
expect Plan.new(24, Options {}, false).choices.size == 24

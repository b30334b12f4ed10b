import ./history { History }
import ./rounds { run_rounds }
import ./settings { Options }

// Its two choices have lead-ups of 2 and 4.
fn two_choices() -> Plan {
  Plan.new(1, Options { lead_ups: [2, 4], max_episodes: [3], levels: [:mean] }, false)
}

fn winning_lead_up(gains: [(F64?, F64?)], margin: F64 = 0.0) -> Int {
  results = gains.map(((short, long)) => Round {
    gains: [short, long].map(gain => gain.map(saved => Gain { saved, margin })),
  })

  of(two_choices(), 200, results).lead_up
}

test "the largest total gain wins, and the first choice wins a tie" {
  expect winning_lead_up([(2.0, 1.0), (2.0, 4.0)]) == 4
  expect winning_lead_up([(2.0, 1.0), (2.0, 3.0)]) == 2
  expect winning_lead_up([]) == 2
}

test "totals tie if they differ by no more than all of their margins" {
  expect winning_lead_up([(1.0, 2.0), (2.0, 2.0)], margin: 0.25) == 2
  expect winning_lead_up([(1.0, 2.0), (2.0, 2.0)], margin: 0.24) == 4
}

test "a choice can't win by declining most of the time" {
  expect winning_lead_up([(none, -1.0)]) == 4
  expect winning_lead_up([(5.0, -1.0), (none, -1.0), (none, -1.0)]) == 4
  expect winning_lead_up([(5.0, -1.0), (none, -1.0)]) == 2
}

test "a longer lead-up wins where a short one is ambiguous" {
  // A rise may be followed by another or by a fall, depending on how many came before it.
  series = List.filled_by(200, at => F64(at % 4))
  plan = two_choices()
  expect of(plan, series.size, run_rounds(History { series, context: [] }, plan, 30)).lead_up == 4
}

import random
import ./history { Channel }
import ./settings { Level }

test "shared work gives each choice the outcome that it would get alone" (seed: u64) {
  var rng = random.new(seed)
  series = List.filled_by(60, _ => if rng.chance(0.05) { F64.nan() } else { F64(rng.below(4)) })
  wind = List.filled_by(60, _ => if rng.chance(0.1) { F64.nan() } else { F64(rng.below(2)) })
  history = History { series, context: [Channel { name: "wind", values: wind }] }

  // With so few values, neighbors are often alike in some settings and not in others.
  choices = List.filled_by(30, _ => Settings {
    lead_up: [2, 2, 3, 40][rng.below(4)],
    max_episodes: rng.between(1, 4),
    level: Level.all[rng.below(2)],
    context_weight: F64(rng.below(2)),
    max_distance: [0.2, 0.8][rng.below(2)],
    cycle: [1, 1, 3, 70][rng.below(4)],
    max_gap: [0, 0, 1, 2][rng.below(4)],
  })

  expect outcomes(history, 2, choices) == choices.map(settings => outcome(history, 2, settings))
}

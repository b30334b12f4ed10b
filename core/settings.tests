import sim
import tasks

test "options with nothing to try are refused" {
  sim.allow_panics(1)
  sizes = each([1, 1, 1, 1], [0, 1, 1, 1], [1, 0, 1, 1], [1, 1, 0, 1], [1, 1, 1, 0])
  is_accepted = tasks.isolated(() => {
    _ = Options {
      max_episodes: List.filled(sizes[0], Count(5)),
      levels: List.filled(sizes[1], Level.mean),
      context_weights: List.filled(sizes[2], Weight(1.0)),
      cycles: List.filled(sizes[3], Count(1)),
    }

    true
  }) catch _ {
    false
  }

  expect is_accepted == not sizes.has(0)
}

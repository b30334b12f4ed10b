// Compares the chosen settings and the record with plain_backtests.stet.

import analogs {
  Channel, Count, CycleErrors, Errors, LeadUp, Level, Options, Record, Report, Settings, Weight,
}
import random
import ./plain_backtests

const lead_ups: List<LeadUp> = [2, 3, 5, 8]
const cycles: List<Count> = [1, 2, 5, 10, 33, 100]
const max_episodes: List<Count> = [1, 2, 4]
const context_weights: List<Weight> = [0.0, 0.1, 1.0]

// A noisy cycle with a few gaps. It's in whole numbers, so that settings often tie.
fn noisy_sawtooth(edit rng: random.Rng, size: Int) -> List<F64> {
  List.filled_by(size, at => if rng.chance(0.04) {
    F64.nan()
  } else {
    F64(2 * (at % 5) + rng.below(3))
  })
}

// One to three of the items, in any order, and perhaps with repeats.
fn some_of<T: Copy>(edit rng: random.Rng, items: [T]) -> List<T> {
  List.filled_by(rng.between(1, 3), _ => items[rng.below(items.size)])
}

// One answered trial against either rival.
data Contest { readings: Int, ours: F64, theirs: F64, margin: F64 }

// What a record says of one rival.
data Figures { wins: Int, losses: Int, our_mean: F64?, their_mean: F64?, skill: F64? }

// The figures follow from the trials' errors, as README.md describes them.
fn check_figures(contests: [Contest], figures: Figures) {
  expect figures.wins == contests.count(it => it.theirs - it.ours > it.margin)
  expect figures.losses == contests.count(it => it.ours - it.theirs > it.margin)

  count = F64(contests.sum(it => it.readings))
  ours = contests.sum(it => it.ours)
  theirs = contests.sum(it => it.theirs)
  expect figures.our_mean == if count == 0.0 { none } else { ours / count }
  expect figures.their_mean == if count == 0.0 { none } else { theirs / count }
  match figures.skill {
    some(skill) => expect skill.is_near((theirs - ours) / theirs, 1e-9)
    none => expect theirs == 0.0
  }
}

fn check_record(record: Record) {
  var against_value = List<Contest>(), against_cycle = List<Contest>()
  for trial in record.trials {
    margin = trial.margin
    if trial.errors is some(Errors { readings, forecast, last_value }) {
      against_value.push(Contest { readings, ours: forecast, theirs: last_value, margin })
    }

    if trial.cycle_errors is some(CycleErrors { readings, forecast, last_cycle }) {
      against_cycle.push(Contest { readings, ours: forecast, theirs: last_cycle, margin })
    }
  }

  expect record.answered() == against_value.size and record.answered() == against_cycle.size
  expect record.declined() == record.trials.count(trial => trial.outcome is :declined(_))
  check_figures(against_value, Figures {
    wins: record.wins(),
    losses: record.losses(),
    our_mean: record.mean_error(),
    their_mean: record.last_value_error(),
    skill: record.skill(),
  })

  check_figures(against_cycle, Figures {
    wins: record.cycle_wins(),
    losses: record.cycle_losses(),
    our_mean: record.cycle_mean_error(),
    their_mean: record.last_cycle_error(),
    skill: record.cycle_skill(),
  })
}

fn checked_report(series: [F64], horizon: Int, context: [Channel], options: Options) -> Report {
  report = analogs.forecast(series, horizon, context, options)
  expect report == plain_backtests.report(series, horizon, context, options)
  check_record(report.record)
  report
}

// Checks a call in which every size and option is drawn, apart from the cycles and the longest gap.
fn check_drawn_call(edit rng: random.Rng, tried: [Count], max_gap: Size = 0) {
  size = rng.below(70)
  series = noisy_sawtooth(edit rng, size)
  values = List.filled_by(rng.below(3), _ => noisy_sawtooth(edit rng, size))
  context = values.map(channel => Channel { name: "weather", values: channel, weight: 0.5 })
  options = Options {
    lead_ups: some_of(edit rng, lead_ups),
    max_episodes: some_of(edit rng, max_episodes),
    levels: some_of(edit rng, Level.all),
    context_weights: some_of(edit rng, context_weights),
    max_distance: [0.2, 0.5, 2.0][rng.below(3)],
    backtests: rng.between(1, 5),
    cycles: tried,
    max_gap,
  }

  _ = checked_report(series, rng.between(1, 4), context, options)
}

test "any call gives the model's settings, outcome and record" (seed: u64) {
  var rng = random.new(seed)
  check_drawn_call(edit rng, [1])
}

test "any call with cycles gives the model's report" (seed: u64) {
  var rng = random.new(seed)
  tried = some_of(edit rng, cycles)
  check_drawn_call(edit rng, tried)
}

test "any call that bridges gaps gives the model's report" (seed: u64) {
  var rng = random.new(seed)
  tried = some_of(edit rng, cycles)
  check_drawn_call(edit rng, tried + [1], max_gap: each(1, 3))
}

test "a call with the default lists gives the model's report" {
  var rng = random.new(1)
  series = noisy_sawtooth(edit rng, 150)
  wind = noisy_sawtooth(edit rng, 150)
  context = List.filled(each(0, 1), Channel { name: "wind", values: wind })
  _ = checked_report(series, each(3, 9), context, Options { backtests: 3 })
}

test "every combination of the options wins on some series" {
  options = Options {
    lead_ups: [2, 4],
    max_episodes: [1, 3],
    context_weights: [0.0, 0.1],
    backtests: 2,
  }

  var winners = List<Settings>()
  for seed in 0..300 {
    var rng = random.new(seed)
    series = noisy_sawtooth(edit rng, 50)
    wind = noisy_sawtooth(edit rng, 50)
    report = analogs.forecast(series, 2, [Channel { name: "wind", values: wind }], options)
    winners.push_unique(report.settings)
  }

  expect winners.size == 16
}

expect Options {} == Options {
  lead_ups: [],
  max_episodes: [5, 3, 10],
  levels: [:mean, :last_reading],
  context_weights: [1.0, 0.1, 0.0],
  max_distance: 0.5,
  backtests: 30,
  cycles: [1],
  max_gap: 0,
}

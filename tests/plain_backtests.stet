// A slow, plain statement of how settings are chosen and how the record is kept. It makes every
// forecast afresh, by giving `analogs.forecast_with` just the readings that were known by then.

import analogs {
  Channel, Count, CycleErrors, Errors, LeadUp, Options, Outcome, Record, Report, Settings, Trial,
  Weight,
}
import ./plain { readings_needed }

// What `analogs.forecast` should return.
pub fn report(series: [F64], horizon: Int, context: [Channel], options: Options) -> Report {
  cycle = options.cycles.sorted()[options.cycles.size - 1]
  trials = points(series.size, horizon, options.backtests).map(at => {
    chosen = best_settings(series[..at], horizon, cut(context, at), options)
    trial(series, horizon, context, chosen, at, cycle)
  })

  settings = best_settings(series, horizon, context, options)
  outcome = analogs.forecast_with(series, horizon, settings, context)
  Report { outcome, settings, record: Record { trials, cycle } }
}

pub fn best_settings(
  series: [F64],
  horizon: Int,
  context: [Channel],
  options: Options,
) -> Settings {
  choices = usable(combinations(horizon, options, not context.is_empty()), series.size, horizon)
  answers = choices.map(settings => {
    points(series.size, horizon, options.backtests)
      .map(at => trial(series, horizon, context, settings, at, 1))
      .filter(past => past.errors is not none)
  })

  var running = List<(Settings, F64, F64)>()
  for index, own in answers {
    if answers.any(other => other.size > 2 * own.size) { continue }
    decided = own.filter(past => saved_in(past).abs() > past.margin)
    running.push((choices[index], decided.sum(saved_in), decided.sum(past => past.margin)))
  }

  for (settings, saved, margin) in running {
    if running.all(((_, more, its_margin)) => more - saved <= margin + its_margin) {
      return settings
    }
  }

  panic("no settings won")
}

fn saved_in(past: Trial) -> F64 {
  errors = past.errors else panic("a refusal has no errors")
  errors.last_value - errors.forecast
}

// Forecasts from the readings before `at`, and compares that with those that followed.
pub fn trial(
  series: [F64],
  horizon: Int,
  context: [Channel],
  settings: Settings,
  at: Int,
  rival_cycle: Count,
) -> Trial {
  outcome = analogs.forecast_with(series[..at], horizon, settings, cut(context, at))
  Trial {
    at,
    settings,
    outcome,
    errors: errors_of(outcome, series[..at], series[at..at + horizon]),
    cycle_errors: cycle_errors_of(outcome, series[..at], series[at..at + horizon], rival_cycle),
    margin: margin_of(outcome, series[..at + horizon], settings.lead_up, horizon),
  }
}

// The series ends with the readings that the outcome forecast.
fn margin_of(outcome: Outcome, series: [F64], lead_up: Int, horizon: Int) -> F64 {
  :forecast(forecast) = outcome else return 0.0
  var involved = series.last_items(lead_up + horizon).filter(reading => not reading.is_nan())
  for episode in forecast.episodes {
    readings = series[episode.start..episode.end].filter(reading => not reading.is_nan())
    if readings.min() != readings.max() { involved.extend(readings) }
  }

  largest = involved.map(reading => reading.abs()).max() else panic("no reading was involved")
  1e-13 * largest * F64(horizon)
}

fn errors_of(outcome: Outcome, known: [F64], followed: [F64]) -> Errors? {
  :forecast(forecast) = outcome else return none
  observed = known.filter(reading => not reading.is_nan())
  last_value = observed[observed.size - 1]
  steps = List.filled_by(followed.size, step => step).filter(step => not followed[step].is_nan())
  Errors {
    readings: steps.size,
    forecast: steps.sum(step => (followed[step] - forecast.values[step]).abs()),
    last_value: steps.sum(step => (followed[step] - last_value).abs()),
  }
}

fn cycle_errors_of(outcome: Outcome, known: [F64], followed: [F64], cycle: Count) -> CycleErrors? {
  :forecast(forecast) = outcome else return none
  compared = List
    .filled_by(followed.size, step => step)
    .filter(step => not followed[step].is_nan())
    .filter_map(step => second_rival(known, step, cycle).map(reading => (step, reading)))
  CycleErrors {
    readings: compared.size,
    forecast: compared.sum(((step, _)) => (followed[step] - forecast.values[step]).abs()),
    last_cycle: compared.sum(((step, reading)) => (followed[step] - reading).abs()),
  }
}

// The latest observed reading that lies before the forecast point, and a whole number of cycles
// before this step.
fn second_rival(known: [F64], step: Int, cycle: Count) -> F64? {
  for at, reading in reverse known {
    if not reading.is_nan() and (known.size + step - at) % cycle == 0 { return reading }
  }

  none
}

fn combinations(horizon: Int, options: Options, has_context: Bool) -> List<Settings> {
  usual: List<LeadUp> = [
    max(horizon / 2, 4),
    max(horizon, 8),
    max(2 * horizon, 16),
    max(4 * horizon, 32),
  ]
  lead_ups = if options.lead_ups.is_empty() { usual } else { options.lead_ups }
  weights: List<Weight> = if has_context { options.context_weights } else { [0.0] }
  Options { max_distance, max_gap, .. } = options
  lead_ups.flat_map(lead_up => options.cycles.flat_map(cycle => weights.flat_map(context_weight => {
    options.max_episodes.flat_map(max_episodes => options.levels.map(level => {
      Settings { lead_up, max_episodes, level, context_weight, max_distance, cycle, max_gap }
    }))
  })))
}

// Those that the history is long enough for, or else those that need least.
fn usable(choices: [Settings], size: Int, horizon: Int) -> List<Settings> {
  choices.filter(settings => {
    needed = readings_needed(settings, horizon)
    needed <= size or choices.all(other => readings_needed(other, horizon) >= needed)
  })
}

// The forecast points, latest first. Each has a reading before it, and a whole horizon after it.
fn points(size: Int, horizon: Int, limit: Int) -> List<Int> {
  var found = List<Int>(), at = size - horizon
  while at >= 1 and found.size < limit {
    found.push(at)
    at -= horizon
  }

  found
}

fn cut(context: [Channel], at: Int) -> List<Channel> {
  context.map(channel => Channel {
    name: channel.name,
    values: channel.values[..at],
    weight: channel.weight,
  })
}

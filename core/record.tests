import ./blend { Forecast }

fn record_of(results: [Errors?]) -> Record {
  forecast = Forecast { values: [], low: [], high: [], episodes: [] }
  trials = results.map(errors => Trial {
    at: 0,
    settings: Settings { lead_up: 2 },
    outcome: if errors is none { :declined(:no_complete_episode) } else { :forecast(forecast) },
    errors,
  })

  Record { trials }
}

test "a record counts wins, losses and refusals, and weighs every reading alike" {
  record = record_of([
    Errors { readings: 4, forecast: 1.0, last_value: 9.0 },
    Errors { readings: 2, forecast: 0.0, last_value: 5.0 },
    Errors { readings: 1, forecast: 2.0, last_value: 1.0 },
    Errors { readings: 1, forecast: 1.0, last_value: 1.0 },
    none,
  ])

  expect (record.answered(), record.declined(), record.wins(), record.losses()) == (4, 1, 2, 1)
  expect record.mean_error() == 0.5 and record.last_value_error() == 2.0
  expect record.skill() == 0.75
}

test "a record claims no skill without evidence" {
  expect record_of([]).mean_error() is none
  expect record_of([none]).skill() is none
  expect record_of([Errors { readings: 3, forecast: 0.0, last_value: 0.0 }]).skill() is none
}

test "the figures against the last cycle come from that comparison's own readings" {
  var record =
    record_of(List.filled(4, some(Errors { readings: 9, forecast: 9.0, last_value: 1.0 })) + [none])
  record.trials[0].cycle_errors = CycleErrors { readings: 5, forecast: 1.0, last_cycle: 9.0 }
  record.trials[1].cycle_errors = CycleErrors { readings: 2, forecast: 0.0, last_cycle: 5.0 }
  record.trials[2].cycle_errors = CycleErrors { readings: 1, forecast: 3.0, last_cycle: 2.0 }
  record.trials[3].cycle_errors = CycleErrors { readings: 0, forecast: 0.0, last_cycle: 0.0 }

  expect (record.cycle_wins(), record.cycle_losses()) == (2, 1)
  expect record.cycle_mean_error() == 0.5 and record.last_cycle_error() == 2.0
  expect record.cycle_skill() == 0.75
}

import ./blend { Forecast }

fn record_of(results: [Errors?]) -> Record {
  forecast = Forecast { values: [], low: [], high: [], episodes: [] }
  trials = results.map(errors => Trial {
    at: 0,
    settings: Settings { lead_up: 2 },
    outcome: if errors is none { :declined(:no_complete_episode) } else { :forecast(forecast) },
    errors,
  })

  Record { trials }
}

test "a record counts wins, losses and refusals, and weighs every reading alike" {
  record = record_of([
    Errors { readings: 4, forecast: 1.0, last_value: 9.0 },
    Errors { readings: 2, forecast: 0.0, last_value: 5.0 },
    Errors { readings: 1, forecast: 2.0, last_value: 1.0 },
    Errors { readings: 1, forecast: 1.0, last_value: 1.0 },
    none,
  ])

  expect (record.answered(), record.declined(), record.wins(), record.losses()) == (4, 1, 2, 1)
  expect record.mean_error() == 0.5 and record.last_value_error() == 2.0
  expect record.skill() == 0.75
}

test "a record claims no skill without evidence" {
  expect record_of([]).mean_error() is none
  expect record_of([none]).skill() is none
  expect record_of([Errors { readings: 3, forecast: 0.0, last_value: 0.0 }]).skill() is none
}

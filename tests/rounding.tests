// Rounding decides no tie, win or loss.

import analogs { Options, Record }

// Wins and losses against the last value, and then against the last cycle.
fn tally(record: Record) -> List<Int> {
  [record.wins(), record.losses(), record.cycle_wins(), record.cycle_losses()]
}

fn in_units(readings: [Int], unit: F64, level: F64 = 0.0) -> List<F64> {
  readings.map(reading => (level + F64(reading)) * unit)
}

const one_backtest = Options { lead_ups: [2], backtests: 1 }

test "a blend of 3, 4 and 5 draws with a last value of 4, and one of 3, 4 and 6 loses" {
  (peak, losses) = each((5, 0), (6, 1))
  readings = [4, 4, peak, 4, 4, 3, 4, 4, 4, 4, 4, 4]
  series = in_units(readings, each(1.0, 1e-250, 1e250), each(0.0, -4.0, 1e9))
  expect tally(analogs.forecast(series, 1, options: one_backtest).record) == [0, losses, 0, losses]
}

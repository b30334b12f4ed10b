test "the same shape at another level is at distance 0" {
  expect of_shapes([1e15, 1e15 + 2.0, 1e15, 5.0, 7.0], 2, [0, 1]) == [0.0, 4.0]
}

test "a flat stretch isn't taken for a rise, however far apart their levels are" {
  level = each(0.0, 1e20, -1e290)
  expect of_shapes([level, level, 5.0, 7.0], 2, [0]) == [1.0]
  expect of_shapes([5.0, 7.0, 1.0, 3.0, level, level], 2, [0]) == [1.0]
}

test "context at another level is far away" {
  distances = of_values([10.0, 11.0, 30.0, 31.0, 30.0, 31.0], 2, [0, 1, 2])
  unit = 19.0 / 4.0  // This channel is resting.
  expect distances[0].is_near((20.0 / unit).powi(2), 1e-9) and distances[2] == 0.0
}

test "a gap in the recent lead-up is skipped, and one that faces a reading rules a stretch out" {
  gap = F64.nan()
  distances = of_shapes([1.0, gap, 3.0, 4.0, 11.0, gap, 13.0], 3, [0, 1])
  expect distances[0] == 0.0 and distances[1].is_nan()
}

test "in a series that's usually flat, only a flat stretch matches a flat lead-up" {
  distances = of_shapes([9.0, 0.1, 0.1, 0.1, 0.7, 0.7, 0.7], 3, [0, 1])
  expect distances == [F64.infinity(), 0.0]
  expect of_shapes([5e-324, 0.0, 0.0, 0.0, 0.0, 0.0, 0.0], 3, [0, 1]) == [F64.infinity(), 0.0]
}

test "distances don't shrink when the readings are too small for a normal float" {
  readings = [0.0, 4.0, 9.0, 1.0, 2.0, 8.0]
  tiny = readings.map(reading => reading * 1e-312)
  for start in 0..3 {
    expect of_shapes(tiny, 2, [0, 1, 2])[start]
      .is_near(of_shapes(readings, 2, [0, 1, 2])[start], 1e-9)
    expect of_values(tiny, 2, [0, 1, 2])[start]
      .is_near(of_values(readings, 2, [0, 1, 2])[start], 1e-9)
  }
}

test "stretches in later batches are measured like those in the first" {
  series = List.filled_by(3 * batch_size, at => F64((at * at) % 7))
  distances = of_shapes(series, 5, List.filled_by(series.size - 10, start => Size(start)))
  for start in 7..distances.size { expect distances[start] == distances[start - 7] }
}

test "a few stretches are measured just as they are among many" {
  series = List.filled_by(200, at => if at % 49 == 0 { F64.nan() } else { F64(at * at).sin() })
  many = List.filled_by(190, start => Size(start))
  few: List<Size> = [3, 48, 95, 189]
  expect of_shapes(series, 5, few).map(square => square.bits())
    == few.map(start => of_shapes(series, 5, many)[start].bits())
  expect of_values(series, 5, few).map(square => square.bits())
    == few.map(start => of_values(series, 5, many)[start].bits())
}

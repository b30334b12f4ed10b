test "a missing reading is accepted" {
  series = [1.0, F64.nan(), -1e290]
  expect History.checked(series, []).series.map(is_present) == [true, false, true]
}

test "an infinite or enormous reading is refused, with its place" {
  bad = [1.0, each(F64.infinity(), -F64.infinity(), 1e291)]
  expect History.checked(bad, []) fails :out_of_range(none, 1)
  expect History.checked([1.0, 2.0], [Channel { name: "wind", values: bad }]) fails :out_of_range(
    "wind",
    1,
  )
}

test "a channel has to be as long as the series" {
  wind = List.filled(each(0, 1, 3), 1.0)
  expect History.checked([1.0, 2.0], [Channel { name: "wind", values: wind }]) fails :wrong_size(
    "wind",
    _,
    2,
  )
}

test "an earlier history cuts the series and every channel" {
  series = [1.0, 2.0, 3.0]
  wind = [4.0, 5.0, 6.0]
  context = [Channel { name: "wind", values: wind, weight: 2.0 }]
  history = History.checked(series, context)
  past = history.before(2)
  expect past.series == [1.0, 2.0]
  expect past.context[0].values == [4.0, 5.0] and past.context[0].weight == 2.0
}

expect "{InvalidInput.out_of_range(none, 7)}" == "reading 7 of the series is outside ±1e+290"

expect "{InvalidInput.out_of_range("wind", 7)}" == "reading 7 of channel wind is outside ±1e+290"

expect "{InvalidInput.wrong_size("wind", 3, 2)}"
  == "channel wind has 3 readings, but the series has 2"

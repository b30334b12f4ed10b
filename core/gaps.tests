import random

const gap = F64.nan()

// A NaN isn't equal to itself, so the results are compared as text.
fn shown(readings: [F64], max_gap: Size) -> Text {
  bridge(readings, max_gap).map(value => if value.is_nan() { "_" } else { "{value}" }).join(" ")
}

test "a gap is bridged whole or not at all" {
  readings = [0.0, gap, 6.0, gap, gap, -3.0, gap, gap, gap, 5.0]
  expect shown(readings, 0) == "0 _ 6 _ _ -3 _ _ _ 5"
  expect shown(readings, 1) == "0 3 6 _ _ -3 _ _ _ 5"
  expect shown(readings, 2) == "0 3 6 3 0 -3 _ _ _ 5"
  expect shown(readings, each(3, 1 << 56)) == "0 3 6 3 0 -3 -1 1 3 5"
}

test "a gap at either end stays missing" {
  expect shown([gap, 1.0, gap, 2.0, gap], 9) == "_ 1 1.5 2 _"
  expect shown([gap, gap], 9) == "_ _"
  expect shown([], 9) == ""
}

test "a flat line is exactly flat" {
  value = each(0.1, -1e290, 5e-324)
  length = each(1..12)
  expect bridge([value] + List.filled(length, gap) + [value], length).all(other => other == value)
}

test "whole numbers that lie on the line come out exactly" {
  length = each(1..60)
  line = bridge([0.0] + List.filled(length, gap) + [F64(length + 1)], length)
  expect line == List.filled_by(length + 2, at => F64(at))
}

// Any size of reading that a caller may give.
fn any_reading(edit rng: random.Rng) -> F64 {
  extremes = [0.0, 5e-324, -5e-324, 0.1, 1e290, -1e290]
  if rng.chance(0.3) { return extremes[rng.below(extremes.size)] }
  (2.0 * rng.float() - 1.0) * (10.0).powi(rng.between(-300, 289))
}

test "a line runs evenly from one reading to the other, and passes neither" (seed: u64) {
  var rng = random.new(seed)
  first = any_reading(edit rng)
  last = if rng.chance(0.3) { first.nextafter(0.0) } else { any_reading(edit rng) }
  length = rng.between(1, 300)
  line = bridge([first] + List.filled(length, gap) + [last], length)
  expect line.is_sorted() or line.reversed().is_sorted()

  rounding = 1e-14 * max(first.abs(), last.abs()) + F64.smallest_normal()
  for at, value in line {
    share = F64(at) / F64(length + 1)
    expect min(first, last) <= value <= max(first, last)
    expect (value - ((1.0 - share) * first + share * last)).abs() <= rounding
  }
}

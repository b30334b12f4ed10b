// The readings that are known at one moment. A NaN stands for a reading that's missing.

import ./settings { Weight }

// Beyond this, a sum of differences between readings could overflow.
const largest_reading = 1e290

// Something that was measured alongside the series, such as the temperature. It has one value for
// each reading of the series, and `weight` says how much it counts beside the other channels.
pub data Channel { name: Str, values: [F64], weight: Weight = 1.0 }

// In `out_of_range`, the channel is none if the reading is in the series itself.
pub type InvalidInput =
  | wrong_size(channel: Text, size: Int, expected: Int)
  | out_of_range(channel: Text?, at: Int)

pub InvalidInput is Shown {
  fn text(self) -> Text {
    match self {
      :wrong_size(channel, size, expected) =>
        "channel {channel} has {size} readings, but the series has {expected}"
      :out_of_range(channel, at) => {
        source = if channel is some(name) { "channel {name}" } else { "the series" }
        "reading {at} of {source} is outside ±{largest_reading}"
      }
    }
  }
}

pub data History { series: [F64], context: List<Channel> }

pub fn History.checked(series: [F64], context: [Channel]) -> History fails InvalidInput {
  claim if succeeds { identical(result, History { series, context }) }
  claim succeeds == is_valid(series, context)

  if series.find_where(is_out_of_range) is some(at) { fail :out_of_range(none, at) }
  for channel in context {
    if channel.values.size != series.size {
      fail :wrong_size(channel.name, channel.values.size, series.size)
    }

    if channel.values.find_where(is_out_of_range) is some(at) {
      fail :out_of_range(channel.name, at)
    }
  }

  History { series, context }
}

pub spec fn is_valid(series: [F64], context: [Channel]) -> Bool {
  are_in_range(series) and every channel in context {
    channel.values.size == series.size and are_in_range(channel.values)
  }
}

spec fn are_in_range(values: [F64]) -> Bool {
  every value in values { value.is_nan() or -1e290 <= value <= 1e290 }
}

// Returns what was known just before reading `at` arrived.
pub fn History.before(self, at: Size) -> History {
  claim never panics
  claim identical(result.series, @series.first_items(at))

  History {
    series: @series.first_items(at),
    context: @context.map(channel => Channel { ..channel, values: channel.values.first_items(at) }),
  }
}

// A bridged value is present too, though it wasn't observed.
pub fn is_present(value: F64) -> Bool { not value.is_nan() }

fn is_out_of_range(reading: F64) -> Bool { reading.abs() > largest_reading }

pub proof fn cutting_twice(history: History, first: Size, second: Size) {
  require second <= first

  claim identical(history.before(first).before(second), history.before(second))
}

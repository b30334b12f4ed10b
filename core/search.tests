import random
import ./history { History }

const gap = F64.nan()

// Searches with a lead-up of two readings and a horizon of two.
fn starts(series: [F64], context: [Channel] = [], context_weight: Weight = 1.0) -> List<Size> {
  search = Search.new(Views(History { series, context }, 0), 2, 2, 1)
  search.nearest(context_weight, 9, 0.5).map(candidate => candidate.start)
}

// A rise of 1 leads up to the present, and starts at 0 and 4 too.
const twice: List<F64> = [0.0, 1.0, 9.0, 5.0, 20.0, 21.0, 29.0, 25.0, 40.0, 41.0]

expect starts(twice) == [4, 0]

test "an episode with a gap anywhere in it isn't used" {
  var series = copy twice
  series[each(4..8)] = gap
  expect starts(series) == [0]
}

test "the present isn't its own precedent" {
  expect starts([0.0, 1.0, 2.0, 3.0, 4.0, 5.0]) == [0]
  expect starts([0.0, 1.0, 2.0, 3.0, 4.0]) fails :too_little_history(6)
}

test "each refusal says what's lacking" {
  expect starts([]) fails :too_little_history(6)
  expect starts([0.0, 1.0, 2.0, 3.0, 4.0, gap]) fails :recent_gaps(none)
  expect starts([0.0, 1.0, gap, 3.0, 4.0, 5.0]) fails :no_complete_episode
  expect starts([gap, 1.0, 2.0, 3.0, 4.0, 5.0]) fails :no_complete_episode
  expect starts([0.0, 1.0, 2.0, 3.0, 5.0, 4.0]) fails :nothing_close(nearest) and nearest == 2.0
}

test "context rules out an episode from other conditions, unless it has no weight" {
  holiday = [0.0, 0.0, 0.0, 0.0, 1.0, each(1.0, gap), 0.0, 0.0, 0.0, 0.0]
  channel = Channel { name: "holiday", values: holiday }
  expect starts(twice, [channel]) == [0]
  expect starts(twice, [channel], context_weight: 0.0) == [4, 0]
  expect starts(twice, [Channel { ..channel, weight: 0.0 }]) == [4, 0]
}

test "a channel that has gone quiet is named, unless it has no weight" {
  wind = List.filled(twice.size, gap)
  channel = Channel { name: "wind", values: wind }
  expect starts(twice, [channel]) fails :recent_gaps("wind")
  expect starts(twice, [channel], context_weight: 0.0) == [4, 0]
}

test "matching context doesn't make a strange shape look close" {
  calm = List.filled(6, 3.0)
  context = List.filled(50, Channel { name: "calm", values: calm })
  expect starts([0.0, 1.0, 2.0, 3.0, 5.0, 4.0], context) fails :nothing_close(_)
}

test "a refusal reads as a sentence, even at an infinite distance" {
  expect "{Refusal.too_little_history(9)}" == "at least 9 readings are needed"
  expect "{Refusal.no_complete_episode}" == "every past episode has readings missing"
  expect "{Refusal.recent_gaps(none)}" == "too many recent readings are missing"
  expect "{Refusal.recent_gaps("wind")}" == "too many recent readings of wind are missing"
  expect "{Refusal.nothing_close(0.56789)}".ends_with("at distance 0.568)")
  expect "{Refusal.nothing_close(F64.infinity())}".ends_with("at distance {F64.infinity()})")
}

test "a refusal doesn't name a distance that would have been close enough" {
  expect "{Refusal.nothing_close(0.5004)}".ends_with("at distance 0.501)")
  expect "{Refusal.nothing_close(0.0002)}".ends_with("at distance 0.001)")
}

test "the distance that a refusal names is enough to admit the nearest episode" (seed: u64) {
  var rng = random.new(seed)
  power = rng.between(-9, [1, 154][rng.below(2)])
  thousandths = F64(rng.between(1, 3000)) / 1000.0
  just_over = F64.from_bits(thousandths.bits() + 1)
  nearest = [rng.float() * (10.0).powi(power), thousandths, just_over][rng.below(3)]

  text = "{Refusal.nothing_close(nearest)}"
  named = try (try text.words().last()).trim_suffix(")").to_float()
  expect named >= nearest and named.is_near(nearest, 0.001 + 1e-12 * max(nearest, 1.0))
}

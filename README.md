# analogs
What happened the last few times things looked this way? This Stet package finds separate past episodes whose lead-ups resemble a series' latest readings, shifts them to today's level, and blends what followed. It chooses its settings by backtesting, shows the episodes that it relied on, and declines when nothing is close enough.

Add it with `stet add DIR local/analogs`, where DIR is this folder.

```stet
import local/analogs

fn main() {
  // Three weeks of hourly load, which is higher in working hours and grows each day.
  load = List.filled_by(21 * 24 + 7, hour => {
    F64(500 + hour / 24 + if 8 <= hour % 24 < 18 { 200 } else { 0 })
  })

  report = analogs.forecast(load, 3)
  match report.outcome {
    :declined(reason) => Console.print("No forecast: {reason}")
    :forecast(forecast) => {
      Console.print("Next: {forecast.values}, from {forecast.low} to {forecast.high}")
      Console.print("As at hours {forecast.episodes.map(episode => episode.continues_at)}")
    }
  }

  record = report.record
  Console.print("Against the last value: won {record.wins()}, lost {record.losses()}")
}
```

demo/main.stet is a fuller example, with a temperature channel, gaps and a refusal. Build it with `stet build demo/main.stet -o tmp/demo`.

## What goes in
`forecast(series, horizon, context, options)` takes evenly spaced `F64` readings, oldest first, with a NaN for each that's missing. The last two arguments are optional.

`context` is a list such as `[analogs.Channel { name: "temperature", values: degrees }]`. Each channel is as long as the series, and may have a `weight`. To use something that's known ahead, shift it, as in "tomorrow is a holiday".

The backtests try every combination of the lists in `analogs.Options`. Give one value to fix a setting.

| Option | Default | Meaning |
|-|-|-|
| `lead_ups` | ½, 1, 2 and 4 horizons, and at least 4, 8, 16 and 32 | How many readings are compared |
| `max_episodes` | `[5, 3, 10]` | The most episodes to blend |
| `levels` | `[:mean, :last_reading]` | What an episode is shifted to share with the present |
| `context_weights` | `[1.0, 0.1, 0.0]` | How much context counts. Leave out 0 to insist on it |
| `max_distance` | `0.5` | What's close enough. It's never tuned |
| `backtests` | `30` | How many earlier points are tried, one horizon apart |
| `cycles` | `[1]` | Episodes come from a whole number of these ago, in readings. See Cycles |
| `max_gap` | `0` | The longest gap to bridge, in readings. It's never tuned. See Gaps |

`forecast_with(series, horizon, settings, context)` skips the backtests and returns just the outcome. Use it to reuse `report.settings` as new readings arrive.

Both fail with `InvalidInput` if a channel has the wrong size, or a reading is infinite or beyond ±1e290, where sums could overflow.

## What comes back
`report.outcome` is one of these:
- `:forecast(forecast)` has `values`, `low` and `high` for each step, and `episodes`, nearest first. Each has its place (`start`, `continues_at`, `end`), `distance`, `weight` and `shift`. A reading is shifted by adding `shift` and then `shift_remainder`, which is what rounding left out. The range is that of the shifted episodes, and isn't a confidence interval.
- `:declined(reason)` is `:nothing_close(nearest)`, `:too_little_history(needed)`, `:recent_gaps(channel)` or `:no_complete_episode`.

`report.record` replays the whole method, including its choice of settings, at earlier points. It has those `trials`, and sums them up in `answered()`, `declined()`, `wins()`, `losses()`, `mean_error()`, `last_value_error()` and `skill()`. A skill of 1 is perfect, and below 0 you'd have done better to repeat the last value.

## Cycles
Friday night looks like Thursday night, but Saturday isn't like Friday. Give a cycle, such as 168 for a week of hours, to get episodes from the same hour of the week.

```stet
import local/analogs
import random

fn main() {
  // Eight weeks of noisy hourly load, from a Saturday to a Friday. It's higher in working hours.
  var rng = random.new(1)
  load = List.filled_by(8 * 168, hour => {
    is_working = hour / 24 % 7 >= 2 and 8 <= hour % 24 < 18
    500.0 + (if is_working { 200.0 } else { 0.0 }) + 10.0 * rng.normal()
  })

  report = analogs.forecast(load, 24, options: analogs.Options { cycles: [1, 24, 168] })
  if report.outcome is :forecast(forecast) {
    noon = forecast.values[12].round()
    Console.print("Saturday noon: {noon}, with a cycle of {report.settings.cycle}")
  }

  record = report.record
  Console.print("Against last week: won {record.cycle_wins()}, lost {record.cycle_losses()}")
}
```

An episode is *in step* if its continuation starts a whole number of cycles before the forecast point, and no others are considered. So a refusal speaks only of episodes in step. With a cycle of 1, they all are. The backtests choose among the cycles as they do the other settings, against the last value, so give just one to insist on it. Settings need a history of the lead-up, plus the smallest multiple of the cycle that's at least the lead-up plus the horizon.

**Cycles count readings, and not clock time.** So a change of clocks puts older episodes an hour out.

The record has a second rival, which repeats the last cycle. That's the longest in the options, whichever won, and `record.cycle` gives it. For each step, the rival predicts the latest observed reading that lies before the forecast point and a whole number of cycles before that step. A step counts on neither side if its reading is missing, or the rival has none. Each answered trial has `cycle_errors`, with the count of `readings` compared and the total errors of the `forecast` and the `last_cycle`. The record sums them up in `cycle_wins()`, `cycle_losses()`, `cycle_mean_error()`, `last_cycle_error()` and `cycle_skill()`. Compare `last_cycle_error()` with `cycle_mean_error()`, since `mean_error()` may cover more readings.

## Gaps
One dropped reading can cost the best match. Set `max_gap`, in the options or the settings, to join the dots across gaps of up to that many readings:

```stet
report = analogs.forecast(load, 24, options: analogs.Options { max_gap: 2 })
```

A gap is a whole run of missing readings, even where only part of it lies in a lead-up. It's bridged if it's no longer than `max_gap` and has an observed reading on each side, and its values are then evenly spaced on the straight line between those two. A longer gap stays missing, and so does one at either end of the series. Each channel is bridged in the same way, from its own readings.

**A line cuts off any peak within the gap, and gives an on-or-off channel values in between,** such as 0.5 for a holiday flag. So keep `max_gap` shorter than the events that you care about.

In matching, a bridged value is as good as any other. It counts in distances, usual deviations and shifts, and toward the more than half of the recent lead-up that has to be there. But it isn't an observed reading:
- An episode's continuation still has to be fully observed, so a call can still decline with `:no_complete_episode`.
- The record doesn't score a bridged value, and neither rival repeats one.
- A backtest doesn't bridge a gap that was still open at its forecast point.

## Distance
Two lead-ups' distance is the root mean square of their differences, once their means are removed. It's measured in standard deviations of the recent lead-up, or of a typical one if that's larger. So 0 is the same shape, and unrelated stretches are around 1.4 apart. Each channel then adds its weighted mean squared difference to the squared distance, in units of its own usual deviation and with no mean removed.

The default limit leaves room for noisy data. If your trials' episodes are usually much nearer than 0.5, lower `max_distance`, and odd days will be declined sooner.

## A channel's usual deviation
Take the distances of a channel's values from their median, which is the lower of two middle values. Bridged values count, and missing ones don't. Set aside the largest 1%, rounding that count up. The largest that's left is the *swing*. A channel is *resting* if its swing is above 0, and at least half of all the distances are at most a tenth of it, as with a holiday flag or a standby pump.

A resting channel's usual deviation is a quarter of its swing. So noise while it's off hardly counts, and on is far from off, which can mean a few more refusals. Any other channel's is 1.4826 times the median of those distances that are above 0.
- **A channel that's on for 1% of its readings or less isn't helped,** since those are all set aside.
- **Fill values in more than 1% of the readings can drown out the rest,** since they become the swing. Mark them as missing.

## Ties
Episodes are chosen nearest first. Among equally near ones, the package goes from the earliest on, and keeps each that overlaps neither a nearer chosen episode nor one already kept. Those kept take the remaining places latest first, and are listed so.

**Where many tie, those shown are only a sample.** After a quiet spell, hundreds of episodes may be equally near, and a rare event that followed a few of them may be missing from the range, or be in it by chance.

## Rounding
**Distances** have a margin of 1e-9. Of the episodes that are still free, all that are within that of the nearest are tied, and are shown and weighted with its distance. One that's up to 1e-9 beyond `max_distance` counts as being right at it.

**Errors.** Each trial has a `margin`, which is 1e-13 of the largest reading involved, for each step of the horizon. Those readings are its lead-up, what followed, and each of its episodes that isn't flat, and their signs are ignored. Total errors that differ by no more than the margin are neither a win nor a loss, against either rival. With readings of about a billion, that's 0.0001 a step.

Between settings, such a draw saves nothing. One beats another only if it saved more by over the margins of both, added up over the backtests that they didn't draw. The first listed that isn't beaten wins.

Neither rule depends on the units. These are their limits:
- A real difference that's within a margin counts as none, and rounding can still decide one that's right at its edge.
- Rounding can outgrow the margin for distances if readings are over about 100,000 times their usual deviation, unless they're exact, as whole numbers are. It can also do so at distances over about 1,000, or if a lead-up of thousands of readings begins with a spike.
- It can outgrow the margin for errors with more than several hundred episodes or steps, though it seldom does. It can outgrow either if all of the readings are within about 1e-300 of 0. Rounding in distances also reaches errors, through the weights, so the limits for distances apply to blends too.
- In a channel that isn't resting, a bridged or computed value that misses the median only by rounding counts as a distance above 0. That can move its usual deviation.

## Limits
- **A stuck meter or a fill value counts as observed.** A stretch that's stuck at 0, -9999 or 1e20 can pass as a precedent for a quiet present, and the jump when it recovered then swamps the forecast. Mark such readings as missing, with a NaN, before you call.
- **A forecast may go below zero,** even if the series can't. Episodes are moved to the present level by adding a constant, never by a ratio.

## Speed
Time grows with readings × lead-up × backtests, and the default lead-ups grow with the horizon. In bench/main.stet, a day ahead takes 0.04 s from a year of hourly readings, and 1.6 s from a year of five-minute ones. 24 steps from a million readings take 6 s. A context channel doubles these, each further cycle adds up to as much again, and asking for thousands of episodes takes a few times as long. Bridging gaps adds up to about a third.

With a long cycle, only the episodes in step are measured, so the horizon hardly matters. A million one-minute readings, with a channel and a weekly cycle alone, take about 3 s for 24 steps or for a day.

## What's proved
These hold for every call that returns, both in its outcome and in each trial of its record:
- **No hindsight.** A trial has the same settings and outcome that you'd get by cutting the series and its channels off at that point and calling `forecast` (proved.stet). The backtests that choose the settings don't see the readings that they forecast, either.
- **Sound episodes.** A forecast has at least one episode, and none is farther than `max_distance`. They're in step, by the cycle in the settings shown. They don't overlap each other or the recent lead-up, and each one's continuation is a whole horizon of observed readings (core/promises.stet).
- **Honest bridges.** In the series and in each channel, a gap is bridged if it's no longer than your `max_gap` and has a reading on each side. No part of any other gap is, and no observed reading is changed. Each bridged value lies between the readings on either side of its gap, or equals one of them (core/lines.stet). Distances and refusals use those values.
- **The nearest episodes.** Each distance is what core/formula.stet gives, counting every channel that has any weight, or is lower by no more than the margin. Episodes are chosen and listed as Ties says. One that's in step, complete and close enough is left out only if it overlaps a nearer one that was chosen, or an earlier one that ties and was kept, or if those ahead of it took every place (core/grounds.stet).
- **A reason for every refusal.** A call declines only if, with the settings that it reports, the history is too short, too many recent readings are missing, or no complete episode in step is close enough. It gives the first of those that applies, with the count of readings needed, the channel or the nearest distance. Other settings might have answered, but it asks for more history only if every combination of the options needs at least that much.
- **The range.** `low` and `high` are the lowest and highest of the episodes, once they're shifted as shown. Each value is their sum by the weights shown, moved into that range if it fell outside.
- **A fair record.** It has a trial at every forecast point, up to `backtests`, whether it declined or not. A trial's two errors are those of its forecast and of the last observed value, on the same observed readings. The record's counts, mean errors and skill follow from its trials, and a trial is a win or a loss just when its errors differ by more than its margin.
- **A fair second rival.** Its cycle is the longest in the options. It predicts as Cycles says, from just the readings before the forecast point. Its errors and the forecast's are added up over the same steps, which are all those that have both an observed reading and a prediction (core/rival.stet). The record's figures against it follow from the trials.
- **The best settings.** Every combination of the options is tried, and none saved more error against the last value than the winner did, beyond their margins. To compete, it has to fit the history, and to have answered at least half as many backtests as any other that fits. Those backtests keep the rules above on episodes, refusals and the range.
- **Invalid input.** A call fails only for the invalid input above, and always does for that.

The proofs take distances and errors as the package computes them. That leaves two gaps:
- **It isn't proved that "close" means alike.** Distances are divided by the usual deviations, which are only tested. So is the rule that a trace of noise in a resting channel moves a distance only by a trace.
- **It isn't proved that the margins cover rounding.** How wide they are is only tested, and so is the rule that changing units decides nothing.

Every call checks that its blend hasn't overflowed into a NaN, and would panic if it had. The limit on readings is there to prevent that.

These are only tested:
- Each episode's shift and weight, including the part that bridged values play in a shift.
- That bridged values are evenly spaced after rounding.
- That rounding changes a distance or a shift only slightly.
- That `:no_complete_episode` is given only when every episode in step lacks a reading that it needs.
- That ties don't favor the end of a likeness, and that tied episodes are shown at just the distance of the nearest.
- That if settings tie, those listed first in the options win.
- That no total of errors overflows.
- The wording of refusals and errors, and that time grows in proportion to the number of readings.
- That valid input causes no panic. A horizon or an option outside its type's range does panic, so check one from outside with `Count.of(n)` or the like.

The tests compare whole outcomes and reports with two plain models, tests/plain.stet and tests/plain_backtests.stet. Generated calls have up to three channels, and outcomes are compared on up to 5,000 readings, with lead-ups of up to 600. test/real_size.sh checks the forecast and the record's errors at each of the sizes under Speed, with and without a weekly cycle, and the choice of settings at the smallest. test/real_size_gaps.sh does the same with bridged gaps and no cycle. test/long_cycle.sh times long horizons with a weekly cycle. All of the data is synthetic.

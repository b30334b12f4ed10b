# analogs
What happened the last few times things looked this way? This Stet package answers that for a series of evenly spaced readings, such as the hourly load on a power line. It finds earlier stretches that resemble the latest readings, moves them to today's level, and blends what followed them into a forecast. It shows you the stretches that it relied on, and it declines to forecast when nothing in the past is close enough.

## Make a forecast
In your project, run `stet add DIR local/analogs`, where DIR is this folder. Then call `forecast` with your readings, oldest first, and a *horizon*, which is how many readings to forecast. Put `F64.nan()` in place of any reading that's missing.

```stet
import local/analogs

fn main() {
  // Three weeks of hourly load, up to 6 a.m. It's higher in working hours, and grows each day.
  load = List.filled_by(21 * 24 + 7, hour => {
    F64(500 + hour / 24 + if 8 <= hour % 24 < 18 { 200 } else { 0 })
  })

  report = analogs.forecast(load, 3)
  match report.outcome {
    :declined(reason) => Console.print("No forecast: {reason}")
    :forecast(forecast) => {
      Console.print("Next: {forecast.values}, from {forecast.low} to {forecast.high}")
      Console.print("As at hours {forecast.episodes.map(episode => episode.continues_at)}")
    }
  }

  record = report.record
  Console.print("Against the last value: won {record.wins()}, lost {record.losses()}")
}
```

It prints:

```text
Next: [521, 721, 721], from [521, 721, 721] to [521, 721, 721]
As at hours [487, 463, 439, 415, 391]
Against the last value: won 11, lost 0
```

The first line gives the next three hours, and the lowest and highest values that the earlier stretches suggest. The second gives the earlier hours at which things looked as they do now. The third says how often this method would lately have done better or worse than just repeating the last value.

demo/main.stet is a fuller example, with temperatures, missing readings and a refusal. Run it from this folder with `stet run demo/main.stet`.

## Read the report
Each earlier stretch is called an *episode*. It has a *lead-up*, which is compared with the latest readings, and a *continuation*, which is the horizon of readings that came next. The latest readings are the *recent lead-up*. An episode's *distance* says how unlike the two lead-ups are: 0 means the same shape, and unrelated ones are about 1.4 apart. By default, an episode is close enough at 0.5 or less.

**`report.outcome` is a forecast or a refusal.** A `:forecast(forecast)` has `values`, `low` and `high` for each step ahead. That range is the range of its episodes, and isn't a confidence interval.

The forecast's `episodes` are listed nearest first. Each has its place in the series (`start`, `continues_at` and `end`), its `distance`, and its `weight` in the blend. To move one of its readings to today's level, add its `shift` and then its `shift_remainder`, which is what rounding left out.

A `:declined(reason)` has one of these reasons, each of which prints as a sentence.

| Reason | Meaning |
|-|-|
| `:too_little_history(needed)` | The series has to have at least this many readings. |
| `:recent_gaps(channel)` | At least half of the recent lead-up is missing. The channel is none for the series itself (see Context). |
| `:no_complete_episode` | Every episode lacks a reading that it needs. |
| `:nothing_close(nearest)` | No episode is close enough, and the nearest is at this distance. |

**`report.settings` says how the forecast was made,** such as how long a lead-up it used. The package chooses them by *backtests*. A backtest goes back to an earlier *forecast point*, forecasts from just the readings before it, and compares that with what really followed.

**`report.record` says how far to trust the method.** Each of its `trials` replays the whole method at an earlier point, including the choice of settings. A trial is judged against a *rival*, which repeats the last value that was observed, and missing readings count for neither side. The record sums up its trials in `answered()`, `declined()`, `wins()`, `losses()`, `mean_error()`, `last_value_error()` and `skill()`. A skill of 1 is perfect, and below 0 you'd have done better to repeat the last value, so look at it before you rely on a forecast.

## Limits
These can affect any call.
- **A stuck meter or a fill value counts as observed.** A stretch that's stuck at 0, -9999 or 1e20 can pass as a precedent for a quiet present, and the jump when it recovered then swamps the forecast. Mark such readings as missing before you call.
- **Nothing tells you that the latest readings are missing,** so long as more than half of the recent lead-up is there. Check for yourself that the meter hasn't stopped.
- **A forecast may go below zero,** even if the series can't. Episodes are moved to the present level by adding a constant, never by a ratio.
- **After a wild past, opposite shapes can count as close.** Distances are relative to how much the series usually moves. Beside jumps of 100, a gentle fall passes for a gentle rise.
- **A series that mostly idles has its noise matched.** While it idles, that noise is the only shape there is to compare, so even slight noise can cause refusals.
- **One spike just before a backtest's point can decide the settings.** Errors are added up over the backtests, so that one can outweigh all of the others.

These come with two optional features, which Context and Gaps describe.
- **A useful channel that has gone silent can cause a refusal,** even if a context weight of 0 is on offer. A *channel* is something measured beside the series, such as the temperature. If it helped in the backtests, the winning settings still ask for it.
- **Bridging a recent gap can cost a forecast.** To *bridge* a gap is to fill its missing readings with a straight line. An episode then needs values in that place too, so one that has a longer gap there is ruled out.

## Options
The whole call is `forecast(series, horizon, context, options)`, and the last two arguments are optional. The backtests try every combination of the lists in `analogs.Options`, so give just one value to fix a setting.

| Option | Default | Meaning |
|-|-|-|
| `lead_ups` | ½, 1, 2 and 4 horizons, and at least 4, 8, 16 and 32 | This many readings are compared. |
| `max_episodes` | `[5, 3, 10]` | At most this many episodes are blended. |
| `levels` | `[:mean, :last_reading]` | An episode's lead-up is shifted to share this with the recent one. |
| `context_weights` | `[1.0, 0.1, 0.0]` | The channels count this much. See Context. |
| `max_distance` | `0.5` | No farther episode is used. It's never tuned. |
| `backtests` | `30` | This many earlier points are tried, one horizon apart. |
| `cycles` | `[1]` | Episodes come from a multiple of this many readings ago. See Cycles. |
| `max_gap` | `0` | Gaps of up to this many readings are bridged. It's never tuned. See Gaps. |

The default `max_distance` leaves room for noisy data. If your trials' episodes are usually much nearer than 0.5, lower it, and odd days will be declined sooner.

`forecast_with(series, horizon, settings, context)` skips the backtests and returns just the outcome. Use it to reuse `report.settings` as new readings arrive.

Both calls fail with `InvalidInput` if a channel isn't as long as the series, or a reading is infinite or beyond ±1e290, where sums could overflow. A horizon or an option outside its type's range causes a panic, so check one that comes from outside with `analogs.Count.of(n)` or the like.

### Context
`context` is a list of channels, such as `[analogs.Channel { name: "temperature", values: degrees }]`. An episode counts as farther away if a channel was different during its lead-up. Each channel has one value for each reading of the series, and may have a `weight` beside the other channels.

The backtests decide how much the context counts as a whole, so leave 0 out of `context_weights` to insist on it. To use something that's known ahead, move it earlier, as in "tomorrow is a holiday".

### Cycles
Friday night looks like Thursday night, but Saturday isn't like Friday. Give a cycle, such as 168 for a week of hours, to get episodes from the same hour of the week.

```stet
import local/analogs
import random

fn main() {
  // Eight weeks of noisy hourly load, from a Saturday to a Friday. It's higher in working hours.
  var rng = random.new(1)
  load = List.filled_by(8 * 168, hour => {
    is_working = hour / 24 % 7 >= 2 and 8 <= hour % 24 < 18
    500.0 + (if is_working { 200.0 } else { 0.0 }) + 10.0 * rng.normal()
  })

  report = analogs.forecast(load, 24, options: analogs.Options { cycles: [1, 24, 168] })
  if report.outcome is :forecast(forecast) {
    noon = forecast.values[12].round()
    Console.print("Saturday noon: {noon}, with a cycle of {report.settings.cycle}")
  }

  record = report.record
  Console.print("Against last week: won {record.cycle_wins()}, lost {record.cycle_losses()}")
}
```

It prints:

```text
Saturday noon: 499, with a cycle of 168
Against last week: won 28, lost 2
```

An episode is *in step* if its continuation starts a whole number of cycles before the forecast point, and no others are considered. So a refusal speaks only of episodes in step. With a cycle of 1, they all are. The backtests choose among the cycles as they do the other settings, against the last value, so give just one to insist on it. Settings need a history of the lead-up, plus the smallest multiple of the cycle that's at least the lead-up plus the horizon.

**Cycles count readings, and not clock time.** So a change of clocks puts older episodes an hour out.

The record has a second rival, which repeats the last cycle. That's the longest in the options, whichever won, and `record.cycle` gives it. For each step, the rival predicts the latest observed reading that lies before the forecast point and a whole number of cycles before that step. A step counts on neither side if its reading is missing, or the rival has none.

Each answered trial has `cycle_errors`, with the count of `readings` compared and the total errors of the `forecast` and the `last_cycle`. The record sums them up in `cycle_wins()`, `cycle_losses()`, `cycle_mean_error()`, `last_cycle_error()` and `cycle_skill()`. Compare `last_cycle_error()` with `cycle_mean_error()`, since `mean_error()` may cover more readings.

### Gaps
One dropped reading can cost the best match. Set `max_gap`, in the options or the settings, to bridge gaps of up to that many readings:

```stet
report = analogs.forecast(load, 24, options: analogs.Options { max_gap: 2 })
```

A gap is a whole run of missing readings, even where only part of it lies in a lead-up. It's bridged if it's no longer than `max_gap` and has an observed reading on each side, and its values are then evenly spaced on the straight line between those two. A longer gap stays missing, and so does one at either end of the series. Each channel is bridged in the same way, from its own readings.

**A line cuts off any peak within the gap, and gives an on-or-off channel values in between,** such as 0.5 for a holiday flag. So keep `max_gap` shorter than the events that you care about.

When lead-ups are compared, a bridged value is as good as any other. It counts in distances and shifts, and toward the more than half of the recent lead-up that has to be there. But it isn't an observed reading:
- An episode's continuation still has to be fully observed, so a call can still decline with `:no_complete_episode`.
- The record doesn't score a bridged value, and neither rival repeats one.
- A backtest doesn't bridge a gap that was still open at its forecast point.

## Speed
Time grows with readings × lead-up × backtests, and the default lead-ups grow with the horizon. In bench/main.stet, a day ahead takes 0.04 s from a year of hourly readings, and 1.6 s from a year of five-minute ones. From a million readings, 24 steps take 6 s. A context channel doubles these, each further cycle adds up to as much again, and asking for thousands of episodes takes a few times as long. Bridging gaps adds up to about a third.

With a long cycle, only the episodes in step are measured, so the horizon hardly matters. A million one-minute readings, with a channel and a weekly cycle alone, take about 3 s for 24 steps or for a day.

## What's proved
The compiler proves that a call fails for just the invalid input described above. It also proves these of every call that returns, both in its outcome and in each trial of its record.
- **No backtest uses hindsight.** A trial has the same settings and outcome that you'd get by cutting the series and its channels off at that point and calling `forecast` (proved.stet). The backtests that choose the settings don't see the readings that they forecast, either.
- **The episodes are separate, observed and close enough.** A forecast has at least one, and none is farther than `max_distance`. They don't overlap each other or the recent lead-up. Each continuation is a whole horizon of observed readings, and starts a whole number of cycles before the forecast point (core/promises.stet).
- **The episodes are the nearest.** A usable episode is left out only if it overlaps a nearer one that was chosen, or an earlier one that's equally near and was kept, or if those ahead of it took every place (core/grounds.stet). Distances follow the formula in core/formula.stet, and those that differ only slightly count as equal. Ties, below, gives the exact order.
- **You can rebuild a forecast from its episodes.** `low` and `high` are the lowest and highest of the episodes, once they're shifted as shown. Each value is their sum by the weights shown, moved into that range if it fell outside.
- **Every refusal has a true reason.** A call declines only if, with the settings that it reports, the history is too short, too many recent readings are missing, or no usable episode is close enough. It gives the first of those that applies, with the count of readings needed, the channel or the nearest distance. Other settings might have answered, but it asks for more history only if every combination of the options needs at least that much.
- **Just the gaps that you allow are bridged.** In the series and in each channel, a gap is bridged if it's no longer than `max_gap` and has a reading on each side. No part of any other gap is, and no observed reading is changed. Each bridged value lies between the readings on either side of its gap, or equals one of them (core/lines.stet). Distances and refusals use those values.
- **The record hides nothing.** It has a trial at every forecast point, up to `backtests`, whether it declined or not. Its counts, mean errors and skills follow from those trials. A trial is a win or a loss just when the two sides' errors differ by more than the allowance for rounding that it shows, in `margin`.
- **Both rivals are judged fairly.** One repeats the last observed value, and the other repeats the longest cycle in the options. Each uses just the readings before the forecast point. A rival's errors and the forecast's are added up over the same steps, which are all those that have both an observed reading and a prediction from that rival (core/fairness.stet).
- **The best settings win.** Every combination of the options is tried. To compete, one has to fit the history, and to have answered at least half as many backtests as any other that fits. None of those saved more error against the last value than the winner did, beyond the allowance for rounding. These backtests keep the rules above on episodes, forecasts and refusals.

One rule is checked on every call instead. A call would panic if its blend overflowed into a NaN, and the limit on readings is there to prevent that.

## What's only tested
The proofs take distances and errors as the package computes them, which leaves out two large things.
- **It isn't proved that "close" means alike.** A distance depends on an estimate of how much the series or a channel usually moves, and that estimate is only tested. So is the rule that slight noise in a channel that's mostly off moves a distance only slightly.
- **It isn't proved that the allowances for rounding are the right size.** Their size is only tested, and so is the rule that changing units decides nothing.

These smaller things are only tested too.
- Each episode has the right shift and weight, even where a shift depends on bridged values.
- Bridged values are evenly spaced after rounding.
- Rounding changes a distance or a shift only slightly.
- `:no_complete_episode` is given only when every episode that the cycle allows lacks a reading that it needs.
- Among equally near episodes, none is favored because the likeness ends right after it, and all are shown at just the distance of the nearest.
- If settings tie, those listed first in the options win.
- No total of errors overflows, and valid input causes no panic.
- Refusals and errors are worded correctly.
- Time grows in proportion to the number of readings.

The tests compare whole outcomes and reports with two slow, plain versions of the package, tests/plain.stet and tests/plain_backtests.stet. Generated calls have up to three channels, and outcomes are compared on up to 5,000 readings, with lead-ups of up to 600. test/real_size.sh checks the forecast and the record's errors at each of the sizes under Speed, with and without a weekly cycle, and the choice of settings at the smallest. test/real_size_gaps.sh does the same with bridged gaps and no cycle. test/long_cycle.sh times long horizons with a weekly cycle. test/readme.sh checks what the two programs on this page print. All of the data is synthetic.

## The fine points
You don't need these to make a forecast, but they can explain a surprising one. NOTES.md has a few more rules.

### Distance
To find the distance between two lead-ups, the package removes their means, and takes the root mean square of their differences. It divides that by the series' *usual deviation*, which is the standard deviation of the recent lead-up, or of a typical one if that's larger. Each channel then adds its weighted mean squared difference to the squared distance, in units of its own usual deviation and with no mean removed. Usual deviations come from the whole history, whatever the cycle, and bridged values count in them.

### A channel's usual deviation
A value's *deviation* is how far it lies from the channel's median, which is the lower of two middle values. Missing values don't count. Set aside the largest 1% of the deviations, rounding that count up. The largest that's left is the *swing*. A channel is *resting* if its swing is above 0, and at least half of all the deviations are at most a tenth of it, as with a holiday flag or a standby pump.

A resting channel's usual deviation is a quarter of its swing. So noise while it's off hardly counts, and on is far from off, which can mean a few more refusals. Any other channel's is 1.4826 times the median of those deviations that are above 0.
- **A channel that's on for 1% of its readings or less isn't helped,** since those are all set aside.
- **Fill values in more than 1% of the readings can drown out the rest,** since they become the swing. Mark them as missing.

### Ties
Episodes are chosen nearest first. Among equally near ones, the package goes from the earliest on, and keeps each that overlaps neither a nearer chosen episode nor one already kept. Those kept take the remaining places latest first, and are listed so.

**Where many tie, those shown are only a sample.** After a quiet spell, hundreds of episodes may be equally near, and a rare event that followed a few of them may be missing from the range, or be in it by chance.

### Rounding
Rounding can make equal figures differ slightly, so the package ignores a difference that's within a small *margin*.

**Distances have a margin of 1e-9.** Of the episodes that are still free, all that are within that of the nearest are tied, and are shown and weighted with its distance. One that's up to 1e-9 beyond `max_distance` counts as being right at it.

**Each trial has its own `margin` for errors.** It's 1e-13 of the largest reading involved, for each step of the horizon. Those readings are its lead-up, what followed, and each of its episodes that isn't flat, and their signs are ignored. Total errors that differ by no more than the margin are neither a win nor a loss, against either rival. With readings of about a billion, that's 0.0001 a step.

Between settings, such a draw saves nothing. One beats another only if it saved more by over the margins of both, added up over the backtests that they didn't draw. The first listed that isn't beaten wins.

Neither rule depends on the units. These are their limits:
- A real difference that's within a margin counts as none, and rounding can still decide one that's right at its edge.
- Rounding can outgrow the margin for distances if readings are over about 100,000 times their usual deviation, unless they're exact, as whole numbers are. It can also do so at distances over about 1,000, or if a lead-up of thousands of readings begins with a spike.
- It can outgrow the margin for errors with more than several hundred episodes or steps, though it seldom does. It can outgrow either if all of the readings are within about 1e-300 of 0. Rounding in distances also reaches errors, through the weights, so the limits for distances apply to blends too.
- In a channel that isn't resting, a bridged or computed value that misses the median only by rounding counts as a deviation above 0. That can move its usual deviation.

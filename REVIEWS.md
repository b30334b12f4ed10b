# Reviews
Each describes the commit that it names. Bugs 1 to 5 have since been fixed, and the rule for resting channels settled the question on holidays. The owner chose to keep the answers that the other questions describe.

## 2027-01-08, of baf19f1
Three bugs were found. Positions count from 0, and _ is a missing reading. Options and settings that aren't given have their defaults.

### What I tried
All of it went through the public calls, from a separate program.
- 112,000 calls with fixed settings and 6,300 whole reports, against a model in exact fractions. They covered gaps, bridging, cycles, channels, whole numbers with many ties, and readings from 1e-308 to 1e290. The differences that I looked into were all rounding at a tie or at the limit (bug 2).
- Fifteen shapes of 200,000 readings, such as flat, sorted, on-or-off and all missing. Each was timed alone, with a channel, with a cycle and with bridging, and none took over 2 s.
- Empty series, invalid input, weights of 1e308, and 2^56 for the horizon and each count. Nothing panicked.
- Channels like a real sensor's, a million one-minute readings, and the limits that README.md and NOTES.md name.

### Bugs, worst first
**1. A trace of noise in a channel that's mostly off turns a good forecast into a refusal.**
- Input: `forecast` with horizon 24, on 1,440 hourly readings. Reading i is on day `i / 24`, and the busy days are 3, 4, 11, 17, 19, 26, 27, 33, 38, 41, 48, 49, 54 and 60. The series is `500 + 50 sin(2πi / 24) + 3 sin(i²)`, plus 200 on a busy day when `8 <= i % 24 < 18`. One channel is `100 + cos(i²)` on the day before a busy one, and otherwise idles at `0.01 * (i % 3)`.
- Right answer: about 700 at noon (step 12). Thirteen earlier days led to a busy one, with a channel that's within 2 of today's, on a swing of 100. If the channel idles at exactly 0, the package does forecast 699.4, and answers all 30 trials with a mean error of 2.1. Moving the idle readings by at most 0.02 doesn't make those days any less alike.
- It did: declined, with "nothing in the past is close enough (the nearest is at distance 22.472)". Five trials were declined too, and the rest had a mean error of 9.1.
- It can also happen without a refusal. On 89 days of similar load, with 30% of them busy at random, idle noise of 0.01 made the backtests give context a weight of 0, and the mean error went from 2.6 to 44.2.

**2. With small whole numbers and no gaps, ties go the wrong way, and an episode right at the limit is refused.** NOTES.md lets rounding decide only between lead-ups on the same bridged line. With lead-up 4, the forecast or the refusal was wrong for 55 of 100,000 short series of single digits.

| Input | Right answer | It did |
|-|-|-|
| `forecast_with` on 1, 3, 3, 5, 5, 0, 1, 2, 3, 5, 6, with horizon 1 and lead-up 4 | 0. The episodes that continue at 4 and 5 are both at distance √0.2, and "the later wins a tie" | Forecast 6, from the earlier. With every reading times 10, it forecasts 0 |
| The same call on 3, 0, 3, 3, 9, 5, 1, 5, 7 | 11.25. The one episode is at distance √((19/16) / (19/4)), which is exactly the limit of 0.5 | Declined: "the nearest is at distance 0.501". With every reading times 10, it forecasts 112.5 |
| `forecast` on 8, 7, 1, 0, 2, 6, 0, 4, 4, 3, 3, 3, with horizon 2, `lead_ups: [3]`, `max_episodes: [1]` and `backtests: 1` | 8, 2, by `:mean`. Both levels err by exactly 6 in the backtest, and a tie goes to the one that's listed first | Chose `:last_reading`, and forecast 7, 1 |

**3. A weekly cycle on one-minute readings takes nearly two minutes, to choose among fewer than 100 episodes.**
- Input: `forecast` with horizon 1,440 and `cycles: [10080]`, on a million readings of `10 sin(2πi / 1440)` plus normal noise, with one channel of the same kind.
- Right answer: a report in seconds. At most 99 episodes are in step, and README.md says that "no others are considered". The same call with horizon 24 takes 5 s.
- It did: took 105 s, in a program from `stet build`. A week ahead from 525,600 readings, with no channel, took 66 s. README.md's rule under Speed does predict such times, so this breaks no promise.

### For the owner to decide
These follow the written rules, but could hurt a user. The short series use `forecast_with` and horizon 1.
- **Should bridging ever cost a forecast?** With lead-up 4, the series _, 3, 6, 9, 5, _, 23, 26, 29 gives 25, at distance 0. With `max_gap: 1`, there's no complete episode. NOTES.md has the rule, but README.md doesn't warn of it.
- **Should a wild past make opposite shapes close?** Take 0, 100 repeated 20 times, and then 9, 6, 3, 0, -3, 20, 23, 26, 29, with lead-up 4. The steady fall matches the steady rise at distance 0.13, and the forecast is 17, with a range of no width.
- **Should the caller be told that the latest readings are missing?** With lead-up 8, the series 0, 1, 2, 3, 4, 5, 6, 7, 8, 20, 21, 22, 23, 24, _, _, _ gives 28, at distance 0. Nothing shows that the meter has stopped.

The owner has already chosen to keep these three, which still happen:
- A stuck meter is a precedent. With lead-up 4, the series 0, 0, 0, 0, 500, 503, 499, 505, 498, 502, 500, 500, 500, 500 gives 1,000.
- A forecast can go below zero. With lead-up 4, the series 19, 16, 13, 10, 2, 9, 6, 3, 0 gives -8.
- If a useful channel has been silent for two days, a day-ahead call declines, though the options include a context weight of 0.

## 2027-01-08, a second review, of 2bbab0c
Two more bugs were found. The code hasn't changed, so bugs 1 to 3 are still open, and the numbers carry on from them. Bug 4 is the worst of the five, since it gives a wrong forecast that looks certain.

### What I tried
The first review checked that the code follows its rules. This one asked whether the rules give sensible answers where the truth is known. The calls came from a separate project, which added the package as README.md says.
- Random bursts, on-or-off machines, stepped prices, slow walks in whole numbers, holiday flags and lone spikes.
- 1,500 reports with gaps, outages, cycles and two channels, each made again with one change. Scaling by 1,024, swapping the channels, adding one of no weight and repeating an option changed no forecast. Negating the series differed only by rounding, which twice decided between settings (bug 2). Each forecast could be rebuilt from its episodes, and `forecast_with` gave the same outcome from the reported settings.
- Times for 30 channels, 168 cycles, 8,760 backtests, a limit of 5,000 episodes, half of the readings missing, and a channel that decays to 1e-323. On a year of readings, none took over 7 s, and nothing panicked.
- README.md's two programs and the demo, which all work.

### Bugs, worst first
**4. After a quiet spell, a rare burst is forecast for the very next reading, and every episode may agree.**
- Input: `forecast` with horizon 24, on 1,440 readings. Reading i is 100 if `sin(i²) > 0.998`, and otherwise 0, as with rain or a standby pump. That's 31 scattered bursts, and none is in the last 48 readings.
- Right answer: a first step near 0, with 0 in its range. With the reported lead-up of 48, there are 312 possible episodes at distance 0, and in 299 of them the next reading is 0.
- It did: forecast 100 for the first step, with a range of 100 to 100. All ten episodes shown are among the 13 that go straight into a burst. The record is poor, at 3 wins and 16 losses, but `forecast_with` would show no record.
- It isn't luck. I made 1,000 series of 2,000 readings, each reading being 100 with an independent chance of 2%, so every step should average 2. In the 834 forecasts, the first step averaged 25.4, and was 50 or more in 196. Each later step averaged between 1.4 and 2.7.
- Steps suffer too. Take 48 readings of 0 and then 48 of 100, repeat that 20 times, and add five of 0. With horizon 1, `forecast` gives -33.3, though five equal readings after a switch were always followed by a sixth.
- This keeps NOTES.md's rule that "the later wins a tie". But it misleads the operator about what happened when things looked this way, which is what SPEC.md is for. Note that case 1 of the ticket on cycles expects the latest of several tied episodes.

**5. The record counts a draw as a loss or a win.** This isn't bug 2, since the episodes and the settings are right, and README.md's warning on rounding names only those.
- Input: `forecast` on 4, 4, 5, 4, 4, 3, 4, 4, 4, 4, 4, 4, with horizon 1, `lead_ups: [2]` and `backtests: 1`.
- Right answer: no win and no loss. The trial blends 3, 4 and 5 with equal weights, which makes 4. The last value is 4, and so is the reading that followed.
- It did: forecast 3.9999999999999996, and gave 1 for both `losses()` and `cycle_losses()`.
- It's common with whole numbers. I made 300 walks of 2,000 readings from 200, which go up or down by 1 at a quarter of their steps. With horizon 1, the records of 153 counted an exact draw, as 344 losses and 45 wins in all. One did so in 10 of its 30 trials.

### For the owner to decide
These follow the written rules, but could hurt a user. Each uses `forecast` and horizon 24. The *weekly load* is hourly, from a Monday: `500 + 50 sin(2πi / 24) + 10 sin(i²)`, plus 200 on a working day when `8 <= i % 24 < 18`.
- **Should ordinary days pass as precedents for a flagged holiday?** Take 84 days of weekly load, with holidays on days 15, 45 and 84, and a channel that's 1 on the day before each and otherwise 0, as README.md suggests. Noon is forecast at 699, with a range of 691 to 710, where a holiday's is about 500. The context weight is 1, but all ten episodes are working Mondays. With 85 days, and holidays on the Tuesdays 15, 43 and 85, the two past holidays are nearest, but eight working days pull noon to 619. With `context_weights: [10.0]`, the first declines and the second gives 495. README.md doesn't say that a flag needs more weight.
- **Should one backtest outvote the other 29?** On 89 days of weekly load, with `cycles: [1, 24, 168]`, 168 wins, and Saturday noon is 503. Now add 2,000 to readings 245 and 1,895. Cycle 1 wins, and Saturday noon is 697, with a range of 688 to 709. The later spike is ten days old, but it's the last value in one backtest. Move it to 1,896, and noon is 502.
- **Should an idle series have its noise matched?** This is like bug 1, but needs no channel. Take 17,376 readings of `100 + sin(i²)` when `96 <= i % 288 < 192`, and otherwise 0, with `cycles: [288]`. The daily start is forecast, at 99.9, and 6 trials are declined. If it idles at `0.01 sin(i²)`, the call declines, with the nearest at 0.73, and so do 19 trials.

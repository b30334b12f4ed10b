# Reviews

## 2027-01-08, of baf19f1
Three bugs were found. Positions count from 0, and _ is a missing reading. Options and settings that aren't given have their defaults.

### What I tried
All of it went through the public calls, from a separate program.
- 112,000 calls with fixed settings and 6,300 whole reports, against a model in exact fractions. They covered gaps, bridging, cycles, channels, whole numbers with many ties, and readings from 1e-308 to 1e290. The differences that I looked into were all rounding at a tie or at the limit (bug 2).
- Fifteen shapes of 200,000 readings, such as flat, sorted, on-or-off and all missing. Each was timed alone, with a channel, with a cycle and with bridging, and none took over 2 s.
- Empty series, invalid input, weights of 1e308, and 2^56 for the horizon and each count. Nothing panicked.
- Channels like a real sensor's, a million one-minute readings, and the limits that README.md and NOTES.md name.

### Bugs, worst first
**1. A trace of noise in a channel that's mostly off turns a good forecast into a refusal.**
- Input: `forecast` with horizon 24, on 1,440 hourly readings. Reading i is on day `i / 24`, and the busy days are 3, 4, 11, 17, 19, 26, 27, 33, 38, 41, 48, 49, 54 and 60. The series is `500 + 50 sin(2πi / 24) + 3 sin(i²)`, plus 200 on a busy day when `8 <= i % 24 < 18`. One channel is `100 + cos(i²)` on the day before a busy one, and otherwise idles at `0.01 * (i % 3)`.
- Right answer: about 700 at noon (step 12). Thirteen earlier days led to a busy one, with a channel that's within 2 of today's, on a swing of 100. If the channel idles at exactly 0, the package does forecast 699.4, and answers all 30 trials with a mean error of 2.1. Moving the idle readings by at most 0.02 doesn't make those days any less alike.
- It did: declined, with "nothing in the past is close enough (the nearest is at distance 22.472)". Five trials were declined too, and the rest had a mean error of 9.1.
- It can also happen without a refusal. On 89 days of similar load, with 30% of them busy at random, idle noise of 0.01 made the backtests give context a weight of 0, and the mean error went from 2.6 to 44.2.

**2. With small whole numbers and no gaps, ties go the wrong way, and an episode right at the limit is refused.** NOTES.md lets rounding decide only between lead-ups on the same bridged line. With lead-up 4, the forecast or the refusal was wrong for 55 of 100,000 short series of single digits.

| Input | Right answer | It did |
|-|-|-|
| `forecast_with` on 1, 3, 3, 5, 5, 0, 1, 2, 3, 5, 6, with horizon 1 and lead-up 4 | 0. The episodes that continue at 4 and 5 are both at distance √0.2, and "the later wins a tie" | Forecast 6, from the earlier. With every reading times 10, it forecasts 0 |
| The same call on 3, 0, 3, 3, 9, 5, 1, 5, 7 | 11.25. The one episode is at distance √((19/16) / (19/4)), which is exactly the limit of 0.5 | Declined: "the nearest is at distance 0.501". With every reading times 10, it forecasts 112.5 |
| `forecast` on 8, 7, 1, 0, 2, 6, 0, 4, 4, 3, 3, 3, with horizon 2, `lead_ups: [3]`, `max_episodes: [1]` and `backtests: 1` | 8, 2, by `:mean`. Both levels err by exactly 6 in the backtest, and a tie goes to the one that's listed first | Chose `:last_reading`, and forecast 7, 1 |

**3. A weekly cycle on one-minute readings takes nearly two minutes, to choose among fewer than 100 episodes.**
- Input: `forecast` with horizon 1,440 and `cycles: [10080]`, on a million readings of `10 sin(2πi / 1440)` plus normal noise, with one channel of the same kind.
- Right answer: a report in seconds. At most 99 episodes are in step, and README.md says that "no others are considered". The same call with horizon 24 takes 5 s.
- It did: took 105 s, in a program from `stet build`. A week ahead from 525,600 readings, with no channel, took 66 s. README.md's rule under Speed does predict such times, so this breaks no promise.

### For the owner to decide
These follow the written rules, but could hurt a user. The short series use `forecast_with` and horizon 1.
- **Should bridging ever cost a forecast?** With lead-up 4, the series _, 3, 6, 9, 5, _, 23, 26, 29 gives 25, at distance 0. With `max_gap: 1`, there's no complete episode. NOTES.md has the rule, but README.md doesn't warn of it.
- **Should a wild past make opposite shapes close?** Take 0, 100 repeated 20 times, and then 9, 6, 3, 0, -3, 20, 23, 26, 29, with lead-up 4. The steady fall matches the steady rise at distance 0.13, and the forecast is 17, with a range of no width.
- **Should the caller be told that the latest readings are missing?** With lead-up 8, the series 0, 1, 2, 3, 4, 5, 6, 7, 8, 20, 21, 22, 23, 24, _, _, _ gives 28, at distance 0. Nothing shows that the meter has stopped.

The owner has already chosen to keep these three, which still happen:
- A stuck meter is a precedent. With lead-up 4, the series 0, 0, 0, 0, 500, 503, 499, 505, 498, 502, 500, 500, 500, 500 gives 1,000.
- A forecast can go below zero. With lead-up 4, the series 19, 16, 13, 10, 2, 9, 6, 3, 0 gives -8.
- If a useful channel has been silent for two days, a day-ahead call declines, though the options include a context weight of 0.

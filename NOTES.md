# Notes

## Open questions
- Should a channel value that misses its median only by rounding count as equal to it? For now it doesn't, since a channel that isn't resting was to keep its usual deviation. But then units can matter. Take the channel 7, 9, 7, 6, 8, 8, 4, _, 7, 4, 2, 4, 6, 8, 7, 9, _, 5, 8, 4, beside a flat series, with horizon 1, lead-up 4 and `max_gap: 1`. The nearest episode is at 0.533, and with the channel times 0.1 it's at 1.066.

## Rules that must always hold
1. A backtest never uses a reading from after its forecast point, not even to choose its settings.
2. The episodes that I'm shown don't overlap each other, or the present.
3. Every reading in an episode's continuation was really observed.
4. I never get a forecast from episodes that aren't close enough. If there are none, I'm told so.
5. A forecast stays within the range of its episodes, and I can rebuild it from what I'm shown.
6. The record compares the forecast and the repeated last value on the same readings, and hides no refusal.
7. Every episode that I'm shown is in step with its forecast point, by the cycle shown, and keeps all the other rules for episodes. In step means that its continuation starts a whole number of cycles before that point.
8. The second rival, which repeats the last cycle, never uses a reading that wasn't known at the forecast point, and is judged on the same readings as the forecast.
9. A bridged value lies between the two readings on either side of its gap, or equals one of them.
10. No part of a gap that's longer than I allowed is ever bridged.
11. Among equally near episodes, none is favored just because the likeness ends right after it.
12. A trace of noise in a resting channel's off readings moves a distance only by a trace, so long as the channel is still resting.
13. Within the limits that README.md states, rounding decides no tie, win or loss, and refuses no episode at the limit.

## Other rules
- Whole episodes mustn't overlap, lead-up and continuation together. They also end before the recent lead-up begins.
- A gap at the end of an episode's lead-up is bridged to the first reading of its continuation.
- The usual deviations come from the whole history, and not just from the episodes in step.
- A channel value that was never seen before doesn't itself cause a refusal. A channel that had always been 0 takes its usual deviation from the new value, however large.
- More than half of the recent lead-up has to be observed or bridged, in the series and in each channel that has any weight. An episode's lead-up needs a value, observed or bridged, wherever the recent one has either. So bridging a recent gap rules out an episode that has a longer gap in that place.
- One episode is enough, and then the range has no width.
- An episode's weight is in proportion to 1 / (distance + 0.05).
- The settings that saved the most absolute error against the last value win, and a refusal saves none. They must have answered at least half as many backtests as any others. Settings that need more history than there is can't win, unless all do. Then those that need least are reported.
- A tie between settings goes to the lead-up that's listed first, and then in the same way by cycle, context weight, most episodes and level.
- If the winning settings decline, no others are tried.
- Without channels, the reported context weight is 0.
- "The last value" is the last one observed. Missing readings count in neither side's error.
- The second rival keeps the longest cycle even if the history is shorter than that.
- A trial in which no step counts is neither a win nor a loss.
- A trial that had too little history counts as declined.
- A poor record doesn't cause a refusal.
- If several reasons to decline apply, the first of these is given: too little history, recent gaps in the series, and recent gaps in the first channel that has them.
- A refusal's sentence rounds the nearest distance up, to three places.
- If a series is usually flat and is flat now, only a flat stretch is close.

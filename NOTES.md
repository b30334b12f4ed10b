# Notes

## Rules that must always hold
1. A backtest never uses a reading from after its forecast point: not to forecast, to choose its settings or to make a rival's prediction.
2. The episodes that I'm shown don't overlap each other or the recent lead-up, counting each one's lead-up and continuation together.
3. Each episode's continuation was really observed, at every reading, and starts a whole number of cycles before the forecast point, by the cycle shown.
4. I never get a forecast from episodes that aren't close enough. If there are none, I'm told so.
5. A forecast stays within the range of its episodes, and I can rebuild it from what I'm shown.
6. The record compares the forecast with each rival on the same readings, and hides no refusal.
7. No part of a gap that's longer than I allowed is ever bridged. A bridged value lies between the readings on either side of its gap, or equals one of them.
8. Among equally near episodes, none is favored just because the likeness ends right after it.
9. A trace of noise in a resting channel's off readings moves a distance only by a trace, so long as the channel is still resting.
10. Within the limits that README.md states, rounding decides no tie, win or loss, and refuses no episode at the limit.

## Other rules

### Episodes
- An episode's lead-up needs a value, observed or bridged, wherever the recent one has either.
- A gap at the end of an episode's lead-up is bridged to the first reading of its continuation.
- If a series is usually flat and is flat now, only a flat stretch is close.
- A channel value that was never seen before doesn't itself cause a refusal. A channel that had always been 0 takes its usual deviation from the new value, however large.
- One episode is enough, and then the range has no width.
- An episode's weight is in proportion to 1 / (distance + 0.05).

### Settings
- Settings are ranked by the absolute error that they saved against the last value, and a refusal saves none.
- If all of the settings need more history than there is, those that need least are reported.
- A tie between settings goes to the lead-up that's listed first, and then in the same way by cycle, context weight, most episodes and level.
- Without channels, the reported context weight is 0.

### Refusals
- Recent gaps in a channel cause a refusal only if it has any weight. The refusal names the series if that has them too, and otherwise the first such channel.
- If the winning settings decline, no others are tried.
- A poor record doesn't cause a refusal.
- A refusal's sentence rounds the nearest distance up, to three places.

### The record
- The second rival keeps the longest cycle even if the history is shorter than that.
- A trial in which no step counts is neither a win nor a loss.
- A trial that had too little history counts as declined.

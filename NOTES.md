# Notes

## Open questions
SPEC.md leaves these open. Each has the answer that the package gives today.
- **What is "close enough"?** A distance of at most `max_distance`, 0.5 by default (README.md defines distance). Backtests never tune it, since they could tune the refusal away. One fixed default is lenient on clean data: in the demo, a sudden drop of 300 MW still passes for a Saturday, and one of 400 MW doesn't.
- **Should a channel value that was never seen before cause a refusal?** Not by itself. A channel that had always been 0 takes its usual deviation from the new value, however large. So an alarm that's been on for half of the lead-up, or less, can still pass as close. The alternative is to treat such a channel like a flat series, and decline on the first holiday too.
- **Close enough under which settings?** Those that won the backtests. If they find nothing, or need a channel that has gone quiet, the package declines. The alternative is to fall back on the next best settings that answer.
- **What mustn't overlap?** Whole episodes, lead-up and continuation together. They also end before the recent lead-up begins, so the present is never its own precedent.
- **Can readings be missing?** Yes: "fully observed" suggests so. A NaN marks one.
- **Is a fill value, such as 1e20, a missing reading?** No, so callers have to turn it into a NaN. Otherwise a meter that was stuck there is a precedent for a quiet present, and the jump when it recovered swamps the forecast. A meter stuck at 0 does the same on a smaller scale. The alternative is to skip episodes whose lead-ups are exactly flat when the present isn't.
- **How is level adjusted for?** By adding a constant, never by a ratio. So a series that can't go below zero may get a forecast that does.
- **Must context count?** No. By default the backtests may give it a weight of 0, if it does harm.

## Rules that must always hold
1. A backtest never uses a reading from after its forecast point, not even to choose its settings.
2. The episodes that I'm shown don't overlap each other, or the present.
3. Every reading in an episode's continuation was really observed.
4. I never get a forecast from episodes that aren't close enough. If there are none, I'm told so.
5. A forecast stays within the range of its episodes, and I can rebuild it from what I'm shown.
6. The record compares the forecast and the repeated last value on the same readings, and hides no refusal.

## Other rules
- More than half of the recent lead-up has to be observed, in the series and in each channel that has any weight. An episode's lead-up needs a reading wherever the recent one has one.
- Episodes are picked nearest first, and the later wins a tie. One is enough, and then the range has no width.
- An episode's weight is in proportion to 1 / (distance + 0.05).
- The settings that saved the most absolute error against the last value win, and a refusal saves none. They must have answered at least half as many backtests as any others. A tie goes to those listed first, among those that the history is long enough for. If it's too short for all, the shortest lead-up is reported.
- Without channels, the reported context weight is 0.
- "The last value" is the last one observed. Missing readings count in neither side's error.
- A trial that had too little history counts as declined.
- A poor record doesn't cause a refusal.
- If several reasons to decline apply, the first of these is given: too little history, recent gaps in the series, and recent gaps in the first channel that has them.
- A refusal's sentence rounds the nearest distance up, to three places.
- If a series is usually flat and is flat now, only a flat stretch is close.

# Notes

## Open questions about the spec
- **Is a hidden plate an error?** Here it counts as one whole error, like a misread plate. Counting
  it as half, as erasure codes do, would promise a fix in deeper snow, but there a single misread
  plate could give a wrong position. The safer rule was kept.
- **When does a place "fit the evidence"?** Here, when the visible marks of the last window differ
  from it in no more than the correction limit. If two places fit, the answer is unknown even when
  one is nearer, and even when the vehicle knew where it was a mark ago.
- **How often is "repeatedly"?** Here, on three passes in a row, unless the caller gives a number.
- **May the vehicle turn back, or miss a plate?** The spec doesn't say. For the first few marks
  after either, the evidence is the same as a few misread plates, so the caller has to restart the
  tracker. If it doesn't, positions can be wrong until the marks no longer fit.

## Rules that must always hold
1. A full window whose misread and hidden plates are within the correction limit gives my exact
   position and direction.
2. However much snow there is, I'm never given a wrong place while the misread plates are within
   the limit.
3. When more than one place fits what I read, or none does, I'm told that it's unknown.
4. The distance that a track reports is the true one, between all its windows in both directions.
5. I never get a track with less protection than I asked for: one that's too long is refused.
6. The same plan always gives the same plates, since they're bolted to the ground.
7. A plate is reported only if it read wrong on several passes in a row, and then it always is.
   Snow neither blames a plate nor clears it.

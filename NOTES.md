# Notes

## Open questions about the spec
None.

## Rules that must always hold
1. A full window whose misread and hidden marks are within the correction limit gives my exact
   position and direction, and that fix is firm, however often I turned inside it.
2. However much snow there is, I'm never given a wrong place while the misread marks are within the
   limit.
3. When more than one place fits what I read, or none does, I'm told that it's unknown. On a run
   with no turns, a tracker and `locate` give the same answers.
4. The distance that a track reports is the true one, between all its windows in both directions.
5. I never get a track with less protection than I asked for: one that's too long is refused.
   A lengthened track is held to the protection of the plan that its line was first laid out from.
6. Plates are bolted to the ground. So the same plan always gives the same plates, lengthening never
   changes or moves one, and lengthening in steps gives the same track as lengthening by their sum.
7. A plate is reported just when enough passes count against it, both ways together. A wrong pass
   counts until the plate next reads right going the same way, so three in a row one way put it on
   the default report, whatever it did the other way. Only a firm fix changes the report, and it
   judges only the marks that are visible in its window. This supposes that the firm fixes were
   right, as they are under rule 2.
8. On any track, a turn or asking for the reckoned place takes the same small amount of work. So
   does each mark after a firm fix, even through turns, while my errors stay within the limit. On a
   long track, no drift makes a mark take longer than a look at every plate would.
9. Once I've had a firm fix, I always have a reckoned place, and it's exact, through any snow and
   any number of turns. This supposes that I tell of every turn, miss no plate, don't restart, and
   that no window from that fix on has more misread marks than the limit. Right or wrong, the
   reckoned place never changes an answer or the report.
10. If a track doesn't mistake another, a clean drive along that other never gives a fix, wherever
    it starts and however it turns. This supposes that I tell of every turn, and miss no plate.
11. Saving a tracker's counts and starting from them loses nothing that a restart would keep, even
    on a line that has been lengthened since.

## Other rules
- The track has two ends, and isn't a loop.
- If two places fit, the answer is unknown even when one is nearer, or the vehicle knew where it was
  a mark ago. Less than a full window is unknown even if only one place would fit it.
- Two turns with no mark between them cancel, and a turn before the first mark changes nothing.
- A plate's newest mark replaces its older one in the window, even if the newer is hidden.
- A firm fix sets `marks_since_fix` to 0, and each later mark adds 1, hidden or not. It stops at
  2^63 - 1, which would take centuries to reach.
- A mark goes on waiting to be judged through a turn, and counts for the direction in which it was
  read. One that leaves the window first, or is replaced by a newer mark, is never judged.
- A plate's count stops at 255 passes in each direction.
- One right reading clears all of a plate's passes in that direction, so a plate that's only
  sometimes wrong comes and goes from the report.
- A plan that's too long for the standard registers may not be too long for another.
- A lengthening past 2^31 - 1 plates is refused for that, even if it would also lack protection.
- A track goes by its own window and limit in checking another line, whose window may differ. Every
  track mistakes itself, and none mistakes a line that's shorter than its own window.
- Saved counts name only the plates that have passes against them.
- Counts may name their plates in any order, and come from a track with another window or
  protection. A plate that's off the track is refused even if it has no passes against it. Counts
  that have both faults are refused for their register.

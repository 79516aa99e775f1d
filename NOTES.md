# Notes

## Open questions about the spec
None.

## Rules that must always hold
1. A full window whose misread and hidden plates are within the correction limit gives my exact
   position and direction, and that fix is firm, however often I turned inside it.
2. However much snow there is, I'm never given a wrong place while the misread plates are within
   the limit.
3. When more than one place fits what I read, or none does, I'm told that it's unknown.
4. The distance that a track reports is the true one, between all its windows in both directions.
5. I never get a track with less protection than I asked for: one that's too long is refused.
   A lengthened track is held to the protection of the plan that its line was first laid out from.
6. The same plan always gives the same plates, since they're bolted to the ground.
7. A plate is reported just when enough passes count against it, both ways together. A wrong pass
   counts until the plate next reads right going the same way. Only the passes on which it was
   visible in the window of a firm fix are judged. This supposes that the firm fixes were right, as
   they are under rule 2.
8. Once I have a firm fix, each new mark takes the same small amount of work, however long the track
   is, for as long as my errors stay within the limit. That goes for the marks after a turn too.
9. On a long track, no drift makes a mark take longer than a look at every plate would.
10. A fix that isn't firm never changes the report of faulty plates.
11. Once I've had a firm fix, I always have a reckoned place, and it's exact, through any snow and
    any number of turns. This supposes that I tell of every turn, miss no plate, don't restart, and
    that no window from that fix on has more misread marks than the limit.
12. The reckoned place changes no answer, and never blames or clears a plate.
13. A run with no turns gets the answers that `locate` gives for its marks, and rule 7's report.
14. A turn, or asking for the reckoned place, takes the same small amount of work on any track.
15. Lengthening never changes or moves a plate that's already laid.
16. Lengthening in several steps gives the same track as lengthening by their sum at once.
17. If a track doesn't mistake another, a clean drive along that other never gives a fix, wherever
    it starts and however it turns. This supposes that I tell of every turn, and miss no plate.
18. A plate that read wrong on its last three judged passes in one direction is on the default
    report, whatever it did in the other.
19. Saving a tracker's counts and starting from them loses nothing that a restart would keep, even
    on a line that has been lengthened since.

## Other rules
- A hidden plate counts as one whole error against the correction limit.
- A place fits when the window's visible marks differ from it in no more than that limit. If two
  fit, the answer is unknown even when one is nearer, or the vehicle knew where it was a mark ago.
- "Repeatedly" is three passes, unless the caller gives a number.
- The caller tells of each turn, and restarts if it may have missed a turn or a plate.
- After a turn, the next mark is from the plate just read. Two turns with no mark between them
  cancel, and a turn before the first mark changes nothing.
- The window is the different plates read most recently since the last restart, each with its newest
  mark, even a hidden one. A fix gives the plate just read, and the way the vehicle is going now.
- Each crossing of a plate is a pass. Marks go on waiting to be judged through a turn, but one
  that's replaced by a newer mark first is never judged.
- Only a firm fix sets the reckoned place, with a count of 0. Each later mark carries it to that
  mark's plate, and a turn reverses just its direction.
- The reckoned place is dropped at a restart, when it would leave the track, and as soon as it
  doesn't fit. Then there's none until the next firm fix.
- Its count of marks stops at 2^63 - 1, which would take centuries to reach.
- A long damaged stretch may be reported by its two ends alone.
- A patterned register of one's own may be slow to lay out, and a plan isn't refused for its memory.
- "Too long" means too long for the registers that were tried. Another register may go further.
  Lengthening tries only the track's own, and its refusal counts the plates of the whole line.
- Lengthening may lower the distance and the correction limit, as far as the plan's protection.
- A lengthening past 2^31 - 1 plates is refused for that, even if it would also lack protection.
- A window has at most 64 marks, so that it fits a machine word, and a track at most 2^31 - 1
  plates, so that the index can use 32-bit offsets.
- Less than a full window is always unknown, even if only one place would fit it.
- Every track mistakes itself, and none mistakes a line that's shorter than its own window.
- Counts may name their plates in any order, and come from a track with another window or
  protection. One that's off the track is refused even if it has no passes against it. Counts that
  have both faults are refused for their register.
- The track has two ends, and isn't a loop.
- One right reading in the window of a firm fix clears all of a plate's passes in that direction, so
  one that's only sometimes wrong comes and goes.
- Asking for a plate that's off the track, lengthening by a negative number, or giving a window, a
  protection or a count of passes that's outside its type, is the caller's mistake, and panics.

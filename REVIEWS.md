# Reviews

## 2027-01-09, at 6da3be2: no bug found

### What was tried
All of it went through a separate program that imports the package.
- 4,000 random plans against a plain model in another language: windows of 1 to 64, standard, random
  and sparse registers, and up to three lengthenings each. The 2,297 that were accepted were driven
  for 1.6 million marks, with snow, misreads, turns, slips and restarts. Every plate, distance,
  refusal, answer, reckoned place and report agreed.
- Plans of 2^31 - 1 plates, with protections of 2 to 23, and with windows of 2 to 48. Each was
  refused within 10 s, and the longest lengths are those of README.md's table. Lengthening by
  2^63 - 1 is refused at once.
- Eleven registers with two or four taps, such as PRBS31, each with two seeds, at up to 2 million
  plates. None took a second. The eight standard registers do have the full period.
- Twenty patterns of snow on tracks of up to 10 million plates. The slowest mark took 2.3 ms.
- README.md's first example, the demo, and the figures for hints and for the report in snow.

### Gaps for the owner to decide
None of these breaks SPEC.md, README.md or NOTES.md, but each could hurt a user. Plans have the
default window and register unless they say otherwise.

1. **One missed plate gives firm, wrong fixes in clear weather.** On 10,000 plates with protection
   5, read up to 5000, skip 5001, and read on. The next 7 fixes are firm and one plate short, and
   the sound plates 5002 to 5006 are blamed for that pass. At 1,000 places, a missed plate gave 5 to
   27 such fixes, and an untold turn 5 to 30, with the wrong direction. A caller who doesn't know of
   the slip can't restart, as README.md asks.
2. **A line may have little room to grow, and "any number will do" doesn't hold.** Lay out 10,000
   plates with protection 5, and lengthen it by 2,027. It's refused with `:too_long(12026)`, though
   another standard register reaches 28,171. With 1,000 plates and protection 6, it stops at 1,398,
   against 7,149. This is NOTES.md's open question.
3. **Moving to a lengthened track loses the report of faulty plates.** The vehicle needs a new
   tracker, which starts with no history, though the old plates are the same ones.
4. **An old tracker can give a firm, wrong fix on the new plates, with nothing misread.** Lay out
   100 plates with protection 2, lengthen it by 1,000,000, and drive a tracker of the old track
   forward over the whole line. At plate 571470 it gives a firm fix at 6, backward, with 10 misread.
   It's rare: 4 marks in that million, and none on 17 other lengthened lines.
5. **The report can miss faulty plates.** On 10,000 plates with protection 5, three passes reported
   73 of 98 bent plates with a tenth of the marks hidden, 1 with a fifth, and none with 30%. Plates
   5000 to 5029, all wrong, are reported as 5000 to 5004 and 5025 to 5029.
6. **A fix that isn't firm can be anywhere.** On that track, with 6 marks misread and 32 hidden, 36%
   of 20,000 readings gave another place. None of those was firm.
7. **A refusal can take minutes, and most of a machine's memory.** Lay out 1,000 plates with
   protection 1, and lengthen it by 2,000,000,000. It took 154 s and 18 GB to answer
   `:too_long(125015653)`, and another run was stopped at 200 s.
8. **A patterned register takes time by the square of the length.** With taps 0x4100000000000000,
   seed 0x34526892984cb0 and protection 0, it took 0.9 s to lay out 250,000 plates, 21 s for
   1 million and 72 s for 2 million. A standard register takes 0.24 s for 1 million.

## 2027-01-09, at 7c524c7: no bug found

### What was tried
This review looked where the one above didn't, again through a program that imports the package.
- The same 1,500 random plans and 3.7 million marks in a development build, an ordinary build on one
  core and on four, a release, JavaScript and WebAssembly. Every answer, reckoned place and report
  was the same in all of them. That included lengths and protections far out of range.
- Copies of a tracker in mid-run, 64 vehicles and lengthenings sharing one track across four cores,
  and 200 trackers on a million plates. None disturbed another, or copied the track.
- An importer's `stet prove deps` and `stet release` pass. Its attempts to change a track's distance
  or register, or to swap a tracker's track, don't compile.
- Rule 9, with every single drift at eight places, and a search for the slowest scattered snow, on
  tracks of up to 20 million plates. On the five long ones that were also timed against a scan in
  one direction, a drift took at most a third as long. Scattered snow took up to 0.8 times as long
  with a standard register, and 1.8 with PRBS23, which is still short of a scan in both directions.
- Laying out with 300 random registers of degree 10 to 64, at up to a million plates, none of which
  took a second. Refusals of plans two to four times too long, and with windows of 49 to 63. The
  slowest took 33 s, for 29 million plates with protection 2.
- A sensor that's stuck or has long and short swapped, rocking over one plate, wrong plates at both
  ends of the track, counts past 255, and the benchmark on the shortest tracks and bad arguments.

### More gaps for the owner to decide
As above, none of these breaks SPEC.md, README.md or NOTES.md.

9. **Two lines usually get the same plates, and a vehicle on the wrong one can't tell.** Lay out a
   main line of 10,000 plates with protection 5, and a branch of 3,000 with protection 3. Drive the
   main line's tracker along the branch. All 2,937 full windows give a firm fix on the main line,
   with nothing misread. README.md doesn't warn of it. With taps 0xa5c53f3c and seed 12345 for the
   branch, there was no fix at all.
10. **With a short window, a firm, wrong fix isn't so rare.** README.md calls it "far rarer" than a
    wrong hint, with no figure. With no snow and one misread more than the limit, these many of
    100,000 readings gave one. Three standard tracks with windows of 64 gave none.

    | Plates, protection, window | 500, 2, 32 (the ticket's case 4) | 300, 1, 24 | 100, 1, 20 | 40, 1, 16 |
    |-|-|-|-|-|
    | Firm and wrong | 10 | 53 | 159 | 2,236 |

    On the first, plates 371 to 402, with 374, 375 and 401 misread, give a firm fix at 495.
11. **A plate that reads wrong in only one direction is never reported by default.** On the main
    line of gap 9, shuttle from end to end 100 times, with plate 5000 wrong on all 50 forward trips.
    It's never listed, even with `passes: 2`, since each trip back clears it. A plate that was hidden
    on all of 300 passes, as a missing one might be, isn't listed either.
12. **The report of faulty plates ends with the program.** It outlasts `tracker.restart()`, but a
    tracker can't be saved, and a new one can't be given old counts. So a vehicle that's switched
    off after each return trip never reaches three passes, and reports nothing by default.

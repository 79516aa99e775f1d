# railmarks

A Stet package that lays out a row of long and short plates, from which a vehicle can recover its
position and direction even when some are misread or hidden by snow.

It generates the row from a feedback register, and measures the fewest plates in which any two
windows differ, in both directions. That distance sets the *correction limit*. A full window with no
more misread and hidden plates than the limit always gives the exact place. In deeper snow the
answer is still exact or else unknown, as long as the misread plates alone are within the limit.

## Use

Add it with `stet add PATH/TO/THIS/FOLDER rail/railmarks`.

```stet
import rail/railmarks { Mark, Plan, Track, Tracker }

fn main() {
  track = Track.lay_out(Plan { length: 10_000, protection: 4 })
  var tracker = Tracker.new(track)

  // Roll backward from plate 5,000. One plate is under snow.
  for position in reverse 4_936..5_001 {
    mark = if position == 4_970 { Mark.hidden } else { track.plate(position) }
    match tracker.read(mark) {
      :found(fix) => Console.print("at {fix.position}, going {fix.direction}")
      :unknown(_) => {}
    }
  }
}
```
```text
at 4937, going backward
at 4936, going backward
```

**Call `tracker.restart()` whenever the vehicle turns back or may have missed a plate.** Otherwise
the next few marks look like misread plates, and can give a wrong position and blame sound plates.

| Call | What it does |
|-|-|
| `Track.lay_out(plan)` | Generates and measures a track. A `Plan` has a `length`, a `protection`, and optionally a `window` (up to 64, the default) and a `register`. It fails with `:too_long(longest)`, or another `Refusal`. |
| `track.plate(position)` | The plate to fit there, `:long` or `:short`. Positions start at 0. |
| `track.distance`, `track.correction_limit()` | What was measured. The limit is at least the plan's protection. |
| `track.register` | The register that was used. Name it in a longer plan to extend a line, since a plan without one may get other plates. |
| `track.locate(marks)` | Looks up the last window of these marks, oldest first. |
| `tracker.read(mark)` | Takes one more mark, and gives the same answer as `locate`, usually without a search. |
| `tracker.restart()` | Forgets the marks, but not the faulty plates. |
| `tracker.faulty_plates(passes: 3)` | The plates that read wrong on that many passes in a row, from 1 to 255. |

An answer is `:found(fix)`, with the `position` of the plate just read, the `direction`, and counts
of the `misread` and `hidden` marks. Or it's `:unknown` with a reason: `:too_few_marks`,
`:nothing_fits` or `:several_fit`. With more misread plates than the limit a fix can be wrong, and
that's likelier in deep snow, so a cautious caller can ignore a fix with many hidden marks.

demo/main.stet drives a railcar through a winter's weather. Build it with
`stet build demo/main.stet -o tmp/demo`, and run `tmp/demo`.

## Sizes and speed

These are the longest tracks from the standard registers, with windows of 64.

| Protection | 2 | 3 | 4 | 5 | 6 | 7 | 8 |
|-|-|-|-|-|-|-|-|
| Plates | 7,380,996 | 988,232 | 225,105 | 28,171 | 7,149 | 1,560 | 455 |

bench/main.stet measured these times on a Xeon. Laying out uses its four cores.

| Plates, protection | Lay out | `locate` | `read` | `read`, 10% hidden | `read`, 30% hidden |
|-|-|-|-|-|-|
| 10,000, 5 | 2 ms | 0.3 µs | 10 ns | 0.7 µs | 4 µs |
| 899,260, 3 | 0.2 s | 0.4 µs | 7 ns | 2 µs | 23 µs |
| 50,000,000, 1 | 12 s | 1.3 µs | 13 ns | 2 µs | 90 µs |

`read` searches the index whenever the errors in its window leave room for a second place, which is
why snow slows it. A track keeps 8 to 16 bytes for each plate, and a tracker 1. Laying out peaks at
25 to 45 on four cores. The largest that has been run is 200 million plates, in 140 s and 7 GB.

## What's proved and what's tested

Proved:
- A fix is on the track, with a whole window behind it, and counts no more misread marks than the
  limit.
- A place whose misread and hidden marks are within the limit passes the package's test of
  certainty, and no other place fits when one passes it. That takes the measured distance and the
  packing of the marks as given.
- One reading of a plate lengthens or ends that plate's run of wrong readings and no other's, and
  the report lists just the plates whose runs are long enough.
- `read` never allocates.

Checked at run time: a track's measured limit is at least the protection that was asked for. Most
indexes and sums are checked at run time too.

Only tested, against plain versions that look at every window and every pair:
- That the plates follow the register, and that marks are packed and turned into a position rightly.
- That the measured distance, and the longest length in a refusal, are exact.
- That the index finds every place that fits, and that a search only stops early at a certain one.
  So the exact answer within the limit, and the unknown answer when several places fit, are tested
  and not proved.
- That the tracker agrees with `locate`, and judges the right plate once for each pass.

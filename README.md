# railmarks

A Stet package that lays out a row of long and short plates, from which a vehicle can recover its
position and direction even when some are misread or hidden by snow.

It generates the row from a feedback register, and measures the fewest plates in which any two
windows differ, in both directions. That distance sets the *correction limit*. A full window with no
more misread and hidden plates than the limit always gives the exact place. In deeper snow the
answer is still exact or else unknown, as long as the misread plates alone are within the limit.

## Use

Add it with `stet add PATH/TO/THIS/FOLDER rail/railmarks`.

```stet
import rail/railmarks { Mark, Plan, Track, Tracker }

fn main() {
  track = Track.lay_out(Plan { length: 10_000, protection: 4 })
  var tracker = Tracker.new(track)

  // Roll backward from plate 5,000. One plate is under snow.
  for position in reverse 4_936..5_001 {
    mark = if position == 4_970 { Mark.hidden } else { track.plate(position) }
    match tracker.read(mark) {
      :found(fix) if fix.is_firm => Console.print("at {fix.position}, going {fix.direction}")
      :found(_) | :unknown(_) => {}
    }
  }
}
```
```text
at 4937, going backward
at 4936, going backward
```

**Call `tracker.turn_back()` whenever the vehicle turns back, and `tracker.restart()` whenever it
may have missed a plate or a turn.** Otherwise the next few marks look like misread plates, and can
give a wrong position and blame sound plates.

| Call | What it does |
|-|-|
| `Track.lay_out(plan)` | Generates and measures a track. A `Plan` has a `length`, a `protection`, and optionally a `window` (up to 64, the default) and a `register`. It fails with `:too_long(longest)`, or another `Refusal`. |
| `track.lengthen(count)` | A new track with that many more plates after this one's last. It fails with `:too_long(longest)` or `:over_max_length`. |
| `track.mistakes(other)` | Whether this track's tracker would ever give a fix on the other line, with nothing misread or hidden. |
| `track.plate(position)` | The plate to fit there, `:long` or `:short`. Positions start at 0. |
| `track.distance`, `track.correction_limit()` | What was measured. The limit is at least the plan's protection. |
| `track.register` | The register that was used. |
| `track.locate(marks)` | Looks up the last window of these marks, oldest first. |
| `tracker.read(mark)` | Takes one more mark, and gives an answer, usually without a search. With no turns, it's the same as `locate`'s. |
| `tracker.turn_back()` | Says that the next mark is from the plate just read, crossed the other way. |
| `tracker.reckoned_place()` | Where the vehicle is by counting from its last firm fix: a `Reckoning` with a `position`, a `direction` and `marks_since_fix`, or none. |
| `tracker.restart()` | Forgets the marks and the reckoned place, but not the faulty plates. |
| `tracker.faulty_plates(passes: 3)` | The plates that have that many wrong passes against them, from 1 to 255. Only firm fixes count. |
| `tracker.counts()` | The passes against each plate, as plain data to store. |
| `Tracker.resume(track, counts)` | Starts a tracker from those counts. It fails with `:other_register` or `:off_track(position)`. |

An answer is `:found(fix)`, with the `position` of the plate just read, the `direction`, counts of
the `misread` and `hidden` marks, and `is_firm`. Or it's `:unknown` with a reason: `:too_few_marks`,
`:nothing_fits` or `:several_fit`.

demo/main.stet drives a railcar through a winter's weather, turning at each terminus and reckoning
its way through a drift. Build it with `stet build demo/main.stet -o tmp/demo`, and run `tmp/demo`.

## A second line

**Default plans usually share their plates,** whatever their lengths and protections, since each
takes the first standard register that will do. A vehicle that strays onto such a branch gets firm
fixes on the main line. So give a second line its own register, and check both ways before you lay
any plates:

```stet
main_line = Track.lay_out(Plan { length: 10_000, protection: 5 })
register = Register { taps: 0xa5c5_3f3c, seed: 12_345 }
branch = Track.lay_out(Plan { length: 3_000, protection: 3, register })
if main_line.mistakes(branch) or branch.mistakes(main_line) { Console.print("try another seed") }
```

A track *mistakes* another just when its tracker, driven along the other with nothing misread or
hidden, would ever give a fix. Asking takes about as long as that drive, and the two windows may
differ. One answer doesn't settle the other, since each track goes by its own window and correction
limit. Ask again whenever either line is lengthened.

**The check doesn't cover misreads or snow.** With either, a tracker can give a fix on a line that
it doesn't mistake, and that fix may be firm. Nor does it cover a missed plate, an untold turn, or a
window that's partly on each line, as at a junction.

## Lengthening a line

```stet
track = Track.lay_out(Plan { length: 10_000, protection: 5 })
var tracker = Tracker.new(track)
longer = track.lengthen(2_000)  // 12,000 plates, of which the first 10,000 are track's.
tracker = Tracker.resume(longer, tracker.counts())
```

The new track has the old one's register and window, so the plates that are down stay where they
are. It's a track like any other, and can be lengthened again, in steps or at once. The old track
and its trackers go on as they were, so a vehicle needs a new tracker for the new plates. Start it
from the old one's counts to keep the report, with none against the new plates.

The whole line is measured afresh, which takes as long as laying it out from that register. So
**the correction limit can fall, but never below the protection that the line's plan asked for.** A
line that would have less is refused with `:too_long(longest)`, where `longest` counts the old
plates too. That can be less than the sizes below, since the register can't change. A line of more
than `max_length` plates is refused with `:over_max_length`.

## When to turn, and when to restart

**Turn** when you know that the vehicle has reversed, at a terminus or in shunting, and that its
next mark is from the plate it has just read. It keeps its fix. Two turns with no mark between them
cancel, and a turn before the first mark changes nothing.

A tracker's *window* is the different plates that it has read most recently since its last restart,
each with its newest mark, even if that one is hidden. So shunting gives a fix once it has covered a
window's worth of different plates. A fix gives the plate just read, which may be in the middle of
the window, and the way that the vehicle is going now.

**Restart** if you're unsure, as when the sensor was off, or the vehicle may have rolled back
unnoticed. The tracker can't see a turn that it isn't told of, or a missed plate. A restart costs
the reckoned place, and there's no fix until the window is full again.

## Which fixes to act on

**Act on a fix only if `fix.is_firm`.** A fix is *firm* when twice its misread marks, plus its
hidden marks, come to less than `track.distance`. Every fix within the correction limit is firm, and
so are many in light snow.

A fix that isn't firm is right if the misread plates are within the limit, but with one
too many and about half of the window hidden, a third of readings can give another place, anywhere
on the track.

**Even a firm fix can be wrong when more plates than the limit are misread, and with a short window
that's common.** The marks then look like a good reading of another place, so nothing in the answer
shows it. The report can then list sound plates, even ones that weren't passed.

bench/wrong_fixes.stet counted these firm, wrong fixes in a million readings, at random places and
with the damage at random. The snow is whichever number of hidden marks gave the most.

| Window | Plates, protection | Correction limit | One more misread than the limit | The same, in snow | Half of the window misread |
|-|-|-|-|-|-|
| 16 | 40, 1 | 1 | 22,116 | 4,263 | 10,581 |
| 20 | 100, 1 | 1 | 1,578 | 325 | 3,199 |
| 24 | 300, 1 | 1 | 570 | 67 | 764 |
| 32 | 500, 2 | 2 | 89 | 19 | 112 |
| 48 | 10,000, 2 | 2 | 2 | 0 | 1 |
| 64 | 500, 2 | 6 | 0 | 1 | 0 |
| 64 | 10,000, 5 | 5 | 0 | 0 | 0 |
| 64 | 988,232, 3 | 3 | 0 | 0 | 0 |
| 64 | 7,380,996, 2 | 2 | 0 | 0 | 0 |

**Choose a window of 64, the default, wherever a wrong place could do harm.** Even there it's rare
and not impossible, as the 1 shows. A shorter window gives its first fix after fewer plates, but
choose it only if the misread marks will stay within the limit, or you have another way to check the
place. With a window of 16, two misread marks gave a firm, wrong fix in 2% of readings.

## How far to trust a reckoned place

Every firm fix sets the reckoned place, with a count of 0, and nothing else starts one. Each later
mark, hidden or not, carries it to that mark's plate and adds 1 to the count. A turn reverses its
direction at once. It changes no answer, and never blames or clears a plate.

It's dropped at a restart, when it would leave the track, and as soon as the window's visible marks
differ from it in more than the correction limit. Then there's none until the next firm fix.

**It's exact through any snow and any number of turns,** so long as you tell of every turn, miss no
plate, and no window from the firm fix on has more misread marks than the limit.

**Under snow it's only a count.** A missed plate or an untold turn puts it wrong, and that goes
unnoticed until enough plates show. On 10,000 plates with a limit of 5, a slip in a long drift was
noticed only after 6 to 32 plates had shown, and typically 12. If the firm fix was wrong, so is the
place reckoned from it. So trust it less as `marks_since_fix` grows, and wait for a firm fix before
a move that a slip would make unsafe.

## The report of faulty plates

A wrong pass counts against its plate until that plate next reads right *going the same way*. A
plate is listed when the passes against it, both ways together, reach the number that you ask for.
So one that's wrong in only one direction is reported, and a mended one isn't cleared until it has
been passed in each direction in which it was wrong. A pass has the direction in which its mark was
read, even if it's judged after a turn.

Only a firm fix blames a plate or clears one. Each crossing of a plate is a pass, even in shunting.
Each mark is judged once, by the first firm fix that has it in its window, and goes on waiting
through a turn. A mark that leaves the window first is never judged, and nor is one that's replaced
by a newer mark or is waiting at a restart. So a plate that isn't on the report may still be faulty:

- **A missing plate may never be listed,** since a hidden mark counts for nothing.
- **The report learns next to nothing in steady deep snow,** where few fixes are firm. On 10,000
  plates with a limit of 5, three passes reported 72% of the bent plates with a tenth of the marks
  hidden, 3% with a fifth hidden, and none with 30% hidden. A mended plate stays listed meanwhile.
- **A long damaged stretch may be reported by its two ends alone,** since no place fits in the
  middle of it. With a limit of 5, 30 bad plates in a row are reported as their first 5 and last 5.

## Keeping the report between runs

```stet
data Saved is Json { counts: Counts }

fn switch_off(tracker: Tracker, file: Path) {
  io.save(file, json.encode(Saved { counts: tracker.counts() }))
}

fn switch_on(track: Track, file: Path) -> Tracker {
  Tracker.resume(track, json.decode<Saved>(io.read(file)).counts)
}
```

`Counts` has the track's `register`, and `plates`, a Map from position to a `PlateCount` with the
`forward` and `backward` passes against that plate, each up to 255. Only plates that have passes
against them are in it. All those fields are public, so you can store them any way you like. Taking
the counts changes nothing, and looks at every plate, as `faulty_plates` does.

The new tracker is just as the old one would be after a restart. So it has no fix until its window
is full, and marks that were still waiting to be judged are lost.

Counts are refused with `:other_register` if the track's taps or seed differ, and with
`:off_track(position)` if they name a plate that it doesn't have. **That can't tell apart two lines
from one register,** as default plans usually are, so store each line's counts under its own name.

## Sizes and speed

These are the longest tracks from the standard registers, with windows of 64.

| Protection | 2 | 3 | 4 | 5 | 6 | 7 | 8 |
|-|-|-|-|-|-|-|-|
| Plates | 7,380,996 | 988,232 | 225,105 | 28,171 | 7,149 | 1,560 | 455 |

bench/main.stet measured these times on an EPYC. Laying out uses its four cores.

| Plates, protection | Lay out | `locate` | `read` | `read`, 10% hidden | `read`, 30% hidden | Slowest `read` in a drift |
|-|-|-|-|-|-|-|
| 10,000, 5 | 1 ms | 0.2 µs | 9 ns | 0.5 µs | 2 µs | 8 µs |
| 899,260, 3 | 0.1 s | 0.3 µs | 9 ns | 1.3 µs | 13 µs | 0.2 ms |
| 50,000,000, 1 | 7 s | 0.7 µs | 9 ns | 0.8 µs | 15 µs | 0.7 ms |

`read` searches the index whenever the errors in its window leave room for a second place, which is
why snow slows it. A firm fix also takes a little longer when it has waiting marks to judge, up to a
window of them. A mark after a turn is tracked like any other, and `turn_back` and `reckoned_place`
take a few nanoseconds on any track.

A track keeps 8 to 16 bytes for each plate, and a tracker 2. Laying out peaks at 25 to 45 on four
cores. The largest that has been run is 200 million plates, in 140 s and 7 GB. A plan isn't refused
for needing more memory than there is.

Those times suppose that the plates look random. A register of your own that makes every third plate
the same took 80 s to lay out 2 million plates.

## What's proved and what's tested

The claims are in layout.stet, promises/ and proved.stet, and beside the functions that they
describe. They hold for every plan and every sequence of marks and turns. Below, *the limit* is the
correction limit, and a place *fits* if its plates differ from the window's visible marks in no more
than the limit.

Proved of `lay_out`:
- The plates are the register's, and `distance` is exactly the fewest plates in which two windows
  differ, in both directions. The limit is the most that this distance allows, and at least the
  plan's protection.
- A plan tries the register that it names, or else the standard ones. If its length is valid, it's
  accepted just when one of those gives its protection, and it gets the first that does.
- A refusal's reason is true, and `:too_long` has the longest length that those registers allow.

Proved of `lengthen`:
- The new track has the old one's register and window, and just the number of extra plates that you
  asked for. Every old plate is the same, at the same position.
- Its `distance` is exactly that of the whole line, and its limit is at least the protection of the
  line's first plan. All that's proved below holds for it too.
- It's refused just when the line would have too many plates or lack that protection. The reason is
  true, and `:too_long` has the longest line that would do.
- Lengthening in steps gives the same track as lengthening by their sum, or else both are refused.

Proved of `mistakes`:
- It's true just when some window of this track differs in no more than its limit from as many
  plates in a row of the other, in either direction.
- If it's false, a new tracker gives no fix on a drive along the other with nothing misread or
  hidden, wherever that starts and however it turns. If it's true, such a drive from the first plate
  to the last gives one.

Proved of `locate`, and of `read` for the tracker's window, however often the vehicle turned in it:
- A full window with no more misread and hidden marks than the limit gives the exact position and
  direction, and that fix is firm.
- However many marks are hidden, no wrong place is given while the misread ones are within the
  limit.
- The answer is a fix just when one place fits, with the right counts of misread and hidden marks.
  It's `:several_fit` just when more do, and `:nothing_fits` just when none fits a full window. So
  with no turns, `read` and `locate` always agree.
- A fix is firm just when twice its misread marks, plus its hidden ones, are less than the distance.

Proved of the tracker:
- Its window is the different plates read most recently since the last restart, each with its newest
  mark. A fix gives the plate just read.
- Once a fix is right, it follows the vehicle with no search, even through turns, while the window's
  misread and hidden marks stay within the limit. After a firm fix, the next mark judges at most its
  own plate. A turn, or asking for the reckoned place, takes no search.
- Each plate has a count for each direction. The report lists, in order, just the plates whose two
  counts add up to `passes` or more.
- A mark waits for the first firm fix that has it in its window, and is then judged once, against
  the plate where that fix puts it. A wrong mark adds 1 to one of that plate's counts, up to 255,
  and a right one clears that count. It's the count for the direction in which the mark was read. A
  turn keeps the marks that are waiting, and a restart drops them.
- So a plate that read wrong on its last three judged passes in one direction is listed at three
  passes, whatever it did in the other.
- A hidden mark, a fix that isn't firm, an unknown answer, a turn or a restart changes no plate's
  counts.
- No plate is blamed or cleared while the window has at least as many hidden marks as the distance.
  While the misread marks are within the limit, only plates in the window are blamed or cleared.
- `counts` has just the plates with passes against them. `resume` gives each plate the counts that
  they name, or none, and refuses them just when their register differs or a plate is off the track.
- Starting from a tracker's counts gives the very tracker that a restart would. On a lengthened line
  they're never refused, the old plates keep their counts, and the new ones have none.
- The reckoned place is set, carried, turned, counted and dropped as "How far to trust a reckoned
  place" says. While the misread marks are within the limit, a firm fix sets it to the true place,
  and once it's right, no amount of snow loses or misplaces it.

`lay_out`, `lengthen`, `mistakes`, `locate`, `read`, `turn_back`, `reckoned_place`, `counts` and
`resume` are also proved to end, and never to panic, given arguments that pass the checks at run
time below.

Where the proofs stop:
- They can't know where the vehicle is. They suppose that the caller told of every turn and missed
  no plate, and that the whole window is on this track, or for `mistakes` on the other. So they
  don't cover a tracker of the old track on a lengthened line's new plates, where it can give a firm
  fix that's wrong.
- With more misread marks than the limit, a fix can be wrong. If it's firm, the wrong plates are
  judged, and the reckoned place is wrong too.
- They don't cover running out of memory, or how long anything takes.

Checked by the compiler: that `read`, `turn_back` and `reckoned_place` don't allocate. That's for
this package's own build, and isn't checked for a program that imports it, or for JavaScript.

Checked at run time, with a panic: that a position given to `plate` is on the track, that a count
given to `lengthen` isn't negative, and that a window, a protection or a count of passes is within
its type.

Only tested:
- The register's feedback rule, and which registers a plan tries, since the claims use the code's
  own. The standard registers' first plates are pinned, so a plan's plates can't change unnoticed.
- That the report takes three passes by default.
- Storing counts. test/saved_counts.stet takes them through a JSON file, as shown above.
- Speed. test/cheap_tracking.stet checks that a tracked mark is far quicker than a search, with or
  without turns, and a search far quicker than a scan. On tracks of about 1 to 5 million plates, two
  more scripts check that deep snow never makes a search slower than a scan, and that `mistakes`
  takes at most twice as long as the drive. Nothing checks the speed of laying out, lengthening,
  `counts` or `resume`.
- How rare a firm, wrong fix is. Those figures are measured, and a test counts just the 2%.

The tests also compare the answers with plain versions that look at every window and every pair.
test/snow.stet does that for readings in snow, on tracks of up to 1,100,000 plates.
streaks.tests works out the report mark by mark, for runs in any weather.
stretch.tests compares the answers, the report and the reckoned place with those of a tracker that
keeps every crossing, through turns, slips and restarts.

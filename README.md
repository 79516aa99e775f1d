# railmarks

This Stet package tells a vehicle where it is on a line, and which way it's going, from a row of
long and short plates between the rails. It chooses the plates so that this works even when some are
misread or hidden by snow, and it reports the plates that keep reading wrong.

## Finding a vehicle

Add the package with `stet add PATH/TO/THIS/FOLDER rail/railmarks`. Lay out a track, and then give a
tracker one *mark* for each plate that the vehicle passes. A mark is what the sensor saw: `:long`,
`:short` or `:hidden`.

```stet
import rail/railmarks { Mark, Plan, Track, Tracker }

fn main() {
  track = Track.lay_out(Plan { length: 10_000, protection: 5 })
  var tracker = Tracker.new(track)

  // Roll backward from plate 5,000. One plate is under snow.
  for position in reverse 4_936..5_001 {
    mark = if position == 4_970 { Mark.hidden } else { track.plate(position) }
    match tracker.read(mark) {
      :found(fix) if fix.is_firm => Console.print("at {fix.position}, going {fix.direction}")
      :found(_) | :unknown(_) => {}
    }
  }
}
```
```text
at 4937, going backward
at 4936, going backward
```

This page calls that track the *example line*. For a longer example, with turns and a winter's
weather, run `stet run demo/main.stet`.

## The words

- A *register* is the feedback rule and seed that generate the plates. A plan may name one, or else
  gets the first standard one that will do. The same plan always gives the same plates.
- A *window* is the last 64 different plates that the vehicle has read, each with its newest mark.
  A plan may choose a shorter one.
- A track's `distance` is the fewest plates in which any two windows differ, whichever way each is
  read. Its *correction limit*, or just *the limit*, is the largest number that's less than half of
  that. That many marks in a window can be misread or hidden, and the place is still exact.
- *Protection* is the lowest limit that a plan will accept.
- A place *fits* if its plates differ from the window's visible marks in no more than the limit.
- A *fix* is the answer when just one place fits. It has the `position` of the plate just read, the
  vehicle's `direction`, and the numbers of `misread` and `hidden` marks. Any other answer is
  `:unknown`, with a `Doubt` that says why: `:too_few_marks`, `:nothing_fits` or `:several_fit`.
- A fix is *firm* when twice its misread marks, plus its hidden ones, are less than the distance.

## The calls

`stet doc rail/railmarks` has their full signatures, with each type's fields and each refusal.

| Call | What it does |
|-|-|
| `Track.lay_out(plan)` | Generates and measures a track, or fails with a `Refusal`, such as `:too_long(longest)`. |
| `track.plate(position)` | Gives the plate to fit there. Positions start at 0. |
| `track.correction_limit()` | Gives the limit. |
| `track.locate(marks)` | Answers for the last window of these marks, oldest first, without a tracker. |
| `track.lengthen(count)` | Makes a track with that many more plates after this one's last. |
| `track.mistakes(other)` | Says whether a vehicle on the other line could get a fix on this one. |
| `tracker.read(mark)` | Takes one more mark, and answers. |
| `tracker.turn_back()` | Says that the next mark is from the plate just read, crossed the other way. The vehicle keeps its fix. |
| `tracker.restart()` | Forgets where the vehicle is until the window is full again, but keeps the faulty plates. |
| `tracker.reckoned_place()` | Gives the place by counting plates from the last firm fix. |
| `tracker.faulty_plates(passes: 3)` | Lists the plates that have read wrong that often, from 1 to 255 times. |
| `tracker.counts()` | Gives the counts behind that list, as plain data to store. |
| `Tracker.resume(track, counts)` | Starts a tracker from those counts. |

## When a fix can be wrong

**Call `turn_back` at every turn, and `restart` whenever the vehicle may have missed a plate or a
turn,** as when its sensor was off. The tracker can't see such a *slip*. The next few marks look
like misread plates, so it gives wrong fixes and blames sound plates. **Those fixes are firm, so
`is_firm` is no guard against them.** On the example line there are about 11 for each slip. A count
of 2,000 slips found from 5 to 28, and a few places give 30.

**Act only on a firm fix.** One that isn't firm is right if the misread marks are within the limit.
But with one too many, and about half of the window hidden, a third of readings can give another
place, anywhere on the track.

**Even a firm fix can be wrong when more marks than the limit are misread.** Nothing in the answer
shows it, and it can blame sound plates, even ones that weren't passed. bench/wrong_fixes.stet
counted these firm, wrong fixes in a million random readings, with the worst depth of snow.

| Window | Plates, protection | Correction limit | One more misread than the limit | The same, in snow | Half of the window misread |
|-|-|-|-|-|-|
| 16 | 40, 1 | 1 | 22,116 | 4,263 | 10,581 |
| 20 | 100, 1 | 1 | 1,578 | 325 | 3,199 |
| 24 | 300, 1 | 1 | 570 | 67 | 764 |
| 32 | 500, 2 | 2 | 89 | 19 | 112 |
| 48 | 10,000, 2 | 2 | 2 | 0 | 1 |
| 64 | 500, 2 | 6 | 0 | 1 | 0 |
| 64 | 10,000, 5 | 5 | 0 | 0 | 0 |
| 64 | 988,232, 3 | 3 | 0 | 0 | 0 |
| 64 | 7,380,996, 2 | 2 | 0 | 0 | 0 |

**So keep the window of 64 wherever a wrong place could do harm.** Even there it's rare and not
impossible. A shorter window gives its first fix sooner, but choose one only if the misread marks
will stay within the limit, or you have another way to check the place.

## Counting through snow

The *reckoned place* carries a vehicle through a drift, where the answer is unknown. Each firm fix
sets it, each later mark moves it to that mark's plate, and a turn reverses it. It's dropped at a
restart, when it would leave the track, and as soon as it stops fitting.

**Under snow it's only a count.** A slip puts it wrong, and so does a wrong firm fix. On the example
line, a slip in a long drift was noticed only after 6 to 32 plates had shown, and typically 12. So
trust it less as its `marks_since_fix` grows, and wait for a firm fix before a move that a slip
would make unsafe.

## Faulty plates

Each crossing of a plate is a *pass*, which is judged by the first firm fix that has its mark in the
window. A wrong pass counts against its plate until that plate next reads right going the same way,
and the report adds up both directions. A plate that isn't listed may still be faulty:

- **A missing plate may never be listed,** since a hidden mark counts for nothing.
- **The report learns next to nothing in steady deep snow,** where few fixes are firm. On the
  example line, three passes reported 72% of the bent plates with a tenth of the marks hidden, 3%
  with a fifth hidden, and none with 30% hidden. A mended plate stays listed meanwhile.
- **A long damaged stretch may be reported by its two ends alone,** since no place fits in the
  middle. With a limit of 5, 30 bad plates in a row are reported as their first 5 and last 5.

To keep the report between runs, store the counts in any way you like. test/saved_counts.stet has a
whole program that does it like this:

```stet
data Saved is Json { counts: Counts }

fn switch_off(tracker: Tracker, file: Path) {
  io.save(file, json.encode(Saved { counts: tracker.counts() }))
}

fn switch_on(track: Track, file: Path) -> Tracker {
  Tracker.resume(track, json.decode<Saved>(io.read(file)).counts)
}
```

Marks that were still waiting to be judged are lost, as at a restart. `resume` refuses counts that
come from another register, or that name a plate off the track. **That can't tell apart two lines
from one register,** so store each line's counts under its own name.

## Lengthening a line

`lengthen` keeps the plates that are down, and measures the whole line afresh. **The limit can fall,
but never below the plan's protection.** A line that would have less is refused with
`:too_long(longest)`, where `longest` counts the old plates too.

**If a line is meant to grow, take its register from a plan of its final length,** since the
register can't change later. The example line can only grow to 12,026 plates, but this one can grow
to 28,171:

```stet
register = Track.lay_out(Plan { length: 28_171, protection: 5 }).register
track = Track.lay_out(Plan { length: 10_000, protection: 5, register })
longer = track.lengthen(18_171)
```

A line that's already laid can go further on the same plates if you accept less protection. Lay out
a plan that names its register, and its window if that isn't 64. For the example line,
`Plan { length: 20_000, protection: 4, register: track.register }` begins with the same 10,000
plates, and has a limit of 4.

Either way, **give each vehicle a new tracker,** with `Tracker.resume(longer, tracker.counts())`. An
old one doesn't know the new plates, and can give a firm, wrong fix on them.

## A second line

**Plans that name no register usually share their plates,** whatever their lengths and protections.
A vehicle that strays onto such a branch gets firm fixes on the main line. So give a second line its
own register, and check both ways before you lay any plates, and again when either is lengthened:

```stet
main_line = Track.lay_out(Plan { length: 10_000, protection: 5 })
register = Register { taps: 0xa5c5_3f3c, seed: 12_345 }
branch = Track.lay_out(Plan { length: 3_000, protection: 3, register })
if main_line.mistakes(branch) or branch.mistakes(main_line) { Console.print("try another seed") }
```

**The check only covers a clean drive,** with nothing misread or hidden, and takes about as long as
one. After a misread, snow or a slip, or with a window that's partly on each line at a junction, a
tracker can still give a fix, and it may be firm.

## Sizes and speed

A track has at most 2,147,483,647 plates, which is `max_length`. These are the longest from the
standard registers, with windows of 64.

| Protection | 2 | 3 | 4 | 5 | 6 | 7 | 8 |
|-|-|-|-|-|-|-|-|
| Plates | 7,380,996 | 988,232 | 225,105 | 28,171 | 7,149 | 1,560 | 455 |

bench/main.stet measured these times on four cores of an EPYC. Snow slows `read`, which then has to
search an index. `turn_back` and `reckoned_place` take a few nanoseconds on any track, while
`faulty_plates` and `counts` look at every plate.

| Plates, protection | Lay out | `locate` | `read` | `read`, 10% hidden | `read`, 30% hidden | Slowest `read` in a drift |
|-|-|-|-|-|-|-|
| 10,000, 5 | 1 ms | 0.2 µs | 9 ns | 0.5 µs | 2 µs | 8 µs |
| 899,260, 3 | 0.1 s | 0.3 µs | 9 ns | 1.3 µs | 13 µs | 0.2 ms |
| 50,000,000, 1 | 7 s | 0.7 µs | 9 ns | 0.8 µs | 15 µs | 0.7 ms |

- For each plate, a track keeps 8 to 16 bytes and a tracker 2, and laying out peaks at 25 to 45. The
  longest track that has been laid out had 200 million plates, and took 140 s and 7 GB. A plan isn't
  refused for needing more memory than there is.
- **Refusing a very long line can take minutes, and many gigabytes.** Adding 2 billion plates to a
  line with protection 1 was refused after 154 s and 18 GB.
- A register of your own can be slow if its plates have a pattern. One that makes every third plate
  the same took 80 s to lay out 2 million.

## What's proved

These hold for every plan, and every sequence of marks and turns.

- **Laying out.** The plates are the register's, the distance is the true one, and the limit is at
  least the protection. A plan is refused just when it can't be met, and the reason is true.
- **Lengthening.** The same goes for the whole line, and no old plate changes or moves. Lengthening
  in steps gives the same track as lengthening at once.
- **Answers.** A full window with no more misread and hidden marks than the limit gives a firm fix
  at the exact place. However many are hidden, no wrong place is given while the misread ones are
  within the limit. Every answer, from `read` or `locate`, is as "The words" describes.
- **Following.** Once a fix is right, `read` needs no search while the misread and hidden marks stay
  within the limit, even through turns. A turn or a reckoned place never needs one.
- **Reckoning.** The reckoned place is set, moved and dropped as described above. From a firm fix
  on, it's exact through any snow and turns, while the misread marks stay within the limit.
- **The report.** Passes are judged, counted and listed as "Faulty plates" says, and none is judged
  twice. So three wrong passes in a row one way list a plate, whatever it does the other way. While
  the misread marks are within the limit, only plates in the window are blamed or cleared.
- **Saved counts.** Resuming from a tracker's counts gives the very tracker that a restart would,
  and keeps them on a lengthened line. They're refused just for the two reasons above.
- **A second line.** `mistakes` is true just when some clean drive along the other gives a fix.
- **No crashes.** `lay_out`, `lengthen`, `mistakes`, `locate`, `read`, `turn_back`,
  `reckoned_place`, `counts` and `resume` end, and don't panic on valid arguments.

The proofs suppose that there was no slip, and that the whole window is on one line. They don't
cover running out of memory, or how long anything takes.

An argument that isn't valid panics. That means a position off the track, a negative number of
plates to add, a negative protection, or a window or a number of passes outside its range.

The compiler checks that `read`, `turn_back` and `reckoned_place` don't allocate, but only in this
package's own build, and not in an importer's or for JavaScript.

## What's only tested

- The register's feedback rule, and which registers a plan tries, are only tested, since the claims
  use the code's own. So are the default of three passes, and storing counts as JSON.
- Scripts check that following is far quicker than a search, and a search far quicker than a look at
  every plate. On 1 to 5 million plates, they also check that no snow they try makes a search as
  slow as that look, and that `mistakes` takes at most twice as long as the drive. Nothing checks
  the speed of laying out, lengthening, `counts` or `resume`.
- The figures for wrong fixes were measured. Tests check just two slips, and the window of 16.

The tests also compare the package with slow, plain versions, in any weather and through slips.

## Finding your way in the code

railmarks.stet names all that an importer gets, and leads to track.stet and tracker.stet, which list
their parts. A claim about one call stands at the top of its function, in words that layout.stet and
promises/ define. Claims about several calls are in proved/, and the lemmas that only help a proof
are in proofs/. The tests and scripts share helpers/. NOTES.md has the rules that must always hold,
and some finer ones.

To check a change, run `stet prove --thorough`, and then `stet test --thorough --scripts`.

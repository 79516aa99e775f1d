// Checks that following a vehicle costs far less than searching for it, however often it turns, and
// that a search costs far less than a look at every place. They're timed on the same machine, in
// turn, and the best of many short runs counts, so other work can't decide the outcome.
import railmarks { Direction, Mark, Plan, Track, Tracker }
import ../helpers/marks { opposite }
import ../helpers/scanning { time_scanning }

const stretch = 5_000
const rounds = 40

// A mark takes about a thirtieth as long as a search, and over half as long if it searches too.
const least_ratio = 6

// A scan takes about as long as 600 searches.
const least_searches_per_scan = 50

data TooSlow { tracking: Duration, shunting: Duration, searching: Duration, scanning: Duration }
data Lost {}

// Every window has as many faults as the track allows, some misread and some hidden.
fn marks_at_the_limit(track: Track, first: Int, direction: Direction) -> List<Mark> {
  var marks = List.filled_by(stretch, k => track.plate(first + k))
  for k, edit mark in marks {
    if k % 64 >= track.correction_limit() { continue }
    mark = if k % 2 == 0 { :hidden } else { opposite(mark) }
  }

  if direction is :backward { marks.reverse() }
  marks
}

fn time_tracking(track: Track, marks: [Mark]) -> Duration {
  var tracker = Tracker.new(track), found = 0
  start = Clock.monotonic()
  for mark in marks { found += Int(tracker.read(mark) is :found(_)) }
  elapsed = Clock.monotonic() - start
  if found != marks.size - 63 { fail Lost {} }
  elapsed
}

// Reads as many marks, in moves of three plates on and one back, and asks for the reckoned place
// at each turn.
fn time_shunting(track: Track, marks: [Mark]) -> Duration {
  var tracker = Tracker.new(track), found = 0, reckoned = 0
  for mark in marks[..64] { _ = tracker.read(mark) }

  start = Clock.monotonic()
  for round in 0..marks.size / 4 {
    at = 64 + 2 * round
    for mark in marks[at..at + 3] { found += Int(tracker.read(mark) is :found(_)) }
    tracker.turn_back()
    reckoned += Int(tracker.reckoned_place() is not none)
    found += Int(tracker.read(marks[at + 2]) is :found(_))
    tracker.turn_back()
    reckoned += Int(tracker.reckoned_place() is not none)
  }

  elapsed = Clock.monotonic() - start
  if found != marks.size or reckoned != marks.size / 2 { fail Lost {} }
  elapsed
}

fn time_searching(track: Track, marks: [Mark]) -> Duration {
  var found = 0
  start = Clock.monotonic()
  for end in 1..=marks.size { found += Int(track.locate(marks[..end]) is :found(_)) }
  elapsed = Clock.monotonic() - start
  if found != marks.size - 63 { fail Lost {} }
  elapsed
}

fn check_within_the_limit(track: Track) {
  for direction in Direction.all {
    var tracking = 1h, shunting = 1h, searching = 1h, scanning = 1h
    for round in 0..rounds {
      marks = marks_at_the_limit(track, round * stretch, direction)
      tracking = min(tracking, time_tracking(track, marks))
      shunting = min(shunting, time_shunting(track, marks))
      searching = min(searching, time_searching(track, marks))
      scanning = min(scanning, time_scanning(track, round * stretch))
    }

    Console.print("{stretch} marks {direction}: tracked in {tracking}, searched in {searching}")
    Console.print("{stretch} marks and {stretch / 2} turns: tracked in {shunting}")
    Console.print("{track.length()} plates: scanned in {scanning}")
    if max(tracking, shunting) * least_ratio > searching
        or searching * least_searches_per_scan > scanning * stretch {
      fail TooSlow { tracking, shunting, searching, scanning }
    }
  }
}

fn main() {
  check_within_the_limit(Track.lay_out(Plan { length: 225_105, protection: 4 }))
}

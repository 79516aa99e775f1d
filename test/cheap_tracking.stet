// Checks that following a vehicle costs far less than searching for it, however often it turns, and
// that a search costs far less than a look at every place, even in snow. Asking whether a track
// mistakes another should cost about as much as the drive. They're timed on the same machine, in
// turn, and the best of many short runs counts, so other work can't decide the outcome.
import railmarks { Direction, Mark, Plan, Register, Track, Tracker }
import random
import ../helpers/marks { opposite }

const stretch = 5_000
const rounds = 40

// A mark takes about a thirtieth as long as a search, and over half as long if it searches too.
const least_ratio = 6

// A scan takes about as long as 600 searches.
const least_searches_per_scan = 50

data TooSlow { tracking: Duration, shunting: Duration, searching: Duration, scanning: Duration }
data TooSlowInSnow { length: Int, marks: Text, searching: Duration, scanning: Duration }
data TooSlowToAsk { asking: Duration, driving: Duration }
data Lost {}
data Mistaken {}

// Every window has as many faults as the track allows, some misread and some hidden.
fn marks_at_the_limit(track: Track, first: Int, direction: Direction) -> List<Mark> {
  var marks = List.filled_by(stretch, k => track.plate(first + k))
  for k, edit mark in marks {
    if k % 64 >= track.correction_limit() { continue }
    mark = if k % 2 == 0 { :hidden } else { opposite(mark) }
  }

  if direction is :backward { marks.reverse() }
  marks
}

fn time_tracking(track: Track, marks: [Mark]) -> Duration {
  var tracker = Tracker.new(track), found = 0
  start = Clock.monotonic()
  for mark in marks { found += Int(tracker.read(mark) is :found(_)) }
  elapsed = Clock.monotonic() - start
  if found != marks.size - 63 { fail Lost {} }
  elapsed
}

// Reads as many marks, in moves of three plates on and one back, and asks for the reckoned place
// at each turn.
fn time_shunting(track: Track, marks: [Mark]) -> Duration {
  var tracker = Tracker.new(track), found = 0, reckoned = 0
  for mark in marks[..64] { _ = tracker.read(mark) }

  start = Clock.monotonic()
  for round in 0..marks.size / 4 {
    at = 64 + 2 * round
    for mark in marks[at..at + 3] { found += Int(tracker.read(mark) is :found(_)) }
    tracker.turn_back()
    reckoned += Int(tracker.reckoned_place() is not none)
    found += Int(tracker.read(marks[at + 2]) is :found(_))
    tracker.turn_back()
    reckoned += Int(tracker.reckoned_place() is not none)
  }

  elapsed = Clock.monotonic() - start
  if found != marks.size or reckoned != marks.size / 2 { fail Lost {} }
  elapsed
}

fn time_searching(track: Track, marks: [Mark]) -> Duration {
  var found = 0
  start = Clock.monotonic()
  for end in 1..=marks.size { found += Int(track.locate(marks[..end]) is :found(_)) }
  elapsed = Clock.monotonic() - start
  if found != marks.size - 63 { fail Lost {} }
  elapsed
}

// The time to find one window by a look at every place, in one direction and with no errors.
fn time_scanning(track: Track, first: Int) -> Duration {
  var wanted: u64 = 0, bits: u64 = 0, found = 0
  for k in 0..64 {
    wanted = wanted * 2 + u64(Int(track.plate(first + k) is :long))
  }

  start = Clock.monotonic()
  for position in 0..track.length() {
    bits = (bits <<% 1) | u64(Int(track.plate(position) is :long))
    found += Int(bits == wanted)
  }

  if found != 1 { fail Lost {} }
  Clock.monotonic() - start
}

// A window from anywhere on the track, in either direction, with misread marks up to the limit,
// up to four drifts, and snow between them that ranges from none to total.
fn snowy_window(track: Track, edit rng: random.Rng) -> List<Mark> {
  first = rng.below(track.length() - 63)
  var marks = List.filled_by(64, k => track.plate(first + k))
  for k in rng.sample(List.filled_by(64, k => k), rng.below(track.correction_limit() + 1)) {
    marks[k] = opposite(marks[k])
  }

  drift_count = rng.below(5)
  for _ in 0..drift_count {
    size = rng.below(64 / drift_count + 1)
    start = rng.below(65 - size)
    for k in start..start + size { marks[k] = :hidden }
  }

  snow = rng.float().powi(4)
  for edit mark in marks {
    if rng.chance(snow) { mark = :hidden }
  }

  if rng.chance(0.5) { marks.reverse() }
  marks
}

// Fails if a window takes as long to look up as a scan does, however often it's tried.
fn check_beats_a_scan(track: Track, marks: [Mark], scanning: Duration) {
  var searching = 1h
  for _ in 0..rounds {
    start = Clock.monotonic()
    if track.locate(marks) == :unknown(:nothing_fits) { fail Lost {} }
    searching = min(searching, Clock.monotonic() - start)
    if searching < scanning { return }
  }

  picture = marks.map(mark => if mark is :hidden { "*" } else { "." }).join("")
  fail TooSlowInSnow { length: track.length(), marks: picture, searching, scanning }
}

fn check_snow(track: Track) {
  var scanning = 1h
  for _ in 0..rounds { scanning = min(scanning, time_scanning(track, 0)) }

  // One drift passes through the window.
  for drift in 0..40 {
    marks = List.filled_by(64, k => {
      if drift <= k < drift + 25 { Mark.hidden } else { track.plate(1_000 + k) }
    })

    check_beats_a_scan(track, marks, scanning)
  }

  var rng = random.new(1)
  for _ in 0..5_000 {
    check_beats_a_scan(track, snowy_window(track, edit rng), scanning)
  }
}

fn check_within_the_limit(track: Track) {
  for direction in Direction.all {
    var tracking = 1h, shunting = 1h, searching = 1h, scanning = 1h
    for round in 0..rounds {
      marks = marks_at_the_limit(track, round * stretch, direction)
      tracking = min(tracking, time_tracking(track, marks))
      shunting = min(shunting, time_shunting(track, marks))
      searching = min(searching, time_searching(track, marks))
      scanning = min(scanning, time_scanning(track, round * stretch))
    }

    Console.print("{stretch} marks {direction}: tracked in {tracking}, searched in {searching}")
    Console.print("{stretch} marks and {stretch / 2} turns: tracked in {shunting}")
    Console.print("{track.length()} plates: scanned in {scanning}")
    if max(tracking, shunting) * least_ratio > searching
        or searching * least_searches_per_scan > scanning * stretch {
      fail TooSlow { tracking, shunting, searching, scanning }
    }
  }
}

// The branch has plates of its own, so the answer takes all of it.
fn check_asking(track: Track) {
  register = Register { taps: 0xa5c5_3f3c, seed: 12_345 }
  branch = Track.lay_out(Plan { length: stretch, protection: 1, register })
  var asking = 1h, driving = 1h, tracker = Tracker.new(track)
  for _ in 0..rounds {
    start = Clock.monotonic()
    if track.mistakes(branch) { fail Mistaken {} }
    asked = Clock.monotonic()
    tracker.restart()
    for position in 0..stretch {
      if tracker.read(branch.plate(position)) is :found(_) { fail Mistaken {} }
    }

    asking = min(asking, asked - start)
    driving = min(driving, Clock.monotonic() - asked)
  }

  Console.print("{stretch} plates of another line: checked in {asking}, driven in {driving}")
  if asking > driving * 2 { fail TooSlowToAsk { asking, driving } }
}

fn main() {
  check_within_the_limit(Track.lay_out(Plan { length: 225_105, protection: 4 }))
  for (length, protection) in [(988_232, 3), (2_500_000, 2), (5_000_000, 1)] {
    track = Track.lay_out(Plan { length, protection })
    check_snow(track)
    check_asking(track)
  }
}

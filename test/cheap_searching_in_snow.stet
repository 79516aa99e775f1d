// Checks that no drift or snow makes a search as slow as a look at every place. They're timed on
// the same machine, and the best of many runs counts, so other work can't decide the outcome.
import railmarks { Mark, Plan, Track }
import random
import ../helpers/marks { opposite }
import ../helpers/scanning { time_scanning }

const rounds = 40

data TooSlowInSnow { length: Int, marks: Text, searching: Duration, scanning: Duration }
data Lost {}

// A window from anywhere on the track, in either direction, with misread marks up to the limit,
// up to four drifts, and snow between them that ranges from none to total.
fn snowy_window(track: Track, edit rng: random.Rng) -> List<Mark> {
  first = rng.below(track.length() - 63)
  var marks = List.filled_by(64, k => track.plate(first + k))
  for k in rng.sample(List.filled_by(64, k => k), rng.below(track.correction_limit() + 1)) {
    marks[k] = opposite(marks[k])
  }

  drift_count = rng.below(5)
  for _ in 0..drift_count {
    size = rng.below(64 / drift_count + 1)
    start = rng.below(65 - size)
    for k in start..start + size { marks[k] = :hidden }
  }

  snow = rng.float().powi(4)
  for edit mark in marks {
    if rng.chance(snow) { mark = :hidden }
  }

  if rng.chance(0.5) { marks.reverse() }
  marks
}

// Fails if a window takes as long to look up as a scan does, however often it's tried.
fn check_beats_a_scan(track: Track, marks: [Mark], scanning: Duration) {
  var searching = 1h
  for _ in 0..rounds {
    start = Clock.monotonic()
    if track.locate(marks) == :unknown(:nothing_fits) { fail Lost {} }
    searching = min(searching, Clock.monotonic() - start)
    if searching < scanning { return }
  }

  picture = marks.map(mark => if mark is :hidden { "*" } else { "." }).join("")
  fail TooSlowInSnow { length: track.length(), marks: picture, searching, scanning }
}

fn check_snow(track: Track) {
  var scanning = 1h
  for _ in 0..rounds { scanning = min(scanning, time_scanning(track, 0)) }

  // One drift passes through the window.
  for drift in 0..40 {
    marks = List.filled_by(64, k => {
      if drift <= k < drift + 25 { Mark.hidden } else { track.plate(1_000 + k) }
    })

    check_beats_a_scan(track, marks, scanning)
  }

  var rng = random.new(1)
  for _ in 0..5_000 {
    check_beats_a_scan(track, snowy_window(track, edit rng), scanning)
  }
}

fn main() {
  for (length, protection) in [(988_232, 3), (2_500_000, 2), (5_000_000, 1)] {
    check_snow(Track.lay_out(Plan { length, protection }))
  }
}

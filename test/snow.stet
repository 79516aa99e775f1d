// Compares the answers in snow with a look at every place, on tracks that are long enough for the
// index to have wide keys. The ordinary tests' keys are too narrow to hold many hidden marks.
import railmarks { Answer, Direction, Fix, Mark, Plan, Track, Tracker }
import random
import ../helpers/marks { opposite }

const window = 64

data Disagreement { length: Int, marks: Text, given: Text, expected: Text }

// `longs` has a bit for each mark that's long, and `seen` for each that isn't hidden.
data Packed { longs: u64, seen: u64 }

fn packed(marks: [Mark]) -> Packed {
  var longs: u64 = 0, seen: u64 = 0
  for mark in marks {
    longs = longs * 2 + u64(Int(mark is :long))
    seen = seen * 2 + u64(Int(mark is not :hidden))
  }

  Packed { longs, seen }
}

// The plates of each window, going forward, in order of its first plate.
fn all_windows(track: Track) -> List<u64> {
  var windows = List<u64>(), bits: u64 = 0
  for position in 0..track.length() {
    bits = (bits <<% 1) | u64(Int(track.plate(position) is :long))
    if position >= window - 1 { windows.push(bits) }
  }

  windows
}

simd fn plain_locate(windows: [u64], distance: Int, marks: [Mark]) -> Answer {
  limit = (distance - 1) / 2
  hidden = marks.count(mark => mark is :hidden)
  var answer: Answer = :unknown(:nothing_fits)
  for direction in Direction.all {
    reading = if direction is :forward { packed(marks) } else { packed(marks.reversed()) }
    for first, plates in windows {
      misread = ((plates ^ reading.longs) & reading.seen).count_ones()
      if misread > limit { continue }
      if answer is :found(_) { return :unknown(:several_fit) }
      position = if direction is :forward { first + window - 1 } else { first }
      is_firm = 2 * misread + hidden < distance
      answer = :found(Fix { position, direction, misread, hidden, is_firm })
    }
  }

  answer
}

// A stretch of a little more than a window, from anywhere on the track and in either direction.
fn snowy_stretch(track: Track, snow: F64, misread: Int, edit rng: random.Rng) -> List<Mark> {
  count = window + 2
  first = rng.below(track.length() - count + 1)
  var marks = List.filled_by(count, k => {
    if rng.chance(snow) { Mark.hidden } else { track.plate(first + k) }
  })

  for k in rng.sample(List.filled_by(count, k => k), misread) {
    marks[k] = opposite(track.plate(first + k))
  }

  if rng.chance(0.5) { marks.reverse() }
  marks
}

fn compare(track: Track, windows: [u64], marks: [Mark]) {
  var tracker = Tracker.new(track)
  for at, mark in marks {
    tracked = tracker.read(mark)
    if at < window - 1 { continue }
    last = marks[..=at].last_items(window)
    expected = plain_locate(windows, track.distance, last)
    for given in [tracked, track.locate(last)] {
      if given == expected { continue }
      fail Disagreement {
        length: track.length(),
        marks: "{last}",
        given: "{given}",
        expected: "{expected}",
      }
    }
  }
}

fn main() {
  var rng = random.new(1)
  for (length, protection) in [(28_171, 5), (225_105, 4), (988_232, 3), (1_100_000, 1)] {
    track = Track.lay_out(Plan { length, protection })
    windows = all_windows(track)
    for snow in [0.05, 0.15, 0.3, 0.4, 0.5, 0.7] {
      for round in 0..40 {
        misread = round % (track.correction_limit() + 2)
        compare(track, windows, snowy_stretch(track, snow, misread, edit rng))
      }
    }
  }
}

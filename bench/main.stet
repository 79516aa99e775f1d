// Times a track and checks every answer. It takes a length and a protection.
import railmarks { Answer, Mark, Plan, Track, Tracker }
import random
import ../helpers/marks { opposite }

const lookup_count = 20_000
const leg_count = 1_000

data Usage {}

Usage is Shown {
  fn text(self) -> Text { "usage: bench LENGTH PROTECTION" }
}

// Reads a stretch of plates, with each hidden by this chance.
fn read_plates(
  track: Track,
  first: Int,
  count: Size,
  snow: F64,
  edit rng: random.Rng,
) -> List<Mark> {
  List.filled_by(count, k => if rng.chance(snow) { Mark.hidden } else { track.plate(first + k) })
}

// Restarts at random places, in both directions, with as many misread plates as the track allows.
fn time_lookups(track: Track, edit rng: random.Rng) {
  window = track.window()
  var queries = List<List<Mark>>(), positions = List<Int>()
  for query in 0..lookup_count {
    first = rng.below(track.length() - window + 1)
    var marks = read_plates(track, first, window, 0.0, edit rng)
    for k in rng.sample(List.filled_by(window, k => k), track.correction_limit()) {
      marks[k] = opposite(marks[k])
    }

    if query % 2 == 1 { marks.reverse() }
    queries.push(marks)
    positions.push(if query % 2 == 1 { first } else { first + window - 1 })
  }

  start = Clock.monotonic()
  var exact = 0
  for query, marks in queries {
    if track.locate(marks) is :found(fix)
        and fix.position == positions[query]
        and (fix.direction is :backward) == (query % 2 == 1) {
      exact += 1
    }
  }

  Console.print(
    "locate: {nanoseconds_each(start, lookup_count)} ns each, {lookup_count - exact} missed"
  )
}

// Drives the first 100,000 plates, or all of a shorter track.
fn time_tracking(track: Track, snow_percent: Int, edit rng: random.Rng) {
  marks = read_plates(track, 0, min(track.length(), 100_000), F64(snow_percent) / 100.0, edit rng)
  var tracker = Tracker.new(track), wrong = 0, unknown = 0
  start = Clock.monotonic()
  for position, mark in marks {
    match tracker.read(mark) {
      :found(fix) => if fix.position != position or fix.direction is :backward { wrong += 1 }
      :unknown(_) => unknown += 1
    }
  }

  Console.print(
    "read in {snow_percent}% snow: {nanoseconds_each(start, marks.size)} ns each, {unknown} unknown, {wrong} wrong"
  )
}

// Shuttles over the last 100 plates, and asks for the reckoned place at each.
fn time_shuttling(track: Track, edit rng: random.Rng) {
  count = min(track.length(), 100)
  first = track.length() - count
  marks = read_plates(track, first, count, 0.0, edit rng)
  var tracker = Tracker.new(track), wrong = 0
  for mark in marks { _ = tracker.read(mark) }

  start = Clock.monotonic()
  for leg in 0..leg_count {
    tracker.turn_back()
    for step in 0..count {
      at = if leg % 2 == 0 { count - 1 - step } else { step }
      _ = tracker.read(marks[at])
      if tracker.reckoned_place()?.position != first + at { wrong += 1 }
    }
  }

  Console.print(
    "read and reckon between turns: {nanoseconds_each(start, leg_count * count)} ns each, {wrong} wrong"
  )
}

// The slowest mark on a drive through one drift.
fn slowest_in_drift(track: Track, drift: Int) -> Duration {
  var tracker = Tracker.new(track), slowest = 0s
  for position in 0..min(track.length(), 200) {
    mark = if 64 <= position < 64 + drift { Mark.hidden } else { track.plate(position) }
    start = Clock.monotonic()
    _ = tracker.read(mark)
    slowest = max(slowest, Clock.monotonic() - start)
  }

  slowest
}

// Each drift is driven twice, since one mark's time is easily spoiled by other work.
fn time_drifts(track: Track) {
  var slowest = 0s
  for drift in 1..=64 {
    slowest = max(slowest, min(slowest_in_drift(track, drift), slowest_in_drift(track, drift)))
  }

  Console.print("slowest read in a drift: {slowest}")
}

fn nanoseconds_each(start: MonotonicTime, count: Int) -> Int {
  (Clock.monotonic() - start).micros() * 1000 / count
}

fn main() {
  [length, protection] = Env.args() else fail Usage {}
  plan = Plan {
    length: length.to_int() else fail Usage {},
    protection: Size.of(protection.to_int() else fail Usage {}) else fail Usage {},
  }

  start = Clock.monotonic()
  track = Track.lay_out(plan)
  Console.print("lay out: {(Clock.monotonic() - start).ms()} ms, distance {track.distance}")

  var rng = random.new(1)
  time_lookups(track, edit rng)
  for snow_percent in [0, 2, 10, 30] { time_tracking(track, snow_percent, edit rng) }
  time_shuttling(track, edit rng)
  time_drifts(track)
}

// Keeps the report of a long track in a file between runs, as README.md shows, and lengthens it.
import io
import json { Json }
import railmarks { Counts, Plan, Track, Tracker }
import ../helpers/marks { opposite }

const length = 900_000

// Three plates in each window are bent, which is as many as the track allows.
const spacing = 22

data Saved is Json { counts: Counts }
data WrongReport { listed: Int, expected: Int }

fn switch_off(tracker: Tracker, file: Path) {
  io.save(file, json.encode(Saved { counts: tracker.counts() }))
}

fn switch_on(track: Track, file: Path) -> Tracker {
  Tracker.resume(track, json.decode<Saved>(io.read(file)).counts)
}

// The bent plates only read wrong on the way out.
fn return_trip(edit tracker: Tracker) {
  for position in 0..length {
    plate = tracker.track.plate(position)
    _ = tracker.read(if position % spacing == 0 { opposite(plate) } else { plate })
  }

  tracker.turn_back()
  for position in reverse 0..length { _ = tracker.read(tracker.track.plate(position)) }
}

fn check_report(tracker: Tracker, expected: [Int]) {
  listed = tracker.faulty_plates()
  if listed != expected {
    fail WrongReport { listed: listed.size, expected: expected.size }
  }
}

fn main() {
  io.make_folders("tmp")
  file: Path = "tmp/saved_counts.json"
  track = Track.lay_out(Plan { length, protection: 3 })
  switch_off(Tracker.new(track), file)
  for _ in 0..3 {
    var tracker = switch_on(track, file)
    check_report(tracker, [])
    return_trip(edit tracker)
    switch_off(tracker, file)
  }

  bent = List.filled_by(length.ceil_div(spacing), k => k * spacing)
  check_report(switch_on(track, file), bent)
  check_report(switch_on(track.lengthen(2_000), file), bent)
  io.remove(file)
}

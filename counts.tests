import ./layout { Direction }
import ./register { Register }
import ./streaks { PlateCount }
import ./track { Plan, Track }
import ./tracker { Tracker }
import ./weather { default_branch, long_track, own_register, reports, trip }

// Builds the counts again from their numbers alone, as another run would.
fn rebuilt(saved: Counts) -> Counts {
  (taps, seed) = (saved.register.taps, saved.register.seed)
  numbers = saved.plates.map((position, count) => (position, count.forward, count.backward))
  plates =
    Map.of(numbers, ((position, forward, backward)) => (position, PlateCount { forward, backward }))
  Counts { register: Register { taps, seed }, plates }
}

// The counts of a vehicle that has read plate 5,000 wrong twice going forward, and once backward.
fn three_wrong_passes() -> Counts {
  var tracker = Tracker.new(long_track())
  for direction in [Direction.forward, Direction.backward, Direction.forward] {
    trip(edit tracker, direction, wrong: [5_000])
  }

  tracker.counts()
}

test "the report outlasts the program" {
  var first = Tracker.new(long_track())
  trip(edit first, :forward, wrong: [5_000])
  trip(edit first, :backward, wrong: [5_000])

  var second = Tracker.resume(long_track(), rebuilt(first.counts()))
  expect second.reckoned_place() is none and reports(second) == [[5_000], [5_000], []]
  trip(edit second, :forward, wrong: [5_000])
  expect second.faulty_plates() == [5_000] and second.counts() == three_wrong_passes()
}

test "the report outlasts lengthening" {
  var tracker = Tracker.resume(long_track().lengthen(2_000), three_wrong_passes())
  expect reports(tracker) == [[5_000], [5_000], [5_000]]
  trip(edit tracker, :forward)
  expect reports(tracker) == [[5_000], [], []]
}

test "counts are refused on a track that lacks their plate, or has another register" {
  expect default_branch().register == long_track().register
  expect Tracker.resume(default_branch(), three_wrong_passes()) fails :off_track(5_000)

  other = Track.lay_out(Plan { length: 10_000, protection: 3, register: own_register })
  expect Tracker.resume(other, three_wrong_passes()) fails :other_register
}

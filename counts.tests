import random
import ./helpers/drives { drive, reports, span, trip }
import ./helpers/tracks { UsefulWindow, default_branch, long_track, own_register, some_track }
import ./track { Plan, Track }

// Builds the counts again from their numbers alone, as another run would.
fn rebuilt(saved: Counts) -> Counts {
  (taps, seed) = (saved.register.taps, saved.register.seed)
  numbers = saved.plates.map((position, count) => (position, count.forward, count.backward))
  plates =
    Map.of(numbers, ((position, forward, backward)) => (position, PlateCount { forward, backward }))
  Counts { register: Register { taps, seed }, plates }
}

// The counts of a vehicle that has read plate 5,000 wrong twice going forward, and once backward.
fn three_wrong_passes() -> Counts {
  var tracker = Tracker.new(long_track())
  for direction in [Direction.forward, Direction.backward, Direction.forward] {
    trip(edit tracker, direction, wrong: [5_000])
  }

  tracker.counts()
}

test "the report outlasts the program" {
  var first = Tracker.new(long_track())
  trip(edit first, :forward, wrong: [5_000])
  trip(edit first, :backward, wrong: [5_000])

  var second = Tracker.resume(long_track(), rebuilt(first.counts()))
  expect second.reckoned_place() is none and reports(second) == [[5_000], [5_000], []]
  trip(edit second, :forward, wrong: [5_000])
  expect second.faulty_plates() == [5_000] and second.counts() == three_wrong_passes()
}

test "the report outlasts lengthening" {
  var tracker = Tracker.resume(long_track().lengthen(2_000), three_wrong_passes())
  expect reports(tracker) == [[5_000], [5_000], [5_000]]
  trip(edit tracker, :forward)
  expect reports(tracker) == [[5_000], [], []]
}

test "counts carry over to another plan with the same register" {
  register = long_track().register
  plan = each(
    Plan { length: 20_000, protection: 4, register },
    Plan { length: 6_000, protection: 2, window: 48, register },
  )

  saved = Counts {
    register,
    plates: Map.of_pairs([(5_000, PlateCount { forward: 2, backward: 1 })]),
  }

  tracker = Tracker.resume(Track.lay_out(plan), saved)
  expect tracker.faulty_plates() == [5_000] and tracker.counts() == saved
  expect saved == three_wrong_passes()
}

test "counts are refused on a track that lacks their plate, or has another register" {
  expect default_branch().register == long_track().register
  expect Tracker.resume(default_branch(), three_wrong_passes()) fails :off_track(5_000)

  other = Track.lay_out(Plan { length: 10_000, protection: 3, register: own_register })
  expect Tracker.resume(other, three_wrong_passes()) fails :other_register
}

fn refusal_text(plan: Plan) -> Text? {
  _ = Tracker.resume(Track.lay_out(plan), three_wrong_passes()) catch CountsRefusal(reason) {
    return "{reason}"
  }

  none
}

test "a refusal says why in words, and names the register if the counts have both faults" {
  expect refusal_text(Plan { length: 3_000, protection: 3, register: own_register })
    == "the counts come from a track with another register"
  expect refusal_text(Plan { length: 5_000, protection: 5 })
    == "the counts name plate 5000, which is off the track"
}

test "counts may name the plates at both ends, in any order, but none beyond" {
  track = Track.lay_out(Plan { length: 100, protection: 3 })
  most = PlateCount { forward: 255, backward: 255 }
  var counts = Counts {
    register: track.register,
    plates: Map.of_pairs([(99, most), (50, PlateCount {}), (0, most)]),
  }

  expect Tracker.resume(track, counts).faulty_plates(passes: 255) == [0, 99]

  stray = each(-1, 100, Int.min_value(), Int.max_value())
  counts.plates[stray] = PlateCount {}
  expect Tracker.resume(track, counts) fails :off_track(stray)
}

test "a register is another if its taps or its seed differ, even with no plates named" {
  own = long_track().register
  register = each(Register { ..own, taps: own.taps ^ 1 }, Register { ..own, seed: own.seed ^ 1 })
  expect Tracker.resume(long_track(), Counts { register, plates: Map() }) fails :other_register
}

// One vehicle is restarted between outings. The other is switched off, and keeps only its counts.
test "a tracker that starts from saved counts goes on as a restarted one does" (
  window: UsefulWindow,
  seed: u64,
) {
  track = some_track(window, 3 * window)
  plates = span(0, track.length() - 1)
  var kept = Tracker.new(track), saved = kept.counts(), rng = random.new(seed)
  bent = rng.sample(plates, rng.below(track.distance + 2))
  for _ in 0..5 {
    kept.restart()
    var resumed = Tracker.resume(track, rebuilt(saved)), at = try rng.choice(plates)
    for leg in 0..1 + rng.below(4) {
      end = if leg % 2 == 0 { at + rng.below(plates.size - at) } else { rng.below(at + 1) }
      snow = rng.float().powi(6)
      (wrong, hidden) = (bent.filter(_ => rng.chance(0.8)), plates.filter(_ => rng.chance(snow)))
      expect drive(edit resumed, span(at, end), wrong, hidden).answers
        == drive(edit kept, span(at, end), wrong, hidden).answers
      expect resumed.reckoned_place() == kept.reckoned_place() and reports(resumed) == reports(kept)
      resumed.turn_back()
      kept.turn_back()
      at = end
    }

    saved = resumed.counts()
    expect saved.plates.keys() == kept.faulty_plates(passes: 1)
  }
}

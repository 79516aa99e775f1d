import random
import ./layout { Direction }
import ./track { Plan, Track }
import ./tracker { Tracker }
import ./weather

const length = 200

fn new_tracker() -> Tracker { Tracker.new(Track.lay_out(Plan { length, protection: 4 })) }

// Drives the whole track after a restart.
fn drive(edit tracker: Tracker, direction: Direction, wrong: [Int], hidden: [Int] = []) {
  tracker.restart()
  for step in 0..length {
    at = if direction is :forward { step } else { length - 1 - step }
    is_long = (tracker.track.plate(at) is :long) != wrong.has(at)
    _ = tracker.read(if hidden.has(at) { :hidden } else { weather.mark(is_long) })
  }
}

test "a plate is reported on its third wrong pass, even at an end of the track" {
  var tracker = new_tracker()
  wrong = [0, 63, 64, 199]
  drive(edit tracker, :forward, wrong)
  drive(edit tracker, :backward, wrong)
  expect tracker.faulty_plates().is_empty() and tracker.faulty_plates(passes: 2) == wrong
  drive(edit tracker, each(Direction.all), wrong)
  expect tracker.faulty_plates() == wrong and tracker.faulty_plates(passes: 4).is_empty()
}

test "snow neither blames a plate nor clears it, and a right reading clears it" {
  var tracker = new_tracker()
  for _ in 0..3 { drive(edit tracker, :forward, [70], hidden: [90]) }
  drive(edit tracker, :forward, [], hidden: [70, 90])
  expect tracker.faulty_plates() == [70] and tracker.faulty_plates(passes: 1) == [70]
  drive(edit tracker, :backward, [])
  expect tracker.faulty_plates(passes: 1).is_empty()
}

test "a plate that's read while the vehicle is lost is judged once it's found" {
  var tracker = new_tracker()
  drive(edit tracker, :forward, [131], hidden: List.filled_by(60, k => 70 + k))
  expect tracker.faulty_plates(passes: 1) == [131] and tracker.faulty_plates(passes: 2).is_empty()
}

test "a plate that has been wrong for a long time stays reported" {
  var tracker = new_tracker()
  for _ in 0..260 { drive(edit tracker, :forward, [5]) }
  expect tracker.faulty_plates(passes: 255) == [5]
}

type Look = right | wrong | hidden
type Pass { direction: Direction, looks: [Look; 4] }

test "the report agrees with each plate's history" (passes: [Pass; 7], seed: u64) {
  var tracker = new_tracker(), rng = random.new(seed)
  watched = rng.sample(List.filled_by(length, at => at), 4).sorted()
  var histories = List.filled(4, List<Look>())
  for pass in passes {
    var wrong = List<Int>(), hidden = List<Int>()
    for k, look in pass.looks {
      if look is :wrong { wrong.push(watched[k]) }
      if look is :hidden { hidden.push(watched[k]) } else { histories[k].push(look) }
    }

    drive(edit tracker, pass.direction, wrong, hidden)
    for count in 1..=3 {
      var expected = List<Int>()
      for k, history in histories {
        if history.last_items(count) == List.filled(count, Look.wrong) { expected.push(watched[k]) }
      }

      expect tracker.faulty_plates(count) == expected
    }
  }
}

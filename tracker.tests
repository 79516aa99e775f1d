import random
import ./helpers/drives { drive, fix_at, mark_of, span }
import ./helpers/tracks { UsefulWindow, long_track, some_track, views_of }
import ./plain
import ./track { Plan }

test "a vehicle is found after one window, and followed to the end" {
  track = Track.lay_out(Plan { length: 200, protection: 3 })
  var tracker = Tracker.new(track)
  for position in 20..200 {
    expect tracker.read(track.plate(position))
      == if position < 83 { :unknown(:too_few_marks) } else { fix_at(position, :forward) }
  }

  tracker.restart()
  for position in reverse 0..199 {
    expect tracker.read(track.plate(position))
      == if position > 135 { :unknown(:too_few_marks) } else { fix_at(position, :backward) }
  }
}

test "a vehicle isn't followed off either end" {
  track = Track.lay_out(Plan { length: 100, protection: 3 })
  outward = List.filled_by(100, at => track.plate(at))
  var tracker = Tracker.new(track)
  for mark in each(outward, outward.reversed()) { _ = tracker.read(mark) }
  expect tracker.read(each(Mark.all)) == :unknown(:nothing_fits)
}

test "a vehicle is lost in a drift, and found beyond it" {
  track = Track.lay_out(Plan { length: 400, protection: 3 })
  var tracker = Tracker.new(track)
  answers = List.filled_by(400, at => {
    tracker.read(if 100 <= at < 200 { :hidden } else { track.plate(at) })
  })

  expect answers[199] == :unknown(:several_fit)
  expect answers[263] == fix_at(263, :forward)
  for at in 63..400 {
    expect answers[at] is :found(fix) and fix.position == at
      or answers[at] == :unknown(:several_fit)
  }
}

// The tracker is only told about `restart`.
type Event = drive(u8) | drive_in_snow(u8) | misread | skip(u8) | untold_turn | restart

test "whatever happens, it answers as a look at every place would" (
  window: UsefulWindow,
  events: [Event; 6],
  seed: u64,
) {
  track = some_track(window, window + 40)
  views = views_of(track)
  plates = plain.plates(track.register, track.length())
  var tracker = Tracker.new(track), rng = random.new(seed)
  var marks = List<Mark>(), at = 0, step = 1
  first: List<Event> = [:drive(u8(window))]
  for event in first + events {
    var count = 0
    match event {
      :drive(plates_passed) | :drive_in_snow(plates_passed) => count = plates_passed % 80
      :misread => count = 1
      :skip(plates_passed) => at += step * plates_passed
      :untold_turn => step = -step
      :restart => {
        tracker.restart()
        marks.clear()
      }
    }

    for _ in 0..count {
      is_long = plates[at.floor_mod(plates.size)] != (event is :misread)
      mark = if event is :drive_in_snow(_) and rng.chance(0.4) {
        Mark.hidden
      } else {
        mark_of(is_long)
      }

      marks.push(mark)
      at += step
      expect tracker.read(mark)
        == if marks.size < window {
          :unknown(:too_few_marks)
        } else {
          plain.locate(views, track.distance, marks.last_items(window))
        }
    }
  }
}

// Each leg has its own weather. Now and then the vehicle skips a plate, turns without saying so or
// runs off the track, where every mark is hidden.
test "whatever happens, the answers, the report and the reckoning are a plain tracker's" (
  window: UsefulWindow,
  seed: u64,
) {
  track = some_track(window, 2 * window + 10)
  plates = plain.plates(track.register, track.length())
  var tracker = Tracker.new(track), model = plain.Tracker.new(plates, window)
  var rng = random.new(seed), at = 0, step = 1
  for _ in 0..16 {
    (snow, misreads) = (rng.float().powi(6), rng.float().powi(6) / 2.0)
    for _ in 0..rng.below(try rng.choice([3, window, 2 * window])) {
      if not (-2 <= at < plates.size + 2) { break }
      mark = if plates.get(at) is some(is_long) and not rng.chance(snow) {
        mark_of(is_long != rng.chance(misreads))
      } else {
        Mark.hidden
      }

      expect tracker.read(mark) == model.read(mark)
      expect tracker.reckoned_place() == model.reckoned
      at += step
    }

    for passes in 1..=3 {
      expect tracker.faulty_plates(passes) == model.faulty_plates(passes)
    }

    if rng.chance(0.05) { at += step }
    if rng.chance(0.05) {
      tracker.restart()
      model.restart()
    }

    for _ in 0..try rng.choice([0, 1, 1, 1, 2, 3]) {
      step = -step
      at += step
      if rng.chance(0.03) { continue }
      tracker.turn_back()
      model.turn_back()
    }

    expect tracker.reckoned_place() == model.reckoned
  }
}

test "two vehicles on one track don't disturb each other" {
  track = Track.lay_out(Plan { length: 200, protection: 3 })
  var up = Tracker.new(track), down = Tracker.new(track)
  for step in 0..200 {
    is_long = (track.plate(step) is :long) != (step == 70)
    going_up = up.read(mark_of(is_long))
    going_down = down.read(track.plate(199 - step))
    if step < 63 { continue }
    expect going_up is :found(fix) and fix.position == step
    expect going_down is :found(fix) and fix.position == 199 - step
  }

  expect up.faulty_plates(passes: 1) == [70] and down.faulty_plates(passes: 1).is_empty()
}

// The marks can't show a slip at once, so README.md warns of these two.
test "a missed plate gives firm fixes that are one plate short, and blames sound plates" {
  var tracker = Tracker.new(long_track())
  _ = drive(edit tracker, span(4_800, 5_000))
  for at in span(5_002, 5_199) {
    position = if at <= 5_008 { at - 1 } else { at }
    answer = tracker.read(tracker.track.plate(at))
    if 5_009 <= at <= 5_052 {
      expect answer == :unknown(:nothing_fits)
    } else {
      expect answer is :found(fix)
        and (fix.position, fix.direction, fix.is_firm) == (position, :forward, true)
    }
  }

  expect tracker.faulty_plates(passes: 1) == span(5_002, 5_006)
  expect tracker.faulty_plates(passes: 2).is_empty()
}

test "an untold turn gives firm fixes that carry on forward, and blames sound plates" {
  var tracker = Tracker.new(long_track())
  _ = drive(edit tracker, span(4_800, 5_000))
  for step, at in span(5_000, 4_800) {
    (position, direction) = if step < 7 {
      (5_001 + step, Direction.forward)
    } else {
      (at, Direction.backward)
    }

    answer = tracker.read(tracker.track.plate(at))
    if 4_945 <= at <= 4_993 {
      expect answer == :unknown(:nothing_fits)
    } else {
      expect answer is :found(fix)
        and (fix.position, fix.direction, fix.is_firm) == (position, direction, true)
    }
  }

  expect tracker.faulty_plates(passes: 1) == [5_001, 5_002, 5_004, 5_005, 5_007]
}

import random
import ./plain
import ./track { Fix, Plan }
import ./weather { UsefulWindow, some_track, views_of }

test "a vehicle is found after one window, and followed to the end" {
  track = Track.lay_out(Plan { length: 200, protection: 3 })
  var tracker = Tracker.new(track)
  for position in 20..200 {
    expect tracker.read(track.plate(position))
      == if position < 83 {
        :unknown(:too_few_marks)
      } else {
        :found(Fix { position, direction: :forward, misread: 0, hidden: 0, is_firm: true })
      }
  }

  tracker.restart()
  for position in reverse 0..199 {
    expect tracker.read(track.plate(position))
      == if position > 135 {
        :unknown(:too_few_marks)
      } else {
        :found(Fix { position, direction: :backward, misread: 0, hidden: 0, is_firm: true })
      }
  }
}

test "a vehicle isn't followed off either end" {
  track = Track.lay_out(Plan { length: 100, protection: 3 })
  outward = List.filled_by(100, at => track.plate(at))
  var tracker = Tracker.new(track)
  for mark in each(outward, outward.reversed()) { _ = tracker.read(mark) }
  expect tracker.read(each(Mark.all)) == :unknown(:nothing_fits)
}

test "a vehicle is lost in a drift, and found beyond it" {
  track = Track.lay_out(Plan { length: 400, protection: 3 })
  var tracker = Tracker.new(track)
  answers = List.filled_by(400, at => {
    tracker.read(if 100 <= at < 200 { :hidden } else { track.plate(at) })
  })

  expect answers[199] == :unknown(:several_fit)
  expect answers[263]
    == :found(Fix { position: 263, direction: :forward, misread: 0, hidden: 0, is_firm: true })
  for at in 63..400 {
    expect answers[at] is :found(fix) and fix.position == at
      or answers[at] == :unknown(:several_fit)
  }
}

// The tracker is only told about `restart`.
type Event = drive(u8) | drive_in_snow(u8) | misread | skip(u8) | turn_back | restart

test "whatever happens, it answers as a look at every place would" (
  window: UsefulWindow,
  events: [Event; 6],
  seed: u64,
) {
  track = some_track(window, window + 40)
  views = views_of(track)
  plates = plain.plates(track.register, track.length())
  var tracker = Tracker.new(track), rng = random.new(seed)
  var marks = List<Mark>(), at = 0, step = 1
  first: List<Event> = [:drive(u8(window))]
  for event in first + events {
    var count = 0
    match event {
      :drive(plates_passed) | :drive_in_snow(plates_passed) => count = plates_passed % 80
      :misread => count = 1
      :skip(plates_passed) => at += step * plates_passed
      :turn_back => step = -step
      :restart => {
        tracker.restart()
        marks.clear()
      }
    }

    for _ in 0..count {
      is_long = plates[at.floor_mod(plates.size)] != (event is :misread)
      mark = if event is :drive_in_snow(_) and rng.chance(0.4) {
        Mark.hidden
      } else {
        weather.mark(is_long)
      }

      marks.push(mark)
      at += step
      expect tracker.read(mark)
        == if marks.size < window {
          :unknown(:too_few_marks)
        } else {
          plain.locate(views, track.distance, marks.last_items(window))
        }
    }
  }
}

test "two vehicles on one track don't disturb each other" {
  track = Track.lay_out(Plan { length: 200, protection: 3 })
  var up = Tracker.new(track), down = Tracker.new(track)
  for step in 0..200 {
    is_long = (track.plate(step) is :long) != (step == 70)
    going_up = up.read(weather.mark(is_long))
    going_down = down.read(track.plate(199 - step))
    if step < 63 { continue }
    expect going_up is :found(fix) and fix.position == step
    expect going_down is :found(fix) and fix.position == 199 - step
  }

  expect up.faulty_plates(passes: 1) == [70] and down.faulty_plates(passes: 1).is_empty()
}

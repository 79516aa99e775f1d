// A vehicle that turns back, and tells its tracker so.
import random
import ./helpers/drives { drive, fix_at, span }
import ./helpers/tracks { UsefulWindow, long_track, some_track }
import ./layout { Direction }
import ./reading { Mark }
import ./track { Answer }
import ./tracker { Reckoning, Tracker }

fn are_too_few(answers: [Answer]) -> Bool {
  answers.all(answer => answer == :unknown(:too_few_marks))
}

test "a vehicle keeps its fix when it turns at a terminus" {
  var tracker = Tracker.new(long_track())
  (first, last, direction) = each((9_900, 9_999, Direction.backward), (99, 0, Direction.forward))
  _ = drive(edit tracker, span(first, last))
  tracker.turn_back()
  expect tracker.reckoned_place() == Reckoning { position: last, direction, marks_since_fix: 0 }

  back = span(last, first)
  expect drive(edit tracker, back).answers == back.map(at => fix_at(at, direction))
  expect tracker.faulty_plates(passes: 1).is_empty()
}

test "shunting gives a fix once it has covered a window of different plates" {
  var tracker = Tracker.new(long_track()), answers = List<Answer>()
  for leg in [span(1_000, 1_039), span(1_039, 1_030), span(1_030, 1_062)] {
    tracker.turn_back()
    answers += drive(edit tracker, leg).answers
  }

  expect answers.size == 83 and are_too_few(answers) and tracker.reckoned_place() is none
  expect drive(edit tracker, [1_063]).answers == [fix_at(1_063, :forward)]

  tracker.turn_back()
  tracker.turn_back()
  expect drive(edit tracker, [1_064]).answers == [fix_at(1_064, :forward)]

  tracker.restart()
  expect tracker.reckoned_place() is none
}

test "a plate counts by its newest mark, and each crossing is a pass" {
  var tracker = Tracker.new(long_track())
  _ = drive(edit tracker, span(1_000, 1_100), wrong: [1_095], hidden: [1_090])

  tracker.turn_back()
  back = drive(edit tracker, span(1_100, 1_080), wrong: [1_095], hidden: [1_098, 1_097])
  expect back.answer_at(1_097) == fix_at(1_097, :backward, misread: 1, hidden: 3)
  expect back.answer_at(1_090) == fix_at(1_090, :backward, misread: 1, hidden: 2)
  expect tracker.faulty_plates(passes: 2) == [1_095] and tracker.faulty_plates(passes: 3).is_empty()

  tracker.turn_back()
  again = drive(edit tracker, span(1_080, 1_100), wrong: [1_095]).answers
  expect again.last() == fix_at(1_100, :forward, misread: 1)
  expect tracker.faulty_plates(passes: 3) == [1_095]
}

test "marks go on waiting through turns, unless they're replaced" {
  var tracker = Tracker.new(long_track())
  var answers = drive(edit tracker, span(1_000, 1_039), wrong: [1_010, 1_035]).answers
  for leg in [span(1_039, 1_030), span(1_030, 1_063)] {
    tracker.turn_back()
    answers += drive(edit tracker, leg).answers
  }

  expect answers.pop() == fix_at(1_063, :forward, misread: 1) and are_too_few(answers)
  expect tracker.faulty_plates(passes: 1) == [1_010]
}

test "a wrong mark that's replaced while it waits is never judged" {
  var tracker = Tracker.new(long_track())
  var answers = drive(edit tracker, span(1_000, 1_039), wrong: [1_020]).answers
  tracker.turn_back()
  answers += drive(edit tracker, span(1_039, 976), wrong: [1_020]).answers
  expect answers.pop() == fix_at(976, :backward, misread: 1) and are_too_few(answers)
  expect tracker.faulty_plates(passes: 1) == [1_020] and tracker.faulty_plates(passes: 2).is_empty()
}

test "a first fix in the middle of the window judges the marks on both sides" {
  var tracker = Tracker.new(long_track())
  _ = drive(edit tracker, span(1_000, 1_063), wrong: [1_010], hidden: span(1_050, 1_059))
  tracker.turn_back()
  back = drive(edit tracker, span(1_063, 1_057), wrong: [1_062]).answers
  expect back.last() is some(:found(fix)) and not fix.is_firm
  expect tracker.faulty_plates(passes: 1).is_empty()

  expect drive(edit tracker, [1_056]).answers == [fix_at(1_056, :backward, misread: 2, hidden: 6)]
  expect tracker.faulty_plates(passes: 1) == [1_010, 1_062]
}

// The window's errors are worked out from where the vehicle really was, and are kept at the limit.
test "errors within the limit give the exact place, however often the vehicle turns" (
  window: UsefulWindow,
  seed: u64,
) {
  track = some_track(window, 3 * window)
  var tracker = Tracker.new(track), rng = random.new(seed)
  var at = rng.below(track.length()), step = 1, recent = List<(Int, Mark)>()
  turn_chance = rng.float().powi(3)
  for _ in 0..400 {
    recent.retain(((plate, _)) => plate != at)
    if recent.size == window { _ = recent.remove(0) }
    has_room =
      recent.count(((plate, mark)) => mark != track.plate(plate)) < track.correction_limit()
    mark = if has_room { try rng.choice(Mark.all) } else { track.plate(at) }
    recent.push((at, mark))

    hidden = recent.count(((_, each_mark)) => each_mark is :hidden)
    errors = recent.count(((plate, each_mark)) => each_mark != track.plate(plate))
    expect tracker.read(mark)
      == if recent.size < window {
        :unknown(:too_few_marks)
      } else {
        fix_at(at, if step == 1 { :forward } else { :backward }, errors - hidden, hidden)
      }

    if rng.chance(turn_chance) or not (0 <= at + step < track.length()) {
      tracker.turn_back()
      step = -step
    } else {
      at += step
    }
  }
}

import ./layout { Direction }
import ./track { Answer, Fix }
import ./tracker { Tracker }
import ./weather { long_track, read_route, span }

fn firm_fix(position: Int, direction: Direction, misread: Int = 0, hidden: Int = 0) -> Answer {
  :found(Fix { position, direction, misread, hidden, is_firm: true })
}

fn are_too_few(answers: [Answer]) -> Bool {
  answers.all(answer => answer == :unknown(:too_few_marks))
}

test "a vehicle keeps its fix when it turns at a terminus" {
  var tracker = Tracker.new(long_track())
  (first, last, direction) = each((9_900, 9_999, Direction.backward), (99, 0, Direction.forward))
  _ = read_route(edit tracker, span(first, last))
  tracker.turn_back()

  back = span(last, first)
  expect read_route(edit tracker, back) == back.map(at => firm_fix(at, direction))
  expect tracker.faulty_plates(passes: 1).is_empty()
}

test "shunting gives a fix once it has covered a window of different plates" {
  var tracker = Tracker.new(long_track()), answers = List<Answer>()
  for leg in [span(1_000, 1_039), span(1_039, 1_030), span(1_030, 1_062)] {
    tracker.turn_back()
    answers += read_route(edit tracker, leg)
  }

  expect answers.size == 83 and are_too_few(answers)
  expect read_route(edit tracker, [1_063]) == [firm_fix(1_063, :forward)]

  tracker.turn_back()
  tracker.turn_back()
  expect read_route(edit tracker, [1_064]) == [firm_fix(1_064, :forward)]
}

test "a plate counts by its newest mark, and each crossing is a pass" {
  var tracker = Tracker.new(long_track())
  _ = read_route(edit tracker, span(1_000, 1_100), wrong: [1_095], hidden: [1_090])

  tracker.turn_back()
  back = read_route(edit tracker, span(1_100, 1_080), wrong: [1_095], hidden: [1_098, 1_097])
  expect back[1_100 - 1_097] == firm_fix(1_097, :backward, misread: 1, hidden: 3)
  expect back[1_100 - 1_090] == firm_fix(1_090, :backward, misread: 1, hidden: 2)
  expect tracker.faulty_plates(passes: 2) == [1_095] and tracker.faulty_plates(passes: 3).is_empty()

  tracker.turn_back()
  again = read_route(edit tracker, span(1_080, 1_100), wrong: [1_095])
  expect again.last() == firm_fix(1_100, :forward, misread: 1)
  expect tracker.faulty_plates(passes: 3) == [1_095]
}

test "marks go on waiting through turns, unless they're replaced" {
  var tracker = Tracker.new(long_track())
  var answers = read_route(edit tracker, span(1_000, 1_039), wrong: [1_010, 1_035])
  for leg in [span(1_039, 1_030), span(1_030, 1_063)] {
    tracker.turn_back()
    answers += read_route(edit tracker, leg)
  }

  expect answers.pop() == firm_fix(1_063, :forward, misread: 1) and are_too_few(answers)
  expect tracker.faulty_plates(passes: 1) == [1_010]
}

test "a wrong mark that's replaced while it waits is never judged" {
  var tracker = Tracker.new(long_track())
  var answers = read_route(edit tracker, span(1_000, 1_039), wrong: [1_020])
  tracker.turn_back()
  answers += read_route(edit tracker, span(1_039, 976), wrong: [1_020])
  expect answers.pop() == firm_fix(976, :backward, misread: 1) and are_too_few(answers)
  expect tracker.faulty_plates(passes: 1) == [1_020] and tracker.faulty_plates(passes: 2).is_empty()
}

test "a first fix in the middle of the window judges the marks on both sides" {
  var tracker = Tracker.new(long_track())
  _ = read_route(edit tracker, span(1_000, 1_063), wrong: [1_010], hidden: span(1_050, 1_059))
  tracker.turn_back()
  back = read_route(edit tracker, span(1_063, 1_057), wrong: [1_062])
  expect back.last() is some(:found(fix)) and not fix.is_firm
  expect tracker.faulty_plates(passes: 1).is_empty()

  expect read_route(edit tracker, [1_056]) == [firm_fix(1_056, :backward, misread: 2, hidden: 6)]
  expect tracker.faulty_plates(passes: 1) == [1_010, 1_062]
}

import random
import ./helpers/drives { drive, span }
import ./helpers/tracks { UsefulWindow, long_track, some_track }
import ./layout { Direction }
import ./tracker { Reckoning, Tracker }

fn reckoned(position: Int, direction: Direction, marks_since_fix: Int) -> Reckoning {
  Reckoning { position, direction, marks_since_fix }
}

test "the reckoned place carries a vehicle through a drift" {
  var tracker = Tracker.new(long_track())
  run = drive(edit tracker, span(1_900, 2_200), hidden: span(2_000, 2_099))
  for at in run.route {
    count = if 2_010 <= at <= 2_152 { at - 2_009 } else { 0 }
    expect run.reckoned_at(at)
      == if at < 1_963 { none } else { some(reckoned(at, :forward, count)) }
  }

  expect run.answer_at(2_099) == :unknown(:several_fit)
  expect run.reckoned_at(2_099) == reckoned(2_099, :forward, 90)
}

test "the reckoned place follows a turn in a drift" {
  var tracker = Tracker.new(long_track())
  drift = span(2_000, 2_099)
  _ = drive(edit tracker, span(1_900, 2_099), hidden: drift)
  tracker.turn_back()
  expect tracker.reckoned_place() == reckoned(2_099, :backward, 90)
  tracker.turn_back()
  expect tracker.reckoned_place() == reckoned(2_099, :forward, 90)
  tracker.turn_back()

  run = drive(edit tracker, span(2_099, 1_900), hidden: drift)
  expect run.reckoned_at(2_000) == reckoned(2_000, :backward, 190)
  expect run.reckoned_at(1_947) == reckoned(1_947, :backward, 243)
  expect run.answer_at(1_946) is :found(fix) and fix.is_firm and fix.position == 1_946
}

test "a reckoned place that stops fitting is dropped, and only a firm fix starts another" {
  var tracker = Tracker.new(long_track())
  run = drive(edit tracker, span(100, 400), wrong: span(200, 205), hidden: span(206, 235))
  expect run.reckoned_at(204) == reckoned(204, :forward, 0)
  for at in 205..=288 { expect run.reckoned_at(at) is none }
  expect run.answer_at(240) is :found(fix) and fix.position == 3_025 and not fix.is_firm
  expect run.reckoned_at(289) == reckoned(289, :forward, 0)
  expect tracker.faulty_plates(passes: 1) == span(200, 204)
}

test "the reckoned place is dropped when it would leave the track" {
  var tracker = Tracker.new(long_track())
  (route, direction) =
    each((span(9_900, 9_999), Direction.forward), (span(99, 0), Direction.backward))

  _ = drive(edit tracker, route, hidden: route.last_items(20))
  expect tracker.reckoned_place() == reckoned(route[99], direction, 10)
  _ = tracker.read(:hidden)
  expect tracker.reckoned_place() is none
}

test "in steady snow the reckoned place goes on, but judges no plate" {
  var tracker = Tracker.new(long_track())
  snow = span(1_000, 1_300).filter(at => at % 4 == 0)
  run = drive(edit tracker, span(900, 1_300), wrong: [1_155], hidden: snow)
  for at in run.route {
    expect (run.answer_at(at) is :found(fix) and fix.is_firm) == (963 <= at <= 1_039)
  }

  expect tracker.reckoned_place() == reckoned(1_300, :forward, 261)
  expect tracker.faulty_plates(passes: 1).is_empty()
}

test "there's no reckoned place without a firm fix" {
  var tracker = Tracker.new(long_track())
  route = span(1_000, 1_300)
  run = drive(edit tracker, route, hidden: route.filter(at => at % 4 == 0))
  expect not run.answers.any(answer => answer is :found(fix) and fix.is_firm)
  expect run.reckonings.all(place => place is none)
}

// No more plates than the limit are ever misread, but any number are hidden.
test "after a firm fix, the reckoned place is exact through any snow and any turns" (
  window: UsefulWindow,
  seed: u64,
) {
  track = some_track(window, 3 * window)
  var tracker = Tracker.new(track), rng = random.new(seed)
  bent = rng.sample(span(0, track.length() - 1), track.correction_limit())
  _ = drive(edit tracker, span(0, window - 1), wrong: bent)

  var at = window - 1, direction = Direction.forward
  for _ in 0..20 {
    end = if direction is :forward { track.length() - 1 } else { 0 }
    snow = try rng.choice([0.0, 0.3, 1.0])
    for plate in span(at, end)[1..].first_items(rng.below(2 * window)) {
      at = plate
      _ = drive(edit tracker, [at], wrong: bent, hidden: [at].filter(_ => rng.chance(snow)))
      expect tracker.reckoned_place() is some(now)
        and (now.position, now.direction) == (at, direction)
    }

    tracker.turn_back()
    direction = if direction is :forward { :backward } else { :forward }
    _ = drive(edit tracker, [at], wrong: bent, hidden: [at].filter(_ => rng.chance(snow)))
    expect tracker.reckoned_place() is some(now)
      and (now.position, now.direction) == (at, direction)
  }

  expect tracker.faulty_plates(passes: 1).all(plate => bent.has(plate))
}

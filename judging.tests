import random
import ./helpers/drives { drive, fix_at, reports, span, span_going, trip }
import ./helpers/tracks { UsefulWindow, long_track, some_track }
import ./layout { Direction, Place }
import ./plain { Verdict, passes_against }
import ./track { Answer, Plan, Track }
import ./tracker { Tracker }

const length = 200

fn new_tracker() -> Tracker { Tracker.new(Track.lay_out(Plan { length, protection: 4 })) }

fn end_to_end(direction: Direction) -> List<Int> { span_going(direction, 0, length - 1) }

test "a plate is reported on its third wrong pass, even at an end of the track" {
  var tracker = new_tracker()
  wrong = [0, 63, 64, 199]
  _ = drive(edit tracker, end_to_end(:forward), wrong)
  tracker.restart()
  _ = drive(edit tracker, end_to_end(:backward), wrong)
  expect tracker.faulty_plates().is_empty() and tracker.faulty_plates(passes: 2) == wrong
  tracker.restart()
  _ = drive(edit tracker, end_to_end(each(Direction.all)), wrong)
  expect tracker.faulty_plates() == wrong and tracker.faulty_plates(passes: 4).is_empty()
}

test "snow neither blames a plate nor clears it, and a right reading the same way clears it" {
  var tracker = new_tracker()
  for _ in 0..3 {
    tracker.restart()
    _ = drive(edit tracker, end_to_end(:forward), wrong: [70], hidden: [90])
  }

  tracker.restart()
  _ = drive(edit tracker, end_to_end(:forward), hidden: [70, 90])
  expect tracker.faulty_plates() == [70] and tracker.faulty_plates(passes: 1) == [70]
  tracker.restart()
  _ = drive(edit tracker, end_to_end(:backward))
  expect tracker.faulty_plates() == [70]
  tracker.restart()
  _ = drive(edit tracker, end_to_end(:forward))
  expect tracker.faulty_plates(passes: 1).is_empty()
}

test "a plate that's read while the vehicle is lost is judged once it's found" {
  var tracker = new_tracker()
  _ = drive(edit tracker, end_to_end(:forward), wrong: [131], hidden: span(70, 129))
  expect tracker.faulty_plates(passes: 1) == [131] and tracker.faulty_plates(passes: 2).is_empty()
}

test "a plate that has been wrong for a long time stays reported" {
  var tracker = new_tracker()
  for _ in 0..260 {
    tracker.restart()
    _ = drive(edit tracker, end_to_end(:forward), wrong: [5])
  }

  expect tracker.faulty_plates(passes: 255) == [5]
  tracker.restart()
  _ = drive(edit tracker, end_to_end(:backward), wrong: each([], [5]))
  expect tracker.faulty_plates(passes: 255) == [5]
}

test "a wrong fix beside a drift blames no plate, though it's still given" {
  var tracker = Tracker.new(long_track())
  for _ in 0..3 {
    tracker.restart()
    run = drive(edit tracker, span(100, 400), wrong: span(200, 205), hidden: span(206, 235))
    expect run.answer_at(240) == fix_at(3_025, :forward, misread: 5, hidden: 30, is_firm: false)
    expect run.answer_at(400) == fix_at(400, :forward)
  }

  expect tracker.faulty_plates() == span(200, 204)
}

test "bent plates beside a drift get no sound plate blamed, wherever they are" {
  track = long_track()
  for spot in 100..9_800 by 31 {
    bent = span(spot, spot + 5)
    route = span(spot - 100, spot + 200)
    for way in [route, route.reversed()] {
      var tracker = Tracker.new(track)
      _ = drive(edit tracker, way, wrong: bent, hidden: span(spot + 6, spot + 35))
      expect tracker.faulty_plates(passes: 1) == span(spot, spot + 4)
    }
  }
}

test "a firm fix beyond the correction limit judges plates" {
  var tracker = Tracker.new(long_track())
  run = drive(edit tracker, span(1_000, 1_063), wrong: [1_030], hidden: span(1_000, 1_007))
  expect run.answer_at(1_063) == fix_at(1_063, :forward, misread: 1, hidden: 8)
  expect tracker.faulty_plates(passes: 1) == [1_030]
}

test "marks wait through a fix that isn't firm, and the next firm one judges them once" {
  var tracker = Tracker.new(long_track())
  run = drive(edit tracker, span(1_000, 1_063), wrong: [1_030], hidden: span(1_000, 1_008))
  expect run.answer_at(1_063) == fix_at(1_063, :forward, misread: 1, hidden: 9, is_firm: false)
  expect tracker.faulty_plates(passes: 1).is_empty()

  expect tracker.read(tracker.track.plate(1_064)) == fix_at(1_064, :forward, misread: 1, hidden: 8)
  expect tracker.faulty_plates(passes: 1) == [1_030] and tracker.faulty_plates(passes: 2).is_empty()
}

test "a mark that leaves the window before a fix is firm is never judged" {
  var tracker = Tracker.new(long_track())
  _ = drive(edit tracker, span(1_000, 1_200), wrong: [1_000], hidden: span(1_001, 1_012))
  expect tracker.faulty_plates(passes: 1).is_empty()
}

test "a mark that's waiting at a restart is never judged" {
  var tracker = Tracker.new(long_track())
  _ = drive(edit tracker, span(1_000, 1_063), wrong: [1_030], hidden: span(1_000, 1_008))
  tracker.restart()
  run = drive(edit tracker, span(1_064, 1_127))
  expect run.answer_at(1_127) == fix_at(1_127, :forward)
  expect tracker.faulty_plates(passes: 1).is_empty()
}

test "only a firm fix clears a plate" {
  var tracker = Tracker.new(long_track())
  route = span(1_063, 1_000)
  for _ in 0..3 {
    tracker.restart()
    _ = drive(edit tracker, route, wrong: [1_030])
  }

  expect tracker.faulty_plates() == [1_030]

  tracker.restart()
  not_firm = drive(edit tracker, route, hidden: span(1_000, 1_010)).answers
  expect not_firm.last() is some(:found(fix)) and not fix.is_firm
  expect tracker.faulty_plates() == [1_030]

  tracker.restart()
  firm = drive(edit tracker, route, hidden: span(1_000, 1_009)).answers
  expect firm.last() is some(:found(fix)) and fix.is_firm
  expect tracker.faulty_plates().is_empty()
}

test "a plate is still reported in steady light snow" {
  var tracker = Tracker.new(long_track())
  route = span(1_000, 1_300)
  for _ in 0..3 {
    tracker.restart()
    _ = drive(edit tracker, route, wrong: [1_155], hidden: route.filter(at => at % 10 == 0))
  }

  expect tracker.faulty_plates() == [1_155]
}

test "it's the measured distance that lets a fix judge, and not the correction limit" {
  var tracker = Tracker.new(Track.lay_out(Plan { length: 1_000, protection: 5 }))
  expect tracker.track.distance == 14 and tracker.track.correction_limit() == 6

  (hidden, is_firm) = each((11, true), (12, false))
  run = drive(edit tracker, span(500, 563), wrong: [530], hidden: span(500, 499 + hidden))
  expect run.answer_at(563) == fix_at(563, :forward, misread: 1, hidden, is_firm)
  expect tracker.faulty_plates(passes: 1) == if is_firm { [530] } else { [] }
}

test "a long damaged stretch is reported by its two ends" {
  var tracker = Tracker.new(long_track())
  for _ in 0..3 {
    tracker.restart()
    _ = drive(edit tracker, span(4_800, 5_200), wrong: span(5_000, 5_029))
  }

  expect tracker.faulty_plates() == span(5_000, 5_004) + span(5_025, 5_029)
}

test "a plate that reads wrong in one direction is reported, until it reads right that way" {
  var tracker = Tracker.new(long_track())
  for _ in 0..2 {
    trip(edit tracker, :forward, wrong: [5_000])
    trip(edit tracker, :backward)
  }

  expect reports(tracker) == [[5_000], [5_000], []]
  trip(edit tracker, :forward, wrong: [5_000])
  expect tracker.faulty_plates() == [5_000]
  trip(edit tracker, :backward)
  expect tracker.faulty_plates() == [5_000]
  trip(edit tracker, :forward)
  expect reports(tracker) == [[], [], []]
}

test "wrong passes add up both ways, and are cleared one way at a time" {
  var tracker = Tracker.new(long_track())
  trip(edit tracker, :forward, wrong: [5_000])
  trip(edit tracker, :backward, wrong: [5_000])
  trip(edit tracker, :forward, wrong: [5_000])
  expect reports(tracker) == [[5_000], [5_000], [5_000]]
  trip(edit tracker, :backward)
  expect reports(tracker) == [[5_000], [5_000], []]
  trip(edit tracker, :forward)
  expect reports(tracker) == [[], [], []]
}

test "a pass has the direction in which its mark was read, though it's judged after a turn" {
  var tracker = Tracker.new(long_track())
  run = drive(edit tracker, span(4_957, 5_020), wrong: [5_000], hidden: span(5_010, 5_020))
  expect run.answer_at(5_020) == fix_at(5_020, :forward, misread: 1, hidden: 11, is_firm: false)
  expect reports(tracker) == [[], [], []]

  tracker.turn_back()
  _ = drive(edit tracker, span(5_020, 4_900))
  expect reports(tracker) == [[5_000], [], []]
}

type Look = right | wrong | hidden
type Pass { direction: Direction, looks: [Look; 4] }

test "the report agrees with each plate's history" (passes: [Pass; 7], seed: u64) {
  var tracker = new_tracker(), rng = random.new(seed)
  watched = rng.sample(List.filled_by(length, at => at), 4).sorted()
  var histories = List.filled(4, List<Verdict>())
  for pass in passes {
    var wrong = List<Int>(), hidden = List<Int>()
    for k, look in pass.looks {
      if look is :wrong { wrong.push(watched[k]) }
      if look is :hidden {
        hidden.push(watched[k])
      } else {
        histories[k].push(Verdict { direction: pass.direction, is_wrong: look is :wrong })
      }
    }

    tracker.restart()
    _ = drive(edit tracker, end_to_end(pass.direction), wrong, hidden)
    for count in 1..=3 {
      var expected = List<Int>()
      for k, history in histories {
        if passes_against(history) >= count { expected.push(watched[k]) }
      }

      expect tracker.faulty_plates(count) == expected
    }
  }
}

// Where a run's mark was read, according to the first firm fix that has it in its window.
fn judged_place(track: Track, answers: [Answer], step: Int) -> Place? {
  for age, answer in answers[step..].first_items(track.window()) {
    :found(fix) = answer else continue
    if 2 * fix.misread + fix.hidden >= track.distance { continue }
    position = if fix.direction is :forward { fix.position - age } else { fix.position + age }
    return Place { position, direction: fix.direction }
  }

  none
}

// The damage ranges from none to well past the limit, so some fixes aren't firm and some are
// wrong.
test "in any weather, the report counts just the marks that a firm fix had in its window" (
  window: UsefulWindow,
  seed: u64,
) {
  track = some_track(window, 3 * window)
  plates = span(0, track.length() - 1)
  var tracker = Tracker.new(track), rng = random.new(seed)
  var histories = List.filled(plates.size, List<Verdict>())
  bent = rng.sample(plates, rng.below(track.distance + 2))
  for _ in 0..8 {
    route = span(rng.below(window), plates.size - 1 - rng.below(window))
    way = if rng.chance(0.5) { route } else { route.reversed() }
    wrong = bent.filter(_ => rng.chance(0.8))
    drift = plates[rng.below(plates.size)..].first_items(rng.below(window))
    snow = rng.float().powi(3)
    hidden = plates.filter(at => drift.has(at) or rng.chance(snow))

    tracker.restart()
    answers = drive(edit tracker, way, wrong, hidden).answers
    for step, at in way {
      if hidden.has(at) { continue }
      judged = judged_place(track, answers, step) else continue
      is_right = (track.plate(at) == track.plate(judged.position)) != wrong.has(at)
      histories[judged.position].push(Verdict {
        direction: judged.direction,
        is_wrong: not is_right,
      })
    }

    for count in 1..=3 {
      expect tracker.faulty_plates(count)
        == plates.filter(at => passes_against(histories[at]) >= count)
    }
  }
}

// This goes by the true route, and not by any rule for counting. The errors stay within the limit,
// so once there's a fix, each pass is judged as it's made.
test "three wrong passes running one way are reported, whatever happens the other way" (seed: u64) {
  var tracker = new_tracker(), rng = random.new(seed)
  _ = drive(edit tracker, span(0, 99))
  watched = rng.sample(span(90, 110), 4)
  var at = 99, direction = Direction.forward, histories = Map<(Int, Direction), List<Look>>()
  for _ in 0..60 {
    tracker.turn_back()
    direction = if direction is :forward { :backward } else { :forward }
    end = if direction is :forward { at + rng.below(121 - at) } else { at - rng.below(at - 79) }
    for plate in span(at, end) {
      look = if watched.has(plate) { try rng.choice(Look.all) } else { Look.right }
      _ = drive(
        edit tracker,
        [plate],
        [plate].filter(_ => look is :wrong),
        [plate].filter(_ => look is :hidden),
      )
      if look is not :hidden { histories.get_or_insert((plate, direction), []).push(look) }
    }

    at = end
    report = tracker.faulty_plates()
    expect report.all(plate => watched.has(plate))
    for (plate, _), history in histories {
      if history.last_items(3) == List.filled(3, Look.wrong) { expect report.has(plate) }
    }
  }
}

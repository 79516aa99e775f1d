import random
import ./helpers/drives { drive, fix_at, mark_of, span }
import ./helpers/tracks { UsefulWindow, default_branch, long_track, own_register }
import ./plain
import ./register { Register }
import ./track { Plan, Track }
import ./tracker { Tracker }

test "two lines from default plans mistake each other" {
  (main_line, branch) = (long_track(), default_branch())
  var tracker = Tracker.new(main_line)
  answers = drive(edit tracker, span(0, 2_999), along: branch).answers
  expect answers.count(answer => answer is :found(fix) and fix.is_firm) == 2_937
  expect main_line.mistakes(branch) and branch.mistakes(main_line)
}

test "a track mistakes itself" {
  track = each(long_track(), Track.lay_out(Plan { length: 40, protection: 1, window: 16 }))
  expect track.mistakes(track)
}

test "a branch with its own register isn't mistaken, either way round" {
  branch = Track.lay_out(Plan { length: 3_000, protection: 3, register: own_register })
  expect not long_track().mistakes(branch) and not branch.mistakes(long_track())
}

test "a track may mistake another that doesn't mistake it" {
  short = Track.lay_out(Plan { length: 500, protection: 2, window: 32 })
  long = Track.lay_out(Plan { length: 20_000, protection: 5 })
  var tracker = Tracker.new(short)
  expect drive(edit tracker, span(5_221, 5_252), along: long).answer_at(5_252)
    == fix_at(264, :forward, misread: 2)
  expect short.mistakes(long) and not long.mistakes(short)
}

test "a line of just one window can be mistaken, and a shorter one can't" {
  (length, is_mistaken) = each((64, true), (63, false))
  siding =
    Track.lay_out(Plan { length, protection: 0, window: 63, register: long_track().register })
  expect long_track().mistakes(siding) == is_mistaken
}

test "a line is mistaken when only its last window looks the same" {
  short = Track.lay_out(Plan { length: 500, protection: 2, window: 32 })
  register = Track.lay_out(Plan { length: 20_000, protection: 5 }).register
  (length, is_mistaken) = each((5_253, true), (5_252, false))
  expect short.mistakes(Track.lay_out(Plan { length, protection: 5, register })) == is_mistaken
}

// A short track. Half of them start near each other in one register's run, so some share plates.
fn random_track(window: UsefulWindow, edit rng: random.Rng) -> Track {
  loop {
    var register = Register { ..own_register, seed: u64(rng.below(1 << 32)) }
    if rng.chance(0.5) {
      register.seed = own_register.seed
      for _ in 0..rng.below(300) { register.seed = register.step(register.seed) }
    }

    plan = Plan { length: window + rng.below(2 * window), protection: 0, window, register }
    return Track.lay_out(plan) catch _ { continue }
  }
}

test "a track mistakes another just when a clean drive along it gives a fix, either way" (
  window: UsefulWindow,
  other_window: UsefulWindow,
  seed: u64,
) {
  var rng = random.new(seed)
  (track, other) = (random_track(window, edit rng), random_track(other_window, edit rng))
  var model = plain.Tracker.new(plain.plates(track.register, track.length()), window)
  outward = plain.plates(other.register, other.length()).map(mark_of)
  for marks in [outward, outward.reversed()] {
    model.restart()
    expect track.mistakes(other) == marks.any(mark => model.read(mark) is :found(_))
  }
}

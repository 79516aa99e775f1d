import ./track { Answer, Fix, Plan, Track }
import ./tracker { Tracker }
import ./weather { default_branch, long_track, own_register, span }

// The answers of a track's tracker along these plates of another, with nothing misread or hidden.
fn drive_along(track: Track, other: Track, route: [Int]) -> List<Answer> {
  var tracker = Tracker.new(track)
  route.map(at => tracker.read(other.plate(at)))
}

test "two lines from default plans mistake each other" {
  (main_line, branch) = (long_track(), default_branch())
  answers = drive_along(main_line, branch, span(0, 2_999))
  expect answers.count(answer => answer is :found(fix) and fix.is_firm) == 2_937
  expect main_line.mistakes(branch) and branch.mistakes(main_line)
}

test "a branch with its own register isn't mistaken, either way round" {
  branch = Track.lay_out(Plan { length: 3_000, protection: 3, register: own_register })
  expect not long_track().mistakes(branch) and not branch.mistakes(long_track())
}

test "a track may mistake another that doesn't mistake it" {
  short = Track.lay_out(Plan { length: 500, protection: 2, window: 32 })
  long = Track.lay_out(Plan { length: 20_000, protection: 5 })
  expect drive_along(short, long, span(5_221, 5_252)).last()
    == :found(Fix { position: 264, direction: :forward, misread: 2, hidden: 0, is_firm: true })
  expect short.mistakes(long) and not long.mistakes(short)
}

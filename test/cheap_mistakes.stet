// Checks that asking whether a track mistakes another costs about as much as the drive. They're
// timed in turn, and the best of many short runs counts, so other work can't decide the outcome.
import railmarks { Plan, Register, Track, Tracker }

const branch_length = 5_000
const rounds = 40

data TooSlowToAsk { asking: Duration, driving: Duration }
data Mistaken {}

// The branch has plates of its own, so the answer takes all of it.
fn check_asking(track: Track) {
  register = Register { taps: 0xa5c5_3f3c, seed: 12_345 }
  branch = Track.lay_out(Plan { length: branch_length, protection: 1, register })
  var asking = 1h, driving = 1h, tracker = Tracker.new(track)
  for _ in 0..rounds {
    start = Clock.monotonic()
    if track.mistakes(branch) { fail Mistaken {} }
    asked = Clock.monotonic()
    tracker.restart()
    for position in 0..branch_length {
      if tracker.read(branch.plate(position)) is :found(_) { fail Mistaken {} }
    }

    asking = min(asking, asked - start)
    driving = min(driving, Clock.monotonic() - asked)
  }

  Console.print("{branch_length} plates of another line: checked in {asking}, driven in {driving}")
  if asking > driving * 2 { fail TooSlowToAsk { asking, driving } }
}

fn main() {
  for (length, protection) in [(988_232, 3), (2_500_000, 2), (5_000_000, 1)] {
    check_asking(Track.lay_out(Plan { length, protection }))
  }
}

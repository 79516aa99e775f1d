// Claims about several calls. These functions are only here to be proved, and make the real calls.
import ./layout { Direction, Place }
import ./reading { Mark }
import ./track { Track, clean_marks_fit_lookalikes, lookalikes_go_both_ways }
import ./tracker { PlateCount, Tracker }

// Two lengthenings give the same track as one by their sum, or are refused just when it is. That
// track is like any other, so the same goes for more steps.
pub fn steps_add_up(track: Track, first: Int, second: Int) -> ProofOnly<Bool> {
  require first >= 0, 0 <= second <= Int.max_value() - first
  claim result

  in_steps: Track? = track.lengthen(first).lengthen(second) catch _ { none }
  at_once: Track? = track.lengthen(first + second) catch _ { none }
  prove (in_steps is none) == (at_once is none)

  proof_only(identical(in_steps, at_once))
}

// Taking a tracker's counts and starting from them gives the very tracker that a restart would.
pub fn resuming_is_restarting(take tracker: Tracker) -> ProofOnly<Bool> {
  claim succeeds and result

  resumed = Tracker.resume(tracker.track, tracker.counts())
  tracker.restart()
  proof_only(identical(resumed, tracker))
}

// On a lengthened line, the old plates keep their counts and the new ones have none.
pub fn counts_outlast_lengthening(tracker: Tracker, extra: Int) -> ProofOnly<Bool> {
  require extra >= 0
  claim succeeds and result

  longer = tracker.track.lengthen(extra) catch _ { return proof_only(true) }
  resumed = Tracker.resume(longer, tracker.counts())
  spec are_kept = every position, count in resumed.wrong_passes() {
    count == (tracker.wrong_passes().get(position) else PlateCount {})
  }

  proof_only(are_kept)
}

// If a track doesn't mistake another, no clean drive along that other gives a fix, wherever it
// starts and however it turns. Each move is a turn if it's true, and otherwise crosses a plate.
pub fn clean_drive_gives_no_fix(track: Track, other: Track, first: Place, turns: [Bool]) -> Bool {
  require 0 <= first.position < other.length()
  claim result

  if track.mistakes(other) { return true }
  var tracker = Tracker.new(track), at = first.position, is_forward = first.direction is :forward
  for is_turn in turns {
    invariant are_plates_of(other, tracker.marks, at, is_forward, tracker.ahead(), track.window())

    if is_turn {
      tracker.turn_back()
      is_forward = not is_forward
    } else {
      if not (0 <= at < other.length()) { break }
      answer = tracker.read(other.plate(at))
      proof if tracker.marks.size >= track.window() {
        place = Place { position: at, direction: if is_forward { :forward } else { :backward } }
        clean_marks_fit_lookalikes(track, other, place.further(tracker.ahead()), tracker.marks)
      }

      if answer is :found(_) { return false }
    }

    at += if is_forward { 1 } else { -1 }
  }

  true
}

// Whether the last window of these marks are a track's plates around a vehicle that's about to
// cross the plate `at`, with `ahead` of them ahead of it.
spec fn are_plates_of(
  track: Track,
  marks: [Mark],
  at: Int,
  is_forward: Bool,
  ahead: Int,
  window: Int,
) -> Bool {
  every k in max(marks.size - window, 0)..marks.size {
    past_next = k - (marks.size - ahead)
    position = if is_forward { at + past_next } else { at - past_next }
    0 <= position < track.length()
      and marks[k] == if track.register.is_long(position) { Mark.long } else { Mark.short }
  }
}

// If it does mistake the other, a drive from end to end gives a fix.
pub fn mistake_is_real(track: Track, other: Track) -> Bool {
  claim result

  var tracker = Tracker.new(track)
  for position in 0..other.length() {
    invariant identical(tracker.track, track) and tracker.ahead() == 0
    invariant tracker.marks.size == position
      and every at, mark in tracker.marks { mark == other.plate(at) }
    invariant every own: Place {
      every passed in 0..position {
        not track.looks_like(own, other, Place { position: passed, direction: :forward })
      }
    }

    if tracker.read(other.plate(position)) is :found(_) { return true }
    proof if position >= track.window() - 1 {
      clean_marks_fit_lookalikes(
        track,
        other,
        Place { position, direction: :forward },
        tracker.marks,
      )
    }
  }

  proof lookalikes_go_both_ways(track, other)
  not track.mistakes(other)
}

// `read` claims to change a plate's count by `after`, once for each pass that's judged.
pub data JudgedPass { direction: Direction, is_wrong: Bool }

pub spec fn count_after(first: PlateCount, passes: [JudgedPass]) -> PlateCount {
  pass = passes.last() else return first
  count_after(first, passes[..passes.size - 1]).after(pass.direction, pass.is_wrong)
}

// A plate that read wrong on its last `run` judged passes in one direction has at least that many
// against it, whatever it did in the other.
pub proof fn one_way_is_enough(first: PlateCount, passes: [JudgedPass], way: Direction, run: Int) {
  spec own = passes.filter(pass => pass.direction == way)

  require 0 <= run <= min(own.size, 255)
  require every at in own.size - run..own.size { own[at].is_wrong }

  spec count = count_after(first, passes)
  claim (if way is :forward { count.forward } else { count.backward }) >= run

  if run > 0 and passes.last() is some(last) {
    one_way_is_enough(first, passes[..passes.size - 1], way, run - Int(last.direction == way))
  }
}

// The tracker's claims go by its `marks`. The rest proves that, after any marks and turns, those
// end with the window that a caller means: the different plates read most recently, each with its
// newest mark.
pub type Move = read(Mark) | turn_back

// Plates are numbered here from the first that's read on a run with no turns. The vehicle stands
// just below the plate `gap`, and `step` is 1 if it's heading up, or -1 if down.
pub spec data Stand { gap: Int, step: Int }

// The plate that's this many past the next one to be crossed.
pub spec fn Stand.plate(self, past_next: Int) -> Int {
  if @step == 1 { @gap + past_next } else { @gap - 1 - past_next }
}

pub spec fn stand_after(moves: [Move]) -> Stand {
  claim result.step == 1 or result.step == -1

  move = moves.last() else return Stand { gap: 0, step: 1 }
  before = stand_after(moves[..moves.size - 1])
  match move {
    :read(_) => Stand { ..before, gap: before.gap + before.step }
    :turn_back => Stand { ..before, step: -before.step }
  }
}

// Which of the moves last read a plate, or -1 if none did.
pub spec fn last_read(moves: [Move], plate: Int) -> Int {
  claim -1 <= result < moves.size

  move = moves.last() else return -1
  before = moves[..moves.size - 1]
  if move is :read(_) and stand_after(before).plate(0) == plate {
    before.size
  } else {
    last_read(before, plate)
  }
}

// Whether the last window of these marks are the newest of the plates around the vehicle, with
// `ahead` of them ahead of it, and any other plate was read before all of those.
pub spec fn is_window_of(moves: [Move], marks: [Mark], ahead: Int, window: Int) -> Bool {
  size = min(marks.size, window)
  stand = stand_after(moves)
  0 <= ahead <= size and every plate: Int {
    past_next = (plate - stand.plate(0)) * stand.step
    if ahead - size <= past_next < ahead {
      moves.get(last_read(moves, plate)) == :read(marks[marks.size - ahead + past_next])
    } else {
      last_read(moves, plate) == -1
        or size == window and every inside: Int {
          if ahead - size <= (inside - stand.plate(0)) * stand.step < ahead {
            last_read(moves, plate) < last_read(moves, inside)
          }
        }
    }
  }
}

// This holds for any moves since a restart.
pub fn window_is_newest_marks(edit tracker: Tracker, moves: [Move]) {
  claim is_window_of(moves, tracker.marks, tracker.ahead(), tracker.track.window())

  tracker.restart()
  for at, move in moves {
    invariant is_window_of(moves[..at], tracker.marks, tracker.ahead(), tracker.track.window())

    spec before = tracker
    match move {
      :read(mark) => {
        _ = tracker.read(mark)
        proof read_keeps_window(
          moves[..at + 1],
          mark,
          before.marks,
          tracker.marks,
          before.ahead(),
          tracker.track.window(),
        )
      }
      :turn_back => tracker.turn_back()
    }
  }
}

proof fn read_keeps_window(
  moves: [Move],
  mark: Mark,
  marks: [Mark],
  after: [Mark],
  ahead: Int,
  window: Int,
) {
  require window >= 1, moves.last() == :read(mark)
  require is_window_of(moves[..moves.size - 1], marks, ahead, window)
  require after
    == if ahead == 0 {
      marks + [mark]
    } else {
      marks[..marks.size - ahead] + [mark] + marks[marks.size - ahead + 1..]
    }

  claim is_window_of(moves, after, max(ahead - 1, 0), window)

  nearer_is_newer(moves[..moves.size - 1])
}

// To get here from a plate, the vehicle has had to cross all those between.
proof fn nearer_is_newer(moves: [Move]) {
  spec gap = stand_after(moves).gap
  claim every far: Int {
    every near: Int {
      if (far < near < gap or gap <= near < far) and last_read(moves, far) >= 0 {
        last_read(moves, far) < last_read(moves, near)
      }
    }
  }

  if moves.size > 0 { nearer_is_newer(moves[..moves.size - 1]) }
}

// A plate that's behind the vehicle was last crossed the way that it's going now, and one that's
// ahead of it the other way, as `direction_read` takes for granted.
pub proof fn last_crossing_was_toward_here(moves: [Move]) {
  claim every plate: Int {
    if last_read(moves, plate) >= 0 {
      stand_after(moves[..last_read(moves, plate)]).step
        == if plate < stand_after(moves).gap { 1 } else { -1 }
    }
  }

  if moves.size > 0 { last_crossing_was_toward_here(moves[..moves.size - 1]) }
}

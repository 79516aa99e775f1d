// Claims that `mistakes` says what a tracker would really do on the other line.
part of proved

// If a track doesn't mistake another, no clean drive along that other gives a fix, wherever it
// starts and however it turns. The drive is these moves, up to any that reads something other than
// the next plate.
pub fn clean_drive_gives_no_fix(track: Track, other: Track, first: Place, moves: [Move]) -> Bool {
  require 0 <= first.position < other.length()
  claim result

  if track.mistakes(other) { return true }
  var tracker = Tracker.new(track), at = first.position, is_forward = first.direction is :forward
  for move in moves {
    invariant are_plates_of(other, tracker.marks, at, is_forward, tracker.ahead(), track.window())

    match move {
      :turn_back => {
        tracker.turn_back()
        is_forward = not is_forward
      }
      :read(mark) => {
        if not (0 <= at < other.length()) or mark != other.plate(at) { break }
        answer = tracker.read(mark)
        proof if tracker.marks.size >= track.window() {
          place = Place { position: at, direction: if is_forward { :forward } else { :backward } }
          clean_marks_fit_lookalikes(track, other, place.further(tracker.ahead()), tracker.marks)
        }

        if answer is :found(_) { return false }
      }
    }

    at += if is_forward { 1 } else { -1 }
  }

  true
}

// Whether the last window of these marks are a track's plates around a vehicle that's about to
// cross the plate `at`, with `ahead` of them ahead of it.
spec fn are_plates_of(
  track: Track,
  marks: [Mark],
  at: Int,
  is_forward: Bool,
  ahead: Int,
  window: Int,
) -> Bool {
  every k in max(marks.size - window, 0)..marks.size {
    past_next = k - (marks.size - ahead)
    position = if is_forward { at + past_next } else { at - past_next }
    0 <= position < track.length()
      and marks[k] == if track.register.is_long(position) { Mark.long } else { Mark.short }
  }
}

// If it does mistake the other, a drive from end to end gives a fix.
pub fn mistake_is_real(track: Track, other: Track) -> Bool {
  claim result

  var tracker = Tracker.new(track)
  for position in 0..other.length() {
    invariant identical(tracker.track, track) and tracker.ahead() == 0
    invariant tracker.marks.size == position
      and every at, mark in tracker.marks { mark == other.plate(at) }
    invariant every own: Place {
      every passed in 0..position {
        not track.looks_like(own, other, Place { position: passed, direction: :forward })
      }
    }

    if tracker.read(other.plate(position)) is :found(_) { return true }
    proof if position >= track.window() - 1 {
      clean_marks_fit_lookalikes(
        track,
        other,
        Place { position, direction: :forward },
        tracker.marks,
      )
    }
  }

  proof lookalikes_go_both_ways(track, other)
  not track.mistakes(other)
}

// Why the reckoned window is dropped just when its place stops fitting.
part of tracker

// Moving a window along the trip is moving its place along the track, and neither can pass an end.
proof fn carried_start_fits(tracker: Tracker, start: Int, reading: Reading, marks: [Mark]) {
  require tracker.journey.reckoned?.start == start
  require reading.holds(marks, tracker.track.window()), marks.size >= tracker.track.window()

  spec next = start + Int(tracker.ahead() == 0)
  spec front = tracker.next_place(tracker.place_in(start)).further(max(tracker.ahead() - 1, 0))
  claim tracker.track.is_fit(next, reading) == tracker.track.fits(front, marks)

  window_has_two_marks(tracker.track)
  if tracker.track.row.has_window(next) {
    prove front == tracker.track.row.place_after(next)
    bits_count_errors(tracker.track, next, reading, marks)
  }
}

// Proofs that the search, and the tracker, may stop at a place that's certain.
part of track

// The true place passes the test of certainty whenever its errors are within the limit.
internal proof fn within_limit_is_certain(
  track: Track,
  place: Place,
  reading: Reading,
  marks: [Mark],
) {
  require reading.holds(marks, track.window()), track.is_within_limit(place, marks)
  claim track.is_certain(track.row.start_of(place), reading)

  place_has_start(track.row, place)
  bits_count_errors(track, track.row.start_of(place), reading, marks)
}

// A place that passes it has no rival.
pub proof fn certain_has_no_rival(track: Track, start: Int, rival: Int, reading: Reading) {
  require track.row.has_window(start), track.row.has_window(rival)
  require (reading.seen & ~top_bits(track.window())) == 0
  require start != rival, track.is_certain(start, reading)
  claim not track.is_fit(rival, reading)

  start_has_place(track.row, start)
  start_has_place(track.row, rival)
  gap_counts_differences(track.row, start, rival)
  prove track.row.gap(start, rival) >= track.distance
  differences_are_errors(
    reading,
    track.row.window_at(start),
    track.row.window_at(rival),
    track.window(),
  )
}

internal proof fn certain_is_outcome(track: Track, start: Int, reading: Reading) {
  require reading.is_tidy(track.window()), track.is_certain(start, reading)
  claim track.is_outcome(:only(start), reading)

  prove every rival: Int {
    if track.is_fit(rival, reading) { rival == start }
  } by {
    certain_has_no_rival(track, start, rival, reading)
  }
}

// Wherever two windows differ, the mark is hidden or is a misreading of one of them.
proof fn differences_are_errors(reading: Reading, own: u64, other: u64, window: Window) {
  require ((reading.seen | own | other) & ~top_bits(window)) == 0
  claim (own ^ other).count_ones()
    <= reading.misreads(own).count_ones()
      + reading.misreads(other).count_ones()
      + reading.hidden_count(window)

  misread = reading.misreads(own) | reading.misreads(other)
  hidden = top_bits(window) & ~reading.seen
  hidden_are_counted(reading, window)
  covered_count(misread, reading.misreads(own), reading.misreads(other))
  covered_count(own ^ other, misread, hidden)
}

proof fn hidden_are_counted(reading: Reading, window: Window) {
  require (reading.seen & ~top_bits(window)) == 0
  claim reading.hidden_count(window) == (top_bits(window) & ~reading.seen).count_ones()

  hidden = top_bits(window) & ~reading.seen
  prove top_bits(window).count_ones() == window
  prove (hidden | reading.seen) == top_bits(window)
  disjoint_counts(hidden, reading.seen)
}

proof fn covered_count(bits: u64, a: u64, b: u64) {
  require (bits & ~(a | b)) == 0
  claim bits.count_ones() <= a.count_ones() + b.count_ones()
}

// A window of one mark would be the same both ways, so no track has one.
internal proof fn window_has_two_marks(track: Track) {
  claim track.window() >= 2

  place = Place { position: 0, direction: :forward }
  if track.window() == 1 {
    // These two places would differ in no plate, yet the distance is at least 1.
    prove track.layout().differences(place, place.turned()) == 0
    prove track.layout().has_pair(place, place.turned())
  }
}

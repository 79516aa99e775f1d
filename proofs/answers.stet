// Why what's true of packed windows is true of plates and marks.
part of track

internal proof fn bits_count_errors(track: Track, start: Int, reading: Reading, marks: [Mark]) {
  require reading.holds(marks, track.window()), marks.size >= track.window()
  require track.row.has_window(start)

  spec place = track.row.place_after(start)
  claim track.misread_count(start, reading) == track.misread_at(place, marks)
  claim reading.hidden_count(track.window()) == track.hidden_in(marks)
  claim track.is_fit(start, reading) == track.fits(place, marks)

  start_has_place(track.row, start)
  misreads_are_wrong_marks(track, start, reading, marks)
  bits_count_misreads(track, place, marks, reading.misreads(track.row.window_at(start)))
  bits_count_hidden(track, reading, marks)
}

proof fn bits_count_misreads(track: Track, place: Place, marks: [Mark], misreads: u64) {
  require is_within(misreads, track.window())
  require every k in 0..track.window() {
    has_mark(misreads, k) == track.is_misread(place, marks, k)
  }

  claim misreads.count_ones() == track.misread_at(place, marks)

  bits_count_marks(misreads, track.window(), k => track.is_misread(place, marks, k))
}

proof fn bits_count_hidden(track: Track, reading: Reading, marks: [Mark]) {
  require reading.holds(marks, track.window()), marks.size >= track.window()
  claim reading.hidden_count(track.window()) == track.hidden_in(marks)

  hidden = top_bits(track.window()) & ~reading.seen
  hidden_are_counted(reading, track.window())
  top_bits_keep(~reading.seen, track.window(), 0)
  prove every k in 0..track.window() { has_mark(hidden, k) != has_mark(reading.seen, k) }

  bits_count_marks(hidden, track.window(), k => track.is_hidden(marks, k))
}

internal proof fn misreads_are_wrong_marks(
  track: Track,
  start: Int,
  reading: Reading,
  marks: [Mark],
) {
  require reading.holds(marks, track.window()), marks.size >= track.window()
  require track.row.has_window(start)

  spec plates = track.row.window_at(start)
  claim is_within(reading.misreads(plates), track.window())
  claim every k in 0..track.window() {
    has_mark(reading.misreads(plates), k)
      == track.is_misread(track.row.place_after(start), marks, k)
  } by {
    window_has_plates(track.row, start)
    prove has_mark(reading.misreads(plates), k)
      == (has_mark(reading.seen, k) and has_mark(reading.longs, k) != has_mark(plates, k))
  }
}

proof fn outcome_is_answer(track: Track, fits: Fits, reading: Reading, marks: [Mark]) {
  require reading.holds(marks, track.window()), marks.size >= track.window()
  require track.is_outcome(fits, reading)
  claim track.is_answer(track.answer(fits, reading), marks)

  prove every start: Int {
    if track.is_fit(start, reading) {
      track.fits(track.row.place_after(start), marks)
        and track.row.start_of(track.row.place_after(start)) == start
    }
  } by {
    bits_count_errors(track, start, reading, marks)
  }

  prove every place: Place {
    if track.fits(place, marks) {
      track.is_fit(track.row.start_of(place), reading)
        and track.row.place_after(track.row.start_of(place)) == place
    }
  } by {
    place_has_start(track.row, place)
    bits_count_errors(track, track.row.start_of(place), reading, marks)
  }

  if fits is :only(start) { bits_count_errors(track, start, reading, marks) }
}

// The promises follow, since a place within the limit is certain.
internal proof fn outcome_keeps_promises(
  track: Track,
  fits: Fits,
  reading: Reading,
  marks: [Mark],
) {
  require reading.holds(marks, track.window()), marks.size >= track.window()
  require track.is_outcome(fits, reading)

  spec answer = track.answer(fits, reading)
  claim track.is_answer(answer, marks)
  claim track.is_exact_within_limit(answer, marks) and track.never_misleads(answer, marks)
  claim (answer == :unknown(:several_fit)) == track.do_several_fit(marks)

  outcome_is_answer(track, fits, reading, marks)
  prove every truth: Place {
    if track.is_within_limit(truth, marks) {
      answer is :found(fix) and fix.place() == truth and fix.is_firm
    }
  } by {
    within_limit_is_certain(track, truth, reading, marks)
    certain_is_outcome(track, track.row.start_of(truth), reading)
  }
}

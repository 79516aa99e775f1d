// Why the search misses no window that fits.
part of track

proof fn everything_fits(track: Track, reading: Reading) {
  require reading.seen.count_ones() <= track.correction_limit()
  claim track.is_fit(0, reading) and track.is_fit(track.length(), reading)

  covered_count(reading.misreads(track.row.window_at(0)), reading.seen, 0)
  covered_count(reading.misreads(track.row.window_at(track.length())), reading.seen, 0)
}

// Whether a window is misread in the piece, or has a filling that's still to be tried.
spec fn Track.is_left(
  self,
  start: Int,
  reading: Reading,
  piece: u64,
  probe: Probe,
  filling: u64,
) -> Bool {
  require @row.has_window(start)

  plates = @row.window_at(start)
  (reading.misreads(plates) & piece) != 0 or (probe.part_of(plates) & probe.gaps) <= filling
}

// Part of a window is also the start of what follows a later offset, which is how it's indexed.
proof fn part_is_indexed(plates: Row, start: Int, probe: Probe) {
  require plates.has_window(start), probe.first >= 0, probe.span >= 1
  require probe.first + probe.span <= plates.window
  claim plates.bits_at(start + probe.first) >> (64 - probe.span)
    == probe.part_of(plates.window_at(start))

  indexed = plates.bits_at(start + probe.first)
  shifted = plates.window_at(start) <<% probe.first
  same_marks_are_equal(indexed, shifted, probe.span)
}

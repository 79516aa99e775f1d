// Judges the marks that were waiting for a firm fix, and counts each for or against its plate.
part of tracker

// A plate stays in the window for many marks, but is judged only once for each pass.
inline fn Tracker.judge_plates(edit self, start: Int) {
  proved require @track.row.has_window(start) and @marks.size >= @track.window()
  spec front = (old @track).row.place_after(start)
  claim identical(self, Tracker { ..old self, journey: @journey, plate_counts: @plate_counts })
  claim @journey == Journey { ..old @journey, unjudged: Stretch {} }
  claim are_judged(
    @track,
    front,
    @ahead(),
    @marks,
    k => (old self).is_waiting(k),
    (old self).wrong_passes(),
    @wrong_passes(),
  )

  misreads = @journey.reading.misreads(@track.row.window_at(start))
  proof misreads_are_wrong_marks(@track, start, @journey.reading, @marks)
  first = @journey.in_window.behind - @journey.unjudged.behind
  for index in first..@journey.in_window.behind + @journey.unjudged.ahead {
    invariant @plate_counts.size == @track.length()
    invariant every position, count in @plate_counts {
      k = (if front.direction is :forward { position } else { 2 * @track.length() - 1 - position })
        - start
      if first <= k < index and not @track.is_hidden(@marks, k) {
        direction = direction_read(@track, front, @ahead(), k)
        count == (old self).wrong_passes()[position]
          .after(direction, @track.is_misread(front, @marks, k))
      } else {
        count == (old self).wrong_passes()[position]
      }
    }

    bit = u64(1) << (63 - index)
    prove ((@journey.reading.seen & bit) != 0) == has_mark(@journey.reading.seen, index)
    prove ((misreads & bit) != 0) == has_mark(misreads, index)
    if (@journey.reading.seen & bit) == 0 { continue }

    // A plate that's ahead of the vehicle was last crossed the other way.
    place = @track.row.place_at(start + index)
    was_forward = (place.direction is :forward) == (index < @journey.in_window.behind)
    @plate_counts[place.position].record(
      if was_forward { :forward } else { :backward },
      (misreads & bit) != 0,
    )
  }

  @journey.unjudged = Stretch {}
}

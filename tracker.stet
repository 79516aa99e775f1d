// Follows a vehicle mark by mark, and notes the plates that read wrong along the way.
part counts
part journey
part judging
part reckoning
part promises/counts
part promises/following
part promises/judging
part promises/reckoning
part proofs/reckoning

import ./proofs/bits { has_mark }
import ./layout { Direction, Place }
import ./reading { Mark, Reading }
import ./register { Register }
import ./row { Window }
import ./stretch { Stretch }
import ./track {
  Answer, Fits, Track, bits_count_errors, certain_is_outcome, misreads_are_wrong_marks,
  outcome_keeps_promises, window_has_two_marks, within_limit_is_certain,
}

// `marks` ends with the marks of the journey's window. It's only for the claims, and takes no
// memory.
pub type Tracker {
  pub readonly track: Track,
  pub readonly marks: ProofOnly<List<Mark>> = proof_only([]),
  journey: Journey = Journey {},
  plate_counts: List<PlateCount>,
}
  claim @journey.reading.holds(@marks, @track.window())
  claim @journey.in_window.behind + @journey.in_window.ahead == min(@marks.size, @track.window())
  claim if @journey.has_turned {
    @journey.in_window.ahead > 0
  } else {
    @journey.in_window.behind > 0 or @marks.is_empty()
  }
  claim @journey.unjudged.behind <= @journey.in_window.behind
    and @journey.unjudged.ahead <= @journey.in_window.ahead
  claim @plate_counts.size == @track.length()
  claim if @journey.start is some(start) {
    @track.row.has_window(start) and @marks.size >= @track.window()
  }
  claim if @journey.reckoned is some(reckoned) {
    @track.row.has_window(reckoned.start) and @marks.size >= @track.window()
  }

// The plate just read and the way that the vehicle is going, if the window starts here.
inline fn Tracker.place_in(self, start: Int) -> Place {
  @track.row.place_at(start + @journey.in_window.behind - Int(not @journey.has_turned))
}

// Several trackers can be given the same track, and share its memory.
pub fn Tracker.new(take track: Track) -> Tracker {
  claim identical(result.track, track) and result.marks.is_empty()
  claim result.reckoned_place() is none and result.unjudged_marks() == 0
  claim every count in result.wrong_passes() { count.total() == 0 }

  Tracker { plate_counts: List.filled(track.length(), PlateCount {}), track }
}

// Takes the next plate's mark, and says where the vehicle is. On a run with no turns, that's the
// answer that `locate` would give for the marks since the last restart. It only searches the index
// if the next place along isn't certain.
pub fn Tracker.read(edit self, mark: Mark) -> Answer {
  spec ahead = max((old self).ahead() - 1, 0)
  claim identical(@track, old @track) and @marks == (old self).marks_after(mark)
  claim @ahead() == ahead and not @is_turning()
  claim if result is :found(fix) { 0 <= fix.position < @track.length() }

  // The answer is the one that `locate` gives for the window, moved back from its front.
  spec at_front = result.further(ahead)
  claim @track.is_plausible(at_front)
  claim @track.is_answer(at_front, @marks)
  claim @track.is_exact_within_limit(at_front, @marks) and @track.never_misleads(at_front, @marks)
  claim (result == :unknown(:several_fit)) == @track.do_several_fit(@marks)

  // While the errors stay within the limit, a mark takes no search. It judges only its own plate,
  // unless there are marks to catch up on.
  claim @place() == if result is :found(fix) { some(fix.place()) } else { none }
  claim if (old self).expects(mark) { Track.search never called }
  claim PlateCount.record.calls.size <= (old self).unjudged_marks() + 1
  claim never allocates
  claim never panics
  claim terminates

  // promises/judging.stet and promises/reckoning.stet spell these out.
  claim @judged_each_mark_once(old self, at_front)
  claim @judged_nothing_on_a_guess(old self)
  claim @set_or_carried_reckoning(old self, result)
  claim @kept_reckoning_true(old self, result)

  // The window only moves on if this plate is new to it.
  step = Int(@journey.in_window.ahead == 0)
  @marks = proof_only((old self).marks_after(mark))
  @journey.add_mark(mark, @track.window())
  if @journey.in_window.size() < @track.window() { return :unknown(:too_few_marks) }

  // A place that's certain is always firm. Giving it a call of its own, with no test of that and no
  // search beside it, saves a fifth of the time.
  if @journey.start is some(last) {
    next = last + step
    proof if (old self).expects(mark) {
      within_limit_is_certain(@track, @track.row.place_after(next), @journey.reading, @marks)
    }

    if @track.is_certain(next, @journey.reading) {
      proof certain_is_outcome(@track, next, @journey.reading)
      proof outcome_keeps_promises(@track, :only(next), @journey.reading, @marks)
      return @act_on(:only(next), is_firm: true, step)
    }
  }

  fits = @track.search(@journey.reading)
  proof outcome_keeps_promises(@track, fits, @journey.reading, @marks)
  proof if (old self).journey.reckoned is some(last) {
    carried_start_fits(old self, last.start, @journey.reading, @marks)
  }

  is_firm = fits is :only(start) and @track.is_firm(start, @journey.reading)
  @act_on(fits, is_firm, step)
}

// Judges, reckons and answers, once it's known where the window fits.
inline fn Tracker.act_on(edit self, fits: Fits, is_firm: Bool, step: Int) -> Answer {
  proved require @marks.size >= @track.window()
  proved require if fits is :only(start) { @track.row.has_window(start) }

  if fits is :only(start) and is_firm {
    @judge_plates(start)
    @journey.reckoned = ReckonedWindow { start }
  } else if @journey.reckoned is some(last) {
    @journey.reckoned = last.carried(step, @track, @journey.reading)
  }

  @journey.start = if fits is :only(start) { some(start) } else { none }
  @track.answer(fits, @journey.reading, @journey.in_window.ahead)
}

// Tells the tracker that the vehicle has turned back, so that the next mark is from the plate just
// read, crossed the other way. A second turn before that mark cancels this one.
pub fn Tracker.turn_back(edit self) {
  spec size = min((old @marks).size, (old @track).window())
  claim identical(@track, old @track) and @wrong_passes() == (old self).wrong_passes()
  claim @marks == (old @marks)[(old @marks).size - size..].reversed()
  claim @ahead() == size - (old self).ahead()
  claim @is_turning() == (size > 0 and not (old self).is_turning())
  claim @place() == if (old self).place() is some(place) { some(place.turned()) } else { none }
  claim if size == 0 { identical(self, old self) }
  claim Track.search never called
  claim never allocates
  claim never panics
  claim terminates

  // The reckoned place keeps its position and its count.
  claim if (old self).reckoned_place() is some(last) {
    @reckoned_place() == Reckoning { ..last, direction: last.place().turned().direction }
  } else {
    @reckoned_place() is none
  }

  // The same marks are waiting, though they're now counted from the other end.
  claim @unjudged_marks() == (old self).unjudged_marks()
  claim every k: Int {
    @is_waiting(k) == (old self).is_waiting(2 * @track.window() - size - 1 - k)
  }

  if @journey.in_window.size() == 0 { return }
  @marks = proof_only(@marks[@marks.size - size..].reversed())
  @journey.turn_back(@track)
}

// Forgets the reckoned place and the marks, even those still waiting to be judged, but not which
// plates were wrong. Call it whenever the vehicle may have missed a plate, as when its sensor was
// off, or may have turned without `turn_back` being called.
pub fn Tracker.restart(edit self) {
  claim identical(@track, old @track) and @marks.is_empty() and @reckoned_place() is none
  claim @wrong_passes() == (old self).wrong_passes() and @unjudged_marks() == 0

  @marks = proof_only([])
  @journey = Journey {}
}

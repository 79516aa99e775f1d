// Follows a vehicle mark by mark, and notes the plates that read wrong along the way.
import ./bits { has_mark }
import ./layout { Place }
import ./reading { Mark, Reading }
import ./streaks { Passes, Streaks, next_streak }
import ./track {
  Answer, Fits, Track, certain_is_outcome, misreads_are_wrong_marks, outcome_keeps_promises,
  within_limit_is_certain,
}

// `marks_wanted` counts down to a full window, and `start` is where the last window was found.
// `unjudged` counts the newest marks of the window, which haven't yet been matched to their plates.
// `marks` has every mark since the last restart, but only for the claims, and takes no memory.
pub type Tracker {
  pub readonly track: Track,
  pub readonly marks: ProofOnly<List<Mark>> = proof_only([]),
  reading: Reading = Reading {},
  marks_wanted: Size,
  start: Int? = none,
  unjudged: Size = 0,
  streaks: Streaks,
}
  claim @reading.holds(@marks, @track.window())
  claim @marks_wanted == max(@track.window() - @marks.size, 0)
  claim @streaks.lengths().size == @track.length() and @unjudged <= @track.window()
  claim if @start is some(start) { @track.row.has_window(start) and @marks_wanted == 0 }

// Where the last mark put the vehicle, if it's known.
pub spec fn Tracker.place(self) -> Place? {
  if @start is some(start) { @track.row.place_after(start) } else { none }
}

// Whether the vehicle's place is known, and this mark leaves the next place along within the limit.
pub spec fn Tracker.expects(self, mark: Mark) -> Bool {
  @place() is some(last) and @track.is_within_limit(last.next(), @marks + [mark])
}

// On how many passes in a row each plate has read wrong, up to 255.
pub spec fn Tracker.wrong_passes(self) -> [u8] { @streaks.lengths() }

// How many marks of the window have come since the last firm fix or restart.
pub spec fn Tracker.unjudged_marks(self) -> Int { @unjudged }

// Whether just the plates of the newest `count` marks were judged, by what the vehicle read at this
// place. A wrong reading lengthens a plate's streak, a right one ends it, and snow leaves it alone.
pub spec fn are_judged(
  track: Track,
  place: Place,
  marks: [Mark],
  count: Int,
  before: [u8],
  after: [u8],
) -> Bool {
  after.size == before.size and every position, streak in after {
    age = if place.direction is :forward {
      place.position - position
    } else {
      position - place.position
    }

    k = track.window() - 1 - age
    if 0 <= age < count and not track.is_hidden(marks, k) {
      streak == next_streak(before[position], track.is_misread(place, marks, k))
    } else {
      streak == before[position]
    }
  }
}

// Several trackers can be given the same track, and share its memory.
pub fn Tracker.new(take track: Track) -> Tracker {
  claim identical(result.track, track) and result.marks.is_empty()
  claim result.wrong_passes() == repeated_byte(0, track.length()) and result.unjudged_marks() == 0

  Tracker { marks_wanted: track.window(), streaks: Streaks.new(track.length()), track }
}

// Takes the next plate's mark, and gives the answer that `locate` would for the marks since the
// last restart. It only searches the index if the next place along isn't certain.
pub fn Tracker.read(edit self, mark: Mark) -> Answer {
  claim identical(@track, old @track) and @marks == old @marks + [mark]
  claim @track.is_plausible(result)
  claim @track.is_answer(result, @marks)
  claim @track.is_exact_within_limit(result, @marks) and @track.never_misleads(result, @marks)
  claim (result == :unknown(:several_fit)) == @track.do_several_fit(@marks)

  // While the errors stay within the limit, a mark takes no search. It judges only its own plate,
  // unless there are marks to catch up on.
  claim @place() == if result is :found(fix) { some(fix.place()) } else { none }
  claim if (old self).expects(mark) { Track.search never called }
  claim Streaks.record.calls.size <= (old self).unjudged_marks() + 1
  claim never allocates
  claim never panics
  claim terminates

  // Each mark is judged once, by the first firm fix that has it in its window.
  spec waiting = min((old self).unjudged_marks() + 1, (old @track).window())
  claim if result is :found(fix) and fix.is_firm {
    @unjudged_marks() == 0
      and are_judged(
        @track,
        fix.place(),
        @marks,
        waiting,
        (old self).wrong_passes(),
        @wrong_passes(),
      )
  } else {
    @unjudged_marks() == waiting and @wrong_passes() == (old self).wrong_passes()
  }

  // No plate is blamed or cleared on a guess: not while the snow could hide all that tells two
  // places apart, nor, if the misread marks are within the limit, one that wasn't just passed.
  claim if @track.hidden_in(@marks) >= @track.distance {
    @wrong_passes() == (old self).wrong_passes()
  }

  claim every truth: Place {
    if @track.fits(truth, @marks) {
      every position, streak in @wrong_passes() {
        streak == (old self).wrong_passes()[position]
          or @track.layout().is_in_window(truth, position)
      }
    }
  }

  @marks = proof_only(@marks + [mark])
  @reading.push(mark, @track.window())
  if @unjudged < @track.window() { @unjudged += 1 }
  if @marks_wanted > 0 { @marks_wanted -= 1 }
  if @marks_wanted > 0 { return :unknown(:too_few_marks) }

  proof if (old self).expects(mark) and (old self).place() is some(last) {
    within_limit_is_certain(@track, last.next(), @reading, @marks)
  }

  // A place that's certain is always firm, so following the vehicle needn't test for that.
  if @start is some(last) and @track.is_certain(last + 1, @reading) {
    proof certain_is_outcome(@track, last + 1, @reading)
    proof outcome_keeps_promises(@track, :only(last + 1), @reading, @marks)
    @judge_plates(last + 1)
    @start = last + 1
    return @track.answer(:only(last + 1), @reading)
  }

  fits = @track.search(@reading)
  proof outcome_keeps_promises(@track, fits, @reading, @marks)
  @start = none
  if fits is :only(start) {
    if @track.is_firm(start, @reading) { @judge_plates(start) }
    @start = start
  }

  @track.answer(fits, @reading)
}

// A plate stays in the window for many marks, but is judged only once for each pass.
inline fn Tracker.judge_plates(edit self, start: Int) {
  proved require @track.row.has_window(start) and @marks.size >= @track.window()
  spec place = (old @track).row.place_after(start)
  claim identical(self, Tracker { ..old self, unjudged: 0, streaks: @streaks })
  claim are_judged(@track, place, @marks, old @unjudged, (old self).wrong_passes(), @wrong_passes())

  misreads = @reading.misreads(@track.row.window_at(start))
  proof misreads_are_wrong_marks(@track, start, @reading, @marks)
  for mark in @track.window() - @unjudged..@track.window() {
    invariant @streaks.lengths().size == @track.length()
    invariant every position, streak in @streaks.lengths() {
      k = (if place.direction is :forward { position } else { 2 * @track.length() - 1 - position })
        - start
      if @track.window() - @unjudged <= k < mark and not @track.is_hidden(@marks, k) {
        streak
          == next_streak((old self).wrong_passes()[position], @track.is_misread(place, @marks, k))
      } else {
        streak == (old self).wrong_passes()[position]
      }
    }

    bit = u64(1) << (63 - mark)
    prove ((@reading.seen & bit) != 0) == has_mark(@reading.seen, mark)
    prove ((misreads & bit) != 0) == has_mark(misreads, mark)
    if (@reading.seen & bit) == 0 { continue }
    @streaks.record(@track.row.place_at(start + mark).position, (misreads & bit) != 0)
  }

  @unjudged = 0
}

// The positions, in order, of the plates that read wrong on each of their last few passes. A pass
// doesn't count for a plate that was hidden, or wasn't in the window of any firm fix.
pub fn Tracker.faulty_plates(self, passes: Passes = 3) -> List<Int> {
  claim every position: Int {
    result.has(position) == (@wrong_passes().get(position) is some(streak) and streak >= passes)
  }

  claim every at in 1..result.size { result[at - 1] < result[at] }

  @streaks.at_least(passes)
}

// Forgets the marks that have been read, even those still waiting to be judged, but not which
// plates were wrong. Call it whenever the next mark may not be from the next plate along, as when
// the vehicle turns back or its sensor was off.
pub fn Tracker.restart(edit self) {
  claim identical(@track, old @track) and @marks.is_empty()
  claim @wrong_passes() == (old self).wrong_passes() and @unjudged_marks() == 0

  @marks = proof_only([])
  @marks_wanted = @track.window()
  @start = none
  @unjudged = 0
}

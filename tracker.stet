// Follows a vehicle mark by mark, and notes the plates that read wrong along the way.
import ./reading { Mark, Reading }
import ./streaks { Passes, Streaks }
import ./track { Answer, Fits, Track, certain_is_outcome, outcome_keeps_promises }

// `marks_wanted` counts down to a full window, and `start` is where the last window was found.
// `unjudged` counts the newest marks of the window, which haven't yet been matched to their plates.
// `marks` has every mark since the last restart, but only for the claims, and takes no memory.
pub type Tracker {
  pub readonly track: Track,
  pub readonly marks: ProofOnly<List<Mark>> = proof_only([]),
  reading: Reading = Reading {},
  marks_wanted: Size,
  start: Int? = none,
  unjudged: Size = 0,
  streaks: Streaks,
}
  claim @reading.holds(@marks, @track.window())
  claim @marks_wanted == max(@track.window() - @marks.size, 0)

// Several trackers can be given the same track, and share its memory.
pub fn Tracker.new(take track: Track) -> Tracker {
  claim identical(result.track, track) and result.marks.is_empty()

  Tracker { marks_wanted: track.window(), streaks: Streaks.new(track.length()), track }
}

// Takes the next plate's mark, and gives the answer that `locate` would for the marks since the
// last restart. It only searches the index if the next place along isn't certain.
pub fn Tracker.read(edit self, mark: Mark) -> Answer {
  claim identical(@track, old @track) and @marks == old @marks + [mark]
  claim @track.is_plausible(result)
  claim @track.is_answer(result, @marks)
  claim @track.is_exact_within_limit(result, @marks) and @track.never_misleads(result, @marks)
  claim (result == :unknown(:several_fit)) == @track.do_several_fit(@marks)
  claim never allocates

  @marks = proof_only(@marks + [mark])
  @reading.push(mark, @track.window())
  if @unjudged < @track.window() { @unjudged += 1 }
  if @marks_wanted > 0 { @marks_wanted -= 1 }
  if @marks_wanted > 0 { return :unknown(:too_few_marks) }

  fits: Fits = if @start is some(last) and @track.is_certain(last + 1, @reading) {
    proof certain_is_outcome(@track, last + 1, @reading)
    :only(last + 1)
  } else {
    @track.search(@reading)
  }

  proof outcome_keeps_promises(@track, fits, @reading, @marks)
  @start = if fits is :only(start) { start } else { none }
  if @start is some(start) { @judge_plates(start) }
  @track.answer(fits, @reading)
}

// A plate stays in the window for many marks, but is judged only once for each pass.
inline fn Tracker.judge_plates(edit self, start: Int) {
  misreads = @reading.misreads(@track.row.window_at(start))
  for mark in @track.window() - @unjudged..@track.window() {
    bit = u64(1) << (63 - mark)
    if (@reading.seen & bit) == 0 { continue }
    @streaks.record(@track.row.place_at(start + mark).position, (misreads & bit) != 0)
  }

  @unjudged = 0
}

// The positions, in order, of the plates that read wrong on each of their last few passes. A pass
// doesn't count for a plate that was hidden, or wasn't in any window that was found.
pub fn Tracker.faulty_plates(self, passes: Passes = 3) -> List<Int> { @streaks.at_least(passes) }

// Forgets the marks that have been read, but not which plates were wrong. Call it whenever the next
// mark may not be from the next plate along, as when the vehicle turns back or its sensor was off.
pub fn Tracker.restart(edit self) {
  claim identical(@track, old @track) and @marks.is_empty()

  @marks = proof_only([])
  @marks_wanted = @track.window()
  @start = none
}

// Follows a vehicle mark by mark.
import ./reading { Mark, Reading }
import ./track { Answer, Fits, Track }

// `marks_wanted` counts down to a full window, and `start` is where the last window was found.
pub type Tracker {
  pub readonly track: Track,
  reading: Reading = Reading {},
  marks_wanted: Size,
  start: Int? = none,
}

// Several trackers can be given the same track, and share its memory.
pub fn Tracker.new(take track: Track) -> Tracker { Tracker { marks_wanted: track.window(), track } }

// Takes the next plate's mark, and gives the answer that `locate` would for the marks since the
// last restart. It only searches the index if the next place along isn't certain.
pub fn Tracker.read(edit self, mark: Mark) -> Answer {
  claim never allocates

  @reading.push(mark, @track.window())
  if @marks_wanted > 0 { @marks_wanted -= 1 }
  if @marks_wanted > 0 { return :unknown(:too_few_marks) }

  fits: Fits = if @start is some(last) and @track.is_certain(last + 1, @reading) {
    :only(last + 1)
  } else {
    @track.search(@reading)
  }

  @start = if fits is :only(start) { start } else { none }
  @track.answer(fits, @reading)
}

// Forgets the marks that have been read. Call it whenever the next mark may not be from the next
// plate along, as when the vehicle turns back or its sensor has been off.
pub fn Tracker.restart(edit self) {
  @marks_wanted = @track.window()
  @start = none
}

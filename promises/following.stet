// What the claims mean by a tracker's window and its place. None of it is built.
part of tracker

// How many plates of the window are ahead of the vehicle. It's 0 on a run with no turns.
pub spec fn Tracker.ahead(self) -> Int { @journey.in_window.ahead }

// Whether the next mark is from the plate just read.
pub spec fn Tracker.is_turning(self) -> Bool { @journey.has_turned }

// What `marks` will be after this one, which replaces any that its plate has in the window.
pub spec fn Tracker.marks_after(self, mark: Mark) -> [Mark] {
  at = @marks.size - @ahead()
  if @ahead() == 0 { @marks + [mark] } else { @marks[..at] + [mark] + @marks[at + 1..] }
}

// The plate just read and the way that the vehicle is going, if the last mark gave a fix.
pub spec fn Tracker.place(self) -> Place? { @place_in(try @journey.start) }

// Where the next mark will leave the vehicle, if it's at this place now.
pub spec fn Tracker.next_place(self, place: Place) -> Place {
  require 0 <= place.position < @track.length()

  if @journey.has_turned { place } else { place.next() }
}

// Whether the vehicle's place is known, and this mark leaves the next place along within the limit.
pub spec fn Tracker.expects(self, mark: Mark) -> Bool {
  last = @place() else return false
  @track.is_within_limit(@next_place(last).further(max(@ahead() - 1, 0)), @marks_after(mark))
}

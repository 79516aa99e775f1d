// Keeps the vehicle's place between firm fixes, by counting plates.
part of tracker

// Where the vehicle is by counting plates from its last firm fix. `position` is the plate that was
// read last, and `direction` the way that the vehicle is going now.
pub data Reckoning { position: Int, direction: Direction, marks_since_fix: Int }

// Where the vehicle is by counting plates from its last firm fix, even when the answer is unknown.
// There's none before a firm fix, or once it has left the track or stopped fitting the marks.
pub fn Tracker.reckoned_place(self) -> Reckoning? {
  claim if result is some(now) { 0 <= now.position < @track.length() }
  claim Track.search never called
  claim never allocates
  claim never panics
  claim terminates

  reckoned = try @journey.reckoned
  place = @place_in(reckoned.start)
  Reckoning {
    position: place.position,
    direction: place.direction,
    marks_since_fix: reckoned.marks_since_fix,
  }
}

// Where counting puts the start of the tracker's window. Every firm fix makes a new one.
data ReckonedWindow { start: Int, marks_since_fix: Int = 0 }

// The same after one more mark, which moved the window `step` plates on, or none if it doesn't fit
// there.
inline fn ReckonedWindow.carried(
  self,
  step: Int,
  track: Track,
  reading: Reading,
) -> ReckonedWindow? {
  if not track.is_fit(@start + step, reading) { return none }

  // A vehicle can shunt in a drift for ever, though it would take centuries to fill this count.
  ReckonedWindow { start: @start + step, marks_since_fix: @marks_since_fix.saturating_add(1) }
}

// Keeps the vehicle's place between firm fixes, by counting plates.
part of tracker

// Where the vehicle is by counting plates from its last firm fix. `position` is the plate that was
// read last, and `direction` the way that the vehicle is going now.
pub data Reckoning { position: Int, direction: Direction, marks_since_fix: Int }

// Where the vehicle is by counting plates from its last firm fix, even when the answer is unknown.
// There's none before a firm fix, or once it has left the track or stopped fitting the marks.
pub fn Tracker.reckoned_place(self) -> Reckoning? {
  claim if result is some(now) { 0 <= now.position < @track.length() }
  claim Track.search never called
  claim never allocates
  claim never panics
  claim terminates

  place = @place_in(try @reckoned_start)
  Reckoning {
    position: place.position,
    direction: place.direction,
    marks_since_fix: @marks_since_fix,
  }
}

inline fn Tracker.reckon_from(edit self, start: Int) {
  proved require @track.row.has_window(start) and @marks.size >= @track.window()

  @reckoned_start = start
  @marks_since_fix = 0
}

// Moves the reckoned window to this start, or drops it if it doesn't fit there.
inline fn Tracker.carry_reckoning(edit self, start: Int) {
  proved require @marks.size >= @track.window()

  @reckoned_start = if @track.is_fit(start, @reading) { some(start) } else { none }

  // A vehicle can shunt in a drift for ever, though it would take centuries to fill this count.
  @marks_since_fix = @marks_since_fix.saturating_add(1)
}

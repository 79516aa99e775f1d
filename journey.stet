// What a tracker knows of where its vehicle has been, which is what a restart forgets.
part of tracker

// `reading` has the window's marks, in the order of a vehicle that drove straight through it the
// way that this one is going. So its last plate, the *front*, is ahead of one that has turned back.
// `in_window` is the window's plates, and `unjudged` those whose marks are waiting for a firm fix.
// `start` is where the window was last found, and `reckoned` where counting puts it.
// If `has_turned`, the next plate is the one just read.
data Journey {
  reading: Reading = Reading {},
  in_window: Stretch = Stretch {},
  unjudged: Stretch = Stretch {},
  has_turned: Bool = false,
  start: Int? = none,
  reckoned: ReckonedWindow? = none,
}

// Puts a mark in the window, in place of any that its plate already has there.
inline fn Journey.add_mark(edit self, mark: Mark, window: Window) {
  if @in_window.ahead == 0 {
    @reading.push(mark, window)
    @in_window.grow(window)
    @unjudged.grow(window)
  } else {
    @reading.replace(window - @in_window.ahead, mark, window)
    @in_window.cross()
    @unjudged.cross()
  }

  @has_turned = false
}

// The window keeps its plates, but is now read the other way.
inline fn Journey.turn_back(edit self, track: Track) {
  @reading.reverse(@in_window.size(), track.window())
  @in_window.turn_back()
  @unjudged.turn_back()
  @has_turned = not @has_turned
  if @start is some(start) { @start = track.row.opposite(start) }
  if edit @reckoned is some(reckoned) { reckoned.start = track.row.opposite(reckoned.start) }
}

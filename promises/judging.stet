// What the claims mean by a mark that's waiting, and by one that's judged. None of it is built.
part of tracker

// How many marks of the window have come since the last firm fix or restart.
pub spec fn Tracker.unjudged_marks(self) -> Int {
  @journey.unjudged.behind + @journey.unjudged.ahead
}

// Whether a mark of the window is one of those, where 0 is the furthest from the front.
pub spec fn Tracker.is_waiting(self, k: Int) -> Bool {
  -@journey.unjudged.behind <= k - (@track.window() - @ahead()) < @journey.unjudged.ahead
}

// Whether a mark of the window will be waiting once the next has come, if that gives no firm fix.
pub spec fn Tracker.is_due(self, k: Int) -> Bool {
  0 <= k
    and if @ahead() == 0 {
      k == @track.window() - 1 or @is_waiting(k + 1)
    } else {
      k == @track.window() - @ahead() or @is_waiting(k)
    }
}

// The way that the vehicle was going when it read a mark of a window with this front. To have a
// plate ahead of it, it must last have crossed that plate the other way.
pub spec fn direction_read(track: Track, front: Place, ahead: Int, k: Int) -> Direction {
  if k < track.window() - ahead { front.direction } else { front.turned().direction }
}

// Whether just the plates of the marks that were due were judged, by a window with this front. Each
// mark counts for the direction in which it was read, and snow leaves a plate's count alone.
pub spec fn are_judged(
  track: Track,
  front: Place,
  ahead: Int,
  marks: [Mark],
  is_due: fn(Int) -> Bool,
  before: [PlateCount],
  after: [PlateCount],
) -> Bool {
  after.size == before.size and every position, count in after {
    to_front = if front.direction is :forward {
      front.position - position
    } else {
      position - front.position
    }

    k = track.window() - 1 - to_front
    if is_due(k) and not track.is_hidden(marks, k) {
      direction = direction_read(track, front, ahead, k)
      count == before[position].after(direction, track.is_misread(front, marks, k))
    } else {
      count == before[position]
    }
  }
}

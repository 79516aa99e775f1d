// What the claims mean by a mark that's waiting, and by one that's judged. None of it is built.
part of tracker

// How many marks of the window have come since the last firm fix or restart.
pub spec fn Tracker.unjudged_marks(self) -> Int {
  @journey.unjudged.behind + @journey.unjudged.ahead
}

// Whether a mark of the window is one of those, where 0 is the furthest from the front.
pub spec fn Tracker.is_waiting(self, k: Int) -> Bool {
  -@journey.unjudged.behind <= k - (@track.window() - @ahead()) < @journey.unjudged.ahead
}

// Whether a mark of the window will be waiting once the next has come, if that gives no firm fix.
pub spec fn Tracker.is_due(self, k: Int) -> Bool {
  0 <= k
    and if @ahead() == 0 {
      k == @track.window() - 1 or @is_waiting(k + 1)
    } else {
      k == @track.window() - @ahead() or @is_waiting(k)
    }
}

// The way that the vehicle was going when it read a mark of a window with this front. To have a
// plate ahead of it, it must last have crossed that plate the other way.
pub spec fn direction_read(track: Track, front: Place, ahead: Int, k: Int) -> Direction {
  if k < track.window() - ahead { front.direction } else { front.turned().direction }
}

// Whether just the plates of the marks that were due were judged, by a window with this front. Each
// mark counts for the direction in which it was read, and snow leaves a plate's count alone.
pub spec fn are_judged(
  track: Track,
  front: Place,
  ahead: Int,
  marks: [Mark],
  is_due: fn(Int) -> Bool,
  before: [PlateCount],
  after: [PlateCount],
) -> Bool {
  after.size == before.size and every position, count in after {
    to_front = if front.direction is :forward {
      front.position - position
    } else {
      position - front.position
    }

    k = track.window() - 1 - to_front
    if is_due(k) and not track.is_hidden(marks, k) {
      direction = direction_read(track, front, ahead, k)
      count == before[position].after(direction, track.is_misread(front, marks, k))
    } else {
      count == before[position]
    }
  }
}

// Each mark is judged once, by the first firm fix that has it in its window. `before` is this
// tracker before its last mark, and `at_front` is that mark's answer, moved to the window's front.
pub spec fn Tracker.judged_each_mark_once(self, before: Tracker, at_front: Answer) -> Bool {
  require identical(@track, before.track)

  if at_front is :found(fix) and fix.is_firm {
    @unjudged_marks() == 0
      and are_judged(
        @track,
        fix.place(),
        @ahead(),
        @marks,
        k => before.is_due(k),
        before.wrong_passes(),
        @wrong_passes(),
      )
  } else {
    @wrong_passes() == before.wrong_passes()
      and @unjudged_marks() <= before.unjudged_marks() + 1
      and every k: Int { @is_waiting(k) == before.is_due(k) }
  }
}

// No plate is blamed or cleared on a guess: not while the snow could hide all that tells two places
// apart, nor, if the misread marks are within the limit, one that wasn't just passed.
pub spec fn Tracker.judged_nothing_on_a_guess(self, before: Tracker) -> Bool {
  require identical(@track, before.track)

  (@track.hidden_in(@marks) < @track.distance or @wrong_passes() == before.wrong_passes())
    and every truth: Place {
      if @track.fits(truth, @marks) {
        every position, count in @wrong_passes() {
          count == before.wrong_passes()[position] or @track.layout().is_in_window(truth, position)
        }
      }
    }
}

// Checks whether a vehicle on another line could be told that it's on this one.
part of track

// Whether this track's tracker would ever give a fix if it were driven along the other, with
// nothing misread or hidden. The other's window plays no part.
pub fn Track.mistakes(self, other: Track) -> Bool {
  claim result == @has_lookalike_on(other)
  claim never panics
  claim terminates

  // A window fits just when its reverse does, so one direction is enough.
  var reading = Reading {}
  spec var marks: [Mark] = []
  for position in 0..other.length() {
    invariant marks.size == position and reading.holds(marks, @window())
    invariant every at, mark in marks { mark == other.plate(at) }
    invariant every own: Place {
      every passed in 0..position {
        not @looks_like(own, other, Place { position: passed, direction: :forward })
      }
    }

    reading.push(other.plate(position), @window())
    spec marks = marks + [other.plate(position)]
    if position < @window() - 1 { continue }
    fits = @search(reading)
    proof outcome_keeps_promises(self, fits, reading, marks)
    proof clean_marks_fit_lookalikes(self, other, Place { position, direction: :forward }, marks)
    if fits is :only(_) { return true }
  }

  proof lookalikes_go_both_ways(self, other)
  false
}

// Another track's plates, taken a window of this one at a time.
pub spec fn Track.view_of(self, other: Track) -> Layout {
  Layout { ..other.layout(), window: @window() }
}

// Whether the plates behind a place on this track, and those behind a place on the other, differ in
// no more than this track's correction limit.
pub spec fn Track.looks_like(self, own: Place, other: Track, place: Place) -> Bool {
  @layout().has(own)
    and @view_of(other).has(place)
    and range_list(0, @window())
        .count(k => @layout().reads_long(own, k) != @view_of(other).reads_long(place, k))
      <= @correction_limit()
}

pub spec fn Track.has_lookalike_on(self, other: Track) -> Bool {
  any own: Place {
    any place: Place { @looks_like(own, other, place) }
  }
}

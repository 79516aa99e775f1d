// Checks whether a vehicle on another line could be told that it's on this one.
part of track

// Whether this track's tracker would ever give a fix if it were driven along the other, with
// nothing misread or hidden. The other's window plays no part.
pub fn Track.mistakes(self, other: Track) -> Bool {
  claim result == @has_lookalike_on(other)
  claim never panics
  claim terminates

  false
}

// Another track's plates, taken a window of this one at a time.
pub spec fn Track.view_of(self, other: Track) -> Layout {
  Layout { ..other.layout(), window: @window() }
}

// Whether the plates behind a place on this track, and those behind a place on the other, differ in
// no more than this track's correction limit.
pub spec fn Track.looks_like(self, own: Place, other: Track, place: Place) -> Bool {
  @layout().has(own)
    and @view_of(other).has(place)
    and range_list(0, @window())
        .count(k => @layout().reads_long(own, k) != @view_of(other).reads_long(place, k))
      <= @correction_limit()
}

pub spec fn Track.has_lookalike_on(self, other: Track) -> Bool {
  any own: Place {
    any place: Place { @looks_like(own, other, place) }
  }
}

// Whether the last window of these marks is what's behind a place on the other track.
pub spec fn Track.is_clean_reading(self, other: Track, place: Place, marks: [Mark]) -> Bool {
  marks.size >= @window() and @view_of(other).has(place) and every k in 0..@window() {
    marks[marks.size - @window() + k]
      == if @view_of(other).reads_long(place, k) { Mark.long } else { Mark.short }
  }
}

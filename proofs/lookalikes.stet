// Why a drive along another track in one direction finds any lookalike.
part of track

// Whether the last window of these marks is what's behind a place on the other track.
spec fn Track.is_clean_reading(self, other: Track, place: Place, marks: [Mark]) -> Bool {
  marks.size >= @window() and @view_of(other).has(place) and every k in 0..@window() {
    marks[marks.size - @window() + k]
      == if @view_of(other).reads_long(place, k) { Mark.long } else { Mark.short }
  }
}

internal proof fn clean_marks_fit_lookalikes(
  track: Track,
  other: Track,
  place: Place,
  marks: [Mark],
) {
  require track.is_clean_reading(other, place, marks)
  claim track.hidden_in(marks) == 0
  claim every own: Place {
    track.fits(own, marks) == track.looks_like(own, other, place)
  }
}

// The place at the other end of the same window, going the other way.
spec fn far_end(layout: Layout, place: Place) -> Place {
  Place { position: layout.position_read(place, 0), direction: place.turned().direction }
}

internal proof fn lookalikes_go_both_ways(track: Track, other: Track) {
  claim every own: Place {
    every place: Place {
      if track.looks_like(own, other, place) {
        track.looks_like(far_end(track.layout(), own), other, far_end(track.layout(), place))
      }
    }
  } by {
    (plates, view) = (track.layout(), track.view_of(other))
    (own_end, end) = (far_end(plates, own), far_end(plates, place))
    count_from_either_end(
      track.window(),
      track.window(),
      k => plates.reads_long(own, k) != view.reads_long(place, k),
      k => plates.reads_long(own_end, k) != view.reads_long(end, k),
    )
  }
}

proof fn count_from_either_end(
  size: Int,
  count: Int,
  one: fn(Int) -> Bool,
  other: fn(Int) -> Bool,
) {
  require 0 <= count <= size, every k in 0..size { one(k) == other(size - 1 - k) }
  decreases count
  claim range_list(0, count).count(one) == range_list(size - count, size).count(other)

  if count > 0 { count_from_either_end(size, count - 1, one, other) }
}

// What the claims mean by a place and by a distance, in terms of plates. The spec functions aren't
// built, and know nothing of how plates are packed, sorted or indexed.
import ./register { Register }

pub type Direction = forward | backward

// `position` is the plate that was read last. Plates are numbered from 0, going forward.
pub data Place { position: Int, direction: Direction }

// One plate further on.
pub spec fn Place.next(self) -> Place {
  require 0 <= @position < Int.max_value()

  Place { ..self, position: @position + if @direction is :forward { 1 } else { -1 } }
}

// This many plates further on.
pub spec fn Place.further(self, count: Int) -> Place {
  require Int.min_value() + count <= @position <= Int.max_value() - count, count >= 0

  Place { ..self, position: @position + if @direction is :forward { count } else { -count } }
}

// The same plate, going the other way.
pub spec fn Place.turned(self) -> Place {
  Place { ..self, direction: if @direction is :forward { :backward } else { :forward } }
}

// The first `length` plates from a register, to be read `window` at a time.
pub spec data Layout { register: Register, length: Int, window: Int }

// The position of one of the plates in the window behind a place, where 0 is the oldest.
pub spec fn Layout.position_read(self, place: Place, k: Int) -> Int {
  age = @window - 1 - k
  if place.direction is :forward { place.position - age } else { place.position + age }
}

// Whether a plate is in the window behind a place.
pub spec fn Layout.is_in_window(self, place: Place, position: Int) -> Bool {
  oldest = @position_read(place, 0)
  min(oldest, place.position) <= position <= max(oldest, place.position)
}

// Whether a place is on the track, with a whole window behind it.
pub spec fn Layout.has(self, place: Place) -> Bool {
  0 <= place.position < @length and 0 <= @position_read(place, 0) < @length
}

pub spec fn Layout.reads_long(self, place: Place, k: Int) -> Bool {
  @register.is_long(@position_read(place, k))
}

// The number of plates in which the windows behind two places differ.
pub spec fn Layout.differences(self, a: Place, b: Place) -> Int {
  range_list(0, @window).count(k => @reads_long(a, k) != @reads_long(b, k))
}

pub spec fn Layout.has_pair(self, a: Place, b: Place) -> Bool { a != b and @has(a) and @has(b) }

// Whether every two windows, whichever way each is read, differ in more than `radius` plates.
pub spec fn Layout.keeps_apart(self, radius: Int) -> Bool {
  opaque
  every a: Place {
    every b: Place {
      if @has_pair(a, b) { @differences(a, b) > radius }
    }
  }
}

// Whether this is exactly the fewest plates in which any two windows differ.
pub spec fn Layout.has_distance(self, distance: Int) -> Bool {
  @keeps_apart(distance - 1) and not @keeps_apart(distance)
}

pub spec fn Layout.with_length(self, length: Int) -> Layout { Layout { ..self, length } }

// Whether this many of the plates keep their windows apart, and one more wouldn't.
pub spec fn Layout.is_clear_up_to(self, length: Int, radius: Int) -> Bool {
  @with_length(length).keeps_apart(radius) and not @with_length(length + 1).keeps_apart(radius)
}

// A shorter track, or a smaller radius, is never harder to keep apart.
internal proof fn less_stays_apart(more: Layout, less: Layout, radius: Int, smaller: Int) {
  require less == more.with_length(less.length), less.length <= more.length
  claim if more.keeps_apart(radius) and smaller <= radius { less.keeps_apart(smaller) }
}

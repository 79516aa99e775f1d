// What the claims mean by a place and by a distance, in terms of plates. None of it is built, and
// it knows nothing of how plates are packed, sorted or indexed.
import ./register { Register }

pub type Direction = forward | backward

// `position` is the plate that was read last. Plates are numbered from 0, going forward.
pub data Place { position: Int, direction: Direction }

// The first `length` plates from a register, to be read `window` at a time.
pub spec data Layout { register: Register, length: Int, window: Int }

// The position of one of the plates in the window behind a place, where 0 is the oldest.
pub spec fn Layout.position_read(self, place: Place, k: Int) -> Int {
  age = @window - 1 - k
  if place.direction is :forward { place.position - age } else { place.position + age }
}

// Whether a place is on the track, with a whole window behind it.
pub spec fn Layout.has(self, place: Place) -> Bool {
  0 <= place.position < @length and 0 <= @position_read(place, 0) < @length
}

pub spec fn Layout.reads_long(self, place: Place, k: Int) -> Bool {
  @register.is_long(@position_read(place, k))
}

// The number of plates in which the windows behind two places differ.
pub spec fn Layout.differences(self, a: Place, b: Place) -> Int {
  range_list(0, @window).count(k => @reads_long(a, k) != @reads_long(b, k))
}

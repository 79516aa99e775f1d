// The plates of a track, packed so that any window in either direction is two loads away.
//
// A Row holds a round trip: the plates from first to last, and then from last to first. So a window
// in either direction is named by one number, the offset in that trip where it starts, and the next
// window is always at the next offset.
//
// Throughout the package, a window is a u64 whose top bit is the mark that was read first. A long
// plate is a 1, and the bits below the window are 0.
import ./register { Register }

// A window has to fit in a machine word.
pub const max_window = 64

// An offset in the round trip has to fit in a u32.
pub const max_length = (1 << 31) - 1

pub type Window = Int where 1 <= it <= max_window
pub type Length = Int where 1 <= it <= max_length
pub type Direction = forward | backward

// `position` is the plate that was read last. Plates are numbered from 0, going forward.
pub data Place { position: Int, direction: Direction }

internal type Row { pub readonly length: Length, pub readonly window: Window, words: List<u64> }
  where window <= length, words.size == length / 32 + 2

internal fn Row.generate(register: Register, length: Length, window: Window) -> Row {
  require window <= length
  claim result.length == length and result.window == window

  // The spare word lets `bits_at` read past the end.
  var words = List.filled(length / 32 + 2, u64(0)), state = register.seed
  for outward in 0..length {
    state = register.step(state)
    homeward = 2 * length - 1 - outward
    words[outward / 64] |= (state & 1) << (63 - outward % 64)
    words[homeward / 64] |= (state & 1) << (63 - homeward % 64)
  }

  Row { length, window, words }
}

// The number of marks in the round trip.
internal fn Row.trip_size(self) -> Int { 2 * @length }

// The number of windows, counting both directions.
internal fn Row.window_count(self) -> Int { 2 * (@length - @window + 1) }

// The 64 marks from `offset` on, with zeros past the end of the trip.
internal inline fn Row.bits_at(self, offset: Int) -> u64 {
  require 0 <= offset < @trip_size()

  (word, shift) = (offset / 64, offset % 64)
  (@words[word] <<% shift) | (@words[word + 1] >> 1 >> (63 - shift))
}

internal inline fn Row.window_at(self, start: Int) -> u64 {
  require 0 <= start < @trip_size()

  @bits_at(start) & top_bits(@window)
}

// Whether a window starts here. None spans the turn at the far end of the track.
internal inline fn Row.has_window(self, start: Int) -> Bool {
  0 <= start <= @length - @window or @length <= start <= 2 * @length - @window
}

// Visits each window's start and marks.
internal inline fn Row.each_window(self, visit: fn(Int, u64)) {
  for leg in [0, Int(@length)] {
    for start in leg..leg + @length - @window + 1 { visit(start, @window_at(start)) }
  }
}

// The length of the shortest track that has this window.
internal fn Row.plates_needed(self, start: Int) -> Int {
  require @has_window(start)

  if start < @length { start + @window } else { 2 * @length - start }
}

// Where a vehicle is once it has read the mark at this offset.
internal fn Row.place_at(self, offset: Int) -> Place {
  require 0 <= offset < @trip_size()
  claim 0 <= result.position < @length

  if offset < @length {
    Place { position: offset, direction: :forward }
  } else {
    Place { position: 2 * @length - 1 - offset, direction: :backward }
  }
}

internal inline fn top_bits(count: Window) -> u64 { u64.max_value() <<% (64 - count) }

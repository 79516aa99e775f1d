// The plates of a track, packed so that any window in either direction is two loads away.
//
// A Row holds a round trip: the plates from first to last, and then from last to first. So a window
// in either direction is named by one number, the offset in that trip where it starts, and the next
// window is always at the next offset.
//
// Throughout the package, a window is a u64 whose top bit is the mark that was read first. A long
// plate is a 1, and the bits below the window are 0.
import ./proofs/bits { bits_count_marks, has_mark, is_within }
import ./layout { Layout, Place }
import ./register { Register }

// A window has to fit in a machine word.
pub const max_window = 64

// An offset in the round trip has to fit in a u32.
pub const max_length = (1 << 31) - 1

pub type Window = Int where 1 <= it <= max_window
pub type Length = Int where 1 <= it <= max_length

internal type Row {
  pub readonly register: Register,
  pub readonly length: Length,
  pub readonly window: Window,
  words: List<u64>,
} where window <= length, words.size == length / 32 + 2
  claim holds_trip(@words, @register, @length, @length)

// Whether the words have this many of the register's plates, on both legs of the trip, and no more.
spec fn holds_trip(words: [u64], register: Register, length: Int, count: Int) -> Bool {
  opaque
  every offset in 0..2 * length {
    position = min(offset, 2 * length - 1 - offset)
    is_set(words, offset) == (position < count and register.is_long(position))
  }
}

spec fn is_set(words: [u64], offset: Int) -> Bool {
  0 <= offset < 64 * words.size and has_mark(words[offset / 64], offset % 64)
}

internal spec fn Row.layout(self) -> Layout {
  Layout { register: @register, length: @length, window: @window }
}

internal fn Row.generate(register: Register, length: Length, window: Window) -> Row {
  require window <= length
  claim result.register == register and result.length == length and result.window == window

  // The spare word lets `bits_at` read past the end.
  var words = List.filled(length / 32 + 2, u64(0)), state = register.seed
  for outward in 0..length {
    invariant words.size == length / 32 + 2, state == register.state_after(outward)
    invariant holds_trip(words, register, length, outward)

    state = register.step(state)
    put_plate(edit words, outward, state)
    put_plate(edit words, 2 * length - 1 - outward, state)
  }

  Row { register, length, window, words }
}

// Copies a register's newest plate to an offset of the trip.
inline fn put_plate(edit words: List<u64>, offset: Int, state: u64) {
  require 0 <= offset < 64 * words.size
  claim words.size == old words.size
  claim every other in 0..64 * words.size {
    is_set(words, other) == (is_set(old words, other) or other == offset and (state & 1) == 1)
  }

  words[offset / 64] |= (state & 1) << (63 - offset % 64)
}

// The number of marks in the round trip.
internal fn Row.trip_size(self) -> Int { 2 * @length }

// The number of windows, counting both directions.
internal fn Row.window_count(self) -> Int { 2 * (@length - @window + 1) }

// The 64 marks from `offset` on, with zeros past the end of the trip.
internal inline fn Row.bits_at(self, offset: Int) -> u64 {
  require 0 <= offset < @trip_size()

  (word, shift) = (offset / 64, offset % 64)
  (@words[word] <<% shift) | (@words[word + 1] >> 1 >> (63 - shift))
}

internal inline fn Row.window_at(self, start: Int) -> u64 {
  require 0 <= start < @trip_size()

  @bits_at(start) & top_bits(@window)
}

// Whether a window starts here. None spans the turn at the far end of the track.
internal inline fn Row.has_window(self, start: Int) -> Bool {
  0 <= start <= @length - @window or @length <= start <= 2 * @length - @window
}

// The length of the shortest track that has this window.
internal fn Row.plates_needed(self, start: Int) -> Int {
  require @has_window(start)

  if start < @length { start + @window } else { 2 * @length - start }
}

// Where a vehicle is once it has read the mark at this offset.
internal fn Row.place_at(self, offset: Int) -> Place {
  require 0 <= offset < @trip_size()
  claim 0 <= result.position < @length

  if offset < @length {
    Place { position: offset, direction: :forward }
  } else {
    Place { position: 2 * @length - 1 - offset, direction: :backward }
  }
}

// Where a vehicle is once it has read the window that starts here.
internal fn Row.place_after(self, start: Int) -> Place {
  require @has_window(start)

  @place_at(start + @window - 1)
}

// The start of the window that has the same plates, read the other way.
internal inline fn Row.opposite(self, start: Int) -> Int {
  require @has_window(start)

  @trip_size() - @window - start
}

// The reverse of `place_after`.
internal spec fn Row.start_of(self, place: Place) -> Int {
  first = @layout().position_read(place, 0)
  if place.direction is :forward { first } else { 2 * @length - 1 - first }
}

internal inline fn top_bits(count: Window) -> u64 { u64.max_value() <<% (64 - count) }

// Each bit that's loaded is the plate that a vehicle passes at that point of the trip.
internal proof fn bits_are_plates(row: Row, offset: Int, k: Int) {
  require 0 <= offset, 0 <= k < 64, offset + k < row.trip_size()
  claim has_mark(row.bits_at(offset), k) == row.register.is_long(row.place_at(offset + k).position)

  prove has_mark(row.bits_at(offset), k) == is_set(row.words, offset + k)
}

// Every start is one place's, and every place has a start.
internal proof fn start_has_place(row: Row, start: Int) {
  require row.has_window(start)
  claim row.layout().has(row.place_after(start)) and row.start_of(row.place_after(start)) == start
}

internal proof fn place_has_start(row: Row, place: Place) {
  require row.layout().has(place)
  claim row.has_window(row.start_of(place)) and row.place_after(row.start_of(place)) == place
}

// A window has the plates behind its place, and nothing else.
internal proof fn window_has_plates(row: Row, start: Int) {
  require row.has_window(start)
  claim is_within(row.window_at(start), row.window)
  claim every k in 0..row.window {
    has_mark(row.window_at(start), k) == row.layout().reads_long(row.place_after(start), k)
  } by {
    bits_are_plates(row, start, k)
    top_bits_keep(row.bits_at(start), row.window, k)
  }

  top_bits_keep(row.bits_at(start), row.window, 0)
}

internal proof fn top_bits_keep(bits: u64, count: Window, k: Int) {
  require 0 <= k < count
  claim is_within(bits & top_bits(count), count)
  claim has_mark(bits & top_bits(count), k) == has_mark(bits, k)
}

// The number of bits in which two windows differ.
internal spec fn Row.gap(self, a: Int, b: Int) -> Int {
  if @has_window(a) and @has_window(b) { (@window_at(a) ^ @window_at(b)).count_ones() } else { 0 }
}

internal proof fn gap_counts_differences(row: Row, a: Int, b: Int) {
  require row.has_window(a), row.has_window(b)
  claim row.gap(a, b) == row.layout().differences(row.place_after(a), row.place_after(b))

  (one, other) = (row.place_after(a), row.place_after(b))
  window_has_plates(row, a)
  window_has_plates(row, b)
  bits_count_marks(
    row.window_at(a) ^ row.window_at(b),
    row.window,
    k => row.layout().reads_long(one, k) != row.layout().reads_long(other, k),
  )
}

internal proof fn gap_is_at_most_a_window(row: Row, a: Int, b: Int) {
  require row.has_window(a), row.has_window(b)
  claim row.gap(a, b) <= row.window

  gap_counts_differences(row, a, b)
}

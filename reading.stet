// What a vehicle's sensor sees.
import ./proofs/bits { has_mark, is_within }
import ./row { Window }

// A plate is long or short. It's hidden if the vehicle passed it but couldn't tell which.
pub type Mark = short | long | hidden

// The last window of marks, packed as a Row's windows are. `seen` has a bit for each mark that
// wasn't hidden, and `longs` for each that read long.
internal data Reading { longs: u64 = 0, seen: u64 = 0 }

// Whether it has no bits outside the window, and no hidden mark is long.
internal spec fn Reading.is_tidy(self, window: Window) -> Bool {
  is_within(@seen, window) and (@longs & ~@seen) == 0
}

// Whether it has the last window of these marks, or all of them if there are fewer.
internal spec fn Reading.holds(self, marks: [Mark], window: Window) -> Bool {
  @is_tidy(window) and every k in max(window - marks.size, 0)..window {
    mark = marks[marks.size - window + k]
    has_mark(@longs, k) == (mark is :long) and has_mark(@seen, k) == (mark is not :hidden)
  }
}

// Adds the newest mark, and drops the oldest.
internal inline fn Reading.push(edit self, mark: Mark, window: Window) {
  claim if (old self).is_tidy(window) { @is_tidy(window) }
  claim every k in 0..window - 1 {
    has_mark(@longs, k) == has_mark(old @longs, k + 1)
      and has_mark(@seen, k) == has_mark(old @seen, k + 1)
  }

  claim if (old self).is_tidy(window) {
    has_mark(@longs, window - 1) == (mark is :long)
      and has_mark(@seen, window - 1) == (mark is not :hidden)
  }

  @longs = (@longs <<% 1) | (u64(Int(mark is :long)) << (64 - window))
  @seen = (@seen <<% 1) | (u64(Int(mark is not :hidden)) << (64 - window))
}

// Gives a plate that's already in the window a newer mark.
internal inline fn Reading.replace(edit self, at: Int, mark: Mark, window: Window) {
  require 0 <= at < window
  claim if (old self).is_tidy(window) { @is_tidy(window) }
  claim every k in 0..window {
    has_mark(@longs, k) == (if k == at { mark is :long } else { has_mark(old @longs, k) })
      and has_mark(@seen, k) == (if k == at { mark is not :hidden } else { has_mark(old @seen, k) })
  }

  bit = u64(1) << (63 - at)
  @longs = (@longs & ~bit) | (u64(Int(mark is :long)) << (63 - at))
  @seen = (@seen & ~bit) | (u64(Int(mark is not :hidden)) << (63 - at))
}

// Puts the last `count` marks in the opposite order, and drops any others.
internal inline fn Reading.reverse(edit self, count: Window, window: Window) {
  require count <= window
  claim if (old self).is_tidy(window) { @is_tidy(window) }
  claim every k in window - count..window {
    has_mark(@longs, k) == has_mark(old @longs, 2 * window - count - 1 - k)
      and has_mark(@seen, k) == has_mark(old @seen, 2 * window - count - 1 - k)
  }

  proof if @is_tidy(window) { reversing_keeps_subsets(@longs, @seen, count, window) }
  @longs = reverse_last(@longs, count, window)
  @seen = reverse_last(@seen, count, window)
}

inline fn reverse_last(bits: u64, count: Window, window: Window) -> u64 {
  require count <= window
  claim is_within(result, window)
  claim every k in window - count..window {
    has_mark(result, k) == has_mark(bits, 2 * window - count - 1 - k)
  } by {
    reversed_marks(bits <<% (window - count), k + 64 - window)
  }

  (bits <<% (window - count)).reverse_bits() <<% (64 - window)
}

proof fn reversed_marks(bits: u64, k: Int) {
  require 0 <= k < 64
  claim has_mark(bits.reverse_bits(), k) == has_mark(bits, 63 - k)
}

proof fn reversing_keeps_subsets(part: u64, whole: u64, count: Window, window: Window) {
  require count <= window, (part & ~whole) == 0
  claim (reverse_last(part, count, window) & ~reverse_last(whole, count, window)) == 0
}

internal inline fn Reading.hidden_count(self, window: Window) -> Int { window - @seen.count_ones() }

// The marks that were misread, if these were the plates.
internal inline fn Reading.misreads(self, plates: u64) -> u64 { (@longs ^ plates) & @seen }

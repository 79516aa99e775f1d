// Measures how far apart a row's windows are: the fewest marks in which any two of them differ,
// whichever way each is read. That includes a window and its own reverse.
import parallel
import ./covering
import ./row { Row }

// `too_close` holds the most plates that could be kept, from the start of the row, without two
// windows being too close. It's less than a window if even the first is too close to its reverse.
internal type Measurement = apart(Int) | too_close(Int)

// Returns the exact distance, unless some pair of windows differs in `radius` marks or fewer.
internal fn measure(row: Row, radius: Size) -> Measurement {
  claim if result is :apart(distance) { distance > radius }

  first = search(row, radius)
  if first.least <= radius { return :too_close(first.clear_length) }

  // Each search costs more than the last, and often meets the closest pair by luck. So widen it a
  // little at a time, until nothing can be closer than the closest that has been seen.
  var least = first.least, searched = radius
  while searched < least - 1 {
    decreases least - searched

    searched = min(searched + 2, least - 1)
    least = min(least, search(row, searched).least)
  }

  if least <= radius { panic("the first search missed a pair within its radius") }
  :apart(least)
}

// The most plates that can be kept without two windows within `radius` of each other.
internal fn clear_length(row: Row, radius: Size) -> Int { search(row, radius).clear_length }

// `least` is the distance of the closest pair that was compared, and `clear_length` is the most
// plates that can be kept without any such pair that's within the radius.
data Findings { least: Int, clear_length: Int }

// Compares every pair of windows that is within the radius, and some that aren't.
fn search(row: Row, radius: Size) -> Findings {
  masks = covering.cheapest_masks(row.window, radius, row.window_count())
  var all = Findings { least: row.window, clear_length: row.length }
  for found in parallel.map(masks, mask => compare_buckets(row, sort_by_mask(row, mask), radius)) {
    all.least = min(all.least, found.least)
    all.clear_length = min(all.clear_length, found.clear_length)
  }

  all
}

// The starts of all the windows, bucket after bucket, and where in that list each bucket ends.
data Buckets { starts: List<u32>, ends: List<u32> }

// A counting sort. Windows that agree under the mask share a bucket, with a few that don't.
fn sort_by_mask(row: Row, mask: u64) -> Buckets {
  count = row.window_count()
  bucket_bits = max(min(count.bit_width() - 3, mask.count_ones() + 2), 1)
  var ends = List.filled(1 << bucket_bits, u32(0))
  row.each_window((_, bits) => { ends[bucket_of(bits & mask, bucket_bits)] += 1 })

  var total: u32 = 0
  for edit end in ends { total += replace(edit end, total) }

  var starts = List.filled(count, u32(0))
  row.each_window((start, bits) => {
    edit end = ends[bucket_of(bits & mask, bucket_bits)]
    starts[end] = u32(start)
    end += 1
  })

  Buckets { starts, ends }
}

inline fn bucket_of(key: u64, bucket_bits: Int) -> Int {
  require 1 <= bucket_bits <= 32

  Int((key *% 0x9e37_79b9_7f4a_7c15) >> (64 - bucket_bits))
}

simd fn compare_buckets(row: Row, buckets: Buckets, radius: Size) -> Findings {
  var least: Int = row.window, clear_length: Int = row.length
  var windows = List<u64>(), begin = 0
  for end in buckets.ends {
    starts = buckets.starts[begin..end]
    begin = end
    windows.clear()
    for start in starts { windows.push(row.window_at(start)) }

    for later in 1..windows.size {
      nearest = nearest_distance(windows[..later], windows[later])
      least = min(least, nearest)
      if nearest > radius { continue }

      for earlier in 0..later {
        if (windows[earlier] ^ windows[later]).count_ones() > radius { continue }
        needed = max(row.plates_needed(starts[earlier]), row.plates_needed(starts[later]))
        clear_length = min(clear_length, needed - 1)
      }
    }
  }

  Findings { least, clear_length }
}

inline fn nearest_distance(others: [u64], bits: u64) -> Int {
  var nearest = 64
  for other in others { nearest = min(nearest, (other ^ bits).count_ones()) }
  nearest
}

// Measures how far apart a row's windows are: the fewest marks in which any two of them differ,
// whichever way each is read. That includes a window and its own reverse.
part proofs/distance

import ./covering
import ./layout { Place }
import ./row { Row, gap_counts_differences, gap_is_at_most_a_window, place_has_start }
import ./proofs/slots { are_placed, first_slot, is_bucket, tally, tally_below }

// `too_close` holds the most plates that could be kept, from the start of the row, without two
// windows being too close. It's less than a window if even the first is too close to its reverse.
internal type Measurement = apart(Int) | too_close(Int)

// Returns the exact distance, unless some pair of windows differs in `radius` marks or fewer.
internal fn measure(row: Row, radius: Size) -> Measurement {
  spec plates = row.layout()
  claim match result {
    :apart(distance) => distance > radius and plates.has_distance(distance)
    :too_close(length) =>
      row.window - 1 <= length < row.length and plates.is_clear_up_to(length, radius)
  }

  first = search(row, radius)
  proof least_is_right(row, radius, first)
  proof clear_length_is_right(row, radius, first)
  if first.least <= radius { return :too_close(first.clear_length) }

  // Each search costs more than the last, and often meets the closest pair by luck. So widen it a
  // little at a time, until nothing can be closer than the closest that has been seen.
  var least = first.least, searched = radius
  while searched < least - 1 {
    invariant plates.keeps_apart(min(least - 1, searched)) and not plates.keeps_apart(least)
    decreases least - searched

    searched = min(searched + 2, least - 1)
    wider = search(row, searched)
    proof least_is_right(row, searched, wider)
    least = min(least, wider.least)
  }

  :apart(least)
}

// The most plates that can be kept without two windows within `radius` of each other.
internal fn clear_length(row: Row, radius: Size) -> Int {
  claim result >= row.window - 1
  claim result == row.length or row.layout().is_clear_up_to(result, radius)

  found = search(row, radius)
  proof clear_length_is_right(row, radius, found)
  found.clear_length
}

// `least` is the distance of the closest pair that was compared, and `clear_length` is the most
// plates that can be kept without any such pair that's within the radius.
data Findings { least: Int, clear_length: Int }

// What's known before any pair has been compared.
fn Findings.of_none(row: Row) -> Findings {
  Findings { least: row.window, clear_length: row.length }
}

// The length of the shortest track that has both windows.
inline fn plates_for_both(row: Row, a: Int, b: Int) -> Int {
  require row.has_window(a), row.has_window(b)

  max(row.plates_needed(a), row.plates_needed(b))
}

// Compares every pair of windows that is within the radius, and some that aren't.
fn search(row: Row, radius: Size) -> Findings {
  claim result.are_complete(row, radius)

  masks = covering.cheapest_masks(row.window, radius, row.window_count())
  var by_mask = List.filled(masks.size, Findings.of_none(row))
  by_mask.parallel_each((at, edit found) => {
    invariant every k in 0..at {
      by_mask[k].are_real(row, radius) and by_mask[k].allow_for_mask(row, radius, masks[k])
    }

    found = search_by_mask(row, masks[at], radius)
  })

  var all = Findings.of_none(row)
  for at, found in by_mask {
    invariant all.are_real(row, radius) and all.include(Findings.of_none(row))
    invariant every k in 0..at { all.include(by_mask[k]) }

    all.least = min(all.least, found.least)
    all.clear_length = min(all.clear_length, found.clear_length)
  }

  prove every a: Int {
    every b: Int { row.gap(a, b) > radius or all.allow_for(row, radius, a, b) }
  } by {
    if is_pair(row, a, b) { close_pair_agrees(row, masks, radius, a, b) }
  }

  all
}

// Compares every pair of windows that agrees under the mask, and some that don't.
fn search_by_mask(row: Row, mask: u64, radius: Size) -> Findings {
  claim result.are_real(row, radius)
  claim result.allow_for_mask(row, radius, mask)

  compare_buckets(row, sort_by_mask(row, mask), radius)
}

// The starts of all the windows, bucket after bucket, and where in that list each bucket ends.
// `keys` has the bucket of each offset in the trip, or -1 where no window starts.
type Buckets { starts: List<u32>, ends: List<u32>, keys: ProofOnly<List<Int>> }
  claim every bucket, end in @ends { end == first_slot(@keys, bucket + 1) }
  claim first_slot(@keys, @ends.size) <= @starts.size
  claim are_placed(@starts, @keys, 0, @keys.size) and every key in @keys { key < @ends.size }

// A counting sort. Windows that agree under the mask share a bucket, with a few that don't.
fn sort_by_mask(row: Row, mask: u64) -> Buckets {
  claim are_keys_of(result.keys, row)
  claim every a, key in result.keys {
    every b, other in result.keys {
      if agree(row, mask, a, b) { key == other }
    }
  }

  count = row.window_count()
  bucket_bits = max(min(count.bit_width() - 3, mask.count_ones() + 2), 1)
  spec keys = bucket_keys(row, mask, bucket_bits)

  // A loop for each leg of the trip is quicker than asking at each offset if a window starts there.
  var ends = List.filled(1 << bucket_bits, u32(0))
  for leg in 0..2 {
    spec done = leg * row.length

    // So far, each bucket has counted its windows from the earlier legs.
    invariant every bucket, end in ends { end == tally(keys, bucket, done) }

    first = leg * row.length
    for start in first..first + count / 2 {
      invariant every bucket, end in ends { end == tally(keys, bucket, start) }

      ends[bucket_of(row.window_at(start) & mask, bucket_bits)] += 1
    }

    // No window starts in the rest of this leg, so the tallies hold up to the next.
    proof slots.left_out_change_nothing(keys, first + count / 2, first + row.length)
  }

  proof every_window_has_a_slot(row, keys, ends.size)
  var total: u32 = 0
  for bucket in 0..ends.size {
    invariant total == first_slot(keys, bucket)
    invariant every k, end in ends {
      end == if k < bucket { first_slot(keys, k) } else { tally(keys, k, keys.size) }
    }

    proof slots.first_slot_grows(keys, bucket + 1, ends.size)
    total += replace(edit ends[bucket], total)
  }

  var starts = List.filled(count, u32(0))
  for leg in 0..2 {
    spec done = leg * row.length

    invariant every bucket, end in ends {
      end == first_slot(keys, bucket) + tally(keys, bucket, done)
    }

    invariant are_placed(starts, keys, 0, done)

    first = leg * row.length
    for start in first..first + count / 2 {
      invariant every bucket, end in ends {
        end == first_slot(keys, bucket) + tally(keys, bucket, start)
      }

      // The windows before this one are already in their slots.
      invariant are_placed(starts, keys, 0, start)

      spec before = starts
      proof slots.slot_is_with_its_key(keys, start)
      proof slots.first_slot_grows(keys, keys[start] + 1, ends.size)
      edit end = ends[bucket_of(row.window_at(start) & mask, bucket_bits)]
      starts[end] = u32(start)
      end += 1
      proof slots.placing_keeps_others(before, keys, 0, start, u32(start))
    }
  }

  Buckets { starts, ends, keys: proof_only(keys) }
}

inline fn bucket_of(key: u64, bucket_bits: Int) -> Int {
  require 1 <= bucket_bits <= 32
  claim 0 <= result < 1 << bucket_bits

  Int((key *% 0x9e37_79b9_7f4a_7c15) >> (64 - bucket_bits))
}

simd fn compare_buckets(row: Row, buckets: Buckets, radius: Size) -> Findings {
  proved require are_keys_of(buckets.keys, row)
  claim result.are_real(row, radius)
  claim every a, key in buckets.keys {
    every b, other in buckets.keys {
      if key == other { result.allow_for(row, radius, a, b) }
    }
  }

  var findings = Findings.of_none(row), windows = List<u64>(), begin = 0
  for bucket, end in buckets.ends {
    invariant begin == first_slot(buckets.keys, bucket) and findings.are_real(row, radius)
    invariant every a, key in buckets.keys {
      every b, other in buckets.keys {
        if key == other and key < bucket { findings.allow_for(row, radius, a, b) }
      }
    }

    proof slots.first_slot_grows(buckets.keys, bucket + 1, buckets.ends.size)
    starts = buckets.starts[begin..end]
    begin = end
    proof slots.slots_are_a_bucket(buckets.starts, buckets.keys, bucket)
    prove is_bucket(starts, buckets.keys, bucket)

    windows.clear()
    for at, start in starts {
      invariant windows.size == at and every k in 0..at { windows[k] == row.window_at(starts[k]) }

      windows.push(row.window_at(start))
    }

    findings.compare_all(row, starts, windows, radius)
  }

  findings
}

// Compares every pair in one bucket.
inline fn Findings.compare_all(edit self, row: Row, starts: [u32], windows: [u64], radius: Size) {
  proved require windows.size == starts.size and @are_real(row, radius)
  proved require every k, start in starts {
    row.has_window(start) and windows[k] == row.window_at(start)
  }

  proved require every j in 0..starts.size {
    every i in 0..j { starts[i] != starts[j] }
  }

  claim @are_real(row, radius) and @include(old self)
  claim every a in starts {
    every b in starts { @allow_for(row, radius, a, b) }
  }

  for later in 1..windows.size {
    invariant @are_real(row, radius) and @include(old self)
    invariant every j in 0..min(later, starts.size) {
      every i in 0..j { @allow_for(row, radius, starts[i], starts[j]) }
    }

    nearest = nearest_distance(windows[..later], windows[later])
    prove every i in 0..later {
      is_pair(row, starts[i], starts[later])
        and row.gap(starts[i], starts[later]) == (windows[i] ^ windows[later]).count_ones()
    }

    @least = min(@least, nearest)
    if nearest > radius { continue }

    spec before = self
    for earlier in 0..later {
      invariant @are_real(row, radius) and @include(before)
      invariant every i in 0..earlier { @allow_for(row, radius, starts[i], starts[later]) }

      if (windows[earlier] ^ windows[later]).count_ones() > radius { continue }
      needed = plates_for_both(row, starts[earlier], starts[later])
      @clear_length = min(@clear_length, needed - 1)
    }
  }
}

inline fn nearest_distance(others: [u64], bits: u64) -> Int {
  claim every other in others { result <= (other ^ bits).count_ones() }
  claim others.is_empty() or any other in others { result == (other ^ bits).count_ones() }

  var nearest = 64
  for other in others { nearest = min(nearest, (other ^ bits).count_ones()) }
  nearest
}

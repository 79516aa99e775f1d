// What the search for close pairs is proved to find.
part of distance

spec fn is_pair(row: Row, a: Int, b: Int) -> Bool {
  a != b and row.has_window(a) and row.has_window(b)
}

// Whether a distance is a whole window, or else some pair's.
spec fn is_real_gap(row: Row, gap: Int) -> Bool {
  opaque
  gap == row.window or any a: Int {
    any b: Int { is_pair(row, a, b) and row.gap(a, b) == gap }
  }
}

// Whether a length is the whole row's, or else one more plate would complete a close pair.
spec fn is_real_end(row: Row, radius: Int, length: Int) -> Bool {
  opaque
  length == row.length or any a: Int {
    any b: Int {
      is_pair(row, a, b) and row.gap(a, b) <= radius and plates_for_both(row, a, b) == length + 1
    }
  }
}

// Whether nothing was made up.
spec fn Findings.are_real(self, row: Row, radius: Int) -> Bool {
  is_real_gap(row, @least) and is_real_end(row, radius, @clear_length)
}

// Whether this pair wasn't missed.
spec fn Findings.allow_for(self, row: Row, radius: Int, a: Int, b: Int) -> Bool {
  not is_pair(row, a, b)
    or @least <= row.gap(a, b)
      and (row.gap(a, b) > radius or @clear_length < plates_for_both(row, a, b))
}

spec fn Findings.allow_for_mask(self, row: Row, radius: Int, mask: u64) -> Bool {
  opaque
  every a: Int {
    every b: Int {
      if agree(row, mask, a, b) { @allow_for(row, radius, a, b) }
    }
  }
}

spec fn Findings.include(self, other: Findings) -> Bool {
  @least <= other.least and @clear_length <= other.clear_length
}

spec fn agree(row: Row, mask: u64, a: Int, b: Int) -> Bool {
  row.has_window(a) and row.has_window(b) and (row.window_at(a) & mask) == (row.window_at(b) & mask)
}

proof fn close_pair_agrees(row: Row, masks: [u64], radius: Int, a: Int, b: Int) {
  require covering.covers(masks, radius), is_pair(row, a, b), row.gap(a, b) <= radius
  claim any mask in masks { agree(row, mask, a, b) }

  (one, other) = (row.window_at(a), row.window_at(b))
  prove every mask in masks {
    if (mask & (one ^ other)) == 0 { (one & mask) == (other & mask) }
  }
}

// Whether just the row's windows have buckets.
spec fn are_keys_of(keys: [Int], row: Row) -> Bool {
  keys.size == row.trip_size() and every start, key in keys { (key >= 0) == row.has_window(start) }
}

spec fn bucket_keys(row: Row, mask: u64, bucket_bits: Int) -> [Int] {
  opaque

  require 1 <= bucket_bits <= 32
  claim result.size == row.trip_size()
  claim every start, key in result {
    key
      == if row.has_window(start) {
        bucket_of(row.window_at(start) & mask, bucket_bits)
      } else {
        -1
      }
  }

  range_list(0, row.trip_size()).map(start => {
    if row.has_window(start) { bucket_of(row.window_at(start) & mask, bucket_bits) } else { -1 }
  })
}

// Whether no two windows among the first `length` plates are within the radius.
spec fn is_clear(row: Row, length: Int, radius: Int) -> Bool {
  opaque
  every a: Int {
    every b: Int {
      if is_pair(row, a, b) and plates_for_both(row, a, b) <= length { row.gap(a, b) > radius }
    }
  }
}

// What's true of the row's packed windows is true of its plates.
proof fn clear_is_apart(row: Row, length: Int, radius: Int) {
  require length <= row.length
  claim is_clear(row, length, radius) == row.layout().with_length(length).keeps_apart(radius)

  part = row.layout().with_length(length)
  if is_clear(row, length, radius) {
    prove every a: Place {
      every b: Place {
        if part.has_pair(a, b) { part.differences(a, b) > radius }
      }
    } by {
      place_has_start(row, a)
      place_has_start(row, b)
      pair_has_places(row, length, row.start_of(a), row.start_of(b))
    }
  }

  if part.keeps_apart(radius) {
    prove every a: Int {
      every b: Int {
        if is_pair(row, a, b) and plates_for_both(row, a, b) <= length { row.gap(a, b) > radius }
      }
    } by {
      pair_has_places(row, length, a, b)
    }
  }
}

proof fn pair_has_places(row: Row, length: Int, a: Int, b: Int) {
  require is_pair(row, a, b), length <= row.length

  spec part = row.layout().with_length(length)
  claim part.has_pair(row.place_after(a), row.place_after(b))
    == (plates_for_both(row, a, b) <= length)
  claim part.differences(row.place_after(a), row.place_after(b)) == row.gap(a, b)

  gap_counts_differences(row, a, b)
}

// What a search can have found, once it has compared every pair within the radius.
spec fn Findings.are_complete(self, row: Row, radius: Int) -> Bool {
  opaque
  @are_real(row, radius) and @include(Findings.of_none(row)) and every a: Int {
    every b: Int { row.gap(a, b) > radius or @allow_for(row, radius, a, b) }
  }
}

proof fn least_is_right(row: Row, radius: Int, found: Findings) {
  require found.are_complete(row, radius)
  claim row.layout().keeps_apart(min(found.least - 1, radius))
  claim not row.layout().keeps_apart(found.least)

  // Even the shortest track has this pair: its first window in each direction.
  gap_is_at_most_a_window(row, 0, row.length)
  prove is_pair(row, 0, row.length)
  prove not is_clear(row, row.length, found.least)
  clear_is_apart(row, row.length, min(found.least - 1, radius))
}

proof fn clear_length_is_right(row: Row, radius: Int, found: Findings) {
  require found.are_complete(row, radius)
  claim row.window - 1 <= found.clear_length <= row.length
  claim row.layout().with_length(found.clear_length).keeps_apart(radius)
  claim found.clear_length == row.length or row.layout().is_clear_up_to(found.clear_length, radius)

  clear_is_apart(row, found.clear_length, radius)
}

proof fn every_window_has_a_slot(row: Row, keys: [Int], buckets: Size) {
  require are_keys_of(keys, row), every key in keys { key < buckets }
  claim first_slot(keys, buckets) == row.window_count()

  per_leg = row.length - row.window + 1
  slots.slots_are_items(keys, buckets)
  prove every count in 0..keys.size + 1 {
    tally_below(keys, buckets, count)
      == min(count, per_leg) + min(max(count - row.length, 0), per_leg)
  }
}

// An index that finds the windows near a reading without looking at the rest.
//
// Cut a reading's visible marks into one more piece than there may be misread marks, and some piece
// has none. So it's enough to look up where each piece occurs exactly. Windows overlap, so a single
// table of the marks that follow each offset serves every piece, wherever it lies in the window.
import ./reading { Reading }
import ./row { Row }
import ./slots { are_placed, first_slot, slot, tally }

type KeyBits = Int where 1 <= it <= 31

// An offset's key is the `key_bits` marks from there on. `offsets` has every offset of the round
// trip in order of key, and those with key k are at `bounds[k]..bounds[k + 1]`. So the offsets of a
// piece that's shorter than a key are together too.
internal type Index {
  pub readonly row: ProofOnly<Row>,
  key_bits: KeyBits,
  limit: Size,
  bounds: List<u32>,
  offsets: List<u32>,
}
  claim are_bounds(@bounds, keys_of(@row, @key_bits)) and @bounds.size == (1 << @key_bits) + 1
  claim are_placed(@offsets, keys_of(@row, @key_bits), 0, @row.trip_size())

inline fn key_at(row: Row, offset: Int, key_bits: KeyBits) -> Int {
  require 0 <= offset < row.trip_size()
  claim 0 <= result < 1 << key_bits

  Int(row.bits_at(offset) >> (64 - key_bits))
}

spec fn keys_of(row: Row, key_bits: KeyBits) -> [Int] {
  opaque

  claim result.size == row.trip_size()
  claim every offset in 0..result.size { result[offset] == key_at(row, offset, key_bits) }

  range_list(0, row.trip_size()).map(offset => key_at(row, offset, key_bits))
}

spec fn are_bounds(bounds: [u32], keys: [Int]) -> Bool {
  opaque
  every key, bound in bounds { bound == first_slot(keys, key) }
}

// Indexes a row for readings with up to `limit` misread marks.
internal fn Index.new(row: Row, limit: Size) -> Index {
  claim identical(result.row, row)

  // Snow stretches a piece a little. Keys longer than that, or more keys than offsets, are wasted.
  key_bits: KeyBits = min(row.window / (limit + 1) + 2, row.trip_size().bit_width() - 1)
  spec keys = keys_of(row, key_bits)

  var bounds = List.filled((1 << key_bits) + 1, u32(0))
  for offset in 0..row.trip_size() {
    invariant every key, bound in bounds { bound == tally(keys, key, offset) }

    bounds[key_at(row, offset, key_bits)] += 1
  }

  for key in 1..bounds.size {
    invariant every k, bound in bounds {
      bound == if k < key { first_slot(keys, k + 1) } else { tally(keys, k, keys.size) }
    }

    bounds[key] += bounds[key - 1]
  }

  // Each bound moves down from the end of its key's offsets to their start.
  var offsets = List.filled(row.trip_size(), u32(0))
  for offset in reverse 0..row.trip_size() {
    invariant every key, bound in bounds {
      bound == first_slot(keys, key) + tally(keys, key, offset)
    }

    invariant are_placed(offsets, keys, offset, keys.size)

    spec before = offsets
    edit bound = bounds[key_at(row, offset, key_bits)]
    bound -= 1
    prove bound == slot(keys, offset)
    offsets[bound] = u32(offset)
    proof slots.placing_keeps_others(before, keys, offset + 1, keys.size, u32(offset))
  }

  Index { row: proof_only(row), key_bits, limit, bounds, offsets }
}

// Offers the start of every window that's within the limit of the reading's visible marks, until
// `visit` returns false. It may offer a start twice, and offers many that aren't near, or aren't a
// window's at all. There have to be enough visible marks for each piece to get one.
internal inline fn Index.each_candidate(self, reading: Reading, visit: fn(Int) -> Bool) {
  require reading.seen.count_ones() > @limit

  var rest = reading.seen
  for pieces_left in reverse 1..@limit + 2 {
    var piece = rest
    for _ in 0..rest.count_ones() / pieces_left { rest &= rest - 1 }
    piece ^= rest

    // The piece may have hidden marks inside it, so try each way of filling them in.
    first = piece.leading_zeros()
    span = min(64 - piece.trailing_zeros() - first, @key_bits)
    known = Int((reading.longs <<% first) >> (64 - span))
    gaps = Int((~reading.seen <<% first) >> (64 - span))
    var filling = gaps
    loop {
      decreases filling

      for offset in @offsets_of(known | filling, span) {
        if not visit(Int(offset) - first) { return }
      }

      if filling == 0 { break }
      filling = (filling - 1) & gaps
    }
  }
}

// The offsets at which the next `span` marks are `marks`.
inline fn Index.offsets_of(self, marks: Int, span: Int) -> [u32] {
  require 1 <= span <= @key_bits
  claim every offset in 0..@row.trip_size() {
    if @row.bits_at(offset) >> (64 - span) == marks {
      any found in result { found == offset }
    }
  }

  spare = @key_bits - span
  (low, high) = (marks << spare, (marks + 1) << spare)
  found = @offsets[@bounds[low]..@bounds[high]]
  spec keys = keys_of(@row, @key_bits)
  prove every offset in 0..@row.trip_size() {
    if @row.bits_at(offset) >> (64 - span) == marks {
      @bounds[low] <= slot(keys, offset) < @bounds[high]
        and found[slot(keys, offset) - @bounds[low]] == offset
    }
  } by {
    key_extends_piece(@row.bits_at(offset), span, @key_bits)
    slots.slot_is_with_its_key(keys, offset)
    slots.first_slot_grows(keys, low, keys[offset])
    slots.first_slot_grows(keys, keys[offset] + 1, high)
  }

  found
}

proof fn key_extends_piece(bits: u64, span: Int, key_bits: KeyBits) {
  require 1 <= span <= key_bits

  spec marks = Int(bits >> (64 - span))
  claim marks << (key_bits - span) <= bits >> (64 - key_bits) < (marks + 1) << (key_bits - span)
}

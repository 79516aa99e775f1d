// An index that finds the windows near a reading without looking at the rest.
//
// Cut one more piece from a reading's visible marks than there may be misread marks, and some piece
// has none. So it's enough to look up where each piece occurs exactly. Windows overlap, so a single
// table of the marks that follow each offset serves every piece, wherever it lies in the window.
part proofs/pieces

import ./reading { Reading }
import ./row { Row }
import ./proofs/slots { are_placed, first_slot, slot, tally }

internal type KeyBits = Int where 1 <= it <= 31

// An offset's key is the `key_bits` marks from there on. `offsets` has every offset of the round
// trip in order of key, and those with key k are at `bounds[k]..bounds[k + 1]`. So the offsets of a
// piece that's shorter than a key are together too.
internal type Index {
  pub readonly row: ProofOnly<Row>,
  pub readonly key_bits: KeyBits,
  bounds: List<u32>,
  offsets: List<u32>,
}
  claim are_bounds(@bounds, keys_of(@row, @key_bits)) and @bounds.size == (1 << @key_bits) + 1
  claim are_placed(@offsets, keys_of(@row, @key_bits), 0, @row.trip_size())
  claim @offsets.size == @row.trip_size()

inline fn key_at(row: Row, offset: Int, key_bits: KeyBits) -> Int {
  require 0 <= offset < row.trip_size()
  claim 0 <= result < 1 << key_bits

  Int(row.bits_at(offset) >> (64 - key_bits))
}

spec fn keys_of(row: Row, key_bits: KeyBits) -> [Int] {
  opaque

  claim result.size == row.trip_size()
  claim every offset in 0..result.size { result[offset] == key_at(row, offset, key_bits) }

  range_list(0, row.trip_size()).map(offset => key_at(row, offset, key_bits))
}

spec fn are_bounds(bounds: [u32], keys: [Int]) -> Bool {
  opaque
  every key, bound in bounds { bound == first_slot(keys, key) }
}

// Indexes a row for readings with up to `limit` misread marks.
internal fn Index.new(row: Row, limit: Size) -> Index {
  claim identical(result.row, row)

  // Snow stretches a piece a little. Keys longer than that, or more keys than offsets, are wasted.
  key_bits: KeyBits = min(row.window / (limit + 1) + 2, row.trip_size().bit_width() - 1)
  spec keys = keys_of(row, key_bits)

  var bounds = List.filled((1 << key_bits) + 1, u32(0))
  for offset in 0..row.trip_size() {
    invariant every key, bound in bounds { bound == tally(keys, key, offset) }

    bounds[key_at(row, offset, key_bits)] += 1
  }

  for key in 1..bounds.size {
    invariant every k, bound in bounds {
      bound == if k < key { first_slot(keys, k + 1) } else { tally(keys, k, keys.size) }
    }

    bounds[key] += bounds[key - 1]
  }

  // Each bound moves down from the end of its key's offsets to their start.
  var offsets = List.filled(row.trip_size(), u32(0))
  for offset in reverse 0..row.trip_size() {
    invariant every key, bound in bounds {
      bound == first_slot(keys, key) + tally(keys, key, offset)
    }

    // The offsets after this one are already in their slots.
    invariant are_placed(offsets, keys, offset, keys.size)

    spec before = offsets
    proof slots.slot_is_with_its_key(keys, offset)
    proof slots.slots_are_items(keys, keys[offset] + 1)
    edit bound = bounds[key_at(row, offset, key_bits)]
    bound -= 1
    prove bound == slot(keys, offset)
    offsets[bound] = u32(offset)
    proof slots.placing_keeps_others(before, keys, offset + 1, keys.size, u32(offset))
  }

  Index { row: proof_only(row), key_bits, bounds, offsets }
}

// Whether a piece is some of these marks, and they lie close enough together for one key.
internal spec fn is_piece(piece: u64, marks: u64, key_bits: KeyBits) -> Bool {
  piece != 0
    and (piece & ~marks) == 0
    and 64 - piece.leading_zeros() - piece.trailing_zeros() <= key_bits
}

// Chooses the next piece from the rest of the visible marks. Each mark that a piece lacks doubles
// the offsets that it finds, so this makes the smallest of the pieces left as large as it can be.
internal inline fn cut(rest: u64, pieces_left: Int, key_bits: KeyBits) -> u64 {
  proved require 1 <= pieces_left <= rest.count_ones()
  claim is_piece(result, rest, key_bits) and (rest ^ result).count_ones() >= pieces_left - 1

  for size in reverse 2..min(rest.count_ones() / pieces_left, key_bits) + 1 {
    piece = newest_piece(rest, size, key_bits) else continue
    if has_pieces(rest ^ piece, pieces_left - 1, size, key_bits) { return piece }
  }

  // Any one mark fits in a key.
  u64(1) << rest.trailing_zeros()
}

// Whether this many pieces of this size can be cut from the marks.
inline fn has_pieces(marks: u64, count: Int, size: Int, key_bits: KeyBits) -> Bool {
  proved require size >= 1

  var rest = marks
  for _ in 0..count { rest ^= newest_piece(rest, size, key_bits) else return false }
  true
}

// The newest `size` marks that fit in one key. It passes over any that a drift has cut off.
inline fn newest_piece(marks: u64, size: Int, key_bits: KeyBits) -> u64? {
  proved require size >= 1
  claim if result is some(piece) {
    is_piece(piece, marks, key_bits) and piece.count_ones() == size
  }

  var rest = marks
  while rest != 0 {
    invariant (rest & ~marks) == 0
    decreases rest

    near = near_newest(rest, key_bits)
    if near.count_ones() >= size {
      piece = newest_marks(near, size)
      proof near_marks_are_a_piece(piece, rest, marks, key_bits)
      return piece
    }

    rest &= rest - 1
  }

  none
}

// The marks that fit in a key which ends with the newest of them.
inline fn near_newest(marks: u64, key_bits: KeyBits) -> u64 {
  marks & (u64.max_value() >> max(64 - marks.trailing_zeros() - key_bits, 0))
}

inline fn newest_marks(marks: u64, count: Int) -> u64 {
  proved require 0 <= count <= marks.count_ones()
  claim (result & ~marks) == 0 and result.count_ones() == count

  var older = marks
  for taken in 0..count {
    invariant (older & ~marks) == 0 and older.count_ones() == marks.count_ones() - taken

    older &= older - 1
  }

  marks ^ older
}

// What to look up for a piece: the `span` marks that begin `first` marks into the window. `known`
// has the piece's marks that read long, and `gaps` those that it lacks, which snow hid.
internal data Probe { first: Int, span: Int, known: u64, gaps: u64 }

// The same marks of another word.
internal spec fn Probe.part_of(self, bits: u64) -> u64 {
  if 0 <= @first < 64 and 1 <= @span <= 64 { (bits <<% @first) >> (64 - @span) } else { 0 }
}

internal inline fn Index.probe(self, reading: Reading, piece: u64) -> Probe {
  proved require reading.is_tidy(@row.window) and is_piece(piece, reading.seen, @key_bits)
  claim result.first >= 0 and 1 <= result.span <= @key_bits
  claim result.first + result.span <= @row.window
  claim result.known < 1 << result.span and result.gaps < 1 << result.span

  // If the piece has no misread mark, the plates are what's known with some of the gaps filled.
  claim every plates: u64 {
    if (reading.misreads(plates) & piece) == 0 {
      result.part_of(plates) == (result.known | (result.part_of(plates) & result.gaps))
    }
  }

  first = piece.leading_zeros()
  span = 64 - piece.trailing_zeros() - first
  known = ((reading.longs & piece) <<% first) >> (64 - span)
  gaps = (~piece <<% first) >> (64 - span)
  probe = Probe { first, span, known, gaps }
  prove every plates: u64 {
    if (reading.misreads(plates) & piece) == 0 {
      probe.part_of(plates) == (known | (probe.part_of(plates) & gaps))
    }
  } by {
    filling_the_gaps(reading, piece, probe, plates)
  }

  probe
}

// The offsets at which the next `span` marks are `marks`.
internal inline fn Index.offsets_of(self, marks: Int, span: Int) -> [u32] {
  require 1 <= span <= @key_bits
  proved require 0 <= marks < 1 << span
  claim every offset in 0..@row.trip_size() {
    if @row.bits_at(offset) >> (64 - span) == marks {
      any found in result { found == offset }
    }
  }

  spare = @key_bits - span
  (low, high) = (marks << spare, (marks + 1) << spare)
  spec keys = keys_of(@row, @key_bits)
  proof slots.first_slot_grows(keys, low, high)
  proof slots.slots_are_items(keys, high)
  found = @offsets[@bounds[low]..@bounds[high]]
  prove every offset in 0..@row.trip_size() {
    if @row.bits_at(offset) >> (64 - span) == marks {
      @bounds[low] <= slot(keys, offset) < @bounds[high]
        and found[slot(keys, offset) - @bounds[low]] == offset
    }
  } by {
    key_extends_piece(@row.bits_at(offset), span, @key_bits)
    slots.first_slot_grows(keys, low, keys[offset])
    slots.first_slot_grows(keys, keys[offset] + 1, high)
  }

  found
}

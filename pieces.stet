// An index that finds the windows near a reading without looking at the rest.
//
// Cut a reading's visible marks into one more piece than there may be misread marks, and some piece
// has none. So it's enough to look up where each piece occurs exactly. Windows overlap, so a single
// table of the marks that follow each offset serves every piece, wherever it lies in the window.
import ./reading { Reading }
import ./row { Row }

type KeyBits = Int where 1 <= it <= 31

// An offset's key is the `key_bits` marks from there on. `offsets` has every offset of the round
// trip in order of key, and those with key k are at `bounds[k]..bounds[k + 1]`. So the offsets of a
// piece that's shorter than a key are together too.
internal type Index { key_bits: KeyBits, limit: Size, bounds: List<u32>, offsets: List<u32> }

// Indexes a row for readings with up to `limit` misread marks.
internal fn Index.new(row: Row, limit: Size) -> Index {
  // Snow stretches a piece a little. Keys longer than that, or more keys than offsets, are wasted.
  key_bits: KeyBits = min(row.window / (limit + 1) + 2, row.trip_size().bit_width() - 1)

  var bounds = List.filled((1 << key_bits) + 1, u32(0))
  for offset in 0..row.trip_size() { bounds[Int(row.bits_at(offset) >> (64 - key_bits))] += 1 }
  for key in 1..bounds.size { bounds[key] += bounds[key - 1] }

  // Each bound moves down from the end of its key's offsets to their start.
  var offsets = List.filled(row.trip_size(), u32(0))
  for offset in reverse 0..row.trip_size() {
    edit bound = bounds[Int(row.bits_at(offset) >> (64 - key_bits))]
    bound -= 1
    offsets[bound] = u32(offset)
  }

  Index { key_bits, limit, bounds, offsets }
}

// Offers the start of every window that's within the limit of the reading's visible marks, until
// `visit` returns false. It may offer a start twice, and offers many that aren't near, or aren't a
// window's at all. There have to be enough visible marks for each piece to get one.
internal inline fn Index.each_candidate(self, reading: Reading, visit: fn(Int) -> Bool) {
  require reading.seen.count_ones() > @limit

  var rest = reading.seen
  for pieces_left in reverse 1..@limit + 2 {
    var piece = rest
    for _ in 0..rest.count_ones() / pieces_left { rest &= rest - 1 }
    piece ^= rest

    // The piece may have hidden marks inside it, so try each way of filling them in.
    first = piece.leading_zeros()
    span = min(64 - piece.trailing_zeros() - first, @key_bits)
    known = Int((reading.longs <<% first) >> (64 - span))
    gaps = Int((~reading.seen <<% first) >> (64 - span))
    var filling = gaps
    loop {
      decreases filling

      for offset in @offsets_of(known | filling, span) {
        if not visit(Int(offset) - first) { return }
      }

      if filling == 0 { break }
      filling = (filling - 1) & gaps
    }
  }
}

// The offsets at which the next `span` marks are `marks`.
inline fn Index.offsets_of(self, marks: Int, span: Int) -> [u32] {
  spare = @key_bits - span
  @offsets[@bounds[marks << spare]..@bounds[(marks + 1) << spare]]
}

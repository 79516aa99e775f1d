// Facts about bits, which show that a piece is cut and looked up rightly.
part of pieces

proof fn key_extends_piece(bits: u64, span: Int, key_bits: KeyBits) {
  require 1 <= span <= key_bits

  spec marks = Int(bits >> (64 - span))
  claim marks << (key_bits - span) <= bits >> (64 - key_bits) < (marks + 1) << (key_bits - span)
}

// Any of the marks that are within a key of the newest make a piece.
proof fn near_marks_are_a_piece(piece: u64, rest: u64, marks: u64, key_bits: KeyBits) {
  require piece != 0, (rest & ~marks) == 0, (piece & ~near_newest(rest, key_bits)) == 0
  claim is_piece(piece, marks, key_bits)

  prove piece.trailing_zeros() >= rest.trailing_zeros()

  zeros_stay_clear(piece, rest, max(64 - rest.trailing_zeros() - key_bits, 0))
}

proof fn zeros_stay_clear(piece: u64, rest: u64, zeros: Int) {
  require 0 <= zeros < 64, (piece & ~(rest & (u64.max_value() >> zeros))) == 0
  claim piece.leading_zeros() >= zeros
}

// Each misread mark that a piece has is one fewer to come.
internal proof fn cutting_a_piece(rest: u64, piece: u64) {
  require (piece & ~rest) == 0
  claim every misreads: u64 {
    (misreads & (rest ^ piece)).count_ones() + Int((misreads & piece) != 0)
      <= (misreads & rest).count_ones()
  } by {
    piece_takes_its_misreads(misreads, rest, piece)
  }
}

proof fn piece_takes_its_misreads(misreads: u64, rest: u64, piece: u64) {
  require (piece & ~rest) == 0
  claim (misreads & (rest ^ piece)).count_ones() + Int((misreads & piece) != 0)
    <= (misreads & rest).count_ones()

  here = misreads & piece
  prove here == 0 or here.count_ones() >= 1
}

proof fn filling_the_gaps(reading: Reading, piece: u64, probe: Probe, plates: u64) {
  require (piece & ~reading.seen) == 0, (reading.misreads(plates) & piece) == 0
  claim probe.part_of(plates)
    == (probe.part_of(reading.longs & piece) | (probe.part_of(plates) & probe.part_of(~piece)))

  prove plates == ((reading.longs & piece) | (plates & ~piece))

  part_is_bitwise(probe, plates, ~piece)
  part_is_bitwise(probe, reading.longs & piece, plates & ~piece)
}

proof fn part_is_bitwise(probe: Probe, a: u64, b: u64) {
  claim probe.part_of(a & b) == (probe.part_of(a) & probe.part_of(b))
  claim probe.part_of(a | b) == (probe.part_of(a) | probe.part_of(b))
}

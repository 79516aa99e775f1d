// Facts about bits, which show that a piece is cut and looked up rightly.
part of pieces

proof fn key_extends_piece(bits: u64, span: Int, key_bits: KeyBits) {
  require 1 <= span <= key_bits

  spec marks = Int(bits >> (64 - span))
  claim marks << (key_bits - span) <= bits >> (64 - key_bits) < (marks + 1) << (key_bits - span)
}

// A piece that's cut from a head is a run, and each misread mark that it has is one fewer to come.
internal proof fn cutting_a_piece(seen: u64, before: u64, after: u64) {
  require is_head(before, seen), is_head(after, before), before != after
  claim is_head(after, seen) and is_run(before ^ after, seen)
  claim every misreads: u64 {
    (misreads & after).count_ones() + Int((misreads & (before ^ after)) != 0)
      <= (misreads & before).count_ones()
  } by {
    piece_takes_its_misreads(misreads, before, after)
  }
}

proof fn piece_takes_its_misreads(misreads: u64, before: u64, after: u64) {
  require (after & ~before) == 0
  claim (misreads & after).count_ones() + Int((misreads & (before ^ after)) != 0)
    <= (misreads & before).count_ones()

  (later, here) = (misreads & after, misreads & (before ^ after))
  prove here == 0 or here.count_ones() >= 1
}

proof fn filling_the_gaps(reading: Reading, piece: u64, probe: Probe, plates: u64) {
  require is_run(piece, reading.seen), probe.first == piece.leading_zeros(), probe.first < 64
  require 1 <= probe.span <= 64 - piece.trailing_zeros() - probe.first
  require (reading.longs & ~reading.seen) == 0, (reading.misreads(plates) & piece) == 0
  claim probe.part_of(plates)
    == (probe.part_of(reading.longs) | (probe.part_of(plates) & probe.part_of(~reading.seen)))

  filled = reading.longs | (plates & ~reading.seen)
  prove every k in 0..probe.span {
    has_mark(plates <<% probe.first, k) == has_mark(filled <<% probe.first, k)
  } by {
    run_has_all_that_is_seen(piece, reading.seen, probe.first + k)
  }

  bits.same_marks_are_equal(plates <<% probe.first, filled <<% probe.first, probe.span)
  part_is_bitwise(probe, plates, ~reading.seen)
  part_is_bitwise(probe, reading.longs, plates & ~reading.seen)
}

proof fn run_has_all_that_is_seen(piece: u64, seen: u64, k: Int) {
  require is_run(piece, seen), piece.leading_zeros() <= k < 64 - piece.trailing_zeros()
  claim has_mark(piece, k) == has_mark(seen, k)

  prove has_mark(piece | ~(piece -% 1), k)
}

proof fn part_is_bitwise(probe: Probe, a: u64, b: u64) {
  claim probe.part_of(a & b) == (probe.part_of(a) & probe.part_of(b))
  claim probe.part_of(a | b) == (probe.part_of(a) | probe.part_of(b))
}

// Words and lemmas for proofs about marks that are packed in a u64, with the first in the top bit.

pub spec fn has_mark(bits: u64, k: Int) -> Bool { has_bit(bits, 63 - k) }

// Whether all the bits that are set are among the first `count`.
pub spec fn is_within(bits: u64, count: Int) -> Bool {
  count >= 64 or count >= 0 and (bits <<% count) == 0
}

// Counting a word's bits is counting the marks that pass a test, if it has a bit for just those.
pub proof fn bits_count_marks(bits: u64, count: Int, is_counted: fn(Int) -> Bool) {
  require 0 <= count <= 64, is_within(bits, count)
  require every k in 0..count { has_mark(bits, k) == is_counted(k) }
  decreases count
  claim bits.count_ones() == range_list(0, count).count(is_counted)

  if count > 0 {
    rest = bits & ~(u64(1) << (64 - count))
    without_last_mark(bits, count)
    bits_count_marks(rest, count - 1, is_counted)
  }
}

proof fn without_last_mark(bits: u64, count: Int) {
  require 1 <= count <= 64, is_within(bits, count)

  spec last = u64(1) << (64 - count)
  claim is_within(bits & ~last, count - 1)
  claim every k in 0..count - 1 { has_mark(bits & ~last, k) == has_mark(bits, k) }
  claim bits.count_ones() == (bits & ~last).count_ones() + Int(has_mark(bits, count - 1))
}

pub proof fn disjoint_counts(a: u64, b: u64) {
  require (a & b) == 0
  claim (a | b).count_ones() == a.count_ones() + b.count_ones()
}

pub proof fn same_marks_are_equal(a: u64, b: u64, count: Int) {
  require 1 <= count <= 64, every k in 0..count { has_mark(a, k) == has_mark(b, k) }
  claim a >> (64 - count) == b >> (64 - count)

  first = (a ^ b).leading_zeros()
  prove first >= count
}

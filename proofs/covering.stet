// Why the masks cover their radius. The argument is at the top of covering.stet.
part of covering

// How many of a difference's first `marks` marks are in this group.
spec fn count_in_group(difference: u64, groups: Int, group: Int, marks: Int) -> Int {
  require groups >= 1
  decreases marks
  claim 0 <= result <= max(marks, 0)

  if marks <= 0 { return 0 }
  count_in_group(difference, groups, group, marks - 1)
    + Int(is_in_group(difference, groups, group, marks - 1))
}

spec fn is_in_group(difference: u64, groups: Int, group: Int, mark: Int) -> Bool {
  require groups >= 1

  has_mark(difference, mark) and mark % groups == group
}

// How many of a difference's marks are in the groups before `end`.
spec fn count_in_groups(difference: u64, groups: Int, end: Int, marks: Int) -> Int {
  require groups >= 1
  decreases marks
  claim result >= 0

  if marks <= 0 { return 0 }
  count_in_groups(difference, groups, end, marks - 1)
    + Int(has_mark(difference, marks - 1) and (marks - 1) % groups < end)
}

// The ranks share out radius + 1, and the first groups get what's left over.
spec fn ranks_before(radius: Int, groups: Int, group: Int) -> Int {
  require groups >= 1

  group * ((radius + 1) / groups) + min(group, (radius + 1) % groups)
}

proof fn rank_is_a_share(radius: Size, groups: Int, group: Int) {
  require 0 <= group < groups <= radius + 1, radius < groups * max_rank

  spec rank = (radius + groups - group) / groups
  claim ranks_before(radius, groups, group + 1) == ranks_before(radius, groups, group) + rank
  claim 1 <= rank <= max_rank
}

// Whether a mask has only marks of this group, and none that's orthogonal to the vector.
spec fn is_mask_of(mask: u64, groups: Int, group: Int, label_count: Int, vector: Int) -> Bool {
  opaque

  require groups >= 1, label_count >= 1

  every mark in 0..64 {
    if has_mark(mask, mark) {
      mark % groups == group and product(mark, groups, label_count, vector) == 1
    }
  }
}

proof fn adding_a_mark(
  mask: u64,
  groups: Int,
  group: Int,
  label_count: Int,
  vector: Int,
  mark: Int,
) {
  require groups >= 1, label_count >= 1, 0 <= mark < 64, mark % groups == group
  require is_mask_of(mask, groups, group, label_count, vector)

  spec bit = u64(product(mark, groups, label_count, vector)) << (63 - mark)
  claim is_mask_of(mask | bit, groups, group, label_count, vector)
}

// A vector's products with the group's differing marks, as the bits of one number.
spec fn syndrome(
  difference: u64,
  groups: Int,
  group: Int,
  label_count: Int,
  vector: Int,
  marks: Int,
) -> Int {
  require groups >= 1, label_count >= 1, marks <= 64
  decreases marks
  claim 0 <= result < 1 << count_in_group(difference, groups, group, marks)

  if marks <= 0 { return 0 }
  earlier = syndrome(difference, groups, group, label_count, vector, marks - 1)
  if not is_in_group(difference, groups, group, marks - 1) { return earlier }
  2 * earlier + product(marks - 1, groups, label_count, vector)
}

// There are more vectors than syndromes, so two share one, and their xor is orthogonal to them all.
proof fn some_vector_is_orthogonal(
  masks: [u64],
  difference: u64,
  groups: Int,
  group: Int,
  rank: Int,
) {
  require groups >= 1, 1 <= rank <= max_rank, masks.size == (1 << rank) - 1
  require every at, mask in masks { is_mask_of(mask, groups, group, masks.size, at + 1) }
  require count_in_group(difference, groups, group, 64) < rank
  claim leaves_out(masks, difference)

  labels = masks.size
  if not leaves_out(masks, difference) {
    prove every b in 0..labels + 1 {
      every a in 0..b {
        syndrome(difference, groups, group, labels, a, 64)
          != syndrome(difference, groups, group, labels, b, 64)
      }
    } by {
      shared_syndrome(masks[(a ^ b) - 1], difference, groups, group, labels, a, b)
    }

    pigeonhole_in_range(
      range_list(0, labels + 1),
      vector => syndrome(difference, groups, group, labels, vector, 64),
      0,
      1 << count_in_group(difference, groups, group, 64),
    )
  }
}

proof fn shared_syndrome(
  mask: u64,
  difference: u64,
  groups: Int,
  group: Int,
  labels: Int,
  a: Int,
  b: Int,
) {
  require groups >= 1, labels >= 1, 0 <= a < 256, 0 <= b < 256
  require is_mask_of(mask, groups, group, labels, a ^ b)
  require syndrome(difference, groups, group, labels, a, 64)
    == syndrome(difference, groups, group, labels, b, 64)
  claim (mask & difference) == 0

  if (mask & difference) != 0 {
    mark = (mask & difference).leading_zeros()
    prove 0 <= mark < 64 and has_mark(mask, mark) and has_mark(difference, mark)
    same_products(difference, groups, group, labels, a, b, 64, mark)
    product_is_linear(mark / groups % labels + 1, a, b)
  }
}

proof fn same_products(
  difference: u64,
  groups: Int,
  group: Int,
  labels: Int,
  a: Int,
  b: Int,
  marks: Int,
  mark: Int,
) {
  require groups >= 1, labels >= 1, 0 <= a < 256, 0 <= b < 256, 0 <= mark < marks <= 64
  require is_in_group(difference, groups, group, mark)
  require syndrome(difference, groups, group, labels, a, marks)
    == syndrome(difference, groups, group, labels, b, marks)
  decreases marks
  claim product(mark, groups, labels, a) == product(mark, groups, labels, b)

  if mark < marks - 1 {
    same_products(difference, groups, group, labels, a, b, marks - 1, mark)
  }
}

proof fn product_is_linear(label: Int, a: Int, b: Int) {
  require 0 <= label <= 64, 0 <= a < 256, 0 <= b < 256
  claim (label & (a ^ b)).count_ones() & 1
    == ((label & a).count_ones() & 1) ^ ((label & b).count_ones() & 1)
}

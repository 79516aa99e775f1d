// Chooses masks under which any two close windows look the same at least once, so that the search
// for close pairs only has to compare windows that agree under a mask.
//
// This is Pagh's covering construction. Deal a window's marks into groups, and give each group a
// rank, so that the ranks add up to radius + 1. Two windows within the radius then differ, in some
// group, in fewer marks than its rank. Label that group's marks with nonzero vectors of `rank`
// bits. So few labels can't span the whole space, so some nonzero vector is orthogonal to them all,
// and the mask of the marks that aren't orthogonal to that vector leaves out every difference.
part proofs/covering

import ./proofs/bits { has_mark }
import ./row { Window }

// A group takes 2^rank - 1 masks, which beyond this rank never costs less than more groups do.
const max_rank = 8

// Sorting a window into its bucket takes about as long as comparing this many pairs.
const sorting_cost = 30.0

// Whether every way of differing in `radius` marks or fewer is left out by some mask.
internal spec fn covers(masks: [u64], radius: Int) -> Bool {
  opaque
  every difference: u64 {
    difference.count_ones() > radius or leaves_out(masks, difference)
  }
}

internal spec fn leaves_out(masks: [u64], difference: u64) -> Bool {
  any mask in masks { (mask & difference) == 0 }
}

// Returns the masks that should be quickest to search among `window_count` windows.
internal fn cheapest_masks(window: Window, radius: Size, window_count: Int) -> List<u64> {
  claim covers(result, radius)

  // Everything agrees under the empty mask, so it covers any radius, by comparing all pairs.
  var best: List<u64> = [0]
  for groups in (radius + 1).ceil_div(max_rank)..=min(radius + 1, window) {
    masks = covering_masks(window, radius, groups)
    if search_cost(masks, window_count) < search_cost(best, window_count) { best = masks }
  }

  best
}

// Few groups need many masks, and many groups give narrow masks, which tell few windows apart.
fn covering_masks(window: Window, radius: Size, groups: Int) -> List<u64> {
  require 1 <= groups <= radius + 1, radius < groups * max_rank
  claim covers(result, radius)

  var masks = List<u64>()
  for group in 0..groups {
    // A difference that no mask leaves out yet has used up the rank of each group so far.
    invariant every difference: u64 {
      leaves_out(masks, difference)
        or count_in_groups(difference, groups, group, 64) >= ranks_before(radius, groups, group)
    }

    rank = (radius + groups - group) / groups
    proof rank_is_a_share(radius, groups, group)
    masks.extend(group_masks(window, groups, group, rank))
  }

  prove every difference: u64 {
    count_in_groups(difference, groups, groups, 64) == difference.count_ones()
  }

  masks
}

fn group_masks(window: Window, groups: Int, group: Int, rank: Int) -> List<u64> {
  require 0 <= group < groups, 1 <= rank <= max_rank
  claim every difference: u64 {
    count_in_group(difference, groups, group, 64) >= rank or leaves_out(result, difference)
  }

  label_count = (1 << rank) - 1
  var masks = List<u64>()
  for vector in 1..label_count + 1 {
    invariant masks.size == vector - 1
    invariant every at, mask in masks { is_mask_of(mask, groups, group, label_count, at + 1) }

    var mask: u64 = 0
    for mark in group..window by groups {
      // The mask only gets marks of this group that aren't orthogonal to the vector.
      invariant is_mask_of(mask, groups, group, label_count, vector)

      proof adding_a_mark(mask, groups, group, label_count, vector, mark)
      mask |= u64(product(mark, groups, label_count, vector)) << (63 - mark)
    }

    masks.push(mask)
  }

  prove every difference: u64 {
    if count_in_group(difference, groups, group, 64) < rank { leaves_out(masks, difference) }
  } by {
    some_vector_is_orthogonal(masks, difference, groups, group, rank)
  }

  masks
}

// The inner product of a mark's label and a vector, which is 0 if they're orthogonal.
inline fn product(mark: Int, groups: Int, label_count: Int, vector: Int) -> Int {
  require mark >= 0, groups >= 1, label_count >= 1
  claim 0 <= result <= 1

  label = mark / groups % label_count + 1
  (label & vector).count_ones() & 1
}

// The expected work for each window, in comparisons, if the plates look random.
fn search_cost(masks: [u64], window_count: Int) -> F64 {
  var cost = 0.0
  for mask in masks {
    cost += sorting_cost + F64(window_count) * 0.5.powi(mask.count_ones() + 1)
  }

  cost
}

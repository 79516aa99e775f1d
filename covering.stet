// Chooses masks under which any two close windows look the same at least once, so that the search
// for close pairs only has to compare windows that agree under a mask.
//
// This is Pagh's covering construction. Deal a window's marks into groups, and give each group a
// rank, so that the ranks add up to radius + 1. Two windows within the radius then differ, in some
// group, in fewer marks than its rank. Label that group's marks with nonzero vectors of `rank`
// bits. So few labels can't span the whole space, so some nonzero vector is orthogonal to them all,
// and the mask of the marks that aren't orthogonal to that vector leaves out every difference.
import ./row { Window }

// A group takes 2^rank - 1 masks, which beyond this rank never costs less than more groups do.
const max_rank = 8

// Sorting a window into its bucket takes about as long as comparing this many pairs.
const sorting_cost = 30.0

// Returns the masks that should be quickest to search among `window_count` windows.
internal fn cheapest_masks(window: Window, radius: Size, window_count: Int) -> List<u64> {
  // Everything agrees under the empty mask, so it covers any radius, by comparing all pairs.
  var best: List<u64> = [0]
  for groups in (radius + 1).ceil_div(max_rank)..=min(radius + 1, window) {
    masks = covering_masks(window, radius, groups)
    if search_cost(masks, window_count) < search_cost(best, window_count) { best = masks }
  }

  best
}

// Few groups need many masks, and many groups give narrow masks, which tell few windows apart.
fn covering_masks(window: Window, radius: Size, groups: Int) -> List<u64> {
  require 1 <= groups <= radius + 1, radius < groups * max_rank

  var masks = List<u64>()
  for group in 0..groups {
    rank = (radius + groups - group) / groups
    label_count = (1 << rank) - 1
    for vector in 1..=label_count {
      var mask: u64 = 0
      for mark in group..window by groups {
        label = mark / groups % label_count + 1
        mask |= u64((label & vector).count_ones() & 1) << (63 - mark)
      }

      masks.push(mask)
    }
  }

  masks
}

// The expected work for each window, in comparisons, if the plates look random.
fn search_cost(masks: [u64], window_count: Int) -> F64 {
  var cost = 0.0
  for mask in masks {
    cost += sorting_cost + F64(window_count) * 0.5.powi(mask.count_ones() + 1)
  }

  cost
}

import random
import ./row { top_bits }

test "every way of differing in ten marks is left out by some mask" {
  radius = each(0..=10)
  for groups in (radius + 1).ceil_div(max_rank)..=min(radius + 1, 10) {
    masks = covering_masks(10, radius, groups)
    for pattern in 0..1024 {
      if pattern.count_ones() != radius { continue }
      expect masks.any(mask => (mask & (u64(pattern) << 54)) == 0)
    }
  }
}

type Radius = Int where 0 <= it <= 70

test "the cheapest masks cover their radius" (
  window: Window,
  radius: Radius,
  count: u32,
  seed: u64,
) {
  masks = cheapest_masks(window, radius, count)
  expect masks.all(mask => (mask & ~top_bits(window)) == 0)

  var rng = random.new(seed)
  marks = List.filled_by(window, k => k)
  for _ in 0..20 {
    var difference: u64 = 0
    for mark in rng.sample(marks, min(radius, window)) { difference |= u64(1) << (63 - mark) }
    expect masks.any(mask => (mask & difference) == 0)
  }
}

test "a million plates are searched by a few wide masks" {
  masks = cheapest_masks(64, 6, 2_000_000)
  expect masks.size <= 30 and masks.all(mask => mask.count_ones() >= 16)
}

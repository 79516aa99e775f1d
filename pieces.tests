import random

// The most marks that each of `count` stretches can have, if none is wider than a key and none
// overlap. `best[end]` is that answer for the stretches so far, among the bits below `end`.
fn plain_best_size(seen: u64, count: Int, key_bits: KeyBits) -> Int {
  var best = List.filled(65, 64)
  for _ in 0..count {
    var next = List.filled(65, 0)
    for end in 1..=64 {
      next[end] = next[end - 1]
      var size = 0
      for start in reverse max(end - key_bits, 0)..end {
        size += Int((seen >> start) & 1)
        next[end] = max(next[end], min(best[start], size))
      }
    }

    best = next
  }

  best[64]
}

fn piece_sizes(seen: u64, count: Int, key_bits: KeyBits) -> List<Int> {
  var rest = seen, sizes = List<Int>()
  for pieces_left in reverse 1..count + 1 {
    piece = cut(rest, pieces_left, key_bits)
    rest ^= piece
    sizes.push(piece.count_ones())
  }

  sizes
}

test "with no snow, the pieces share out the window as far as keys allow" {
  expect piece_sizes(u64.max_value(), 6, 12) == [10, 10, 11, 11, 11, 11]
  expect piece_sizes(u64.max_value(), 2, 26) == [26, 26]
}

test "a mark that a drift has cut off is passed over" {
  // One visible mark, 25 hidden and 38 visible, and then the same in reverse.
  seen: u64 = 0x8000_003f_ffff_ffff
  expect piece_sizes(each(seen, seen.reverse_bits()), 2, 26) == [19, 19]
}

type PieceCount = Int where 1 <= it <= 12

test "no other way of cutting has a larger smallest piece" (
  count: PieceCount,
  key_bits: KeyBits,
  seed: u64,
) {
  // The snow starts or stops at each mark by this chance, so it may be fine or lie in drifts.
  var rng = random.new(seed), seen: u64 = 0, is_seen = rng.chance(0.5)
  change = rng.float().powi(2)
  for _ in 0..64 {
    if rng.chance(change) { is_seen = not is_seen }
    seen = seen * 2 + u64(Int(is_seen))
  }

  if seen.count_ones() < count { return }
  expect piece_sizes(seen, count, key_bits).min() == plain_best_size(seen, count, key_bits)
}

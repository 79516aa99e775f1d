// Words and lemmas for proofs about a counting sort, which the index and the measuring both use.
// Item i has the key `keys[i]`, and an item whose key is negative is left out.

// How many of the first `count` items have this key.
pub spec fn tally(keys: [Int], key: Int, count: Int) -> Int {
  decreases count
  claim 0 <= result <= max(count, 0)

  if count <= 0 { return 0 }
  tally(keys, key, count - 1) + Int(count <= keys.size and keys[count - 1] == key)
}

// Where the items with this key begin, once they're sorted.
pub spec fn first_slot(keys: [Int], key: Int) -> Int {
  decreases key
  claim result >= 0

  if key <= 0 { 0 } else { first_slot(keys, key - 1) + tally(keys, key - 1, keys.size) }
}

// Where an item goes.
pub spec fn slot(keys: [Int], item: Int) -> Int {
  require 0 <= item < keys.size

  first_slot(keys, keys[item]) + tally(keys, keys[item], item)
}

// Whether the items in `from..to` are in their slots.
pub spec fn are_placed(sorted: [u32], keys: [Int], from: Int, to: Int) -> Bool {
  opaque
  every item in 0..keys.size {
    if from <= item < to and keys[item] >= 0 {
      slot(keys, item) < sorted.size and sorted[slot(keys, item)] == item
    }
  }
}

pub proof fn first_slot_grows(keys: [Int], low: Int, high: Int) {
  require low <= high
  claim first_slot(keys, low) <= first_slot(keys, high)
}

// How many of the first `count` items have a key below `end`, and aren't left out.
pub spec fn tally_below(keys: [Int], end: Int, count: Int) -> Int {
  decreases count
  claim 0 <= result <= max(count, 0)

  if count <= 0 { return 0 }
  tally_below(keys, end, count - 1) + Int(count <= keys.size and 0 <= keys[count - 1] < end)
}

proof fn one_more_key(keys: [Int], key: Int, count: Int) {
  claim tally_below(keys, key + 1, count)
    == if key < 0 { 0 } else { tally_below(keys, key, count) + tally(keys, key, count) }
}

// There are no more slots than items, so no count overflows.
pub proof fn slots_are_items(keys: [Int], end: Int) {
  require end >= 0
  decreases end
  claim first_slot(keys, end) == tally_below(keys, end, keys.size)

  one_more_key(keys, end - 1, keys.size)
  if end > 0 { slots_are_items(keys, end - 1) }
}

pub proof fn slot_is_with_its_key(keys: [Int], item: Int) {
  require 0 <= item < keys.size, keys[item] >= 0
  claim first_slot(keys, keys[item]) <= slot(keys, item) < first_slot(keys, keys[item] + 1)
}

pub proof fn left_out_change_nothing(keys: [Int], from: Int, to: Int) {
  require 0 <= from <= to <= keys.size, every item in from..to { keys[item] < 0 }
  claim every key: Size { tally(keys, key, to) == tally(keys, key, from) }
}

// Putting an item in its slot disturbs no other.
pub proof fn placing_keeps_others(sorted: [u32], keys: [Int], from: Int, to: Int, item: u32) {
  require item < keys.size, keys[item] >= 0, slot(keys, item) < sorted.size
  require are_placed(sorted, keys, from, to), from <= to, item == from - 1 or item == to

  spec after = sorted.with_item_at(slot(keys, item), item)
  claim are_placed(after, keys, min(from, item), max(to, item + 1))
}

// Every slot among a key's has an item with that key.
pub proof fn slot_is_taken(keys: [Int], key: Int, at: Int, count: Int) {
  require key >= 0, count <= keys.size, 0 <= at - first_slot(keys, key) < tally(keys, key, count)
  decreases count
  claim any item in 0..keys.size { keys[item] == key and slot(keys, item) == at }

  if at - first_slot(keys, key) < tally(keys, key, count - 1) {
    slot_is_taken(keys, key, at, count - 1)
  }
}

// Whether a list has just the items with this key, and each of them once.
pub spec fn is_bucket(items: [u32], keys: [Int], key: Int) -> Bool {
  opaque
  (every at, item in items {
    item < keys.size and keys[item] == key and tally(keys, key, item) == at
  })
    and every item in 0..keys.size {
      if keys[item] == key {
        tally(keys, key, item) < items.size and items[tally(keys, key, item)] == item
      }
    }
}

pub proof fn slots_are_a_bucket(sorted: [u32], keys: [Int], key: Int) {
  require key >= 0, are_placed(sorted, keys, 0, keys.size), first_slot(keys, key + 1) <= sorted.size

  spec items = sorted[first_slot(keys, key)..first_slot(keys, key + 1)]
  claim is_bucket(items, keys, key)

  prove every at, item in items {
    item < keys.size and keys[item] == key and tally(keys, key, item) == at
  } by {
    slot_is_taken(keys, key, first_slot(keys, key) + at, keys.size)
  }
}

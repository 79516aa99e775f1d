// Remembers which plates keep reading wrong.
//
// It counts wrong readings in a row, and not in all, since over enough passes stray misreads would
// put every plate on the list. That also takes a mended plate off the list at its next reading.

// A streak is kept in a byte, and stops growing at this.
const max_streak = 255

pub type Passes = Int where 1 <= it <= max_streak

internal type Streaks { by_plate: List<u8> }

// Each plate's run of wrong readings, by position.
internal spec fn Streaks.lengths(self) -> [u8] { @by_plate }

// A streak after one more reading.
internal spec fn next_streak(streak: u8, is_wrong: Bool) -> Int {
  if is_wrong { min(streak + 1, 255) } else { 0 }
}

internal fn Streaks.new(length: Size) -> Streaks {
  claim result.lengths() == repeated_byte(0, length)

  Streaks { by_plate: List.filled(length, u8(0)) }
}

// Records one reading of a plate that wasn't hidden.
internal inline fn Streaks.record(edit self, position: Int, is_wrong: Bool) {
  claim @by_plate.size == old @by_plate.size
  claim @by_plate[position]
    == if is_wrong { min(old @by_plate[position] + 1, max_streak) } else { 0 }
  claim every other, streak in @by_plate { other == position or streak == (old @by_plate)[other] }

  edit streak = @by_plate[position]
  streak = if is_wrong { streak.saturating_add(1) } else { 0 }
}

// The positions of the plates whose streaks are at least this long, in order.
internal fn Streaks.at_least(self, passes: Passes) -> List<Int> {
  claim every position in result {
    0 <= position < @by_plate.size and @by_plate[position] >= passes
  }

  claim every position, streak in @by_plate { streak < passes or result.has(position) }
  claim every at in 1..result.size { result[at - 1] < result[at] }

  var positions = List<Int>()
  for position, streak in @by_plate {
    if streak >= passes { positions.push(position) }
  }

  positions
}

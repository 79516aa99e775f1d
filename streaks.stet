// Remembers which plates keep reading wrong.
//
// It counts wrong readings in a row, and not in all, since over enough passes stray misreads would
// put every plate on the list. Each direction has its own streak, since a plate may only read wrong
// from one side. So a mended plate's count is cleared once it has been read both ways.
import ./layout { Direction }

// A streak is kept in a byte, and stops growing at this.
const max_streak = 255

pub type Passes = Int where 1 <= it <= max_streak

// The passes that count against a plate: its run of wrong readings in each direction.
pub data PlateCount { forward: u8 = 0, backward: u8 = 0 }

pub fn PlateCount.total(self) -> Int { Int(@forward) + @backward }

// A count after one more reading. A wrong one lengthens its own direction's streak, and a right one
// ends it.
pub spec fn PlateCount.after(self, direction: Direction, is_wrong: Bool) -> PlateCount {
  match direction {
    :forward => PlateCount { ..self, forward: next_streak(@forward, is_wrong) }
    :backward => PlateCount { ..self, backward: next_streak(@backward, is_wrong) }
  }
}

spec fn next_streak(streak: u8, is_wrong: Bool) -> u8 {
  if is_wrong { u8(min(streak + 1, 255)) } else { 0 }
}

internal type Streaks { by_plate: List<PlateCount> }

// Each plate's count, by position.
internal spec fn Streaks.by_position(self) -> [PlateCount] { @by_plate }

internal fn Streaks.new(length: Size) -> Streaks {
  claim result.by_plate.size == length and every count in result.by_plate { count == PlateCount {} }

  Streaks { by_plate: List.filled(length, PlateCount {}) }
}

// Records one reading of a plate that wasn't hidden.
internal inline fn Streaks.record(edit self, position: Int, direction: Direction, is_wrong: Bool) {
  claim @by_plate.size == old @by_plate.size
  claim @by_plate[position] == (old @by_plate)[position].after(direction, is_wrong)
  claim every other, count in @by_plate { other == position or count == (old @by_plate)[other] }

  edit count = @by_plate[position]
  edit streak = if direction is :forward { count.forward } else { count.backward }
  streak = if is_wrong { streak.saturating_add(1) } else { 0 }
}

internal fn Streaks.restore(edit self, position: Int, count: PlateCount) {
  @by_plate[position] = count
}

// The counts of just the plates that have passes against them, in order of position.
internal fn Streaks.blamed(self) -> Map<Int, PlateCount> {
  var plates = Map<Int, PlateCount>()
  for position, count in @by_plate {
    invariant every other: Int {
      plates.get(other)
        == if 0 <= other < position and @by_plate[other].total() > 0 {
          some(@by_plate[other])
        } else {
          none
        }
    }

    if count.total() > 0 { plates[position] = count }
  }

  plates
}

// The positions of the plates that have at least this many passes against them, in order.
internal fn Streaks.at_least(self, passes: Passes) -> List<Int> {
  claim every position in result {
    0 <= position < @by_plate.size and @by_plate[position].total() >= passes
  }

  claim every position, count in @by_plate { count.total() < passes or result.has(position) }
  claim every at in 1..result.size { result[at - 1] < result[at] }

  var positions = List<Int>()
  for position, count in @by_plate {
    if count.total() >= passes { positions.push(position) }
  }

  positions
}

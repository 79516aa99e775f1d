// What the claims mean by a drive: the moves that a vehicle makes, and the plates that they cross.
// None of it is built.
import ../reading { Mark }

pub type Move = read(Mark) | turn_back

// Plates are numbered here from the first that's read on a run with no turns. The vehicle stands
// just below the plate `gap`, and `step` is 1 if it's heading up, or -1 if down.
pub spec data Stand { gap: Int, step: Int }

// The plate that's this many past the next one to be crossed.
pub spec fn Stand.plate(self, past_next: Int) -> Int {
  if @step == 1 { @gap + past_next } else { @gap - 1 - past_next }
}

pub spec fn stand_after(moves: [Move]) -> Stand {
  claim result.step == 1 or result.step == -1

  move = moves.last() else return Stand { gap: 0, step: 1 }
  before = stand_after(moves[..moves.size - 1])
  match move {
    :read(_) => Stand { ..before, gap: before.gap + before.step }
    :turn_back => Stand { ..before, step: -before.step }
  }
}

// Which of the moves last read a plate, or -1 if none did.
pub spec fn last_read(moves: [Move], plate: Int) -> Int {
  claim -1 <= result < moves.size

  move = moves.last() else return -1
  before = moves[..moves.size - 1]
  if move is :read(_) and stand_after(before).plate(0) == plate {
    before.size
  } else {
    last_read(before, plate)
  }
}

// A plate that's behind the vehicle was last crossed the way that it's going now, and one that's
// ahead of it the other way, as `direction_read` takes for granted.
pub proof fn last_crossing_was_toward_here(moves: [Move]) {
  claim every plate: Int {
    if last_read(moves, plate) >= 0 {
      stand_after(moves[..last_read(moves, plate)]).step
        == if plate < stand_after(moves).gap { 1 } else { -1 }
    }
  }

  if moves.size > 0 { last_crossing_was_toward_here(moves[..moves.size - 1]) }
}

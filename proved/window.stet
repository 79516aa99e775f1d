// The tracker's claims go by its `marks`. This proves that, after any marks and turns, those end
// with the window that a caller means: the different plates read most recently, each with its
// newest mark.
part of proved

// Whether the last window of these marks are the newest of the plates around the vehicle, with
// `ahead` of them ahead of it, and any other plate was read before all of those.
pub spec fn is_window_of(moves: [Move], marks: [Mark], ahead: Int, window: Int) -> Bool {
  size = min(marks.size, window)
  stand = stand_after(moves)
  0 <= ahead <= size and every plate: Int {
    past_next = (plate - stand.plate(0)) * stand.step
    if ahead - size <= past_next < ahead {
      moves.get(last_read(moves, plate)) == :read(marks[marks.size - ahead + past_next])
    } else {
      last_read(moves, plate) == -1
        or size == window and every inside: Int {
          if ahead - size <= (inside - stand.plate(0)) * stand.step < ahead {
            last_read(moves, plate) < last_read(moves, inside)
          }
        }
    }
  }
}

// This holds for any moves since a restart.
pub fn window_is_newest_marks(edit tracker: Tracker, moves: [Move]) {
  claim is_window_of(moves, tracker.marks, tracker.ahead(), tracker.track.window())

  tracker.restart()
  for at, move in moves {
    invariant is_window_of(moves[..at], tracker.marks, tracker.ahead(), tracker.track.window())

    spec before = tracker
    match move {
      :read(mark) => {
        _ = tracker.read(mark)
        proof read_keeps_window(
          moves[..at + 1],
          mark,
          before.marks,
          tracker.marks,
          before.ahead(),
          tracker.track.window(),
        )
      }
      :turn_back => tracker.turn_back()
    }
  }
}

proof fn read_keeps_window(
  moves: [Move],
  mark: Mark,
  marks: [Mark],
  after: [Mark],
  ahead: Int,
  window: Int,
) {
  require window >= 1, moves.last() == :read(mark)
  require is_window_of(moves[..moves.size - 1], marks, ahead, window)
  require after
    == if ahead == 0 {
      marks + [mark]
    } else {
      marks[..marks.size - ahead] + [mark] + marks[marks.size - ahead + 1..]
    }

  claim is_window_of(moves, after, max(ahead - 1, 0), window)

  nearer_is_newer(moves[..moves.size - 1])
}

// To get here from a plate, the vehicle has had to cross all those between.
proof fn nearer_is_newer(moves: [Move]) {
  spec gap = stand_after(moves).gap
  claim every far: Int {
    every near: Int {
      if (far < near < gap or gap <= near < far) and last_read(moves, far) >= 0 {
        last_read(moves, far) < last_read(moves, near)
      }
    }
  }

  if moves.size > 0 { nearer_is_newer(moves[..moves.size - 1]) }
}

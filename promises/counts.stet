// What the claims mean by a plate's count. None of it is built.
part of tracker

// Each plate's count, by position.
pub spec fn Tracker.wrong_passes(self) -> [PlateCount] { @plate_counts }

// A count after one more pass. A wrong one adds to its own direction, and a right one clears that.
pub spec fn PlateCount.after(self, direction: Direction, is_wrong: Bool) -> PlateCount {
  match direction {
    :forward => PlateCount { ..self, forward: passes_after(@forward, is_wrong) }
    :backward => PlateCount { ..self, backward: passes_after(@backward, is_wrong) }
  }
}

spec fn passes_after(passes: u8, is_wrong: Bool) -> u8 {
  if is_wrong { u8(min(passes + 1, 255)) } else { 0 }
}

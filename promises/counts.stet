// What the claims mean by a plate's count. None of it is built.
part of tracker

// Each plate's count, by position.
pub spec fn Tracker.wrong_passes(self) -> [PlateCount] { @plate_counts }

// A count after one more pass. A wrong one adds to its own direction, and a right one clears that.
pub spec fn PlateCount.after(self, direction: Direction, is_wrong: Bool) -> PlateCount {
  match direction {
    :forward => PlateCount { ..self, forward: passes_after(@forward, is_wrong) }
    :backward => PlateCount { ..self, backward: passes_after(@backward, is_wrong) }
  }
}

spec fn passes_after(passes: u8, is_wrong: Bool) -> u8 {
  if is_wrong { u8(min(passes + 1, 255)) } else { 0 }
}

// `read` claims to change a plate's count by `after`, once for each pass that's judged.
pub data JudgedPass { direction: Direction, is_wrong: Bool }

pub spec fn count_after(first: PlateCount, passes: [JudgedPass]) -> PlateCount {
  pass = passes.last() else return first
  count_after(first, passes[..passes.size - 1]).after(pass.direction, pass.is_wrong)
}

// A plate that read wrong on its last `run` judged passes in one direction has at least that many
// against it, whatever it did in the other.
pub proof fn one_way_is_enough(first: PlateCount, passes: [JudgedPass], way: Direction, run: Int) {
  spec own = passes.filter(pass => pass.direction == way)

  require 0 <= run <= min(own.size, 255)
  require every at in own.size - run..own.size { own[at].is_wrong }

  spec count = count_after(first, passes)
  claim (if way is :forward { count.forward } else { count.backward }) >= run

  if run > 0 and passes.last() is some(last) {
    one_way_is_enough(first, passes[..passes.size - 1], way, run - Int(last.direction == way))
  }
}

// Lays out a track or lengthens one, or refuses to.
part locate
part mistakes
part promises/answers
part proofs/answers
part proofs/certainty
part proofs/lookalikes
part proofs/plans
part proofs/search

import ./proofs/bits {
  bits_count_marks, disjoint_counts, has_mark, is_within, same_marks_are_equal,
}
import ./distance
import ./layout { Direction, Layout, Place, less_stays_apart }
import ./pieces { Index, Probe, cutting_a_piece, is_piece }
import ./reading { Mark, Reading }
import ./register { Register, standard_registers }
import ./row {
  Length, Row, Window, bits_are_plates, gap_counts_differences, place_has_start, start_has_place,
  window_has_plates, max_length, top_bits, top_bits_keep,
}

// `length` counts plates. `protection` is how many plates in any `window` of them may be misread or
// hidden without costing the vehicle its position. With no `register`, the first standard one that
// gives that protection is used.
pub data Plan { length: Int, protection: Size, window: Window = 64, register: Register? = none }

// The registers to try, in order.
fn Plan.registers(self) -> List<Register> {
  if @register is some(own) { [own] } else { standard_registers }
}

// Whether this many plates from a register would give the plan's protection.
pub spec fn Plan.is_met_by(self, register: Register, length: Int) -> Bool {
  Layout { register, length, window: @window }.keeps_apart(2 * @protection)
}

pub spec fn Plan.allows(self, length: Int) -> Bool {
  any register in @registers() { @is_met_by(register, length) }
}

// `too_long` holds the longest track that the rest of the plan allows, and `too_much_protection`
// means that it allows none.
pub type Refusal = too_long(Int) | too_much_protection | shorter_than_window | over_max_length

Refusal is Shown {
  fn text(self) -> Text {
    match self {
      :too_long(longest) =>
        "the track is too long for that protection, which allows {longest} plates"
      :too_much_protection => "not even a track of one window has that much protection"
      :shorter_than_window => "the track is shorter than its window"
      :over_max_length => "a track can't have more than {max_length} plates"
    }
  }
}

// `distance` is the fewest marks in which any two windows differ, whichever way each is read.
// `protection` is what its plan asked for. A copy of a Track shares its plates and its index.
pub type Track {
  internal readonly row: Frozen<Row>,
  index: Frozen<Index>,
  pub readonly register: Register,
  pub readonly distance: Int,
  protection: Size,
} where distance >= 1
  claim @register == @row.register and identical(@index.row, @row)
  // The distance is the true one.
  claim @layout().has_distance(@distance)
  claim @distance > 2 * @protection

// The track's plates, as the claims describe them.
pub spec fn Track.layout(self) -> Layout {
  Layout { register: @register, length: @length(), window: @window() }
}

// The protection that the line's plan asked for, however often it has been lengthened since.
pub spec fn Track.planned_protection(self) -> Int { @protection }

// Whether the line would have that protection if it had this many plates.
pub spec fn Track.is_protected_at(self, length: Int) -> Bool {
  @layout().with_length(length).keeps_apart(2 * @protection)
}

// Generates the plates and measures them. The same plan always gives the same plates, and a longer
// track from the same register begins with the plates of a shorter one.
pub fn Track.lay_out(plan: Plan) -> Track fails Refusal {
  claim if succeeds { result.correction_limit() >= plan.protection }
  claim if succeeds { result.planned_protection() == plan.protection }
  claim if succeeds {
    result.length() == plan.length and result.window() == plan.window
  }

  // A plan is refused just when it can't be met, and the reason is true.
  claim succeeds == (plan.window <= plan.length <= max_length and plan.allows(plan.length))
  claim if fails :shorter_than_window { plan.length < plan.window }
  claim if fails :over_max_length { plan.length > max_length }
  claim if fails :too_much_protection { not plan.allows(plan.window) }
  claim if fails :too_long(longest) {
    plan.window <= longest < plan.length and plan.allows(longest) and not plan.allows(longest + 1)
  }

  // The plates are those of the first register that will do.
  claim if succeeds {
    plan.registers().first_where(register => plan.is_met_by(register, plan.length))
      == result.register
  }

  claim never panics
  claim terminates

  if plan.length < plan.window { fail :shorter_than_window }
  length = Length.of(plan.length) else fail :over_max_length

  // Two windows that are this close could both be within the protection of one reading.
  radius = 2 * plan.protection
  proof shorter_is_met(plan, plan.window, length)
  if radius >= plan.window {
    proof window_is_not_enough(plan)
    fail :too_much_protection
  }

  registers = plan.registers()
  var longest = 0
  for tried, register in registers {
    invariant every k in 0..tried { not plan.is_met_by(registers[k], longest + 1) }
    invariant every k in 0..tried { not plan.is_met_by(registers[k], length) }

    var clear_length = 0
    if early_clash(register, length, plan.window, radius) is some(early) {
      clear_length = early
    } else {
      row = Row.generate(register, length, plan.window)
      match distance.measure(row, radius) {
        :apart(measured) => {
          proof less_stays_apart(row.layout(), row.layout(), measured - 1, radius)
          prove plan.is_met_by(register, length)
          index = Frozen.of(Index.new(row, correctable(measured)))
          protection = plan.protection
          return Track { row: Frozen.of(row), index, register, distance: measured, protection }
        }
        :too_close(kept) => clear_length = kept
      }
    }

    proof shorter_is_met(plan, clear_length + 1, length)
    proof shorter_is_met(plan, min(longest, clear_length) + 1, max(longest, clear_length) + 1)
    longest = max(longest, clear_length)
  }

  fail if longest < plan.window { Refusal.too_much_protection } else { Refusal.too_long(longest) }
}

// Measuring a hopeless plan in full could take days, so this tries ever longer parts of it, up to
// about a quarter. If one has windows within the radius, it returns the most plates that don't.
fn early_clash(register: Register, length: Length, window: Window, radius: Size) -> Int? {
  claim if result is some(kept) {
    kept < length and Layout { register, length, window }.is_clear_up_to(kept, radius)
  }

  for quarterings in reverse 1..16 {
    part = length >> (2 * quarterings)
    if part < window { continue }
    clear_length = distance.clear_length(Row.generate(register, part, window), radius)
    if clear_length < part { return clear_length }
  }

  none
}

// Makes a track with `count` more plates after this one's last, and measures the whole line. It's
// refused as `:too_long` if it would have less protection than the line's plan asked for.
pub fn Track.lengthen(self, count: Int) -> Track fails Refusal {
  require count >= 0
  spec total = @length() + count

  claim if succeeds { result.layout() == @layout().with_length(total) }
  claim if succeeds {
    result.correction_limit() >= result.planned_protection() == @planned_protection()
  }

  // No plate that's already laid is changed or moved.
  claim if succeeds {
    every position in 0..@length() { result.plate(position) == @plate(position) }
  }

  // It's refused just when the line would have too many plates or too little protection.
  claim if total > max_length {
    fails :over_max_length
  } else {
    succeeds == @is_protected_at(total)
  }

  claim if fails and total <= max_length { fails :too_long(_) }
  claim if fails :too_long(longest) {
    @length() <= longest < total and @is_protected_at(longest) and not @is_protected_at(longest + 1)
  }

  claim never panics
  claim terminates

  length = @length().checked_add(count) else fail :over_max_length
  plan = Plan { length, protection: @protection, window: @window(), register: @register }
  proof laid_part_is_allowed(self, plan)
  Track.lay_out(plan)
}

pub fn Track.length(self) -> Int { @row.length }

pub fn Track.window(self) -> Window { @row.window }

// How many plates in a window may be misread or hidden. It's at least the plan's protection.
pub fn Track.correction_limit(self) -> Int {
  claim 2 * result < @distance <= 2 * result + 2

  correctable(@distance)
}

// The most errors that leave a reading nearer to its own window than to any other.
fn correctable(distance: Int) -> Size {
  require distance >= 1
  claim 2 * result < distance <= 2 * result + 2

  (distance - 1) / 2
}

// The plate to fit at a position: long or short.
pub fn Track.plate(self, position: Int) -> Mark {
  require 0 <= position < @length()
  claim result == if @register.is_long(position) { Mark.long } else { Mark.short }

  proof bits_are_plates(@row, position, 0)
  if (@row.bits_at(position) >> 63) == 1 { :long } else { :short }
}

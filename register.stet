// The feedback register that decides which plates are long.

// A linear feedback shift register. Its state is the last 64 marks, with the newest in bit 0 and a
// 1 for a long plate. `seed` is the state before the first plate, and the next plate is long when
// an odd number of the bits that `taps` picks are set.
pub data Register { taps: u64, seed: u64 }

// Returns the state one plate later, whose bit 0 is that plate.
internal fn Register.step(self, state: u64) -> u64 {
  (state <<% 1) | u64((state & @taps).count_ones() & 1)
}

internal spec fn Register.state_after(self, plates: Int) -> u64 {
  if plates <= 0 { @seed } else { @step(@state_after(plates - 1)) }
}

// Whether the register makes the plate at this position a long one.
pub spec fn Register.is_long(self, position: Int) -> Bool {
  opaque
  (@state_after(position + 1) & 1) == 1
}

// Any one register is unlucky for some windows, so a plan that names none tries these in order.
// Each has the taps of a primitive polynomial of degree 32, whose period is longer than any track.
// They were picked from random ones, for the long tracks that they give between them. Tracks that
// have been built depend on this list, so it may only grow at its end.
internal const standard_registers: List<Register> = [
  Register { taps: 0xdec2_a92c, seed: 0x952d_99f7 },
  Register { taps: 0xa5c5_3f3c, seed: 0x655d_786a },
  Register { taps: 0xd032_c3f0, seed: 0x559b_d57f },
  Register { taps: 0x9596_eb93, seed: 0x250f_aafc },
  Register { taps: 0xbf28_78ec, seed: 0x4c83_10bd },
  Register { taps: 0x9c31_1b16, seed: 0x4bd9_3758 },
  Register { taps: 0x89ba_5461, seed: 0xd99b_d235 },
  Register { taps: 0xc2bb_9265, seed: 0xf470_fc42 },
]

// The feedback register that decides which plates are long.

// A linear feedback shift register. Its state is the last 64 marks, with the newest in bit 0 and a
// 1 for a long plate. `seed` is the state before the first plate, and the next plate is long when
// an odd number of the bits that `taps` picks are set.
pub data Register { taps: u64, seed: u64 }

// Returns the state one plate later, whose bit 0 is that plate.
internal fn Register.step(self, state: u64) -> u64 {
  (state <<% 1) | u64((state & @taps).count_ones() & 1)
}

import ./plain

fn unpacked(bits: u64, count: Int) -> List<Bool> {
  List.filled_by(count, k => ((bits >> (63 - k)) & 1) == 1)
}

test "a register of four bits repeats after fifteen plates" {
  row = Row.generate(Register { taps: 0b1100, seed: 1 }, 30, 30)
  expect row.window_at(0) >> 34 == 0b001101011110001_001101011110001
}

test "a row has the plain windows, in both directions" (
  register: Register,
  window: Window,
  extra: u8,
) {
  length = window + extra
  row = Row.generate(register, length, window)
  var found = List<plain.View>()
  for start in -2..row.trip_size() + 2 {
    if not row.has_window(start) { continue }
    bits = row.window_at(start)
    expect bits.trailing_zeros() >= 64 - window
    found.push(plain.View {
      place: row.place_at(start + window - 1),
      marks: unpacked(bits, window),
    })
  }

  expect found == plain.views(plain.plates(register, length), window)
  expect found.size == row.window_count()
}

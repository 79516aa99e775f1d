import ./plain

fn pattern(track: Track) -> Text {
  List.filled_by(track.length(), at => if track.plate(at) is :long { "#" } else { "." }).join("")
}

// A railway that has been built depends on these. They were worked out by another program.
test "the standard plates never change" {
  expect standard_registers.map(register => {
    pattern(Track.lay_out(Plan { length: 72, protection: 1, register }))
  })
    == [
      ".##..###..#..#....##.###..#..####.##.###.#..##..###...##..#..#.#.##.....",
      "#......#.#.###.....#.#.#.....##...#.##.#.....###.##.#.....#.##.........#",
      "....##...#.#........#.###.#..##.##.#.#...#.#...#..#..#####.##.#.#####.#.",
      ".#.##...#.#.....##.##.##.#.#...###.###.####..##..##.##.#.##.######...#..",
      "#.#.##...###.###....######.#......#.#..#....#..##.#.#.#..##...##.###.###",
      "#.#.#.#.###.#####.##..##......#...#.....##..##.##..#.##..##.#..###.##.#.",
      "##.....#...####..#...#.#....##..###..#......#####.#..###.#....##.#..##.#",
      "##....##..#.#.#....#.....##.#.##.#..##.#.#...####.###.#....####.#..###.#",
    ]
}

test "a plan gets the first standard register that will do" {
  expect Track.lay_out(Plan { length: 89, protection: 2, window: 32 }).register
    == standard_registers[0]
  expect Track.lay_out(Plan { length: 100, protection: 2, window: 32 }).register
    == standard_registers[1]
}

test "a track is extended by naming its register" {
  short = Track.lay_out(Plan { length: 100, protection: 2, window: 32 })
  long = Track.lay_out(Plan { length: 3000, protection: 4, register: short.register })
  expect pattern(long).starts_with(pattern(short))
}

type Protection = Int where 0 <= it <= 9

test "a plan is refused just when its plates fall short" (
  register: Register,
  window: Window,
  extra: u8,
  protection: Protection,
  is_standard: Bool,
) {
  chosen = if is_standard { standard_registers[extra % 8] } else { register }
  plan = Plan { length: window + extra, protection, window, register: chosen }
  plates = plain.plates(chosen, plan.length)
  track = Track.lay_out(plan) catch reason {
    match reason {
      :too_long(longest) => {
        expect window <= longest < plan.length
        expect plain.distance(plates[..longest], window) > 2 * protection
        expect plain.distance(plates[..longest + 1], window) <= 2 * protection
      }
      else => {
        expect reason == :too_much_protection
        expect plain.distance(plates[..window], window) <= 2 * protection
      }
    }

    return
  }

  expect track.distance == plain.distance(plates, window) and track.distance > 2 * protection
  expect List.filled_by(plan.length, at => track.plate(at) is :long) == plates
}

test "a hopeless plan is refused quickly, with the length that would do" {
  expect Track.lay_out(Plan { length: max_length, protection: 7 }) fails :too_long(1560)
  expect Track.lay_out(Plan { length: 1561, protection: 7 }) fails :too_long(1560)
  expect Track.lay_out(Plan { length: 1560, protection: 7 }).correction_limit() == 7
}

test "a register that repeats or is stuck is refused" {
  // This one has a period of 1,023 plates.
  repeating = Register { taps: 0b10_0100_0000, seed: 1 }
  expect Track.lay_out(Plan {
    length: max_length,
    protection: 0,
    register: repeating,
  }) fails :too_long(1023 + 63)

  stuck = each(Register { taps: 0, seed: 1 }, Register { taps: 0b1100, seed: 0 })
  expect Track.lay_out(Plan {
    length: 1000,
    protection: 0,
    register: stuck,
  }) fails :too_much_protection
}

test "lengths and protections that no track could have are refused" {
  expect Track.lay_out(Plan {
    length: each(Int.min_value(), -1, 0, 63),
    protection: 0,
  }) fails :shorter_than_window

  expect Track.lay_out(Plan {
    length: each(max_length + 1, Int.max_value()),
    protection: 0,
  }) fails :over_max_length

  expect Track.lay_out(Plan {
    length: 64,
    protection: each(31, 32, 1 << 56),
  }) fails :too_much_protection
}

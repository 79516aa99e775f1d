import ./helpers/drives { drive, fix_at, span }
import ./helpers/tracks { UsefulWindow, long_track }
import ./plain
import ./tracker { Tracker }

fn pattern(track: Track) -> Text {
  List.filled_by(track.length(), at => if track.plate(at) is :long { "#" } else { "." }).join("")
}

// A railway that has been built depends on these. They were worked out by another program.
test "the standard plates never change" {
  expect standard_registers.map(register => {
    pattern(Track.lay_out(Plan { length: 72, protection: 1, register }))
  })
    == [
      ".##..###..#..#....##.###..#..####.##.###.#..##..###...##..#..#.#.##.....",
      "#......#.#.###.....#.#.#.....##...#.##.#.....###.##.#.....#.##.........#",
      "....##...#.#........#.###.#..##.##.#.#...#.#...#..#..#####.##.#.#####.#.",
      ".#.##...#.#.....##.##.##.#.#...###.###.####..##..##.##.#.##.######...#..",
      "#.#.##...###.###....######.#......#.#..#....#..##.#.#.#..##...##.###.###",
      "#.#.#.#.###.#####.##..##......#...#.....##..##.##..#.##..##.#..###.##.#.",
      "##.....#...####..#...#.#....##..###..#......#####.#..###.#....##.#..##.#",
      "##....##..#.#.#....#.....##.#.##.#..##.#.#...####.###.#....####.#..###.#",
    ]
}

test "a plan gets the first standard register that will do" {
  expect Track.lay_out(Plan { length: 89, protection: 2, window: 32 }).register
    == standard_registers[0]
  expect Track.lay_out(Plan { length: 100, protection: 2, window: 32 }).register
    == standard_registers[1]
}

test "a new track that names another's register begins with its plates" {
  short = Track.lay_out(Plan { length: 100, protection: 2, window: 32 })
  long = Track.lay_out(Plan { length: 3000, protection: 4, register: short.register })
  expect pattern(long).starts_with(pattern(short))
}

type Protection = Int where 0 <= it <= 9

test "a plan is refused just when its plates fall short" (
  register: Register,
  window: Window,
  extra: u8,
  protection: Protection,
  is_standard: Bool,
) {
  chosen = if is_standard { standard_registers[extra % 8] } else { register }
  plan = Plan { length: window + extra, protection, window, register: chosen }
  plates = plain.plates(chosen, plan.length)
  track = Track.lay_out(plan) catch reason {
    match reason {
      :too_long(longest) => {
        expect window <= longest < plan.length
        expect plain.distance(plates[..longest], window) > 2 * protection
        expect plain.distance(plates[..longest + 1], window) <= 2 * protection
      }
      else => {
        expect reason == :too_much_protection
        expect plain.distance(plates[..window], window) <= 2 * protection
      }
    }

    return
  }

  expect track.distance == plain.distance(plates, window) and track.distance > 2 * protection
  expect List.filled_by(plan.length, at => track.plate(at) is :long) == plates
}

test "a hopeless plan is refused quickly, with the length that would do" {
  expect Track.lay_out(Plan { length: max_length, protection: 7 }) fails :too_long(1560)
  expect Track.lay_out(Plan { length: 1561, protection: 7 }) fails :too_long(1560)
  expect Track.lay_out(Plan { length: 1560, protection: 7 }).correction_limit() == 7
}

test "a register that repeats or is stuck is refused" {
  // This one has a period of 1,023 plates.
  repeating = Register { taps: 0b10_0100_0000, seed: 1 }
  expect Track.lay_out(Plan {
    length: max_length,
    protection: 0,
    register: repeating,
  }) fails :too_long(1023 + 63)

  stuck = each(Register { taps: 0, seed: 1 }, Register { taps: 0b1100, seed: 0 })
  expect Track.lay_out(Plan {
    length: 1000,
    protection: 0,
    register: stuck,
  }) fails :too_much_protection
}

test "lengths and protections that no track could have are refused" {
  expect Track.lay_out(Plan {
    length: each(Int.min_value(), -1, 0, 63),
    protection: 0,
  }) fails :shorter_than_window

  expect Track.lay_out(Plan {
    length: each(max_length + 1, Int.max_value()),
    protection: 0,
  }) fails :over_max_length

  expect Track.lay_out(Plan {
    length: 64,
    protection: each(31, 32, 1 << 56),
  }) fails :too_much_protection
}

fn refusal_text(plan: Plan) -> Text? {
  _ = Track.lay_out(plan) catch reason { return "{reason}" }
  none
}

test "a refusal says why in words" {
  expect refusal_text(Plan { length: 63, protection: 0 }) == "the track is shorter than its window"
  expect refusal_text(Plan { length: 64, protection: 32 })
    == "not even a track of one window has that much protection"
  expect refusal_text(Plan { length: 2_147_483_648, protection: 0 })
    == "a track can't have more than 2147483647 plates"
}

fn sizes(track: Track) -> (Int, Int, Int) {
  (track.length(), track.distance, track.correction_limit())
}

test "a lengthened track keeps the old plates, and locates the new ones" {
  short = long_track()
  long = short.lengthen(2000)
  expect sizes(long) == (12_000, 11, 5)
  expect pattern(long).starts_with(pattern(short))

  marks = span(11_936, 11_999).map(at => long.plate(at))
  expect long.locate(marks) == fix_at(11_999, :forward)
  expect short.length() == 10_000 and short.locate(marks) == :unknown(:nothing_fits)
}

test "a tracker finds its place across the join" {
  track = long_track().lengthen(2000)
  var homeward = Tracker.new(track), outward = Tracker.new(track)
  expect drive(edit homeward, span(10_030, 9967)).answer_at(9967) == fix_at(9967, :backward)
  run = drive(edit outward, span(9967, 10_030), wrong: span(9998, 10_000), hidden: [10_001, 10_002])
  expect run.answer_at(10_030) == fix_at(10_030, :forward, misread: 3, hidden: 2)
}

test "a tracker on the old track goes on as it was" {
  var tracker = Tracker.new(long_track())
  _ = drive(edit tracker, span(9900, 9998))
  long = tracker.track.lengthen(2000)
  expect tracker.read(long.plate(9999)) == fix_at(9999, :forward)
  expect tracker.read(long.plate(10_000)) == :unknown(:nothing_fits)
}

test "a line is measured afresh each time that it's lengthened" {
  first = Track.lay_out(Plan { length: 300, protection: 4 })
  second = first.lengthen(700)
  third = second.lengthen(1000)
  expect [first, second, third].map(sizes) == [(300, 16, 7), (1000, 14, 6), (2000, 11, 5)]

  at_once = first.lengthen(1700)
  expect pattern(at_once) == pattern(third) and sizes(at_once) == sizes(third)
}

test "lengthening keeps the standard register that a plan got" {
  short = Track.lay_out(Plan { length: 500, protection: 2, window: 32 })
  expect short.register == Register { taps: 0xbf28_78ec, seed: 0x4c83_10bd } and short.distance == 5

  count = each(500, 0)
  long = short.lengthen(count)
  expect long.register == short.register and long.window() == 32
  expect sizes(long) == (500 + count, 5, 2) and pattern(long).starts_with(pattern(short))
}

test "lengthening keeps a register of one's own" {
  register = Register { taps: 0xa5c5_3f3c, seed: 12_345 }
  short = Track.lay_out(Plan { length: 200, protection: 3, window: 48, register })
  long = short.lengthen(800)
  expect sizes(short) == (200, 10, 4) and sizes(long) == (1000, 8, 3)
  expect long.register == register and long.window() == 48
}

test "a line can't be lengthened past the most plates that a track can have" {
  expect long_track().lengthen(each(2_147_473_648, Int.max_value())) fails :over_max_length
}

test "a line can't be lengthened past its plan's protection" {
  register = Track.lay_out(Plan { length: 1560, protection: 7 }).register
  short = Track.lay_out(Plan { length: 1000, protection: 7, register })
  expect sizes(short.lengthen(560)) == (1560, 15, 7)
  expect short.lengthen(each(561, max_length - 1000)) fails :too_long(1560)
  expect short.lengthen(0).lengthen(560).lengthen(1) fails :too_long(1560)
}

test "lengthening is refused even if another register would do" {
  short = Track.lay_out(Plan { length: 89, protection: 2, window: 32 })
  expect short.lengthen(11) fails :too_long(89)
  expect Track.lay_out(Plan { length: 100, protection: 2, window: 32 }).length() == 100
}

test "a line grows further if its register comes from a plan of its final length" {
  expect long_track().lengthen(2026).length() == 12_026
  expect long_track().lengthen(2027) fails :too_long(12_026)

  register = Track.lay_out(Plan { length: 28_171, protection: 5 }).register
  expect register == Register { taps: 0x9596_eb93, seed: 0x250f_aafc }
  short = Track.lay_out(Plan { length: 10_000, protection: 5, register })
  expect short.lengthen(18_171).length() == 28_171
  expect short.lengthen(18_172) fails :too_long(28_171)
}

test "a plan with a line's register and less protection goes further on the same plates" {
  short = long_track()
  long = Track.lay_out(Plan { length: 20_000, protection: 4, register: short.register })
  expect pattern(long).starts_with(pattern(short)) and long.correction_limit() == 4
}

test "a line can't be lengthened until its windows repeat, even with no protection" {
  repeating = Register { taps: 0b10_0100_0000, seed: 1 }
  short = Track.lay_out(Plan { length: 1000, protection: 0, register: repeating })
  expect short.lengthen(87) fails :too_long(1023 + 63)
}

// A track's plates and distance, or why it was refused.
type Lengthened = laid(List<Bool>, Int) | refused(Refusal)

fn lengthen_in_steps(first: Track, counts: [Int]) -> Lengthened {
  var track = first
  for count in counts {
    track = track.lengthen(count) catch reason { return :refused(reason) }
  }

  :laid(List.filled_by(track.length(), at => track.plate(at) is :long), track.distance)
}

type SmallProtection = Int where 0 <= it <= 4

test "lengthening, in steps or at once, is refused just when the whole line falls short" (
  which: u8,
  window: UsefulWindow,
  protection: SmallProtection,
  first_count: u8,
  second_count: u8,
) {
  register = standard_registers[which % 8]
  if plain.distance(plain.plates(register, window), window) <= 2 * protection { return }
  short = Track.lay_out(Plan { length: window, protection, window, register })
  count = Int(first_count) + second_count
  at_once = lengthen_in_steps(short, [count])
  expect lengthen_in_steps(short, [first_count, second_count]) == at_once

  plates = plain.plates(register, window + count)
  if at_once is :refused(:too_long(longest)) {
    expect window <= longest < plates.size
    expect plain.distance(plates[..longest], window) > 2 * protection
    expect plain.distance(plates[..longest + 1], window) <= 2 * protection
  } else {
    true_distance = plain.distance(plates, window)
    expect at_once == :laid(plates, true_distance) and true_distance > 2 * protection
  }
}

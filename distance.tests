import random
import ./plain
import ./register { Register }
import ./row { Window }

fn expect_plain_answer(register: Register, length: Int, window: Window, radius: Size) {
  plates = plain.plates(register, length)
  match measure(Row.generate(register, length, window), radius) {
    :apart(distance) => expect distance == plain.distance(plates, window) and distance > radius
    :too_close(longest) => {
      expect window - 1 <= longest < length
      expect longest < window or plain.distance(plates[..longest], window) > radius
      expect plain.distance(plates[..longest + 1], window) <= radius
    }
  }
}

type Radius = Int where 0 <= it <= 66

// Generated registers lean toward few taps, whose rows are sparse or repeat.
test "any register measures as it does plainly" (
  register: Register,
  window: Window,
  extra: u8,
  radius: Radius,
) {
  expect_plain_answer(register, window + extra, window, radius)
}

test "rows that are long enough to be searched by masks measure as they do plainly" {
  window = each(20, 33, 47, 64)
  radius = each(0, 1, 4, 9, 14)
  var rng = random.stream(window, radius)
  register = Register { taps: rng.next(), seed: rng.next() }
  expect_plain_answer(register, 400 + rng.below(400), window, radius)
}

test "a window that reads the same both ways is at no distance from its reverse" {
  // The plates are 0110.
  expect measure(Row.generate(Register { taps: 0b11, seed: 0b11 }, 4, 4), 0) == :too_close(3)
}

test "a window that differs from its reverse everywhere is a whole window from it" {
  // The plates are 0101.
  row = Row.generate(Register { taps: 0b10, seed: 0b01 }, 4, 4)
  expect measure(row, each(0..4)) == :apart(4)
  expect measure(row, 4) == :too_close(3)
}

// Runs tracks that are too long for the ordinary tests through the built package.
import railmarks { Direction, Fix, Plan, Track, Tracker, max_length }
import random
import ../helpers/marks { opposite }

data Broken { rule: Text }

fn check(holds: Bool, rule: Str) {
  if not holds { fail Broken { rule } }
}

// Compares every pair of windows of 64 plates, in both directions.
simd fn plain_distance(track: Track) -> Int {
  var windows = List<u64>(), bits: u64 = 0
  for position in 0..track.length() {
    bits = (bits <<% 1) | u64(Int(track.plate(position) is :long))
    if position >= 63 { windows.extend([bits, bits.reverse_bits()]) }
  }

  var least = 64
  for count, window in windows {
    for other in windows[..count] { least = min(least, (window ^ other).count_ones()) }
  }

  least
}

// Drives the whole track with every window at the limit, which takes a fault at the same few spots
// in each 64 plates. It restarts often, so that the index is used all along the track.
fn drive_at_the_limit(track: Track, direction: Direction) {
  var tracker = Tracker.new(track), rng = random.new(1)
  spots = rng.sample(List.filled_by(64, k => k), track.correction_limit())
  for step in 0..track.length() {
    if step % 100 == 0 { tracker.restart() }
    position = if direction is :forward { step } else { track.length() - 1 - step }
    var mark = track.plate(position)
    if spots.has(step % 64) { mark = opposite(mark) }

    answer = tracker.read(mark)
    if step % 100 < 63 { continue }
    check(
      answer == :found(Fix { position, direction, misread: spots.size, hidden: 0, is_firm: true }),
      "errors within the limit give the exact place",
    )
  }
}

fn check_longest(protection: Size, longest: Int) -> Track {
  var refused_at = 0
  _ = Track.lay_out(Plan { length: longest + 1, protection }).length() catch :too_long(allowed) {
    refused_at = allowed
    0
  }

  check(refused_at == longest, "one plate too many is refused")
  Track.lay_out(Plan { length: longest, protection })
}

// Lays out the first half of a track that's as long as its protection allows, and adds the rest.
fn check_lengthening(whole: Track, protection: Size) -> Track {
  half = Track.lay_out(Plan { length: whole.length() / 2, protection, register: whole.register })
  track = half.lengthen(whole.length() - half.length())
  check(track.length() == whole.length(), "the new plates are added")
  check(track.distance == whole.distance, "the distance is the whole line's")
  for position in 0..half.length() {
    check(track.plate(position) == half.plate(position), "no plate that's laid is changed")
  }

  var refused_at = 0
  _ = track.lengthen(max_length - track.length()).length() catch :too_long(allowed) {
    refused_at = allowed
    0
  }

  check(refused_at == whole.length(), "a line keeps its plan's protection")
  track
}

fn main() {
  medium = check_longest(5, 28_171)
  check(medium.distance == plain_distance(medium), "the distance is the true one")
  longer = Track.lay_out(Plan { length: 28_172, protection: 0, register: medium.register })
  check(longer.distance == plain_distance(longer), "the distance is the true one")
  check(longer.distance <= 10, "a refusal has a reason")

  long = check_longest(3, 988_232)
  for track in [medium, check_longest(4, 225_105), long, check_lengthening(long, 3)] {
    for direction in Direction.all { drive_at_the_limit(track, direction) }
  }
}

// Helpers that make tracks and damage readings, for the other tests.
import random
import ./layout { Direction }
import ./plain
import ./reading { Mark }
import ./register { Register }
import ./row { Window }
import ./track { Answer, Plan, Track }
import ./tracker { Tracker }

// A window of one mark is its own reverse, so no track has one.
pub type UsefulWindow = Int where 2 <= it <= 64

// A track of about this length, or the longest that the window allows.
pub fn some_track(window: Window, length: Int) -> Track {
  Track.lay_out(Plan { length, protection: 0, window }) catch reason {
    :too_long(longest) = reason else fail reason
    Track.lay_out(Plan { length: longest, protection: 0, window })
  }
}

// Its distance is 11.
pub fn long_track() -> Track { Track.lay_out(Plan { length: 10_000, protection: 5 }) }

// A branch from the same register as `long_track`, as a plan gets by default.
pub fn default_branch() -> Track { Track.lay_out(Plan { length: 3_000, protection: 3 }) }

pub const own_register = Register { taps: 0xa5c5_3f3c, seed: 12_345 }

pub fn views_of(track: Track) -> List<plain.View> {
  plain.views(plain.plates(track.register, track.length()), track.window())
}

pub fn mark(is_long: Bool) -> Mark {
  if is_long { :long } else { :short }
}

// Reads the plates with exactly this many misread, and this many others hidden.
pub fn damaged(plates: [Bool], misread: Int, hidden: Int, edit rng: random.Rng) -> List<Mark> {
  var marks = plates.map(mark)
  for count, at in rng.sample(List.filled_by(plates.size, at => at), misread + hidden) {
    marks[at] = if count < misread { mark(not plates[at]) } else { :hidden }
  }

  marks
}

// The positions from one plate to another, either way, including both.
pub fn span(first: Int, last: Int) -> List<Int> {
  List.filled_by((last - first).abs() + 1, k => if first <= last { first + k } else { first - k })
}

// Reads these plates, and returns the answer at each.
pub fn read_route(
  edit tracker: Tracker,
  route: [Int],
  wrong: [Int] = [],
  hidden: [Int] = [],
) -> List<Answer> {
  route.map(at => {
    is_long = (tracker.track.plate(at) is :long) != wrong.has(at)
    tracker.read(if hidden.has(at) { :hidden } else { mark(is_long) })
  })
}

// One trip of a shuttle over plates 4,900 to 5,100, and the turn at its end.
pub fn trip(edit tracker: Tracker, direction: Direction, wrong: [Int] = []) {
  route = if direction is :forward { span(4_900, 5_100) } else { span(5_100, 4_900) }
  _ = read_route(edit tracker, route, wrong)
  tracker.turn_back()
}

// The reports at one pass, two and three.
pub fn reports(tracker: Tracker) -> List<List<Int>> {
  List.filled_by(3, count => tracker.faulty_plates(count + 1))
}

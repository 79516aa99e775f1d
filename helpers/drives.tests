// Drives a vehicle for the tests, and says what its tracker should answer.
import ../layout { Direction }
import ../reading { Mark }
import ../track { Answer, Fix, Track }
import ../tracker { Reckoning, Tracker }

pub fn mark_of(is_long: Bool) -> Mark {
  if is_long { :long } else { :short }
}

// The answer that gives this fix.
pub fn fix_at(
  position: Int,
  direction: Direction,
  misread: Int = 0,
  hidden: Int = 0,
  is_firm: Bool = true,
) -> Answer {
  :found(Fix { position, direction, misread, hidden, is_firm })
}

// The positions from one plate to another, either way, including both.
pub fn span(first: Int, last: Int) -> List<Int> {
  List.filled_by((last - first).abs() + 1, k => if first <= last { first + k } else { first - k })
}

// The same, for plates from `low` to `high` that are passed in this direction.
pub fn span_going(direction: Direction, low: Int, high: Int) -> List<Int> {
  if direction is :forward { span(low, high) } else { span(high, low) }
}

// What a tracker said at each plate of a route.
pub data Drive { route: List<Int>, answers: List<Answer>, reckonings: List<Reckoning?> }

pub fn Drive.answer_at(self, plate: Int) -> Answer { @answers[@step_at(plate)] }

pub fn Drive.reckoned_at(self, plate: Int) -> Reckoning? { @reckonings[@step_at(plate)] }

fn Drive.step_at(self, plate: Int) -> Int {
  @route.find(plate) else panic("the route doesn't pass that plate")
}

// Reads the plates of a route, on the tracker's own track unless another is given. It's up to the
// test to tell the tracker of any turn or restart.
pub fn drive(
  edit tracker: Tracker,
  route: [Int],
  wrong: [Int] = [],
  hidden: [Int] = [],
  along: Track? = none,
) -> Drive {
  line = along else tracker.track
  var answers = List<Answer>(), reckonings = List<Reckoning?>()
  for at in route {
    is_long = (line.plate(at) is :long) != wrong.has(at)
    answers.push(tracker.read(if hidden.has(at) { :hidden } else { mark_of(is_long) }))
    reckonings.push(tracker.reckoned_place())
  }

  Drive { route, answers, reckonings }
}

// Drives a shuttle over plates 4,900 to 5,100, and turns it at the end.
pub fn trip(edit tracker: Tracker, direction: Direction, wrong: [Int] = []) {
  _ = drive(edit tracker, span_going(direction, 4_900, 5_100), wrong)
  tracker.turn_back()
}

// The reports at one pass, two and three.
pub fn reports(tracker: Tracker) -> List<List<Int>> {
  List.filled_by(3, count => tracker.faulty_plates(count + 1))
}

// Slow and obvious versions, written from the spec, for the tests to compare the package with. They
// keep a Bool for each plate, true if it's long, and call none of the package's functions.
import ./reading { Mark }
import ./register { Register }
import ./layout { Direction, Place }
import ./track { Answer, Fix }
import ./tracker { Reckoning }

pub fn plates(register: Register, length: Int) -> List<Bool> {
  var marks = List.filled_by(64, k => ((register.seed >> (63 - k)) & 1) == 1)
  lags = List.filled_by(64, k => k).filter(k => ((register.taps >> k) & 1) == 1)
  for _ in 0..length {
    marks.push(lags.count(lag => marks[marks.size - 1 - lag]) % 2 == 1)
  }

  copy marks[64..]
}

// What a vehicle has just read when it's at a place, oldest mark first.
pub data View { place: Place, marks: List<Bool> }

pub fn views(row: [Bool], window: Int) -> List<View> {
  var all = List<View>()
  for first in 0..=row.size - window {
    place = Place { position: first + window - 1, direction: :forward }
    all.push(View { place, marks: copy row[first..first + window] })
  }

  for first in reverse 0..row.size - window + 1 {
    place = Place { position: first, direction: :backward }
    all.push(View { place, marks: row[first..first + window].reversed() })
  }

  all
}

pub fn distance(row: [Bool], window: Int) -> Int {
  words = views(row, window).map(view => number(view.marks))
  var least = window
  for i, word in words {
    for other in words[..i] { least = min(least, (word ^ other).count_ones()) }
  }

  least
}

fn number(marks: [Bool]) -> u64 {
  var word: u64 = 0
  for is_long in marks { word = word * 2 + u64(Int(is_long)) }
  word
}

// Compares the marks with every view of a track that has this distance.
pub fn locate(all: [View], track_distance: Int, marks: [Mark]) -> Answer {
  limit = (track_distance - 1) / 2
  hidden = marks.count(mark => mark is :hidden)
  var fixes = List<Fix>()
  for view in all {
    var misread = 0
    for k, mark in marks {
      if mark == (if view.marks[k] { Mark.short } else { Mark.long }) { misread += 1 }
      if misread > limit { break }
    }

    if misread <= limit {
      fixes.push(Fix {
        position: view.place.position,
        direction: view.place.direction,
        misread,
        hidden,
        is_firm: 2 * misread + hidden < track_distance,
      })
    }
  }

  match fixes {
    [] => :unknown(:nothing_fits)
    [fix] => :found(fix)
    else => :unknown(:several_fit)
  }
}

// A pass that has been judged, with the direction in which its mark was read.
pub data Verdict { direction: Direction, is_wrong: Bool }

// A wrong pass counts against its plate until that plate next reads right going the same way.
pub fn passes_against(history: [Verdict]) -> Int {
  var count = 0
  for at, verdict in history {
    if verdict.is_wrong and not history[at..].has(Verdict { ..verdict, is_wrong: false }) {
      count += 1
    }
  }

  count
}

// One reading of a plate. Plates are numbered from the first that was read, the way it was crossed,
// and `step` is 1 for a crossing that way, or -1 for one the other way.
data Crossing { plate: Int, step: Int, mark: Mark, is_judged: Bool = false }

// A tracker that keeps every crossing since its last restart, and works the window out afresh.
// `histories` has each plate's judged passes.
pub type Tracker {
  row: List<Bool>,
  all: List<View>,
  window: Int,
  track_distance: Int,
  histories: List<List<Verdict>>,
  crossings: List<Crossing> = [],
  step: Int = 1,
  turns_since_mark: Int = 0,
  pub readonly reckoned: Reckoning? = none,
}

pub fn Tracker.new(take row: List<Bool>, window: Int) -> Tracker {
  Tracker {
    all: views(row, window),
    track_distance: distance(row, window),
    histories: List.filled(row.size, List<Verdict>()),
    window,
    row,
  }
}

pub fn Tracker.restart(edit self) {
  @crossings.clear()
  @reckoned = none
}

pub fn Tracker.turn_back(edit self) {
  @step = -@step
  @turns_since_mark += 1
  if edit @reckoned is some(reckoned) {
    reckoned.direction = if reckoned.direction is :forward { :backward } else { :forward }
  }
}

pub fn Tracker.read(edit self, mark: Mark) -> Answer {
  moved = if @turns_since_mark % 2 == 1 { 0 } else { 1 }
  plate = (@crossings.last()?.plate else 0) + moved * @step
  @crossings.push(Crossing { plate, step: @step, mark })
  @turns_since_mark = 0

  newest = @newest_crossings()
  @reckoned = @carried(moved, newest)
  if newest.size < @window { return :unknown(:too_few_marks) }
  answer = locate(@all, @track_distance, newest.map(at => @crossings[at].mark))
  :found(front) = answer else return answer

  to_front = (@crossings[newest[@window - 1]].plate - plate).abs()
  fix = Fix { ..front, position: front.position - to_front * step_of(front.direction) }
  if fix.is_firm {
    @judge(newest, Place { position: fix.position, direction: fix.direction })
    @reckoned = Reckoning { position: fix.position, direction: fix.direction, marks_since_fix: 0 }
  }

  :found(fix)
}

pub fn Tracker.faulty_plates(self, passes: Int) -> List<Int> {
  List.filled_by(@row.size, at => at).filter(at => passes_against(@histories[at]) >= passes)
}

fn step_of(direction: Direction) -> Int {
  if direction is :forward { 1 } else { -1 }
}

// The window, as the newest crossing of each plate in it, sorted the way that the vehicle is going.
fn Tracker.newest_crossings(self) -> List<Int> {
  var newest = List<Int>(), plates_seen = Set<Int>()
  for at, crossing in reverse @crossings {
    if newest.size == @window { break }
    if not plates_seen.has(crossing.plate) { newest.push(at) }
    plates_seen.add(crossing.plate)
  }

  newest.sorted_by(at => @crossings[at].plate * @step)
}

// Where a crossing was, if the last one was at this place.
fn Tracker.position_of(self, at: Int, place: Place) -> Int {
  plates_on = (@crossings[at].plate - @crossings[@crossings.size - 1].plate) * @step
  place.position + plates_on * step_of(place.direction)
}

fn Tracker.is_misread(self, at: Int, place: Place) -> Bool {
  @crossings[at].mark == if @row[@position_of(at, place)] { Mark.short } else { Mark.long }
}

// The reckoned place after a mark that's this many plates on from the last.
fn Tracker.carried(self, moved: Int, newest: [Int]) -> Reckoning? {
  last = try @reckoned
  position = last.position + moved * step_of(last.direction)
  if position < 0 or position >= @row.size { return none }

  place = Place { position, direction: last.direction }
  if newest.count(at => @is_misread(at, place)) > (@track_distance - 1) / 2 { return none }
  Reckoning { ..last, position, marks_since_fix: last.marks_since_fix + 1 }
}

fn Tracker.judge(edit self, newest: [Int], place: Place) {
  for at in newest {
    if @crossings[at].is_judged or @crossings[at].mark is :hidden { continue }
    (position, is_wrong) = (@position_of(at, place), @is_misread(at, place))
    is_forward = (@crossings[at].step == @step) == (place.direction is :forward)
    direction: Direction = if is_forward { :forward } else { :backward }
    @histories[position].push(Verdict { direction, is_wrong })
    @crossings[at].is_judged = true
  }
}

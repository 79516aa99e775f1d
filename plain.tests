// Slow and obvious versions, written from the spec, for the tests to compare the package with. They
// keep a Bool for each plate, true if it's long, and call none of the package's functions.
import ./reading { Mark }
import ./register { Register }
import ./layout { Place }
import ./track { Answer, Fix }

pub fn plates(register: Register, length: Int) -> List<Bool> {
  var marks = List.filled_by(64, k => ((register.seed >> (63 - k)) & 1) == 1)
  lags = List.filled_by(64, k => k).filter(k => ((register.taps >> k) & 1) == 1)
  for _ in 0..length {
    marks.push(lags.count(lag => marks[marks.size - 1 - lag]) % 2 == 1)
  }

  copy marks[64..]
}

// What a vehicle has just read when it's at a place, oldest mark first.
pub data View { place: Place, marks: List<Bool> }

pub fn views(row: [Bool], window: Int) -> List<View> {
  var all = List<View>()
  for first in 0..=row.size - window {
    place = Place { position: first + window - 1, direction: :forward }
    all.push(View { place, marks: copy row[first..first + window] })
  }

  for first in reverse 0..row.size - window + 1 {
    place = Place { position: first, direction: :backward }
    all.push(View { place, marks: row[first..first + window].reversed() })
  }

  all
}

pub fn distance(row: [Bool], window: Int) -> Int {
  words = views(row, window).map(view => number(view.marks))
  var least = window
  for i, word in words {
    for other in words[..i] { least = min(least, (word ^ other).count_ones()) }
  }

  least
}

fn number(marks: [Bool]) -> u64 {
  var word: u64 = 0
  for is_long in marks { word = word * 2 + u64(Int(is_long)) }
  word
}

// Compares the marks with every view of a track that has this distance.
pub fn locate(all: [View], track_distance: Int, marks: [Mark]) -> Answer {
  limit = (track_distance - 1) / 2
  hidden = marks.count(mark => mark is :hidden)
  var fixes = List<Fix>()
  for view in all {
    var misread = 0
    for k, mark in marks {
      if mark == (if view.marks[k] { Mark.short } else { Mark.long }) { misread += 1 }
      if misread > limit { break }
    }

    if misread <= limit {
      fixes.push(Fix {
        position: view.place.position,
        direction: view.place.direction,
        misread,
        hidden,
        is_firm: 2 * misread + hidden < track_distance,
      })
    }
  }

  match fixes {
    [] => :unknown(:nothing_fits)
    [fix] => :found(fix)
    else => :unknown(:several_fit)
  }
}

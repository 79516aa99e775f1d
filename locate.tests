import random
import ./helpers/drives { fix_at, mark_of }
import ./helpers/tracks { UsefulWindow, some_track, views_of }
import ./plain
import ./reading { Mark }
import ./track { Plan, Track }

// Reads the plates with exactly this many misread, and this many others hidden.
fn damaged(plates: [Bool], misread: Int, hidden: Int, edit rng: random.Rng) -> List<Mark> {
  var marks = plates.map(mark_of)
  for count, at in rng.sample(List.filled_by(plates.size, at => at), misread + hidden) {
    marks[at] = if count < misread { mark_of(not plates[at]) } else { :hidden }
  }

  marks
}

test "errors within the limit give the exact place, from every place" {
  (window, length) = each((16, 18), (24, 120), (33, 200), (63, 64), (64, 64), (64, 700))
  track = some_track(window, length)
  limit = track.correction_limit()
  var rng = random.new(length)
  for view in views_of(track) {
    for misread in [0, rng.below(limit + 1), limit] {
      marks = damaged(view.marks, misread, limit - misread, edit rng)
      expect track.locate(marks)
        == fix_at(view.place.position, view.place.direction, misread, limit - misread)
    }
  }
}

test "every pair of errors is corrected on a track that allows two" {
  track = Track.lay_out(Plan { length: 100, protection: 2, window: 24 })
  for view in views_of(track) {
    for second in 0..24 {
      for first in 0..second {
        var marks = view.marks.map(mark_of)
        marks[first] = mark_of(not view.marks[first])
        marks[second] = mark_of(not view.marks[second])
        expect track.locate(marks) == fix_at(view.place.position, view.place.direction, misread: 2)
      }
    }
  }
}

test "one more hidden mark stops a fix from being firm, at an odd distance or an even one" {
  (length, distance, last, most_hidden) = each((10_000, 11, 1_063, 8), (1_000, 14, 563, 11))
  track = Track.lay_out(Plan { length, protection: 5 })
  expect track.distance == distance

  var marks = List.filled_by(64, k => track.plate(last - 63 + k))
  marks[30] = mark_of(marks[30] is :short)
  hidden = each(most_hidden, most_hidden + 1)
  for k in 0..hidden { marks[k] = :hidden }
  is_firm = hidden == most_hidden
  expect track.locate(marks) == fix_at(last, :forward, misread: 1, hidden, is_firm)
}

test "no depth of snow gives a wrong place" (window: UsefulWindow, extra: u8, seed: u64) {
  track = some_track(window, window + extra)
  var rng = random.new(seed)
  view = try rng.choice(views_of(track))
  misread = track.correction_limit()
  for hidden in 0..=window - misread {
    answer = track.locate(damaged(view.marks, misread, hidden, edit rng))
    is_firm = 2 * misread + hidden < track.distance
    expect answer == fix_at(view.place.position, view.place.direction, misread, hidden, is_firm)
      or hidden > 0 and answer == :unknown(:several_fit)
  }
}

test "the index agrees with a look at every place" (window: UsefulWindow, extra: u8, seed: u64) {
  track = some_track(window, window + extra)
  views = views_of(track)
  limit = track.correction_limit()
  var rng = random.new(seed)
  for _ in 0..6 {
    misread = rng.below(limit + 2)
    view = try rng.choice(views)
    marks = damaged(view.marks, misread, rng.below(window - misread + 1), edit rng)
    expect track.locate(marks) == plain.locate(views, track.distance, marks)
  }
}

test "every reading of a small track gets the plain answer" {
  track = some_track(8, each(8, 10, 30))
  views = views_of(track)
  for code in 0..3.pow(8) {
    marks = List.filled_by(8, k => Mark.all[code / 3.pow(k) % 3])
    expect track.locate(marks) == plain.locate(views, track.distance, marks)
  }
}

test "snow over just the plates that tell two places apart leaves the answer unknown" {
  track = Track.lay_out(Plan { length: 300, protection: 5 })
  views = views_of(track)
  for other in views[1..] {
    var marks = views[0].marks.map(mark_of)
    for k in 0..64 {
      if other.marks[k] != views[0].marks[k] { marks[k] = :hidden }
    }

    expect track.locate(marks) == :unknown(:several_fit)
  }
}

test "marks that run on past the end of the track fit nowhere" {
  track = Track.lay_out(Plan { length: 300, protection: 3 })
  outward = List.filled_by(32, k => track.plate(268 + k))
  expect track.locate(outward + outward.reversed()) == :unknown(:nothing_fits)
}

test "it takes a full window, and ignores what came before" {
  track = Track.lay_out(Plan { length: 300, protection: 3 })
  marks = List.filled_by(64, k => track.plate(100 + k))
  expect track.locate(marks[..each(0, 1, 63)]) == :unknown(:too_few_marks)
  expect track.locate(List.filled(10, Mark.hidden) + marks) == fix_at(163, :forward)
  expect track.locate(marks.reversed()) == fix_at(100, :backward)
}

// The marks can't settle these, so README.md warns of them.
test "with a window of 16, two misread marks give a firm, wrong fix in 2% of readings" {
  track = Track.lay_out(Plan { length: 40, protection: 1, window: 16 })
  var readings = 0, firm_and_wrong = 0
  for view in views_of(track) {
    for second in 0..16 {
      for first in 0..second {
        marks = List.filled_by(16, k => mark_of(view.marks[k] != (k == first or k == second)))
        readings += 1
        :found(fix) = track.locate(marks) else continue
        is_right = (fix.position, fix.direction) == (view.place.position, view.place.direction)
        if fix.is_firm and not is_right { firm_and_wrong += 1 }
      }
    }
  }

  expect (firm_and_wrong, readings) == (132, 6_000)
}

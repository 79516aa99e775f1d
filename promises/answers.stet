// What an answer promises, in terms of plates and marks. The claims of `locate` and `read` use
// these words, and none of it is built. Only the last window of the marks counts.
part of track

// Whether a mark of the window, where 0 is the oldest, is wrong if the vehicle is at this place.
pub spec fn Track.is_misread(self, place: Place, marks: [Mark], k: Int) -> Bool {
  marks.get(marks.size - @window() + k)
    == if @layout().reads_long(place, k) { Mark.short } else { Mark.long }
}

pub spec fn Track.is_hidden(self, marks: [Mark], k: Int) -> Bool {
  marks.get(marks.size - @window() + k) == Mark.hidden
}

pub spec fn Track.misread_at(self, place: Place, marks: [Mark]) -> Int {
  range_list(0, @window()).count(k => @is_misread(place, marks, k))
}

pub spec fn Track.hidden_in(self, marks: [Mark]) -> Int {
  range_list(0, @window()).count(k => @is_hidden(marks, k))
}

// Whether a full window of marks could have been read at this place.
pub spec fn Track.fits(self, place: Place, marks: [Mark]) -> Bool {
  marks.size >= @window()
    and @layout().has(place)
    and @misread_at(place, marks) <= @correction_limit()
}

// Whether a fix at this place would be firm. A hidden mark weighs half as much as a misread one.
pub spec fn Track.is_firm_at(self, place: Place, marks: [Mark]) -> Bool {
  2 * @misread_at(place, marks) + @hidden_in(marks) < @distance
}

pub spec fn Fix.place(self) -> Place { Place { position: @position, direction: @direction } }

// The same answer, with any fix moved this many plates further on.
pub spec fn Answer.further(self, count: Int) -> Answer {
  require 0 <= count <= 64, if self is :found(fix) { 0 <= fix.position < max_length }

  :found(fix) = self else return self
  :found(Fix { ..fix, position: fix.place().further(count).position })
}

// A fix is on the track, has a whole window of plates behind it, and is within the limit.
// `is_answer` implies this, but is too much for a build to work from. So this is claimed beside it,
// and lets a caller use a fix's position, as in `track.plate(fix.position)`, with no test at run
// time.
pub spec fn Track.is_plausible(self, answer: Answer) -> Bool {
  if answer is :found(fix) {
    behind = if fix.direction is :forward { fix.position + 1 } else { @length() - fix.position }
    0 <= fix.position < @length() and behind >= @window() and fix.misread <= @correction_limit()
  } else {
    true
  }
}

// Whether this is the answer that a look at every place would give.
pub spec fn Track.is_answer(self, answer: Answer, marks: [Mark]) -> Bool {
  opaque
  match answer {
    :found(fix) => (every place: Place { @fits(place, marks) == (place == fix.place()) })
      and fix.misread == @misread_at(fix.place(), marks)
      and fix.hidden == @hidden_in(marks)
      and fix.is_firm == @is_firm_at(fix.place(), marks)
    :unknown(:too_few_marks) => marks.size < @window()
    :unknown(:nothing_fits) => marks.size >= @window()
      and every place: Place { not @fits(place, marks) }
    :unknown(:several_fit) => @do_several_fit(marks)
  }
}

// `a` is tested before `b` is chosen. With both tests innermost, the prover's trial runs can miss a
// pair that does fit, and call a true claim false.
pub spec fn Track.do_several_fit(self, marks: [Mark]) -> Bool {
  any a: Place {
    @fits(a, marks) and any b: Place { a != b and @fits(b, marks) }
  }
}

// Whether a full window, if it was read at this place, has no more misread and hidden marks between
// them than the limit.
pub spec fn Track.is_within_limit(self, place: Place, marks: [Mark]) -> Bool {
  marks.size >= @window()
    and @layout().has(place)
    and @misread_at(place, marks) + @hidden_in(marks) <= @correction_limit()
}

// Wherever the vehicle really is, if its errors are within the limit, the answer is that very
// place, and is firm.
pub spec fn Track.is_exact_within_limit(self, answer: Answer, marks: [Mark]) -> Bool {
  opaque
  every truth: Place {
    if @is_within_limit(truth, marks) {
      answer is :found(fix) and fix.place() == truth and fix.is_firm
    }
  }
}

// However many marks are hidden, if the misread ones are within the limit, the answer is no other
// place.
pub spec fn Track.never_misleads(self, answer: Answer, marks: [Mark]) -> Bool {
  opaque
  every truth: Place {
    if @layout().has(truth)
        and @misread_at(truth, marks) <= @correction_limit()
        and answer is :found(fix) {
      fix.place() == truth
    }
  }
}

// Only one answer is right, so `read` gives the same one as `locate`.
pub proof fn answer_is_unique(track: Track, marks: [Mark], one: Answer, other: Answer) {
  require track.is_answer(one, marks), track.is_answer(other, marks)
  claim one == other
}

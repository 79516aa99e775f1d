// What the claims say of the reckoned place. None of it is built.
part of tracker

pub spec fn Reckoning.place(self) -> Place { Place { position: @position, direction: @direction } }

// A firm fix sets the reckoned place. Any other mark carries it along for as long as it fits, which
// it can't off the track. `before` is this tracker before its last mark, which gave this answer.
pub spec fn Tracker.set_or_carried_reckoning(self, before: Tracker, answer: Answer) -> Bool {
  if answer is :found(fix) and fix.is_firm {
    @reckoned_place()
      == Reckoning { position: fix.position, direction: fix.direction, marks_since_fix: 0 }
  } else if before.reckoned_place() is some(last)
      and @track.fits(before.next_place(last.place()).further(@ahead()), @marks) {
    @reckoned_place() is some(now)
      and now.place() == before.next_place(last.place())
      and now.marks_since_fix == min(last.marks_since_fix + 1, Int.max_value())
  } else {
    @reckoned_place() is none
  }
}

// If the vehicle's place was reckoned rightly, or the fix is firm, no snow can lose it or move it
// while the misread marks are within the limit.
pub spec fn Tracker.kept_reckoning_true(self, before: Tracker, answer: Answer) -> Bool {
  every truth: Place {
    if 0 <= truth.position < @track.length() and @track.fits(truth.further(@ahead()), @marks) {
      was_right = before.reckoned_place() is some(last) and before.next_place(last.place()) == truth
      if was_right or answer is :found(fix) and fix.is_firm {
        @reckoned_place() is some(now) and now.place() == truth
      }
    }
  }
}

// Counts the passes against each plate, reports the faulty ones, and carries the counts between
// runs.
//
// It counts wrong passes in a row, and not in all, since over enough passes stray misreads would
// put every plate on the list. Each direction is counted apart, since a plate may only read wrong
// from one side. So a mended plate's count is cleared once it has been read both ways.
part of tracker

// Each direction's passes are kept in a byte, and stop growing at this.
const max_passes = 255

pub type Passes = Int where 1 <= it <= max_passes

// The passes that count against a plate: its run of wrong ones in each direction.
pub data PlateCount { forward: u8 = 0, backward: u8 = 0 }

pub fn PlateCount.total(self) -> Int { Int(@forward) + @backward }

// Records one pass on which the plate wasn't hidden.
inline fn PlateCount.record(edit self, direction: Direction, is_wrong: Bool) {
  claim self == (old self).after(direction, is_wrong)

  match direction {
    :forward => @forward = if is_wrong { @forward.saturating_add(1) } else { 0 }
    :backward => @backward = if is_wrong { @backward.saturating_add(1) } else { 0 }
  }
}

// The positions, in order, of the plates that have this many passes against them, both ways
// together. A wrong pass counts until its plate next reads right going the same way. A pass doesn't
// count for a plate that was hidden, or wasn't in the window of any firm fix.
pub fn Tracker.faulty_plates(self, passes: Passes = 3) -> List<Int> {
  claim every position: Int {
    result.has(position)
      == (@wrong_passes().get(position) is some(count) and count.forward + count.backward >= passes)
  }

  claim every at in 1..result.size { result[at - 1] < result[at] }

  var positions = List<Int>()
  for position, count in @plate_counts {
    if count.total() >= passes { positions.push(position) }
  }

  positions
}

// A tracker's counts, as plain data that can outlive it. `plates` has, by position, just the plates
// that have passes against them. `register` says whose plates those are.
pub data Counts { register: Register, plates: Map<Int, PlateCount> }

// `off_track` holds the position of a plate that the track doesn't have.
pub type CountsRefusal = other_register | off_track(Int)

CountsRefusal is Shown {
  fn text(self) -> Text {
    match self {
      :other_register => "the counts come from a track with another register"
      :off_track(position) => "the counts name plate {position}, which is off the track"
    }
  }
}

// The passes that count against each plate, for `resume`. Marks that are still waiting to be judged
// aren't included.
pub fn Tracker.counts(self) -> Counts {
  claim result.register == @track.register
  claim every position: Int {
    result.plates.get(position)
      == if @wrong_passes().get(position) is some(count) and count.total() > 0 {
        some(count)
      } else {
        none
      }
  }

  claim never panics
  claim terminates

  var plates = Map<Int, PlateCount>()
  for position, count in @plate_counts {
    invariant every other: Int {
      plates.get(other)
        == if 0 <= other < position and @plate_counts[other].total() > 0 {
          some(@plate_counts[other])
        } else {
          none
        }
    }

    if count.total() > 0 { plates[position] = count }
  }

  Counts { register: @track.register, plates }
}

// Starts a tracker from another's counts, as that one would be after a restart. The track may have
// been lengthened since.
pub fn Tracker.resume(take track: Track, counts: Counts) -> Tracker fails CountsRefusal {
  claim if succeeds { identical(result.track, track) and result.marks.is_empty() }
  claim if succeeds {
    result.reckoned_place() is none and result.unjudged_marks() == 0
  }

  claim if succeeds {
    every position, count in result.wrong_passes() {
      count == (counts.plates.get(position) else PlateCount {})
    }
  }

  // Counts are refused just when they can't be this track's, and the reason is true.
  claim succeeds
    == (counts.register == track.register
      and every position, _ in counts.plates { 0 <= position < track.length() })
  claim (fails :other_register) == (counts.register != track.register)
  claim if fails :off_track(position) {
    counts.plates.has(position) and not (0 <= position < track.length())
  }

  claim never panics
  claim terminates

  if counts.register != track.register { fail :other_register }
  var plate_counts = List.filled(track.length(), PlateCount {})
  for position, count in counts.plates {
    invariant every at, restored in plate_counts {
      restored
        == if _rest.has(at) { PlateCount {} } else { counts.plates.get(at) else PlateCount {} }
    }

    if not (0 <= position < track.length()) { fail :off_track(position) }
    plate_counts[position] = count
  }

  Tracker { plate_counts, track }
}

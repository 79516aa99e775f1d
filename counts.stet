// A tracker's counts of wrong passes, as plain data that can outlive it.
import ./register { Register }
import ./streaks { PlateCount }

// `plates` has, by position, just the plates that have passes against them. `register` says whose
// plates those are.
pub data Counts { register: Register, plates: Map<Int, PlateCount> }

// `off_track` holds the position of a plate that the track doesn't have.
pub type CountsRefusal = other_register | off_track(Int)

CountsRefusal is Shown {
  fn text(self) -> Text {
    match self {
      :other_register => "the counts come from a track with another register"
      :off_track(position) => "the counts name plate {position}, which is off the track"
    }
  }
}

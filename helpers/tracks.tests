// The tracks that the tests share.
import ../plain
import ../register { Register }
import ../row { Window }
import ../track { Plan, Track }

// A window of one mark is its own reverse, so no track has one.
pub type UsefulWindow = Int where 2 <= it <= 64

// A track of about this length, or the longest that the window allows.
pub fn some_track(window: Window, length: Int) -> Track {
  Track.lay_out(Plan { length, protection: 0, window }) catch reason {
    :too_long(longest) = reason else fail reason
    Track.lay_out(Plan { length: longest, protection: 0, window })
  }
}

// Its distance is 11.
pub fn long_track() -> Track { Track.lay_out(Plan { length: 10_000, protection: 5 }) }

// A branch from the same register as `long_track`, as a plan gets by default.
pub fn default_branch() -> Track { Track.lay_out(Plan { length: 3_000, protection: 3 }) }

pub const own_register = Register { taps: 0xa5c5_3f3c, seed: 12_345 }

pub fn views_of(track: Track) -> List<plain.View> {
  plain.views(plain.plates(track.register, track.length()), track.window())
}

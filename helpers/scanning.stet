// Times the plain way to find a window, which the scripts in test/ hold the package's search to.
import railmarks { Track }

pub data NotFoundOnce {}

// The time to find one window by a look at every place, in one direction and with no errors.
pub fn time_scanning(track: Track, first: Int) -> Duration {
  var wanted: u64 = 0, bits: u64 = 0, found = 0
  for k in 0..64 {
    wanted = wanted * 2 + u64(Int(track.plate(first + k) is :long))
  }

  start = Clock.monotonic()
  for position in 0..track.length() {
    bits = (bits <<% 1) | u64(Int(track.plate(position) is :long))
    found += Int(bits == wanted)
  }

  if found != 1 { fail NotFoundOnce {} }
  Clock.monotonic() - start
}

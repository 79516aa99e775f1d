// Claims about lengthening a line more than once.
part of proved

// Two lengthenings give the same track as one by their sum, or are refused just when it is. That
// track is like any other, so the same goes for more steps.
pub fn steps_add_up(track: Track, first: Int, second: Int) -> ProofOnly<Bool> {
  require first >= 0, 0 <= second <= Int.max_value() - first
  claim result

  in_steps: Track? = track.lengthen(first).lengthen(second) catch _ { none }
  at_once: Track? = track.lengthen(first + second) catch _ { none }
  prove (in_steps is none) == (at_once is none)

  proof_only(identical(in_steps, at_once))
}

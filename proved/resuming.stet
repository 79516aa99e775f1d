// Claims about taking a tracker's counts, and starting another from them.
part of proved

// Taking a tracker's counts and starting from them gives the very tracker that a restart would.
pub fn resuming_is_restarting(take tracker: Tracker) -> ProofOnly<Bool> {
  claim succeeds and result

  resumed = Tracker.resume(tracker.track, tracker.counts())
  tracker.restart()
  proof_only(identical(resumed, tracker))
}

// On a lengthened line, the old plates keep their counts and the new ones have none.
pub fn counts_outlast_lengthening(tracker: Tracker, extra: Int) -> ProofOnly<Bool> {
  require extra >= 0
  claim succeeds and result

  longer = tracker.track.lengthen(extra) catch _ { return proof_only(true) }
  resumed = Tracker.resume(longer, tracker.counts())
  spec are_kept = every position, count in resumed.wrong_passes() {
    count == (tracker.wrong_passes().get(position) else PlateCount {})
  }

  proof_only(are_kept)
}

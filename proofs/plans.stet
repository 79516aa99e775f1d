// Why a refusal's reason is true.
part of track

proof fn shorter_is_met(plan: Plan, shorter: Int, longer: Int) {
  claim every register: Register {
    if shorter <= longer and plan.is_met_by(register, longer) { plan.is_met_by(register, shorter) }
  }
}

// A window can't differ from its own reverse in more plates than it has.
proof fn window_is_not_enough(plan: Plan) {
  require 2 * plan.protection >= plan.window
  claim every register: Register { not plan.is_met_by(register, plan.window) } by {
    plates = Layout { register, length: plan.window, window: plan.window }
    outward = Place { position: plan.window - 1, direction: :forward }
    homeward = Place { position: 0, direction: :backward }
    prove plates.has_pair(outward, homeward)
      and plates.differences(outward, homeward) <= plan.window
  }
}

// The plan for a longer line allows the plates that are already laid.
proof fn laid_part_is_allowed(track: Track, plan: Plan) {
  require plan.register == track.register, plan.window == track.window()
  require plan.protection == track.protection
  claim every length: Int { plan.allows(length) == track.is_protected_at(length) }
  claim every length: Int {
    if length <= track.length() { plan.allows(length) }
  } by {
    if length <= track.length() {
      plates = track.layout()
      less_stays_apart(plates, plates.with_length(length), track.distance - 1, 2 * plan.protection)
    }
  }
}

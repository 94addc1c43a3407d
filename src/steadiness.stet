// Proofs that no device flaps. Each function here puts a rack through any number of decisions, and
// returns whether it behaved. The program itself never calls them.
import ./rack { Rack, Watts }

// Which ways the limits have been seen to move.
type Moves { has_fallen: Bool = false, has_risen: Bool = false }

// This looks at the limits themselves, and not at what the decision says that it did.
fn Moves.note(edit self, before: Rack, after: Rack) {
  require before.devices.size == after.devices.size

  // No move goes unnoticed, or the proofs below would say nothing.
  claim if old @has_fallen { @has_fallen }
  claim if old @has_risen { @has_risen }
  claim every at in 0..before.devices.size {
    (@has_fallen or after.devices[at].limit >= before.devices[at].limit)
      and (@has_risen or after.devices[at].limit <= before.devices[at].limit)
  }

  for at in 0..before.devices.size {
    if after.devices[at].limit < before.devices[at].limit { @has_fallen = true }
    if after.devices[at].limit > before.devices[at].limit { @has_risen = true }
  }
}

// While the same reading keeps coming, limits only fall or only rise.
pub fn never_flaps_on_steady_reading(take rack: Rack, draws: [Watts], rounds: Size) -> Bool {
  require draws.size == rack.devices.size
  claim result

  var moves = Moves {}
  for _ in 0..rounds {
    invariant if moves.has_fallen { draws.sum() > rack.policy.cap }
    invariant if moves.has_risen { draws.sum() <= rack.policy.cap }

    before = copy rack
    _ = rack.arbitrate(draws)
    moves.note(before, rack)
  }

  not (moves.has_fallen and moves.has_risen)
}

// Each device draws what it wants, up to its limit.
fn draws_under(rack: Rack, demands: [Watts]) -> List<Watts> {
  require demands.size == rack.devices.size
  claim result.size == demands.size
  claim every at in 0..demands.size { result[at] == min(demands[at], rack.devices[at].limit) }

  List.filled_by(demands.size, at => min(demands[at], rack.devices[at].limit))
}

// A real reading follows the limits, so a release raises the next one. Even so, while the devices
// keep wanting the same, limits only fall or only rise, and no release goes over the cap.
pub fn never_flaps_on_steady_load(take rack: Rack, demands: [Watts], rounds: Size) -> Bool {
  require demands.size == rack.devices.size
  claim result

  var moves = Moves {}, draws = draws_under(rack, demands)
  for _ in 0..rounds {
    invariant every at in 0..demands.size { draws[at] == min(demands[at], rack.devices[at].limit) }
    invariant if moves.has_fallen { rack.policy.cap - draws.sum() < rack.policy.step }
    invariant if moves.has_risen { draws.sum() <= rack.policy.cap }

    before = copy rack
    decision = rack.arbitrate(draws)
    moves.note(before, rack)
    next = draws_under(rack, demands)
    prove if decision is :throttle(at) | :release(at) { next == draws.with_item_at(at, next[at]) }
    draws = next
    if moves.has_risen and draws.sum(draw => Int(draw)) > rack.policy.cap { return false }
  }

  not (moves.has_fallen and moves.has_risen)
}

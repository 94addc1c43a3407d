// Proofs that no device flaps. Each function here puts a rack through any number of decisions, and
// returns whether it behaved. The program itself never calls them.
import ./app { App, arbitrated }
import ./rack { Rack, Watts }

// Which ways the limits have been seen to move.
type Moves { has_fallen: Bool = false, has_risen: Bool = false }

// This looks at the limits themselves, and not at what the decision says that it did.
fn Moves.note(edit self, before: Rack, after: Rack) {
  require before.devices.size == after.devices.size

  // No move goes unnoticed, or the proofs below would say nothing.
  claim if old @has_fallen { @has_fallen }
  claim if old @has_risen { @has_risen }
  claim every at in 0..before.devices.size {
    (@has_fallen or after.devices[at].limit >= before.devices[at].limit)
      and (@has_risen or after.devices[at].limit <= before.devices[at].limit)
  }

  for at in 0..before.devices.size {
    if after.devices[at].limit < before.devices[at].limit { @has_fallen = true }
    if after.devices[at].limit > before.devices[at].limit { @has_risen = true }
  }
}

// While the same reading keeps coming, limits only fall or only rise.
pub fn never_flaps_on_steady_reading(take rack: Rack, draws: [Watts], rounds: Size) -> Bool {
  require draws.size == rack.devices.size
  claim result

  var moves = Moves {}
  for _ in 0..rounds {
    invariant if moves.has_fallen { draws.sum() > rack.policy.cap }
    invariant if moves.has_risen { draws.sum() <= rack.policy.cap }

    before = copy rack
    _ = rack.arbitrate(draws)
    moves.note(before, rack)
  }

  not (moves.has_fallen and moves.has_risen)
}

// Each device draws what it wants, up to its limit.
fn draws_under(rack: Rack, demands: [Watts]) -> List<Watts> {
  require demands.size == rack.devices.size
  claim result.size == demands.size
  claim every at in 0..demands.size { result[at] == min(demands[at], rack.devices[at].limit) }

  List.filled_by(demands.size, at => min(demands[at], rack.devices[at].limit))
}

// A real reading follows the limits, so a release raises the next one. Even so, while the devices
// keep wanting the same, limits only fall or only rise, and no release goes over the cap.
pub fn never_flaps_on_steady_load(take rack: Rack, demands: [Watts], rounds: Size) -> Bool {
  require demands.size == rack.devices.size
  claim result

  var moves = Moves {}, draws = draws_under(rack, demands)
  for _ in 0..rounds {
    invariant every at in 0..demands.size { draws[at] == min(demands[at], rack.devices[at].limit) }
    invariant if moves.has_fallen { rack.policy.cap - draws.sum() < rack.policy.step }
    invariant if moves.has_risen { draws.sum() <= rack.policy.cap }

    before = copy rack
    decision = rack.arbitrate(draws)
    moves.note(before, rack)
    next = draws_under(rack, demands)
    prove if decision is :throttle(at) | :release(at) { next == draws.with_item_at(at, next[at]) }
    draws = next
    if moves.has_risen and draws.sum(draw => Int(draw)) > rack.policy.cap { return false }
  }

  not (moves.has_fallen and moves.has_risen)
}

// How a device that's in a steady state appears in each live reading.
pub type Habit =
  // It reports the same draw, whatever its limit.
  | fixed(Watts)
  // It reports what it wants, up to its limit.
  | wants(Watts)
  // It's left out.
  | silent

fn Habit.report(self, limit: Watts) -> Watts? {
  match self {
    :fixed(draw) => draw
    :wants(demand) => min(demand, limit)
    :silent => none
  }
}

fn reports_under(rack: Rack, habits: [Habit]) -> List<Watts?> {
  require habits.size == rack.devices.size
  claim result.size == habits.size
  claim every at in 0..habits.size { result[at] == habits[at].report(rack.devices[at].limit) }

  List.filled_by(habits.size, at => habits[at].report(rack.devices[at].limit))
}

// What a live reading would be counted as, under these limits.
fn counted_under(rack: Rack, habits: [Habit]) -> List<Watts> {
  require habits.size == rack.devices.size
  claim result.size == habits.size
  claim every at in 0..habits.size { result[at] == habits[at].counted(rack.devices[at].limit) }

  List.filled_by(habits.size, at => habits[at].counted(rack.devices[at].limit))
}

fn Habit.counted(self, limit: Watts) -> Watts { @report(limit) else limit }

// The same goes for live readings, with any mix of habits. That includes one file that comes again
// and again with some devices left out, whose draws then follow their limits while the rest don't.
pub fn never_flaps_on_steady_reports(take app: App, habits: [Habit], rounds: Size) -> Bool {
  require habits.size == app.rack.devices.size
  claim result

  var moves = Moves {}, draws = counted_under(app.rack, habits)
  for _ in 0..rounds {
    invariant habits.size == app.rack.devices.size and draws.size == habits.size
    invariant every at in 0..habits.size {
      draws[at] == habits[at].counted(app.rack.devices[at].limit)
    }

    invariant if moves.has_fallen { app.rack.policy.cap - draws.sum() < app.rack.policy.step }
    invariant if moves.has_risen { draws.sum() <= app.rack.policy.cap }

    before = copy app.rack
    app.take_reports(reports_under(before, habits))
    prove app.rack.devices.map(device => device.draw) == draws
    spec made = app.decision else :hold
    prove (app.rack, made) == arbitrated(before, draws)
    prove app.rack.policy == before.policy
    moves.note(before, app.rack)
    next = counted_under(app.rack, habits)
    prove if made is :throttle(at) | :release(at) { next == draws.with_item_at(at, next[at]) }
    prove if made is :hold | :exhausted { next == draws }
    prove if made is :throttle(at) { draws[at] - before.policy.step <= next[at] <= draws[at] }
    prove if made is :release(at) { draws[at] <= next[at] <= draws[at] + before.policy.step }
    prove if made is :throttle(_) {
      draws.sum() - before.policy.step <= next.sum() <= draws.sum()
        and draws.sum() > before.policy.cap
    }

    prove if made is :release(_) {
      draws.sum() <= next.sum() <= draws.sum() + before.policy.step
        and before.policy.cap - draws.sum() > before.policy.margin
    }

    draws = next
    if moves.has_risen and draws.sum(draw => Int(draw)) > app.rack.policy.cap { return false }
  }

  not (moves.has_fallen and moves.has_risen)
}

// Proofs that no device flaps, and that the rack gets under its cap. Each public function puts a
// steady rack through decisions, and its claims say how that turns out. The program never calls
// them, but `App.take_reading` claims to make the same decisions.
part rebalancing_proofs

import ./rack { Decision, Rack, Watts, can_give_up_below, step_of, total_within_limits, waits }
import ./reading { Reading, Unlisted, watts_of }

// Which ways the limits have been seen to move.
type Moves { has_fallen: Bool = false, has_risen: Bool = false }

// This looks at the limits themselves, and not at what the decision says that it did.
fn Moves.note(edit self, before: Rack, after: Rack) {
  require before.devices.size == after.devices.size

  // No move goes unnoticed, or the proofs below would say nothing.
  claim if old @has_fallen { @has_fallen }
  claim if old @has_risen { @has_risen }
  claim every at in 0..before.devices.size {
    (@has_fallen or after.devices[at].limit >= before.devices[at].limit)
      and (@has_risen or after.devices[at].limit <= before.devices[at].limit)
  }

  for at in 0..before.devices.size {
    if after.devices[at].limit < before.devices[at].limit { @has_fallen = true }
    if after.devices[at].limit > before.devices[at].limit { @has_risen = true }
  }
}

// How a device that's in a steady state appears in each reading.
pub type Habit =
  // It reports the same draw, whatever its limit.
  | fixed(Watts)
  // It reports what it wants, up to its limit.
  | wants(Watts)
  // It's left out.
  | silent

fn Habit.report(self, limit: Watts) -> Watts? {
  match self {
    :fixed(draw) => draw
    :wants(demand) => min(demand, limit)
    :silent => none
  }
}

// What each reading has besides the devices' good lines.
pub data OtherLines {
  unlisted: List<Unlisted> = [],
  first_skipped: Int? = none,
  first_stray: Int? = none,
}

fn reading_under(rack: Rack, habits: [Habit], others: OtherLines) -> Reading {
  require habits.size == rack.devices.size

  Reading {
    reports: reports_under(rack, habits),
    unlisted: others.unlisted,
    first_skipped: others.first_skipped,
    first_stray: others.first_stray,
  }
}

fn reports_under(rack: Rack, habits: [Habit]) -> List<Watts?> {
  require habits.size == rack.devices.size
  claim result.size == habits.size
  claim every at in 0..habits.size { result[at] == habits[at].report(rack.devices[at].limit) }

  List.filled_by(habits.size, at => habits[at].report(rack.devices[at].limit))
}

// What a reading would be counted as, under these limits.
fn counted_under(rack: Rack, habits: [Habit]) -> List<Watts> {
  require habits.size == rack.devices.size
  claim result.size == habits.size
  claim every at in 0..habits.size { result[at] == habits[at].counted(rack.devices[at].limit) }

  List.filled_by(habits.size, at => habits[at].counted(rack.devices[at].limit))
}

fn Habit.counted(self, limit: Watts) -> Watts { @report(limit) else limit }

// What it would be counted as if every device were at its minimum.
fn counted_at_minimums(rack: Rack, habits: [Habit]) -> List<Watts> {
  require habits.size == rack.devices.size
  claim result.size == habits.size
  claim every at in 0..habits.size { result[at] == habits[at].counted(rack.devices[at].minimum) }

  List.filled_by(habits.size, at => habits[at].counted(rack.devices[at].minimum))
}

// For each device, how many of its steps it would take to reach its minimum.
spec fn steps_left(rack: Rack) -> [Int] {
  rack.devices.map(device => (device.limit - device.minimum).ceil_div(step_of(device, rack.policy)))
}

proof fn one_step_fewer(watts: Int, step: Int) {
  require watts >= 1, step >= 1
  claim max(watts - step, 0).ceil_div(step) == watts.ceil_div(step) - 1
}

// The step of the device that a decision moves, or 0 if it moves none.
spec fn step_taken(rack: Rack, decision: Decision) -> Int {
  match decision {
    :throttle(at) | :make_room(at, _) | :release(at) => step_of(rack.devices[at], rack.policy)
    :hold | :stall(_) | :exhausted => 0
  }
}

// What the servers that aren't in the rack leave of its cap. It may be negative.
spec fn OtherLines.leaves(self, rack: Rack) -> Int { rack.policy.cap - watts_of(@unlisted) }

// Makes one decision. The two proofs below are built on what that does.
fn decide_steadily(edit rack: Rack, habits: [Habit], others: OtherLines) -> Decision {
  require habits.size == rack.devices.size

  spec start = old rack
  spec cap = others.leaves(start)
  spec least = counted_at_minimums(start, habits)
  spec spare = cap - counted_under(start, habits).sum()
  claim rack.policy == start.policy and rack.devices.size == habits.size
  claim counted_at_minimums(rack, habits) == least

  // Limits fall only over the cap or to rebalance, and rise only past the margin.
  claim every at in 0..habits.size {
    (spare < 0 or start.policy.rebalances or rack.devices[at].limit >= start.devices[at].limit)
      and (spare > start.policy.margin or rack.devices[at].limit <= start.devices[at].limit)
  }

  // The headroom of the next reading is within the moved device's step of this one's.
  claim step_taken(start, result) <= start.policy.margin
  claim if spare < 0 {
    spare <= cap - counted_under(rack, habits).sum() <= spare + step_taken(start, result)
  } else {
    0
      <= cap - counted_under(rack, habits).sum()
      <= spare + if start.policy.rebalances { step_taken(start, result) } else { 0 }
  }

  // Over the cap, a step is used up, unless it would do no good.
  claim if spare < 0 and counted_under(start, habits) != least {
    steps_left(rack).sum() == steps_left(start).sum() - 1
  }

  spec draws = counted_under(start, habits)
  made = rack.arbitrate(reading_under(rack, habits, others))

  prove start.counted(reports_under(start, habits)) == draws
  spec next = counted_under(rack, habits)
  prove if made is :throttle(at) | :make_room(at, _) | :release(at) {
    next == draws.with_item_at(at, next[at])
  }

  spec step = step_taken(start, made)
  prove if made.moves_nothing() { next == draws }
  prove if made is :throttle(at) | :make_room(at, _) { draws[at] - step <= next[at] <= draws[at] }
  prove if made is :release(at) { draws[at] <= next[at] <= draws[at] + step }

  if made is :throttle(at) {
    spec device = start.devices[at]
    proof one_step_fewer(device.limit - device.minimum, step_of(device, start.policy))
    prove steps_left(rack) == steps_left(start).with_item_at(at, steps_left(start)[at] - 1)
  }

  made
}

// The limits only fall or only rise, and no release goes over the cap. A reading that stays the
// same is the case where every habit is `fixed`, and a load that does is the one where each is
// `wants`. This is for a rack that doesn't rebalance, since one that does moves power between
// devices.
pub fn never_flaps(take rack: Rack, habits: [Habit], others: OtherLines, rounds: Size) -> Bool {
  require habits.size == rack.devices.size, not rack.policy.rebalances
  claim result

  policy = copy rack.policy
  cap = policy.cap - others.unlisted.sum(server => Int(server.watts))
  var moves = Moves {}
  for _ in 0..rounds {
    invariant if moves.has_fallen { cap - counted_under(rack, habits).sum() < policy.margin }

    invariant if moves.has_risen { counted_under(rack, habits).sum() <= cap }

    before = copy rack
    spec spare = cap - counted_under(before, habits).sum()
    spec seen = moves
    _ = decide_steadily(edit rack, habits, others)
    moves.note(before, rack)
    prove if moves.has_fallen { seen.has_fallen or spare < 0 }
    prove if moves.has_risen { seen.has_risen or spare > policy.margin }
    if moves.has_risen and counted_under(rack, habits).sum(draw => Int(draw)) > cap { return false }
  }

  not (moves.has_fallen and moves.has_risen)
}

// A steady rack gets under its cap and stays there, or else draws no more than it would with every
// device at its minimum. That takes one decision for each step that its devices have left, at most.
pub fn gets_under_cap(
  take rack: Rack,
  habits: [Habit],
  others: OtherLines,
  rounds: Size,
) -> ProofOnly<Bool> {
  require habits.size == rack.devices.size
  claim if rounds >= steps_left(old rack).sum() { result }

  spec start = rack
  spec least = counted_at_minimums(start, habits)
  spec goal = max(others.leaves(start), least.sum())
  for round in 0..rounds {
    invariant counted_under(rack, habits).sum() <= goal
      or steps_left(rack).sum() <= steps_left(start).sum() - round

    _ = decide_steadily(edit rack, habits, others)
  }

  // So if no steps are left in all, every device is at its minimum.
  prove every steps in steps_left(rack) { steps >= 0 }
  proof_only(counted_under(rack, habits).sum() <= goal)
}

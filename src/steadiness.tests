import ./rack { Device, Policy, TotalWatts }
import ./samples { servers_drawing }

type Small = Int where 0 <= it <= 40

// Here and for a rack, a step is one watt more than the number that's drawn.
data Load { minimum: Small, range: Small, step: Small?, demand: Small, later_demand: Small }

fn devices_for(loads: [Load]) -> List<Device> {
  loads.map(load => {
    step = load.step.map(step => Watts(step + 1))
    Device.new("device", load.minimum, load.minimum + load.range, step)
      else panic("the range is valid")
  })
}

// This is the least margin that's allowed.
fn largest_step(loads: [Load], step: Small) -> Int {
  max(step, loads.filter_map(load => load.step).max() else 0) + 1
}

// Each device draws what it wants, up to its limit.
fn draws_under(rack: Rack, demands: [Watts]) -> List<Watts> {
  List.filled_by(demands.size, at => min(demands[at], rack.devices[at].limit))
}

// Decides until there's nothing more to do, and returns the last decision. Each decision before
// that moves a limit by a watt at least, and always the same way.
fn settle(edit rack: Rack, demands: [Watts], unlisted_watts: TotalWatts = 0) -> Decision {
  unlisted = servers_drawing(unlisted_watts)
  for _ in 0..=rack.devices.sum(device => device.maximum - device.minimum) {
    decision = rack.arbitrate(Reading { ..Reading.of_draws(draws_under(rack, demands)), unlisted })
    if decision.moves_nothing() { return decision }
  }

  panic("it never settled")
}

test "a steady load ends up under the cap, unless the minimums don't allow it" (
  loads: List<Load>,
  cap: u8,
  step: Small,
  extra_margin: Small,
  unlisted: Small,
) {
  margin = largest_step(loads, step) + extra_margin
  var rack = Rack.new(Policy.new(cap, step + 1, margin), devices_for(loads))
  first: List<Watts> = loads.map(load => load.demand)
  later: List<Watts> = loads.map(load => load.later_demand)
  for demands in [first, later] {
    others = OtherLines { unlisted: servers_drawing(unlisted) }
    expect never_flaps(rack, demands.map(demand => Habit.wants(demand)), others, 10)
    expect never_flaps(rack, demands.map(demand => Habit.fixed(demand)), others, 10)

    least = List.filled_by(loads.size, at => min(demands[at], loads[at].minimum)).sum() + unlisted
    expect settle(edit rack, demands, unlisted) == if least <= cap { :hold } else { :exhausted }
    expect rack.total() <= max(Int(cap), least)
    expect rack.headroom() <= rack.policy.margin
      or rack.devices.all(device => device.limit == device.maximum)
  }
}

type Lag = Int where 0 <= it <= 4

test "late readings don't cause flapping, if the margin has a step more for each decision of lag" (
  loads: List<Load>,
  cap: u8,
  step: Small,
  lag: Lag,
) {
  margin = largest_step(loads, step) * (lag + 1)
  var rack = Rack.new(Policy.new(cap, step + 1, margin), devices_for(loads))
  first: List<Watts> = loads.map(load => load.demand)
  later: List<Watts> = loads.map(load => load.later_demand)
  _ = settle(edit rack, first)

  var moves = Moves {}, on_the_way = List.filled(lag, draws_under(rack, later))
  for _ in 0..60 {
    on_the_way.push(draws_under(rack, later))
    before = copy rack
    _ = rack.arbitrate(Reading.of_draws(on_the_way.remove(0)))
    moves.note(before, rack)
  }

  expect not (moves.has_fallen and moves.has_risen)
}

test "reordering a steady rack doesn't make it flap, or keep it over its cap" (
  loads: List<Load>,
  cap: u8,
  step: Small,
  swaps: List<u8>,
) {
  var rack = Rack.new(Policy.new(cap, step + 1, largest_step(loads, step)), devices_for(loads))
  _ = settle(edit rack, loads.map(load => load.demand))
  var demands: List<Watts> = loads.map(load => load.later_demand), moves = Moves {}
  for swap in swaps {
    if loads.size >= 2 {
      upper = swap % (loads.size - 1)
      rack.swap_with_next(upper)
      demands.swap(upper, upper + 1)
    }

    before = copy rack
    _ = rack.arbitrate(Reading.of_draws(draws_under(rack, demands)))
    moves.note(before, rack)
  }

  before = copy rack
  _ = settle(edit rack, demands)
  moves.note(before, rack)
  expect not (moves.has_fallen and moves.has_risen)
  expect rack.total() <= max(Int(cap), loads.sum(load => min(load.later_demand, load.minimum)))
}

// A device of a rack that rebalances. It starts `taken` watts below its maximum, if it can.
data Start { load: Load, taken: Small, is_left_out: Bool }

fn rebalancing_rack(starts: [Start], policy: Policy) -> Rack {
  var rack = Rack.new(policy, devices_for(starts.map(start => start.load)))
  rack.resume(starts.map(start => {
    some(Watts(max(start.load.minimum + start.load.range - start.taken, 0)))
  }))

  rack
}

test "when rebalancing, each limit moves one way, and none is left waiting above one with power" (
  starts: List<Start>,
  spare: Small,
  step: Small,
  lag: Lag,
) {
  // Most racks that are drawn at random are far from their cap, where no room is made.
  habits: List<Habit> = starts.map(start => {
    if start.is_left_out { :silent } else { :wants(start.load.demand + start.load.later_demand) }
  })

  margin = largest_step(starts.map(start => start.load), step) * (lag + 1)
  cap = max(
    counted_under(rebalancing_rack(starts, Policy.new(0, 1, margin)), habits).sum() + spare - 10,
    0,
  )
  policy = Policy.new(cap, step + 1, margin, rebalances: true)
  var rack = rebalancing_rack(starts, policy)
  expect never_flaps_when_rebalancing(rack, habits, OtherLines {}, 10)

  // Late readings are allowed for by a step of margin each, as without rebalancing.
  var seen = rack.devices.map(device => [Int(device.limit)].sorted())
  var on_the_way = List.filled(lag, reading_under(rack, habits, OtherLines {})), holds = 0
  while holds <= lag {
    on_the_way.push(reading_under(rack, habits, OtherLines {}))
    decision = rack.arbitrate(on_the_way.remove(0))
    holds = if decision.moves_nothing() { holds + 1 } else { 0 }
    for at, device in rack.devices {
      if seen[at].last() != device.limit { seen[at].push(device.limit) }
      expect seen[at].is_sorted() or seen[at].reversed().is_sorted()
    }
  }

  for at, device in rack.devices {
    if not starts[at].is_left_out
        and device.is_throttled()
        and device.draw * 100 >= device.limit * 95 {
      expect rack.devices[at + 1..].all(lower => lower.draw <= lower.minimum)
    }
  }
}

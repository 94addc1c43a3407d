import ./rack { Decision, Device, Policy }

type Small = Int where 0 <= it <= 40
data Load { minimum: Small, range: Small, demand: Small, later_demand: Small }

fn devices_for(loads: [Load]) -> List<Device> {
  loads.map(load => {
    Device.new("device", load.minimum, load.minimum + load.range) else panic("the range is valid")
  })
}

// Decides until there's nothing more to do, and returns the last decision. Each decision before
// that moves a limit by a watt at least, and always the same way.
fn settle(edit rack: Rack, demands: [Watts], unlisted: TotalWatts = 0) -> Decision {
  for _ in 0..=rack.devices.sum(device => device.maximum - device.minimum) {
    decision = rack.arbitrate(all_reported(draws_under(rack, demands)), unlisted)
    if decision is :hold | :exhausted { return decision }
  }

  panic("it never settled")
}

test "a steady load ends up under the cap, unless the minimums don't allow it" (
  loads: List<Load>,
  cap: u8,
  step: Small,
  extra_margin: Small,
  unlisted: Small,
) {
  var rack = Rack.new(Policy.new(cap, step + 1, step + 1 + extra_margin), devices_for(loads))
  first: List<Watts> = loads.map(load => load.demand)
  later: List<Watts> = loads.map(load => load.later_demand)
  for demands in [first, later] {
    expect never_flaps_on_steady_load(rack, demands, unlisted, 10)
    expect never_flaps_on_steady_reading(rack, demands, unlisted, 10)

    least = List.filled_by(loads.size, at => min(demands[at], loads[at].minimum)).sum() + unlisted
    expect settle(edit rack, demands, unlisted) == if least <= cap { :hold } else { :exhausted }
    expect rack.total() <= max(Int(cap), least)
    expect rack.headroom() <= rack.policy.margin
      or rack.devices.all(device => device.limit == device.maximum)
  }
}

type Lag = Int where 0 <= it <= 4

test "late readings don't cause flapping, if the margin has a step more for each decision of lag" (
  loads: List<Load>,
  cap: u8,
  step: Small,
  lag: Lag,
) {
  var rack = Rack.new(Policy.new(cap, step + 1, (step + 1) * (lag + 1)), devices_for(loads))
  first: List<Watts> = loads.map(load => load.demand)
  later: List<Watts> = loads.map(load => load.later_demand)
  _ = settle(edit rack, first)

  var moves = Moves {}, on_the_way = List.filled(lag, draws_under(rack, later))
  for _ in 0..60 {
    on_the_way.push(draws_under(rack, later))
    before = copy rack
    _ = rack.arbitrate(all_reported(on_the_way.remove(0)))
    moves.note(before, rack)
  }

  expect not (moves.has_fallen and moves.has_risen)
}

test "reordering a steady rack doesn't make it flap, or keep it over its cap" (
  loads: List<Load>,
  cap: u8,
  step: Small,
  swaps: List<u8>,
) {
  var rack = Rack.new(Policy.new(cap, step + 1, step + 1), devices_for(loads))
  _ = settle(edit rack, loads.map(load => load.demand))
  var demands: List<Watts> = loads.map(load => load.later_demand), moves = Moves {}
  for swap in swaps {
    if loads.size >= 2 {
      upper = swap % (loads.size - 1)
      rack.swap_with_next(upper)
      demands.swap(upper, upper + 1)
    }

    before = copy rack
    _ = rack.arbitrate(all_reported(draws_under(rack, demands)))
    moves.note(before, rack)
  }

  before = copy rack
  _ = settle(edit rack, demands)
  moves.note(before, rack)
  expect not (moves.has_fallen and moves.has_risen)
  expect rack.total() <= max(Int(cap), loads.sum(load => min(load.later_demand, load.minimum)))
}

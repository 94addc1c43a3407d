// Racks and readings for the tests of every module.
import ./rack { Device, Policy, Rack, TotalWatts, Watts }
import ./reading { Reading, Unlisted }

// Returns a rack with steps of 50 W and a margin of 100 W, whose devices go from 100 W to 400 W.
pub fn rack_of(names: [Str], cap: Watts = 1000, rebalances: Bool = false) -> Rack {
  rack_with_steps(names.map(name => (name, none)), cap, rebalances)
}

// Returns a rack like that, whose devices may have steps of their own.
pub fn rack_with_steps(
  steps: [(Str, Watts?)],
  cap: Watts = 1000,
  rebalances: Bool = false,
) -> Rack {
  policy = Policy.new(cap, 50, 100, rebalances) catch _ { panic("the policy is valid") }
  Rack.new(policy, steps.map(((name, step)) => {
    Device.new(name, 100, 400, step) else panic("the range is valid")
  }))
}

pub fn reading_of(reports: [Watts?], unlisted_watts: TotalWatts = 0) -> Reading {
  Reading { reports: copy reports, unlisted: servers_drawing(unlisted_watts) }
}

// Returns as few servers as it takes to draw this much.
pub fn servers_drawing(total: TotalWatts) -> List<Unlisted> {
  most = 1_000_000_000
  List.filled_by(total.ceil_div(most), at => {
    Unlisted { name: "other{at}", watts: min(total - at * most, most) }
  })
}

pub fn limits(rack: Rack) -> List<Int> { rack.devices.map(device => Int(device.limit)) }
pub fn names(rack: Rack) -> List<Text> { rack.devices.map(device => device.name) }

// What the operator is looking at, and what they can do to it. This module knows nothing about the
// screen.
import ./rack { Decision, Rack, Watts }

pub const changes_kept = 3

// A limit that the arbiter has moved.
pub data Change { name: Text, from: Watts, to: Watts }

pub type App {
  pub readonly rack: Rack,
  // The position of the selected device.
  pub readonly selected: Size = 0,
  // This is none until there's a reading.
  pub readonly decision: Decision? = none,
  // The latest changes, with the newest first.
  pub readonly changes: List<Change> = [],
}
  claim @selected < @rack.devices.size

pub fn App.new(take rack: Rack) -> App {
  require not rack.devices.is_empty()

  App { rack }
}

pub fn App.take_reading(edit self, draws: [Watts]) {
  require draws.size == @rack.devices.size

  limits = @rack.devices.map(device => device.limit)
  decision = @rack.arbitrate(draws)
  @decision = decision
  if decision is :throttle(at) | :release(at) {
    device = @rack.devices[at]
    @changes.insert(0, Change { name: device.name, from: limits[at], to: device.limit })
    @changes.truncate(changes_kept)
  }
}

pub fn App.select(edit self, position: Size) {
  require position < @rack.devices.size

  @selected = position
}

// What the operator is looking at, and what they can do to it. This module knows nothing about the
// screen.
import ./rack { Decision, Rack, Watts }

pub const changes_kept = 3

// A limit that the arbiter has moved.
pub data Change { name: Text, from: Watts, to: Watts }

pub type App {
  pub readonly rack: Rack,
  // The position of the selected device.
  pub readonly selected: Size = 0,
  // This is none until there's a reading.
  pub readonly decision: Decision? = none,
  // The latest changes, with the newest first.
  pub readonly changes: List<Change> = [],
}
  claim @selected < @rack.devices.size

pub fn App.new(take rack: Rack) -> App {
  require not rack.devices.is_empty()

  App { rack }
}

pub fn App.take_reading(edit self, draws: [Watts]) {
  require draws.size == @rack.devices.size

  limits = @rack.devices.map(device => device.limit)
  decision = @rack.arbitrate(draws)
  @decision = decision
  if decision is :throttle(at) | :release(at) {
    device = @rack.devices[at]
    @changes.insert(0, Change { name: device.name, from: limits[at], to: device.limit })
    @changes.truncate(changes_kept)
  }
}

pub fn App.select(edit self, position: Size) {
  require position < @rack.devices.size

  @selected = position
}

pub type Direction = up | down

// Moves the selected device one place in the order of priority, unless it's at that end already.
pub fn App.move_selected(edit self, direction: Direction) {
  // The selection follows the device, so pressing the key again moves the same one.
  claim @rack.devices[@selected] == (old @rack).devices[old @selected]
  claim @selected == match direction {
    :up => max(old @selected - 1, 0)
    :down => min(old @selected + 1, @rack.devices.size - 1)
  }

  // It trades places with its neighbor, and no limit changes.
  claim @rack.policy == (old @rack).policy and @rack.devices.size == (old @rack).devices.size
  claim @rack.devices[old @selected] == (old @rack).devices[@selected]
  claim every at in 0..@rack.devices.size {
    if at != @selected and at != old @selected { @rack.devices[at] == (old @rack).devices[at] }
  }

  match direction {
    :up => if @selected > 0 {
      @rack.swap_with_next(@selected - 1)
      @selected -= 1
    }
    :down => if @selected + 1 < @rack.devices.size {
      @rack.swap_with_next(@selected)
      @selected += 1
    }
  }
}

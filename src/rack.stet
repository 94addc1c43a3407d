// The rack, and the decisions that keep it under its cap. This module knows nothing about screens,
// files or time.

// The upper end is far beyond any rack. It's only there so that sums can't overflow.
pub type Watts = Int where 0 <= it <= 1_000_000_000, "has to be from 0 to 1,000,000,000 watts"

// What any number of servers draw between them.
pub type TotalWatts = Int where it >= 0

pub type Policy { pub readonly cap: Watts, pub readonly step: Watts, pub readonly margin: Watts }
  claim @step >= 1
  // With a smaller margin, a release could go over the cap, and be taken back at once.
  claim @margin >= @step

pub table PolicyError | message: LogLine {
  no_step             | "the step has to be at least 1 W"
  margin_below_step   | "the release margin has to be at least one step, or devices would flap"
}

pub fn Policy.new(cap: Watts, step: Watts, margin: Watts) -> Policy {
  if step == 0 { fail PolicyError.no_step }
  if margin < step { fail PolicyError.margin_below_step }
  Policy { cap, step, margin }
}

pub type Device {
  pub readonly name: Text,
  pub readonly minimum: Watts,
  pub readonly maximum: Watts,
  // What the device is allowed to draw.
  pub readonly limit: Watts,
  // What it last reported, which may be more than it's allowed.
  pub readonly draw: Watts = 0,
}
  // No device is ever throttled below its minimum, or allowed more than its maximum.
  claim @minimum <= @limit <= @maximum

// Returns an unthrottled device, or none if its minimum is above its maximum.
pub fn Device.new(name: Str, minimum: Watts, maximum: Watts) -> Device? {
  if minimum > maximum { return none }
  Device { name, minimum, maximum, limit: maximum }
}

// Lowering the limit of a device that draws no more than its minimum would save nothing.
pub fn Device.has_room(self) -> Bool { @limit > @minimum and @draw > @minimum }

pub fn Device.is_throttled(self) -> Bool { @limit < @maximum }

pub type Rack {
  pub readonly policy: Policy,
  // These are in order of priority, with the highest first.
  pub readonly devices: List<Device>,
  // What was last reported by servers that share the feed, but aren't among the devices.
  pub readonly unlisted: TotalWatts = 0,
}

// A device is identified by its position in the order of priority.
pub type Decision =
  | hold
  | throttle(Size)
  | release(Size)
  // The rack is over its cap, and no device has anything left to give up.
  | exhausted

pub fn Rack.new(policy: Policy, take devices: List<Device>) -> Rack { Rack { policy, devices } }

// Each saved limit has been taken up, within its device's range, and nothing else has changed.
pub spec fn Rack.has_resumed(self, limits: [Watts?], before: Rack) -> Bool {
  @policy == before.policy
    and @unlisted == before.unlisted
    and @devices.size == limits.size == before.devices.size
    and every at, device in @devices {
      is_same_device(device, before.devices[at])
        and device.draw == before.devices[at].draw
        and device.limit == match limits[at] {
          none => before.devices[at].limit
          some(saved) if saved < device.minimum => device.minimum
          some(saved) if saved > device.maximum => device.maximum
          some(saved) => saved
        }
    }
}

// Starts from the limits of an earlier run, for the devices that had one. A device's range may have
// been edited since then, so a limit that's outside it moves to the nearer end.
pub fn Rack.resume(edit self, limits: [Watts?]) {
  require limits.size == @devices.size

  claim @has_resumed(limits, old self)

  for at, saved in limits {
    edit device = @devices[at]
    if saved is some(limit) { device.limit = limit.clamp(device.minimum, device.maximum) }
  }
}

pub fn Rack.total(self) -> i128 { i128(@devices.sum(device => Int(device.draw))) + @unlisted }

// This is negative when the rack is over its cap.
pub fn Rack.headroom(self) -> i128 { @policy.cap - @total() }

spec fn can_give_up(device: Device, draw: Int) -> Bool { min(draw, device.limit) > device.minimum }

spec fn limit_after(device: Device, position: Int, decision: Decision, step: Int) -> Int {
  match decision {
    :throttle(at) if at == position => device.limit - min(step, device.limit - device.minimum)
    :release(at) if at == position => device.limit + min(step, device.maximum - device.limit)
    else => device.limit
  }
}

pub spec fn is_same_device(a: Device, b: Device) -> Bool {
  a.name == b.name and a.minimum == b.minimum and a.maximum == b.maximum
}

// Returns a reading that leaves no device out.
pub fn all_reported(draws: [Watts]) -> List<Watts?> { draws.map(draw => some(draw)) }

// Each device counts as drawing what it reported, or else its limit.
pub spec fn Rack.counted(self, reports: [Watts?]) -> [Watts] {
  range_list(0, reports.size).map(at => reports[at] else @devices[at].limit)
}

// Takes one reading, and makes one decision on it. `reports` has each device's draw in order, or
// none for one that's left out. `unlisted` counts toward the total, though none of it can be
// throttled.
pub fn Rack.arbitrate(edit self, reports: [Watts?], unlisted: TotalWatts = 0) -> Decision {
  require reports.size == @devices.size

  spec before = old @devices
  spec draws = (old self).counted(reports)
  spec spare = (old @policy).cap - draws.sum() - unlisted

  // Over the cap, the lowest priority that has something to give up is throttled.
  claim (result is :throttle(_) | :exhausted) == (spare < 0)
  claim if result is :throttle(at) {
    at < before.size
      and can_give_up(before[at], draws[at])
      and every lower in at + 1..before.size { not can_give_up(before[lower], draws[lower]) }
  }

  claim if result is :exhausted {
    every at in 0..before.size { not can_give_up(before[at], draws[at]) }
  }

  // Power is released only past the margin, and then to the highest priority that lacks any.
  claim if result is :release(at) {
    spare > @policy.margin
      and at < before.size
      and before[at].limit < before[at].maximum
      and every higher in 0..at { before[higher].limit == before[higher].maximum }
  }

  claim if result is :hold and spare > @policy.margin {
    every device in before { device.limit == device.maximum }
  }

  // The chosen device moves by one step, or by what's left of its range, and no other moves.
  claim @policy == old @policy and @devices.size == before.size
  claim every at in 0..before.size {
    @devices[at].limit == limit_after(before[at], at, result, @policy.step)
      and @devices[at].draw == draws[at]
      and is_same_device(@devices[at], before[at])
  }

  // The total that's shown is the one that was decided on.
  claim @unlisted == unlisted
  claim if @total() returns total { total == draws.sum() + unlisted }

  @record(reports)
  @unlisted = unlisted
  decision = @decide()
  @apply(decision)
  decision
}

// A device that's left out is assumed to draw all that it's allowed, so that the rest of the rack
// stays protected.
fn Rack.record(edit self, reports: [Watts?]) {
  require reports.size == @devices.size

  for at, report in reports { @devices[at].draw = report else @devices[at].limit }
}

fn Rack.decide(self) -> Decision {
  headroom = @headroom()
  if headroom < 0 {
    lowest = @devices.find_last_where(device => device.has_room()) else return :exhausted
    return :throttle(lowest)
  }

  if headroom <= @policy.margin { return :hold }
  highest = @devices.find_where(device => device.is_throttled()) else return :hold
  :release(highest)
}

fn Rack.apply(edit self, decision: Decision) {
  step = @policy.step
  match decision {
    :throttle(at) => @devices[at].step_down(step)
    :release(at) => @devices[at].step_up(step)
    :hold | :exhausted => {}
  }
}

fn Device.step_down(edit self, step: Watts) { @limit = max(@limit - step, @minimum) }
fn Device.step_up(edit self, step: Watts) { @limit = min(@limit + step, @maximum) }

// Makes the device at `upper` and the one below it trade priorities.
pub fn Rack.swap_with_next(edit self, upper: Size) {
  require upper + 1 < @devices.size

  // The two keep their limits, and nothing else changes.
  claim @policy == old @policy and @unlisted == old @unlisted
  claim @devices.size == (old @devices).size
  claim @devices[upper] == (old @devices)[upper + 1]
    and @devices[upper + 1] == (old @devices)[upper]
  claim every at in 0..@devices.size {
    if at != upper and at != upper + 1 { @devices[at] == (old @devices)[at] }
  }

  @devices.swap(upper, upper + 1)
}

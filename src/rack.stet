// The rack, and the decisions that keep it under its cap. This module knows nothing about screens,
// files or time.
import ./reading { Reading, watts_of }

// The upper end is far beyond any rack. It's only there so that sums can't overflow.
pub type Watts = Int where 0 <= it <= 1_000_000_000, "has to be from 0 to 1,000,000,000 watts"

// What any number of servers draw between them.
pub type TotalWatts = Int where it >= 0

// A throttled device that draws at least this much of its limit is waiting for more.
const waiting_percent = 95

pub type Policy {
  pub readonly cap: Watts,
  // This is for the devices that have no step of their own.
  pub readonly step: Watts,
  pub readonly margin: Watts,
  // Whether power is taken from lower priorities for a device that's waiting.
  pub readonly rebalances: Bool,
}
  claim @step >= 1
  // With a smaller margin, a release could go over the cap, and be taken back at once.
  claim @margin >= @step

pub table PolicyError | message: LogLine {
  no_step             | "the step has to be at least 1 W"
  margin_below_step   | "the release margin has to be at least one step, or devices would flap"
}

pub fn Policy.new(cap: Watts, step: Watts, margin: Watts, rebalances: Bool = false) -> Policy {
  if step == 0 { fail PolicyError.no_step }
  if margin < step { fail PolicyError.margin_below_step }
  Policy { cap, step, margin, rebalances }
}

pub type Device {
  pub readonly name: Text,
  pub readonly minimum: Watts,
  pub readonly maximum: Watts,
  pub readonly own_step: Watts?,
  // What the device is allowed to draw.
  pub readonly limit: Watts,
  // What it last reported, which may be more than it's allowed.
  pub readonly draw: Watts = 0,
}
  // No device is ever throttled below its minimum, or allowed more than its maximum.
  claim @minimum <= @limit <= @maximum

// Returns an unthrottled device, or none if its minimum is above its maximum.
pub fn Device.new(name: Str, minimum: Watts, maximum: Watts, own_step: Watts? = none) -> Device? {
  if minimum > maximum { return none }
  Device { name, minimum, maximum, own_step, limit: maximum }
}

// How far one decision moves this device's limit, unless its range ends sooner.
pub fn Device.step(self, policy: Policy) -> Watts { @own_step else policy.step }

// The same for the claims, so that they don't take the code's word for it.
pub spec fn step_of(device: Device, policy: Policy) -> Int {
  match device.own_step {
    some(step) => step
    none => policy.step
  }
}

// Lowering the limit of a device that draws no more than its minimum would save nothing.
pub fn Device.has_power_to_give_up(self) -> Bool { @limit > @minimum and @draw > @minimum }

pub fn Device.is_throttled(self) -> Bool { @limit < @maximum }

fn Device.is_waiting(self, report: Watts?) -> Bool {
  @is_throttled() and report is some(draw) and 100 * draw >= waiting_percent * @limit
}

pub type Rack {
  pub readonly policy: Policy,
  // These are in order of priority, with the highest first.
  pub readonly devices: List<Device>,
  // What was last reported by servers that share the feed, but aren't among the devices.
  pub readonly unlisted_watts: TotalWatts = 0,
}
  // What the policy claims of its step holds for every device's, and for the same reason.
  claim every device in @devices { 1 <= step_of(device, @policy) <= @policy.margin }

// A device is identified by its position in the order of priority.
pub type Decision =
  | hold
  | throttle(Size)
  // A throttle under the cap. The device that it's for goes by name, since that's still shown
  // after a move.
  | make_room(at: Size, waiting: Text)
  // Nothing moves, though room would be made for that device if none were over its limit.
  | stall(waiting: Text)
  | release(Size)
  // The rack is over its cap, and no device has anything left to give up.
  | exhausted

pub fn Decision.moves_nothing(self) -> Bool { self is :hold | :stall(_) | :exhausted }

pub fn Rack.new(policy: Policy, take devices: List<Device>) -> Rack {
  require devices.all(device => 1 <= device.step(policy) <= policy.margin)

  Rack { policy, devices }
}

// Each saved limit has been taken up, within its device's range, and nothing else has changed.
pub spec fn Rack.has_resumed(self, limits: [Watts?], before: Rack) -> Bool {
  @policy == before.policy
    and @unlisted_watts == before.unlisted_watts
    and @devices.size == limits.size == before.devices.size
    and every at, device in @devices {
      is_same_device(device, before.devices[at])
        and device.draw == before.devices[at].draw
        and device.limit == match limits[at] {
          none => before.devices[at].limit
          some(saved) if saved < device.minimum => device.minimum
          some(saved) if saved > device.maximum => device.maximum
          some(saved) => saved
        }
    }
}

// Starts from the limits of an earlier run, for the devices that had one. A device's range may have
// been edited since then, so a limit that's outside it moves to the nearer end.
pub fn Rack.resume(edit self, limits: [Watts?]) {
  require limits.size == @devices.size

  claim @has_resumed(limits, old self)

  for at, saved in limits {
    edit device = @devices[at]
    if saved is some(limit) { device.limit = limit.clamp(device.minimum, device.maximum) }
  }
}

// Takes up the order of an earlier run. `ranks` says how far down each device was, if it was there.
pub fn Rack.restore_order(edit self, ranks: [Int?]) {
  require ranks.size == @devices.size

  // No device is lost or changed, and one with no rank keeps its place.
  claim @policy == old @policy and @unlisted_watts == old @unlisted_watts
  claim @devices.size == ranks.size and every device in old @devices { @devices.has(device) }
  claim every at, rank in ranks {
    if rank is none { @devices[at] == (old @devices)[at] }
  }

  // The rest are in order of rank.
  claim every a, first in ranks {
    every b, second in ranks {
      if first is some(higher) and second is some(lower) and higher < lower {
        any at, device in @devices {
          device == (old @devices)[a]
            and any below in at + 1..ranks.size { @devices[below] == (old @devices)[b] }
        }
      }
    }
  }

  places = List.filled_by(ranks.size, at => at).filter(at => ranks[at] is not none)
  ranked = places.sorted_by(at => ranks[at] else panic("it has a rank"))
  before = copy @devices
  for index, place in places {
    invariant every done in 0..index { @devices[places[done]] == before[ranked[done]] }

    @devices[place] = before[ranked[index]]
  }

  prove every at in 0..ranks.size { ranks[at] is none or ranked.has(at) }
}

pub fn Rack.order(self) -> List<Text> { @devices.map(device => device.name) }

pub fn Rack.total(self) -> i128 {
  i128(@devices.sum(device => Int(device.draw))) + @unlisted_watts
}

// This is negative when the rack is over its cap.
pub fn Rack.headroom(self) -> i128 { @policy.cap - @total() }

pub spec fn can_give_up(device: Device, draw: Int) -> Bool {
  min(draw, device.limit) > device.minimum
}

pub spec fn can_give_up_below(devices: [Device], draws: [Watts], upper: Int) -> Bool {
  any lower in upper + 1..devices.size { can_give_up(devices[lower], draws[lower]) }
}

pub spec fn waits(device: Device, report: Watts?) -> Bool {
  device.limit < device.maximum and report is some(draw) and 20 * draw >= 19 * device.limit
}

// What the devices would draw in all if none went over its limit.
pub spec fn total_within_limits(devices: [Device], draws: [Watts]) -> Int {
  range_list(0, devices.size).sum(at => min(draws[at], devices[at].limit))
}

spec fn limit_after(device: Device, position: Int, decision: Decision, policy: Policy) -> Int {
  step = step_of(device, policy)
  match decision {
    :throttle(at) | :make_room(at, _) if at == position =>
      device.limit - min(step, device.limit - device.minimum)
    :release(at) if at == position => device.limit + min(step, device.maximum - device.limit)
    else => device.limit
  }
}

pub spec fn is_same_device(a: Device, b: Device) -> Bool {
  a.name == b.name
    and a.minimum == b.minimum
    and a.maximum == b.maximum
    and a.own_step == b.own_step
}

spec fn keeps_a_step(device: Device, policy: Policy, spare: Int) -> Bool {
  policy.rebalances and spare <= policy.margin + step_of(device, policy)
}

// Each device counts as drawing what it reported, or else its limit.
pub spec fn Rack.counted(self, reports: [Watts?]) -> [Watts] {
  require reports.size == @devices.size
  claim result.size == reports.size
  claim every at, report in reports { result[at] == (report else @devices[at].limit) }

  range_list(0, reports.size).map(at => reports[at] else @devices[at].limit)
}

// Takes one reading, and makes one decision on it.
pub fn Rack.arbitrate(edit self, reading: Reading) -> Decision {
  require reading.reports.size == @devices.size

  spec before = old @devices
  spec reports = reading.reports
  spec draws = (old self).counted(reports)
  spec unlisted_watts = watts_of(reading.unlisted)
  spec spare = (old @policy).cap - draws.sum() - unlisted_watts

  // Over the cap, the lowest priority that has something to give up is throttled.
  claim (result is :throttle(_) | :exhausted) == (spare < 0)
  claim if result is :throttle(at) | :make_room(at, _) {
    at < before.size
      and can_give_up(before[at], draws[at])
      and not can_give_up_below(before, draws, at)
  }

  claim if result is :exhausted {
    every at in 0..before.size { not can_give_up(before[at], draws[at]) }
  }

  // Under the cap, it's throttled only to make room for a device above it that's waiting.
  claim (result is :make_room(_, _) | :stall(_))
    == (@policy.rebalances
      and not reading.holds_back()
      and 0 <= spare <= @policy.margin
      and any at in 0..before.size {
        waits(before[at], reports[at]) and can_give_up_below(before, draws, at)
      })

  // That stalls if the headroom would exceed the margin once every device kept to its limit.
  claim if result is :make_room(_, _) | :stall(_) {
    (result is :stall(_))
      == (@policy.cap - total_within_limits(before, draws) - unlisted_watts > @policy.margin)
  }

  claim if result is :make_room(_, name) | :stall(name) {
    any at in 0..before.size {
      before[at].name == name
        and waits(before[at], reports[at])
        and every higher in 0..at { not waits(before[higher], reports[higher]) }
    }
  }

  // Power is released only past the margin, and then to the highest priority that lacks any.
  claim if result is :release(at) {
    not reading.holds_back()
      and spare > @policy.margin
      and at < before.size
      and before[at].limit < before[at].maximum
      and every higher in 0..at { before[higher].limit == before[higher].maximum }
  }

  // When rebalancing, a device with nothing to give up below it needs its step in headroom too.
  claim if result is :release(at) and keeps_a_step(before[at], @policy, spare) {
    can_give_up_below(before, draws, at)
  }

  claim if result is :hold and spare > @policy.margin and not reading.holds_back() {
    match before.find_where(device => device.limit < device.maximum) {
      some(highest) => keeps_a_step(before[highest], @policy, spare)
        and not can_give_up_below(before, draws, highest)
      none => true
    }
  }

  // The chosen device moves by its step, or by what's left of its range, and no other moves.
  claim @policy == old @policy and @devices.size == before.size
  claim every at in 0..before.size {
    @devices[at].limit == limit_after(before[at], at, result, @policy)
      and @devices[at].draw == draws[at]
      and is_same_device(@devices[at], before[at])
  }

  // The total that's shown is the one that was decided on.
  claim @unlisted_watts == unlisted_watts
  claim if @total() returns total { total == draws.sum() + unlisted_watts }

  @record(reading)
  decision = @decide(reading)
  @apply(decision)
  decision
}

// A device that's left out is assumed to draw all that it's allowed, so that the rest of the rack
// stays protected.
fn Rack.record(edit self, reading: Reading) {
  require reading.reports.size == @devices.size

  for at, report in reading.reports { @devices[at].draw = report else @devices[at].limit }
  @unlisted_watts = reading.unlisted.sum(server => Int(server.watts))
}

fn Rack.decide(self, reading: Reading) -> Decision {
  headroom = @headroom()
  if headroom < 0 {
    lowest = @next_to_throttle() else return :exhausted
    return :throttle(lowest)
  }

  if reading.holds_back() { return :hold }
  if headroom <= @policy.margin {
    return if @policy.rebalances { @decide_on_room(reading, headroom) } else { :hold }
  }

  highest = @devices.find_where(device => device.is_throttled()) else return :hold
  if headroom <= @release_margin(highest) { :hold } else { :release(highest) }
}

// Returns the position of the lowest-priority device that has power to give up.
fn Rack.next_to_throttle(self) -> Size? {
  @devices.find_last_where(device => device.has_power_to_give_up())
}

fn Rack.decide_on_room(self, reading: Reading, headroom: i128) -> Decision {
  // A draw over its limit may come from a late or stuck reading, which mustn't drain the rack.
  excess = @devices.sum(device => max(device.draw - device.limit, 0))
  is_stalled = headroom + excess > @policy.margin

  lowest = @next_to_throttle() else return :hold
  for at in 0..lowest {
    if @devices[at].is_waiting(reading.reports[at]) {
      name = @devices[at].name
      return if is_stalled { :stall(name) } else { :make_room(lowest, name) }
    }
  }

  :hold
}

// Making room can leave more than the margin, by up to the step of the device that gave it up. That
// mustn't go straight back to the same device, which has none below it with anything to give.
fn Rack.release_margin(self, at: Size) -> Int {
  if not @policy.rebalances or (@next_to_throttle() is some(lowest) and lowest > at) {
    return @policy.margin
  }

  @policy.margin + @devices[at].step(@policy)
}

fn Rack.apply(edit self, decision: Decision) {
  match decision {
    :throttle(at) | :make_room(at, _) => @devices[at].step_down(@policy)
    :release(at) => @devices[at].step_up(@policy)
    :hold | :stall(_) | :exhausted => {}
  }
}

fn Device.step_down(edit self, policy: Policy) { @limit = max(@limit - @step(policy), @minimum) }
fn Device.step_up(edit self, policy: Policy) { @limit = min(@limit + @step(policy), @maximum) }

// Makes the device at `upper` and the one below it trade priorities.
pub fn Rack.swap_with_next(edit self, upper: Size) {
  require upper + 1 < @devices.size

  // The two keep their limits, and nothing else changes.
  claim @policy == old @policy and @unlisted_watts == old @unlisted_watts
  claim @devices.size == (old @devices).size
  claim @devices[upper] == (old @devices)[upper + 1]
    and @devices[upper + 1] == (old @devices)[upper]
  claim every at in 0..@devices.size {
    if at != upper and at != upper + 1 { @devices[at] == (old @devices)[at] }
  }

  @devices.swap(upper, upper + 1)
}

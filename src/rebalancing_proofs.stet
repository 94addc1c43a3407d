// Proofs about a steady rack that rebalances. Some of its limits may fall while others rise, so
// these follow each device by itself.
part of steadiness

spec fn spare_under(rack: Rack, habits: [Habit], others: OtherLines) -> Int {
  others.leaves(rack) - counted_under(rack, habits).sum()
}

// This is why no limit can turn back toward where it was at the start. The highest that has
// fallen would need more headroom than there'll ever be, and any below it come after it for power.
// One that has risen has no device to make room for.
spec fn is_on_course(rack: Rack, start: Rack, habits: [Habit], others: OtherLines) -> Bool {
  rack.policy.rebalances
    and rack.devices.size == start.devices.size == habits.size
    and every at, device in rack.devices {
      if device.limit < start.devices[at].limit {
        not can_give_up_below(rack.devices, counted_under(rack, habits), at)
          and (spare_under(rack, habits, others)
              <= rack.policy.margin + step_of(device, rack.policy)
            or any higher in 0..at { rack.devices[higher].limit < start.devices[higher].limit })
      }
    }
    and every at, device in rack.devices {
      if device.limit > start.devices[at].limit {
        spare_under(rack, habits, others) >= 0
          and every higher in 0..at { rack.devices[higher].limit == rack.devices[higher].maximum }
      }
    }
    and every at, device in rack.devices {
      device.minimum == start.devices[at].minimum and device.maximum == start.devices[at].maximum
    }
}

fn turns_back(first: Watts, before: Watts, after: Watts) -> Bool {
  (before < first and after > before) or (before > first and after < before)
}

// How much farther each limit could move, if it never turns back.
spec fn watts_left(rack: Rack, start: Rack) -> [Int] {
  require rack.devices.size == start.devices.size

  range_list(0, rack.devices.size).map(at => {
    device = start.devices[at]
    device.maximum - device.minimum - (rack.devices[at].limit - device.limit).abs()
  })
}

spec fn have_same_limits(a: Rack, b: Rack) -> Bool {
  a.devices.size == b.devices.size
    and every at, device in a.devices { device.limit == b.devices[at].limit }
}

spec fn keep_to_limits(habits: [Habit]) -> Bool {
  every habit in habits { habit is not :fixed(_) }
}

// The devices keep to their limits, and power isn't held back.
spec fn can_be_fair(rack: Rack, habits: [Habit], others: OtherLines) -> Bool {
  keep_to_limits(habits) and not reading_under(rack, habits, others).holds_back()
}

// No device is waiting while one below it has power to give up.
spec fn is_fair(rack: Rack, habits: [Habit]) -> Bool {
  every at, device in rack.devices {
    not (waits(device, habits[at].report(device.limit))
      and can_give_up_below(rack.devices, counted_under(rack, habits), at))
  }
}

// Makes one decision. The two proofs below are built on what that does.
fn decide_on_course(edit rack: Rack, start: Rack, habits: [Habit], others: OtherLines) -> Decision {
  proved require is_on_course(rack, start, habits, others)

  spec before = old rack
  claim is_on_course(rack, start, habits, others)
  claim every at, device in rack.devices {
    not turns_back(start.devices[at].limit, before.devices[at].limit, device.limit)
      and (device.limit <= before.devices[at].limit or spare_under(rack, habits, others) >= 0)
  }

  claim if result.moves_nothing() {
    have_same_limits(rack, before)
  } else {
    0 <= watts_left(rack, start).sum() < watts_left(before, start).sum()
  }

  claim if result.moves_nothing() and can_be_fair(rack, habits, others) { is_fair(rack, habits) }

  spec draws = counted_under(before, habits)
  reading = reading_under(rack, habits, others)
  prove before.counted(reading.reports) == draws
  made = rack.arbitrate(reading)
  spec step = step_taken(before, made)

  // A release goes to the highest throttled device, so it never goes to one that has fallen.
  prove if made is :release(at) {
    every higher in 0..at { before.devices[higher].limit >= start.devices[higher].limit }
  }

  prove if made is :release(at) { before.devices[at].limit >= start.devices[at].limit }

  // The device that falls is the highest that has, since none below that can give anything up.
  prove if made is :throttle(at) | :make_room(at, _) {
    every higher in 0..at { before.devices[higher].limit >= start.devices[higher].limit }
  }

  prove if made is :throttle(at) | :make_room(at, _) {
    rack.devices[at].limit < before.devices[at].limit <= start.devices[at].limit
  }

  prove if keep_to_limits(habits) { total_within_limits(before.devices, draws) == draws.sum() }
  spec next = counted_under(rack, habits)
  prove if made is :throttle(at) | :make_room(at, _) | :release(at) {
    next == draws.with_item_at(at, next[at])
  }

  prove if made.moves_nothing() { next == draws }
  prove if made is :throttle(at) | :make_room(at, _) { draws[at] - step <= next[at] <= draws[at] }
  prove if made is :release(at) { draws[at] <= next[at] <= draws[at] + step }
  spec left = watts_left(rack, start)
  prove every watts in left { watts >= 0 }
  prove if made is :throttle(at) | :make_room(at, _) | :release(at) {
    left == watts_left(before, start).with_item_at(at, left[at])
      and left[at] < watts_left(before, start)[at]
  }

  made
}

// With any mix of habits, each device's own limit only falls or only rises, and no release goes
// over the cap.
pub fn never_flaps_when_rebalancing(
  start: Rack,
  habits: [Habit],
  others: OtherLines,
  rounds: Size,
) -> Bool {
  require habits.size == start.devices.size, start.policy.rebalances
  claim result

  var rack = copy start
  for _ in 0..rounds {
    // That holds at the start, where no limit has moved, and each decision keeps it so.
    invariant is_on_course(rack, start, habits, others)

    before = copy rack
    _ = decide_on_course(edit rack, start, habits, others)
    total = counted_under(rack, habits).sum(draw => Int(draw))
      + others.unlisted.sum(server => Int(server.watts))
    for at, device in rack.devices {
      if turns_back(start.devices[at].limit, before.devices[at].limit, device.limit) {
        return false
      }

      if device.limit > before.devices[at].limit and total > rack.policy.cap { return false }
    }
  }

  true
}

// Sooner or later a decision moves nothing, and this returns the rack as it is then. If the devices
// keep to their limits, and power isn't held back, none is waiting while one below it has power to
// give up.
pub fn comes_to_rest(start: Rack, habits: [Habit], others: OtherLines) -> Rack {
  require habits.size == start.devices.size, start.policy.rebalances
  claim terminates
  claim result.devices.size == habits.size
  claim if can_be_fair(result, habits, others) { is_fair(result, habits) }

  var rack = copy start
  loop {
    // That holds at the start, where no limit has moved, and each decision keeps it so.
    invariant is_on_course(rack, start, habits, others)
    decreases watts_left(rack, start).sum()

    if decide_on_course(edit rack, start, habits, others).moves_nothing() { return rack }
  }
}

// A decision that moves nothing is followed by another, and so on for ever.
pub fn stays_at_rest(take rack: Rack, habits: [Habit], others: OtherLines) -> Bool {
  require habits.size == rack.devices.size
  claim result

  spec before = rack
  first = rack.arbitrate(reading_under(rack, habits, others))
  if not first.moves_nothing() { return true }
  prove reports_under(rack, habits) == reports_under(before, habits)
  prove rack.counted(reports_under(rack, habits)) == before.counted(reports_under(before, habits))
  second = rack.arbitrate(reading_under(rack, habits, others))
  second.moves_nothing()
}

// Proofs about a steady rack that rebalances. Some of its limits may fall while others rise, so
// these follow each device by itself.
part of steadiness

spec fn spare_under(rack: Rack, habits: [Habit], unlisted: TotalWatts) -> Int {
  rack.policy.cap - counted_under(rack, habits).sum() - unlisted
}

// This is why no limit can turn back toward where it was at the start. One that has fallen would
// need more headroom than there'll ever be, and one that has risen has no device to make room for.
spec fn is_on_course(rack: Rack, start: Rack, habits: [Habit], unlisted: TotalWatts) -> Bool {
  rack.policy.rebalances
    and rack.devices.size == start.devices.size == habits.size
    and every at, device in rack.devices {
      if device.limit < start.devices[at].limit {
        spare_under(rack, habits, unlisted) <= rack.policy.margin + rack.policy.step
          and not can_give_up_below(rack.devices, counted_under(rack, habits), at)
      }
    }
    and every at, device in rack.devices {
      if device.limit > start.devices[at].limit {
        spare_under(rack, habits, unlisted) >= 0
          and every higher in 0..at { rack.devices[higher].limit == rack.devices[higher].maximum }
      }
    }
    and every at, device in rack.devices {
      device.minimum == start.devices[at].minimum and device.maximum == start.devices[at].maximum
    }
}

fn turns_back(first: Watts, before: Watts, after: Watts) -> Bool {
  (before < first and after > before) or (before > first and after < before)
}

// Makes one decision. The two proofs below are built on what that does.
fn rebalance(edit rack: Rack, start: Rack, habits: [Habit], unlisted: TotalWatts) -> Decision {
  proved require is_on_course(rack, start, habits, unlisted)

  spec before = old rack
  claim is_on_course(rack, start, habits, unlisted)
  claim every at, device in rack.devices {
    not turns_back(start.devices[at].limit, before.devices[at].limit, device.limit)
      and (device.limit <= before.devices[at].limit or spare_under(rack, habits, unlisted) >= 0)
  }

  spec draws = counted_under(before, habits)
  spec step = before.policy.step
  reports = reports_under(rack, habits)
  prove before.counted(reports) == draws
  made = rack.arbitrate(reports, unlisted)
  spec next = counted_under(rack, habits)
  prove if made is :throttle(at) | :make_room(at, _) | :release(at) {
    next == draws.with_item_at(at, next[at])
  }

  prove if made is :hold | :exhausted { next == draws }
  prove if made is :throttle(at) | :make_room(at, _) { draws[at] - step <= next[at] <= draws[at] }
  prove if made is :release(at) { draws[at] <= next[at] <= draws[at] + step }
  made
}

// With any mix of habits, each device's own limit only falls or only rises, and no release goes
// over the cap.
pub fn never_flaps_when_rebalancing(
  start: Rack,
  habits: [Habit],
  unlisted: TotalWatts,
  rounds: Size,
) -> Bool {
  require habits.size == start.devices.size, start.policy.rebalances
  claim result

  var rack = copy start
  for _ in 0..rounds {
    invariant is_on_course(rack, start, habits, unlisted)

    before = copy rack
    _ = rebalance(edit rack, start, habits, unlisted)
    total = counted_under(rack, habits).sum(draw => Int(draw)) + unlisted
    for at, device in rack.devices {
      if turns_back(start.devices[at].limit, before.devices[at].limit, device.limit) {
        return false
      }

      if device.limit > before.devices[at].limit and total > rack.policy.cap { return false }
    }
  }

  true
}

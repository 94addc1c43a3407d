import ./samples { limits, names, rack_of, rack_with_steps, reading_of }

test "over the cap, the lowest priority gives up one step, however far over it is" {
  var rack = rack_of(["a", "b", "c"], cap: 500)
  expect rack.arbitrate(reading_of([400, 400, 400])) == :throttle(2)
  expect limits(rack) == [400, 400, 350]
}

test "exactly at the cap is not over it" {
  var rack = rack_of(["a", "b", "c"])
  expect rack.arbitrate(reading_of([400, 400, 200])) == :hold
  expect rack.arbitrate(reading_of([400, 400, 201])) == :throttle(2)
}

test "the next device up is throttled only once the lowest is at its minimum" {
  var rack = rack_of(["a", "b"], cap: 300)
  for _ in 0..6 {
    expect rack.arbitrate(reading_of([400, 400])) == :throttle(1)
  }

  expect rack.arbitrate(reading_of([400, 400])) == :throttle(0)
  expect limits(rack) == [350, 100]
}

test "an idle device is passed over" {
  var rack = rack_of(["a", "b", "c"], cap: 800)
  expect rack.arbitrate(reading_of([400, 400, 100])) == :throttle(1)
}

test "minimums that add up to more than the cap are still kept" {
  var rack = rack_of(["a", "b"], cap: 150)
  for _ in 0..12 { _ = rack.arbitrate(reading_of([400, 400])) }
  expect rack.arbitrate(reading_of([100, 100])) == :exhausted
  expect limits(rack) == [100, 100]
}

test "the last step to a minimum or a maximum is a short one" {
  var rack = Rack.new(Policy.new(200, 50, 50), [Device.new("a", 230, 300) else panic("valid")])
  for (draw, limit) in [(300, 250), (250, 230), (0, 280), (0, 300)] {
    _ = rack.arbitrate(reading_of([draw]))
    expect limits(rack) == [limit]
  }
}

test "power comes back only past the margin, to the highest priority first" {
  var rack = rack_of(["a", "b", "c"])
  _ = rack.arbitrate(reading_of([400, 400, 400]))
  _ = rack.arbitrate(reading_of([600, 400, 50]))
  expect limits(rack) == [400, 350, 350]
  expect rack.arbitrate(reading_of([300, 300, 300])) == :hold
  expect rack.arbitrate(reading_of([300, 300, 299])) == :release(1)
  expect rack.arbitrate(reading_of([300, 300, 299])) == :release(2)
  expect rack.arbitrate(reading_of([300, 300, 299])) == :hold
}

test "a device takes its limit with it when it moves, and the next decision uses the new order" {
  var rack = rack_of(["a", "b", "c"])
  _ = rack.arbitrate(reading_of([400, 400, 400]))
  rack.swap_with_next(1)
  expect names(rack) == ["a", "c", "b"] and limits(rack) == [400, 350, 400]
  _ = rack.arbitrate(reading_of([400, 350, 400]))
  expect limits(rack) == [400, 350, 350]
}

test "servers that aren't listed count toward that reading's total, however much they draw" {
  var rack = rack_of(["a", "b"])
  expect rack.arbitrate(reading_of([400, 400], 200)) == :hold
  expect rack.arbitrate(reading_of([400, 400], 3_000_000_000)) == :throttle(1)
    and rack.total() == 3_000_000_800
  expect rack.arbitrate(reading_of([400, 350], 150)) == :hold
  expect rack.arbitrate(reading_of([400, 350])) == :release(1) and rack.total() == 750
}

test "a device that's left out counts as drawing its limit" {
  var rack = rack_of(["a", "b", "c"])
  expect rack.arbitrate(reading_of([400, 250, none])) == :throttle(2) and rack.total() == 1050
  expect rack.arbitrate(reading_of([400, 250, none])) == :hold and rack.total() == 1000
}

test "a rack with no devices holds" {
  var rack = rack_of([])
  expect rack.arbitrate(reading_of([])) == :hold
}

// Returns a rack of a, b and c that rebalances, under a cap of 1000 W.
fn rebalancing(start: [Watts?]) -> Rack {
  var rack = rack_of(["a", "b", "c"], rebalances: true)
  rack.resume(start)
  rack
}

test "room is made from no headroom up to the margin, and only when rebalancing" {
  (unlisted, decision) =
    each((101, Decision.throttle(2)), (100, :make_room(2, "a")), (0, :make_room(2, "a")))

  var rack = rebalancing([300, 300, 300]), plain = rack_of(["a", "b", "c"])
  expect rack.arbitrate(reading_of([300, 300, 300], unlisted)) == decision
    and limits(rack) == [300, 300, 250]
  plain.resume([300, 300, 300])
  expect plain.arbitrate(reading_of([300, 300, 300], unlisted)) is :hold | :throttle(2)
}

test "a device waits if it's throttled, and reports at least 95% of its limit" {
  (a, b, decision) = each(
    (some(285), 300, Decision.make_room(2, "a")),
    (some(284), 300, :make_room(2, "b")),
    (none, 300, :make_room(2, "b")),
    (none, 284, :hold),
  )

  var rack = rebalancing([300, 300, 400]), unthrottled = rebalancing([400, 400, 200])
  expect rack.arbitrate(reading_of([a.map(draw => Watts(draw)), b, 400])) == decision
  expect unthrottled.arbitrate(reading_of([400, 400, 200])) == :hold
}

test "room comes from the lowest device that has any, and never from one above" {
  var rack = rebalancing([400, 300, 400])
  expect rack.arbitrate(reading_of([400, 300, 100], 150)) == :hold
  expect rack.arbitrate(reading_of([400, 300, none])) == :throttle(2)
  rack.resume([300, 300, 200])
  expect rack.arbitrate(reading_of([300, 300, 100], 250)) == :make_room(1, "a")
  expect rack.arbitrate(reading_of([300, 250, none], 250)) == :make_room(2, "a")
}

test "every draw that's over its limit counts against making room" {
  var rack = rebalancing([300, 300, 300])
  expect rack.arbitrate(reading_of([330, 330, 299])) == :stall("a")
    and limits(rack) == [300, 300, 300]
  expect rack.arbitrate(reading_of([330, 330, 300])) == :make_room(2, "a")
}

test "a release needs one more step of headroom, unless a lower device has something to give up" {
  var rack = rebalancing([400, 300, 400])
  expect rack.arbitrate(reading_of([400, 300, 100], 50)) == :hold
  expect rack.arbitrate(reading_of([400, 300, 100], 49)) == :release(1)
  expect rack.arbitrate(reading_of([400, 300, 101], 98)) == :release(1)
}

test "a device moves down and up by its own step, and one with none by the rack's" {
  var rack = rack_with_steps([("a", none), ("b", 80)], cap: 300)
  for expected in [[400, 320], [400, 240], [400, 160], [400, 100], [350, 100]] {
    _ = rack.arbitrate(reading_of([400, 400]))
    expect limits(rack) == expected
  }

  for expected in [[400, 100], [400, 180], [400, 260], [400, 340], [400, 400]] {
    _ = rack.arbitrate(reading_of([0, 0]))
    expect limits(rack) == expected
  }
}

test "a step stays with its device through a move or a saved order" {
  var rack = rack_with_steps([("a", 20), ("b", 80)], cap: 300)
  if each(false, true) { rack.swap_with_next(0) } else { rack.restore_order([1, 0]) }
  expect rack.arbitrate(reading_of([400, 400])) == :throttle(1)
  expect names(rack) == ["b", "a"] and limits(rack) == [400, 380]
}

test "the extra headroom for a release is the step of the device that would get it" {
  step: Watts = each(20, 80)
  var rack = rack_with_steps([("a", 100), ("b", step), ("c", 10)], rebalances: true)
  rack.resume([400, 300, 100])
  expect rack.arbitrate(reading_of([400, 300, 100], 100 - step)) == :hold
  expect rack.arbitrate(reading_of([400, 300, 100], 99 - step)) == :release(1)
  expect limits(rack) == [400, 300 + step, 100]
}

// With the rack's step as the extra headroom, b would get its 80 W back in the third decision.
test "a big step that was given up for a small one doesn't come straight back" {
  var rack = rack_with_steps([("a", 20), ("b", 80)], cap: 880, rebalances: true)
  rack.resume([380, 400])
  expect rack.arbitrate(reading_of([380, 400])) == :make_room(1, "a")
  expect rack.arbitrate(reading_of([380, 320])) == :release(0)
  expect rack.arbitrate(reading_of([400, 320])) == :hold and rack.headroom() == 160
}

expect Policy.new(1000, 0, 10) fails :no_step
expect Policy.new(1000, 50, 49) fails :margin_below_step
expect Device.new("a", 101, 100) is none
expect Device.new("a", 100, 100) is not none

import ./samples { limits, names, rack_of }

test "over the cap, the lowest priority gives up one step, however far over it is" {
  var rack = rack_of(["a", "b", "c"], cap: 500)
  expect rack.arbitrate([400, 400, 400]) == :throttle(2)
  expect limits(rack) == [400, 400, 350]
}

test "exactly at the cap is not over it" {
  var rack = rack_of(["a", "b", "c"])
  expect rack.arbitrate([400, 400, 200]) == :hold
  expect rack.arbitrate([400, 400, 201]) == :throttle(2)
}

test "the next device up is throttled only once the lowest is at its minimum" {
  var rack = rack_of(["a", "b"], cap: 300)
  for _ in 0..6 { expect rack.arbitrate([400, 400]) == :throttle(1) }
  expect rack.arbitrate([400, 400]) == :throttle(0)
  expect limits(rack) == [350, 100]
}

test "an idle device is passed over" {
  var rack = rack_of(["a", "b", "c"], cap: 800)
  expect rack.arbitrate([400, 400, 100]) == :throttle(1)
}

test "minimums that add up to more than the cap are still kept" {
  var rack = rack_of(["a", "b"], cap: 150)
  for _ in 0..12 { _ = rack.arbitrate([400, 400]) }
  expect rack.arbitrate([100, 100]) == :exhausted
  expect limits(rack) == [100, 100]
}

test "the last step to a minimum or a maximum is a short one" {
  var rack = Rack.new(Policy.new(200, 50, 50), [Device.new("a", 230, 300) else panic("valid")])
  for (draw, limit) in [(300, 250), (250, 230), (0, 280), (0, 300)] {
    _ = rack.arbitrate([draw])
    expect limits(rack) == [limit]
  }
}

test "power comes back only past the margin, to the highest priority first" {
  var rack = rack_of(["a", "b", "c"])
  _ = rack.arbitrate([400, 400, 400])
  _ = rack.arbitrate([600, 400, 50])
  expect limits(rack) == [400, 350, 350]
  expect rack.arbitrate([300, 300, 300]) == :hold
  expect rack.arbitrate([300, 300, 299]) == :release(1)
  expect rack.arbitrate([300, 300, 299]) == :release(2)
  expect rack.arbitrate([300, 300, 299]) == :hold
}

test "a device takes its limit with it when it moves, and the next decision uses the new order" {
  var rack = rack_of(["a", "b", "c"])
  _ = rack.arbitrate([400, 400, 400])
  rack.swap_with_next(1)
  expect names(rack) == ["a", "c", "b"] and limits(rack) == [400, 350, 400]
  _ = rack.arbitrate([400, 350, 400])
  expect limits(rack) == [400, 350, 350]
}

test "servers that aren't listed count toward that reading's total, however much they draw" {
  var rack = rack_of(["a", "b"])
  expect rack.arbitrate([400, 400], 200) == :hold
  expect rack.arbitrate([400, 400], 3_000_000_000) == :throttle(1) and rack.total() == 3_000_000_800
  expect rack.arbitrate([400, 350], 150) == :hold
  expect rack.arbitrate([400, 350]) == :release(1) and rack.total() == 750
}

test "a device that's left out counts as drawing its limit" {
  var rack = rack_of(["a", "b", "c"])
  expect rack.arbitrate([400, 250, none]) == :throttle(2) and rack.total() == 1050
  expect rack.arbitrate([400, 250, none]) == :hold and rack.total() == 1000
}

test "a rack with no devices holds" {
  var rack = rack_of([])
  expect rack.arbitrate([]) == :hold
}

expect Policy.new(1000, 0, 10) fails :no_step
expect Policy.new(1000, 50, 49) fails :margin_below_step
expect Device.new("a", 101, 100) is none
expect Device.new("a", 100, 100) is not none

import ./rack_file
import ./reading { Reading }

const example: [u8] = embed "../examples/lab.json"

test "simulated devices obey their limits, and the example is both throttled and released" {
  var lab = rack_file.parse(example), simulation = Simulation.new(each(0..5))
  var throttles = 0, releases = 0
  for _ in 0..rush_length + lull_length {
    draws = simulation.next_draws(lab)
    for at, device in lab.devices { expect draws[at] <= device.limit }
    match lab.arbitrate(Reading.of_draws(draws)) {
      :throttle(_) | :make_room(_, _) => throttles += 1
      :release(_) => releases += 1
      :hold | :stall(_) | :exhausted => {}
    }
  }

  expect throttles >= 10 and releases >= 10
}

test "room is made in the example for a device that's raised during the rush" {
  var lab = rack_file.parse(example, rebalances: true), simulation = Simulation.new(each(0..5))
  for _ in 0..30 {
    _ = lab.arbitrate(Reading.of_draws(simulation.next_draws(lab)))
  }

  for upper in reverse 0..13 { lab.swap_with_next(upper) }

  var decisions = List<rack.Decision>()
  for _ in 30..rush_length {
    decisions.push(lab.arbitrate(Reading.of_draws(simulation.next_draws(lab))))
  }

  expect decisions.any(decision => decision is :make_room(_, "scratch"))
}

test "a job stays with its device when the order changes" {
  var lab = rack_file.parse(example), simulation = Simulation.new(1)
  before = simulation.next_draws(lab)
  lab.swap_with_next(3)
  after = simulation.next_draws(lab)
  expect (after[4] - before[3]).abs() <= 10 and (after[3] - before[4]).abs() <= 24
}

test "a device of any range is simulated within its limit" (a: Watts, b: Watts, seed: Int) {
  device = Device.new("device", min(a, b), max(a, b)) else panic("the range is valid")
  var lone = Rack.new(rack.Policy.new(0, 1, 1), [device]), simulation = Simulation.new(seed)
  for _ in 0..rush_length + lull_length {
    draws = simulation.next_draws(lone)
    expect draws[0] <= lone.devices[0].limit
    _ = lone.arbitrate(Reading.of_draws(draws))
  }
}

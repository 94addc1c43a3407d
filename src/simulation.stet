// A made-up load, for trying out a rack and its priorities without any hardware.
import random
import ./rack { Device, Rack, Watts }

// The lab alternates between a rush and a lull. These lengths are counted in readings.
const rush_length = 90
const lull_length = 60
const shortest_job = 8
const longest_job = 30

// What one device is working on.
type Job { demand: Watts, readings_left: Size }

pub type Simulation { rng: random.Rng, jobs: Map<Text, Job>, phase: Size = 0 }

pub fn Simulation.new(seed: Int) -> Simulation { Simulation { rng: random.new(seed), jobs: Map() } }

// Moves time on by one reading, and returns the draw of each device in the rack's order.
pub fn Simulation.next_draws(edit self, rack: Rack) -> List<Watts> {
  is_rush = @phase < rush_length
  @phase = (@phase + 1) % (rush_length + lull_length)

  var draws = List<Watts>()
  for device in rack.devices {
    edit job = @jobs.get_or_insert(device.name, Job { demand: 0, readings_left: 0 })
    if job.readings_left == 0 { job = new_job(edit @rng, device, is_rush) }
    job.readings_left -= 1
    wobble = @rng.between(0, job.demand / 25)
    draws.push(min(job.demand - wobble, device.limit))
  }

  draws
}

fn new_job(edit rng: random.Rng, device: Device, is_rush: Bool) -> Job {
  range = device.maximum - device.minimum
  is_heavy = rng.below(100) < if is_rush { 90 } else { 25 }
  demand = if is_heavy {
    rng.between(device.maximum - range / 5, device.maximum)
  } else {
    rng.between(device.minimum * 3 / 4, device.minimum + range / 4)
  }

  Job { demand, readings_left: rng.between(shortest_job, longest_job) }
}

// The JSON file that describes a rack.
import json { Json }
import unicode
import ./rack { Device, Policy, PolicyError, Rack, Watts }

data RackFile is Json { cap: Watts, step: Watts, margin: Watts, devices: List<DeviceEntry> }
data DeviceEntry { name: Text, minimum: Watts, maximum: Watts, step: Watts? }

// A step may be left out, but null is as bad there as for any other number.
DeviceEntry is Json { null_is_none = false }

pub type Problem =
  | malformed(json.Error)
  | bad_policy(PolicyError)
  | no_devices
  | bad_name(Text)
  | repeated_name(Text)
  | minimum_above_maximum(Text)
  | no_step(Text)
  | step_above_margin(Text)

pub Problem is Shown {
  fn text(self) -> LogLine {
    match self {
      :malformed(reason) => "{reason}"
      :bad_policy(reason) => reason.message
      :no_devices => "there are no devices"
      :bad_name(name) => "the name {name} is empty, has a space at one end or can't be printed"
      :repeated_name(name) => "two devices are named {name}"
      :minimum_above_maximum(name) => "the minimum of {name} is above its maximum"
      :no_step(name) => "the step of {name} has to be at least 1 W"
      :step_above_margin(name) =>
        "the release margin has to be at least the step of {name}, or it would flap"
    }
  }
}

// A name has to be told apart from others on the screen, and to fit on a line of a file. A byte
// order mark can't be seen, and would be dropped from the start of the file.
fn is_valid_name(name: Str) -> Bool {
  not name.is_empty()
    and unicode.trim(name) == name
    and not name.chars.any(char => char is '\t' | '\n' | '\u{feff}' or char.is_unsafe_to_print())
}

spec fn RackFile.describes(self, rack: Rack) -> Bool {
  (rack.policy.cap, rack.policy.step, rack.policy.margin) == (@cap, @step, @margin)
    and rack.devices.size == @devices.size
    and every at, device in rack.devices { @devices[at].describes(device) }
}

spec fn DeviceEntry.describes(self, device: Device) -> Bool {
  (device.name, device.minimum, device.maximum, device.own_step, device.limit)
    == (@name, @minimum, @maximum, @step, @maximum)
}

// The devices are listed in order of priority, with the highest first. They start unthrottled.
pub fn parse(contents: [u8], rebalances: Bool = false) -> Rack {
  // The rack is the one in the file.
  claim if succeeds {
    any json.decode_strict<RackFile>(source, _, _) returned file {
      source == contents and file.describes(result)
    }
  }

  claim if succeeds { result.policy.rebalances == rebalances }

  // Readings and limits go by name, so no two devices may share one.
  claim if succeeds {
    not result.devices.is_empty() and every at, device in result.devices {
      every earlier in 0..at { result.devices[earlier].name != device.name }
    }
  }

  file = json.decode_strict<RackFile>(contents) catch e { fail Problem.malformed(e) }
  policy = Policy.new(file.cap, file.step, file.margin, rebalances) catch e {
    fail Problem.bad_policy(e)
  }

  if file.devices.is_empty() { fail Problem.no_devices }

  var devices = List<Device>(), names = Set<Text>()
  for entry in file.devices {
    if not is_valid_name(entry.name) { fail Problem.bad_name(entry.name) }
    if names.has(entry.name) { fail Problem.repeated_name(entry.name) }
    names.add(entry.name)
    device = Device.new(entry.name, entry.minimum, entry.maximum, entry.step)
      else fail Problem.minimum_above_maximum(entry.name)
    if device.step(policy) == 0 { fail Problem.no_step(entry.name) }
    if device.step(policy) > policy.margin { fail Problem.step_above_margin(entry.name) }
    devices.push(device)
  }

  Rack.new(policy, devices)
}

// The format of the readings and limits files. Each line has a device's name, a space and a whole
// number of watts.
import ./rack { Rack, Watts }

pub table Fault   | message: LogLine {
  unfinished      | "has no newline at its end, so it may be cut short"
  malformed       | "isn't a name, a space and whole watts from 0 to 1,000,000,000"
  unknown_device  | "names a device that isn't in the rack"
  repeated_device | "names a device for the second time"
}

pub data BadLine { number: Int, fault: Fault }

pub BadLine is Shown {
  fn text(self) -> LogLine { "line {@number} {@fault.message}" }
}

spec fn says(line: Str, name: Str, watts: Int) -> Bool {
  parse_line(line) is some((named, number)) and named == name and number == watts
}

// Returns the watts of each device in the rack's order, or none for one that has no line.
pub fn parse(text: Str, rack: Rack) -> List<Watts?> {
  // Each line's watts go to the device that it names, and a device gets no others.
  claim if succeeds { result.size == rack.devices.size }
  claim if succeeds {
    every at, device in rack.devices {
      if result[at] is some(watts) {
        any line in text.lines() { says(line, device.name, watts) }
      }
    }
  }

  // No line is skipped, unless it's blank.
  claim if succeeds {
    every line in text.lines() {
      line.is_blank() or any at, device in rack.devices {
        result[at] is some(watts) and says(line, device.name, watts)
      }
    }
  }

  lines = text.lines()
  if not text.is_empty() and not text.ends_with("\n") {
    fail BadLine { number: lines.size, fault: :unfinished }
  }

  names = Set.of(rack.devices.map(device => device.name))
  var by_name = Map<Text, Watts>()
  for index, line in lines {
    if line.is_blank() { continue }
    number = index + 1
    (name, watts) = parse_line(line) else fail BadLine { number, fault: :malformed }
    if not names.has(name) { fail BadLine { number, fault: :unknown_device } }
    if by_name.has(name) { fail BadLine { number, fault: :repeated_device } }
    by_name[name] = watts
  }

  rack.devices.map(device => by_name.get(device.name))
}

fn parse_line(line: Str) -> (Str, Watts)? {
  (name, digits) = line.trim().cut_last(' ')
  number = try (try digits).parse_digits(10)
  (name.trim(), try Watts.of(number))
}

pub fn format_limits(rack: Rack) -> Text {
  rack.devices.map(device => "{device.name} {device.limit}\n").join("")
}

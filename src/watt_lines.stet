// The format of the readings and limits files. Each line has a device's name, a space and a whole
// number of watts.
import ./rack { Rack, Watts }
import ./reading { Reading, Unlisted }

pub table Fault   | message: LogLine {
  unfinished      | "has no newline at its end, so it may be cut short"
  malformed       | "isn't a name, a space and whole watts from 0 to 1,000,000,000"
  unknown_device  | "names a device that isn't in the rack"
  repeated_device | "names a device for the second time"
}

pub data BadLine { number: Int, fault: Fault }

pub BadLine is Shown {
  fn text(self) -> LogLine { "line {@number} {@fault.message}" }
}

spec fn says(line: Str, name: Str, watts: Int) -> Bool {
  parse_line(line) is some((named, number)) and named == name and number == watts
}

// Returns the saved limit of each device in the rack's order, or none for one that has no line.
pub fn parse_limits(text: Str, rack: Rack) -> List<Watts?> {
  // Each line's watts go to the device that it names, and a device gets no others.
  claim if succeeds { result.size == rack.devices.size }
  claim if succeeds {
    every at, device in rack.devices {
      if result[at] is some(watts) {
        any line in text.lines() { says(line, device.name, watts) }
      }
    }
  }

  // No line is skipped, unless it's blank.
  claim if succeeds {
    every line in text.lines() {
      line.is_blank() or any at, device in rack.devices {
        result[at] is some(watts) and says(line, device.name, watts)
      }
    }
  }

  lines = finished_lines(text)
  names = Set.of(rack.devices.map(device => device.name))
  var by_name = Map<Text, Watts>()
  for index, line in lines {
    if line.is_blank() { continue }
    number = index + 1
    (name, watts) = parse_line(line) else fail BadLine { number, fault: :malformed }
    if not names.has(name) { fail BadLine { number, fault: :unknown_device } }
    if by_name.has(name) { fail BadLine { number, fault: :repeated_device } }
    by_name[name] = watts
  }

  rack.devices.map(device => by_name.get(device.name))
}

// Returns how far down the saved limits each device is, or none for one that has no line.
pub fn saved_ranks(text: Str, rack: Rack) -> List<Int?> {
  var by_name = Map<Text, Int>()
  for index, line in text.lines() {
    if parse_line(line) is some((name, _)) { by_name[name] = index }
  }

  rack.devices.map(device => by_name.get(device.name))
}

pub data NoDraws {}

pub NoDraws is Shown {
  fn text(self) -> LogLine { "no device in the rack has exactly one good line" }
}

spec fn watts_for(lines: [Str], name: Str) -> [Watts] {
  lines.filter_map(line => {
    if parse_line(line) is some((named, watts)) and named == name { some(watts) } else { none }
  })
}

spec fn unlisted_in(lines: [Str], rack: Rack) -> [Unlisted] {
  lines.filter_map(line => {
    (name, watts) = try parse_line(line)
    if rack.devices.any(device => device.name == name) { return none }
    Unlisted { name, watts }
  })
}

spec fn is_skipped(line: Str) -> Bool { not line.is_blank() and parse_line(line) is none }

// The line is that name, alone or followed by a space and anything else.
spec fn is_headed_by(line: Str, name: Str) -> Bool {
  text = line.trim()
  text.starts_with(name) and (text.size == name.size or text[name.size] == ' ')
}

// A stray line is one that's skipped, and isn't a rack device's. It may stand for any draw at all.
pub spec fn is_stray(line: Str, rack: Rack) -> Bool {
  is_skipped(line) and not rack.devices.any(device => is_headed_by(line, device.name))
}

// Takes what it can from a reading, since refusing one leaves the rack unprotected.
pub fn parse_reading(text: Str, rack: Rack) -> Reading {
  // It's refused only if it may be cut short, or has no draw for any device.
  spec is_unfinished = not text.is_empty() and not text.ends_with("\n")
  claim fails
    == (is_unfinished
      or every device in rack.devices { watts_for(text.lines(), device.name).size != 1 })

  // A device's draw is that of its one good line. With none or several, it's left out.
  claim if succeeds {
    result.reports.size == rack.devices.size and every at, device in rack.devices {
      match result.reports[at] {
        some(watts) => watts_for(text.lines(), device.name) == [watts]
        none => watts_for(text.lines(), device.name).size != 1
      }
    }
  }

  // Every other good line is kept, once.
  claim if succeeds { result.unlisted == unlisted_in(text.lines(), rack) }
  claim if succeeds {
    result.first_skipped == text.lines().find_where(line => is_skipped(line)).map(at => at + 1)
  }

  claim if succeeds {
    result.first_stray == text.lines().find_where(line => is_stray(line, rack)).map(at => at + 1)
  }

  claim if succeeds {
    result.holds_back() == text.lines().any(line => is_stray(line, rack))
  }

  lines = finished_lines(text)
  names = Set.of(rack.devices.map(device => device.name))
  longest = rack.devices.map(device => device.name.size).max() else 0
  var by_name = Map<Text, Watts?>(), unlisted = List<Unlisted>()
  var first_skipped: Int? = none, first_stray: Int? = none
  for index, line in lines {
    invariant unlisted == unlisted_in(lines[..index], rack)
    invariant first_skipped == lines[..index].find_where(done => is_skipped(done)).map(at => at + 1)
    invariant first_stray
      == lines[..index].find_where(done => is_stray(done, rack)).map(at => at + 1)
    invariant every device in rack.devices {
      match by_name.get(device.name) {
        none => watts_for(lines[..index], device.name).size == 0
        some(some(watts)) => watts_for(lines[..index], device.name) == [watts]
        some(none) => watts_for(lines[..index], device.name).size > 1
      }
    }

    match parse_line(line) {
      some((name, watts)) if not names.has(name) => unlisted.push(Unlisted { name, watts })
      some((name, watts)) => by_name[name] = if by_name.has(name) { none } else { some(watts) }
      none => if first_stray is none and not line.is_blank() {
        if first_skipped is none { first_skipped = index + 1 }
        if not is_headed_by_any(line, names, longest) { first_stray = index + 1 }
      }
    }
  }

  reports = rack.devices.map(device => try by_name.get(device.name))
  if reports.all(report => report is none) { fail NoDraws {} }
  Reading { reports, unlisted, first_skipped, first_stray }
}

// A name may have spaces of its own, so it could end at any of the line's. Stopping at the size of
// the longest name keeps a huge line quick.
fn is_headed_by_any(line: Str, names: Set<Text>, longest: Size) -> Bool {
  proved require every name in names { name.size <= longest }
  claim result == any name in names { is_headed_by(line, name) }

  text = line.trim()
  for end in 0..=min(text.size, longest) {
    if (end == text.size or text[end] == ' ') and names.has(text[..end]) { return true }
  }

  false
}

fn finished_lines(text: Str) -> List<Str> {
  lines = text.lines()
  if not text.is_empty() and not text.ends_with("\n") {
    fail BadLine { number: lines.size, fault: :unfinished }
  }

  lines
}

fn parse_line(line: Str) -> (Str, Watts)? {
  (name, digits) = line.trim().cut_last(' ')
  number = try (try digits).parse_digits(10)
  (name.trim(), try Watts.of(number))
}

pub fn format_limits(rack: Rack) -> Text {
  rack.devices.map(device => "{device.name} {device.limit}\n").join("")
}

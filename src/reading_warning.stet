// What the operator is told about a reading that gets a decision, but isn't clean.
import printf
import ./rack { Rack }
import ./reading { Reading, Unlisted, is_clean }

// This is more than a warning's rows can show. Each frame works through all of a warning, so a huge
// one would hold up the keys and the decisions.
const max_listed_bytes = 10_000

// Returns a line for each thing that's wrong.
pub fn warning_lines(reading: Reading, rack: Rack) -> List<Text> {
  require reading.reports.size == rack.devices.size

  claim result.is_empty() == is_clean(reading)
  claim every line in result { not line.is_empty() }

  var silent = List<Text>()
  for at, device in rack.devices {
    if reading.reports[at] is none { silent.push(device.name) }
  }

  var lines = List<Text>()
  if reading.first_stray is some(number) {
    lines.push("Holding power back: line {number} may hide a draw that isn't counted")
  }

  if reading.first_skipped is some(number) {
    lines.push("Skipped line {number}, the first that isn't a name, a space and whole watts")
  }

  if not silent.is_empty() {
    lines.push("No reading, so counted at limit: {silent.join(", ")}")
  }

  if not reading.unlisted.is_empty() {
    lines.push("Not in the rack, but counted: {listed_names(reading.unlisted)}")
  }

  lines
}

// These names may hold anything. The shortest come first, so that a long one can't hide the rest.
fn listed_names(servers: [Unlisted]) -> Text {
  names = Set.of(servers.map(server => server.name)).keys().sorted_by(name => name.size)
  printf.replace_control_chars(names.join(", ").first_bytes(max_listed_bytes))
}

// Readings that leave devices out, have bad lines or name other servers.
import io
import system { FakeDisk }
import /src/rack { Rack }
import /src/samples { limits }
import ./feed { HeldReading, ReadingHolder }
import ./folder_lock { HeldLock, LockHolder }
import ./helpers { Arbiter, overloaded, saved, started }

with Fs, Disk, FileInfo, FileControl = FakeDisk.new(),
  HeldLock = LockHolder.new(),
  HeldReading = ReadingHolder.new()

test "a device that doesn't report counts as drawing its limit" {
  var arbiter = started()
  arbiter.receive("a 400\nc 300\n")
  expect saved() == "a 400\nb 400\nc 350\n"
  expect arbiter.app.warning == "No reading, so counted at limit: b"
}

test "a throttled device that doesn't report counts at its limit, and not at its maximum" {
  var arbiter = started()
  arbiter.receive(overloaded)
  arbiter.receive("a 400\nb 250\n")
  expect arbiter.app.rack.total() == 1000 and arbiter.app.decision == :hold
  expect saved() == "a 400\nb 400\nc 350\n"
}

test "one file that keeps coming with a device left out settles, and then stays put" {
  var arbiter = started()
  for limit in [350, 300, 250, 250, 250, 250] {
    arbiter.receive("a 400\nb 330\n")
    expect saved() == "a 400\nb 400\nc {limit}\n"
  }

  for limit in [300, 350, 350, 350] {
    arbiter.receive("a 400\nb 170\n")
    expect saved() == "a 400\nb 400\nc {limit}\n"
  }
}

test "the warning names each device that's left out, until they're all back" {
  var arbiter = started()
  arbiter.receive("b 100\n")
  expect arbiter.app.warning == "No reading, so counted at limit: a, c"
  arbiter.receive(overloaded)
  expect arbiter.app.warning == ""
}

test "a name that isn't UTF-8 is one that isn't in the rack" {
  var arbiter = started()
  io.save("live/readings", concat(["a 400\nb", [0xff], " 400\n"]))
  arbiter.poll()
  expect arbiter.app.warning
    == "No reading, so counted at limit: b, c\nNot in the rack, but counted: b\u{fffd}"
  expect arbiter.app.rack.total() == 1600 and saved() == "a 400\nb 400\nc 350\n"
}

// The first three are the rack's devices.
type Server = a | b | c | new1 | new2
type Draw = Int where 0 <= it <= 600

table BadWatts | text: Str {
  negative     | " -1"
  signed       | " +1"
  fraction     | " 280.5"
  word         | " N/A"
  too_large    | " 1000000001"
  after_tab    | "\t100"
  missing      | ""
}

type Line = good(Server, Draw) | huge(Server) | bad(Server, BadWatts) | blank

fn Line.text(self) -> Text {
  match self {
    :good(server, draw) => "{server.name} {draw}\n"
    :huge(server) => "{server.name} 1000000000\r\n"
    :bad(server, watts) => "{server.name}{watts.text}\n"
    :blank => " \n"
  }
}

fn good_draws(lines: [Line], server: Server) -> List<Int> {
  lines.filter_map(line => match line {
    :good(named, draw) if named == server => some(Int(draw))
    :huge(named) if named == server => some(1_000_000_000)
    else => none
  })
}

// A plain model of a decision on the sample rack.
fn limits_after(take limits: List<Int>, draws: [Int], total: Int, holds_back: Bool) -> List<Int> {
  if total > 1000 and [2, 1, 0].first_where(at => min(limits[at], draws[at]) > 100) is some(at) {
    limits[at] -= 50
  }

  if total < 900 and not holds_back and limits.find_where(limit => limit < 400) is some(at) {
    limits[at] += 50
  }

  limits
}

test "a reading with a draw for any device gets one decision, whatever else it holds" (
  readings: List<List<Line>>,
) {
  var arbiter = started(), expected: List<Int> = [400, 400, 400]
  for lines in readings {
    arbiter.receive(lines.map(line => line.text()).join(""))
    arbiter.poll()

    devices = [Server.a, :b, :c]
    left_out = devices.filter(device => good_draws(lines, device).size != 1)
    warning = arbiter.app.warning
    if left_out.size < 3 {
      draws = List.filled_by(3, at => {
        if left_out.has(devices[at]) { expected[at] } else { good_draws(lines, devices[at])[0] }
      })

      total = draws.sum() + good_draws(lines, :new1).sum() + good_draws(lines, :new2).sum()
      stray = lines.find_where(line => line is :bad(:new1 | :new2, _) | :bad(_, :after_tab))
      expected = limits_after(expected, draws, total, holds_back: stray is not none)
      expect arbiter.app.rack.total() == total and not warning.contains("Not arbitrating")

      // The warning gives the first stray and skipped lines, and each name that it should, once.
      expect warning.starts_with("Holding power back") == (stray is not none)
      words = warning.replace(",", "").replace("\n", " ").words().list()
      skipped = lines.find_where(line => line is :bad(_, _)).map(at => at + 1)
      expect words.filter_map(word => word.to_int())
        == [stray.map(at => at + 1), skipped].filter_map(number => number)
      listed = warning.lines()
        .filter(line => not line.starts_with("Holding power back"))
        .filter_map(line => line.cut(':').1)
        .flat_map(names => { names.split(',').map(name => "{name.trim()}") })

      unlisted = [Server.new1, :new2].filter(server => not good_draws(lines, server).is_empty())
      expect listed.sorted() == (left_out + unlisted).map(server => "{server.name}")
      expect warning.is_empty() == (skipped is none and listed.is_empty())
    } else if lines.any(line => line is not :blank) {
      expect warning.starts_with("Not arbitrating")
    }

    expect saved() == "a {expected[0]}\nb {expected[1]}\nc {expected[2]}\n"
  }
}

// How a device's sensor appears in a reading.
type Sensor = works | broken(BadWatts) | doubled | absent

fn Sensor.lines(self, name: Str, draw: Int) -> Text {
  match self {
    :works => "{name} {draw}\n"
    :broken(watts) => "{name}{watts.text}\n"
    :doubled => "{name} {draw}\n{name} {draw}\n"
    :absent => ""
  }
}

// What each device wants, and what a server that isn't in the rack draws.
data Load { demands: [Draw; 3], unlisted: Draw }

fn Load.draws(self, rack: Rack) -> List<Int> {
  List.filled_by(3, at => min(Int(@demands[at]), Int(rack.devices[at].limit)))
}

// Sends one reading of a real load, and returns how far the limits rose in all.
// `other` is what has become of the line for the server that isn't in the rack, if it's bad.
fn Arbiter.measure(edit self, load: Load, sensors: [Sensor], other: BadWatts?) -> Int {
  before = limits(@app.rack).sum()
  var readings = if other is some(bad) { "new1{bad.text}\n" } else { "new1 {load.unlisted}\n" }
  for at, draw in load.draws(@app.rack) {
    readings.add(sensors[at].lines(@app.rack.devices[at].name, draw))
  }

  @receive(readings)
  limits(@app.rack).sum() - before
}

fn throttled_by(steps: u8) -> Arbiter {
  var arbiter = started()
  for _ in 0..steps % 19 { arbiter.receive(overloaded) }
  arbiter
}

test "a steady load doesn't flap while the same lines stay bad" (
  steps: u8,
  load: Load,
  sensors: [Sensor; 3],
  other: BadWatts?,
) {
  var arbiter = throttled_by(steps), moves = List<Int>()
  for _ in 0..20 { moves.push(arbiter.measure(load, sensors, other)) }
  expect moves.all(rise => rise <= 0) or moves.all(rise => rise >= 0)
  expect moves.last() == 0
}

test "no release takes a steady load over the cap, even as bad lines come and go" (
  steps: u8,
  load: Load,
  readings: List<([Sensor; 3], BadWatts?)>,
) {
  var arbiter = throttled_by(steps)
  for (sensors, other) in readings {
    if arbiter.measure(load, sensors, other) > 0 {
      expect load.draws(arbiter.app.rack).sum() + load.unlisted <= 1000
    }
  }
}

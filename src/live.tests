import file_details
import system { FakeDisk, FileTime }
import ./live/feed { HeldReading, ReadingHolder }
import ./live/folder_lock { LockHolder }
import ./samples { limits, names, rack_of, rack_with_steps }

with Fs, Disk, FileInfo, FileControl = FakeDisk.new(),
  HeldLock = LockHolder.new(),
  HeldReading = ReadingHolder.new()

const overloaded = "a 400\nb 400\nc 400\n"

type Arbiter { app: App, folder: LockedFolder }

// Starts an arbiter in the folder `live`, as main does. This takes the lock from any earlier one,
// as if that had been killed.
fn started(take rack: Rack = rack_of(["a", "b", "c"])) -> Arbiter {
  HeldLock.release()
  io.make_folders("live")
  keeps_order = rack.policy.rebalances
  folder = LockedFolder.open("live", edit rack, keeps_order)
  Arbiter { app: App.new(rack), folder }
}

fn Arbiter.poll(edit self, now: Duration = 0s) { @folder.poll(edit @app, now) }

fn Arbiter.receive(edit self, readings: Str, now: Duration = 0s) {
  io.save("live/readings", readings)
  @poll(now)
}

fn saved() -> Text { io.read_text("live/limits") }

test "each reading gets one decision, even if it repeats the last" {
  var arbiter = started()
  expect saved() == "a 400\nb 400\nc 400\n"
  arbiter.receive(overloaded)
  for _ in 0..5 { arbiter.poll() }
  expect saved() == "a 400\nb 400\nc 350\n"
  arbiter.receive(overloaded)
  expect saved() == "a 400\nb 400\nc 300\n"
}

test "when the collector stops, the limits hold and the operator is told" {
  var arbiter = started()
  for _ in 0..3 { arbiter.receive(overloaded) }
  arbiter.receive("a 1\nb 1\nc 1\n", 5s)
  arbiter.poll(14s)
  expect arbiter.app.warning == ""
  arbiter.poll(15s)
  expect arbiter.app.warning == "Not arbitrating: no new reading for 10 s"
  expect saved() == "a 400\nb 400\nc 300\n"
  arbiter.receive(overloaded, 20s)
  expect arbiter.app.warning == ""
}

test "a restart keeps the limits, and doesn't use the old reading" {
  var first = started()
  first.receive(overloaded)
  var second = started()
  second.poll()
  expect limits(second.app.rack) == [400, 400, 350] and saved() == "a 400\nb 400\nc 350\n"
}

test "a reading that can't be opened at the start doesn't stop it, and isn't used later" {
  io.make_folders("live")
  io.save("live/readings", overloaded)
  file_details.chmod("live/readings", 0)
  var arbiter = started()
  arbiter.poll()
  expect arbiter.app.warning.starts_with("Not arbitrating")
  file_details.chmod("live/readings", 0o600)
  arbiter.poll()
  expect arbiter.app.decision is none
}

test "a saved limit is brought into a range that has changed" {
  io.make_folders("live")
  io.save("live/limits", "c 20\na 900\n")
  _ = started()
  expect saved() == "a 400\nb 400\nc 100\n"
}

test "a limits file that isn't this rack's is left alone" {
  io.make_folders("live")
  io.save("live/limits", "z 20\n")
  expect started() fails :bad_limits(watt_lines.BadLine { fault: :unknown_device, .. })
  expect saved() == "z 20\n"
}

test "a device that doesn't report counts as drawing its limit" {
  var arbiter = started()
  arbiter.receive("a 400\nc 300\n")
  expect saved() == "a 400\nb 400\nc 350\n"
  expect arbiter.app.warning == "No reading, so counted at limit: b"
}

test "a throttled device that doesn't report counts at its limit, and not at its maximum" {
  var arbiter = started()
  arbiter.receive(overloaded)
  arbiter.receive("a 400\nb 250\n")
  expect arbiter.app.rack.total() == 1000 and arbiter.app.decision == :hold
  expect saved() == "a 400\nb 400\nc 350\n"
}

test "one file that keeps coming with a device left out settles, and then stays put" {
  var arbiter = started()
  for limit in [350, 300, 250, 250, 250, 250] {
    arbiter.receive("a 400\nb 330\n")
    expect saved() == "a 400\nb 400\nc {limit}\n"
  }

  for limit in [300, 350, 350, 350] {
    arbiter.receive("a 400\nb 170\n")
    expect saved() == "a 400\nb 400\nc {limit}\n"
  }
}

test "the warning names each device that's left out, until they're all back" {
  var arbiter = started()
  arbiter.receive("b 100\n")
  expect arbiter.app.warning == "No reading, so counted at limit: a, c"
  arbiter.receive(overloaded)
  expect arbiter.app.warning == ""
}

test "a search carries on through a live reading, whether it's whole, partial or refused" {
  var arbiter = started()
  arbiter.app.search("b")
  arbiter.receive(each(overloaded, "a 400\n", "a lot\n"))
  expect (arbiter.app.query, arbiter.app.selected) == ("b", 1) and arbiter.app.matches == [1]
}

test "a reading that's missing, empty or malformed changes nothing" {
  var arbiter = started()
  arbiter.poll()
  expect arbiter.app.warning.contains("no such file")
  arbiter.receive("")
  arbiter.receive("a 400\nb 400\nc 40")
  expect arbiter.app.warning.starts_with("Not arbitrating: in readings, line 3")
  expect arbiter.app.decision is none and saved() == "a 400\nb 400\nc 400\n"
}

test "a decision that can't be saved isn't shown, and is tried again" {
  var arbiter = started()
  io.save("live/readings", overloaded)
  Fs.free_bytes = 0
  for _ in 0..3 { arbiter.poll() }
  expect arbiter.app.warning.starts_with("Not arbitrating")
  expect limits(arbiter.app.rack) == [400, 400, 400]
  Fs.free_bytes = 1_000_000
  arbiter.poll()
  expect saved() == "a 400\nb 400\nc 350\n" and arbiter.app.warning == ""
}

test "after a power cut during a save, a restart finds the old limits or the new" {
  var arbiter = started()
  arbiter.receive(overloaded)
  io.save("live/readings", overloaded)
  Disk.power_loss_after = each(0..8)
  arbiter.poll()
  Disk.restart(each(0..10))
  resumed = limits(started().app.rack)
  expect resumed == [400, 400, 350] or resumed == [400, 400, 300]
}

test "the limits of an earlier run outlast a power cut during or after a start" {
  var arbiter = started()
  arbiter.receive(overloaded)
  Disk.power_loss_after = each(0..12)
  _ = started() catch _ { arbiter }
  Disk.restart(each(0..10))
  expect limits(started().app.rack) == [400, 400, 350]
}

test "a name that isn't UTF-8 is one that isn't in the rack" {
  var arbiter = started()
  io.save("live/readings", concat(["a 400\nb", [0xff], " 400\n"]))
  arbiter.poll()
  expect arbiter.app.warning
    == "No reading, so counted at limit: b, c\nNot in the rack, but counted: b\u{fffd}"
  expect arbiter.app.rack.total() == 1600 and saved() == "a 400\nb 400\nc 350\n"
}

test "whichever call of the disk fails, the retry leaves the device one step down and no more" {
  var arbiter = started()
  io.save("live/readings", overloaded)
  Fs.failing_calls = [each(0..40)]
  for _ in 0..3 { arbiter.poll() }
  Fs.failing_calls = []
  expect saved() == "a 400\nb 400\nc 350\n" and limits(arbiter.app.rack) == [400, 400, 350]
  expect arbiter.app.changes.size == 1

  // A warning about the failure may stay until the next reading.
  arbiter.receive(overloaded)
  expect saved() == "a 400\nb 400\nc 300\n" and arbiter.app.warning == ""
}

test "a limits file that can't be read isn't taken for a missing one" {
  io.make_folders("live")
  io.save("live/limits", [0xff])
  expect started() fails :unusable(io.Error { reason: :not_utf8, .. })
  expect io.read("live/limits") == [0xff]
}

test "an empty or blank file isn't a reading, and doesn't put off the warning" {
  var arbiter = started()
  arbiter.receive(each("", "\n", " \r\n"), 10s)
  expect arbiter.app.decision is none and saved() == "a 400\nb 400\nc 400\n"
  expect arbiter.app.warning == "Not arbitrating: no new reading for 10 s"
}

test "a reading that may be cut short is refused whole, and the next good one is used" {
  var arbiter = started()
  arbiter.receive(overloaded + each("z 1", "a 1", "c", "c 1"))
  expect arbiter.app.warning.starts_with("Not arbitrating: in readings, line 4")
  expect saved() == "a 400\nb 400\nc 400\n"
  arbiter.receive(overloaded)
  expect saved() == "a 400\nb 400\nc 350\n" and arbiter.app.warning == ""
}

test "readings that aren't in a plain file aren't opened" {
  var arbiter = started()
  io.make_folders("live/readings")
  arbiter.poll()
  expect arbiter.app.warning == "Not arbitrating: {io.error("live/readings", :not_file)}"
}

test "a throttle that the collector has applied isn't taken back because a sync failed" {
  var arbiter = started()
  io.save("live/readings", "a 300\nb 320\nc 400\n")
  Fs.syncs_before_failure = 2  // Only the last sync fails.
  arbiter.poll()
  Fs.syncs_before_failure = none
  expect saved() == "a 400\nb 400\nc 350\n"
  expect arbiter.app.warning.starts_with("A power cut may undo the latest limits")

  // That leaves 30 W spare, which is inside the margin.
  arbiter.receive("a 300\nb 320\nc 350\n")
  expect saved() == "a 400\nb 400\nc 350\n" and arbiter.app.warning == ""
}

test "a sync that fails doesn't hide what was wrong with the reading" {
  var arbiter = started()
  io.save("live/readings", "{overloaded}z 1\n")
  Fs.syncs_before_failure = 2
  arbiter.poll()
  expect arbiter.app.warning.starts_with("Not in the rack, but counted: z\nA power cut may undo")
}

test "a decision that's shown with no warning outlasts a power cut" {
  var arbiter = started()
  arbiter.receive(overloaded)
  Disk.restart(each(0..10))
  expect saved() == "a 400\nb 400\nc 350\n"
}

test "a draft that a crash left behind doesn't get in the way" {
  var arbiter = started()
  io.save("live/.limits.draft", "a 1")
  arbiter.receive(overloaded)
  expect saved() == "a 400\nb 400\nc 350\n" and io.list_names("live") == ["limits", "readings"]
}

test "a limits file that's removed comes back with the next decision" {
  var arbiter = started()
  io.remove("live/limits")
  arbiter.receive(overloaded)
  expect saved() == "a 400\nb 400\nc 350\n"
}

test "a limits file that's a link is refused" {
  io.make_folders("live")
  io.save("live/applied", "c 200\n")
  file_details.make_symlink("applied", "live/limits")
  expect started() fails :unusable(io.Error { reason: :link, .. })
}

test "a link that takes the place of the limits later is replaced by the next decision" {
  var arbiter = started()
  io.rename("live/limits", "live/applied")
  file_details.make_symlink(each("applied", "missing"), "live/limits")
  arbiter.receive(overloaded)
  expect saved() == "a 400\nb 400\nc 350\n"
  expect io.read_text("live/applied") == "a 400\nb 400\nc 400\n"
}

test "the limits keep their permissions" {
  var arbiter = started()
  file_details.chmod("live/limits", 0o640)
  arbiter.receive(overloaded)
  expect saved() == "a 400\nb 400\nc 350\n"
  expect file_details.metadata("live/limits", false)?.mode == 0o640
}

type Calls = Int where 0 <= it <= 30

// What happens at one look: whether there's a new reading, and which calls of the disk fail.
data Look { draw: u8?, failing_calls: List<Calls> }

test "whatever fails, the arbiter's limits are the ones that the collector has" (
  looks: List<Look>,
) {
  var arbiter = started()
  for look in looks {
    if look.draw is some(draw) { io.save("live/readings", "a 400\nb 400\nc {draw}\n") }
    Fs.failing_calls = look.failing_calls.map(calls => Int(calls))
    arbiter.poll()
    Fs.failing_calls = []
    expect saved() == watt_lines.format_limits(arbiter.app.rack)
  }
}

// The arbiter has throttled c, and then its folder is moved away.
fn without_folder() -> Arbiter {
  var arbiter = started()
  arbiter.receive(overloaded, 5s)
  io.rename("live", "old")
  arbiter
}

test "a new folder gets the limits in force, and its 10 s count from the last reading" {
  var arbiter = without_folder()
  arbiter.poll(6s)
  expect arbiter.app.warning.starts_with("Not arbitrating: can't use the folder")
  io.make_folders("live")
  arbiter.receive(overloaded, 15s)
  expect saved() == "a 400\nb 400\nc 350\n"
  expect arbiter.app.warning == "Not arbitrating: no new reading for 10 s"
}

test "an arbiter waits for another that took the new folder first, and carries on from it" {
  var arbiter = without_folder()
  io.make_folders("live")
  other = io.lock("live/")
  io.save("live/limits", "a 400\nb 300\nc 100\n")
  arbiter.receive(overloaded, 6s)
  expect arbiter.app.warning == "Not arbitrating: another arbiter is using that folder"
  expect saved() == "a 400\nb 300\nc 100\n"

  _ = take other
  arbiter.poll(7s)
  expect limits(arbiter.app.rack) == [400, 300, 100] and saved() == "a 400\nb 300\nc 100\n"
  arbiter.receive(overloaded, 8s)
  expect saved() == "a 400\nb 250\nc 100\n" and arbiter.app.warning == ""
}

test "a folder that's moved away and back is used again" {
  var arbiter = without_folder()
  arbiter.poll(6s)
  io.rename("old", "live")
  arbiter.poll(7s)
  arbiter.receive(overloaded, 8s)
  expect saved() == "a 400\nb 400\nc 300\n"
  expect io.lock("live/", 0s) fails io.Error { reason: :busy, .. }
}

type SavedLimit = Int where 0 <= it <= 500

test "a new folder changes the limits that it holds, and nothing else" (
  saved_limits: [SavedLimit?; 3],
  moves: List<Bool>,
) {
  var arbiter = without_folder()
  arbiter.app.select(1)
  for is_up in moves {
    arbiter.app.move_selected(if is_up { :up } else { :down })
  }

  before = copy arbiter.app.rack

  var lines = ""
  for at in reverse 0..3 {
    if saved_limits[at] is some(limit) { lines.add("{before.devices[at].name} {limit}\n") }
  }

  io.make_folders("live")
  io.save("live/limits", lines)
  arbiter.poll(6s)
  expect arbiter.app.rack.policy == before.policy and arbiter.app.rack.total() == before.total()
  expect names(arbiter.app.rack) == names(before)
    and saved() == watt_lines.format_limits(arbiter.app.rack)
  for at, device in arbiter.app.rack.devices {
    expect device.limit == min(max(Int(saved_limits[at] else before.devices[at].limit), 100), 400)
  }
}

// The first three are the rack's devices.
type Server = a | b | c | new1 | new2
type Draw = Int where 0 <= it <= 600

table BadWatts | text: Str {
  negative     | " -1"
  signed       | " +1"
  fraction     | " 280.5"
  word         | " N/A"
  too_large    | " 1000000001"
  after_tab    | "\t100"
  missing      | ""
}

type Line = good(Server, Draw) | huge(Server) | bad(Server, BadWatts) | blank

fn Line.text(self) -> Text {
  match self {
    :good(server, draw) => "{server.name} {draw}\n"
    :huge(server) => "{server.name} 1000000000\r\n"
    :bad(server, watts) => "{server.name}{watts.text}\n"
    :blank => " \n"
  }
}

fn good_draws(lines: [Line], server: Server) -> List<Int> {
  lines.filter_map(line => match line {
    :good(named, draw) if named == server => some(Int(draw))
    :huge(named) if named == server => some(1_000_000_000)
    else => none
  })
}

// A plain model of a decision on the sample rack.
fn limits_after(take limits: List<Int>, draws: [Int], total: Int, holds_back: Bool) -> List<Int> {
  if total > 1000 and [2, 1, 0].first_where(at => min(limits[at], draws[at]) > 100) is some(at) {
    limits[at] -= 50
  }

  if total < 900 and not holds_back and limits.find_where(limit => limit < 400) is some(at) {
    limits[at] += 50
  }

  limits
}

test "a reading with a draw for any device gets one decision, whatever else it holds" (
  readings: List<List<Line>>,
) {
  var arbiter = started(), expected: List<Int> = [400, 400, 400]
  for lines in readings {
    arbiter.receive(lines.map(line => line.text()).join(""))
    arbiter.poll()

    devices = [Server.a, :b, :c]
    left_out = devices.filter(device => good_draws(lines, device).size != 1)
    warning = arbiter.app.warning
    if left_out.size < 3 {
      draws = List.filled_by(3, at => {
        if left_out.has(devices[at]) { expected[at] } else { good_draws(lines, devices[at])[0] }
      })

      total = draws.sum() + good_draws(lines, :new1).sum() + good_draws(lines, :new2).sum()
      stray = lines.find_where(line => line is :bad(:new1 | :new2, _) | :bad(_, :after_tab))
      expected = limits_after(expected, draws, total, holds_back: stray is not none)
      expect arbiter.app.rack.total() == total and not warning.contains("Not arbitrating")

      // The warning gives the first stray and skipped lines, and each name that it should, once.
      expect warning.starts_with("Holding power back") == (stray is not none)
      words = warning.replace(",", "").replace("\n", " ").words().list()
      skipped = lines.find_where(line => line is :bad(_, _)).map(at => at + 1)
      expect words.filter_map(word => word.to_int())
        == [stray.map(at => at + 1), skipped].filter_map(number => number)
      listed = warning.lines()
        .filter(line => not line.starts_with("Holding power back"))
        .filter_map(line => line.cut(':').1)
        .flat_map(names => { names.split(',').map(name => "{name.trim()}") })

      unlisted = [Server.new1, :new2].filter(server => not good_draws(lines, server).is_empty())
      expect listed.sorted() == (left_out + unlisted).map(server => "{server.name}")
      expect warning.is_empty() == (skipped is none and listed.is_empty())
    } else if lines.any(line => line is not :blank) {
      expect warning.starts_with("Not arbitrating")
    }

    expect saved() == "a {expected[0]}\nb {expected[1]}\nc {expected[2]}\n"
  }
}

// How a device's sensor appears in a reading.
type Sensor = works | broken(BadWatts) | doubled | absent

fn Sensor.lines(self, name: Str, draw: Int) -> Text {
  match self {
    :works => "{name} {draw}\n"
    :broken(watts) => "{name}{watts.text}\n"
    :doubled => "{name} {draw}\n{name} {draw}\n"
    :absent => ""
  }
}

// What each device wants, and what a server that isn't in the rack draws.
data Load { demands: [Draw; 3], unlisted: Draw }

fn Load.draws(self, rack: Rack) -> List<Int> {
  List.filled_by(3, at => min(Int(@demands[at]), Int(rack.devices[at].limit)))
}

// Sends one reading of a real load, and returns how far the limits rose in all.
// `other` is what has become of the line for the server that isn't in the rack, if it's bad.
fn Arbiter.measure(edit self, load: Load, sensors: [Sensor], other: BadWatts?) -> Int {
  before = limits(@app.rack).sum()
  var readings = if other is some(bad) { "new1{bad.text}\n" } else { "new1 {load.unlisted}\n" }
  for at, draw in load.draws(@app.rack) {
    readings.add(sensors[at].lines(@app.rack.devices[at].name, draw))
  }

  @receive(readings)
  limits(@app.rack).sum() - before
}

fn throttled_by(steps: u8) -> Arbiter {
  var arbiter = started()
  for _ in 0..steps % 19 { arbiter.receive(overloaded) }
  arbiter
}

test "a steady load doesn't flap while the same lines stay bad" (
  steps: u8,
  load: Load,
  sensors: [Sensor; 3],
  other: BadWatts?,
) {
  var arbiter = throttled_by(steps), moves = List<Int>()
  for _ in 0..20 { moves.push(arbiter.measure(load, sensors, other)) }
  expect moves.all(rise => rise <= 0) or moves.all(rise => rise >= 0)
  expect moves.last() == 0
}

test "no release takes a steady load over the cap, even as bad lines come and go" (
  steps: u8,
  load: Load,
  readings: List<([Sensor; 3], BadWatts?)>,
) {
  var arbiter = throttled_by(steps)
  for (sensors, other) in readings {
    if arbiter.measure(load, sensors, other) > 0 {
      expect load.draws(arbiter.app.rack).sum() + load.unlisted <= 1000
    }
  }
}

test "a device with no saved line keeps its place, and the rest are in their saved order" (
  servers: List<Server>,
  has_blank_lines: Bool,
) {
  listed = Set.of(servers.map(server => "{server.name}")).keys()
  line_end = if has_blank_lines { " \r\n\n" } else { "\n" }
  io.make_folders("live")
  io.save("live/limits", listed.map(name => " {name} {200 + name.size}{line_end}").join(""))
  arbiter = started(rack_of(Server.all.map(server => server.name), rebalances: true))

  var left = copy listed, expected = ""
  for server in Server.all {
    name = if listed.has(server.name) { left.remove(0) } else { "{server.name}" }
    expected.add("{name} {if listed.has(name) { 200 + name.size } else { 400 }}\n")
  }

  expect saved() == expected and watt_lines.format_limits(arbiter.app.rack) == expected
}

// The arbiter keeps its order, and c is selected.
fn keeping_order() -> Arbiter {
  var arbiter = started(rack_of(["a", "b", "c"], rebalances: true))
  arbiter.app.select(2)
  arbiter
}

test "a move that can't be saved stands, with one warning that goes once it's written" {
  var arbiter = keeping_order()
  arbiter.app.move_selected(:up)
  Fs.free_bytes = 0
  for _ in 0..3 { arbiter.poll() }
  expect names(arbiter.app.rack) == ["a", "c", "b"] and saved() == "a 400\nb 400\nc 400\n"
  expect arbiter.app.order_warning.starts_with("The new order isn't saved")
  expect arbiter.app.order_warning.lines().size == 1
  Fs.free_bytes = 1_000_000
  arbiter.poll()
  expect saved() == "a 400\nc 400\nb 400\n" and arbiter.app.order_warning == ""
}

test "a saved move outlasts a power cut, and isn't written again" {
  var arbiter = keeping_order()
  arbiter.app.move_selected(:up)
  arbiter.poll()
  version = io.stat("live/limits")
  arbiter.poll(1s)
  expect io.stat("live/limits") == version
  Disk.restart(each(0..10))
  expect saved() == "a 400\nc 400\nb 400\n"
}

test "a move that's undone is saved, whichever call failed as it was first written" {
  var arbiter = keeping_order()
  arbiter.app.move_selected(:up)
  Fs.failing_calls = [each(0..40)]
  arbiter.poll()
  Fs.failing_calls = []
  arbiter.app.move_selected(:down)
  arbiter.poll(1s)
  expect saved() == "a 400\nb 400\nc 400\n" and arbiter.app.order_warning == ""
}

test "a move that's undone is saved, even if only a decision had written it" {
  var arbiter = keeping_order()
  arbiter.app.move_selected(:up)
  io.save("live/readings", overloaded)
  arbiter.folder.feed.poll("live", edit arbiter.app, 0s)
  expect saved() == "a 400\nc 400\nb 350\n"
  arbiter.app.move_selected(:down)
  arbiter.poll()
  expect saved() == "a 400\nb 350\nc 400\n"
}

test "a folder that takes the locked one's name just after the check isn't written to" {
  arbiter = keeping_order()
  io.rename("live", "old")
  io.make_folders("live")
  var order = arbiter.folder.order else panic("it's kept")
  expect order.save("live", arbiter.app) fails io.Error { reason: :changed, .. }
  expect io.list_names("live").is_empty()
}

type Incident = raise | lower | new_folder | look(Look)

test "whatever fails, a look leaves the right watts, and the order or else a warning" (
  incidents: List<Incident>,
) {
  var arbiter = keeping_order()
  for round, incident in incidents + [:look(Look { draw: none, failing_calls: [] })] {
    match incident {
      :raise => arbiter.app.move_selected(:up)
      :lower => arbiter.app.move_selected(:down)
      :new_folder => {
        io.rename("live", "./old{round}")
        io.make_folders("live")
        io.copy_file("./old{round}/limits", "live/limits")
      }
      :look(look) => {
        if look.draw is some(draw) { io.save("live/readings", "a 400\nb 400\nc {draw}\n") }
        order = names(arbiter.app.rack)
        Fs.failing_calls = look.failing_calls.map(calls => Int(calls))
        arbiter.poll()
        Fs.failing_calls = []

        in_force = watt_lines.format_limits(arbiter.app.rack)
        expect names(arbiter.app.rack) == order
          and saved().lines().sorted() == in_force.lines().sorted()
        expect saved() == in_force or not arbiter.app.order_warning.is_empty()
        expect arbiter.app.order_warning.is_empty() or not look.failing_calls.is_empty()
      }
    }
  }
}

// These all have the same size, and the usable ones are over the cap.
table Contents | text: Str               | is_usable: Bool {
  usual        | overloaded              | true
  other        | "a 400\nb 400\nc 399\n" | true
  cut_short    | "a 400\nb 400\nc 4000"  | false
  empty_lines  | "{"\n".repeat(18)}"     | false
}

type Happening = renamed_in(Contents) | removed | chmod | linked | restart | look | look_when_full

test "each usable file that's new at a look gets one decision, though all have one size and time" (
  happenings: List<Happening>,
) {
  lab = rack_with_steps([("a", 1), ("b", 1), ("c", 1)])
  var arbiter = started(lab), is_due = false, decisions = 0
  for round, happening in happenings + [:look] {
    match happening {
      :renamed_in(contents) => {
        io.save("live/next", contents.text)
        file_details.set_times("live/next", FileTime.from_seconds(1), FileTime.from_seconds(1))
        io.rename("live/next", "live/readings")
        is_due = contents.is_usable
      }
      :removed => {
        io.remove("live/readings")
        is_due = false
      }
      :chmod => if io.exists("live/readings") { file_details.chmod("live/readings", 0o600) }
      :linked => if io.exists("live/readings") {
        file_details.make_hard_link("live/readings", "./copy{round}")
      }
      :restart => {
        arbiter = started(lab)
        is_due = false
      }
      :look => {
        arbiter.poll()
        if is_due { decisions += 1 }
        is_due = false
      }
      :look_when_full => {
        Fs.write_errors_one_in = 1
        arbiter.poll()
        Fs.write_errors_one_in = 0
      }
    }

    expect limits(arbiter.app.rack).sum() == 1200 - decisions
  }
}

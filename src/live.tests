import system { FakeDisk }
import ./live/feed { HeldReading, ReadingHolder }
import ./live/folder_lock { LockHolder }
import ./live/helpers { Arbiter, Look, overloaded, saved, started }
import ./samples { limits, names, rack_of }

with Fs, Disk, FileInfo, FileControl = FakeDisk.new(),
  HeldLock = LockHolder.new(),
  HeldReading = ReadingHolder.new()

// A folder that's made anew

// The arbiter has throttled c, and then its folder is moved away.
fn without_folder() -> Arbiter {
  var arbiter = started()
  arbiter.receive(overloaded, 5s)
  io.rename("live", "old")
  arbiter
}

test "a new folder gets the limits in force, and its 10 s count from the last reading" {
  var arbiter = without_folder()
  arbiter.poll(6s)
  expect arbiter.app.warning.starts_with("Not arbitrating: can't use the folder")
  io.make_folders("live")
  arbiter.receive(overloaded, 15s)
  expect saved() == "a 400\nb 400\nc 350\n"
  expect arbiter.app.warning == "Not arbitrating: no new reading for 10 s"
}

test "an arbiter waits for another that took the new folder first, and carries on from it" {
  var arbiter = without_folder()
  io.make_folders("live")
  other = io.lock("live/")
  io.save("live/limits", "a 400\nb 300\nc 100\n")
  arbiter.receive(overloaded, 6s)
  expect arbiter.app.warning == "Not arbitrating: another arbiter is using that folder"
  expect saved() == "a 400\nb 300\nc 100\n"

  _ = take other
  arbiter.poll(7s)
  expect limits(arbiter.app.rack) == [400, 300, 100] and saved() == "a 400\nb 300\nc 100\n"
  arbiter.receive(overloaded, 8s)
  expect saved() == "a 400\nb 250\nc 100\n" and arbiter.app.warning == ""
}

test "a folder that's moved away and back is used again" {
  var arbiter = without_folder()
  arbiter.poll(6s)
  io.rename("old", "live")
  arbiter.poll(7s)
  arbiter.receive(overloaded, 8s)
  expect saved() == "a 400\nb 400\nc 300\n"
  expect io.lock("live/", 0s) fails io.Error { reason: :busy, .. }
}

type SavedLimit = Int where 0 <= it <= 500

test "a new folder changes the limits that it holds, and nothing else" (
  saved_limits: [SavedLimit?; 3],
  moves: List<Bool>,
) {
  var arbiter = without_folder()
  arbiter.app.select(1)
  for is_up in moves {
    arbiter.app.move_selected(if is_up { :up } else { :down })
  }

  before = copy arbiter.app.rack

  var lines = ""
  for at in reverse 0..3 {
    if saved_limits[at] is some(limit) { lines.add("{before.devices[at].name} {limit}\n") }
  }

  io.make_folders("live")
  io.save("live/limits", lines)
  arbiter.poll(6s)
  expect arbiter.app.rack.policy == before.policy and arbiter.app.rack.total() == before.total()
  expect names(arbiter.app.rack) == names(before)
    and saved() == watt_lines.format_limits(arbiter.app.rack)
  for at, device in arbiter.app.rack.devices {
    expect device.limit == min(max(Int(saved_limits[at] else before.devices[at].limit), 100), 400)
  }
}

// The kept order

// Each has a size of its own, which tells their saved limits apart.
type Name = a | bb | ccc | dddd | eeeee

test "a device with no saved line keeps its place, and the rest are in their saved order" (
  saved_names: List<Name>,
  has_blank_lines: Bool,
) {
  listed = Set.of(saved_names.map(device => "{device.name}")).keys()
  line_end = if has_blank_lines { " \r\n\n" } else { "\n" }
  io.make_folders("live")
  io.save("live/limits", listed.map(name => " {name} {200 + name.size}{line_end}").join(""))
  arbiter = started(rack_of(Name.all.map(device => device.name), rebalances: true))

  var left = copy listed, expected = ""
  for device in Name.all {
    name = if listed.has(device.name) { left.remove(0) } else { "{device.name}" }
    expected.add("{name} {if listed.has(name) { 200 + name.size } else { 400 }}\n")
  }

  expect saved() == expected and watt_lines.format_limits(arbiter.app.rack) == expected
}

// The arbiter keeps its order, and c is selected.
fn keeping_order() -> Arbiter {
  var arbiter = started(rack_of(["a", "b", "c"], rebalances: true))
  arbiter.app.select(2)
  arbiter
}

test "a move that can't be saved stands, with one warning that goes once it's written" {
  var arbiter = keeping_order()
  arbiter.app.move_selected(:up)
  Fs.free_bytes = 0
  for _ in 0..3 { arbiter.poll() }
  expect names(arbiter.app.rack) == ["a", "c", "b"] and saved() == "a 400\nb 400\nc 400\n"
  expect arbiter.app.order_warning.starts_with("The new order isn't saved")
  expect arbiter.app.order_warning.lines().size == 1
  Fs.free_bytes = 1_000_000
  arbiter.poll()
  expect saved() == "a 400\nc 400\nb 400\n" and arbiter.app.order_warning == ""
}

test "a saved move outlasts a power cut, and isn't written again" {
  var arbiter = keeping_order()
  arbiter.app.move_selected(:up)
  arbiter.poll()
  version = io.stat("live/limits")
  arbiter.poll(1s)
  expect io.stat("live/limits") == version
  Disk.restart(each(0..10))
  expect saved() == "a 400\nc 400\nb 400\n"
}

test "a move that's undone is saved, whichever call failed as it was first written" {
  var arbiter = keeping_order()
  arbiter.app.move_selected(:up)
  Fs.failing_calls = [each(0..40)]
  arbiter.poll()
  Fs.failing_calls = []
  arbiter.app.move_selected(:down)
  arbiter.poll(1s)
  expect saved() == "a 400\nb 400\nc 400\n" and arbiter.app.order_warning == ""
}

test "a move that's undone is saved, even if only a decision had written it" {
  var arbiter = keeping_order()
  arbiter.app.move_selected(:up)
  io.save("live/readings", overloaded)
  arbiter.folder.feed.poll("live", edit arbiter.app, 0s)
  expect saved() == "a 400\nc 400\nb 350\n"
  arbiter.app.move_selected(:down)
  arbiter.poll()
  expect saved() == "a 400\nb 350\nc 400\n"
}

test "a folder that takes the locked one's name just after the check isn't written to" {
  arbiter = keeping_order()
  io.rename("live", "old")
  io.make_folders("live")
  var order = arbiter.folder.order else panic("it's kept")
  expect order.save("live", arbiter.app) fails io.Error { reason: :changed, .. }
  expect io.list_names("live").is_empty()
}

type Incident = raise | lower | new_folder | look(Look)

test "whatever fails, a look leaves the right watts, and the order or else a warning" (
  incidents: List<Incident>,
) {
  var arbiter = keeping_order()
  for round, incident in incidents + [:look(Look { draw: none, failing_calls: [] })] {
    match incident {
      :raise => arbiter.app.move_selected(:up)
      :lower => arbiter.app.move_selected(:down)
      :new_folder => {
        io.rename("live", "./old{round}")
        io.make_folders("live")
        io.copy_file("./old{round}/limits", "live/limits")
      }
      :look(look) => {
        if look.draw is some(draw) { io.save("live/readings", "a 400\nb 400\nc {draw}\n") }
        order = names(arbiter.app.rack)
        Fs.failing_calls = look.failing_calls.map(calls => Int(calls))
        arbiter.poll()
        Fs.failing_calls = []

        in_force = watt_lines.format_limits(arbiter.app.rack)
        expect names(arbiter.app.rack) == order
          and saved().lines().sorted() == in_force.lines().sorted()
        expect saved() == in_force or not arbiter.app.order_warning.is_empty()
        expect arbiter.app.order_warning.is_empty() or not look.failing_calls.is_empty()
      }
    }
  }
}

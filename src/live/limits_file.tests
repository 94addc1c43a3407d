import file_details
import system { FakeDisk }
import /src/samples { limits }
import ./feed { HeldReading, ReadingHolder }
import ./folder_lock { HeldLock, LockHolder }
import ./helpers { Look, overloaded, saved, started }

with Fs, Disk, FileInfo, FileControl = FakeDisk.new(),
  HeldLock = LockHolder.new(),
  HeldReading = ReadingHolder.new()

// At a start

test "a restart keeps the limits, and doesn't use the old reading" {
  var first = started()
  first.receive(overloaded)
  var second = started()
  second.poll()
  expect limits(second.app.rack) == [400, 400, 350] and saved() == "a 400\nb 400\nc 350\n"
}

test "a saved limit is brought into a range that has changed" {
  io.make_folders("live")
  io.save("live/limits", "c 20\na 900\n")
  _ = started()
  expect saved() == "a 400\nb 400\nc 100\n"
}

test "a limits file that isn't this rack's is left alone" {
  io.make_folders("live")
  io.save("live/limits", "z 20\n")
  expect started() fails :bad_limits(watt_lines.BadLine { fault: :unknown_device, .. })
  expect saved() == "z 20\n"
}

test "a limits file that can't be read isn't taken for a missing one" {
  io.make_folders("live")
  io.save("live/limits", [0xff])
  expect started() fails :unusable(io.Error { reason: :not_utf8, .. })
  expect io.read("live/limits") == [0xff]
}

test "a limits file that's a link is refused" {
  io.make_folders("live")
  io.save("live/applied", "c 200\n")
  file_details.make_symlink("applied", "live/limits")
  expect started() fails :unusable(io.Error { reason: :link, .. })
}

test "the limits of an earlier run outlast a power cut during or after a start" {
  var arbiter = started()
  arbiter.receive(overloaded)
  Disk.power_loss_after = each(0..12)
  _ = started() catch _ { arbiter }
  Disk.restart(each(0..10))
  expect limits(started().app.rack) == [400, 400, 350]
}

// At a decision

test "the limits keep their permissions" {
  var arbiter = started()
  file_details.chmod("live/limits", 0o640)
  arbiter.receive(overloaded)
  expect saved() == "a 400\nb 400\nc 350\n"
  expect file_details.metadata("live/limits", false)?.mode == 0o640
}

test "a limits file that's removed comes back with the next decision" {
  var arbiter = started()
  io.remove("live/limits")
  arbiter.receive(overloaded)
  expect saved() == "a 400\nb 400\nc 350\n"
}

test "a link that takes the place of the limits later is replaced by the next decision" {
  var arbiter = started()
  io.rename("live/limits", "live/applied")
  file_details.make_symlink(each("applied", "missing"), "live/limits")
  arbiter.receive(overloaded)
  expect saved() == "a 400\nb 400\nc 350\n"
  expect io.read_text("live/applied") == "a 400\nb 400\nc 400\n"
}

test "a draft that a crash left behind doesn't get in the way" {
  var arbiter = started()
  io.save("live/.limits.draft", "a 1")
  arbiter.receive(overloaded)
  expect saved() == "a 400\nb 400\nc 350\n" and io.list_names("live") == ["limits", "readings"]
}

// When the disk fails

test "a decision that can't be saved isn't shown, and is tried again" {
  var arbiter = started()
  io.save("live/readings", overloaded)
  Fs.free_bytes = 0
  for _ in 0..3 { arbiter.poll() }
  expect arbiter.app.warning.starts_with("Not arbitrating")
  expect limits(arbiter.app.rack) == [400, 400, 400]
  Fs.free_bytes = 1_000_000
  arbiter.poll()
  expect saved() == "a 400\nb 400\nc 350\n" and arbiter.app.warning == ""
}

test "whichever call of the disk fails, the retry leaves the device one step down and no more" {
  var arbiter = started()
  io.save("live/readings", overloaded)
  Fs.failing_calls = [each(0..40)]
  for _ in 0..3 { arbiter.poll() }
  Fs.failing_calls = []
  expect saved() == "a 400\nb 400\nc 350\n" and limits(arbiter.app.rack) == [400, 400, 350]
  expect arbiter.app.changes.size == 1

  // A warning about the failure may stay until the next reading.
  arbiter.receive(overloaded)
  expect saved() == "a 400\nb 400\nc 300\n" and arbiter.app.warning == ""
}

test "a throttle that the collector has applied isn't taken back because a sync failed" {
  var arbiter = started()
  io.save("live/readings", "a 300\nb 320\nc 400\n")
  Fs.syncs_before_failure = 2  // Only the last sync fails.
  arbiter.poll()
  Fs.syncs_before_failure = none
  expect saved() == "a 400\nb 400\nc 350\n"
  expect arbiter.app.warning.starts_with("A power cut may undo the latest limits")

  // That leaves 30 W spare, which is inside the margin.
  arbiter.receive("a 300\nb 320\nc 350\n")
  expect saved() == "a 400\nb 400\nc 350\n" and arbiter.app.warning == ""
}

test "a sync that fails doesn't hide what was wrong with the reading" {
  var arbiter = started()
  io.save("live/readings", "{overloaded}z 1\n")
  Fs.syncs_before_failure = 2
  arbiter.poll()
  expect arbiter.app.warning.starts_with("Not in the rack, but counted: z\nA power cut may undo")
}

test "a decision that's shown with no warning outlasts a power cut" {
  var arbiter = started()
  arbiter.receive(overloaded)
  Disk.restart(each(0..10))
  expect saved() == "a 400\nb 400\nc 350\n"
}

test "after a power cut during a save, a restart finds the old limits or the new" {
  var arbiter = started()
  arbiter.receive(overloaded)
  io.save("live/readings", overloaded)
  Disk.power_loss_after = each(0..8)
  arbiter.poll()
  Disk.restart(each(0..10))
  resumed = limits(started().app.rack)
  expect resumed == [400, 400, 350] or resumed == [400, 400, 300]
}

test "whatever fails, the arbiter's limits are the ones that the collector has" (
  looks: List<Look>,
) {
  var arbiter = started()
  for look in looks {
    if look.draw is some(draw) { io.save("live/readings", "a 400\nb 400\nc {draw}\n") }
    Fs.failing_calls = look.failing_calls.map(calls => Int(calls))
    arbiter.poll()
    Fs.failing_calls = []
    expect saved() == watt_lines.format_limits(arbiter.app.rack)
  }
}

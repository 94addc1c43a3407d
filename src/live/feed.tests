// Which files count as a new reading.
import system { FakeDisk, FileTime }
import /src/samples { limits, rack_with_steps }
import ./folder_lock { HeldLock, LockHolder }
import ./helpers { overloaded, saved, started }

with Fs, Disk, FileInfo, FileControl = FakeDisk.new(),
  HeldLock = LockHolder.new(),
  HeldReading = ReadingHolder.new()

test "each reading gets one decision, even if it repeats the last" {
  var arbiter = started()
  expect saved() == "a 400\nb 400\nc 400\n"
  arbiter.receive(overloaded)
  for _ in 0..5 { arbiter.poll() }
  expect saved() == "a 400\nb 400\nc 350\n"
  arbiter.receive(overloaded)
  expect saved() == "a 400\nb 400\nc 300\n"
}

test "when the collector stops, the limits hold and the operator is told" {
  var arbiter = started()
  for _ in 0..3 { arbiter.receive(overloaded) }
  arbiter.receive("a 1\nb 1\nc 1\n", 5s)
  arbiter.poll(14s)
  expect arbiter.app.warning == ""
  arbiter.poll(15s)
  expect arbiter.app.warning == "Not arbitrating: no new reading for 10 s"
  expect saved() == "a 400\nb 400\nc 300\n"
  arbiter.receive(overloaded, 20s)
  expect arbiter.app.warning == ""
}

test "a reading that can't be opened at the start doesn't stop it, and isn't used later" {
  io.make_folders("live")
  io.save("live/readings", overloaded)
  file_details.chmod("live/readings", 0)
  var arbiter = started()
  arbiter.poll()
  expect arbiter.app.warning.starts_with("Not arbitrating")
  file_details.chmod("live/readings", 0o600)
  arbiter.poll()
  expect arbiter.app.decision is none
}

test "a reading that's missing, empty or malformed changes nothing" {
  var arbiter = started()
  arbiter.poll()
  expect arbiter.app.warning.contains("no such file")
  arbiter.receive("")
  arbiter.receive("a 400\nb 400\nc 40")
  expect arbiter.app.warning.starts_with("Not arbitrating: in readings, line 3")
  expect arbiter.app.decision is none and saved() == "a 400\nb 400\nc 400\n"
}

test "an empty or blank file isn't a reading, and doesn't put off the warning" {
  var arbiter = started()
  arbiter.receive(each("", "\n", " \r\n"), 10s)
  expect arbiter.app.decision is none and saved() == "a 400\nb 400\nc 400\n"
  expect arbiter.app.warning == "Not arbitrating: no new reading for 10 s"
}

test "a reading that may be cut short is refused whole, and the next good one is used" {
  var arbiter = started()
  arbiter.receive(overloaded + each("z 1", "a 1", "c", "c 1"))
  expect arbiter.app.warning.starts_with("Not arbitrating: in readings, line 4")
  expect saved() == "a 400\nb 400\nc 400\n"
  arbiter.receive(overloaded)
  expect saved() == "a 400\nb 400\nc 350\n" and arbiter.app.warning == ""
}

test "readings that aren't in a plain file aren't opened" {
  var arbiter = started()
  io.make_folders("live/readings")
  arbiter.poll()
  expect arbiter.app.warning == "Not arbitrating: {io.error("live/readings", :not_file)}"
}

test "a search carries on through a live reading, whether it's whole, partial or refused" {
  var arbiter = started()
  arbiter.app.search("b")
  arbiter.receive(each(overloaded, "a 400\n", "a lot\n"))
  expect (arbiter.app.query, arbiter.app.selected) == ("b", 1) and arbiter.app.matches == [1]
}

// These all have the same size, and the usable ones are over the cap.
table Contents | text: Str               | is_usable: Bool {
  usual        | overloaded              | true
  other        | "a 400\nb 400\nc 399\n" | true
  cut_short    | "a 400\nb 400\nc 4000"  | false
  empty_lines  | "{"\n".repeat(18)}"     | false
}

type Happening = renamed_in(Contents) | removed | chmod | linked | restart | look | look_when_full

test "each usable file that's new at a look gets one decision, though all have one size and time" (
  happenings: List<Happening>,
) {
  lab = rack_with_steps([("a", 1), ("b", 1), ("c", 1)])
  var arbiter = started(lab), is_due = false, decisions = 0
  for round, happening in happenings + [:look] {
    match happening {
      :renamed_in(contents) => {
        io.save("live/next", contents.text)
        file_details.set_times("live/next", FileTime.from_seconds(1), FileTime.from_seconds(1))
        io.rename("live/next", "live/readings")
        is_due = contents.is_usable
      }
      :removed => {
        io.remove("live/readings")
        is_due = false
      }
      :chmod => if io.exists("live/readings") { file_details.chmod("live/readings", 0o600) }
      :linked => if io.exists("live/readings") {
        file_details.make_hard_link("live/readings", "./copy{round}")
      }
      :restart => {
        arbiter = started(lab)
        is_due = false
      }
      :look => {
        arbiter.poll()
        if is_due { decisions += 1 }
        is_due = false
      }
      :look_when_full => {
        Fs.write_errors_one_in = 1
        arbiter.poll()
        Fs.write_errors_one_in = 0
      }
    }

    expect limits(arbiter.app.rack).sum() == 1200 - decisions
  }
}

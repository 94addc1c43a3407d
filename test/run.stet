// Types into the built program, PROGRAM, on a terminal of its own, and checks what it draws.
import exec
import io
import settings
import system
import tasks
import extra/tui

const example: [u8] = embed "../examples/lab.json"
const readme_rack: [u8] = embed "../examples/rack.json"

const shift_up = "\x1b[1;2A"
const ctrl_d = "\x04"
const ctrl_l = "\x0c"
const ctrl_q = "\x11"

// `screen` is a terminal emulator, on which the program's output is played.
type Running { child: exec.Child, screen: tui.Pane }

fn start(command: exec.Command) -> Running {
  options = exec.Start {
    input: :terminal,
    output: :terminal,
    rows: 24,
    columns: 80,
    input_permit: exec.any_input(),
  }

  :started(child) = exec.start(command, options) else panic("it didn't start")
  Running { child, screen: tui.Pane.new(80, 24, 0) }
}

fn Running.wait_for(edit self, text: Str) {
  terminal = Exec.stream(@child, :input) else panic("it has no terminal")
  deadline = Clock.monotonic() + 30s
  while not @screen.frame(0).text().contains(text) {
    next = tasks.limit_waits(30s, () => terminal.next()) catch _ { none }
    if next is some(output) and Clock.monotonic() < deadline {
      _ = @screen.push(output)
    } else {
      panic("it didn't show {text}, but {@screen.frame(0).text()}")
    }
  }
}

fn Running.press(edit self, keys: Str, expected: Str) {
  terminal = Exec.stream(@child, :input) else panic("it has no terminal")
  terminal.add(keys.bytes)
  @wait_for(expected)
}

fn Running.quit(self) {
  terminal = Exec.stream(@child, :input) else panic("it has no terminal")
  terminal.add(ctrl_q.bytes)

  // Read to the end, since it can't end while the terminal's buffer is full.
  while tasks.limit_waits(30s, () => terminal.next()) is not none {}
  if not exec.wait_for_end(@child) is :exited(0) { panic("it didn't end cleanly") }
}

fn simulated_lab(program: system.Setting) {
  io.save("lab.json", example)
  var arbiter = start("{program} lab.json --every 10ms")
  arbiter.wait_for("▼ throttled")
  arbiter.wait_for("▲ released")
  arbiter.press("gpu7{shift_up}", "10 gpu7")
  arbiter.quit()
}

// This has far more devices than any rack, each with a maximum of 400 W. It returns their names.
// `last_fields` is added to the last device.
fn save_large_rack(last_fields: Str = "") -> List<Text> {
  names = List.filled_by(10_000, at => "node{at + 1}")
  devices = names.map(name => {
    more = if name == names.last() { last_fields } else { "" }
    "\{\"name\": \"{name}\", \"minimum\": 100, \"maximum\": 400{more}}"
  })

  policy = `"cap": 3000000, "step": 50, "margin": 100`
  io.save("large.json", "\{{policy}, \"devices\": [{devices.join(",")}]}")
  names
}

fn large_live_rack(program: system.Setting) {
  readings = save_large_rack().map(name => "{name} 400\n").join("")
  io.make_folders("live")

  var arbiter = start("{program} large.json --live live")
  arbiter.wait_for("waiting for a reading")
  io.save("live/readings", readings)
  arbiter.wait_for("throttled node10000 from 400 to 350 W")

  second = exec.run("{program} large.json --live live", timeout: 30s)
  if not second.error.contains("another arbiter") { panic("two arbiters ran at once") }

  arbiter.press("node10000{shift_up}", "9999 node10000")
  io.save("live/readings", readings)
  arbiter.wait_for("throttled node9999 from 400 to 350 W")
  arbiter.quit()
  if not io.read_text("live/limits").ends_with("node9998 400\nnode10000 350\nnode9999 350\n") {
    panic("the limits weren't saved")
  }
}

// The saved order is the reverse of the rack file's, and the rack is right at its cap.
fn large_rebalanced_rack(program: system.Setting) {
  busy = save_large_rack().reversed().map(name => "{name} 300\n").join("")
  io.make_folders("kept")
  io.save("kept/limits", busy)

  var arbiter = start("{program} large.json --live kept --rebalance")
  arbiter.wait_for("reordered")
  io.save("kept/readings", busy)
  arbiter.wait_for("making room for node10000")
  arbiter.wait_for("throttled node1 from 300 to 250 W")
  arbiter.press("node1{shift_up}", "9999 node1 ")
  arbiter.quit()
  if io.read_text("kept/limits")
      != busy.replace("node2 300\nnode1 300\n", "node1 250\nnode2 300\n") {
    panic("the order wasn't saved")
  }
}

// The only device with a step of its own is far out of sight.
fn large_rack_with_a_step(program: system.Setting) {
  readings = save_large_rack(`, "step": 80`).map(name => "{name} 400\n").join("")
  io.make_folders("stepped")

  var arbiter = start("{program} large.json --live stepped")
  arbiter.wait_for("Max Step State")
  io.save("stepped/readings", readings)
  arbiter.wait_for("throttled node10000 from 400 to 320 W")
  arbiter.press("node10000{shift_up}", "9999 node10000   400   320   100   400   80 throttled")
  io.save("stepped/readings", readings)
  arbiter.wait_for("throttled node9999 from 400 to 350 W")
  arbiter.quit()
}

fn large_bad_reading(program: system.Setting) {
  io.save("lab.json", example)
  io.make_folders("noisy")
  var arbiter = start("{program} lab.json --live noisy")
  arbiter.wait_for("waiting for a reading")

  noise = List.filled_by(200_000, at => "other{at} 1000000000\nother{at} N/A\n").join("")
  io.save("noisy/readings", "core-switch 100\n{"\x1b[2J".repeat(1_000_000)} 0\n{noise}")
  arbiter.wait_for("OVER by 2000000000")
  arbiter.wait_for("Holding power back: line 4 ")
  arbiter.wait_for("Skipped line 4,")
  arbiter.wait_for("Not in the rack, but counted: other0, other1,")
  arbiter.press("gpu7", "Find: gpu7")
  arbiter.quit()
}

fn readings_as_named_pipe(program: system.Setting) {
  io.save("lab.json", example)
  io.make_folders("piped")
  _ = exec.output("mkfifo piped/readings", timeout: 30s)
  var arbiter = start("{program} lab.json --live piped")
  arbiter.wait_for("Not arbitrating")
  arbiter.quit()
}

fn limits_as_named_pipe(program: system.Setting) {
  io.save("lab.json", example)
  io.make_folders("blocked")
  _ = exec.output("mkfifo blocked/limits", timeout: 30s)
  refused = exec.run("{program} lab.json --live blocked", timeout: 30s)
  if not refused.error.contains("blocked/limits") { panic("it didn't refuse the pipe") }
}

// Each Ctrl-L draws the whole screen again, and nothing reads it, so the terminal fills up.
fn stalled_terminal(program: system.Setting) {
  io.save("readme.json", readme_rack)
  io.make_folders("stalled")
  var arbiter = start("{program} readme.json --live stalled --rebalance --every 5s")
  arbiter.wait_for("waiting for a reading")
  arbiter.press(ctrl_d, "reordered")
  terminal = Exec.stream(arbiter.child, :input) else panic("it has no terminal")
  for _ in 0..100 {
    terminal.add(ctrl_l.bytes)
    _ = tasks.sleep(10ms)
  }

  _ = exec.stop(arbiter.child, :term, 30s)
  if io.read_text("stalled/limits") != "gpu7 700\nstorage 300\n" { panic("the move was lost") }
}

fn closed_terminal(program: system.Setting) {
  io.save("readme.json", readme_rack)
  io.make_folders("closed")
  var first = start("{program} readme.json --live closed")
  first.wait_for("waiting for a reading")
  io.save("closed/readings", "storage 300\ngpu7 700\n")
  first.wait_for("throttled gpu7 from 700 to 620 W")
  Net.close(Exec.stream(first.child, :input) else panic("it has no terminal"))
  ending = tasks.limit_waits(30s, () => exec.wait_for_end(first.child))
  if ending is not :exited(_) | :killed(_) { panic("it outlasted its terminal") }

  var second = start("{program} readme.json --live closed")
  second.wait_for("waiting for a reading")
  if io.read_text("closed/limits") != "storage 300\ngpu7 620\n" { panic("the limits were lost") }
  second.quit()
}

fn main() {
  program = settings.text("PROGRAM") else panic("PROGRAM isn't set")
  simulated_lab(program)
  large_live_rack(program)
  large_rebalanced_rack(program)
  large_rack_with_a_step(program)
  large_bad_reading(program)
  readings_as_named_pipe(program)
  limits_as_named_pipe(program)
  stalled_terminal(program)
  closed_terminal(program)
}

// The tests in this folder run main on a simulated machine, and play both its collector and its
// operator. This is what they share.
import extra/tui
import server/scenarios {
  HostProcess, becomes_true, main_host, read_file, start_command, wait, write_file,
}
import /src/main

// storage (100 to 300 W) is above gpu7 (150 to 700 W, with its own step of 80 W).
pub const readme_rack: Str = embed "../../examples/rack.json"
pub const lab_rack: Str = embed "../../examples/lab.json"

// This is README.md's rack, except that gpu7 moves by the rack's step.
pub const stepless_rack = `
  {"cap": 900, "step": 50, "margin": 100, "devices": [
    {"name": "storage", "minimum": 100, "maximum": 300},
    {"name": "gpu7", "minimum": 150, "maximum": 700}]}
  `

pub const three_device_rack = `
  {"cap": 1000, "step": 50, "margin": 100, "devices": [
    {"name": "storage", "minimum": 100, "maximum": 400},
    {"name": "gpu1", "minimum": 100, "maximum": 400},
    {"name": "gpu7", "minimum": 100, "maximum": 400}]}
  `

// These serve as readings or as limits. The first is for the rack of three devices.
pub const overloaded = "storage 400\ngpu1 400\ngpu7 400\n"
pub const both_at_300 = "storage 300\ngpu7 300\n"
pub const promoted = "gpu7 600\nstorage 300\n"

pub const storage_left_out = "No reading, so counted at limit: storage"

pub const shift_up = "\x1b[1;2A"
pub const shift_down = "\x1b[1;2B"
pub const ctrl_c = "\x03"
pub const ctrl_d = "\x04"
pub const ctrl_q = "\x11"
pub const ctrl_z = "\x1a"

// Plays a scene on a machine that has rack.json and the folder `live`. That's empty, except for any
// saved limits, and any reading that's left over from before the start.
pub fn on_rack(rack: Str, saved_limits: Str? = none, old_reading: Str? = none, scene: fn()) {
  scenarios.run(main.main, autostart: false, files: [("rack.json", rack.bytes)], () => {
    main_host().edit_disk(disk => { disk.folders["live"] = true })
    if saved_limits is some(limits) { write_file("live/limits", limits) }
    if old_reading is some(readings) { write_file("live/readings", readings) }
    scene()
  })
}

// The operator

// Runs the command, which may refuse to start.
pub fn launch_live(options: Str = "") -> HostProcess {
  start_command("rack.json --live live {options}", has_terminal: true)
}

pub fn start_live(options: Str = "") -> HostProcess {
  arbiter = launch_live(options)
  expect comes_to_show(arbiter, "waiting for a reading")
  arbiter
}

pub fn raise_gpu7(arbiter: HostProcess) {
  arbiter.type_text("gpu7{shift_up}")
  expect comes_to_show(arbiter, "1 gpu7")
}

pub fn quit(arbiter: HostProcess) {
  arbiter.type_text(ctrl_q)
  expect arbiter.wait_for_exit(1s) == 0
}

// The screen

pub fn screen(arbiter: HostProcess) -> Text {
  var pane = tui.Pane.new(80, 24, 0)
  _ = pane.push(arbiter.terminal_output().bytes)
  pane.frame(0).text()
}

pub fn shows(arbiter: HostProcess, text: Str) -> Bool { screen(arbiter).contains(text) }

pub fn comes_to_show(arbiter: HostProcess, text: Str) -> Bool {
  becomes_true(1s, () => shows(arbiter, text))
}

// Returns the rows between the total and the rule above the table.
pub fn warning(arbiter: HostProcess) -> List<Text> {
  rows = screen(arbiter).lines().map(row => "{row.trim()}")
  copy rows[2..rows.find_where(row => row.starts_with("─")) else panic("there's a rule")]
}

// Returns what the table has under this heading, from the top down.
pub fn column(arbiter: HostProcess, heading: Str) -> List<Text> {
  rows = screen(arbiter).lines().map(row => row.words().map(word => "{word}"))
  top = rows.find_where(row => row.has("Device")) else panic("there's a table")
  at = rows[top].find(heading) else panic("it has that column")
  rows[top + 1..].filter(row => row.first()?.to_int() is not none).map(row => row[at])
}

// Returns the limits that the table shows, as they'd be saved.
pub fn shown_limits(arbiter: HostProcess) -> Text {
  (names, limits) = (column(arbiter, "Device"), column(arbiter, "Limit"))
  List.filled_by(names.size, at => "{names[at]} {limits[at]}\n").join("")
}

// The collector

pub fn saved() -> Text { read_file("live/limits") else panic("there are limits") }

// Replaces the readings, and waits for the next look.
pub fn send(readings: Str) {
  write_file("live/readings", readings)
  wait(300ms)
}

// Every device reports its limit.
pub fn send_busy() { send(saved()) }

// Sends busy readings until one moves nothing, and returns how many came before it.
pub fn count_busy_moves() -> Int {
  for moves in 0..100 {
    before = saved()
    send_busy()
    if saved() == before { return moves }
  }

  panic("it never came to rest")
}

// A collector may start with a new folder when it restarts.
pub fn make_folder_anew(old_name: Path = "old") {
  main_host().edit_disk(disk => {
    with Fs = edit disk { expect Fs.rename(:path("live"), :path(old_name)) is :done }
    disk.folders["live"] = true
  })
}

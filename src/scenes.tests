// These tests run main on a simulated machine, and play both its collector and its operator.
import file_details
import sim
import system { FileTime }
import extra/tui
import server/scenarios {
  HostProcess, becomes_true, main_host, read_file, start_command, wait, write_file,
}
import ./main

with scenarios

// storage (100 to 300 W) is above gpu7 (150 to 700 W, with its own step of 80 W).
const readme_rack: Str = embed "../examples/rack.json"
const lab_rack: Str = embed "../examples/lab.json"

// This is README.md's rack, except that gpu7 moves by the rack's step.
const stepless_rack = `
  {"cap": 900, "step": 50, "margin": 100, "devices": [
    {"name": "storage", "minimum": 100, "maximum": 300},
    {"name": "gpu7", "minimum": 150, "maximum": 700}]}
  `

const three_device_rack = `
  {"cap": 1000, "step": 50, "margin": 100, "devices": [
    {"name": "storage", "minimum": 100, "maximum": 400},
    {"name": "gpu1", "minimum": 100, "maximum": 400},
    {"name": "gpu7", "minimum": 100, "maximum": 400}]}
  `

// These serve as readings or as limits. The first is for the rack of three devices.
const overloaded = "storage 400\ngpu1 400\ngpu7 400\n"
const both_at_300 = "storage 300\ngpu7 300\n"
const promoted = "gpu7 600\nstorage 300\n"

const shift_up = "\x1b[1;2A"
const shift_down = "\x1b[1;2B"
const ctrl_c = "\x03"
const ctrl_q = "\x11"
const ctrl_z = "\x1a"

// Plays a scene on a machine that has rack.json and the folder `live`. That's empty, except for any
// saved limits, and any reading that's left over from before the start.
fn on_rack(rack: Str, saved_limits: Str? = none, old_reading: Str? = none, scene: fn()) {
  scenarios.run(main.main, autostart: false, files: [("rack.json", rack.bytes)], () => {
    main_host().edit_disk(disk => { disk.folders["live"] = true })
    if saved_limits is some(limits) { write_file("live/limits", limits) }
    if old_reading is some(readings) { write_file("live/readings", readings) }
    scene()
  })
}

// The operator

// Runs the command, which may refuse to start.
fn launch_live(options: Str = "") -> HostProcess {
  start_command("rack.json --live live {options}", has_terminal: true)
}

fn start_live(options: Str = "") -> HostProcess {
  arbiter = launch_live(options)
  expect comes_to_show(arbiter, "waiting for a reading")
  arbiter
}

fn raise_gpu7(arbiter: HostProcess) {
  arbiter.type_text("gpu7{shift_up}")
  expect comes_to_show(arbiter, "1 gpu7")
}

fn quit(arbiter: HostProcess) {
  arbiter.type_text(ctrl_q)
  expect arbiter.wait_for_exit(1s) == 0
}

// The screen

fn screen(arbiter: HostProcess) -> Text {
  var pane = tui.Pane.new(80, 24, 0)
  _ = pane.push(arbiter.terminal_output().bytes)
  pane.frame(0).text()
}

fn shows(arbiter: HostProcess, text: Str) -> Bool { screen(arbiter).contains(text) }

fn comes_to_show(arbiter: HostProcess, text: Str) -> Bool {
  becomes_true(1s, () => shows(arbiter, text))
}

// Returns the rows between the total and the rule above the table.
fn warning(arbiter: HostProcess) -> List<Text> {
  rows = screen(arbiter).lines().map(row => "{row.trim()}")
  copy rows[2..rows.find_where(row => row.starts_with("─")) else panic("there's a rule")]
}

// Returns what the table has under this heading, from the top down.
fn column(arbiter: HostProcess, heading: Str) -> List<Text> {
  rows = screen(arbiter).lines().map(row => row.words().map(word => "{word}"))
  top = rows.find_where(row => row.has("Device")) else panic("there's a table")
  at = rows[top].find(heading) else panic("it has that column")
  rows[top + 1..].filter(row => row.first()?.to_int() is not none).map(row => row[at])
}

// Returns the limits that the table shows, as they'd be saved.
fn shown_limits(arbiter: HostProcess) -> Text {
  (names, limits) = (column(arbiter, "Device"), column(arbiter, "Limit"))
  List.filled_by(names.size, at => "{names[at]} {limits[at]}\n").join("")
}

// The collector

fn saved() -> Text { read_file("live/limits") else panic("there are limits") }

// Replaces the readings, and waits for the next look.
fn send(readings: Str) {
  write_file("live/readings", readings)
  wait(300ms)
}

// Every device reports its limit.
fn send_busy() { send(saved()) }

// Sends busy readings until one moves nothing, and returns how many came before it.
fn count_busy_moves() -> Int {
  for moves in 0..100 {
    before = saved()
    send_busy()
    if saved() == before { return moves }
  }

  panic("it never came to rest")
}

// A collector may start with a new folder when it restarts.
fn make_folder_anew(old_name: Path = "old") {
  main_host().edit_disk(disk => {
    with Fs = edit disk { expect Fs.rename(:path("live"), :path(old_name)) is :done }
    disk.folders["live"] = true
  })
}

// In a scene, a suspended program soon resumes by itself. The lasting sign is that it left the
// full screen.
fn has_let_go(arbiter: HostProcess) -> Bool { arbiter.terminal_output().contains("\x1b[?1049l") }

test "the warning comes 10 s after the start or the last reading, and goes with the next" {
  on_rack(three_device_rack, old_reading: overloaded, () => {
    arbiter = start_live()
    for limit in [400, 350] {
      wait(9s)
      expect not shows(arbiter, "Not arbitrating")
      wait(1.5s)
      expect shows(arbiter, "Not arbitrating: no new reading for 10 s")
      expect saved() == "storage 400\ngpu1 400\ngpu7 {limit}\n"
      write_file("live/readings", overloaded)
      expect comes_to_show(arbiter, "from {limit} to {limit - 50} W")
      expect not shows(arbiter, "Not arbitrating")
    }
  })
}

test "a name can be typed, and its device moved, while live readings come" {
  on_rack(three_device_rack, old_reading: overloaded, () => {
    arbiter = start_live()
    arbiter.type_text("gp")
    expect comes_to_show(arbiter, "Find: gp ")
    write_file("live/readings", overloaded)
    expect comes_to_show(arbiter, "throttled gpu7") and shows(arbiter, "Find: gp ")
    arbiter.type_text("u7{shift_up}")
    expect comes_to_show(arbiter, "2 gpu7")

    // The collector still lists the devices in the old order.
    write_file("live/readings", "storage 400\ngpu1 400\ngpu7 100\n")
    expect comes_to_show(arbiter, "900 of 1000 W")
    write_file("live/readings", "storage 600\ngpu1 400\ngpu7 100\n")
    expect comes_to_show(arbiter, "throttled gpu1")
    expect saved() == "storage 400\ngpu7 350\ngpu1 350\n"
    expect read_file("rack.json") == three_device_rack
  })
}

test "a letter right after Esc starts a new search" {
  on_rack(three_device_rack, old_reading: overloaded, () => {
    arbiter = start_live()
    arbiter.type_text("gpu\x1bstor")
    expect comes_to_show(arbiter, "Find: stor ")
  })
}

test "it looks for a reading every 250 ms, or as often as it's told" {
  (option, interval) = each(("", 250ms), ("--every 2s", 2s))
  on_rack(three_device_rack, old_reading: overloaded, () => {
    arbiter = start_live(option)
    for _ in 0..50 {
      write_file("live/readings", overloaded)
      wait(interval / 5)
    }

    // That was ten intervals, and each look took one step.
    expect saved() == "storage 400\ngpu1 200\ngpu7 100\n"
  })
}

test "a second arbiter is kept out until the first is gone, and then carries on from it" {
  on_rack(three_device_rack, old_reading: overloaded, () => {
    first = start_live()
    write_file("live/readings", overloaded)
    expect comes_to_show(first, "throttled gpu7")
    second = launch_live()
    expect second.wait_for_exit(1s) == 1

    first.signal(:kill)
    third = start_live()
    expect saved() == "storage 400\ngpu1 400\ngpu7 350\n"
    write_file("live/readings", overloaded)
    expect comes_to_show(third, "throttled gpu7 from 350 to 300 W")
  })
}

test "a second arbiter is kept out of a folder that has been made anew" {
  on_rack(three_device_rack, old_reading: overloaded, () => {
    first = start_live()
    make_folder_anew()
    wait(1s)
    write_file("live/readings", overloaded)
    expect comes_to_show(first, "throttled gpu7")
    second = launch_live()
    expect second.wait_for_exit(1s) == 1
  })
}

type Event = start_one | kill_newest | new_folder | new_folder_and_start_one
type Events = List<Event> where it.size <= 6

test "whatever comes and goes, a reading is decided on by exactly one arbiter" (events: Events) {
  on_rack(three_device_rack, old_reading: overloaded, () => {
    var running: List<HostProcess> = [start_live()]
    for round, event in events {
      if event is :new_folder | :new_folder_and_start_one { make_folder_anew("./old{round}") }
      if event is :start_one | :new_folder_and_start_one { running.push(launch_live()) }

      if event is :kill_newest and running.size > 1 and running.pop() is some(newest) {
        newest.signal(:kill)
      }

      wait(600ms)
      running.retain(arbiter => arbiter.exit_code() is none)

      // Each reading has a total of its own, which an arbiter shows once it has decided.
      write_file("live/readings", "storage {400 + round}\ngpu1 400\ngpu7 400\n")
      wait(600ms)
      expect running.count(arbiter => shows(arbiter, "{1200 + round} of 1000 W")) == 1
    }
  })
}

test "Ctrl-Z does nothing to a live arbiter" {
  on_rack(stepless_rack, () => {
    arbiter = start_live()
    arbiter.type_text("gpu")
    expect comes_to_show(arbiter, "Find: gpu   1 of 1")
    arbiter.type_text(ctrl_z)
    wait(1s)
    expect not has_let_go(arbiter)
    send("storage 280\ngpu7 690\n")
    expect saved() == "storage 300\ngpu7 650\n"

    // A match's rank is shown only while it's the selected device.
    expect shows(arbiter, "Find: gpu   1 of 1")
  })
}

test "Ctrl-Z suspends a simulated load" {
  on_rack(stepless_rack, () => {
    arbiter = start_command("rack.json", has_terminal: true)
    expect comes_to_show(arbiter, "simulated load") and not has_let_go(arbiter)
    arbiter.type_text(ctrl_z)
    expect becomes_true(1s, () => has_let_go(arbiter)) and arbiter.exit_code() is none
  })
}

test "a live arbiter keeps deciding after any key but the two that quit" {
  prefix = each("", "gpu", "\x1b")
  on_rack(stepless_rack, () => {
    arbiter = start_live()
    for code in 0..128 {
      key = "{Char(u8(code))}"
      if key == ctrl_c or key == ctrl_q { continue }
      arbiter.type_text("\r{prefix}{key}")

      // The readings take turns to throttle gpu7 and release it, wherever it is in the order.
      is_throttled = saved().contains("gpu7 650")
      send(if is_throttled { "storage 100\ngpu7 150\n" } else { "storage 100\ngpu7 900\n" })
      expect not has_let_go(arbiter)
      expect saved().contains("gpu7 650") == not is_throttled
    }
  })
}

test "a new folder's limits are taken up, higher or lower, and the order stays" {
  is_raised = each(false, true)
  on_rack(stepless_rack, saved_limits: "storage 300\ngpu7 500\n", () => {
    arbiter = start_live()
    if is_raised { raise_gpu7(arbiter) }
    make_folder_anew()
    write_file("live/limits", "storage 200\ngpu7 600\n")
    wait(300ms)
    send("storage 200\ngpu7 600\n")
    expect shows(arbiter, "800 of 900 W") and not shows(arbiter, " from ")
    expect saved() == if is_raised { "gpu7 600\nstorage 200\n" } else { "storage 200\ngpu7 600\n" }
  })
}

const skipped_line_1 = "Skipped line 1, the first that isn't a name, a space and whole watts"
const storage_left_out = "No reading, so counted at limit: storage"

test "a failed sensor counts at its limit, with a warning that goes with the next clean reading" {
  watts = each("-1", "280.5", "N/A")
  on_rack(stepless_rack, () => {
    arbiter = start_live()
    send("storage {watts}\ngpu7 690\n")
    expect saved() == "storage 300\ngpu7 650\n"
    expect shows(arbiter, "990 of 900 W") and warning(arbiter) == [skipped_line_1, storage_left_out]
    send("storage 200\ngpu7 650\n")
    expect saved() == "storage 300\ngpu7 650\n"
    expect shows(arbiter, "850 of 900 W") and warning(arbiter).is_empty()
  })
}

test "a device with two good lines counts at its limit" {
  on_rack(stepless_rack, () => {
    arbiter = start_live()
    send("storage 100\nstorage 120\ngpu7 690\n")
    expect saved() == "storage 300\ngpu7 650\n"
    expect shows(arbiter, "990 of 900 W") and warning(arbiter) == [storage_left_out]
  })
}

test "a device's bad line doesn't spoil its good one" {
  on_rack(stepless_rack, () => {
    arbiter = start_live()
    send("storage N/A\nstorage 120\ngpu7 690\n")
    expect shows(arbiter, "810 of 900 W") and warning(arbiter) == [skipped_line_1]
    expect saved() == "storage 300\ngpu7 700\n"
  })
}

test "a server that isn't in the rack adds to the total, and gets no row and no limit" {
  on_rack(stepless_rack, () => {
    arbiter = start_live()
    send("storage 200\ngpu7 650\ngpu9 60\ngpu9 40\n")
    expect saved() == "storage 300\ngpu7 650\n"
    expect shows(arbiter, "950 of 900 W") and screen(arbiter).count("gpu9") == 1
    expect warning(arbiter) == ["Not in the rack, but counted: gpu9"]
    send("storage 100\ngpu7 150\ngpu9 2000\n")
    expect shows(arbiter, "OVER by 1350 W, and nothing is left to throttle")
    expect saved() == "storage 300\ngpu7 650\n"
  })
}

test "a server that isn't in the rack holds back a release" {
  on_rack(stepless_rack, saved_limits: "storage 300\ngpu7 500\n", () => {
    arbiter = start_live()
    send("storage 200\ngpu7 500\ngpu9 100\n")
    expect shows(arbiter, "800 of 900 W") and saved() == "storage 300\ngpu7 500\n"
    send("storage 200\ngpu7 500\ngpu9 99\n")
    expect saved() == "storage 300\ngpu7 550\n"
  })
}

test "a reading is refused whole if it gives no device a draw, or has no final newline" {
  readings =
    each("gpu9 2000\n", "storage N/A\ngpu7 N/A\n", "gpu7 690\ngpu7 690\n", "storage 280\ngpu7 690")
  on_rack(stepless_rack, () => {
    arbiter = start_live()
    send(readings)
    expect shows(arbiter, "Not arbitrating: in readings") and shows(arbiter, "? of 900 W")
    expect saved() == "storage 300\ngpu7 700\n"
  })
}

test "a line that a reading may have still stops the start, if it's in the saved limits" {
  saved_limits = "gpu7 500\n" + each("gpu9 100\n", "storage -1\n", "gpu7 500\n")
  on_rack(stepless_rack, saved_limits: saved_limits, () => {
    arbiter = launch_live()
    expect arbiter.wait_for_exit(1s) == 1 and saved() == saved_limits
  })
}

test "a promotion brings power, a step at a time" {
  on_rack(stepless_rack, saved_limits: "storage 300\ngpu7 600\n", () => {
    arbiter = start_live("--rebalance")
    send_busy()
    expect saved() == "storage 300\ngpu7 600\n" and shows(arbiter, "(live, rebalancing)")
    raise_gpu7(arbiter)
    for round, (gpu7, storage) in [(600, 250), (600, 200), (600, 150), (650, 150), (650, 100)] {
      send_busy()
      expect saved() == "gpu7 {gpu7}\nstorage {storage}\n"
      if round == 0 {
        expect shows(arbiter, "900 of 900 W  0 W spare, making room for gpu7")
      }
    }

    for _ in 0..5 {
      send_busy()
      expect saved() == "gpu7 650\nstorage 100\n" and shows(arbiter, "750 of 900 W")
    }
  })
}

test "without the option, a promotion moves no limit" {
  on_rack(stepless_rack, saved_limits: "storage 300\ngpu7 600\n", () => {
    arbiter = start_live()
    raise_gpu7(arbiter)
    for _ in 0..5 {
      send_busy()
      expect saved() == "gpu7 600\nstorage 300\n" and not shows(arbiter, "rebalancing")
    }
  })
}

test "a step that was given up doesn't come straight back" {
  (option, gpu7) = each(("--rebalance", 500), ("", 550))
  on_rack(stepless_rack, saved_limits: "storage 300\ngpu7 500\n", () => {
    arbiter = start_live(option)
    send("storage 250\ngpu7 500\n")
    expect saved() == "storage 300\ngpu7 {gpu7}\n" and shows(arbiter, "150 W spare")
    send("storage 249\ngpu7 500\n")
    expect saved() == "storage 300\ngpu7 {gpu7 + 50}\n"
  })
}

test "in the example lab, gpu8 gets its power from the lowest device that has any" {
  on_rack(lab_rack, () => {
    arbiter = start_live("--rebalance")
    expect count_busy_moves() == 34 and shows(arbiter, "4380 of 4400 W")
    expected = saved().replace("gpu8 150", "gpu8 450").replace("gpu4 600", "gpu4 200")
    arbiter.type_text("gpu8{shift_up.repeat(7)}")
    expect comes_to_show(arbiter, " 5 gpu8")
    send_busy()
    expect 1 + count_busy_moves() == 14
    for _ in 0..5 {
      send_busy()
      expect saved().lines().sorted() == expected.lines().sorted()
      expect shows(arbiter, "4280 of 4400 W")
    }
  })
}

test "a simulated load takes the option too" {
  on_rack(stepless_rack, () => {
    arbiter = start_command("rack.json --rebalance", has_terminal: true)
    expect comes_to_show(arbiter, "(simulated load, rebalancing)")
    expect shows(arbiter, "release margin 100 W")
  })
}

test "room is made only for a device that reports nearly all of its limit" {
  (readings, total, storage, warnings) = each(
    ("gpu7 570\nstorage 280\n", 850, 250, 0),
    ("gpu7 569\nstorage 280\n", 849, 300, 0),
    ("gpu7 N/A\nstorage 280\n", 880, 300, 2),
    ("gpu7 600\n", 900, 250, 1),
    ("gpu7 600\nstorage 100\ngpu9 150\n", 850, 300, 1),
  )

  on_rack(stepless_rack, saved_limits: promoted, () => {
    arbiter = start_live("--rebalance")
    send(readings)
    expect saved() == "gpu7 600\nstorage {storage}\n" and shows(arbiter, "{total} of 900 W")
    expect warning(arbiter).size == warnings
    expect warning(arbiter).has(storage_left_out) == not readings.contains("storage")
  })
}

test "a stuck reading doesn't drain the rack" {
  on_rack(stepless_rack, saved_limits: promoted, () => {
    _ = start_live("--rebalance")
    for storage in [250, 200] + List.filled(18, 150) {
      send(promoted)
      expect saved() == "gpu7 600\nstorage {storage}\n"
    }
  })
}

test "the margin is enough for a release, if a lower device has power to give up" {
  on_rack(stepless_rack, saved_limits: "gpu7 500\nstorage 300\n", () => {
    _ = start_live("--rebalance")
    send("storage 299\ngpu7 500\n")
    expect saved() == "gpu7 550\nstorage 300\n"
  })
}

test "a new device keeps its place, and a start without the option forgets the saved order" {
  on_rack(stepless_rack, saved_limits: promoted, () => {
    login = `{"name": "login", "minimum": 50, "maximum": 100}`
    with_login = stepless_rack.replace("300},", "300}, {login},")
    write_file("rack.json", with_login)
    first = start_live("--rebalance")
    expect saved() == "gpu7 600\nlogin 100\nstorage 300\n"
    quit(first)

    second = start_live()
    expect saved() == "storage 300\nlogin 100\ngpu7 600\n" and read_file("rack.json") == with_login
    expect not shows(second, "reordered") and not shows(second, "rebalancing")
  })
}

test "a folder that's made anew leaves the order alone, even with the option" {
  on_rack(stepless_rack, saved_limits: promoted, () => {
    arbiter = start_live("--rebalance")
    make_folder_anew()
    write_file("live/limits", "storage 200\ngpu7 500\n")
    wait(600ms)
    expect saved() == "gpu7 500\nstorage 200\n" and shows(arbiter, "1 gpu7")
  })
}

test "a move is saved, and the title says while the order differs" {
  on_rack(stepless_rack, () => {
    first = start_live("--rebalance --every 60s")
    expect not shows(first, "reordered")
    first.type_text("gpu7{shift_up}")
    quit(first)
    expect saved() == "gpu7 700\nstorage 300\n"

    second = start_live("--rebalance")
    expect shows(second, "1 gpu7") and shows(second, "(live, rebalancing, reordered)")
    expect shows(second, "release margin 100 W")
    second.type_text(shift_down)
    wait(300ms)
    expect shows(second, "2 gpu7") and not shows(second, "reordered")
    expect saved() == "storage 300\ngpu7 700\n" and read_file("rack.json") == stepless_rack
  })
}

test "a move is saved after Ctrl-C or a signal too, even if its first write failed" {
  (is_signal, is_full) = (each(false, true), each(false, true))
  on_rack(stepless_rack, () => {
    arbiter = start_live("--rebalance --every 60s")
    if is_full { main_host().set_disk_fault(:full) }
    raise_gpu7(arbiter)
    expect shows(arbiter, "The new order isn't saved") == is_full
    main_host().set_disk_fault(:ok)
    if is_signal { arbiter.signal(:term) } else { arbiter.type_text(ctrl_c) }
    expect arbiter.wait_for_exit(1s) == if is_signal { 143 } else { 130 }
    expect saved() == "gpu7 700\nstorage 300\n"
  })
}

test "without the option, a move is neither saved nor marked" {
  on_rack(stepless_rack, () => {
    arbiter = start_live()
    raise_gpu7(arbiter)
    wait(1s)
    expect not shows(arbiter, "reordered")
    quit(arbiter)
    expect saved() == "storage 300\ngpu7 700\n"
  })
}

test "a move isn't written to a folder that another arbiter holds, at a look or at Ctrl-Q" {
  on_rack(stepless_rack, () => {
    first = start_live("--rebalance --every 2s")
    make_folder_anew()
    _ = start_live()
    raise_gpu7(first)
    has_looked = each(false, true)
    if has_looked {
      wait(5s)
      expect shows(first, "1 gpu7") and saved() == "storage 300\ngpu7 700\n"
      expect warning(first).has("The new order isn't saved: another arbiter is using that folder")
    }

    quit(first)
    expect saved() == "storage 300\ngpu7 700\n"
    expect first.terminal_output().contains("rack-power: The new order isn't saved")
  })
}

test "a move is saved in a folder that has been made anew, with the limits that it holds" {
  on_rack(stepless_rack, () => {
    arbiter = start_live("--rebalance --every 60s")
    make_folder_anew()
    write_file("live/limits", "storage 200\ngpu7 500\n")
    raise_gpu7(arbiter)
    quit(arbiter)
    expect saved() == "gpu7 500\nstorage 200\n"
  })
}

// Gives a device in a rack file a step of its own.
fn with_step(rack: Str, name: Str, step: Str) -> Text {
  rack.replace("\"{name}\",", "\"{name}\", \"step\": {step},")
}

test "a device is throttled by its own step" {
  on_rack(readme_rack, () => {
    arbiter = start_live()
    for gpu7 in [620, 540] {
      send_busy()
      expect saved() == "storage 300\ngpu7 {gpu7}\n"
    }

    expect shows(arbiter, "throttled gpu7 from 620 to 540 W")
    expect column(arbiter, "Step") == ["50", "80"]
    for _ in 0..3 {
      send_busy()
      expect saved() == "storage 300\ngpu7 540\n" and shows(arbiter, "840 of 900 W")
    }
  })
}

test "a saved limit isn't rounded to a step, and the last step up is a short one" {
  on_rack(readme_rack, saved_limits: "storage 300\ngpu7 575\n", () => {
    _ = start_live()
    for gpu7 in [655, 700, 700] {
      send("storage 100\ngpu7 400\n")
      expect saved() == "storage 300\ngpu7 {gpu7}\n"
    }
  })
}

test "after a short last step down, the next device moves by the rack's step" {
  on_rack(readme_rack, saved_limits: "storage 300\ngpu7 200\n", () => {
    _ = start_live()
    for storage in [300, 250, 200] {
      send("storage 300\ngpu7 200\ngpu9 500\n")
      expect saved() == "storage {storage}\ngpu7 150\n"
    }
  })
}

test "each step stays with its device when one is raised" {
  on_rack(with_step(readme_rack, "storage", "20"), () => {
    arbiter = start_live()
    raise_gpu7(arbiter)
    expect column(arbiter, "Step") == ["80", "20"]
    for storage in [280, 260, 240, 220, 200] {
      send_busy()
      expect saved() == "gpu7 700\nstorage {storage}\n"
    }

    for _ in 0..3 {
      send_busy()
      expect saved() == "gpu7 700\nstorage 200\n" and shows(arbiter, "900 of 900 W")
    }
  })
}

test "room is made by the step of the device that gives it up, after a saved order" {
  on_rack(with_step(stepless_rack, "storage", "20"), saved_limits: promoted, () => {
    arbiter = start_live("--rebalance")
    for storage in [280, 260, 240, 220, 200, 180] {
      send_busy()
      expect saved() == "gpu7 600\nstorage {storage}\n" and shows(arbiter, "making room for gpu7")
    }

    send_busy()
    expect saved() == "gpu7 650\nstorage 180\n"
  })
}

test "a bad step stops the start, before any limits are written" {
  (step, message) = each(
    ("0", "the step of gpu7"),
    ("101", "the step of gpu7"),
    ("12.5", "devices[1].step"),
    ("-5", "devices[1].step"),
    (`"80"`, "devices[1].step"),
  )

  on_rack(with_step(stepless_rack, "gpu7", step), () => {
    arbiter = launch_live()
    expect arbiter.wait_for_exit(1s) == 1 and arbiter.terminal_output().contains(message)
    expect read_file("live/limits") is none
  })
}

test "with no steps of their own, devices move by the rack's, and there's no Step column" {
  on_rack(stepless_rack, () => {
    arbiter = start_live()
    expect not shows(arbiter, "Step")
    for gpu7 in [650, 600] {
      send_busy()
      expect saved() == "storage 300\ngpu7 {gpu7}\n"
    }
  })
}

test "with big steps for its GPUs, the example lab comes to rest sooner" {
  var rack: Text = lab_rack
  for number in 1..=8 { rack = with_step(rack, "gpu{number}", "100") }
  on_rack(rack, () => {
    arbiter = start_live()
    expect count_busy_moves() == 22 and shows(arbiter, "4380 of 4400 W")
  })
}

fn is_holding_back(arbiter: HostProcess, line: Int) -> Bool {
  warning(arbiter).any(row => row.starts_with("Holding power back: line {line} "))
}

test "a failed sensor on a server that isn't in the rack holds power back, until it works" {
  on_rack(readme_rack, saved_limits: both_at_300, () => {
    arbiter = start_live()
    for _ in 0..3 {
      send("{both_at_300}gpu9 N/A\n")
      expect saved() == both_at_300 and is_holding_back(arbiter, 3)
      expect shows(arbiter, "300 W spare, holding")
    }

    send("{both_at_300}gpu9 100\n")
    expect saved() == "storage 300\ngpu7 380\n" and not shows(arbiter, "Holding power back")
  })
}

test "a skipped line that's a device's holds nothing back" {
  line = each("storage N/A", "storage", "storage 280 W", "  storage  ")
  on_rack(readme_rack, saved_limits: both_at_300, () => {
    arbiter = start_live()
    send("{line}\ngpu7 300\n")
    expect saved() == "storage 300\ngpu7 380\n"
    expect warning(arbiter) == [skipped_line_1, storage_left_out]
  })
}

test "a heading, or a name that only begins like a device's, holds power back" {
  line = each("storage2 N/A", "name watts")
  on_rack(readme_rack, saved_limits: both_at_300, () => {
    arbiter = start_live()
    send("{line}\ngpu7 300\n")
    expect saved() == both_at_300 and is_holding_back(arbiter, 1)
  })
}

test "throttling goes on while power is held back" {
  on_rack(readme_rack, () => {
    arbiter = start_live()
    send("storage 300\ngpu7 700\ngpu9 N/A\n")
    expect saved() == "storage 300\ngpu7 620\n" and is_holding_back(arbiter, 3)
  })
}

test "no room is made while power is held back" {
  on_rack(readme_rack, saved_limits: "gpu7 540\nstorage 300\n", () => {
    arbiter = start_live("--rebalance")
    send("storage 300\ngpu7 540\ngpu9 N/A\n")
    expect saved() == "gpu7 540\nstorage 300\n" and shows(arbiter, "60 W spare, holding")
    send("storage 300\ngpu7 540\n")
    expect saved() == "gpu7 540\nstorage 250\n" and shows(arbiter, "making room for gpu7")
  })
}

// Renames a reading into place with a time that's always the same, as `cp -p` would leave it.
fn put_with_same_time(readings: Str) {
  main_host().edit_disk(disk => {
    disk.write_file("live/next", readings)
    with Fs, Disk, FileInfo, FileControl = edit disk {
      time = FileTime.from_seconds(1_000_000)
      file_details.set_times("live/next", time, time) catch _ { panic("it's there") }
      expect Fs.rename(:path("live/next"), :path("live/readings")) is :done
    }
  })
}

test "a new reading gets one decision, even with the size and time of the last" {
  on_rack(readme_rack, () => {
    arbiter = start_live()
    put_with_same_time("storage 100\ngpu7 200\n")
    expect comes_to_show(arbiter, "600 W spare")
    put_with_same_time("storage 200\ngpu7 500\n")
    put_with_same_time("storage 300\ngpu7 700\n")
    wait(1s)
    expect saved() == "storage 300\ngpu7 620\n"

    main_host().edit_disk(disk => with Fs, Disk, FileInfo, FileControl = edit disk {
      file_details.chmod("live/readings", 0o600) catch _ { panic("it's there") }
    })

    wait(1s)
    expect saved() == "storage 300\ngpu7 620\n"
    for _ in 0..2 { put_with_same_time("storage 300\ngpu7 700\n") }
    wait(1s)
    expect saved() == "storage 300\ngpu7 540\n"
  })
}

const low_limits = "storage 100\ngpu7 150\n"

// Does `work`, and swaps in a folder with saved limits just before one of its file operations.
// Returns false if it didn't have that many. With `has_second`, another arbiter starts there.
fn swaps_folder_at(operation: Int, work: concurrent fn(), has_second: Bool = false) -> Bool {
  (_, swap) = sim.pause_at_file_operation(operation, 1m, work, _ => {
    make_folder_anew("./swapped")
    write_file("live/limits", low_limits)
    if has_second { expect shown_limits(start_live()) == low_limits }
    true
  })

  swap is not none
}

test "a decision that's under way leaves a new folder's limits alone" {
  (operation, has_second) = (each(1..=30), each(false, true))
  on_rack(readme_rack, old_reading: "", () => {
    first = start_live("--every 1s")
    write_file("live/readings", "storage 300\ngpu7 700\n")
    is_swapped = swaps_folder_at(operation, () => wait(1.5s), has_second)
    if operation == 30 { expect not is_swapped }  // So no operation was left out.
    if not is_swapped { return }
    wait(1.1s)
    expect saved() == low_limits
    if has_second {
      expect shows(first, "another arbiter is using that folder")
    } else {
      expect shown_limits(first) == low_limits
    }
  })
}

// The other times at which an arbiter writes.
type Occasion = start | starting_over | move

test "whenever a folder is swapped in, its saved limits are the ones that stay" {
  (occasion, operation) = (each(Occasion.all), each(1..=45))
  on_rack(readme_rack, saved_limits: both_at_300, old_reading: "", () => {
    options = "--rebalance --every 1s"
    running = if occasion is :start { none } else { some(start_live(options)) }
    if occasion is :starting_over { make_folder_anew() }
    is_swapped = swaps_folder_at(operation, () => {
      arbiter = running else start_live(options)
      if occasion is :move { arbiter.type_text(shift_down) }
      wait(1.5s)
    })

    if operation == 45 { expect not is_swapped }  // So no operation was left out.
    wait(1.1s)
    if is_swapped {
      expect saved().lines().sorted() == low_limits.lines().sorted()
    }
  })
}

test "the status says who waits while devices report over their limits" {
  on_rack(readme_rack, saved_limits: "gpu7 490\nstorage 300\n", () => {
    arbiter = start_live("--rebalance")
    send("gpu7 502\nstorage 312\n")
    expect saved() == "gpu7 490\nstorage 300\n"
    expect shows(arbiter, "86 W spare, gpu7 waits: devices report over their limits")
    send("gpu7 490\nstorage 300\n")
    expect saved() == "gpu7 570\nstorage 300\n" and not shows(arbiter, "waits")
  })
}

type Action = raise | lower | select_last | busy_reading | time_for_a_look
type Actions = List<Action> where it.size <= 6

// A kill stands for any end at which the program gets no last turn.
test "the order on the screen is the one that's saved, however the program ends" (
  actions: Actions,
) {
  on_rack(readme_rack, () => {
    arbiter = start_live("--rebalance --every 5s")
    for action in actions {
      match action {
        :raise => arbiter.type_text(shift_up)
        :lower => arbiter.type_text(shift_down)
        :select_last => arbiter.type_text("{column(arbiter, "Device")[1]}\r")
        :busy_reading => write_file("live/readings", saved())
        :time_for_a_look => wait(5s)
      }

      wait(100ms)
    }

    shown = shown_limits(arbiter)
    arbiter.signal(:kill)
    expect arbiter.wait_for_exit(1s) is not none and saved() == shown
  })
}

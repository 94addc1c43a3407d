// These tests run the real main on a fake terminal. Time is simulated, so waiting takes no time.
import sockets { FakeSignals }
import system { FakeDisk, FakeEnv, FakeLog, FakeStdin, FakeStdout }
import unix { FakeTerminal }

const example: [u8] = embed "../examples/lab.json"
const ctrl_q = "\x11"

fn disk_with_rack() -> FakeDisk {
  var disk = FakeDisk.new()
  disk.files["rack.json"] = copy example
  disk
}

with Env = FakeEnv { vars: Map(), arguments: ["rack.json"] },
  Fs, Disk, FileInfo, FileControl = disk_with_rack(),
  Log = FakeLog.new(),
  Signals = FakeSignals.new(),
  Stdin = FakeStdin { input: [], stays_open: true },
  Stdout, Console = FakeStdout.new(),
  Terminal = FakeTerminal.new()

fn has_logged(text: Str) -> Bool { Log.lines.any(line => line.contains(text)) }

test "a simulated load is throttled, Ctrl-Q quits, and the terminal is put back" {
  run_as_written()  // If the key were lost, the program would rightly keep running.
  Stdin.after(15s, ctrl_q)
  expect main() == 0 and Terminal.mode is :normal
  expect Stdout.out.contains("simulated load") and Stdout.out.contains("throttled")
}

test "Ctrl-C isn't a success" {
  run_as_written()
  Stdin.after(1s, "\x03")
  expect main() == 130
}

test "the terminal is put back after SIGTERM" {
  run_as_written()  // If the signal were lost, the program would rightly keep running.
  Signals.after(1s, :term)
  _ = main()
  expect Terminal.mode is :normal and Signals.exit_signal == :term
}

test "it says so if there's no terminal" {
  Terminal.attached = false
  expect main() == 1 and has_logged("can't use the terminal")
}

test "a rack that's missing or invalid is reported" {
  run_as_written()
  Fs.files["rack.json"] = copy "[]".bytes
  expect main() == 1 and has_logged("the rack isn't valid")
  Env.arguments = ["other.json"]
  expect main() == 1 and has_logged("can't read the rack")
}

test "an interval of zero is refused" {
  run_as_written()
  Env.arguments = ["rack.json", "--every", "0s"]
  expect main() == 2
}

fn prepare_live_folder() {
  Env.arguments = ["rack.json", "--live", "live"]
  io.make_folders("live")
}

test "a live rack's limits are written at the start" {
  run_as_written()
  prepare_live_folder()
  Stdin.after(1s, ctrl_q)
  expect main() == 0 and Stdout.out.contains("(live)") and Stdout.out.contains("Not arbitrating")
  expect io.read_text("live/limits").starts_with("core-switch 150\nstorage-a 400\n")
}

test "a live folder that's missing, taken or another rack's is refused" {
  run_as_written()
  Env.arguments = ["rack.json", "--live", "live"]
  expect main() == 1 and has_logged("can't use the folder")
  prepare_live_folder()
  io.save("live/limits", "toaster 800\n")
  expect main() == 1 and has_logged("in the saved limits, line 1")
  _lock = io.lock("live/")
  expect main() == 1 and has_logged("another arbiter")
}

// Devices with steps of their own.
import server/scenarios { read_file }
import ./helpers {
  column, count_busy_moves, lab_rack, launch_live, on_rack, promoted, raise_gpu7, readme_rack,
  saved, send, send_busy, shows, start_live, stepless_rack,
}

with scenarios

// Gives a device in a rack file a step of its own.
fn with_step(rack: Str, name: Str, step: Str) -> Text {
  rack.replace("\"{name}\",", "\"{name}\", \"step\": {step},")
}

test "with no steps of their own, devices move by the rack's, and there's no Step column" {
  on_rack(stepless_rack, () => {
    arbiter = start_live()
    expect not shows(arbiter, "Step")
    for gpu7 in [650, 600] {
      send_busy()
      expect saved() == "storage 300\ngpu7 {gpu7}\n"
    }
  })
}

test "a device is throttled by its own step" {
  on_rack(readme_rack, () => {
    arbiter = start_live()
    for gpu7 in [620, 540] {
      send_busy()
      expect saved() == "storage 300\ngpu7 {gpu7}\n"
    }

    expect shows(arbiter, "throttled gpu7 from 620 to 540 W")
    expect column(arbiter, "Step") == ["50", "80"]
    for _ in 0..3 {
      send_busy()
      expect saved() == "storage 300\ngpu7 540\n" and shows(arbiter, "840 of 900 W")
    }
  })
}

test "a saved limit isn't rounded to a step, and the last step up is a short one" {
  on_rack(readme_rack, saved_limits: "storage 300\ngpu7 575\n", () => {
    _ = start_live()
    for gpu7 in [655, 700, 700] {
      send("storage 100\ngpu7 400\n")
      expect saved() == "storage 300\ngpu7 {gpu7}\n"
    }
  })
}

test "after a short last step down, the next device moves by the rack's step" {
  on_rack(readme_rack, saved_limits: "storage 300\ngpu7 200\n", () => {
    _ = start_live()
    for storage in [300, 250, 200] {
      send("storage 300\ngpu7 200\ngpu9 500\n")
      expect saved() == "storage {storage}\ngpu7 150\n"
    }
  })
}

test "each step stays with its device when one is raised" {
  on_rack(with_step(readme_rack, "storage", "20"), () => {
    arbiter = start_live()
    raise_gpu7(arbiter)
    expect column(arbiter, "Step") == ["80", "20"]
    for storage in [280, 260, 240, 220, 200] {
      send_busy()
      expect saved() == "gpu7 700\nstorage {storage}\n"
    }

    for _ in 0..3 {
      send_busy()
      expect saved() == "gpu7 700\nstorage 200\n" and shows(arbiter, "900 of 900 W")
    }
  })
}

test "room is made by the step of the device that gives it up, after a saved order" {
  on_rack(with_step(stepless_rack, "storage", "20"), saved_limits: promoted, () => {
    arbiter = start_live("--rebalance")
    for storage in [280, 260, 240, 220, 200, 180] {
      send_busy()
      expect saved() == "gpu7 600\nstorage {storage}\n" and shows(arbiter, "making room for gpu7")
    }

    send_busy()
    expect saved() == "gpu7 650\nstorage 180\n"
  })
}

test "with big steps for its GPUs, the example lab comes to rest sooner" {
  var rack: Text = lab_rack
  for number in 1..=8 { rack = with_step(rack, "gpu{number}", "100") }
  on_rack(rack, () => {
    arbiter = start_live()
    expect count_busy_moves() == 22 and shows(arbiter, "4380 of 4400 W")
  })
}

test "a bad step stops the start, before any limits are written" {
  (step, message) = each(
    ("0", "the step of gpu7"),
    ("101", "the step of gpu7"),
    ("12.5", "devices[1].step"),
    ("-5", "devices[1].step"),
    (`"80"`, "devices[1].step"),
  )

  on_rack(with_step(stepless_rack, "gpu7", step), () => {
    arbiter = launch_live()
    expect arbiter.wait_for_exit(1s) == 1 and arbiter.terminal_output().contains(message)
    expect read_file("live/limits") is none
  })
}

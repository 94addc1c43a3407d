// Making room for a device that's waiting, with --rebalance.
import server/scenarios { start_command }
import ./helpers {
  comes_to_show, count_busy_moves, lab_rack, on_rack, promoted, raise_gpu7, readme_rack, saved,
  send, send_busy, shift_up, shows, start_live, stepless_rack, storage_left_out, warning,
}

with scenarios

test "a promotion brings power, a step at a time" {
  on_rack(stepless_rack, saved_limits: "storage 300\ngpu7 600\n", () => {
    arbiter = start_live("--rebalance")
    send_busy()
    expect saved() == "storage 300\ngpu7 600\n" and shows(arbiter, "(live, rebalancing)")
    raise_gpu7(arbiter)
    for round, (gpu7, storage) in [(600, 250), (600, 200), (600, 150), (650, 150), (650, 100)] {
      send_busy()
      expect saved() == "gpu7 {gpu7}\nstorage {storage}\n"
      if round == 0 {
        expect shows(arbiter, "900 of 900 W  0 W spare, making room for gpu7")
      }
    }

    for _ in 0..5 {
      send_busy()
      expect saved() == "gpu7 650\nstorage 100\n" and shows(arbiter, "750 of 900 W")
    }
  })
}

test "without the option, a promotion moves no limit" {
  on_rack(stepless_rack, saved_limits: "storage 300\ngpu7 600\n", () => {
    arbiter = start_live()
    raise_gpu7(arbiter)
    for _ in 0..5 {
      send_busy()
      expect saved() == "gpu7 600\nstorage 300\n" and not shows(arbiter, "rebalancing")
    }
  })
}

test "a simulated load takes the option too" {
  on_rack(stepless_rack, () => {
    arbiter = start_command("rack.json --rebalance", has_terminal: true)
    expect comes_to_show(arbiter, "(simulated load, rebalancing)")
    expect shows(arbiter, "release margin 100 W")
  })
}

test "in the example lab, gpu8 gets its power from the lowest device that has any" {
  on_rack(lab_rack, () => {
    arbiter = start_live("--rebalance")
    expect count_busy_moves() == 34 and shows(arbiter, "4380 of 4400 W")
    expected = saved().replace("gpu8 150", "gpu8 450").replace("gpu4 600", "gpu4 200")
    arbiter.type_text("gpu8{shift_up.repeat(7)}")
    expect comes_to_show(arbiter, " 5 gpu8")
    send_busy()
    expect 1 + count_busy_moves() == 14
    for _ in 0..5 {
      send_busy()
      expect saved().lines().sorted() == expected.lines().sorted()
      expect shows(arbiter, "4280 of 4400 W")
    }
  })
}

test "room is made only for a device that reports nearly all of its limit" {
  (readings, total, storage, warnings) = each(
    ("gpu7 570\nstorage 280\n", 850, 250, 0),
    ("gpu7 569\nstorage 280\n", 849, 300, 0),
    ("gpu7 N/A\nstorage 280\n", 880, 300, 2),
    ("gpu7 600\n", 900, 250, 1),
    ("gpu7 600\nstorage 100\ngpu9 150\n", 850, 300, 1),
  )

  on_rack(stepless_rack, saved_limits: promoted, () => {
    arbiter = start_live("--rebalance")
    send(readings)
    expect saved() == "gpu7 600\nstorage {storage}\n" and shows(arbiter, "{total} of 900 W")
    expect warning(arbiter).size == warnings
    expect warning(arbiter).has(storage_left_out) == not readings.contains("storage")
  })
}

test "a device that's left out can take the room that's made for another, unless it reports 0" {
  rack = `
    {"cap": 1000, "step": 50, "margin": 100, "devices": [
      {"name": "gpu1", "minimum": 100, "maximum": 500},
      {"name": "gpu2", "minimum": 100, "maximum": 500},
      {"name": "gpu3", "minimum": 100, "maximum": 500}]}
    `

  (gpu1_line, gpu2, gpu3) = each(("gpu1 0\n", 500, 400), ("", 300, 100))
  on_rack(rack, saved_limits: "gpu1 200\ngpu2 300\ngpu3 500\n", () => {
    _ = start_live("--rebalance")
    for _ in 0..30 { send("{gpu1_line}{saved().lines()[1..].join("\n")}\n") }
    expect saved() == "gpu1 500\ngpu2 {gpu2}\ngpu3 {gpu3}\n"
  })
}

test "a step that was given up doesn't come straight back" {
  (option, gpu7) = each(("--rebalance", 500), ("", 550))
  on_rack(stepless_rack, saved_limits: "storage 300\ngpu7 500\n", () => {
    arbiter = start_live(option)
    send("storage 250\ngpu7 500\n")
    expect saved() == "storage 300\ngpu7 {gpu7}\n" and shows(arbiter, "150 W spare")
    send("storage 249\ngpu7 500\n")
    expect saved() == "storage 300\ngpu7 {gpu7 + 50}\n"
  })
}

test "the margin is enough for a release, if a lower device has power to give up" {
  on_rack(stepless_rack, saved_limits: "gpu7 500\nstorage 300\n", () => {
    _ = start_live("--rebalance")
    send("storage 299\ngpu7 500\n")
    expect saved() == "gpu7 550\nstorage 300\n"
  })
}

test "a stuck reading doesn't drain the rack" {
  on_rack(stepless_rack, saved_limits: promoted, () => {
    _ = start_live("--rebalance")
    for storage in [250, 200] + List.filled(18, 150) {
      send(promoted)
      expect saved() == "gpu7 600\nstorage {storage}\n"
    }
  })
}

test "the status says who waits while devices report over their limits" {
  on_rack(readme_rack, saved_limits: "gpu7 490\nstorage 300\n", () => {
    arbiter = start_live("--rebalance")
    send("gpu7 502\nstorage 312\n")
    expect saved() == "gpu7 490\nstorage 300\n"
    expect shows(arbiter, "86 W spare, gpu7 waits: devices report over their limits")
    send("gpu7 490\nstorage 300\n")
    expect saved() == "gpu7 570\nstorage 300\n" and not shows(arbiter, "waits")
  })
}

// When a reading gets its decision, and what becomes of one with bad lines.
import file_details
import system { FileTime }
import server/scenarios { HostProcess, main_host, wait, write_file }
import ./helpers {
  both_at_300, comes_to_show, on_rack, overloaded, readme_rack, saved, screen, send, shows,
  start_live, stepless_rack, storage_left_out, three_device_rack, warning,
}

with scenarios

test "it looks for a reading every 250 ms, or as often as it's told" {
  (option, interval) = each(("", 250ms), ("--every 2s", 2s))
  on_rack(three_device_rack, old_reading: overloaded, () => {
    arbiter = start_live(option)
    for _ in 0..50 {
      write_file("live/readings", overloaded)
      wait(interval / 5)
    }

    // That was ten intervals, and each look took one step.
    expect saved() == "storage 400\ngpu1 200\ngpu7 100\n"
  })
}

test "the warning comes 10 s after the start or the last reading, and goes with the next" {
  on_rack(three_device_rack, old_reading: overloaded, () => {
    arbiter = start_live()
    for limit in [400, 350] {
      wait(9s)
      expect not shows(arbiter, "Not arbitrating")
      wait(1.5s)
      expect shows(arbiter, "Not arbitrating: no new reading for 10 s")
      expect saved() == "storage 400\ngpu1 400\ngpu7 {limit}\n"
      write_file("live/readings", overloaded)
      expect comes_to_show(arbiter, "from {limit} to {limit - 50} W")
      expect not shows(arbiter, "Not arbitrating")
    }
  })
}

// Renames a reading into place with a time that's always the same, as `cp -p` would leave it.
fn put_with_same_time(readings: Str) {
  main_host().edit_disk(disk => {
    disk.write_file("live/next", readings)
    with Fs, Disk, FileInfo, FileControl = edit disk {
      time = FileTime.from_seconds(1_000_000)
      file_details.set_times("live/next", time, time) catch _ { panic("it's there") }
      expect Fs.rename(:path("live/next"), :path("live/readings")) is :done
    }
  })
}

test "a new reading gets one decision, even with the size and time of the last" {
  on_rack(readme_rack, () => {
    arbiter = start_live()
    put_with_same_time("storage 100\ngpu7 200\n")
    expect comes_to_show(arbiter, "600 W spare")
    put_with_same_time("storage 200\ngpu7 500\n")
    put_with_same_time("storage 300\ngpu7 700\n")
    wait(1s)
    expect saved() == "storage 300\ngpu7 620\n"

    main_host().edit_disk(disk => with Fs, Disk, FileInfo, FileControl = edit disk {
      file_details.chmod("live/readings", 0o600) catch _ { panic("it's there") }
    })

    wait(1s)
    expect saved() == "storage 300\ngpu7 620\n"
    for _ in 0..2 { put_with_same_time("storage 300\ngpu7 700\n") }
    wait(1s)
    expect saved() == "storage 300\ngpu7 540\n"
  })
}

test "a hard link to a reading doesn't get it a second decision, but `touch` does" {
  on_rack(readme_rack, () => {
    arbiter = start_live()
    put_with_same_time("storage 300\ngpu7 700\n")
    expect comes_to_show(arbiter, "from 700 to 620 W")
    main_host().edit_disk(disk => with Fs, Disk, FileInfo, FileControl = edit disk {
      file_details.make_hard_link("live/readings", "live/kept") catch _ { panic("it's there") }
    })

    wait(1s)
    expect saved() == "storage 300\ngpu7 620\n"
    main_host().edit_disk(disk => with Fs, Disk, FileInfo, FileControl = edit disk {
      later = FileTime.from_seconds(2_000_000)
      file_details.set_times("live/readings", later, later) catch _ { panic("it's there") }
    })

    wait(1s)
    expect saved() == "storage 300\ngpu7 540\n"
  })
}

test "a stuck reading that's over the cap takes every device to its minimum" {
  stuck = "storage 300\ngpu7 601\n"
  on_rack(readme_rack, () => {
    arbiter = start_live()
    for gpu7 in [620, 540, 460, 380, 300, 220, 150] {
      send(stuck)
      expect saved() == "storage 300\ngpu7 {gpu7}\n"
    }

    for storage in [250, 200, 150, 100] {
      send(stuck)
      expect saved() == "storage {storage}\ngpu7 150\n"
        and shows(arbiter, "OVER by 1 W, throttling")
    }

    send(stuck)
    expect saved() == "storage 100\ngpu7 150\n"
    expect shows(arbiter, "OVER by 1 W, and nothing is left to throttle")
  })
}

test "a reading is refused whole if it gives no device a draw, or has no final newline" {
  readings =
    each("gpu9 2000\n", "storage N/A\ngpu7 N/A\n", "gpu7 690\ngpu7 690\n", "storage 280\ngpu7 690")
  on_rack(stepless_rack, () => {
    arbiter = start_live()
    send(readings)
    expect shows(arbiter, "Not arbitrating: in readings") and shows(arbiter, "? of 900 W")
    expect saved() == "storage 300\ngpu7 700\n"
  })
}

const skipped_line_1 = "Skipped line 1, the first that isn't a name, a space and whole watts"

test "a failed sensor counts at its limit, with a warning that goes with the next clean reading" {
  watts = each("-1", "280.5", "N/A")
  on_rack(stepless_rack, () => {
    arbiter = start_live()
    send("storage {watts}\ngpu7 690\n")
    expect saved() == "storage 300\ngpu7 650\n"
    expect shows(arbiter, "990 of 900 W") and warning(arbiter) == [skipped_line_1, storage_left_out]
    send("storage 200\ngpu7 650\n")
    expect saved() == "storage 300\ngpu7 650\n"
    expect shows(arbiter, "850 of 900 W") and warning(arbiter).is_empty()
  })
}

test "a device with two good lines counts at its limit" {
  on_rack(stepless_rack, () => {
    arbiter = start_live()
    send("storage 100\nstorage 120\ngpu7 690\n")
    expect saved() == "storage 300\ngpu7 650\n"
    expect shows(arbiter, "990 of 900 W") and warning(arbiter) == [storage_left_out]
  })
}

test "a device's bad line doesn't spoil its good one" {
  on_rack(stepless_rack, () => {
    arbiter = start_live()
    send("storage N/A\nstorage 120\ngpu7 690\n")
    expect shows(arbiter, "810 of 900 W") and warning(arbiter) == [skipped_line_1]
    expect saved() == "storage 300\ngpu7 700\n"
  })
}

test "a server that isn't in the rack adds to the total, and gets no row and no limit" {
  on_rack(stepless_rack, () => {
    arbiter = start_live()
    send("storage 200\ngpu7 650\ngpu9 60\ngpu9 40\n")
    expect saved() == "storage 300\ngpu7 650\n"
    expect shows(arbiter, "950 of 900 W") and screen(arbiter).count("gpu9") == 1
    expect warning(arbiter) == ["Not in the rack, but counted: gpu9"]
    send("storage 100\ngpu7 150\ngpu9 2000\n")
    expect shows(arbiter, "OVER by 1350 W, and nothing is left to throttle")
    expect saved() == "storage 300\ngpu7 650\n"
  })
}

test "a comment that ends in a number counts as a server's watts" {
  on_rack(readme_rack, () => {
    arbiter = start_live()
    send("# sample 4711\nstorage 300\ngpu7 300\n")
    expect shows(arbiter, "5311 of 900 W") and saved() == "storage 300\ngpu7 620\n"
    expect warning(arbiter) == ["Not in the rack, but counted: # sample"]
  })
}

test "a server that isn't in the rack holds back a release" {
  on_rack(stepless_rack, saved_limits: "storage 300\ngpu7 500\n", () => {
    arbiter = start_live()
    send("storage 200\ngpu7 500\ngpu9 100\n")
    expect shows(arbiter, "800 of 900 W") and saved() == "storage 300\ngpu7 500\n"
    send("storage 200\ngpu7 500\ngpu9 99\n")
    expect saved() == "storage 300\ngpu7 550\n"
  })
}

fn is_holding_back(arbiter: HostProcess, line: Int) -> Bool {
  warning(arbiter).any(row => row.starts_with("Holding power back: line {line} "))
}

test "a failed sensor on a server that isn't in the rack holds power back, until it works" {
  on_rack(readme_rack, saved_limits: both_at_300, () => {
    arbiter = start_live()
    for _ in 0..3 {
      send("{both_at_300}gpu9 N/A\n")
      expect saved() == both_at_300 and is_holding_back(arbiter, 3)
      expect shows(arbiter, "300 W spare, holding")
    }

    send("{both_at_300}gpu9 100\n")
    expect saved() == "storage 300\ngpu7 380\n" and not shows(arbiter, "Holding power back")
  })
}

test "a skipped line that's a device's holds nothing back" {
  line = each("storage N/A", "storage", "storage 280 W", "  storage  ")
  on_rack(readme_rack, saved_limits: both_at_300, () => {
    arbiter = start_live()
    send("{line}\ngpu7 300\n")
    expect saved() == "storage 300\ngpu7 380\n"
    expect warning(arbiter) == [skipped_line_1, storage_left_out]
  })
}

test "a heading, or a name that only begins like a device's, holds power back" {
  line = each("storage2 N/A", "name watts")
  on_rack(readme_rack, saved_limits: both_at_300, () => {
    arbiter = start_live()
    send("{line}\ngpu7 300\n")
    expect saved() == both_at_300 and is_holding_back(arbiter, 1)
  })
}

test "throttling goes on while power is held back" {
  on_rack(readme_rack, () => {
    arbiter = start_live()
    send("storage 300\ngpu7 700\ngpu9 N/A\n")
    expect saved() == "storage 300\ngpu7 620\n" and is_holding_back(arbiter, 3)
  })
}

test "no room is made while power is held back" {
  on_rack(readme_rack, saved_limits: "gpu7 540\nstorage 300\n", () => {
    arbiter = start_live("--rebalance")
    send("storage 300\ngpu7 540\ngpu9 N/A\n")
    expect saved() == "gpu7 540\nstorage 300\n" and shows(arbiter, "60 W spare, holding")
    send("storage 300\ngpu7 540\n")
    expect saved() == "gpu7 540\nstorage 250\n" and shows(arbiter, "making room for gpu7")
  })
}

// Searching, moving and the other keys, while readings come.
import server/scenarios { HostProcess, becomes_true, read_file, start_command, wait, write_file }
import ./helpers {
  comes_to_show, ctrl_c, ctrl_q, ctrl_z, on_rack, overloaded, saved, send, shift_up, shows,
  start_live, stepless_rack, three_device_rack,
}

with scenarios

test "a name can be typed, and its device moved, while live readings come" {
  on_rack(three_device_rack, old_reading: overloaded, () => {
    arbiter = start_live()
    arbiter.type_text("gp")
    expect comes_to_show(arbiter, "Find: gp ")
    write_file("live/readings", overloaded)
    expect comes_to_show(arbiter, "throttled gpu7") and shows(arbiter, "Find: gp ")
    arbiter.type_text("u7{shift_up}")
    expect comes_to_show(arbiter, "2 gpu7")

    // The collector still lists the devices in the old order.
    write_file("live/readings", "storage 400\ngpu1 400\ngpu7 100\n")
    expect comes_to_show(arbiter, "900 of 1000 W")
    write_file("live/readings", "storage 600\ngpu1 400\ngpu7 100\n")
    expect comes_to_show(arbiter, "throttled gpu1")
    expect saved() == "storage 400\ngpu7 350\ngpu1 350\n"
    expect read_file("rack.json") == three_device_rack
  })
}

test "a letter right after Esc starts a new search" {
  on_rack(three_device_rack, old_reading: overloaded, () => {
    arbiter = start_live()
    arbiter.type_text("gpu\x1bstor")
    expect comes_to_show(arbiter, "Find: stor ")
  })
}

// In a scene, a suspended program soon resumes by itself. The lasting sign is that it left the
// full screen.
fn has_let_go(arbiter: HostProcess) -> Bool { arbiter.terminal_output().contains("\x1b[?1049l") }

test "Ctrl-Z does nothing to a live arbiter" {
  on_rack(stepless_rack, () => {
    arbiter = start_live()
    arbiter.type_text("gpu")
    expect comes_to_show(arbiter, "Find: gpu   1 of 1")
    arbiter.type_text(ctrl_z)
    wait(1s)
    expect not has_let_go(arbiter)
    send("storage 280\ngpu7 690\n")
    expect saved() == "storage 300\ngpu7 650\n"

    // A match's rank is shown only while it's the selected device.
    expect shows(arbiter, "Find: gpu   1 of 1")
  })
}

test "Ctrl-Z suspends a simulated load" {
  on_rack(stepless_rack, () => {
    arbiter = start_command("rack.json", has_terminal: true)
    expect comes_to_show(arbiter, "simulated load") and not has_let_go(arbiter)
    arbiter.type_text(ctrl_z)
    expect becomes_true(1s, () => has_let_go(arbiter)) and arbiter.exit_code() is none
  })
}

test "a live arbiter keeps deciding after any key but the two that quit" {
  prefix = each("", "gpu", "\x1b")
  on_rack(stepless_rack, () => {
    arbiter = start_live()
    for code in 0..128 {
      key = "{Char(u8(code))}"
      if key == ctrl_c or key == ctrl_q { continue }
      arbiter.type_text("\r{prefix}{key}")

      // The readings take turns to throttle gpu7 and release it, wherever it is in the order.
      is_throttled = saved().contains("gpu7 650")
      send(if is_throttled { "storage 100\ngpu7 150\n" } else { "storage 100\ngpu7 900\n" })
      expect not has_let_go(arbiter)
      expect saved().contains("gpu7 650") == not is_throttled
    }
  })
}

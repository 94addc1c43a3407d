// The order that lasts from one run to the next, with --rebalance.
import file_details
import unix
import server/scenarios { main_host, read_file, wait, write_file }
import ./helpers {
  column, comes_to_show, ctrl_c, ctrl_d, make_folder_anew, on_rack, promoted, quit, raise_gpu7,
  readme_rack, saved, send, shift_down, shift_up, shown_limits, shows, start_live, stepless_rack,
  warning,
}

with scenarios

test "a move is saved, and the title says while the order differs" {
  on_rack(stepless_rack, () => {
    first = start_live("--rebalance --every 60s")
    expect not shows(first, "reordered")
    first.type_text("gpu7{shift_up}")
    quit(first)
    expect saved() == "gpu7 700\nstorage 300\n"

    second = start_live("--rebalance")
    expect shows(second, "1 gpu7") and shows(second, "(live, rebalancing, reordered)")
    expect shows(second, "release margin 100 W")
    second.type_text(shift_down)
    wait(300ms)
    expect shows(second, "2 gpu7") and not shows(second, "reordered")
    expect saved() == "storage 300\ngpu7 700\n" and read_file("rack.json") == stepless_rack
  })
}

test "without the option, a move is neither saved nor marked" {
  on_rack(stepless_rack, () => {
    arbiter = start_live()
    raise_gpu7(arbiter)
    wait(1s)
    expect not shows(arbiter, "reordered")
    quit(arbiter)
    expect saved() == "storage 300\ngpu7 700\n"
  })
}

test "a new device keeps its place, and a start without the option forgets the saved order" {
  on_rack(stepless_rack, saved_limits: promoted, () => {
    login = `{"name": "login", "minimum": 50, "maximum": 100}`
    with_login = stepless_rack.replace("300},", "300}, {login},")
    write_file("rack.json", with_login)
    first = start_live("--rebalance")
    expect saved() == "gpu7 600\nlogin 100\nstorage 300\n"
    quit(first)

    second = start_live()
    expect saved() == "storage 300\nlogin 100\ngpu7 600\n" and read_file("rack.json") == with_login
    expect not shows(second, "reordered") and not shows(second, "rebalancing")
  })
}

// If `limits` is a link, this describes the link.
fn limits_metadata() -> unix.Metadata? {
  main_host().edit_disk(disk => with Fs, Disk, FileInfo, FileControl = edit disk {
    file_details.metadata("live/limits", false) catch _ { panic("it can be looked up") }
  })
}

test "the limits keep their permissions through a start and a move" {
  on_rack(readme_rack, saved_limits: "storage 300\ngpu7 540\n", () => {
    main_host().edit_disk(disk => with Fs, Disk, FileInfo, FileControl = edit disk {
      file_details.chmod("live/limits", 0o640) catch _ { panic("it's there") }
    })

    arbiter = start_live("--rebalance")
    expect limits_metadata()?.mode == 0o640
    arbiter.type_text(ctrl_d)
    expect comes_to_show(arbiter, "reordered")
    expect saved() == "gpu7 540\nstorage 300\n" and limits_metadata()?.mode == 0o640
  })
}

test "a link in place of the limits keeps a move from being saved, until the next decision" {
  applied = "storage 300\ngpu7 700\n"
  on_rack(readme_rack, () => {
    arbiter = start_live("--rebalance")
    main_host().edit_disk(disk => with Fs, Disk, FileInfo, FileControl = edit disk {
      expect Fs.rename(:path("live/limits"), :path("live/applied")) is :done
      file_details.make_symlink("applied", "live/limits") catch _ { panic("the name is free") }
    })

    arbiter.type_text(ctrl_d)
    wait(1s)
    expect shows(arbiter, "The new order isn't saved") and limits_metadata()?.kind == :link
    expect read_file("live/applied") == applied

    send("storage 100\ngpu7 200\n")
    expect saved() == "gpu7 700\nstorage 300\n" and limits_metadata()?.kind == :file
    wait(250ms)
    expect warning(arbiter).is_empty() and read_file("live/applied") == applied
  })
}

test "a move is saved after Ctrl-C or a signal too, even if its first write failed" {
  (is_signal, is_full) = (each(false, true), each(false, true))
  on_rack(stepless_rack, () => {
    arbiter = start_live("--rebalance --every 60s")
    if is_full { main_host().set_disk_fault(:full) }
    raise_gpu7(arbiter)
    expect shows(arbiter, "The new order isn't saved") == is_full
    main_host().set_disk_fault(:ok)
    if is_signal { arbiter.signal(:term) } else { arbiter.type_text(ctrl_c) }
    expect arbiter.wait_for_exit(1s) == if is_signal { 143 } else { 130 }
    expect saved() == "gpu7 700\nstorage 300\n"
  })
}

type Action = raise | lower | select_last | busy_reading | time_for_a_look
type Actions = List<Action> where it.size <= 6

// A kill stands for any end at which the program gets no last turn.
test "the order on the screen is the one that's saved, however the program ends" (
  actions: Actions,
) {
  on_rack(readme_rack, () => {
    arbiter = start_live("--rebalance --every 5s")
    for action in actions {
      match action {
        :raise => arbiter.type_text(shift_up)
        :lower => arbiter.type_text(shift_down)
        :select_last => arbiter.type_text("{column(arbiter, "Device")[1]}\r")
        :busy_reading => write_file("live/readings", saved())
        :time_for_a_look => wait(5s)
      }

      wait(100ms)
    }

    shown = shown_limits(arbiter)
    arbiter.signal(:kill)
    expect arbiter.wait_for_exit(1s) is not none and saved() == shown
  })
}

test "a folder that's made anew leaves the order alone, even with the option" {
  on_rack(stepless_rack, saved_limits: promoted, () => {
    arbiter = start_live("--rebalance")
    make_folder_anew()
    write_file("live/limits", "storage 200\ngpu7 500\n")
    wait(600ms)
    expect saved() == "gpu7 500\nstorage 200\n" and shows(arbiter, "1 gpu7")
  })
}

test "a move is saved in a folder that has been made anew, with the limits that it holds" {
  on_rack(stepless_rack, () => {
    arbiter = start_live("--rebalance --every 60s")
    make_folder_anew()
    write_file("live/limits", "storage 200\ngpu7 500\n")
    raise_gpu7(arbiter)
    quit(arbiter)
    expect saved() == "gpu7 500\nstorage 200\n"
  })
}

test "a move isn't written to a folder that another arbiter holds, at a look or at Ctrl-Q" {
  on_rack(stepless_rack, () => {
    first = start_live("--rebalance --every 2s")
    make_folder_anew()
    _ = start_live()
    raise_gpu7(first)
    has_looked = each(false, true)
    if has_looked {
      wait(5s)
      expect shows(first, "1 gpu7") and saved() == "storage 300\ngpu7 700\n"
      expect warning(first).has("The new order isn't saved: another arbiter is using that folder")
    }

    quit(first)
    expect saved() == "storage 300\ngpu7 700\n"
    expect first.terminal_output().contains("rack-power: The new order isn't saved")
  })
}

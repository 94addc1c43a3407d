// Taking up a folder's saved limits, keeping other arbiters out, and starting over in a new folder.
import sim
import server/scenarios { HostProcess, wait, write_file }
import ./helpers {
  both_at_300, comes_to_show, launch_live, make_folder_anew, on_rack, overloaded, raise_gpu7,
  readme_rack, saved, send, shift_down, shown_limits, shows, start_live, stepless_rack,
  three_device_rack,
}

with scenarios

test "saved limits with no bytes leave each device at its maximum" {
  on_rack(readme_rack, saved_limits: "", () => {
    _ = start_live()
    expect saved() == "storage 300\ngpu7 700\n"
  })
}

test "a line that a reading may have still stops the start, if it's in the saved limits" {
  saved_limits = "gpu7 500\n" + each("gpu9 100\n", "storage -1\n", "gpu7 500\n")
  on_rack(stepless_rack, saved_limits: saved_limits, () => {
    arbiter = launch_live()
    expect arbiter.wait_for_exit(1s) == 1 and saved() == saved_limits
  })
}

test "a second arbiter is kept out until the first is gone, and then carries on from it" {
  on_rack(three_device_rack, old_reading: overloaded, () => {
    first = start_live()
    write_file("live/readings", overloaded)
    expect comes_to_show(first, "throttled gpu7")
    second = launch_live()
    expect second.wait_for_exit(1s) == 1

    first.signal(:kill)
    third = start_live()
    expect saved() == "storage 400\ngpu1 400\ngpu7 350\n"
    write_file("live/readings", overloaded)
    expect comes_to_show(third, "throttled gpu7 from 350 to 300 W")
  })
}

test "a second arbiter is kept out of a folder that has been made anew" {
  on_rack(three_device_rack, old_reading: overloaded, () => {
    first = start_live()
    make_folder_anew()
    wait(1s)
    write_file("live/readings", overloaded)
    expect comes_to_show(first, "throttled gpu7")
    second = launch_live()
    expect second.wait_for_exit(1s) == 1
  })
}

type Event = start_one | kill_newest | new_folder | new_folder_and_start_one
type Events = List<Event> where it.size <= 6

test "whatever comes and goes, a reading is decided on by exactly one arbiter" (events: Events) {
  on_rack(three_device_rack, old_reading: overloaded, () => {
    var running: List<HostProcess> = [start_live()]
    for round, event in events {
      if event is :new_folder | :new_folder_and_start_one { make_folder_anew("./old{round}") }
      if event is :start_one | :new_folder_and_start_one { running.push(launch_live()) }

      if event is :kill_newest and running.size > 1 and running.pop() is some(newest) {
        newest.signal(:kill)
      }

      wait(600ms)
      running.retain(arbiter => arbiter.exit_code() is none)

      // Each reading has a total of its own, which an arbiter shows once it has decided.
      write_file("live/readings", "storage {400 + round}\ngpu1 400\ngpu7 400\n")
      wait(600ms)
      expect running.count(arbiter => shows(arbiter, "{1200 + round} of 1000 W")) == 1
    }
  })
}

test "a new folder's limits are taken up, higher or lower, and the order stays" {
  is_raised = each(false, true)
  on_rack(stepless_rack, saved_limits: "storage 300\ngpu7 500\n", () => {
    arbiter = start_live()
    if is_raised { raise_gpu7(arbiter) }
    make_folder_anew()
    write_file("live/limits", "storage 200\ngpu7 600\n")
    wait(300ms)
    send("storage 200\ngpu7 600\n")
    expect shows(arbiter, "800 of 900 W") and not shows(arbiter, " from ")
    expect saved() == if is_raised { "gpu7 600\nstorage 200\n" } else { "storage 200\ngpu7 600\n" }
  })
}

const low_limits = "storage 100\ngpu7 150\n"

// Does `work`, and swaps in a folder with saved limits just before one of its file operations.
// Returns false if it didn't have that many. With `has_second`, another arbiter starts there.
fn swaps_folder_at(operation: Int, work: concurrent fn(), has_second: Bool = false) -> Bool {
  (_, swap) = sim.pause_at_file_operation(operation, 1m, work, _ => {
    make_folder_anew("./swapped")
    write_file("live/limits", low_limits)
    if has_second { expect shown_limits(start_live()) == low_limits }
    true
  })

  swap is not none
}

test "a decision that's under way leaves a new folder's limits alone" {
  (operation, has_second) = (each(1..=30), each(false, true))
  on_rack(readme_rack, old_reading: "", () => {
    first = start_live("--every 1s")
    write_file("live/readings", "storage 300\ngpu7 700\n")
    is_swapped = swaps_folder_at(operation, () => wait(1.5s), has_second)
    if operation == 30 { expect not is_swapped }  // So no operation was left out.
    if not is_swapped { return }
    wait(1.1s)
    expect saved() == low_limits
    if has_second {
      expect shows(first, "another arbiter is using that folder")
    } else {
      expect shown_limits(first) == low_limits
    }
  })
}

// The other times at which an arbiter writes.
type Occasion = start | starting_over | move

test "whenever a folder is swapped in, its saved limits are the ones that stay" {
  (occasion, operation) = (each(Occasion.all), each(1..=45))
  on_rack(readme_rack, saved_limits: both_at_300, old_reading: "", () => {
    options = "--rebalance --every 1s"
    running = if occasion is :start { none } else { some(start_live(options)) }
    if occasion is :starting_over { make_folder_anew() }
    is_swapped = swaps_folder_at(operation, () => {
      arbiter = running else start_live(options)
      if occasion is :move { arbiter.type_text(shift_down) }
      wait(1.5s)
    })

    if operation == 45 { expect not is_swapped }  // So no operation was left out.
    wait(1.1s)
    if is_swapped {
      expect saved().lines().sorted() == low_limits.lines().sorted()
    }
  })
}

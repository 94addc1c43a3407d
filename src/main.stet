// rack-power RACK [--live FOLDER] [--every TIME] [--rebalance]
//
// Keeps a rack under its power cap, and shows its devices until the operator quits.
must be proved

import cli
import io
import screen_io { ScreenIo }
import terminal
import extra/term_ui as ui
import ./app { App }
import ./live { LockedFolder }
import ./live/feed { HeldReading, ReadingHolder }
import ./live/folder_lock { HeldLock, LockHolder }
import ./rack { Rack }
import ./rack_file
import ./reading { Reading }
import ./simulation { Simulation }
import ./view

// Nothing is written by its path, which may lead to another folder at any moment.
claim never uses files except [
  files.read,
  io.Folder.open_to_edit,
  io.Folder.lock,
  io.Folder.save,
  io.Folder.remove,
  io.Folder.stage,
  io.Folder.rename,
  io.Folder.sync,
]

// A folder is opened for writing only where it's locked, or checked against the lock.
claim never uses io.Folder.open_to_edit except [live.take_over, folder_lock.open_if_locked]

// Keeps the rack that the JSON file RACK describes under its power cap.
data Options {
  rack: cli.File,
  live: cli.File?,  // read FOLDER/readings and write FOLDER/limits, instead of simulating the load
  every: Interval = 250ms,  // how often to look for a reading
  // take power from lower priorities for a device that's waiting, and keep a live order
  rebalance: Bool,
}

Options is cli.Cli {
  rack as "RACK", live as "--live FOLDER", every as "--every TIME", rebalance as "--rebalance"
}

type Interval = Duration where it > 0s, "has to be more than 0s"

// How long the program has to finish after a signal such as SIGTERM.
const time_to_stop = 5s

// Esc and then a quick letter starts a new search, and isn't read as Alt.
const screen_options = ui.Options { uses_alt: false }

type Failure { message: LogLine }
type Source = simulated(Simulation) | live(LockedFolder)
type State { app: App, source: Source }

fn load_rack(path: Path, rebalances: Bool) -> Rack {
  contents = io.read(path) catch e { fail Failure { message: "can't read the rack: {e}" } }
  rack_file.parse(contents, rebalances) catch e {
    fail Failure { message: "the rack isn't valid: {e}" }
  }
}

fn title(state: State) -> Text {
  var details: Text = match state.source {
    :simulated(_) => "simulated load"
    :live(_) => "live"
  }

  if state.app.rack.policy.rebalances { details.add(", rebalancing") }
  if state.source is :live(folder) and folder.is_reordered(state.app.rack) {
    details.add(", reordered")
  }

  "Rack power ({details})"
}

fn show(edit state: State, interval: Duration) {
  if ui.every("reading", interval) {
    match edit state.source {
      :simulated(simulation) => {
        state.app.take_reading(Reading.of_draws(simulation.next_draws(state.app.rack)))
      }
      :live(folder) => folder.poll(edit state.app, ui.elapsed())
    }
  }

  moves_before = state.app.moves
  view.show(edit state.app, title(state))

  // A move is saved before it's drawn, since a terminal that stops taking output can keep the
  // program from ever getting past the screen.
  if state.app.moves != moves_before and edit state.source is :live(folder) {
    folder.save_order(edit state.app)
  }

  // Left to the screen, Ctrl-Z would suspend the program, and nothing would protect the rack.
  if state.source is :live(_) { ui.intercept_keys(event => event is :key(:char('z'), :ctrl)) }
}

// Takes over the terminal, runs the view until it ends, and then puts the terminal back.
fn run_on_screen(take state: State, interval: Duration) -> ui.Ending {
  (ending, received) = terminal.full_screen(time_to_stop, screen => with ScreenIo = screen.io() {
    ui.run(edit state, screen_options, (edit draft, edit provider) => with ui.View = edit provider {
      show(edit draft, interval)
    })
  }) catch e {
    fail Failure { message: "can't use the terminal: {e}" }
  }

  // There's no next look to try again with a move that couldn't be saved.
  if edit state.source is :live(folder) {
    folder.save_order(edit state.app)
    if not state.app.order_warning.is_empty() {
      io.print_error("rack-power: {state.app.order_warning}")
    }
  }

  // If a signal stopped the program, it exits by that signal once main has returned.
  if received is some(signal) { Signals.exit_with_signal(signal) }
  ending
}

fn run_live(take rack: Rack, path: Path, interval: Duration) -> ui.Ending {
  keeps_order = rack.policy.rebalances
  folder = LockedFolder.open(path, edit rack, keeps_order) catch e {
    fail Failure { message: "{e}" }
  }

  run_on_screen(State { app: App.new(rack), source: :live(folder) }, interval)
}

fn run(options: Options) -> ui.Ending {
  rack = load_rack(options.rack.path(), options.rebalance)
  if options.live is some(folder) { return run_live(rack, folder.path(), options.every) }
  simulation = Simulation.new(Random.below(Int.max_value()))
  run_on_screen(State { app: App.new(rack), source: :simulated(simulation) }, options.every)
}

fn main() -> u8 {
  options = cli.read<Options>("rack-power") catch e { return cli.report(e) }
  ending = with HeldLock = LockHolder.new(), HeldReading = ReadingHolder.new() {
    run(options) catch e { return io.report(1, "rack-power: {e.message}") }
  }

  match ending {
    :quit => 0
    :interrupted => 130  // as a shell reports Ctrl-C
  }
}

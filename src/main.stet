// rack-power RACK
//
// Keeps a rack under its power cap, and shows its devices until the operator quits.
must be proved

import cli
import io
import screen_io { ScreenIo }
import terminal
import extra/term_ui as ui
import ./app { App }
import ./rack { Rack }
import ./rack_file
import ./simulation { Simulation }
import ./view

// Keeps the rack that the JSON file RACK describes under its power cap.
data Options {
  rack: cli.File,
  every: Interval = 250ms,  // how often to take a reading
}

Options is cli.Cli { rack as "RACK", every as "--every TIME" }

type Interval = Duration where it > 0s, "has to be more than 0s"

// How long the program has to finish after a signal such as SIGTERM.
const time_to_stop = 5s

// Esc and then a quick letter starts a new search, and isn't read as Alt.
const screen_options = ui.Options { uses_alt: false }

type Failure { message: LogLine }
type State { app: App, simulation: Simulation }

fn load_rack(path: Path) -> Rack {
  contents = io.read(path) catch e { fail Failure { message: "can't read the rack: {e}" } }
  rack_file.parse(contents) catch e { fail Failure { message: "the rack isn't valid: {e}" } }
}

fn show(edit state: State, interval: Duration) {
  if ui.every("reading", interval) {
    state.app.take_reading(state.simulation.next_reading(state.app.rack))
  }

  view.show(edit state.app, "Rack power (simulated load)")
}

// Takes over the terminal, runs the view until it ends, and then puts the terminal back.
fn run_on_screen(edit state: State, interval: Duration) -> ui.Ending {
  (ending, received) = terminal.full_screen(time_to_stop, screen => with ScreenIo = screen.io() {
    ui.run(edit state, screen_options, (edit draft, edit provider) => with ui.View = edit provider {
      show(edit draft, interval)
    })
  }) catch e {
    fail Failure { message: "can't use the terminal: {e}" }
  }

  // If a signal stopped the program, it exits by that signal once main has returned.
  if received is some(signal) { Signals.exit_with_signal(signal) }
  ending
}

fn run(options: Options) -> ui.Ending {
  app = App.new(load_rack(options.rack.path()))
  var state = State { app, simulation: Simulation.new(Random.below(Int.max_value())) }
  run_on_screen(edit state, options.every)
}

fn main() -> u8 {
  options = cli.read<Options>("rack-power") catch e { return cli.report(e) }
  ending = run(options) catch e { return io.report(1, "rack-power: {e.message}") }
  match ending {
    :quit => 0
    :interrupted => 130  // as a shell reports Ctrl-C
  }
}

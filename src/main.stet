// boatdeck FILE
//
// Plans the deck of a school boat, and estimates how it would sit in the water.
import cli
import io
import json
import screen_io { ScreenIo }
import terminal
import extra/term_ui as ui
import ./app { App }
import ./example
import ./plan_file { PlanFile }
import ./view

// Plans the deck of a school boat. Your work is saved in FILE as you go.
data Options {
  file: cli.File,
  example: Bool,  // if FILE is new, start from a furnished classroom
}

Options is cli.Cli { file as "FILE" }

// How long the program has to finish after a signal such as SIGTERM.
const time_to_stop = 5s
const save_interval = 500ms

type Failure { message: LogLine }
type State { app: App, file: PlanFile }

// A save that fails is tried again, and the screen says so until one works.
fn autosave(edit state: State) {
  if not ui.every("save", save_interval) { return }
  state.app.save_problem = none
  state.file.save(state.app.settled_plan()) catch e { state.app.save_problem = "{e}" }
}

fn run_on_screen(edit state: State) -> ui.Ending {
  (ending, received) = terminal.full_screen(time_to_stop, screen => with ScreenIo = screen.io() {
    options = ui.Options { uses_mouse: false, uses_alt: false }
    ui.run(edit state, options, (edit draft, edit provider) => with ui.View = edit provider {
      view.show(edit draft.app)
      autosave(edit draft)
    })
  }) catch e {
    fail Failure { message: "can't use the terminal: {e}" }
  }

  // If a signal stopped the program, it exits by that signal once main has returned.
  if received is some(signal) { Signals.exit_with_signal(signal) }
  ending
}

fn run(options: Options) -> u8 {
  (file, saved) = plan_file.open(options.file.path()) catch e {
    fail Failure { message: "can't read the plan: {e}" }
  }

  boat = saved else if options.example { example.classroom() } else { example.bare_boat() }
  var state = State { app: App.new(boat), file }
  ending = run_on_screen(edit state)
  state.file.save(state.app.settled_plan()) catch e {
    Console.print(json.encode(state.app.settled_plan()))
    fail Failure { message: "can't save the plan, so it's above, to copy into a new file: {e}" }
  }

  match ending {
    :quit => 0
    :interrupted => 130  // as a shell reports Ctrl-C
  }
}

pub fn main() -> u8 {
  options = cli.read<Options>("boatdeck") catch e { return cli.report(e) }
  run(options) catch failure { io.report(1, "boatdeck: {failure.message}") }
}

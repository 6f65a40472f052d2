// boatdeck FILE
//
// Plans the deck of a school boat, and estimates how it would sit in the water.
import cli
import io
import json
import screen_io { ScreenIo }
import terminal
import time
import extra/term_ui as ui
import ./app { App }
import ./example
import ./paper
import ./plan { Plan }
import ./plan_file { PlanFile }
import ./view

// Plans the deck of a school boat. Your work is saved in FILE as you go.
data Options {
  file: cli.File,
  example: Bool,    // if FILE is new, start from a furnished classroom
  plan: cli.File?,  // where w writes the surveyor's plan (default: survey-plan.txt)
  print: Bool,      // print the surveyor's plan for FILE, and exit
}

Options is cli.Cli { file as "FILE" }

// How long the program has to finish after a signal such as SIGTERM.
const time_to_stop = 5s
const save_interval = 500ms

type Failure { message: LogLine }
type State { app: App, file: PlanFile }

// Files are written in only these two ways.
claim never uses files except [files.read, PlanFile.save, write_paper]

// A save that fails is tried again, and the screen says so until one works.
fn save(edit state: State) {
  state.app.save_problem = none
  state.file.save(state.app.settled_plan()) catch e { state.app.save_problem = "{e}" }
}

fn paper_text(options: Options, boat: Plan) -> Text {
  paper.text(boat, "From {options.file.path().display()}, on {time.date(Clock.now())} (UTC)")
}

// What writing to a path would replace. A printer has nothing.
type Contents = nothing | earlier_plan | other_work

fn contents_of(path: Path) -> Contents {
  found = io.stat(path) else return :nothing
  if found.kind is not :file or found.size == 0 { return :nothing }
  start = io.open(path).read_exact(0, paper.heading.size) else return :other_work
  if start == paper.heading.bytes { :earlier_plan } else { :other_work }
}

// Returns what to tell the builder.
fn write_paper(options: Options, boat: Plan) -> Text {
  // It writes only to a path that it has just found not to be the boat's own file.
  claim before io.save(target, _, _) {
    last io.is_same_file(first, second) returned false
      and first == target
      and second == options.file.path()
  }

  // And only to one that it has just found to hold nobody's work.
  claim before io.save(target, _, _) {
    last contents_of(checked) returned held
      and held is :nothing | :earlier_plan
      and checked == target
  }

  claim never uses files except [files.read, io.save]

  path: Path = options.plan?.path() else "survey-plan.txt"
  {
    if io.is_same_file(path, options.file.path()) {
      return "Not written: --plan has to name another file."
    }

    contents = contents_of(path)
    if contents is :other_work {
      return "Not written: {path.display()} isn't a surveyor's plan, so it was left alone."
    }

    io.save(path, paper_text(options, boat))
    if contents is :earlier_plan { return "Replaced the earlier plan in {path.display()}." }
  } catch e {
    return "Not written: {e}"
  }

  "Wrote {path.display()}, to print for the surveyor."
}

fn run_on_screen(options: Options, edit state: State) -> ui.Ending {
  (ending, received) = terminal.full_screen(time_to_stop, screen => with ScreenIo = screen.io() {
    keys_only = ui.Options { uses_mouse: false, uses_alt: false }
    ui.run(edit state, keys_only, (edit draft, edit provider) => with ui.View = edit provider {
      view.show(edit draft.app)
      if ui.every("save", save_interval) { save(edit draft) }
      if replace(edit draft.app.wants_paper, false) {
        save(edit draft)  // A new boat's file has to exist before it can be told from the paper's.
        draft.app.notice = write_paper(options, draft.app.boat)
      }
    })
  }) catch e {
    fail Failure { message: "can't use the terminal: {e}" }
  }

  // If a signal stopped the program, it exits by that signal once main has returned.
  if received is some(signal) { Signals.exit_with_signal(signal) }
  ending
}

fn run(options: Options) -> u8 {
  // Printing changes no file.
  claim if options.print { PlanFile.save never called and write_paper never called }

  (file, saved) = plan_file.open(options.file.path()) catch e {
    fail Failure { message: "can't read the plan: {e}" }
  }

  if options.print {
    existing = saved else fail Failure { message: "there's no such file to print" }
    io.write_stdout(paper_text(options, existing)) catch e {
      fail Failure { message: "can't print the plan: {e}" }
    }

    return 0
  }

  boat = saved else if options.example { example.classroom() } else { example.bare_boat() }
  var state = State { app: App.new(boat), file }
  ending = run_on_screen(options, edit state)
  state.file.save(state.app.settled_plan()) catch e {
    Console.print(json.encode(state.app.settled_plan()))
    fail Failure { message: "can't save the plan, so it's above, to copy into a new file: {e}" }
  }

  match ending {
    :quit => 0
    :interrupted => 130  // as a shell reports Ctrl-C
  }
}

pub fn main() -> u8 {
  options = cli.read<Options>("boatdeck") catch e { return cli.report(e) }
  if options.print and options.plan is not none {
    return cli.report(
      cli.invalid("boatdeck", "--print writes to standard output, so it can't be used with --plan")
    )
  }

  run(options) catch failure { io.report(1, "boatdeck: {failure.message}") }
}

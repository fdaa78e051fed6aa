// finish-table FILE
//
// An editor for small multiplication tables. It opens FILE if that exists, and saves there.
import cli
import io
import screen_io { ScreenIo }
import system
import terminal
import extra/term_ui as ui
import ./app { App }
import ./document { Damaged }
import ./grid { Grid }
import ./sheet { Sheet }
import ./storage { ChangedOnDisk, NoFolder }
import ./view

// Edits a multiplication table, fills in what its laws force, and saves it in FILE as LaTeX.
data Options { file: cli.File }

Options is cli.Cli { file as "FILE" }

const first_order = 3

// How long the program has to finish after a signal such as SIGTERM.
const time_to_stop = 5s

const left_early =
  "Saved, but the checks hadn't finished. Open the file and save again when they have."

type State {
  app: App,
  file: storage.File,
  // She saved on the way out, during a check, so the screen was gone before it could warn her.
  has_left_early: Bool = false,
}

fn State.has_unsaved_changes(self) -> Bool {
  @app.is_edited() or @file.lacks_some_of(@app.analysis)
}

fn load(path: Path) -> State {
  file = storage.open(path)
  State { app: App.new(file.sheet() else Sheet.new(Grid.new(first_order))), file }
}

// The view only asks to save or to quit, so that it needs no access to files.
fn show(edit state: State) {
  view.show(edit state.app)
  save_if_asked(edit state)
  if replace(edit state.app.wants_to_quit, false) {
    if state.has_unsaved_changes() { state.app.question = :save_before_quitting } else { ui.quit() }
  }
}

fn save_if_asked(edit state: State) {
  request = state.app.save_request.take() else return
  state.file.save(state.app.analysis, overwrites: request.overwrites) catch e {
    match e {
      ChangedOnDisk(_) => state.app.question = :overwrite(request)
      io.Error(problem) => state.app.notice = "Not saved: {problem}"
    }

    return
  }

  state.app.note_saved()
  if request.then_quits {
    state.has_left_early = not state.app.analysis.has_ended()
    ui.quit()
  }
}

// Takes over the terminal, runs the view until it ends, and then puts the terminal back.
fn run_on_screen(edit state: State) -> ui.Ending {
  options = ui.Options { uses_mouse: false }
  (ending, received) = terminal.full_screen(time_to_stop, screen => with ScreenIo = screen.io() {
    ui.run(edit state, options, (edit draft, edit provider) => with ui.View = edit provider {
      show(edit draft)
    })
  })

  // If a signal stopped the program, it exits by that signal once main has returned.
  if received is some(signal) { Signals.exit_with_signal(signal) }
  ending
}

fn main() -> u8 {
  options = cli.read<Options>("finish-table") catch e { return cli.report(e) }
  var state = load(options.file.path()) catch e {
    return match e {
      io.Error(problem) => io.report(1, "finish-table: {problem}")
      NoFolder(_) => io.report(1, "finish-table: {options.file}: its folder doesn't exist")
      Damaged(damage) =>
        io.report(1, "finish-table: can't open that file: {system.unquoted_line(damage.reason)}")
    }
  }

  ending = run_on_screen(edit state) catch e {
    return io.report(1, "finish-table: can't use the terminal: {e}")
  }

  if state.has_left_early { Console.print(left_early) }
  if ending is :quit { return 0 }

  // She hasn't said whether to save, so the file is left alone, and her work is printed.
  if state.has_unsaved_changes() { Console.print(document.write(state.app.analysis)) }
  130  // as a shell reports Ctrl-C
}

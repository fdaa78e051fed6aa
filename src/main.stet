// finish-table FILE
//
// An editor for small multiplication tables. It opens FILE if that exists, and saves there.
import cli
import io
import screen_io { ScreenIo }
import system
import terminal
import extra/term_ui as ui
import ./document { Damaged }
import ./editor { Editor }
import ./storage { NoFolder }

// Edits a multiplication table, fills in what its laws force, and saves it in FILE as LaTeX.
data Options { file: cli.File }

Options is cli.Cli { file as "FILE" }

// How long the program has to finish after a signal such as SIGTERM.
const time_to_stop = 5s

// Takes over the terminal, runs the view until it ends, and then puts the terminal back.
fn run_on_screen(edit editor: Editor) -> ui.Ending {
  options = ui.Options { uses_mouse: false }
  (ending, received) = terminal.full_screen(time_to_stop, screen => with ScreenIo = screen.io() {
    ui.run(edit editor, options, (edit draft, edit provider) => with ui.View = edit provider {
      draft.show()
    })
  })

  // If a signal stopped the program, it exits by that signal once main has returned.
  if received is some(signal) { Signals.exit_with_signal(signal) }
  ending
}

fn main() -> u8 {
  options = cli.read<Options>("finish-table") catch e { return cli.report(e) }
  var editor = Editor.open(options.file.path()) catch e {
    return match e {
      io.Error(problem) => io.report(1, "finish-table: {problem}")
      NoFolder(_) => io.report(1, "finish-table: {options.file}: its folder doesn't exist")
      Damaged(damage) =>
        io.report(1, "finish-table: can't open that file: {system.unquoted_line(damage.reason)}")
    }
  }

  ending = run_on_screen(edit editor) catch e {
    return io.report(1, "finish-table: can't use the terminal: {e}")
  }

  if editor.parting_warning is some(warning) { Console.print(warning) }
  if ending is :quit { return 0 }

  // She hasn't said whether to save, so the file is left alone, and her work is printed.
  if editor.has_unsaved_changes() { Console.print(document.write(editor.app.analysis)) }
  130  // as a shell reports Ctrl-C
}

// Runs the built program, PROGRAM, on a terminal of its own.
import exec
import settings
import tasks
import extra/tui

// `screen` is a terminal emulator, on which the program's output is played.
pub type Editor { child: exec.Child, screen: tui.Pane }

// Starts it on table.tex, and waits for the first screen.
pub fn open() -> Editor {
  program = settings.program("PROGRAM") else panic("PROGRAM isn't set")
  options = exec.Start {
    input: :terminal,
    output: :terminal,
    rows: 24,
    columns: 80,
    input_permit: exec.any_input(),
  }

  :started(child) = exec.start("{program} table.tex", options) else panic("it didn't start")
  var editor = Editor { child, screen: tui.Pane.new(80, 24, 0) }
  editor.press("", "Table")
  editor
}

// The screen's words, as if nothing were wrapped.
fn Editor.words(self) -> Text { @screen.frame(0).text().words().list().join(" ") }

// Types the keys, and waits for the screen to show the text.
pub fn Editor.press(edit self, keys: Str, text: Str, limit: Duration = 10s) {
  terminal = Exec.stream(@child, :input) else panic("it has no terminal")
  terminal.add(keys.bytes)
  tasks.limit_waits(limit, () => {
    while not @words().contains(text) {
      output = terminal.next() catch _ { none }
      _ = @screen.push(output else panic("it didn't show {text}, but {@screen.frame(0).text()}"))
    }
  })
}

// Types the keys, which have to end the program cleanly, and returns what's left in the terminal.
pub fn Editor.leave(edit self, keys: Str) -> Text {
  terminal = Exec.stream(@child, :input) else panic("it has no terminal")
  terminal.add(keys.bytes)

  // Read to the end, since it can't end while the terminal's buffer is full.
  while tasks.limit_waits(10s, () => terminal.next()) is some(output) { _ = @screen.push(output) }
  if not exec.wait_for_end(@child) is :exited(0) { panic("it didn't end cleanly") }
  @screen.frame(0).text().replace("\n", "")
}

// Runs the real main as a process on a simulated machine, where time passes by itself. It's for
// what a Driver can't show: exit codes, the terminal, signals, power cuts and two editors at once.
import extra/tui
import server/scenarios { HostProcess, becomes_true, read_file, start_command, write_file }
import ../main

pub fn scene(steps: fn()) { scenarios.run(main.main, autostart: false, steps) }

pub fn screen(editor: HostProcess) -> Text {
  var pane = tui.Pane.new(80, 24, 0)
  _ = pane.push(editor.terminal_output().bytes)
  pane.frame(0).text()
}

// Types the keys, and waits for the screen to show the text.
pub fn press(editor: HostProcess, keys: Str, expected: Str) {
  editor.type_text(keys)
  expect becomes_true(5s, () => screen(editor).contains(expected))
}

pub fn open_editor() -> HostProcess {
  editor = start_command("table.tex", has_terminal: true)
  press(editor, "", "Table")
  editor
}

pub fn file_has(text: Str) -> Bool {
  read_file("table.tex") is some(contents) and contents.contains(text)
}

// Types the keys into a new editor, saves, quits, and returns the file.
pub fn saved_after(keys: Str) -> Text {
  editor = open_editor()
  press(editor, "{keys}s", "Saved.")
  editor.type_text("q")
  expect editor.wait_for_exit(1s) == 0
  read_file("table.tex") else panic("it was saved")
}

pub fn add_to_file(line: Str) {
  write_file("table.tex", "{read_file("table.tex") else ""}{line}\n")
}

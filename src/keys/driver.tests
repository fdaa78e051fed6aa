// Types into the real editor, with no terminal, and reads its screen. No time passes unless a test
// lets it, so a check or a search goes only as far as the test takes it.
//
// The editor's file is table.tex, so each file of tests that uses this provides a fake disk.
import io
import extra/term_ui as ui
import extra/tui { Frame }
import ../analysis { Analysis }
import ../app { App }
import ../document
import ../editor { Editor }

pub const up = "\x1b[A"
pub const down = "\x1b[B"
pub const right = "\x1b[C"
pub const left = "\x1b[D"
pub const escape = "\x1b"
pub const delete = "\x1b[3~"
pub const backspace = "\x7f"
pub const page_up = "\x1b[5~"
pub const page_down = "\x1b[6~"

const usual_size = (80, 24)

pub type Driver { editor: Editor, pub session: ui.Session }

pub fn Driver.open() -> Driver {
  Driver { editor: Editor.open("table.tex"), session: ui.Session.new(usual_size) }
}

// Opens the file that a save of this would write.
pub fn Driver.open_saved(analysis: Analysis) -> Driver {
  io.save("table.tex", document.write(analysis))
  Driver.open()
}

pub fn Driver.app(self) -> edit App { @editor.app }

// Types the keys, and returns what's then drawn.
pub fn Driver.frame_after(edit self, keys: Str) -> Frame {
  @session.send_keys(keys)
  @session.render((edit provider) => with ui.View = edit provider { @editor.show() })
}

pub fn Driver.press(edit self, keys: Str) -> Text { @frame_after(keys).text() }

pub fn Driver.screen(edit self) -> Text { @press("") }

// Lets one slice of work go by.
pub fn Driver.tick(edit self) -> Text {
  @session.advance(1ms)
  @screen()
}

pub fn Driver.is_working(self) -> Bool {
  @editor.app.search is not none or not @editor.app.analysis.has_ended()
}

// Lets the search and the analysis run to their ends.
pub fn Driver.wait(edit self) -> Text {
  while @is_working() { _ = @tick() }
  @screen()
}

// Says whether q would ask about saving now. It tries that on a copy, so nothing here changes.
pub fn Driver.asks_at_q(self) -> Bool {
  var trial = Driver { editor: @editor, session: ui.Session.new(usual_size) }
  asks = trial.press("q").contains("Save your changes")
  expect trial.session.has_quit() != asks
  asks
}

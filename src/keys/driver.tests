// Types into the real editor, with no terminal, and reads its screen. No time passes unless a test
// lets it, so a check or a search goes only as far as the test takes it.
//
// The editor's file is table.tex, so each file of tests that uses this provides a fake disk.
import io
import extra/term_ui as ui
import extra/tui { Frame }
import ../analysis { Analysis }
import ../app { App }
import ../document
import ../editor { Editor }

pub const up = "\x1b[A"
pub const down = "\x1b[B"
pub const right = "\x1b[C"
pub const left = "\x1b[D"
pub const escape = "\x1b"
pub const delete = "\x1b[3~"
pub const backspace = "\x7f"
pub const page_up = "\x1b[5~"
pub const page_down = "\x1b[6~"

// These keys add some laws that many tests use.
pub const commutative_but_not_associative = "axy=yx\ra(xy)z=x(yz)\t\r"
pub const cancellation = "aif xy = xz then y = z\raif yx = zx then y = z\r"

// Central groupoids of eight elements don't exist, which takes the search several slices to show.
pub const slow_search = "+++++a(xy)(yz)=y\rf"

// From six elements up, this law takes several slices to deduce from, to check and to search with.
pub const slow_law = "((ab)c)((df)g) = a(b(c(d(fg))))"

const usual_size = (80, 24)

pub type Driver { editor: Editor, pub session: ui.Session }

pub fn Driver.open() -> Driver {
  Driver { editor: Editor.open("table.tex"), session: ui.Session.new(usual_size) }
}

// Opens the file that a save of this would write.
pub fn Driver.open_saved(analysis: Analysis) -> Driver {
  io.save("table.tex", document.write(analysis))
  Driver.open()
}

pub fn Driver.app(self) -> edit App { @editor.app }

// Types the keys, and returns what's then drawn.
pub fn Driver.frame_after(edit self, keys: Str) -> Frame {
  @session.send_keys(keys)
  @session.render((edit provider) => with ui.View = edit provider { @editor.show() })
}

pub fn Driver.press(edit self, keys: Str) -> Text { @frame_after(keys).text() }

pub fn Driver.screen(edit self) -> Text { @press("") }

// Lets one slice of work go by.
pub fn Driver.tick(edit self) -> Text {
  @session.advance(1ms)
  @screen()
}

pub fn Driver.is_working(self) -> Bool {
  @editor.app.search is not none or not @editor.app.analysis.has_ended()
}

// Lets the search and the analysis run to their ends.
pub fn Driver.wait(edit self) -> Text {
  while @is_working() { _ = @tick() }
  @screen()
}

// Carries on after a quit, on a new screen.
pub fn Driver.stay_open(edit self) { @session = ui.Session.new(usual_size) }

// Says whether q would ask about saving now. It tries that on a copy, so nothing here changes.
pub fn Driver.asks_at_q(self) -> Bool {
  var trial = Driver { editor: @editor, session: ui.Session.new(usual_size) }
  asks = trial.press("q").contains("Save your changes")
  expect trial.session.has_quit() != asks
  asks
}

// The table, as in "01. 1.. ...".
pub fn Driver.rows(self) -> Text { @editor.app.analysis.grid().rows().join(" ") }

// The row of the list that shows this law.
pub fn Driver.law_row(edit self, law: Str) -> Text {
  law_rows(@screen()).first_where(row => row.contains(law)) else ""
}

pub fn Driver.status(edit self) -> List<Text> { status_rows(@screen()) }

// Presses the keys, and returns the status once the work is over, as if it weren't wrapped.
pub fn Driver.answer(edit self, keys: Str) -> Text {
  _ = @press(keys)
  status_rows(@wait()).join(" ")
}

// The rows at which the panel of reasons opens and closes.
fn borders_of_reasons(rows: [Str]) -> (Size, Size) {
  top = rows.find_where(row => row.contains("Why")) else panic("there are no reasons")
  bottom = rows.find_last_where(row => row.starts_with("╰")) else panic("there's no panel")
  (top, bottom)
}

// The list of laws, without its padding.
pub fn law_rows(screen: Str) -> List<Text> {
  rows = screen.lines()
  rows[1..borders_of_reasons(rows).0 - 1]
    .map(row => (row.cut_text("││").1 else "").trim_suffix("│").words().list().join(" "))
    .filter(row => not row.is_empty() and not row.starts_with("Press a"))
}

// Each row of the panel of reasons, even a blank one, without its sides.
pub fn reason_rows(screen: Str) -> List<Text> {
  rows = screen.lines()
  (top, bottom) = borders_of_reasons(rows)
  rows[top + 1..bottom].map(row => copy row.trim_prefix("│").trim_suffix("│").trim_end())
}

// The rows between the reasons and the help.
pub fn status_rows(screen: Str) -> List<Text> {
  rows = screen.lines()
  rows[borders_of_reasons(rows).1 + 1..rows.size - 1].map(row => copy row.trim())
}

pub fn is_latin_square(rows: [Text]) -> Bool {
  columns = List.filled_by(rows.size, column => rows.map(row => row[column]))
  rows.all(row => not row.has('.') and Set.of(row.bytes).size == rows.size)
    and columns.all(column => Set.of(column).size == rows.size)
}

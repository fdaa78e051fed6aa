// What the screen shows, and what each key does.
import extra/term_ui as ui
import extra/tui { Frame, Style }
import ./app { App }
import ./check { Verdict }
import ./explain { Explanation }
import ./grid { Cell, max_order }
import ./searching { RunningSearch }
import ./sheet { Goal }

const cell_width = 3
const margin_width = 4
const max_page_rows = 5

// In 24 rows, this leaves room for some reasons under the largest table.
const max_stuck_rows = 6

const muted = Style { dim: true }
const good = Style { color: :green }
const bad = Style { color: :red, bold: true }
const typed_style = Style { bold: true }
const picked_style = Style { color: :magenta, italic: true }
const forced_style = Style { color: :cyan }

// A question about saving, with the words that the help has for y and for n.
pub data Prompt { text: Text, yes: Text, no: Text }

pub type Reply = yes | no | cancel

// The keys that only the caller can act on, since it has the file.
pub type Request = save | quit | reply(Reply)

// This runs again after every key or timer, so the state changes only inside handlers.
pub fn show(edit app: App, prompt: Prompt?) -> Request? {
  ui.intercept_keys(_ => {
    app.notice.clear()
    false
  })

  is_in_laws = ui.has_focus("laws") and not app.sheet().laws.is_empty()
  explanation = if is_in_laws { app.explain_law() } else { app.explain_cell() }
  ui.row(height: :fixed(max(app.order(), 5) + 4), () => {
    table_panel(edit app, explanation.cells)
    laws_panel(edit app)
  })

  why_panel(explanation)
  status_line(app)

  var request: Request? = none

  // With these words, the help just fits on a row of 80 columns.
  if ui.is_pressed(:char('a'), help: "law") { app.begin_new_law() }
  if ui.is_pressed(:char('f'), help: "fill") { app.begin_search() }
  if ui.is_pressed(:char('m'), help: "min") { app.begin_smallest() }
  if app.search is not none and ui.is_pressed(:escape) { app.stop_search() }
  if ui.is_pressed(:char('u'), help: "undo") { app.undo() }
  if ui.is_pressed(:char('r'), help: "redo") { app.redo() }
  if ui.is_pressed(:char('s'), help: "save") { request = :save }
  if ui.is_pressed(:char('q'), help: "quit") { request = :quit }
  ui.key_help()

  law_dialog(edit app)
  if prompt is some(asked) and prompt_dialog(asked) is some(reply) { request = :reply(reply) }
  if not app.analysis.has_ended() and ui.every("analysis", 1ms) { app.continue_analysis() }
  if app.search is not none and ui.every("search", 1ms) { app.continue_search() }
  request
}

fn why_panel(explanation: Explanation) {
  ui.panel("Why (Page Up and Page Down scroll)", height: :fill, () => ui.with_size((_, rows) => {
    ui.intercept_keys(event => turn_page(event, page_rows: min(rows, max_page_rows)))
    if ui.has_changed("topic", explanation.topic()) { ui.scroll_to("reasons", 0) }
    ui.scroll_list("reasons", explanation.lines.size, takes_focus: false, index => {
      ui.text(explanation.lines[index], style: Style { bold: index == 0 })
    })
  }))
}

// The page keys always scroll the reasons, though the list of laws would take them.
fn turn_page(event: tui.Event, page_rows: Int) -> Bool {
  match event {
    :key(:page_down, _) => ui.scroll_by("reasons", page_rows)
    :key(:page_up, _) => ui.scroll_by("reasons", -page_rows)
    else => return false
  }

  true
}

fn is_erase_pressed(help: Str) -> Bool {
  ui.is_pressed(:char('x'), help: help) or ui.is_pressed(:delete) or ui.is_pressed(:backspace)
}

fn table_panel(edit app: App, marked: [Cell]) {
  ui.panel("Table (arrows, digits)", width: :fit, () => {
    ui.control("table", has_focus => {
      ui.canvas(width: :fixed(margin_width + cell_width * max_order), (edit frame) => {
        draw_table(edit frame, app, marked, has_focus)
      })
    })

    table_keys(edit app)
  })
}

fn table_keys(edit app: App) {
  if ui.is_pressed(:up) { app.move_cursor(-1, 0) }
  if ui.is_pressed(:down) { app.move_cursor(1, 0) }
  if ui.is_pressed(:left) { app.move_cursor(0, -1) }
  if ui.is_pressed(:right) { app.move_cursor(0, 1) }
  for digit, key in "0123456789".bytes {
    if ui.is_pressed(:char(Char(key))) { app.enter(digit) }
  }

  if is_erase_pressed("erase") { app.erase() }
  if ui.is_pressed(:char('+'), help: "grow") { app.resize(1) }
  if ui.is_pressed(:char('-'), help: "shrink") { app.resize(-1) }
}

fn draw_table(edit frame: Frame, app: App, marked: [Cell], has_focus: Bool) {
  frame.put(0, 0, " · │", muted)
  frame.put(0, 1, "───┼" + "─".repeat(cell_width * app.order()), muted)
  for element in 0..app.order() {
    frame.put(margin_width + cell_width * element, 0, " {element}", Style {})
    frame.put(0, 2 + element, " {element}", Style {})
    frame.put(margin_width - 1, 2 + element, "│", muted)
  }

  for cell in app.sheet().entries.cells() {
    (symbol, style) = cell_look(app, cell)
    frame.put(
      margin_width + cell_width * cell.column,
      2 + cell.row,
      if marked.has(cell) { "[{symbol}]" } else { " {symbol} " },
      Style { ..style, reverse: has_focus and cell == app.cursor },
    )
  }
}

fn cell_look(app: App, cell: Cell) -> (Text, Style) {
  deduction = app.analysis.deduction
  if deduction.entries.at(cell) is some(value) {
    return ("{value}", if app.sheet().picks.has(cell) { picked_style } else { typed_style })
  }

  if deduction.grid.at(cell) is some(value) { return ("{value}", forced_style) }
  if deduction.is_dead_end(cell) { ("!", bad) } else { (".", muted) }
}

fn laws_panel(edit app: App) {
  ui.panel("Laws (Tab, then ← → for other failures)", width: :fill, () => {
    count = app.sheet().laws.size
    if count == 0 {
      return ui.text("Press a to add a law, such as x*y = y*x.", style: muted)
    }

    app.select_law(ui.list("laws", count, app.selected_law, index => law_row(app, index)))
    if ui.is_pressed(:right) { app.move_failure(1) }
    if ui.is_pressed(:left) { app.move_failure(-1) }
    if ui.is_pressed(:char('g'), help: "goal") { app.cycle_goal() }
    if ui.is_pressed(:char('e'), help: "edit") or ui.is_pressed(:enter) { app.begin_editing_law() }
    if is_erase_pressed("remove") { app.remove_law() }
  })
}

fn law_row(app: App, index: Size) {
  chosen = app.sheet().laws[index]
  verdict = app.analysis.verdict(index)
  ui.row(gap: 1, () => {
    ui.label(chosen.goal.title, style: muted, width: :fixed(5))
    ui.label(chosen.law.text(), width: :fill)
    ui.label(verdict_title(verdict), style: verdict_style(chosen.goal, verdict))
  })
}

table verdict_title(verdict: Verdict) -> Str {
  :checking  => "checking…"
  :obeyed    => "holds"
  :broken    => "fails"
  :undecided => "undecided"
}

table verdict_style(goal: Goal, verdict: Verdict) -> Style {
  _         | :checking or :undecided => muted
  :to_watch | _                       => Style {}
  :to_obey  | :obeyed                 => good
  :to_break | :broken                 => good
  _         | _                       => bad
}

fn law_dialog(edit app: App) {
  edit draft = app.draft else return
  var is_submitted = false, is_canceled = false
  ui.dialog("law", "Law to {draft.goal.title}", width: :fixed(70), () => {
    is_submitted = ui.text_input("equation", edit draft.text, placeholder: "(x*y)*z = x*(y*z)")
    ui.text("Letters stand for every element, and digits for one. xy is x*y.", style: muted)
    ui.text(`Other forms: "if xy = xz then y = z" and "xy = x or xx != y".`, style: muted)
    ui.text(draft.problem, style: bad)
    if ui.is_pressed(:tab, help: "obey, break or watch") { draft.goal = draft.goal.next() }
    is_canceled = ui.is_pressed(:escape, help: "cancel")
  })

  if is_submitted { app.submit_draft() }
  if is_canceled { app.draft = none }
}

fn prompt_dialog(prompt: Prompt) -> Reply? {
  var reply: Reply? = none
  ui.dialog("question", "Save", width: :fixed(70), () => {
    ui.text("{prompt.text} (y or n)")
    if ui.is_pressed(:char('y'), help: prompt.yes) { reply = :yes }
    if ui.is_pressed(:char('n'), help: prompt.no) { reply = :no }
    if ui.is_pressed(:escape, help: "cancel") { reply = :cancel }
  })

  reply
}

fn status_line(app: App) {
  if not app.notice.is_empty() { return ui.text(app.notice, style: Style { color: :yellow }) }

  if app.search is some(running) { return ui.label("{progress(running)} Escape stops it.") }

  laws = app.sheet().laws
  match app.analysis.outlook() {
    :working => ui.label("Going through the substitutions…", style: muted)
    :unfinished => {
      forced = app.analysis.deduction.forced.size
      ui.label("{forced} forced, {app.analysis.grid().empty_cells().size} to go.")
    }
    :finished => ui.label("Finished. The table is full, and meets every goal.", style: good)
    :fails_law(index) => stuck_status(app, "Stuck: the table fails {laws[index].law.cited()}.")
    :dead_end(cell) => stuck_status(app, "Stuck: no value is left for {cell.text()}.")
    :cannot_break(index) => stuck_status(app, "Stuck: nothing breaks {laws[index].law.cited()}.")
  }
}

fn progress(running: RunningSearch) -> Text {
  match running {
    :this_size(search) => "Searching, with {search.percent_used()}% of its steps used."
    :smallest(smallest) => {
      size = smallest.order().with_noun("element")
      "Searching tables of {size}, with {smallest.current.percent_used()}% of its steps used."
    }
  }
}

// The search's choices outlast a change of laws, so they may be all that's in her way.
fn stuck_status(app: App, sentence: Str) {
  if app.sheet().picks.is_empty() { return ui.label(sentence, style: bad) }
  ui.column(height: :at_most(max_stuck_rows), () => ui.text(sentence, style: bad))
  ui.text("The search's choices are in the table, and f searches again without them.")
}

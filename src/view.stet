// What the screen shows, and what each key does.
import extra/term_ui as ui
import extra/tui { Frame, Style }
import ./app { App }
import ./grid { Cell, max_order }

const cell_width = 3
const margin_width = 4
const muted = Style { dim: true }

// This runs again after every key or timer, so the state changes only inside handlers.
pub fn show(edit app: App) {
  ui.intercept_keys(_ => {
    app.notice.clear()
    false
  })

  table_panel(edit app)
  ui.spacer()
  ui.label(app.notice, style: Style { color: :yellow })
  if ui.is_pressed(:char('q'), help: "quit") { ui.quit() }
  ui.key_help()
}

fn table_panel(edit app: App) {
  width = margin_width + cell_width * max_order
  ui.panel("Table", width: :fit, () => {
    ui.control("table", has_focus => {
      ui.canvas(width: :fixed(width), height: :fixed(app.entries.order + 2), (edit frame) => {
        draw_table(edit frame, app, has_focus)
      })
    })

    table_keys(edit app)
  })
}

fn table_keys(edit app: App) {
  if ui.is_pressed(:up) { app.move_cursor(-1, 0) }
  if ui.is_pressed(:down) { app.move_cursor(1, 0) }
  if ui.is_pressed(:left) { app.move_cursor(0, -1) }
  if ui.is_pressed(:right) { app.move_cursor(0, 1) }
  for digit, key in "0123456789".bytes {
    if ui.is_pressed(:char(Char(key))) { app.enter(digit) }
  }

  if ui.is_pressed(:char('x'), help: "erase")
      or ui.is_pressed(:delete)
      or ui.is_pressed(:backspace) {
    app.erase()
  }

  if ui.is_pressed(:char('+'), help: "grow") { app.resize(1) }
  if ui.is_pressed(:char('-'), help: "shrink") { app.resize(-1) }
}

fn draw_table(edit frame: Frame, app: App, has_focus: Bool) {
  order = app.entries.order
  frame.put(0, 0, " · │", muted)
  frame.put(0, 1, "───┼" + "─".repeat(cell_width * order), muted)
  for element in 0..order {
    frame.put(margin_width + cell_width * element, 0, " {element}", Style {})
    frame.put(0, 2 + element, " {element}", Style {})
    frame.put(margin_width - 1, 2 + element, "│", muted)
  }

  for cell in app.entries.cells() {
    (symbol, style) = cell_look(app, cell)
    frame.put(margin_width + cell_width * cell.column, 2 + cell.row, " {symbol} ", Style {
      ..style,
      reverse: has_focus and cell == app.cursor,
    })
  }
}

fn cell_look(app: App, cell: Cell) -> (Text, Style) {
  value = app.entries.at(cell) else return (".", muted)
  ("{value}", Style { bold: true })
}

// A Session runs the view with no terminal.

const up = "\x1b[A"
const down = "\x1b[B"
const right = "\x1b[C"
const left = "\x1b[D"

type Editor { app: App, session: ui.Session }

fn Editor.new() -> Editor {
  Editor { app: App.new(3), session: ui.Session.new((80, 24)) }
}

fn Editor.screen(edit self) -> Text {
  @session.render((edit provider) => with ui.View = edit provider { show(edit @app) }).text()
}

// Types the keys, and returns what's then on the screen.
fn Editor.press(edit self, keys: Str) -> Text {
  @session.send_keys(keys)
  @screen()
}

test "a digit fills the cell under the cursor, and x erases it" {
  var editor = Editor.new()
  expect editor.press("{down}{right}2").contains(" 1 │ .  2  . ")
  expect editor.press("x").contains(" 1 │ .  .  . ")
}

test "the cursor stops at the edges" {
  var editor = Editor.new()
  expect editor.press("{up}{left}1").contains(" 0 │ 1  .  . ")
  expect editor.press("{down.repeat(9)}{right.repeat(9)}0").contains(" 2 │ .  .  0 ")
}

test "a digit that isn't an element is refused, until the next key" {
  var editor = Editor.new()
  expect editor.press("3").contains("This table has no element 3.")
  expect not editor.press("2").contains("no element")
}

test "a table has one to eight elements, and the cursor stays inside it" {
  var editor = Editor.new()
  expect editor.press("+++++{down.repeat(7)}7").contains(" 7 │ 7  .  .  .  .  .  .  . ")
  expect editor.press("+").contains("A table has 1 to 8 elements.")
  expect editor.press("-------0").contains(" 0 │ 0  ")
  expect editor.press("-").contains("A table has 1 to 8 elements.")
}

// Entering and erasing, the entries that follow, and undo.
import system { FakeDisk }
import ../samples
import ./driver { Driver, backspace, delete, down, left, right, up }

with Fs, Disk, FileInfo, FileControl = FakeDisk.new()

test "a digit fills the cell under the cursor, and x erases it" {
  var editor = Driver.open()
  expect editor.press("{down}{right}2").contains(" 1 │ .  2  . ")
  expect editor.press("x").contains(" 1 │ .  .  . ")
}

test "the cursor stops at the edges" {
  var editor = Driver.open()
  expect editor.press("{up}{left}1").contains(" 0 │ 1  .  . ")
  expect editor.press("{down.repeat(9)}{right.repeat(9)}0").contains(" 2 │ .  .  0 ")
}

test "a digit that isn't an element is refused, until the next key" {
  var editor = Driver.open()
  expect editor.press("3").contains("This table has no element 3.")
  expect not editor.press("2").contains("no element")
}

test "a table has one to eight elements, and the cursor stays inside it" {
  var editor = Driver.open()
  expect editor.press("+++++{down.repeat(7)}7").contains(" 7 │ 7  .  .  .  .  .  .  . ")
  expect editor.press("+").contains("A table has 1 to 8 elements.")
  expect editor.press("-------0").contains(" 0 │ 0  ")
  expect editor.press("-").contains("A table has 1 to 8 elements.")
}

test "the table can't lose an element that a law names" {
  var editor = Driver.open()
  expect editor.press("a2x=x\r-").contains("A law names the element 2.")
  expect editor.app().order() == 3
}

// What entries and laws force.

test "an entry forces others, and erasing it takes them away" {
  var editor = Driver.open()
  expect editor.press("ax times y equals y times x\r{right}2").contains("1 forced, 7 to go.")
  expect editor.rows() == ".2. 2.. ..."
  _ = editor.press("x")
  expect editor.rows() == "... ... ..."
}

test "Delete and Backspace erase an entry as x does" {
  var editor = Driver.open()
  _ = editor.press("axy = yx\r{right}2")
  expect editor.rows() == ".2. 2.. ..."
  _ = editor.press(each(delete, backspace))
  expect editor.rows() == "... ... ..."
}

test "a deduction stays if something else still supports it" {
  var editor = Driver.open()
  _ = editor.press("axy=yx\r{right}2{down}{left}2x")
  expect editor.rows() == ".2. 2.. ..."
  expect editor.press("x").contains("1·0 is forced.")
  expect editor.rows() == ".2. 2.. ..."
}

test "typing over a forced entry breaks the law" {
  var editor = Driver.open()
  expect editor.press("axy=yx\r{right}2{down}{left}1").contains("Stuck: the table fails x·y = y·x.")
  expect editor.law_row("x·y") == "obey x·y = y·x fails"
}

test "erasing takes deductions away while the table is stuck too" {
  var editor = Driver.open()
  expect editor.press("axy=yx\r{right}2{right}1{down}0{down}{left}1").contains("Stuck")
  expect editor.rows() == ".21 2.0 11."
  expect editor.press("{up}{up}x").contains("Stuck")
  expect editor.rows() == "..1 ..0 11."
  expect editor.press("{right}{down}x").contains("2 forced")
  expect editor.rows() == "..1 ..1 11."
}

test "a law's deductions go when it's edited, given another goal or removed" {
  var editor = Driver.open()
  _ = editor.press("axx=x\r")
  expect editor.rows() == "0.. .1. ..2" and editor.law_row("x·x") == "obey x·x = x holds"
  _ = editor.press("\te\x7f0\r")
  expect editor.rows() == "0.. .0. ..0"
  _ = editor.press(each("g", "x"))
  expect editor.rows() == "... ... ..."
}

test "cancellation forces the last entry of a row, until one of the others is erased" {
  var editor = Driver.open()
  _ = editor.press("aif xy = xz then y = z\r0")
  expect editor.rows() == "0.. ... ..."

  screen = editor.press("{right}1{right}")
  expect editor.rows() == "012 ... ..."
  expect screen.contains(`not 0, or "if x·y = x·z then y = z" fails with x=0, y=0, z=2:`)
  expect screen.contains(`not 1, or "if x·y = x·z then y = z" fails with x=0, y=1, z=2:`)
  expect screen.contains("You entered 0·0 = 0, 0·1 = 1.")
  expect editor.law_row("if") == "obey if x·y = x·z then y = z undecided"

  _ = editor.press("{left}x")
  expect editor.rows() == "0.. ... ..."
}

test "an inequation can force a table into obeying it" {
  var editor = Driver.open()
  _ = editor.press("-axx != x\r")
  expect editor.rows() == "1. .0" and editor.law_row("≠") == "obey x·x ≠ x holds"
}

test "a law with two conditions forces an entry once one of them is true" {
  var editor = Driver.open()
  _ = editor.press("-aif xy = x and yx = y then x = y\r{right}0")
  expect editor.rows() == ".0 0."
}

// Undo and redo.

test "undo brings back what shrinking dropped, and redo drops it again" {
  var editor = Driver.open()
  _ = editor.press("axy=yx\r{right}2-")
  expect editor.rows() == ".. .."
  _ = editor.press("u")
  expect editor.rows() == ".2. 2.. ..."
  _ = editor.press("r")
  expect editor.rows() == ".. .."
}

test "a redo can be undone" {
  var editor = Driver.open()
  _ = editor.press("12uru")
  expect editor.rows() == "1.. ... ..."
}

test "a key that changes nothing isn't a step to undo, and an edit ends redo" {
  var editor = Driver.open()
  expect editor.press("x11uu").contains("nothing to undo")
  expect editor.press("2r").contains("nothing to redo")
  expect editor.rows() == "2.. ... ..."
}

// Random sessions.

type Action = key(u8) | add_law(samples.AnyLaw)

// Growing, by + or m, is left to the other tests, since the model can only finish small tables.
test "whatever keys are pressed, the table on the screen is forced by the entries that are left" (
  actions: List<Action>,
) {
  set_time_limit(120s)
  var editor = Driver.open()
  _ = editor.screen()
  for action in actions {
    was_asked = editor.screen().contains("Save your changes")
    match action {
      :key(choice) => {
        events =
          editor.session.active_events().filter(event => event is not :key(:char('+' | 'm'), _))
        editor.session.send_event(events[choice % events.size])
      }
      :add_law(law) => editor.session.send_keys("a{law.text(editor.app().order())}\r")
    }

    _ = editor.screen()
    if editor.session.has_quit() {
      expect was_asked or Driver.open().app().sheet() == editor.app().sheet()
      editor.stay_open()
    }

    _ = editor.wait()

    // The check below is empty if there's no solution, but this one isn't.
    present = editor.app().sheet()
    expect samples.model_supports(
      present.entries,
      present.laws_to(:to_obey),
      editor.app().analysis.grid(),
    )
  }

  sheet = editor.app().sheet()
  shown = editor.app().analysis.grid()
  forced = shown.cells().filter(cell => shown.at(cell) != sheet.entries.at(cell))
  if forced.is_empty() { return }
  for solution in samples.model_solutions(sheet.entries, sheet.laws_to(:to_obey)) {
    expect forced.all(cell => solution.at(cell) == shown.at(cell))
  }
}

// Typing and changing laws, and the verdicts on them.
import system { FakeDisk }
import ../document
import ./driver { Driver, backspace, delete, down, escape, left, right }

with Fs, Disk, FileInfo, FileControl = FakeDisk.new()

test "the prompt shows an example with if, even while she types" {
  var editor = Driver.open()
  expect editor.press(each("a", "axy", "axy=yx\r\te")).contains("if xy = xz then y = z")
}

test "Tab chooses the goal of a new law" {
  var editor = Driver.open()
  _ = editor.press("axy=yx\t\r")
  expect editor.law_row("x·y") == "break x·y = y·x undecided"
}

test "a law that's refused stays open until it's mended or canceled" {
  var editor = Driver.open()
  expect editor.press("ax*y\r").contains("Expected = at the end.")
  expect editor.press("=5\r").contains("This table has no element 5.")
  expect not editor.press(escape).contains("Law to obey")
  expect editor.app().sheet().laws.is_empty()
}

// The screen's words, as if nothing were wrapped or boxed.
fn prose(screen: Str) -> Text { screen.replace("│", " ").words().list().join(" ") }

test "a law that misuses its joining words is refused, and her text stays" {
  var editor = Driver.open()
  allowed = `A law is one or more statements joined by "or". Before them it may have "if", `
    + `conditions joined by "and", and "then".`
  (text, advice) = each(
    ("if xy = x", allowed[..]),
    ("xy = yx and xx = x", allowed[..]),
    ("if x = y or y = z then x = z", allowed[..]),
    ("if xx = x then xy = y and yx = y", allowed[..]),
    ("if ex = x then x = 0", "For an identity, write 0*x = x."),
  )

  expect prose(editor.press("a{text}\r")).contains(advice)
  expect editor.app().draft?.text == text and editor.app().sheet().laws.is_empty()

  _ = editor.press("\x15if = fi\r")  // Ctrl-U empties the input.
  expect editor.law_row("i·f") == "obey i·f = f·i undecided"
}

test "in the list of laws, Enter opens one, Escape leaves it as it was, and Delete removes it" {
  var editor = Driver.open()
  expect editor.press("axy = yx\r\t\r").contains("Law to obey")
  expect editor.app().draft?.text == "x·y = y·x"
  _ = editor.press("{backspace}y")
  expect not editor.press(escape).contains("Law to obey")
  expect editor.law_row("x·y") == "obey x·y = y·x undecided"
  expect editor.press(delete).contains("Press a to add a law")
}

test "a law with conditions can be edited, undone and given another goal" {
  var editor = Driver.open()
  _ = editor.press("aif x != 0 then xx = 1\r\te\x7f2\r")
  expect editor.rows() == "... .2. ..2"
  _ = editor.press("u")
  expect editor.rows() == "... .1. ..1"
  _ = editor.press("g")
  expect editor.law_row("if") == "break if x ≠ 0 then x·x = 1 undecided"
}

// Verdicts.

test "a long check goes on between keys" {
  var editor = Driver.open()
  _ = editor.press("+++++axy=0\ra(ab)(cd)=fg\t\t\r")
  expect editor.law_row("a·b") == "watch (a·b)·(c·d) = f·g checking…"
  for _ in 0..5 { _ = editor.tick() }
  expect editor.law_row("a·b") == "watch (a·b)·(c·d) = f·g holds"
}

test "a check that isn't over claims only what it has seen" {
  var editor = Driver.open()
  screen = editor.press("+++++axy=0\ra(ab)(cd)=fg\t\t\r\t")
  checked = editor.app().analysis.checks[1].held_count.with_commas()
  expect screen.contains("isn't broken by the first {checked} ") and not screen.contains("Finished")
  expect screen.contains("Going through the substitutions…")
  expect editor.press("s").contains("Saved, but the checks hadn't finished.")
  expect editor.press("a((ab)(cd))(fg)=h\t\t\r").contains(" so far):")
}

test "the screen and the file say that a law's conditions are never met, only while that's so" {
  var editor = Driver.open()
  _ = editor.press("-aif xx = x then xy = y\t\t\r")
  for (keys, rows, verdict, is_vacuous) in [
    ("1", "1. ..", "undecided", false),
    ("{down}{right}0", "1. .0", "holds", true),
    ("1", "1. .1", "undecided", false),
    ("{left}0", "1. 01", "holds", false),
  ] {
    expect editor.press("{keys}\t").contains("conditions are never met") == is_vacuous
    expect document.write(editor.app().analysis).contains("conditions are never met") == is_vacuous
    expect editor.rows() == rows and editor.law_row("if").ends_with(verdict)
    _ = editor.press("\t")
  }
}

test "a table is finished even if a law's conditions are never met" {
  var editor = Driver.open()
  screen = editor.press("axx != x\raif xx = x then xy = y\rf\t")
  expect screen.contains("Finished.") and screen.contains("conditions are never met")
}

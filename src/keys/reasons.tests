// What the panel of reasons says, and scrolling it.
import system { FakeDisk }
import ./driver { Driver, down, left, page_down, page_up, reason_rows, right, up }

with Fs, Disk, FileInfo, FileControl = FakeDisk.new()

test "a forced entry shows its reason, and brackets the cells that it came from" {
  var editor = Driver.open()
  screen = editor.press("axy=yx\r{right}2{down}{left}")
  expect screen.contains("1·0 = 0·1 = 2, by x·y = y·x with x=0, y=1.")
  expect screen.contains(" 0 │ . [2] . ")
}

test "a forced entry still shows its own reason while a law is broken" {
  var editor = Driver.open()
  screen = editor.press("axy=yx\r{right}2{right}1{down}{left}{left}1{down}")
  expect screen.contains("Stuck") and screen.contains("2·0 = 0·2 = 1, by")
}

test "an entry that breaks a law shows where at once" {
  var editor = Driver.open()
  screen = editor.press("axy=yx\r{right}2{down}{left}1")
  expect screen.contains("x·y = y·x fails with x=0, y=1") and screen.contains("0·1 = 2 ≠ 1 = 1·0")
  expect screen.contains(" 0 │ . [2] . ") and screen.contains(" 1 │[1] .  . ")
}

test "the arrows go round a law's failures" {
  var editor = Driver.open()
  expect editor.press("axy=0\raxx=x\t\r\t").contains("fails with x=1 (failure 1 of 2)")
  expect editor.press(right).contains("fails with x=2 (failure 2 of 2)")
  expect editor.press(right).contains("fails with x=1 (failure 1 of 2)")
  expect editor.press("{left}{up}").contains("x·y = 0 holds.")
}

test "the arrows go round the first hundred failures, if a law has more" {
  var editor = Driver.open()
  first = "x·(y·z) = x fails with x=1, y=0, z=0 (failure 1 of 448):"
  expect editor.press("+++++axy = 0\rax(yz) = x\t\t\r\t").contains(first)
  expect editor.press(left).contains("x·(y·z) = x fails with x=2, y=4, z=3 (failure 100 of 448):")
  expect editor.press(right).contains(first)
}

test "a failure of cancellation is shown, saved and opened again" {
  var editor = Driver.open()
  _ = editor.press("aif xy = xz then y = z\t\t\r1")
  expect editor.law_row("if") == "watch if x·y = x·z then y = z undecided"

  screen = editor.press("{right}{right}1\t")
  expect screen.contains("fails with x=0, y=0, z=2 (failure 1 of 2):")
  expect screen.contains("is true: 0·0 = 1 = 0·2") and screen.contains("is false: 0 ≠ 2")
  expect screen.contains(" 0 │[1] . [1]")
  expect editor.press(right).contains("fails with x=0, y=2, z=0 (failure 2 of 2):")

  var reopened = Driver.open_saved(editor.app().analysis)
  expect reopened.law_row("if") == "watch if x·y = x·z then y = z fails"
}

test "a failure of a law with alternatives has working for both" {
  var editor = Driver.open()
  _ = editor.press("axy = x or xy = y\r")
  expect editor.rows() == "0.. .1. ..2"

  screen = editor.press("{right}2")
  expect screen.contains("fails with x=0, y=1 (failure 1 of 1):")
  expect screen.contains("x·y = x is false: 0·1 = 2 ≠ 0")
  expect screen.contains("x·y = y is false: 0·1 = 2 ≠ 1")
  expect editor.status() == [`Stuck: the table fails "x·y = x or x·y = y".`]
}

// Scrolling.

// One column forces the rest of this group, by long chains. The cursor is left at 7·0.
fn Driver.with_cyclic_group() -> Driver {
  var editor = Driver.open()
  column = "12345670".chars.map(digit => "{digit}{down}").join("")
  _ = editor.press("+++++a(xy)z=x(yz)\r{column}")
  editor
}

test "a long chain scrolls, and the next one starts at its top" {
  var editor = Driver.with_cyclic_group()
  expect not editor.press(right.repeat(7)).contains("You entered")
  expect editor.press(page_down.repeat(9)).contains("You entered")
  expect editor.press(left).contains("7·6 = ")
}

// That group fails this at once, but its failures take minutes to count.
const watch_endless_failure = "a((ab)(cd))((fg)(hi))=j(k(l*7))\t\t\r\t"

test "the reasons for a failure can be scrolled while the failures are being counted" {
  var editor = Driver.with_cyclic_group()
  expect editor.press(watch_endless_failure).contains(" so far):")
  expect editor.press(page_down.repeat(9)).contains("You entered")
  expect editor.tick().contains("You entered")
  expect editor.press(right).contains("(failure 2 of ")
}

test "a page is no longer than a short window has room for" {
  var editor = Driver.with_cyclic_group()
  editor.session.resize((80, 19))
  expect not editor.press(right.repeat(7)).contains("2·2 = 2·(1·0)")
  expect editor.press(page_down).contains("2·2 = 2·(1·0)")
}

test "paging shows every reason, in any window that has a row for them, while work goes on" {
  set_time_limit(120s)
  var editor = Driver.with_cyclic_group()
  editor.session.resize((200, each(17..=24)))
  is_about_law = each(false, true)
  _ = editor.press(if is_about_law { watch_endless_failure } else { right.repeat(7) })
  lines = if is_about_law {
    editor.app().explain_law().lines
  } else {
    editor.app().explain_cell().lines
  }

  expect lines.size > 8

  for key in [page_down, page_up] {
    var seen = editor.screen()
    for _ in lines {
      _ = editor.press(key)
      seen.add(editor.tick())
    }

    // The first line ends with a count that's still rising.
    expect lines.all(line => seen.contains(line.cut_text(" of ").0))
  }
}

const scroll_bar = "┃"

// Pages down to the end of the reasons, and returns each row that she saw, without its spaces.
fn Driver.rows_of_reasons(edit self) -> Set<Text> {
  var seen = Set<Text>(), screen = @screen()
  loop {
    for row in reason_rows(screen) {
      seen.add(row.replace("│", "").replace(scroll_bar, "").replace(" ", ""))
    }

    next = @press(page_down)
    if next == screen { return seen }
    screen = next
  }
}

fn is_made_of(line: Str, pieces: Set<Text>) -> Bool {
  var ends = Set.of([0])
  for at in 0..line.size {
    if not ends.has(at) { continue }
    for piece in pieces {
      if line[at..].starts_with(piece) { ends.add(at + piece.size) }
    }
  }

  ends.has(line.size)
}

test "the whole of a long law and of its working can be read at 80 columns" {
  set_time_limit(120s)
  var editor = Driver.open(), side = "x*y"
  for depth in 0..each(3, 40) { side = "({side})*{depth % 7}" }
  _ = editor.press("+++++axy=0\r")
  _ = editor.press("aif {side} = 0 and {side} != 1 then {side} = 2 or 3 = {side}\t\t\r\t")
  expect editor.law_row("if").ends_with(" fails")

  seen = editor.rows_of_reasons()
  lines = editor.app().explain_law().lines
  expect lines[0].contains(editor.app().sheet().laws[1].law.text()) and lines.size > 5
  expect lines.all(line => is_made_of(line.replace(" ", ""), seen))
}

// The key m, which looks for the smallest example.
import system { FakeDisk }
import ../grid { Element, Order }
import ../samples
import ../sheet { Goal }
import ./driver {
  Driver, cancellation, commutative_but_not_associative, down, escape, is_latin_square, right,
  slow_search,
}

with Fs, Disk, FileInfo, FileControl = FakeDisk.new()

const none_at_any_size = "No table of up to 8 elements has your entries and meets every goal."

fn smallest_has(size: Str) -> Text {
  "The smallest table that has your entries and meets every goal has {size}."
}

fn left_out(namer: Str, element: Int) -> Text {
  " {namer} the element {element}, so no table without it was tried."
}

test "m shrinks the table to the smallest example, and says so until the next key" {
  var editor = Driver.open()
  expect editor.answer("{commutative_but_not_associative}m") == smallest_has("2 elements")
  expect editor.app().order() == 2
  expect editor.answer(right) == "Finished. The table is full, and meets every goal."
}

test "m keeps her entry, though that takes a larger table" {
  var editor = Driver.open()
  expect editor.answer("{commutative_but_not_associative}0m") == smallest_has("3 elements")
  expect editor.screen().contains("0·0 = 0 is your entry.")
  expect editor.app().order() == 3 and not editor.rows().has('.')
}

test "m grows the table to a loop of five, which can be undone, redone and saved" {
  var editor = Driver.open()
  _ = editor.press("{cancellation}a0x = x\rax*0 = x\ra(xy)z = x(yz)\t\r")
  before = copy editor.app().sheet()
  expect editor.answer("m") == smallest_has("5 elements")
  found = editor.app().analysis
  expect found.grid().order == 5 and is_latin_square(found.grid().rows())

  _ = editor.press("u")
  expect editor.app().sheet() == before and before.entries.order == 3 and before.laws.size == 5
  _ = editor.press("r")
  expect editor.app().sheet() == found.sheet

  var reopened = Driver.open_saved(editor.app().analysis)
  expect reopened.wait() == editor.wait()
}

test "m works in the list of laws, and starts without what f chose" {
  var editor = Driver.open()
  expect editor.answer("+++++{cancellation}a(xy)z = x(yz)\raxy = yx\t\rf").starts_with("Finished.")
  group_of_eight = copy editor.app().sheet()
  expect editor.answer("\tm") == smallest_has("6 elements")
  expect editor.app().order() == 6 and is_latin_square(editor.app().analysis.grid().rows())
  _ = editor.press("u")
  expect editor.app().sheet() == group_of_eight and editor.app().order() == 8
}

test "the smallest semigroup has one element, and a finite one has an idempotent" {
  var editor = Driver.open()
  expect editor.answer("a(xy)z = x(yz)\rm") == smallest_has("1 element") and editor.rows() == "0"
  expect editor.answer("axx != x\rm") == none_at_any_size and editor.rows() == "0"
}

test "when m finds nothing, there's nothing to save or to undo" {
  var editor = Driver.open()
  _ = editor.press("axy = x\ra(xy)z = x(yz)\t\rs")
  expect editor.answer("m") == none_at_any_size and editor.rows() == "000 111 222"
  expect editor.app().sheet().laws.size == 2 and editor.app().order() == 3
  _ = editor.press("u")
  expect editor.app().sheet().laws.size == 1
  _ = editor.press("r")
  expect not editor.asks_at_q()
}

test "an undo after m gives the table from before it, even if m found that very table" {
  var editor = Driver.open()
  _ = editor.answer("--axx = x\r")
  before = copy editor.app().sheet()
  expect editor.answer("m") == smallest_has("1 element") and editor.app().sheet() == before
  _ = editor.press("u")
  expect editor.app().sheet() == before
}

// While it runs.

// Central groupoids have 1, 4 or 9 elements, and this entry needs five. What f chose is still
// there.
fn Driver.without_example() -> Driver {
  var editor = Driver.open()
  _ = editor.answer("++4f")
  _ = editor.press("a(xy)(yz)=y\r")
  editor
}

fn Driver.in_long_search() -> Driver {
  var editor = Driver.without_example()
  expect editor.press("m").contains("Searching tables of 5 elements, with 0% of its steps used.")
  while not editor.screen().contains("Searching tables of 8 elements") {
    expect editor.app().search is not none
    editor.session.advance(1ms)
  }

  editor
}

test "keys work while m does, and the table stays as it was" {
  var editor = Driver.in_long_search()
  before = copy editor.app().sheet()
  screen = editor.press(right)
  expect screen.contains("0·1 = ") and screen.contains("Escape stops it.")
  expect editor.answer("") == none_at_any_size + left_out("Your entries name", 4)
  expect editor.app().sheet() == before
    and editor.app().order() == 5
    and not before.picks.is_empty()
}

test "Escape or an edit stops m, and all is as if it had never been pressed" {
  var editor = Driver.in_long_search(), without = Driver.without_example()
  for keys in [each(escape, "1", "x", "+", "u", "axy=yx\r", "\tg", "f"), "u", "u", "r"] {
    _ = (editor.press(keys), without.press(keys))
    expect editor.wait() == without.wait()
  }
}

test "m takes over from f" {
  var editor = Driver.open()
  expect editor.press(slow_search).contains("Searching")
  expect editor.answer("m") == smallest_has("1 element")
}

// Sizes at which it gave up.

test "m doesn't say that there's no table if it ran out of steps, or declined a size" {
  var editor = Driver.open()
  _ = editor.press("++++a(xy)(yz)=y\r6")
  editor.app().begin_smallest(budget: 1)
  expect editor.answer("")
    == "The search ran out of steps at sizes 7, 8. "
      + "A table may still exist there, but at no other size up to 8."
      + left_out("Your entries name", 6)

  expect editor.answer("uu+7a(ab)(cd)=(fg)(hi)\rm")
    == "These laws have too many substitutions to search at size 8. "
      + "A table may still exist there, but at no other size up to 8."
      + left_out("Your entries name", 7)
}

test "m doesn't call a table the smallest if a smaller size ran out of steps" {
  var editor = Driver.open()

  // It takes more steps to rule out a Mendelsohn system of six points than to find one of seven.
  _ = editor.press("+++axx = x\ra(xy)x = y\ra5*5 = 5\r")
  editor.app().begin_smallest(budget: 4_500)
  expect editor.answer("")
    == "This table has 7 elements, but a smaller one may exist. "
      + "The search ran out of steps at size 6."
      + left_out("A law names", 5)

  expect editor.answer(right).starts_with("Finished.") and editor.app().order() == 7
  expect editor.answer("m") == smallest_has("7 elements") + left_out("A law names", 5)
}

test "at 80 columns, m shows both the sizes that it declined and why it left out the others" {
  set_time_limit(120s)
  var editor = Driver.open()
  expect editor.answer("+++++a(ab)(cd) = (fg)(hi)\ra6 = 6\t\t\rm")
    == "These laws have too many substitutions to search at sizes 7, 8. "
      + "A table may still exist there, but at no other size up to 8. "
      + "A law that you watch names the element 6, so no table without it was tried."
}

// Sizes that it didn't try.

test "m keeps the elements that a watched law names, and blames it if nothing else needs them" {
  var editor = Driver.open()
  caveat = " A law that you watch names the element 2, so no table without it was tried."
  (keys, expected) = each(
    ("", smallest_has("3 elements") + caveat),
    ("ax = y\r", none_at_any_size + caveat),
    ("a2x = x\r", smallest_has("3 elements") + left_out("A law names", 2)),
    ("a2x = x\t\r", smallest_has("3 elements") + left_out("A law names", 2)),
    ("2", smallest_has("3 elements") + left_out("Your entries name", 2)),
  )

  _ = editor.press("++axx = 2\t\t\r{keys}")
  laws = copy editor.app().sheet().laws
  expect editor.answer("m") == expected and editor.app().sheet().laws == laws
}

test "m says when her entry is what ruled out the smaller sizes, but not what f chose" {
  var editor = Driver.open()
  _ = editor.press("+++++{commutative_but_not_associative}")
  (keys, expected) = each(
    (
      "{down.repeat(7)}{right.repeat(7)}7",
      smallest_has("8 elements") + left_out("Your entries name", 7),
    ),
    ("0"[..], smallest_has("3 elements")),
    ("f"[..], smallest_has("2 elements")),
  )

  _ = editor.answer(keys)
  expect editor.answer("m") == expected
}

test "m blames her entries before a law, and a law with a goal before one that she watches" {
  var editor = Driver.open()
  _ = editor.press("+++++{commutative_but_not_associative}")
  for (keys, namer) in [
    ("a4x = x\t\t\r", "A law that you watch names"),
    ("ax*4 = x\r", "A law names"),
    ("4", "Your entries name"),
  ] {
    expect editor.answer("{keys}m") == smallest_has("5 elements") + left_out(namer, 4)
  }
}

fn greatest_digit(text: Str) -> Int { text.bytes.filter_map(c => c.to_digit(10)).max() else 0 }

test "whatever m answers, it's all on the screen, and ends by saying what kept it from starting at 1" (
  entry: (Element, Element, Element)?,
  laws: [(Goal, samples.AnyLaw, Order); 3],
  has_picks: Bool,
  has_few_steps: Bool,
) {
  set_time_limit(120s)
  var editor = Driver.open(), typed = "", with_goals = "", watched = ""
  _ = editor.press("+++++")
  if entry is some((row, column, value)) {
    _ = editor.press("{down.repeat(row)}{right.repeat(column)}{value}")
    typed = "{row}·{column} = {value}"
  }

  if has_picks { _ = editor.answer("f") }
  for (goal, law, order) in laws {
    _ = editor.press("a{law.text(order)}{"\t".repeat(Int(goal))}\r")
    if goal is :to_watch { watched.add(law.text(order)) } else { with_goals.add(law.text(order)) }
  }

  editor.app().begin_smallest(budget: if has_few_steps { 1 } else { 1_000_000 })
  answer = editor.answer("")
  expect answer == editor.app().notice

  greatest = greatest_digit(typed + with_goals + watched)
  namer = if greatest_digit(typed) == greatest {
    "Your entries name"
  } else if greatest_digit(with_goals) == greatest {
    "A law names"
  } else {
    "A law that you watch names"
  }

  expect answer.count("the element") == min(greatest, 1)
  expect greatest == 0 or answer.ends_with(left_out(namer, greatest))
}

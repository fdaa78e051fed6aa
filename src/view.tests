// What fits on the screen.
import system { FakeDisk }
import ./document
import ./grid { Element, Grid, Order }
import ./samples
import ./sheet { Goal }
import ./keys/driver {
  Driver, cancellation, commutative_but_not_associative, down, escape, is_latin_square, left,
  page_down, page_up, reason_rows, right, slow_law, slow_search, up,
}

with Fs, Disk, FileInfo, FileControl = FakeDisk.new()

test "a forced entry shows its reason, and brackets the cells that it came from" {
  var editor = Driver.open()
  screen = editor.press("axy=yx\r{right}2{down}{left}")
  expect screen.contains("1·0 = 0·1 = 2, by x·y = y·x with x=0, y=1.")
  expect screen.contains(" 0 │ . [2] . ")
}

test "an entry that breaks a law shows where at once" {
  var editor = Driver.open()
  screen = editor.press("axy=yx\r{right}2{down}{left}1")
  expect screen.contains("x·y = y·x fails with x=0, y=1") and screen.contains("0·1 = 2 ≠ 1 = 1·0")
  expect screen.contains(" 0 │ . [2] . ") and screen.contains(" 1 │[1] .  . ")
}

test "a forced entry still shows its own reason while a law is broken" {
  var editor = Driver.open()
  screen = editor.press("axy=yx\r{right}2{right}1{down}{left}{left}1{down}")
  expect screen.contains("Stuck") and screen.contains("2·0 = 0·2 = 1, by")
}

test "the arrows go round a law's failures" {
  var editor = Driver.open()
  expect editor.press("axy=0\raxx=x\t\r\t").contains("fails with x=1 (failure 1 of 2)")
  expect editor.press(right).contains("fails with x=2 (failure 2 of 2)")
  expect editor.press(right).contains("fails with x=1 (failure 1 of 2)")
  expect editor.press("{left}{up}").contains("x·y = 0 holds.")
}

test "the arrows go round the first hundred failures, if a law has more" {
  var editor = Driver.open()
  first = "x·(y·z) = x fails with x=1, y=0, z=0 (failure 1 of 448):"
  expect editor.press("+++++axy = 0\rax(yz) = x\t\t\r\t").contains(first)
  expect editor.press(left).contains("x·(y·z) = x fails with x=2, y=4, z=3 (failure 100 of 448):")
  expect editor.press(right).contains(first)
}

// One column forces the rest of this group, by long chains. The cursor is left at 7·0.
fn Driver.with_cyclic_group() -> Driver {
  var editor = Driver.open()
  column = "12345670".chars.map(digit => "{digit}{down}").join("")
  _ = editor.press("+++++a(xy)z=x(yz)\r{column}")
  editor
}

test "a long chain scrolls, and the next one starts at its top" {
  var editor = Driver.with_cyclic_group()
  expect not editor.press(right.repeat(7)).contains("You entered")
  expect editor.press(page_down.repeat(9)).contains("You entered")
  expect editor.press(left).contains("7·6 = ")
}

// That group fails this at once, but its failures take minutes to count.
const watch_endless_failure = "a((ab)(cd))((fg)(hi))=j(k(l*7))\t\t\r\t"

test "the reasons for a failure can be scrolled while the failures are being counted" {
  var editor = Driver.with_cyclic_group()
  expect editor.press(watch_endless_failure).contains(" so far):")
  expect editor.press(page_down.repeat(9)).contains("You entered")
  expect editor.tick().contains("You entered")
  expect editor.press(right).contains("(failure 2 of ")
}

test "a page is no longer than a short window has room for" {
  var editor = Driver.with_cyclic_group()
  editor.session.resize((80, 19))
  expect not editor.press(right.repeat(7)).contains("2·2 = 2·(1·0)")
  expect editor.press(page_down).contains("2·2 = 2·(1·0)")
}

test "paging shows every reason, in any window that has a row for them, while work goes on" {
  set_time_limit(120s)
  var editor = Driver.with_cyclic_group()
  editor.session.resize((200, each(17..=24)))
  is_about_law = each(false, true)
  _ = editor.press(if is_about_law { watch_endless_failure } else { right.repeat(7) })
  lines = if is_about_law {
    editor.app().explain_law().lines
  } else {
    editor.app().explain_cell().lines
  }

  expect lines.size > 8

  for key in [page_down, page_up] {
    var seen = editor.screen()
    for _ in lines {
      _ = editor.press(key)
      seen.add(editor.tick())
    }

    // The first line ends with a count that's still rising.
    expect lines.all(line => seen.contains(line.cut_text(" of ").0))
  }
}

test "the search finishes the table around her entries" {
  var editor = Driver.open()
  expect editor.press("{commutative_but_not_associative}{right}2f").contains("Finished.")
  expect editor.law_row("(x·y)·z") == "break (x·y)·z = x·(y·z) fails"
  expect editor.screen().contains("0·1 = 2 is your entry.")
  expect editor.press(down).contains("was chosen by the search.")
  expect editor.press(left).contains("1·0 = 0·1 = 2, by")
}

test "what her laws force isn't put down to the search, even if it takes long to deduce" {
  var editor = Driver.open()
  _ = editor.press("++++a{slow_law}\raxx=x\r")
  expect editor.wait().contains("0·0 = 0, by x·x = x with x=0.")
  _ = editor.press("f")
  expect editor.wait().contains("Finished.")
  expect not editor.screen().contains("0·0 = 0 was chosen by the search.")
}

test "what her laws force isn't argued from what the search chose" {
  var editor = Driver.open()
  expect editor.press("a(xy)z=x(yz)\raxx=0\r").contains("0·0 = 0, by x·x = 0 with x=0.")
  expect editor.press("f").contains("Finished.")
  expect editor.screen().contains("0·0 = 0, by x·x = 0 with x=0.")
}

test "asking again can give another table" {
  var editor = Driver.open(), tables = Set<Text>()
  _ = editor.press("+++{commutative_but_not_associative}")
  for _ in 0..10 {
    _ = editor.press("f")
    expect editor.wait().contains("Finished.")
    tables.add(editor.rows())
  }

  expect tables.size > 1
}

test "erasing her entry or a pick drops what the search chose" {
  var editor = Driver.open()
  _ = editor.press("{commutative_but_not_associative}{right}2fx")
  expect editor.rows() == "... ... ..."
  _ = editor.press("u{down}x")
  expect editor.rows() == ".2. 2.. ..."
}

test "growing the table drops what the search chose, and one undo brings it back" {
  var editor = Driver.open()
  expect editor.press("axy = yx\r{right}2f").contains("Finished.")
  full = editor.rows()
  expect editor.press("+").contains("1 forced, 14 to go.")
  expect editor.rows() == ".2.. 2... .... ...."
  expect editor.press("u").contains("Finished.") and editor.rows() == full
}

test "a pick that she types over is hers, and a new search replaces only the others" {
  var editor = Driver.open()
  expect editor.press("f2axy=2\rf").contains("Finished.")
  expect editor.rows() == "222 222 222"
    and editor.app().sheet().entries.rows() == ["2..", "...", "..."]
}

const about_choices = "The search's choices are in the table, and f searches again without them."

test "when she's stuck with the search's choices in the table, she's told of them" {
  var editor = Driver.open()
  expect editor.press("axy=yx\t\rf").contains("Finished.")
  found = editor.rows()
  _ = editor.press("\tgg")
  expect editor.rows() == found
  expect editor.status() == ["Stuck: the table fails x·y = y·x.", about_choices]

  var reopened = Driver.open_saved(editor.app().analysis)
  expect reopened.status() == editor.status()
  _ = reopened.press("f")
  expect reopened.status() == ["Finished. The table is full, and meets every goal."]
}

test "when she's stuck by her own entries, there's no word of the search" {
  var editor = Driver.open()
  expect not editor.press("axx=x\r1").contains("search")
  expect editor.status() == ["Stuck: the table fails x·x = x."]
}

test "each way of being stuck can be read at 80 columns, with the word on the search's choices" {
  var editor = Driver.open(), side = "x*x"
  for _ in 0..each(0, 20, 90) { side = "({side})*x" }
  shown = side.replace("*", "·")

  // The search puts 0 in every cell but 0·0, which is empty again once its law is retyped.
  _ = editor.press("{"+".repeat(each(0, 5))}a0*0=0\rf\t")
  (keys, reason) = each(
    ("a{side}=1\r", "the table fails {shown} = 1"),
    ("a{side}=0\t\r", "nothing breaks {shown} = 0"),
    ("e\x15(0*0)*1=1\r", "no value is left for 0·0"),
  )

  _ = editor.press(keys)
  status = editor.status()
  expect status.last() == about_choices

  // A long law may be wrapped anywhere.
  expect status[..status.size - 1].join("").replace(" ", "") == "Stuck: {reason}.".replace(" ", "")
}

test "a law that's too long for the screen pushes out neither that word nor the reasons" {
  var editor = Driver.open(), side = "x"
  for _ in 0..9 { side = "({side}*{side})" }
  screen = editor.press("+++++fa{side}=1\r")
  expect screen.contains("Stuck: the table fails") and screen.contains(about_choices)
  expect editor.press(page_down.repeat(200)).contains("The search chose 0·0 = 0.")
}

test "a search that finds nothing says why, and changes nothing" {
  var editor = Driver.open()
  expect editor.press(slow_search).contains("Searching")
  expect editor.wait().contains("No table of 8 elements has your entries and meets every goal.")
  expect editor.app().sheet().entries == Grid.new(8)

  editor.app().begin_search(budget: 1)
  expect editor.wait().contains("ran out of steps. A table may still exist")
  expect editor.screen().contains("again.")
}

test "a search that's declined doesn't say that there's no table" {
  var editor = Driver.open()
  screen = editor.press("+++++a(ab)(cd)=(fg)(hi)\rf")
  expect screen.contains("too many substitutions to search. A table may still exist.")
  expect editor.press("\t").contains("will be checked once the forced entries are in.")
}

test "Escape or an edit stops a search" {
  var editor = Driver.open()
  _ = editor.press(slow_search)
  expect not editor.press(each(escape, "1", "u")).contains("Searching")
  expect not editor.wait().contains("No table")
}

test "the help fits on one row of an ordinary terminal" {
  var editor = Driver.open()
  screen = editor.press(each("", "axy=yx\r\t"))
  help = screen.lines().last() else ""
  expect (help.starts_with("x erase") or help.starts_with("g goal")) and help.contains("q quit")
}

test "a screen of any size can be drawn" (columns: u8, rows: u8) {
  var editor = Driver.open()
  editor.session.resize((Int(columns), Int(rows)))
  _ = editor.press("+++++{commutative_but_not_associative}f\t")
  _ = editor.press("e")
}

// Compares the file with what a save would write now.
fn Driver.check_file(edit self) {
  is_up_to_date = Fs.files.get("table.tex") == document.write(@app().analysis).bytes
  if @screen().contains("Saved.") { expect is_up_to_date }
  if is_up_to_date or @app().analysis.has_ended() { expect @asks_at_q() != is_up_to_date }
}

// Lets up to this many slices of work go by, and checks the file after each.
fn Driver.watch_file(edit self, slices: Int) {
  @check_file()
  for _ in 0..slices {
    if not @is_working() { return }
    _ = @tick()
    @check_file()
  }
}

test "whenever she saves, the file is taken to be up to date only while it is" {
  set_time_limit(120s)
  var editor = Driver.open()
  _ = editor.press("+++axy=yx\t\ra{slow_law}\r")
  _ = editor.wait()

  // She saves at once, partway through the work that a key starts, or after it.
  _ = editor.press(each("f", "1", "\tg"))
  editor.watch_file(slices: each(0, 2, 1000))
  _ = editor.press("s")
  editor.watch_file(slices: 1000)

  // Coming back to the same sheet starts its checks again.
  _ = editor.press("ur")
  editor.watch_file(slices: 1000)
}

test "an entry that's forced after a save is an unsaved change, before any verdict comes" {
  var editor = Driver.open()
  _ = editor.press("+++a{slow_law}\raxx=x\rs")
  while editor.app().analysis.deduction.forced.is_empty() {
    expect not editor.asks_at_q()
    _ = editor.tick()
  }

  expect editor.app().analysis.checks.is_empty() and editor.asks_at_q()
}

type Columns = Int where 40 <= it <= 120
type WordCount = Int where 1 <= it <= 40

test "the whole of a notice is shown, however long it is" (columns: Columns, count: WordCount) {
  var editor = Driver.open()
  editor.session.resize((columns, 24))
  notice = List.filled_by(count, index => "word{index}").join(" ")
  editor.app().notice = notice
  expect editor.screen().words().list().join(" ").contains(notice)
}

test "a failure of cancellation is shown, saved and opened again" {
  var editor = Driver.open()
  _ = editor.press("aif xy = xz then y = z\t\t\r1")
  expect editor.law_row("if") == "watch if x·y = x·z then y = z undecided"

  screen = editor.press("{right}{right}1\t")
  expect screen.contains("fails with x=0, y=0, z=2 (failure 1 of 2):")
  expect screen.contains("is true: 0·0 = 1 = 0·2") and screen.contains("is false: 0 ≠ 2")
  expect screen.contains(" 0 │[1] . [1]")
  expect editor.press(right).contains("fails with x=0, y=2, z=0 (failure 2 of 2):")

  var reopened = Driver.open_saved(editor.app().analysis)
  expect reopened.law_row("if") == "watch if x·y = x·z then y = z fails"
}

test "f finds loops that aren't associative, and groups that aren't commutative" {
  set_time_limit(120s)
  var editor = Driver.open()
  order = each(4..=8)
  (laws, has_table) = each(
    ("a0x = x\rax*0 = x\ra(xy)z = x(yz)\t\r", order >= 5),
    ("a(xy)z = x(yz)\raxy = yx\t\r", order is 6 | 8),
  )

  _ = editor.press("{"+".repeat(order - 3)}{cancellation}{laws}f")
  _ = editor.wait()
  if has_table {
    expect editor.status() == ["Finished. The table is full, and meets every goal."]
    expect is_latin_square(editor.app().analysis.grid().rows())
  } else {
    expect editor.status()
      == ["No table of {order} elements has your entries and meets every goal."]
  }
}

test "a failure of a law with alternatives has working for both" {
  var editor = Driver.open()
  _ = editor.press("axy = x or xy = y\r")
  expect editor.rows() == "0.. .1. ..2"

  screen = editor.press("{right}2")
  expect screen.contains("fails with x=0, y=1 (failure 1 of 1):")
  expect screen.contains("x·y = x is false: 0·1 = 2 ≠ 0")
  expect screen.contains("x·y = y is false: 0·1 = 2 ≠ 1")
  expect editor.status() == [`Stuck: the table fails "x·y = x or x·y = y".`]
}

test "an element that a condition names is special to the search, and can't be removed" {
  var editor = Driver.open()
  expect editor.press("aif x != 2 then xx != x\raxx != x\t\rf").contains("Finished.")
  rows = editor.app().analysis.grid().rows()
  expect rows[0][0] != '0' and rows[1][1] != '1' and rows[2][2] == '2'
  expect editor.press("-").contains("A law names the element 2.") and editor.app().order() == 3
}

const scroll_bar = "┃"

// Pages down to the end of the reasons, and returns each row that she saw, without its spaces.
fn Driver.rows_of_reasons(edit self) -> Set<Text> {
  var seen = Set<Text>(), screen = @screen()
  loop {
    for row in reason_rows(screen) {
      seen.add(row.replace("│", "").replace(scroll_bar, "").replace(" ", ""))
    }

    next = @press(page_down)
    if next == screen { return seen }
    screen = next
  }
}

fn is_made_of(line: Str, pieces: Set<Text>) -> Bool {
  var ends = Set.of([0])
  for at in 0..line.size {
    if not ends.has(at) { continue }
    for piece in pieces {
      if line[at..].starts_with(piece) { ends.add(at + piece.size) }
    }
  }

  ends.has(line.size)
}

test "the whole of a long law and of its working can be read at 80 columns" {
  set_time_limit(120s)
  var editor = Driver.open(), side = "x*y"
  for depth in 0..each(3, 40) { side = "({side})*{depth % 7}" }
  _ = editor.press("+++++axy=0\r")
  _ = editor.press("aif {side} = 0 and {side} != 1 then {side} = 2 or 3 = {side}\t\t\r\t")
  expect editor.law_row("if").ends_with(" fails")

  seen = editor.rows_of_reasons()
  lines = editor.app().explain_law().lines
  expect lines[0].contains(editor.app().sheet().laws[1].law.text()) and lines.size > 5
  expect lines.all(line => is_made_of(line.replace(" ", ""), seen))
}

const none_at_any_size = "No table of up to 8 elements has your entries and meets every goal."

fn smallest_has(size: Str) -> Text {
  "The smallest table that has your entries and meets every goal has {size}."
}

test "m shrinks the table to the smallest example, and says so until the next key" {
  var editor = Driver.open()
  expect editor.answer("{commutative_but_not_associative}m") == smallest_has("2 elements")
  expect editor.app().order() == 2
  expect editor.answer(right) == "Finished. The table is full, and meets every goal."
}

test "m keeps her entry, though that takes a larger table" {
  var editor = Driver.open()
  expect editor.answer("{commutative_but_not_associative}0m") == smallest_has("3 elements")
  expect editor.screen().contains("0·0 = 0 is your entry.")
  expect editor.app().order() == 3 and not editor.rows().has('.')
}

test "m grows the table to a loop of five, which can be undone, redone and saved" {
  var editor = Driver.open()
  _ = editor.press("{cancellation}a0x = x\rax*0 = x\ra(xy)z = x(yz)\t\r")
  before = copy editor.app().sheet()
  expect editor.answer("m") == smallest_has("5 elements")
  found = editor.app().analysis
  expect found.grid().order == 5 and is_latin_square(found.grid().rows())
  for cell in found.grid().cells() {
    if cell.row == 0 or cell.column == 0 { expect cell_look(editor.app(), cell).1 == forced_style }
  }

  _ = editor.press("u")
  expect editor.app().sheet() == before and before.entries.order == 3 and before.laws.size == 5
  _ = editor.press("r")
  expect editor.app().sheet() == found.sheet

  var reopened = Driver.open_saved(editor.app().analysis)
  expect reopened.wait() == editor.wait()
}

test "m works in the list of laws, and starts without what f chose" {
  var editor = Driver.open()
  expect editor.answer("+++++{cancellation}a(xy)z = x(yz)\raxy = yx\t\rf").starts_with("Finished.")
  group_of_eight = copy editor.app().sheet()
  expect editor.answer("\tm") == smallest_has("6 elements")
  expect editor.app().order() == 6 and is_latin_square(editor.app().analysis.grid().rows())
  _ = editor.press("u")
  expect editor.app().sheet() == group_of_eight and editor.app().order() == 8
}

test "the smallest semigroup has one element, and a finite one has an idempotent" {
  var editor = Driver.open()
  expect editor.answer("a(xy)z = x(yz)\rm") == smallest_has("1 element") and editor.rows() == "0"
  expect editor.answer("axx != x\rm") == none_at_any_size and editor.rows() == "0"
}

test "when m finds nothing, there's nothing to save or to undo" {
  var editor = Driver.open()
  _ = editor.press("axy = x\ra(xy)z = x(yz)\t\rs")
  expect editor.answer("m") == none_at_any_size and editor.rows() == "000 111 222"
  expect editor.app().sheet().laws.size == 2 and editor.app().order() == 3
  _ = editor.press("u")
  expect editor.app().sheet().laws.size == 1
  _ = editor.press("r")
  expect not editor.asks_at_q()
}

test "an undo after m gives the table from before it, even if m found that very table" {
  var editor = Driver.open()
  _ = editor.answer("--axx = x\r")
  before = copy editor.app().sheet()
  expect editor.answer("m") == smallest_has("1 element") and editor.app().sheet() == before
  _ = editor.press("u")
  expect editor.app().sheet() == before
}

// Central groupoids have 1, 4 or 9 elements, and this entry needs five. What f chose is still
// there.
fn Driver.without_example() -> Driver {
  var editor = Driver.open()
  _ = editor.answer("++4f")
  _ = editor.press("a(xy)(yz)=y\r")
  editor
}

fn Driver.in_long_search() -> Driver {
  var editor = Driver.without_example()
  expect editor.press("m").contains("Searching tables of 5 elements, with 0% of its steps used.")
  while not editor.screen().contains("Searching tables of 8 elements") {
    expect editor.app().search is not none
    editor.session.advance(1ms)
  }

  editor
}

test "keys work while m does, and the table stays as it was" {
  var editor = Driver.in_long_search()
  before = copy editor.app().sheet()
  screen = editor.press(right)
  expect screen.contains("0·1 = ") and screen.contains("Escape stops it.")
  expect editor.answer("") == none_at_any_size + left_out("Your entries name", 4)
  expect editor.app().sheet() == before
    and editor.app().order() == 5
    and not before.picks.is_empty()
}

test "Escape or an edit stops m, and all is as if it had never been pressed" {
  var editor = Driver.in_long_search(), without = Driver.without_example()
  for keys in [each(escape, "1", "x", "+", "u", "axy=yx\r", "\tg", "f"), "u", "u", "r"] {
    _ = (editor.press(keys), without.press(keys))
    expect editor.wait() == without.wait()
  }
}

test "m takes over from f" {
  var editor = Driver.open()
  expect editor.press(slow_search).contains("Searching")
  expect editor.answer("m") == smallest_has("1 element")
}

test "m doesn't say that there's no table if it ran out of steps, or declined a size" {
  var editor = Driver.open()
  _ = editor.press("++++a(xy)(yz)=y\r6")
  editor.app().begin_smallest(budget: 1)
  expect editor.answer("")
    == "The search ran out of steps at sizes 7, 8. "
      + "A table may still exist there, but at no other size up to 8."
      + left_out("Your entries name", 6)

  expect editor.answer("uu+7a(ab)(cd)=(fg)(hi)\rm")
    == "These laws have too many substitutions to search at size 8. "
      + "A table may still exist there, but at no other size up to 8."
      + left_out("Your entries name", 7)
}

test "at 80 columns, m shows both the sizes that it declined and why it left out the others" {
  set_time_limit(120s)
  var editor = Driver.open()
  expect editor.answer("+++++a(ab)(cd) = (fg)(hi)\ra6 = 6\t\t\rm")
    == "These laws have too many substitutions to search at sizes 7, 8. "
      + "A table may still exist there, but at no other size up to 8. "
      + "A law that you watch names the element 6, so no table without it was tried."
}

test "m doesn't call a table the smallest if a smaller size ran out of steps" {
  var editor = Driver.open()

  // It takes more steps to rule out a Mendelsohn system of six points than to find one of seven.
  _ = editor.press("+++axx = x\ra(xy)x = y\ra5*5 = 5\r")
  editor.app().begin_smallest(budget: 4_500)
  expect editor.answer("")
    == "This table has 7 elements, but a smaller one may exist. "
      + "The search ran out of steps at size 6."
      + left_out("A law names", 5)

  expect editor.answer(right).starts_with("Finished.") and editor.app().order() == 7
  expect editor.answer("m") == smallest_has("7 elements") + left_out("A law names", 5)
}

test "m keeps the elements that a watched law names, and blames it if nothing else needs them" {
  var editor = Driver.open()
  caveat = " A law that you watch names the element 2, so no table without it was tried."
  (keys, expected) = each(
    ("", smallest_has("3 elements") + caveat),
    ("ax = y\r", none_at_any_size + caveat),
    ("a2x = x\r", smallest_has("3 elements") + left_out("A law names", 2)),
    ("a2x = x\t\r", smallest_has("3 elements") + left_out("A law names", 2)),
    ("2", smallest_has("3 elements") + left_out("Your entries name", 2)),
  )

  _ = editor.press("++axx = 2\t\t\r{keys}")
  laws = copy editor.app().sheet().laws
  expect editor.answer("m") == expected and editor.app().sheet().laws == laws
}

fn left_out(namer: Str, element: Int) -> Text {
  " {namer} the element {element}, so no table without it was tried."
}

test "m says when her entry is what ruled out the smaller sizes, but not what f chose" {
  var editor = Driver.open()
  _ = editor.press("+++++{commutative_but_not_associative}")
  (keys, expected) = each(
    (
      "{down.repeat(7)}{right.repeat(7)}7",
      smallest_has("8 elements") + left_out("Your entries name", 7),
    ),
    ("0"[..], smallest_has("3 elements")),
    ("f"[..], smallest_has("2 elements")),
  )

  _ = editor.answer(keys)
  expect editor.answer("m") == expected
}

test "for that it names her entries before a law, and a law with a goal before one that she watches" {
  var editor = Driver.open()
  _ = editor.press("+++++{commutative_but_not_associative}")
  for (keys, namer) in [
    ("a4x = x\t\t\r", "A law that you watch names"),
    ("ax*4 = x\r", "A law names"),
    ("4", "Your entries name"),
  ] {
    expect editor.answer("{keys}m") == smallest_has("5 elements") + left_out(namer, 4)
  }
}

fn greatest_digit(text: Str) -> Int { text.bytes.filter_map(c => c.to_digit(10)).max() else 0 }

test "whatever m answers, it's all on the screen, and ends by saying what kept it from starting at 1" (
  entry: (Element, Element, Element)?,
  laws: [(Goal, samples.AnyLaw, Order); 3],
  has_picks: Bool,
  has_few_steps: Bool,
) {
  set_time_limit(120s)
  var editor = Driver.open(), typed = "", with_goals = "", watched = ""
  _ = editor.press("+++++")
  if entry is some((row, column, value)) {
    _ = editor.press("{down.repeat(row)}{right.repeat(column)}{value}")
    typed = "{row}·{column} = {value}"
  }

  if has_picks { _ = editor.answer("f") }
  for (goal, law, order) in laws {
    _ = editor.press("a{law.text(order)}{"\t".repeat(Int(goal))}\r")
    if goal is :to_watch { watched.add(law.text(order)) } else { with_goals.add(law.text(order)) }
  }

  editor.app().begin_smallest(budget: if has_few_steps { 1 } else { 1_000_000 })
  answer = editor.answer("")
  expect answer == editor.app().notice

  greatest = greatest_digit(typed + with_goals + watched)
  namer = if greatest_digit(typed) == greatest {
    "Your entries name"
  } else if greatest_digit(with_goals) == greatest {
    "A law names"
  } else {
    "A law that you watch names"
  }

  expect answer.count("the element") == min(greatest, 1)
  expect greatest == 0 or answer.ends_with(left_out(namer, greatest))
}

test "at 80 columns, the help names m and all the other keys" {
  var editor = Driver.open()
  (keys, own) = each(("", "x erase  + grow  - shrink"), ("axy=yx\r\t", "g goal  e edit  x remove"))
  screen = editor.press(keys)
  expect screen.lines().last() == "{own}  a law  f fill  m min  u undo  r redo  s save  q quit"[..]
}

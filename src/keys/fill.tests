// The key f, which searches for a way to finish the table.
import system { FakeDisk }
import ../grid { Grid }
import ./driver {
  Driver, cancellation, commutative_but_not_associative, down, escape, is_latin_square, left,
  page_down, right, slow_law, slow_search,
}

with Fs, Disk, FileInfo, FileControl = FakeDisk.new()

test "the search finishes the table around her entries" {
  var editor = Driver.open()
  expect editor.press("{commutative_but_not_associative}{right}2f").contains("Finished.")
  expect editor.law_row("(x·y)·z") == "break (x·y)·z = x·(y·z) fails"
  expect editor.screen().contains("0·1 = 2 is your entry.")
  expect editor.press(down).contains("was chosen by the search.")
  expect editor.press(left).contains("1·0 = 0·1 = 2, by")
}

test "f finds loops that aren't associative, and groups that aren't commutative" {
  set_time_limit(120s)
  var editor = Driver.open()
  order = each(4..=8)
  (laws, has_table) = each(
    ("a0x = x\rax*0 = x\ra(xy)z = x(yz)\t\r", order >= 5),
    ("a(xy)z = x(yz)\raxy = yx\t\r", order is 6 | 8),
  )

  _ = editor.press("{"+".repeat(order - 3)}{cancellation}{laws}f")
  _ = editor.wait()
  if has_table {
    expect editor.status() == ["Finished. The table is full, and meets every goal."]
    expect is_latin_square(editor.app().analysis.grid().rows())
  } else {
    expect editor.status()
      == ["No table of {order} elements has your entries and meets every goal."]
  }
}

test "an element that a condition names is special to the search, and can't be removed" {
  var editor = Driver.open()
  expect editor.press("aif x != 2 then xx != x\raxx != x\t\rf").contains("Finished.")
  rows = editor.app().analysis.grid().rows()
  expect rows[0][0] != '0' and rows[1][1] != '1' and rows[2][2] == '2'
  expect editor.press("-").contains("A law names the element 2.") and editor.app().order() == 3
}

test "asking again can give another table" {
  var editor = Driver.open(), tables = Set<Text>()
  _ = editor.press("+++{commutative_but_not_associative}")
  for _ in 0..10 {
    _ = editor.press("f")
    expect editor.wait().contains("Finished.")
    tables.add(editor.rows())
  }

  expect tables.size > 1
}

test "what her laws force isn't put down to the search, even if it takes long to deduce" {
  var editor = Driver.open()
  _ = editor.press("++++a{slow_law}\raxx=x\r")
  expect editor.wait().contains("0·0 = 0, by x·x = x with x=0.")
  _ = editor.press("f")
  expect editor.wait().contains("Finished.")
  expect not editor.screen().contains("0·0 = 0 was chosen by the search.")
}

test "what her laws force isn't argued from what the search chose" {
  var editor = Driver.open()
  expect editor.press("a(xy)z=x(yz)\raxx=0\r").contains("0·0 = 0, by x·x = 0 with x=0.")
  expect editor.press("f").contains("Finished.")
  expect editor.screen().contains("0·0 = 0, by x·x = 0 with x=0.")
}

// Searches that end with no table.

test "a search that finds nothing says why, and changes nothing" {
  var editor = Driver.open()
  expect editor.press(slow_search).contains("Searching")
  expect editor.wait().contains("No table of 8 elements has your entries and meets every goal.")
  expect editor.app().sheet().entries == Grid.new(8)

  editor.app().begin_search(budget: 1)
  expect editor.wait().contains("ran out of steps. A table may still exist")
  expect editor.screen().contains("again.")
}

test "a search that's declined doesn't say that there's no table" {
  var editor = Driver.open()
  screen = editor.press("+++++a(ab)(cd)=(fg)(hi)\rf")
  expect screen.contains("too many substitutions to search. A table may still exist.")
  expect editor.press("\t").contains("will be checked once the forced entries are in.")
}

test "Escape or an edit stops a search" {
  var editor = Driver.open()
  _ = editor.press(slow_search)
  expect not editor.press(each(escape, "1", "u")).contains("Searching")
  expect not editor.wait().contains("No table")
}

// What becomes of the search's choices.

test "erasing her entry or a pick drops what the search chose" {
  var editor = Driver.open()
  _ = editor.press("{commutative_but_not_associative}{right}2fx")
  expect editor.rows() == "... ... ..."
  _ = editor.press("u{down}x")
  expect editor.rows() == ".2. 2.. ..."
}

test "growing the table drops what the search chose, and one undo brings it back" {
  var editor = Driver.open()
  expect editor.press("axy = yx\r{right}2f").contains("Finished.")
  full = editor.rows()
  expect editor.press("+").contains("1 forced, 14 to go.")
  expect editor.rows() == ".2.. 2... .... ...."
  expect editor.press("u").contains("Finished.") and editor.rows() == full
}

test "a pick that she types over is hers, and a new search replaces only the others" {
  var editor = Driver.open()
  expect editor.press("f2axy=2\rf").contains("Finished.")
  expect editor.rows() == "222 222 222"
    and editor.app().sheet().entries.rows() == ["2..", "...", "..."]
}

const about_choices = "The search's choices are in the table, and f searches again without them."

test "when she's stuck with the search's choices in the table, she's told of them" {
  var editor = Driver.open()
  expect editor.press("axy=yx\t\rf").contains("Finished.")
  found = editor.rows()
  _ = editor.press("\tgg")
  expect editor.rows() == found
  expect editor.status() == ["Stuck: the table fails x·y = y·x.", about_choices]

  var reopened = Driver.open_saved(editor.app().analysis)
  expect reopened.status() == editor.status()
  _ = reopened.press("f")
  expect reopened.status() == ["Finished. The table is full, and meets every goal."]
}

test "when she's stuck by her own entries, there's no word of the search" {
  var editor = Driver.open()
  expect not editor.press("axx=x\r1").contains("search")
  expect editor.status() == ["Stuck: the table fails x·x = x."]
}

test "each way of being stuck can be read at 80 columns, with the word on the search's choices" {
  var editor = Driver.open(), side = "x*x"
  for _ in 0..each(0, 20, 90) { side = "({side})*x" }
  shown = side.replace("*", "·")

  // The search puts 0 in every cell but 0·0, which is empty again once its law is retyped.
  _ = editor.press("{"+".repeat(each(0, 5))}a0*0=0\rf\t")
  (keys, reason) = each(
    ("a{side}=1\r", "the table fails {shown} = 1"),
    ("a{side}=0\t\r", "nothing breaks {shown} = 0"),
    ("e\x15(0*0)*1=1\r", "no value is left for 0·0"),
  )

  _ = editor.press(keys)
  status = editor.status()
  expect status.last() == about_choices

  // A long law may be wrapped anywhere.
  expect status[..status.size - 1].join("").replace(" ", "") == "Stuck: {reason}.".replace(" ", "")
}

test "a long law in the status pushes out neither the word on the search's choices nor the reasons" {
  var editor = Driver.open(), side = "x"
  for _ in 0..9 { side = "({side}*{side})" }
  screen = editor.press("+++++fa{side}=1\r")
  expect screen.contains("Stuck: the table fails") and screen.contains(about_choices)
  expect editor.press(page_down.repeat(200)).contains("The search chose 0·0 = 0.")
}

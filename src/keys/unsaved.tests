// What q counts as an unsaved change, apart from an edit.
import io
import system { FakeDisk }
import server/scenarios { read_file, write_file }
import ../analysis { Analysis }
import ../document
import ../grid { Grid, Order }
import ../samples { AnyLaw, long_law, sheet_of }
import ../sheet { Goal }
import ./driver { Driver, right, slow_law }
import ./scenes { file_has, open_editor, press, saved_after, scene, screen }

// Work that ends after a save.

test "quitting asks about a verdict that came after the save" with scenarios {
  scene(() => {
    editor = open_editor()
    press(editor, "+++++axy=0\ra(ab)(cd)=fg\t\t\rs", "hadn't finished")
    press(editor, "\t", "Finished.")
    expect file_has("has not been fully checked")

    press(editor, "q", "Save your changes")
    editor.type_text("y")
    expect editor.wait_for_exit(1s) == 0 and not file_has("has not been fully checked")
  })
}

const warning =
  "Saved, but the checks hadn't finished. Open the file and save again when they have."

// In a table of eight, the first of these takes several slices to deduce from and to check.
const slow_sheet = "+++++a(ab)(cd)=(af)(cg)\raxy=x\r"

test "a file that was saved on the way out, during a check, isn't up to date once it's opened again"
    with scenarios {
  set_time_limit(120s)
  scene(() => {
    first = open_editor()
    first.type_text("{slow_sheet}qy")
    expect first.wait_for_exit(1s) == 0 and file_has("has not been fully checked")

    second = open_editor()
    press(second, "", "Finished.")
    press(second, "q", "Save your changes")
    second.type_text("y")
    expect second.wait_for_exit(1s) == 0 and not file_has("has not been fully checked")
    expect file_has(`7 & 7 & 7 & 7 & 7 & 7 & 7 & 7 & 7 \\`)
    expect screen(first).replace("\n", "") == warning and screen(second).is_blank()
  })
}

test "an entry that's forced after a save is an unsaved change, before any verdict comes"
    with Fs, Disk, FileInfo, FileControl = FakeDisk.new() {
  var editor = Driver.open()
  _ = editor.press("+++a{slow_law}\raxx=x\rs")
  while editor.app().analysis.deduction.forced.is_empty() {
    expect not editor.asks_at_q()
    _ = editor.tick()
  }

  expect editor.app().analysis.checks.is_empty() and editor.asks_at_q()
}

// Compares the file with what a save would write now.
fn Driver.check_file(edit self) {
  file = io.read_text("table.tex") catch io.Error { reason: :missing, .. } { "" }
  is_up_to_date = file == document.write(@app().analysis)
  if @screen().contains("Saved.") { expect is_up_to_date }
  if is_up_to_date or @app().analysis.has_ended() { expect @asks_at_q() != is_up_to_date }
}

// Lets up to this many slices of work go by, and checks the file after each.
fn Driver.watch_file(edit self, slices: Int) {
  @check_file()
  for _ in 0..slices {
    if not @is_working() { return }
    _ = @tick()
    @check_file()
  }
}

test "whenever she saves, the file is taken to be up to date only while it is"
    with Fs, Disk, FileInfo, FileControl = FakeDisk.new() {
  set_time_limit(120s)
  var editor = Driver.open()
  _ = editor.press("+++axy=yx\t\ra{slow_law}\r")
  _ = editor.wait()

  // She saves at once, partway through the work that a key starts, or after it.
  _ = editor.press(each("f", "1", "\tg"))
  editor.watch_file(slices: each(0, 2, 1000))
  _ = editor.press("s")
  editor.watch_file(slices: 1000)

  // Coming back to the same sheet starts its checks again.
  _ = editor.press("ur")
  editor.watch_file(slices: 1000)
}

// A file that she has changed by hand.

test "q doesn't ask if she has only put another sign in place of the dot" with scenarios {
  scene(() => {
    write_file("table.tex", saved_after("axy = yx\r{right}2").replace(`\cdot`, `\ast`))
    editor = open_editor()
    editor.type_text("q")
    expect editor.wait_for_exit(1s) == 0
  })
}

test "q asks about a typeset entry that she changed, and two yeses put it back" with scenarios {
  scene(() => {
    saved = saved_after("axy = yx\r{right}2")
    write_file("table.tex", saved.replace("1 & 2 &   &", "1 & 0 &   &"))
    editor = open_editor()
    press(editor, "", " 1 │ 2  .  . ")
    press(editor, "q", "Save your changes")
    press(editor, "y", "Overwrite it?")
    editor.type_text("y")
    expect editor.wait_for_exit(1s) == 0 and read_file("table.tex") == saved
  })
}

test "q asks if a row or a verdict has been taken out of the file, or the file has gone"
    with Fs, Disk, FileInfo, FileControl = FakeDisk.new() {
  sheet = sheet_of(Grid.new(3), [(:to_obey, "xy = y"), (:to_watch, "xy = y"), (:to_break, "x = 0")])
  file = document.write(Analysis.new(sheet))
  io.save("table.tex", file)
  var editor = Driver.open()
  expect not editor.asks_at_q()

  is_commented_out = each(false, true)
  for line in file.lines().filter(line => line.ends_with(`\\`) or line.contains(`\item`)) {
    (before, after) = file.cut_text(line)
    io.save(
      "table.tex",
      before + (if is_commented_out { "% {line}" } else { "" }) + (after else ""),
    )
    var reopened = Driver.open()
    expect editor.asks_at_q() and reopened.asks_at_q()
  }

  io.remove("table.tex")
  expect editor.asks_at_q()
}

test "a remark that sounds like an early save doesn't make q ask, even inside the table"
    with Fs, Disk, FileInfo, FileControl = FakeDisk.new() {
  file = document.write(Analysis.new(sheet_of(Grid.new(2), [(:to_obey, "xy = y")])))
  io.save("table.tex", file.replace(`\hline`, `\hline This has not been fully checked.`))
  var editor = Driver.open()
  expect not editor.asks_at_q()
}

fn has_more(shown: Analysis, saved: Analysis) -> Bool {
  for index in 0..shown.sheet.laws.size {
    if shown.verdict(index) is not :checking and saved.verdict(index) is :checking { return true }
  }

  shown.grid()
    .cells()
    .any(cell => shown.grid().at(cell) is not none and saved.grid().at(cell) is none)
}

// These can go between any two words.
const asides: List<Text> = ["\n", " % holds\n", " % has not been fully checked\n", ` \emph{(9)}`]

// These go at the end of a line.
const remarks: List<Text> = [" It holds, I think.", "\nThe proof has not been fully checked.", "\r"]

// These go at the end of the file.
const postscripts: List<Text> = [
  "% mine\n",
  `\begin{itemize} \item Cancellation holds. \end{itemize}`,
  `Here $x \cdot y = y \cdot x$ holds, and $0 = 1$ fails.`,
]

type Addition = aside(u8, place: u16) | remark(u8, place: u16) | postscript(u8)

fn Addition.apply(self, edit file: Text) {
  (text, before, place) = match self {
    :aside(index, place) => (asides[index % asides.size], " ", place)
    :remark(index, place) => (remarks[index % remarks.size], "\n", place)
    :postscript(index) => return file.add(postscripts[index % postscripts.size])
  }

  // The first two lines are comments, and the editor reads the first.
  start = file.find_bytes(`\[`) else panic("there's no table")
  at = start + place % (file.size - start)
  if file[at..].find_bytes(before) is some(offset) { file.insert(at + offset, text) }
}

type Slices = Int where 0 <= it <= 12

test "q asks exactly if the screen has an entry or a verdict that the file lacks" (
  order: Order,
  numbers: List<u8>,
  obeyed: AnyLaw,
  other: (Goal, AnyLaw),
  slices: Slices,
  addition: Addition?,
  is_added_while_open: Bool,
) with Fs, Disk, FileInfo, FileControl = FakeDisk.new() {
  set_time_limit(120s)
  var saved = Analysis.new(sheet_of(samples.random_grid(order, numbers.first_items(4)), [
    (:to_obey, obeyed.text(order)),
    (other.0, other.1.text(order)),
    (:to_watch, long_law(11)),
  ]))

  for _ in 0..slices { saved.work() }
  var file = document.write(saved)
  io.save("table.tex", file)
  var editor = Driver.open()
  if addition is some(by_hand) { by_hand.apply(edit file) }
  io.save("table.tex", file)
  if not is_added_while_open { editor = Driver.open() }

  loop {
    expect editor.asks_at_q() == has_more(editor.app().analysis, saved)
    if editor.app().analysis.has_ended() { break }
    for _ in 0..1 + slices { editor.app().continue_analysis() }
  }
}

// How the screen is laid out and drawn. The tests of what each key does are in src/keys.
import system { FakeDisk }
import ./document
import ./keys/driver { Driver, cancellation, commutative_but_not_associative, slow_law }

with Fs, Disk, FileInfo, FileControl = FakeDisk.new()

test "a screen of any size can be drawn" (columns: u8, rows: u8) {
  var editor = Driver.open()
  editor.session.resize((Int(columns), Int(rows)))
  _ = editor.press("+++++{commutative_but_not_associative}f\t")
  _ = editor.press("e")
}

// Compares the file with what a save would write now.
fn Driver.check_file(edit self) {
  is_up_to_date = Fs.files.get("table.tex") == document.write(@app().analysis).bytes
  if @screen().contains("Saved.") { expect is_up_to_date }
  if is_up_to_date or @app().analysis.has_ended() { expect @asks_at_q() != is_up_to_date }
}

// Lets up to this many slices of work go by, and checks the file after each.
fn Driver.watch_file(edit self, slices: Int) {
  @check_file()
  for _ in 0..slices {
    if not @is_working() { return }
    _ = @tick()
    @check_file()
  }
}

test "whenever she saves, the file is taken to be up to date only while it is" {
  set_time_limit(120s)
  var editor = Driver.open()
  _ = editor.press("+++axy=yx\t\ra{slow_law}\r")
  _ = editor.wait()

  // She saves at once, partway through the work that a key starts, or after it.
  _ = editor.press(each("f", "1", "\tg"))
  editor.watch_file(slices: each(0, 2, 1000))
  _ = editor.press("s")
  editor.watch_file(slices: 1000)

  // Coming back to the same sheet starts its checks again.
  _ = editor.press("ur")
  editor.watch_file(slices: 1000)
}

test "an entry that's forced after a save is an unsaved change, before any verdict comes" {
  var editor = Driver.open()
  _ = editor.press("+++a{slow_law}\raxx=x\rs")
  while editor.app().analysis.deduction.forced.is_empty() {
    expect not editor.asks_at_q()
    _ = editor.tick()
  }

  expect editor.app().analysis.checks.is_empty() and editor.asks_at_q()
}

type Columns = Int where 40 <= it <= 120
type WordCount = Int where 1 <= it <= 40

test "the whole of a notice is shown, however long it is" (columns: Columns, count: WordCount) {
  var editor = Driver.open()
  editor.session.resize((columns, 24))
  notice = List.filled_by(count, index => "word{index}").join(" ")
  editor.app().notice = notice
  expect editor.screen().words().list().join(" ").contains(notice)
}

test "at 80 columns, the help names m and all the other keys" {
  var editor = Driver.open()
  (keys, own) = each(("", "x erase  + grow  - shrink"), ("axy=yx\r\t", "g goal  e edit  x remove"))
  screen = editor.press(keys)
  expect screen.lines().last() == "{own}  a law  f fill  m min  u undo  r redo  s save  q quit"[..]
}

test "what her laws force is drawn as forced, even in a table from m" {
  var editor = Driver.open()
  _ = editor.answer("{cancellation}a0x = x\rax*0 = x\ra(xy)z = x(yz)\t\rm")
  expect editor.app().order() == 5
  for cell in editor.app().analysis.grid().cells() {
    if cell.row == 0 or cell.column == 0 { expect cell_look(editor.app(), cell).1 == forced_style }
  }
}

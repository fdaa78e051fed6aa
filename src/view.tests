// How the screen is laid out and drawn. The tests of what each key does are in src/keys.
import system { FakeDisk }
import ./keys/driver { Driver, cancellation, commutative_but_not_associative }

with Fs, Disk, FileInfo, FileControl = FakeDisk.new()

test "a screen of any size can be drawn" (columns: u8, rows: u8) {
  var editor = Driver.open()
  editor.session.resize((Int(columns), Int(rows)))
  _ = editor.press("+++++{commutative_but_not_associative}f\t")
  _ = editor.press("e")
}

type Columns = Int where 40 <= it <= 120
type WordCount = Int where 1 <= it <= 40

test "the whole of a notice is shown, however long it is" (columns: Columns, count: WordCount) {
  var editor = Driver.open()
  editor.session.resize((columns, 24))
  notice = List.filled_by(count, index => "word{index}").join(" ")
  editor.app().notice = notice
  expect editor.screen().words().list().join(" ").contains(notice)
}

test "at 80 columns, the help names m and all the other keys" {
  var editor = Driver.open()
  (keys, own) = each(("", "x erase  + grow  - shrink"), ("axy=yx\r\t", "g goal  e edit  x remove"))
  screen = editor.press(keys)
  expect screen.lines().last() == "{own}  a law  f fill  m min  u undo  r redo  s save  q quit"[..]
}

test "what her laws force is drawn as forced, even in a table from m" {
  var editor = Driver.open()
  _ = editor.answer("{cancellation}a0x = x\rax*0 = x\ra(xy)z = x(yz)\t\rm")
  expect editor.app().order() == 5
  for cell in editor.app().analysis.grid().cells() {
    if cell.row == 0 or cell.column == 0 { expect cell_look(editor.app(), cell).1 == forced_style }
  }
}

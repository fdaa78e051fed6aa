// The ways out: q with its questions, Ctrl-C and signals.
import io
import system { FakeDisk }
import server/scenarios { read_file }
import ../analysis { Analysis }
import ../document
import ../grid { Grid }
import ../sheet { Sheet }
import ../view { Reply }
import ./driver { Driver, escape, right }
import ./scenes { add_to_file, file_has, open_editor, press, scene }

test "quitting asks about unsaved changes" with scenarios {
  scene(() => {
    editor = open_editor()
    press(editor, "2q", "Save your changes")
    editor.type_text("y")
    expect editor.wait_for_exit(1s) == 0 and file_has(`"2.."`)

    again = open_editor()
    again.type_text("1uq")
    expect again.wait_for_exit(1s) == 0
  })
}

test "Escape takes back a quit" with scenarios {
  scene(() => {
    editor = open_editor()
    press(editor, "2q", "Save your changes")
    press(editor, escape, "x erase")
    press(editor, "s", "Saved.")
  })
}

test "a yes to overwriting quits after q, and not after s" with scenarios {
  scene(() => {
    editor = open_editor()
    press(editor, "1s", "Saved.")
    add_to_file("% mine")
    press(editor, "{right}2s", "Overwrite it?")
    press(editor, "y", "Saved.")
    expect editor.exit_code() is none

    add_to_file("% mine")
    editor.type_text("{right}0qyy")
    expect editor.wait_for_exit(1s) == 0 and file_has(`"120"`)
  })
}

table Reply.key(self) -> Str {
  :yes    => "y"
  :no     => "n"
  :cancel => escape
}

fn has_her_line() -> Bool { io.read("table.tex").contains("% mine") }

// Answers the question about overwriting, if it's due. Returns true if the save goes through.
fn Driver.saves(edit self, keys: Str, overwriting: Reply, has_room: Bool) -> Bool {
  is_changed = has_her_line()
  expect @press(keys).contains("Overwrite it?") == is_changed and has_her_line() == is_changed
  if is_changed { _ = @press(overwriting.key()) }
  is_saved = (overwriting is :yes or not is_changed) and has_room
  expect has_her_line() == (is_changed and not is_saved)
  is_saved
}

// The second round shows that nothing is left over from a quit that didn't go through.
test "whatever she answers, q quits exactly if her work is saved or discarded, and s never does"
    with Fs, Disk, FileInfo, FileControl = FakeDisk.new() {
  set_time_limit(120s)
  var editor = Driver.open_saved(Analysis.new(Sheet.new(Grid.new(3))))
  for digit in 0..2 {
    _ = editor.press("{digit}")
    if each(false, true) {
      Fs.files["table.tex"] = concat([io.read("table.tex"), "% mine\n"])
    }

    has_room = each(false, true)
    Fs.free_bytes = if has_room { 1_000_000 } else { 0 }

    keys = each("s", "qy", "qn", "q\x1b")
    is_saved = keys is "s" | "qy" and editor.saves(keys, overwriting: each(Reply.all), has_room)
    if keys is "qn" | "q\x1b" { _ = editor.press(keys) }
    expect (document.read(io.read("table.tex")) == editor.app().sheet()) == is_saved
    expect editor.session.has_quit() == (keys == "qn" or (keys == "qy" and is_saved))
    if editor.session.has_quit() { break }
  }
}

test "an interruption prints unsaved work, and leaves the file alone" with scenarios {
  scene(() => {
    editor = open_editor()
    press(editor, "2", "your entry")
    editor.type_text("\x03")
    expect editor.wait_for_exit(1s) == 130 and read_file("table.tex") is none
    expect editor.terminal_output().contains(`"typed":["2..","...","..."]`)
  })
}

test "an interruption prints her work if the file has gone, and not if it's up to date"
    with scenarios {
  scene(() => {
    editor = open_editor()
    press(editor, "2s", "Saved.")
    is_gone = each(false, true)
    if is_gone { scenarios.remove_file("table.tex") }
    if each(false, true) { editor.type_text("\x03") } else { editor.signal(:term) }
    _ = editor.wait_for_exit(1s)
    expect editor.terminal_output().contains(`"typed":["2..","...","..."]`) == is_gone
  })
}

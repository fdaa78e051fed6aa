// Saves and quits during checks that take seconds, and opens the files again.
import io
import ./editor { open }

const warning =
  "Saved, but the checks hadn't finished. Open the file and save again when they have."

const last_row = `7 & 7 & 7 & 7 & 7 & 7 & 7 & 7 & 7 \\`
const long_enough = 120s

fn check(is_so: Bool, what: Str) {
  if not is_so { panic("it isn't so that {what}") }
}

fn is_complete() -> Bool {
  file = io.read_text("table.tex")
  file.contains(last_row) and file.count(" holds.") == 2
}

fn save_on_the_way_out() {
  var editor = open()
  laws = "a((ab)(cd))((fg)(hi)) = ((ac)(bd))((fh)(gi))\raxy = x\r"
  check(editor.leave("+++++{laws}qy") == warning, "an early save warns")

  editor = open()
  editor.press("", "Finished.", long_enough)
  editor.press("q", "Save your changes")
  check(editor.leave("y").is_blank() and is_complete(), "a later save is whole, and silent")

  editor = open()
  _ = editor.leave("q")

  editor = open()
  editor.press("", "Finished.", long_enough)
  io.append_lines("table.tex", "% mine\n")
  _ = editor.leave("q")
}

fn save_before_the_verdicts() {
  var editor = open()
  laws = "aif ab = cd and af = cg and hb = id then hf = ig\raxy = x\r"
  editor.press("+++++{laws}", "7 │ 7 7 7 7 7 7 7 7", long_enough)
  editor.press("s", "Saved, but")
  _ = editor.leave("q")
  io.append_lines("table.tex", "% mine\n")
  early = io.read_text("table.tex")
  check(early.contains(last_row) and not early.contains("holds"), "it has the table alone")

  editor = open()
  editor.press("", "Finished.", long_enough)
  editor.press("q", "Save your changes")
  editor.press("y", "Overwrite it?")
  editor.press("n", "x erase")
  check(io.read_text("table.tex") == early, "a no leaves the file alone")
  check(editor.leave("qyy").is_blank() and is_complete(), "a yes saves both verdicts")
}

fn main() {
  save_on_the_way_out()
  io.remove("table.tex")
  save_before_the_verdicts()
}

// These scenes run the real main on a simulated machine.
import file_details
import system { FakeDisk }
import extra/tui
import server/scenarios {
  HostProcess, becomes_true, power_loss, read_file, set_disk_fault, start_command, write_file,
}
import ./grid { Order }
import ./main
import ./samples { RandomLaw }
import ./sheet { Goal }

fn scene(steps: fn()) { scenarios.run(main.main, autostart: false, steps) }

fn screen(editor: HostProcess) -> Text {
  var pane = tui.Pane.new(80, 24, 0)
  _ = pane.push(editor.terminal_output().bytes)
  pane.frame(0).text()
}

// Types the keys, and waits for the screen to show the text.
fn press(editor: HostProcess, keys: Str, expected: Str) {
  editor.type_text(keys)
  expect becomes_true(5s, () => screen(editor).contains(expected))
}

fn open_editor() -> HostProcess {
  editor = start_command("table.tex", has_terminal: true)
  press(editor, "", "Table")
  editor
}

fn file_has(text: Str) -> Bool {
  read_file("table.tex") is some(contents) and contents.contains(text)
}

test "what was saved outlasts a power cut, and its deductions still go with their support"
    with scenarios {
  scene(() => {
    press(open_editor(), "a(xx)x=x\r1s", "Saved.")
    power_loss()
    expect file_has(`1 & 0 &   &   \\`)

    editor = open_editor()
    press(editor, "", " 1 │ 0  .  . ")
    press(editor, "x", " 1 │ .  .  . ")
  })
}

test "quitting asks about unsaved changes" with scenarios {
  scene(() => {
    editor = open_editor()
    press(editor, "2q", "Save your changes")
    editor.type_text("y")
    expect editor.wait_for_exit(1s) == 0 and file_has(`"2.."`)

    again = open_editor()
    again.type_text("1uq")
    expect again.wait_for_exit(1s) == 0
  })
}

test "a save that fails is reported, and the editor stays open" with scenarios {
  scene(() => {
    editor = open_editor()
    press(editor, "1s", "Saved.")
    set_disk_fault(:full)
    press(editor, "2qy", "Not saved")
    expect file_has(`"1.."`) and editor.exit_code() is none

    set_disk_fault(:ok)
    press(editor, "s", "Saved.")
    expect file_has(`"2.."`)
  })
}

test "the reason why a save failed can be read, even after a long name" with scenarios {
  scene(() => {
    folder = "papers/commutative-but-not-associative/examples"
    write_file("{folder}/other.tex", "")
    editor = start_command("{folder}/smallest.tex", has_terminal: true)
    press(editor, "", "Table")
    scenarios.main_host().edit_disk(disk => {
      disk.files.clear()
      disk.folders.clear()
    })

    press(editor, "1s", "Not saved")
    expect screen(editor).words().list().join(" ").contains("no such file or folder")
  })
}

test "of two editors that save at once, one has to ask" with scenarios {
  scene(() => {
    editors = [open_editor(), open_editor()]
    editors[0].type_text("0s")
    editors[1].type_text("1s")
    expect becomes_true(5s, () => editors.any(editor => screen(editor).contains("Overwrite it?")))

    late = if file_has(`"0.."`) { 1 } else { 0 }
    press(editors[1 - late], "", "Saved.")
    press(editors[late], "n", "to go.")
    press(editors[late], "s", "Overwrite it?")
    expect file_has("\"{1 - late}..\"")
    press(editors[late], "y", "Saved.")
    expect file_has("\"{late}..\"")
  })
}

test "a change to a file that she had saved is never overwritten without a yes" with scenarios {
  scene(() => {
    editor = open_editor()
    press(editor, "1s", "Saved.")
    write_file("table.tex", "Her coauthor's version")
    press(editor, "2{each("s", "qy")}", "Overwrite it?")
    press(editor, each("n", "\x1b"), "x erase")
    expect read_file("table.tex") == "Her coauthor's version" and editor.exit_code() is none
  })
}

// Types the keys into a new editor, saves, quits, and returns the file.
fn saved_after(keys: Str) -> Text {
  editor = open_editor()
  press(editor, "{keys}s", "Saved.")
  editor.type_text("q")
  expect editor.wait_for_exit(1s) == 0
  read_file("table.tex") else panic("it was saved")
}

test "a caption that she added before opening the file isn't lost without a yes" with scenarios {
  scene(() => {
    captioned = saved_after("axy=yx\rf") + "\\par Table 1 is our example.\n"
    write_file("table.tex", captioned)
    editor = open_editor()
    press(editor, "axx=x\rs", "Overwrite it?")
    press(editor, "n", "x erase")
    expect read_file("table.tex") == captioned

    press(editor, "q", "Save your changes")
    press(editor, "\x1b", "x erase")
    press(editor, "s", "Overwrite it?")
    press(editor, "y", "Saved.")
    expect file_has("x*y = y*x") and file_has("x*x = x") and not file_has("our example")

    press(editor, "2", "Stuck")
    press(editor, "s", "Saved.")
    expect file_has(`"typed":["2..`)
  })
}

fn add_to_file(line: Str) {
  write_file("table.tex", "{read_file("table.tex") else ""}{line}\n")
}

test "a yes to overwriting quits after q, and not after s" with scenarios {
  scene(() => {
    editor = open_editor()
    press(editor, "1s", "Saved.")
    add_to_file("% mine")
    press(editor, "\x1b[C2s", "Overwrite it?")
    press(editor, "y", "Saved.")
    expect editor.exit_code() is none

    add_to_file("% mine")
    editor.type_text("\x1b[C0qyy")
    expect editor.wait_for_exit(1s) == 0 and file_has(`"120"`)
  })
}

test "a change to the typeset table is asked about, even with no edit" with scenarios {
  scene(() => {
    changed = saved_after("1").replace(`\cdot`, `\ast`)
    write_file("table.tex", changed)
    press(open_editor(), "s", "Overwrite it?")
    expect read_file("table.tex") == changed
  })
}

test "q doesn't ask if she has only put another sign in place of the dot" with scenarios {
  scene(() => {
    write_file("table.tex", saved_after("axy = yx\r\x1b[C2").replace(`\cdot`, `\ast`))
    editor = open_editor()
    editor.type_text("q")
    expect editor.wait_for_exit(1s) == 0
  })
}

test "q asks about a typeset entry that she changed, and two yeses put it back" with scenarios {
  scene(() => {
    saved = saved_after("axy = yx\r\x1b[C2")
    write_file("table.tex", saved.replace("1 & 2 &   &", "1 & 0 &   &"))
    editor = open_editor()
    press(editor, "", " 1 │ 2  .  . ")
    press(editor, "q", "Save your changes")
    press(editor, "y", "Overwrite it?")
    editor.type_text("y")
    expect editor.wait_for_exit(1s) == 0 and read_file("table.tex") == saved
  })
}

test "a file from before there were checksums opens, and only its first save asks" with scenarios {
  scene(() => {
    write_file(
      "table.tex",
      [
        `% finish-table {"typed":["0"],"picked":["."],"laws":[]}`,
        `% The editor reads only the line above, and saving rewrites this whole file.`,
        `\[`,
        `  \begin{array}{c|c}`,
        `    \cdot & 0 \\ \hline`,
        `    0 & 0 \\`,
        `  \end{array}`,
        `\]`,
        "",
      ].join("\n"),
    )

    editor = open_editor()
    press(editor, "", "0·0 = 0 is your entry.")
    press(editor, "s", "Overwrite it?")
    press(editor, "y", "Saved.")
    press(editor, "+", "3 to go.")
    press(editor, "s", "Saved.")
  })
}

test "a copy of a file is saved with no question" with scenarios {
  scene(() => {
    write_file("copy.tex", saved_after("1"))
    editor = start_command("copy.tex", has_terminal: true)
    press(editor, "", " 0 │ 1  .  . ")
    press(editor, "2s", "Saved.")
  })
}

test "Escape takes back a quit" with scenarios {
  scene(() => {
    editor = open_editor()
    press(editor, "2q", "Save your changes")
    press(editor, "\x1b", "x erase")
    press(editor, "s", "Saved.")
  })
}

test "an interruption prints unsaved work, and leaves the file alone" with scenarios {
  scene(() => {
    editor = open_editor()
    press(editor, "2", "your entry")
    editor.type_text("\x03")
    expect editor.wait_for_exit(1s) == 130 and read_file("table.tex") is none
    expect editor.terminal_output().contains(`"typed":["2..","...","..."]`)
  })
}

test "someone's paper isn't opened, so it can't be overwritten" with scenarios {
  scene(() => {
    write_file("table.tex", "My paper")
    editor = start_command("table.tex", has_terminal: true)
    expect editor.wait_for_exit(1s) == 1 and read_file("table.tex") == "My paper"
    expect (editor.stderr() + editor.terminal_output()).contains("it wasn't saved by this program")
  })
}

test "a name in a folder that doesn't exist is refused at the start" with scenarios {
  scene(() => {
    refused = start_command("no/t.tex", has_terminal: true)
    expect refused.wait_for_exit(1s) == 1
    expect refused.terminal_output().lines() == [`finish-table: no/t.tex: its folder doesn't exist`]

    write_file("no/other.tex", "")
    editor = start_command("no/t.tex", has_terminal: true)
    press(editor, "", "Table")
    press(editor, "s", "Saved.")
  })
}

test "a folder is refused, and so is any number of names but one" with scenarios {
  scene(() => {
    write_file("figs/other.tex", "")
    folder = start_command("figs", has_terminal: true)
    expect folder.wait_for_exit(1s) == 1
    expect folder.terminal_output().lines() == [`finish-table: "figs": it's a folder`]

    misused = start_command(each("", "a.tex b.tex"), has_terminal: true)
    expect misused.wait_for_exit(1s) == 2 and misused.terminal_output().lines().size == 1
    scenarios.main_host().edit_disk(disk => { expect disk.files.size == 1 })
  })
}

test "a table that the search finds after a save isn't called saved" with scenarios {
  scene(() => {
    editor = open_editor()
    press(editor, "++++a((ab)c)((df)g)=a(b(c(d(fg))))\raxy=yx\t\r", "49 to go.")
    press(editor, "fs", "was chosen by the search")
    expect file_has("is undecided") and not screen(editor).contains("Saved")
  })
}

test "quitting asks about a verdict that came after the save" with scenarios {
  scene(() => {
    editor = open_editor()
    press(editor, "+++++axy=0\ra(ab)(cd)=fg\t\t\rs", "hadn't finished")
    press(editor, "\t", "Finished.")
    expect file_has("has not been fully checked")

    press(editor, "q", "Save your changes")
    editor.type_text("y")
    expect editor.wait_for_exit(1s) == 0 and not file_has("has not been fully checked")
  })
}

const warning =
  "Saved, but the checks hadn't finished. Open the file and save again when they have."

// In a table of eight, the first of these takes several slices to deduce from and to check.
const slow_sheet = "+++++a(ab)(cd)=(af)(cg)\raxy=x\r"

test "a file that was saved on the way out, during a check, isn't up to date once it's opened again"
    with scenarios {
  set_time_limit(120s)
  scene(() => {
    first = open_editor()
    first.type_text("{slow_sheet}qy")
    expect first.wait_for_exit(1s) == 0 and file_has("has not been fully checked")

    second = open_editor()
    press(second, "", "Finished.")
    press(second, "q", "Save your changes")
    second.type_text("y")
    expect second.wait_for_exit(1s) == 0 and not file_has("has not been fully checked")
    expect file_has(`7 & 7 & 7 & 7 & 7 & 7 & 7 & 7 & 7 \\`)
    expect screen(first).replace("\n", "") == warning and screen(second).is_blank()
  })
}

test "an interruption prints her work if the file has gone, and not if it's up to date"
    with scenarios {
  scene(() => {
    editor = open_editor()
    press(editor, "2s", "Saved.")
    is_gone = each(false, true)
    if is_gone { scenarios.remove_file("table.tex") }
    if each(false, true) { editor.type_text("\x03") } else { editor.signal(:term) }
    _ = editor.wait_for_exit(1s)
    expect editor.terminal_output().contains(`"typed":["2..","...","..."]`) == is_gone
  })
}

// The tests from here on call File directly, so that they can try many files.

type HandEdit = insert(u8) | remove | change(u8) | cut_off | remove_line | repeat_line

fn HandEdit.applied(self, contents: [u8], at: Size) -> List<u8> {
  start = if contents[..at].find_last('\n') is some(before) { before + 1 } else { 0 }
  end = if contents[at..].find('\n') is some(after) { at + after + 1 } else { contents.size }
  next = min(at + 1, contents.size)
  match self {
    :insert(byte) => concat([contents[..at], [byte], contents[at..]])
    :remove => concat([contents[..at], contents[next..]])
    :change(byte) => concat([contents[..at], [byte], contents[next..]])
    :cut_off => copy contents[..at]
    :remove_line => concat([contents[..start], contents[end..]])
    :repeat_line => concat([contents[..end], contents[start..]])
  }
}

// `written` was saved under another name, and has become `found` by the time that she saves again.
fn check_save(written: [u8], found: [u8], is_opened_first: Bool) {
  io.save("renamed.tex", if is_opened_first { written } else { found })
  var file = open("renamed.tex")
  io.save("renamed.tex", found)
  analysis = Analysis.new(samples.sheet_of(samples.grid_of("10 01"), [(:to_watch, "uv = vu")]))
  if found != written {
    // Declining doesn't make the change the editor's own.
    for _ in 0..2 {
      expect file.save(analysis, overwrites: false) fails ChangedOnDisk {}
    }

    expect io.read("renamed.tex") == found
    file.save(analysis, overwrites: true)
  }

  file.save(Analysis.new(samples.sheet_of(samples.grid_of("0"), [])), overwrites: false)
  expect open("renamed.tex").sheet()?.entries == samples.grid_of("0")
}

fn first_save(sheet: Sheet) -> List<u8> {
  var file = open("table.tex")
  file.save(Analysis.new(sheet), overwrites: false)
  io.read("table.tex")
}

test "a save asks exactly if the file was changed, whatever the change and whenever it was made" (
  order: Order,
  typed: List<u8>,
  laws: [(Goal, RandomLaw); 2],
  hand_edit: HandEdit?,
  place: u16,
  is_opened_first: Bool,
) with Fs, Disk, FileInfo, FileControl = FakeDisk.new() {
  set_time_limit(120s)
  written = first_save(samples.sheet_of(samples.random_grid(order, typed), [
    (laws[0].0, laws[0].1.text(order)),
    (laws[1].0, laws[1].1.text(order)),
  ]))

  at = place % (written.size + 1)
  found = if hand_edit is some(change) { change.applied(written, at) } else { written }
  check_save(written, found, is_opened_first)
}

test "and so it does for a change at each byte of a file"
    with Fs, Disk, FileInfo, FileControl = FakeDisk.new() {
  set_time_limit(120s)
  written = first_save(samples.sheet_of(samples.grid_of("0. .."), [(:to_obey, "xx = x")]))
  hand_edit =
    each(HandEdit.insert(' '), :remove, :change('1'), :cut_off, :remove_line, :repeat_line)
  for at in 0..=written.size {
    check_save(written, hand_edit.applied(written, at), is_opened_first: false)
  }
}

test "a file that was saved during a long check counts as unchanged"
    with Fs, Disk, FileInfo, FileControl = FakeDisk.new() {
  zeros = samples.grid_of("00000000 ".repeat(8))
  written = first_save(samples.sheet_of(zeros, [(:to_watch, "(ab)(cd) = fg")]))
  expect written.contains("has not been fully checked")
  check_save(written, written, is_opened_first: false)
}

test "a new name opens exactly if it could be saved to, and opening leaves nothing on the disk"
    with Fs, Disk, FileInfo, FileControl = FakeDisk.new() {
  io.make_folders("there/inner")
  io.save("plain", "")
  file_details.make_symlink("there", "link")
  file_details.make_symlink("gone", "dangling")
  file_details.make_symlink("gone/t.tex", "astray.tex")

  folder = each(
    "",
    "there/",
    "there/inner/",
    "link/",
    "gone/",
    "there/gone/",
    "gone/gone/",
    "gone/../",
    "dangling/",
    "plain/",
  )
  path = system.any_path(folder + each("t.tex", "astray.tex", "new/"))
  before = (Fs.files, Fs.folders)
  var opens = true, saves = true
  _ = open(path) catch _ { opens = false }
  expect (Fs.files, Fs.folders) == before

  var file = File { path, contents: none }
  file.save(Analysis.new(Sheet.new(samples.grid_of("0"))), overwrites: false) catch _ {
    saves = false
  }

  expect opens == saves
}

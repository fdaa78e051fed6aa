// The key s, and the question about overwriting.
import server/scenarios {
  becomes_true, power_loss, read_file, set_disk_fault, start_command, write_file,
}
import ./driver { escape }
import ./scenes { file_has, open_editor, press, saved_after, scene, screen }

test "what was saved outlasts a power cut, and its deductions still go with their support"
    with scenarios {
  scene(() => {
    press(open_editor(), "a(xx)x=x\r1s", "Saved.")
    power_loss()
    expect file_has(`1 & 0 &   &   \\`)

    editor = open_editor()
    press(editor, "", " 1 │ 0  .  . ")
    press(editor, "x", " 1 │ .  .  . ")
  })
}

test "a save that fails is reported, and the editor stays open" with scenarios {
  scene(() => {
    editor = open_editor()
    press(editor, "1s", "Saved.")
    set_disk_fault(:full)
    press(editor, "2qy", "Not saved")
    expect file_has(`"1.."`) and editor.exit_code() is none

    set_disk_fault(:ok)
    press(editor, "s", "Saved.")
    expect file_has(`"2.."`)
  })
}

test "the reason why a save failed can be read, even after a long name" with scenarios {
  scene(() => {
    folder = "papers/commutative-but-not-associative/examples"
    write_file("{folder}/other.tex", "")
    editor = start_command("{folder}/smallest.tex", has_terminal: true)
    press(editor, "", "Table")
    scenarios.main_host().edit_disk(disk => {
      disk.files.clear()
      disk.folders.clear()
    })

    press(editor, "1s", "Not saved")
    expect screen(editor).words().list().join(" ").contains("no such file or folder")
  })
}

test "a table that the search finds after a save isn't called saved" with scenarios {
  scene(() => {
    editor = open_editor()
    press(editor, "++++a((ab)c)((df)g)=a(b(c(d(fg))))\raxy=yx\t\r", "49 to go.")
    press(editor, "fs", "was chosen by the search")
    expect file_has("is undecided") and not screen(editor).contains("Saved")
  })
}

// A file that something else has changed.

test "a change to a file that she had saved is never overwritten without a yes" with scenarios {
  scene(() => {
    editor = open_editor()
    press(editor, "1s", "Saved.")
    write_file("table.tex", "Her coauthor's version")
    press(editor, "2{each("s", "qy")}", "Overwrite it?")
    press(editor, each("n", escape), "x erase")
    expect read_file("table.tex") == "Her coauthor's version" and editor.exit_code() is none
  })
}

test "a caption that she added before opening the file isn't lost without a yes" with scenarios {
  scene(() => {
    captioned = saved_after("axy=yx\rf") + "\\par Table 1 is our example.\n"
    write_file("table.tex", captioned)
    editor = open_editor()
    press(editor, "axx=x\rs", "Overwrite it?")
    press(editor, "n", "x erase")
    expect read_file("table.tex") == captioned

    press(editor, "q", "Save your changes")
    press(editor, escape, "x erase")
    press(editor, "s", "Overwrite it?")
    press(editor, "y", "Saved.")
    expect file_has("x*y = y*x") and file_has("x*x = x") and not file_has("our example")

    press(editor, "2", "Stuck")
    press(editor, "s", "Saved.")
    expect file_has(`"typed":["2..`)
  })
}

test "a change to the typeset table is asked about, even with no edit" with scenarios {
  scene(() => {
    changed = saved_after("1").replace(`\cdot`, `\ast`)
    write_file("table.tex", changed)
    press(open_editor(), "s", "Overwrite it?")
    expect read_file("table.tex") == changed
  })
}

test "of two editors that save at once, one has to ask" with scenarios {
  scene(() => {
    editors = [open_editor(), open_editor()]
    editors[0].type_text("0s")
    editors[1].type_text("1s")
    expect becomes_true(5s, () => editors.any(editor => screen(editor).contains("Overwrite it?")))

    late = if file_has(`"0.."`) { 1 } else { 0 }
    press(editors[1 - late], "", "Saved.")
    press(editors[late], "n", "to go.")
    press(editors[late], "s", "Overwrite it?")
    expect file_has("\"{1 - late}..\"")
    press(editors[late], "y", "Saved.")
    expect file_has("\"{late}..\"")
  })
}

test "a file from before there were checksums opens, and only its first save asks" with scenarios {
  scene(() => {
    write_file(
      "table.tex",
      [
        `% finish-table {"typed":["0"],"picked":["."],"laws":[]}`,
        `% The editor reads only the line above, and saving rewrites this whole file.`,
        `\[`,
        `  \begin{array}{c|c}`,
        `    \cdot & 0 \\ \hline`,
        `    0 & 0 \\`,
        `  \end{array}`,
        `\]`,
        "",
      ].join("\n"),
    )

    editor = open_editor()
    press(editor, "", "0·0 = 0 is your entry.")
    press(editor, "s", "Overwrite it?")
    press(editor, "y", "Saved.")
    press(editor, "+", "3 to go.")
    press(editor, "s", "Saved.")
  })
}

test "a copy of a file is saved with no question" with scenarios {
  scene(() => {
    write_file("copy.tex", saved_after("1"))
    editor = start_command("copy.tex", has_terminal: true)
    press(editor, "", " 0 │ 1  .  . ")
    press(editor, "2s", "Saved.")
  })
}

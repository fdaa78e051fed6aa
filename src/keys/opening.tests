// The names and files that are refused at the start.
import server/scenarios { read_file, start_command, write_file }
import ./scenes { press, scene }

test "someone's paper isn't opened, so it can't be overwritten" with scenarios {
  scene(() => {
    write_file("table.tex", "My paper")
    editor = start_command("table.tex", has_terminal: true)
    expect editor.wait_for_exit(1s) == 1 and read_file("table.tex") == "My paper"
    expect (editor.stderr() + editor.terminal_output()).contains("it wasn't saved by this program")
  })
}

test "a name in a folder that doesn't exist is refused at the start" with scenarios {
  scene(() => {
    refused = start_command("no/t.tex", has_terminal: true)
    expect refused.wait_for_exit(1s) == 1
    expect refused.terminal_output().lines() == [`finish-table: no/t.tex: its folder doesn't exist`]

    write_file("no/other.tex", "")
    editor = start_command("no/t.tex", has_terminal: true)
    press(editor, "", "Table")
    press(editor, "s", "Saved.")
  })
}

test "a folder is refused, and so is any number of names but one" with scenarios {
  scene(() => {
    write_file("figs/other.tex", "")
    folder = start_command("figs", has_terminal: true)
    expect folder.wait_for_exit(1s) == 1
    expect folder.terminal_output().lines() == [`finish-table: "figs": it's a folder`]

    misused = start_command(each("", "a.tex b.tex"), has_terminal: true)
    expect misused.wait_for_exit(1s) == 2 and misused.terminal_output().lines().size == 1
    scenarios.main_host().edit_disk(disk => { expect disk.files.size == 1 })
  })
}

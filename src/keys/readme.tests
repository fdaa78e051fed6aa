import io
import system { FakeDisk }
import ./driver { Driver, down, left, right }

with Fs, Disk, FileInfo, FileControl = FakeDisk.new()

const readme: [u8] = embed "../../README.md"

// README.md's block of code in this language.
fn block(language: Str) -> Text {
  lines = (readme.utf8() else panic("it isn't text")).lines()
  start = 1 + (lines.find("```{language}") else panic("there's no such block"))
  size = lines[start..].find("```") else panic("the block has no end")
  lines[start..start + size].join("\n")
}

test "README.md's first example gives the screen and the file that it shows" {
  var editor = Driver.open()
  _ = editor.press("ax*y = y*x\ra(x*y)*z = x*(y*z)\t\r")
  expect editor.press("{right}2{down}{left}").contains("1·0 = 0·1 = 2, by")

  screen = editor.press("f\ts")
  expect screen.lines().filter(row => not row.replace("│", "").is_blank()).join("\n")
    == block("text")
  expect not editor.asks_at_q() and io.read_text("table.tex") == block("latex") + "\n"
}

// These tests run the real main on a fake terminal. Time is simulated, so waiting takes no time.
import sockets { FakeSignals }
import system { FakeDisk, FakeEnv, FakeLog, FakeStdin, FakeStdout }
import unix { FakeTerminal }
import ./analysis { Analysis }
import ./grid { Grid, Order }
import ./keys/driver { Driver }
import ./samples { AnyLaw, long_law, sheet_of }
import ./sheet { Goal, Sheet }
import ./view { Reply }

with Env = FakeEnv { vars: Map(), arguments: ["table.tex"] },
  Fs, Disk, FileInfo, FileControl = FakeDisk.new(),
  Log = FakeLog.new(),
  Signals = FakeSignals.new(),
  Stdin = FakeStdin { input: [], stays_open: true },
  Stdout, Console = FakeStdout.new(),
  Terminal = FakeTerminal.new()

test "q quits, and the terminal is put back" {
  // If the q were lost, the program would rightly keep running.
  run_as_written()
  Stdin.after(1s, "+")
  Stdin.after(2s, "qn")
  expect main() == 0 and Terminal.mode is :normal
  expect Stdout.out.contains("Table") and Fs.files.is_empty()
}

test "Ctrl-C isn't a success" {
  run_as_written()
  Stdin.after(1s, "\x03")
  expect main() == 130
}

test "the terminal is put back after SIGTERM" {
  run_as_written()  // If the signal were lost, the program would rightly keep running.
  Signals.after(1s, :term)
  _ = main()
  expect Terminal.mode is :normal and Signals.exit_signal == :term
}

test "it says so if there's no terminal" {
  Terminal.attached = false
  expect main() == 1 and Log.lines.any(line => line.contains("can't use the terminal"))
}

// The tests from here on run main's view, but let no time pass. So a check goes only as
// far as they take it.

fn has_more(shown: Analysis, saved: Analysis) -> Bool {
  for index in 0..shown.sheet.laws.size {
    if shown.verdict(index) is not :checking and saved.verdict(index) is :checking { return true }
  }

  shown.grid()
    .cells()
    .any(cell => shown.grid().at(cell) is not none and saved.grid().at(cell) is none)
}

// These can go between any two words.
const asides: List<Text> = ["\n", " % holds\n", " % has not been fully checked\n", ` \emph{(9)}`]

// These go at the end of a line.
const remarks: List<Text> = [" It holds, I think.", "\nThe proof has not been fully checked.", "\r"]

// These go at the end of the file.
const postscripts: List<Text> = [
  "% mine\n",
  `\begin{itemize} \item Cancellation holds. \end{itemize}`,
  `Here $x \cdot y = y \cdot x$ holds, and $0 = 1$ fails.`,
]

type Addition = aside(u8, place: u16) | remark(u8, place: u16) | postscript(u8)

fn Addition.apply(self, edit file: Text) {
  (text, before, place) = match self {
    :aside(index, place) => (asides[index % asides.size], " ", place)
    :remark(index, place) => (remarks[index % remarks.size], "\n", place)
    :postscript(index) => return file.add(postscripts[index % postscripts.size])
  }

  // The first two lines are comments, and the editor reads the first.
  start = file.find_bytes(`\[`) else panic("there's no table")
  at = start + place % (file.size - start)
  if file[at..].find_bytes(before) is some(offset) { file.insert(at + offset, text) }
}

type Slices = Int where 0 <= it <= 12

test "q asks exactly if the screen has an entry or a verdict that the file lacks" (
  order: Order,
  numbers: List<u8>,
  obeyed: AnyLaw,
  other: (Goal, AnyLaw),
  slices: Slices,
  addition: Addition?,
  is_added_while_open: Bool,
) {
  set_time_limit(120s)
  var saved = Analysis.new(sheet_of(samples.random_grid(order, numbers.first_items(4)), [
    (:to_obey, obeyed.text(order)),
    (other.0, other.1.text(order)),
    (:to_watch, long_law(11)),
  ]))

  for _ in 0..slices { saved.work() }
  var file = document.write(saved)
  io.save("table.tex", file)
  var editor = Driver.open()
  if addition is some(by_hand) { by_hand.apply(edit file) }
  io.save("table.tex", file)
  if not is_added_while_open { editor = Driver.open() }

  loop {
    expect editor.asks_at_q() == has_more(editor.app().analysis, saved)
    if editor.app().analysis.has_ended() { break }
    for _ in 0..1 + slices { editor.app().continue_analysis() }
  }
}

test "q asks if a row or a verdict has been taken out of the file, or the file has gone" {
  sheet = sheet_of(Grid.new(3), [(:to_obey, "xy = y"), (:to_watch, "xy = y"), (:to_break, "x = 0")])
  file = document.write(Analysis.new(sheet))
  io.save("table.tex", file)
  var editor = Driver.open()
  expect not editor.asks_at_q()

  is_commented_out = each(false, true)
  for line in file.lines().filter(line => line.ends_with(`\\`) or line.contains(`\item`)) {
    (before, after) = file.cut_text(line)
    io.save(
      "table.tex",
      before + (if is_commented_out { "% {line}" } else { "" }) + (after else ""),
    )
    var reopened = Driver.open()
    expect editor.asks_at_q() and reopened.asks_at_q()
  }

  io.remove("table.tex")
  expect editor.asks_at_q()
}

test "a remark that sounds like an early save doesn't make q ask, even inside the table" {
  file = document.write(Analysis.new(sheet_of(Grid.new(2), [(:to_obey, "xy = y")])))
  io.save("table.tex", file.replace(`\hline`, `\hline This has not been fully checked.`))
  var editor = Driver.open()
  expect not editor.asks_at_q()
}

table Reply.key(self) -> Str {
  :yes    => "y"
  :no     => "n"
  :cancel => "\x1b"
}

fn has_her_line() -> Bool {
  Fs.files.get("table.tex") is some(file) and file.contains("% mine")
}

// Answers the question about overwriting, if it's due. Returns true if the save goes through.
fn Driver.saves(edit self, keys: Str, overwriting: Reply) -> Bool {
  is_changed = has_her_line()
  expect @press(keys).contains("Overwrite it?") == is_changed and has_her_line() == is_changed
  if is_changed { _ = @press(overwriting.key()) }
  is_saved = (overwriting is :yes or not is_changed) and Fs.free_bytes > 0
  expect has_her_line() == (is_changed and not is_saved)
  is_saved
}

// The second round shows that nothing is left over from a quit that didn't go through.
test "whatever she answers, it quits exactly if she pressed q and her work is saved or discarded" {
  set_time_limit(120s)
  var editor = Driver.open_saved(Analysis.new(Sheet.new(Grid.new(3))))
  for digit in 0..2 {
    _ = editor.press("{digit}")
    if each(false, true) {
      Fs.files["table.tex"] = concat([io.read("table.tex"), "% mine\n"])
    }

    Fs.free_bytes = each(0, 1_000_000)

    keys = each("s", "qy", "qn", "q\x1b")
    is_saved = keys is "s" | "qy" and editor.saves(keys, overwriting: each(Reply.all))
    if keys is "qn" | "q\x1b" { _ = editor.press(keys) }
    expect (document.read(io.read("table.tex")) == editor.app().sheet()) == is_saved
    expect editor.session.has_quit() == (keys == "qn" or (keys == "qy" and is_saved))
    if editor.session.has_quit() { break }
  }
}

import ./samples {
  AnyLaw, OrderUpTo4, associative, commutative, grid_of, left_cancellation, sheet_of,
}

fn written(rows: Str, laws: [(Goal, Str)]) -> Text {
  write(Analysis.new(sheet_of(grid_of(rows), laws)))
}

test "a finished table is saved with its forced entries and its verdicts" {
  expect written("010 .12 ..2", [(:to_obey, commutative), (:to_break, associative)]).lines() == [
    `% finish-table {"typed":["010",".12","..2"],"picked":["...","...","..."],"laws":[`
      + `{"goal":"to_obey","equation":"x*y = y*x"},`
      + `{"goal":"to_break","equation":"(x*y)*z = x*(y*z)"}]}`,
    warning,
    `\[`,
    `  \begin{array}{c|ccc}`,
    `    \cdot & 0 & 1 & 2 \\ \hline`,
    `    0 & 0 & 1 & 0 \\`,
    `    1 & 1 & 1 & 2 \\`,
    `    2 & 0 & 2 & 2 \\`,
    `  \end{array}`,
    `\]`,
    `\begin{itemize}`,
    `  \item $x \cdot y = y \cdot x$ holds.`,
    `  \item $(x \cdot y) \cdot z = x \cdot (y \cdot z)$ fails with $x=0$, $y=1$, $z=2$, since `
      + `$(0 \cdot 1) \cdot 2 = 1 \cdot 2 = 2 \neq 0 = 0 \cdot 2 = 0 \cdot (1 \cdot 2)$.`,
    `\end{itemize}`,
    "% checksum 5de0aeddc33732a79dc770ca4a95643a378913a72560fd02488c3bc104fc001c",
  ]
}

test "a row is its left factor, and an empty cell is blank" {
  text = written(".1 00", [])
  expect text.contains(`0 &   & 1 \\`) and text.contains(`1 & 0 & 0 \\`)
  expect not text.contains("itemize")
}

test "a law is never said to hold before that's known" {
  expect written("01 1.", [(:to_obey, commutative)]).contains("$ is undecided")
  expect written("00000000 ".repeat(8), [(:to_watch, "(ab)(cd) = fg")])
    .contains("$ has not been fully checked.")
}

test "a law with conditions is saved with the working for its first failure" {
  text = written("1.1 ... ...", [(:to_watch, left_cancellation)])
  expect text.contains(`{"goal":"to_watch","equation":"if x*y = x*z then y = z"}`)
  expect text.lines().has(
    "  \\item ``if $x \\cdot y = x \\cdot z$ then $y = z$'' fails with $x=0$, $y=0$, $z=2$, since "
      + `$x \cdot y = x \cdot z$ is true ($0 \cdot 0 = 1 = 0 \cdot 2$) `
      + `and $y = z$ is false ($0 \neq 2$).`
  )
}

test "an inequation is saved in ASCII" {
  text = written("0", [(:to_break, "xx ≠ x")])
  expect text.contains(`"x*x != x"`) and text.contains(`$x \cdot x \neq x$ fails with $x=0$`)
  expect text.bytes.is_ascii()
}

test "the file says when a law's conditions are never met" {
  laws: List<(Goal, Str)> = [(:to_watch, "if xx = x then xy = y")]
  expect written("1. .0", laws).contains("'' holds, but its conditions are never met.\n")
  expect written("1. 01", laws).contains("'' holds.\n")
}

test "a sheet reads back as it was written" (
  order: OrderUpTo4,
  typed: List<u8>,
  picked: List<u8>,
  laws: List<(Goal, AnyLaw)>,
) {
  var sheet = Sheet.new(samples.random_grid(order, typed))
  picks = samples.random_grid(order, picked)
  for cell in sheet.entries.empty_cells() {
    if picks.at(cell) is some(value) { sheet.pick(cell, value) }
  }

  for index, (goal, random) in laws {
    sheet.put_law(index, ChosenLaw { law: samples.law_of(random.text(order)), goal })
  }

  expect read(write(Analysis.new(sheet))) == sheet
}

fn refusal(typed: Str, picked: Str, law: Str) -> Text {
  line = `{"typed":`
    + typed
    + `,"picked":`
    + picked
    + `,"laws":[{"goal":"to_obey","equation":"`
    + law
    + `"}]}`
  _ = read("{marker}{line}\r\n") catch e { return e.reason }
  "accepted"
}

test "a damaged file is refused" {
  expect refusal(`["0"]`, `["."]`, "xx=x") == "accepted"
  expect refusal(`["1"]`, `["."]`, "xx=x") == "its table is damaged"
  expect refusal(`["0"]`, each(`["0"]`, `["..",".."]`, "[]"), "xx=x") == "its table is damaged"
  expect refusal(`["0"]`, `["."]`, "xx") == "law 1 is damaged. Expected = at the end."
  expect refusal(`["0"]`, `["."]`, "xx=1") == "law 1 names 1, which isn't in the table"
  expect refusal("7", `["."]`, "xx=x").contains("typed")
  expect read(each("", `\documentclass{article}`)) fails Damaged { .. }
}

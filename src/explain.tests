import ./grid { Grid }
import ./samples { RandomLaw, associative, commutative, grid_of, sheet_of }

fn obeying(rows: Str, text: Str) -> Analysis {
  Analysis.new(sheet_of(grid_of(rows), [(:to_obey, text)]))
}

test "a chain of reasons goes back to the entries that were used, and no others" {
  explanation = cell(obeying("1... 2... 3... 0...", associative), Cell { row: 0, column: 2 })
  expect explanation.lines == [
    "0·2 = 0·(1·0) = (0·1)·0 = 2·0 = 3, by (x·y)·z = x·(y·z) with x=0, y=1, z=0.",
    "0·1 = 0·(0·0) = (0·0)·0 = 1·0 = 2, by (x·y)·z = x·(y·z) with x=0, y=0, z=0.",
    "You entered 0·0 = 1, 1·0 = 2, 2·0 = 3.",
  ]
}

test "a cell that's forced by elimination lists each value that's ruled out" {
  expect cell(obeying("10. ... ...", "x(xy) = y"), Cell { row: 0, column: 2 }).lines == [
    "0·2 = 2 is the only value left.",
    "  not 0, or x·(x·y) = y fails with x=0, y=2:",
    "    0·(0·2) = 0·0 = 1 ≠ 2",
    "  not 1, or x·(x·y) = y fails with x=0, y=2:",
    "    0·(0·2) = 0·1 = 0 ≠ 2",
    "You entered 0·0 = 1, 0·1 = 0.",
  ]
}

test "a reason of one line is preferred to an elimination" {
  analysis = obeying("12345670".chars.map(digit => "{digit}.......").join(" "), associative)
  expect analysis.deduction.forced.size == 56
  expect analysis.deduction.forced.all(forced => reason(analysis.deduction, forced).lines.size == 1)
}

test "an empty cell says what it could still be" {
  expect cell(obeying("0.. ... ...", "x(xy) = y"), Cell { row: 0, column: 1 }).lines == [
    "0·1 is open. Not ruled out: 1, 2.",
    "  not 0, or x·(x·y) = y fails with x=0, y=1:",
    "    0·(0·1) = 0·0 = 0 ≠ 1",
    "You entered 0·0 = 0.",
  ]
  expect cell(obeying(".. 00", "1(0*0) = 1"), Cell { row: 0, column: 0 }).lines[0]
    == "No value is left for 0·0."
}

test "a failure shows its working, and where each cell came from" {
  sheet = sheet_of(grid_of("010 .12 ..2"), [(:to_obey, commutative), (:to_break, associative)])
  expect law(Analysis.new(sheet), 1, 2).lines == [
    "(x·y)·z = x·(y·z) fails with x=1, y=0, z=2 (failure 3 of 6):",
    "  (1·0)·2 = 1·2 = 2 ≠ 1 = 1·0 = 1·(0·2)",
    "1·0 = 0·1 = 1, by x·y = y·x with x=0, y=1.",
    "You entered 0·1 = 1, 0·2 = 0, 1·2 = 2.",
  ]
}

test "a law that isn't broken says how much was checked" {
  expect law(obeying("00 00", associative), 0, 0).lines
    == ["(x·y)·z = x·(y·z) holds. Every substitution was checked: 8 in all."]
  expect law(obeying("00 0.", commutative), 0, 0).lines
    == ["x·y = y·x is undecided. Empty cells hold up 1 of 4 substitutions."]
}

type SmallOrder = Int where 1 <= it <= 4

test "the cells that a reason reads come before it, and are enough to force it" (
  random: [RandomLaw; 2],
  order: SmallOrder,
  numbers: [u8; 16],
) {
  deduction = samples.deduced(
    samples.random_grid(order, numbers),
    random.map(each => samples.law_of(each.text(order))),
  )

  for position, forced in deduction.forced {
    var support = Grid.new(order)
    for used in reason(deduction, forced).cells {
      expect deduction.entries.at(used) is not none or deduction.forced[..position].has(used)
      support.set(used, deduction.grid.at(used) else panic("it read an empty cell"))
    }

    for value in 0..order {
      expect value == deduction.grid.at(forced)
        or samples.model_rules_out(support, deduction.laws, forced, value)
    }
  }
}

import random
import ./grid { Grid, Order }
import ./paper { Table }
import ./referee { Referee, TypedLaw }
import ./samples {
  AnyLaw, OrderUpTo4, associative, commutative, grid_of, left_cancellation, sheet_of,
}
import ./sheet { ChosenLaw, Goal, Sheet }

fn obeying(rows: Str, text: Str) -> Analysis {
  Analysis.new(sheet_of(grid_of(rows), [(:to_obey, text)]))
}

test "a chain of reasons goes back to the entries that were used, and no others" {
  explanation = cell(obeying("1... 2... 3... 0...", associative), Cell { row: 0, column: 2 })
  expect explanation.lines == [
    "0·2 = 0·(1·0) = (0·1)·0 = 2·0 = 3, by (x·y)·z = x·(y·z) with x=0, y=1, z=0.",
    "0·1 = 0·(0·0) = (0·0)·0 = 1·0 = 2, by (x·y)·z = x·(y·z) with x=0, y=0, z=0.",
    "You entered 0·0 = 1, 1·0 = 2, 2·0 = 3.",
  ]
}

test "a cell that's forced by elimination lists each value that's ruled out" {
  expect cell(obeying("10. ... ...", "x(xy) = y"), Cell { row: 0, column: 2 }).lines == [
    "0·2 = 2 is the only value left.",
    "  not 0, or x·(x·y) = y fails with x=0, y=2:",
    "    0·(0·2) = 0·0 = 1 ≠ 2",
    "  not 1, or x·(x·y) = y fails with x=0, y=2:",
    "    0·(0·2) = 0·1 = 0 ≠ 2",
    "You entered 0·0 = 1, 0·1 = 0.",
  ]
}

test "a reason of one line is preferred to an elimination" {
  analysis = obeying("12345670".chars.map(digit => "{digit}.......").join(" "), associative)
  expect analysis.deduction.forced.size == 56
  expect analysis.deduction.forced.all(forced => reason(analysis.deduction, forced).lines.size == 1)
}

test "an empty cell says what it could still be" {
  expect cell(obeying("0.. ... ...", "x(xy) = y"), Cell { row: 0, column: 1 }).lines == [
    "0·1 is open. Not ruled out: 1, 2.",
    "  not 0, or x·(x·y) = y fails with x=0, y=1:",
    "    0·(0·1) = 0·0 = 0 ≠ 1",
    "You entered 0·0 = 0.",
  ]
  expect cell(obeying(".. 00", "1(0*0) = 1"), Cell { row: 0, column: 0 }).lines[0]
    == "No value is left for 0·0."
}

test "a failure shows its working, and where each cell came from" {
  sheet = sheet_of(grid_of("010 .12 ..2"), [(:to_obey, commutative), (:to_break, associative)])
  expect law(Analysis.new(sheet), 1, 2).lines == [
    "(x·y)·z = x·(y·z) fails with x=1, y=0, z=2 (failure 3 of 6):",
    "  (1·0)·2 = 1·2 = 2 ≠ 1 = 1·0 = 1·(0·2)",
    "1·0 = 0·1 = 1, by x·y = y·x with x=0, y=1.",
    "You entered 0·1 = 1, 0·2 = 0, 1·2 = 2.",
  ]
}

test "a law that isn't broken says how much was checked" {
  expect law(obeying("00 00", associative), 0, 0).lines
    == ["(x·y)·z = x·(y·z) holds. Every substitution was checked: 8 in all."]
  expect law(obeying("00 0.", commutative), 0, 0).lines
    == ["x·y = y·x is undecided. Empty cells hold up 1 of 4 substitutions."]
}

test "the reasons name the law and the elements that rule out each value" {
  expect cell(obeying("01. ... ...", left_cancellation), Cell { row: 0, column: 2 }).lines == [
    "0·2 = 2 is the only value left.",
    `  not 0, or "if x·y = x·z then y = z" fails with x=0, y=0, z=2:`,
    "    x·y = x·z is true: 0·0 = 0 = 0·2",
    "    y = z is false: 0 ≠ 2",
    `  not 1, or "if x·y = x·z then y = z" fails with x=0, y=1, z=2:`,
    "    x·y = x·z is true: 0·1 = 1 = 0·2",
    "    y = z is false: 1 ≠ 2",
    "You entered 0·0 = 0, 0·1 = 1.",
  ]
}

fn verdict_on(rows: Str, text: Str) -> List<Text> {
  law(Analysis.new(sheet_of(grid_of(rows), [(:to_watch, text)])), 0, 0).lines
}

test "a failure has working for each condition and each alternative" {
  expect verdict_on("1.1 ... ...", left_cancellation) == [
    `"if x·y = x·z then y = z" fails with x=0, y=0, z=2 (failure 1 of 2):`,
    "  x·y = x·z is true: 0·0 = 1 = 0·2",
    "  y = z is false: 0 ≠ 2",
    "You entered 0·0 = 1, 0·2 = 1.",
  ]
  expect verdict_on("10 ..", "if x = y and xy != x then x(xy) != y or xx = 0") == [
    `"if x = y and x·y ≠ x then x·(x·y) ≠ y or x·x = 0" fails with x=0, y=0 (failure 1 of 1):`,
    "  x = y is true: 0 = 0",
    "  x·y ≠ x is true: 0·0 = 1 ≠ 0",
    "  x·(x·y) ≠ y is false: 0·(0·0) = 0·1 = 0",
    "  x·x = 0 is false: 0·0 = 1 ≠ 0",
    "You entered 0·0 = 1, 0·1 = 0.",
  ]
}

test "a law that holds says so if its conditions are never met" {
  holds = `"if x·x = x then x·y = y" holds. Every substitution was checked: 4 in all.`
  expect verdict_on("1. .0", "if xx = x then xy = y")
    == [holds, "  But its conditions are never met: each substitution makes one false."]
  expect verdict_on("1. 01", "if xx = x then xy = y") == [holds]
}

test "the cells that a reason reads come before it, and are enough to force it" (
  random: [AnyLaw; 2],
  order: OrderUpTo4,
  numbers: [u8; 16],
) {
  deduction = samples.deduced(
    samples.random_grid(order, numbers),
    random.map(each => samples.law_of(each.text(order))),
  )

  for position, forced in deduction.forced {
    var support = Grid.new(order)
    for used in reason(deduction, forced).cells {
      expect deduction.entries.at(used) is not none or deduction.forced[..position].has(used)
      support.set(used, deduction.grid.at(used) else panic("it read an empty cell"))
    }

    for value in 0..order {
      expect value == deduction.grid.at(forced)
        or samples.model_rules_out(support, deduction.laws, forced, value)
    }
  }
}

fn table_of(grid: Grid) -> Table {
  var copied = Table { order: grid.order }
  for each in grid.cells() {
    if grid.at(each) is some(value) { copied.products[(each.row, each.column)] = value }
  }

  copied
}

type EntriesUpTo12 = Int where 0 <= it <= 12

test "a referee accepts the reasons for every cell and law, whether or not there's a solution" (
  order: Order,
  entry_count: EntriesUpTo12,
  last_goal: Goal,
  forms: paper.Forms,
  seed: u64,
) {
  set_time_limit(120s)
  var rng = random.new(seed), sheet = Sheet.new(Grid.new(order))
  var typed = Table { order }, picked = Table { order }, laws = List<TypedLaw>()
  for each in rng.sample(sheet.entries.cells(), min(entry_count, order * order)) {
    value = rng.below(order)
    if rng.chance(0.8) {
      sheet.enter(each, value)
      typed.products[(each.row, each.column)] = value
    } else {
      sheet.pick(each, value)
      picked.products[(each.row, each.column)] = value
    }
  }

  for index, goal in [Goal.to_obey, :to_break, last_goal] {
    meant = paper.random_law(forms, order, edit rng)
    sheet.put_law(index, ChosenLaw { law: samples.law_of(meant.typed(edit rng)), goal })
    laws.push(TypedLaw { goal: goal.title, law: meant })
  }

  var analysis = Analysis.new(sheet)
  while not analysis.has_ended() { analysis.work() }
  judge = Referee { shown: table_of(analysis.grid()), typed, picked, laws }
  for each in sheet.entries.cells() {
    lines = cell(analysis, each).lines
    expect referee.subject_cell(lines) == (each.row, each.column)
    judge.check_reasons(lines)
  }

  for index, check in analysis.checks {
    lines = law(analysis, index, rng.below(max(check.failures.size, 1))).lines
    expect referee.subject_law(lines) == laws[index].law
    judge.check_reasons(lines)
  }
}

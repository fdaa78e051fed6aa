import ./samples {
  AnyLaw, OrderUpTo3, associative, commutative, deduced, grid_of, law_of, left_cancellation,
  right_cancellation,
}

fn filled(rows: Str, laws: [Str]) -> Text {
  deduced(grid_of(rows), laws.map(law => law_of(law))).grid.rows().join(" ")
}

test "an entry is mirrored by commutativity" {
  expect filled(".2. ... ...", [commutative]) == ".2. 2.. ..."
  expect filled(".2. ... ...", []) == ".2. ... ..."
}

test "laws can force entries in an empty table" {
  expect filled("... ... ...", ["xx = x", "0x = x"]) == "012 .1. ..2"
  expect filled(".", []) == "0"
}

test "the powers of one element force the whole cyclic group" {
  expect filled(".1.. .2.. .3.. .0..", [associative]) == "0123 1230 2301 3012"
}

test "a cell is filled when every other value is ruled out" {
  // 0·2 is an inner product here, so no instance has it as one side.
  expect filled("10. ... ...", ["x(xy) = y"]) == "102 ... ..."
}

test "entries that break a law don't force just anything" {
  expect filled(".1. 2.. ...", [commutative]) == ".1. 2.. ..."
  expect filled(".12 2.. ...", [commutative]) == ".12 2.. 2.."
}

test "a cell with no value left is a dead end" {
  deduction = deduced(grid_of("... 000 000"), [law_of("1(0*0) = 1"), law_of("1*0 = 0")])
  expect deduction.is_dead_end(Cell { row: 0, column: 0 })
  expect not deduction.is_dead_end(Cell { row: 0, column: 1 })
  expect deduction.forced.is_empty()
}

test "an entry that's held back is used once the others force nothing more" {
  laws = [law_of(commutative)]
  deduction = deduced(grid_of(".12 ... ..."), laws, held_back: [Cell { row: 0, column: 1 }])
  expect deduction.forced == [Cell { row: 2, column: 0 }, Cell { row: 1, column: 0 }]
}

test "a value is ruled out if it would make a condition true while the alternatives are false" {
  expect filled("0.. ... ...", [left_cancellation]) == "0.. ... ..."
  expect filled("01. ... ...", [left_cancellation]) == "012 ... ..."
  expect filled(".0 ..", ["if xy = x and yx = y then x = y"]) == ".0 0."
}

test "inequations and alternatives force entries" {
  expect filled(".. ..", ["xx != x"]) == "1. .0"
  expect filled("... ... ...", ["xy = x or xy = y"]) == "0.. .1. ..2"
  expect filled("0.. ... ...", ["if xx = x then xy = y"]) == "012 ... ..."
}

test "different values may be ruled out by different laws" {
  expect filled("0.. ... .1.", [left_cancellation, right_cancellation]).starts_with("021")
  expect filled("0.. ... ...", ["x(xy) = y", "0*1 != 1"]) == "021 ... ..."
}

// The model's rule: the values that can go in an empty cell without breaking anything new.
fn harmless_values(grid: Grid, laws: [Law], cell: Cell) -> List<Element> {
  var harmless = List<Element>()
  for value in 0..grid.order {
    if not samples.model_rules_out(grid, laws, cell, value) { harmless.push(value) }
  }

  harmless
}

test "deduction stops only when no empty cell has just one harmless value" (
  random: [AnyLaw; 2],
  order: OrderUpTo3,
  numbers: [u8; 9],
  is_picked: [Bool; 9],
) {
  laws = random.map(law => law_of(law.text(order)))
  entries = samples.random_grid(order, numbers)
  picks = entries.cells()
    .filter(cell => entries.at(cell) is not none and is_picked[3 * cell.row + cell.column])
  deduction = deduced(entries, laws, held_back: picks)
  for cell in deduction.grid.cells().filter(each => deduction.grid.at(each) is none) {
    harmless = harmless_values(deduction.grid, laws, cell)
    expect deduction.candidates(cell) == harmless and harmless.size != 1
  }
}

test "every way to finish the table has the forced entries" (
  random: [AnyLaw; 2],
  order: OrderUpTo3,
  numbers: [u8; 9],
) {
  laws = random.map(law => law_of(law.text(order)))
  entries = samples.random_grid(order, numbers)
  deduction = deduced(entries, laws)
  for solution in samples.model_solutions(entries, laws) {
    expect deduction.forced.all(cell => solution.at(cell) == deduction.grid.at(cell))
  }
}

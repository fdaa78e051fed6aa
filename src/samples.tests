// Tables and laws for tests, and a slow model of laws that shares no code with the program's.
import ./deduce { Deduction }
import ./grid { Cell, Element, Grid, Order }
import ./law { Law, Role, Statement, Term }
import ./law_parser
import ./sheet { ChosenLaw, Goal, Sheet }

pub const associative = "(xy)z = x(yz)"
pub const commutative = "xy = yx"
pub const left_cancellation = "if xy = xz then y = z"
pub const right_cancellation = "if yx = zx then y = z"

// The model can try every table of up to three elements, and every substitution in one of four.
pub type OrderUpTo3 = Int where 1 <= it <= 3
pub type OrderUpTo4 = Int where 1 <= it <= 4

pub fn law_of(text: Str) -> Law {
  law_parser.parse(text) catch e { panic("{e.message}") }
}

// Reads rows that are separated by spaces, such as "01 1.".
pub fn grid_of(rows: Str) -> Grid {
  Grid.from_rows(rows.words().map(row => copy row)) else panic("that isn't a table")
}

// Makes a table from generated numbers, each of which is an element, or else an empty cell.
pub fn random_grid(order: Order, numbers: [u8]) -> Grid {
  var grid = Grid.new(order)
  for index, cell in grid.cells() {
    if numbers.get(index) is some(number) and number % 5 < order { grid.set(cell, number % 5) }
  }

  grid
}

pub type Shape = x | y | z | element(Element) | times(Shape, Shape)

fn Shape.text(self, order: Order) -> Text {
  match self {
    :x => "x"
    :y => "y"
    :z => "z"
    :element(element) => "{element % order}"
    :times(left, right) => "({left.text(order)}*{right.text(order)})"
  }
}

// Random equations are mostly impossible to obey, so half of the laws are well-known ones, with
// any element in place of 0.
pub type RandomLaw = known(u8, Element) | shaped(Shape, Shape)

pub const known_laws: List<Text> = [
  associative,
  commutative,
  "xx = x",
  "0x = x",
  "x*0 = x",
  "x(xy) = y",
  "(yx)x = y",
  "(xy)x = y",
  "x(yz) = (xy)(xz)",
  "(xy)(yz) = y",
  "xx = yy",
  "(xy)x = x(yx)",
  "(xy)(zw) = (xz)(yw)",
]

// The law may name any element of a table of this order.
pub fn RandomLaw.text(self, order: Order) -> Text {
  match self {
    :known(index, element) => known_laws[index % known_laws.size].replace("0", "{element % order}")
    :shaped(left, right) => "{left.text(order)} = {right.text(order)}"
  }
}

pub data RandomStatement { left: Shape, is_equation: Bool, right: Shape }

fn RandomStatement.text(self, order: Order) -> Text {
  "{@left.text(order)} {if @is_equation { "=" } else { "!=" }} {@right.text(order)}"
}

pub type FewStatements = List<RandomStatement> where it.size <= 2

// A law of any form. Well-known ones are drawn as they are for a RandomLaw.
pub type AnyLaw =
  | plain(RandomLaw)
  | known(u8, Element)
  | shaped(conditions: FewStatements, first: RandomStatement, others: FewStatements)

pub const known_compound_laws: List<Text> = [
  left_cancellation,
  right_cancellation,
  "if xy = x and yx = y then x = y",
  "xy = x or xy = y",
  "xx != x",
  "xy != 0",
  "if x != 0 then xx != x",
  "if xx = x then xy = y",
  "if xy = 0 then x = 0 or y = 0",
  "if xy = yx then x = y",
  "if xx = yy then x = y",
  "if xy = z then yz = x",
  "x(xy) = y or (xy)x != x",
]

pub fn AnyLaw.text(self, order: Order) -> Text {
  match self {
    :plain(law) => law.text(order)
    :known(index, element) =>
      known_compound_laws[index % known_compound_laws.size].replace("0", "{element % order}")
    :shaped(conditions, first, others) => {
      alternatives = first.text(order) + others.map(other => " or {other.text(order)}").join("")
      if conditions.is_empty() { return alternatives }
      "if {conditions.map(condition => condition.text(order)).join(" and ")} then {alternatives}"
    }
  }
}

// A slice has fewer steps when a law is long, so watching this spreads the work over many of them.
pub fn long_law(depth: Int) -> Text {
  var side = "0"
  for _ in 0..depth { side = "({side}*{side})" }
  "{side} = 0"
}

pub fn all_substitutions(count: Int, order: Order) -> List<List<Element>> {
  if count == 0 { return [[]] }
  var all = List<List<Element>>()
  for start in all_substitutions(count - 1, order) {
    for value in 0..order { all.push(start + [value]) }
  }

  all
}

pub fn model_value(term: Term, grid: Grid, values: [Element]) -> Element? {
  match term {
    :variable(index) => values[index]
    :element(element) => element
    :product(left, right) => grid.at(Cell {
      row: try model_value(left, grid, values),
      column: try model_value(right, grid, values),
    })
  }
}

// Whether each of the law's conditions is true, or each of its alternatives.
pub fn model_truths(law: Law, role: Role, grid: Grid, values: [Element]) -> List<Bool?> {
  var truths = List<Bool?>()
  for statement in law.statements {
    if statement.role == role { truths.push(model_truth(statement, grid, values)) }
  }

  truths
}

fn model_truth(statement: Statement, grid: Grid, values: [Element]) -> Bool? {
  left = try model_value(statement.left, grid, values)
  right = try model_value(statement.right, grid, values)
  if statement.relation is :unequal { left != right } else { left == right }
}

pub fn model_failures(law: Law, grid: Grid) -> List<List<Element>> {
  all_substitutions(law.variables.size, grid.order).filter(values => {
    law.statements.all(statement => match statement.role {
      :condition => model_truth(statement, grid, values) == true
      :alternative => model_truth(statement, grid, values) == false
    })
  })
}

// Every way to fill the empty cells that obeys the laws.
pub fn model_solutions(entries: Grid, laws: [Law]) -> List<Grid> {
  if laws.any(law => not model_failures(law, entries).is_empty()) { return [] }
  cell = entries.cells().first_where(each => entries.at(each) is none) else return [entries]
  var solutions = List<Grid>()
  for value in 0..entries.order {
    var filled = entries
    filled.set(cell, value)
    solutions += model_solutions(filled, laws)
  }

  solutions
}

fn model_has_entries(grid: Grid, entries: Grid) -> Bool {
  entries.cells().all(cell => entries.at(cell) is none or entries.at(cell) == grid.at(cell))
}

// The table is full, has the sheet's entries and meets each goal. It may be of another size.
pub fn model_is_example(sheet: Sheet, grid: Grid) -> Bool {
  grid.empty_cells().is_empty()
    and model_has_entries(grid, sheet.entries)
    and sheet.laws_to(:to_obey).all(law => model_failures(law, grid).is_empty())
    and sheet.laws_to(:to_break).all(law => not model_failures(law, grid).is_empty())
}

// A table of this order counts only if it has each element that the entries or laws name.
pub fn model_has_example(sheet: Sheet, order: Order) -> Bool {
  digits =
    sheet.laws.map(chosen => chosen.law.text()).join("").bytes.filter_map(c => c.to_digit(10))
  entries = sheet.entries.resized(order)
  digits.all(digit => digit < order)
    and model_has_entries(entries, sheet.entries)
    and model_solutions(entries, sheet.laws_to(:to_obey)).any(full => model_is_example(sheet, full))
}

// Writing the value in the empty cell would break something that isn't broken already.
pub fn model_rules_out(grid: Grid, laws: [Law], cell: Cell, value: Element) -> Bool {
  var trial = grid
  trial.set(cell, value)
  laws.any(law => model_failures(law, trial) != model_failures(law, grid))
}

// The entries can be made into `shown`, by filling cells whose other values are ruled out.
pub fn model_supports(entries: Grid, laws: [Law], shown: Grid) -> Bool {
  for cell in entries.empty_cells() {
    kept = shown.at(cell) else continue
    others = all_substitutions(1, entries.order).map(one => one[0]).filter(value => value != kept)
    if others.all(value => model_rules_out(entries, laws, cell, value)) {
      var filled = entries
      filled.set(cell, kept)
      return model_supports(filled, laws, shown)
    }
  }

  entries == shown
}

pub fn deduced(entries: Grid, laws: List<Law>, held_back: List<Cell> = []) -> Deduction {
  var deduction = Deduction.new(entries, laws, held_back)
  while not deduction.has_ended() { deduction.step() }
  deduction
}

pub fn sheet_of(entries: Grid, laws: [(Goal, Str)]) -> Sheet {
  var sheet = Sheet.new(entries)
  for index, (goal, text) in laws {
    sheet.put_law(index, ChosenLaw { law: law_of(text), goal }) catch _ {
      panic("{text} doesn't fit")
    }
  }

  sheet
}

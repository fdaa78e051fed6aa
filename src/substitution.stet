// Substitutions give an element to each variable of a law. They're visited one at a time, in
// dictionary order, since a law with many variables has far too many to list.
import ./grid { Element, Grid, Cell, Order }
import ./law { Law, Statement, Term }
import ./meaning { fails_at, has_false_condition, holds_at, is_substitution, truth_of, value_of }

pub type Substitution = List<Element>

// Returns none if the term needs a cell that's empty. It's inlined so that only a product costs a
// call, since most of the editor's time is spent here.
pub inline fn evaluate(term: Term, grid: Grid, values: [Element]) -> Element? {
  claim result == value_of(term, grid, values)

  match term {
    :variable(index) => values[index]
    :element(element) => element
    :product(left, right) => evaluate_product(left, right, grid, values)
  }
}

fn evaluate_product(left: Term, right: Term, grid: Grid, values: [Element]) -> Element? {
  claim result == value_of(:product(left, right), grid, values)

  row = try evaluate(left, grid, values)
  column = try evaluate(right, grid, values)
  grid.at(Cell { row, column })
}

pub inline fn truth(statement: Statement, grid: Grid, values: [Element]) -> Bool? {
  claim result == truth_of(statement, grid, values)

  left = try evaluate(statement.left, grid, values)
  right = try evaluate(statement.right, grid, values)
  (left == right) == (statement.relation is :equal)
}

// What one substitution does to a law. The first two both keep it.
pub type Finding = false_condition | true_alternative | broken | undecided

pub inline fn judge(law: Law, grid: Grid, values: [Element]) -> Finding {
  claim (result is :false_condition) == has_false_condition(law, grid, values)
  claim (result is :false_condition | :true_alternative) == holds_at(law, grid, values)
  claim if is_substitution(values, law.variables.size, grid.order) {
    (result is :broken) == fails_at(law, grid, values)
  }

  var finding = Finding.broken
  for statement in law.statements {
    match (statement.role, truth(statement, grid, values)) {
      (:condition, some(false)) => return :false_condition
      (:alternative, some(true)) => finding = :true_alternative
      (_, none) => if finding is :broken { finding = :undecided }
      (_, some(_)) => {}
    }
  }

  finding
}

pub spec fn comes_before(a: [Element], b: [Element]) -> Bool {
  if a.size == 0 or b.size == 0 { return false }
  a[0] < b[0] or (a[0] == b[0] and comes_before(a[1..], b[1..]))
}

pub fn first(law: Law) -> Substitution {
  claim result.size == law.variables.size and every value in result { value == 0 }

  List.filled(law.variables.size, 0)
}

// Moves on to the next substitution. After the last, it goes back to the first and returns false.
pub fn advance(edit values: [Element], order: Order) -> Bool {
  proved require is_substitution(values, values.size, order)
  claim is_substitution(values, (old values).size, order)
  claim result or every value in values { value == 0 }

  // None is skipped.
  claim every other: List<Element> {
    if is_substitution(other, values.size, order) and (not result or comes_before(other, values)) {
      other == old values or comes_before(other, old values)
    }
  }

  if values.is_empty() { return false }
  if advance(edit values[1..], order) { return true }
  has_next = values[0] + 1 < order
  values[0] = if has_next { values[0] + 1 } else { 0 }
  has_next
}

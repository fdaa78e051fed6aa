// Works out the sides of a law step by step, as one would on paper.
import ./grid { Cell, Element, Grid }
import ./law { Law, Term }

// Each step multiplies out the innermost products of the one before. `cells` are those it read.
pub data Calculation { steps: List<Term>, cells: List<Cell> }

// Goes as far as the table allows.
pub fn calculate(term: Term, grid: Grid, values: [Element]) -> Calculation {
  var steps = List<Term>(), cells = List<Cell>(), step = substituted(term, values)
  while steps.last() != step {
    steps.push(step)
    step = reduced(step, grid, edit cells)
  }

  Calculation { steps, cells }
}

fn substituted(term: Term, values: [Element]) -> Term {
  match term {
    :variable(index) => :element(values[index])
    :element(element) => :element(element)
    :product(left, right) => :product(substituted(left, values), substituted(right, values))
  }
}

fn reduced(term: Term, grid: Grid, edit cells: List<Cell>) -> Term {
  match term {
    :product(:element(row), :element(column)) => {
      value = grid.at(Cell { row, column }) else return term
      cells.push_unique(Cell { row, column })
      :element(value)
    }
    :product(left, right) =>
      :product(reduced(left, grid, edit cells), reduced(right, grid, edit cells))
    else => term
  }
}

pub fn Calculation.outcome(self) -> Term { @steps[@steps.size - 1] }

// Such as "(0·1)·2 = 1·2 = 2".
pub fn Calculation.forward(self) -> Text { @steps.map(step => step.text()).join(" = ") }

// Such as "2 = 1·2 = (0·1)·2".
pub fn Calculation.backward(self) -> Text { @steps.reversed().map(step => step.text()).join(" = ") }

// A line of working, and the cells that it read.
pub data Working { text: Text, cells: List<Cell> }

// Shows that the sides differ, as in "(0·1)·2 = 1·2 = 2 ≠ 0 = 0·2 = 0·(1·2)".
pub fn failure(law: Law, grid: Grid, values: [Element]) -> Working {
  left = calculate(law.left, grid, values)
  right = calculate(law.right, grid, values)
  Working { text: "{left.forward()} ≠ {right.backward()}", cells: left.cells + right.cells }
}

// Shows the value of a cell as a chain of equalities, as in "1·0 = 0·1 = 2". Returns none unless
// one side comes down to that very cell, and the other can be worked out without it.
pub fn derivation(law: Law, grid: Grid, values: [Element], cell: Cell) -> Working? {
  var before = grid
  before.erase(cell)
  left = calculate(law.left, before, values)
  right = calculate(law.right, before, values)
  (unknown, known) = if right.outcome() is :element(_) { (left, right) } else { (right, left) }
  if unknown.outcome() is not :product(:element(_), :element(_)) { return none }
  if known.outcome() is not :element(_) { return none }

  Working { text: "{unknown.backward()} = {known.forward()}", cells: unknown.cells + known.cells }
}

// Such as " with x=0, y=1", or nothing if the law has no variables. `delimiter` goes around each
// one.
pub fn with_values(law: Law, values: [Element], delimiter: Str = "") -> Text {
  if values.is_empty() { return "" }
  " with "
    + List
      .filled_by(values.size, at => "{delimiter}{law.variables[at]}={values[at]}{delimiter}")
      .join(", ")
}

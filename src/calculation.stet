// Works out the sides of a law step by step, as one would on paper.
import ./grid { Cell, Element, Grid }
import ./law { Law, Relation, Statement, Term }
import ./meaning {
  counts_against, extends, fails_at, is_written_with, law_reads, reads, statement_reads, value_of,
  works_out,
}

// Each step multiplies out the innermost products of the one before. `cells` are those it read.
data Calculation { steps: List<Term>, cells: List<Cell> }

// However the table is filled in, `step` equals the term, and reads the same cells but for
// `passed`.
spec fn stands_for(step: Term, passed: [Cell], term: Term, grid: Grid, values: [Element]) -> Bool {
  is_equal_to(step, term, grid, values) and every larger: Grid {
    if extends(larger, grid) {
      every cell: Cell {
        (passed.has(cell) or reads(step, larger, [], cell)) == reads(term, larger, values, cell)
      }
    }
  }
}

spec fn is_equal_to(step: Term, term: Term, grid: Grid, values: [Element]) -> Bool {
  every larger: Grid {
    if extends(larger, grid) { value_of(step, larger, []) == value_of(term, larger, values) }
  }
}

// Goes as far as the table allows.
fn calculate(term: Term, grid: Grid, values: [Element]) -> Calculation {
  claim result.steps.size > 0 and is_written_with(result.steps[0], term, values)
  claim every step in result.steps { is_equal_to(step, term, grid, values) }
  claim if value_of(term, grid, values) is some(value) { result.outcome() == :element(value) }
  claim stands_for(result.outcome(), result.cells, term, grid, values)
  claim every cell in result.cells { grid.at(cell) is not none }

  var steps = List<Term>(), cells = List<Cell>(), step = substituted(term, values)
  while steps.last() != step {
    invariant is_written_with(steps.first() else step, term, values)
    invariant stands_for(step, cells, term, grid, values)

    steps.push(step)
    step = reduced(step, grid, edit cells)
  }

  Calculation { steps, cells }
}

fn substituted(term: Term, values: [Element]) -> Term {
  claim is_written_with(result, term, values)
  claim every grid: Grid {
    value_of(result, grid, []) == value_of(term, grid, values) and every cell: Cell {
      reads(result, grid, [], cell) == reads(term, grid, values, cell)
    }
  }

  match term {
    :variable(index) => :element(values[index])
    :element(element) => :element(element)
    :product(left, right) => :product(substituted(left, values), substituted(right, values))
  }
}

fn reduced(term: Term, grid: Grid, edit cells: List<Cell>) -> Term {
  claim is_equal_to(result, term, grid, [])
  claim if result == term { term is :element(_) or value_of(term, grid, []) is none }
  claim every cell in cells { (old cells).has(cell) or grid.at(cell) is not none }
  claim every larger: Grid {
    if extends(larger, grid) {
      every cell: Cell {
        (cells.has(cell) or reads(result, larger, [], cell))
          == ((old cells).has(cell) or reads(term, larger, [], cell))
      }
    }
  }

  match term {
    :product(:element(row), :element(column)) => {
      value = grid.at(Cell { row, column }) else return term
      cells.push_unique(Cell { row, column })
      :element(value)
    }
    :product(left, right) =>
      :product(reduced(left, grid, edit cells), reduced(right, grid, edit cells))
    else => term
  }
}

fn Calculation.outcome(self) -> Term { @steps[@steps.size - 1] }

// A line of working, as two runs of equal terms, and the cells that it read.
pub data Working { left: List<Term>, relation: Relation, right: List<Term>, cells: List<Cell> }

pub fn Working.text(self) -> Text {
  // Where the runs meet at the same element, it's written once, unless that's all there is.
  if @left.last() == @right.first() and @left.size + @right.size > 2 {
    return equated(@left + @right[1..])
  }

  "{equated(@left)} {@relation.sign} {equated(@right)}"
}

fn equated(steps: [Term]) -> Text { steps.map(step => step.text()).join(" = ") }

// A line of working for each of a law's statements, and the cells that those read.
pub data Failure { workings: List<Working>, cells: List<Cell> }

pub fn failure(law: Law, grid: Grid, values: [Element]) -> Failure {
  // Nothing can show a failure that isn't one.
  proved require fails_at(law, grid, values)
  claim result.workings.size == law.statements.size
  claim every at, statement in law.statements {
    shows_against(result.workings[at], statement, grid, values)
  }

  claim every cell: Cell { result.cells.has(cell) == law_reads(law, grid, values, cell) }

  var workings = List<Working>(), cells = List<Cell>()
  for statement in law.statements {
    working = comparison(statement, grid, values)
    cells += working.cells
    workings.push(working)
  }

  Failure { workings, cells }
}

// The line takes each side down to an element, and has the right sign between those. That's the
// statement's own sign for a condition, which is true, and the other sign for an alternative.
pub spec fn shows_against(
  working: Working,
  statement: Statement,
  grid: Grid,
  values: [Element],
) -> Bool {
  works_out(working.left, statement.left, grid, values)
    and works_out(working.right.reversed(), statement.right, grid, values)
    and (working.relation is :equal) == (working.left.last() == working.right.first())
    and (working.relation == statement.relation) == (statement.role is :condition)
}

// Shows whether the sides are equal, as in "(0·1)·2 = 1·2 = 2 ≠ 0 = 0·2 = 0·(1·2)".
fn comparison(statement: Statement, grid: Grid, values: [Element]) -> Working {
  proved require counts_against(statement, grid, values)
  claim shows_against(result, statement, grid, values)
  claim every cell: Cell {
    result.cells.has(cell) == statement_reads(statement, grid, values, cell)
  }

  left = calculate(statement.left, grid, values)
  right = calculate(statement.right, grid, values)
  Working {
    left: left.steps,
    relation: if left.outcome() == right.outcome() { :equal } else { :unequal },
    right: right.steps.reversed(),
    cells: left.cells + right.cells,
  }
}

// Shows the value of a cell as a chain of equalities, as in "1·0 = 0·1 = 2". Returns none unless
// the law is a plain equation, one side of which comes down to that very cell, and the other to its
// value without reading it.
pub fn derivation(law: Law, grid: Grid, values: [Element], cell: Cell) -> Working? {
  claim if result is some(working) { derives(working, law, grid, values, cell) }

  equation = try law.equation()
  value = try grid.at(cell)
  var before = grid
  before.erase(cell)
  left = calculate(equation.left, before, values)
  right = calculate(equation.right, before, values)
  (unknown, known) = if right.outcome() is :element(_) { (left, right) } else { (right, left) }
  if unknown.outcome() != :product(:element(cell.row), :element(cell.column)) { return none }
  if known.outcome() != :element(value) { return none }

  Working {
    left: unknown.steps.reversed(),
    relation: :equal,
    right: known.steps,
    cells: unknown.cells + known.cells,
  }
}

// The line goes from the cell to its value. Its two runs are equal by the law, and the steps of
// each are equal whatever the cell holds, so the argument isn't circular.
pub spec fn derives(working: Working, law: Law, grid: Grid, values: [Element], cell: Cell) -> Bool {
  grid.at(cell) is some(value)
    and law.statements is [equation]
    and equation.role is :alternative
    and equation.relation is :equal
    and working.relation is :equal
    and working.left.first() == :product(:element(cell.row), :element(cell.column))
    and working.right.last() == :element(value)
    and working.left.last() is some(a)
    and working.right.first() is some(b)
    and ((is_written_with(a, equation.left, values) and is_written_with(b, equation.right, values))
      or (is_written_with(a, equation.right, values) and is_written_with(b, equation.left, values)))
    and every other in 0..grid.order {
      tried = grid.with_entry(cell, other)
      (every step in working.left { value_of(step, tried, []) == other })
        and (every step in working.right { value_of(step, tried, []) == value })
        and every used: Cell {
          working.cells.has(used) == (used != cell and law_reads(law, tried, values, used))
        }
    }
}

// Such as " with x=0, y=1", or nothing if the law has no variables. `delimiter` goes around each
// one.
pub fn with_values(law: Law, values: [Element], delimiter: Str = "") -> Text {
  if values.is_empty() { return "" }
  " with "
    + List
      .filled_by(values.size, at => "{delimiter}{law.variables[at]}={values[at]}{delimiter}")
      .join(", ")
}

// What stays true as more cells are filled in. Only proofs use this module.
import ../grid { Cell, Element, Grid }
import ../law { Law, Term }
import ../meaning {
  counts_against, extends, fails_at, holds_at, law_reads, obeys, reads, statement_reads, truth_of,
  value_of,
}

// Filling in more cells never mends a failure.
pub proof fn failure_lasts(law: Law, values: List<Element>, grid: Grid, larger: Grid) {
  require extends(larger, grid) and fails_at(law, grid, values)
  claim not obeys(larger, law)

  verdict_lasts(law, values, grid, larger)
}

// Nor does it break a law that holds.
pub proof fn obedience_lasts(law: Law, grid: Grid, larger: Grid) {
  require extends(larger, grid) and obeys(grid, law)
  claim not meaning.breaks(larger, law)

  prove every values: List<Element> { not fails_at(law, larger, values) } by {
    verdict_lasts(law, values, grid, larger)
  }
}

// If the other statements count against a law that goes on to hold, this one has to keep it.
pub proof fn last_statement_keeps(law: Law, at: Size, values: [Element], grid: Grid, larger: Grid) {
  require extends(larger, grid) and holds_at(law, larger, values) and at < law.statements.size
  require every other, statement in law.statements {
    other == at or counts_against(statement, grid, values)
  }

  claim truth_of(law.statements[at], larger, values) == (law.statements[at].role is :alternative)

  prove every other, statement in law.statements {
    other == at or counts_against(statement, larger, values)
  } by {
    value_lasts(statement.left, values, grid, larger)   // The left side keeps its value,
    value_lasts(statement.right, values, grid, larger)  // and so does the right.
  }
}

pub proof fn verdict_lasts(law: Law, values: [Element], grid: Grid, larger: Grid) {
  require extends(larger, grid)
  claim if fails_at(law, grid, values) { fails_at(law, larger, values) }
  claim if holds_at(law, grid, values) { holds_at(law, larger, values) }

  prove every statement in law.statements {
    if truth_of(statement, grid, values) is some(is_true) {
      truth_of(statement, larger, values) == is_true
    }
  } by {
    value_lasts(statement.left, values, grid, larger)   // The left side keeps its value,
    value_lasts(statement.right, values, grid, larger)  // and so does the right.
  }
}

pub proof fn value_lasts(term: Term, values: [Element], grid: Grid, larger: Grid) {
  require extends(larger, grid)
  claim if value_of(term, grid, values) is some(value) { value_of(term, larger, values) == value }

  if term is :product(left, right) {
    value_lasts(left, values, grid, larger)
    value_lasts(right, values, grid, larger)
    if value_of(left, grid, values) is some(row) and value_of(right, grid, values) is some(column) {
      cell = Cell { row, column }
      prove grid.at(cell) is none or larger.at(cell) == grid.at(cell)
    }
  }
}

// A term goes on reading what it read. Once it has a value, it reads no more, and no empty cell.
pub proof fn reading_lasts(term: Term, values: [Element], grid: Grid, larger: Grid, cell: Cell) {
  require extends(larger, grid)
  claim if reads(term, grid, values, cell) { reads(term, larger, values, cell) }
  claim if value_of(term, grid, values) is not none and reads(term, larger, values, cell) {
    reads(term, grid, values, cell) and grid.at(cell) is not none
  }

  if term is :product(left, right) {
    value_lasts(left, values, grid, larger)   // The outermost cell keeps its row,
    value_lasts(right, values, grid, larger)  // and its column.
    reading_lasts(left, values, grid, larger, cell)
    reading_lasts(right, values, grid, larger, cell)
  }
}

// The same goes for a law, once it has failed.
pub proof fn law_reading_lasts(law: Law, values: [Element], grid: Grid, larger: Grid, cell: Cell) {
  require extends(larger, grid)
  claim if law_reads(law, grid, values, cell) { law_reads(law, larger, values, cell) }
  claim if fails_at(law, grid, values) and law_reads(law, larger, values, cell) {
    law_reads(law, grid, values, cell) and grid.at(cell) is not none
  }

  prove every statement in law.statements {
    (if statement_reads(statement, grid, values, cell) {
      statement_reads(statement, larger, values, cell)
    })
      and if fails_at(law, grid, values) and statement_reads(statement, larger, values, cell) {
        statement_reads(statement, grid, values, cell) and grid.at(cell) is not none
      }
  } by {
    reading_lasts(statement.left, values, grid, larger, cell)
    reading_lasts(statement.right, values, grid, larger, cell)
  }
}

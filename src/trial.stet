// The one rule of deduction: a cell can't hold a value that would break a law.
import ./grid { Cell, Element, Grid, max_order }
import ./law { Law, Statement, Term }
import ./meaning {
  counts_against, extends, fails_at, holds_at, is_substitution, law_reads, obeys, reads,
  statement_reads, truth_of, value_of,
}
import ./substitution { evaluate, judge, truth }

// A term's value, or the first empty cell that it needs, which may be its outermost product.
pub type Progress = known(Element) | needs(Cell, is_outermost: Bool)

// What the progress says about the term, however the table is filled in.
pub spec fn foretells(side: Progress, term: Term, grid: Grid, values: [Element]) -> Bool {
  every larger: Grid {
    if extends(larger, grid) {
      match side {
        :known(value) => value_of(term, larger, values) == value
        :needs(cell, true) => value_of(term, larger, values) == larger.at(cell)
        :needs(cell, false) => value_of(term, larger, values) is none or larger.at(cell) is not none
      }
    }
  }
}

spec fn is_progress(side: Progress, term: Term, grid: Grid, values: [Element]) -> Bool {
  foretells(side, term, grid, values) and match side {
    :known(value) => value_of(term, grid, values) == value
    :needs(cell, _) => grid.at(cell) is none and reads(term, grid, values, cell)
  }
}

// Like `evaluate`, this is inlined so that only a product costs a call.
pub inline fn progress(term: Term, grid: Grid, values: [Element]) -> Progress {
  claim is_progress(result, term, grid, values)

  match term {
    :variable(index) => :known(values[index])
    :element(element) => :known(element)
    :product(left, right) => product_progress(left, right, grid, values)
  }
}

fn product_progress(left: Term, right: Term, grid: Grid, values: [Element]) -> Progress {
  claim is_progress(result, :product(left, right), grid, values)

  row = match progress(left, grid, values) {
    :known(value) => value
    :needs(cell, _) => return :needs(cell, false)
  }

  column = match progress(right, grid, values) {
    :known(value) => value
    :needs(cell, _) => return :needs(cell, false)
  }

  cell = Cell { row, column }
  if grid.at(cell) is some(value) { :known(value) } else { :needs(cell, true) }
}

// The only empty cell that might decide a statement by itself.
pub fn deciding_cell(left: Progress, right: Progress) -> Cell? {
  match (left, right) {
    (:known(_), :known(_)) => none
    (:needs(cell, _), :known(_)) | (:known(_), :needs(cell, _)) => cell
    (:needs(cell, _), :needs(other, _)) => if cell == other { cell } else { none }
  }
}

// An empty cell that might break a law by itself. It's direct if the law is a plain equation, which
// equates that cell with something known.
pub data Opening { cell: Cell, is_direct: Bool }

// Every statement that's still open has to hang on that one cell, and no other may keep the law.
pub inline fn opening(law: Law, grid: Grid, values: [Element]) -> Opening? {
  claim if result is some(found) {
    grid.at(found.cell) is none and law_reads(law, grid, values, found.cell)
  }

  var found: Opening? = none
  for statement in law.statements {
    left = progress(statement.left, grid, values)
    right = progress(statement.right, grid, values)
    if (left, right) is (:known(a), :known(b)) {
      if (a != b) == statement.keeps_by_differing() { return none }
      continue
    }

    cell = try deciding_cell(left, right)
    if found is some(earlier) and earlier.cell != cell { return none }
    equates = (left, right) is (:needs(_, true), :known(_)) | (:known(_), :needs(_, true))
    found = Opening { cell, is_direct: equates and law.is_plain() }
  }

  found
}

// Only the statement at this position can still keep the law.
pub fn hangs_on(law: Law, at: Size, grid: Grid, values: [Element]) -> Bool {
  claim result == every other, statement in law.statements {
    other == at or counts_against(statement, grid, values)
  }

  if law.statements.size == 1 and at == 0 { return true }  // This is only to save time.
  for other, statement in law.statements {
    if other != at and truth(statement, grid, values) != (statement.role is :condition) {
      return false
    }
  }

  true
}

// No table that extends the grid and obeys the law has one of the marked values in the cell.
pub spec fn are_impossible(marked: [Bool; max_order], law: Law, grid: Grid, cell: Cell) -> Bool {
  every full: Grid {
    if extends(full, grid) and obeys(full, law) and full.at(cell) is some(value) {
      not marked[value]
    }
  }
}

// Says, for each element, whether writing it in the cell would break the law at these values.
pub fn breaking_values(law: Law, values: [Element], grid: Grid, cell: Cell) -> [Bool; max_order] {
  claim if is_substitution(values, law.variables.size, grid.order) {
    are_impossible(result, law, grid, cell) and every value in 0..max_order {
      result[value] == (value < grid.order and fails_at(law, grid.with_entry(cell, value), values))
    }
  }

  claim grid.has(cell)

  spec is_valid = is_substitution(values, law.variables.size, grid.order)
  var breaks = [false; max_order], trial = grid
  for value in 0..grid.order {
    // The claim holds of the values that have been marked so far.
    invariant if is_valid { are_impossible(breaks, law, grid, cell) }

    trial.set(cell, value)
    proof {
      verdict_lasts(law, values, trial, grid.with_entry(cell, value))
      verdict_lasts(law, values, grid.with_entry(cell, value), trial)
    }

    breaks[value] = judge(law, trial, values) is :broken
    prove every full: Grid {
      if is_valid and breaks[value] and extends(full, grid) and full.at(cell) == value {
        not obeys(full, law)
      }
    } by {
      failure_lasts(law, values, trial, full)
    }
  }

  breaks
}

// Says, for each element, whether writing it in the cell would make the term equal `other` when it
// has to differ, or differ when it has to be equal.
pub fn spoiling_values(
  term: Term,
  other: Element,
  must_differ: Bool,
  values: [Element],
  grid: Grid,
  cell: Cell,
) -> [Bool; max_order] {
  claim every full: Grid {
    if extends(full, grid) and full.at(cell) is some(value) and result[value] {
      value_of(term, full, values) is some(outcome) and (outcome == other) == must_differ
    }
  }

  var spoils = [false; max_order], trial = grid
  for value in 0..grid.order {
    invariant every full: Grid {
      if extends(full, grid) and full.at(cell) is some(done) and spoils[done] {
        value_of(term, full, values) is some(outcome) and (outcome == other) == must_differ
      }
    }

    trial.set(cell, value)
    reached = evaluate(term, trial, values) else continue
    spoils[value] = (reached == other) == must_differ
    prove every full: Grid {
      if extends(full, grid) and full.at(cell) == value { value_of(term, full, values) == reached }
    } by {
      value_lasts(term, values, trial, full)
    }
  }

  spoils
}

// Filling in more cells never mends a failure.
pub proof fn failure_lasts(law: Law, values: List<Element>, grid: Grid, larger: Grid) {
  require extends(larger, grid) and fails_at(law, grid, values)
  claim not obeys(larger, law)

  verdict_lasts(law, values, grid, larger)
}

// Nor does it break a law that holds.
pub proof fn obedience_lasts(law: Law, grid: Grid, larger: Grid) {
  require extends(larger, grid) and obeys(grid, law)
  claim not meaning.breaks(larger, law)

  prove every values: List<Element> { not fails_at(law, larger, values) } by {
    verdict_lasts(law, values, grid, larger)
  }
}

// If the other statements count against a law that goes on to hold, this one has to keep it.
pub proof fn last_statement_keeps(law: Law, at: Size, values: [Element], grid: Grid, larger: Grid) {
  require extends(larger, grid) and holds_at(law, larger, values) and at < law.statements.size
  require every other, statement in law.statements {
    other == at or counts_against(statement, grid, values)
  }

  claim truth_of(law.statements[at], larger, values) == (law.statements[at].role is :alternative)

  prove every other, statement in law.statements {
    other == at or counts_against(statement, larger, values)
  } by {
    value_lasts(statement.left, values, grid, larger)   // The left side keeps its value,
    value_lasts(statement.right, values, grid, larger)  // and so does the right.
  }
}

pub proof fn verdict_lasts(law: Law, values: [Element], grid: Grid, larger: Grid) {
  require extends(larger, grid)
  claim if fails_at(law, grid, values) { fails_at(law, larger, values) }
  claim if holds_at(law, grid, values) { holds_at(law, larger, values) }

  prove every statement in law.statements {
    if truth_of(statement, grid, values) is some(is_true) {
      truth_of(statement, larger, values) == is_true
    }
  } by {
    value_lasts(statement.left, values, grid, larger)   // The left side keeps its value,
    value_lasts(statement.right, values, grid, larger)  // and so does the right.
  }
}

pub proof fn value_lasts(term: Term, values: [Element], grid: Grid, larger: Grid) {
  require extends(larger, grid)
  claim if value_of(term, grid, values) is some(value) { value_of(term, larger, values) == value }

  if term is :product(left, right) {
    value_lasts(left, values, grid, larger)
    value_lasts(right, values, grid, larger)
    if value_of(left, grid, values) is some(row) and value_of(right, grid, values) is some(column) {
      cell = Cell { row, column }
      prove grid.at(cell) is none or larger.at(cell) == grid.at(cell)
    }
  }
}

// A term goes on reading what it read. Once it has a value, it reads no more, and no empty cell.
pub proof fn reading_lasts(term: Term, values: [Element], grid: Grid, larger: Grid, cell: Cell) {
  require extends(larger, grid)
  claim if reads(term, grid, values, cell) { reads(term, larger, values, cell) }
  claim if value_of(term, grid, values) is not none and reads(term, larger, values, cell) {
    reads(term, grid, values, cell) and grid.at(cell) is not none
  }

  if term is :product(left, right) {
    value_lasts(left, values, grid, larger)   // The outermost cell keeps its row,
    value_lasts(right, values, grid, larger)  // and its column.
    reading_lasts(left, values, grid, larger, cell)
    reading_lasts(right, values, grid, larger, cell)
  }
}

// The same goes for a law, once it has failed.
pub proof fn law_reading_lasts(law: Law, values: [Element], grid: Grid, larger: Grid, cell: Cell) {
  require extends(larger, grid)
  claim if law_reads(law, grid, values, cell) { law_reads(law, larger, values, cell) }
  claim if fails_at(law, grid, values) and law_reads(law, larger, values, cell) {
    law_reads(law, grid, values, cell) and grid.at(cell) is not none
  }

  prove every statement in law.statements {
    (if statement_reads(statement, grid, values, cell) {
      statement_reads(statement, larger, values, cell)
    })
      and if fails_at(law, grid, values) and statement_reads(statement, larger, values, cell) {
        statement_reads(statement, grid, values, cell) and grid.at(cell) is not none
      }
  } by {
    reading_lasts(statement.left, values, grid, larger, cell)
    reading_lasts(statement.right, values, grid, larger, cell)
  }
}

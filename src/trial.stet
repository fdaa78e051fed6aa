// Finds the empty cell that a law is waiting for, and tries each value there. This is the one rule
// of deduction: a cell can't hold a value that would break a law.
import ./grid { Cell, Element, Grid, max_order }
import ./law { Law, Statement, Term }
import ./meaning {
  counts_against, extends, fails_at, is_substitution, law_reads, obeys, reads, value_of,
}
import ./proofs/filling
import ./substitution { evaluate, judge, truth }

// A term's value, or the first empty cell that it needs, which may be its outermost product.
pub type Progress = known(Element) | needs(Cell, is_outermost: Bool)

// What the progress says about the term, however the table is filled in.
pub spec fn foretells(side: Progress, term: Term, grid: Grid, values: [Element]) -> Bool {
  every larger: Grid {
    if extends(larger, grid) {
      match side {
        :known(value) => value_of(term, larger, values) == value
        :needs(cell, true) => value_of(term, larger, values) == larger.at(cell)
        :needs(cell, false) => value_of(term, larger, values) is none or larger.at(cell) is not none
      }
    }
  }
}

spec fn is_progress(side: Progress, term: Term, grid: Grid, values: [Element]) -> Bool {
  foretells(side, term, grid, values) and match side {
    :known(value) => value_of(term, grid, values) == value
    :needs(cell, _) => grid.at(cell) is none and reads(term, grid, values, cell)
  }
}

// Like `evaluate`, this is inlined so that only a product costs a call.
pub inline fn progress(term: Term, grid: Grid, values: [Element]) -> Progress {
  claim is_progress(result, term, grid, values)

  match term {
    :variable(index) => :known(values[index])
    :element(element) => :known(element)
    :product(left, right) => product_progress(left, right, grid, values)
  }
}

fn product_progress(left: Term, right: Term, grid: Grid, values: [Element]) -> Progress {
  claim is_progress(result, :product(left, right), grid, values)

  row = match progress(left, grid, values) {
    :known(value) => value
    :needs(cell, _) => return :needs(cell, false)
  }

  column = match progress(right, grid, values) {
    :known(value) => value
    :needs(cell, _) => return :needs(cell, false)
  }

  cell = Cell { row, column }
  if grid.at(cell) is some(value) { :known(value) } else { :needs(cell, true) }
}

// The only empty cell that might decide a statement by itself.
pub fn deciding_cell(left: Progress, right: Progress) -> Cell? {
  match (left, right) {
    (:known(_), :known(_)) => none
    (:needs(cell, _), :known(_)) | (:known(_), :needs(cell, _)) => cell
    (:needs(cell, _), :needs(other, _)) => if cell == other { cell } else { none }
  }
}

// An empty cell that might break a law by itself. It's direct if the law is a plain equation, which
// equates that cell with something known.
pub data Opening { cell: Cell, is_direct: Bool }

// Every statement that's still open has to hang on that one cell, and no other may keep the law.
pub inline fn opening(law: Law, grid: Grid, values: [Element]) -> Opening? {
  claim if result is some(found) {
    grid.at(found.cell) is none and law_reads(law, grid, values, found.cell)
  }

  var found: Opening? = none
  for statement in law.statements {
    left = progress(statement.left, grid, values)
    right = progress(statement.right, grid, values)
    if (left, right) is (:known(a), :known(b)) {
      if (a != b) == statement.keeps_by_differing() { return none }
      continue
    }

    cell = try deciding_cell(left, right)
    if found is some(earlier) and earlier.cell != cell { return none }
    equates = (left, right) is (:needs(_, true), :known(_)) | (:known(_), :needs(_, true))
    found = Opening { cell, is_direct: equates and law.is_plain() }
  }

  found
}

// Only the statement at this position can still keep the law.
pub fn hangs_on(law: Law, at: Size, grid: Grid, values: [Element]) -> Bool {
  claim result == every other, statement in law.statements {
    other == at or counts_against(statement, grid, values)
  }

  if law.statements.size == 1 and at == 0 { return true }  // This is only to save time.
  for other, statement in law.statements {
    if other != at and truth(statement, grid, values) != (statement.role is :condition) {
      return false
    }
  }

  true
}

// No table that extends the grid and obeys the law has one of the marked values in the cell.
pub spec fn are_impossible(marked: [Bool; max_order], law: Law, grid: Grid, cell: Cell) -> Bool {
  every full: Grid {
    if extends(full, grid) and obeys(full, law) and full.at(cell) is some(value) {
      not marked[value]
    }
  }
}

// Says, for each element, whether writing it in the cell would break the law at these values.
pub fn breaking_values(law: Law, values: [Element], grid: Grid, cell: Cell) -> [Bool; max_order] {
  claim if is_substitution(values, law.variables.size, grid.order) {
    are_impossible(result, law, grid, cell) and every value in 0..max_order {
      result[value] == (value < grid.order and fails_at(law, grid.with_entry(cell, value), values))
    }
  }

  claim grid.has(cell)

  spec is_valid = is_substitution(values, law.variables.size, grid.order)
  var breaks = [false; max_order], trial = grid
  for value in 0..grid.order {
    // The claim holds of the values that have been marked so far.
    invariant if is_valid { are_impossible(breaks, law, grid, cell) }

    trial.set(cell, value)
    proof {
      filling.verdict_lasts(law, values, trial, grid.with_entry(cell, value))
      filling.verdict_lasts(law, values, grid.with_entry(cell, value), trial)
    }

    breaks[value] = judge(law, trial, values) is :broken
    prove every full: Grid {
      if is_valid and breaks[value] and extends(full, grid) and full.at(cell) == value {
        not obeys(full, law)
      }
    } by {
      filling.failure_lasts(law, values, trial, full)
    }
  }

  breaks
}

// Says, for each element, whether writing it in the cell would make the term equal `other` when it
// has to differ, or differ when it has to be equal.
pub fn spoiling_values(
  term: Term,
  other: Element,
  must_differ: Bool,
  values: [Element],
  grid: Grid,
  cell: Cell,
) -> [Bool; max_order] {
  claim every full: Grid {
    if extends(full, grid) and full.at(cell) is some(value) and result[value] {
      value_of(term, full, values) is some(outcome) and (outcome == other) == must_differ
    }
  }

  var spoils = [false; max_order], trial = grid
  for value in 0..grid.order {
    invariant every full: Grid {
      if extends(full, grid) and full.at(cell) is some(done) and spoils[done] {
        value_of(term, full, values) is some(outcome) and (outcome == other) == must_differ
      }
    }

    trial.set(cell, value)
    reached = evaluate(term, trial, values) else continue
    spoils[value] = (reached == other) == must_differ
    prove every full: Grid {
      if extends(full, grid) and full.at(cell) == value { value_of(term, full, values) == reached }
    } by {
      filling.value_lasts(term, values, trial, full)
    }
  }

  spoils
}

// What it means for a table to obey or break a law. Only claims use these definitions, so they're
// the part to read if you want to know what's proved.
import ./grid { Cell, Element, Grid }
import ./law { Law, Statement, Term }
import ./sheet { Sheet }

// The element that a term comes to, or none if that takes a cell that's empty.
pub spec fn value_of(term: Term, grid: Grid, values: [Element]) -> Element? {
  match term {
    :variable(index) => values.get(index)
    :element(element) => element
    :product(left, right) => {
      row = value_of(left, grid, values) else return none
      column = value_of(right, grid, values) else return none
      grid.at(Cell { row, column })
    }
  }
}

// Gives each of `count` variables one of the first `order` elements.
pub spec fn is_substitution(values: [Element], count: Int, order: Int) -> Bool {
  values.size == count and every value in values { value < order }
}

// A statement is neither true nor false while one of its sides takes a cell that's empty.
pub spec fn truth_of(statement: Statement, grid: Grid, values: [Element]) -> Bool? {
  left = value_of(statement.left, grid, values) else return none
  right = value_of(statement.right, grid, values) else return none
  match statement.relation {
    :equal => left == right
    :unequal => left != right
  }
}

pub spec fn has_false_condition(law: Law, grid: Grid, values: [Element]) -> Bool {
  any statement in law.statements {
    statement.role is :condition and truth_of(statement, grid, values) == false
  }
}

pub spec fn holds_at(law: Law, grid: Grid, values: [Element]) -> Bool {
  has_false_condition(law, grid, values) or any statement in law.statements {
    statement.role is :alternative and truth_of(statement, grid, values) == true
  }
}

// It's a condition that's true, or an alternative that's false.
pub spec fn counts_against(statement: Statement, grid: Grid, values: [Element]) -> Bool {
  truth_of(statement, grid, values) == (statement.role is :condition)
}

pub spec fn fails_at(law: Law, grid: Grid, values: [Element]) -> Bool {
  is_substitution(values, law.variables.size, grid.order)
    and every statement in law.statements { counts_against(statement, grid, values) }
}

pub spec fn never_applies(law: Law, grid: Grid) -> Bool {
  every values: List<Element> {
    if is_substitution(values, law.variables.size, grid.order) {
      has_false_condition(law, grid, values)
    }
  }
}

pub spec fn obeys(grid: Grid, law: Law) -> Bool {
  every values: List<Element> {
    if is_substitution(values, law.variables.size, grid.order) { holds_at(law, grid, values) }
  }
}

pub spec fn breaks(grid: Grid, law: Law) -> Bool {
  any values: List<Element> { fails_at(law, grid, values) }
}

// `larger` has every entry that `grid` has.
pub spec fn extends(larger: Grid, grid: Grid) -> Bool {
  larger.order == grid.order and every cell: Cell {
    if grid.at(cell) is some(value) { larger.at(cell) == value }
  }
}

pub spec fn is_full(grid: Grid) -> Bool {
  every cell: Cell {
    if grid.has(cell) { grid.at(cell) is some(value) and value < grid.order }
  }
}

// `full` is one way to finish the table so that it obeys the laws.
pub spec fn is_solution(full: Grid, entries: Grid, laws: [Law]) -> Bool {
  is_full(full) and extends(full, entries) and every law in laws { obeys(full, law) }
}

// `full` is the example that the sheet asks for.
pub spec fn is_example(full: Grid, sheet: Sheet) -> Bool {
  is_full(full) and extends(full, sheet.entries) and every chosen in sheet.laws {
    match chosen.goal {
      :to_obey => obeys(full, chosen.law)
      :to_break => breaks(full, chosen.law)
      :to_watch => true
    }
  }
}

pub spec fn has_no_example(sheet: Sheet) -> Bool {
  every full: Grid { not is_example(full, sheet) }
}

// The same, whatever size the sheet's table has. `full` needs each element that a law names.
pub spec fn is_example_of_any_size(full: Grid, sheet: Sheet) -> Bool {
  is_full(full) and has_entries(full, sheet.entries) and every chosen in sheet.laws {
    chosen.law.fits(full.order) and match chosen.goal {
      :to_obey => obeys(full, chosen.law)
      :to_break => breaks(full, chosen.law)
      :to_watch => true
    }
  }
}

pub spec fn has_entries(full: Grid, entries: Grid) -> Bool {
  every cell: Cell {
    if entries.at(cell) is some(value) { full.at(cell) == value }
  }
}

// An example of `sheet` is one of `easier` too.
pub spec fn asks_no_more(easier: Sheet, sheet: Sheet) -> Bool {
  every full: Grid {
    if is_example(full, sheet) { is_example(full, easier) }
  }
}

// Working out the term looks up this cell.
pub spec fn reads(term: Term, grid: Grid, values: [Element], cell: Cell) -> Bool {
  :product(left, right) = term else return false
  reads(left, grid, values, cell)
    or reads(right, grid, values, cell)
    or (value_of(left, grid, values) == cell.row and value_of(right, grid, values) == cell.column)
}

pub spec fn statement_reads(
  statement: Statement,
  grid: Grid,
  values: [Element],
  cell: Cell,
) -> Bool {
  reads(statement.left, grid, values, cell) or reads(statement.right, grid, values, cell)
}

pub spec fn law_reads(law: Law, grid: Grid, values: [Element], cell: Cell) -> Bool {
  any statement in law.statements { statement_reads(statement, grid, values, cell) }
}

// `written` is the term with elements in place of its variables.
pub spec fn is_written_with(written: Term, term: Term, values: [Element]) -> Bool {
  match term {
    :variable(index) => written is :element(element) and values.get(index) == element
    :element(_) => written == term
    :product(left, right) => written is :product(written_left, written_right)
      and is_written_with(written_left, left, values)
      and is_written_with(written_right, right, values)
  }
}

// The steps go from the term, with these values, down to one element. All of them are equal in the
// table, so it's true to write = between them.
pub spec fn works_out(steps: [Term], term: Term, grid: Grid, values: [Element]) -> Bool {
  steps.size > 0
    and is_written_with(steps[0], term, values)
    and steps[steps.size - 1] is :element(value)
    and value_of(term, grid, values) == value
    and every step in steps { value_of(step, grid, []) == value }
}

// The definitions from here on don't mention solutions, so they say just as much when there are
// none. `forced` lists the cells that were filled in for her, in order.

// An argument about `subject` may use her entries, and what was forced before `subject` was.
pub spec fn may_use(subject: Cell, used: Cell, entries: Grid, forced: [Cell]) -> Bool {
  entries.at(used) is not none
    or (forced.find(used) is some(position) and position < (forced.find(subject) else forced.size))
}

// The law fails at these values in `trial`. That reads `subject`, so it's no failure that was there
// anyway, and otherwise only what may be used.
pub spec fn is_objection(
  law: Law,
  values: [Element],
  trial: Grid,
  subject: Cell,
  entries: Grid,
  forced: [Cell],
) -> Bool {
  fails_at(law, trial, values) and law_reads(law, trial, values, subject) and every used: Cell {
    if law_reads(law, trial, values, used) {
      used == subject or may_use(subject, used, entries, forced)
    }
  }
}

// Each element that the cell doesn't hold has an objection, from one of the laws.
pub spec fn has_no_other_value(
  cell: Cell,
  grid: Grid,
  entries: Grid,
  forced: [Cell],
  laws: [Law],
) -> Bool {
  every value in 0..grid.order {
    grid.at(cell) == value or any law in laws {
      any values: List<Element> {
        is_objection(law, values, grid.with_entry(cell, value), cell, entries, forced)
      }
    }
  }
}

// All that's been added to the entries follows from them and the laws, a cell at a time.
pub spec fn is_supported(grid: Grid, entries: Grid, forced: [Cell], laws: [Law]) -> Bool {
  extends(grid, entries) and every cell: Cell {
    grid.at(cell) == entries.at(cell)
      or (forced.has(cell) and has_no_other_value(cell, grid, entries, forced, laws))
  }
}

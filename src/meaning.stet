// What it means for a table to obey or break a law. Only claims use these definitions, so they're
// the part to read if you want to know what's proved.
import ./grid { Cell, Element, Grid }
import ./law { Law, Term }
import ./sheet { Sheet }

// The element that a term comes to, or none if that takes a cell that's empty.
pub spec fn value_of(term: Term, grid: Grid, values: [Element]) -> Element? {
  match term {
    :variable(index) => values.get(index)
    :element(element) => element
    :product(left, right) => {
      row = value_of(left, grid, values) else return none
      column = value_of(right, grid, values) else return none
      grid.at(Cell { row, column })
    }
  }
}

// Gives each of `count` variables one of the first `order` elements.
pub spec fn is_substitution(values: [Element], count: Int, order: Int) -> Bool {
  values.size == count and every value in values { value < order }
}

pub spec fn holds_at(law: Law, grid: Grid, values: [Element]) -> Bool {
  value_of(law.left, grid, values) is some(left)
    and value_of(law.right, grid, values) is some(right)
    and left == right
}

pub spec fn fails_at(law: Law, grid: Grid, values: [Element]) -> Bool {
  is_substitution(values, law.variables.size, grid.order)
    and value_of(law.left, grid, values) is some(left)
    and value_of(law.right, grid, values) is some(right)
    and left != right
}

pub spec fn obeys(grid: Grid, law: Law) -> Bool {
  every values: List<Element> {
    if is_substitution(values, law.variables.size, grid.order) { holds_at(law, grid, values) }
  }
}

pub spec fn breaks(grid: Grid, law: Law) -> Bool {
  any values: List<Element> { fails_at(law, grid, values) }
}

// `larger` has every entry that `grid` has.
pub spec fn extends(larger: Grid, grid: Grid) -> Bool {
  larger.order == grid.order and every cell: Cell {
    if grid.at(cell) is some(value) { larger.at(cell) == value }
  }
}

pub spec fn is_full(grid: Grid) -> Bool {
  every cell: Cell {
    if grid.has(cell) { grid.at(cell) is some(value) and value < grid.order }
  }
}

// `full` is one way to finish the table so that it obeys the laws.
pub spec fn is_solution(full: Grid, entries: Grid, laws: [Law]) -> Bool {
  is_full(full) and extends(full, entries) and every law in laws { obeys(full, law) }
}

// `full` is the example that the sheet asks for.
pub spec fn is_example(full: Grid, sheet: Sheet) -> Bool {
  is_full(full) and extends(full, sheet.entries) and every chosen in sheet.laws {
    match chosen.goal {
      :to_obey => obeys(full, chosen.law)
      :to_break => breaks(full, chosen.law)
      :to_watch => true
    }
  }
}

pub spec fn has_no_example(sheet: Sheet) -> Bool {
  every full: Grid { not is_example(full, sheet) }
}

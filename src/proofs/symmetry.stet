// Why the search may try just one of the elements that nothing mentions: exchanging two of them
// turns an example into another example. Only proofs use this module.
import ../grid { Cell, Element, Grid, max_order }
import ../law { Law, Term }
import ../meaning {
  breaks, extends, fails_at, holds_at, is_example, is_full, is_substitution, obeys, truth_of,
  value_of,
}
import ../sheet { Sheet }

// Two elements that change places.
pub data Swap { a: Element, b: Element }

pub spec fn Swap.of(self, element: Element) -> Element {
  if element == @a { @b } else if element == @b { @a } else { element }
}

pub spec fn Swap.of_cell(self, cell: Cell) -> Cell {
  Cell { row: @of(cell.row), column: @of(cell.column) }
}

pub spec fn Swap.of_values(self, values: List<Element>) -> List<Element> {
  claim result.size == values.size and every at, value in values { result[at] == @of(value) }

  values.map(value => @of(value))
}

// `image` is the full table with the two elements exchanged everywhere.
pub spec fn Swap.turns(self, full: Grid, image: Grid) -> Bool {
  @a < full.order
    and @b < full.order
    and is_full(full)
    and image.order == full.order
    and every cell: Cell {
      if full.has(cell) { @agrees_at(cell, full, image) }
    }
}

pub spec fn Swap.agrees_at(self, cell: Cell, full: Grid, image: Grid) -> Bool {
  full.at(@of_cell(cell)) is some(value) and image.at(cell) == @of(value)
}

pub spec fn Swap.of_table(self, full: Grid) -> Grid {
  opaque

  claim if @a < full.order and @b < full.order and is_full(full) { @turns(full, result) }

  @of_cells(full, full.cells())
}

spec fn Swap.of_cells(self, full: Grid, cells: [Cell]) -> Grid {
  claim result.order == full.order
  claim if @a < full.order and @b < full.order and is_full(full) {
    every cell in cells {
      if full.has(cell) { @agrees_at(cell, full, result) }
    }
  }

  last = cells.last() else return full
  image = @of_cells(full, cells[..cells.size - 1])
  if full.at(@of_cell(last)) is some(value) { image.with_entry(last, @of(value)) } else { image }
}

pub spec fn has_entry_with(entries: Grid, element: Element) -> Bool {
  any cell: Cell {
    entries.at(cell) is some(value)
      and (cell.row == element or cell.column == element or value == element)
  }
}

// A law that's only watched doesn't count, since an example needn't do anything about it.
pub spec fn mentions(sheet: Sheet, element: Element) -> Bool {
  has_entry_with(sheet.entries, element)
    or any chosen in sheet.laws { chosen.goal is not :to_watch and chosen.law.names(element) }
}

proof fn value_swaps(swap: Swap, term: Term, values: List<Element>, full: Grid, image: Grid) {
  require swap.turns(full, image) and not term.names(swap.a) and not term.names(swap.b)
  claim match value_of(term, full, values) {
    some(value) => value_of(term, image, swap.of_values(values)) == swap.of(value)
    none => value_of(term, image, swap.of_values(values)) is none
  }

  if term is :product(left, right) {
    value_swaps(swap, left, values, full, image)
    value_swaps(swap, right, values, full, image)
    if value_of(left, full, values) is some(row) and value_of(right, full, values) is some(column) {
      cell = swap.of_cell(Cell { row, column })
      prove swap.of_cell(cell) == Cell { row, column }
      prove if full.has(cell) { swap.agrees_at(cell, full, image) } else { image.at(cell) is none }
    }
  }
}

pub proof fn verdict_swaps(swap: Swap, law: Law, values: List<Element>, full: Grid, image: Grid) {
  require swap.turns(full, image) and not law.names(swap.a) and not law.names(swap.b)
  claim if fails_at(law, full, values) { fails_at(law, image, swap.of_values(values)) }
  claim if holds_at(law, full, values) { holds_at(law, image, swap.of_values(values)) }

  prove every statement in law.statements {
    truth_of(statement, image, swap.of_values(values)) == truth_of(statement, full, values)
  } by {
    value_swaps(swap, statement.left, values, full, image)   // The left side's value is exchanged,
    value_swaps(swap, statement.right, values, full, image)  // and so is the right's.
  }
}

proof fn law_swaps(swap: Swap, law: Law, full: Grid, image: Grid) {
  require swap.turns(full, image) and not law.names(swap.a) and not law.names(swap.b)
  claim if obeys(full, law) { obeys(image, law) }
  claim if breaks(full, law) { breaks(image, law) }

  prove every values: List<Element> {
    if obeys(full, law) and is_substitution(values, law.variables.size, full.order) {
      holds_at(law, image, values)
    }
  } by {
    verdict_swaps(swap, law, swap.of_values(values), full, image)
    prove is_substitution(swap.of_values(values), law.variables.size, full.order)
  }

  prove every values: List<Element> {
    if fails_at(law, full, values) { breaks(image, law) }
  } by {
    verdict_swaps(swap, law, values, full, image)  // The image fails at the exchanged elements.
  }
}

pub proof fn example_swaps(swap: Swap, sheet: Sheet, full: Grid, image: Grid) {
  require swap.turns(full, image) and is_example(full, sheet)
  require not mentions(sheet, swap.a) and not mentions(sheet, swap.b)
  claim is_example(image, sheet)

  prove every chosen in sheet.laws {
    (if chosen.goal is :to_obey { obeys(image, chosen.law) })
      and (if chosen.goal is :to_break { breaks(image, chosen.law) })
  } by {
    if chosen.goal is not :to_watch { law_swaps(swap, chosen.law, full, image) }
  }
}

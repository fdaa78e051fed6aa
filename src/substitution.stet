// Substitutions give an element to each variable of a law. They're visited one at a time, in
// dictionary order, since a law with many variables has far too many to list.
import ./grid { Element, Grid, Cell, Order }
import ./law { Law, Term }
import ./meaning { is_substitution, value_of }

pub type Substitution = List<Element>

// Returns none if the term needs a cell that's empty.
pub fn evaluate(term: Term, grid: Grid, values: [Element]) -> Element? {
  claim result == value_of(term, grid, values)

  match term {
    :variable(index) => values[index]
    :element(element) => element
    :product(left, right) => {
      row = try evaluate(left, grid, values)
      column = try evaluate(right, grid, values)
      grid.at(Cell { row, column })
    }
  }
}

pub spec fn comes_before(a: [Element], b: [Element]) -> Bool {
  if a.size == 0 or b.size == 0 { return false }
  a[0] < b[0] or (a[0] == b[0] and comes_before(a[1..], b[1..]))
}

pub fn first(law: Law) -> Substitution {
  claim result.size == law.variables.size and every value in result { value == 0 }

  List.filled(law.variables.size, 0)
}

// Moves on to the next substitution. After the last, it goes back to the first and returns false.
pub fn advance(edit values: [Element], order: Order) -> Bool {
  proved require is_substitution(values, values.size, order)
  claim is_substitution(values, (old values).size, order)
  claim result or every value in values { value == 0 }

  // None is skipped.
  claim every other: List<Element> {
    if is_substitution(other, values.size, order) and (not result or comes_before(other, values)) {
      other == old values or comes_before(other, old values)
    }
  }

  if values.is_empty() { return false }
  if advance(edit values[1..], order) { return true }
  has_next = values[0] + 1 < order
  values[0] = if has_next { values[0] + 1 } else { 0 }
  has_next
}

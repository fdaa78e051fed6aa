// Looks for the smallest example, by searching one size after another. A size that has no example
// says nothing about the next, so none is skipped.
import ./check { Check }
import ./grid { Cell, Element, Grid, Order, max_order }
import ./law { Law }
import ./meaning { fails_at, is_example, is_example_of_any_size, obeys }
import ./search { Search }
import ./sheet { Sheet }
import ./substitution { Substitution, judge }

// The sizes at which the search gave up, so that a table may exist there or not.
pub data Gaps { out_of_steps: List<Order> = [], declined: List<Order> = [] }

// There's no example below this size, unless it's at a size where the search gave up.
spec fn Gaps.has_all_below(self, limit: Int, sheet: Sheet) -> Bool {
  every full: Grid {
    if is_example_of_any_size(full, sheet) and full.order < limit {
      @out_of_steps.has(full.order) or @declined.has(full.order)
    }
  }
}

// `example` is her sheet at the first size that gave a table, with the search's choices.
pub data Outcome { example: Sheet?, gaps: Gaps }

pub spec fn Outcome.is_true_of(self, sheet: Sheet) -> Bool {
  example = @example else return @gaps.has_all_below(max_order + 1, sheet)
  @gaps.has_all_below(example.entries.order, sheet)
    and example.is_typed_like_at_any_size(sheet)
    and any full: Grid {
      is_example(full, example) and is_example_of_any_size(full, sheet)
    }
}

pub type SmallestSearch {
  pub readonly sheet: Sheet,
  // The search at the size that's being tried.
  pub readonly current: Search,
  gaps: Gaps = Gaps {},
  seed: u64,
  // Each size gets this many steps.
  budget: Int,
}
  claim is_resized(@current.sheet, @sheet)
  claim @gaps.has_all_below(@current.sheet.entries.order, @sheet)

// Only the size differs, and neither has anything that a search chose.
spec fn is_resized(resized: Sheet, sheet: Sheet) -> Bool {
  resized.picks.is_empty()
    and sheet.picks.is_empty()
    and resized.laws == sheet.laws
    and every cell: Cell { resized.entries.at(cell) == sheet.entries.at(cell) }
}

pub fn SmallestSearch.new(sheet: Sheet, seed: u64, budget: Int) -> SmallestSearch {
  require sheet.picks.is_empty()
  claim result.sheet == sheet

  current = Search.new(at_order(sheet, sheet.least_order()), seed, budget)
  SmallestSearch { sheet, current, seed, budget }
}

pub fn SmallestSearch.order(self) -> Order { @current.sheet.entries.order }

// Does a slice of work. Returns none while there's more to do.
pub fn SmallestSearch.work(edit self) -> Outcome? {
  claim @sheet == old @sheet and if result is some(outcome) { outcome.is_true_of(@sheet) }

  @current.work()
  order = @order()
  match try @current.outcome() {
    :found(full) => {
      example = @current.sheet_with_picks(full)
      if not is_confirmed(full, example, @current.failures()) {
        panic("the search's table is wrong")
      }

      return Outcome { example, gaps: @gaps }
    }
    :impossible => {}
    :out_of_steps => @gaps.out_of_steps.push(order)
    :too_many_substitutions => @gaps.declined.push(order)
  }

  next = Order.of(order + 1) else return Outcome { example: none, gaps: @gaps }
  @current = Search.new(at_order(@sheet, next), @seed, @budget)
  none
}

// The answer is given before the editor's own checks have ended, and the search isn't trusted. It
// took on the laws to obey, so they're small enough to check in one go. One to break may not be, so
// that's only tried at `failures`.
fn is_confirmed(full: Grid, sheet: Sheet, failures: [Substitution]) -> Bool {
  claim if result { is_example(full, sheet) }

  entries = sheet.entries
  full.order == entries.order
    and full.empty_cells().is_empty()
    and entries.cells().all(cell => entries.at(cell) is none or entries.at(cell) == full.at(cell))
    and sheet.laws_to(:to_obey).all(law => is_obeyed(law, full))
    and sheet.laws_to(:to_break).all(law => failures.any(values => is_failure(law, full, values)))
}

fn is_obeyed(law: Law, full: Grid) -> Bool {
  claim if result { obeys(full, law) }

  var check = Check.new(law, full)
  while check.verdict() is :checking { check.run(1) }
  check.verdict() is :obeyed
}

fn is_failure(law: Law, full: Grid, values: [Element]) -> Bool {
  claim result == fails_at(law, full, values)

  values.size == law.variables.size
    and values.all(value => value < full.order)
    and judge(law, full, values) is :broken
}

fn at_order(take sheet: Sheet, order: Order) -> Sheet {
  proved require sheet.picks.is_empty() and sheet.fits(order)
  claim is_resized(result, old sheet) and result.entries.order == order

  sheet.resize(order) catch _ { panic("it has each element that a law names") }
  sheet
}

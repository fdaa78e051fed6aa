import random
import ./grid { Grid }
import ./samples { AnyLaw, long_law, sheet_of }

fn App.settle(edit self) {
  while @search is not none { @continue_search() }
  while not @analysis.has_ended() { @continue_analysis() }
}

type Depth = Int where 0 <= it <= 13
type EntriesUpTo3 = Int where 0 <= it <= 3

test "a search changes nothing about the cells that her entries force, or their reasons" (
  order: Order,
  laws: [AnyLaw; 2],
  depth: Depth,
  entry_count: EntriesUpTo3,
  seed: u64,
) {
  set_time_limit(120s)
  var rng = random.new(seed), entries = Grid.new(order)
  for cell in rng.sample(entries.cells(), min(entry_count, order * order)) {
    entries.set(cell, rng.below(order))
  }

  var app = App.new(sheet_of(entries, [
    (:to_obey, laws[0].text(order)),
    (:to_obey, laws[1].text(order)),
    (:to_watch, long_law(depth)),
  ]))

  app.settle()
  before = app.analysis

  // The second search starts with the first one's choices in the table.
  for _ in 0..2 {
    app.begin_search(budget: 3_000_000)
    app.settle()
    for cell in before.deduction.forced {
      expect explain.cell(app.analysis, cell) == explain.cell(before, cell)
    }
  }
}

test "m keeps her laws and entries, and is one step to undo, or none if it finds nothing" (
  order: Order,
  laws: [(Goal, AnyLaw); 2],
  numbers: List<u8>,
  entry_count: EntriesUpTo3,
) {
  set_time_limit(120s)
  typed = samples.random_grid(order, numbers.first_items(3 * entry_count))
  var app = App.new(sheet_of(typed, [
    (laws[0].0, laws[0].1.text(order)),
    (laws[1].0, laws[1].1.text(order)),
  ]))

  // This may leave choices in the table, and an earlier step to undo.
  app.begin_search(budget: 3_000_000)
  app.settle()
  before = app

  app.begin_smallest(budget: 3_000_000)
  app.settle()
  if not app.notice.starts_with("The smallest") and not app.notice.starts_with("This table") {
    expect app.sheet() == before.sheet() and app.past == before.past
    return
  }

  found = copy app.sheet()
  expect app.analysis.outlook() is :finished and found.laws == before.sheet().laws
  expect app.sheet_without_picks().entries.resized(max_order) == typed.resized(max_order)
  app.undo()
  expect app.sheet() == before.sheet() and app.past == before.past
  app.redo()
  expect app.sheet() == found
}

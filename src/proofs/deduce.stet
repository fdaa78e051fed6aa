// Lemmas for the claim that each deduction rests on the entries.
part of deduce

// Every filled cell may be used in an argument about an empty one.
proof fn failure_is_objection(
  law: Law,
  values: [Element],
  grid: Grid,
  cell: Cell,
  value: Element,
  entries: Grid,
  forced: [Cell],
) {
  require grid.at(cell) is none and not forced.has(cell)
  require every each: Cell { forced.has(each) or grid.at(each) == entries.at(each) }
  require law_reads(law, grid, values, cell) and fails_at(law, grid.with_entry(cell, value), values)
  claim is_objection(law, values, grid.with_entry(cell, value), cell, entries, forced)

  tried = grid.with_entry(cell, value)
  filling.law_reading_lasts(law, values, grid, tried, cell)
  prove every used: Cell {
    if law_reads(law, tried, values, used) { used == cell or may_use(cell, used, entries, forced) }
  } by {
    filling.law_reading_lasts(law, values, tried, tried, used)
  }
}

// Forcing one more cell leaves the objections to `cell` as good as they were.
proof fn objections_last(before: Deduction, cell: Cell, grid: Grid, added: Cell) {
  require extends(grid, before.grid)
  claim are_sound(
    before.objections[cell.row][cell.column],
    cell,
    grid,
    before.entries,
    before.forced + [added],
    before.laws,
  )

  prove every value in 0..max_order {
    if before.objections[cell.row][cell.column][value] is some(instance) {
      is_objection(
        before.laws[instance.law],
        instance.values,
        grid.with_entry(cell, value),
        cell,
        before.entries,
        before.forced + [added],
      )
    }
  } by {
    if before.objections[cell.row][cell.column][value] is some(instance) {
      objection_lasts(
        before.laws[instance.law],
        instance.values,
        before.grid.with_entry(cell, value),
        grid.with_entry(cell, value),
        cell,
        before.entries,
        before.forced,
        added,
      )
    }
  }
}

proof fn objection_lasts(
  law: Law,
  values: [Element],
  tried: Grid,
  larger: Grid,
  cell: Cell,
  entries: Grid,
  forced: [Cell],
  added: Cell,
) {
  require extends(larger, tried) and is_objection(law, values, tried, cell, entries, forced)
  claim is_objection(law, values, larger, cell, entries, forced + [added])

  filling.verdict_lasts(law, values, tried, larger)  // The law still fails there.
  filling.law_reading_lasts(law, values, tried, larger, cell)
  prove every used: Cell {
    if law_reads(law, larger, values, used) {
      used == cell or may_use(cell, used, entries, forced + [added])
    }
  } by {
    filling.law_reading_lasts(law, values, tried, larger, used)
  }
}

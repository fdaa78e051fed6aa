// Why a walk that runs out of choices has shown that there's no table.
//
// If the sheet has an example, then some choice on the stack always has an untried value that leads
// to one. It needn't be the same example throughout, since an element that's skipped is exchanged
// for the one that's tried.
part of walk

// What a walk is for.
spec data Problem { sheet: Sheet, laws_to_break: List<Law> }

spec fn Walk.problem(self) -> Problem { Problem { sheet: @sheet, laws_to_break: @laws_to_break } }

spec fn Problem.is_well_formed(self) -> Bool {
  every law in @laws_to_break { @sheet.laws.has(ChosenLaw { law, goal: :to_break }) }
}

// The law fails at some substitution that begins with these elements.
spec fn can_fail(full: Grid, law: Law, start: [Element]) -> Bool {
  any values: List<Element> { start.is_prefix_of(values) and fails_at(law, full, values) }
}

// `full` is an example that agrees with all that has been chosen.
spec fn Problem.fits(self, full: Grid, chosen: Chosen) -> Bool {
  is_example(full, @sheet)
    and (every entry in chosen.entries { full.at(entry.0) == entry.1 })
    and (every failure in chosen.failures {
      @laws_to_break.get(failure.law) is some(law) and fails_at(law, full, failure.values)
    })
    and if @laws_to_break.get(chosen.broken_count) is some(law) {
      can_fail(full, law, chosen.values)
    }
}

// It also agrees with one more choice, for the cell or else for the next variable.
spec fn Problem.fits_with(self, full: Grid, chosen: Chosen, cell: Cell?, value: Element) -> Bool {
  @fits(full, chosen) and match cell {
    some(place) => full.at(place) == value
    none => @laws_to_break.get(chosen.broken_count) is some(law)
      and can_fail(full, law, chosen.values + [value])
  }
}

spec fn Problem.is_reachable(self, chosen: Chosen) -> Bool {
  any full: Grid { @fits(full, chosen) }
}

spec fn Problem.can_go_on(self, chosen: Chosen, cell: Cell?, untried: [Element]) -> Bool {
  any value in untried {
    any full: Grid { @fits_with(full, chosen, cell, value) }
  }
}

spec fn Problem.is_open(self, choice: Choice) -> Bool {
  @can_go_on(choice.chosen, choice.cell, choice.untried)
}

// Every element that the sheet or a choice mentions counts as named.
spec fn Problem.is_named_by(self, chosen: Chosen) -> Bool {
  named = chosen.named
  (every element: Element {
    if mentions(@sheet, element) { named[element] }
  })
    and (every entry in chosen.entries {
      named[entry.0.row] and named[entry.0.column] and named[entry.1]
    })
    and (every failure in chosen.failures {
      every value in failure.values { named[value] }
    })
    and every value in chosen.values { named[value] }
}

// No law to break is ready and still waiting to go on the board.
spec fn Problem.is_settled(self, chosen: Chosen) -> Bool {
  if @laws_to_break.get(chosen.broken_count) is some(law) {
    law.variables.size != chosen.values.size
  }
}

spec fn Problem.can_choose(self, chosen: Chosen, cell: Cell?) -> Bool {
  @is_settled(chosen) and match cell {
    some(place) => chosen.named[place.row] and chosen.named[place.column]
    none => chosen.broken_count < @laws_to_break.size
  }
}

spec fn Problem.is_sound(self, choice: Choice, laws: [Law]) -> Bool {
  @is_named_by(choice.chosen)
    and choice.chosen.broken_count <= @laws_to_break.size
    and @can_choose(choice.chosen, choice.cell)
    and every full: Grid {
      if @fits(full, choice.chosen) { choice.position.admits(full, laws) }
    }
}

spec fn Walk.is_set_up(self) -> Bool {
  @problem().is_well_formed() and @laws_to_break.is_prefix_of(@board.laws)
}

// The board has concluded nothing but what follows from `chosen`.
spec fn Walk.is_at_chosen(self) -> Bool {
  @is_set_up()
    and @problem().is_named_by(@chosen)
    and @chosen.broken_count <= @laws_to_break.size
    and every full: Grid {
      if @problem().fits(full, @chosen) { @board.admits(full) }
    }
}

spec fn Walk.is_at_start(self) -> Bool {
  @is_set_up()
    and @outcome is none
    and @choices.size == 0
    and @problem().is_named_by(@chosen)
    and @chosen.broken_count == 0
    and @chosen.values.size + @chosen.failures.size + @chosen.entries.size == 0
    and (every index in @laws_to_break.size..@board.laws.size {
      @sheet.laws.has(ChosenLaw { law: @board.laws[index], goal: :to_obey })
    })
    and every full: Grid {
      if is_example(full, @sheet) { @board.admits(full) }
    }
}

// The board can go back to each choice, and from there to each earlier one.
spec fn Walk.has_sound_choices(self) -> Bool {
  every at, choice in @choices {
    @problem().is_sound(choice, @board.laws)
      and choice.position.constraints.is_prefix_of(@board.constraints)
      and every earlier in 0..at {
        @choices[earlier].position.constraints.size <= choice.position.constraints.size
      }
  }
}

// A new round starts from the first choice, so that has to lead to an example too.
spec fn Walk.has_way_on(self) -> Bool {
  @choices.size > 0
    and @problem().is_reachable(@choices[0].chosen)
    and any choice in @choices { @problem().is_open(choice) }
}

pub spec fn Walk.is_sound(self) -> Bool {
  match @outcome {
    none => @is_set_up() and @has_sound_choices() and (has_no_example(@sheet) or @has_way_on())
    some(:impossible) => has_no_example(@sheet)
    else => true
  }
}

spec fn Walk.is_worth_trying(self, cell: Cell?, value: Element) -> Bool {
  (@chosen.named[value] or @chosen.named.find(false) == value)
    and if cell is some(place) { @board.allows(place, value) }
}

proof fn readiness_loses_nothing(
  problem: Problem,
  full: Grid,
  before: Chosen,
  after: Chosen,
  failure: Constraint,
) {
  require problem.is_well_formed()
    and problem.laws_to_break.get(before.broken_count) is some(law)
    and law.variables.size == before.values.size
  require failure.law == before.broken_count and failure.values == before.values
  require after.failures == before.failures + [failure] and after.entries == before.entries
  require after.broken_count == before.broken_count + 1 and after.values.size == 0
  claim problem.fits(full, before) == problem.fits(full, after)
}

// An example has some value at the next choice. If that isn't worth trying, its image has one that
// is.
proof fn some_value_works(walk: Walk, cell: Cell?, untried: [Element], full: Grid) {
  require walk.is_at_chosen() and walk.problem().can_choose(walk.chosen, cell)
  require walk.problem().fits(full, walk.chosen) and if cell is some(place) { full.has(place) }
  require every value in 0..walk.board.grid.order {
    if walk.is_worth_trying(cell, value) { untried.has(value) }
  }

  claim walk.problem().can_go_on(walk.chosen, cell, untried)

  (problem, chosen) = (walk.problem(), walk.chosen)
  has_next_value(problem, full, chosen, cell)
  prove every value in 0..full.order {
    if problem.fits_with(full, chosen, cell, value) { problem.can_go_on(chosen, cell, untried) }
  } by {
    if not chosen.named[value] and chosen.named.find(false) is some(fresh) {
      swap = Swap { a: value, b: fresh }
      image = swap.of_table(full)
      choice_swaps(swap, problem, full, image, chosen, cell)

      // The image fits the choices so far, so the board can't have ruled out its value.
      prove walk.is_worth_trying(cell, fresh) and untried.has(fresh)
    }
  }
}

proof fn has_next_value(problem: Problem, full: Grid, chosen: Chosen, cell: Cell?) {
  require problem.fits(full, chosen) and problem.can_choose(chosen, cell)
  require if cell is some(place) { full.has(place) }
  claim any value in 0..full.order { problem.fits_with(full, chosen, cell, value) }

  if cell is some(place) {
    if full.at(place) is some(value) { prove problem.fits_with(full, chosen, cell, value) }
  } else {
    law = problem.laws_to_break[chosen.broken_count]
    prove every values: List<Element> {
      if chosen.values.is_prefix_of(values) and fails_at(law, full, values) {
        any value in 0..full.order { problem.fits_with(full, chosen, cell, value) }
      }
    } by {
      next = values[chosen.values.size]
      prove (chosen.values + [next]).is_prefix_of(values)
    }
  }
}

proof fn choice_swaps(
  swap: Swap,
  problem: Problem,
  full: Grid,
  image: Grid,
  chosen: Chosen,
  cell: Cell?,
) {
  require swap.turns(full, image) and not chosen.named[swap.a] and not chosen.named[swap.b]
  require problem.is_well_formed() and problem.is_named_by(chosen)
  require problem.can_choose(chosen, cell) and problem.fits_with(full, chosen, cell, swap.a)
  claim problem.fits_with(image, chosen, cell, swap.b)

  symmetry.example_swaps(swap, problem.sheet, full, image)

  prove every failure in chosen.failures {
    fails_at(problem.laws_to_break[failure.law], image, failure.values)
  } by {
    symmetry.verdict_swaps(swap, problem.laws_to_break[failure.law], failure.values, full, image)
  }

  if problem.laws_to_break.get(chosen.broken_count) is some(law) {
    failing_swaps(swap, law, full, image, chosen.values, chosen.values)
    if cell is none {
      failing_swaps(swap, law, full, image, chosen.values + [swap.a], chosen.values + [swap.b])
    }
  }
}

proof fn failing_swaps(
  swap: Swap,
  law: Law,
  full: Grid,
  image: Grid,
  start: [Element],
  swapped: [Element],
) {
  require swap.turns(full, image) and not law.names(swap.a) and not law.names(swap.b)
  require swapped.size == start.size and every at, value in start { swapped[at] == swap.of(value) }
  require can_fail(full, law, start)
  claim can_fail(image, law, swapped)

  prove every values: List<Element> {
    if start.is_prefix_of(values) and fails_at(law, full, values) { can_fail(image, law, swapped) }
  } by {
    symmetry.verdict_swaps(swap, law, values, full, image)
  }
}

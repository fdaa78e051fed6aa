// A bounded search for a way to finish the table, at the size that it has. One main walk goes
// through the choices, and two scouts take turns with it, in case there's a quicker way.
part scout

import ./analysis { Analysis }
import ./grid { Grid }
import ./meaning { asks_no_more, has_no_example }
import ./sheet { Sheet }
import ./strategy { Strategy }
import ./substitution { Substitution }
import ./walk { BoundedWalk, Outcome, Walk, slice_size }

// These are amounts of `Board.work`.
pub const usual_budget = 2_000_000_000
const first_patience = 1_000_000

pub type Search {
  pub readonly sheet: Sheet,
  // The editor's state is copied at each event, and a slice of work changes only one of the walks.
  main: Frozen<BoundedWalk>,
  scouts: [Scout; 2],
  // This tells the cells that the sheet forces from those that the search chose.
  pub readonly analysis: Analysis,
}
  claim @main.walk.sheet == @sheet and @main.walk.is_sound() and @analysis.sheet == @sheet
  claim every scout in @scouts { scout.sheet == @sheet }

pub fn Search.new(sheet: Sheet, seed: u64, budget: Int = usual_budget) -> Search {
  claim result.sheet == sheet

  Search {
    sheet,
    main: Frozen.of(BoundedWalk { walk: Walk.new(sheet, seed, :plain, first_patience), budget }),
    scouts: [Scout.plain(sheet, seed), Scout.focused(sheet, seed)],
    analysis: Analysis.new(sheet),
  }
}

// This is none while the search is still going.
pub fn Search.outcome(self) -> Outcome? {
  claim if result is some(:impossible) { has_no_example(@sheet) }
  claim if result is some(:found(_)) { @analysis.deduction.has_ended() }

  if @is_deducing() { none } else { @main.walk.outcome }
}

// A table that has been found waits until it's known which of its cells were forced.
fn Search.is_deducing(self) -> Bool {
  @main.walk.outcome is some(:found(_)) and not @analysis.deduction.has_ended()
}

// The sheet with the choices that lead to this table. What the sheet forces is left to be deduced,
// so it keeps its reasons.
pub fn Search.sheet_with_picks(self, full: Grid) -> Sheet {
  proved require @analysis.deduction.has_ended()
  claim result.is_typed_like(@sheet)

  var sheet = @sheet
  for cell in @analysis.grid().empty_cells() {
    sheet.pick(cell, full.at(cell) else panic("the search fills every cell"))
  }

  sheet
}

// The elements at which it has chosen to make the laws to break fail.
pub fn Search.failures(self) -> List<Substitution> {
  @main.walk.board.constraints.filter(each => each.must_fail).map(failure => failure.values)
}

pub fn Search.percent_used(self) -> Int { @main.walk.board.work * 100 / @main.budget }

// Searches for a few hundredths of a second, or until there's an outcome.
pub fn Search.work(edit self) {
  claim @sheet == old @sheet

  if @is_deducing() {
    @analysis.work()
  } else if @main.walk.outcome is none
      and @scouts.find_where(scout => scout.is_due(@main.walk.board.work)) is some(due) {
    if @scouts[due].work() is some(settled) { @main = Frozen.of(settled) }
  } else {
    @main.edit_value(main => main.work())
  }
}

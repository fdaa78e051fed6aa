// Goes through the ways to finish a table. It first chooses elements at which each law to break
// will fail, and then values for the empty cells, going back whenever a choice can't work. It works
// in rounds, and one that runs out of choices has shown that there's no table.
//
// With several laws to break, there can be far more choices of elements than there are tables. So
// when there are few tables, some rounds fill the cells first, and check those laws directly. They
// also do that if a law to obey isn't a plain equation, since one such as cancellation often leaves
// few tables, however many cells are empty.
part proofs/walk

import random
import ./board { Board, Conflict, Constraint, Position }
import ./grid { Cell, Element, Grid, max_order }
import ./law { Law }
import ./meaning { asks_no_more, fails_at, has_no_example, is_example }
import ./proofs/symmetry { Swap, has_entry_with, mentions }
import ./sheet { ChosenLaw, Sheet }
import ./strategy { ConflictCounts, Round, Strategy }
import ./substitution { Substitution }

// This much of `Board.work` takes a few hundredths of a second.
pub const slice_size = 4_000_000

// This covers every table of three elements.
const few_tables = 20_000

// Every substitution of the laws to obey is kept in memory, and is set up in one go. Each counts
// for the size of its law.
const max_setup = 8_000_000

pub type Outcome = found(Grid) | impossible | out_of_steps | too_many_substitutions

// The elements that the entries, the laws or the choices so far mention. Nothing tells the others
// apart, so only one of those is worth trying.
type Named = [Bool; max_order]

// What has been chosen, apart from the board: the number of laws to break that have their elements,
// and the elements so far for the next one.
type Chosen {
  named: Named,
  broken_count: Size = 0,
  values: Substitution = [],
  // The choices that have gone onto the board, without what it concluded from them.
  failures: ProofOnly<List<Constraint>> = proof_only([]),
  entries: ProofOnly<List<(Cell, Element)>> = proof_only([]),
}

// A choice for a cell, or else for the next variable of a law to break, with the state before it.
type Choice { cell: Cell?, untried: List<Element>, position: Position, chosen: Chosen }

// Whatever holds a Walk claims that it's sound. A claim here would have to hold whenever its
// methods call each other, which they do partway through a change.
pub type Walk {
  pub readonly outcome: Outcome? = none,
  pub readonly sheet: ProofOnly<Sheet>,
  pub readonly board: Board,
  // The board's laws begin with these.
  laws_to_break: List<Law>,
  chosen: Chosen,
  choices: List<Choice> = [],
  strategy: Strategy,
  round: Round,
  round_end: Int = 0,
  conflicts: ConflictCounts = [[0; max_order]; max_order],
  rng: random.Rng,
}

pub fn Walk.new(sheet: Sheet, seed: u64, strategy: Strategy, patience: Int) -> Walk {
  claim result.sheet == sheet and result.is_sound()

  laws_to_break = sheet.laws_to(:to_break)
  laws = laws_to_break + sheet.laws_to(:to_obey)
  var walk = Walk {
    sheet: proof_only(sheet),
    board: Board.new(sheet.entries, laws),
    laws_to_break,
    chosen: Chosen { named: named_by(sheet.entries, laws) },
    strategy,
    round: Round { patience },
    rng: random.new(seed),
  }

  walk.set_up(laws) catch Conflict(_) { walk.outcome = :impossible }
  walk
}

fn named_by(entries: Grid, laws: [Law]) -> Named {
  claim every element: Element {
    if has_entry_with(entries, element) or any law in laws { law.names(element) } {
      result[element]
    }
  }

  var named = [false; max_order]
  for at, law in laws {
    invariant every element: Element {
      if any done in laws[..at] { done.names(element) } { named[element] }
    }

    name_all(edit named, law.elements())
  }

  cells = entries.cells()
  for at, cell in cells {
    invariant every done in cells[..at] {
      if entries.at(done) is some(value) { named[done.row] and named[done.column] and named[value] }
    }

    value = entries.at(cell) else continue
    name_all(edit named, [cell.row, cell.column, value])
  }

  named
}

fn name_all(edit named: Named, elements: [Element]) {
  claim every element: Element {
    named[element] == ((old named)[element] or elements.has(element))
  }

  for element in elements { named[element] = true }
}

fn Walk.set_up(edit self, laws: [Law]) {
  proved require @is_at_start() and @board.laws == laws
  claim @sheet == old @sheet
  claim if succeeds { @is_sound() } else { has_no_example(@sheet) }

  var setup = 0
  for index in @laws_to_break.size..laws.size {
    invariant @is_at_start() and @board.laws == laws

    size = laws[index].size()
    var values = substitution.first(laws[index])
    loop {
      @board.constrain(Constraint { law: index, values })
      setup += size
      if setup > max_setup {
        @outcome = :too_many_substitutions
        return
      }

      if not substitution.advance(edit values, @board.grid.order) { break }
    }
  }

  @round_end = @board.work + @round.patience
  prove every full: Grid {
    if is_example(full, @sheet) { @problem().fits(full, @chosen) }
  }

  @check_full_table()
  @constrain_ready_laws()
  @open_choice()
}

// Does a slice of work, and gives up if all of its work has come to `budget`.
pub fn Walk.work(edit self, budget: Int) {
  proved require @is_sound()
  claim @sheet == old @sheet and @is_sound()

  slice_end = @board.work + slice_size
  while @outcome is none and @board.work < slice_end {
    if @board.work >= budget {
      @outcome = :out_of_steps
    } else if @board.work >= @round_end {
      @start_again()
    } else {
      @try_next_value()
    }
  }
}

fn Walk.start_again(edit self) {
  proved require @is_sound() and @outcome is none
  claim @sheet == old @sheet and @is_sound()

  @round = @round.next(@strategy)
  @round_end = @board.work + @round.patience
  first = @choices[0]
  @board.go_back(first.position)
  @chosen = first.chosen
  @choices.clear()
  @open_choice()
}

fn Walk.try_next_value(edit self) {
  proved require @is_sound() and @outcome is none
  claim @sheet == old @sheet and @is_sound()

  edit choice = @choices[@choices.size - 1]
  value = choice.untried.pop() else {
    _ = @choices.pop()
    if @choices.is_empty() { @outcome = :impossible }
    return
  }

  @board.go_back(choice.position)
  @chosen = choice.chosen
  cell = choice.cell
  @choose(cell, value) catch Conflict(_) {
    if cell is some(place) { @conflicts[place.row][place.column] += 1 }
    return
  }

  @open_choice()
}

fn Walk.choose(edit self, cell: Cell?, value: Element) {
  proved require @is_at_chosen() and @problem().can_choose(@chosen, cell)
  claim @problem() == (old self).problem() and @board.laws == old @board.laws
  claim (old @board.constraints).is_prefix_of(@board.constraints)
  claim if succeeds { @is_at_chosen() and @problem().is_settled(@chosen) }
  claim every full: Grid {
    if @problem().fits_with(full, old @chosen, cell, value) {
      succeeds and @problem().fits(full, @chosen)
    }
  }

  @chosen.named[value] = true
  if cell is some(place) {
    @chosen.entries = proof_only(@chosen.entries + [(place, value)])
    @board.fill(place, value)
    @check_full_table()
  } else {
    @chosen.values.push(value)
    @constrain_ready_laws()
  }
}

// Checks the laws to break that don't have their elements yet, once there's nothing left to fill.
fn Walk.check_full_table(edit self) {
  proved require @is_set_up()
  claim @board.laws == old @board.laws and @board.constraints == old @board.constraints
  claim every full: Grid {
    if is_example(full, @sheet) and (old @board).admits(full) { succeeds and @board.admits(full) }
  }

  if @chosen.broken_count == @laws_to_break.size { return }
  if not @board.grid.empty_cells().is_empty() { return }
  for index in @chosen.broken_count..@laws_to_break.size { @board.check_breakable(index) }
}

// A law to break is ready once each of its variables has an element.
fn Walk.constrain_ready_laws(edit self) {
  proved require @is_at_chosen()
  claim @problem() == (old self).problem() and @board.laws == old @board.laws
  claim (old @board.constraints).is_prefix_of(@board.constraints)
  claim if succeeds { @is_at_chosen() and @problem().is_settled(@chosen) }
  claim every full: Grid {
    if @problem().fits(full, old @chosen) { succeeds and @problem().fits(full, @chosen) }
  }

  while @laws_to_break.get(@chosen.broken_count) is some(law)
      and law.variables.size == @chosen.values.size {
    spec before = @chosen
    values = replace(edit @chosen.values, [])
    failure = Constraint { law: @chosen.broken_count, values, must_fail: true }
    @chosen.failures = proof_only(@chosen.failures + [failure])
    @chosen.broken_count += 1
    prove every full: Grid {
      @problem().fits(full, before) == @problem().fits(full, @chosen)
    } by {
      readiness_loses_nothing(@problem(), full, before, @chosen, failure)
    }

    @board.constrain(failure)
  }
}

fn Walk.open_choice(edit self) {
  proved require @is_at_chosen() and @problem().is_settled(@chosen) and @has_sound_choices()
  proved require @outcome is none
  claim @problem() == (old self).problem() and @is_set_up() and @outcome is none | some(:found(_))
  claim if @outcome is none {
    @has_sound_choices()
      and @choices.last() is some(last)
      and @choices == old @choices + [last]
      and if @problem().is_reachable(old @chosen) {
        @problem().is_reachable(last.chosen) and @problem().is_open(last)
      }
  }

  var cell: Cell? = none
  if @chosen.broken_count == @laws_to_break.size or @fills_a_cell_first() {
    next = @board.contested_cell()
      else @strategy.best_cell(@board, @chosen.named, @conflicts) else {
        @outcome = :found(@board.grid)
        return
      }

    @chosen.named[next.row] = true
    @chosen.named[next.column] = true
    cell = next
  }

  var untried = @values_to_try(cell)
  if cell is none or @round.shuffles_values() { @rng.shuffle(edit untried) }
  @choices.push(Choice { cell, untried, position: @board.position(), chosen: @chosen })
}

fn Walk.fills_a_cell_first(self) -> Bool {
  if not @round.may_fill_cells_first() { return false }
  if @obeys_only_equations() { @has_few_tables() } else { not @board.grid.empty_cells().is_empty() }
}

fn Walk.obeys_only_equations(self) -> Bool {
  @board.laws[@laws_to_break.size..].all(law => law.is_plain())
}

pub fn Walk.has_few_tables(self) -> Bool {
  table_count = @board.grid.order.checked_pow(@board.grid.empty_cells().size) else return false
  1 < table_count <= few_tables
}

// The last is tried first.
fn Walk.values_to_try(self, cell: Cell?) -> List<Element> {
  proved require @is_at_chosen() and @problem().can_choose(@chosen, cell)
  proved require if cell is some(place) {
    every full: Grid {
      if @board.admits(full) { full.has(place) }
    }
  }

  // If these choices can lead to an example, they still can with one of these values.
  claim if @problem().is_reachable(@chosen) { @problem().can_go_on(@chosen, cell, result) }

  var untried = List<Element>()
  unnamed = @chosen.named.find(false)
  for value in reverse 0..@board.grid.order {
    // No value that's worth trying is left out.
    invariant every done in value..@board.grid.order {
      if @is_worth_trying(cell, done) { untried.has(done) }
    }

    is_allowed = if cell is some(place) { @board.allows(place, value) } else { true }
    if is_allowed and (@chosen.named[value] or value == unnamed) { untried.push(value) }
  }

  prove every full: Grid {
    if @problem().fits(full, @chosen) { @problem().can_go_on(@chosen, cell, untried) }
  } by {
    some_value_works(self, cell, untried, full)
  }

  untried
}

// Makes a walk that has ended count as one of a sheet that asks at least as much. That's sound
// because a walk's only claim, once it has ended, is that there's no example if it says so. A table
// that it found needn't suit the new sheet.
pub fn Walk.widen_to(edit self, sheet: Sheet) {
  proved require @is_sound() and @outcome is not none and asks_no_more(@sheet, sheet)
  claim @sheet == sheet and @is_sound()

  @sheet = proof_only(sheet)
}

// A walk, and the amount of work at which it gives up. That includes the work of setting it up.
pub data BoundedWalk { walk: Walk, budget: Int }

pub fn BoundedWalk.work(edit self) {
  proved require @walk.is_sound()
  claim @walk.sheet == old @walk.sheet and @walk.is_sound()

  @walk.work(@budget)
}

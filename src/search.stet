// A bounded search for a way to finish the table. It first chooses elements at which each law to
// break will fail, and then values for the empty cells, going back whenever a choice can't work.
//
// A bad early choice can take for ever to refute, so it starts again now and then, in a different
// order and with more patience. A round that runs out of choices has shown that there's no table.
import random
import ./board { Board, Conflict, Constraint, Position }
import ./grid { Cell, Element, Grid, max_order }
import ./law { Law }
import ./sheet { Sheet }
import ./substitution { Substitution }
import ./symmetry { has_entry_with }

// These are amounts of `Board.work`.
pub const usual_budget = 2_000_000_000
const slice_size = 4_000_000
const first_patience = 1_000_000

// Every substitution of the laws to obey is kept in memory, and is set up in one go.
const max_setup = 8_000_000

pub type Outcome = found(Grid) | impossible | out_of_steps | too_many_substitutions

// The elements that the entries, the laws or the choices so far mention. Nothing tells the others
// apart, so only one of those is worth trying.
type Named = [Bool; max_order]

// What has been chosen, apart from the board: the number of laws to break that have their elements,
// and the elements so far for the next one.
type Chosen { named: Named, broken_count: Size = 0, values: Substitution = [] }

// A choice for a cell, or else for the next variable of a law to break, with the state before it.
type Choice { cell: Cell?, untried: List<Element>, position: Position, chosen: Chosen }

pub type Search {
  pub readonly outcome: Outcome? = none,
  board: Board,
  // The board's laws begin with these.
  laws_to_break: List<Law>,
  chosen: Chosen,
  choices: List<Choice> = [],
  budget: Int,
  round: Int = 0,
  patience: Int = first_patience,
  round_end: Int = 0,
  rng: random.Rng,
}

pub fn Search.new(sheet: Sheet, seed: u64, budget: Int = usual_budget) -> Search {
  laws_to_break = sheet.laws_to(:to_break)
  laws = laws_to_break + sheet.laws_to(:to_obey)
  var search = Search {
    board: Board.new(sheet.entries, laws),
    laws_to_break,
    chosen: Chosen { named: named_by(sheet.entries, laws) },
    budget,
    rng: random.new(seed),
  }

  search.set_up(laws) catch Conflict(_) { search.outcome = :impossible }
  search
}

fn named_by(entries: Grid, laws: [Law]) -> Named {
  claim every element: Element {
    if has_entry_with(entries, element) or any law in laws { law.names(element) } {
      result[element]
    }
  }

  var named = [false; max_order]
  for at, law in laws {
    invariant every element: Element {
      if any done in laws[..at] { done.names(element) } { named[element] }
    }

    name_all(edit named, law.elements())
  }

  cells = entries.cells()
  for at, cell in cells {
    invariant every element: Element {
      if any law in laws { law.names(element) } { named[element] }
    }

    invariant every done in cells[..at] {
      if entries.at(done) is some(value) { named[done.row] and named[done.column] and named[value] }
    }

    value = entries.at(cell) else continue
    name_all(edit named, [cell.row, cell.column, value])
  }

  named
}

fn name_all(edit named: Named, elements: [Element]) {
  claim every element: Element {
    named[element] == ((old named)[element] or elements.has(element))
  }

  for element in elements { named[element] = true }
}

fn Search.set_up(edit self, laws: [Law]) {
  for index in @laws_to_break.size..laws.size {
    var values = substitution.first(laws[index])
    loop {
      @board.constrain(Constraint { law: index, values })
      if @board.work > max_setup {
        @outcome = :too_many_substitutions
        return
      }

      if not substitution.advance(edit values, @board.grid.order) { break }
    }
  }

  @round_end = @board.work + @patience
  @constrain_ready_laws()
  @open_choice()
}

pub fn Search.percent_used(self) -> Int { @board.work * 100 / @budget }

// Searches for a few hundredths of a second, or until there's an outcome.
pub fn Search.work(edit self) {
  slice_end = @board.work + slice_size
  while @outcome is none and @board.work < slice_end {
    if @board.work >= @budget {
      @outcome = :out_of_steps
    } else if @board.work >= @round_end {
      @start_again()
    } else {
      @try_next_value() catch Conflict(_) {}
    }
  }
}

fn Search.start_again(edit self) {
  @round += 1
  @patience += @patience / 8
  @round_end = @board.work + @patience
  first = @choices[0]
  @board.go_back(first.position)
  @chosen = first.chosen
  @choices.clear()
  @open_choice()
}

fn Search.try_next_value(edit self) {
  edit choice = @choices[@choices.size - 1]
  value = choice.untried.pop() else {
    _ = @choices.pop()
    if @choices.is_empty() { @outcome = :impossible }
    return
  }

  @board.go_back(choice.position)
  @chosen = choice.chosen
  @chosen.named[value] = true
  if choice.cell is some(cell) {
    @board.fill(cell, value)
  } else {
    @chosen.values.push(value)
    @constrain_ready_laws()
  }

  @open_choice()
}

// A law to break is ready once each of its variables has an element.
fn Search.constrain_ready_laws(edit self) {
  while @laws_to_break.get(@chosen.broken_count) is some(law)
      and law.variables.size == @chosen.values.size {
    values = replace(edit @chosen.values, [])
    @board.constrain(Constraint { law: @chosen.broken_count, values, must_differ: true })
    @chosen.broken_count += 1
  }
}

fn Search.open_choice(edit self) {
  var cell: Cell? = none
  if @chosen.broken_count == @laws_to_break.size {
    next = @board.contested_cell() else @tightest_cell() else {
      @outcome = :found(@board.grid)
      return
    }

    @chosen.named[next.row] = true
    @chosen.named[next.column] = true
    cell = next
  }

  var untried = List<Element>()
  unnamed = @chosen.named.find(false)
  for value in reverse 0..@board.grid.order {
    is_allowed = if cell is some(place) { @board.allows(place, value) } else { true }
    if is_allowed and (@chosen.named[value] or value == unnamed) { untried.push(value) }
  }

  // Small values first suits laws such as associativity, and a random order suits others.
  if cell is none or @round % 2 == 1 { @rng.shuffle(edit untried) }
  @choices.push(Choice { cell, untried, position: @board.position(), chosen: @chosen })
}

// The empty cell with the fewest values left, among those that name the fewest new elements.
fn Search.tightest_cell(self) -> Cell? {
  empty = @board.grid.empty_cells()
  try empty.min_by(cell => {
    is_new = not @chosen.named[cell.row] or not @chosen.named[cell.column]
    (is_new, @board.allowed_count(cell), max(cell.row, cell.column))
  })
}

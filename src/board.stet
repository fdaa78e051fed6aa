// The table that a search works on. It draws the same conclusions as a Deduction, but keeps no
// reasons, can go back to an earlier position, and looks only at the statements that a new entry
// affects: each side of each one waits at the first empty cell that it needs.
//
// Its claims say that it never loses a table: one that it admits, and that suits a new constraint
// or entry, causes no conflict and is still admitted.
import ./check { Check }
import ./grid { Cell, Element, Grid, max_order }
import ./law { Law }
import ./meaning { extends, fails_at, is_full, is_substitution, obeys, value_of }
import ./proofs/filling
import ./substitution { Substitution }
import ./trial {
  Progress, breaking_values, deciding_cell, foretells, hangs_on, opening, progress, spoiling_values,
}

const cell_count = max_order * max_order

// The most substitutions that are checked in one go, which is all of four variables in any table.
const max_checked = 4096

// A law with elements for its variables, at which it has to hold, or else has to fail.
pub data Constraint { law: Size, values: Substitution, must_fail: Bool = false }

// One side of a statement. There can be millions of these, so they're kept small.
type Watch { constraint: Size, statement: u32, is_left: Bool }

// Constraints and watches are only ever added, so their counts are enough to go back by.
pub type Position {
  grid: Grid,
  ruled_out: [[Bool; max_order]; cell_count],
  constraint_count: Size,
  watch_counts: List<Size>,
  pub readonly constraints: ProofOnly<List<Constraint>>,
}
  claim @constraint_count == @constraints.size

// The board has no solution, and has to be put back to an earlier position.
pub data Conflict {}

pub type Board {
  pub readonly grid: Grid,
  // How many variables, elements and products have been looked at, as a measure of time.
  pub readonly work: Int = 0,
  pub readonly laws: List<Law>,
  law_sizes: List<Int>,
  ruled_out: [[Bool; max_order]; cell_count] = [[false; max_order]; cell_count],
  pub readonly constraints: List<Constraint> = [],
  watches: List<List<Watch>>,
  // Cells that have been filled, whose watches haven't been looked at yet.
  fresh: List<Cell> = [],
}

fn slot(cell: Cell) -> Size { cell.row * max_order + cell.column }

pub spec fn meets(full: Grid, constraint: Constraint, laws: [Law]) -> Bool {
  laws.get(constraint.law) is some(law)
    and if constraint.must_fail {
      fails_at(law, full, constraint.values)
    } else {
      obeys(full, law) and is_substitution(constraint.values, law.variables.size, full.order)
    }
}

spec fn avoids(full: Grid, ruled_out: [[Bool; max_order]; cell_count]) -> Bool {
  every cell: Cell {
    if full.at(cell) is some(value) { not ruled_out[slot(cell)][value] }
  }
}

// Nothing on the board speaks against this way to finish it.
pub spec fn Board.admits(self, full: Grid) -> Bool {
  is_full(full)
    and extends(full, @grid)
    and avoids(full, @ruled_out)
    and every constraint in @constraints { meets(full, constraint, @laws) }
}

pub spec fn Position.admits(self, full: Grid, laws: [Law]) -> Bool {
  is_full(full)
    and extends(full, @grid)
    and avoids(full, @ruled_out)
    and every constraint in @constraints { meets(full, constraint, laws) }
}

pub fn Board.new(grid: Grid, laws: List<Law>) -> Board {
  claim result.laws == laws
  claim every full: Grid {
    if is_full(full) and extends(full, grid) { result.admits(full) }
  }

  Board { grid, laws, law_sizes: laws.map(law => law.size()), watches: List.filled(cell_count, []) }
}

pub fn Board.position(self) -> Position {
  claim result.constraints == @constraints
  claim every full: Grid { result.admits(full, @laws) == @admits(full) }

  Position {
    grid: @grid,
    ruled_out: @ruled_out,
    constraint_count: @constraints.size,
    watch_counts: @watches.map(waiting => waiting.size),
    constraints: proof_only(@constraints),
  }
}

pub fn Board.go_back(edit self, position: Position) {
  claim @laws == old @laws
  claim if position.constraints.is_prefix_of(old @constraints) {
    @constraints == position.constraints
      and every full: Grid { @admits(full) == position.admits(full, @laws) }
  }

  @grid = position.grid
  @ruled_out = position.ruled_out
  @constraints.truncate(position.constraint_count)
  for index, count in position.watch_counts { @watches[index].truncate(count) }
  @fresh.clear()
}

pub fn Board.allows(self, cell: Cell, value: Element) -> Bool {
  claim every full: Grid {
    if @admits(full) and full.at(cell) == value { result }
  }

  not @ruled_out[slot(cell)][value]
}

pub fn Board.allowed_count(self, cell: Cell) -> Int {
  @ruled_out[slot(cell)][..@grid.order].count(is_out => not is_out)
}

// Some statement can't be worked out any further until this empty cell is filled.
pub fn Board.is_awaited(self, cell: Cell) -> Bool { not @watches[slot(cell)].is_empty() }

pub fn Board.constrain(edit self, take constraint: Constraint) {
  claim @laws == old @laws and @constraints == old @constraints + [constraint]
  claim every full: Grid {
    if (old self).admits(full) and meets(full, constraint, @laws) { succeeds and @admits(full) }
  }

  @constraints.push(constraint)
  index = @constraints.size - 1
  for at in 0..@laws[@constraints[index].law].statements.size {
    (left, right) = @sides(index, at)
    @wait(Watch { constraint: index, statement: u32(at), is_left: true }, left)
    @wait(Watch { constraint: index, statement: u32(at), is_left: false }, right)

    // A law that has to hold is looked at whole, so once is enough.
    if at == 0 or @constraints[index].must_fail { @narrow(index, at, left, right) }
  }

  @follow_up()
}

pub fn Board.fill(edit self, cell: Cell, value: Element) {
  claim @laws == old @laws and @constraints == old @constraints
  claim every full: Grid {
    if (old self).admits(full) and full.at(cell) == value { succeeds and @admits(full) }
  }

  @place(cell, value)
  @follow_up()
}

// It's a conflict if the table is seen to obey this law, since it can then never break it.
pub fn Board.check_breakable(edit self, index: Size) {
  claim @laws == old @laws and @constraints == old @constraints
  claim every full: Grid {
    if (old self).admits(full) and meaning.breaks(full, @laws[index]) { succeeds and @admits(full) }
  }

  var check = Check.new(@laws[index], @grid)
  while check.verdict() is :checking and check.checked_count() < max_checked { check.run(1) }
  @work += check.checked_count() * @law_sizes[index]
  if check.verdict() is not :obeyed { return }
  prove every full: Grid {
    if extends(full, @grid) { not meaning.breaks(full, @laws[index]) }
  } by {
    filling.obedience_lasts(@laws[index], @grid, full)
  }

  fail Conflict {}
}

// The first empty cell that holds up a constraint which has to fail.
pub fn Board.contested_cell(self) -> Cell? {
  claim if result is some(cell) {
    every full: Grid {
      if @admits(full) { full.has(cell) }
    }
  }

  for _, constraint in reverse @constraints {
    if not constraint.must_fail { return none }
    for statement in @laws[constraint.law].statements {
      if progress(statement.left, @grid, constraint.values) is :needs(cell, _) { return cell }
      if progress(statement.right, @grid, constraint.values) is :needs(cell, _) { return cell }
    }
  }

  none
}

fn Board.place(edit self, cell: Cell, value: Element) {
  @grid.set(cell, value)
  @fresh.push(cell)
}

fn Board.follow_up(edit self) {
  claim @laws == old @laws and @constraints == old @constraints
  claim every full: Grid {
    if (old self).admits(full) { succeeds and @admits(full) }
  }

  while @fresh.pop() is some(cell) {
    invariant every full: Grid {
      if (old self).admits(full) { @admits(full) }
    }

    // Nothing new waits at a cell that's filled, so this list doesn't change.
    for index in 0..@watches[slot(cell)].size {
      watch = @watches[slot(cell)][index]
      (left, right) = @sides(watch.constraint, watch.statement)
      @wait(watch, if watch.is_left { left } else { right })
      @narrow(watch.constraint, watch.statement, left, right)
    }
  }
}

spec fn Board.has_sides(self, index: Size, at: Size, left: Progress, right: Progress) -> Bool {
  @constraints.get(index) is some(constraint)
    and @laws.get(constraint.law) is some(law)
    and law.statements.get(at) is some(statement)
    and foretells(left, statement.left, @grid, constraint.values)
    and foretells(right, statement.right, @grid, constraint.values)
}

fn Board.sides(edit self, index: Size, at: Size) -> (Progress, Progress) {
  claim @has_sides(index, at, result.0, result.1)

  constraint = @constraints[index]
  statement = @laws[constraint.law].statements[at]
  left = progress(statement.left, @grid, constraint.values)
  (left, progress(statement.right, @grid, constraint.values))
}

fn Board.wait(edit self, watch: Watch, side: Progress) {
  if side is :needs(cell, _) { @watches[slot(cell)].push(watch) }
}

// Draws what follows from the sides of one of a constraint's statements.
inline fn Board.narrow(edit self, index: Size, at: Size, left: Progress, right: Progress) {
  proved require @has_sides(index, at, left, right)
  claim @laws == old @laws and @constraints == old @constraints
  claim every full: Grid {
    if (old self).admits(full) { succeeds and @admits(full) }
  }

  @work += @law_sizes[@constraints[index].law]
  must_fail = @constraints[index].must_fail
  law = @laws[@constraints[index].law]
  values = @constraints[index].values
  if not must_fail and not hangs_on(law, at, @grid, values) {
    if opening(law, @grid, values) is some(found) { @try_each_value(index, found.cell) }
    return
  }

  // Either this statement is all that can keep the law, or none of them may.
  statement = law.statements[at]
  must_differ = statement.keeps_by_differing() != must_fail
  prove every full: Grid {
    if @admits(full) {
      value_of(statement.left, full, values) is some(a)
        and value_of(statement.right, full, values) is some(b)
        and (a != b) == must_differ
    }
  } by {
    if not must_fail { filling.last_statement_keeps(law, at, values, @grid, full) }
  }

  match (left, right) {
    (:known(a), :known(b)) => if (a != b) != must_differ { fail Conflict {} }
    (:needs(cell, true), :known(value)) | (:known(value), :needs(cell, true)) => {
      var wrong = [not must_differ; max_order]
      wrong[value] = must_differ
      @rule_out(cell, wrong)
    }
    (:needs(cell, false), :known(value)) | (:known(value), :needs(cell, false))
        if not must_fail => {
      // This is what trying the whole law would find, without working out the known side again.
      side = if left is :known(_) { statement.right } else { statement.left }
      wrong = spoiling_values(side, value, must_differ, values, @grid, cell)
      @work += @law_sizes[@constraints[index].law] * @grid.order
      @rule_out(cell, wrong)
    }
    else => if not must_fail and deciding_cell(left, right) is some(cell) {
      @try_each_value(index, cell)
    }
  }
}

spec fn Board.must_hold(self, index: Size) -> Bool {
  @constraints.get(index) is some(constraint) and not constraint.must_fail
}

fn Board.try_each_value(edit self, index: Size, cell: Cell) {
  proved require @must_hold(index)
  claim @laws == old @laws and @constraints == old @constraints
  claim every full: Grid {
    if (old self).admits(full) { succeeds and @admits(full) }
  }

  @work += @law_sizes[@constraints[index].law] * @grid.order
  constraint = @constraints[index]
  breaks = breaking_values(@laws[constraint.law], constraint.values, @grid, cell)
  @rule_out(cell, breaks)
}

fn Board.rule_out(edit self, cell: Cell, values: [Bool; max_order]) {
  claim @laws == old @laws and @constraints == old @constraints
  claim every full: Grid {
    if (old self).admits(full) and full.at(cell) is some(value) and not values[value] {
      succeeds and @admits(full)
    }
  }

  edit ruled_out = @ruled_out[slot(cell)]
  for value in 0..@grid.order {
    if values[value] { ruled_out[value] = true }
  }

  left = ruled_out[..@grid.order]
  only = left.find(false) else fail Conflict {}
  if not left[only + 1..].has(false) { @place(cell, only) }
}

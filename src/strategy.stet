// The order in which a walk tries things: which cell comes next, and how its rounds go. Nothing
// here can make an answer wrong, but any change can alter which table is found, and how soon.
import ./board { Board }
import ./grid { Cell, max_order }

// A plain walk suits laws that touch every cell. A focused one suits laws about just a few, since
// it learns from its conflicts which cells matter. It has to start again to use what it has
// learned, so its rounds begin short and grow fast.
//
// - Each round is longer than the last by one part in `growth`.
// - In a scout's try, the first round gets one part in `first_share` of the steps. Running out of
//   choices takes a plain walk as long in one order as in another, so it needs only one round.
// - With few tables to try, a try gets `room` times as many steps, so that a plain walk reaches a
//   round that fills the cells first.
pub table Strategy | growth: Int | first_share: Int | room: Int {
  plain            | 8           | 1                | 4
  focused          | 1           | 32               | 1
}

// How often a value in each cell has led to a conflict.
pub type ConflictCounts = [[Int; max_order]; max_order]

// The empty cell to fill next. `named` marks the elements that something mentions already.
pub fn Strategy.best_cell(
  self,
  board: Board,
  named: [Bool; max_order],
  conflicts: ConflictCounts,
) -> Cell? {
  claim if result is some(cell) { board.grid.has(cell) }

  empty = board.grid.empty_cells()
  match self {
    // The one with the fewest values left, among those that need no new element.
    :plain => try empty.min_by(cell => {
      (is_new(cell, named), board.allowed_count(cell), max(cell.row, cell.column))
    })

    // The same, weighed against the cell's conflicts. A cell that no law is waiting for is left to
    // the end, or each of its values would be tried in vain on the way back from every conflict.
    :focused => try empty.min_by(cell => {
      weighed = F64(board.allowed_count(cell)) / F64(1 + conflicts[cell.row][cell.column])
      (not board.is_awaited(cell), is_new(cell, named), weighed, max(cell.row, cell.column))
    })
  }
}

fn is_new(cell: Cell, named: [Bool; max_order]) -> Bool {
  not named[cell.row] or not named[cell.column]
}

// A bad early choice can take for ever to refute, so a walk starts again after `patience` steps, in
// a different order and with more patience.
pub data Round { number: Int = 1, patience: Int }

const shuffled_every = 2
const cells_first_every = 3

pub fn Round.next(self, strategy: Strategy) -> Round {
  Round { number: @number + 1, patience: @patience + @patience / strategy.growth }
}

// Trying a cell's small values first suits laws such as associativity, and a random order suits
// others.
pub fn Round.shuffles_values(self) -> Bool { @number % shuffled_every == 0 }

// The other rounds always begin by choosing where the laws to break will fail.
pub fn Round.may_fill_cells_first(self) -> Bool { @number % cells_first_every == 0 }

// The state of the editor, and what the user can do to it. Nothing here knows about the screen.
import ./grid { Cell, Grid, Order, max_order }

pub data App {
  entries: Grid,
  cursor: Cell = Cell { row: 0, column: 0 },
  // The answer to the last command, if it needs one.
  notice: Text = "",
}

pub fn App.new(order: Order) -> App { App { entries: Grid.new(order) } }

// The cursor stops at the edges.
pub fn App.move_cursor(edit self, down: Int, right: Int) {
  last = @entries.order - 1
  @cursor = Cell {
    row: (@cursor.row + down).clamp(0, last),
    column: (@cursor.column + right).clamp(0, last),
  }
}

pub fn App.enter(edit self, digit: Size) {
  if digit >= @entries.order { return @notice.add("This table has no element {digit}.") }
  @entries.set(@cursor, digit)
}

pub fn App.erase(edit self) { @entries.erase(@cursor) }

pub fn App.resize(edit self, change: Int) {
  order = Order.of(@entries.order + change)
    else return @notice.add("A table has 1 to {max_order} elements.")

  @entries = @entries.resized(order)
  @move_cursor(0, 0)
}

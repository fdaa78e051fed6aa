// A multiplication table, some of whose cells may be empty.

pub const max_order = 8

// The number of elements. They're named 0 to order - 1.
pub type Order = Int where 1 <= it <= max_order
pub type Element = Int where 0 <= it < max_order

// The place of the product row·column.
pub data Cell { row: Element, column: Element }

pub fn Cell.text(self) -> Text { "{@row}·{@column}" }

pub type Grid { pub readonly order: Order, products: [[Element?; max_order]; max_order] }
  // A table mentions only its own elements.
  claim every cell: Cell {
    if @products[cell.row][cell.column] is some(value) {
      cell.row < @order and cell.column < @order and value < @order
    }
  }

pub fn Grid.new(order: Order) -> Grid { Grid { order, products: [[none; max_order]; max_order] } }

pub fn Grid.at(self, cell: Cell) -> Element? { @products[cell.row][cell.column] }

pub fn Grid.has(self, cell: Cell) -> Bool { cell.row < @order and cell.column < @order }

pub fn Grid.set(edit self, cell: Cell, value: Element) {
  require @has(cell) and value < @order

  @products[cell.row][cell.column] = value
}

pub fn Grid.erase(edit self, cell: Cell) { @products[cell.row][cell.column] = none }

// The table as it would be after `set`.
pub spec fn Grid.with_entry(self, cell: Cell, value: Element) -> Grid {
  claim result.order == @order and every other: Cell {
    if other == cell and @has(cell) and value < @order {
      result.at(other) == value
    } else {
      result.at(other) == @at(other)
    }
  }

  if not @has(cell) or value >= @order { return self }
  var products = @products
  products[cell.row][cell.column] = value
  Grid { order: @order, products }
}

// Lists the cells row by row.
pub fn Grid.cells(self) -> List<Cell> {
  claim every cell: Cell { result.has(cell) == @has(cell) }

  var cells = List<Cell>()
  for row in 0..@order {
    for column in 0..@order {
      invariant every cell: Cell {
        cells.has(cell)
          == (@has(cell) and (cell.row < row or (cell.row == row and cell.column < column)))
      }

      cells.push(Cell { row, column })
    }
  }

  cells
}

pub fn Grid.empty_cells(self) -> List<Cell> {
  claim every cell: Cell { result.has(cell) == (@has(cell) and @at(cell) is none) }

  @cells().filter(cell => @at(cell) is none)
}

// Keeps the entries that mention only elements of the new table.
pub fn Grid.resized(self, order: Order) -> Grid {
  claim result.order == order
  claim if @fits(order) {
    every cell: Cell { result.at(cell) == @at(cell) }
  }

  var resized = Grid.new(order)
  cells = resized.cells()
  for at, cell in cells {
    invariant if @fits(order) {
      every each: Cell {
        resized.at(each) == if cells[..at].has(each) { @at(each) } else { none }
      }
    }

    if @at(cell) is some(value) and value < order { resized.set(cell, value) }
  }

  resized
}

// A table of this order has every element that an entry mentions.
pub spec fn Grid.fits(self, order: Order) -> Bool {
  every cell: Cell {
    if @at(cell) is some(value) { cell.row < order and cell.column < order and value < order }
  }
}

// The smallest table that keeps every entry.
pub fn Grid.least_order(self) -> Order {
  claim every order: Order { @fits(order) == (result <= order) }

  var highest: Element = 0
  cells = @cells()
  for at, cell in cells {
    invariant every done in cells[..at] {
      if @at(done) is some(value) { max(value, max(done.row, done.column)) <= highest }
    }

    value = @at(cell) else continue
    highest = max(max(highest, value), max(cell.row, cell.column))
  }

  highest + 1
}

// Writes each row as its digits, with a dot for an empty cell.
pub fn Grid.rows(self) -> List<Text> {
  List.filled_by(@order, row => {
    var text = ""
    for column in 0..@order {
      text.add(if @at(Cell { row, column }) is some(value) { "{value}" } else { "." })
    }

    text
  })
}

// Reads what `rows` writes. Returns none unless it's a square table of its own elements.
pub fn Grid.from_rows(rows: [Text]) -> Grid? {
  var grid = Grid.new(try Order.of(rows.size))
  if rows.any(row => row.size != grid.order) { return none }
  for cell in grid.cells() {
    symbol = rows[cell.row][cell.column]
    if symbol == '.' { continue }
    value = try symbol.to_digit(10)
    if value >= grid.order { return none }
    grid.set(cell, value)
  }

  grid
}

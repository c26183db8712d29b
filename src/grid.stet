// The squares that the game is played on. Each is drawn two characters wide, so the grid fills a
// terminal of 80 columns.

pub const columns = 40
pub const rows = 17

pub type Column = Int where 0 <= it < columns
pub type Row = Int where 0 <= it < rows
pub data Cell { x: Column, y: Row }

pub table Direction | dx: Int | dy: Int {
  north             | 0       | -1
  east              | 1       | 0
  south             | 0       | 1
  west              | -1      | 0
}

// Returns none for a position that's off the grid.
pub fn cell_at(x: Int, y: Int) -> Cell? { Cell { x: try Column.of(x), y: try Row.of(y) } }

pub const all_cells: List<Cell> =
  List.filled_by(columns * rows, i => { Cell { x: i % columns, y: i / columns } })

// The cell's position in `all_cells`.
pub fn Cell.index(self) -> Size { @y * columns + @x }

// The build works this out, since a proof can't look inside a table as long as `all_cells`.
const is_in_index_order: Bool = has_index_order(all_cells)

fn has_index_order(cells: [Cell]) -> Bool {
  cells.size == columns * rows and every i, cell in cells { cell.index() == i }
}

pub proof fn all_cells_are_in_index_order() {
  claim all_cells.size == columns * rows and every i, cell in all_cells { cell.index() == i }

  prove is_in_index_order
}

pub fn Cell.neighbor(self, direction: Direction) -> Cell? {
  cell_at(@x + direction.dx, @y + direction.dy)
}

// The number of steps between two cells, with nothing in the way.
pub fn Cell.steps_to(self, other: Cell) -> Size { (@x - other.x).abs() + (@y - other.y).abs() }

// The square of the distance in a straight line.
pub fn Cell.distance_squared(self, other: Cell) -> Size {
  (across, down) = ((@x - other.x).abs(), (@y - other.y).abs())
  across * across + down * down
}

// Whether the cells are the same, or share a side or a corner.
pub fn Cell.touches(self, other: Cell) -> Bool {
  claim result == (@distance_squared(other) <= 2)

  (@x - other.x).abs() <= 1 and (@y - other.y).abs() <= 1
}

test "the grid has edges" {
  corner = Cell { x: 0, y: 0 }
  expect corner.neighbor(:north) is none and corner.neighbor(:west) is none
  expect corner.neighbor(:east) == Cell { x: 1, y: 0 }
  expect Cell { x: 39, y: 16 }.neighbor(each(Direction.east, Direction.south)) is none
}

test "a cell's index finds it again" (cell: Cell) { expect all_cells[cell.index()] == cell }

// The ground, and where an animal can walk on it.
import ./grid { Cell, Direction }

pub type Ground = long_grass | short_grass | thorns | roots | water | burrow

pub type Land { grounds: [Ground; grid.columns * grid.rows] }

// Returns a land of nothing but long grass.
pub fn Land.new() -> Land { Land { grounds: [:long_grass; grid.columns * grid.rows] } }

pub fn Land.at(self, cell: Cell) -> Ground { @grounds[cell.index()] }

pub fn Land.set(edit self, cell: Cell, ground: Ground) { @grounds[cell.index()] = ground }

pub fn Land.is_walkable(self, cell: Cell) -> Bool { @at(cell) is not :thorns }

// Returns none if thorns or the edge of the grid are in the way.
pub fn Land.step(self, from: Cell, direction: Direction) -> Cell? {
  to = try from.neighbor(direction)
  if @is_walkable(to) { to } else { none }
}

test "thorns and the edge can't be walked into" {
  var land = Land.new()
  land.set(Cell { x: 1, y: 0 }, :thorns)
  corner = Cell { x: 0, y: 0 }
  expect land.step(corner, each(Direction.north, Direction.east, Direction.west)) is none
  expect land.step(corner, :south) == Cell { x: 0, y: 1 }
}

// Ways to set a scene, which the other tests share.
import ./grid { Cell }
import ./land { Ground, Land }

pub fn at(x: grid.Column, y: grid.Row) -> Cell { Cell { x, y } }

// Draws the top left of a land, whose other cells are long grass. `.` is short grass, `#` is
// thorns, and anything else is long grass.
pub fn land_of(picture: [Str]) -> Land {
  var result = Land.new()
  for y, line in picture {
    for x, symbol in line.bytes {
      if symbol == '.' { result.set(at(x, y), :short_grass) }
      if symbol == '#' { result.set(at(x, y), :thorns) }
    }
  }

  result
}

// A patch of ground, from which a test with generated inputs builds a land. They crowd into one
// corner, so that things are often near enough to matter.
pub data Patch { spot: Spot, ground: Ground }
pub data Spot { x: Near, y: Near }
pub type Near = Int where 0 <= it < 12

pub fn Spot.cell(self) -> Cell { at(@x, @y) }

pub fn land_with(patches: [Patch], base: Ground) -> Land {
  var result = Land.new()
  for cell in grid.all_cells { result.set(cell, base) }
  for patch in patches { result.set(patch.spot.cell(), patch.ground) }
  result
}

// Makes up the country for one day: a burrow at each end, with roots and water in between.
import random { Rng }
import ./grid { Cell }
import ./land { Ground, Land }

pub data Savanna { land: Land, start: Cell, roots: Cell, water: Cell, burrow: Cell }

const lawn_count = 5
const thicket_count = 22

// The grass is short this far around each stop, as a squared distance.
const clearing_size = 5

pub fn generate(edit rng: Rng) -> Savanna {
  // One stop is in the north and one in the south, so that the way zigzags.
  is_north_first = rng.below(2) == 0
  first = stop_between(edit rng, 12, 16, is_north_first)
  second = stop_between(edit rng, 23, 27, not is_north_first)
  (roots, water) = if rng.below(2) == 0 { (first, second) } else { (second, first) }
  start = Cell { x: 2, y: rng.between(3, 13) }
  burrow = Cell { x: 37, y: rng.between(3, 13) }

  var land = Land.new()
  for _ in 0..lawn_count { graze_lawn(edit land, edit rng) }
  for _ in 0..thicket_count {
    grow_thicket(edit land, edit rng, [start, roots, water, burrow])
  }

  make_stop(edit land, start, :short_grass)
  make_stop(edit land, roots, :roots)
  make_stop(edit land, water, :water)
  make_stop(edit land, burrow, :burrow)
  Savanna { land, start, roots, water, burrow }
}

fn stop_between(edit rng: Rng, west: grid.Column, east: grid.Column, is_north: Bool) -> Cell {
  Cell {
    x: rng.between(west, east),
    y: if is_north { rng.between(2, 4) } else { rng.between(12, 14) },
  }
}

fn any_cell(edit rng: Rng) -> Cell { grid.all_cells[rng.below(grid.all_cells.size)] }

// A lawn is a few overlapping discs of short grass.
fn graze_lawn(edit land: Land, edit rng: Rng) {
  var center = any_cell(edit rng)
  for _ in 0..3 {
    shorten_grass(edit land, center, rng.between(1, 4))
    center = grid.cell_at(center.x + rng.between(-2, 2), center.y + rng.between(-1, 1)) else return
  }
}

fn shorten_grass(edit land: Land, center: Cell, size: Int) {
  for cell in grid.all_cells {
    if cell.distance_squared(center) <= size { land.set(cell, :short_grass) }
  }
}

// A thicket is a small rectangle that touches no other. So there's always a way around it, and
// thorns never close off any ground.
fn grow_thicket(edit land: Land, edit rng: Rng, stops: [Cell]) {
  corner = any_cell(edit rng)
  (width, height) = (rng.between(1, 3), rng.between(1, 3))
  thicket = grid.all_cells.filter(cell => {
    0 <= cell.x - corner.x < width and 0 <= cell.y - corner.y < height
  })

  others = grid.all_cells.filter(cell => land.at(cell) is :thorns)
  is_crowded = thicket.any(cell => {
    others.any(other => other.touches(cell))
      or stops.any(stop => stop.distance_squared(cell) <= 2 * clearing_size)
  })

  if is_crowded { return }
  for cell in thicket { land.set(cell, :thorns) }
}

fn make_stop(edit land: Land, center: Cell, ground: Ground) {
  shorten_grass(edit land, center, clearing_size)
  land.set(center, ground)
}

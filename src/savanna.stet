// Makes up the country for one day: a burrow at each end, with roots and water in between.
import random { Rng }
import ./grid { Cell }
import ./hunter { Hunter, Species }
import ./land { Ground, Land }

pub data Savanna {
  land: Land,
  start: Cell,
  roots: Cell,
  water: Cell,
  burrow: Cell,
  // The number of steps from dawn to nightfall.
  daylight: Size,
  hunters: List<Hunter> = [],
}

// The day lasts this many steps longer than the shortest walk would take.
const spare_daylight = 90

const lawn_count = 4
const thicket_count = 22

// The grass is short this far around each stop, as a squared distance.
const clearing_size = 5

// A hunter starts at least this far east, out of sight of the family.
const first_hunter_column = 14

// A beat is long, so that a hunter passes by and is then gone for a good while.
const shortest_beat = 24

// A hunter rests at least this far from every stop, as a squared distance, so that it can't keep
// one closed.
const lair_distance = 45

pub fn generate(edit rng: Rng, species: [Species]) -> Savanna {
  // One stop is in the north and one in the south, so that the way zigzags.
  is_north_first = rng.below(2) == 0
  first = stop_between(edit rng, 13, 15, is_north_first)
  second = stop_between(edit rng, 25, 27, not is_north_first)
  (roots, water) = if rng.below(2) == 0 { (first, second) } else { (second, first) }
  start = Cell { x: 2, y: rng.between(3, 13) }
  burrow = Cell { x: 37, y: rng.between(3, 13) }

  var land = Land.new()
  for _ in 0..lawn_count { graze_lawn(edit land, edit rng) }
  for _ in 0..thicket_count {
    grow_thicket(edit land, edit rng, [start, roots, water, burrow])
  }

  make_stop(edit land, start, :short_grass)
  make_stop(edit land, roots, :roots)
  make_stop(edit land, water, :water)
  make_stop(edit land, burrow, :burrow)

  var hunters = List<Hunter>()
  for kind in species {
    hunters.push(place_hunter(edit rng, land, kind, [roots, water, burrow]))
  }

  daylight = walk_length(land, [start, first, second, burrow]) + spare_daylight
  Savanna { land, start, roots, water, burrow, daylight, hunters }
}

fn walk_length(land: Land, stops: [Cell]) -> Size {
  var length = 0
  for i in 1..stops.size {
    length += land.routes_to(stops[i]).steps_from(stops[i - 1])
      else panic("thorns close nothing off")
  }

  length
}

fn place_hunter(edit rng: Rng, land: Land, species: Species, stops: [Cell]) -> Hunter {
  lairs = grid.all_cells.filter(cell => {
    land.is_walkable(cell) and stops.all(stop => stop.distance_squared(cell) >= lair_distance)
  })

  starts = lairs.filter(cell => cell.x >= first_hunter_column)
  from = rng.choice(starts) else panic("the stops leave room for a lair")
  ends = lairs.filter(cell => cell.steps_to(from) >= shortest_beat)
  to = rng.choice(ends) else panic("some corner is far from any start")
  Hunter.new(species, from, to)
}

fn stop_between(edit rng: Rng, west: grid.Column, east: grid.Column, is_north: Bool) -> Cell {
  Cell {
    x: rng.between(west, east),
    y: if is_north { rng.between(2, 4) } else { rng.between(12, 14) },
  }
}

fn any_cell(edit rng: Rng) -> Cell { grid.all_cells[rng.below(grid.all_cells.size)] }

// A lawn is a few overlapping discs of short grass.
fn graze_lawn(edit land: Land, edit rng: Rng) {
  var center = any_cell(edit rng)
  for _ in 0..3 {
    shorten_grass(edit land, center, rng.between(1, 4))
    center = grid.cell_at(center.x + rng.between(-2, 2), center.y + rng.between(-1, 1)) else return
  }
}

fn shorten_grass(edit land: Land, center: Cell, size: Int) {
  for cell in grid.all_cells {
    if cell.distance_squared(center) <= size { land.set(cell, :short_grass) }
  }
}

// A thicket is a small rectangle that touches no other. So there's always a way around it, and
// thorns never close off any ground.
fn grow_thicket(edit land: Land, edit rng: Rng, stops: [Cell]) {
  corner = any_cell(edit rng)
  (width, height) = (rng.between(1, 3), rng.between(1, 3))
  thicket = grid.all_cells.filter(cell => {
    0 <= cell.x - corner.x < width and 0 <= cell.y - corner.y < height
  })

  others = grid.all_cells.filter(cell => land.at(cell) is :thorns)
  is_crowded = thicket.any(cell => {
    others.any(other => other.touches(cell))
      or stops.any(stop => stop.distance_squared(cell) <= 2 * clearing_size)
  })

  if is_crowded { return }
  for cell in thicket { land.set(cell, :thorns) }
}

fn make_stop(edit land: Land, center: Cell, ground: Ground) {
  shorten_grass(edit land, center, clearing_size)
  land.set(center, ground)
}

// Makes up the country for one day: a burrow at each end, with roots and water in between.
import random { Rng }
import ./grid { Cell }
import ./hunter { Hunter, Species }
import ./land { Ground, Land }

pub data Savanna {
  land: Land,
  start: Cell,
  roots: Cell,
  water: Cell,
  burrow: Cell,
  // The number of steps from dawn to nightfall.
  daylight: Size,
  hunters: List<Hunter> = [],
}

// The day lasts this many steps longer than the shortest walk would take.
const spare_daylight = 90

const lawn_count = 5
const thicket_count = 22

// The grass is short this far around each stop, as a squared distance.
const clearing_size = 5

// Each hunter's beat crosses the way from north to south, within its own band of columns. The
// first is far enough east that no hunter starts in sight of the family.
const beats = [(18, 22), (28, 33), (13, 16), (23, 27)]

pub fn generate(edit rng: Rng, species: [Species]) -> Savanna {
  require species.size <= beats.size

  // One stop is in the north and one in the south, so that the way zigzags.
  is_north_first = rng.below(2) == 0
  first = stop_between(edit rng, 12, 16, is_north_first)
  second = stop_between(edit rng, 23, 27, not is_north_first)
  (roots, water) = if rng.below(2) == 0 { (first, second) } else { (second, first) }
  start = Cell { x: 2, y: rng.between(3, 13) }
  burrow = Cell { x: 37, y: rng.between(3, 13) }

  var land = Land.new()
  for _ in 0..lawn_count { graze_lawn(edit land, edit rng) }
  for _ in 0..thicket_count {
    grow_thicket(edit land, edit rng, [start, roots, water, burrow])
  }

  make_stop(edit land, start, :short_grass)
  make_stop(edit land, roots, :roots)
  make_stop(edit land, water, :water)
  make_stop(edit land, burrow, :burrow)

  var hunters = List<Hunter>()
  for i, kind in species {
    hunters.push(place_hunter(edit rng, land, kind, beats[i].0, beats[i].1))
  }

  daylight = walk_length(land, [start, first, second, burrow]) + spare_daylight
  Savanna { land, start, roots, water, burrow, daylight, hunters }
}

fn walk_length(land: Land, stops: [Cell]) -> Size {
  var length = 0
  for i in 1..stops.size {
    length += land.routes_to(stops[i]).steps_from(stops[i - 1])
      else panic("thorns close nothing off")
  }

  length
}

// The hunter starts anywhere along its beat.
fn place_hunter(edit rng: Rng, land: Land, species: Species, west: Int, east: Int) -> Hunter {
  band = grid.all_cells.filter(cell => west <= cell.x <= east and land.is_walkable(cell))
  north = rng.choice(band.filter(cell => cell.y <= 2)) else panic("no thicket fills a band")
  south =
    rng.choice(band.filter(cell => cell.y >= grid.rows - 3)) else panic("no thicket fills a band")
  var hunter = if rng.below(2) == 0 {
    Hunter.new(species, north, south)
  } else {
    Hunter.new(species, south, north)
  }

  for _ in 0..rng.below(grid.rows) { _ = hunter.act(land, []) }
  hunter
}

fn stop_between(edit rng: Rng, west: grid.Column, east: grid.Column, is_north: Bool) -> Cell {
  Cell {
    x: rng.between(west, east),
    y: if is_north { rng.between(2, 4) } else { rng.between(12, 14) },
  }
}

fn any_cell(edit rng: Rng) -> Cell { grid.all_cells[rng.below(grid.all_cells.size)] }

// A lawn is a few overlapping discs of short grass.
fn graze_lawn(edit land: Land, edit rng: Rng) {
  var center = any_cell(edit rng)
  for _ in 0..3 {
    shorten_grass(edit land, center, rng.between(1, 4))
    center = grid.cell_at(center.x + rng.between(-2, 2), center.y + rng.between(-1, 1)) else return
  }
}

fn shorten_grass(edit land: Land, center: Cell, size: Int) {
  for cell in grid.all_cells {
    if cell.distance_squared(center) <= size { land.set(cell, :short_grass) }
  }
}

// A thicket is a small rectangle that touches no other. So there's always a way around it, and
// thorns never close off any ground.
fn grow_thicket(edit land: Land, edit rng: Rng, stops: [Cell]) {
  corner = any_cell(edit rng)
  (width, height) = (rng.between(1, 3), rng.between(1, 3))
  thicket = grid.all_cells.filter(cell => {
    0 <= cell.x - corner.x < width and 0 <= cell.y - corner.y < height
  })

  others = grid.all_cells.filter(cell => land.at(cell) is :thorns)
  is_crowded = thicket.any(cell => {
    others.any(other => other.touches(cell))
      or stops.any(stop => stop.distance_squared(cell) <= 2 * clearing_size)
  })

  if is_crowded { return }
  for cell in thicket { land.set(cell, :thorns) }
}

fn make_stop(edit land: Land, center: Cell, ground: Ground) {
  shorten_grass(edit land, center, clearing_size)
  land.set(center, ground)
}

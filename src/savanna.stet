// Makes up the country for one day: a burrow at each end, with roots and water in between.
import random { Rng }
import ./grid { Cell }
import ./hunter { Hunter, Species }
import ./land { Ground, Land }
import ./sight

part savanna_lions, savanna_proofs

pub data Savanna {
  land: Land,
  start: Cell,
  roots: Cell,
  water: Cell,
  burrow: Cell,
  // The number of steps from dawn to nightfall.
  daylight: Size,
  hunters: List<Hunter> = [],
}

// The day lasts this many steps longer than the shortest walk would take, before any lions.
const spare_daylight = 90

const lawn_count = 4
const thicket_count = 22

// The grass is short this far around each stop, as a squared distance.
const clearing_size = 5

// A hunter starts at least this far east, out of sight of the family.
const first_hunter_column = 14

// A beat is long, so that a hunter passes by and is then gone for a good while.
const shortest_beat = 24

// A hunter rests at each end of its beat. Those are at least this far from every stop, as a squared
// distance, so that it can't keep one closed.
const beat_end_clearance = 45

pub fn generate(edit rng: Rng, species: [Species]) -> Savanna {
  // Each stop is there, and a walk by way of them all leaves 90 steps of daylight.
  claim result.land.at(result.roots) is :roots
    and result.land.at(result.water) is :water
    and result.land.at(result.burrow) is :burrow
  claim result.can_tour(result.roots, result.water, result.steps_allowed())
    or result.can_tour(result.water, result.roots, result.steps_allowed())

  // So does a walk that keeps out of sight of every lion's lair.
  claim result.has_safe_walk()

  // The family starts clear of thorns.
  claim every cell: Cell {
    not cell.touches(result.start) or result.land.is_walkable(cell)
  }

  // The lions come last, so that they change nothing else that's drawn, and act after the others.
  var place = without_lions(edit rng, species)
  proof creeps_the_tour(place, place.land)
  for _ in 0..species.count(kind => kind is :lion) { place.add_lion(edit rng) }

  proof walks_the_safe_walk(place)
  place
}

fn without_lions(edit rng: Rng, species: [Species]) -> Savanna {
  // Each stop is there, and a walk by way of them all leaves 90 steps of daylight. If thorns ever
  // closed one off, `walk_length` would panic.
  claim result.land.at(result.roots) is :roots
    and result.land.at(result.water) is :water
    and result.land.at(result.burrow) is :burrow
  claim result.can_tour(result.roots, result.water, result.steps_allowed())
    or result.can_tour(result.water, result.roots, result.steps_allowed())

  // The family starts clear of thorns.
  claim every cell: Cell {
    not cell.touches(result.start) or result.land.is_walkable(cell)
  }

  claim every hunter in result.hunters { hunter.species is not :lion }

  // One stop is in the north and one in the south, so that the way zigzags.
  is_north_first = rng.below(2) == 0
  first = stop_between(edit rng, 13, 15, is_north_first)
  second = stop_between(edit rng, 25, 27, not is_north_first)
  (roots, water) = if rng.below(2) == 0 { (first, second) } else { (second, first) }
  start = Cell { x: 2, y: rng.between(3, 13) }
  burrow = Cell { x: 37, y: rng.between(3, 13) }

  var land = Land.new()
  for _ in 0..lawn_count { graze_lawn(edit land, edit rng) }
  for _ in 0..thicket_count {
    grow_thicket(edit land, edit rng, [start, roots, water, burrow])
  }

  make_stop(edit land, start, :short_grass)
  make_stop(edit land, roots, :roots)
  make_stop(edit land, water, :water)
  make_stop(edit land, burrow, :burrow)

  var hunters = List<Hunter>()
  for kind in species.filter(kind => kind is not :lion) {
    hunters.push(place_hunter(edit rng, land, kind, [roots, water, burrow]))
  }

  daylight = land.walk_length(start, first)
    + land.walk_length(first, second)
    + land.walk_length(second, burrow)
    + spare_daylight
  Savanna { land, start, roots, water, burrow, daylight, hunters }
}

// The longest that a walk can be, and still leave 90 steps of daylight to spare. The number is
// written out, so that a change to `spare_daylight` is noticed.
pub spec fn Savanna.steps_allowed(self) -> Int { @daylight - 90 }

// Whether the burrow can be reached from the start in this many steps, by way of two stops.
pub spec fn Savanna.can_tour(self, first: Cell, second: Cell, steps: Int) -> Bool {
  any outward: Size {
    @land.can_walk(@start, first, outward) and any across: Size {
      @land.can_walk(first, second, across)
        and @land.can_walk(second, @burrow, steps - outward - across)
        and outward + across <= steps
    }
  }
}

fn place_hunter(edit rng: Rng, land: Land, species: Species, stops: [Cell]) -> Hunter {
  beat_ends = grid.all_cells.filter(cell => {
    land.is_walkable(cell) and stops.all(stop => stop.distance_squared(cell) >= beat_end_clearance)
  })

  starts = beat_ends.filter(cell => cell.x >= first_hunter_column)
  from = rng.choice(starts) else panic("the stops leave room for a beat")
  far_ends = beat_ends.filter(cell => cell.steps_to(from) >= shortest_beat)
  to = rng.choice(far_ends) else panic("some corner is far from any start")
  Hunter.new(species, from, to)
}

fn stop_between(edit rng: Rng, west: grid.Column, east: grid.Column, is_north: Bool) -> Cell {
  Cell {
    x: rng.between(west, east),
    y: if is_north { rng.between(2, 4) } else { rng.between(12, 14) },
  }
}

fn any_cell(edit rng: Rng) -> Cell { grid.all_cells[rng.below(grid.all_cells.size)] }

// A lawn is a few overlapping discs of short grass.
fn graze_lawn(edit land: Land, edit rng: Rng) {
  var center = any_cell(edit rng)
  for _ in 0..3 {
    shorten_grass(edit land, center, rng.between(1, 4))
    center = grid.cell_at(center.x + rng.between(-2, 2), center.y + rng.between(-1, 1)) else return
  }
}

fn shorten_grass(edit land: Land, center: Cell, size: Int) {
  claim every cell: Cell {
    land.at(cell)
      == if cell.distance_squared(center) <= size { :short_grass } else { (old land).at(cell) }
  }

  proof grid.all_cells_are_in_index_order()
  for done, cell in grid.all_cells {
    invariant every other: Cell {
      land.at(other)
        == if other.index() < done and other.distance_squared(center) <= size {
          :short_grass
        } else {
          (old land).at(other)
        }
    }

    if cell.distance_squared(center) <= size { land.set(cell, :short_grass) }
  }
}

// A thicket is a small rectangle that touches no other. So there's always a way around it, and
// thorns never close off any ground.
fn grow_thicket(edit land: Land, edit rng: Rng, stops: [Cell]) {
  corner = any_cell(edit rng)
  (width, height) = (rng.between(1, 3), rng.between(1, 3))
  thicket = grid.all_cells.filter(cell => {
    0 <= cell.x - corner.x < width and 0 <= cell.y - corner.y < height
  })

  others = grid.all_cells.filter(cell => land.at(cell) is :thorns)
  is_crowded = thicket.any(cell => {
    others.any(other => other.touches(cell))
      or stops.any(stop => stop.distance_squared(cell) <= 2 * clearing_size)
  })

  if is_crowded { return }
  for cell in thicket { land.set(cell, :thorns) }
}

fn make_stop(edit land: Land, center: Cell, ground: Ground) {
  shorten_grass(edit land, center, clearing_size)
  land.set(center, ground)
}

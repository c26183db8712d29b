// Where the lions lie.
part of savanna

// Each lion makes the day this many steps longer.
const daylight_per_lion = 20

// Lairs are at least this far apart, as a squared distance.
const lair_spacing = 100

// The lion is left out if no square will do.
fn Savanna.add_lion(edit self, edit rng: Rng) {
  claim self == Savanna { ..old self, hunters: @hunters, daylight: @daylight }
  claim if (old self).has_safe_walk() { @has_safe_walk() }

  lairs = grid.all_cells.filter(cell => @suits_a_lion(cell))
  lair = rng.choice(lairs) else return
  self = @with_lion(lair)
}

fn Savanna.with_lion(take self, lair: Cell) -> Savanna {
  Savanna {
    ..self,
    hunters: @hunters + [Hunter.lion(lair)],
    daylight: @daylight + daylight_per_lion,
  }
}

fn Savanna.lairs(self) -> List<Cell> { @hunters.filter_map(hunter => hunter.lair()) }

fn Savanna.suits_a_lion(self, lair: Cell) -> Bool {
  claim if result { @with_lion(lair).has_safe_walk() }

  @is_deep_in_long_grass(lair)
    and not @overlooks_a_stop(lair)
    and @overlooks_the_way(lair)
    and @lairs().all(other => other.distance_squared(lair) >= lair_spacing)
    and @with_lion(lair).leaves_a_safe_walk()
}

// A square on the edge of the map hasn't eight of long grass around it.
fn Savanna.is_deep_in_long_grass(self, lair: Cell) -> Bool {
  around(lair, 1).count(cell => @land.at(cell) is :long_grass) == 9
    and around(lair, 2).all(cell => @land.at(cell) is not :short_grass)
}

// The start, the roots, the water and the burrow, from west to east.
fn Savanna.waypoints(self) -> List<Cell> {
  [@start, @roots, @water, @burrow].sorted_by(cell => cell.x)
}

fn Savanna.overlooks_a_stop(self, lair: Cell) -> Bool {
  @waypoints().any(stop => around(stop, 1).any(cell => sight.sees(@land, lair, cell, :raised)))
}

fn Savanna.overlooks_the_way(self, lair: Cell) -> Bool {
  stops = @waypoints()
  for leg in 1..stops.size {
    for cell in sight.line_between(stops[leg - 1], stops[leg]) {
      if @land.is_walkable(cell) and sight.sees(@land, lair, cell, :raised) { return true }
    }
  }

  false
}

// Whether she can visit both stops and reach the burrow with time to spare, keeping out of sight of
// every lair.
fn Savanna.leaves_a_safe_walk(self) -> Bool {
  claim if result { @has_safe_walk() }

  safe = Savanna { ..self, land: @safe_ground() }
  proof creeps_the_tour(self, safe.land)
  safe.has_tour(@roots, @water) or safe.has_tour(@water, @roots)
}

// The land, with thorns wherever a lion in its lair would see a raised tail.
fn Savanna.safe_ground(self) -> Land {
  claim @is_safe_on(result)

  var safe = copy @land
  lairs = @lairs()
  proof grid.all_cells_are_in_index_order()
  for done, cell in grid.all_cells {
    invariant every other: Cell {
      if safe.is_walkable(other) {
        @land.is_walkable(other) and (other.index() >= done or @is_safe(other))
      }
    }

    if lairs.any(lair => sight.sees(@land, lair, cell, :raised)) { safe.set(cell, :thorns) }
  }

  safe
}

// Whether the burrow can be reached by way of two stops, with the usual daylight to spare.
fn Savanna.has_tour(self, first: Cell, second: Cell) -> Bool {
  claim if result {
    @land.is_walkable(@start) and @can_tour(first, second, @steps_allowed())
  }

  if [@start, first, second, @burrow].any(cell => not @land.is_walkable(cell)) { return false }
  outward = @land.find_walk_length(@start, first) else return false
  across = @land.find_walk_length(first, second) else return false
  homeward = @land.find_walk_length(second, @burrow) else return false
  if outward + across + homeward + spare_daylight > @daylight { return false }
  proof land.with_time_to_spare(
    @land,
    second,
    @burrow,
    homeward,
    @steps_allowed() - outward - across,
  )
  true
}

// The squares that are within `reach` each way, including the center.
fn around(center: Cell, reach: Size) -> List<Cell> {
  var cells = List<Cell>()
  for y in center.y - reach..=center.y + reach {
    for x in center.x - reach..=center.x + reach {
      if grid.cell_at(x, y) is some(cell) { cells.push(cell) }
    }
  }

  cells
}

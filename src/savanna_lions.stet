// Where the lions lie.
part of savanna

// Each lion makes the day this many steps longer.
const daylight_per_lion = 20

// Lairs are at least this far apart, as a squared distance.
const lair_spacing = 100

// The lion is left out if no square will do.
fn Savanna.add_lion(edit self, edit rng: Rng) {
  lairs = grid.all_cells.filter(cell => @suits_a_lion(cell))
  lair = rng.choice(lairs) else return
  self = @with_lion(lair)
}

fn Savanna.with_lion(take self, lair: Cell) -> Savanna {
  Savanna {
    ..self,
    hunters: @hunters + [Hunter.lion(lair)],
    daylight: @daylight + daylight_per_lion,
  }
}

fn Savanna.lairs(self) -> List<Cell> { @hunters.filter_map(hunter => hunter.lair()) }

fn Savanna.suits_a_lion(self, lair: Cell) -> Bool {
  @is_deep_in_long_grass(lair)
    and not @overlooks_a_stop(lair)
    and @overlooks_the_way(lair)
    and @lairs().all(other => other.distance_squared(lair) >= lair_spacing)
    and @with_lion(lair).leaves_a_safe_walk()
}

// A square on the edge of the map hasn't eight of long grass around it.
fn Savanna.is_deep_in_long_grass(self, lair: Cell) -> Bool {
  around(lair, 1).count(cell => @land.at(cell) is :long_grass) == 9
    and around(lair, 2).all(cell => @land.at(cell) is not :short_grass)
}

// The start, the roots, the water and the burrow, from west to east.
fn Savanna.waypoints(self) -> List<Cell> {
  [@start, @roots, @water, @burrow].sorted_by(cell => cell.x)
}

fn Savanna.overlooks_a_stop(self, lair: Cell) -> Bool {
  @waypoints().any(stop => around(stop, 1).any(cell => sight.sees(@land, lair, cell, :raised)))
}

fn Savanna.overlooks_the_way(self, lair: Cell) -> Bool {
  stops = @waypoints()
  for leg in 1..stops.size {
    for cell in sight.line_between(stops[leg - 1], stops[leg]) {
      if @land.is_walkable(cell) and sight.sees(@land, lair, cell, :raised) { return true }
    }
  }

  false
}

// Whether she can visit both stops and reach the burrow with time to spare, keeping out of sight of
// every lair.
fn Savanna.leaves_a_safe_walk(self) -> Bool {
  safe = @safe_ground()
  steps = @daylight - spare_daylight
  has_tour(safe, @start, @roots, @water, @burrow, steps)
    or has_tour(safe, @start, @water, @roots, @burrow, steps)
}

// The land, with thorns wherever a lion in its lair would see a raised tail.
fn Savanna.safe_ground(self) -> Land {
  var safe = copy @land
  lairs = @lairs()
  for cell in grid.all_cells {
    if lairs.any(lair => sight.sees(@land, lair, cell, :raised)) { safe.set(cell, :thorns) }
  }

  safe
}

// Whether these four can be visited in turn, in this many steps.
fn has_tour(country: Land, start: Cell, first: Cell, second: Cell, end: Cell, steps: Int) -> Bool {
  outward = distance(country, start, first) else return false
  across = distance(country, first, second) else return false
  homeward = distance(country, second, end) else return false
  outward + across + homeward <= steps
}

// The squares that are within `reach` each way, including the center.
fn around(center: Cell, reach: Size) -> List<Cell> {
  var cells = List<Cell>()
  for y in center.y - reach..=center.y + reach {
    for x in center.x - reach..=center.x + reach {
      if grid.cell_at(x, y) is some(cell) { cells.push(cell) }
    }
  }

  cells
}

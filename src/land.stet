// The ground, and where an animal can walk on it.
import ./grid { Cell, Direction }

part land_proofs

pub type Ground = long_grass | short_grass | thorns | roots | water | burrow

pub type Land { grounds: [Ground; grid.columns * grid.rows] }

// Returns a land of nothing but long grass.
pub fn Land.new() -> Land { Land { grounds: [:long_grass; grid.columns * grid.rows] } }

pub fn Land.at(self, cell: Cell) -> Ground { @grounds[cell.index()] }

pub fn Land.set(edit self, cell: Cell, ground: Ground) { @grounds[cell.index()] = ground }

pub fn Land.is_walkable(self, cell: Cell) -> Bool { @at(cell) is not :thorns }

// Returns none if thorns or the edge of the grid are in the way.
pub fn Land.step(self, from: Cell, direction: Direction) -> Cell? {
  to = try from.neighbor(direction)
  if @is_walkable(to) { to } else { none }
}

// The cell itself, and then those that are a step from it.
pub fn Land.within_a_step(self, from: Cell) -> List<Cell> {
  claim result.size > 0 and result[0] == from
  claim every cell in result { cell == from or @is_step(from, cell) }

  [from] + Direction.all.filter_map(direction => @step(from, direction))
}

// How many steps each cell is from one goal, going around the thorns.
pub type Routes { steps: [Size?; grid.columns * grid.rows] }

// Returns none if the goal can't be reached from there.
pub fn Routes.steps_from(self, cell: Cell) -> Size? { @steps[cell.index()] }

pub fn Land.routes_to(self, goal: Cell) -> Routes {
  // `counts_a_walk` and `counts_the_shortest` show that this makes each count a shortest walk's.
  claim result.is_right(goal, self)

  var routes = Routes { steps: [none; grid.columns * grid.rows] }
  var queue = Deque<(Cell, Size)>()
  routes.steps[goal.index()] = 0
  queue.push_back((goal, 0))
  while queue.pop_front() is some((cell, steps)) {
    // The counts so far are of real walks, and the queue holds the search's edge, nearest first.
    invariant routes.leads_to(goal, self)
    invariant routes.has_frontier(queue.items(), none, self)
    invariant queue.size == 0 or routes.is_spreading(queue.items(), queue.items()[0].1)

    for tried, direction in Direction.all {
      invariant routes.leads_to(goal, self) and routes.steps_from(cell) == steps
      invariant routes.has_frontier(queue.items(), cell, self)
      invariant routes.is_spreading(queue.items(), steps)
      invariant every way in Direction.all[..tried] {
        if @step(cell, way) is some(next) { routes.steps_from(next) is not none }
      }

      if @step(cell, direction) is some(next) and routes.steps_from(next) is none {
        routes.steps[next.index()] = steps + 1
        queue.push_back((next, steps + 1))
      }
    }
  }

  routes
}

// The length of a shortest walk between two cells, or none if there's no way.
pub fn Land.find_walk_length(self, from: Cell, to: Cell) -> Size? {
  claim if result is some(length) { @is_shortest_walk(from, to, length) }

  routes = @routes_to(to)
  length = try routes.steps_from(from)
  prove if @is_walkable(to) { @can_walk(from, to, length) } by {
    counts_a_walk(self, routes, to, from, length)
  }

  prove every steps: Size {
    if @is_walkable(from) and @can_walk(from, to, steps) { length <= steps }
  } by {
    counts_the_shortest(self, routes, to, from, steps)
  }

  length
}

// The same, on a savanna, where there's always a way.
pub fn Land.walk_length(self, from: Cell, to: Cell) -> Size {
  claim @is_shortest_walk(from, to, result)

  @find_walk_length(from, to) else panic("thorns close nothing off")
}

// Returns the next cell on a shortest way to `goal`, keeping to the straightest of them. It's
// `from` itself at the goal, or if there's no way there.
pub fn Land.step_toward(self, from: Cell, goal: Cell) -> Cell {
  claim result == from or (result.steps_to(from) == 1 and @is_walkable(result))

  // If there's a way there, this is a step along a shortest one.
  claim if from != goal and @is_walkable(from) {
    every steps: Size {
      if @can_walk(from, goal, steps) { @can_walk(result, goal, steps - 1) }
    }
  }

  claim if from == goal { result == from }

  if from == goal { return from }
  routes = @routes_to(goal)
  var best = from, best_rank: (Size, Size)? = none
  for tried, direction in Direction.all {
    invariant if best_rank is some(rank) {
      @is_step(from, best) and routes.steps_from(best) == rank.0
    } else {
      best == from
    }

    invariant every way in Direction.all[..tried] {
      if @step(from, way) is some(next) and routes.steps_from(next) is some(steps) {
        best_rank is some(rank) and rank.0 <= steps
      }
    }

    next = @step(from, direction) else continue
    steps = routes.steps_from(next) else continue
    rank = (steps, next.distance_squared(goal))
    if best_rank is some(other) and other <= rank { continue }
    (best, best_rank) = (next, rank)
  }

  proof lowest_step_is_shortest(self, routes, from, goal, best)
  best
}

// Returns where an animal is after this many steps toward `goal`.
pub fn Land.walk_toward(self, from: Cell, goal: Cell, steps: Size) -> Cell {
  claim @can_walk(from, result, steps)

  // No step is wasted, so it arrives if the goal is near enough.
  claim @has_gained(from, result, goal, steps)

  var here = from
  for taken in 0..steps {
    invariant @can_walk(from, here, taken) and @has_gained(from, here, goal, taken)

    here = @step_toward(here, goal)
  }

  here
}

// Whether there's a walk of this length, and none that's shorter. It asks nothing of a walk that
// would end or begin in thorns.
pub spec fn Land.is_shortest_walk(self, from: Cell, to: Cell, length: Int) -> Bool {
  (not @is_walkable(to) or @can_walk(from, to, length)) and every steps: Size {
    if @is_walkable(from) and @can_walk(from, to, steps) { length <= steps }
  }
}

// Whether any way from `from` to the goal is this many steps shorter from `to`.
pub spec fn Land.has_gained(self, from: Cell, to: Cell, goal: Cell, steps: Int) -> Bool {
  not @is_walkable(from) or every length: Size {
    if @can_walk(from, goal, length) { @can_walk(to, goal, length - steps) }
  }
}

// Whether `to` is beside `from`, and clear of thorns.
pub spec fn Land.is_step(self, from: Cell, to: Cell) -> Bool {
  to.steps_to(from) == 1 and @at(to) is not :thorns
}

// Whether an animal can get from one cell to another in this many steps, or fewer.
pub spec fn Land.can_walk(self, from: Cell, to: Cell, steps: Int) -> Bool {
  claim if from == to { result }
  claim if result {
    from == to or (from.steps_to(to) <= steps and @at(to) is not :thorns)
  }

  if steps <= 0 { return from == to }
  @can_walk(from, to, steps - 1)
    or any via: Cell { @can_walk(from, via, steps - 1) and @is_step(via, to) }
}

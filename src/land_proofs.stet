// Why the routes are shortest walks. None of this runs.
part of land

pub spec fn Routes.is_right(self, goal: Cell, land: Land) -> Bool {
  @leads_to(goal, land) and every cell: Cell { @is_settled(cell, land) }
}

// Whether the counts begin at the goal, and each other is one more than that of a cell beside it.
spec fn Routes.leads_to(self, goal: Cell, land: Land) -> Bool {
  @steps_from(goal) == 0 and every cell: Cell {
    if @steps_from(cell) is some(count) and cell != goal {
      any nearer: Cell {
        land.is_step(nearer, cell) and @steps_from(nearer) is some(less) and less + 1 == count
      }
    }
  }
}

// Whether, if the cell has a count, every step from it leads to one that's at most one more.
spec fn Routes.is_settled(self, cell: Cell, land: Land) -> Bool {
  count = @steps_from(cell) else return true
  every direction: Direction {
    if land.step(cell, direction) is some(next) {
      @steps_from(next) is some(more) and more <= count + 1
    }
  }
}

// Whether every cell that isn't settled is in the queue, or is the one that's being visited.
spec fn Routes.has_frontier(self, queue: [(Cell, Size)], visiting: Cell?, land: Land) -> Bool {
  every item in queue { @steps_from(item.0) == item.1 } and every cell: Cell {
    cell == visiting or @is_settled(cell, land) or any item in queue { item.0 == cell }
  }
}

// Whether the queue is in order from `front`, and the search has gone just one step beyond that.
spec fn Routes.is_spreading(self, queue: [(Cell, Size)], front: Int) -> Bool {
  every i in 0..queue.size {
    front <= queue[i].1 and every j in i..queue.size { queue[i].1 <= queue[j].1 }
  }
    and every cell: Cell {
      if @steps_from(cell) is some(count) { count <= front + 1 }
    }
}

// A count is the length of a real walk to the goal.
proof fn counts_a_walk(land: Land, routes: Routes, goal: Cell, cell: Cell, count: Int) {
  require routes.is_right(goal, land), land.is_walkable(goal), routes.steps_from(cell) == count
  claim land.can_walk(cell, goal, count)
  decreases count

  prove every nearer: Cell {
    if count > 0 and land.is_step(nearer, cell) and routes.steps_from(nearer) == count - 1 {
      land.can_walk(cell, goal, count)
    }
  } by {
    counts_a_walk(land, routes, goal, nearer, count - 1)
    one_step_earlier(land, cell, nearer, goal, count - 1)
  }
}

// No walk to the goal is shorter than the count, and a cell with no count has no walk.
proof fn counts_the_shortest(land: Land, routes: Routes, goal: Cell, cell: Cell, steps: Int) {
  require routes.is_right(goal, land),
    land.is_walkable(cell),
    steps >= 0,
    land.can_walk(cell, goal, steps)
  claim routes.steps_from(cell) is some(count) and count <= steps

  falls_by_one_at_most(land, routes, goal, cell, goal, steps)
}

proof fn falls_by_one_at_most(
  land: Land,
  routes: Routes,
  goal: Cell,
  from: Cell,
  to: Cell,
  steps: Int,
) {
  require routes.is_right(goal, land),
    land.is_walkable(from),
    steps >= 0,
    land.can_walk(from, to, steps)
  claim if routes.steps_from(to) is some(last) {
    routes.steps_from(from) is some(first) and first <= last + steps
  }

  decreases steps

  if steps == 0 { return }
  if land.can_walk(from, to, steps - 1) {
    falls_by_one_at_most(land, routes, goal, from, to, steps - 1)
    return
  }

  prove every via: Cell {
    if land.can_walk(from, via, steps - 1)
        and land.is_step(via, to)
        and routes.steps_from(to) is some(last) {
      routes.steps_from(from) is some(first) and first <= last + steps
    }
  } by {
    falls_by_one_at_most(land, routes, goal, from, via, steps - 1)
  }
}

proof fn one_step_earlier(land: Land, earlier: Cell, from: Cell, to: Cell, steps: Int) {
  require land.is_step(earlier, from), steps >= 0, land.can_walk(from, to, steps)
  claim land.can_walk(earlier, to, steps + 1)
  decreases steps

  if steps == 0 { return }

  if land.can_walk(from, to, steps - 1) {
    one_step_earlier(land, earlier, from, to, steps - 1)
    return
  }

  prove every via: Cell {
    if land.can_walk(from, via, steps - 1) and land.is_step(via, to) {
      land.can_walk(earlier, to, steps + 1)
    }
  } by {
    one_step_earlier(land, earlier, from, via, steps - 1)
  }
}

pub proof fn with_time_to_spare(land: Land, from: Cell, to: Cell, steps: Int, more: Int) {
  require 0 <= steps <= more, land.can_walk(from, to, steps)
  claim land.can_walk(from, to, more)
  decreases more

  if steps < more { with_time_to_spare(land, from, to, steps, more - 1) }
}

// Stepping to the neighbor with the lowest count leaves one step less to go.
proof fn lowest_step_is_shortest(land: Land, routes: Routes, from: Cell, goal: Cell, best: Cell) {
  require routes.is_right(goal, land), from != goal
  require every way: Direction {
    if land.step(from, way) is some(next) and routes.steps_from(next) is some(count) {
      routes.steps_from(best) is some(lowest) and lowest <= count
    }
  }

  claim if land.is_walkable(from) {
    every steps: Size {
      if land.can_walk(from, goal, steps) { land.can_walk(best, goal, steps - 1) }
    }
  }

  if not land.is_walkable(from) { return }
  prove every steps: Size {
    if land.can_walk(from, goal, steps) { land.can_walk(best, goal, steps - 1) }
  } by {
    counts_the_shortest(land, routes, goal, from, steps)
    prove every nearer: Cell {
      if land.is_step(nearer, from) and routes.steps_from(nearer) is some(less) {
        routes.steps_from(best) is some(lowest) and lowest <= less
      }
    }

    if routes.steps_from(best) is some(lowest) {
      counts_a_walk(land, routes, goal, best, lowest)
      with_time_to_spare(land, best, goal, lowest, steps - 1)
    }
  }
}
